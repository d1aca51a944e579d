// Interleaves several tasks' calls at random. The plain version runs each transaction all at once,
// at its commit, and has to give the same answers. The referee says who has to lose, and when.
// A view is a whole copy of the plain version, and the referee never hears of it.
import random { Rng }
import systx { Access, Creation, Error, Footprint, Kernel, Phase, Task }
import ./plain_kernel { Answer, Call, PlainKernel, PlainTask, max_file_size }
import ./referee { Player, Referee }

// The calls that a task's transaction has made so far, and what they answered.
data Record { calls: List<Call> = [], answers: List<Answer> = [] }

data Trial {
  rng: Rng,
  kernel: Kernel = Kernel.new(max_file_size),
  plain: PlainKernel = PlainKernel {},
  referee: Referee = Referee {},
  running: List<Int> = [],
  records: Map<Int, Record> = Map(),
  uses_views: Bool = false,
  views: Map<Int, PlainKernel> = Map(),
  exit_signals: List<(Int, Answer)> = [],
  exits_won: Int = 0,
  exits_lost: Int = 0,
  stale_answers: Int = 0,
  commits: Int = 0,
  conflicts: Int = 0,
}

const paths: List<Text> = [
  "/a", "/b", "/f", "/a", "/b", "/f", "/a/a", "/a/f", "/b/f", "/a/a/f", "/",
]

fn any_priority(edit rng: Rng) -> Int { rng.below(4) - 1 }

fn any_call(edit rng: Rng, task_count: Int) -> Call {
  (path, other) = (paths[rng.below(paths.size)], paths[rng.below(paths.size)])
  descriptor = rng.below(3)
  size = if rng.chance(0.05) { max_file_size + 1 } else { rng.below(5) }
  bytes = rng.bytes(size)
  match rng.below(22) {
    0 => :stat(path)
    1 => :list(path)
    2 | 3 => :mkdir(path)
    4 => :rmdir(path)
    5 => :unlink(path)
    6 => :rename(path, other)
    7 => :read_file(path)
    8 => :write_file(path, bytes)
    9 | 10 => :open(path, Access.all[rng.below(4)], Creation.all[rng.below(3)])
    11 => :close(descriptor)
    12 => :dup(descriptor)
    13 => :dup_onto(descriptor, rng.below(3))
    14 | 15 => :read(descriptor, rng.below(6) - 1)
    16 | 17 => :write(descriptor, bytes)
    18 => :seek(descriptor, rng.below(15) - 1)
    19 => :truncate(descriptor, rng.below(15) - 1)
    20 => :send_signal(rng.below(task_count), rng.below(99))
    else => :receive_signal
  }
}

fn make_call(edit kernel: Kernel, task: Task, call: Call) -> Answer fails Error {
  match call {
    :stat(path) => return :status(kernel.stat(task, path))
    :list(path) => return :names(kernel.list(task, path))
    :mkdir(path) => kernel.mkdir(task, path)
    :rmdir(path) => kernel.rmdir(task, path)
    :unlink(path) => kernel.unlink(task, path)
    :rename(from, to) => kernel.rename(task, from, to)
    :read_file(path) => return :bytes(kernel.read_file(task, path))
    :write_file(path, bytes) => kernel.write_file(task, path, bytes)
    :open(path, access, create) => return :descriptor(kernel.open(task, path, access, create))
    :close(descriptor) => kernel.close(task, descriptor)
    :dup(descriptor) => return :descriptor(kernel.dup(task, descriptor))
    :dup_onto(descriptor, onto) => kernel.dup_onto(task, descriptor, onto)
    :read(descriptor, count) => return :bytes(kernel.read(task, descriptor, count))
    :write(descriptor, bytes) => kernel.write(task, descriptor, bytes)
    :seek(descriptor, offset) => kernel.seek(task, descriptor, offset)
    :truncate(descriptor, size) => kernel.truncate(task, descriptor, size)
    :send_signal(to, number) => kernel.send_signal(task, Task(to), number)
    :receive_signal => {
      signal = kernel.receive_signal(task) else return :no_signal
      return :signal(signal.number, Int(signal.sender))
    }
  }

  :done
}

fn Trial.phase(self, task: Int) -> Phase {
  if @views.has(task) { :viewing } else { @referee.players[task].phase }
}

fn is_allowed_in_view(call: Call) -> Bool {
  match call {
    :stat(_) | :list(_) | :read_file(_) | :open(_, :read, :existing) => true
    :close(_) | :dup(_) | :dup_onto(_, _) | :read(_, _) | :seek(_, _) => true
    else => false
  }
}

fn Trial.call(edit self, task: Int, call: Call) {
  answer = make_call(edit @kernel, Task(task), call) catch reason { :failed(reason) }
  phase = @phase(task)
  if phase == :lost {
    expect answer == :failed(:conflict)
    return
  }

  if edit @views.get(task) is some(view) {
    if not is_allowed_in_view(call) {
      expect answer == :failed(:read_only)
      return
    }

    expect view.run(task, [call]) == [answer]
    var present = copy @plain
    if present.run(task, [call]) != [answer] { @stale_answers += 1 }
    return
  }

  steps = @plain.last_steps(task, (@records.get(task)?.calls else []) + [call])
  is_allowed = @referee.allows(task, call, steps)
  @deliver_exit_signals()
  if not is_allowed {
    expect answer == :failed(if phase == :open { :conflict } else { :busy })
    @conflicts += 1
  } else if phase == :plain {
    expect @plain.run(task, [call]) == [answer]
  } else {
    @records[task].calls.push(call)
    @records[task].answers.push(answer)
  }
}

fn Trial.begin(edit self, task: Int, side_work: Bool = false) {
  @kernel.begin(Task(task), side_work)
  @referee.begin(task, side_work)
  @records[task] = Record {}
}

fn Trial.end_transaction(edit self, task: Int, wants_to_commit: Bool) {
  record = @records.swap_remove(task) else panic("a transaction has a record")
  if wants_to_commit and @phase(task) == :open {
    @kernel.commit(Task(task))
    expect @plain.run(task, record.calls) == record.answers
    @commits += 1
  } else {
    @kernel.abort(Task(task))
  }

  @referee.end(task)
  @deliver_exit_signals()
}

fn Trial.begin_view(edit self, task: Int) {
  @kernel.begin_view(Task(task))
  @views[task] = @plain
}

fn Trial.end_view(edit self, task: Int) {
  @kernel.end_view(Task(task))
  @views.swap_remove(task)
}

// One task exits, and another forks if it can, so that tasks come to share open files.
fn Trial.replace_task(edit self, at: Int) {
  task = @running.remove(at)
  @kernel.exit(Task(task))
  @signal_exit(task)
  @plain.tasks[task] = PlainTask { has_exited: true }
  @referee.end(task)
  @deliver_exit_signals()
  @records.swap_remove(task)
  @views.swap_remove(task)
  priority = any_priority(edit @rng)
  exit_signal = if @rng.chance(0.8) { some(@rng.below(99) - 9) } else { none }
  _ = @start_task(priority, @running.first_where(other => @phase(other) == :plain), exit_signal)
}

fn Trial.signal_exit(edit self, task: Int) {
  (parent, number) = @plain.tasks[task].exit_signal else return
  if @plain.tasks[parent].has_exited { return }
  is_contested = @referee.has_read_inbox(parent)
  @referee.signal_exit(task, parent)
  if is_contested and @phase(parent) == :lost { @exits_won += 1 }
  if is_contested and @phase(parent) == :open { @exits_lost += 1 }
  @exit_signals.push((parent, :signal(number, task)))
}

// The plain version gets an exit signal as soon as no transaction relies on its absence.
fn Trial.deliver_exit_signals(edit self) {
  for (parent, signal) in @exit_signals.take() {
    if @referee.has_read_inbox(parent) {
      @exit_signals.push((parent, signal))
    } else {
      @plain.tasks[parent].signals.push(signal)
    }
  }
}

fn Trial.start_task(
  edit self,
  priority: Int,
  parent: Int? = none,
  exit_signal: Int? = none,
) -> Int {
  task = @plain.tasks.size
  if parent is some(forker) {
    expect @kernel.fork(Task(forker), priority, exit_signal) == Task(task)
    @plain.tasks.push(PlainTask {
      descriptors: @plain.tasks[forker].descriptors,
      exit_signal: exit_signal.map(number => (forker, number)),
    })
  } else {
    expect @kernel.spawn(priority) == Task(task)
    @plain.tasks.push(PlainTask {})
  }

  @referee.players.push(Player { priority })
  @running.push(task)
  task
}

// An onlooker takes no steps of its own.
fn Trial.start_onlooker(edit self) -> Int {
  onlooker = @start_task(any_priority(edit @rng))
  @running.pop()
  onlooker
}

fn Trial.step(edit self) {
  at = @rng.below(@running.size)
  task = @running[at]
  is_inside = @records.has(task)
  if @rng.chance(0.02) {
    @replace_task(at)
  } else if @views.has(task) {
    if @rng.chance(0.05) {
      @end_view(task)
    } else {
      @call(task, any_call(edit @rng, @plain.tasks.size))
    }
  } else if @uses_views and not is_inside and @rng.chance(0.1) {
    @begin_view(task)
  } else if not is_inside and @rng.chance(0.25) {
    @begin(task, side_work: @rng.chance(0.3))
  } else if is_inside and @rng.chance(if @phase(task) == :lost { 0.7 } else { 0.15 }) {
    @end_transaction(task, wants_to_commit: @rng.chance(0.75))
  } else if @referee.players[task].refused is some(refused) and @rng.chance(0.3) {
    @call(task, refused)
  } else {
    @call(task, any_call(edit @rng, @plain.tasks.size))
  }
}

// An onlooker sees just what's committed, and each open transaction's answers are still true.
fn Trial.check(edit self, onlooker: Int) {
  for path, node in copy @plain.nodes {
    call: Call = if node is :folder(_) { :list(path) } else { :read_file(path) }
    expect @plain.run(onlooker, [call]) == [make_call(edit @kernel, Task(onlooker), call)]
  }

  for task in @views.keys() { @check_view(task) }
  @check_ranks()
  for task, record in @records {
    if @phase(task) == :lost { continue }
    var future = copy @plain
    expect future.run(task, record.calls) == record.answers

    // It holds just what it has used, and has copied nothing that it hasn't changed. Running it
    // again misses the inbox of a task that has exited since.
    uses = @referee.players[task].used + future.steps.join([]).join([])
    copies = uses.filter(use => use.is_change and use.object is not :listing(_) | :inbox(_))
    footprint = @kernel.footprint(Task(task))
    expect footprint.touched == Set.of(uses.map(use => use.object)).size
    expect footprint.shadowed <= Set.of(copies.map(use => use.object)).size
  }
}

// A view still has every file and folder of its moment.
fn Trial.check_view(edit self, task: Int) {
  for path, node in copy @views[task].nodes {
    call: Call = if node is :folder(_) { :list(path) } else { :read_file(path) }
    expect @views[task].run(task, [call]) == [make_call(edit @kernel, Task(task), call)]
  }

  expect @kernel.footprint(Task(task)) == Footprint { touched: 0, shadowed: 0 }
}

// Nobody has lost who didn't have to, and each task stands where it should for its next conflict.
fn Trial.check_ranks(self) {
  for task in @running {
    rank = @kernel.rank(Task(task))
    expect @kernel.phase(Task(task)) == @phase(task) and rank.level == @referee.level(task)
    for other in @running {
      expect rank.outranks(@kernel.rank(Task(other)))
        == (@referee.standing(task) > @referee.standing(other))
    }
  }
}

fn Trial.expect_no_leak(edit self, onlooker: Task) {
  for task in @running { @kernel.exit(Task(task)) }
  for path in reverse @plain.nodes.keys().sorted()[1..] {
    if @plain.nodes[path] is :folder(_) {
      @kernel.rmdir(onlooker, path)
    } else {
      @kernel.unlink(onlooker, path)
    }
  }

  @kernel.exit(onlooker)
  expect @kernel.object_count() == 1
}

fn run_trial(seed: u64, steps: Int, steps_per_check: Int = 1, uses_views: Bool = false) -> Trial {
  var trial = Trial { rng: random.new(seed), uses_views }
  onlooker = trial.start_onlooker()
  task_count = if uses_views { 7 } else { 4 }
  for _ in 0..task_count { _ = trial.start_task(any_priority(edit trial.rng)) }
  for step in 1..=steps {
    trial.step()
    if step % steps_per_check == 0 { trial.check(onlooker) }
  }

  trial.expect_no_leak(Task(onlooker))
  trial
}

test "interleaved transactions look as if each ran alone, at its commit" (seed: u64) {
  set_time_limit(120s)
  _ = run_trial(seed, 300)
}

// Each of the onlooker's calls frees garbage, which hides any that a commit or a spawn would meet.
test "so they do when nobody looks between their calls" (seed: u64) {
  set_time_limit(120s)
  _ = run_trial(seed, 1000, steps_per_check: 100)
}

test "so they do in a long run, which has many commits and conflicts" {
  set_time_limit(120s)
  trial = run_trial(1, 60_000)
  expect trial.commits > 500 and trial.conflicts > 500
}

test "each view keeps to its moment, and changes nothing for anyone else" (seed: u64) {
  set_time_limit(120s)
  _ = run_trial(seed, 1000, steps_per_check: 25, uses_views: true)
}

test "so it does in a long run, in which views often differ from the present" {
  set_time_limit(120s)
  trial = run_trial(1, 100_000, steps_per_check: 5, uses_views: true)
  expect trial.commits > 500 and trial.conflicts > 500 and trial.stale_answers > 500
}

// In the runs above, a child seldom exits just when its parent has found no signal. Here the oldest
// task does most of the forking, and keeps looking for signals.
fn run_supervisors(seed: u64, steps: Int) -> Trial {
  var trial = Trial { rng: random.new(seed), uses_views: true }
  onlooker = trial.start_onlooker()
  for _ in 0..5 { _ = trial.start_task(any_priority(edit trial.rng)) }
  for step in 0..steps {
    (at, oldest) = (trial.rng.below(trial.running.size), trial.running[0])
    match trial.rng.below(12) {
      0 => if at > 0 { trial.replace_task(at) }
      1 => trial.call(trial.running[at], :send_signal(oldest, 100 + step))
      2 | 3 | 4 => trial.call(oldest, :receive_signal)
      5 => match trial.phase(oldest) {
        :plain => trial.begin(oldest)
        :open | :lost => trial.end_transaction(oldest, wants_to_commit: true)
        :viewing => trial.end_view(oldest)
      }
      else => trial.step()
    }

    trial.check(onlooker)
  }

  for task in trial.records.keys() { trial.end_transaction(task, wants_to_commit: true) }
  for task in trial.views.keys() { trial.end_view(task) }
  for task in copy trial.running {
    for _ in 0..=trial.plain.tasks[task].signals.size { trial.call(task, :receive_signal) }
  }

  trial.expect_no_leak(Task(onlooker))
  trial
}

test "each exit signal arrives once, and changes nothing that a transaction has read" (seed: u64) {
  set_time_limit(120s)
  _ = run_supervisors(seed, 400)
}

test "so it does over many runs, in which exits often win and lose conflicts" {
  set_time_limit(120s)
  trials = List.filled_by(200, seed => run_supervisors(u64(seed), 400))
  expect trials.sum(trial => trial.exits_won) > 50 and trials.sum(trial => trial.exits_lost) > 50
}

// In the runs above, a folder seldom has more than two names. Here the tasks keep listing, adding,
// removing and moving them.
fn run_in_crowded_folders(seed: u64, steps: Int) {
  var trial = Trial { rng: random.new(seed), uses_views: true }
  onlooker = trial.start_onlooker()
  for _ in 0..=trial.rng.below(5) { _ = trial.start_task(any_priority(edit trial.rng)) }
  (folders, names) = (["/a", "/b"], 1 + trial.rng.below(8))
  for _ in 0..steps {
    task = trial.running[trial.rng.below(trial.running.size)]
    (folder, other) = (folders[trial.rng.below(2)], folders[trial.rng.below(2)])
    path = "{folder}/{trial.rng.below(names)}"
    if trial.rng.chance(0.3) { trial.call(task, :list(folder)) }
    match trial.rng.below(12) {
      0 | 1 => trial.call(task, :write_file(path, []))
      2 | 3 => trial.call(task, :unlink(path))
      4 => trial.call(task, :rename(path, "{other}/{trial.rng.below(names)}"))
      5 => trial.call(task, :mkdir(folder))
      6 => trial.call(task, :rmdir(folder))
      7 => trial.call(task, :rename(other, folder))
      else => trial.step()
    }

    if trial.rng.chance(0.3) { trial.check(onlooker) }
  }

  trial.expect_no_leak(Task(onlooker))
}

test "each task finds just its own names in a folder that many are changing" (seed: u64) {
  set_time_limit(120s)
  run_in_crowded_folders(seed, 1000)
}

// These leave /a/f open as 0 and, to append, as 1, and /f open as 2 with its offset at its end.
const scene: List<Call> = [
  :mkdir("/a"),
  :mkdir("/b"),
  :write_file("/a/f", [1, 2]),
  :open("/a/f", :read_write, :existing),
  :open("/a/f", :append, :existing),
  :open("/f", :read_write, :exclusive),
  :send_signal(0, 1),
]

// Returns calls of every kind on the scene's objects, including those that will be refused.
fn calls_on_scene() -> List<Call> {
  too_much = List.filled(max_file_size + 1, u8(0))
  var calls: List<Call> = [
    :rename("/a", "/b"),
    :rename("/b", "/a"),
    :rename("/a", "/a/a"),
    :rename("/f", "/f"),
    :rename("/f", "/a/f"),
    :rename("/a/f", "/b/f"),
    :rename("/f", "/b"),
    :close(0),
    :dup(0),
    :dup_onto(2, 0),
    :send_signal(0, 2),
    :send_signal(1, 2),
    :receive_signal,
    :list("/"),
  ]

  for path in ["/a", "/b", "/a/f", "/b/f"] {
    calls.append([:stat(path), :list(path), :mkdir(path), :rmdir(path), :unlink(path)])
    calls.append([:read_file(path), :write_file(path, [3]), :write_file(path, too_much)])
    for create in Creation.all { calls.push(:open(path, :write, create)) }
  }

  for descriptor in 0..3 {
    for size in [0, 1, too_much.size] { calls.push(:write(descriptor, too_much[..size])) }
    for size in [-1, 0, too_much.size] {
      calls.append([:read(descriptor, size), :seek(descriptor, size), :truncate(descriptor, size)])
    }
  }

  calls
}

// Random runs seldom bring two given calls together, least of all on a shared offset.
test "each pair of calls conflicts exactly when it has to, and the higher rank wins" {
  set_time_limit(120s)
  (priority, is_inside) = (each(-1, 1), each(true, false))
  calls = calls_on_scene()
  first = calls[each(0..calls.size)]
  for second in calls {
    var trial = Trial { rng: random.new(0) }
    parent = trial.start_task(0)
    for call in scene { trial.call(parent, call) }
    child = trial.start_task(priority, parent)
    onlooker = trial.start_onlooker()
    trial.begin(parent)
    trial.call(parent, first)
    if is_inside { trial.begin(child) }
    trial.call(child, second)
    trial.check(onlooker)
    for task in trial.records.keys() { trial.end_transaction(task, wants_to_commit: true) }
    trial.check(onlooker)
    trial.expect_no_leak(Task(onlooker))
  }
}

// Returns the scene just after task 1's call has lost to task 0's transaction, if that call can.
fn scene_after_refusing(refused: Call) -> Trial? {
  var trial = Trial { rng: random.new(0) }
  winner = trial.start_task(5)
  for call in scene { trial.call(winner, call) }
  trial.call(winner, :receive_signal)
  loser = trial.start_task(0, winner)
  for first in calls_on_scene() {
    var contest = copy trial
    contest.begin(winner)
    contest.call(winner, first)
    contest.call(loser, refused)
    if contest.conflicts > 0 { return contest }
  }

  none
}

test "whichever call was refused, just an answer to its repeat uses up the rank that it gained" {
  set_time_limit(120s)
  (winner, loser) = (0, 1)
  (has_finished, is_inside) = (each(true, false), each(true, false))
  scenes = calls_on_scene().filter_map(refused => scene_after_refusing(refused))
  expect scenes.size > 20
  for start in scenes {
    for next in calls_on_scene() {
      var trial = copy start
      if has_finished { trial.end_transaction(winner, wants_to_commit: true) }
      if is_inside { trial.begin(loser) }
      trial.call(loser, next)
      trial.check_ranks()
    }
  }
}

test "a transaction that aborts or loses leaves no object behind" (seed: u64, loses: Bool) {
  var trial = Trial { rng: random.new(seed) }
  (task, rival) = (trial.start_task(0), trial.start_task(1))
  for call in scene { trial.call(task, call) }
  trial.call(rival, :write_file("/prize", []))
  count = trial.kernel.object_count()
  trial.begin(task)
  trial.call(task, :read_file("/prize"))
  for _ in 0..40 { trial.call(task, any_call(edit trial.rng, 2)) }
  if loses { trial.call(rival, :write_file("/prize", [])) }
  trial.end_transaction(task, wants_to_commit: false)
  expect trial.kernel.object_count() == count
}

test "no call shows in a view, whichever call the view makes next" {
  set_time_limit(120s)
  calls = calls_on_scene()
  (is_inside, first) = (each(true, false), calls[each(0..calls.size)])
  var start = Trial { rng: random.new(0) }
  parent = start.start_task(0)
  for call in scene { start.call(parent, call) }
  viewer = start.start_task(0, parent)
  start.begin_view(viewer)
  if is_inside { start.begin(parent) }
  start.call(parent, first)
  if is_inside { start.end_transaction(parent, wants_to_commit: true) }
  for second in calls {
    var trial = copy start
    trial.call(viewer, second)
    for descriptor in 0..4 { trial.call(viewer, :read(descriptor, 1)) }
    trial.end_view(viewer)
    for descriptor in 0..4 { trial.call(viewer, :read(descriptor, 1)) }
  }
}

// The steps at which an onlooker's view begins and ends.
data Watch { begins: Int, ends: Int }

// Returns the count of objects after a random run, whose calls don't depend on the watches.
fn count_after(seed: u64, steps: Int, watches: [Watch?]) -> Int {
  var trial = Trial { rng: random.new(seed) }
  parent = trial.start_task(0)
  for call in scene { trial.call(parent, call) }
  for priority in 0..2 { _ = trial.start_task(priority, parent) }
  onlookers = watches.map(_ => trial.start_onlooker())
  for step in 0..steps {
    for at, watch in watches {
      if watch?.begins == step { trial.begin_view(onlookers[at]) }
      if watch?.ends == step { trial.end_view(onlookers[at]) }
    }

    trial.step()
  }

  trial.kernel.object_count()
}

test "the kernel keeps just what it would if the views that ended had never begun" (seed: u64) {
  set_time_limit(120s)
  var rng = random.new(seed)
  steps = 300
  watches = List.filled_by(12, _ => {
    begins = rng.below(steps)
    Watch { begins, ends: begins + rng.below(steps / 2) }
  })

  unfinished = watches.map(watch => if watch.ends >= steps { some(watch) } else { none })
  expect count_after(seed, steps, watches.map(watch => some(watch)))
    == count_after(seed, steps, unfinished)
}

test "a view keeps nothing that was uncommitted, garbage or unmade when it began" (
  seed: u64,
  loses: Bool,
) {
  set_time_limit(120s)
  var trial = Trial { rng: random.new(seed) }
  (task, rival, viewer) = (trial.start_task(0), trial.start_task(1), trial.start_onlooker())
  trial.begin(task)
  for call in scene { trial.call(task, call) }
  trial.begin(rival)
  if loses { trial.call(rival, :list("/")) }
  var unwatched = copy trial
  trial.begin_view(viewer)
  for _ in 0..100 {
    trial.step()
    unwatched.step()
    expect trial.kernel.object_count() == unwatched.kernel.object_count()
  }
}
