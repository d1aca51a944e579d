// A trial makes each call on the real kernel and on two models, and expects them to agree. The
// plain kernel runs each transaction all at once, at its commit, and has to give the same answers.
// The referee says who has to lose, and when. A view is a whole copy of the plain kernel, and the
// referee never hears of it.
import random { Rng }
import systx { Error, Footprint, Kernel, Phase, Task }
import ./calls { any_call, any_priority, scene }
import ./plain_kernel { Answer, Call, PlainKernel, PlainTask, max_file_size }
import ./referee { Player, Referee }

// The calls that a task's transaction has made so far, and what they answered.
pub data Record { calls: List<Call> = [], answers: List<Answer> = [] }

pub data Trial {
  rng: Rng,
  kernel: Kernel = Kernel.new(max_file_size),
  plain: PlainKernel = PlainKernel {},
  referee: Referee = Referee {},
  running: List<Int> = [],
  records: Map<Int, Record> = Map(),
  uses_views: Bool = false,
  views: Map<Int, PlainKernel> = Map(),
  exit_signals: List<(Int, Answer)> = [],
  exits_won: Int = 0,
  exits_lost: Int = 0,
  stale_answers: Int = 0,
  commits: Int = 0,
  conflicts: Int = 0,
}

// Returns a trial with this many tasks of random priorities, and an onlooker.
pub fn with_random_tasks(seed: u64, task_count: Int, uses_views: Bool) -> (Trial, Int) {
  var trial = Trial { rng: random.new(seed), uses_views }
  onlooker = trial.start_onlooker()
  for _ in 0..task_count { _ = trial.start_task(any_priority(edit trial.rng)) }
  (trial, onlooker)
}

// Returns a trial, and its one task, which has made the scene's calls.
pub fn with_scene(seed: u64 = 0, priority: Int = 0) -> (Trial, Int) {
  var trial = Trial { rng: random.new(seed) }
  id = trial.start_task(priority)
  for call in scene { trial.call(id, call) }
  (trial, id)
}

fn make_call(edit kernel: Kernel, task: Task, call: Call) -> Answer fails Error {
  match call {
    :stat(path) => return :status(kernel.stat(task, path))
    :list(path) => return :names(kernel.list(task, path))
    :mkdir(path) => kernel.mkdir(task, path)
    :rmdir(path) => kernel.rmdir(task, path)
    :unlink(path) => kernel.unlink(task, path)
    :rename(from, to) => kernel.rename(task, from, to)
    :read_file(path) => return :bytes(kernel.read_file(task, path))
    :write_file(path, bytes) => kernel.write_file(task, path, bytes)
    :open(path, access, create) => return :descriptor(kernel.open(task, path, access, create))
    :close(descriptor) => kernel.close(task, descriptor)
    :dup(descriptor) => return :descriptor(kernel.dup(task, descriptor))
    :dup_onto(descriptor, onto) => kernel.dup_onto(task, descriptor, onto)
    :read(descriptor, count) => return :bytes(kernel.read(task, descriptor, count))
    :write(descriptor, bytes) => kernel.write(task, descriptor, bytes)
    :seek(descriptor, offset) => kernel.seek(task, descriptor, offset)
    :truncate(descriptor, size) => kernel.truncate(task, descriptor, size)
    :send_signal(to, number) => kernel.send_signal(task, Task(to), number)
    :receive_signal => {
      signal = kernel.receive_signal(task) else return :no_signal
      return :signal(signal.number, Int(signal.sender))
    }
  }

  :done
}

pub fn Trial.phase(self, id: Int) -> Phase {
  if @views.has(id) { :viewing } else { @referee.players[id].phase }
}

fn is_allowed_in_view(call: Call) -> Bool {
  match call {
    :stat(_) | :list(_) | :read_file(_) | :open(_, :read, :existing) => true
    :close(_) | :dup(_) | :dup_onto(_, _) | :read(_, _) | :seek(_, _) => true
    else => false
  }
}

pub fn Trial.call(edit self, id: Int, call: Call) {
  answer = make_call(edit @kernel, Task(id), call) catch reason { :failed(reason) }
  phase = @phase(id)
  if phase == :lost {
    expect answer == :failed(:conflict)
    return
  }

  if edit @views.get(id) is some(view) {
    if not is_allowed_in_view(call) {
      expect answer == :failed(:read_only)
      return
    }

    expect view.run(id, [call]) == [answer]
    var present = copy @plain
    if present.run(id, [call]) != [answer] { @stale_answers += 1 }
    return
  }

  steps = @plain.last_steps(id, (@records.get(id)?.calls else []) + [call])
  is_allowed = @referee.allows(id, call, steps)
  @deliver_exit_signals()
  if not is_allowed {
    expect answer == :failed(if phase == :open { :conflict } else { :busy })
    @conflicts += 1
  } else if phase == :plain {
    expect @plain.run(id, [call]) == [answer]
  } else {
    @records[id].calls.push(call)
    @records[id].answers.push(answer)
  }
}

pub fn Trial.begin(edit self, id: Int, side_work: Bool = false) {
  @kernel.begin(Task(id), side_work)
  @referee.begin(id, side_work)
  @records[id] = Record {}
}

pub fn Trial.end_transaction(edit self, id: Int, wants_to_commit: Bool) {
  record = @records.swap_remove(id) else panic("a transaction has a record")
  if wants_to_commit and @phase(id) == :open {
    @kernel.commit(Task(id))
    expect @plain.run(id, record.calls) == record.answers
    @commits += 1
  } else {
    @kernel.abort(Task(id))
  }

  @referee.end(id)
  @deliver_exit_signals()
}

pub fn Trial.begin_view(edit self, id: Int) {
  @kernel.begin_view(Task(id))
  @views[id] = @plain
}

pub fn Trial.end_view(edit self, id: Int) {
  @kernel.end_view(Task(id))
  @views.swap_remove(id)
}

// One task exits, and another forks if it can, so that tasks come to share open files.
pub fn Trial.replace_task(edit self, at: Int) {
  id = @running.remove(at)
  @kernel.exit(Task(id))
  @signal_exit(id)
  @plain.tasks[id] = PlainTask { has_exited: true }
  @referee.end(id)
  @deliver_exit_signals()
  @records.swap_remove(id)
  @views.swap_remove(id)
  priority = any_priority(edit @rng)
  exit_signal = if @rng.chance(0.8) { some(@rng.below(99) - 9) } else { none }
  _ = @start_task(priority, @running.first_where(other => @phase(other) == :plain), exit_signal)
}

fn Trial.signal_exit(edit self, id: Int) {
  (parent, number) = @plain.tasks[id].exit_signal else return
  if @plain.tasks[parent].has_exited { return }
  is_contested = @referee.has_read_inbox(parent)
  @referee.signal_exit(id, parent)
  if is_contested and @phase(parent) == :lost { @exits_won += 1 }
  if is_contested and @phase(parent) == :open { @exits_lost += 1 }
  @exit_signals.push((parent, :signal(number, id)))
}

// The plain version gets an exit signal as soon as no transaction relies on its absence.
fn Trial.deliver_exit_signals(edit self) {
  for (parent, signal) in @exit_signals.take() {
    if @referee.has_read_inbox(parent) {
      @exit_signals.push((parent, signal))
    } else {
      @plain.tasks[parent].signals.push(signal)
    }
  }
}

pub fn Trial.start_task(
  edit self,
  priority: Int,
  parent: Int? = none,
  exit_signal: Int? = none,
) -> Int {
  id = @plain.tasks.size
  if parent is some(forker) {
    expect @kernel.fork(Task(forker), priority, exit_signal) == Task(id)
    @plain.tasks.push(PlainTask {
      descriptors: @plain.tasks[forker].descriptors,
      exit_signal: exit_signal.map(number => (forker, number)),
    })
  } else {
    expect @kernel.spawn(priority) == Task(id)
    @plain.tasks.push(PlainTask {})
  }

  @referee.players.push(Player { priority })
  @running.push(id)
  id
}

// An onlooker takes no steps of its own.
pub fn Trial.start_onlooker(edit self) -> Int {
  onlooker = @start_task(any_priority(edit @rng))
  @running.pop()
  onlooker
}

pub fn Trial.step(edit self) {
  at = @rng.below(@running.size)
  id = @running[at]
  is_inside = @records.has(id)
  if @rng.chance(0.02) {
    @replace_task(at)
  } else if @views.has(id) {
    if @rng.chance(0.05) {
      @end_view(id)
    } else {
      @call(id, any_call(edit @rng, @plain.tasks.size))
    }
  } else if @uses_views and not is_inside and @rng.chance(0.1) {
    @begin_view(id)
  } else if not is_inside and @rng.chance(0.25) {
    @begin(id, side_work: @rng.chance(0.3))
  } else if is_inside and @rng.chance(if @phase(id) == :lost { 0.7 } else { 0.15 }) {
    @end_transaction(id, wants_to_commit: @rng.chance(0.75))
  } else if @referee.players[id].refused is some(refused) and @rng.chance(0.3) {
    @call(id, refused)
  } else {
    @call(id, any_call(edit @rng, @plain.tasks.size))
  }
}

// An onlooker sees just what's committed, and each open transaction's answers are still true.
pub fn Trial.check(edit self, onlooker: Int) {
  expect_same_tree(edit @kernel, edit @plain, onlooker)
  for id in @views.keys() { @check_view(id) }
  @check_ranks()
  for id, record in @records {
    if @phase(id) == :lost { continue }
    var future = copy @plain
    expect future.run(id, record.calls) == record.answers

    // It holds just what it has used, and has copied nothing that it hasn't changed. Running it
    // again misses the inbox of a task that has exited since.
    uses = @referee.players[id].used + future.steps.join([]).join([])
    copies = uses.filter(use => use.is_change and use.object is not :listing(_) | :inbox(_))
    footprint = @kernel.footprint(Task(id))
    expect footprint.touched == Set.of(uses.map(use => use.object)).size
    expect footprint.shadowed <= Set.of(copies.map(use => use.object)).size
  }
}

// A view still has every file and folder of its moment.
fn Trial.check_view(edit self, id: Int) {
  expect_same_tree(edit @kernel, edit @views[id], id)
  expect @kernel.footprint(Task(id)) == Footprint { touched: 0, shadowed: 0 }
}

// The task finds each of the plain kernel's folders and files, with the same names and bytes.
fn expect_same_tree(edit kernel: Kernel, edit plain: PlainKernel, id: Int) {
  for path, node in copy plain.nodes {
    call: Call = if node is :folder(_) { :list(path) } else { :read_file(path) }
    expect plain.run(id, [call]) == [make_call(edit kernel, Task(id), call)]
  }
}

// Nobody has lost who didn't have to, and each task stands where it should for its next conflict.
pub fn Trial.check_ranks(self) {
  for id in @running {
    rank = @kernel.rank(Task(id))
    expect @kernel.phase(Task(id)) == @phase(id) and rank.level == @referee.level(id)
    for other in @running {
      expect rank.outranks(@kernel.rank(Task(other)))
        == (@referee.standing(id) > @referee.standing(other))
    }
  }
}

pub fn Trial.expect_no_leak(edit self, onlooker: Int) {
  for id in @running { @kernel.exit(Task(id)) }
  for path in reverse @plain.nodes.keys().sorted()[1..] {
    if @plain.nodes[path] is :folder(_) {
      @kernel.rmdir(Task(onlooker), path)
    } else {
      @kernel.unlink(Task(onlooker), path)
    }
  }

  @kernel.exit(Task(onlooker))
  expect @kernel.object_count() == 1
}
