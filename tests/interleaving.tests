// Checks the kernel against its models, in random runs and for each pair of calls.
import random
import ./support/calls { any_call, calls_on_scene, scene }
import ./support/plain_kernel { Call }
import ./support/trial { Trial, with_random_tasks, with_scene }

fn run_trial(seed: u64, steps: Int, steps_per_check: Int = 1, uses_views: Bool = false) -> Trial {
  task_count = if uses_views { 7 } else { 4 }
  var (trial, onlooker) = with_random_tasks(seed, task_count, uses_views)
  for step in 1..=steps {
    trial.step()
    if step % steps_per_check == 0 { trial.check(onlooker) }
  }

  trial.expect_no_leak(onlooker)
  trial
}

test "interleaved transactions look as if each ran alone, at its commit" (seed: u64) {
  set_time_limit(120s)
  _ = run_trial(seed, 300)
}

// Each of the onlooker's calls frees garbage, which hides any that a commit or a spawn would meet.
test "transactions look as if each ran alone, even when nobody looks between their calls" (
  seed: u64,
) {
  set_time_limit(120s)
  _ = run_trial(seed, 1000, steps_per_check: 100)
}

test "transactions look as if each ran alone, in a long run with many commits and conflicts" {
  set_time_limit(120s)
  trial = run_trial(1, 60_000)
  expect trial.commits > 500 and trial.conflicts > 500
}

test "each view keeps to its moment, and changes nothing for anyone else" (seed: u64) {
  set_time_limit(120s)
  _ = run_trial(seed, 1000, steps_per_check: 25, uses_views: true)
}

test "each view keeps to its moment, in a long run in which views often differ from the present" {
  set_time_limit(120s)
  trial = run_trial(1, 100_000, steps_per_check: 5, uses_views: true)
  expect trial.commits > 500 and trial.conflicts > 500 and trial.stale_answers > 500
}

// In the runs above, a child seldom exits just when its parent has found no signal. Here the oldest
// task does most of the forking, and keeps looking for signals.
fn run_supervisors(seed: u64, steps: Int) -> Trial {
  var (trial, onlooker) = with_random_tasks(seed, task_count: 5, uses_views: true)
  for step in 0..steps {
    (at, oldest) = (trial.rng.below(trial.running.size), trial.running[0])
    match trial.rng.below(12) {
      0 => if at > 0 { trial.replace_task(at) }
      1 => trial.call(trial.running[at], :send_signal(oldest, 100 + step))
      2 | 3 | 4 => trial.call(oldest, :receive_signal)
      5 => match trial.phase(oldest) {
        :plain => trial.begin(oldest)
        :open | :lost => trial.end_transaction(oldest, wants_to_commit: true)
        :viewing => trial.end_view(oldest)
      }
      else => trial.step()
    }

    trial.check(onlooker)
  }

  for task in trial.records.keys() { trial.end_transaction(task, wants_to_commit: true) }
  for task in trial.views.keys() { trial.end_view(task) }
  for task in copy trial.running {
    for _ in 0..=trial.plain.tasks[task].signals.size { trial.call(task, :receive_signal) }
  }

  trial.expect_no_leak(onlooker)
  trial
}

test "each exit signal arrives once, and changes nothing that a transaction has read" (seed: u64) {
  set_time_limit(120s)
  _ = run_supervisors(seed, 400)
}

test "each exit signal arrives once, over many runs in which exits often win and lose conflicts" {
  set_time_limit(120s)
  trials = List.filled_by(200, seed => run_supervisors(u64(seed), 400))
  expect trials.sum(trial => trial.exits_won) > 50 and trials.sum(trial => trial.exits_lost) > 50
}

// In the runs above, a folder seldom has more than two names. Here the tasks keep listing, adding,
// removing and moving them.
fn run_in_crowded_folders(seed: u64, steps: Int) {
  var (trial, onlooker) = with_random_tasks(seed, task_count: 1 + Int(seed % 5), uses_views: true)
  (folders, names) = (["/a", "/b"], 1 + trial.rng.below(8))
  for _ in 0..steps {
    task = trial.running[trial.rng.below(trial.running.size)]
    (folder, other) = (folders[trial.rng.below(2)], folders[trial.rng.below(2)])
    path = "{folder}/{trial.rng.below(names)}"
    if trial.rng.chance(0.3) { trial.call(task, :list(folder)) }
    match trial.rng.below(12) {
      0 | 1 => trial.call(task, :write_file(path, []))
      2 | 3 => trial.call(task, :unlink(path))
      4 => trial.call(task, :rename(path, "{other}/{trial.rng.below(names)}"))
      5 => trial.call(task, :mkdir(folder))
      6 => trial.call(task, :rmdir(folder))
      7 => trial.call(task, :rename(other, folder))
      else => trial.step()
    }

    if trial.rng.chance(0.3) { trial.check(onlooker) }
  }

  trial.expect_no_leak(onlooker)
}

test "each task finds just its own names in a folder that many are changing" (seed: u64) {
  set_time_limit(120s)
  run_in_crowded_folders(seed, 1000)
}

// Random runs seldom bring two given calls together, least of all on a shared offset.
test "each pair of calls conflicts exactly when it has to, and the higher rank wins" {
  set_time_limit(120s)
  (priority, is_inside) = (each(-1, 1), each(true, false))
  calls = calls_on_scene()
  first = calls[each(0..calls.size)]
  for second in calls {
    var (trial, parent) = with_scene()
    child = trial.start_task(priority, parent)
    onlooker = trial.start_onlooker()
    trial.begin(parent)
    trial.call(parent, first)
    if is_inside { trial.begin(child) }
    trial.call(child, second)
    trial.check(onlooker)
    for task in trial.records.keys() { trial.end_transaction(task, wants_to_commit: true) }
    trial.check(onlooker)
    trial.expect_no_leak(onlooker)
  }
}

// Returns the scene just after task 1's call has lost to task 0's transaction, if that call can.
fn scene_after_refusing(refused: Call) -> Trial? {
  var (trial, winner) = with_scene(priority: 5)
  trial.call(winner, :receive_signal)
  loser = trial.start_task(0, winner)
  for first in calls_on_scene() {
    var contest = copy trial
    contest.begin(winner)
    contest.call(winner, first)
    contest.call(loser, refused)
    if contest.conflicts > 0 { return contest }
  }

  none
}

test "whichever call was refused, just an answer to its repeat uses up the rank that it gained" {
  set_time_limit(120s)
  (winner, loser) = (0, 1)
  (has_finished, is_inside) = (each(true, false), each(true, false))
  scenes = calls_on_scene().filter_map(refused => scene_after_refusing(refused))
  expect scenes.size > 20
  for start in scenes {
    for next in calls_on_scene() {
      var trial = copy start
      if has_finished { trial.end_transaction(winner, wants_to_commit: true) }
      if is_inside { trial.begin(loser) }
      trial.call(loser, next)
      trial.check_ranks()
    }
  }
}

test "a transaction that aborts or loses leaves no object behind" (seed: u64, loses: Bool) {
  var (trial, task) = with_scene(seed)
  rival = trial.start_task(1)
  trial.call(rival, :write_file("/prize", []))
  count = trial.kernel.object_count()
  trial.begin(task)
  trial.call(task, :read_file("/prize"))
  for _ in 0..40 { trial.call(task, any_call(edit trial.rng, 2)) }
  if loses { trial.call(rival, :write_file("/prize", [])) }
  trial.end_transaction(task, wants_to_commit: false)
  expect trial.kernel.object_count() == count
}

test "no call shows in a view, whichever call the view makes next" {
  set_time_limit(120s)
  calls = calls_on_scene()
  (is_inside, first) = (each(true, false), calls[each(0..calls.size)])
  var (start, parent) = with_scene()
  viewer = start.start_task(0, parent)
  start.begin_view(viewer)
  if is_inside { start.begin(parent) }
  start.call(parent, first)
  if is_inside { start.end_transaction(parent, wants_to_commit: true) }
  for second in calls {
    var trial = copy start
    trial.call(viewer, second)
    for descriptor in 0..4 { trial.call(viewer, :read(descriptor, 1)) }
    trial.end_view(viewer)
    for descriptor in 0..4 { trial.call(viewer, :read(descriptor, 1)) }
  }
}

// The steps at which an onlooker's view begins and ends.
data Watch { begins: Int, ends: Int }

// Returns the count of objects after a random run, whose calls don't depend on the watches.
fn count_after(seed: u64, steps: Int, watches: [Watch?]) -> Int {
  var (trial, parent) = with_scene(seed)
  for priority in 0..2 { _ = trial.start_task(priority, parent) }
  onlookers = watches.map(_ => trial.start_onlooker())
  for step in 0..steps {
    for at, watch in watches {
      if watch?.begins == step { trial.begin_view(onlookers[at]) }
      if watch?.ends == step { trial.end_view(onlookers[at]) }
    }

    trial.step()
  }

  trial.kernel.object_count()
}

test "the kernel keeps just what it would if the views that ended had never begun" (seed: u64) {
  set_time_limit(120s)
  var rng = random.new(seed)
  steps = 300
  watches = List.filled_by(12, _ => {
    begins = rng.below(steps)
    Watch { begins, ends: begins + rng.below(steps / 2) }
  })

  unfinished = watches.map(watch => if watch.ends >= steps { some(watch) } else { none })
  expect count_after(seed, steps, watches.map(watch => some(watch)))
    == count_after(seed, steps, unfinished)
}

test "a view keeps nothing that was uncommitted, garbage or unmade when it began" (
  seed: u64,
  loses: Bool,
) {
  set_time_limit(120s)
  var trial = Trial { rng: random.new(seed) }
  (task, rival, viewer) = (trial.start_task(0), trial.start_task(1), trial.start_onlooker())
  trial.begin(task)
  for call in scene { trial.call(task, call) }
  trial.begin(rival)
  if loses { trial.call(rival, :list("/")) }
  var unwatched = copy trial
  trial.begin_view(viewer)
  for _ in 0..100 {
    trial.step()
    unwatched.step()
    expect trial.kernel.object_count() == unwatched.kernel.object_count()
  }
}
