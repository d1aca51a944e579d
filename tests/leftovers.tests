// Trials that count the kernel's objects, to find any that a transaction or a view leaves behind.
import random
import ./support/calls { any_call, scene }
import ./support/trial { Trial, with_scene }

test "a transaction that aborts or loses leaves no object behind" (seed: u64, loses: Bool) {
  var (trial, worker) = with_scene(seed)
  rival = trial.start_task(1)
  trial.call(rival, :write_file("/prize", []))
  count = trial.kernel.object_count()
  trial.begin(worker)
  trial.call(worker, :read_file("/prize"))
  for _ in 0..40 { trial.call(worker, any_call(edit trial.rng, 2)) }
  if loses { trial.call(rival, :write_file("/prize", [])) }
  trial.end_transaction(worker, wants_to_commit: false)
  expect trial.kernel.object_count() == count
}

// The steps at which an onlooker's view begins and ends.
data Watch { begins: Int, ends: Int }

// Returns the count of objects after a random run, whose calls don't depend on the watches.
fn count_after(seed: u64, steps: Int, watches: [Watch?]) -> Int {
  var (trial, parent) = with_scene(seed)
  for priority in 0..2 { _ = trial.start_task(priority, parent) }
  onlookers = watches.map(_ => trial.start_onlooker())
  for step in 0..steps {
    for at, watch in watches {
      if watch?.begins == step { trial.begin_view(onlookers[at]) }
      if watch?.ends == step { trial.end_view(onlookers[at]) }
    }

    trial.step()
  }

  trial.kernel.object_count()
}

test "the kernel keeps just what it would if the views that ended had never begun" (seed: u64) {
  set_time_limit(120s)
  var rng = random.new(seed)
  steps = 300
  watches = List.filled_by(12, _ => {
    begins = rng.below(steps)
    Watch { begins, ends: begins + rng.below(steps / 2) }
  })

  unfinished = watches.map(watch => if watch.ends >= steps { some(watch) } else { none })
  expect count_after(seed, steps, watches.map(watch => some(watch)))
    == count_after(seed, steps, unfinished)
}

test "a view keeps nothing that was uncommitted, garbage or unmade when it began" (
  seed: u64,
  loses: Bool,
) {
  set_time_limit(120s)
  var trial = Trial { rng: random.new(seed) }
  (worker, rival, viewer) = (trial.start_task(0), trial.start_task(1), trial.start_onlooker())
  trial.begin(worker)
  for call in scene { trial.call(worker, call) }
  trial.begin(rival)
  if loses { trial.call(rival, :list("/")) }
  var unwatched = copy trial
  trial.begin_view(viewer)
  for _ in 0..100 {
    trial.step()
    unwatched.step()
    expect trial.kernel.object_count() == unwatched.kernel.object_count()
  }
}
