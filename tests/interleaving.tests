// Trials that interleave several tasks' calls at random.
import ./support/trial { Trial, with_random_tasks }

fn run_trial(seed: u64, steps: Int, steps_per_check: Int = 1, uses_views: Bool = false) -> Trial {
  task_count = if uses_views { 7 } else { 4 }
  var (trial, onlooker) = with_random_tasks(seed, task_count, uses_views)
  for step in 1..=steps {
    trial.step()
    if step % steps_per_check == 0 { trial.check(onlooker) }
  }

  trial.expect_no_leak(onlooker)
  trial
}

test "interleaved transactions look as if each ran alone, at its commit" (seed: u64) {
  set_time_limit(120s)
  _ = run_trial(seed, 300)
}

// Each of the onlooker's calls frees garbage, which hides any that a commit or a spawn would meet.
test "transactions look as if each ran alone, even when nobody looks between their calls" (
  seed: u64,
) {
  set_time_limit(120s)
  _ = run_trial(seed, 1000, steps_per_check: 100)
}

test "transactions look as if each ran alone, in a long run with many commits and conflicts" {
  set_time_limit(120s)
  trial = run_trial(1, 60_000)
  expect trial.commits > 500 and trial.conflicts > 500
}

test "each view keeps to its moment, and changes nothing for anyone else" (seed: u64) {
  set_time_limit(120s)
  _ = run_trial(seed, 1000, steps_per_check: 25, uses_views: true)
}

test "each view keeps to its moment, in a long run in which views often differ from the present" {
  set_time_limit(480s)
  trial = run_trial(1, 100_000, steps_per_check: 5, uses_views: true)
  expect trial.commits > 500 and trial.conflicts > 500 and trial.stale_answers > 500
}
