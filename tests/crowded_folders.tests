// Trials in which the tasks keep listing, adding, removing and moving names. In an ordinary random
// run, a folder seldom has more than two.
import ./support/trial { with_random_tasks }

fn run_in_crowded_folders(seed: u64, steps: Int) {
  var (trial, onlooker) = with_random_tasks(seed, task_count: 1 + Int(seed % 5), uses_views: true)
  (folders, names) = (["/a", "/b"], 1 + trial.rng.below(8))
  for _ in 0..steps {
    task = trial.running[trial.rng.below(trial.running.size)]
    (folder, other) = (folders[trial.rng.below(2)], folders[trial.rng.below(2)])
    path = "{folder}/{trial.rng.below(names)}"
    if trial.rng.chance(0.3) { trial.call(task, :list(folder)) }
    match trial.rng.below(12) {
      0 | 1 => trial.call(task, :write_file(path, []))
      2 | 3 => trial.call(task, :unlink(path))
      4 => trial.call(task, :rename(path, "{other}/{trial.rng.below(names)}"))
      5 => trial.call(task, :mkdir(folder))
      6 => trial.call(task, :rmdir(folder))
      7 => trial.call(task, :rename(other, folder))
      else => trial.step()
    }

    if trial.rng.chance(0.3) { trial.check(onlooker) }
  }

  trial.expect_no_leak(onlooker)
}

test "each task finds just its own names in a folder that many are changing" (seed: u64) {
  set_time_limit(120s)
  run_in_crowded_folders(seed, 1000)
}
