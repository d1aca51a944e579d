// Trials in which the tasks keep listing, adding, removing and moving names. In an ordinary random
// run, a folder seldom has more than two.
import ./support/trial { with_random_tasks }

fn run_in_crowded_folders(seed: u64, steps: Int) {
  var (trial, onlooker) = with_random_tasks(seed, task_count: 1 + Int(seed % 5), uses_views: true)
  (folders, names) = (["/a", "/b"], 1 + trial.rng.below(8))
  for _ in 0..steps {
    id = trial.running[trial.rng.below(trial.running.size)]
    (folder, other) = (folders[trial.rng.below(2)], folders[trial.rng.below(2)])
    path = "{folder}/{trial.rng.below(names)}"
    if trial.rng.chance(0.3) { trial.call(id, :list(folder)) }
    match trial.rng.below(12) {
      0 | 1 => trial.call(id, :write_file(path, []))
      2 | 3 => trial.call(id, :unlink(path))
      4 => trial.call(id, :rename(path, "{other}/{trial.rng.below(names)}"))
      5 => trial.call(id, :mkdir(folder))
      6 => trial.call(id, :rmdir(folder))
      7 => trial.call(id, :rename(other, folder))
      else => trial.step()
    }

    if trial.rng.chance(0.3) { trial.check(onlooker) }
  }

  trial.expect_no_leak(onlooker)
}

test "each task finds just its own names in a folder that many are changing" (seed: u64) {
  set_time_limit(120s)
  run_in_crowded_folders(seed, 1000)
}
