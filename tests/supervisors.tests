// Trials in which the oldest task does most of the forking, and keeps looking for signals. In an
// ordinary random run, a child seldom exits just when its parent has found no signal.
import ./support/trial { Trial, with_random_tasks }

fn run_supervisors(seed: u64, steps: Int) -> Trial {
  var (trial, onlooker) = with_random_tasks(seed, task_count: 5, uses_views: true)
  for step in 0..steps {
    (at, oldest) = (trial.rng.below(trial.running.size), trial.running[0])
    match trial.rng.below(12) {
      0 => if at > 0 { trial.replace_task(at) }
      1 => trial.call(trial.running[at], :send_signal(oldest, 100 + step))
      2 | 3 | 4 => trial.call(oldest, :receive_signal)
      5 => match trial.phase(oldest) {
        :plain => trial.begin(oldest)
        :open | :lost => trial.end_transaction(oldest, wants_to_commit: true)
        :viewing => trial.end_view(oldest)
      }
      else => trial.step()
    }

    trial.check(onlooker)
  }

  for id in trial.records.keys() { trial.end_transaction(id, wants_to_commit: true) }
  for id in trial.views.keys() { trial.end_view(id) }
  for id in copy trial.running {
    for _ in 0..=trial.plain.tasks[id].signals.size { trial.call(id, :receive_signal) }
  }

  trial.expect_no_leak(onlooker)
  trial
}

test "each exit signal arrives once, and changes nothing that a transaction has read" (seed: u64) {
  set_time_limit(120s)
  _ = run_supervisors(seed, 400)
}

test "each exit signal arrives once, over many runs in which exits often win and lose conflicts" {
  set_time_limit(120s)
  trials = List.filled_by(200, seed => run_supervisors(u64(seed), 400))
  expect trials.sum(trial => trial.exits_won) > 50 and trials.sum(trial => trial.exits_lost) > 50
}
