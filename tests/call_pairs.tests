// Trials of every pair of calls on one scene. A random run seldom brings two given calls together,
// least of all on a shared offset.
import ./support/calls { calls_on_scene }
import ./support/plain_kernel { Call }
import ./support/trial { Trial, with_scene }

test "each pair of calls conflicts exactly when it has to, and the higher rank wins" {
  set_time_limit(120s)
  (priority, is_inside) = (each(-1, 1), each(true, false))
  calls = calls_on_scene()
  first = calls[each(0..calls.size)]
  for second in calls {
    var (trial, parent) = with_scene()
    child = trial.start_task(priority, parent)
    onlooker = trial.start_onlooker()
    trial.begin(parent)
    trial.call(parent, first)
    if is_inside { trial.begin(child) }
    trial.call(child, second)
    trial.check(onlooker)
    for id in trial.records.keys() { trial.end_transaction(id, wants_to_commit: true) }
    trial.check(onlooker)
    trial.expect_no_leak(onlooker)
  }
}

// Returns the scene just after task 1's call has lost to task 0's transaction, if that call can.
fn scene_after_refusing(refused: Call) -> Trial? {
  var (trial, winner) = with_scene(priority: 5)
  trial.call(winner, :receive_signal)
  loser = trial.start_task(0, winner)
  for first in calls_on_scene() {
    var contest = copy trial
    contest.begin(winner)
    contest.call(winner, first)
    contest.call(loser, refused)
    if contest.conflicts > 0 { return contest }
  }

  none
}

test "whichever call was refused, just an answer to its repeat uses up the rank that it gained" {
  set_time_limit(120s)
  (winner, loser) = (0, 1)
  (has_finished, is_inside) = (each(true, false), each(true, false))
  scenes = calls_on_scene().filter_map(refused => scene_after_refusing(refused))
  expect scenes.size > 20
  for start in scenes {
    for next in calls_on_scene() {
      var trial = copy start
      if has_finished { trial.end_transaction(winner, wants_to_commit: true) }
      if is_inside { trial.begin(loser) }
      trial.call(loser, next)
      trial.check_ranks()
    }
  }
}

test "no call shows in a view, whichever call the view makes next" {
  set_time_limit(120s)
  calls = calls_on_scene()
  (is_inside, first) = (each(true, false), calls[each(0..calls.size)])
  var (start, parent) = with_scene()
  viewer = start.start_task(0, parent)
  start.begin_view(viewer)
  if is_inside { start.begin(parent) }
  start.call(parent, first)
  if is_inside { start.end_transaction(parent, wants_to_commit: true) }
  for second in calls {
    var trial = copy start
    trial.call(viewer, second)
    for descriptor in 0..4 { trial.call(viewer, :read(descriptor, 1)) }
    trial.end_view(viewer)
    for descriptor in 0..4 { trial.call(viewer, :read(descriptor, 1)) }
  }
}
