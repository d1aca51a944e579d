// How long a loser keeps the rank that it has gained.
import systx { Kernel, Task }
import ./support/helpers { kernel_with_tasks }

fn start_writing(edit kernel: Kernel, task: Task, path: Str) {
  kernel.begin(task)
  kernel.write_file(task, path, "held")
}

test "a call that has had its turn leaves no rank for the next one" {
  var (kernel, [low, high]) = kernel_with_tasks([0, 9])
  start_writing(edit kernel, high, "/p")
  for _ in 0..9 { expect kernel.write_file(low, "/p", "a") fails :busy }
  expect kernel.rank(low).level == 9
  kernel.commit(high)
  kernel.write_file(low, "/p", "b")
  expect kernel.rank(low).level == 0
  start_writing(edit kernel, high, "/q")
  expect kernel.write_file(low, "/q", "a") fails :busy
  kernel.commit(high)
}

test "a repeat that fails in another way has had its turn too" {
  var (kernel, [low, high]) = kernel_with_tasks([0, 2])
  kernel.begin(high)
  kernel.mkdir(high, "/d")
  expect kernel.mkdir(low, "/d") fails :busy
  expect kernel.rank(low).level == 1
  kernel.commit(high)
  expect kernel.mkdir(low, "/d") fails :exists
  expect kernel.rank(low).level == 0
}

test "another call, or the same call on another path, isn't a repeat" {
  var (kernel, [low, high]) = kernel_with_tasks([0, 2])
  start_writing(edit kernel, high, "/p")
  expect kernel.write_file(low, "/p", "a") fails :busy
  kernel.commit(high)
  kernel.write_file(low, "/log", "a")
  _ = kernel.read_file(low, "/p")
  expect kernel.rank(low).level == 1
  kernel.write_file(low, "/p", "a")
  expect kernel.rank(low).level == 0
}

test "a task that has also lost a transaction is still owed that turn after a repeat" {
  var (kernel, [low, high]) = kernel_with_tasks([0, 2])
  start_writing(edit kernel, high, "/p")
  expect start_writing(edit kernel, low, "/p") fails :conflict
  kernel.abort(low)
  expect kernel.write_file(low, "/p", "a") fails :busy
  expect kernel.rank(low).level == 2
  kernel.commit(high)
  kernel.write_file(low, "/p", "a")
  expect kernel.rank(low).level == 2
  kernel.begin(low)
  kernel.commit(low)
  expect kernel.rank(low).level == 0
}

fn transact_write(edit kernel: Kernel, task: Task, path: Str, side_work: Bool = false) {
  kernel.transact(task, (edit inside) => inside.write_file(task, path, "a"), side_work)
}

// Low tries for /p while High holds it, and logs a loss. Returns whether Low got through.
fn play_round(edit kernel: Kernel, low: Task, high: Task, side_work: Bool) -> Bool {
  start_writing(edit kernel, high, "/p")
  transact_write(edit kernel, low, "/p") catch :conflict {
    transact_write(edit kernel, low, "/log", side_work)
    kernel.commit(high)
    return false
  }

  true
}

test "an installer that logs its retries as side work gets its turn" {
  var (kernel, [low, high]) = kernel_with_tasks([0, 2])
  for level in 1..=2 {
    expect not play_round(edit kernel, low, high, side_work: true)
    expect kernel.rank(low).level == level
  }

  expect play_round(edit kernel, low, high, side_work: true)
  expect kernel.rank(low).level == 0
  expect kernel.commit(high) fails :conflict
}

test "a log that isn't marked as side work uses up the installer's rank" {
  var (kernel, [low, high]) = kernel_with_tasks([0, 2])
  for _ in 0..1000 {
    expect not play_round(edit kernel, low, high, side_work: false)
    expect kernel.rank(low).level == 0
  }
}

test "side work that fails or is aborted leaves a loser's rank alone" {
  var (kernel, [low, high]) = kernel_with_tasks([0, 2])
  expect not play_round(edit kernel, low, high, side_work: true)
  rank = kernel.rank(low)
  expect rank.level == 1
  expect kernel.transact(
    low,
    (edit inside) => inside.unlink(low, "/missing"),
    side_work: true,
  ) fails :not_found

  expect kernel.rank(low) == rank
  kernel.begin(low, side_work: true)
  kernel.abort(low)
  expect kernel.rank(low) == rank
}

test "side work gives no seniority to a task that has never lost" {
  var (kernel, [low, other]) = kernel_with_tasks([0, 0])
  transact_write(edit kernel, low, "/log", side_work: true)
  start_writing(edit kernel, other, "/p")
  expect start_writing(edit kernel, low, "/p") fails :conflict
}

test "side work leaves a refused call to be repeated, even if it makes that call itself" {
  var (kernel, [low, high]) = kernel_with_tasks([0, 2])
  start_writing(edit kernel, high, "/p")
  expect kernel.write_file(low, "/p", "a") fails :busy
  kernel.commit(high)
  transact_write(edit kernel, low, each("/log", "/p"), side_work: true)
  expect kernel.rank(low).level == 1
  kernel.write_file(low, "/p", "a")
  expect kernel.rank(low).level == 0
}

test "a logger that only does side work takes turns with a more urgent task" {
  var (kernel, [logger, high]) = kernel_with_tasks([0, 1])
  for round in 1..=1000 {
    start_writing(edit kernel, high, "/log")
    if round % 2 == 1 {
      expect transact_write(edit kernel, logger, "/log", side_work: true) fails :conflict
      kernel.commit(high)
    } else {
      transact_write(edit kernel, logger, "/log", side_work: true)
      expect kernel.commit(high) fails :conflict
      kernel.abort(high)
    }

    expect kernel.rank(logger).level == 0
  }
}

test "the second rank shows only during side work, and nothing else takes it back" {
  var (kernel, [low, high]) = kernel_with_tasks([0, 5])
  start_writing(edit kernel, high, "/log")
  for level in 0..3 {
    kernel.begin(low, side_work: true)
    expect kernel.rank(low).level == level
    expect kernel.write_file(low, "/log", "a") fails :conflict
    expect kernel.rank(low).level == level + 1
    kernel.abort(low)
    expect kernel.rank(low).level == 0
    transact_write(edit kernel, low, "/p")
  }

  kernel.begin(low, side_work: true)
  if each(true, false) { kernel.commit(low) } else { kernel.abort(low) }
  kernel.begin(low, side_work: true)
  expect kernel.rank(low).level == 0
}

test "side work that loses doesn't use the main rank, alter it, or stand in a repeat's way" {
  var (kernel, [low, high]) = kernel_with_tasks([0, 5])
  start_writing(edit kernel, high, "/p")
  for _ in 0..5 { expect kernel.write_file(low, "/p", "a") fails :busy }
  kernel.commit(high)
  start_writing(edit kernel, high, "/p")
  rank = kernel.rank(low)
  expect rank.outranks(kernel.rank(high))
  expect transact_write(edit kernel, low, "/p", side_work: true) fails :conflict
  expect kernel.rank(low) == rank
  kernel.commit(high)
  kernel.write_file(low, "/p", "a")
  expect kernel.rank(low).level == 0
}
