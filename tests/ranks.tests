// How long a loser keeps the rank that it has gained.
import systx { Kernel, Task }

// Returns a kernel, a task of priority 0, and one of the given priority.
fn low_and_high(priority: Int) -> (Kernel, Task, Task) {
  var kernel = Kernel.new()
  (low, high) = (kernel.spawn(), kernel.spawn(priority))
  (kernel, low, high)
}

fn start_writing(edit kernel: Kernel, task: Task, path: Str) {
  kernel.begin(task)
  kernel.write_file(task, path, "held")
}

test "a call that has had its turn leaves no rank for the next one" {
  var (kernel, low, high) = low_and_high(9)
  start_writing(edit kernel, high, "/p")
  for _ in 0..9 { expect kernel.write_file(low, "/p", "a") fails :busy }
  expect kernel.rank(low).level == 9
  kernel.commit(high)
  kernel.write_file(low, "/p", "b")
  expect kernel.rank(low).level == 0
  start_writing(edit kernel, high, "/q")
  expect kernel.write_file(low, "/q", "a") fails :busy
  kernel.commit(high)
}

test "a repeat that fails in another way has had its turn too" {
  var (kernel, low, high) = low_and_high(2)
  kernel.begin(high)
  kernel.mkdir(high, "/d")
  expect kernel.mkdir(low, "/d") fails :busy
  expect kernel.rank(low).level == 1
  kernel.commit(high)
  expect kernel.mkdir(low, "/d") fails :exists
  expect kernel.rank(low).level == 0
}

test "another call, or the same call on another path, isn't a repeat" {
  var (kernel, low, high) = low_and_high(2)
  start_writing(edit kernel, high, "/p")
  expect kernel.write_file(low, "/p", "a") fails :busy
  kernel.commit(high)
  kernel.write_file(low, "/log", "a")
  _ = kernel.read_file(low, "/p")
  expect kernel.rank(low).level == 1
  kernel.write_file(low, "/p", "a")
  expect kernel.rank(low).level == 0
}

test "a task that has also lost a transaction is still owed that turn after a repeat" {
  var (kernel, low, high) = low_and_high(2)
  start_writing(edit kernel, high, "/p")
  expect start_writing(edit kernel, low, "/p") fails :conflict
  kernel.abort(low)
  expect kernel.write_file(low, "/p", "a") fails :busy
  expect kernel.rank(low).level == 2
  kernel.commit(high)
  kernel.write_file(low, "/p", "a")
  expect kernel.rank(low).level == 2
  kernel.begin(low)
  kernel.commit(low)
  expect kernel.rank(low).level == 0
}
