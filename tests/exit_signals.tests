// The signal that a parent can ask for when it forks a child.
import systx { Kernel, Signal, Task }
import ./support/helpers { drain, kernel_with_tasks }

test "an exit signal comes once, after the exit, and behind what the child sent" {
  var (kernel, [parent]) = kernel_with_tasks([0])
  child = kernel.fork(parent, exit_signal: 17)
  expect kernel.receive_signal(parent) is none
  kernel.send_signal(child, parent, 1)
  kernel.exit(child)
  expect drain(edit kernel, parent) == [(1, child), (17, child)]
  expect kernel.exit(child) fails :no_such_task
  expect kernel.receive_signal(parent) is none
}

test "an exit signal outlives the transaction that the exit undoes" {
  var (kernel, [parent]) = kernel_with_tasks([0])
  child = kernel.fork(parent, exit_signal: 17)
  kernel.begin(child)
  kernel.write_file(child, "/program", "2.0")
  kernel.send_signal(child, parent, 1)
  kernel.exit(child)
  expect drain(edit kernel, parent) == [(17, child)]
  expect kernel.stat(parent, "/program") fails :not_found
}

test "an exit signal can be any number, and comes in the order of the exits" {
  var (kernel, [parent]) = kernel_with_tasks([0])
  a = kernel.fork(parent, exit_signal: 0)
  b = kernel.fork(parent, exit_signal: -4)
  c = kernel.fork(parent)
  for child in [b, c, a] { kernel.exit(child) }
  expect drain(edit kernel, parent) == [(-4, b), (0, a)]
}

test "an exit signal isn't inherited, and is dropped if the parent has exited" {
  var (kernel, [parent]) = kernel_with_tasks([0])
  child = kernel.fork(parent, exit_signal: 17)
  x = kernel.fork(child)
  y = kernel.fork(child, exit_signal: 18)
  kernel.exit(x)
  expect kernel.receive_signal(child) is none and kernel.receive_signal(parent) is none
  kernel.exit(child)
  kernel.exit(y)
  expect drain(edit kernel, parent) == [(17, child)]
}

test "an exit signal is sent from a lost transaction or a view, and to a parent in a view" {
  var (kernel, [parent]) = kernel_with_tasks([0])
  a = kernel.fork(parent, exit_signal: 5)
  b = kernel.fork(parent, exit_signal: 6)
  kernel.begin(a)
  kernel.write_file(a, "/f", "a")
  kernel.write_file(kernel.spawn(3), "/f", "urgent")
  expect kernel.phase(a) == :lost
  for task in [b, parent] { kernel.begin_view(task) }
  for child in [a, b] { kernel.exit(child) }
  kernel.end_view(parent)
  expect drain(edit kernel, parent) == [(5, a), (6, b)]
}

test "the parent's abort puts an exit signal back, and its commit takes it" {
  var (kernel, [parent]) = kernel_with_tasks([0])
  child = kernel.fork(parent, exit_signal: 17)
  kernel.exit(child)
  for commits in [false, true] {
    kernel.begin(parent)
    expect kernel.receive_signal(parent) == Signal { number: 17, sender: child }
    if commits { kernel.commit(parent) } else { kernel.abort(parent) }
  }

  expect kernel.receive_signal(parent) is none
}

fn begin_and_find_none(edit kernel: Kernel, task: Task) {
  kernel.begin(task)
  expect kernel.receive_signal(task) is none
}

test "a transaction that hasn't found its queue empty gets an exit signal at once, and goes on" {
  var (kernel, [parent]) = kernel_with_tasks([0])
  child = kernel.fork(parent, priority: each(-1, 1), exit_signal: 17)
  kernel.send_signal(child, parent, 1)
  kernel.begin(parent)
  expect kernel.receive_signal(parent)?.number == 1
  kernel.exit(child)
  expect drain(edit kernel, parent) == [(17, child)]
  kernel.commit(parent)
  expect kernel.receive_signal(parent) is none
}

test "a parent that found no signal, and outranks its child, hears of the exit afterward" {
  var (kernel, [parent]) = kernel_with_tasks([0])
  child = kernel.fork(parent, priority: each(-1, 0), exit_signal: 17)
  begin_and_find_none(edit kernel, parent)
  kernel.exit(child)
  expect not kernel.is_running(child) and kernel.phase(parent) == :open
  expect kernel.receive_signal(parent) is none
  if each(true, false) { kernel.commit(parent) } else { kernel.abort(parent) }
  if each(true, false) { kernel.begin(parent) }
  expect drain(edit kernel, parent) == [(17, child)]
}

test "a parent that found no signal loses to a stronger child, and hears of the exits in order" {
  var (kernel, [parent]) = kernel_with_tasks([0])
  low = kernel.fork(parent, priority: -1, exit_signal: 5)
  high = kernel.fork(parent, priority: 3, exit_signal: 6)
  begin_and_find_none(edit kernel, parent)
  kernel.exit(low)
  if each(true, false) { kernel.begin_view(high) }
  kernel.exit(high)
  expect kernel.commit(parent) fails :conflict
  kernel.abort(parent)
  expect kernel.rank(parent).level == 1
  expect drain(edit kernel, parent) == [(5, low), (6, high)]
}

test "a child exits with the rank that its transaction had, even if that's side work or lost" {
  var (kernel, [parent]) = kernel_with_tasks([0])
  child = kernel.fork(parent, exit_signal: 17)
  kernel.begin(child, side_work: each(true, false))
  kernel.write_file(child, "/f", "child")
  if each(true, false) { kernel.write_file(kernel.spawn(3), "/f", "urgent") }
  begin_and_find_none(edit kernel, parent)
  expect kernel.rank(child).outranks(kernel.rank(parent))
  kernel.exit(child)
  expect kernel.phase(parent) == :lost
}

test "a transaction that was kept from exit signals commits its own ahead of them" {
  var (kernel, [parent]) = kernel_with_tasks([0])
  (a, b) = (kernel.fork(parent, exit_signal: 5), kernel.fork(parent, exit_signal: 6))
  kernel.send_signal(a, parent, 9)
  kernel.begin(parent)
  expect drain(edit kernel, parent) == [(9, a)]
  kernel.send_signal(parent, parent, 1)
  for child in [a, b] { kernel.exit(child) }
  kernel.send_signal(parent, parent, 2)
  kernel.commit(parent)
  expect drain(edit kernel, parent) == [(1, parent), (2, parent), (5, a), (6, b)]
}
