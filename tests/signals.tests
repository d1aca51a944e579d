import systx { Kernel, Signal, Task }

fn three_tasks() -> (Kernel, Task, Task, Task) {
  var kernel = Kernel.new()
  (ann, bob, cat) = (kernel.spawn(), kernel.spawn(), kernel.spawn())
  (kernel, ann, bob, cat)
}

fn drain(edit kernel: Kernel, task: Task) -> List<Int> {
  var numbers = List<Int>()
  while kernel.receive_signal(task) is some(signal) { numbers.push(signal.number) }
  numbers
}

test "signals wait for the commit, and an abort sends none" {
  var (kernel, ann, bob, _) = three_tasks()
  kernel.begin(ann)
  for number in [1, 15, 1] { kernel.send_signal(ann, bob, number) }
  expect kernel.receive_signal(bob) is none
  commits = each(true, false)
  if commits { kernel.commit(ann) } else { kernel.abort(ann) }
  kernel.transact(ann, (edit inside) => inside.send_signal(ann, bob, 2))
  expect drain(edit kernel, bob) == if commits { [1, 15, 1, 2] } else { [2] }
}

test "a transaction that loses sends nothing" {
  var (kernel, ann, bob, _) = three_tasks()
  kernel.begin(ann)
  kernel.send_signal(ann, bob, 1)
  kernel.mkdir(ann, "/app")
  kernel.mkdir(kernel.spawn(1), "/app")
  expect kernel.commit(ann) fails :conflict
  kernel.abort(ann)
  kernel.transact(ann, (edit _) => {})
  expect kernel.receive_signal(bob) is none
}

test "an abort puts received signals back, ahead of newer ones" {
  var (kernel, ann, bob, _) = three_tasks()
  kernel.send_signal(ann, bob, 1)
  kernel.begin(bob)
  expect kernel.receive_signal(bob) == Signal { number: 1, sender: ann }
  kernel.send_signal(ann, bob, 2)
  commits = each(true, false)
  if commits { kernel.commit(bob) } else { kernel.abort(bob) }
  expect drain(edit kernel, bob) == if commits { [2] } else { [1, 2] }
}

test "senders don't conflict, and their signals arrive in the order of their commits" {
  var (kernel, ann, bob, cat) = three_tasks()
  for task in [ann, bob] { kernel.begin(task) }
  kernel.send_signal(ann, cat, 1)
  kernel.send_signal(bob, cat, 2)
  for task in [bob, ann] { kernel.commit(task) }
  expect drain(edit kernel, cat) == [2, 1]
}

test "a transaction can't miss an installer's signal and then see its files" {
  var (kernel, _, bob, _) = three_tasks()
  installer = kernel.spawn(1)
  kernel.begin(bob)
  expect kernel.receive_signal(bob) is none
  kernel.transact(installer, (edit inside) => {
    inside.mkdir(installer, "/app")
    inside.send_signal(installer, bob, 1)
  })

  expect kernel.stat(bob, "/app") fails :conflict
}

test "a receiver's exit doesn't disturb a sender" {
  var (kernel, ann, bob, _) = three_tasks()
  kernel.begin(ann)
  kernel.send_signal(ann, bob, 1)
  kernel.exit(bob)
  newcomer = kernel.spawn()
  kernel.send_signal(ann, bob, 2)
  expect kernel.send_signal(ann, each(Task(-1), Task(4)), 1) fails :no_such_task
  kernel.commit(ann)
  expect kernel.receive_signal(newcomer) is none
}
