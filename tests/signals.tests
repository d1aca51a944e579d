// When signals arrive, and in what order.
import systx { Signal, Task }
import ./support/helpers { drain, kernel_with_tasks }

test "signals wait for the commit, and an abort sends none" {
  var (kernel, [ann, bob]) = kernel_with_tasks([0, 0])
  kernel.begin(ann)
  for number in [1, 15, 1] { kernel.send_signal(ann, bob, number) }
  expect kernel.receive_signal(bob) is none
  commits = each(true, false)
  if commits { kernel.commit(ann) } else { kernel.abort(ann) }
  kernel.transact(ann, (edit inside) => inside.send_signal(ann, bob, 2))
  expect drain(edit kernel, bob)
    == if commits { [(1, ann), (15, ann), (1, ann), (2, ann)] } else { [(2, ann)] }
}

test "a transaction that loses sends nothing" {
  var (kernel, [ann, bob]) = kernel_with_tasks([0, 0])
  kernel.begin(ann)
  kernel.send_signal(ann, bob, 1)
  kernel.mkdir(ann, "/app")
  kernel.mkdir(kernel.spawn(1), "/app")
  expect kernel.commit(ann) fails :conflict
  kernel.abort(ann)
  kernel.transact(ann, (edit _) => {})
  expect kernel.receive_signal(bob) is none
}

test "an abort puts received signals back, ahead of newer ones" {
  var (kernel, [ann, bob]) = kernel_with_tasks([0, 0])
  kernel.send_signal(ann, bob, 1)
  kernel.begin(bob)
  expect kernel.receive_signal(bob) == Signal { number: 1, sender: ann }
  kernel.send_signal(ann, bob, 2)
  commits = each(true, false)
  if commits { kernel.commit(bob) } else { kernel.abort(bob) }
  expect drain(edit kernel, bob) == if commits { [(2, ann)] } else { [(1, ann), (2, ann)] }
}

test "senders don't conflict, and their signals arrive in the order of their commits" {
  var (kernel, [ann, bob, cat]) = kernel_with_tasks([0, 0, 0])
  for task in [ann, bob] { kernel.begin(task) }
  kernel.send_signal(ann, cat, 1)
  kernel.send_signal(bob, cat, 2)
  for task in [bob, ann] { kernel.commit(task) }
  expect drain(edit kernel, cat) == [(2, bob), (1, ann)]
}

test "a transaction can't miss an installer's signal and then see its files" {
  var (kernel, [bob, installer]) = kernel_with_tasks([0, 1])
  kernel.begin(bob)
  expect kernel.receive_signal(bob) is none
  kernel.transact(installer, (edit inside) => {
    inside.mkdir(installer, "/app")
    inside.send_signal(installer, bob, 1)
  })

  expect kernel.stat(bob, "/app") fails :conflict
}

test "a receiver's exit doesn't disturb a sender" {
  var (kernel, [ann, bob]) = kernel_with_tasks([0, 0])
  kernel.begin(ann)
  kernel.send_signal(ann, bob, 1)
  kernel.exit(bob)
  newcomer = kernel.spawn()
  kernel.send_signal(ann, bob, 2)
  expect kernel.send_signal(ann, each(Task(-1), Task(3)), 1) fails :no_such_task
  kernel.commit(ann)
  expect kernel.receive_signal(newcomer) is none
}

test "a transaction can signal a task that didn't exist when it first tried" {
  var (kernel, [first]) = kernel_with_tasks([0])
  kernel.begin(first)
  expect kernel.send_signal(first, Task(1), 5) fails :no_such_task
  second = kernel.spawn()
  expect first == Task(0) and second == Task(1)
  kernel.send_signal(first, second, 6)
  expect kernel.receive_signal(second) is none
  kernel.commit(first)
  expect drain(edit kernel, second) == [(6, first)]
}
