// How `transact` and `view` end, whatever their closures do.
import systx { Error, Kernel, Phase, Task }
import ./support/helpers { kernel_with_tasks, read_text }

data GaveUp {}

test "transact aborts on any failure, and otherwise commits" {
  var (kernel, [ann, bob]) = kernel_with_tasks([0, 0])
  for path in ["/a", "/b"] { kernel.write_file(ann, path, "old") }
  expect kernel.transact(ann, (edit inside) => {
    inside.unlink(ann, "/a")
    if read_text(edit inside, ann, "/b") != "new" { fail GaveUp {} }
  }) fails GaveUp {}

  kernel.transact(ann, (edit inside) => inside.unlink(ann, "/b"))
  expect kernel.list(bob, "/") == ["a"] and kernel.phase(ann) == :plain
}

test "other tasks can end their own transactions during a transact, which may lose to them" {
  var (kernel, [ann, bob]) = kernel_with_tasks([0, 1])
  kernel.write_file(ann, "/a", "old")
  commits = each(true, false)
  expect kernel.transact(ann, (edit inside) => {
    inside.unlink(ann, "/a")
    inside.begin(bob)
    inside.write_file(bob, "/a", "bob")
    if commits { inside.commit(bob) } else { inside.abort(bob) }
  }) fails :conflict

  expect read_text(edit kernel, ann, "/a") == if commits { "bob" } else { "old" }
  expect kernel.phase(ann) == :plain and kernel.rank(ann).level == 1
}

test "view returns its closure's answer, and other tasks can run meanwhile" {
  var (kernel, [reader, installer]) = kernel_with_tasks([0, 5])
  names = kernel.view(reader, (edit inside) => {
    inside.begin(installer)
    inside.mkdir(installer, "/app")
    inside.commit(installer)
    inside.list(reader, "/")
  })

  expect names == [] and kernel.list(reader, "/") == ["app"]
}

test "view passes on a call's failure, and ends its view" {
  var (kernel, [reader]) = kernel_with_tasks([0])
  expect kernel.view(reader, (edit inside) => inside.read_file(reader, "/missing")) fails :not_found
  expect kernel.phase(reader) == :plain
}

test "a closure's own failure is passed on, even if it has left its view or transaction" {
  var (kernel, [reader]) = kernel_with_tasks([0])
  expect kernel.view(reader, (edit inside) => inside.end_view(reader)) fails :no_view
  expect kernel.transact(reader, (edit inside) => {
    inside.commit(reader)
    inside.begin_view(reader)
    if inside.list(reader, "/") == [] { fail GaveUp {} }
  }) fails GaveUp {}

  kernel.end_view(reader)
  exits = each(true, false)
  expect kernel.view(reader, (edit inside) => {
    names = inside.list(reader, "/")
    if exits { inside.exit(reader) } else { inside.end_view(reader) }
    if names == [] { fail GaveUp {} }
  }) fails GaveUp {}
}

test "a caller can catch a conflict on transact, and gets through by trying again" {
  var kernel = Kernel.new(), conflicts = List<Int>()
  (low, high) = (kernel.spawn(), kernel.spawn(2))
  for round in 1..=3 {
    kernel.begin(high)
    kernel.write_file(high, "/p", "h")
    kernel.transact(low, (edit inside) => inside.write_file(low, "/p", "l")) catch :conflict {
      conflicts.push(round)
    }

    if round < 3 { kernel.commit(high) } else { expect kernel.commit(high) fails :conflict }
  }

  expect conflicts == [1, 2] and kernel.read_file(low, "/p") == "l"
}

test "a caller can catch a missing file on view, and its own failure on transact" {
  var kernel = Kernel.new(), caught = List<Text>()
  task = kernel.spawn()
  _ = kernel.view(task, (edit inside) => inside.read_file(task, "/none")) catch :not_found {
    caught.push("not found")
  }

  expect kernel.phase(task) == :plain
  kernel.transact(task, (edit inside) => {
    inside.write_file(task, "/a", "")
    fail GaveUp {}
  }) catch GaveUp {
    caught.push("gave up")
  }

  expect caught == ["not found", "gave up"]
  expect kernel.stat(task, "/a") fails :not_found
}

type Outcome = succeeded | failed(Error) | gave_up

fn Outcome.happen(self) fails Error | GaveUp {
  match self {
    :succeeded => {}
    :failed(error) => fail error
    :gave_up => fail GaveUp {}
  }
}

test "any failure can be caught directly on either call, whichever type it has" {
  var kernel = Kernel.new()
  task = kernel.spawn()
  outcome = each(Outcome.succeeded, Outcome.gave_up, Outcome.failed(each(Error.all)))
  var caught = List<Outcome>()
  (kernel.transact(task, (edit _) => outcome.happen()) catch Error(error) {
    caught.push(:failed(error))
  }) catch GaveUp {
    caught.push(:gave_up)
  }

  (kernel.view(task, (edit _) => outcome.happen()) catch Error(error) {
    caught.push(:failed(error))
  }) catch GaveUp {
    caught.push(:gave_up)
  }

  expect caught == if outcome == :succeeded { [] } else { [outcome, outcome] }
}

test "transact doesn't commit a later transaction in place of its own" {
  var (kernel, [task, other]) = kernel_with_tasks([0, 0])
  commits = each(false, true)
  expect kernel.transact(task, (edit inside) => {
    inside.write_file(task, "/one", "")
    if commits { inside.commit(task) } else { inside.abort(task) }
    inside.begin(task)
    inside.write_file(task, "/two", "")
    inside.send_signal(task, other, 1)
  }) fails :no_transaction

  expect kernel.phase(task) == :plain and kernel.receive_signal(other) is none
  expect kernel.list(other, "/") == if commits { ["one"] } else { [] }
}

test "view gives no answer that mixes two moments" {
  var (kernel, [reader, other]) = kernel_with_tasks([0, 0])
  kernel.write_file(other, "/p", "1")
  expect kernel.view(reader, (edit inside) => {
    expect inside.read_file(reader, "/p") == "1"
    inside.end_view(reader)
    inside.write_file(other, "/p", "2")
    inside.begin_view(reader)
    expect inside.read_file(reader, "/p") == "2"
  }) fails :no_view

  expect kernel.phase(reader) == :plain
}

// Each way in which a closure can change its task's phase, or another task's.
type Step = begin | commit | abort | lose | transact | begin_view | end_view | view | exit | other

fn Step.run(self, edit kernel: Kernel, task: Task, rival: Task) {
  match self {
    :begin => kernel.begin(task)
    :commit => kernel.commit(task)
    :abort => kernel.abort(task)
    :lose => {
      _ = kernel.stat(task, "/prize")
      kernel.write_file(rival, "/prize", "")
    }
    :transact => kernel.transact(task, (edit _) => {})
    :begin_view => kernel.begin_view(task)
    :end_view => kernel.end_view(task)
    :view => kernel.view(task, (edit _) => {})
    :exit => kernel.exit(task)
    :other => {
      kernel.transact(rival, (edit _) => {})
      kernel.view(rival, (edit _) => {})
    }
  }
}

fn with_rival() -> (Kernel, Task, Task) {
  var (kernel, [task, rival]) = kernel_with_tasks([0, 9])
  kernel.write_file(rival, "/prize", "")
  (kernel, task, rival)
}

fn phase_of(kernel: Kernel, task: Task) -> Phase? {
  if kernel.is_running(task) { kernel.phase(task) } else { none }
}

// Takes the steps, carrying on past any that's refused, and then tries to make /last. Returns the
// task's phase at the start and after each step.
fn take_steps(edit kernel: Kernel, task: Task, rival: Task, steps: [Step]) -> List<Phase?> {
  var phases: List<Phase?> = [phase_of(kernel, task)]
  for step in steps {
    step.run(edit kernel, task, rival) catch _ {}
    phases.push(phase_of(kernel, task))
  }

  kernel.mkdir(task, "/last") catch _ {}
  phases
}

fn outcome_of(call: fn() fails Error | GaveUp) -> Outcome {
  (call() catch Error(error) { return :failed(error) }) catch GaveUp { return :gave_up }
  :succeeded
}

// A task that was ever `:plain` has left the transaction or view that it started in.
fn expected_after(phases: [Phase?], gives_up: Bool, if_left: Error) -> Outcome {
  if gives_up { return :gave_up }
  if phases.has(none) { return :failed(:no_such_task) }
  if phases.has(:plain) { return :failed(if_left) }
  if phases.has(:lost) { :failed(:conflict) } else { :succeeded }
}

test "transact commits just if its task never left the transaction, and leaves none open" {
  set_time_limit(120s)
  var (kernel, task, rival) = with_rival()
  (steps, gives_up) = (List.filled_by(each(0..=4), _ => each(Step.all)), each(false, true))
  var phases = List<Phase?>()
  outcome = outcome_of(() => kernel.transact(task, (edit inside) => {
    phases = take_steps(edit inside, task, rival, steps)
    if gives_up { fail GaveUp {} }
  }))

  expect outcome == expected_after(phases, gives_up, if_left: :no_transaction)
  last = phases[steps.size]
  expect phase_of(kernel, task) == if last is some(:open | :lost) { :plain } else { last }
  expect kernel.list(rival, "/").has("last") == (outcome == :succeeded or last == :plain)
}

test "view succeeds just if its task never left the view, and leaves none open" {
  set_time_limit(120s)
  var (kernel, task, rival) = with_rival()
  (steps, gives_up) = (List.filled_by(each(0..=4), _ => each(Step.all)), each(false, true))
  var phases = List<Phase?>()
  outcome = outcome_of(() => kernel.view(task, (edit inside) => {
    phases = take_steps(edit inside, task, rival, steps)
    if gives_up { fail GaveUp {} }
  }))

  expect outcome == expected_after(phases, gives_up, if_left: :no_view)
  last = phases[steps.size]
  expect phase_of(kernel, task) == if last == :viewing { :plain } else { last }
}
