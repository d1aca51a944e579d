// How `transact` and `view` end, whatever their closures do.
import systx { Error, Kernel }

data GaveUp {}

test "a caller can catch a conflict on transact, and gets through by trying again" {
  var kernel = Kernel.new(), conflicts = List<Int>()
  (low, high) = (kernel.spawn(), kernel.spawn(2))
  for round in 1..=3 {
    kernel.begin(high)
    kernel.write_file(high, "/p", "h")
    kernel.transact(low, (edit inside) => inside.write_file(low, "/p", "l")) catch :conflict {
      conflicts.push(round)
    }

    if round < 3 { kernel.commit(high) } else { expect kernel.commit(high) fails :conflict }
  }

  expect conflicts == [1, 2] and kernel.read_file(low, "/p") == "l"
}

test "a caller can catch a missing file on view, and its own failure on transact" {
  var kernel = Kernel.new(), caught = List<Text>()
  task = kernel.spawn()
  _ = kernel.view(task, (edit inside) => inside.read_file(task, "/none")) catch :not_found {
    caught.push("not found")
  }

  expect kernel.phase(task) == :plain
  kernel.transact(task, (edit inside) => {
    inside.write_file(task, "/a", "")
    fail GaveUp {}
  }) catch GaveUp {
    caught.push("gave up")
  }

  expect caught == ["not found", "gave up"]
  expect kernel.stat(task, "/a") fails :not_found
}

type Outcome = succeeded | failed(Error) | gave_up

fn Outcome.happen(self) fails Error | GaveUp {
  match self {
    :succeeded => {}
    :failed(error) => fail error
    :gave_up => fail GaveUp {}
  }
}

test "any failure can be caught directly on either call, whichever type it has" {
  var kernel = Kernel.new()
  task = kernel.spawn()
  outcome = each(Outcome.succeeded, Outcome.gave_up, Outcome.failed(each(Error.all)))
  var caught = List<Outcome>()
  (kernel.transact(task, (edit _) => outcome.happen()) catch Error(error) {
    caught.push(:failed(error))
  }) catch GaveUp {
    caught.push(:gave_up)
  }

  (kernel.view(task, (edit _) => outcome.happen()) catch Error(error) {
    caught.push(:failed(error))
  }) catch GaveUp {
    caught.push(:gave_up)
  }

  expect caught == if outcome == :succeeded { [] } else { [outcome, outcome] }
}

test "transact doesn't commit a later transaction in place of its own" {
  var kernel = Kernel.new()
  (task, other) = (kernel.spawn(), kernel.spawn())
  commits = each(false, true)
  expect kernel.transact(task, (edit inside) => {
    inside.write_file(task, "/one", "")
    if commits { inside.commit(task) } else { inside.abort(task) }
    inside.begin(task)
    inside.write_file(task, "/two", "")
    inside.send_signal(task, other, 1)
  }) fails :no_transaction

  expect kernel.phase(task) == :plain and kernel.receive_signal(other) is none
  expect kernel.list(other, "/") == if commits { ["one"] } else { [] }
}

test "view gives no answer that mixes two moments" {
  var kernel = Kernel.new()
  (reader, other) = (kernel.spawn(), kernel.spawn())
  kernel.write_file(other, "/p", "1")
  expect kernel.view(reader, (edit inside) => {
    expect inside.read_file(reader, "/p") == "1"
    inside.end_view(reader)
    inside.write_file(other, "/p", "2")
    inside.begin_view(reader)
    expect inside.read_file(reader, "/p") == "2"
  }) fails :no_view

  expect kernel.phase(reader) == :plain
}
