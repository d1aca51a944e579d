// What a view sees, what it refuses, and how it starts and ends.
import systx { Footprint, Task }
import ./support/helpers { kernel_with_tasks, read_text }

test "a view neither sees an upgrade nor gets in its way" {
  var (kernel, [reader, installer]) = kernel_with_tasks([each(0, 9), 5])
  paths = ["/program", "/settings"]
  for path in paths { kernel.write_file(installer, path, "1") }
  kernel.begin(installer)
  kernel.write_file(installer, "/program", "2")
  kernel.begin_view(reader)
  expect read_text(edit kernel, reader, "/program") == "1"
  expect kernel.footprint(reader) == Footprint { touched: 0, shadowed: 0 }
  kernel.write_file(installer, "/settings", "2")
  kernel.commit(installer)
  for path in paths { expect read_text(edit kernel, reader, path) == "1" }
  kernel.end_view(reader)
  for path in paths { expect read_text(edit kernel, reader, path) == "2" }
}

test "a view finds names that have since been removed, moved or replaced" {
  var (kernel, [reader, installer]) = kernel_with_tasks([0, 5])
  kernel.mkdir(installer, "/app")
  kernel.write_file(installer, "/app/a", "old")
  kernel.begin_view(reader)
  kernel.unlink(installer, "/app/a")
  kernel.write_file(installer, "/app/b", "new")
  kernel.rename(installer, "/app", "/gone")
  kernel.write_file(installer, "/app", "new")
  expect kernel.list(reader, "/") == ["app"] and kernel.list(reader, "/app") == ["a"]
  expect kernel.stat(reader, "/gone") fails :not_found
  expect kernel.open(reader, "/app/a") == 0 and kernel.read(reader, 0, 9) == "old"
  kernel.end_view(reader)
  expect kernel.list(reader, "/") == ["app", "gone"]
  expect kernel.read(reader, 0, 1) fails :bad_descriptor
}

test "a view has its own copy of a shared offset, and its close is dropped" {
  var (kernel, [reader, installer]) = kernel_with_tasks([0, 5])
  kernel.write_file(installer, "/f", "abcdef")
  expect kernel.open(reader, "/f") == 0 and kernel.read(reader, 0, 1) == "a"
  child = kernel.fork(reader)
  kernel.begin_view(reader)
  expect kernel.read(child, 0, 2) == "bc"
  kernel.write_file(installer, "/f", "UVWXYZ")
  expect kernel.read(reader, 0, 4) == "bcde"
  kernel.close(reader, 0)
  kernel.end_view(reader)
  expect kernel.read(reader, 0, 1) == "X"
}

test "a call in a view isn't a repeat" {
  var (kernel, [reader, installer]) = kernel_with_tasks([0, 5])
  kernel.write_file(installer, "/f", "abc")
  expect kernel.open(reader, "/f") == 0
  high = kernel.fork(reader, 2)
  kernel.begin(high)
  kernel.seek(high, 0, 1)
  expect kernel.seek(reader, 0, 2) fails :busy
  expect kernel.rank(reader).level == 1
  kernel.begin_view(reader)
  kernel.seek(reader, 0, 2)
  kernel.commit(high)
  kernel.end_view(reader)
  expect kernel.rank(reader).level == 1
  kernel.seek(reader, 0, 2)
  expect kernel.rank(reader).level == 0
}

test "views of three moments end in any order, and leave no object behind" {
  var counts = List<Int>()
  for has_views in [true, false] {
    var (kernel, [a, installer]) = kernel_with_tasks([0, 5])
    (b, c) = (kernel.spawn(), kernel.spawn())
    for at, reader in [a, b, c] {
      kernel.write_file(installer, "/f", "{at + 1}")
      if has_views { kernel.begin_view(reader) }
    }

    kernel.unlink(installer, "/f")
    for (reader, seen) in [(b, "2"), (a, "1"), (c, "3")] {
      if has_views { expect read_text(edit kernel, reader, "/f") == seen }
      if reader == a { kernel.exit(a) } else if has_views { kernel.end_view(reader) }
    }

    counts.push(kernel.object_count())
  }

  expect counts[0] == counts[1]
}

test "a view refuses changes and stays open, and its task's signals wait" {
  var (kernel, [reader, installer]) = kernel_with_tasks([0, 5])
  kernel.write_file(installer, "/f", "")
  kernel.begin_view(reader)
  expect kernel.write_file(reader, "/f", "a") fails :read_only
  expect kernel.mkdir(reader, "x") fails :read_only
  expect kernel.open(reader, "/f", :read, :if_missing) fails :read_only
  expect kernel.write(reader, 99, "a") fails :read_only
  expect kernel.send_signal(reader, each(installer, Task(99)), 1) fails :read_only
  expect kernel.receive_signal(reader) fails :read_only
  expect kernel.begin_view(reader) fails :in_transaction
  expect kernel.commit(reader) fails :no_transaction
  expect kernel.phase(reader) == :viewing
  kernel.send_signal(installer, reader, 7)
  kernel.end_view(reader)
  expect kernel.receive_signal(reader)?.number == 7
  expect kernel.end_view(reader) fails :no_view
}

test "nothing nests in a view, and trying leaves it open" {
  var (kernel, [reader]) = kernel_with_tasks([0])
  kernel.begin_view(reader)
  expect kernel.begin(reader) fails :in_transaction
  expect kernel.transact(reader, (edit inside) => inside.list(reader, "/")) fails :in_transaction
  expect kernel.view(reader, (edit inside) => inside.list(reader, "/")) fails :in_transaction
  expect kernel.fork(reader) fails :in_transaction
  expect kernel.abort(reader) fails :no_transaction
  expect kernel.phase(reader) == :viewing
}

test "begin_view fails as begin would, and end_view ends no transaction" {
  var (kernel, [reader, installer]) = kernel_with_tasks([0, 5])
  kernel.begin(reader)
  _ = kernel.list(reader, "/")
  expect kernel.begin_view(reader) fails :in_transaction
  expect kernel.end_view(reader) fails :no_view
  kernel.mkdir(installer, "/app")
  expect kernel.begin_view(reader) fails :conflict
  expect kernel.end_view(reader) fails :no_view
  kernel.exit(reader)
  expect kernel.begin_view(reader) fails :no_such_task
  expect kernel.end_view(reader) fails :no_such_task
}
