import systx { Footprint, Kernel, Task }
import ./support/helpers { kernel_with_tasks }

// Returns a kernel, and a task whose descriptor 0 reads and writes /log, which says "abcd".
fn with_log() -> (Kernel, Task) {
  var kernel = Kernel.new(max_file_size: 8)
  ann = kernel.spawn()
  kernel.write_file(ann, "/log", "abcd")
  expect kernel.open(ann, "/log", :read_write) == 0
  (kernel, ann)
}

test "an abort restores bytes, offsets and descriptors" {
  var (kernel, ann) = with_log()
  kernel.seek(ann, 0, 1)
  kernel.begin(ann)
  kernel.write(ann, 0, "XYZW")
  expect kernel.open(ann, "/new", :write, :exclusive) == 1
  kernel.dup_onto(ann, 1, 0)
  kernel.abort(ann)
  expect kernel.read(ann, 0, 9) == "bcd".bytes and kernel.list(ann, "/") == ["log"]
  expect kernel.close(ann, 1) fails :bad_descriptor
  expect kernel.dup(ann, 0) == 1
}

test "a forked task shares an offset, and sees it move only at the commit" {
  var (kernel, ann) = with_log()
  child = kernel.fork(ann)
  kernel.begin(ann)
  expect kernel.fork(ann) fails :in_transaction
  expect kernel.read(ann, 0, 2) == "ab".bytes
  expect kernel.read(child, 0, 2) fails :busy
  kernel.close(ann, 0)
  kernel.commit(ann)
  expect kernel.read(child, 0, 2) == "cd".bytes
}

test "a file that's open outlives its name" {
  var (kernel, ann) = with_log()
  bob = kernel.spawn()
  kernel.transact(bob, (edit inside) => {
    inside.unlink(bob, "/log")
    inside.write_file(bob, "/log", "new")
  })

  expect kernel.read(ann, 0, 9) == "abcd".bytes
}

test "a write fills a gap with zeros, and an append goes to the end" {
  var (kernel, ann) = with_log()
  kernel.truncate(ann, 0, 2)
  kernel.seek(ann, 0, 3)
  kernel.write(ann, 0, "x")
  kernel.write(ann, kernel.open(ann, "/log", :append), "y")
  kernel.truncate(ann, 0, 6)
  expect kernel.read_file(ann, "/log") == ['a', 'b', 0, 'x', 'y', 0]
}

test "reading a file doesn't shadow it" {
  var (kernel, ann) = with_log()
  kernel.begin(ann)
  _ = kernel.read(ann, 0, 4)

  // The file and the offset.
  expect kernel.footprint(ann) == Footprint { touched: 2, shadowed: 1 }
}

test "numbers out of range are refused" {
  var (kernel, ann) = with_log()
  expect kernel.read(ann, each(-1, 1, Int.max_value()), 1) fails :bad_descriptor
  expect kernel.read(ann, 0, -1) fails :invalid_argument
  expect kernel.seek(ann, 0, -1) fails :invalid_argument
  expect kernel.truncate(ann, 0, -1) fails :invalid_argument
  expect kernel.truncate(ann, 0, 9) fails :too_large
  expect kernel.write_file(ann, "/log", "123456789") fails :too_large
  expect kernel.read(ann, 0, Int.max_value()) == "abcd".bytes
  kernel.write(ann, 0, "5678")
  kernel.seek(ann, 0, each(8, Int.max_value()))
  expect kernel.write(ann, 0, "9") fails :too_large
  expect kernel.read(ann, 0, Int.max_value()) == []
}

test "a descriptor allows only what it was opened for" {
  var (kernel, ann) = with_log()
  expect kernel.write(ann, kernel.open(ann, "/log"), "x") fails :bad_descriptor
  expect kernel.read(ann, kernel.open(ann, "/log", :write), 1) fails :bad_descriptor
  expect kernel.truncate(ann, kernel.open(ann, "/log", :append), 0) fails :bad_descriptor
  expect kernel.open(ann, "/log", :write, :exclusive) fails :exists
  expect kernel.open(ann, "/new") fails :not_found
}

test "a read of no bytes disturbs no writer" {
  var (kernel, ann) = with_log()
  child = kernel.fork(ann, priority: 1)
  for task in [ann, child] { kernel.begin(task) }
  kernel.write(ann, 0, "x")
  expect kernel.read(child, 0, 0) == [] and kernel.phase(ann) == :open
}

test "two tasks that share an offset can both find the end of its file" {
  var (kernel, ann) = with_log()
  kernel.seek(ann, 0, 4)
  child = kernel.fork(ann, priority: each(-1, 1))
  kernel.begin(ann)
  expect kernel.read(ann, 0, 1) == []
  if each(true, false) { kernel.begin(child) }
  expect kernel.read(child, 0, 1) == [] and kernel.phase(ann) == :open
}

test "an abort frees the descriptors that its transaction added" {
  var (kernel, ann) = with_log()
  count = kernel.object_count()
  kernel.begin(ann)
  for _ in 0..100 { _ = kernel.dup(ann, 0) }
  kernel.abort(ann)
  expect kernel.object_count() == count
}

test "a file can't grow past 1 GiB unless the kernel is given another limit" {
  var (kernel, [task]) = kernel_with_tasks([0])
  descriptor = kernel.open(task, "/f", :write, :exclusive)
  expect kernel.truncate(task, descriptor, 1_073_741_825) fails :too_large
  kernel.seek(task, descriptor, 1_073_741_824)
  expect kernel.write(task, descriptor, "x") fails :too_large
  kernel.write(task, descriptor, "")
  expect kernel.stat(task, "/f") == :file(0)
}
