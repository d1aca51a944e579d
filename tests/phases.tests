// What a call answers alike outside a transaction, inside one, and in a view.
import systx { Error, Kernel, Phase, Task }
import ./support/helpers { kernel_with_tasks }

fn begin_each_phase(edit kernel: Kernel, task: Task) {
  phase = each(Phase.plain, Phase.open, Phase.viewing)
  if phase == :open { kernel.begin(task) }
  if phase == :viewing { kernel.begin_view(task) }
}

fn expect_lookups_to_fail(edit kernel: Kernel, task: Task, path: Str, reason: Error) {
  var reasons = List<Error>()
  _ = kernel.stat(task, path) catch failure { reasons.push(failure) }
  _ = kernel.list(task, path) catch failure { reasons.push(failure) }
  _ = kernel.read_file(task, path) catch failure { reasons.push(failure) }
  _ = kernel.open(task, path) catch failure { reasons.push(failure) }
  expect reasons == [reason; 4]
}

test "a path is refused for the same reason in every phase" {
  var (kernel, [task]) = kernel_with_tasks([0])
  kernel.write_file(task, "/f", "abc")
  begin_each_phase(edit kernel, task)
  for path in ["", "f", "/f/", "/none/..", "/f//x"] {
    expect_lookups_to_fail(edit kernel, task, path, :bad_path)
  }

  expect_lookups_to_fail(edit kernel, task, "/f/x", :not_a_folder)
  expect_lookups_to_fail(edit kernel, task, "/none/x", :not_found)
}

test "a listing is sorted by bytes in every phase" {
  var (kernel, [task]) = kernel_with_tasks([0])
  for name in ["é", "a", "9", "B", "10", "a.b"] { kernel.write_file(task, "/{name}", "") }
  begin_each_phase(edit kernel, task)
  expect kernel.list(task, "/") == ["10", "9", "B", "a", "a.b", "é"]
}

test "a descriptor is checked before a count or an offset, which can be huge, in every phase" {
  var (kernel, [task]) = kernel_with_tasks([0])
  kernel.write_file(task, "/f", "abc")
  expect kernel.open(task, "/f") == 0 and kernel.open(task, "/f", :write) == 1
  begin_each_phase(edit kernel, task)
  expect kernel.read(task, 1, -1) fails :bad_descriptor
  expect kernel.read(task, 0, -1) fails :invalid_argument
  expect kernel.seek(task, -1, -1) fails :bad_descriptor
  expect kernel.read(task, 0, Int.max_value()) == "abc"
  kernel.seek(task, 0, Int.max_value())
  expect kernel.read(task, 0, Int.max_value()) == []
}
