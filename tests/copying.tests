// Counts the bytes that calls allocate, which shows even a copy that's dropped at once.
import random { Rng }
import sim
import systx { Kernel, Task }

const big_size = 1 << 20

// Returns a kernel, and a task whose descriptor 0 reads and writes /big.
fn with_big_file() -> (Kernel, Task) {
  var kernel = Kernel.new()
  task = kernel.spawn()
  kernel.truncate(task, kernel.open(task, "/big", :read_write, :exclusive), big_size)
  (kernel, task)
}

type Action = replace | cut_short | keep_size | stat | read | open | rename | unlink

fn Action.run(self, edit kernel: Kernel, task: Task) {
  match self {
    :replace => kernel.write_file(task, "/big", "new")
    :cut_short => kernel.truncate(task, 0, 1)
    :keep_size => kernel.truncate(task, 0, big_size)
    :stat => _ = kernel.stat(task, "/big")
    :read => _ = kernel.read(task, 0, 1)
    :open => _ = kernel.open(task, "/big", :write)
    :rename => kernel.rename(task, "/big", "/moved")
    :unlink => kernel.unlink(task, "/big")
  }
}

test "a transaction doesn't copy the bytes that it replaces, drops or leaves alone" {
  var (kernel, task) = with_big_file()
  (action, commits) = (each(Action.all), each(true, false))
  allocated = sim.bytes_allocated(() => {
    kernel.begin(task)
    action.run(edit kernel, task)
    if commits { kernel.commit(task) } else { kernel.abort(task) }
  })

  expect allocated < big_size / 100
}

test "only a transaction's first write copies a file, and its end doesn't" {
  var (kernel, task) = with_big_file()
  expect sim.bytes_allocated(() => kernel.write(task, 0, "a")) < big_size / 100
  kernel.begin(task)
  expect big_size <= sim.bytes_allocated(() => kernel.write(task, 0, "b")) < big_size * 2
  commits = each(true, false)
  allocated = sim.bytes_allocated(() => {
    kernel.write(task, 0, "c")
    if commits { kernel.commit(task) } else { kernel.abort(task) }
  })

  expect allocated < big_size / 100
}

test "cutting a byte off a file outside a transaction doesn't copy the rest" {
  var (kernel, task) = with_big_file()
  expect sim.bytes_allocated(() => kernel.truncate(task, 0, big_size - 1)) < big_size / 100
}

// Reads or changes a few bytes near the end of /big.
fn make_small_call(edit kernel: Kernel, task: Task, edit rng: Rng) {
  near_end = big_size - 8 + rng.below(16)
  match rng.below(6) {
    0 => kernel.truncate(task, 0, near_end)
    1 => kernel.seek(task, 0, near_end)
    2 => kernel.write(task, 0, "abc")
    3 => kernel.write(task, kernel.open(task, "/big", :append), "abc")
    4 => _ = kernel.read(task, 0, 3)
    else => _ = kernel.stat(task, "/big")
  }
}

test "once a file has been changed and has room to grow, no small call copies it" (seed: u64) {
  var (kernel, task) = with_big_file()
  var rng = random.new(seed)
  if rng.chance(0.5) { kernel.begin(task) }
  kernel.truncate(task, 0, big_size + 1)
  for _ in 0..30 {
    expect sim.bytes_allocated(() => make_small_call(edit kernel, task, edit rng)) < big_size / 100
  }
}

test "a view makes nobody copy the bytes that they replace, drop or leave alone" {
  var (kernel, task) = with_big_file()
  (action, is_inside, reader) = (each(Action.all), each(true, false), kernel.fork(task))
  allocated = sim.bytes_allocated(() => {
    kernel.begin_view(reader)
    if is_inside { kernel.begin(task) }
    action.run(edit kernel, task)
    if is_inside { kernel.commit(task) }
    expect kernel.stat(reader, "/big") == :file(big_size) and kernel.read(reader, 0, 1) == [0]
    kernel.end_view(reader)
  })

  expect allocated < big_size / 100
}

test "after any number of views begin, only the first small write copies a file" (seed: u64) {
  var (kernel, task) = with_big_file()
  var rng = random.new(seed)
  kernel.truncate(task, 0, big_size + 1)
  for _ in 0..3 { kernel.begin_view(kernel.spawn()) }
  expect sim.bytes_allocated(() => kernel.write(task, 0, "a")) < big_size * 2
  for _ in 0..30 {
    expect sim.bytes_allocated(() => make_small_call(edit kernel, task, edit rng)) < big_size / 100
  }
}
