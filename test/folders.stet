// Runs large installs and uninstalls in one folder, and exits with 1 if any is slow.
import random
import systx { Kernel }

const files = 200_000

// A run takes a fraction of a second, and one that scans the folder for each file takes minutes.
const time_limit = 3s

data TooSlow { title: Text, files_done: Int }

fn path_of(file: Int) -> Text { "/app/{file.zero_pad(7)}" }

// Takes a step for each file, but gives up as soon as it's out of time.
fn run<E>(title: Str, step: fn(Int) fails E) fails E | TooSlow {
  start = Clock.monotonic()
  for at in 0..files {
    step(at)
    if Clock.monotonic() - start > time_limit { fail TooSlow { title, files_done: at + 1 } }
  }

  Console.print("{title}: {(Clock.monotonic() - start).ms()} ms")
}

fn watch_install(title: Str, in_view: Bool) {
  var kernel = Kernel.new()
  (installer, server) = (kernel.spawn(), kernel.spawn())
  kernel.mkdir(installer, "/app")
  if in_view { kernel.begin_view(server) }
  kernel.begin(installer)
  run(title, at => {
    kernel.write_file(installer, path_of(at), "")
    if kernel.list(server, "/app") != [] { panic("the server sees no file before the commit") }
    if at == files - 1 { kernel.commit(installer) }
  })

  expected = if in_view { 0 } else { files }
  if kernel.list(server, "/app").size != expected { panic("only a view misses the install") }
}

fn uninstall(title: Str, order: [Int]) {
  var kernel = Kernel.new(), refusals = 0
  task = kernel.spawn()
  kernel.mkdir(task, "/app")
  for file in 0..files { kernel.write_file(task, path_of(file), "") }
  kernel.begin(task)
  run(title, at => {
    kernel.unlink(task, path_of(order[at]))
    kernel.rmdir(task, "/app") catch :not_empty { refusals += 1 }
    if at == files - 1 { kernel.commit(task) }
  })

  if refusals != files - 1 or kernel.list(task, "/") != [] { panic("just the last rmdir succeeds") }
}

fn main() {
  watch_install("Watching an install", in_view: false)
  watch_install("Watching it from a view", in_view: true)
  var order = List.filled_by(files, file => file)
  uninstall("An uninstall in order", order)
  uninstall("In reverse", order.reversed())
  var rng = random.new(1)
  rng.shuffle(edit order)
  uninstall("Shuffled", order)
}
