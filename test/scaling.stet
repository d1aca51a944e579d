// Times commits, aborts, losses, views and looks at a folder as the kernel grows, and as the
// transaction does. It exits with 1 if the cost for each object grows with either, which is how a
// scan or a copy of something untouched shows.
import systx { Kernel, Task }

// Cache misses alone make the large cases a few times slower. A scan makes them thousands of times.
const allowed_growth = 30.0

// A run that's shorter than this can seem to take no time.
const clock_tick = 1us

// Returns the best of five runs, in nanoseconds for each item.
fn best_time<E>(items: Int, run: fn() -> Duration fails E) -> F64 fails E {
  var best = run()
  for _ in 0..4 { best = min(best, run()) }
  max(best, clock_tick).float_seconds() * 1e9 / F64(items)
}

fn timed<E>(work: fn() fails E) -> Duration fails E {
  start = Clock.monotonic()
  work()
  Clock.monotonic() - start
}

// A transaction can lose in a call of its own, or in its rival's.
type Ending = commits | aborts | gives_way | is_beaten

// Returns a rival that's too urgent to catch up with, whose transaction has made /taken.
fn start_rival(edit kernel: Kernel) -> Task {
  rival = kernel.spawn(Int.max_value())
  kernel.begin(rival)
  kernel.mkdir(rival, "/taken")
  rival
}

fn Ending.run(self, edit kernel: Kernel, task: Task, rival: Task) {
  match self {
    :commits => return kernel.commit(task)
    :aborts => return kernel.abort(task)
    :gives_way => kernel.mkdir(task, "/taken") catch :conflict {}
    :is_beaten => {
      kernel.abort(rival)
      kernel.mkdir(task, "/taken")
      kernel.begin(rival)
      kernel.mkdir(rival, "/taken")
    }
  }

  if kernel.phase(task) != :lost { panic("the rival always wins") }
  kernel.abort(task)
}

// Times a whole small transaction, beside this many files in its folder, descriptors and waiting
// signals in its task, and other open transactions that hold its folder.
fn small_transaction(bystanders: Int, ending: Ending) -> F64 {
  var kernel = Kernel.new()
  task = kernel.spawn()
  kernel.mkdir(task, "/app")
  for n in 0..bystanders {
    _ = kernel.open(task, "/app/{n}", :write, :exclusive)
    kernel.send_signal(task, task, 1)
    other = kernel.spawn()
    kernel.begin(other)
    kernel.mkdir(other, "/app/new{n}")
  }

  rival = start_rival(edit kernel)
  rounds = 20_000
  best_time(rounds, () => timed(() => {
    for _ in 0..rounds {
      start_upgrade(edit kernel, task)
      ending.run(edit kernel, task, rival)
    }
  }))
}

fn start_upgrade(edit kernel: Kernel, task: Task) {
  kernel.begin(task)
  descriptor = kernel.open(task, "/app/next", :write, :exclusive)
  kernel.write(task, descriptor, "version 2")
  kernel.close(task, descriptor)
  kernel.rename(task, "/app/next", "/app/current")
  kernel.send_signal(task, task, 1)
  _ = kernel.receive_signal(task)
}

// Times just the end of a transaction that has changed this many files.
fn end_of(files: Int, ending: Ending) -> F64 {
  var kernel = Kernel.new()
  task = kernel.spawn()
  contents = List.filled(64, u8(1))
  paths = List.filled_by(files, n => "/{n}")
  for path in paths { kernel.write_file(task, path, contents) }
  rival = start_rival(edit kernel)
  best_time(files, () => {
    kernel.begin(task)
    for path in paths { kernel.write_file(task, path, contents) }
    timed(() => ending.run(edit kernel, task, rival))
  })
}

// Times the commit of a transaction that has changed a thousand files, and whose last call beat one
// that had made this many folders.
fn commit_after_beating(folders: Int) -> F64 {
  var kernel = Kernel.new()
  (loser, winner) = (kernel.spawn(), kernel.spawn(Int.max_value()))
  files = 1000
  best_time(files, () => {
    for task in [loser, winner] { kernel.begin(task) }
    for n in 0..folders { kernel.mkdir(loser, "/{n}") }
    for n in 0..files { kernel.write_file(winner, "/file{n}", "new") }
    _ = kernel.list(winner, "/")
    if kernel.phase(loser) != :lost { panic("a listing conflicts with a new name") }
    time = timed(() => kernel.commit(winner))
    kernel.abort(loser)
    time
  })
}

// Times a transaction that reads a byte of a file of this size and renames it, and then a plain
// write of a byte. Neither has any reason to copy the file.
fn use_of(file_size: Int) -> F64 {
  var kernel = Kernel.new()
  task = kernel.spawn()
  descriptor = kernel.open(task, "/a", :read_write, :exclusive)
  kernel.truncate(task, descriptor, file_size)
  rounds = 200
  best_time(
    rounds,
    () => timed(
      () => for _ in 0..rounds {
        kernel.begin(task)
        kernel.seek(task, descriptor, 0)
        _ = kernel.read(task, descriptor, 1)
        kernel.rename(task, "/a", "/b")
        kernel.rename(task, "/b", "/a")
        kernel.commit(task)
        kernel.write(task, descriptor, "x")
      }
    ),
  )
}

// Times a whole small view, whose task has this many files open.
fn small_view(files: Int) -> F64 {
  var kernel = Kernel.new()
  task = kernel.spawn()
  for n in 0..files { _ = kernel.open(task, "/{n}", :read, :exclusive) }
  rounds = 20_000
  best_time(rounds, () => timed(() => {
    for _ in 0..rounds {
      kernel.begin_view(task)
      _ = kernel.read(task, kernel.open(task, "/0"), 1)
      kernel.end_view(task)
    }
  }))
}

// Returns this many tasks, whose views each keep a different value of /clock.
fn start_views(edit kernel: Kernel, writer: Task, count: Int) -> List<Task> {
  readers = List.filled_by(count, _ => kernel.spawn())
  for reader in readers {
    kernel.begin_view(reader)
    kernel.write_file(writer, "/clock", "tick")
  }

  readers
}

// Times a transaction that replaces what a new view sees, beside this many older views.
fn commit_beside(views: Int) -> F64 {
  var kernel = Kernel.new()
  (task, reader) = (kernel.spawn(), kernel.spawn())
  kernel.mkdir(task, "/app")
  _ = start_views(edit kernel, task, views)
  rounds = 20_000
  best_time(rounds, () => timed(() => {
    for _ in 0..rounds {
      kernel.begin_view(reader)
      start_upgrade(edit kernel, task)
      kernel.write_file(task, "/clock", "tock")
      kernel.commit(task)
      kernel.end_view(reader)
    }
  }))
}

type Order = oldest_first | newest_first

// Times the ends of this many views, which share the old bytes of as many files.
fn end_of_views(views: Int, order: Order) -> F64 {
  var kernel = Kernel.new()
  task = kernel.spawn()
  for n in 0..views { kernel.write_file(task, "/{n}", "old") }
  best_time(views, () => {
    var readers = start_views(edit kernel, task, views)
    for n in 0..views { kernel.write_file(task, "/{n}", "new") }
    if order == :newest_first { readers.reverse() }
    timed(() => for reader in readers { kernel.end_view(reader) })
  })
}

const own_signals = 100

// Forks this many children. Their parent then begins a transaction, finds no signal, and sends
// itself some. The signals are numbered in the order that they should arrive.
fn start_supervising(edit kernel: Kernel, parent: Task, children: Int) -> List<Task> {
  forked = List.filled_by(children, n => kernel.fork(parent, exit_signal: own_signals + n))
  kernel.begin(parent)
  _ = kernel.receive_signal(parent)
  for n in 0..own_signals { kernel.send_signal(parent, parent, n) }
  forked
}

fn receive_in_order(edit kernel: Kernel, parent: Task, children: Int) {
  for n in 0..own_signals + children {
    if kernel.receive_signal(parent)?.number != n { panic("each signal arrives in its turn") }
  }
}

// Times each of this many children's exits, during their parent's transaction.
fn exit_among(children: Int) -> F64 {
  var kernel = Kernel.new()
  parent = kernel.spawn()
  best_time(children, () => {
    forked = start_supervising(edit kernel, parent, children)
    time = timed(() => for child in forked { kernel.exit(child) })
    kernel.commit(parent)
    receive_in_order(edit kernel, parent, children)
    time
  })
}

// Times the parent's commit after those exits, for each signal that it has sent itself.
fn commit_after_exits(children: Int) -> F64 {
  var kernel = Kernel.new()
  parent = kernel.spawn()
  best_time(own_signals, () => {
    for child in start_supervising(edit kernel, parent, children) { kernel.exit(child) }
    time = timed(() => kernel.commit(parent))
    receive_in_order(edit kernel, parent, children)
    time
  })
}

// Each way in which a transaction can use a name that it or the other tasks don't see.
type Work = writes | moves_in | writes_and_unlinks | finds_missing | unlinks

fn Work.run(self, edit kernel: Kernel, task: Task, path: Str) {
  match self {
    :writes => kernel.write_file(task, path, "")
    :moves_in => {
      kernel.mkdir(task, "/staged")
      kernel.rename(task, "/staged", path)
    }
    :writes_and_unlinks => {
      kernel.write_file(task, path, "")
      kernel.unlink(task, path)
    }
    :finds_missing => _ = kernel.stat(task, path) catch :not_found {}
    :unlinks => kernel.unlink(task, path)
  }
}

// An `old_view` is still open after the work is committed. A `writer` is a transaction that has a
// file of its own in the folder.
type Watcher = plain_task | view | old_view | transaction | writer

// A transaction's listing conflicts with any change to the folder, and any other listing has to
// give each name whose unlink isn't committed.
fn Watcher.can_watch(self, work: Work) -> Bool {
  if self is :transaction | :writer { work == :finds_missing } else { work != :unlinks }
}

// Times a listing of one name, beside another task's work on this many in the same folder.
fn list_beside(names: Int, work: Work, watcher: Watcher) -> F64 {
  var kernel = Kernel.new()
  (installer, task) = (kernel.spawn(), kernel.spawn())
  kernel.mkdir(task, "/app")
  if watcher == :writer { kernel.begin(task) }
  kernel.write_file(task, "/app/seen", "")
  if watcher == :transaction { kernel.begin(task) }
  if watcher is :view | :old_view { kernel.begin_view(task) }
  kernel.begin(installer)
  for n in 0..names { work.run(edit kernel, installer, "/app/{n}") }
  if watcher == :old_view { kernel.commit(installer) }
  rounds = 2000
  best_time(rounds, () => timed(() => {
    for _ in 0..rounds {
      if kernel.list(task, "/app") != ["seen"] { panic("the watcher sees none of the work") }
    }
  }))
}

// Who tries to remove the folder: the task that's working in it, or another.
type Remover = the_same_task | another_task

// Times both of the calls that ask whether a folder is empty, during a transaction's work on this
// many of its names. The one file that's sure to be there is the folder's newest.
fn removal_during(names: Int, work: Work, remover: Remover) -> F64 {
  var kernel = Kernel.new()
  (installer, other) = (kernel.spawn(), kernel.spawn())
  for folder in ["/app", "/next"] { kernel.mkdir(other, folder) }
  if work == :unlinks {
    for n in 0..names { kernel.write_file(other, "/app/{n}", "") }
  }

  kernel.begin(installer)
  for n in 0..names { work.run(edit kernel, installer, "/app/{n}") }
  kernel.write_file(other, "/app/kept", "")
  task = if remover == :the_same_task { installer } else { other }
  rounds = 2000
  best_time(rounds, () => timed(() => {
    for _ in 0..rounds {
      kernel.rmdir(task, "/app") catch :not_empty {}
      kernel.rename(task, "/next", "/app") catch :not_empty {}
    }
  }))
}

// It stops at the first size that's too slow, since a scan would take minutes at the next.
fn stays_flat<E>(title: Str, sizes: [Int], time_at: fn(Int) -> F64 fails E) -> Bool fails E {
  Console.print(title)
  var times = List<F64>()
  for at, size in sizes {
    times.push(time_at(size))
    Console.print("{size.with_commas().pad_start(12)}{times[at].to_fixed(0).pad_start(8)} ns")
    if times[at] > times[0] * allowed_growth { return false }
  }

  true
}

fn main() -> u8 {
  var results = List<Bool>()
  for ending in Ending.all {
    whole = "A transaction that {ending.name.replace("_", " ")}, by bystanders"
    results.push(stays_flat(whole, [10, 1000, 10_000, 100_000], n => small_transaction(n, ending)))
    end = "Just its end, for each file, by files"
    results.push(stays_flat(end, [1000, 200_000], n => end_of(n, ending)))
  }

  winning = "A winner's commit, for each file, by its loser's folders"
  results.push(stays_flat(winning, [10, 100_000], n => commit_after_beating(n)))
  results.push(stays_flat("Using a file, by its size", [64, 64 << 20], n => use_of(n)))
  sizes = [100, 10_000, 100_000]
  results.push(stays_flat("A view, by files and descriptors", sizes, n => small_view(n)))
  results.push(stays_flat("A view and a transaction, by other views", sizes, n => commit_beside(n)))
  for order in Order.all {
    title = "Ending a view, {order}, by views".replace("_", " ")
    results.push(stays_flat(title, sizes, n => end_of_views(n, order)))
  }

  results.push(stays_flat("An exit, by children", sizes, n => exit_among(n)))
  after_exits = "Its parent's commit, for each signal, by children"
  results.push(stays_flat(after_exits, sizes, n => commit_after_exits(n)))
  for work in Work.all {
    for watcher in Watcher.all.filter(each => each.can_watch(work)) {
      title = "A listing ({watcher}), by the names that another task {work}".replace("_", " ")
      results.push(stays_flat(title, [10, 10_000, 100_000], n => list_beside(n, work, watcher)))
    }

    for remover in Remover.all {
      title = "Trying to remove a folder, by the names that {remover} {work}".replace("_", " ")
      results.push(stays_flat(title, [10, 10_000, 100_000], n => removal_during(n, work, remover)))
    }
  }

  if results.has(false) { 1 } else { 0 }
}
