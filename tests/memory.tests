// Runs many large transactions or views, one at a time, in the memory that a few of them would
// take.
import systx { Kernel, Task }
import tasks

const rounds = 500
const calls_per_round = 1000

// Keeping eight bytes for each call would take about twice this.
const limits = tasks.Limits { memory: 2 << 20 }

test "a task that has exited keeps no room for the objects that it held" {
  set_time_limit(120s)
  tasks.isolated(limits, () => {
    var kernel = Kernel.new()
    for _ in 0..rounds {
      task = kernel.spawn()
      kernel.begin(task)
      for n in 0..calls_per_round { kernel.write_file(task, "/{n}", "") }
      kernel.commit(task)
      kernel.exit(task)
    }

    expect kernel.list(kernel.spawn(), "/").size == calls_per_round
  })
}

test "a folder keeps no room for the names of an install that was aborted" {
  set_time_limit(120s)
  tasks.isolated(limits, () => {
    var kernel = Kernel.new()
    task = kernel.spawn()
    for round in 0..rounds {
      kernel.mkdir(task, "/{round}")
      kernel.begin(task)
      for n in 0..calls_per_round { kernel.write_file(task, "/{round}/{n}", "") }
      kernel.abort(task)
      expect kernel.list(task, "/{round}") == []
    }
  })
}

// Each kind of thing that a transaction can have any number of.
type Load = files | missing_names | descriptors | signals

fn Load.add(self, edit kernel: Kernel, task: Task, path: Str) {
  match self {
    :files => kernel.write_file(task, path, "")
    :missing_names => _ = kernel.stat(task, path) catch :not_found {}
    :descriptors => _ = kernel.dup(task, 0)
    :signals => kernel.send_signal(task, task, 1)
  }
}

type Ending = aborts | loses | commits_and_exits

fn Ending.run(self, edit kernel: Kernel, task: Task, rival: Task, folder: Str) {
  match self {
    :aborts => kernel.abort(task)
    :loses => {
      kernel.write_file(rival, "/prize", "")
      kernel.abort(task)
    }
    :commits_and_exits => {
      for name in kernel.list(task, folder) { kernel.unlink(task, "{folder}/{name}") }
      kernel.commit(task)
      kernel.exit(task)
    }
  }
}

test "no task or folder keeps room for what a transaction had in it" {
  set_time_limit(120s)
  (load, ending) = (each(Load.all), each(Ending.all))
  tasks.isolated(limits, () => {
    var kernel = Kernel.new()
    rival = kernel.spawn(1)
    _ = kernel.open(rival, "/prize", :read, :exclusive)
    for round in 0..rounds {
      (task, folder) = (kernel.fork(rival), "/{round}")
      kernel.mkdir(task, folder)
      kernel.write_file(task, "{folder}/kept", "")
      kernel.begin(task)
      _ = kernel.stat(task, "/prize")
      for n in 0..calls_per_round { load.add(edit kernel, task, "{folder}/{n}") }
      ending.run(edit kernel, task, rival, folder)
      expect kernel.list(rival, folder) == if ending == :commits_and_exits { [] } else { ["kept"] }
    }
  })
}

test "an old view keeps none of the bytes that only later views needed" {
  set_time_limit(120s)
  size = 1 << 20
  tasks.isolated(tasks.Limits { memory: 6 << 20 }, () => {
    var kernel = Kernel.new()
    (reader, other, installer) = (kernel.spawn(), kernel.spawn(), kernel.spawn(5))
    kernel.write_file(installer, "/big", List.filled(size, u8(255)))
    kernel.begin_view(reader)
    for round in 0..1000 {
      kernel.begin_view(other)
      kernel.write_file(installer, "/big", List.filled(size, u8(round % 255)))
      kernel.end_view(other)
    }

    expect kernel.read_file(reader, "/big") == List.filled(size, u8(255))
  })
}

test "a view of a file that's gone doesn't keep the bytes that it had later" {
  set_time_limit(120s)
  tasks.isolated(limits, () => {
    var kernel = Kernel.new()
    (reader, installer) = (kernel.spawn(), kernel.spawn())
    for round in 0..rounds { kernel.write_file(installer, "/{round}", "old") }
    kernel.begin_view(reader)
    for round in 0..rounds {
      kernel.write_file(installer, "/{round}", List.filled(100_000, u8(0)))
      kernel.unlink(installer, "/{round}")
      expect kernel.read_file(reader, "/{round}") == "old"
    }
  })
}

test "a view keeps no room for the files that it has closed" {
  set_time_limit(120s)
  tasks.isolated(limits, () => {
    var kernel = Kernel.new()
    task = kernel.spawn()
    _ = kernel.open(task, "/f", :read, :exclusive)
    kernel.begin_view(task)
    for _ in 0..rounds * calls_per_round {
      expect kernel.open(task, "/f") == 1
      kernel.dup_onto(task, 1, 0)
      kernel.close(task, 1)
    }
  })
}

test "a kernel keeps no room for views that have ended" {
  set_time_limit(120s)
  is_oldest_first = each(true, false)
  tasks.isolated(limits, () => {
    var kernel = Kernel.new()
    installer = kernel.spawn()
    var readers = List.filled_by(calls_per_round / 2, _ => kernel.spawn())
    for round in 0..rounds {
      // This view stays open, so that the file's old values never all go.
      kernel.write_file(installer, "/{round}", "")
      kernel.begin_view(kernel.spawn())
      count = kernel.object_count()
      for reader in readers {
        kernel.begin_view(reader)
        kernel.write_file(installer, "/{round}", "")
      }

      if not is_oldest_first { readers.reverse() }
      for reader in readers { kernel.end_view(reader) }
      expect kernel.object_count() == count + 1
    }
  })
}
