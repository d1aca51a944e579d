// Runs many large transactions, one at a time, in the memory that a few of them would take.
import systx { Kernel, Task }
import tasks

const rounds = 500
const calls_per_round = 1000

// Keeping eight bytes for each call would take about twice this.
const limits = tasks.Limits { memory: 2 << 20 }

test "a task that has exited keeps no room for the objects that it held" {
  set_time_limit(120s)
  tasks.isolated(limits, () => {
    var kernel = Kernel.new()
    for _ in 0..rounds {
      task = kernel.spawn()
      kernel.begin(task)
      for n in 0..calls_per_round { kernel.write_file(task, "/{n}", "") }
      kernel.commit(task)
      kernel.exit(task)
    }

    expect kernel.list(kernel.spawn(), "/").size == calls_per_round
  })
}

test "a folder keeps no room for the names of an install that was aborted" {
  set_time_limit(120s)
  tasks.isolated(limits, () => {
    var kernel = Kernel.new()
    task = kernel.spawn()
    for round in 0..rounds {
      kernel.mkdir(task, "/{round}")
      kernel.begin(task)
      for n in 0..calls_per_round { kernel.write_file(task, "/{round}/{n}", "") }
      kernel.abort(task)
      expect kernel.list(task, "/{round}") == []
    }
  })
}

// Each kind of thing that a transaction can have any number of.
type Load = files | missing_names | descriptors | signals

fn Load.add(self, edit kernel: Kernel, task: Task, path: Str) {
  match self {
    :files => kernel.write_file(task, path, "")
    :missing_names => _ = kernel.stat(task, path) catch :not_found {}
    :descriptors => _ = kernel.dup(task, 0)
    :signals => kernel.send_signal(task, task, 1)
  }
}

type Ending = aborts | loses | commits_and_exits

fn Ending.run(self, edit kernel: Kernel, task: Task, rival: Task, folder: Str) {
  match self {
    :aborts => kernel.abort(task)
    :loses => {
      kernel.write_file(rival, "/prize", "")
      kernel.abort(task)
    }
    :commits_and_exits => {
      for name in kernel.list(task, folder) { kernel.unlink(task, "{folder}/{name}") }
      kernel.commit(task)
      kernel.exit(task)
    }
  }
}

test "no task or folder keeps room for what a transaction had in it" {
  set_time_limit(120s)
  (load, ending) = (each(Load.all), each(Ending.all))
  tasks.isolated(limits, () => {
    var kernel = Kernel.new()
    rival = kernel.spawn(1)
    _ = kernel.open(rival, "/prize", :read, :exclusive)
    for round in 0..rounds {
      (task, folder) = (kernel.fork(rival), "/{round}")
      kernel.mkdir(task, folder)
      kernel.write_file(task, "{folder}/kept", "")
      kernel.begin(task)
      _ = kernel.stat(task, "/prize")
      for n in 0..calls_per_round { load.add(edit kernel, task, "{folder}/{n}") }
      ending.run(edit kernel, task, rival, folder)
      expect kernel.list(rival, folder) == if ending == :commits_and_exits { [] } else { ["kept"] }
    }
  })
}
