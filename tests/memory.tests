// Runs many large transactions, one at a time, in the memory that a few of them would take.
import systx { Kernel, Task }
import tasks

const rounds = 500
const calls_per_round = 1000

// Keeping eight bytes for each call would take about twice this.
const limits = tasks.Limits { memory: 2 << 20 }

test "a task that has exited keeps no room for the objects that it held" {
  set_time_limit(120s)
  tasks.isolated(limits, () => {
    var kernel = Kernel.new()
    for _ in 0..rounds {
      task = kernel.spawn()
      kernel.begin(task)
      for n in 0..calls_per_round { kernel.write_file(task, "/{n}", "") }
      kernel.commit(task)
      kernel.exit(task)
    }

    expect kernel.list(kernel.spawn(), "/").size == calls_per_round
  })
}

test "a folder keeps no room for the names of an install that was aborted" {
  set_time_limit(120s)
  tasks.isolated(limits, () => {
    var kernel = Kernel.new()
    task = kernel.spawn()
    for round in 0..rounds {
      kernel.mkdir(task, "/{round}")
      kernel.begin(task)
      for n in 0..calls_per_round { kernel.write_file(task, "/{round}/{n}", "") }
      kernel.abort(task)
      expect kernel.list(task, "/{round}") == []
    }
  })
}
