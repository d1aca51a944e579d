// Tasks that all want the same two counters, and try again when they lose, either at once or after
// some side work.
import random
import systx { Kernel, Task }

const counters: List<Text> = ["/a", "/b"]

// A worker makes one call at each turn. Half of them take the counters in the opposite order.
data Worker {
  task: Task,
  order: List<Text>,
  chores: List<Chore>,
  is_all_side_work: Bool,
  chores_left: Int = 0,
  turn: Int = 0,
  seen: Int = 0,
  commits: Int = 0,
}

// Side work that a worker does after each try that it loses. Every worker's chores use one log.
data Chore { reads_counter: Bool, commits: Bool }

fn read_counter(edit kernel: Kernel, task: Task, path: Str) -> Int {
  kernel.read_file(task, path).to_int() else panic("a counter holds a number")
}

fn Worker.take_turn(edit self, edit kernel: Kernel) {
  if @chores_left > 0 { return @work_on(edit kernel, @chores[@chores_left - 1]) }
  {
    match @turn {
      0 => kernel.begin(@task, @is_all_side_work)
      1 | 3 => @seen = read_counter(edit kernel, @task, @order[@turn / 3])
      2 | 4 => kernel.write_file(@task, @order[@turn / 3], "{@seen + 1}")
      else => {
        kernel.commit(@task)
        @commits += 1
      }
    }

    @turn = (@turn + 1) % 6
  } catch :conflict {
    kernel.abort(@task)
    @turn = 0
    @chores_left = @chores.size
  }
}

fn Worker.work_on(edit self, edit kernel: Kernel, chore: Chore) {
  {
    match @turn {
      0 => kernel.begin(@task, side_work: true)
      1 => {
        if chore.reads_counter { _ = read_counter(edit kernel, @task, @order[0]) }
        kernel.write_file(@task, "/log", "retrying")
      }
      else => {
        if chore.commits { kernel.commit(@task) } else { kernel.abort(@task) }
        @chores_left -= 1
      }
    }

    @turn = (@turn + 1) % 3
  } catch :conflict {
    kernel.abort(@task)
    @turn = 0
  }
}

// Nobody ever stops, so even the least urgent worker has to get through while the others compete.
fn expect_everyone_commits(
  priorities: [Int],
  next_worker: fn(Int) -> Int,
  chores: [Chore] = [],
  side_workers: Int = 0,
) {
  var kernel = Kernel.new(), workers = List<Worker>()
  onlooker = kernel.spawn()
  for path in counters { kernel.write_file(onlooker, path, "0") }
  for at, priority in priorities {
    order = if at % 2 == 0 { counters.list() } else { counters.reversed() }
    workers.push(Worker {
      task: kernel.spawn(priority),
      order,
      chores,
      is_all_side_work: at < side_workers,
    })
  }

  // Each chore takes turns of its own, since its rank has to climb from its task's priority.
  for turn in 0..2000 + 500 * chores.size {
    workers[next_worker(turn)].take_turn(edit kernel)
    commits = workers.sum(worker => worker.commits)
    for path in counters { expect read_counter(edit kernel, onlooker, path) == commits }
  }

  expect workers.all(worker => worker.commits >= 2)
}

test "tasks that run in lockstep never abort each other forever" {
  priorities: List<Int> = [each(0, 1, 5), each(0, 1, 5), each(0, 1, 5)]
  count = each(2, 3)
  expect_everyone_commits(priorities[..count], turn => turn % count)
}

test "nobody starves, and no update is lost, in a random schedule" (seed: u64) {
  set_time_limit(120s)
  var rng = random.new(seed)
  priorities = List.filled_by(4, _ => rng.below(6))
  expect_everyone_commits(priorities, _ => rng.below(4))
}

test "nobody starves, whatever side work they commit or abort between their tries" (seed: u64) {
  set_time_limit(120s)
  var rng = random.new(seed)
  priorities = List.filled_by(4, _ => rng.below(6))
  chores = List.filled_by(1 + rng.below(5), _ => {
    Chore { reads_counter: rng.chance(0.3), commits: rng.chance(0.5) }
  })

  is_lockstep = rng.chance(0.5)
  expect_everyone_commits(
    priorities,
    turn => if is_lockstep { turn % 4 } else { rng.below(4) },
    chores,
  )
}

test "the least urgent tasks get through even if each of their chores has to climb five levels" {
  chores = List.filled_by(5, n => Chore { reads_counter: n % 2 == 1, commits: true })
  expect_everyone_commits([5, 0, 0, 4], turn => turn % 4, chores)
}

test "nobody starves beside tasks that do nothing but side work" (seed: u64) {
  set_time_limit(120s)
  var rng = random.new(seed)
  priorities = List.filled_by(4, _ => rng.below(6))
  (side_workers, is_lockstep) = (1 + rng.below(4), rng.chance(0.5))
  expect_everyone_commits(
    priorities,
    turn => if is_lockstep { turn % 4 } else { rng.below(4) },
    side_workers: side_workers,
  )
}

// Outside a transaction, each try's first `open` would repeat the last one's refused `open`, and a
// `write` to the log would repeat a refused `write` to /p, since both files get descriptor 0.
fn append_to(edit kernel: Kernel, task: Task, path: Str) {
  descriptor = kernel.open(task, path, :append) catch :not_found {
    kernel.open(task, path, :append, :exclusive)
  }

  kernel.write(task, descriptor, "line")
  kernel.close(task, descriptor)
}

test "tries that are transactions get through, though their calls look like repeats" {
  var kernel = Kernel.new(), losses = 0
  low = kernel.spawn()
  kernel.write_file(low, "/log", "")
  rivals_list = each(true, false)
  for _ in 0..3 {
    high = kernel.spawn(2)
    kernel.begin(high)
    if rivals_list { _ = kernel.list(high, "/") } else { kernel.write_file(high, "/p", "") }
    kernel.transact(low, (edit inside) => append_to(edit inside, low, "/p")) catch :conflict {
      losses += 1
      kernel.transact(low, (edit inside) => append_to(edit inside, low, "/log"), side_work: true)
      kernel.commit(high)
    }
  }

  expect losses == 2 and kernel.read_file(low, "/p") == "line"
}
