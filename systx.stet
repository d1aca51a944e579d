// A small simulated kernel whose tasks can group system calls into transactions.
//
// Each call names the task that makes it. Between `begin` and `commit`, a task's changes go to
// private shadow copies. Outside a transaction, each call takes effect at once and as a whole.
// Between `begin_view` and `end_view`, a task only reads, and sees one moment.

pub module

import ./core/error
import ./core/objects { Objects, OpenFile }
import ./core/rank
import ./core/store { Want }
import ./core/task

part descriptor_table, descriptors, names, repeats, sight, signals, view_descriptors, views

pub type Error = error.Error
pub type Phase = store.Phase
pub type Rank = rank.Rank

// Stands for a task in the kernel that started it. No number is used twice.
pub type Task = task.Task

// What a task's transaction has cost so far.
pub data Footprint { touched: Size, shadowed: Size }

// The kernel's record of a running task. The store's has its phase, ranks and holds.
//
// `refused_call` counts only while the store says that the task's loss is `:call`, so whatever
// takes the task back to its priority forgets that too. It has a `view` just while the store says
// that it's `:viewing`.
type TaskRecord {
  mailbox: Mailbox,
  descriptors: DescriptorTable = DescriptorTable {},
  refused_call: Call? = none,
  view: Box<View>? = none,
  exit_signal: ExitSignal? = none,
}

pub type Kernel {
  objects: Objects,
  root: Int,
  max_file_size: Size,
  records: List<TaskRecord?> = [],
}
  claim @records.size == @objects.store.task_count()

  // A task outside a transaction has no signal left over from one.
  claim every task: Task {
    if @objects.store.is_in(task, :plain) or @objects.store.is_in(task, :viewing) {
      @unsent_by(task).size == 0 and @received_by(task) == 0 and not @has_found_none(task)
    }
  }

  // A call that fails, as with `:busy`, has changed no committed value, in a transaction or not.
  claim every pub method except [transact, view] {
    if fails {
      identical(self, old self) or @objects.has_all_of((old @objects).swept())
    }
  }

  // Only a call that goes through `attempt` can get `:busy`. Of the last four here, `transact` and
  // `view` pass on their closures' failures, and the others can't fail.
  claim every pub method except [
    mkdir,
    rmdir,
    write_file,
    unlink,
    rename,
    open,
    read,
    write,
    seek,
    truncate,
    send_signal,
    transact,
    view,
    spawn,
    object_count,
  ] { never fails Error.busy }

  // No other call moves or removes a descriptor's slot, so a descriptor changes only by its value.
  claim every pub method except [begin, abort, exit, transact, view] {
    every task: Task { @keeps_slots(old self, task) }
  }

  // A task keeps the exit signal that it started with, or its lack of one, for as long as it runs.
  claim every pub method except [transact, view] { @keeps_exit_signals(old self) }

  // No other call sends, takes or drops a signal.
  claim every pub method except [send_signal, receive_signal, commit, abort, exit, transact, view] {
    every task: Task { @has_same_mailbox(old self, task) }
  }

// Returns a kernel with no tasks and an empty root folder. Files are kept in memory, holes and all,
// so max_file_size stops one write at a huge offset from using it up.
pub fn Kernel.new(max_file_size: Size = 1 << 30) -> Kernel {
  var objects = Objects.new()
  root = objects.make(:folder, :folder)
  objects.retain(root)
  Kernel { objects, root, max_file_size }
}

// Starts a task. One with a higher priority is more urgent.
pub fn Kernel.spawn(edit self, priority: Int = 0) -> Task {
  claim @objects.store.is_new(result, priority)
  claim @exit_signal_of(result) is none

  inbox = @objects.make(:inbox, :nothing)
  @objects.retain(inbox)
  @records.push(TaskRecord { mailbox: Mailbox { inbox } })
  @objects.store.add_task(priority)
}

// Starts a task that shares the parent's open files, under the same descriptors. With an
// `exit_signal`, the parent gets that signal from the child when the child exits.
pub fn Kernel.fork(edit self, parent: Task, priority: Int = 0, exit_signal: Int? = none) -> Task
    fails Error {
  claim if succeeds { @objects.store.is_new(result, priority) }
  claim @keeps_changes_private(old self, parent)
  claim if succeeds {
    @exit_signal_of(result) == exit_signal.map(number => ExitSignal { parent, number })
  }

  @enter_plain(parent)
  child = @spawn(priority)
  @inherit_descriptors(parent, child)

  // The child is new, so giving it an exit signal alters no earlier task's.
  prove Int(child) == old @records.size and @keeps_exit_signals(old self)

  @record(child).exit_signal = exit_signal.map(number => ExitSignal { parent, number })
  child
}

// Ends a task. That aborts its transaction or ends its view, if it has one, closes its
// descriptors, and sends its exit signal, if it was forked with one.
pub fn Kernel.exit(edit self, task: Task) fails Error {
  claim succeeds == (old self).is_running(task) and not @is_running(task)
  claim @objects.has_changed_only(old @objects, (old self).slots_of(task))
  claim every other: Task { other == task or @keeps_slots(old self, other) }

  // Its parent gets the one signal that it asked for, and nobody else gets or loses any.
  claim every other: Task {
    other == task
      or (@has_same_pending(old self, other)
        and @waiting_for(other)
          == (old self).waiting_for(other) + (old self).due_on_exit(task, other))
  }

  @check_running(task)
  @send_exit_signal(task)
  match @phase(task) {
    :plain => {}
    :open | :lost => @abort(task)
    :viewing => @end_view(task)
  }

  @close_descriptors(task)
  @objects.release(@record(task).mailbox.inbox)
  @records[Int(task)] = none
  prove @objects.has_changed_only(old @objects, (old self).slots_of(task))

  @objects.sweep()
}

// Opens a transaction. Mark it as `side_work` if it isn't what the task is trying to get through,
// such as a line in a log of retries. It then has a rank of its own, and leaves the main one alone.
pub fn Kernel.begin(edit self, task: Task, side_work: Bool = false) fails Error {
  claim succeeds == (old self).is_in(task, :plain)
  claim if succeeds { @is_in(task, :open) }
  claim @objects.has_lost_only_garbage(old @objects)
  claim every other: Task {
    (other == task and succeeds) or @keeps_slots(old self, other)
  }

  claim @slots_of(task) == (old self).slots_of(task)
  claim if succeeds { @slot_count_at_begin(task) == @slots_of(task).size }
  claim if succeeds {
    @objects.store.has_begun(old @objects.store, task, side_work)
  }

  claim @keeps_refused_call(old self, task)

  @enter_plain(task)
  @objects.store.begin(task, side_work)
  @record(task).descriptors.begin()
}

// Makes all of the transaction's changes visible at once.
pub fn Kernel.commit(edit self, task: Task) fails Error {
  claim succeeds == (old self).is_in(task, :open)
  claim if succeeds { @objects.has_published(old @objects, task) }
  claim if succeeds { @has_delivered(old self, task) }
  claim @keeps_others_pending(old self, task)
  claim if fails { identical(self, old self) } else { @is_in(task, :plain) }
  claim if succeeds { @objects.store.has_rank_after_end(old @objects.store, task) }

  claim @keeps_refused_call(old self, task)

  match @phase(task) {
    :plain | :viewing => fail :no_transaction
    :lost => fail :conflict
    :open => {
      @commit_signals(task)
      @objects.commit(task)
    }
  }
}

// Drops all of the transaction's changes. After a `:conflict`, the task's other system calls keep
// failing until it makes this one.
pub fn Kernel.abort(edit self, task: Task) fails Error {
  claim succeeds == ((old self).is_in(task, :open) or (old self).is_in(task, :lost))
  claim if fails { identical(self, old self) } else { @is_in(task, :plain) }
  claim if succeeds { @objects.store.has_rank_after_end(old @objects.store, task) }

  claim @keeps_refused_call(old self, task)
  claim @objects.has_lost_only_garbage(old @objects)
  claim @has_same_signals(old self) and @keeps_others_pending(old self, task)
  claim if succeeds {
    @record(task).mailbox.unsent.is_empty() and @record(task).mailbox.received == 0
  }

  claim every other: Task { other == task or @keeps_slots(old self, other) }
  claim if succeeds {
    @slots_of(task) == (old self).slots_of(task).first_items((old self).slot_count_at_begin(task))
  }

  if @phase(task) is :plain | :viewing { fail :no_transaction }
  for slot in @record(task).descriptors.abort() { @objects.release(slot) }
  @record(task).mailbox.abort()
  @objects.abort(task)
  @objects.sweep()
}

// Runs the calls as one transaction, and commits it. If anything fails, it aborts the transaction
// and passes the failure on. If the calls end that transaction themselves, it aborts any that they
// began later, and fails with `:no_transaction`. `side_work` is as for `begin`.
pub fn Kernel.transact<R: Owned, E>(
  edit self,
  task: Task,
  calls: fn(edit Kernel) -> R fails E | Error,
  side_work: Bool = false,
) -> R fails E | Error {
  claim if (old self).is_in(task, :plain) { not @is_in(task, :open) and not @is_in(task, :lost) }
  claim if (old self).is_in(task, :open) { fails and @is_in(task, :open) }

  @begin(task, side_work)
  begun = @begun_by(task)
  {
    answer = calls(edit self)
    if @begun_by(task) != begun { fail Error.no_transaction }
    @commit(task)
    answer
  } catch failure {
    if @is_running(task) and @phase(task) is :open | :lost { @abort(task) }
    fail failure
  }
}

pub fn Kernel.is_running(self, task: Task) -> Bool { @records.get(Int(task)) is some(some(_)) }

// Says whether the task is outside a transaction, in one, in one that has lost, or in a view.
pub fn Kernel.phase(self, task: Task) -> Phase fails Error {
  @check_running(task)
  @objects.store.phase(task)
}

// Returns the effective rank with which the task would enter a conflict now.
pub fn Kernel.rank(self, task: Task) -> Rank fails Error {
  @check_running(task)
  @objects.store.rank(task)
}

pub fn Kernel.footprint(self, task: Task) -> Footprint fails Error {
  @check_running(task)
  held = @objects.store.held_by(task)
  shadowed = held.count(object => @objects.store.cell(object).has_shadow())
  Footprint { touched: held.size, shadowed }
}

// Returns how many objects the kernel is keeping, for finding leaks. An empty one has just its
// root.
pub fn Kernel.object_count(edit self) -> Int {
  @objects.sweep()
  @objects.count()
}

fn Kernel.check_running(self, task: Task) fails Error {
  if not @is_running(task) { fail :no_such_task }
}

fn Kernel.begun_by(self, task: Task) -> Int fails Error {
  @check_running(task)
  @objects.store.begun_by(task)
}

fn Kernel.record(self, task: Task) -> edit TaskRecord {
  @records[Int(task)] else panic("a task that makes a call is running")
}

// Every path, descriptor or signal call starts here. A view refuses all but those that say they
// work in one, and frees no garbage for other tasks.
inline fn Kernel.enter(edit self, task: Task, works_in_view: Bool = false) fails Error {
  match @phase(task) {
    :lost => fail :conflict
    :viewing => if not works_in_view { fail :read_only }
    :plain | :open => @objects.sweep()
  }
}

fn Kernel.enter_plain(edit self, task: Task) fails Error {
  if @phase(task) == :viewing { fail :in_transaction }
  @enter(task)
  if @objects.store.phase(task) != :plain { fail :in_transaction }
}

// Whether the task is running, and in this phase.
spec fn Kernel.is_in(self, task: Task, phase: Phase) -> Bool {
  @records.get(Int(task)) is some(some(_)) and @objects.store.is_in(task, phase)
}

// Whether a call in a transaction, even one that failed, has left every object's committed value as
// it was. Each call starts by freeing garbage, so that's left out. A loser's call changes nothing,
// and a call in a view changes nothing but that view's descriptors.
spec fn Kernel.keeps_changes_private(self, before: Kernel, task: Task) -> Bool {
  if before.is_in(task, :open) {
    @objects.is_private_step(before.objects.swept(), task, may_lose: true)
  } else if before.is_in(task, :viewing) {
    @has_changed_only_view(before, task)
  } else {
    before.is_in(task, :plain) or identical(self, before)
  }
}
