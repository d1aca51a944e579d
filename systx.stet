// A small simulated kernel whose tasks can group system calls into transactions.
//
// Each call names the task that makes it. Between `begin` and `commit`, a task's changes go to
// private shadow copies. Outside a transaction, each call takes effect at once and as a whole.

pub module

import ./core/error
import ./core/objects { Objects }
import ./core/rank
import ./core/store { Want }

part names

pub type Error = error.Error
pub type Phase = store.Phase
pub type Rank = rank.Rank

// Stands for a task in the kernel that started it. No number is used twice.
pub type Task = distinct Int

// What a task's transaction has cost so far.
pub data Footprint { touched: Size, shadowed: Size }

type Process {}

pub type Kernel { objects: Objects, root: Int, processes: List<Process?> = [] }

// Returns a kernel with no tasks and an empty root folder.
pub fn Kernel.new() -> Kernel {
  var objects = Objects.new()
  root = objects.make(:folder(Box.of(Map())), :nothing)
  objects.retain(root)
  Kernel { objects, root }
}

// Starts a task. One with a higher priority is more urgent.
pub fn Kernel.spawn(edit self, priority: Int = 0) -> Task {
  @processes.push(Process {})
  Task(@objects.store.add_task(priority))
}

// Ends a task, and aborts its transaction if it has one.
pub fn Kernel.exit(edit self, task: Task) fails Error {
  if @phase(task) != :plain { @abort(task) }
  @processes[Int(task)] = none
}

pub fn Kernel.begin(edit self, task: Task) fails Error { @objects.store.begin(@enter_plain(task)) }

// Makes all of the transaction's changes visible at once.
pub fn Kernel.commit(edit self, task: Task) fails Error {
  caller = @enter(task)
  if @objects.store.phase(caller) == :plain { fail :no_transaction }
  @objects.commit(caller)
  @objects.sweep()
}

// Drops all of the transaction's changes. After a `:conflict`, the task's other system calls keep
// failing until it makes this one.
pub fn Kernel.abort(edit self, task: Task) fails Error {
  if @phase(task) == :plain { fail :no_transaction }
  @objects.store.abort(Int(task))
  @objects.sweep()
}

// Runs the calls as one transaction, and commits it. If anything fails, it aborts the transaction
// and passes the failure on.
pub fn Kernel.transact<R: Owned, E>(edit self, task: Task, calls: fn(edit Kernel) -> R fails E) -> R
    fails E | error.Error {
  @begin(task)
  {
    answer = calls(edit self)
    @commit(task)
    answer
  } catch failure {
    if @is_running(task) and @phase(task) != :plain { @abort(task) }
    fail failure
  }
}

pub fn Kernel.is_running(self, task: Task) -> Bool { @processes.get(Int(task)) is some(some(_)) }

// Says whether the task is outside a transaction, in one, or in one that has lost a conflict.
pub fn Kernel.phase(self, task: Task) -> Phase fails Error {
  @objects.store.phase(@number_of(task))
}

// Returns the effective rank with which the task would enter a conflict now.
pub fn Kernel.rank(self, task: Task) -> Rank fails Error { @objects.store.rank(@number_of(task)) }

pub fn Kernel.footprint(self, task: Task) -> Footprint fails Error {
  held = @objects.store.held_by(@number_of(task))
  shadowed = held.count(object => @objects.store.cell(object).has_shadow())
  Footprint { touched: held.size, shadowed }
}

fn Kernel.number_of(self, task: Task) -> Int fails Error {
  if not @is_running(task) { fail :no_such_task }
  Int(task)
}

// Every system call starts here. It returns the caller's number in the store.
fn Kernel.enter(edit self, task: Task) -> Int fails Error {
  if @phase(task) == :lost { fail :conflict }
  @objects.sweep()
  Int(task)
}

fn Kernel.enter_plain(edit self, task: Task) -> Int fails Error {
  caller = @enter(task)
  if @objects.store.phase(caller) != :plain { fail :in_transaction }
  caller
}
