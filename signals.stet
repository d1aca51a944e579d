// The system calls that send and receive signals.
part of systx

// The kernel gives no number a meaning. That's up to the task that receives it.
pub data Signal { number: Int, sender: Task }

// A transaction never copies or changes a queue before it commits. It counts the signals that it
// has received, and keeps those that it has sent. The inbox object stands for the queue in
// conflicts.
type Mailbox {
  inbox: Int,
  queue: Deque<Signal> = Deque(),
  received: Size = 0,
  unsent: List<(Int, Signal)> = [],
}

fn Mailbox.abort(edit self) {
  @received = 0
  @unsent.clear()
}

// In a transaction the signal waits for the commit, even if the task sends it to itself. As with a
// Unix zombie, a task that has exited takes signals and does nothing, so an exit is never a
// conflict.
pub fn Kernel.send_signal(edit self, task: Task, to: Task, number: Int) fails Error {
  claim if (old self).is_running(task) and (old self).objects.store.phase(Int(task)) != :plain {
    @has_same_signals(old self)
  }

  caller = @enter(task)
  receiver = Int(to)
  if not 0 <= receiver < @processes.size { fail :no_such_task }
  if not @is_running(to) { return }
  @objects.acquire_one(caller, @process(receiver).mailbox.inbox, :amend)
  signal = Signal { number, sender: task }
  if @objects.store.phase(caller) == :open {
    @process(caller).mailbox.unsent.push((receiver, signal))
  } else {
    @deliver(receiver, signal)
  }
}

// Takes the task's oldest signal, if it has one.
pub fn Kernel.receive_signal(edit self, task: Task) -> Signal? fails Error {
  caller = @enter(task)
  is_plain = @objects.store.phase(caller) == :plain
  edit mailbox = @process(caller).mailbox
  if is_plain { return mailbox.queue.pop_front() }
  if mailbox.received < mailbox.queue.size {
    mailbox.received += 1
    return mailbox.queue[mailbox.received - 1]
  }

  // Senders only add to the back, so the one answer that they could make stale is "none".
  inbox = mailbox.inbox
  @objects.acquire_one(caller, inbox, :read)
  none
}

fn Kernel.deliver(edit self, receiver: Int, signal: Signal) {
  if edit @processes[receiver] is some(process) { process.mailbox.queue.push_back(signal) }
}

fn Kernel.commit_signals(edit self, caller: Int) {
  edit mailbox = @process(caller).mailbox
  for _ in 0..replace(edit mailbox.received, 0) { mailbox.queue.pop_front() }
  for (receiver, signal) in mailbox.unsent.take() { @deliver(receiver, signal) }
}

// Whether every task has the signals waiting that it had before.
spec fn Kernel.has_same_signals(self, before: Kernel) -> Bool {
  @processes.size == before.processes.size and every at, process in before.processes {
    if process is some(was) {
      @processes[at] is some(now) and identical(now.mailbox.queue, was.mailbox.queue)
    }
  }
}
