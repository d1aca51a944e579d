// The system calls that send and receive signals.
part of systx

// The kernel gives no number a meaning. That's up to the task that receives it.
pub data Signal { number: Int, sender: Task }

// What a task's parent asked to be sent when the task exits.
data ExitSignal { parent: Task, number: Int }

// A transaction never copies or changes a queue before it commits. It counts the signals that it
// has received, and keeps those that it has sent. The inbox object stands for the queue in
// conflicts. Once the transaction has `found_none`, it receives nothing more, though a child's exit
// can still add to the queue.
type Mailbox {
  inbox: Int,
  queue: Deque<Signal> = Deque(),
  received: Size = 0,
  found_none: Bool = false,
  unsent: List<(Int, Signal)> = [],
}
  claim @received <= @queue.size

fn Mailbox.abort(edit self) {
  @received = 0
  @found_none = false
  @unsent = []
}

// Moves the newest signals to the front, in their order, without touching the others.
fn Mailbox.bring_forward(edit self, count: Int) {
  require 0 <= count <= @queue.size

  spec was = (old @queue).items()

  claim @queue.items() == was[was.size - count..] + was[..was.size - count]
  claim identical(self, Mailbox { ..old self, queue: @queue })

  for done in 0..count {
    invariant @queue.items() == was[was.size - done..] + was[..was.size - done]

    @queue.push_front(@queue.pop_back() else panic("the queue has that many signals"))
  }
}

// In a transaction the signal waits for the commit, even if the task sends it to itself. As with a
// Unix zombie, a task that has exited takes signals and does nothing, so its exit never conflicts
// with a sender.
pub fn Kernel.send_signal(edit self, task: Task, to: Task, number: Int) fails Error {
  claim @keeps_changes_private(old self, task)
  claim if (old self).is_in(task, :viewing) { fails :read_only }

  claim if (old self).is_running(task) and (old self).objects.store.phase(Int(task)) != :plain {
    @has_same_signals(old self)
  }

  // The signal goes behind those that the task has sent before, just once.
  spec sent = Signal { number, sender: task }
  spec is_sent = succeeds and (old self).is_running(to)

  claim @unsent_by(Int(task))
    == (old self).unsent_by(Int(task))
      + if is_sent and @is_in(task, :open) { [(Int(to), sent)] } else { [] }

  claim every at: Int {
    @waiting_for(at)
      == (old self).waiting_for(at)
        + if is_sent and @is_in(task, :plain) and at == Int(to) { [sent] } else { [] }
  }

  claim @received_by(Int(task)) == (old self).received_by(Int(task))
  claim @has_found_none(Int(task)) == (old self).has_found_none(Int(task))
  claim @keeps_others_pending(old self, task)

  @attempt(
    task,
    () => :send_signal(to),
    (edit kernel, caller) => kernel.do_send_signal(caller, to, number),
  )
}

fn Kernel.do_send_signal(edit self, caller: Int, to: Task, number: Int) fails Error {
  receiver = Int(to)
  if not 0 <= receiver < @records.size { fail :no_such_task }
  if not @is_running(to) { return }
  @objects.acquire_one(caller, @record(receiver).mailbox.inbox, :amend)
  signal = Signal { number, sender: Task(caller) }
  if @objects.store.phase(caller) == :open {
    @record(caller).mailbox.unsent.push((receiver, signal))
  } else {
    @deliver(receiver, signal)
  }
}

// Takes the task's oldest signal, if it has one.
pub fn Kernel.receive_signal(edit self, task: Task) -> Signal? fails Error {
  claim @keeps_changes_private(old self, task)
  claim if (old self).is_in(task, :viewing) { fails :read_only }

  spec unread = (old self).unread_by(Int(task))
  spec had_found_none = (old self).has_found_none(Int(task))

  // It gives the oldest that the task hasn't had, unless its transaction has been told there's
  // none.
  claim if succeeds {
    result == if had_found_none { none } else { unread.first() }
  }

  claim @unread_by(Int(task)) == if succeeds and result is not none { unread[1..] } else { unread }
  claim @has_found_none(Int(task))
    == (had_found_none or (succeeds and result is none and (old self).is_in(task, :open)))

  claim if not (old self).is_in(task, :plain) { @has_same_signals(old self) }
  claim @unsent_by(Int(task)) == (old self).unsent_by(Int(task))
  claim every at: Int { at == Int(task) or @has_same_mailbox(old self, at) }

  caller = @enter(task)
  is_plain = @objects.store.phase(caller) == :plain
  edit mailbox = @record(caller).mailbox
  if is_plain { return mailbox.queue.pop_front() }
  if mailbox.found_none { return none }
  if mailbox.received < mailbox.queue.size {
    mailbox.received += 1
    return mailbox.queue[mailbox.received - 1]
  }

  // Senders only add to the back, so the one answer that they could make stale is "none".
  inbox = mailbox.inbox
  @objects.acquire_one(caller, inbox, :read)
  @record(caller).mailbox.found_none = true
  none
}

// This is no part of the child's transaction, so the signal outlives the abort. An exit can't be
// tried again, so the signal is queued even if the child loses to its parent's transaction. That
// has `found_none`, and so won't see it.
fn Kernel.send_exit_signal(edit self, child: Int) {
  ExitSignal { parent, number } = @record(child).exit_signal else return
  if not @is_running(parent) { return }
  @objects.store.contest(child, Want { object: @record(Int(parent)).mailbox.inbox, mode: :amend })
  @deliver(Int(parent), Signal { number, sender: Task(child) })
}

fn Kernel.deliver(edit self, receiver: Int, signal: Signal) {
  if edit @records[receiver] is some(record) { record.mailbox.queue.push_back(signal) }
}

fn Kernel.commit_signals(edit self, caller: Int) {
  claim @has_delivered(old self, caller) and @keeps_others_pending(old self, Task(caller))
  claim @unsent_by(caller).size == 0 and @received_by(caller) == 0 and not @has_found_none(caller)
  claim every at: Int { @keeps_slots(old self, at) }
  claim @keeps_refused_call(old self, caller) and @keeps_exit_signals(old self)

  edit mailbox = @record(caller).mailbox
  spec waiting = mailbox.queue.items()
  for done in 0..replace(edit mailbox.received, 0) {
    invariant mailbox.queue.items() == waiting[done..]
    invariant mailbox.found_none == (old self).has_found_none(caller)

    mailbox.queue.pop_front()
  }

  late = if replace(edit mailbox.found_none, false) { mailbox.queue.size } else { 0 }
  unsent = mailbox.unsent.take()
  prove unsent == (old self).unsent_by(caller)

  // What the transaction received is gone before any of its own signals arrive.
  prove @waiting_for(caller) == (old self).unread_by(caller)

  @deliver_all(unsent)

  // Exit signals that the transaction was kept from seeing count as sent after it.
  if late > 0 {
    edit own = @record(caller).mailbox
    own.bring_forward(own.queue.size - late)
  }
}

fn Kernel.deliver_all(edit self, unsent: [(Int, Signal)]) {
  claim @has_gained(old self, unsent)

  for done, (receiver, signal) in unsent {
    invariant @has_gained(old self, unsent[..done])

    @deliver(receiver, signal)
  }
}

// Whether each running task has these signals behind those it had, and is otherwise as it was.
spec fn Kernel.has_gained(self, before: Kernel, signals: [(Int, Signal)]) -> Bool {
  @records.size == before.records.size and every at, record in before.records {
    if record is some(was) {
      @records[at] is some(now)
        and identical(now, TaskRecord {
          ..was,
          mailbox: Mailbox { ..was.mailbox, queue: now.mailbox.queue },
        })
        and @waiting_for(at) == before.waiting_for(at) + addressed_to(signals, at)
    } else {
      @records[at] is none
    }
  }
}

// Returns the signals in a task's queue, oldest first. One that isn't running has none.
spec fn Kernel.waiting_for(self, at: Int) -> [Signal] {
  if @records.get(at) is some(some(record)) { record.mailbox.queue.items() } else { [] }
}

// Returns how many of those its transaction has received.
spec fn Kernel.received_by(self, at: Int) -> Int {
  if @records.get(at) is some(some(record)) { record.mailbox.received } else { 0 }
}

// Returns the rest of them.
spec fn Kernel.unread_by(self, at: Int) -> [Signal] { @waiting_for(at)[@received_by(at)..] }

spec fn Kernel.has_found_none(self, at: Int) -> Bool {
  @records.get(at) is some(some(record)) and record.mailbox.found_none
}

spec fn Kernel.unsent_by(self, at: Int) -> [(Int, Signal)] {
  if @records.get(at) is some(some(record)) { record.mailbox.unsent } else { [] }
}

spec fn Kernel.exit_signal_of(self, at: Int) -> ExitSignal? {
  if @records.get(at) is some(some(record)) { record.exit_signal } else { none }
}

// Whether no task that had exited is running again, and each that still runs has the exit signal
// that it had.
spec fn Kernel.keeps_exit_signals(self, before: Kernel) -> Bool {
  @records.size >= before.records.size and every at, record in before.records {
    @records[at] is not some(now) or (record is some(was) and now.exit_signal == was.exit_signal)
  }
}

// Returns the signals that a task is due if the child exits now.
spec fn Kernel.due_on_exit(self, child: Task, at: Int) -> [Signal] {
  asked = @exit_signal_of(Int(child)) else return []
  if asked.parent == Task(at) and @is_running(asked.parent) {
    [Signal { number: asked.number, sender: child }]
  } else {
    []
  }
}

// Whether each signal that the sender's transaction sent has arrived once and in order, behind
// those that were waiting, and those that it received are gone. Its own go ahead of those that came
// after it had found none.
spec fn Kernel.has_delivered(self, before: Kernel, sender: Int) -> Bool {
  every at, record in before.records {
    if record is not none {
      kept = if at == sender { before.unread_by(at) } else { before.waiting_for(at) }
      sent = addressed_to(before.unsent_by(sender), at)
      @records.get(at) is some(some(_))
        and if at == sender and before.has_found_none(at) {
          @waiting_for(at) == sent + kept
        } else {
          @waiting_for(at) == kept + sent
        }
    }
  }
}

spec fn addressed_to(unsent: [(Int, Signal)], receiver: Int) -> [Signal] {
  unsent.filter(each => each.0 == receiver).map(each => each.1)
}

spec fn Kernel.has_same_mailbox(self, before: Kernel, at: Int) -> Bool {
  @waiting_for(at) == before.waiting_for(at) and @has_same_pending(before, at)
}

// Whether the task's transaction has still sent, received and found what it had.
spec fn Kernel.has_same_pending(self, before: Kernel, at: Int) -> Bool {
  @unsent_by(at) == before.unsent_by(at)
    and @received_by(at) == before.received_by(at)
    and @has_found_none(at) == before.has_found_none(at)
}

spec fn Kernel.keeps_others_pending(self, before: Kernel, task: Task) -> Bool {
  every at: Int { at == Int(task) or @has_same_pending(before, at) }
}

// Whether every task has the signals waiting that it had before.
spec fn Kernel.has_same_signals(self, before: Kernel) -> Bool {
  @records.size == before.records.size and every at, record in before.records {
    if record is some(was) {
      @records[at] is some(now) and identical(now.mailbox.queue, was.mailbox.queue)
    } else {
      @records[at] is none
    }
  }
}
