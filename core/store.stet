// Transactions over a table of objects, whatever those objects mean.
//
// A transaction holds each object that it touches until it ends, and a conflict is settled as soon
// as it arises, so a commit has nothing to check. A task outside a transaction is `plain`. Its
// reads see committed values and disturb nobody, and its changes have to win their conflicts too.
import ./cell { Cell, Mode }
import ./rank { Rank }
import ./task { Task }

// A task stays `lost` until it aborts. If it went straight back to `plain`, the rest of what it
// meant as a transaction would take effect piece by piece. One that's `viewing` asks the store for
// nothing.
pub type Phase = plain | open | lost | viewing

// One object that a call needs, and how.
pub data Want { object: Int, mode: Mode }

// What a task has lost since it last went back to its priority. `call` means nothing but calls
// outside a transaction.
pub type Loss = nothing | call | transaction

// One of a task's two ranks. It has a ticket from when it's used to begin a transaction or it loses
// a conflict, until it goes back to the task's priority.
data Standing { level: Int, ticket: Int? = none, loss: Loss = :nothing }

// The store's record of a task. `side` is its rank while it's in side work, and `main` is its rank
// at all other times.
type TaskRecord {
  priority: Int,
  main: Standing,
  side: Standing,
  phase: Phase = :plain,
  is_side_work: Bool = false,
  begun: Int = 0,
  held: List<Int> = [],
}

pub type Store<T: Owned + Copy> {
  cells: List<Cell<T>>,
  records: List<TaskRecord>,
  next_ticket: Int,
  released: List<Int>,
}
  // Only an open transaction holds anything, and it knows all that it holds.
  claim every object, cell in @cells {
    every task: Task {
      if cell.mode_of(task) is not none {
        0 <= Int(task) < @records.size
          and @records[Int(task)].phase == :open
          and @records[Int(task)].held.has(object)
      }
    }
  }

  // No two tasks have the same ticket, in either of their ranks.
  claim every a, first in @records {
    every b, second in @records {
      a == b or not (second.has_ticket_of(first.main) or second.has_ticket_of(first.side))
    }
  }

  // Each rank is sound, whether or not it's the one in force.
  claim every record in @records {
    record.main.is_sound(
      record.priority,
      @next_ticket,
      record.phase == :open and not record.is_side_work,
    )
      and record.side.is_sound(
        record.priority,
        @next_ticket,
        record.phase == :open and record.is_side_work,
      )
  }
  claim every record in @records {
    record.phase != :lost or record.standing().loss == :transaction
  }
  claim every record in @records { record.phase is :open | :lost or not record.is_side_work }

  // Side work never alters a task's main rank, and nothing else alters its second. `change` only
  // lends an object's value.
  claim every method except [begin, change] {
    every at, record in old @records {
      @records.get(at) is some(now) and now.keeps_idle_rank(record)
    }
  }

  // A transaction stays marked as it began, until it ends.
  claim every method except [begin, commit, abort, change] {
    every id, record in old @records { @records.get(id)?.is_side_work == record.is_side_work }
  }

  // A task's count goes up just when it begins a transaction or a view, so each has its own number.
  claim every method except [change] {
    every id, record in old @records { @records.get(id) is some(now) and now.counts_begin(record) }
  }

// Any conflict has an open transaction on one side, so exactly one side outranks the other.
pub proof fn no_conflict_is_a_draw(store: Store<Int>, other: Task, task: Task, wants: [Want]) {
  claim if store.is_rival(other, task, wants) {
    store.rank(other).outranks(store.rank(task)) != store.rank(task).outranks(store.rank(other))
  }
}

pub fn Store.new() -> Store<T> {
  Store { cells: [], records: [], next_ticket: 0, released: [] }
}

pub fn Store.add_task(edit self, priority: Int) -> Task {
  claim Int(result) == old @records.size and @is_new(result, priority)

  fresh = Standing { level: priority }
  @records.push(TaskRecord { priority, main: fresh, side: fresh })
  Task(@records.size - 1)
}

pub fn Store.add_object(edit self, take value: T) -> Int {
  @cells.push(Cell.new(value))
  @cells.size - 1
}

pub spec fn Store.task_count(self) -> Int { @records.size }

pub fn Store.has_task(self, task: Task) -> Bool { 0 <= Int(task) < @records.size }

pub spec fn Store.is_in(self, task: Task, phase: Phase) -> Bool {
  @records.get(Int(task))?.phase == phase
}

pub spec fn Store.has_loss(self, task: Task, loss: Loss) -> Bool {
  @records.get(Int(task))?.main.loss == loss
}

pub fn Store.phase(self, task: Task) -> Phase { @records[Int(task)].phase }

// Returns how many transactions and views the task has begun. A ticket can't tell them apart, since
// a loser keeps it for its next try.
pub fn Store.begun_by(self, task: Task) -> Int { @records[Int(task)].begun }

// Returns what the task has lost, apart from side work.
pub fn Store.loss(self, task: Task) -> Loss { @records[Int(task)].main.loss }

// A task with no ticket is behind everyone who has one.
pub fn Store.rank(self, task: Task) -> Rank {
  spec used = if @records[Int(task)].is_side_work {
    @records[Int(task)].side
  } else {
    @records[Int(task)].main
  }

  claim result.level == used.level
  claim if used.ticket is some(ticket) {
    result.ticket == ticket
  } else {
    every record in @records {
      if record.standing().ticket is some(earlier) { earlier < result.ticket }
    }
  }

  standing = @records[Int(task)].standing()
  Rank { level: standing.level, ticket: standing.ticket else @next_ticket }
}

// Returns the objects that the task's transaction has touched, once each.
pub fn Store.held_by(self, task: Task) -> [Int] { @records[Int(task)].held }

pub spec fn Store.all_cells(self) -> [Cell<T>] { @cells }

pub fn Store.cell(self, object: Int) -> read Cell<T> { @cells[object] }

// Returns an object that a transaction has let go of, so that its owner can see if it's garbage.
// The oldest `keep` of them are left for later.
pub fn Store.pop_released(edit self, keep: Size) -> Int? {
  if @released.size > keep { @released.pop() } else { none }
}

pub fn Store.released_count(self) -> Size { @released.size }

pub fn Store.begin(edit self, task: Task, side_work: Bool = false) {
  require @phase(task) == :plain

  claim @phase(task) == :open and identical(@cells, old @cells)
  claim (side_work or @rank(task) == (old self).rank(task)) and @keeps_others(old self, task)
  claim @has_begun(old self, task, side_work)

  @records[Int(task)].phase = :open
  @records[Int(task)].begun += 1
  @records[Int(task)].is_side_work = side_work
  @records[Int(task)].standing().take_ticket(edit @next_ticket)
}

// Gives `retire` each object that the task held, and its old value if the commit replaced that.
pub fn Store.commit(edit self, task: Task, retire: fn(Int, take T?)) {
  require @phase(task) == :open

  // Every object now has the value that the task saw, and no other transaction is disturbed.
  claim @cells.size == old @cells.size
  claim every object, cell in old @cells {
    identical(@cells[object].committed, cell.seen_by(task))
      and @cells[object].has_lost_only(cell, task)
  }

  claim @has_rank_after_end(old self, task) and @keeps_others(old self, task)

  spec before = @cells
  for at, object in @records[Int(task)].held {
    invariant every other, cell in before {
      if @records[Int(task)].held[..at].has(other) {
        identical(@cells[other].committed, cell.seen_by(task))
          and @cells[other].has_lost_only(cell, task)
      } else {
        identical(@cells[other], cell)
      }
    }

    retire(object, @cells[object].publish(task))
  }

  @forget_holds(task)
  @records[Int(task)].end_transaction()
}

// A loser keeps the rank that it has gained, for its next try.
pub fn Store.abort(edit self, task: Task) {
  require @phase(task) is :open | :lost

  claim @has_same_values(old self) and @phase(task) == :plain
  claim every object, cell in old @cells { @cells[object].has_lost_only(cell, task) }
  claim @keeps_others(old self, task)
  claim @has_rank_after_end(old self, task)

  if @phase(task) == :open { @roll_back(task) }
  @records[Int(task)].end_transaction()
}

pub fn Store.begin_view(edit self, task: Task) {
  require @phase(task) == :plain

  @records[Int(task)].phase = :viewing
  @records[Int(task)].begun += 1
}

pub fn Store.end_view(edit self, task: Task) {
  require @phase(task) == :viewing

  @records[Int(task)].phase = :plain
}

// Clears the way for a call, and returns whether it may go on. The task has to outrank every
// transaction in its way, and then they all lose. Otherwise it loses, and they are left alone.
pub inline fn Store.acquire(edit self, task: Task, wants: [Want]) -> Bool {
  require @phase(task) is :plain | :open

  // The call goes on exactly when no task in its way has a higher rank, and never by a draw.
  claim result == (old self).has_no_stronger_rival(task, wants)
  claim every other in Task(0)..Task(@records.size) {
    if result and (old self).is_rival(other, task, wants) {
      (old self).rank(task).outranks((old self).rank(other))
    }
  }

  claim @has_settled(old self, task, wants, won: result)

  // A transaction gets what it asked for.
  claim if result and @phase(task) == :open {
    every want in wants { @holds(task, want) }
  }

  claim @is_plain_step(old self, task, is_refused: not result)

  is_contested = wants.any(want => @is_contested(task, want))
  if is_contested and not @settle(task, wants) { return false }
  if @phase(task) == :open {
    for want in wants { @hold(task, want) }
  }

  true
}

// Settles a conflict just as `acquire` does, but for a task in any phase, which gets no hold. It's
// for a task's last act, so that it has the rank that's in force as it exits.
pub fn Store.contest(edit self, task: Task, want: Want) {
  require @has_task(task)

  spec wins = (old self).has_no_stronger_rival(task, [want])

  claim @has_settled(old self, task, [want], won: wins)

  if @is_contested(task, want) { _ = @settle(task, [want]) }
}

// Returns the value for a task that has acquired it for writing to change.
pub fn Store.change(edit self, task: Task, object: Int) -> edit T {
  if @phase(task) == :open { @cells[object].shadow(task) } else { @cells[object].in_place() }
}

// Whether `change` would have to copy the value.
pub fn Store.needs_shadow(self, task: Task, object: Int) -> Bool {
  @phase(task) == :open and not @cells[object].has_shadow()
}

// Does the same as assigning to `change`, but never copies the old value.
pub fn Store.set(edit self, task: Task, object: Int, take value: T) {
  claim identical(@cells[object].seen_by(task), old value)
  claim if @phase(task) == :open { @has_same_values(old self) }

  if @phase(task) == :open {
    @cells[object].set_shadow(task, value)
  } else {
    @replace_committed(object, value)
  }
}

// Sets the committed value of an object that nobody holds, and returns the old one.
pub fn Store.replace_committed(edit self, object: Int, take value: T) -> ignorable T {
  replace(edit @cells[object].in_place(), value)
}

inline fn Store.is_contested(self, task: Task, want: Want) -> Bool {
  if want.mode == :read and @phase(task) == :plain { return false }
  @cells[want.object].is_contested(task, want.mode)
}

inline fn Store.hold(edit self, task: Task, want: Want) {
  require @phase(task) == :open

  if @cells[want.object].mode_of(task) is none { @records[Int(task)].held.push(want.object) }

  // allow(slow-guard): a search of the holders for any other task stops by the second one.
  @cells[want.object].grant(task, want.mode)
}

// Returns the transactions in the way of a call. One that's in its way twice is listed twice.
fn Store.rivals(self, task: Task, wants: [Want]) -> List<Task> {
  require @has_task(task)

  claim every other: Task { result.has(other) == @is_rival(other, task, wants) }

  var rivals = List<Task>()
  for want in wants {
    if @is_contested(task, want) { rivals.append(@cells[want.object].rivals(task, want.mode)) }
  }

  rivals
}

// Settles a call's conflicts, and returns whether the task won them.
fn Store.settle(edit self, task: Task, wants: [Want]) -> Bool {
  require @has_task(task)
  proved require any other: Task { @is_rival(other, task, wants) }

  claim result == (old self).has_no_stronger_rival(task, wants)
  claim @has_settled(old self, task, wants, won: result)

  rivals = @rivals(task, wants)
  rank = @rank(task)
  var best = rank
  for at, rival in rivals {
    // `best` stays the task's own rank until a stronger rival is found.
    invariant best == rank or best.outranks(rank)
    invariant (best == rank) == rivals[..at].all(other => not @rank(other).outranks(rank))
    invariant best == rank or rivals[..at].any(other => @rank(other) == best)
    invariant rivals[..at].all(other => @records[Int(other)].standing().level <= best.level)

    if @rank(rival).outranks(best) { best = @rank(rival) }
  }

  if best != rank {
    @lose(task, best)
    return false
  }

  spec before = self
  for at, rival in rivals {
    invariant every other in Task(0)..Task(@records.size) {
      @phase(other) == if rivals[..at].has(other) { :lost } else { before.phase(other) }
    }

    invariant every id, record in before.records {
      if rivals[..at].has(Task(id)) {
        @has_lost(before, Task(id), record.standing().level < rank.level)
      } else {
        @has_same_rank(before, Task(id))
      }
    }

    if @phase(rival) == :open { @lose(rival, rank) }
  }

  if @phase(task) == :plain { @reset_rank(task) }
  true
}

fn Store.lose(edit self, task: Task, winner: Rank) {
  claim every object, cell in old @cells { @cells[object].has_lost_only(cell, task) }
  claim @has_same_values(old self) and @records.size == old @records.size
  claim every id, record in old @records {
    @records[id].phase
      == if Task(id) == task and record.phase == :open { :lost } else { record.phase }
  }

  claim @has_lost(old self, task, (old @records[Int(task)]).standing().level < winner.level)
  claim @keeps_others(old self, task)

  if @phase(task) == :open { @roll_back(task) }
  level = @rank(task).after_losing_to(winner).level
  edit record = @records[Int(task)]
  record.standing().level = level
  record.standing().take_ticket(edit @next_ticket)
  if record.phase == :open {
    record.phase = :lost
    record.standing().loss = :transaction
  } else if record.standing().loss == :nothing {
    record.standing().loss = :call
  }
}

fn Store.roll_back(edit self, task: Task) {
  claim @has_same_values(old self)
  claim every object, cell in old @cells { @cells[object].has_lost_only(cell, task) }

  spec before = @cells
  for at, object in @records[Int(task)].held {
    invariant every other, cell in before {
      if @records[Int(task)].held[..at].has(other) {
        identical(@cells[other].committed, cell.committed)
          and @cells[other].has_lost_only(cell, task)
      } else {
        identical(@cells[other], cell)
      }
    }

    @cells[object].release(task)
  }

  @forget_holds(task)
}

fn Store.forget_holds(edit self, task: Task) {
  proved require every cell in @cells { cell.mode_of(task) is none }

  @released.append(@records[Int(task)].held.take())
}

// Takes a task that has had its turn outside a transaction back to its priority.
pub fn Store.reset_rank(edit self, task: Task) {
  proved require @is_in(task, :plain)

  claim @is_fresh(task, old @records[Int(task)].priority) and @keeps_others(old self, task)

  @records[Int(task)].reset_rank()
}

// Returns the rank that's in force.
fn TaskRecord.standing(self) -> edit Standing {
  if @is_side_work { @side } else { @main }
}

fn TaskRecord.end_transaction(edit self) {
  if @phase != :lost { @reset_rank() }
  @phase = :plain
  @is_side_work = false
}

fn TaskRecord.reset_rank(edit self) {
  fresh = Standing { level: @priority }
  edit standing = @standing()
  standing = fresh
}

fn Standing.take_ticket(edit self, edit next_ticket: Int) {
  if @ticket is not none { return }
  @ticket = next_ticket
  next_ticket += 1
}

// No rank is below its task's priority, and only a loss lifts one above it, or gives it seniority
// while no open transaction is using it. One with no ticket is behind all that have one.
spec fn Standing.is_sound(self, priority: Int, next_ticket: Int, is_in_use: Bool) -> Bool {
  @level >= priority
    and (@loss != :nothing or @level == priority)
    and (@ticket is not none) == (is_in_use or @loss != :nothing)
    and (@ticket is not some(ticket) or ticket < next_ticket)
}

spec fn Standing.is_fresh(self, priority: Int) -> Bool {
  @level == priority and @ticket is none and @loss == :nothing
}

spec fn TaskRecord.has_ticket_of(self, other: Standing) -> Bool {
  other.ticket is not none and (other.ticket == @main.ticket or other.ticket == @side.ticket)
}

spec fn TaskRecord.counts_begin(self, before: TaskRecord) -> Bool {
  @begun == before.begun + if before.phase == :plain and @phase != :plain { 1 } else { 0 }
}

// Whether the rank that wasn't in force is as it was.
spec fn TaskRecord.keeps_idle_rank(self, before: TaskRecord) -> Bool {
  if before.is_side_work { @main == before.main } else { @side == before.side }
}

// Whether the other task holds something that the call wants, in a way that they can't share.
pub spec fn Store.is_rival(self, other: Task, task: Task, wants: [Want]) -> Bool {
  any want in wants {
    0 <= want.object < @cells.size
      and @has_task(task)
      and (want.mode != :read or @records[Int(task)].phase != :plain)
      and @cells[want.object].is_rival(other, task, want.mode)
  }
}

pub spec fn Store.has_same_values(self, before: Store<T>) -> Bool {
  @cells.size == before.cells.size
    and every object, cell in before.cells { identical(@cells[object].committed, cell.committed) }
}

pub spec fn Store.has_no_stronger_rival(self, task: Task, wants: [Want]) -> Bool {
  @has_task(task) and every other in Task(0)..Task(@records.size) {
    if @is_rival(other, task, wants) { not @rank(other).outranks(@rank(task)) }
  }
}

// Whether a request has had the outcome that it should, given who won. No committed value has
// changed, just the losers' transactions have been undone, and each rank has moved by the rules.
pub spec fn Store.has_settled(
  self,
  before: Store<T>,
  task: Task,
  wants: [Want],
  won: Bool,
) -> Bool {
  was = before.records.get(Int(task)) else return false
  @has_same_values(before)
    and @keeps_holds(before, task)
    and @only_rivals_lost(before, task, wants, won)
    and @is_in(task, if not won and was.phase == :open { :lost } else { was.phase })
    and if won {
      @has_ranks_after_win(before, task, wants)
    } else {
      @has_ranks_after_loss(before, task, wants)
    }
}

// Whether every rival has lost, if the task won, and every other task is in the phase that it was.
pub spec fn Store.only_rivals_lost(
  self,
  before: Store<T>,
  task: Task,
  wants: [Want],
  won: Bool,
) -> Bool {
  @records.size == before.records.size and every id, record in before.records {
    Task(id) == task
      or @records[id].phase
        == if won and before.is_rival(Task(id), task, wants) { :lost } else { record.phase }
  }
}

pub spec fn Store.holds(self, task: Task, want: Want) -> Bool {
  @cells.get(want.object) is some(cell)
    and (cell.mode_of(task) == want.mode or cell.mode_of(task) == :write)
}

// Whether each other transaction that's still open holds what it did, and sees the same there.
pub spec fn Store.keeps_holds(self, before: Store<T>, task: Task) -> Bool {
  @cells.size == before.cells.size and every object, cell in before.cells {
    every other in Task(0)..Task(@records.size) {
      if other != task and @records[Int(other)].phase == :open {
        @cells[object].mode_of(other) == cell.mode_of(other)
          and (cell.mode_of(other) is none
            or identical(@cells[object].seen_by(other), cell.seen_by(other)))
      }
    }
  }
}

// Whether the task's main rank is just its priority, with no level or seniority gained.
pub spec fn Store.is_fresh(self, task: Task, priority: Int) -> Bool {
  @records.get(Int(task)) is some(record)
    and record.priority == priority
    and record.main.is_fresh(priority)
}

// Whether that's true of its second rank too.
pub spec fn Store.is_new(self, task: Task, priority: Int) -> Bool {
  @is_fresh(task, priority) and @records[Int(task)].side.is_fresh(priority)
}

pub spec fn Store.has_gone_back(self, before: Store<T>, task: Task) -> Bool {
  before.records.get(Int(task)) is some(was) and @is_fresh(task, was.priority)
}

// Whether the task's transaction is marked as asked, the rank that it uses has kept all that it had
// gained, and the other is as it was.
pub spec fn Store.has_begun(self, before: Store<T>, task: Task, side_work: Bool) -> Bool {
  now = @records.get(Int(task)) else return false
  was = before.records.get(Int(task)) else return false
  used = if side_work { was.side } else { was.main }
  now.is_side_work == side_work
    and was.keeps_idle_rank(now)
    and now.standing().level == used.level
    and now.standing().ticket == (used.ticket else before.next_ticket)
    and now.standing().loss == used.loss
}

// Whether the rank that the transaction used has been kept if it had lost, and otherwise has gone
// back to the task's priority. The other rank is as it was, and the main one is in force.
pub spec fn Store.has_rank_after_end(self, before: Store<T>, task: Task) -> Bool {
  now = @records.get(Int(task)) else return false
  was = before.records.get(Int(task)) else return false
  used = if was.is_side_work { now.side } else { now.main }
  now.priority == was.priority
    and not now.is_side_work
    and now.keeps_idle_rank(was)
    and if was.phase == :lost { used == was.standing() } else { used.is_fresh(was.priority) }
}

// Whether a step outside a transaction has noted a lost call if it was refused, and otherwise has
// left the task's rank alone or used it up.
pub spec fn Store.is_plain_step(self, before: Store<T>, task: Task, is_refused: Bool) -> Bool {
  if not before.is_in(task, :plain) { return true }
  @is_in(task, :plain)
    and if is_refused {
      @has_loss(task, :call) or before.has_loss(task, :transaction)
    } else {
      @has_same_rank(before, task) or @has_gone_back(before, task)
    }
}

// Whether every other task has the rank, the phase and the list of holds that it had.
pub spec fn Store.keeps_others(self, before: Store<T>, task: Task) -> Bool {
  @records.size == before.records.size
    and every id, record in before.records { Task(id) == task or identical(@records[id], record) }
}

pub spec fn Store.has_same_rank(self, before: Store<T>, task: Task) -> Bool {
  @records.get(Int(task)) is some(now)
    and before.records.get(Int(task)) is some(was)
    and now.priority == was.priority
    and now.is_side_work == was.is_side_work
    and now.main == was.main
    and now.side == was.side
}

// Whether the task has kept its seniority, or begun to gain it, and risen a level if it climbs.
pub spec fn Store.has_lost(self, before: Store<T>, task: Task, climbs: Bool) -> Bool {
  @records.get(Int(task)) is some(now)
    and before.records.get(Int(task)) is some(was)
    and now.priority == was.priority
    and now.standing().level == was.standing().level + (if climbs { 1 } else { 0 })
    and now.standing().ticket == (was.standing().ticket else before.next_ticket)
    and now.standing().loss
      == if was.phase == :open or was.standing().loss == :transaction {
        :transaction
      } else {
        :call
      }
}

// Whether each rival has lost once, however many objects it lost over, and no bystander's rank has
// changed. Nor has the winner's, unless it won with a plain call, which uses up what it had gained.
pub spec fn Store.has_ranks_after_win(self, before: Store<T>, task: Task, wants: [Want]) -> Bool {
  before.records.get(Int(task)) is some(winner) and every id, record in before.records {
    other = Task(id)
    if before.is_rival(other, task, wants) {
      @has_lost(before, other, record.standing().level < winner.standing().level)
    } else if other == task
        and record.phase == :plain
        and any rival: Task { before.is_rival(rival, task, wants) } {
      @is_fresh(task, record.priority)
    } else {
      @has_same_rank(before, other)
    }
  }
}

// Whether the task alone has lost, and has climbed exactly if some rival's level was higher.
pub spec fn Store.has_ranks_after_loss(self, before: Store<T>, task: Task, wants: [Want]) -> Bool {
  loser = before.records.get(Int(task)) else return false
  climbs = any id, record in before.records {
    before.is_rival(Task(id), task, wants) and record.standing().level > loser.standing().level
  }

  @has_lost(before, task, climbs) and @keeps_others(before, task)
}
