// Transactions over a table of objects, whatever those objects mean.
//
// A transaction holds each object that it touches until it ends, and a conflict is settled as soon
// as it arises, so a commit has nothing to check. A task outside a transaction is `plain`. Its
// reads see committed values and disturb nobody, and its changes have to win their conflicts too.
import ./cell { Cell, Mode }
import ./rank { Rank }

// A task stays `lost` until it aborts. If it went straight back to `plain`, the rest of what it
// meant as a transaction would take effect piece by piece.
pub type Phase = plain | open | lost

// One object that a call needs, and how.
pub data Want { object: Int, mode: Mode }

// What a task has lost since it last went back to its priority. `call` means nothing but calls
// outside a transaction.
pub type Loss = nothing | call | transaction

// A task has a ticket from when it begins a transaction or loses a conflict, until it goes back to
// its priority. `is_side_work` is about the transaction that it began last.
type Party {
  priority: Int,
  level: Int,
  ticket: Int? = none,
  loss: Loss = :nothing,
  phase: Phase = :plain,
  is_side_work: Bool = false,
  held: List<Int> = [],
}

pub type Store<T: Owned + Copy> {
  cells: List<Cell<T>>,
  parties: List<Party>,
  next_ticket: Int,
  released: List<Int>,
}
  // Only an open transaction holds anything, and it knows all that it holds.
  claim every object, cell in @cells {
    every task: Int {
      if cell.mode_of(task) is not none {
        0 <= task < @parties.size
          and @parties[task].phase == :open
          and @parties[task].held.has(object)
      }
    }
  }

  // No two tasks have the same ticket, and a task with none is behind all who have one.
  claim every party in @parties {
    if party.ticket is some(ticket) { ticket < @next_ticket }
  }
  claim every a, first in @parties {
    every b, second in @parties {
      a == b or first.ticket is none or first.ticket != second.ticket
    }
  }

  // Every transaction has a ticket, and no task ranks below its priority.
  claim every party in @parties {
    party.level >= party.priority
      and (party.ticket is not none or (party.phase == :plain and party.level == party.priority))
  }

  // Only a loss lifts a task above its priority, or gives it seniority outside a transaction.
  claim every party in @parties {
    if party.loss == :nothing {
      party.level == party.priority and (party.phase == :open or party.ticket is none)
    } else {
      party.ticket is not none
    }
  }
  claim every party in @parties { party.phase != :lost or party.loss == :transaction }

  // A transaction stays marked as it began. `change` only lends an object's value.
  claim every method except [begin, change] {
    every at, party in old @parties { @parties.get(at)?.is_side_work == party.is_side_work }
  }

// Any conflict has an open transaction on one side, so exactly one side outranks the other.
pub proof fn no_conflict_is_a_draw(store: Store<Int>, other: Int, task: Int, wants: [Want]) {
  claim if store.is_rival(other, task, wants) {
    store.rank(other).outranks(store.rank(task)) != store.rank(task).outranks(store.rank(other))
  }
}

pub fn Store.new() -> Store<T> {
  Store { cells: [], parties: [], next_ticket: 0, released: [] }
}

pub fn Store.add_task(edit self, priority: Int) -> Int {
  claim result == old @parties.size and @is_fresh(result, priority)

  @parties.push(Party { priority, level: priority })
  @parties.size - 1
}

pub fn Store.add_object(edit self, take value: T) -> Int {
  @cells.push(Cell.new(value))
  @cells.size - 1
}

pub spec fn Store.task_count(self) -> Int { @parties.size }

pub spec fn Store.is_in(self, task: Int, phase: Phase) -> Bool {
  @parties.get(task)?.phase == phase
}

pub spec fn Store.has_loss(self, task: Int, loss: Loss) -> Bool { @parties.get(task)?.loss == loss }

pub fn Store.phase(self, task: Int) -> Phase { @parties[task].phase }

pub fn Store.loss(self, task: Int) -> Loss { @parties[task].loss }

// A task with no ticket is behind everyone who has one.
pub fn Store.rank(self, task: Int) -> Rank {
  claim result.level == @parties[task].level
  claim if @parties[task].ticket is some(ticket) {
    result.ticket == ticket
  } else {
    every party in @parties {
      if party.ticket is some(earlier) { earlier < result.ticket }
    }
  }

  party = @parties[task]
  Rank { level: party.level, ticket: party.ticket else @next_ticket }
}

// Returns the objects that the task's transaction has touched, once each.
pub fn Store.held_by(self, task: Int) -> [Int] { @parties[task].held }

pub spec fn Store.all_cells(self) -> [Cell<T>] { @cells }

pub fn Store.cell(self, object: Int) -> read Cell<T> { @cells[object] }

// Returns an object that a transaction has let go of, so that its owner can see if it's garbage.
// The oldest `keep` of them are left for later.
pub fn Store.pop_released(edit self, keep: Size) -> Int? {
  if @released.size > keep { @released.pop() } else { none }
}

pub fn Store.released_count(self) -> Size { @released.size }

pub fn Store.begin(edit self, task: Int, side_work: Bool = false) {
  require @phase(task) == :plain

  claim @phase(task) == :open and identical(@cells, old @cells)
  claim @rank(task) == (old self).rank(task) and @keeps_others(old self, task)
  claim @has_begun(old self, task, side_work)

  @parties[task].take_ticket(edit @next_ticket)
  @parties[task].phase = :open
  @parties[task].is_side_work = side_work
}

pub fn Store.commit(edit self, task: Int) {
  require @phase(task) == :open

  // Every object now has the value that the task saw, and no other transaction is disturbed.
  claim @cells.size == old @cells.size
  claim every object, cell in old @cells {
    identical(@cells[object].committed, cell.seen_by(task))
      and @cells[object].has_lost_only(cell, task)
  }

  claim @has_rank_after_end(old self, task) and @keeps_others(old self, task)

  spec before = @cells
  for at, object in @parties[task].held {
    invariant every other, cell in before {
      if @parties[task].held[..at].has(other) {
        identical(@cells[other].committed, cell.seen_by(task))
          and @cells[other].has_lost_only(cell, task)
      } else {
        identical(@cells[other], cell)
      }
    }

    @cells[object].publish(task)
  }

  @forget_holds(task)
  @parties[task].end_transaction()
}

// A loser keeps the rank that it has gained, for its next try.
pub fn Store.abort(edit self, task: Int) {
  require @phase(task) != :plain

  claim @has_same_values(old self) and @phase(task) == :plain
  claim every object, cell in old @cells { @cells[object].has_lost_only(cell, task) }
  claim @keeps_others(old self, task)
  claim @has_rank_after_end(old self, task)

  if @phase(task) == :open { @roll_back(task) }
  @parties[task].end_transaction()
}

// Clears the way for a call, and returns whether it may go on. The task has to outrank every
// transaction in its way, and then they all lose. Otherwise it loses, and they are left alone.
pub inline fn Store.acquire(edit self, task: Int, wants: [Want]) -> Bool {
  require @phase(task) != :lost

  claim @has_same_values(old self)

  // The call goes on exactly when no task in its way has a higher rank, and never by a draw.
  claim result == (old self).has_no_stronger_rival(task, wants)
  claim every other in 0..@parties.size {
    if result and (old self).is_rival(other, task, wants) {
      (old self).rank(task).outranks((old self).rank(other))
    }
  }

  claim @only_rivals_lost(old self, task, wants, result)
  claim @phase(task)
    == if not result and (old self).phase(task) == :open { :lost } else { (old self).phase(task) }

  claim if result {
    @has_ranks_after_win(old self, task, wants)
  } else {
    @has_ranks_after_loss(old self, task, wants)
  }

  // A transaction gets what it asked for, and one that's still open has given up nothing.
  claim if result and @phase(task) == :open {
    every want in wants { @holds(task, want) }
  }

  claim @keeps_holds(old self, task)
  claim @is_plain_step(old self, task, is_refused: not result)

  is_contested = wants.any(want => @is_contested(task, want))
  if is_contested and not @settle(task, wants) { return false }
  if @phase(task) == :open {
    for at, want in wants {
      invariant every done in wants[..at] { @holds(task, done) }

      @hold(task, want)
    }
  }

  true
}

// Returns the value for a task that has acquired it for writing to change.
pub fn Store.change(edit self, task: Int, object: Int) -> edit T {
  if @phase(task) == :open { @cells[object].shadow(task) } else { @cells[object].in_place() }
}

// Whether `change` would have to copy the value.
pub fn Store.needs_shadow(self, task: Int, object: Int) -> Bool {
  @phase(task) == :open and not @cells[object].has_shadow()
}

// Does the same as assigning to `change`, but never copies the old value.
pub fn Store.set(edit self, task: Int, object: Int, take value: T) {
  claim identical(@cells[object].seen_by(task), old value)
  claim if @phase(task) == :open { @has_same_values(old self) }

  if @phase(task) == :open { @cells[object].set_shadow(task, value) } else { @reset(object, value) }
}

// Sets the committed value of an object that nobody holds.
pub fn Store.reset(edit self, object: Int, take value: T) {
  edit committed = @cells[object].in_place()
  committed = value
}

inline fn Store.is_contested(self, task: Int, want: Want) -> Bool {
  if want.mode == :read and @phase(task) == :plain { return false }
  @cells[want.object].is_contested(task, want.mode)
}

inline fn Store.hold(edit self, task: Int, want: Want) {
  require @phase(task) == :open

  if @cells[want.object].mode_of(task) is none { @parties[task].held.push(want.object) }

  // allow(slow-guard): a search of the holders for any other task stops by the second one.
  @cells[want.object].grant(task, want.mode)
}

// Returns the transactions in the way of a call. One that's in its way twice is listed twice.
fn Store.rivals(self, task: Int, wants: [Want]) -> List<Int> {
  require 0 <= task < @parties.size

  claim every other: Int { result.has(other) == @is_rival(other, task, wants) }

  var rivals = List<Int>()
  for want in wants {
    if @is_contested(task, want) { rivals.append(@cells[want.object].rivals(task, want.mode)) }
  }

  rivals
}

// Settles a call's conflicts, and returns whether the task won them.
fn Store.settle(edit self, task: Int, wants: [Want]) -> Bool {
  require 0 <= task < @parties.size
  proved require any other: Int { @is_rival(other, task, wants) }

  claim @has_same_values(old self) and @parties.size == old @parties.size
  claim result == (old self).has_no_stronger_rival(task, wants)
  claim @only_rivals_lost(old self, task, wants, result)
  claim @phase(task)
    == if not result and (old self).phase(task) == :open { :lost } else { (old self).phase(task) }

  claim @keeps_holds(old self, task)
  claim if result {
    @has_ranks_after_win(old self, task, wants)
  } else {
    @has_ranks_after_loss(old self, task, wants)
  }

  rivals = @rivals(task, wants)
  rank = @rank(task)
  var best = rank
  for at, rival in rivals {
    // `best` stays the task's own rank until a stronger rival is found.
    invariant best == rank or best.outranks(rank)
    invariant (best == rank) == rivals[..at].all(other => not @rank(other).outranks(rank))
    invariant best == rank or rivals[..at].any(other => @rank(other) == best)
    invariant rivals[..at].all(other => @parties[other].level <= best.level)

    if @rank(rival).outranks(best) { best = @rank(rival) }
  }

  if best != rank {
    @lose(task, best)
    return false
  }

  spec before = self
  for at, rival in rivals {
    invariant every other in 0..@parties.size {
      @phase(other) == if rivals[..at].has(other) { :lost } else { before.phase(other) }
    }

    invariant every other, party in before.parties {
      if rivals[..at].has(other) {
        @has_lost(before, other, party.level < rank.level)
      } else {
        @has_same_rank(before, other)
      }
    }

    if @phase(rival) == :open { @lose(rival, rank) }
  }

  if @phase(task) == :plain { @reset_rank(task) }
  true
}

fn Store.lose(edit self, task: Int, winner: Rank) {
  claim every object, cell in old @cells { @cells[object].has_lost_only(cell, task) }
  claim @has_same_values(old self) and @parties.size == old @parties.size
  claim every other, party in old @parties {
    @phase(other) == if other == task and party.phase == :open { :lost } else { party.phase }
  }

  claim @has_lost(old self, task, old @parties[task].level < winner.level)
  claim @keeps_others(old self, task)

  if @phase(task) == :open { @roll_back(task) }
  level = @rank(task).after_losing_to(winner).level
  edit party = @parties[task]
  party.level = level
  party.take_ticket(edit @next_ticket)
  if party.phase == :open {
    party.phase = :lost
    party.loss = :transaction
  } else if party.loss == :nothing {
    party.loss = :call
  }
}

fn Store.roll_back(edit self, task: Int) {
  claim @has_same_values(old self)
  claim every object, cell in old @cells { @cells[object].has_lost_only(cell, task) }

  spec before = @cells
  for at, object in @parties[task].held {
    invariant every other, cell in before {
      if @parties[task].held[..at].has(other) {
        identical(@cells[other].committed, cell.committed)
          and @cells[other].has_lost_only(cell, task)
      } else {
        identical(@cells[other], cell)
      }
    }

    @cells[object].release(task)
  }

  @forget_holds(task)
}

fn Store.forget_holds(edit self, task: Int) {
  proved require every cell in @cells { cell.mode_of(task) is none }

  @released.append(@parties[task].held.take())
}

// Takes a task that has had its turn outside a transaction back to its priority.
pub fn Store.reset_rank(edit self, task: Int) {
  proved require @is_in(task, :plain)

  claim @is_fresh(task, old @parties[task].priority) and @keeps_others(old self, task)

  @parties[task].reset_rank()
}

fn Party.take_ticket(edit self, edit next_ticket: Int) {
  if @ticket is not none { return }
  @ticket = next_ticket
  next_ticket += 1
}

fn Party.end_transaction(edit self) {
  is_owed_a_turn = @phase == :lost or (@is_side_work and @loss != :nothing)
  if not is_owed_a_turn { @reset_rank() }
  @phase = :plain
}

fn Party.reset_rank(edit self) {
  @level = @priority
  @ticket = none
  @loss = :nothing
}

// Whether the other task holds something that the call wants, in a way that they can't share.
pub spec fn Store.is_rival(self, other: Int, task: Int, wants: [Want]) -> Bool {
  any want in wants {
    0 <= want.object < @cells.size
      and 0 <= task < @parties.size
      and (want.mode != :read or @parties[task].phase != :plain)
      and @cells[want.object].is_rival(other, task, want.mode)
  }
}

pub spec fn Store.has_same_values(self, before: Store<T>) -> Bool {
  @cells.size == before.cells.size
    and every object, cell in before.cells { identical(@cells[object].committed, cell.committed) }
}

pub spec fn Store.has_no_stronger_rival(self, task: Int, wants: [Want]) -> Bool {
  0 <= task < @parties.size and every other in 0..@parties.size {
    if @is_rival(other, task, wants) { not @rank(other).outranks(@rank(task)) }
  }
}

// Whether every rival has lost, if the task won, and every other task is in the phase that it was.
pub spec fn Store.only_rivals_lost(
  self,
  before: Store<T>,
  task: Int,
  wants: [Want],
  won: Bool,
) -> Bool {
  @parties.size == before.parties.size and every other, party in before.parties {
    other == task
      or @parties[other].phase
        == if won and before.is_rival(other, task, wants) { :lost } else { party.phase }
  }
}

pub spec fn Store.holds(self, task: Int, want: Want) -> Bool {
  @cells.get(want.object) is some(cell)
    and (cell.mode_of(task) == want.mode or cell.mode_of(task) == :write)
}

// Whether each other transaction that's still open holds what it did, and sees the same there.
pub spec fn Store.keeps_holds(self, before: Store<T>, task: Int) -> Bool {
  @cells.size == before.cells.size and every object, cell in before.cells {
    every other in 0..@parties.size {
      if other != task and @parties[other].phase == :open {
        @cells[object].mode_of(other) == cell.mode_of(other)
          and (cell.mode_of(other) is none
            or identical(@cells[object].seen_by(other), cell.seen_by(other)))
      }
    }
  }
}

// Whether the task has just its priority, with no level or seniority gained.
pub spec fn Store.is_fresh(self, task: Int, priority: Int) -> Bool {
  @parties.get(task) is some(party)
    and party.priority == priority
    and party.level == priority
    and party.ticket is none
    and party.loss == :nothing
}

pub spec fn Store.has_gone_back(self, before: Store<T>, task: Int) -> Bool {
  before.parties.get(task) is some(was) and @is_fresh(task, was.priority)
}

// Whether the task's transaction is marked as asked, and it has kept all that it had gained.
pub spec fn Store.has_begun(self, before: Store<T>, task: Int, side_work: Bool) -> Bool {
  @parties.get(task) is some(now)
    and before.parties.get(task) is some(was)
    and now.is_side_work == side_work
    and now.level == was.level
    and now.ticket == (was.ticket else before.next_ticket)
    and now.loss == was.loss
}

// Whether the task has kept its rank if its transaction had lost, or was side work after an earlier
// loss, and otherwise has gone back to its priority.
pub spec fn Store.has_rank_after_end(self, before: Store<T>, task: Int) -> Bool {
  was = before.parties.get(task) else return false
  if was.phase == :lost or (was.is_side_work and was.loss != :nothing) {
    @has_same_rank(before, task)
  } else {
    @has_gone_back(before, task)
  }
}

// Whether a step outside a transaction has noted a lost call if it was refused, and otherwise has
// left the task's rank alone or used it up.
pub spec fn Store.is_plain_step(self, before: Store<T>, task: Int, is_refused: Bool) -> Bool {
  if not before.is_in(task, :plain) { return true }
  @is_in(task, :plain)
    and if is_refused {
      @has_loss(task, :call) or before.has_loss(task, :transaction)
    } else {
      @has_same_rank(before, task) or @has_gone_back(before, task)
    }
}

// Whether every other task has the rank, the phase and the list of holds that it had.
pub spec fn Store.keeps_others(self, before: Store<T>, task: Int) -> Bool {
  @parties.size == before.parties.size
    and every other, party in before.parties { other == task or identical(@parties[other], party) }
}

pub spec fn Store.has_same_rank(self, before: Store<T>, task: Int) -> Bool {
  @parties.get(task) is some(now)
    and before.parties.get(task) is some(was)
    and now.priority == was.priority
    and now.level == was.level
    and now.ticket == was.ticket
    and now.loss == was.loss
}

// Whether the task has kept its seniority, or begun to gain it, and risen a level if it climbs.
pub spec fn Store.has_lost(self, before: Store<T>, task: Int, climbs: Bool) -> Bool {
  @parties.get(task) is some(now)
    and before.parties.get(task) is some(was)
    and now.priority == was.priority
    and now.level == was.level + (if climbs { 1 } else { 0 })
    and now.ticket == (was.ticket else before.next_ticket)
    and now.loss
      == if was.phase == :open or was.loss == :transaction { :transaction } else { :call }
}

// Whether each rival has lost once, however many objects it lost over, and no bystander's rank has
// changed. Nor has the winner's, unless it won with a plain call, which uses up what it had gained.
pub spec fn Store.has_ranks_after_win(self, before: Store<T>, task: Int, wants: [Want]) -> Bool {
  before.parties.get(task) is some(winner) and every other, party in before.parties {
    if before.is_rival(other, task, wants) {
      @has_lost(before, other, party.level < winner.level)
    } else if other == task
        and party.phase == :plain
        and any rival: Int { before.is_rival(rival, task, wants) } {
      @is_fresh(task, party.priority)
    } else {
      @has_same_rank(before, other)
    }
  }
}

// Whether the task alone has lost, and has climbed exactly if some rival's level was higher.
pub spec fn Store.has_ranks_after_loss(self, before: Store<T>, task: Int, wants: [Want]) -> Bool {
  loser = before.parties.get(task) else return false
  climbs = any other, party in before.parties {
    before.is_rival(other, task, wants) and party.level > loser.level
  }

  @has_lost(before, task, climbs) and @keeps_others(before, task)
}
