// Transactions over a table of objects, whatever those objects mean.
//
// A transaction holds each object that it touches until it ends, and a conflict is settled as soon
// as it arises, so a commit has nothing to check. A task outside a transaction is `plain`. Its
// reads see committed values and disturb nobody, and its changes have to win their conflicts too.
import ./cell { Cell, Mode }
import ./rank { Rank }

// A task stays `lost` until it aborts. If it went straight back to `plain`, the rest of what it
// meant as a transaction would take effect piece by piece.
pub type Phase = plain | open | lost

// One object that a call needs, and how.
pub data Want { object: Int, mode: Mode }

// A task has a ticket from when it begins a transaction or loses a conflict, until it gets its way.
type Party {
  priority: Int,
  level: Int,
  ticket: Int? = none,
  phase: Phase = :plain,
  held: List<Int> = [],
}

pub type Store<T: Owned + Copy> {
  cells: List<Cell<T>>,
  parties: List<Party>,
  next_ticket: Int,
  released: List<Int>,
}

pub fn Store.new() -> Store<T> {
  Store { cells: [], parties: [], next_ticket: 0, released: [] }
}

pub fn Store.add_task(edit self, priority: Int) -> Int {
  @parties.push(Party { priority, level: priority })
  @parties.size - 1
}

pub fn Store.add_object(edit self, take value: T) -> Int {
  @cells.push(Cell.new(value))
  @cells.size - 1
}

pub fn Store.phase(self, task: Int) -> Phase { @parties[task].phase }

// A task with no ticket is behind everyone who has one.
pub fn Store.rank(self, task: Int) -> Rank {
  party = @parties[task]
  Rank { level: party.level, ticket: party.ticket else @next_ticket }
}

// Returns the objects that the task's transaction has touched, once each.
pub fn Store.held_by(self, task: Int) -> [Int] { @parties[task].held }

pub fn Store.cell(self, object: Int) -> read Cell<T> { @cells[object] }

// Returns an object that a transaction has let go of, so that its owner can see if it's garbage.
pub fn Store.pop_released(edit self) -> Int? { @released.pop() }

pub fn Store.begin(edit self, task: Int) {
  require @phase(task) == :plain

  @give_ticket(task)
  @parties[task].phase = :open
}

pub fn Store.commit(edit self, task: Int) {
  require @phase(task) == :open

  for object in @parties[task].held { @cells[object].publish(task) }
  @forget_holds(task)
  @parties[task].phase = :plain
  @reset_rank(task)
}

// A loser keeps the rank that it has gained, for its next try.
pub fn Store.abort(edit self, task: Int) {
  require @phase(task) != :plain

  if @phase(task) == :open {
    @roll_back(task)
    @reset_rank(task)
  }

  @parties[task].phase = :plain
}

// Clears the way for a call, and returns whether it may go on. The task has to outrank every
// transaction in its way, and then they all lose. Otherwise it loses, and they are left alone.
pub inline fn Store.acquire(edit self, task: Int, wants: [Want]) -> Bool {
  require @phase(task) != :lost

  is_contested = wants.any(want => @is_contested(task, want))
  if is_contested and not @settle(task, wants) { return false }
  if @phase(task) == :open {
    for want in wants { @hold(task, want) }
  }

  true
}

// Returns the value for a task that has acquired it for writing to change.
pub fn Store.change(edit self, task: Int, object: Int) -> edit T {
  if @phase(task) == :open { @cells[object].shadow(task) } else { @cells[object].in_place() }
}

// Does the same as assigning to `change`, but never copies the old value.
pub fn Store.set(edit self, task: Int, object: Int, take value: T) {
  if @phase(task) == :open { @cells[object].set_shadow(task, value) } else { @reset(object, value) }
}

// Sets the committed value of an object that nobody holds.
pub fn Store.reset(edit self, object: Int, take value: T) {
  edit committed = @cells[object].in_place()
  committed = value
}

inline fn Store.is_contested(self, task: Int, want: Want) -> Bool {
  if want.mode == :read and @phase(task) == :plain { return false }
  @cells[want.object].is_contested(task, want.mode)
}

inline fn Store.hold(edit self, task: Int, want: Want) {
  if @cells[want.object].mode_of(task) is none { @parties[task].held.push(want.object) }

  // allow(slow-guard): a search of the holders for any other task stops by the second one.
  @cells[want.object].grant(task, want.mode)
}

// Returns the transactions in the way of a call. One that's in its way twice is listed twice.
fn Store.rivals(self, task: Int, wants: [Want]) -> List<Int> {
  var rivals = List<Int>()
  for want in wants {
    if @is_contested(task, want) { rivals.append(@cells[want.object].rivals(task, want.mode)) }
  }

  rivals
}

fn Store.settle(edit self, task: Int, wants: [Want]) -> Bool {
  rivals = @rivals(task, wants)
  rank = @rank(task)
  var best = rank
  for rival in rivals {
    if @rank(rival).outranks(best) { best = @rank(rival) }
  }

  if best != rank {
    @lose(task, best)
    return false
  }

  for rival in rivals {
    if @phase(rival) == :open { @lose(rival, rank) }
  }

  if @phase(task) == :plain { @reset_rank(task) }
  true
}

fn Store.lose(edit self, task: Int, winner: Rank) {
  @give_ticket(task)
  @parties[task].level = @rank(task).after_losing_to(winner).level
  if @phase(task) == :open {
    @roll_back(task)
    @parties[task].phase = :lost
  }
}

fn Store.roll_back(edit self, task: Int) {
  for object in @parties[task].held { @cells[object].release(task) }
  @forget_holds(task)
}

fn Store.forget_holds(edit self, task: Int) {
  @released.extend(@parties[task].held)
  @parties[task].held.clear()
}

fn Store.give_ticket(edit self, task: Int) {
  if @parties[task].ticket is not none { return }
  @parties[task].ticket = @next_ticket
  @next_ticket += 1
}

fn Store.reset_rank(edit self, task: Int) {
  edit party = @parties[task]
  party.level = party.priority
  party.ticket = none
}
