// One kernel object: its committed value, the transactions that hold it, and its shadow copy.
import ./task { Task }

// How a transaction uses an object. To amend is to add to it or remove from it in a way that others
// may do at the same time, as in creating a file in a folder or sending a task a signal.
pub type Mode = read | amend | write

pub fn can_share(a: Mode, b: Mode) -> Bool {
  claim result == ((a == :read and b == :read) or (a == :amend and b == :amend))

  a == b and a != :write
}

// A shadow lives inside its writer's hold, so it can't outlast the hold or belong to two tasks, and
// finding it takes no lookup. The usual cases allocate nothing.
type Hold<T: Owned> = free | sole(Task, Mode) | crowd(Box<Set<Task>>, Mode) | shadowed(Task, T)

pub type Cell<T: Owned + Copy> { pub readonly committed: T, hold: Hold<T> }
  claim @hold is not :crowd(_, :write)

pub fn Cell.new(take committed: T) -> Cell<T> { Cell { committed, hold: :free } }

pub fn Cell.is_free(self) -> Bool { @hold is :free }

// Returns the mode in which the task holds this object, if it does.
pub fn Cell.mode_of(self, task: Task) -> Mode? {
  match @hold {
    :free => none
    :sole(holder, mode) => if holder == task { mode } else { none }
    :crowd(holders, mode) => if holders.value.has(task) { mode } else { none }
    :shadowed(holder, _) => if holder == task { :write } else { none }
  }
}

// Whether another task's hold stands in the way of this use.
pub fn Cell.is_contested(self, task: Task, wanted: Mode) -> Bool {
  claim result == any other: Task { @is_rival(other, task, wanted) }

  prove if @hold is :sole(holder, _) | :shadowed(holder, _) { @mode_of(holder) is not none }

  match @hold {
    :free => false
    :sole(holder, mode) => holder != task and not can_share(mode, wanted)
    :crowd(holders, mode) => not can_share(mode, wanted) and holders.value.any(h => h != task)
    :shadowed(holder, _) => holder != task
  }
}

// Returns the other tasks whose holds stand in the way of this use.
pub fn Cell.rivals(self, task: Task, wanted: Mode) -> List<Task> {
  claim every other: Task { result.has(other) == @is_rival(other, task, wanted) }

  if not @is_contested(task, wanted) { return [] }
  match @hold {
    :free => []
    :sole(holder, _) | :shadowed(holder, _) => [holder]
    :crowd(holders, _) => holders.value.keys().filter(holder => holder != task)
  }
}

// Lets the task use this object until it's released. A task that both reads and amends an object
// can share it with nobody, so it holds it for writing.
pub fn Cell.grant(edit self, task: Task, wanted: Mode) {
  require not @is_contested(task, wanted)

  claim @mode_of(task) == wanted or @mode_of(task) == :write
  claim if (old self).mode_of(task) is some(mode) {
    @mode_of(task) == mode or @mode_of(task) == :write
  }

  claim every other: Task {
    other == task or @mode_of(other) == (old self).mode_of(other)
  }

  claim identical(@committed, old @committed)
  claim every anyone: Task { identical(@seen_by(anyone), (old self).seen_by(anyone)) }

  match edit @hold {
    :free => @hold = :sole(task, wanted)
    :sole(holder, mode) => if holder != task {
      @hold = :crowd(Box.of(Set.of([holder, task])), wanted)
    } else if mode != wanted {
      mode = :write
    }
    :crowd(holders, mode) => if can_share(mode, wanted) {
      holders.value.add(task)
    } else {
      @hold = :sole(task, :write)
    }
    :shadowed(_, _) => {}
  }
}

// Returns the task's own shadow if it has one, and otherwise the committed value.
pub fn Cell.seen_by(self, task: Task) -> read T {
  claim @mode_of(task) == :write or identical(result, @committed)

  if @hold is :shadowed(holder, shadow) and holder == task { shadow } else { @committed }
}

pub fn Cell.has_shadow(self) -> Bool { @hold is :shadowed(_, _) }

// Returns the writer's shadow, which is copied from the committed value on first use.
pub fn Cell.shadow(edit self, task: Task) -> edit T {
  require @mode_of(task) == :write

  if not @has_shadow() { @hold = :shadowed(task, copy @committed) }
  if edit @hold is :shadowed(_, shadow) { shadow } else { panic("the shadow was just made") }
}

// Gives the writer's shadow a whole new value, with no copy of the old one.
pub fn Cell.set_shadow(edit self, task: Task, take value: T) {
  require @mode_of(task) == :write

  @hold = :shadowed(task, value)
}

// Returns the committed value, for a call outside any transaction to change in place.
pub fn Cell.in_place(edit self) -> edit T {
  require @is_free()

  @committed
}

// Ends the task's hold, and moves its shadow, if any, into the committed value's place. Returns the
// value that this replaces.
pub fn Cell.publish(edit self, task: Task) -> ignorable T? {
  claim identical(result else @committed, old @committed)
  claim identical(@committed, (old self).seen_by(task))
  claim @has_lost_only(old self, task)

  if @hold is :shadowed(holder, _) and holder == task {
    if replace(edit @hold, :free) is :shadowed(_, shadow) {
      return replace(edit @committed, shadow)
    }
  } else {
    @release(task)
  }

  none
}

// Ends the task's hold, and drops its shadow, if any.
pub fn Cell.release(edit self, task: Task) {
  claim identical(@committed, old @committed)
  claim @has_lost_only(old self, task)

  match edit @hold {
    :free => {}
    :sole(holder, _) | :shadowed(holder, _) => if holder == task { @hold = :free }
    :crowd(holders, _) => {
      holders.value.swap_remove(task)
      if holders.value.is_empty() { @hold = :free }
    }
  }
}

// Whether the other task's hold stands in the way of this use.
pub spec fn Cell.is_rival(self, other: Task, task: Task, wanted: Mode) -> Bool {
  other != task and @mode_of(other) is some(mode) and not can_share(mode, wanted)
}

// Whether the task's hold is gone, and every other holder has its hold and sees what it did before.
pub spec fn Cell.has_lost_only(self, before: Cell<T>, task: Task) -> Bool {
  @mode_of(task) is none and every other: Task {
    if other != task {
      @mode_of(other) == before.mode_of(other)
        and (@mode_of(other) is none or identical(@seen_by(other), before.seen_by(other)))
    }
  }
}

// Nobody else holds an object that's being written, and nobody reads one that's being amended.
pub proof fn holders_agree(cell: Cell<Int>, a: Task, b: Task) {
  claim if a != b and cell.mode_of(a) is some(first) and cell.mode_of(b) is some(second) {
    first == second and first != :write
  }
}
