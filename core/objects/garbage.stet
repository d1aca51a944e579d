// Counts the references to each object, and frees the ones that nothing refers to or holds.
part of objects

// How many objects are waiting for a sweep to look at them. Some were held by a transaction that
// has ended, and the others are in `maybe_garbage`. Both lists have their newest last.
data Backlog { released_count: Size = 0, maybe_garbage_count: Size = 0 }

fn Objects.backlog(self) -> Backlog {
  Backlog { released_count: @store.released_count(), maybe_garbage_count: @maybe_garbage.size }
}

pub fn Objects.retain(edit self, object: Int) { @headers[object].references += 1 }

pub fn Objects.release(edit self, object: Int) {
  @headers[object].references -= 1
  if @headers[object].references == 0 { @maybe_garbage.push(object) }
}

// Frees the garbage among the objects that were made or let go of since the last sweep. It runs
// only between calls, so that no object vanishes while a call is using it.
pub inline fn Objects.sweep(edit self) {
  claim @has_lost_only_garbage(old self) and @revives_nothing(old self)

  if @backlog() != Backlog {} { @sweep_down_to(Backlog {}) }
  if @folders.has_sparse() { @folders.shrink_sparse() }
}

// Returns the objects without their garbage, for claims to compare with.
pub fn Objects.swept(self) -> Objects {
  var objects = copy self
  objects.sweep()
  objects
}

// Frees the garbage among the newest objects that are waiting, until just this backlog is left.
fn Objects.sweep_down_to(edit self, left: Backlog) {
  claim @has_lost_only_garbage(old self) and @revives_nothing(old self)

  while @store.pop_released(left.released_count) is some(object) {
    if @is_garbage(object) { @free(object) }
  }

  while @maybe_garbage.size > left.maybe_garbage_count and @maybe_garbage.pop() is some(object) {
    invariant @has_lost_only_garbage(old self) and @revives_nothing(old self)

    if @is_garbage(object) { @free(object) }
  }
}

fn Objects.is_garbage(self, object: Int) -> Bool {
  header = @headers[object]
  if header.references > 0 or header.kind is :vacant { return false }
  cell = @store.cell(object)
  cell.is_free() and not (header.kind is :name(_, _) and target_of(cell.committed) is not none)
}

fn Objects.free(edit self, object: Int) {
  proved require @headers.get(object)?.kind is not some(:vacant)

  kind = replace(edit @headers[object].kind, :vacant)
  if kind is :name(folder, text) { @folders.forget_name(folder, text, object) }
  if kind is :folder { @folders.forget_folder(object) }
  if owner_of(kind) is some(owner) { @release(owner) }
  was = @store.replace_committed(object, :nothing)
  if @history.is_in_view(object) { retire(edit @history, object, kind, was) }
  @vacant.push(object)
}

// Returns the object that one of this kind refers to for as long as it lives.
fn owner_of(kind: Kind) -> Int? {
  match kind {
    :name(folder, _) => folder
    :open_file(open) => open.file
    :vacant | :folder | :file | :descriptor | :inbox => none
  }
}

// Whether every object has the committed value that it had, or was garbage and is gone.
pub spec fn Objects.has_lost_only_garbage(self, before: Objects) -> Bool {
  every object, cell in before.store.all_cells() { @has_or_freed(before, object, cell.committed) }
}

// Whether that's true of every object but these.
pub spec fn Objects.has_changed_only(self, before: Objects, changed: [Int]) -> Bool {
  every object, cell in before.store.all_cells() {
    changed.has(object) or @has_or_freed(before, object, cell.committed)
  }
}

// Whether no committed value but these links' has changed, and no object has gained a reference.
pub spec fn Objects.has_unlinked_only(self, before: Objects, links: [Int]) -> Bool {
  @revives_nothing(before) and every object, was in before.headers {
    identical(@headers.get(object)?.kind, some(was.kind))
      and @folders.has_same_names(before.folders, object)
      and (links.has(object) or identical(@committed(object), before.committed(object)))
  }
}

// Whether no object has gained a reference, and none that was freed is back in use.
spec fn Objects.revives_nothing(self, before: Objects) -> Bool {
  every object, was in before.headers {
    @headers.get(object) is some(now)
      and now.references <= was.references
      and (was.kind is not :vacant or now.kind is :vacant)
  }
}

// An object may be freed only if no reference to it is counted, and it isn't a name that exists.
spec fn Objects.has_or_freed(self, before: Objects, object: Int, value: Value) -> Bool {
  was = before.headers.get(object) else return true
  now = @headers.get(object) else return false
  if now.kind is :vacant and was.kind is not :vacant {
    now.references <= 0 and not (was.kind is :name(_, _) and value is :link(some(_)))
  } else {
    identical(now.kind, was.kind) and @keeps_names(before, object) and @committed(object) == value
  }
}

// Whether a folder has gained no name, and has lost only those that have been freed.
spec fn Objects.keeps_names(self, before: Objects, folder: Int) -> Bool {
  every text: Text {
    (now, was) = (@folders.find(folder, text), before.folders.find(folder, text))
    now == was or (now is none and was is some(name) and @headers.get(name)?.kind is some(:vacant))
  }
}
