// Each task's descriptors, and the open files and offsets that they lead to. In a view, these
// functions read and change the view's table, so that the calls needn't know about it.
part of systx

// Each descriptor is an object of its own, so that changing one never copies the table. None below
// `first_free` is free, which saves `open` from searching them.
type DescriptorTable {
  slots: List<Int> = [],
  first_free: Int = 0,
  size_at_begin: Size = 0,
  first_free_at_begin: Int = 0,
}

// Only its own task can change a descriptor, so reading one needs no hold.
inline fn DescriptorTable.find(self, objects: Objects, task: Task, descriptor: Int) -> Int? {
  objects.target(task, try @slots.get(descriptor))
}

fn DescriptorTable.begin(edit self) {
  @size_at_begin = @slots.size
  @first_free_at_begin = @first_free
}

// Removes the slots that the transaction added, and returns them.
fn DescriptorTable.abort(edit self) -> List<Int> {
  @first_free = @first_free_at_begin
  added = @slots.split_off(@size_at_begin)
  if added.size > @slots.size { @slots.shrink_to_fit() }
  added
}

inline fn Kernel.open_file(self, task: Task, descriptor: Int) -> Int fails Error {
  record = @record(task)
  if record.view is some(view) and view.value.descriptors.change_to(descriptor) is some(changed) {
    return changed else fail :bad_descriptor
  }

  record.descriptors.find(@objects, task, descriptor) else fail :bad_descriptor
}

inline fn Kernel.cursor(self, task: Task, open_file: Int) -> Cursor {
  if not @is_viewing(task) {
    return Cursor { open: @objects.opened_as(open_file), offset: @objects.offset(task, open_file) }
  }

  view = @view_of(task)
  if view.descriptors.cursors.get(open_file) is some(cursor) { return cursor }
  Cursor { open: @objects.opened_as(open_file), offset: @objects.offset_at(view.moment, open_file) }
}

inline fn Kernel.make_open_file(edit self, task: Task, open: OpenFile) -> Int {
  if @is_viewing(task) { return @view_table(task).make_open_file(open) }
  @objects.make_for(task, :open_file(open), :offset(0))
}

inline fn Kernel.set_offset(edit self, task: Task, open_file: Int, offset: Int) {
  if not @is_viewing(task) { return @objects.set(task, open_file, :offset(offset)) }
  if edit @view_table(task).cursors.get(open_file) is some(cursor) {
    cursor.offset = offset
  } else {
    @view_table(task).cursors[open_file] = Cursor { open: @objects.opened_as(open_file), offset }
  }
}

inline fn Kernel.first_free(self, task: Task) -> edit Int {
  if @is_viewing(task) {
    @view_table(task).first_free
  } else {
    @record(task).descriptors.first_free
  }
}

// The search may be long, so it chooses its table just once.
inline fn Kernel.lowest_free(self, task: Task) -> Int {
  record = @record(task)
  table = record.descriptors
  if record.view is some(view) {
    ViewTable { first_free, changed, .. } = view.value.descriptors
    first_unused(first_free, at => changed.get(at) else table.find(@objects, task, at))
  } else {
    first_unused(table.first_free, at => table.find(@objects, task, at))
  }
}

inline fn first_unused(from: Int, find: fn(Int) -> Int?) -> Int {
  var descriptor = from
  while find(descriptor) is not none { descriptor += 1 }
  descriptor
}

// Returns the lowest descriptor that was free, which now leads to this open file.
inline fn Kernel.add_descriptor(edit self, task: Task, open_file: Int) -> Int {
  claim @keeps_records(old self) and @keeps_refused_call(old self, task)

  descriptor = @lowest_free(task)
  @set_descriptor(task, descriptor, open_file)
  @first_free(task) = descriptor + 1
  descriptor
}

// The descriptor may be the first one past the end of the table.
inline fn Kernel.set_descriptor(edit self, task: Task, descriptor: Int, open_file: Int?) {
  claim @objects.is_private_step(old @objects, task, may_lose: false)
  claim @objects.store.is_plain_step(old @objects.store, task, is_refused: false)
  claim if (old self).is_in(task, :viewing) { @has_changed_only_view(old self, task) }

  if @is_viewing(task) {
    return @view_table(task).set_descriptor(descriptor, open_file)
  }

  if descriptor == @record(task).descriptors.slots.size { @add_slot(task) }
  slot = @record(task).descriptors.slots[descriptor]
  @objects.acquire_own(task, slot)
  @objects.set_target(task, slot, open_file)
}

fn Kernel.add_slot(edit self, task: Task) {
  slot = @objects.make(:descriptor, :link(none))
  @objects.retain(slot)
  @record(task).descriptors.slots.push(slot)
}

fn Kernel.inherit_descriptors(edit self, parent: Task, child: Task) {
  claim @keeps_records(old self)
  claim every priority: Int {
    if (old @objects.store).is_new(child, priority) { @objects.store.is_new(child, priority) }
  }

  for descriptor in 0..@record(parent).descriptors.slots.size {
    open_file = @objects.target(parent, @record(parent).descriptors.slots[descriptor])
    @set_descriptor(child, descriptor, open_file)
  }
}

fn Kernel.close_descriptors(edit self, task: Task) {
  claim @objects.has_unlinked_only(old @objects, (old self).slots_of(task))
  claim every other: Task {
    other == task or identical(@records.get(Int(other)), (old @records).get(Int(other)))
  }

  slots = @record(task).descriptors.slots.take()
  for slot in slots {
    invariant @objects.has_unlinked_only(old @objects, slots)

    @objects.set_target(task, slot, none)
    @objects.release(slot)
  }
}

// Returns the objects that stand for a task's descriptors. One that isn't running has none.
spec fn Kernel.slots_of(self, task: Task) -> [Int] {
  if @records.get(Int(task)) is some(some(record)) { record.descriptors.slots } else { [] }
}

spec fn Kernel.slot_count_at_begin(self, task: Task) -> Int {
  if @records.get(Int(task)) is some(some(record)) { record.descriptors.size_at_begin } else { 0 }
}

// Whether each of the task's slots is where it was, and an abort would keep as many as before.
spec fn Kernel.keeps_slots(self, before: Kernel, task: Task) -> Bool {
  @slot_count_at_begin(task) == before.slot_count_at_begin(task)
    and every descriptor, slot in before.slots_of(task) { @slots_of(task).get(descriptor) == slot }
}

// Whether every task has the slots, the mailbox and the exit signal that it had. `Kernel` claims
// each of those of nearly every call. A helper that adds slots edits a task's whole record as far
// as its callers' proofs can tell, so it has to claim this for them.
spec fn Kernel.keeps_records(self, before: Kernel) -> Bool {
  @keeps_exit_signals(before)
    and (every task: Task { @keeps_slots(before, task) })
    and every task: Task { @has_same_mailbox(before, task) }
}
