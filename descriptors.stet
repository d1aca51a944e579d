// The system calls that make, use and close descriptors.
part of systx

// How to open a file. `append` allows writing only at the end of the file.
pub type Access = read | write | read_write | append

// Whether `open` may create the file, and whether it has to.
pub type Creation = existing | if_missing | exclusive

// Each descriptor is an object of its own, so that changing one never copies the table. None below
// `first_free` is free, which saves `open` from searching them.
type DescriptorTable {
  slots: List<Int> = [],
  first_free: Int = 0,
  size_at_begin: Size = 0,
  first_free_at_begin: Int = 0,
}

fn DescriptorTable.begin(edit self) {
  @size_at_begin = @slots.size
  @first_free_at_begin = @first_free
}

// Removes the slots that the transaction added, and returns them.
fn DescriptorTable.abort(edit self) -> List<Int> {
  @first_free = @first_free_at_begin
  added = @slots.split_off(@size_at_begin)
  if added.size > @slots.size { @slots.shrink_to_fit() }
  added
}

// Returns the lowest descriptor that the task isn't using.
pub fn Kernel.open(
  edit self,
  task: Task,
  path: Str,
  access: Access = :read,
  create: Creation = :existing,
) -> Int fails Error {
  claim @keeps_changes_private(old self, task)
  claim if (old self).is_in(task, :viewing) {
    (fails :read_only) == (access != :read or create != :existing)
  }

  if @phase(task) == :viewing { return @open_in_view(task, path, access, create) }
  @attempt(task, () => :open(path), (edit kernel) => kernel.do_open(task, path, access, create))
}

fn Kernel.do_open(edit self, task: Task, path: Str, access: Access, create: Creation) -> Int
    fails Error {
  claim @objects.is_private_step(old @objects, task, may_lose: fails)
  claim @objects.store.is_plain_step(old @objects.store, task, is_refused: fails :busy)
  claim if fails { @objects.has_all_of(old @objects) }
  claim @keeps_records(old self) and @keeps_refused_call(old self, task)

  entry = @file_entry(task, path)
  if entry.target is none and create == :existing { fail :not_found }
  if entry.target is not none and create == :exclusive { fail :exists }
  file = entry.target else {
    created = @objects.make_for(task, :file, :bytes([]))
    @relink(task, entry, created)
    created
  }

  open = OpenFile {
    file,
    can_read: access is :read | :read_write,
    can_write: access != :read,
    appends: access == :append,
  }

  @add_descriptor(task, @objects.make_for(task, :open_file(open), :offset(0)))
}

pub fn Kernel.close(edit self, task: Task, descriptor: Int) fails Error {
  claim @keeps_changes_private(old self, task)

  if @phase(task) == :viewing { return @close_in_view(task, descriptor) }
  @enter(task)
  _ = @open_file(task, descriptor)
  @set_descriptor(task, descriptor, none)
  edit table = @record(task).descriptors
  table.first_free = min(table.first_free, descriptor)
}

// Returns the lowest free descriptor, which now shares this one's file and offset.
pub fn Kernel.dup(edit self, task: Task, descriptor: Int) -> Int fails Error {
  claim @keeps_changes_private(old self, task)

  if @phase(task) == :viewing { return @add_in_view(task, @opening(task, descriptor)) }
  @enter(task)
  @add_descriptor(task, @open_file(task, descriptor).0)
}

// Closes `onto`, which has to be open, and makes it a duplicate of `descriptor`.
pub fn Kernel.dup_onto(edit self, task: Task, descriptor: Int, onto: Int) fails Error {
  claim @keeps_changes_private(old self, task)

  if @phase(task) == :viewing { return @dup_onto_in_view(task, descriptor, onto) }
  @enter(task)
  (object, _) = @open_file(task, descriptor)
  _ = @open_file(task, onto)
  @set_descriptor(task, onto, object)
}

// Reads `count` bytes, or fewer if the file ends first.
pub fn Kernel.read(edit self, task: Task, descriptor: Int, count: Int) -> List<u8> fails Error {
  claim @keeps_changes_private(old self, task)

  if @phase(task) == :viewing { return @read_in_view(task, descriptor, count) }
  @attempt(task, () => :read(descriptor), (edit kernel) => kernel.do_read(task, descriptor, count))
}

fn Kernel.do_read(edit self, task: Task, descriptor: Int, count: Int) -> List<u8> fails Error {
  (object, open) = @open_file(task, descriptor)
  if not open.can_read { fail :bad_descriptor }
  if count < 0 { fail :invalid_argument }
  if count == 0 { return [] }

  // A read at the end leaves the offset alone. It's safe to look before acquiring, since winning a
  // conflict changes nothing that the winner sees.
  offset = @objects.offset(task, object)
  is_at_end = offset >= @objects.bytes(task, open.file).size
  @objects.acquire(task, [
    Want { object, mode: if is_at_end { :read } else { :write } },
    Want { object: open.file, mode: :read },
  ])

  if is_at_end { return [] }
  found = copy @objects.bytes(task, open.file)[offset..].first_items(count)
  @objects.set(task, object, :offset(offset + found.size))
  found
}

// Writes all of the bytes or none. A gap between the end of the file and the offset reads as zeros.
pub fn Kernel.write(edit self, task: Task, descriptor: Int, bytes: [u8]) fails Error {
  claim @keeps_changes_private(old self, task)
  claim if (old self).is_in(task, :viewing) { fails :read_only }

  @attempt(
    task,
    () => :write(descriptor),
    (edit kernel) => kernel.do_write(task, descriptor, bytes),
  )
}

fn Kernel.do_write(edit self, task: Task, descriptor: Int, bytes: [u8]) fails Error {
  (object, open) = @open_file(task, descriptor)
  if not open.can_write { fail :bad_descriptor }
  if bytes.is_empty() { return }

  // The limit is checked first, so that a write that's refused takes nothing from a reader.
  @objects.acquire_one(task, if open.appends { open.file } else { object }, :read)
  start = if open.appends {
    @objects.bytes(task, open.file).size
  } else {
    @objects.offset(task, object)
  }

  if start > @max_file_size - bytes.size { fail :too_large }
  @objects.acquire(task, [Want { object, mode: :write }, Want { object: open.file, mode: :write }])
  write_at(edit @objects.edit_bytes(task, open.file), start, bytes)
  @objects.set(task, object, :offset(start + bytes.size))
}

// Sets the offset, counting from the start of the file. It may be past the end.
pub fn Kernel.seek(edit self, task: Task, descriptor: Int, offset: Int) fails Error {
  claim @keeps_changes_private(old self, task)

  if @phase(task) == :viewing { return @seek_in_view(task, descriptor, offset) }
  @attempt(task, () => :seek(descriptor), (edit kernel) => kernel.do_seek(task, descriptor, offset))
}

fn Kernel.do_seek(edit self, task: Task, descriptor: Int, offset: Int) fails Error {
  (object, _) = @open_file(task, descriptor)
  if offset < 0 { fail :invalid_argument }
  @objects.acquire_one(task, object, :write)
  @objects.set(task, object, :offset(offset))
}

// Cuts the file to this size, or pads it with zeros.
pub fn Kernel.truncate(edit self, task: Task, descriptor: Int, size: Int) fails Error {
  claim @keeps_changes_private(old self, task)
  claim if (old self).is_in(task, :viewing) { fails :read_only }

  @attempt(
    task,
    () => :truncate(descriptor),
    (edit kernel) => kernel.do_truncate(task, descriptor, size),
  )
}

fn Kernel.do_truncate(edit self, task: Task, descriptor: Int, size: Int) fails Error {
  (_, open) = @open_file(task, descriptor)
  if not open.can_write or open.appends { fail :bad_descriptor }
  if size < 0 { fail :invalid_argument }
  if size > @max_file_size { fail :too_large }
  @objects.acquire_one(task, open.file, :write)
  bytes = @objects.bytes(task, open.file)

  // Copying what's kept is cheaper than making a whole shadow, and frees the room after a deep cut.
  if size < bytes.size and (@objects.store.needs_shadow(task, open.file) or size < bytes.size / 2) {
    @objects.set(task, open.file, :bytes(copy bytes[..size]))
  } else if size < bytes.size {
    @objects.edit_bytes(task, open.file).truncate(size)
  } else if size > bytes.size {
    @objects.edit_bytes(task, open.file).grow_to(size, 0)
  }
}

fn write_at(edit file: List<u8>, start: Int, bytes: [u8]) {
  require start >= 0

  file.grow_to(start, 0)
  overlap = min(bytes.size, file.size - start)
  file[start..start + overlap].copy_from(bytes[..overlap])
  file.extend(bytes[overlap..])
}

// Only its own task can change a descriptor, so reading one needs no hold.
fn Kernel.open_file(self, task: Task, descriptor: Int) -> (Int, OpenFile) fails Error {
  slot = @record(task).descriptors.slots.get(descriptor) else fail :bad_descriptor
  object = @objects.target(task, slot) else fail :bad_descriptor
  :open_file(open) = @objects.kind(object) else panic("a descriptor links to an open file")
  (object, open)
}

fn Kernel.add_descriptor(edit self, task: Task, open_file: Int) -> Int {
  claim @objects.is_private_step(old @objects, task, may_lose: false)
  claim @objects.store.is_plain_step(old @objects.store, task, is_refused: false)
  claim @keeps_records(old self) and @keeps_refused_call(old self, task)

  table = @record(task).descriptors
  var descriptor = table.first_free
  while table.slots.get(descriptor) is some(slot) and @objects.target(task, slot) is not none {
    descriptor += 1
  }

  if descriptor == table.slots.size { @add_slot(task) }
  @set_descriptor(task, descriptor, open_file)
  @record(task).descriptors.first_free = descriptor + 1
  descriptor
}

fn Kernel.add_slot(edit self, task: Task) {
  slot = @objects.make(:descriptor, :link(none))
  @objects.retain(slot)
  @record(task).descriptors.slots.push(slot)
}

fn Kernel.set_descriptor(edit self, task: Task, descriptor: Int, open_file: Int?) {
  slot = @record(task).descriptors.slots[descriptor]
  @objects.acquire_own(task, slot)
  @objects.set_target(task, slot, open_file)
}

fn Kernel.inherit_descriptors(edit self, parent: Task, child: Task) {
  claim @keeps_records(old self)
  claim every priority: Int {
    if (old @objects.store).is_new(child, priority) { @objects.store.is_new(child, priority) }
  }

  for descriptor in 0..@record(parent).descriptors.slots.size {
    open_file = @objects.target(parent, @record(parent).descriptors.slots[descriptor])
    @add_slot(child)
    @set_descriptor(child, descriptor, open_file)
  }
}

fn Kernel.close_descriptors(edit self, task: Task) {
  claim @objects.has_unlinked_only(old @objects, (old self).slots_of(task))
  claim every other: Task {
    other == task or identical(@records.get(Int(other)), (old @records).get(Int(other)))
  }

  slots = @record(task).descriptors.slots.take()
  for slot in slots {
    invariant @objects.has_unlinked_only(old @objects, slots)

    @objects.set_target(task, slot, none)
    @objects.release(slot)
  }
}

// Returns the objects that stand for a task's descriptors. One that isn't running has none.
spec fn Kernel.slots_of(self, task: Task) -> [Int] {
  if @records.get(Int(task)) is some(some(record)) { record.descriptors.slots } else { [] }
}

spec fn Kernel.slot_count_at_begin(self, task: Task) -> Int {
  if @records.get(Int(task)) is some(some(record)) { record.descriptors.size_at_begin } else { 0 }
}

// Whether each of the task's slots is where it was, and an abort would keep as many as before.
spec fn Kernel.keeps_slots(self, before: Kernel, task: Task) -> Bool {
  @slot_count_at_begin(task) == before.slot_count_at_begin(task)
    and every descriptor, slot in before.slots_of(task) { @slots_of(task).get(descriptor) == slot }
}

// Whether every task has the slots, the mailbox and the exit signal that it had. `Kernel` claims
// each of those of nearly every call. A helper that adds slots edits a task's whole record as far
// as its callers' proofs can tell, so it has to claim this for them.
spec fn Kernel.keeps_records(self, before: Kernel) -> Bool {
  @keeps_exit_signals(before)
    and (every task: Task { @keeps_slots(before, task) })
    and every task: Task { @has_same_mailbox(before, task) }
}
