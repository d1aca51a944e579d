// The system calls that make, use and close descriptors.
part of systx

// How to open a file. `append` allows writing only at the end of the file.
pub type Access = read | write | read_write | append

// Whether `open` may create the file, and whether it has to.
pub type Creation = existing | if_missing | exclusive

// Returns the lowest descriptor that the task isn't using.
pub fn Kernel.open(
  edit self,
  task: Task,
  path: Str,
  access: Access = :read,
  create: Creation = :existing,
) -> Int fails Error {
  claim @keeps_changes_private(old self, task)
  claim if (old self).is_in(task, :viewing) {
    (fails :read_only) == (access != :read or create != :existing)
  }

  @attempt(
    task,
    () => :open(path),
    (edit kernel, same_task) => kernel.do_open(same_task, path, access, create),
    works_in_view: access == :read and create == :existing,
  )
}

fn Kernel.do_open(edit self, task: Task, path: Str, access: Access, create: Creation) -> Int
    fails Error {
  claim @objects.is_private_step(old @objects, task, may_lose: fails)
  claim @objects.store.is_plain_step(old @objects.store, task, is_refused: fails :busy)
  claim if fails { @objects.has_all_of(old @objects) }
  claim if (old self).is_in(task, :viewing) and create == :existing {
    if fails { identical(self, old self) } else { @has_changed_only_view(old self, task) }
  }

  claim never fails :read_only
  claim @keeps_records(old self) and @keeps_refused_call(old self, task)

  entry = @file_entry(@sight_of(task), path)
  if entry.target is none and create == :existing { fail :not_found }
  if entry.target is not none and create == :exclusive { fail :exists }
  file = entry.target else {
    created = @objects.make_for(task, :file, :bytes([]))
    @relink(task, entry, created)
    created
  }

  open = OpenFile {
    file,
    can_read: access is :read | :read_write,
    can_write: access != :read,
    appends: access == :append,
  }

  @add_descriptor(task, @make_open_file(task, open))
}

pub fn Kernel.close(edit self, task: Task, descriptor: Int) fails Error {
  claim @keeps_changes_private(old self, task)

  @enter(task, works_in_view: true)
  _ = @open_file(task, descriptor)
  @set_descriptor(task, descriptor, none)
  edit first_free = @first_free(task)
  first_free = min(first_free, descriptor)
}

// Returns the lowest free descriptor, which now shares this one's file and offset.
pub fn Kernel.dup(edit self, task: Task, descriptor: Int) -> Int fails Error {
  claim @keeps_changes_private(old self, task)

  @enter(task, works_in_view: true)
  @add_descriptor(task, @open_file(task, descriptor))
}

// Closes `onto`, which has to be open, and makes it a duplicate of `descriptor`.
pub fn Kernel.dup_onto(edit self, task: Task, descriptor: Int, onto: Int) fails Error {
  claim @keeps_changes_private(old self, task)

  @enter(task, works_in_view: true)
  open_file = @open_file(task, descriptor)
  _ = @open_file(task, onto)
  @set_descriptor(task, onto, open_file)
}

// Reads `count` bytes, or fewer if the file ends first.
pub fn Kernel.read(edit self, task: Task, descriptor: Int, count: Int) -> List<u8> fails Error {
  claim @keeps_changes_private(old self, task)

  @attempt(
    task,
    () => :read(descriptor),
    (edit kernel, same_task) => kernel.do_read(same_task, descriptor, count),
    works_in_view: true,
  )
}

inline fn Kernel.do_read(edit self, task: Task, descriptor: Int, count: Int) -> List<u8>
    fails Error {
  open_file = @open_file(task, descriptor)
  Cursor { open, offset, .. } = @cursor(task, open_file)
  if not open.can_read { fail :bad_descriptor }
  if count < 0 { fail :invalid_argument }
  if count == 0 { return [] }

  // A read at the end leaves the offset alone. It's safe to look before acquiring, since winning a
  // conflict changes nothing that the winner sees.
  sight = @sight_of(task)
  is_at_end = offset >= @bytes_of(sight, open.file).size
  @acquire(sight, [
    Want { object: open_file, mode: if is_at_end { :read } else { :write } },
    Want { object: open.file, mode: :read },
  ])

  if is_at_end { return [] }
  found = copy @bytes_of(sight, open.file)[offset..].first_items(count)
  @set_offset(task, open_file, offset + found.size)
  found
}

// Writes all of the bytes or none. A gap between the end of the file and the offset reads as zeros.
pub fn Kernel.write(edit self, task: Task, descriptor: Int, bytes: [u8]) fails Error {
  claim @keeps_changes_private(old self, task)
  claim if (old self).is_in(task, :viewing) { fails :read_only }

  @attempt(
    task,
    () => :write(descriptor),
    (edit kernel, same_task) => kernel.do_write(same_task, descriptor, bytes),
  )
}

fn Kernel.do_write(edit self, task: Task, descriptor: Int, bytes: [u8]) fails Error {
  open_file = @open_file(task, descriptor)
  open = @objects.opened_as(open_file)
  if not open.can_write { fail :bad_descriptor }
  if bytes.is_empty() { return }

  // The limit is checked first, so that a write that's refused takes nothing from a reader.
  @objects.acquire_one(task, if open.appends { open.file } else { open_file }, :read)
  start = if open.appends {
    @objects.bytes(task, open.file).size
  } else {
    @objects.offset(task, open_file)
  }

  if start > @max_file_size - bytes.size { fail :too_large }
  @objects.acquire(task, [
    Want { object: open_file, mode: :write },
    Want { object: open.file, mode: :write },
  ])
  write_at(edit @objects.edit_bytes(task, open.file), start, bytes)
  @objects.set(task, open_file, :offset(start + bytes.size))
}

// Sets the offset, counting from the start of the file. It may be past the end.
pub fn Kernel.seek(edit self, task: Task, descriptor: Int, offset: Int) fails Error {
  claim @keeps_changes_private(old self, task)

  @attempt(
    task,
    () => :seek(descriptor),
    (edit kernel, same_task) => kernel.do_seek(same_task, descriptor, offset),
    works_in_view: true,
  )
}

fn Kernel.do_seek(edit self, task: Task, descriptor: Int, offset: Int) fails Error {
  open_file = @open_file(task, descriptor)
  if offset < 0 { fail :invalid_argument }
  @acquire(@sight_of(task), [Want { object: open_file, mode: :write }])
  @set_offset(task, open_file, offset)
}

// Cuts the file to this size, or pads it with zeros.
pub fn Kernel.truncate(edit self, task: Task, descriptor: Int, size: Int) fails Error {
  claim @keeps_changes_private(old self, task)
  claim if (old self).is_in(task, :viewing) { fails :read_only }

  @attempt(
    task,
    () => :truncate(descriptor),
    (edit kernel, same_task) => kernel.do_truncate(same_task, descriptor, size),
  )
}

fn Kernel.do_truncate(edit self, task: Task, descriptor: Int, size: Int) fails Error {
  open = @objects.opened_as(@open_file(task, descriptor))
  if not open.can_write or open.appends { fail :bad_descriptor }
  if size < 0 { fail :invalid_argument }
  if size > @max_file_size { fail :too_large }
  @objects.acquire_one(task, open.file, :write)
  bytes = @objects.bytes(task, open.file)

  // Copying what's kept is cheaper than making a whole shadow, and frees the room after a deep cut.
  if size < bytes.size and (@objects.store.needs_shadow(task, open.file) or size < bytes.size / 2) {
    @objects.set(task, open.file, :bytes(copy bytes[..size]))
  } else if size < bytes.size {
    @objects.edit_bytes(task, open.file).truncate(size)
  } else if size > bytes.size {
    @objects.edit_bytes(task, open.file).grow_to(size, 0)
  }
}

fn write_at(edit file: List<u8>, start: Int, bytes: [u8]) {
  require start >= 0

  file.grow_to(start, 0)
  overlap = min(bytes.size, file.size - start)
  file[start..start + overlap].copy_from(bytes[..overlap])
  file.extend(bytes[overlap..])
}
