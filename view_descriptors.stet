// The descriptor calls that a view allows. Their effects stay inside the view.
part of systx

// An open file in a view: the object of one that its task already had, or the number of its own.
type Opening = inherited(Int) | own(Int)

// Only a view's own open files count their `descriptors`, so that the last `close` frees them.
data Cursor { file: Int, can_read: Bool, offset: Int, descriptors: Int = 0 }

// Has just what differs from the task's own table, so that beginning a view copies nothing. That
// table stays as it is, since only its task could change it.
type ViewTable {
  first_free: Int,
  changed: Map<Int, Opening?> = Map(),
  cursors: Map<Opening, Cursor> = Map(),
  next_own: Int = 0,
}

fn ViewTable.add_opening(edit self, file: Int) -> Opening {
  opening = Opening.own(@next_own)
  @next_own += 1
  @cursors[opening] = Cursor { file, can_read: true, offset: 0 }
  opening
}

fn ViewTable.set(edit self, descriptor: Int, opening: Opening?) {
  if opening is some(:own(number)) { @cursors[:own(number)].descriptors += 1 }
  if @changed.put(descriptor, opening) is some(some(:own(number))) {
    @cursors[:own(number)].descriptors -= 1
    if @cursors[:own(number)].descriptors == 0 { @cursors.swap_remove(:own(number)) }
  }
}

fn Kernel.open_in_view(edit self, task: Task, path: Str, access: Access, create: Creation) -> Int
    fails Error {
  if access != :read or create != :existing { fail :read_only }
  file = @file_entry(task, path).target else fail :not_found
  @add_in_view(task, @view_of(task).descriptors.add_opening(file))
}

fn Kernel.close_in_view(edit self, task: Task, descriptor: Int) fails Error {
  _ = @opening(task, descriptor)
  edit table = @view_of(task).descriptors
  table.set(descriptor, none)
  table.first_free = min(table.first_free, descriptor)
}

fn Kernel.dup_onto_in_view(edit self, task: Task, descriptor: Int, onto: Int) fails Error {
  opening = @opening(task, descriptor)
  _ = @opening(task, onto)
  @view_of(task).descriptors.set(onto, opening)
}

fn Kernel.read_in_view(edit self, task: Task, descriptor: Int, count: Int) -> List<u8> fails Error {
  opening = @opening(task, descriptor)
  cursor = @cursor(task, opening)
  if not cursor.can_read { fail :bad_descriptor }
  if count < 0 { fail :invalid_argument }
  bytes = @bytes_of(task, cursor.file)
  if cursor.offset >= bytes.size { return [] }
  found = copy bytes[cursor.offset..].first_items(count)
  @move_cursor(task, opening, cursor.offset + found.size)
  found
}

fn Kernel.seek_in_view(edit self, task: Task, descriptor: Int, offset: Int) fails Error {
  opening = @opening(task, descriptor)
  if offset < 0 { fail :invalid_argument }
  @move_cursor(task, opening, offset)
}

// Returns the lowest descriptor that was free in the view, which now leads to this open file.
fn Kernel.add_in_view(edit self, task: Task, opening: Opening) -> Int {
  var descriptor = @view_of(task).descriptors.first_free
  while @find_opening(task, descriptor) is not none { descriptor += 1 }
  edit table = @view_of(task).descriptors
  table.set(descriptor, opening)
  table.first_free = descriptor + 1
  descriptor
}

fn Kernel.opening(self, task: Task, descriptor: Int) -> Opening fails Error {
  @find_opening(task, descriptor) else fail :bad_descriptor
}

fn Kernel.find_opening(self, task: Task, descriptor: Int) -> Opening? {
  if @view_of(task).descriptors.changed.get(descriptor) is some(opening) { return opening }
  slot = try @record(task).descriptors.slots.get(descriptor)
  :inherited(try @objects.target(task, slot))
}

fn Kernel.cursor(self, task: Task, opening: Opening) -> Cursor {
  view = @view_of(task)
  if view.descriptors.cursors.get(opening) is some(cursor) { return cursor }
  :inherited(object) = opening else panic("a view's own open file has a cursor")
  :open_file(open) = @objects.kind(object) else panic("a descriptor links to an open file")
  Cursor {
    file: open.file,
    can_read: open.can_read,
    offset: @objects.offset_at(view.moment, object),
  }
}

fn Kernel.move_cursor(edit self, task: Task, opening: Opening, offset: Int) {
  moved = Cursor { ..@cursor(task, opening), offset }
  @view_of(task).descriptors.cursors[opening] = moved
}
