// A view's own changes to its task's descriptors and offsets, which are dropped when it ends.
part of systx

// An open file, and its offset. Only a view's own open files count their `descriptors`, so that the
// last `close` frees them.
data Cursor { open: OpenFile, offset: Int, descriptors: Int = 0 }

// Has just what differs from the task's own table, so that beginning a view copies nothing. That
// table stays as it is, since only its task could change it.
//
// An open file that the task already had goes by its object's number. A view makes no object, so it
// numbers its own open files from -1 down.
type ViewTable {
  first_free: Int,
  changed: Map<Int, Int?> = Map(),
  cursors: Map<Int, Cursor> = Map(),
  last_own: Int = 0,
}

fn is_view_own(open_file: Int) -> Bool { open_file < 0 }

// Returns what the descriptor leads to now, if the view has changed that.
inline fn ViewTable.change_to(self, descriptor: Int) -> Int?? {
  if @changed.is_empty() { none } else { @changed.get(descriptor) }
}

fn ViewTable.make_open_file(edit self, open: OpenFile) -> Int {
  @last_own -= 1
  @cursors[@last_own] = Cursor { open, offset: 0 }
  @last_own
}

inline fn ViewTable.set_descriptor(edit self, descriptor: Int, open_file: Int?) {
  if open_file is some(new) and is_view_own(new) { @cursors[new].descriptors += 1 }
  if @changed.put(descriptor, open_file) is some(some(replaced)) and is_view_own(replaced) {
    edit cursor = @cursors[replaced]
    cursor.descriptors -= 1
    if cursor.descriptors == 0 { @cursors.swap_remove(replaced) }
  }
}
