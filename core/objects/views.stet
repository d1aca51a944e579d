// Answers a view from its moment, and gives `History` each value that a view still needs.
part of objects

// Returns the new view's moment. Sweep first, or the view would keep the garbage that's waiting.
pub fn Objects.begin_view(edit self) -> Int { @history.begin_view() }

pub fn Objects.end_view(edit self, moment: Int) { @history.end_view(moment) }

pub fn Objects.is_folder_at(self, moment: Int, object: Int) -> Bool {
  @value_at(moment, object) is :folder
}

pub inline fn Objects.bytes_at(self, moment: Int, file: Int) -> [u8] {
  :bytes(bytes) = @value_at(moment, file) else panic("a file holds bytes")
  bytes
}

pub fn Objects.offset_at(self, moment: Int, open_file: Int) -> Int {
  :offset(offset) = @value_at(moment, open_file) else panic("an open file has an offset")
  offset
}

fn Objects.value_at(self, moment: Int, object: Int) -> read Value {
  if @history.is_current(object, moment) { return @store.cell(object).committed }
  @history.old_value(object, moment) else panic("a view keeps each object that it can reach")
}

// Returns what a name led to at an open view's moment. By now the folder may be gone, and its
// number may be another object's.
pub fn Objects.target_at(self, moment: Int, folder: Int, text: Str) -> Int? {
  if @folders.find(folder, text) is some(name) and @history.is_current(name, moment) {
    return target_of(@store.cell(name).committed)
  }

  @history.old_target(folder, text, moment)
}

// Returns the names that a folder had at an open view's moment, in no order.
//
// `History` has those that have changed since, and the rest are still committed. `Folders` gives
// the committed names in the order that they last changed, so the first one that has changed since
// the moment is followed only by others that have. Stopping there is what keeps a view's listing
// from passing a later install. objects.tests checks that the two agree.
pub fn Objects.names_at(self, moment: Int, folder: Int) -> List<Text> {
  var names = @history.old_names(folder, moment)
  for name in @folders.committed(folder) {
    if @history.has_changed_since(name, moment) { break }
    names.push(@text_of(name))
  }

  names
}

// Whether the task's change would replace a committed value that an open view can see.
inline fn Objects.is_change_in_view(self, task: Task, object: Int) -> Bool {
  @store.phase(task) == :plain and @history.is_in_view(object)
}

// Keeps a value that was in view until now. A view takes a name that it can't find to be absent. It
// never looks at an inbox, or at any descriptors but its task's, which can't change meanwhile.
fn retire(edit history: History<Value>, object: Int, kind: Kind, take was: Value) {
  match kind {
    :name(folder, text) if was is :link(some(target)) =>
      history.keep_target(object, folder, text, target)
    :folder | :file | :open_file(_) => history.keep_value(object, was)
    :name(_, _) | :descriptor | :inbox | :vacant => history.renew(object)
  }
}
