// Keeps `Folders` in step with the objects that are names, and lists what a task sees there.
//
// Each name in a folder is an object of its own, so that changing one never copies the folder. A
// name that doesn't exist is an object too while a transaction relies on its absence.
part of objects

// Returns the object for a name in a folder, whether or not the name exists.
pub fn Objects.name_in(edit self, folder: Int, text: Str) -> Int {
  // Looking a name up never makes it exist.
  claim if old @headers.size == old @store.all_cells().size
      and (old @folders).find(folder, text) is none {
    @committed(result) == :link(none)
  }

  if @folders.find(folder, text) is some(name) { return name }
  name = @make(:name(folder, text), :link(none))
  @folders.add_name(folder, text, name)
  name
}

// Returns the names that the task sees in a folder, in no order.
pub fn Objects.names(self, task: Task, folder: Int) -> List<Text> {
  var names = List<Text>()
  sees_all = @folders.removed_by(task, folder) == 0
  for name in @folders.committed(folder) {
    if sees_all or @target(task, name) is not none { names.push(@text_of(name)) }
  }

  for name in @folders.added_by(task, folder) { names.push(@text_of(name)) }

  names
}

pub fn Objects.is_empty(self, task: Task, folder: Int) -> Bool { @folders.is_empty(task, folder) }

fn Objects.text_of(self, name: Int) -> Str {
  :name(_, text) = @headers[name].kind else panic("only names are listed")
  text
}

// Keeps a transaction's own listings in step with a link that it's about to change.
fn Objects.note_draft(edit self, task: Task, link: Int, to: Int?) {
  :name(folder, _) = @kind(link) else return
  exists = to is not none
  if exists == (@target(task, link) is not none) { return }
  is_committed = target_of(@store.cell(link).committed) is not none
  @folders.change_draft(task, folder, link, is_committed, exists)
}
