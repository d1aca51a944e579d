// The names in each folder. Names and folders go by their objects' numbers.
//
// A lookup has to find every name that's in use, even one that exists for nobody. A listing has to
// pass only those that its task can see, and none of another task's work. So a folder has an index
// for lookups, and rings for listings.
import ./ring { Link, Members, Ring }
import ./snug_map { SnugMap }
import ./task { Task }

type Folder { index: SnugMap<Text, Int>, committed: Ring }

// What one transaction has done to one folder. `removed` counts the committed names that are gone
// for it.
data Draft { added: Ring = Ring.new(), removed: Size = 0 }

// A committed name is in its folder's ring, and one that a transaction has added is in that
// transaction's draft. Only one task at a time can change a name, so none is in two rings. A folder
// gets its place in `folders` with its first name.
pub type Folders {
  folders: List<Box<Folder>?>,
  links: List<Link>,
  drafts: Map<Task, Map<Int, Draft>>,
  to_shrink: List<Int>,
}

pub fn Folders.new() -> Folders {
  Folders { folders: [], links: [], drafts: Map(), to_shrink: [] }
}

// Returns the name that's in use with this text, whether or not it exists.
pub fn Folders.find(self, folder: Int, text: Str) -> Int? {
  if @folders.get(folder) is some(some(found)) { found.value.index.entries.get(text) } else { none }
}

// Notes a name that has come into use, and doesn't exist yet. It gets its link now, so that a
// commit has nothing to allocate.
pub fn Folders.add_name(edit self, folder: Int, text: Str, name: Int) {
  claim @find(folder, text) == name and @keeps_other_names(old self, folder, text)

  @links.grow_to(name + 1, Link { previous: 0, next: 0 })
  @folders.grow_to(folder + 1, none)
  if @folders[folder] is none {
    @folders[folder] = Box.of(Folder { index: SnugMap.new(), committed: Ring.new() })
  }

  @folder(folder).index.entries[text] = name
}

// Forgets a name that's no longer in use. A commit does this, and mustn't move names that it didn't
// touch, so the index is left for `shrink_sparse`.
pub fn Folders.forget_name(edit self, folder: Int, text: Str, name: Int) {
  claim (old self).find(folder, text) == name and @find(folder, text) is none
  claim @keeps_other_names(old self, folder, text)

  edit index = @folder(folder).index
  was_sparse = index.is_sparse()
  if index.remove_without_shrinking(text) != name { panic("a name is in its folder's index") }
  if index.is_sparse() and not was_sparse { @to_shrink.push(folder) }
}

pub fn Folders.forget_folder(edit self, folder: Int) {
  claim every other: Int { other == folder or @has_same_names(old self, other) }

  if 0 <= folder < @folders.size { @folders[folder] = none }
}

pub fn Folders.has_sparse(self) -> Bool { @to_shrink.size > 0 }

// Gives back the memory of the names that were forgotten.
pub fn Folders.shrink_sparse(edit self) {
  claim every folder: Int { @has_same_names(old self, folder) }

  for folder in @to_shrink.take() {
    // The folder may be gone by now.
    if edit @folders[folder] is some(sparse) { sparse.value.index.shrink() }
  }
}

// Returns the folder's committed names, from the one whose last change is oldest to the newest.
pub fn Folders.committed(self, folder: Int) -> Members { @ring(folder).members(@links) }

// Returns the names that exist in the folder only for the task's transaction.
pub fn Folders.added_by(self, task: Task, folder: Int) -> Members {
  @draft(task, folder).added.members(@links)
}

// Returns how many of the folder's committed names are gone for the task's transaction.
pub fn Folders.removed_by(self, task: Task, folder: Int) -> Size { @draft(task, folder).removed }

// Whether the task sees no name in the folder.
pub fn Folders.is_empty(self, task: Task, folder: Int) -> Bool {
  draft = @draft(task, folder)
  draft.added.size == 0 and draft.removed == @ring(folder).size
}

// Notes a committed change to a name. Even one that existed before goes to the back of the ring.
pub fn Folders.change(edit self, folder: Int, name: Int, existed: Bool, exists: Bool) {
  claim every other: Int { @has_same_names(old self, other) }

  edit changed = (@folders[folder] else panic("a name's folder has a place")).value
  if existed { changed.committed.remove(edit @links, name) }
  if exists { changed.committed.push(edit @links, name) }
}

// Notes that a name has just come to exist for the task's transaction, or has ceased to.
pub fn Folders.change_draft(
  edit self,
  task: Task,
  folder: Int,
  name: Int,
  is_committed: Bool,
  exists: Bool,
) {
  edit draft = @drafts.get_or_insert(task, Map()).get_or_insert(folder, Draft {})
  if is_committed {
    draft.removed += if exists { -1 } else { 1 }
  } else if exists {
    draft.added.push(edit @links, name)
  } else {
    draft.added.remove(edit @links, name)
  }
}

pub fn Folders.drop_drafts(edit self, task: Task) { @drafts.swap_remove(task) }

inline fn Folders.folder(self, folder: Int) -> edit Folder {
  (@folders[folder] else panic("a name's folder has a place")).value
}

fn Folders.ring(self, folder: Int) -> Ring {
  if @folders.get(folder) is some(some(found)) { found.value.committed } else { Ring.new() }
}

fn Folders.draft(self, task: Task, folder: Int) -> Draft {
  drafts = @drafts.get(task) else return Draft {}
  drafts.get(folder) else Draft {}
}

// Whether every lookup in this folder finds what it did.
pub spec fn Folders.has_same_names(self, before: Folders, folder: Int) -> Bool {
  every text: Text { @find(folder, text) == before.find(folder, text) }
}

// Whether every lookup but this one does.
pub spec fn Folders.keeps_other_names(self, before: Folders, folder: Int, text: Str) -> Bool {
  every other: Int {
    every other_text: Text {
      (other == folder and other_text == text)
        or @find(other, other_text) == before.find(other, other_text)
    }
  }
}

// Whether every lookup that finds a name there finds the same one here.
pub spec fn Folders.has_all_of(self, other: Folders) -> Bool {
  every folder: Int {
    every text: Text {
      other.find(folder, text) is not some(name) or @find(folder, text) == name
    }
  }
}
