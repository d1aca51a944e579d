// The names that exist in each folder, kept apart from those that only a transaction is using, so
// that a listing needn't pass another task's work. Names and folders go by their objects' numbers.
import ./ring { Link, Members, Ring }
import ./task { Task }

// What one transaction has done to one folder. `removed` counts the committed names that are gone
// for it.
data Draft { added: Ring = Ring.new(), removed: Size = 0 }

// A committed name is in its folder's ring, and one that a transaction has added is in that
// transaction's draft. Only one task at a time can change a name, so none is in two rings.
pub type Listings { links: List<Link>, folders: List<Ring>, drafts: Map<Task, Map<Int, Draft>> }

pub fn Listings.new() -> Listings { Listings { links: [], folders: [], drafts: Map() } }

// Call this for each new name, so that a commit has nothing to allocate.
pub fn Listings.make_room(edit self, folder: Int, name: Int) {
  @folders.grow_to(folder + 1, Ring.new())
  @links.grow_to(name + 1, Link { previous: 0, next: 0 })
}

// Returns the folder's committed names, in the order that they last changed.
pub fn Listings.committed(self, folder: Int) -> Members { @ring(folder).members(@links) }

// Returns the names that exist in the folder only for the task's transaction.
pub fn Listings.added_by(self, task: Task, folder: Int) -> Members {
  @draft(task, folder).added.members(@links)
}

// Returns how many of the folder's committed names are gone for the task's transaction.
pub fn Listings.removed_by(self, task: Task, folder: Int) -> Size { @draft(task, folder).removed }

// Whether the task sees no name in the folder.
pub fn Listings.is_empty(self, task: Task, folder: Int) -> Bool {
  draft = @draft(task, folder)
  draft.added.size == 0 and draft.removed == @ring(folder).size
}

// Notes a committed change to a name.
pub fn Listings.change(edit self, folder: Int, name: Int, existed: Bool, exists: Bool) {
  if existed { @folders[folder].remove(edit @links, name) }
  if exists { @folders[folder].push(edit @links, name) }
}

// Notes that a name has just come to exist for the task's transaction, or has ceased to.
pub fn Listings.change_draft(
  edit self,
  task: Task,
  folder: Int,
  name: Int,
  is_committed: Bool,
  exists: Bool,
) {
  edit draft = @drafts.get_or_insert(task, Map()).get_or_insert(folder, Draft {})
  if is_committed {
    draft.removed += if exists { -1 } else { 1 }
  } else if exists {
    draft.added.push(edit @links, name)
  } else {
    draft.added.remove(edit @links, name)
  }
}

pub fn Listings.drop_drafts(edit self, task: Task) { @drafts.swap_remove(task) }

// A folder that has never had a name may have no ring yet.
fn Listings.ring(self, folder: Int) -> Ring { @folders.get(folder) else Ring.new() }

fn Listings.draft(self, task: Task, folder: Int) -> Draft {
  drafts = @drafts.get(task) else return Draft {}
  drafts.get(folder) else Draft {}
}
