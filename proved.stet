// Laws about several calls. This file is only here for its proofs.
import ./core/objects { Value }
import ./core/store { Store, Want }
import ./core/task { Task }

// Whatever a transaction changes, in place or by replacing it, every committed value stays as it
// was, up to and including the abort.
pub fn change_then_abort(edit store: Store<Value>, task: Task, changes: [(Int, Value)]) {
  claim store.has_same_values(old store)

  store.begin(task)
  for (object, value) in changes {
    invariant store.has_same_values(old store) and store.phase(task) == :open

    if not store.acquire(task, [Want { object, mode: :write }]) { break }
    edit shadow = store.change(task, object)
    shadow = value
  }

  store.abort(task)
}
