import random

// Returns objects with one task, 0, and one folder, 0.
fn with_folder() -> Objects {
  var objects = Objects.new()
  _ = objects.store.add_task(0)
  objects.retain(objects.make(:folder, :folder))
  objects
}

fn link_file(edit objects: Objects, text: Str, file: Int?) {
  name = objects.name_in(0, text)
  objects.acquire_one(0, name, :write)
  objects.set_target(0, name, file)
}

fn swept_count(edit objects: Objects) -> Int {
  objects.sweep()
  objects.count()
}

test "a new file and its name outlive their transaction only if it commits" {
  var objects = with_folder()
  objects.store.begin(0)
  file = objects.make_for(0, :file, :bytes([1]))
  link_file(edit objects, "a", file)
  expect swept_count(edit objects) == 3
  commits = each(true, false)
  if commits { objects.commit(0) } else { objects.abort(0) }
  expect swept_count(edit objects) == if commits { 3 } else { 1 }
  expect (objects.folders.find(0, "a") is not none) == commits
}

test "a file is freed with its last link, and its place is used again" {
  var objects = with_folder()
  for _ in 0..10 {
    file = objects.make_for(0, :file, :bytes([1]))
    for text in ["a", "b"] { link_file(edit objects, text, file) }
    link_file(edit objects, "a", none)
    expect swept_count(edit objects) == 3 and objects.bytes(0, file) == [1]
    link_file(edit objects, "b", none)
    expect swept_count(edit objects) == 1
  }

  expect objects.headers.size == 4
}

test "a view keeps a file's bytes through any kind of change, in a transaction or not" {
  var objects = with_folder()
  file = objects.make_for(0, :file, :bytes([1]))
  link_file(edit objects, "a", file)
  moment = objects.begin_view()
  is_inside = each(true, false)
  if is_inside { objects.store.begin(0) }
  objects.acquire_one(0, file, :write)
  match each(0..3) {
    0 => objects.set(0, file, :bytes([2]))
    1 => objects.edit_bytes(0, file).push(2)
    else => link_file(edit objects, "a", none)
  }

  if is_inside { objects.commit(0) }
  objects.sweep()

  // These take the numbers of any objects that were just freed.
  link_file(edit objects, "b", objects.make_for(0, :file, :bytes([3])))
  expect objects.names_at(moment, 0) == ["a"] and objects.target_at(moment, 0, "b") is none
  expect objects.target_at(moment, 0, "a") == file and objects.value_at(moment, file) == :bytes([1])
  objects.end_view(moment)
  expect swept_count(edit objects) == 1 + 2 * objects.names(0, folder: 0).size
}

test "a folder's names that have changed since a view began come after all of the rest" (
  seed: u64,
) {
  var objects = with_folder(), rng = random.new(seed)
  file = objects.make(:file, :bytes([]))
  objects.retain(file)

  // Each open view's moment, and the names that have been changed since.
  var views = List<(Int, Set<Text>)>()
  for _ in 0..100 {
    if rng.chance(0.2) { views.push((objects.begin_view(), Set())) }
    if views.size > 0 and rng.chance(0.15) {
      objects.end_view(views.remove(rng.below(views.size)).0)
    }

    (text, is_inside) = ("{rng.below(6)}", rng.chance(0.5))
    if is_inside { objects.store.begin(0) }
    link_file(edit objects, text, if rng.chance(0.7) { file } else { none })
    if is_inside { objects.commit(0) }
    objects.sweep()
    for edit view in views { view.1.add(text) }
    names = objects.folders.committed(0).list()
    for (moment, changed) in views {
      has_changed = names.map(name => objects.history.has_changed_since(name, moment))
      expect has_changed == names.map(name => changed.has(objects.text_of(name)))
      expect has_changed.is_sorted()
    }
  }
}
