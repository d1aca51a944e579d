// Returns objects with one task, 0, and one folder, 0.
fn with_folder() -> Objects {
  var objects = Objects.new()
  _ = objects.store.add_task(0)
  objects.retain(objects.make(empty_folder(), :nothing))
  objects
}

fn link_file(edit objects: Objects, text: Str, file: Int?) {
  name = objects.name_in(0, text)
  objects.acquire_one(0, name, :write)
  objects.set_target(0, name, file)
}

fn swept_count(edit objects: Objects) -> Int {
  objects.sweep()
  objects.count()
}

test "a new file and its name outlive their transaction only if it commits" {
  var objects = with_folder()
  objects.store.begin(0)
  file = objects.make_for(0, :file, :bytes([1]))
  link_file(edit objects, "a", file)
  expect swept_count(edit objects) == 3
  commits = each(true, false)
  if commits { objects.commit(0) } else { objects.store.abort(0) }
  expect swept_count(edit objects) == if commits { 3 } else { 1 }
  expect objects.index(0).has("a") == commits
}

test "a file is freed with its last link, and its place is used again" {
  var objects = with_folder()
  for _ in 0..10 {
    file = objects.make_for(0, :file, :bytes([1]))
    for text in ["a", "b"] { link_file(edit objects, text, file) }
    link_file(edit objects, "a", none)
    expect swept_count(edit objects) == 3 and objects.bytes(0, file) == [1]
    link_file(edit objects, "b", none)
    expect swept_count(edit objects) == 1
  }

  expect objects.headers.size == 4
}
