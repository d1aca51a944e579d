import ./tests/support/helpers { kernel_with_tasks, read_text }

// Returns a kernel whose /app has the files a and b, and two tasks.
fn installed(first: Int = 0, second: Int = 0) -> (Kernel, Task, Task) {
  var (kernel, [ann, bob]) = kernel_with_tasks([first, second])
  kernel.mkdir(ann, "/app")
  for path in ["/app/a", "/app/b"] { kernel.write_file(ann, path, "old") }
  (kernel, ann, bob)
}

test "a task with no transaction sees none of an upgrade, and then all of it or none" {
  var (kernel, ann, bob) = installed()
  kernel.begin(ann)
  kernel.write_file(ann, "/app/a", "new")
  kernel.unlink(ann, "/app/b")
  kernel.mkdir(ann, "/app/c")
  expect kernel.list(ann, "/app") == ["a", "c"] and read_text(edit kernel, ann, "/app/a") == "new"
  expect kernel.list(bob, "/app") == ["a", "b"] and read_text(edit kernel, bob, "/app/a") == "old"
  commits = each(true, false)
  if commits { kernel.commit(ann) } else { kernel.abort(ann) }
  expect kernel.list(bob, "/app") == if commits { ["a", "c"] } else { ["a", "b"] }
  expect read_text(edit kernel, bob, "/app/a") == if commits { "new" } else { "old" }
}

test "a loser can do nothing until it aborts" {
  var (kernel, ann, bob) = installed(second: 1)
  kernel.begin(ann)
  kernel.write_file(ann, "/app/a", "ann")
  kernel.write_file(bob, "/app/a", "bob")
  expect kernel.write_file(ann, "/app/b", "ann") fails :conflict
  expect kernel.commit(ann) fails :conflict
  expect kernel.begin(ann) fails :conflict
  kernel.abort(ann)
  expect read_text(edit kernel, ann, "/app/a") == "bob"
    and read_text(edit kernel, ann, "/app/b") == "old"
  expect kernel.rank(ann).level == 1
}

test "a transaction relies on a missing name, and on a listing" {
  var (kernel, ann, bob) = installed()
  kernel.begin(ann)
  if each(true, false) {
    expect kernel.stat(ann, "/app/c") fails :not_found
  } else {
    _ = kernel.list(ann, "/app")
  }

  expect kernel.write_file(bob, "/app/c", "") fails :busy
  kernel.commit(ann)
  kernel.write_file(bob, "/app/c", "")
}

test "two transactions can change different names in one folder" {
  var (kernel, ann, bob) = installed()
  for task in [ann, bob] { kernel.begin(task) }
  kernel.unlink(ann, "/app/a")
  kernel.mkdir(bob, "/app/c")
  for task in [bob, ann] { kernel.commit(task) }
  expect kernel.list(ann, "/app") == ["b", "c"]
}

test "a folder can't be removed from under a transaction that's filling it" {
  var (kernel, ann, bob) = installed()
  kernel.mkdir(ann, "/lib")
  kernel.begin(ann)
  kernel.write_file(ann, "/lib/x", "")
  expect kernel.rmdir(bob, "/lib") fails :busy
}

test "whether a folder is empty depends on who is looking, and an abort refills it" {
  var kernel = Kernel.new()
  (installer, server) = (kernel.spawn(), kernel.spawn())
  kernel.mkdir(installer, "/app")
  kernel.write_file(installer, "/app/old", "")
  kernel.begin(installer)
  kernel.unlink(installer, "/app/old")
  kernel.write_file(installer, "/app/new", "")
  expect kernel.list(installer, "/app") == ["new"] and kernel.list(server, "/app") == ["old"]
  expect kernel.rmdir(installer, "/app") fails :not_empty
  kernel.unlink(installer, "/app/new")
  kernel.rmdir(installer, "/app")
  expect kernel.list(server, "/app") == ["old"]
  kernel.abort(installer)
  if each(false, true) { kernel.begin(installer) }
  expect kernel.list(installer, "/app") == ["old"]
  expect kernel.rmdir(installer, "/app") fails :not_empty
}

test "only what's changed is shadowed" {
  var (kernel, ann, _) = installed()
  kernel.begin(ann)
  expect kernel.stat(ann, "/app/b") == :file(3)
  for _ in 0..3 { kernel.write_file(ann, "/app/a", "new") }

  // The names app, a and b, and the two files.
  expect kernel.footprint(ann) == Footprint { touched: 5, shadowed: 1 }
}

test "a task that exits leaves its transaction undone and its objects free" {
  var (kernel, ann, bob) = installed(first: 9)
  kernel.begin(ann)
  kernel.unlink(ann, "/app/a")
  kernel.exit(ann)
  kernel.unlink(bob, "/app/a")
  expect kernel.begin(each(ann, Task(-1), Task(2))) fails :no_such_task
}

test "transactions don't nest, and only an open one can end" {
  var (kernel, ann, _) = installed()
  expect kernel.commit(ann) fails :no_transaction
  expect kernel.abort(ann) fails :no_transaction
  kernel.begin(ann)
  expect kernel.transact(ann, (edit inside) => inside.mkdir(ann, "/x")) fails :in_transaction
  expect kernel.phase(ann) == :open
}

test "a path has one spelling" {
  var (kernel, ann, _) = installed()
  path = each("", "app", "//", "/app/", "/app//a", "/app/./a", "/app/..", "/missing/..")
  expect kernel.stat(ann, path) fails :bad_path
}

test "a call that fails says why, and leaves its transaction open" {
  var (kernel, ann, _) = installed()
  kernel.begin(ann)
  expect kernel.mkdir(ann, each("/", "/app/a")) fails :exists
  expect kernel.rmdir(ann, "/app") fails :not_empty
  expect kernel.rmdir(ann, "/") fails :invalid_argument
  expect kernel.unlink(ann, "/app") fails :is_a_folder
  expect kernel.write_file(ann, "/app/a/x", "") fails :not_a_folder
  expect kernel.write_file(ann, "/lib/x", "") fails :not_found
  kernel.commit(ann)
}

test "renaming a folder touches nothing inside it" {
  var (kernel, ann, bob) = installed()
  kernel.begin(ann)
  kernel.rename(ann, "/app", "/app2")

  // The two names, and the root folder.
  expect kernel.footprint(ann) == Footprint { touched: 3, shadowed: 2 }
  expect kernel.list(bob, "/") == ["app"]
  kernel.commit(ann)
  expect kernel.list(bob, "/") == ["app2"] and read_text(edit kernel, bob, "/app2/a") == "old"
}

test "a plain rename that loses either name changes neither" {
  var (kernel, ann, bob) = installed()
  kernel.begin(ann)
  if each(true, false) {
    expect kernel.stat(ann, "/app/a") == :file(3)
  } else {
    expect kernel.stat(ann, "/app/c") fails :not_found
  }

  expect kernel.rename(bob, "/app/a", "/app/c") fails :busy
  expect kernel.list(bob, "/app") == ["a", "b"]
}

test "two transactions can't move two folders into each other" {
  var (kernel, ann, bob) = installed()
  kernel.mkdir(ann, "/lib")
  for task in [ann, bob] { kernel.begin(task) }
  kernel.rename(ann, "/app", "/lib/app")
  expect kernel.rename(bob, "/lib", "/app/lib") fails :conflict
}

test "a rename replaces only a file or an empty folder of its own kind" {
  var (kernel, ann, _) = installed()
  kernel.mkdir(ann, "/lib")
  expect kernel.rename(ann, "/app", "/app/c") fails :invalid_argument
  expect kernel.rename(ann, "/app/a", "/lib") fails :is_a_folder
  expect kernel.rename(ann, "/lib", "/app/a") fails :not_a_folder
  expect kernel.rename(ann, "/lib", "/app") fails :not_empty
  kernel.rename(ann, "/app/a", "/app/a")
  kernel.rename(ann, "/app/a", "/app/b")
  kernel.rename(ann, "/app", "/lib")
  expect kernel.list(ann, "/") == ["lib"] and kernel.list(ann, "/lib") == ["b"]
}

test "a rename conflicts with a listing of either folder" {
  var (kernel, ann, bob) = installed()
  kernel.mkdir(ann, "/lib")
  kernel.begin(ann)
  _ = kernel.list(ann, each("/app", "/lib"))
  expect kernel.rename(bob, "/app/a", "/lib/a") fails :busy
}

test "a rename checks for the root, then its source, and then its destination" {
  var (kernel, [task]) = kernel_with_tasks([0])
  kernel.write_file(task, "/f", "")
  expect kernel.rename(task, "/none", "x") fails :not_found
  expect kernel.rename(task, "/f", "x") fails :bad_path
  expect kernel.rename(task, "x", "/") fails :invalid_argument
  expect kernel.rename(task, "/f", "/f/x") fails :not_a_folder
  expect kernel.rename(task, "/none", "/none") fails :not_found
  expect kernel.list(task, "/") == ["f"]
}

test "a rename can beat one rival and then lose to another, and the first stays lost" {
  var (kernel, [low, middle, high]) = kernel_with_tasks([0, 1, 2])
  kernel.mkdir(low, "/d")
  kernel.write_file(low, "/x", "")
  kernel.begin(low)
  kernel.unlink(low, "/x")
  kernel.begin(high)
  expect kernel.list(high, "/d") == []
  kernel.begin(middle)
  expect kernel.rename(middle, "/x", "/d/x") fails :conflict
  expect kernel.phase(low) == :lost and kernel.rank(low).level == 1
  expect kernel.phase(middle) == :lost and kernel.rank(middle).level == 2
  kernel.commit(high)
  expect kernel.list(high, "/") == ["d", "x"] and kernel.list(high, "/d") == []
}
