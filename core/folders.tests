test "a name is found while it's in use, and listed only for those who see it" {
  var folders = Folders.new()
  (folder, name, writer, other) = (3, 7, Task(0), Task(1))
  expect folders.find(folder, "a") is none and folders.is_empty(writer, folder)
  folders.add_name(folder, "a", name)
  expect folders.find(folder, "a") == name and folders.is_empty(writer, folder)
  folders.change_draft(writer, folder, name, is_committed: false, exists: true)
  expect folders.added_by(writer, folder).list() == [name] and folders.is_empty(other, folder)
  folders.drop_drafts(writer)
  folders.change(folder, name, existed: false, exists: true)
  expect folders.committed(folder).list() == [name] and not folders.is_empty(other, folder)
}

test "a folder that has emptied waits just once to be shrunk, and may be gone by then" {
  var folders = Folders.new()
  for name in 1..=100 { folders.add_name(0, "{name}", name) }
  for name in 2..=100 { folders.forget_name(0, "{name}", name) }
  expect folders.to_shrink == [0]
  is_gone = each(true, false)
  if is_gone { folders.forget_folder(0) }
  folders.shrink_sparse()
  expect folders.to_shrink == [] and folders.find(0, "1") == if is_gone { none } else { some(1) }
}
