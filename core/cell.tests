test "only two readers or two amenders can share an object" {
  held = each(Mode.all)
  wanted = each(Mode.all)
  var cell = Cell.new(0)
  cell.grant(1, held)
  is_shared = (held, wanted) is (:read, :read) | (:amend, :amend)
  expect cell.is_contested(2, wanted) == not is_shared
  expect cell.rivals(2, wanted) == if is_shared { [] } else { [1] }
  expect not cell.is_contested(1, wanted)
}

test "a reader can become the writer once the other readers have left" {
  var cell = Cell.new(0)
  for id in [1, 2, 3] { cell.grant(Task(id), :read) }
  expect cell.rivals(2, :write) == [1, 3]
  cell.release(1)
  cell.publish(3)
  cell.grant(2, :write)
  expect cell.mode_of(2) == :write and cell.mode_of(1) is none
  cell.release(2)
  expect cell.is_free()
}

test "a task that reads and amends shuts out readers and amenders" {
  var cell = Cell.new(0)
  cell.grant(1, :amend)
  cell.grant(1, :read)
  expect cell.is_contested(2, each(Mode.all))
}

test "a shadow is private until it's published, and gone once it's released" {
  var cell = Cell<Text>.new("old")
  cell.grant(1, :write)
  expect not cell.has_shadow()
  cell.shadow(1).add("er")
  expect cell.seen_by(1) == "older" and cell.seen_by(2) == "old"
  cell.release(1)
  expect cell.seen_by(1) == "old" and cell.is_free()

  cell.grant(2, :write)
  cell.set_shadow(2, "new")
  cell.publish(2)
  expect cell.seen_by(1) == "new" and cell.is_free()
}
