test "each view finds its own value and name, and nothing is left when they've ended" {
  var history = History<Int>.new(), moments = List<Int>()
  (folder, name, file) = (0, 1, 2)
  for object in 0..3 { history.renew(object) }
  for _ in 0..3 {
    moment = history.begin_view()
    expect history.is_in_view(file) and history.is_current(file, moment)
    history.keep_value(file, 10 + moment)
    history.keep_target(name, folder, "a", 20 + moment)
    expect not history.is_in_view(file) and not history.is_in_view(name)
    moments.push(moment)
  }

  while moments.size > 0 {
    history.end_view(moments.remove(each(0..moments.size)))
    expect history.size == 2 * moments.size
    for moment in moments {
      expect history.old_value(file, moment) == 10 + moment
      expect history.old_target(folder, "a", moment) == 20 + moment
      expect history.old_names(folder, moment) == ["a"]
    }
  }

  expect history.values.entries.is_empty() and history.names.entries.is_empty()
}

test "a view never sees an object that was published after it began" {
  var history = History<Int>.new()
  history.renew(0)
  history.hide(0)
  _ = history.begin_view()
  history.publish(0)
  expect not history.is_in_view(0)
  _ = history.begin_view()
  expect history.is_in_view(0)
}
