test "the level decides, and then the older ticket" {
  expect Rank { level: 2, ticket: 9 }.outranks(Rank { level: 1, ticket: 0 })
  expect Rank { level: 1, ticket: 0 }.outranks(Rank { level: 1, ticket: 9 })
  expect not Rank { level: 1, ticket: 0 }.outranks(Rank { level: 1, ticket: 0 })
}

test "a repeated loser overtakes an urgent task that keeps starting new work" {
  var loser = Rank { level: -2, ticket: 0 }
  for ticket in 1..=5 {
    urgent = Rank { level: 3, ticket }
    expect urgent.outranks(loser)
    loser = loser.after_losing_to(urgent)
  }

  expect loser.outranks(Rank { level: 3, ticket: 6 })
}

test "a level can't climb past the largest Int" {
  top = Rank { level: Int.max_value(), ticket: 1 }
  expect top.after_losing_to(Rank { ..top, ticket: 0 }) == top
}
