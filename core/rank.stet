// Decides who wins a conflict, and what the loser gains by losing.

// A task's effective rank. Its level starts at its priority. Its ticket says when it began the work
// that it's trying to finish, so a lower one has been trying for longer.
pub data Rank { level: Int, ticket: Int }

pub fn Rank.outranks(self, other: Rank) -> Bool {
  claim if @level != other.level { result == (@level > other.level) }
  claim if @level == other.level { result == (@ticket < other.ticket) }

  @level > other.level or (@level == other.level and @ticket < other.ticket)
}

// A loser climbs one level and keeps its ticket. It stops at the winner's level, since two tasks
// that could each climb past the other would take turns aborting each other forever.
pub fn Rank.after_losing_to(self, winner: Rank) -> Rank {
  claim result.ticket == @ticket
  claim result.level == if @level < winner.level { @level + 1 } else { @level }

  // Losing never costs rank, and never turns the tables on a winner that was there first.
  claim not @outranks(result)
  claim if winner.outranks(self) and winner.ticket < @ticket { winner.outranks(result) }

  if @level < winner.level { Rank { ..self, level: @level + 1 } } else { self }
}

// No conflict is a draw, and no ring of tasks can each beat the next.
pub proof fn ranks_are_ordered(a: Rank, b: Rank, c: Rank) {
  claim if a.ticket != b.ticket { a.outranks(b) != b.outranks(a) }
  claim if a.outranks(b) and b.outranks(c) { a.outranks(c) and not c.outranks(a) }
}
