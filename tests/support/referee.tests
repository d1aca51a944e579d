// Works out each conflict and its winner as README.md and NOTES.md define them, from the priorities
// that the tasks were given and the plain kernel's steps. It never asks the real kernel anything.
import systx { Phase }
import ./plain_kernel { Call, Step, Use }

pub data Gains { levels: Int = 0, trying_since: Int? = none }

// During side work, `gains` are those of the second rank, and the main one's are set aside.
pub data Player {
  priority: Int,
  gains: Gains = Gains {},
  set_aside: Gains = Gains {},
  phase: Phase = :plain,
  used: List<Use> = [],
  refused: Call? = none,
  has_lost_transaction: Bool = false,
  is_on_side_work: Bool = false,
}

fn Player.change_ranks(edit self) {
  swap(edit @gains, edit @set_aside)
  @is_on_side_work = not @is_on_side_work
}

pub data Referee { players: List<Player> = [], now: Int = 0 }

pub fn Referee.level(self, id: Int) -> Int { @players[id].priority + @players[id].gains.levels }

// The task with the greater standing wins.
pub fn Referee.standing(self, id: Int) -> (Int, Int) {
  (@level(id), -(@players[id].gains.trying_since else @now))
}

pub fn Referee.begin(edit self, id: Int, side_work: Bool) {
  if side_work { @players[id].change_ranks() }
  @start_trying(id)
  @players[id].phase = :open
}

// Ends a transaction, by a commit or an abort. The rank that it used goes back, unless it lost.
pub fn Referee.end(edit self, id: Int) {
  edit player = @players[id]
  has_lost = player.phase == :lost
  player.phase = :plain
  player.used.clear()
  if player.is_on_side_work {
    if not has_lost { player.gains = Gains {} }
    player.change_ranks()
  } else if not has_lost {
    @start_afresh(id)
  }
}

// Takes a call's steps until it loses one, and returns whether it took them all.
pub fn Referee.allows(edit self, id: Int, call: Call, steps: [Step]) -> Bool {
  is_plain = @players[id].phase == :plain
  for step in steps {
    if @allows_step(id, step) { continue }
    if is_plain { @players[id].refused = call }
    return false
  }

  if is_plain and @players[id].refused is some(refused) and gist(refused) == gist(call) {
    @players[id].refused = none
    if not @players[id].has_lost_transaction { @start_afresh(id) }
  }

  true
}

// An exiting task contests its parent's inbox as any sender does, with the rank that it has now.
pub fn Referee.signal_exit(edit self, id: Int, parent: Int) {
  _ = @allows_step(id, [Use { object: :inbox(parent), is_change: true }])
}

// Whether the task's open transaction relies on its having no signal.
pub fn Referee.has_read_inbox(self, id: Int) -> Bool {
  @players[id].used.has(Use { object: :inbox(id), is_change: false })
}

// Blanks out each argument that isn't a path, a descriptor or a recipient.
fn gist(call: Call) -> Call {
  match call {
    :write_file(path, _) => :write_file(path, [])
    :open(path, _, _) => :open(path, :read, :existing)
    :read(descriptor, _) => :read(descriptor, 0)
    :write(descriptor, _) => :write(descriptor, [])
    :seek(descriptor, _) => :seek(descriptor, 0)
    :truncate(descriptor, _) => :truncate(descriptor, 0)
    :send_signal(to, _) => :send_signal(to, 0)
    else => call
  }
}

fn Referee.allows_step(edit self, id: Int, step: Step) -> Bool {
  is_plain = @players[id].phase == :plain
  needs = step.filter(use => use.is_change or not is_plain)
  rivals = List.filled_by(@players.size, other => other).filter(other => {
    other != id and @players[other].used.any(used => needs.any(need => clash(used, need)))
  })

  if rivals.max_by(rival => @standing(rival)) is some(best) {
    if @standing(best) > @standing(id) {
      @lose(id, best)
      return false
    }

    for rival in rivals { @lose(rival, id) }
    if is_plain { @start_afresh(id) }
  }

  if not is_plain { @players[id].used.extend(step) }
  true
}

// Two tasks can change different names in one folder, or signal the same task.
fn clash(a: Use, b: Use) -> Bool {
  if a.object != b.object { return false }
  if a.object is :listing(_) | :inbox(_) { return a.is_change != b.is_change }
  a.is_change or b.is_change
}

fn Referee.lose(edit self, loser: Int, winner: Int) {
  @start_trying(loser)
  if @level(loser) < @level(winner) { @players[loser].gains.levels += 1 }
  if @players[loser].phase == :open {
    @players[loser].phase = :lost
    if not @players[loser].is_on_side_work { @players[loser].has_lost_transaction = true }
  }

  @players[loser].used.clear()
}

fn Referee.start_trying(edit self, id: Int) {
  @players[id].gains.trying_since = @players[id].gains.trying_since else @now
  @now += 1
}

fn Referee.start_afresh(edit self, id: Int) {
  @players[id] = Player { priority: @players[id].priority, set_aside: @players[id].set_aside }
}
