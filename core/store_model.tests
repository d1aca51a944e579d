// Checks who wins each conflict, and what everyone then sees, against a plain version that keeps a
// list of every use that a transaction has made.
import random
import ./cell { Mode }
import ./store { Phase, Store, Want }
import ./task { Task }

const task_count = 4
const object_count = 3

data PlainTask {
  priority: Int,
  gain: Int = 0,
  trying_since: Int? = none,
  phase: Phase = :plain,
  used: List<Want> = [],
  written: Map<Int, Int> = Map(),
}

data PlainStore { tasks: List<PlainTask>, values: List<Int>, now: Int = 0 }

fn PlainStore.level(self, id: Int) -> Int { @tasks[id].priority + @tasks[id].gain }

fn PlainStore.standing(self, id: Int) -> (Int, Int) {
  (@level(id), -(@tasks[id].trying_since else @now))
}

fn PlainStore.start_trying(edit self, id: Int) {
  @tasks[id].trying_since = @tasks[id].trying_since else @now
}

fn PlainStore.start_afresh(edit self, id: Int) {
  @tasks[id] = PlainTask { priority: @tasks[id].priority }
}

fn PlainStore.lose(edit self, loser: Int, winner: Int) {
  @start_trying(loser)
  if @level(loser) < @level(winner) { @tasks[loser].gain += 1 }
  if @tasks[loser].phase == :open {
    @tasks[loser] = PlainTask { ..@tasks[loser], phase: :lost, used: [], written: Map() }
  }
}

fn clash(a: Want, b: Want) -> Bool {
  a.object == b.object and (a.mode != b.mode or a.mode == :write)
}

fn PlainStore.acquire(edit self, id: Int, wants: [Want]) -> Bool {
  is_plain = @tasks[id].phase == :plain
  needs = wants.filter(want => not is_plain or want.mode != :read)
  rivals = List.filled_by(task_count, other => other).filter(other => {
    other != id and @tasks[other].used.any(used => needs.any(need => clash(used, need)))
  })

  if rivals.max_by(rival => @standing(rival)) is some(best) {
    if @standing(best) > @standing(id) {
      @lose(id, best)
      return false
    }

    for rival in rivals { @lose(rival, id) }
    if is_plain { @start_afresh(id) }
  }

  if not is_plain { @tasks[id].used.extend(wants) }
  true
}

fn end_transaction(edit store: Store<Int>, edit model: PlainStore, id: Int, commits: Bool) {
  if model.tasks[id].phase == :lost {
    store.abort(Task(id))
    model.tasks[id].phase = :plain
    return
  }

  if commits {
    store.commit(Task(id), (_, _) => {})
    for object, value in model.tasks[id].written { model.values[object] = value }
  } else {
    store.abort(Task(id))
  }

  model.start_afresh(id)
}

fn use_objects(edit store: Store<Int>, edit model: PlainStore, id: Int, wants: [Want]) {
  is_allowed = model.acquire(id, wants)
  expect store.acquire(Task(id), wants) == is_allowed
  for want in wants {
    if not is_allowed or want.mode != :write { continue }
    store.set(Task(id), want.object, model.now)
    if model.tasks[id].phase == :open {
      model.tasks[id].written[want.object] = model.now
    } else {
      model.values[want.object] = model.now
    }
  }
}

fn expect_the_same(store: Store<Int>, model: PlainStore) {
  for id, plain in model.tasks {
    expect store.phase(Task(id)) == plain.phase and store.rank(Task(id)).level == model.level(id)
    expect store.held_by(Task(id)).sorted()
      == Set.of(plain.used.map(use => use.object)).keys().sorted()
    for object, value in model.values {
      expect store.cell(object).seen_by(Task(id)) == (plain.written.get(object) else value)
    }
  }
}

test "a store agrees with the plain version" (seed: u64) {
  var rng = random.new(seed), store = Store<Int>.new()
  var model = PlainStore {
    tasks: List.filled_by(task_count, _ => PlainTask { priority: rng.below(4) }),
    values: List.filled(object_count, 0),
  }

  for plain in model.tasks { _ = store.add_task(plain.priority) }
  for value in model.values { _ = store.add_object(value) }
  for _ in 0..200 {
    model.now += 1
    id = rng.below(task_count)
    phase = model.tasks[id].phase
    if phase == :plain and rng.chance(0.6) {
      store.begin(Task(id))
      model.start_trying(id)
      model.tasks[id].phase = :open
    } else if phase == :lost or (phase == :open and rng.chance(0.2)) {
      end_transaction(edit store, edit model, id, rng.chance(0.7))
    } else {
      wants = List.filled_by(1 + rng.below(2), _ => {
        Want { object: rng.below(object_count), mode: Mode.all[rng.below(3)] }
      })

      use_objects(edit store, edit model, id, wants)
    }

    expect_the_same(store, model)
  }
}
