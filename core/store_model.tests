// Checks who wins each conflict, and what everyone then sees, against a plain version that keeps a
// list of every use that a transaction has made.
import random
import ./cell { Mode }
import ./store { Phase, Store, Want }

const task_count = 4
const object_count = 3

data PlainTask {
  priority: Int,
  gain: Int = 0,
  trying_since: Int? = none,
  phase: Phase = :plain,
  used: List<Want> = [],
  written: Map<Int, Int> = Map(),
}

data PlainStore { tasks: List<PlainTask>, values: List<Int>, now: Int = 0 }

fn PlainStore.level(self, task: Int) -> Int { @tasks[task].priority + @tasks[task].gain }

fn PlainStore.standing(self, task: Int) -> (Int, Int) {
  (@level(task), -(@tasks[task].trying_since else @now))
}

fn PlainStore.start_trying(edit self, task: Int) {
  @tasks[task].trying_since = @tasks[task].trying_since else @now
}

fn PlainStore.start_afresh(edit self, task: Int) {
  @tasks[task] = PlainTask { priority: @tasks[task].priority }
}

fn PlainStore.lose(edit self, loser: Int, winner: Int) {
  @start_trying(loser)
  if @level(loser) < @level(winner) { @tasks[loser].gain += 1 }
  if @tasks[loser].phase == :open {
    @tasks[loser] = PlainTask { ..@tasks[loser], phase: :lost, used: [], written: Map() }
  }
}

fn clash(a: Want, b: Want) -> Bool {
  a.object == b.object and (a.mode != b.mode or a.mode == :write)
}

fn PlainStore.acquire(edit self, task: Int, wants: [Want]) -> Bool {
  is_plain = @tasks[task].phase == :plain
  needs = wants.filter(want => not is_plain or want.mode != :read)
  rivals = List.filled_by(task_count, other => other).filter(other => {
    other != task and @tasks[other].used.any(used => needs.any(need => clash(used, need)))
  })

  if rivals.max_by(rival => @standing(rival)) is some(best) {
    if @standing(best) > @standing(task) {
      @lose(task, best)
      return false
    }

    for rival in rivals { @lose(rival, task) }
    if is_plain { @start_afresh(task) }
  }

  if not is_plain { @tasks[task].used.extend(wants) }
  true
}

fn end_transaction(edit store: Store<Int>, edit model: PlainStore, task: Int, commits: Bool) {
  if model.tasks[task].phase == :lost {
    store.abort(task)
    model.tasks[task].phase = :plain
    return
  }

  if commits {
    store.commit(task, (_, _) => {})
    for object, value in model.tasks[task].written { model.values[object] = value }
  } else {
    store.abort(task)
  }

  model.start_afresh(task)
}

fn use_objects(edit store: Store<Int>, edit model: PlainStore, task: Int, wants: [Want]) {
  is_allowed = model.acquire(task, wants)
  expect store.acquire(task, wants) == is_allowed
  for want in wants {
    if not is_allowed or want.mode != :write { continue }
    store.set(task, want.object, model.now)
    if model.tasks[task].phase == :open {
      model.tasks[task].written[want.object] = model.now
    } else {
      model.values[want.object] = model.now
    }
  }
}

fn expect_the_same(store: Store<Int>, model: PlainStore) {
  for task, plain in model.tasks {
    expect store.phase(task) == plain.phase and store.rank(task).level == model.level(task)
    expect store.held_by(task).sorted() == Set.of(plain.used.map(use => use.object)).keys().sorted()
    for object, value in model.values {
      expect store.cell(object).seen_by(task) == (plain.written.get(object) else value)
    }
  }
}

test "a store agrees with the plain version" (seed: u64) {
  var rng = random.new(seed), store = Store<Int>.new()
  var model = PlainStore {
    tasks: List.filled_by(task_count, _ => PlainTask { priority: rng.below(4) }),
    values: List.filled(object_count, 0),
  }

  for plain in model.tasks { _ = store.add_task(plain.priority) }
  for value in model.values { _ = store.add_object(value) }
  for _ in 0..200 {
    model.now += 1
    task = rng.below(task_count)
    phase = model.tasks[task].phase
    if phase == :plain and rng.chance(0.6) {
      store.begin(task)
      model.start_trying(task)
      model.tasks[task].phase = :open
    } else if phase == :lost or (phase == :open and rng.chance(0.2)) {
      end_transaction(edit store, edit model, task, rng.chance(0.7))
    } else {
      wants = List.filled_by(1 + rng.below(2), _ => {
        Want { object: rng.below(object_count), mode: Mode.all[rng.below(3)] }
      })

      use_objects(edit store, edit model, task, wants)
    }

    expect_the_same(store, model)
  }
}
