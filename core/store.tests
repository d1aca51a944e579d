// Makes a task for each priority, and objects 0, 1 and 2, which start at zero.
fn store_with(priorities: [Int]) -> Store<Int> {
  var store = Store<Int>.new()
  for priority in priorities { _ = store.add_task(priority) }
  for _ in 0..3 { _ = store.add_object(0) }
  store
}

fn Store.try_read(edit self, task: Task, object: Int) -> Bool {
  @acquire(task, [Want { object, mode: :read }])
}

fn try_add(edit store: Store<Int>, task: Task, object: Int, amount: Int) -> Bool {
  if not store.acquire(task, [Want { object, mode: :write }]) { return false }
  store.change(task, object) += amount
  true
}

fn values(store: Store<Int>, task: Task) -> List<Int> {
  store.cells.map(cell => cell.seen_by(task))
}

test "changes are private until the commit, and an abort drops them" {
  var store = store_with([0, 0])
  store.begin(0)
  expect try_add(edit store, 0, 0, 5) and try_add(edit store, 0, 2, 7)
  expect values(store, 0) == [5, 0, 7] and values(store, 1) == [0, 0, 0]
  commits = each(true, false)
  if commits {
    store.commit(0, (_, _) => {})
  } else {
    store.abort(0)
  }

  expect values(store, each(0, 1)) == if commits { [5, 0, 7] } else { [0, 0, 0] }
  expect store.cells.all(cell => cell.is_free())
}

test "the more urgent task wins, whether or not it came first or uses a transaction" {
  priority = each(-1, 0, 1)
  var store = store_with([0, priority])
  store.begin(0)
  expect try_add(edit store, 0, 0, 5)
  if each(true, false) { store.begin(1) }
  expect try_add(edit store, 1, 0, 7) == (priority > 0)
  expect store.phase(0) == if priority > 0 { :lost } else { :open }
  expect values(store, 0)[0] != 12 and values(store, 1)[0] == if priority > 0 { 7 } else { 0 }
}

test "a plain read disturbs no writer" {
  var store = store_with([0, each(-9, 9)])
  store.begin(0)
  expect try_add(edit store, 0, 0, 5) and store.try_read(1, 0)
  expect store.phase(0) == :open and values(store, 1) == [0, 0, 0]
}

test "a call that loses to one rival aborts none of the others" {
  var store = store_with([1, 9, 5])
  for id in [0, 1] {
    store.begin(Task(id))
    expect store.try_read(Task(id), object: id)
  }

  expect not store.acquire(2, [Want { object: 0, mode: :write }, Want { object: 1, mode: :write }])
  expect store.phase(0) == :open and store.phase(1) == :open
}

test "a loser keeps what it gains across its tries, and gives it up when it commits" {
  var store = store_with([0, 3])
  for level in 1..=3 {
    for id in [1, 0] { store.begin(Task(id)) }
    expect try_add(edit store, 1, 0, 1) and not try_add(edit store, 0, 0, 100)
    store.abort(0)
    store.commit(1, (_, _) => {})
    expect store.rank(0).level == level
  }

  for id in [1, 0] { store.begin(Task(id)) }
  expect try_add(edit store, 1, 0, 1) and try_add(edit store, 0, 0, 100)
  store.commit(0, (_, _) => {})
  expect values(store, 0)[0] == 103 and store.rank(0).level == 0
}

test "a refused plain call gains rank too, until it wins" {
  var store = store_with([0, 2])
  for _ in 0..2 {
    store.begin(1)
    expect store.try_read(1, 0) and not try_add(edit store, 0, 0, 1)
    store.commit(1, (_, _) => {})
  }

  store.begin(1)
  expect store.try_read(1, 0) and try_add(edit store, 0, 0, 1)
  expect store.phase(1) == :lost and store.rank(0).level == 0
}
