// Views, in which a task reads what was committed at one moment. A view holds no object, so it
// conflicts with nobody.
part of systx

type View { moment: Int, descriptors: ViewTable }

// Until `end_view`, the task sees just what's committed now, and can change none of it.
pub fn Kernel.begin_view(edit self, task: Task) fails Error {
  claim succeeds == (old self).is_in(task, :plain)
  claim if succeeds { @is_in(task, :viewing) }
  claim @objects.has_lost_only_garbage(old @objects)
  claim @keeps_ranks(old self, task)

  @enter_plain(task)
  @objects.store.begin_view(task)
  moment = @objects.begin_view()
  descriptors = ViewTable { first_free: @record(task).descriptors.first_free }
  @record(task).view = Box.of(View { moment, descriptors })
}

// Frees what was kept for this view alone.
pub fn Kernel.end_view(edit self, task: Task) fails Error {
  claim succeeds == (old self).is_in(task, :viewing)
  claim if fails { identical(self, old self) } else { @is_in(task, :plain) }
  claim @objects.has_same_objects(old @objects)
  claim @keeps_ranks(old self, task)
  claim @slots_of(task) == (old self).slots_of(task)

  if @phase(task) != :viewing { fail :no_view }
  @objects.end_view(@view_of(task).moment)
  @objects.store.end_view(task)
  @record(task).view = none
}

// Runs the calls in a view, and ends it even if they fail. If they end that view themselves, it
// ends any that they began later, and fails with `:no_view`.
pub fn Kernel.view<R: Owned, E>(
  edit self,
  task: Task,
  calls: fn(edit Kernel) -> R fails E | Error,
) -> R fails E | Error {
  @begin_view(task)
  begun = @begun_by(task)
  answer = calls(edit self) catch failure {
    if @is_running(task) and @phase(task) == :viewing { @end_view(task) }
    fail failure
  }

  @end_view(task)
  if @begun_by(task) != begun { fail Error.no_view }
  answer
}

inline fn Kernel.is_viewing(self, task: Task) -> Bool { @objects.store.phase(task) == :viewing }

fn Kernel.view_table(self, task: Task) -> edit ViewTable { @view_of(task).descriptors }

fn Kernel.view_of(self, task: Task) -> edit View {
  (@record(task).view else panic("a task that's viewing has a view")).value
}

// Whether the task has the ranks and the refused call that it had, and the store has the same
// record of every other task.
spec fn Kernel.keeps_ranks(self, before: Kernel, task: Task) -> Bool {
  @objects.store.keeps_others(before.objects.store, task)
    and (not before.is_running(task) or @objects.store.has_same_rank(before.objects.store, task))
    and @keeps_refused_call(before, task)
}

// Whether the whole kernel is as it was, apart from the descriptors in this task's view.
spec fn Kernel.has_changed_only_view(self, before: Kernel, task: Task) -> Bool {
  identical(@objects, before.objects)
    and @records.size == before.records.size
    and (every id, record in before.records { Task(id) == task or identical(@records[id], record) })
    and @records.get(Int(task)) is some(some(now))
    and before.records.get(Int(task)) is some(some(was))
    and identical(now, TaskRecord { ..was, view: now.view })
    and now.view?.moment == was.view?.moment
}
