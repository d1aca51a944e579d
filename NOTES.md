# Notes

## Open questions about the spec
None.

## Rules that always hold
1. Other tasks see all of my transaction's changes or none of them, even if they use no transactions.
2. If my transaction aborts, or loses a conflict, it leaves no changed byte or sent signal behind.
3. Nothing that my transaction has read changes under it, so nobody's update is lost. This leaves out
   whether a task number is in use yet, which `spawn` or another task's `fork` can change.
4. In a conflict, the task with the higher effective rank wins, and `rank` reports that rank.
5. If I keep losing and trying again, I get my turn as long as the winners finish, however much side work
   I commit or abort between my tries. A winner has finished once its transaction ends. This doesn't
   cover a task whose own calls take it back to its priority before it gets through.
6. My commits take time, on average, in proportion to the objects that I touched and the signals that I
   sent or received, however many views are open, and no object that I didn't change is copied.
7. If all that I lost was a call outside a transaction, then once my repeat of it is answered I rank as
   if I'd never lost.
8. In a view, I see exactly what was committed when it began, apart from my own descriptor calls,
   whatever other tasks do.
9. My view changes no answer to another task's system call, and leaves nothing behind.
10. Old bytes and objects are kept for views only while some open view began when they were current.
11. If I ask to hear of my child's exit, and I keep running, I get exactly one signal for it, and never
    before the child has exited.
12. If `transact` succeeds, it has committed the very transaction that it began. If `view` succeeds, my
    task was in that one view throughout.
13. I can release a program that makes any of the package's calls, with no proof of my own.
14. My `list` beside another task's install, and my `rmdir` during my own uninstall, get no slower as
    that work grows.

## Other rules
- A loser rises by one level for each loss, but never past the winner's level, since two equal tasks would
  then take turns aborting each other. So a transaction that never ends keeps its objects from every
  later task that isn't more urgent, until it's aborted or its task exits.
- All of a task's side work shares its second rank. So rule 5 doesn't cover tries that are themselves side
  work, if other side work gets through between them.
- An urgent task can lose once to each task that climbed to its level while waiting for its last
  transaction, since those have been trying longer.
- A loser doesn't wait. Its call fails, and the program that drives the tasks chooses when to try again.
- Each call of a task that uses no transactions sees all of a transaction or none of it, and once the task
  has seen any of it, it sees all of it from then on. A commit can still fall between two of its calls.
- Storing what was already there is a change. `write`, `write_file`, `seek` and `truncate` conflict
  whatever the old value was, and a `rename` onto a name that exists conflicts with a listing of that
  name's folder.
- A call in a transaction may beat one rival and then lose to another, and the first stays lost. It
  settles a conflict over each thing that it looks at as it gets there, and then those over all of its
  changes at once.
- A winner's call undoes its loser, and the next call frees all that the loser made, however urgent that
  caller is. For a million folders, those took 26 and 111 ms. A commit, `end_view` or a call in a view
  leaves the freeing to a later call, and an `exit` that wins does it at once.
- The cost of a commit holds on average, and not for each one.
- A repeat goes by the path's text or the descriptor's number, even if that now leads to another file or
  to none. A `rename`'s two paths have to be in the same order.
- A call that fails in any way but `:conflict` leaves its transaction open, and the transaction still
  holds what the call looked at, such as a name that was missing.
- Transactions don't nest, and `fork` is refused inside one. `spawn` is never part of one, so a task
  number that a transaction found to be `:no_such_task` can become a task before it ends.
- If `transact`'s closure commits or aborts the transaction itself, its later calls take effect one by
  one, and `transact` fails with `:no_transaction`. So it can fail and still leave half of its work:
  what the closure committed, or did outside a transaction, stays. A later transaction that the closure
  leaves open or lost is aborted.
- If `view`'s closure ends the view itself, its later calls are outside it, and `view` fails with
  `:no_view`. A later view that the closure leaves open is ended. `view` never ends a transaction that its
  closure began, nor `transact` a view.
- In both cases, a closure's own failure is passed on instead. If a closure exits its task and returns,
  the failure is `:no_such_task`.
- A view keeps all that was current when it began, even what its task has no way to reach, such as
  another task's offset. `object_count` counts each old value that's kept as one object.
- `open` and `dup` search for the lowest free descriptor, which can mean passing every open one.
- A file keeps its memory when `truncate` cuts off half or less, so one that's cut down in small steps
  keeps all of it. A running task's signal queue and its table of committed descriptors keep the room that
  they've grown to.
- `exit` always succeeds for a running task, and aborts its transaction or ends its view.
- Paths are absolute, and have no empty, `.` or `..` parts. There are no links, owners or permissions.
- `list` sorts names by their bytes. A folder can't be opened.
- A file that's unlinked or replaced lives on for the descriptors that have it open.
- A file can't grow past `Kernel.new`'s `max_file_size`, which is 1 GiB unless it's given.
- A `read` that finds any bytes moves an offset, so it can conflict even outside a transaction if `fork`
  has shared that offset. A `read` or a `write` of zero bytes conflicts with nobody.
- A descriptor that was opened to append can't truncate.
- A signal is any number, and has no effect but to be received. Signals queue in the order that they
  took effect, and aren't merged.
- A signal that a transaction sends to its own task also waits for the commit.
- A transaction that finds it has no signal conflicts with anyone who sends it one, even by exiting. An
  exiting child has the rank that `rank` reported just before its `exit`.
- If the child loses that conflict, it still exits, and its signal counts as sent just after the parent's
  transaction ends. So that transaction keeps finding no signal, and any that it commits to its own task
  come first.
- A signal to a task that has exited is dropped, with no failure.
- A `Task` is just a number, so a kernel takes another kernel's task for its own task of that number.
- Task numbers aren't reused, so each task that has exited keeps a small record for the kernel's life.
