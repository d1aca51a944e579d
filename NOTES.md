# Notes

## Open questions about the spec
None.

## Rules that always hold
1. Other tasks see all of my transaction's changes or none of them, even if they use no transactions. Once
   a task has seen any of them, it sees them all from then on.
2. If my transaction aborts, or loses a conflict, it leaves no changed byte or sent signal behind.
3. Nothing that my transaction has read changes under it, so nobody's update is lost. This leaves out
   whether a task number is in use yet, which `spawn` or another task's `fork` can change.
4. In a conflict, the task with the higher effective rank wins, and `rank` reports that rank.
5. If I keep losing and trying again, I get my turn as long as the winners' transactions end, however much
   side work I commit or abort between my tries. This leaves out a task whose own calls take it back to
   its priority first, since the kernel can't tell a second try from other work. That can happen if it:
   - opens a file outside a transaction and creates it on `:not_found`, as each first `open` is a repeat;
   - logs each loss in an ordinary transaction, by a call that wins a conflict, or through the descriptor
     number that was refused; or
   - makes its tries side work, and other side work gets through between them.
6. My commits take time in proportion to the objects that I touched and the signals that I sent or
   received, however many views are open, and no object that I didn't change is copied. The time is an
   average, since a commit can fill a signal queue or one of the kernel's lists, which then has to move.
7. If all that I lost was a call outside a transaction, then once my repeat of it gets any answer but
   `:busy`, even another failure, I rank as if I'd never lost.
8. In a view, I see exactly what was committed when it began, apart from my own descriptor calls,
   whatever other tasks do.
9. My view changes no answer to another task's system call, and leaves nothing behind.
10. Old bytes and objects are kept for views only while some open view began when they were current.
11. If I ask to hear of my child's exit, and I keep running, I get exactly one signal for it, and never
    before the child has exited.
12. If `transact` succeeds, it has committed the very transaction that it began. If `view` succeeds, my
    task was in that one view throughout.
13. I can release a program that makes any of the package's calls, with no proof of my own.
14. My `list` beside another task's install, and my `rmdir` during my own uninstall, get no slower as
    that work grows.

## Other rules
### Transactions and conflicts
- A transaction holds each object that it touches until it ends. A call that fails in any way but
  `:conflict` leaves it open, and still holding what the call looked at, such as a missing name.
- Transactions don't nest, and `fork` is refused inside one. `spawn` is never part of one.
- Storing what was already there is a change. `write`, `write_file`, `seek` and `truncate` conflict
  whatever the old value was, and a `rename` onto a name that exists conflicts with a listing of its folder.
- A `read` that finds any bytes moves an offset, so it can conflict even outside a transaction if `fork`
  has shared that offset. A `read` or a `write` of zero bytes conflicts with nobody.
- A call in a transaction may beat one rival and then lose to another, and the first stays lost. It
  settles a conflict over each thing that it looks at as it gets there, and then those over all of its
  changes at once.
- The kernel's failures can be caught by name on `transact` and `view`. A closure's own failure, of any
  type, is passed on in place of those below.
- If a closure ends its own transaction or view, its later calls are outside it, and the failure is
  `:no_transaction` or `:no_view`. So `transact` can fail and still leave half of its work. If the closure
  exits its task, the failure is `:no_such_task`.
- `transact` aborts a later transaction that its closure leaves open or lost, and `view` ends a later
  view. Neither ends the other kind.

### Ranks
- A loser never rises past the winner's level. So a transaction that never ends keeps its objects from
  every later task that isn't more urgent, until it's aborted or its task exits.
- An urgent task can lose once to each task that climbed to its level while waiting for its last
  transaction, since those have been trying longer.
- A task's main rank goes back to its priority, with no seniority, when it commits, or aborts without
  having lost, unless that's side work. It also does when the task wins a conflict with a call outside a
  transaction, and by rule 7. But a task that has since its last turn also lost a transaction, other than
  side work, is still owed that turn, so an unopposed repeat leaves its rank alone.
- The refused call is the task's latest to get `:busy`, and going back to its priority forgets it. A
  repeat is the same call, outside a transaction, on the same paths in the same order, descriptor number
  or recipient. Its other arguments don't matter, and nor does what the path or number leads to by now.
- Rank has no time limit, so a task that never repeats its refused call can use it to beat a more urgent
  task over something else. To give it up, commit an empty transaction that isn't side work.
- All of a task's side work shares its second rank, which `rank` reports from that `begin` until the commit
  or abort. It starts at the task's priority and climbs as the main one does. It goes back only when side
  work commits, or aborts without having lost.
- Side work leaves the main rank and the refused call alone, even if it loses. It gets no help from them
  either, so each piece that's contested has to climb for itself.

### Views
- A view allows `stat`, `list`, `read_file`, `open`, `close`, `dup`, `dup_onto`, `read` and `seek`. It
  starts with its task's descriptors and offsets, and its changes to them are dropped when it ends.
- Any other path, descriptor or signal call fails with `:read_only`, as does an `open` that asks to write
  or create. A failure leaves the view open, and signals that are sent to the task queue as usual.
- In a view, `phase` is `:viewing`. `begin`, `begin_view`, `transact`, `view` and `fork` fail with
  `:in_transaction`, and `commit` and `abort` with `:no_transaction`. Outside one, `end_view` fails with
  `:no_view`.
- A view leaves its task's rank and refused call alone. Any number of tasks may have one, and end them in
  any order.
- A view keeps all that was current when it began, even what its task can't reach, so end it when you're
  done. `object_count` counts each old value that's kept as one object.

### Files, signals and tasks
- Paths are absolute, and have no empty, `.` or `..` parts. There are no links, owners or permissions.
- `list` sorts names by their bytes. A folder can't be opened.
- A file that's unlinked or replaced lives on for the descriptors that have it open.
- A file can't grow past `Kernel.new`'s `max_file_size`, which is 1 GiB unless it's given.
- A descriptor that was opened to append can't truncate.
- A signal is any number, and has no effect but to be received. Signals queue in the order that they took
  effect, and aren't merged. One that a transaction sends to its own task also waits for the commit.
- A signal to a task that has exited is dropped, with no failure. That includes an exit signal.
- `exit` always succeeds for a running task, and aborts its transaction or ends its view. A child's own
  children don't inherit its `exit_signal`.
- A transaction that finds it has no signal conflicts with anyone who sends it one. That includes an
  exiting child, which has the rank that `rank` reported just before. If the child loses, it still exits,
  and its signal counts as sent just after that transaction ends, behind any that it commits to its own task.
- A `Task` is just a number, so a kernel takes another kernel's task for its own task of that number.

### Time and memory
- An abort, or a loss to one rival, costs about as much as a commit. But a conflict passes every
  transaction in the call's way, even if the call loses.
- A winner's call undoes its loser, and the next call frees all that the loser made, however urgent that
  caller is. A commit, `end_view` or a call in a view does neither for another task, and an `exit` that
  wins does both at once.
- `footprint` passes every object that the transaction holds, so keep it out of long loops.
- A file is one object, so a transaction's first `write` to it copies all of it, even to add one line to a
  log. Later small changes copy it only to give it room to grow, and `write_file` copies no old bytes.
- Beginning a view copies nothing, and takes no longer with more files or descriptors. A commit moves aside
  each old value that a view can see, and `end_view` frees each that only its view needed. Outside a
  transaction, the first `write` or `truncate` after a view begins may copy the file.
- `open` and `dup` may pass every open descriptor to find the lowest free one. In a forked child, each new
  view may do so again.
- `fork` copies a slot for each descriptor that the parent's table has grown to, even if it's closed.
- Neither an exit nor its parent's commit slows down with the number of children.
- `list` in a transaction also passes the committed names that it has removed. In a view, it passes the
  folder's old names that are kept for other views, but none that were added after it began. `rmdir` and
  `rename` tell whether a folder is empty without looking through it.
- Tasks and folders give back a large transaction's memory once it's aborted or its task exits. But a
  running task's signal queue and its table of committed descriptors keep the room that they've grown to.
- A file keeps its memory when `truncate` cuts off half or less, so one that's cut down in small steps
  keeps all of it.
- Task numbers aren't reused, so each task that has exited keeps a small record for the kernel's life.
