# systx

A small simulated kernel, as a Stet package, whose tasks can group file, descriptor and signal
operations into one transaction. Other tasks see all of its changes or none, so an installer is never
caught halfway through.

Add it with `stet add DIR tools/systx`, where DIR is this folder.

```stet
import tools/systx { Kernel }

fn main() {
  var kernel = Kernel.new()
  installer = kernel.spawn(priority: 1)
  server = kernel.spawn()

  kernel.transact(installer, (edit inside) => {
    inside.mkdir(installer, "/app")
    inside.write_file(installer, "/app/program", "2.0")
    inside.send_signal(installer, server, 1)
    Console.print("before: {inside.list(server, "/").size} names")  // before: 0 names
  })

  Console.print("after: {kernel.list(server, "/").size} name")  // after: 1 name
}
```

demo/main.stet goes on to a conflict and a second try. Build it with
`stet build demo/main.stet -o tmp/demo`, and run `tmp/demo`.

## Calls
Each call but `spawn` takes the task that makes it, and fails with a `systx.Error`. Your program is
the scheduler: nothing waits, and tasks interleave in the order that you make their calls.

| For | Calls |
|-|-|
| Transactions | `begin`, `commit` and `abort`, or `transact`, which commits or, on any failure, aborts |
| Views | `begin_view` and `end_view`, or `view`, which ends its view even on a failure |
| Paths | `stat`, `list`, `mkdir`, `rmdir`, `unlink`, `rename`, `read_file`, `write_file` |
| Descriptors | `open`, `close`, `dup`, `dup_onto`, `read`, `write`, `seek`, `truncate` |
| Signals | `send_signal`, `receive_signal` |
| Tasks | `spawn`, `fork`, `exit` |
| Looking on | `is_running`, `phase`, `rank`, `footprint`, and the kernel's `object_count` |

## Conflicts
An object is one name, file, folder listing, descriptor, offset or signal inbox. A transaction holds
each one that it touches until it ends, and gets a shadow copy of each that it changes. Two tasks
conflict when one would change what the other's transaction has read or changed, or when a
transaction would read what another has changed. They don't when they change different names in one
folder, or signal the same task. A read outside a transaction sees what's committed.

The higher effective rank wins. A task's level starts at its priority, and rises by one each time it
loses to a higher level. At the same level, the task that has been trying longest ranks higher.

- **`:conflict`** means that your transaction lost and was undone. Your task's system calls fail in the
  same way until you `abort`, which `transact` does for you. Let other tasks run, and try again.
- **`:busy`** means that a call outside a transaction lost, and did nothing. Try it again later.

You can catch any of the kernel's failures by name on `transact` or `view`, and a closure may also fail
with a type of your own. This loop tries again until it gets through:

```stet
hotfix = kernel.spawn(priority: 5)
kernel.begin(hotfix)
kernel.write_file(hotfix, "/app/settings", "safe")

loop {
  kernel.transact(installer, (edit inside) => {
    inside.write_file(installer, "/app/settings", "fast")
  }) catch :conflict {
    kernel.commit(hotfix)  // Run your other tasks here, so that the winner can finish.
    continue
  }

  break
}
```

A task with no transaction sees each commit whole, but one can fall between two of its calls. To read
one moment across several calls, use a view. NOTES.md has the smaller rules.

## Views
In a view, a task sees what was committed when the view began, whatever other tasks do. A view never
wins or loses a conflict, and leaves its task's rank and refused call alone. Any number of tasks may have
one, and end them in any order.

```stet
auditor = kernel.spawn()
version = kernel.view(auditor, (edit inside) => {
  inside.write_file(installer, "/app/program", "3.0")  // The installer isn't held up.
  inside.read_file(auditor, "/app/program")
})

Console.print(version.utf8_lossy())  // 2.0
```

- `stat`, `list`, `read_file`, `open` and `read` answer from the view's moment.
- A view starts with its task's descriptors and their offsets. `open`, `close`, `dup`, `dup_onto`, `read`
  and `seek` work as usual, but their effects are the view's alone, and are dropped when it ends.
- Any other path, descriptor or signal call fails with **`:read_only`**, as does an `open` that asks to
  write or create. A failure leaves the view open. Signals that are sent to the task queue as usual.
- The task's `phase` is `:viewing`. `begin`, `begin_view`, `transact`, `view` and `fork` fail with
  `:in_transaction`, and `commit` and `abort` with `:no_transaction`.
- `end_view` fails with **`:no_view`** if there's none. `exit` ends a view too.

An old value is kept only while some open view began when it was current, so end a view when you're done.

## Exit signals
Give `fork` an `exit_signal`, which can be any number, and the parent gets one signal with that number
from the child when it exits. It's sent whatever the child was doing, so a supervisor hears even of an
installer that exits partway through its transaction.

```stet
supervisor = kernel.spawn()
child = kernel.fork(supervisor, exit_signal: 17)
kernel.begin(child)
kernel.write_file(child, "/app/program", "4.0")
kernel.send_signal(child, supervisor, 1)  // This says "done", but waits for the commit.
kernel.exit(child)

while kernel.receive_signal(supervisor) is some(signal) {
  if signal.sender == child { Console.print("signal {signal.number}") }  // Just "signal 17".
}
```

- The signal joins the back of the parent's queue, or is dropped if the parent has exited.
- The child's own children don't inherit the setting.
- `exit` still always succeeds. If the parent's open transaction has found that it has no signal, the two
  conflict. A child of higher rank makes that transaction lose. Otherwise the parent gets the signal once
  the transaction ends, so **wait for a child outside a transaction**, or begin a new one for each look.

## How long a loser keeps its rank
A task's main rank counts in all of its conflicts but those of side work. It goes back to its priority,
with no seniority, when it:
- commits, or aborts a transaction that hadn't lost, unless that's side work;
- wins a conflict with a call outside a transaction; or
- repeats its refused call and gets any answer but `:busy`, even another failure. But if it has also
  lost a transaction that wasn't side work since it last went back, it's still owed that turn, and an
  unopposed repeat leaves its rank alone.

The refused call is the task's latest to get `:busy`, and going back to its priority forgets it. A repeat
is the same system call, outside a transaction, on the same paths, descriptor number or recipient,
whatever its other arguments are.

There's no time limit. **A task that never repeats its refused call keeps its rank** until it does one of
the other two, and meanwhile can beat a more urgent task over something else. To give the rank up,
`begin` and `commit` an empty transaction that isn't side work.

The kernel can't tell a second try from other work, so a task whose own calls keep taking it back to its
priority may never get through. That can happen if it opens a file and creates it on `:not_found`, since
each try's first `open` is a repeat. It can also happen if it logs each loss, whether in an ordinary
transaction, by a call that wins a conflict, or through the descriptor number that was refused.

**To be sure of a turn, make each try a transaction, and do anything between tries as side work.** The
winners still have to finish, and the tries mustn't be side work themselves. To mark a transaction as
*side work*, pass `side_work: true` to `begin` or `transact`:

```stet
kernel.transact(installer, (edit inside) => {
  inside.write_file(installer, "/log", "retrying")
}, side_work: true)
```

Side work has the task's second rank, which `rank` reports from that `begin` until the commit or abort.
That rank starts at the task's priority, and gains level and seniority as the main one does. It goes back
when side work commits, or aborts without having lost, and at no other time. Even if it loses, side work
leaves the main level, seniority and refused call as they are. It gets no help from them either, so each
piece that's contested has to climb for itself.

## Cost
A commit moves each shadow into place. It took 15 to 80 ns for each changed file, and a whole
transaction of six calls took 0.8 µs, whether beside ten other files and transactions or 100,000. An
abort, or a loss to one rival, costs about the same. test/scaling.stet prints these times.

`list` doesn't slow down with names that another task hasn't committed, or in a view with those that were
added after it began. `rmdir` and `rename` tell whether a folder is empty without looking through it.
With a `list` after each write, or an `rmdir` after each unlink, a transaction of 200,000 files took 0.1 to
0.3 s. test/folders.stet prints those.

A loser is undone during the call in which it loses, and what it had made is freed by the next system
call, whoever makes it. A commit, `end_view` or a call in a view never does either for another task.

A view copies nothing when it begins. One that opened a file and read it took about 130 ns, whether its
task had 100 files open or 100,000. A commit moves aside each old value that a view can see, which adds
some 100 to 300 ns for each, however many views are open. Outside a transaction, the first `write` or
`truncate` after a view begins may copy the file. `end_view` frees what only its view needed, in about
150 ns for each value.

Those times are averages. Now and then a commit fills a signal queue or one of the kernel's own lists,
which then moves to a larger allocation. With four million entries, that took 10 ms.

These costs do grow, so keep them out of long loops:
- `footprint` passes every object that the transaction holds. Calling it after each of 200,000 writes took
  two minutes.
- A conflict passes every transaction in the call's way, even if the call loses. Among 100,000 readers of
  one file, a loss took 250 µs.
- A file is one object, so a transaction's first `write` to it copies all of it. A log that gets one line
  from each transaction is copied for each line.
- `fork` copies a slot for each descriptor that the parent's table has grown to, even if it's closed.
- `open` and `dup` may pass every open descriptor. In a forked child, each new view may do so again.
- `list` in a transaction also passes the committed names that it has removed. In a view, it also passes
  the folder's old names that are kept for other views.

## What's proved
The proofs cover parts of "all or none" and of "the higher rank wins", and tests cover the rest. These
limits apply to every rule below:
- It isn't proved that no call panics, or that `fork` or a path, descriptor or signal call succeeds when it
  should. What a path or descriptor call answers is only tested, in a view too.
- "Call" leaves out `transact` and `view`, whose closures can make any call.
- A *committed value* is what a name, file, descriptor or offset holds outside any transaction. It leaves
  out garbage, which calls free as they go. An object is freed only if its count of references has run
  out and it isn't a name that exists. That the counts are right is only tested.

**Transactions**
- No path, descriptor or signal call in a transaction alters a committed value. Once the transaction has
  lost, those calls change nothing.
- A call that fails, as with `:busy`, alters no committed value, even outside a transaction.
- `commit` succeeds exactly when the transaction is open. It gives every object the value that the
  transaction saw.
- `abort` succeeds exactly when there's a transaction, open or lost. It alters no committed value.
- `exit` succeeds exactly when its task is running, and ends it. It alters no committed value but those
  of that task's descriptors, so an unfinished transaction's changes to files are never published.
- The store gives each of a task's transactions and views a number of its own. On every call, `transact`
  and `view` check that number before they succeed.
- No call renumbers a descriptor. Only `exit` and `abort` shorten a table of descriptors, and only their
  own task's. `abort` removes just the entries that were added since `begin`.

**Signals**
- Sending or receiving in a transaction changes nobody's queue until the commit. `abort` changes no queue,
  and drops the unsent signals.
- `commit` removes the signals that the transaction received. Each one that it sent to a task that's still
  running arrives once and in order, at the back of the queue. But if it had been told that it had no
  signal, those to its own task go ahead of any that came since.
- `receive_signal` gives the oldest signal that the task hasn't had. But once it has told a transaction
  that there's none, it gives none until that transaction ends.
- Path and descriptor calls, `begin`, `spawn` and `fork` touch no signal.
- A task's exit signal is the one that `fork` was given, and no call alters it. `spawn` gives none.
- `exit` adds that signal once to the back of the parent's queue, if the parent is running. It touches no
  other signal but the exiting task's own.

**Ranks**
- `spawn` and `fork` start both of a task's ranks at the priority that they were given.
- `begin` keeps all that either rank has gained, and the refused call. `commit` and `abort` take the rank
  that the transaction used back to the task's priority, unless it had lost, and leave the other alone.
- If a task has lost only calls outside a transaction, the one that gets `:busy` is remembered, and any
  other answer to its repeat takes the task back to its priority. That's proved of a helper which these
  calls share. That each one uses it, with the right paths, descriptor or recipient, is only tested.

**Conflicts.** These are proved of the store (core/), which calls ask for the objects that they need. That
each call asks for the right ones, and disturbs no other task's transaction or rank, is only tested.
- Only the one task that holds an object for writing can see its shadow copy.
- A commit or an abort leaves its task no hold or shadow, and leaves everyone else's alone.
- No conflict is a draw. A request for objects is granted exactly when the task outranks every
  transaction in its way. Then those lose, and every other keeps its holds and shadows.
- Each loser keeps its seniority, and rises by one level exactly if it lost to a higher level. No
  bystander's level or seniority changes, and no level is ever below its task's priority.
- A task goes back to its priority when it wins with a call outside a transaction. One that hasn't lost
  since it last went back is at its priority, and has no seniority outside a transaction.
- Side work enters conflicts with its task's second rank, and everything else with the main one. No
  conflict alters the rank that isn't in use.

**Views**
- `begin_view` succeeds exactly when `begin` would, and `end_view` exactly when there's a view. Neither
  alters a committed value, a signal or anyone's rank.
- A path, descriptor or signal call in a view changes nothing in the kernel but that view's own
  descriptors and offsets. Those that a view refuses fail with `:read_only`, whatever their arguments.
- When an old value is set aside, it's filed for each open view that could see it. Freeing one view's old
  values takes none from another. That every change sets aside what it should, and that a view still
  finds it later, is only tested.

## What's only tested
Random interleavings, and every pair of some 90 calls, are compared with a plain kernel that runs each
transaction alone, and with a referee that works out conflicts and ranks for itself. That tests:
- That each call gives the right answer and asks the store for every object that it depends on, and that
  nobody else can reach what a transaction has made. "All or none" rests on these as well as the proofs.
- That a call asks for nothing more, so tasks conflict only as described above.
- That an exiting child conflicts with its parent just when it should, and with the rank that it had.
- That an unopposed call that isn't a repeat leaves its task's rank and refused call alone.
- That no object leaks, is left behind by an abort, or is freed too soon.
- That a view answers as a whole copy of the plain kernel from its moment does, and so that every change
  keeps what it has to. That it changes no other task's answers.
- That nothing stays kept for a view that has ended, and that no view keeps what was uncommitted,
  garbage or not yet made when it began.

Other tests check:
- That `transact` commits or aborts as it should, and passes `side_work` on. Its claims, that it leaves
  no transaction of its own unfinished and ends none that was already open, are proved only for this
  package's closures.
- That `view` and `exit` end a view.
- That `transact` and `view` succeed only if their task never left the one that they began, for every
  closure of up to four steps that change its phase.
- That competing tasks whose tries are transactions all get their turn, with or without side work between
  those tries.
- That the time of a commit, an abort or a loss to one rival follows the objects touched, and that neither
  a commit nor the start of a view slows down with the number of files, descriptors or views.
- That `list` doesn't slow down with another task's uncommitted names, nor `rmdir` with anyone's.
- That neither an exit nor its parent's commit slows down with the number of children.
- That views make small writes copy a file just once, and give back the memory of what they kept.
- That a transaction copies no file that it leaves unchanged, and no bytes that `write_file` replaces.
  After its first change, a small one copies the file only to give it room to grow.
- That tasks and folders give back a large transaction's memory once it's aborted or its task exits.
- That a separate project can be released with no proof of its own. Its release proves some of this
  package's claims again, which takes up to a minute or so with an empty cache. test/release.sh tries one
  program. slow/releases.sh tries each call and this page's examples, and has to be run by hand.

Two rules are checked at run time, and breaking one would panic: that no task changes an object without
the right to, and that freeing a name takes no other out of its folder.
