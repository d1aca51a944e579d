# systx

systx is a Stet package for writing installers that other tasks can never catch halfway through. It
simulates a small kernel in memory, with files, descriptors and signals. A task opens a transaction,
makes ordinary system calls, and then commits or aborts them all together. Nothing touches your real
files.

## Your first installer
Run these commands in the folder that holds this package, which they take to be named systx. They make
a new project and add the package to it.

```sh
stet new installer tool empty
cd installer
stet add ../systx tools/systx
```

Replace src/main.stet with this program. It installs an app while a server looks on.

```stet
import tools/systx { Kernel }

fn main() {
  var kernel = Kernel.new()
  installer = kernel.spawn(priority: 1)
  server = kernel.spawn()

  kernel.transact(installer, (edit inside) => {
    inside.mkdir(installer, "/app")
    inside.write_file(installer, "/app/program", "2.0")
    inside.send_signal(installer, server, 1)
    Console.print("Before the commit, the server sees {inside.list(server, "/").size} names.")
  })

  Console.print("After it, the server sees {kernel.list(server, "/").size} name.")
}
```

Then run it.

```sh
stet run src/main.stet
```

It prints these lines.

```text
Before the commit, the server sees 0 names.
After it, the server sees 1 name.
```

`transact` commits its closure's calls, or aborts them if anything fails. The later examples on this page
can each be added to the end of that `main`, and demo/main.stet is a longer one.

## Calls
A system call names the task that makes it, and can fail with a `systx.Error`. Your program is the
scheduler, so nothing waits, and tasks interleave in the order that you make their calls. NOTES.md has
the smaller rules and the limits.

| For | Calls |
|-|-|
| Transactions | `transact`, or `begin`, `commit` and `abort` |
| Views | `view`, or `begin_view` and `end_view` |
| Paths | `stat`, `list`, `mkdir`, `rmdir`, `unlink`, `rename`, `read_file`, `write_file` |
| Descriptors | `open`, `close`, `dup`, `dup_onto`, `read`, `write`, `seek`, `truncate` |
| Signals | `send_signal`, `receive_signal` |
| Tasks | `spawn`, `fork`, `exit` |
| Looking on | `is_running`, `phase`, `rank`, `footprint`, `object_count` |

## Conflicts
An *object* is one name, file, folder listing, descriptor, offset or signal inbox. Two tasks conflict when
one would change an object that the other's transaction has read or changed, or when a transaction would
read one that another has changed. They can both change different names in one folder, or signal the
same task. A read outside a transaction sees what's committed, and disturbs nobody.

The task with the higher *rank* wins. Its level starts at its priority, and rises by one each time it
loses to a higher level. At the same level, the task that has been trying longest ranks higher.

- `:conflict` means that your transaction lost and was undone. Your task's system calls fail in the same
  way until you `abort`, which `transact` does for you.
- `:busy` means that a call outside a transaction lost, and did nothing.

In either case, let the other tasks run, and try again. To be sure of a turn, make each try a
transaction, and mark anything that you do between tries as *side work*. Side work has a rank of its own,
so it doesn't use up the one that your tries have gained.

```stet
hotfix = kernel.spawn(priority: 5)
kernel.begin(hotfix)
kernel.write_file(hotfix, "/app/settings", "safe")

loop {
  kernel.transact(installer, (edit inside) => {
    inside.write_file(installer, "/app/settings", "fast")
  }) catch :conflict {
    kernel.transact(installer, (edit inside) => {
      inside.write_file(installer, "/log", "retrying")
    }, side_work: true)

    kernel.commit(hotfix)  // Run your other tasks here, so that the winner can finish.
    continue
  }

  break
}
```

## Views
A commit can fall between two calls of a task that has no transaction. To read one moment across several
calls, use a *view*. In it, a task sees what was committed when the view began, and conflicts with nobody.

```stet
auditor = kernel.spawn()
version = kernel.view(auditor, (edit inside) => {
  inside.write_file(installer, "/app/program", "3.0")  // The installer isn't held up.
  inside.read_file(auditor, "/app/program")
})

Console.print(version.utf8_lossy())  // This prints 2.0.
```

## Exit signals
If you give `fork` an `exit_signal`, the parent gets that signal when the child exits, even partway
through a transaction. Wait for it outside a transaction, since one that has found no signal keeps
finding none.

```stet
supervisor = kernel.spawn()
child = kernel.fork(supervisor, exit_signal: 17)
kernel.begin(child)
kernel.write_file(child, "/app/program", "4.0")
kernel.send_signal(child, supervisor, 1)  // This says "done", but waits for the commit.
kernel.exit(child)

while kernel.receive_signal(supervisor) is some(signal) {
  if signal.sender == child { Console.print("signal {signal.number}") }  // This prints just 17.
}
```

## What's proved and what's only tested
SPEC.md makes three promises. Each is partly proved, and tests cover the rest.

1. **Other tasks see all of a transaction's changes or none of them.** It's proved that a transaction's
   calls change nothing that's committed, that no other task can see its private copies, and that a commit
   publishes them all. It's only tested that each call asks for every object that it depends on, and that
   nobody else can reach what a transaction has made.
2. **An abort leaves no changed byte or sent signal behind.** It's proved that an abort changes nothing
   that's committed and no queue of signals, and drops the unsent signals. An exit publishes no changes
   either. It's only tested that an abort frees what the transaction had made.
3. **In a conflict, the task with the higher effective rank always wins.** It's proved that a request for
   objects is granted exactly when its task outranks every transaction in its way. Then those lose, and no
   other is disturbed. It's only tested that each call makes just the right requests, and disturbs no other
   task's transaction or rank in any other way.

These are proved too:
- A call that fails changes nothing that's committed, and a loser's path, descriptor and signal calls
  change nothing at all.
- `begin`, `commit`, `abort`, `begin_view`, `end_view` and `exit` succeed exactly when their task is
  running and in a phase that allows them.
- A committed signal reaches a running task once and in order. A task receives its oldest first, unless its
  transaction has already found none. An exit sends a running parent the one signal that it asked for. Path
  and descriptor calls, `begin`, `spawn` and `fork` touch no signal.
- No call renumbers a descriptor.
- A loser keeps its seniority, and rises by one level exactly if it lost to a higher one. A commit takes it
  back to its priority. Side work and other work leave each other's rank alone.
- A path, descriptor or signal call in a view changes only that view's descriptors and offsets, and those
  that a view refuses fail with `:read_only`. Beginning or ending a view alters no signal or rank, and
  nothing that's committed. Ending one takes no old value from another.

The proofs have these limits:
- They don't show that no call panics, or that `fork` or a path, descriptor or signal call succeeds when
  it should.
- They leave out garbage, which is freed when its count of references runs out. That those counts are
  right is only tested.
- They leave out `transact` and `view`, whose closures can make any call. That `transact` leaves no
  transaction of its own unfinished, and ends none that was already open, is proved only for this
  package's closures. On every call, both check that they're ending what they began.
- The rule for repeating a call that got `:busy` is proved of a helper. That each call uses it rightly is
  only tested.
- Two rules are checked on every call, and breaking one would panic. No task changes an object without
  the right to, and freeing a name takes no other out of its folder.

These are only tested:
- Each call gives the right answer, in a view too, and views find every old value that they need. Tasks
  conflict just when they should, even by exiting, and ranks change at no other time. Nothing leaks or is
  freed too soon. Random runs, and every pair of some 90 calls, are compared with a plain kernel that
  runs each transaction alone, and with a referee that works out each conflict for itself.
- `transact`, `view` and `exit` end a transaction or a view as they should.
- Competing tasks whose tries are transactions all get their turn.
- A commit or an abort takes time in proportion to the objects touched, and no untouched file is copied.
  Views, listings and exits don't slow down as the kernel grows, and memory is given back, within the
  limits in NOTES.md. test/scaling.stet and test/folders.stet print the times.
- A program that uses the package can be released with no proof of its own. Its release proves some of
  the package's claims again, which can take a minute or so. test/release.sh tries one program.
  slow/releases.sh tries each call and this page's examples, and has to be run by hand.

## Finding your way in the code
| Where | What's there |
|-|-|
| systx.stet | The kernel, its tasks and their transactions |
| names.stet, descriptors.stet, signals.stet, views.stet | The other calls, each with its rules |
| sight.stet, descriptor_table.stet, view_descriptors.stet | What those calls see, in a view or not |
| repeats.stet | The rank of a call that got `:busy` |
| core/store.stet | Holds, private copies, conflicts and ranks |
| core/objects.stet, core/objects/ | What the objects mean, and when they're freed |
| core/folders.stet, core/history.stet | Each folder's names, and the old values that views need |
| tests/support/ | The plain kernel, the referee, and the trial that compares the kernel with them |
