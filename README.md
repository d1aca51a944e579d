# systx

A small simulated kernel, as a Stet package, whose tasks can group file, descriptor and signal
operations into one transaction. Other tasks see all of its changes or none, so an installer is never
caught halfway through.

Add it with `stet add DIR tools/systx`, where DIR is this folder.

```stet
import tools/systx { Kernel }

fn main() {
  var kernel = Kernel.new()
  installer = kernel.spawn(priority: 1)
  server = kernel.spawn()

  kernel.transact(installer, (edit inside) => {
    inside.mkdir(installer, "/app")
    inside.write_file(installer, "/app/program", "2.0")
    inside.send_signal(installer, server, 1)
    Console.print("before: {inside.list(server, "/").size} names")  // before: 0 names
  })

  Console.print("after: {kernel.list(server, "/").size} name")  // after: 1 name
}
```

demo/main.stet goes on to a conflict and a second try. Build it with
`stet build demo/main.stet -o tmp/demo`, and run `tmp/demo`.

## Calls
Each call but `spawn` takes the task that makes it, and fails with a `systx.Error`. Your program is
the scheduler: nothing waits, and tasks interleave in the order that you make their calls.

| For | Calls |
|-|-|
| Transactions | `begin`, `commit` and `abort`, or `transact`, which commits or, on any failure, aborts |
| Paths | `stat`, `list`, `mkdir`, `rmdir`, `unlink`, `rename`, `read_file`, `write_file` |
| Descriptors | `open`, `close`, `dup`, `dup_onto`, `read`, `write`, `seek`, `truncate` |
| Signals | `send_signal`, `receive_signal` |
| Tasks | `spawn`, `fork`, `exit` |
| Looking on | `is_running`, `phase`, `rank`, `footprint`, and the kernel's `object_count` |

## Conflicts
An object is one name, file, folder listing, descriptor, offset or signal inbox. A transaction holds
each one that it touches until it ends, and gets a shadow copy of each that it changes. Two tasks
conflict when one would change what the other's transaction has read or changed, or when a
transaction would read what another has changed. They don't when they change different names in one
folder, or signal the same task. A read outside a transaction sees what's committed.

The higher effective rank wins. A task's level starts at its priority, and rises by one each time it
loses to a higher level. At the same level, the task that has been trying longest ranks higher.

- **`:conflict`** means that your transaction lost and was undone. Your task's system calls fail in the
  same way until you `abort`, which `transact` does for you. Let other tasks run, and try again.
- **`:busy`** means that a call outside a transaction lost, and did nothing. Try it again later.

A task with no transaction sees each commit whole, but one can fall between two of its calls. To get
one view across several calls, use a transaction. NOTES.md has the smaller rules.

## Cost
A commit moves each shadow into place. It took 8 to 20 ns for each changed file, and a whole
transaction of six calls took 0.4 µs, whether beside ten other files and transactions or 100,000.
test/scaling.stet prints these times. A file is one object, so a transaction's first `write` to it
copies all of it.

## What's proved
These are about the store (core/), which keeps every name, file, descriptor and offset.
- A commit gives every object the value that its transaction saw, and leaves others' shadows alone.
- A transaction's changes, its conflicts and its abort alter no committed value, and after an abort
  it has no hold or shadow left.
- Only the one task that holds an object for writing can see anything but its committed value.
- A request for objects is granted exactly when no transaction in its way outranks the task. Then
  those transactions lose, and every other keeps its holds and shadows.
- A loss raises the loser's level by one if the winner's is higher, and keeps its seniority. That's
  proved of the formula, and its use in the store is only tested.

Of the kernel it's proved that sending a signal in a transaction, and aborting, change nobody's
waiting signals, and that an abort drops the unsent ones.

## What's only tested
- That each system call gives the right answer and asks the store for every object that it depends on,
  and so that whole transactions are all or nothing, signals included. Random interleavings are
  compared with a plain kernel that runs each transaction alone, and checked for leaked objects.
- That competing tasks all get their turn.
- That a commit's time follows the objects touched, and that unchanged objects aren't copied.

Changing an object without the right to is checked at run time, and would panic.
