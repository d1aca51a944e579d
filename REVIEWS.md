# Reviews

## 2027-01-08, at 88f284f
I found two slowdowns and one call that won't compile, but no wrong answer, lost data or panic. I tried:
- README.md's first three examples, from a separate project that had added the package.
- The least and greatest Int as a count, offset, size, descriptor, task, priority and signal, odd and
  Unicode paths, a 1 GiB file, a tree a million folders deep, and 20,000 tied transactions.
- Four million random steps that moved a known sum among files, with 60 tasks, exits and some 160,000
  views. Each view saw its own moment and the whole sum, the signals added up, and nothing leaked.
- 6,000 new runs against the plain kernel and the referee, with 2 to 15 tasks that shared descriptors.

### Bugs, worst first
Times are from `stet build`.

1. **An uninstall that takes 46 ms outside a transaction takes 140 s inside one.**
   - Input: make /app, and write 200,000 files, /app/0000000 to /app/0199999, in that order. Then remove
     each one, and its folder if that's now empty, as uninstallers do:
     ```stet
     names = kernel.list(task, "/app")
     kernel.begin(task)
     for name in names {
       kernel.unlink(task, "/app/{name}")
       kernel.rmdir(task, "/app") catch :not_empty {}
     }
     kernel.commit(task)
     ```
   - Right: well under a second. The same transaction takes 88 ms with the names reversed, and neither
     README.md nor NOTES.md gives such a cost.
   - Got: the right result, after 140 s. It took 1.8 s for 25,000 files, 7.6 s for 50,000 and 37 s for
     100,000.
2. **Listing an empty folder slows down with another task's uncommitted files.**
   - Input: make /app. Installer begins, writes 150,000 new files there, and commits. After each write,
     Server, which uses no transaction, calls `list` on /app.
   - Right: about a second at most. Every listing is empty, and the install alone takes 117 ms. Watching
     an install is README.md's first example, and it warns only of names from other views' moments.
   - Got: the right answers, after 93 s, or 27 s if Server is in a view. With no view, it took 2.4 s for
     25,000 files and 11 s for 50,000.
3. **A caller can't catch `:conflict` on `transact`.**
   - Input: `kernel.transact(task, (edit inside) => inside.mkdir(task, "/a")) catch :conflict {}`.
   - Right: it compiles, since README.md tells a caller of `transact` to try again after `:conflict`.
   - Got: the compile error `type-shape`. So do `catch e`, `catch systx.Error(e)`, and `catch :not_found`
     on `view`. It compiles with `catch _`, which can't tell a conflict from a lasting failure, or if the
     call is moved into a function of its own, which README.md doesn't mention.

### For the owner to decide
Each of these follows from a rule or a gap in README.md or NOTES.md. I saw each one happen.
- **Rule 5 promises more than the rules for rank give.** A priority 0 installer gets past a run of
  priority 2 transactions on its third try. It got through in none of 1,000 if, after each loss, it wrote
  a log outside a transaction while a new priority 0 task's transaction was reading that log, since that
  win takes it back to its priority. The same happened if it signaled such a task that had found no
  signal, logged in an unmarked transaction, or made both its tries and its log side work. NOTES.md
  excepts only the last.
- **A supervisor that waits inside one transaction can wait forever.** At the default priorities, it found
  no signal in a million looks after its child's exit. A signal that it then committed to itself came
  ahead of the exit signal.
- **`transact` can fail and still publish half of its work.** A closure wrote /a, aborted, and wrote /b.
  `transact` failed with `:no_transaction`, and /b existed.
- **An abandoned call keeps its rank.** A priority 0 task got `:busy` nine times on /p, and gave up. Its
  first write to /q then undid a new priority 9 transaction.
- **Each child pays for descriptors that its parent has closed.** After a task had opened 10,000 and closed
  them all, 1,000 children with no open file took ten million objects and 1.2 GiB. NOTES.md says only
  that a task's own table keeps its room.
- **A log that's appended to in transactions is copied each time.** 50,000 lines of 100 bytes took 22 s as
  side work, and 5 ms outside a transaction.
- **`open` can pass every open descriptor.** 50,000 rounds that closed descriptor 0 and opened two took 7 s.
- **Rule 3 leaves out `spawn`.** In one transaction, `send_signal` to the next task number failed with
  `:no_such_task`, and succeeded after a `spawn`.
