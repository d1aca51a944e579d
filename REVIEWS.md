# Reviews
Nothing in the two reviews of 2027-01-08 is still open. Each point has been fixed, or is given as a limit in
README.md or NOTES.md.

## 2027-01-08, at 88f284f
I found two slowdowns and one call that won't compile, but no wrong answer, lost data or panic. I tried:
- README.md's first three examples, from a separate project that had added the package.
- The least and greatest Int as a count, offset, size, descriptor, task, priority and signal, odd and
  Unicode paths, a 1 GiB file, a tree a million folders deep, and 20,000 tied transactions.
- Four million random steps that moved a known sum among files, with 60 tasks, exits and some 160,000
  views. Each view saw its own moment and the whole sum, the signals added up, and nothing leaked.
- 6,000 new runs against the plain kernel and the referee, with 2 to 15 tasks that shared descriptors.

### Bugs, worst first
Times are from `stet build`.

1. **An uninstall that takes 46 ms outside a transaction takes 140 s inside one.**
   - Input: make /app, and write 200,000 files, /app/0000000 to /app/0199999, in that order. Then remove
     each one, and its folder if that's now empty, as uninstallers do:
     ```stet
     names = kernel.list(task, "/app")
     kernel.begin(task)
     for name in names {
       kernel.unlink(task, "/app/{name}")
       kernel.rmdir(task, "/app") catch :not_empty {}
     }
     kernel.commit(task)
     ```
   - Right: well under a second. The same transaction takes 88 ms with the names reversed, and neither
     README.md nor NOTES.md gives such a cost.
   - Got: the right result, after 140 s. It took 1.8 s for 25,000 files, 7.6 s for 50,000 and 37 s for
     100,000.
2. **Listing an empty folder slows down with another task's uncommitted files.**
   - Input: make /app. Installer begins, writes 150,000 new files there, and commits. After each write,
     Server, which uses no transaction, calls `list` on /app.
   - Right: about a second at most. Every listing is empty, and the install alone takes 117 ms. Watching
     an install is README.md's first example, and it warns only of names from other views' moments.
   - Got: the right answers, after 93 s, or 27 s if Server is in a view. With no view, it took 2.4 s for
     25,000 files and 11 s for 50,000.
3. **A caller can't catch `:conflict` on `transact`.**
   - Input: `kernel.transact(task, (edit inside) => inside.mkdir(task, "/a")) catch :conflict {}`.
   - Right: it compiles, since README.md tells a caller of `transact` to try again after `:conflict`.
   - Got: the compile error `type-shape`. So do `catch e`, `catch systx.Error(e)`, and `catch :not_found`
     on `view`. It compiles with `catch _`, which can't tell a conflict from a lasting failure, or if the
     call is moved into a function of its own, which README.md doesn't mention.

### For the owner to decide
Each of these follows from a rule or a gap in README.md or NOTES.md. I saw each one happen.
- **Rule 5 promises more than the rules for rank give.** A priority 0 installer gets past a run of
  priority 2 transactions on its third try. It got through in none of 1,000 if, after each loss, it wrote
  a log outside a transaction while a new priority 0 task's transaction was reading that log, since that
  win takes it back to its priority. The same happened if it signaled such a task that had found no
  signal, logged in an unmarked transaction, or made both its tries and its log side work. NOTES.md
  excepts only the last.
- **A supervisor that waits inside one transaction can wait forever.** At the default priorities, it found
  no signal in a million looks after its child's exit. A signal that it then committed to itself came
  ahead of the exit signal.
- **`transact` can fail and still publish half of its work.** A closure wrote /a, aborted, and wrote /b.
  `transact` failed with `:no_transaction`, and /b existed.
- **An abandoned call keeps its rank.** A priority 0 task got `:busy` nine times on /p, and gave up. Its
  first write to /q then undid a new priority 9 transaction.
- **Each child pays for descriptors that its parent has closed.** After a task had opened 10,000 and closed
  them all, 1,000 children with no open file took ten million objects and 1.2 GiB. NOTES.md says only
  that a task's own table keeps its room.
- **A log that's appended to in transactions is copied each time.** 50,000 lines of 100 bytes took 22 s as
  side work, and 5 ms outside a transaction.
- **`open` can pass every open descriptor.** 50,000 rounds that closed descriptor 0 and opened two took 7 s.
- **Rule 3 leaves out `spawn`.** In one transaction, `send_signal` to the next task number failed with
  `:no_such_task`, and succeeded after a `spawn`.

## 2027-01-08, at 563c141
This second review of the same code looked where the first didn't, and doesn't repeat its findings. I found
that many callers can't be released, and two more slowdowns, but no wrong answer, lost data or panic. I
tried:
- `stet release`, of the package and of separate projects that had added it.
- 20,000 random runs of 400 calls against a new model, which shares no code with the tests' plain kernel.
  They had some 96,000 commits and 73,000 views. It checked each answer and that nothing leaked, but not who
  won a conflict.
- One task's `transact` and `view` inside another's `transact`, a closure with its own type of failure, and a
  copy of a kernel.
- A million each of sparse writes, truncates, missing names, renames, dups and signals, in a transaction and
  outside one, with a view open, and a chain of a million forks.

### Bugs, worst first
Times are from `stet build`.

1. **A program that calls `exit` or ends a view can't be released.**
   - Input: make a project with `stet new app tool`, remove its sample rules and tests, and run
     `stet add DIR tools/systx`. Put this in src/main.stet, and run `stet release`:
     ```stet
     import tools/systx { Kernel }

     fn main() {
       var kernel = Kernel.new()
       kernel.exit(kernel.spawn())
     }
     ```
   - Right: it's released, as README.md's first example is. SPEC.md asks for "a package that other programs
     import", and a release is how they ship.
   - Got: `release: FAILED: the claim at deps/tools.systx/core/moments.stet:91 isn't proved.` That took 38 s
     with an empty `STET_CACHE`. README.md's examples of a view and of an exit signal fail in the same way,
     as do `begin_view` and `end_view`. `stet prove --thorough` failed too, and copying the package's
     proofs/found/ into the project didn't help. `stet build` works, and so does the package's own release.
2. **A loss takes longer the more transactions have read the same file.**
   - Input: write /version. Spawn 200,000 tasks, and have each one `begin` and `read_file` it. Then, newest
     first, each calls `write_file` on it, and commits, or aborts if that got `:conflict`.
   - Right: well under a second. It takes 25 ms oldest first, with the same winner and losers. README.md
     says that a transaction took 0.8 µs beside ten others or 100,000, and that a loss costs about the same.
   - Got: one winner, as there should be, after 105 s. It took 1.4 s for 25,000 tasks, 5.6 s for 50,000 and
     25 s for 100,000, which is 250 µs for each loss.
3. **An install that takes 89 ms takes two minutes if it watches its `footprint`.**
   - Input: make /app, `begin`, write 200,000 new files there, and commit. Call `footprint` after each
     write, as a progress meter or a limit on a transaction's size would.
   - Right: well under a second. The answer is two counts, and neither README.md nor NOTES.md gives a cost
     for it.
   - Got: the install finished after 119 s. It took 1.6 s for 25,000 files, 7.8 s for 50,000 and 30 s for
     100,000.

### For the owner to decide
Most of these follow from a rule or a gap in README.md or NOTES.md. I saw each one happen.
- **The rule for repeats can starve a task that wins no conflict at all, against rule 5.** A priority 0 task
  with no transaction got past a run of priority 2 transactions on its third try, but in none of 1,000 in
  either of these cases:
  - They each list /, and it opens /p, or creates it if that fails with `:not_found`. It does nothing between
    tries. Each try's first `open` counts as a repeat of the last try's refused one.
  - They each write /p, and it appends to /p by `open`, `write` and `close`, and logs each `:busy` to its own
    /log in the same way. Both files get descriptor 0, so the log's `write` counts as the repeat. Logging by
    `write_file` lets it through.
- **An urgent installer can lose once to each task that waited for its last install.** 1,000 priority 0 tasks
  each got `:busy` nine times during one priority 9 transaction. Coming back one at a time, they undid that
  installer's next 1,000.
- **`transact` can succeed with half of its work.** A closure wrote /one, aborted, began again and wrote /two.
  `transact` succeeded, and only /two existed. NOTES.md says that it fails if its closure aborts.
- **A call that loses can still undo another's transaction.** A priority 1 `rename` of /x to /d/x undid a
  priority 0 transaction that had unlinked /x, and then lost to a priority 2 one that had listed /d.
- **A kernel takes another kernel's task for its own.** `exit` of a second kernel's first task ended the first
  kernel's first task, with no failure.
- **A view's `open` is slow in a forked child.** With 100,000 files open, 100,000 views that each opened and
  read a file took 20 ms in the parent, and 31 s in its child. README.md gives 130 ns for such a view.
- **A view's `list` of a removed folder can slow down with an unrelated folder.** After a transaction removed
  /old and its one file, and a new /app got 150,000 files, listing /old took 300 µs. It took 5 µs if /old was
  removed outside a transaction. This is akin to the first review's bug 2.
- **A file that's cut down in small steps keeps all of its memory.** Twenty 64 MiB files, each cut to 4 KiB
  before the next was written, peaked at 1,344 MiB in steps of 4 KiB, and at 128 MiB with one cut each.
