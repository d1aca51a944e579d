#!/bin/sh
# Releases separate projects that use the package: README.md's examples, each call alone, and all
# of the calls together. What a release has to prove depends on what the program reaches, so one
# that passes says little about the others.
#
# Run it from the package's folder after a change to the code or its claims. With an argument, it
# releases just the programs whose names contain that.
set -eu
. test/support/caller.sh

calls='kernel.begin(task)
kernel.commit(task)
kernel.abort(task)
kernel.transact(task, (edit inside) => inside.mkdir(task, "/a"))
kernel.begin_view(task)
kernel.end_view(task)
_ = kernel.view(task, (edit inside) => inside.list(task, "/"))
_ = kernel.stat(task, "/a")
_ = kernel.list(task, "/a")
kernel.mkdir(task, "/a")
kernel.rmdir(task, "/a")
kernel.unlink(task, "/a")
kernel.rename(task, "/a", "/b")
_ = kernel.read_file(task, "/a")
kernel.write_file(task, "/a", "1")
_ = kernel.open(task, "/a", :read_write, :if_missing)
kernel.close(task, 0)
_ = kernel.dup(task, 0)
kernel.dup_onto(task, 0, 1)
_ = kernel.read(task, 0, 1)
kernel.write(task, 0, "1")
kernel.seek(task, 0, 1)
kernel.truncate(task, 0, 1)
kernel.send_signal(task, task, 1)
_ = kernel.receive_signal(task)
_ = kernel.spawn(Int(task))
_ = kernel.fork(task, exit_signal: 1)
kernel.exit(task)
_ = kernel.is_running(task)
_ = kernel.phase(task)
_ = kernel.rank(task)
_ = kernel.footprint(task)
_ = kernel.object_count() + Int(task)'

for name in $(sed -n 's/^pub fn Kernel\.\([a-z_]*\).*/\1/p' ./*.stet | grep -vx new); do
  case $calls in
    *"kernel.$name("*) ;;
    *) echo "This script doesn't call $name." && exit 1 ;;
  esac
done

only=${1-}
status=0
check() {
  case $1 in
    *"$only"*) release "$1" ;;
    *) cat > /dev/null ;;
  esac
}

program 'kernel.begin_view(task)' 'kernel.end_view(task)' | check "a view by hand" || status=1
examples 'Views|Exit signals' | check "README.md's view and exit signal" || status=1
examples . | check "all of README.md's examples" || status=1
program "$calls" | check "every call" || status=1

# `transact` and `view` are proved anew for each closure, even one that the prover can't see into.
body=$(echo "$calls" | sed 's/kernel/outer/; s/^/  /')
for wrapper in transact view; do
  program "kernel.$wrapper(task, (edit outer) => {" "$body" '})' |
    check "all calls inside $wrapper" || status=1
done

check "nested and recursive closures" <<'END' || status=1
import tools/systx { Kernel, Task }

data GaveUp {}

fn churn(edit kernel: Kernel, task: Task, depth: Int) {
  if depth == 0 { return }
  for name in kernel.list(task, "/") { kernel.unlink(task, "/{name}") }
  kernel.abort(task)
  kernel.exit(kernel.fork(task))
  kernel.begin(task)
  churn(edit kernel, task, depth - 1)
}

fn main() {
  var kernel = Kernel.new()
  (task, reader) = (kernel.spawn(), kernel.spawn())
  kernel.view(reader, (edit outer) => {
    outer.transact(task, (edit inner) => {
      churn(edit inner, task, 3)
      if inner.list(reader, "/").is_empty() { fail GaveUp {} }
      inner = Kernel.new()
    })
  })
}
END

while read -r call; do
  program "$call" | check "just $call" || status=1
done <<END
$calls
END

exit $status
