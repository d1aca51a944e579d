// An installer upgrades an app while a server, which uses no transactions, keeps looking at it. An
// urgent hotfix gets in the way of the installer's first try.
import systx { Kernel, Task }

const app_files: List<Text> = ["/app/program", "/app/settings"]

fn install(edit kernel: Kernel, installer: Task, server: Task, version: Str) {
  for path in app_files { kernel.write_file(installer, path, version) }
  kernel.send_signal(installer, server, 1)  // This tells the server to reload.
}

fn report(edit kernel: Kernel, server: Task, moment: Str) {
  versions = app_files.map(path => kernel.read_file(server, path).into_text_lossy())
  signal = if kernel.receive_signal(server) is none { "no signal" } else { "a signal" }
  Console.print("{moment}: the server sees {versions.join(" and ")}, and has {signal}")
}

fn main() {
  var kernel = Kernel.new()
  server = kernel.spawn()
  installer = kernel.spawn()
  hotfix = kernel.spawn(priority: 5)
  kernel.mkdir(installer, "/app")
  for path in app_files { kernel.write_file(installer, path, "1.0") }

  kernel.begin(installer)
  install(edit kernel, installer, server, "2.0")
  report(edit kernel, server, "During the upgrade")

  // transact commits the calls, or aborts them if anything fails.
  kernel.transact(hotfix, (edit inside) => install(edit inside, hotfix, server, "1.1"))
  report(edit kernel, server, "After the hotfix")

  kernel.commit(installer) catch :conflict {
    kernel.abort(installer)
    Console.print("The installer lost, and its level rose to {kernel.rank(installer).level}")
    report(edit kernel, server, "After the abort")
    kernel.transact(installer, (edit inside) => install(edit inside, installer, server, "2.0"))
  }

  report(edit kernel, server, "After the second try")
}
