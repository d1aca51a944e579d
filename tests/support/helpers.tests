// What most tests of the kernel need.
import systx { Kernel, Task }

// Returns a new kernel, and a task in it for each priority.
pub fn kernel_with_tasks<n>(priorities: [Int; n]) -> (Kernel, [Task; n]) {
  var kernel = Kernel.new(), tasks = [Task(0); n]
  for at, priority in priorities { tasks[at] = kernel.spawn(priority) }
  (kernel, tasks)
}

pub fn read_text(edit kernel: Kernel, task: Task, path: Str) -> Text {
  kernel.read_file(task, path).into_text_lossy()
}

// Receives until there's none, and returns each signal's number and sender.
pub fn drain(edit kernel: Kernel, task: Task) -> List<(Int, Task)> {
  var signals = List<(Int, Task)>()
  while kernel.receive_signal(task) is some(signal) { signals.push((signal.number, signal.sender)) }
  signals
}
