// A plain version of the kernel, with no transactions, shadows or holds. It runs one task's batch
// of calls at a time, which is how a transaction has to look to everyone.
import systx { Access, Creation, Error, Status }

pub const max_file_size = 12

// A task is its position among the tasks that have been started.
pub type Call =
  | stat(Text)
  | list(Text)
  | mkdir(Text)
  | rmdir(Text)
  | unlink(Text)
  | rename(Text, Text)
  | read_file(Text)
  | write_file(Text, List<u8>)
  | open(Text, Access, Creation)
  | close(Int)
  | dup(Int)
  | dup_onto(Int, Int)
  | read(Int, Int)
  | write(Int, List<u8>)
  | seek(Int, Int)
  | truncate(Int, Int)
  | send_signal(Int, Int)
  | receive_signal

pub type Answer =
  | done
  | failed(Error)
  | status(Status)
  | names(List<Text>)
  | bytes(List<u8>)
  | descriptor(Int)
  | signal(Int, Int)
  | no_signal

pub type Node = folder | file(Int)
pub data Opened { file: Int, access: Access, offset: Int = 0 }
pub data PlainTask { descriptors: Map<Int, Int> = Map(), signals: List<Answer> = [] }

pub data PlainKernel {
  nodes: Map<Text, Node> = Map.of_pairs([("/", Node.folder)]),
  files: List<List<u8>> = [],
  opened: List<Opened> = [],
  tasks: List<PlainTask> = [],
}

// The batch's signals arrive when it ends.
pub fn PlainKernel.run(edit self, task: Int, calls: [Call]) -> List<Answer> {
  var answers = List<Answer>()
  for call in calls {
    answers.push(@answer(task, call) catch reason { :failed(reason) })
  }

  for call in calls {
    if call is :send_signal(to, number) { @tasks[to].signals.push(:signal(number, task)) }
  }

  answers
}

fn parent(path: Str) -> Str {
  (folder, _) = path.cut_last('/')
  if folder == "" { "/" } else { folder }
}

fn PlainKernel.find(self, path: Str) -> Node? fails Error {
  if path != "/" and (@find(parent(path)) else fail :not_found) != :folder { fail :not_a_folder }
  @nodes.get(path)
}

fn PlainKernel.find_file(self, path: Str) -> Int? fails Error {
  match try @find(path) {
    :folder => fail :is_a_folder
    :file(file) => file
  }
}

fn PlainKernel.names(self, folder: Str) -> List<Text> fails Error {
  if (@find(folder) else fail :not_found) != :folder { fail :not_a_folder }
  inside = @nodes.keys().filter(path => path != "/" and parent(path) == folder)
  inside.map(path => "{path.split('/').last() else panic("a path has a part")}").sorted()
}

fn PlainKernel.create(edit self, path: Str) -> Int {
  @files.push([])
  @nodes[path] = :file(@files.size - 1)
  @files.size - 1
}

fn PlainKernel.opened_as(self, task: Int, descriptor: Int) -> Int fails Error {
  @tasks[task].descriptors.get(descriptor) else fail :bad_descriptor
}

fn PlainKernel.new_descriptor(edit self, task: Int, opened: Int) -> Answer {
  var lowest = 0
  while @tasks[task].descriptors.has(lowest) { lowest += 1 }
  @tasks[task].descriptors[lowest] = opened
  :descriptor(lowest)
}

fn PlainKernel.rename(edit self, from: Str, to: Str) fails Error {
  if from == "/" or to == "/" { fail :invalid_argument }
  moved = @find(from) else fail :not_found
  replaced = @find(to)
  if from == to { return }
  if to.starts_with("{from}/") { fail :invalid_argument }
  if moved != :folder { _ = @find_file(to) }
  if moved == :folder and replaced is not none and @names(to) != [] { fail :not_empty }
  for path, node in copy @nodes {
    if path == from or path.starts_with("{from}/") {
      @nodes.swap_remove(path)
      @nodes["{to}{path[from.size..]}"] = node
    }
  }
}

fn PlainKernel.answer(edit self, task: Int, call: Call) -> Answer fails Error {
  match call {
    :stat(path) => return match @find(path) else fail :not_found {
      :folder => :status(:folder)
      :file(file) => :status(:file(@files[file].size))
    }
    :list(path) => return :names(@names(path))
    :mkdir(path) => {
      if @find(path) is not none { fail :exists }
      @nodes[path] = :folder
    }
    :rmdir(path) => {
      if path == "/" { fail :invalid_argument }
      if @names(path) != [] { fail :not_empty }
      @nodes.swap_remove(path)
    }
    :unlink(path) => {
      if @find_file(path) is none { fail :not_found }
      @nodes.swap_remove(path)
    }
    :rename(from, to) => @rename(from, to)
    :read_file(path) => return :bytes(@files[@find_file(path) else fail :not_found])
    :write_file(path, bytes) => {
      file = @find_file(path) else @create(path)
      @files[file] = bytes
    }
    :open(path, access, create) => {
      found = @find_file(path)
      if found is none and create == :existing { fail :not_found }
      if found is not none and create == :exclusive { fail :exists }
      file = found else @create(path)
      @opened.push(Opened { file, access })
      return @new_descriptor(task, @opened.size - 1)
    }
    :close(descriptor) => {
      _ = @opened_as(task, descriptor)
      @tasks[task].descriptors.swap_remove(descriptor)
    }
    :dup(descriptor) => return @new_descriptor(task, @opened_as(task, descriptor))
    :dup_onto(descriptor, onto) => {
      _ = @opened_as(task, onto)
      @tasks[task].descriptors[onto] = @opened_as(task, descriptor)
    }
    :read(descriptor, count) => {
      edit opened = @opened[@opened_as(task, descriptor)]
      if opened.access is :write | :append { fail :bad_descriptor }
      var bytes = List<u8>()
      while bytes.size < count and @files[opened.file].get(opened.offset) is some(byte) {
        bytes.push(byte)
        opened.offset += 1
      }

      return :bytes(bytes)
    }
    :write(descriptor, bytes) => {
      edit opened = @opened[@opened_as(task, descriptor)]
      if opened.access == :read { fail :bad_descriptor }
      edit file = @files[opened.file]
      start = if opened.access == :append { file.size } else { opened.offset }
      if bytes.size > 0 and start + bytes.size > max_file_size { fail :too_large }
      for at, byte in bytes {
        while file.size <= start + at { file.push(0) }
        file[start + at] = byte
        opened.offset = start + at + 1
      }
    }
    :seek(descriptor, offset) => @opened[@opened_as(task, descriptor)].offset = offset
    :truncate(descriptor, size) => {
      opened = @opened[@opened_as(task, descriptor)]
      if opened.access is :read | :append { fail :bad_descriptor }
      if size > max_file_size { fail :too_large }
      @files[opened.file] = List.filled_by(size, at => @files[opened.file].get(at) else 0)
    }
    :send_signal(_, _) => {}
    :receive_signal => {
      return if @tasks[task].signals == [] { :no_signal } else { @tasks[task].signals.remove(0) }
    }
  }

  :done
}
