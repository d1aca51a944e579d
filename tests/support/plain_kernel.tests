// A plain version of the kernel, with no transactions, shadows or holds. It runs one task's batch
// of calls at a time, which is how a transaction has to look to everyone. It notes what each call
// reads and changes, which is all that a transaction has any reason to hold or copy.
import systx { Access, Creation, Error, Status }

pub const max_file_size = 12

// A task goes by its `id`, which is its position among the tasks that have been started.
pub type Call =
  | stat(Text)
  | list(Text)
  | mkdir(Text)
  | rmdir(Text)
  | unlink(Text)
  | rename(Text, Text)
  | read_file(Text)
  | write_file(Text, List<u8>)
  | open(Text, Access, Creation)
  | close(Int)
  | dup(Int)
  | dup_onto(Int, Int)
  | read(Int, Int)
  | write(Int, List<u8>)
  | seek(Int, Int)
  | truncate(Int, Int)
  | send_signal(Int, Int)
  | receive_signal

pub type Answer =
  | done
  | failed(Error)
  | status(Status)
  | names(List<Text>)
  | bytes(List<u8>)
  | descriptor(Int)
  | signal(Int, Int)
  | no_signal

// The objects that README.md lists. A name is in a folder, and a descriptor belongs to a task.
pub type Object =
  | name(Int, Text)
  | file(Int)
  | listing(Int)
  | descriptor(Int, Int)
  | offset(Int)
  | inbox(Int)

pub data Use { object: Object, is_change: Bool }

// The uses that a call makes at one moment, so that it needs all of them or none.
pub type Step = List<Use>

fn reading(object: Object) -> Use { Use { object, is_change: false } }

fn changing(object: Object) -> Use { Use { object, is_change: true } }

pub type Node = folder(Int) | file(Int)
pub data Opened { file: Int, access: Access, offset: Int = 0 }

pub data PlainTask {
  descriptors: Map<Int, Int> = Map(),
  signals: List<Answer> = [],
  has_exited: Bool = false,

  // The parent that asked to hear of this task's exit, and the signal's number.
  exit_signal: (Int, Int)? = none,
}

pub data PlainKernel {
  nodes: Map<Text, Node> = Map.of_pairs([("/", Node.folder(0))]),
  folder_count: Int = 1,
  files: List<List<u8>> = [],
  opened: List<Opened> = [],
  tasks: List<PlainTask> = [],

  // The steps of each call in the latest batch.
  steps: List<List<Step>> = [],
}

// The batch's signals arrive when it ends.
pub fn PlainKernel.run(edit self, id: Int, calls: [Call]) -> List<Answer> {
  var answers = List<Answer>()
  @steps.clear()
  for call in calls {
    @steps.push([])
    answers.push(@answer(id, call) catch reason { :failed(reason) })
  }

  for call in calls {
    if call is :send_signal(to, number) { @tasks[to].signals.push(:signal(number, id)) }
  }

  answers
}

// Returns the steps that a batch's last call would take. They leave out the objects that the batch
// itself makes, which no other task can reach.
pub fn PlainKernel.last_steps(self, id: Int, calls: [Call]) -> List<Step> {
  var future = copy self
  _ = future.run(id, calls)
  future.steps[calls.size - 1].map(step => step.filter(use => @has(use.object)))
}

fn PlainKernel.has(self, object: Object) -> Bool {
  match object {
    :name(folder, _) | :listing(folder) => folder < @folder_count
    :file(file) => file < @files.size
    :offset(opened) => opened < @opened.size
    :descriptor(_, _) | :inbox(_) => true
  }
}

fn PlainKernel.note(edit self, take step: Step) { @steps[@steps.size - 1].push(step) }

fn last_part(path: Str) -> Text { path.split('/').last() else panic("a path has a part") }

fn parent(path: Str) -> Str {
  (folder, _) = path.cut_last('/')
  if folder == "" { "/" } else { folder }
}

fn is_well_formed(path: Str) -> Bool {
  path == "/"
    or (path.starts_with("/") and path[1..].split('/').all(text => text is not "" | "." | ".."))
}

// The plain kernel has no `:bad_path`, so trials use only well-formed paths. tests/phases.tests
// tries the others.
fn PlainKernel.find(edit self, path: Str) -> Node? fails Error {
  require is_well_formed(path)

  if path != "/" {
    folder = @find_folder(parent(path))
    @note([reading(:name(folder, last_part(path)))])
  }

  @nodes.get(path)
}

fn PlainKernel.find_folder(edit self, path: Str) -> Int fails Error {
  :folder(folder) = (@find(path) else fail :not_found) else fail :not_a_folder
  folder
}

// Returns what it takes to add, replace or remove a name whose folder has been found.
fn PlainKernel.relinking(self, path: Str) -> Step {
  :folder(folder) = @nodes[parent(path)] else panic("a name is in a folder")
  [changing(:name(folder, last_part(path))), changing(:listing(folder))]
}

fn PlainKernel.find_file(edit self, path: Str) -> Int? fails Error {
  match try @find(path) {
    :folder(_) => fail :is_a_folder
    :file(file) => file
  }
}

fn PlainKernel.names(edit self, folder: Str) -> List<Text> fails Error {
  listing = @find_folder(folder)
  @note([reading(:listing(listing))])
  inside = @nodes.keys().filter(path => path != "/" and parent(path) == folder)
  inside.map(path => last_part(path)).sorted()
}

fn PlainKernel.create(edit self, path: Str) -> Int {
  @note(@relinking(path) + [changing(:file(@files.size))])
  @files.push([])
  @nodes[path] = :file(@files.size - 1)
  @files.size - 1
}

fn PlainKernel.opened_as(self, id: Int, descriptor: Int) -> Int fails Error {
  @tasks[id].descriptors.get(descriptor) else fail :bad_descriptor
}

fn PlainKernel.new_descriptor(edit self, id: Int, opened: Int) -> Answer {
  var lowest = 0
  while @tasks[id].descriptors.has(lowest) { lowest += 1 }
  @note([changing(:descriptor(id, lowest))])
  @tasks[id].descriptors[lowest] = opened
  :descriptor(lowest)
}

fn PlainKernel.rename(edit self, from: Str, to: Str) fails Error {
  if from == "/" or to == "/" { fail :invalid_argument }
  moved = @find(from) else fail :not_found
  replaced = @find(to)
  if from == to { return }
  if to.starts_with("{from}/") { fail :invalid_argument }
  if moved is :file(_) { _ = @find_file(to) }
  if moved is :folder(_) and replaced is not none and @names(to) != [] { fail :not_empty }
  @note(@relinking(from) + @relinking(to))
  for path, node in copy @nodes {
    if path == from or path.starts_with("{from}/") {
      @nodes.swap_remove(path)
      @nodes["{to}{path[from.size..]}"] = node
    }
  }
}

fn PlainKernel.contents(edit self, file: Int) -> List<u8> {
  @note([reading(:file(file))])
  @files[file]
}

fn PlainKernel.read(edit self, opened: Int, count: Int) -> List<u8> fails Error {
  Opened { file, access, offset } = @opened[opened]
  if access is :write | :append { fail :bad_descriptor }
  if count < 0 { fail :invalid_argument }
  if count == 0 { return [] }
  var bytes = List<u8>()
  while bytes.size < count and @files[file].get(offset + bytes.size) is some(byte) {
    bytes.push(byte)
  }

  @note([reading(:file(file)), Use { object: :offset(opened), is_change: bytes != [] }])
  @opened[opened].offset += bytes.size
  bytes
}

fn PlainKernel.write(edit self, opened: Int, bytes: [u8]) fails Error {
  Opened { file, access, offset } = @opened[opened]
  if access == :read { fail :bad_descriptor }
  if bytes.is_empty() { return }
  @note([reading(if access == :append { :file(file) } else { :offset(opened) })])
  start = if access == :append { @files[file].size } else { offset }
  if start + bytes.size > max_file_size { fail :too_large }
  @note([changing(:file(file)), changing(:offset(opened))])
  for at, byte in bytes {
    while @files[file].size <= start + at { @files[file].push(0) }
    @files[file][start + at] = byte
  }

  @opened[opened].offset = start + bytes.size
}

fn PlainKernel.answer(edit self, id: Int, call: Call) -> Answer fails Error {
  match call {
    :stat(path) => return match @find(path) else fail :not_found {
      :folder(_) => :status(:folder)
      :file(file) => :status(:file(@contents(file).size))
    }
    :list(path) => return :names(@names(path))
    :mkdir(path) => {
      if @find(path) is not none { fail :exists }
      @note(@relinking(path) + [changing(:listing(@folder_count))])
      @nodes[path] = :folder(@folder_count)
      @folder_count += 1
    }
    :rmdir(path) => {
      if path == "/" { fail :invalid_argument }
      if @names(path) != [] { fail :not_empty }
      @note(@relinking(path))
      @nodes.swap_remove(path)
    }
    :unlink(path) => {
      if @find_file(path) is none { fail :not_found }
      @note(@relinking(path))
      @nodes.swap_remove(path)
    }
    :rename(from, to) => @rename(from, to)
    :read_file(path) => {
      file = @find_file(path) else fail :not_found
      return :bytes(@contents(file))
    }
    :write_file(path, bytes) => {
      found = @find_file(path)
      if bytes.size > max_file_size { fail :too_large }
      file = found else @create(path)
      @note([changing(:file(file))])
      @files[file] = bytes
    }
    :open(path, access, create) => {
      found = @find_file(path)
      if found is none and create == :existing { fail :not_found }
      if found is not none and create == :exclusive { fail :exists }
      file = found else @create(path)
      @note([changing(:offset(@opened.size))])
      @opened.push(Opened { file, access })
      return @new_descriptor(id, @opened.size - 1)
    }
    :close(descriptor) => {
      _ = @opened_as(id, descriptor)
      @note([changing(:descriptor(id, descriptor))])
      @tasks[id].descriptors.swap_remove(descriptor)
    }
    :dup(descriptor) => return @new_descriptor(id, @opened_as(id, descriptor))
    :dup_onto(descriptor, onto) => {
      _ = @opened_as(id, onto)
      @tasks[id].descriptors[onto] = @opened_as(id, descriptor)
      @note([changing(:descriptor(id, onto))])
    }
    :read(descriptor, count) => return :bytes(@read(@opened_as(id, descriptor), count))
    :write(descriptor, bytes) => @write(@opened_as(id, descriptor), bytes)
    :seek(descriptor, offset) => {
      opened = @opened_as(id, descriptor)
      if offset < 0 { fail :invalid_argument }
      @note([changing(:offset(opened))])
      @opened[opened].offset = offset
    }
    :truncate(descriptor, size) => {
      opened = @opened[@opened_as(id, descriptor)]
      if opened.access is :read | :append { fail :bad_descriptor }
      if size < 0 { fail :invalid_argument }
      if size > max_file_size { fail :too_large }
      @note([changing(:file(opened.file))])
      @files[opened.file] = List.filled_by(size, at => @files[opened.file].get(at) else 0)
    }
    :send_signal(to, _) => if not @tasks[to].has_exited { @note([changing(:inbox(to))]) }
    :receive_signal => {
      if @tasks[id].signals != [] { return @tasks[id].signals.remove(0) }
      @note([reading(:inbox(id))])
      return :no_signal
    }
  }

  :done
}
