// What a task sees of names, folders and files. Calls that work in a view look through these, so
// that their rules are the same in every phase. Only where the answer comes from differs.
part of systx

// A task looks at the present, with any changes of its own, or else at its view's moment.
type Sight = present(Task) | past(Int)

// A name in a folder, and what the task sees it link to. A view finds no object for the name.
data Entry { folder: Int, name: Int?, target: Int? }

fn Entry.name_to_change(self) -> Int { @name else panic("a view changes no name") }

inline fn Kernel.sight_of(self, task: Task) -> Sight {
  if @is_viewing(task) { :past(@view_of(task).moment) } else { :present(task) }
}

// A view holds nothing, so it conflicts with nobody.
inline fn Kernel.acquire(edit self, sight: Sight, wants: [Want]) fails Error {
  if sight is :present(task) { @objects.acquire(task, wants) }
}

// A transaction holds the name from now on, even if it's missing.
inline fn Kernel.look_up(edit self, sight: Sight, folder: Int, text: Str) -> Entry fails Error {
  match sight {
    :present(task) => {
      name = @objects.name_in(folder, text)
      Entry { folder, name, target: @objects.follow(task, name) }
    }
    :past(moment) => Entry { folder, name: none, target: @objects.target_at(moment, folder, text) }
  }
}

inline fn Kernel.is_folder(self, sight: Sight, object: Int) -> Bool {
  match sight {
    :present(_) => @objects.is_folder(object)
    :past(moment) => @objects.is_folder_at(moment, object)
  }
}

// Returns the names in a folder, in no order.
inline fn Kernel.names_in(self, sight: Sight, folder: Int) -> List<Text> {
  match sight {
    :present(task) => @objects.names(task, folder)
    :past(moment) => @objects.names_at(moment, folder)
  }
}

inline fn Kernel.bytes_of(self, sight: Sight, file: Int) -> [u8] {
  match sight {
    :present(task) => @objects.bytes(task, file)
    :past(moment) => @objects.bytes_at(moment, file)
  }
}
