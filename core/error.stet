// Why a system call failed. A call that fails changes no file, descriptor or signal.
pub table Error    | message: Str {
  conflict         | "the transaction lost a conflict, so abort it and try again"
  busy             | "a transaction of higher rank holds the object, so try the call again"
  in_transaction   | "the call can't be made inside a transaction or a view"
  no_transaction   | "the task has no transaction"
  no_such_task     | "there's no such task"
  bad_path         | "a path has to start with /, and no part of it can be empty, . or .."
  not_found        | "there's no such file or folder"
  exists           | "that name is taken"
  not_a_folder     | "that's a file and not a folder"
  is_a_folder      | "that's a folder and not a file"
  not_empty        | "the folder isn't empty"
  bad_descriptor   | "the descriptor isn't open, or isn't open for that use"
  too_large        | "the file would be larger than the kernel's max_file_size"
  invalid_argument | "an argument is invalid"
  read_only        | "the call can't be made in a view, which only reads"
  no_view          | "the task has no view"
}

Error is Shown {
  fn text(self) -> Text { @message }
}
