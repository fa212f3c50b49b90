// The ways in which a call can be refused.

// A call that was refused. It changed nothing, and its run can carry on. If it's about a
// vintage, `path` is that vintage's name.
pub data Error { path: Text, reason: Reason }

pub table Reason | message: Str {
  missing        | "there's no such file or folder"
  exists         | "it already exists"
  not_a_folder   | "a file is where a folder is needed"
  not_a_file     | "it's a folder, and a file is needed"
  not_empty      | "the folder isn't empty"
  is_root        | "the root can't be removed or renamed"
  inside_itself  | "a folder can't be moved inside itself"
  bad_path       | "a path can't have . or .. in it"
  too_large      | "a file can't be larger than its volume"
  full           | "the volume has too few free blocks"
  empty_name     | "a vintage's name can't be empty"
  name_in_use    | "a vintage already has that name"
  no_vintage     | "there's no such vintage"
  read_too_large | "a read can't return more than 2^30 bytes, except into a buffer"
}

Error is Shown {
  fn text(self) -> Text { "{@path}: {@reason.message}" }
}

// Something that a run read, and that another run has since changed. The path is the one that it
// has in the version that the refused run saw. With `:vintage`, it's instead a name that the run
// asked to keep, and that has come to be in use.
pub data Conflict { path: Text, changed: Changed }

// `bytes` has the start and the end of a range that one run read and another changed.
pub type Changed = name | listing | size | bytes(Int, Int) | vintage

Conflict is Shown {
  fn text(self) -> Text {
    match @changed {
      :name => "another run has made, removed or replaced {@path}"
      :listing => "another run has added or removed a name in {@path}"
      :size => "another run has changed the size of {@path}"
      :bytes(start, end) => "another run has changed bytes {start}..{end} of {@path}"
      :vintage => "another run has kept a vintage named {@path}"
    }
  }
}

// The run isn't open on this volume. It has been committed, refused or abandoned, or it began on
// another.
pub data RunEnded {}

RunEnded is Shown {
  fn text(self) -> Text { "the run has already ended, or is another volume's" }
}
