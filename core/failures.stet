// The ways in which a call can be refused.

// A call that was refused. It changed nothing, and its run can carry on.
pub data Error { path: Text, reason: Reason }

pub table Reason | message: Str {
  missing        | "there's no such file or folder"
  exists         | "it already exists"
  not_a_folder   | "a file is where a folder is needed"
  not_empty      | "the folder isn't empty"
  is_root        | "the root can't be removed or renamed"
  bad_path       | "a path can't have . or .. in it"
}

Error is Shown {
  fn text(self) -> Text { "{@path}: {@reason.message}" }
}

// Something that a run read, and that another run has since changed. The path is the one that it
// had when the refused run began.
pub data Conflict { path: Text, changed: Changed }

pub type Changed = name | listing

Conflict is Shown {
  fn text(self) -> Text {
    match @changed {
      :name => "another run has made, removed or replaced {@path}"
      :listing => "another run has added or removed a name in {@path}"
    }
  }
}

// The run has already been committed, refused or abandoned.
pub data RunEnded {}

RunEnded is Shown {
  fn text(self) -> Text { "the run has already ended" }
}
