// Makes a new sighting's label from its picture's path.
import cli
import time { Date }
import ./catalog { Label }
import ./naming { Name, NewName }
import ./trouble { Trouble }

fn without_folder(path: Str) -> Str { path.cut_last('/').1 else path }

// Returns the file's name, without its folder or its extension.
pub fn name_after(file: cli.File) -> NewName {
  path = file.text()
  (stem, _) = without_folder(path).cut_last('.')
  NewName.of(stem) else fail Trouble { file: path, message: "its name won't do, so give a --name" }
}

pub fn label_for(shell: cli.File, name: Name, date: Date?) -> Label {
  Label { name, date, picture: naming.file_name(without_folder(shell.text())) }
}
