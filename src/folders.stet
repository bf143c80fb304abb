// Lists what a client has uploaded. Only names and sizes are looked at, and never contents.
import io
import ./uploads { Defect, File }

// Returns none if the client has no folder.
pub fn files_of(uploads: io.Folder, folder: Str) -> List<File>? {
  client_folder = uploads.subfolder(folder) catch io.Error { reason: :missing, .. } { return none }
  client_folder
    .walk(enter: path => not is_hidden(path))
    .filter(entry => entry.stat.kind is not :folder and not is_hidden(entry.name))
    .map(entry => File { path: entry.name, defect: defect_of(entry) })
}

// Systems and editors leave these beside a paper, under much the same name.
pub fn is_hidden(path: Str) -> Bool {
  name = path.cut_last('/').1 else path
  name.starts_with(".")
    or name.starts_with("~$")
    or name is "__MACOSX" | "Thumbs.db" | "desktop.ini"
}

fn defect_of(entry: io.Entry) -> Defect? {
  if entry.stat.kind is not :file { return :not_a_file }
  if entry.name.ends_with(".crdownload") or entry.name.ends_with(".part") { return :unfinished }
  if entry.stat.size == 0 { :empty } else { none }
}
