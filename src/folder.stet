// The folder that has the saved work and the export: its lock, its files' names, and which files
// mustn't be the same.
import cli
import io
import ./failure { Failure }

// A run opens one Folder, and passes it around as a value that nothing can edit.
pub type Folder { path: Path, comments: CommentsFile }

pub fn Folder.labels_path(self) -> Path { "{@path}/labels.json" }
pub fn Folder.export_path(self) -> Path { "{@path}/export.csv" }

pub fn exists(path: Path) -> Bool {
  io.exists(path) catch e { fail Failure { message: "can't use {e}" } }
}

// Makes the folder, and keeps other runs out until the lock is dropped or the folder is replaced.
pub fn lock(path: Path) -> io.Lock {
  claim never uses files except [io.make_folders, io.lock]

  {
    io.make_folders(path)
    io.lock("{path}/", 0s)
  } catch e {
    if e.reason is :busy { fail Failure { message: "another run is using that folder" } }
    fail Failure { message: "can't use {e}" }
  }
}

// The person's file of comments. `at_start` tells it by another name, once it's been moved.
type CommentsFile { path: Path, at_start: io.Stat? }

fn CommentsFile.is_at(self, target: Path) -> Bool {
  claim if succeeds and not result { io.is_same_file(target, @path) returned false }

  io.is_same_file(target, @path) or @at_start is not none and io.stat(target) == @at_start
}

// A save follows a link, so no two of the three files may be the same. `at_start` refuses a run,
// and `at_export` refuses an export. A clash isn't looked for where it has no words.
table Clash          | at_start: LogLine?         | at_export: Str? {
  export_on_comments | "the export would replace" | "export.csv is the file of comments"
  labels_on_comments | "the labels would replace" | none
  export_on_labels   | none                       | "export.csv and labels.json are the same file"
}

fn Folder.has(self, clash: Clash) -> Bool {
  match clash {
    :export_on_comments => @comments.is_at(@export_path())
    :labels_on_comments => @comments.is_at(@labels_path())
    :export_on_labels => io.is_same_file(@export_path(), @labels_path())
  }
}

pub fn Folder.open(path: Path, comments: cli.File) -> Folder {
  claim if succeeds { result.path == path }

  at_start = io.stat(comments.path()) catch e { fail Failure { message: "can't read {e}" } }
  opened = Folder { path, comments: CommentsFile { path: comments.path(), at_start } }
  for clash in Clash.all {
    refusal = clash.at_start else continue
    is_found = opened.has(clash) catch e {
      if clash is :labels_on_comments { fail Failure { message: "can't read {e}" } }
      fail Failure { message: "can't use {e}" }
    }

    if is_found { fail Failure { message: "{refusal} {comments}" } }
  }

  opened
}

pub type ExportRefusal { pub readonly reason: Text }

// Writes export.csv, unless that's now another name for the comments or the labels.
pub fn Folder.save_export(self, text: Str) {
  claim never uses files except [files.read, io.save]
  claim before io.save(path, bytes, _) { path == @export_path() and bytes == text }
  claim succeeds == io.save returned _

  claim before io.save(path, _, _) {
    last io.is_same_file(first, second) returned false
      and first == path
      and second == @labels_path()
  }

  claim before io.save(path, _, _) { CommentsFile.is_at(@comments, path) returned false }

  for clash in Clash.all {
    if clash.at_export is some(reason) and @has(clash) { fail ExportRefusal { reason } }
  }

  io.save(@export_path(), text)
}
