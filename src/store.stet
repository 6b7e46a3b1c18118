// Reads and writes the folder's labels.json, and never saves over work that isn't this run's.
import file_changes { Snapshot }
import io
import json
import ./failure { Failure }
import ./folder { Folder }
import ./project { Project, Saved }

// What this run knows of labels.json. `seen` is what it last read there or wrote, and is none for a
// missing file. `attempted` is what a save has tried to write since, if that may have taken effect.
pub type Store { seen: Frozen<List<u8>?>, attempted: Frozen<List<u8>>? = none }

fn Store.is_own(self, contents: List<u8>?) -> Bool {
  @seen.value == contents or @attempted is some(text) and contents == text.value
}

spec fn Store.has_only(self, contents: List<u8>?) -> Bool {
  @seen.value == contents and @attempted is none
}

// The work is none if nothing has been saved yet.
pub fn Store.load(folder: Folder) -> (Store, Saved?) {
  claim if succeeds and result.1 is none { result.0.has_only(none) }
  claim every io.read(_, _) returned bytes {
    if succeeds { result.0.has_only(bytes) }
  }

  // Taking an unreadable file for a missing one would save over all of its labels.
  claim if succeeds and result.1 is none { io.read failed io.Error { reason: :missing, .. } }

  claim if succeeds and result.1 is some(saved) {
    any io.read(path, _) returned bytes {
      path == folder.labels_path() and every written: Saved {
        if json.means_as_saved(bytes, written) { saved == written }
      }
    }
  }

  claim every io.read(_, _) returned bytes {
    every written: Saved {
      if is_utf8(bytes) and json.means_as_saved(bytes, written) { succeeds and result.1 == written }
    }
  }

  bytes = io.read(folder.labels_path()) catch e {
    if e.reason is not :missing { fail Failure { message: "can't read {e}" } }
    return (Store { seen: Frozen.of(none) }, none)
  }

  saved = json.decode_saved<Saved>(bytes) catch e {
    fail Failure { message: "labels.json is damaged: {e}" }
  }

  (Store { seen: Frozen.of(bytes) }, saved)
}

// Whether the bytes are JSON for the project's topics, column, confidence and answers.
spec fn holds(bytes: [u8], current: Project) -> Bool {
  is_utf8(bytes) and any saved: Saved {
    json.means_as_saved(bytes, saved) and project.describes(saved, current)
  }
}

fn to_json(current: Project) -> List<u8> {
  claim holds(result, current)

  json.pretty(json.encode(current.to_saved())).into_bytes()
}

// Reads labels.json again, and fails with `changed` unless it's still as this run left it.
fn Store.read_own(self, folder: Folder) -> Snapshot {
  claim succeeds == any file_changes.snapshot(_, _) returned found { @is_own(found.bytes) }
  claim if succeeds {
    last file_changes.snapshot(path, _) returned found
      and path == folder.labels_path()
      and result == found
  }

  file = folder.labels_path()
  found = file_changes.snapshot(file) catch _ { fail io.error(file, :changed) }
  if not @is_own(found.bytes) { fail io.error(file, :changed) }
  found
}

// Fails with `changed`, and leaves the file alone, unless it's still as this run left it.
pub fn Store.save(edit self, folder: Folder, current: Project) {
  claim never uses files except [files.read, Snapshot.replace_if_unchanged]
  claim Snapshot.replace_if_unchanged.calls.size <= 1
  claim if succeeds {
    any Snapshot.replace_if_unchanged(_, path, bytes, _) returned _ {
      path == folder.labels_path() and holds(bytes, current) and @has_only(bytes)
    }
  }

  // Nobody else's work is saved over, whether they restored it or another run saved it.
  claim before Snapshot.replace_if_unchanged(expected, _, _, _) {
    (old self).is_own(expected.bytes)
  }

  claim if fails { (old self).is_own(@seen.value) }
  claim if fails and @attempted is some(text) {
    (old self).is_own(text.value)
      or any Snapshot.replace_if_unchanged(_, _, bytes, _) failed _ { text.value == bytes }
  }

  text = to_json(current)
  found = @read_own(folder)
  self = Store { seen: Frozen.of(found.bytes) }
  found.replace_if_unchanged(folder.labels_path(), text) catch e {
    if e.reason is not :changed { @attempted = Frozen.of(text) }
    fail e
  }

  @seen = Frozen.of(text)
}

// A save can fail after it has replaced the file. Returns whether the file has the earlier work
// again.
pub fn Store.put_back(edit self, folder: Folder, earlier: Project) -> Bool {
  // A file that's been replaced is only back once a save has succeeded. After one that failed, it
  // can read as it did before, and still have the change after a power cut.
  claim before Store.still_has(_, _, _) { Store.save never called }
  claim result
    == (Store.save(_, folder, earlier) returned _
      or Store.still_has(_, folder, earlier) returned true)

  is_untouched = @still_has(folder, earlier)
  @save(folder, earlier) catch _ { return is_untouched }
  true
}

// After two failures in a row, this run's own file can have other work than the screen does.
fn Store.still_has(self, folder: Folder, work: Project) -> Bool {
  claim result
    == any Store.read_own(_, from) returned found {
      from == folder and found.bytes == to_json(work)
    }

  found = @read_own(folder) catch _ { return false }
  found.bytes == to_json(work)
}
