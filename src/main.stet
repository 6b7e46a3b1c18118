// doubtful COMMENTS FOLDER --topics A,B
//
// Asks a person for the topics of the comments that a classifier finds doubtful, and
// keeps the work in FOLDER.
import cli
import file_changes { Snapshot }
import io
import json
import screen_io { ScreenIo }
import terminal
import extra/term_ui as ui
import ./app { App, Change }
import ./failure { Failure }
import ./input { Input }
import ./keyboard { Keyboard }
import ./project { Project, Saved }
import ./sheet { Sheet }
import ./topics { Topics }
import ./view

// Labels the doubtful comments in COMMENTS, which is a .csv file or has a comment on each line. The
// labels are kept in FOLDER, and a later run carries on from them.
data Options {
  comments: cli.File,
  folder: cli.File,
  topics: Text?,  // the topics, with commas between them; needed the first time
  column: Text?,  // the column of a .csv file that has the comments; later runs remember it
}

Options is cli.Cli {
  comments as "COMMENTS", folder as "FOLDER", topics as "--topics LIST", column as "--column NAME"
}

// How long the program has to finish after a signal such as SIGTERM.
const time_to_stop = 5s

// These are the only ways that a file is written, and each has claims about what it writes.
claim never uses files except [files.read, lock_folder, save, write_export]
claim never uses save except [resume, apply]

fn labels_path(folder: Path) -> Path { "{folder}/labels.json" }
fn export_path(folder: Path) -> Path { "{folder}/export.csv" }

// The person's file of comments. `at_start` tells it by another name, once it's been moved.
type CommentsFile { path: Path, at_start: io.Stat? }

fn CommentsFile.is_at(self, target: Path) -> Bool {
  claim if succeeds and not result { io.is_same_file(target, @path) returned false }

  io.is_same_file(target, @path) or @at_start is not none and io.stat(target) == @at_start
}

// Keeps other runs out until the lock is dropped, or the folder is replaced.
fn lock_folder(folder: Path) -> io.Lock {
  claim never uses files except [io.make_folders, io.lock]

  {
    io.make_folders(folder)
    io.lock("{folder}/", 0s)
  } catch e {
    if e.reason is :busy { fail Failure { message: "another run is using that folder" } }
    fail Failure { message: "can't use {e}" }
  }
}

// `own` has what this run last read from the folder's labels.json or wrote to it, where none is a
// missing file. It has two entries while it isn't known whether a failed save took effect.
type Store { folder: Path, own: List<Frozen<List<u8>?>> = [] }

fn Store.is_own(self, contents: List<u8>?) -> Bool { @own.any(each => each.value == contents) }

spec fn Store.has_only(self, contents: List<u8>?) -> Bool {
  @own.size == 1 and @own[0].value == contents
}

// Returns none if nothing has been saved yet.
fn load(edit store: Store) -> Saved? {
  spec folder = old store.folder
  claim store.folder == folder
  claim if succeeds and result is none { store.has_only(none) }
  claim every io.read(_, _) returned bytes { store.has_only(bytes) }

  // Taking an unreadable file for a missing one would save over all of its labels.
  claim if succeeds and result is none { io.read failed io.Error { reason: :missing, .. } }

  claim if succeeds and result is some(saved) {
    any io.read(path, _) returned bytes {
      path == labels_path(folder) and every written: Saved {
        if json.means_as_saved(bytes, written) { saved == written }
      }
    }
  }

  claim every io.read(_, _) returned bytes {
    every written: Saved {
      if is_utf8(bytes) and json.means_as_saved(bytes, written) { succeeds and result == written }
    }
  }

  bytes = io.read(labels_path(store.folder)) catch e {
    if e.reason is not :missing { fail Failure { message: "can't read {e}" } }
    store.own = [Frozen.of(none)]
    return none
  }

  store.own = [Frozen.of(bytes)]
  json.decode_saved<Saved>(bytes) catch e {
    fail Failure { message: "labels.json is damaged: {e}" }
  }
}

// Whether the bytes are JSON for the project's topics, column, confidence and answers.
spec fn holds(bytes: [u8], current: Project) -> Bool {
  is_utf8(bytes) and any saved: Saved {
    json.means_as_saved(bytes, saved) and project.describes(saved, current)
  }
}

fn to_json(current: Project) -> List<u8> {
  claim holds(result, current)

  json.pretty(json.encode(current.to_saved())).into_bytes()
}

// Fails with `changed`, and leaves the file alone, unless it reads as this run left it.
fn save(edit store: Store, current: Project) {
  claim store.folder == old store.folder
  claim never uses files except [files.read, Snapshot.replace_if_unchanged]
  claim Snapshot.replace_if_unchanged.calls.size <= 1
  claim if succeeds {
    any Snapshot.replace_if_unchanged(_, path, bytes, _) returned _ {
      path == labels_path(store.folder) and holds(bytes, current) and store.has_only(bytes)
    }
  }

  // Nobody else's work is saved over, whether they restored it or another run saved it.
  claim before Snapshot.replace_if_unchanged(expected, _, _, _) {
    (old store).is_own(expected.bytes)
  }

  claim if fails {
    every each in store.own {
      (old store).is_own(each.value)
        or any Snapshot.replace_if_unchanged(_, _, bytes, _) failed _ { each.value == bytes }
    }
  }

  file = labels_path(store.folder)
  text = to_json(current)
  found = file_changes.snapshot(file) catch _ { fail io.error(file, :changed) }
  if not store.is_own(found.bytes) { fail io.error(file, :changed) }

  store.own = [Frozen.of(found.bytes)]
  found.replace_if_unchanged(file, text) catch e {
    if e.reason is not :changed { store.own.push(Frozen.of(text)) }
    fail e
  }

  store.own = [Frozen.of(text)]
}

// The saved work, with whatever the command line changes about it.
fn starting_point(options: Options, edit store: Store) -> Saved {
  earlier = load(edit store)
  var saved = earlier else Saved { topics: [] }
  if options.topics is some(list) {
    chosen = Topics.parse(list) catch e { fail Failure { message: "--topics: {e.message}" } }
    saved.topics = chosen.names
  } else if earlier is none {
    fail Failure { message: "the first run needs --topics" }
  }

  if options.column is some(name) { saved.column = name }
  saved
}

fn open_project(take source: Sheet, saved: Saved) -> Project {
  Project.open(source, saved) catch e {
    message: LogLine = match e {
      project.Problem(:missing_topic(name)) if saved.has_label(name) =>
        "{name} has labels, so it has to be one of the topics"
      project.Problem(:missing_topic(name)) =>
        "an undo could bring back {name}, so it has to be one of the topics"
      project.Problem(:answered_twice(text)) => "labels.json has two answers for {text}"
      topics.Problem(problem) => "labels.json is damaged: {problem.message}"
    }

    fail Failure { message }
  }
}

// Opens the folder's work on the text of the file, and saves it with any new topics or column.
fn resume(input: Input, options: Options, edit store: Store) -> App {
  // What's saved over the earlier work has all of its answers.
  claim before save(into, current) {
    last load(from) returned earlier
      and from.folder == into.folder
      and if earlier is some(saved) { project.is_kept_in(saved, current) }
  }

  claim if succeeds {
    last save(_, current) returned _ and identical(current, result.project)
  }

  claim if succeeds and options.topics is none {
    last load returned some(saved)
      and if project.is_well_formed(saved) {
        project.describes(
          Saved { ..saved, column: options.column else saved.column },
          result.project,
        )
      }
  }

  // The column that's given, or else the one that was saved, is the one that's read and kept.
  claim before sheet.from_csv(_, column) {
    last load returned earlier and column == (options.column else earlier?.column)
  }

  claim before save(_, current) {
    last load returned earlier
      and current.column == (options.column else earlier?.column)
      and last Input.parse returned source
      and current.sheet.value == source
  }

  // Work that this program saved is never refused as damaged.
  claim after load(_) returned some(saved) {
    if options.topics is none and project.is_well_formed(saved) {
      save called or Input.parse failed _
    }
  }

  start = starting_point(options, edit store)
  app = App.new(open_project(input.parse(start.column), start))
  save(edit store, app.project) catch e { fail Failure { message: "can't save {e}" } }
  app
}

// A change is shown only once it's on the disk, so there's never anything left to save at the end.
fn apply(edit app: App, change: Change, edit store: Store) {
  // The app becomes what `after` gives, if that was saved, and otherwise its work stays the same.
  claim if (old app).after(change) is some(next) and save never failed {
    save returned _ and identical(app, next)
  }

  claim if save failed _ or (old app).after(change) is none {
    identical(app.project, old app.project) and app.question == old app.question
  }

  // What's saved is the changed work, or if that has failed, the work as it was.
  claim before save(into, current) {
    into.folder == old store.folder
      and (old app).after(change) is some(next)
      and identical(current, if save failed _ { old app.project } else { next.project })
  }

  next = app.after(change) else return
  save(edit store, next.project) catch e {
    app.notice = if e.reason is :changed {
      :warning("That key was ignored. The saved work changed or can't be read, so restart.")
    } else if put_back(edit store, app.project) {
      :warning("That key was ignored, since it couldn't be saved: {e}")
    } else {
      :warning("That key couldn't be saved safely, but may count in the next run: {e}")
    }

    return
  }

  app = next
}

// A save can fail after it has replaced the file. Returns whether the file is as it was before.
fn put_back(edit store: Store, earlier: Project) -> Bool {
  // A file that's been replaced is only back once a save has succeeded. After one that failed, it
  // can read as it did before, and still have the change after a power cut.
  claim before reads_as(_, _) { save never called }
  claim result == (save(_, earlier) returned _ or reads_as(old store.folder, earlier) returned true)

  is_untouched = reads_as(store.folder, earlier)
  save(edit store, earlier) catch _ { return is_untouched }
  true
}

fn reads_as(folder: Path, work: Project) -> Bool {
  claim result == any io.read(path, _) returned found {
    path == labels_path(folder) and found == to_json(work)
  }

  found = io.read(labels_path(folder)) catch _ { return false }
  found == to_json(work)
}

fn write_export(edit app: App, folder: Path, comments: CommentsFile) {
  claim never uses files except [files.read, io.save]
  claim before io.save(path, bytes, _) {
    path == export_path(folder) and bytes == (old app).to_csv()
  }

  // A save follows a link, so another name could still be the file that has the labels.
  claim before io.save(path, _, _) {
    last io.is_same_file(first, second) returned false
      and first == path
      and second == labels_path(folder)
  }

  // Or the one that has the comments, which has to be asked afresh for each export.
  claim before io.save(path, _, _) { CommentsFile.is_at(comments, path) returned false }

  claim identical(app.project, old app.project)
  claim (app.notice is :info(_)) == io.save returned _

  // This takes a while, so it comes before the checks.
  text = app.to_csv()
  {
    if comments.is_at(export_path(folder)) {
      app.notice = :warning("Couldn't export: export.csv is the file of comments")
      return
    }

    if io.is_same_file(export_path(folder), labels_path(folder)) {
      app.notice = :warning("Couldn't export: export.csv and labels.json are the same file")
      return
    }

    io.save(export_path(folder), text)
  } catch e {
    app.notice = :warning("Couldn't export: {e}")
    return
  }

  app.notice = :info("Exported to {export_path(folder).display()}")
}

// One pass of the view, and whatever its key asked for.
fn show_and_act(edit app: App, edit store: Store, comments: CommentsFile) {
  spec folder = old store.folder
  claim view.show.calls.size == 1
  claim before apply(_, change, into) {
    last view.show returned some(:change(asked)) and change == asked and into.folder == folder
  }

  claim if view.show returned some(:change(_)) { apply.calls.size == 1 }
  claim (write_export called) == (view.show returned some(:export))

  // Whatever the key, the work on the screen changes only to what has just been saved.
  claim identical(app.project, old app.project)
    or last save(into, current) returned _
      and into.folder == folder
      and identical(current, app.project)

  match view.show(edit app) {
    some(:change(change)) => apply(edit app, change, edit store)
    some(:export) => write_export(edit app, store.folder, comments)
    none => {}
  }
}

// The two are put back together if the view panics.
type State { app: App, store: Store }

// Takes over the terminal, runs the view until it ends, and then puts the terminal back.
fn run_on_screen(edit state: State, comments: CommentsFile) -> ui.Ending {
  (ending, received) = terminal.full_screen(time_to_stop, screen => with ScreenIo = screen.io() {
    with Keyboard = keyboard.Input.new(), ScreenIo = keyboard.Spaced {} {
      ui.run(edit state, (edit draft, edit provider) => with ui.View = edit provider {
        show_and_act(edit draft.app, edit draft.store, comments)
        Keyboard.set_typing(draft.app.screen is :search(_))
      })
    }
  }) catch e {
    fail Failure { message: "can't use the terminal: {e}" }
  }

  // If a signal stopped the program, it exits by that signal once main has returned.
  if received is some(signal) { Signals.exit_with_signal(signal) }
  ending
}

// Fails if the export or the saved work would replace the comments.
fn check_comments(file: cli.File, folder: Path) -> CommentsFile {
  at_start = io.stat(file.path()) catch e { fail Failure { message: "can't read {e}" } }
  comments = CommentsFile { path: file.path(), at_start }

  is_export = comments.is_at(export_path(folder)) catch e {
    fail Failure { message: "can't use {e}" }
  }

  if is_export { fail Failure { message: "the export would replace {file}" } }

  is_labels = comments.is_at(labels_path(folder)) catch e {
    fail Failure { message: "can't read {e}" }
  }

  if is_labels { fail Failure { message: "the labels would replace {file}" } }

  comments
}

fn run(options: Options) -> ui.Ending {
  input = Input.read(options.comments, options.column)

  // The saved column is read under the lock, which makes the folder. If there's none yet, the file
  // is checked first, so that a refusal leaves nothing behind.
  folder = options.folder.path()
  has_folder = io.exists(folder) catch e { fail Failure { message: "can't use {e}" } }
  if not has_folder { _ = input.parse(options.column) }

  _lock = lock_folder(folder)
  comments = check_comments(options.comments, folder)
  var store = Store { folder }
  app = resume(input, options, edit store)
  var state = State { app, store }
  run_on_screen(edit state, comments)
}

fn main() -> u8 {
  options = cli.read<Options>("doubtful") catch e { return cli.report(e) }
  ending = run(options) catch failure { return io.report(1, "doubtful: {failure.message}") }
  match ending {
    :quit => 0
    :interrupted => 130  // as a shell reports Ctrl-C
  }
}
