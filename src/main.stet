// doubtful COMMENTS FOLDER --topics A,B
//
// Asks a person for the topics of the comments that a classifier finds doubtful, and
// keeps the work in FOLDER.
import cli
import file_changes { Snapshot }
import io
import json
import screen_io { ScreenIo }
import terminal
import extra/term_ui as ui
import ./app { App, Change }
import ./failure { Failure }
import ./folder { ExportRefusal, Folder }
import ./input { Input }
import ./keyboard { Keyboard }
import ./project { Project, Saved }
import ./sheet { Sheet }
import ./topics { Topics }
import ./view

// Labels the doubtful comments in COMMENTS, which is a .csv file or has a comment on each line. The
// labels are kept in FOLDER, and a later run carries on from them.
data Options {
  comments: cli.File,
  folder: cli.File,
  topics: Text?,  // the topics, with commas between them; needed the first time
  column: Text?,  // the column of a .csv file that has the comments; later runs remember it
}

Options is cli.Cli {
  comments as "COMMENTS", folder as "FOLDER", topics as "--topics LIST", column as "--column NAME"
}

// How long the program has to finish after a signal such as SIGTERM.
const time_to_stop = 5s

// These are the only ways that a file is written, and each has claims about what it writes.
claim never uses files except [files.read, folder.lock, save, Folder.save_export]
claim never uses save except [resume, apply]
claim never uses Folder.save_export except [write_export]

// `own` has what this run last read from the folder's labels.json or wrote to it, where none is a
// missing file. It has two entries while it isn't known whether a failed save took effect.
type Store { own: List<Frozen<List<u8>?>> = [] }

fn Store.is_own(self, contents: List<u8>?) -> Bool { @own.any(each => each.value == contents) }

spec fn Store.has_only(self, contents: List<u8>?) -> Bool {
  @own.size == 1 and @own[0].value == contents
}

// Returns none if nothing has been saved yet.
fn load(edit store: Store, folder: Folder) -> Saved? {
  claim if succeeds and result is none { store.has_only(none) }
  claim every io.read(_, _) returned bytes { store.has_only(bytes) }

  // Taking an unreadable file for a missing one would save over all of its labels.
  claim if succeeds and result is none { io.read failed io.Error { reason: :missing, .. } }

  claim if succeeds and result is some(saved) {
    any io.read(path, _) returned bytes {
      path == folder.labels_path() and every written: Saved {
        if json.means_as_saved(bytes, written) { saved == written }
      }
    }
  }

  claim every io.read(_, _) returned bytes {
    every written: Saved {
      if is_utf8(bytes) and json.means_as_saved(bytes, written) { succeeds and result == written }
    }
  }

  bytes = io.read(folder.labels_path()) catch e {
    if e.reason is not :missing { fail Failure { message: "can't read {e}" } }
    store.own = [Frozen.of(none)]
    return none
  }

  store.own = [Frozen.of(bytes)]
  json.decode_saved<Saved>(bytes) catch e {
    fail Failure { message: "labels.json is damaged: {e}" }
  }
}

// Whether the bytes are JSON for the project's topics, column, confidence and answers.
spec fn holds(bytes: [u8], current: Project) -> Bool {
  is_utf8(bytes) and any saved: Saved {
    json.means_as_saved(bytes, saved) and project.describes(saved, current)
  }
}

fn to_json(current: Project) -> List<u8> {
  claim holds(result, current)

  json.pretty(json.encode(current.to_saved())).into_bytes()
}

// Fails with `changed`, and leaves the file alone, unless it reads as this run left it.
fn save(edit store: Store, folder: Folder, current: Project) {
  claim never uses files except [files.read, Snapshot.replace_if_unchanged]
  claim Snapshot.replace_if_unchanged.calls.size <= 1
  claim if succeeds {
    any Snapshot.replace_if_unchanged(_, path, bytes, _) returned _ {
      path == folder.labels_path() and holds(bytes, current) and store.has_only(bytes)
    }
  }

  // Nobody else's work is saved over, whether they restored it or another run saved it.
  claim before Snapshot.replace_if_unchanged(expected, _, _, _) {
    (old store).is_own(expected.bytes)
  }

  claim if fails {
    every each in store.own {
      (old store).is_own(each.value)
        or any Snapshot.replace_if_unchanged(_, _, bytes, _) failed _ { each.value == bytes }
    }
  }

  file = folder.labels_path()
  text = to_json(current)
  found = file_changes.snapshot(file) catch _ { fail io.error(file, :changed) }
  if not store.is_own(found.bytes) { fail io.error(file, :changed) }

  store.own = [Frozen.of(found.bytes)]
  found.replace_if_unchanged(file, text) catch e {
    if e.reason is not :changed { store.own.push(Frozen.of(text)) }
    fail e
  }

  store.own = [Frozen.of(text)]
}

// The saved work, with whatever the command line changes about it.
fn starting_point(options: Options, edit store: Store, folder: Folder) -> Saved {
  earlier = load(edit store, folder)
  var saved = earlier else Saved { topics: [] }
  if options.topics is some(list) {
    chosen = Topics.parse(list) catch e { fail Failure { message: "--topics: {e.message}" } }
    saved.topics = chosen.names
  } else if earlier is none {
    fail Failure { message: "the first run needs --topics" }
  }

  if options.column is some(name) { saved.column = name }
  saved
}

fn open_project(take source: Sheet, saved: Saved) -> Project {
  Project.open(source, saved) catch e {
    message: LogLine = match e {
      project.Problem(:missing_topic(name)) if saved.has_label(name) =>
        "{name} has labels, so it has to be one of the topics"
      project.Problem(:missing_topic(name)) =>
        "an undo could bring back {name}, so it has to be one of the topics"
      project.Problem(:answered_twice(text)) => "labels.json has two answers for {text}"
      topics.Problem(problem) => "labels.json is damaged: {problem.message}"
    }

    fail Failure { message }
  }
}

// Opens the folder's work on the text of the file, and saves it with any new topics or column.
fn resume(input: Input, options: Options, edit store: Store, folder: Folder) -> App {
  // What's saved over the earlier work has all of its answers.
  claim before save(_, into, current) {
    last load(_, from) returned earlier
      and from == folder
      and into == folder
      and if earlier is some(saved) { project.is_kept_in(saved, current) }
  }

  claim if succeeds {
    last save(_, _, current) returned _ and identical(current, result.project)
  }

  claim if succeeds and options.topics is none {
    last load returned some(saved)
      and if project.is_well_formed(saved) {
        project.describes(
          Saved { ..saved, column: options.column else saved.column },
          result.project,
        )
      }
  }

  // The column that's given, or else the one that was saved, is the one that's read and kept.
  claim before sheet.from_csv(_, column) {
    last load returned earlier and column == (options.column else earlier?.column)
  }

  claim before save(_, _, current) {
    last load returned earlier
      and current.column == (options.column else earlier?.column)
      and last Input.parse returned source
      and current.sheet.value == source
  }

  // Work that this program saved is never refused as damaged.
  claim after load(_, _) returned some(saved) {
    if options.topics is none and project.is_well_formed(saved) {
      save called or Input.parse failed _
    }
  }

  start = starting_point(options, edit store, folder)
  app = App.new(open_project(input.parse(start.column), start))
  save(edit store, folder, app.project) catch e { fail Failure { message: "can't save {e}" } }
  app
}

// A change is shown only once it's on the disk, so there's never anything left to save at the end.
fn apply(edit app: App, change: Change, edit store: Store, folder: Folder) {
  // The app becomes what `after` gives, if that was saved, and otherwise its work stays the same.
  claim if (old app).after(change) is some(next) and save never failed {
    save returned _ and identical(app, next)
  }

  claim if save failed _ or (old app).after(change) is none {
    identical(app.project, old app.project) and app.question == old app.question
  }

  // What's saved is the changed work, or if that has failed, the work as it was.
  claim before save(_, into, current) {
    into == folder
      and (old app).after(change) is some(next)
      and identical(current, if save failed _ { old app.project } else { next.project })
  }

  next = app.after(change) else return
  save(edit store, folder, next.project) catch e {
    app.notice = if e.reason is :changed {
      :warning("That key was ignored. The saved work changed or can't be read, so restart.")
    } else if put_back(edit store, folder, app.project) {
      :warning("That key was ignored, since it couldn't be saved: {e}")
    } else {
      :warning("That key couldn't be saved safely, but may count in the next run: {e}")
    }

    return
  }

  app = next
}

// A save can fail after it has replaced the file. Returns whether the file is as it was before.
fn put_back(edit store: Store, folder: Folder, earlier: Project) -> Bool {
  // A file that's been replaced is only back once a save has succeeded. After one that failed, it
  // can read as it did before, and still have the change after a power cut.
  claim before reads_as(_, _) { save never called }
  claim result == (save(_, folder, earlier) returned _ or reads_as(folder, earlier) returned true)

  is_untouched = reads_as(folder, earlier)
  save(edit store, folder, earlier) catch _ { return is_untouched }
  true
}

fn reads_as(folder: Folder, work: Project) -> Bool {
  claim result == any io.read(path, _) returned found {
    path == folder.labels_path() and found == to_json(work)
  }

  found = io.read(folder.labels_path()) catch _ { return false }
  found == to_json(work)
}

fn write_export(edit app: App, folder: Folder) {
  claim before Folder.save_export(into, text) { into == folder and text == (old app).to_csv() }
  claim identical(app.project, old app.project)
  claim (app.notice is :info(_)) == Folder.save_export returned _

  folder.save_export(app.to_csv()) catch e {
    app.notice = match e {
      ExportRefusal(refusal) => :warning("Couldn't export: {refusal.reason}")
      io.Error(error) => :warning("Couldn't export: {error}")
    }

    return
  }

  app.notice = :info("Exported to {folder.export_path().display()}")
}

// One pass of the view, and whatever its key asked for.
fn show_and_act(edit app: App, edit store: Store, folder: Folder) {
  claim view.show.calls.size == 1
  claim before apply(_, change, _, into) {
    last view.show returned some(:change(asked)) and change == asked and into == folder
  }

  claim if view.show returned some(:change(_)) { apply.calls.size == 1 }
  claim (write_export called) == (view.show returned some(:export))

  // Whatever the key, the work on the screen changes only to what has just been saved.
  claim identical(app.project, old app.project)
    or last save(_, into, current) returned _ and into == folder and identical(current, app.project)

  match view.show(edit app) {
    some(:change(change)) => apply(edit app, change, edit store, folder)
    some(:export) => write_export(edit app, folder)
    none => {}
  }
}

// The two are put back together if the view panics.
type State { app: App, store: Store }

// Takes over the terminal, runs the view until it ends, and then puts the terminal back.
fn run_on_screen(edit state: State, folder: Folder) -> ui.Ending {
  (ending, received) = terminal.full_screen(time_to_stop, screen => with ScreenIo = screen.io() {
    with Keyboard = keyboard.Input.new(), ScreenIo = keyboard.Spaced {} {
      ui.run(edit state, (edit draft, edit provider) => with ui.View = edit provider {
        show_and_act(edit draft.app, edit draft.store, folder)
        Keyboard.set_typing(draft.app.screen is :search(_))
      })
    }
  }) catch e {
    fail Failure { message: "can't use the terminal: {e}" }
  }

  // If a signal stopped the program, it exits by that signal once main has returned.
  if received is some(signal) { Signals.exit_with_signal(signal) }
  ending
}

fn run(options: Options) -> ui.Ending {
  input = Input.read(options.comments, options.column)

  // The saved column is read under the lock, which makes the folder. If there's none yet, the file
  // is checked first, so that a refusal leaves nothing behind.
  path = options.folder.path()
  if not folder.exists(path) { _ = input.parse(options.column) }

  _lock = folder.lock(path)
  opened = Folder.open(path, options.comments)
  var store = Store {}
  app = resume(input, options, edit store, opened)
  var state = State { app, store }
  run_on_screen(edit state, opened)
}

fn main() -> u8 {
  options = cli.read<Options>("doubtful") catch e { return cli.report(e) }
  ending = run(options) catch failure { return io.report(1, "doubtful: {failure.message}") }
  match ending {
    :quit => 0
    :interrupted => 130  // as a shell reports Ctrl-C
  }
}
