// doubtful COMMENTS FOLDER --topics A,B
//
// Asks a person for the topics of the comments that a classifier finds doubtful, and
// keeps the work in FOLDER.
import cli
import io
import screen_io { ScreenIo }
import terminal
import extra/term_ui as ui
import ./app { App, Change }
import ./failure { Failure }
import ./folder { ExportRefusal, Folder }
import ./input { Input }
import ./keyboard { Keyboard }
import ./project { Project, Saved }
import ./sheet { Sheet }
import ./store { Store }
import ./topics { Topics }
import ./view

// Labels the doubtful comments in COMMENTS, which is a .csv file or has a comment on each line. The
// labels are kept in FOLDER, and a later run carries on from them.
data Options {
  comments: cli.File,
  folder: cli.File,
  topics: Text?,  // the topics, with commas between them; needed the first time
  column: Text?,  // the column of a .csv file that has the comments; later runs remember it
}

Options is cli.Cli {
  comments as "COMMENTS", folder as "FOLDER", topics as "--topics LIST", column as "--column NAME"
}

// How long the program has to finish after a signal such as SIGTERM.
const time_to_stop = 5s

// These are the only ways that a file is written, and each has claims about what it writes.
claim never uses files except [files.read, folder.lock, Store.save, Folder.save_export]
claim never uses Store.save except [resume, apply]
claim never uses Folder.save_export except [write_export]

// The saved work, with whatever the command line changes about it.
fn starting_point(options: Options, earlier: Saved?) -> Saved {
  var saved = earlier else Saved { topics: [] }
  if options.topics is some(list) {
    chosen = Topics.parse(list) catch e { fail Failure { message: "--topics: {e.message}" } }
    saved.topics = chosen.names
  } else if earlier is none {
    fail Failure { message: "the first run needs --topics" }
  }

  if options.column is some(name) { saved.column = name }
  saved
}

fn open_project(take source: Sheet, saved: Saved) -> Project {
  Project.open(source, saved) catch e {
    message: LogLine = match e {
      project.Problem(:missing_topic(name)) if saved.has_label(name) =>
        "{name} has labels, so it has to be one of the topics"
      project.Problem(:missing_topic(name)) =>
        "an undo could bring back {name}, so it has to be one of the topics"
      project.Problem(:answered_twice(text)) => "labels.json has two answers for {text}"
      topics.Problem(problem) => "labels.json is damaged: {problem.message}"
    }

    fail Failure { message }
  }
}

// Opens the folder's work on the text of the file, and saves it with any new topics or column.
fn resume(input: Input, options: Options, folder: Folder) -> (App, Store) {
  // What's saved over the earlier work has all of its answers.
  claim before Store.save(_, into, current) {
    last Store.load(from) returned (_, earlier)
      and from == folder
      and into == folder
      and if earlier is some(saved) { project.is_kept_in(saved, current) }
  }

  claim if succeeds {
    last Store.save(_, _, current) returned _ and identical(current, result.0.project)
  }

  claim if succeeds and options.topics is none {
    last Store.load returned (_, some(saved))
      and if project.is_well_formed(saved) {
        project.describes(
          Saved { ..saved, column: options.column else saved.column },
          result.0.project,
        )
      }
  }

  // The column that's given, or else the one that was saved, is the one that's read and kept.
  claim before sheet.from_csv(_, column) {
    last Store.load returned (_, earlier) and column == (options.column else earlier?.column)
  }

  claim before Store.save(_, _, current) {
    last Store.load returned (_, earlier)
      and current.column == (options.column else earlier?.column)
      and last Input.parse returned source
      and current.sheet.value == source
  }

  // Work that this program saved is never refused as damaged.
  claim after Store.load(_) returned (_, some(saved)) {
    if options.topics is none and project.is_well_formed(saved) {
      Store.save called or Input.parse failed _
    }
  }

  (loaded, earlier) = Store.load(folder)
  start = starting_point(options, earlier)
  app = App.new(open_project(input.parse(start.column), start))
  var store = loaded
  store.save(folder, app.project) catch e { fail Failure { message: "can't save {e}" } }
  (app, store)
}

// A change is shown only once it's on the disk, so there's never anything left to save at the end.
fn apply(edit app: App, change: Change, edit store: Store, folder: Folder) {
  // The app becomes what `after` gives, if that was saved, and otherwise its work stays the same.
  claim if (old app).after(change) is some(next) and Store.save never failed {
    Store.save returned _ and identical(app, next)
  }

  claim if Store.save failed _ or (old app).after(change) is none {
    identical(app.project, old app.project) and app.question == old app.question
  }

  // What's saved is the changed work, or if that has failed, the work as it was.
  claim before Store.save(_, into, current) {
    into == folder
      and (old app).after(change) is some(next)
      and identical(current, if Store.save failed _ { old app.project } else { next.project })
  }

  next = app.after(change) else return
  store.save(folder, next.project) catch e {
    app.notice = if e.reason is :changed {
      :warning("That key was ignored. The saved work changed or can't be read, so restart.")
    } else if store.put_back(folder, app.project) {
      :warning("That key was ignored, since it couldn't be saved: {e}")
    } else {
      :warning("That key couldn't be saved safely, but may count in the next run: {e}")
    }

    return
  }

  app = next
}

fn write_export(edit app: App, folder: Folder) {
  claim before Folder.save_export(into, text) { into == folder and text == (old app).to_csv() }
  claim identical(app.project, old app.project)
  claim (app.notice is :info(_)) == Folder.save_export returned _

  folder.save_export(app.to_csv()) catch e {
    app.notice = match e {
      ExportRefusal(refusal) => :warning("Couldn't export: {refusal.reason}")
      io.Error(error) => :warning("Couldn't export: {error}")
    }

    return
  }

  app.notice = :info("Exported to {folder.export_path().display()}")
}

// One pass of the view, and whatever its key asked for.
fn show_and_act(edit app: App, edit store: Store, folder: Folder) {
  claim view.show.calls.size == 1
  claim before apply(_, change, _, into) {
    last view.show returned some(:change(asked)) and change == asked and into == folder
  }

  claim if view.show returned some(:change(_)) { apply.calls.size == 1 }
  claim (write_export called) == (view.show returned some(:export))

  // Whatever the key, the work on the screen changes only to what has just been saved.
  claim identical(app.project, old app.project)
    or last Store.save(_, into, current) returned _
      and into == folder
      and identical(current, app.project)

  match view.show(edit app) {
    some(:change(change)) => apply(edit app, change, edit store, folder)
    some(:export) => write_export(edit app, folder)
    none => {}
  }
}

// The two are put back together if the view panics.
type State { app: App, store: Store }

// Takes over the terminal, runs the view until it ends, and then puts the terminal back.
fn run_on_screen(edit state: State, folder: Folder) -> ui.Ending {
  (ending, received) = terminal.full_screen(time_to_stop, screen => with ScreenIo = screen.io() {
    with Keyboard = keyboard.Input.new(), ScreenIo = keyboard.Spaced {} {
      ui.run(edit state, (edit draft, edit provider) => with ui.View = edit provider {
        show_and_act(edit draft.app, edit draft.store, folder)
        Keyboard.set_typing(draft.app.screen is :search(_))
      })
    }
  }) catch e {
    fail Failure { message: "can't use the terminal: {e}" }
  }

  // If a signal stopped the program, it exits by that signal once main has returned.
  if received is some(signal) { Signals.exit_with_signal(signal) }
  ending
}

fn run(options: Options) -> ui.Ending {
  input = Input.read(options.comments, options.column)

  // The saved column is read under the lock, which makes the folder. If there's none yet, the file
  // is checked first, so that a refusal leaves nothing behind.
  path = options.folder.path()
  if not folder.exists(path) { _ = input.parse(options.column) }

  _lock = folder.lock(path)
  opened = Folder.open(path, options.comments)
  (app, store) = resume(input, options, opened)
  var state = State { app, store }
  run_on_screen(edit state, opened)
}

fn main() -> u8 {
  options = cli.read<Options>("doubtful") catch e { return cli.report(e) }
  ending = run(options) catch failure { return io.report(1, "doubtful: {failure.message}") }
  match ending {
    :quit => 0
    :interrupted => 130  // as a shell reports Ctrl-C
  }
}
