// Carries on from the folder's saved work, or starts afresh.
import ./app { App }
import ./failure { Failure }
import ./folder { Folder }
import ./input { Input }
import ./options { Options }
import ./project { Project, Saved }
import ./sheet { Sheet }
import ./store { Store }
import ./topics { Topics }

// The saved work, with whatever the command line changes about it.
fn starting_point(options: Options, earlier: Saved?) -> Saved {
  var saved = earlier else Saved { topics: [] }
  if options.topics is some(list) {
    chosen = Topics.parse(list) catch e { fail Failure { message: "--topics: {e.message}" } }
    saved.topics = chosen.names
  } else if earlier is none {
    fail Failure { message: "the first run needs --topics" }
  }

  if options.column is some(name) { saved.column = name }
  saved
}

fn open_project(take source: Sheet, saved: Saved) -> Project {
  Project.open(source, saved) catch e {
    message: LogLine = match e {
      project.Problem(:missing_topic(name)) if saved.has_label(name) =>
        "{name} has labels, so it has to be one of the topics"
      project.Problem(:missing_topic(name)) =>
        "an undo could bring back {name}, so it has to be one of the topics"
      project.Problem(:answered_twice(text)) => "labels.json has two answers for {text}"
      topics.Problem(problem) => "labels.json is damaged: {problem.message}"
    }

    fail Failure { message }
  }
}

// Opens the folder's work on the text of the file, and saves it with any new topics or column.
pub fn resume(input: Input, options: Options, folder: Folder) -> (App, Store) {
  // What's saved over the earlier work has all of its answers.
  claim before Store.save(_, into, current) {
    last Store.load(from) returned (_, earlier)
      and from == folder
      and into == folder
      and if earlier is some(saved) { project.is_kept_in(saved, current) }
  }

  claim if succeeds {
    last Store.save(_, _, current) returned _ and identical(current, result.0.project)
  }

  claim if succeeds and options.topics is none {
    last Store.load returned (_, some(saved))
      and if project.is_well_formed(saved) {
        project.describes(
          Saved { ..saved, column: options.column else saved.column },
          result.0.project,
        )
      }
  }

  // The column that's given, or else the one that was saved, is the one that's read and kept.
  claim before sheet.from_csv(_, column) {
    last Store.load returned (_, earlier) and column == (options.column else earlier?.column)
  }

  claim before Store.save(_, _, current) {
    last Store.load returned (_, earlier)
      and current.column == (options.column else earlier?.column)
      and last Input.parse returned source
      and current.sheet.value == source
  }

  // Work that this program saved is never refused as damaged.
  claim after Store.load(_) returned (_, some(saved)) {
    if options.topics is none and project.is_well_formed(saved) {
      Store.save called or Input.parse failed _
    }
  }

  (loaded, earlier) = Store.load(folder)
  start = starting_point(options, earlier)
  app = App.new(open_project(input.parse(start.column), start))
  var store = loaded
  store.save(folder, app.project) catch e { fail Failure { message: "can't save {e}" } }
  (app, store)
}
