// doubtful COMMENTS --topics A,B
//
// Asks a person for the topics of the comments that a classifier is least sure about.
import cli
import csv
import io
import screen_io { ScreenIo }
import terminal
import extra/term_ui as ui
import ./app { App }
import ./project { Project, Saved }
import ./sheet { Sheet }
import ./topics { Topics }
import ./view

// Labels the doubtful comments in COMMENTS, which is a .csv file or has a comment on each line.
data Options {
  comments: cli.File,
  topics: Text,   // the topics, with commas between them
  column: Text?,  // the column of a .csv file that has the comments, if it isn't "comment"
}

Options is cli.Cli {
  comments as "COMMENTS", topics as "--topics LIST", column as "--column NAME"
}

// How long the program has to finish after a signal such as SIGTERM.
const time_to_stop = 5s

type Failure { message: LogLine }

fn read_sheet(file: cli.File, column: Str?) -> Sheet {
  text = io.read_text(file.path()) catch e { fail Failure { message: "can't read {e}" } }
  if not file.text().lower_ascii().ends_with(".csv") {
    if column is not none { fail Failure { message: "--column is only for a .csv file" } }
    return sheet.from_lines(text)
  }

  sheet.from_csv(text, column) catch e {
    reason: LogLine = match e {
      csv.ParseError(problem) => "{problem}"
      sheet.Problem(:no_header) => "it's empty"
      sheet.Problem(:uneven_row(line)) => "line {line} doesn't have a cell for each column"
      sheet.Problem(:no_column(wanted, header)) =>
        "no column is called {wanted}. Give --column one of {header.join(", ")}"
    }

    fail Failure { message: "{file}: {reason}" }
  }
}

fn open_project(options: Options) -> Project {
  source = read_sheet(options.comments, options.column)
  if source.comments.is_empty() {
    fail Failure { message: "{options.comments} has no comments" }
  }

  chosen = Topics.parse(options.topics) catch e {
    fail Failure { message: "--topics: {e.message}" }
  }

  Project.open(source, Saved { topics: chosen.names }) catch _ { panic("nothing is saved yet") }
}

// Takes over the terminal, runs the view until it ends, and then puts the terminal back.
fn run_on_screen(edit app: App) -> ui.Ending {
  (ending, received) = terminal.full_screen(time_to_stop, screen => with ScreenIo = screen.io() {
    ui.run(edit app, (edit draft, edit provider) => with ui.View = edit provider {
      if view.show(draft) is some(change) and draft.after(change) is some(next) { draft = next }
    })
  }) catch e {
    fail Failure { message: "can't use the terminal: {e}" }
  }

  // If a signal stopped the program, it exits by that signal once main has returned.
  if received is some(signal) { Signals.exit_with_signal(signal) }
  ending
}

fn run(options: Options) -> ui.Ending {
  var app = App.new(open_project(options))
  run_on_screen(edit app)
}

fn main() -> u8 {
  options = cli.read<Options>("doubtful") catch e { return cli.report(e) }
  ending = run(options) catch failure { return io.report(1, "doubtful: {failure.message}") }
  match ending {
    :quit => 0
    :interrupted => 130  // as a shell reports Ctrl-C
  }
}
