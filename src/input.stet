// Reads the person's file of comments, which is a CSV or a plain list.
//
// Only a CSV has columns. To give --column for a plain list is a mistake, which `read` refuses. A
// column that an earlier run saved isn't one, so `parse` passes over that.
import cli
import csv
import io
import ./failure { Failure }
import ./sheet { Sheet }

// The file as it was when the run started.
pub type Input { file: cli.File, text: Text }

fn is_csv(file: cli.File) -> Bool { file.text().lower_ascii().ends_with(".csv") }

pub fn Input.read(file: cli.File, given_column: Str?) -> Input {
  text = io.read_text(file.path()) catch e { fail Failure { message: "can't read {e}" } }
  if given_column is not none and not is_csv(file) {
    fail Failure { message: "--column is only for a .csv file" }
  }

  Input { file, text }
}

// `column` is the one that was given, or else the one that was saved.
pub fn Input.parse(self, column: Str?) -> Sheet {
  source = if is_csv(@file) { @parse_csv(column) } else { sheet.from_lines(@text) }
  if source.comments.is_empty() { fail Failure { message: "{@file} has no comments" } }
  source
}

fn Input.parse_csv(self, column: Str?) -> Sheet {
  sheet.from_csv(@text, column) catch e {
    reason: LogLine = match e {
      csv.ParseError(problem) => "{problem}"
      sheet.Problem(:no_header) => "it's empty"
      sheet.Problem(:uneven_row(line)) => "line {line} doesn't have a cell for each column"
      sheet.Problem(:no_column(wanted, header)) =>
        "no column is called {wanted}. Give --column one of {header.join(", ")}"
      sheet.Problem(:repeated_column(wanted)) => "more than one column is called {wanted}"
    }

    fail Failure { message: "{@file}: {reason}" }
  }
}
