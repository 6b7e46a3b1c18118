// Draws the table's second page, which says how many rows each topic has.
import unicode
import extra/term_ui as ui
import extra/tui { Run, Style }
import ./app { App }
import ./drawing { faint, frame_columns, name_columns, scroll_bar_columns }
import ./totals { Total }

// There's a space before the count, and another before the share.
const gap_columns = 2
const fixed_columns = frame_columns + gap_columns + scroll_bar_columns

pub fn panel(app: App, columns: Size) {
  names = app.project.topics.names
  all_rows = app.project.sheet.rows.size
  counts = app.totals.map(total => total.rows.with_commas())
  shares = app.totals.map(total => "({total.rows * 100 / all_rows}%)")
  marks = app.totals.map(guess_mark)
  (count_width, share_width) = (widest(counts), widest(shares))

  room = columns - fixed_columns - count_width - share_width - widest(marks)
  name_width = name_columns(names, room)
  ui.panel("Rows by topic", height: :fill, padding: (1, 0), () => ui.scroll("totals", () => {
    for at, total in app.totals {
      name = match total.topic {
        some(topic) => Run { text: unicode.fit(names[topic], name_width) }
        none => Run { text: "blank".pad_end(name_width), style: faint }
      }

      ui.styled_text([
        name,
        Run { text: " {counts[at].pad_start(count_width)} {shares[at].pad_start(share_width)}" },
        Run { text: marks[at], style: Style { color: :yellow } },
      ])
    }
  }))
}

// A guess is always marked as a guess, so a total mustn't pass for the person's own labels.
fn guess_mark(total: Total) -> Text {
  if total.guessed == 0 { "" } else { "  {total.guessed.with_commas()} of them guessed" }
}

fn widest(cells: [Text]) -> Int {
  cells.map(cell => cell.size).max() else panic("there's always a line for the blank rows")
}
