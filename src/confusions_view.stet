// Draws the table's first page, which says which topics get confused.
import extra/term_ui as ui
import extra/tui { Run, Style }
import ./app { App }
import ./drawing {
  faint, frame_columns, key_style, keyed_name, min_name_columns, name_columns, scroll_bar_columns,
  topic_key_columns,
}
import ./navigation { OpenTable }
import ./topics

const withheld_heading = "  withheld"
const cell_gap = 2

// All of a row but its name and its topics' counts.
const fixed_columns = frame_columns + topic_key_columns + withheld_heading.size + scroll_bar_columns

// The table shows the topics in `shift..end`, and also the withheld column once `shift` is
// `max_shift`.
type TableLayout { name_width: Int, cell_width: Int, shift: Size, end: Size, max_shift: Size }

fn table_layout(app: App, wanted_shift: Size, columns: Size) -> TableLayout {
  names = app.project.topics.names

  // No count is larger than the number of trials.
  cell_width = "{app.scorecard.trials.size}".size + cell_gap

  // The names give way to the counts if that makes the table fit, and otherwise have up to half of
  // the room.
  room = columns - fixed_columns
  spare = room - names.size * cell_width
  name_width = name_columns(names, if spare >= min_name_columns { spare } else { room / 2 })

  counts_room = max(room - name_width, 0)
  max_shift = max(names.size - counts_room / cell_width, 0)
  shift = min(wanted_shift, max_shift)
  end = min(shift + (counts_room + withheld_heading.size) / cell_width, names.size)
  TableLayout { name_width, cell_width, shift, end, max_shift }
}

// The rows are the person's labels and the columns are the guesses, so mistakes are off the
// diagonal.
pub fn panel(edit app: App, open: OpenTable, columns: Size) {
  claim identical(app.project, old app.project)

  layout = table_layout(app, open.shift, columns)
  names = app.project.topics.names
  ui.panel("Test comments, by your label and its guess", height: :fill, padding: (1, 0), () => {
    ui.styled_text(table_header(layout), wraps: false)
    ui.scroll("table", () => {
      for label in 0..names.size { ui.styled_text(table_row(app, label, layout), wraps: false) }

      ui.label("")
      for mix_up in app.scorecard.mix_ups() {
        times = mix_up.count.with_noun("time", "times")
        ui.text("{names[mix_up.label]} was guessed as {names[mix_up.guess]} {times}")
      }
    })

    if layout.max_shift > 0 { ui.label("Left and Right move the table.", style: key_style) }
  })

  // These keys are read here, since how far they go depends on the screen's width.
  if layout.shift > 0 and ui.is_pressed(:left) {
    app.go_to(:table(OpenTable { ..open, shift: layout.shift - 1 }))
  }

  if layout.shift < layout.max_shift and ui.is_pressed(:right) {
    app.go_to(:table(OpenTable { ..open, shift: layout.shift + 1 }))
  }
}

fn table_header(layout: TableLayout) -> List<Run> {
  corner = "guess:".pad_start(topic_key_columns + layout.name_width)
  var runs: List<Run> = [Run { text: corner, style: faint }]
  for topic in layout.shift..layout.end {
    runs.push(Run { text: "{topics.key(topic)}".pad_start(layout.cell_width), style: key_style })
  }

  if layout.shift == layout.max_shift { runs.push(Run { text: withheld_heading, style: faint }) }
  runs
}

fn table_row(app: App, label: Size, layout: TableLayout) -> List<Run> {
  var runs = keyed_name(label, app.project.topics.names, layout.name_width)
  for guess in layout.shift..layout.end {
    color: tui.Color = if guess == label { :green } else { :red }
    runs.push(cell(app.scorecard.count(label, guess), layout.cell_width, color))
  }

  if layout.shift == layout.max_shift {
    runs.push(cell(app.scorecard.count(label, none), withheld_heading.size, :usual))
  }

  runs
}

fn cell(count: Int, width: Int, color: tui.Color) -> Run {
  if count == 0 { return Run { text: ".".pad_start(width), style: faint } }
  Run { text: "{count}".pad_start(width), style: Style { color } }
}
