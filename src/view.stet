// What the screen shows, and what each key does.
import unicode
import extra/term_ui as ui
import extra/tui { Run, Style }
import ./app { App, Change }
import ./keyboard
import ./list_view
import ./navigation { OpenList, OpenTable }
import ./scorecard { Scorecard }
import ./topics
import ./totals_view

pub const faint = Style { dim: true }
pub const key_style = Style { color: :cyan, bold: true }
const min_name_columns = 5
const min_topic_rows = 3
const withheld_heading = "  withheld"

// What a key can ask for that needs the disk.
pub type Request = change(Change) | export

// Draws the screen, and returns what a key has asked for, if anything.
pub fn show(edit app: App) -> Request? {
  claim identical(app.project, old app.project)
  claim last handle_keys returned request and result == request

  ui.with_size((columns, rows) => {
    match app.screen {
      :questions => {
        if app.question is some(asked) { comment_panel(app, asked) } else { finished_panel() }
        topics_panel(app, columns, rows)
      }
      :picked(pick) => {
        comment_panel(app, pick.comment)
        topics_panel(app, columns, rows)
      }
      :search(filter) => list_view.panel(edit app, OpenList { filter }, columns)
      :list(open) => list_view.panel(edit app, open, columns)
      :table(open) => match open.page {
        :confusions => table_panel(edit app, open, columns)
        :totals => totals_view.panel(app, columns)
      }
    }

    ui.text(score_line(app))
    ui.text(coverage_line(app))
    notice_line(app)
    match app.screen {
      :search(_) => key_row(list_view.search_keys)
      :list(_) => key_row(list_view.list_keys)
      :picked(_) => key_row([("escape", "back")])
      :questions | :table(_) => {}
    }

    ui.key_help()
  })

  handle_keys(edit app)
}

// Whether the view was told that this key was pressed, and no other.
spec fn is_only_key(pressed: tui.Key) -> Bool {
  every ui.is_pressed(key, _, _) returned is_it { is_it == (key == pressed) }
}

fn handle_keys(edit app: App) -> Request? {
  // A key only asks for a change, which `actions.apply` makes once it's saved.
  claim identical(app.project, old app.project)

  spec is_searching = (old app.screen) is :search(_)
  claim if is_searching { result is none and ui.quit never called }

  claim if is_only_key(:char('u')) and not is_searching { result == :change(:undo) }
  claim if result == :change(:undo) { ui.is_pressed(:char('u'), _, _) returned true }

  // Opening the table, turning its page and leaving it ask for nothing that writes a file.
  claim if is_only_key(:char('t')) or is_only_key(:tab) or is_only_key(:escape) { result is none }

  // A label is given only by its topic's key, and only while the comment is on the screen.
  claim if result is some(:change(:answer(:topic(topic)))) {
    topic < app.project.topics.names.size
      and any ui.is_pressed(key, _, _) returned true { key == :char(topics.key(topic)) }
  }

  claim if result is some(:change(:answer(_))) {
    (old app.screen) is :picked(_) or (old app.screen) is :questions and app.question is not none
  }

  // Repeating the present answer records nothing.
  claim if result is some(:change(:answer(reply))) and (old app.screen).pick() is some(pick) {
    app.project.labeling.replies[pick.comment] != reply
  }

  if app.screen is :search(_) {
    list_view.handle_typing(edit app)
    return none
  }

  var request: Request? = none

  // Nobody should label a comment that they can't see.
  if app.screen is :picked(_) or app.screen is :questions and app.question is not none {
    for topic in 0..app.project.topics.names.size {
      if ui.is_pressed(:char(topics.key(topic))) { request = :change(:answer(:topic(topic))) }
    }

    if ui.is_pressed(:char(' '), help: "skip") { request = :change(:answer(:skipped)) }
    if request is some(:change(:answer(reply))) and app.is_repeat(reply) {
      app.go_to(app.screen.back())
      request = none
    }
  }

  if ui.is_pressed(:char('u'), help: "undo") { request = :change(:undo) }
  handle_navigation(edit app)
  if ui.is_pressed(:char('+'), help: "stricter") or ui.is_pressed(:char('=')) {
    request = :change(:raise_confidence)
  }

  if ui.is_pressed(:char('-'), help: "looser") { request = :change(:lower_confidence) }
  if ui.is_pressed(:char('e'), help: "export") { request = :export }
  if ui.is_pressed(:char('q'), help: "quit") { ui.quit() }
  request
}

// The keys that only change what's on the screen.
fn handle_navigation(edit app: App) {
  claim identical(app.project, old app.project) and app.question == old app.question

  match app.screen {
    :questions | :picked(_) => if ui.is_pressed(:char('t'), help: "table") {
      app.go_to(:table(OpenTable { pick: app.screen.pick() }))
    }
    :table(open) => {
      turned = OpenTable { ..open, page: if open.page is :totals { :confusions } else { :totals } }
      if ui.is_pressed(:char('t'), help: "back") { app.go_to(app.screen.back()) }
      if ui.is_pressed(:tab, help: turned.page.name) { app.go_to(:table(turned)) }
    }
    :list(open) => list_view.handle_keys(edit app, open)
    :search(_) => {}
  }

  if is_escape_pressed() { app.go_to(app.screen.back()) }
  if ui.is_pressed(:char('/'), help: "search") { app.go_to(app.screen.new_search()) }
}

// The keys that can't be parted from an Escape do nothing themselves.
fn is_escape_pressed() -> Bool {
  for char in keyboard.sequence_starts.chars {
    if ui.is_pressed(:char(char), :alt) { return true }
  }

  ui.is_pressed(:escape)
}

fn comment_title(app: App, is_reserved: Bool) -> Text {
  if app.screen is :picked(_) {
    return if is_reserved { "Picked: reserved for testing" } else { "Picked" }
  }

  kind = if is_reserved { "reserved for testing" } else { "doubtful" }
  "Question {app.project.labeling.question_number()}: {kind}"
}

fn comment_panel(app: App, comment: Size) {
  asked = app.project.labeling.comments[comment]
  title = comment_title(app, asked.is_reserved)
  border = Style { color: if asked.is_reserved { :magenta } else { :usual } }
  ui.panel(title, height: :fill, padding: (1, 0), border_style: border, () => {
    // The name makes each comment start at its top.
    ui.scroll("comment {comment}", () => ui.text(asked.text, style: Style { bold: true }))
    if app.project.labeling.replies[comment] is some(reply) {
      given = if reply is :topic(topic) { app.project.topics.names[topic] } else { "skipped" }
      ui.text("Your answer: {given}", style: Style { color: :green })
    } else if asked.is_reserved {
      ui.label("Your label measures the classifier, and never trains it.", style: faint)
    } else if app.guess_for(comment) is some(guess) {
      name = app.project.topics.names[guess.topic]
      ui.text("Guess: {name} ({guess.confidence}%)", style: Style { color: :yellow })
    } else {
      ui.label("No guess reaches {app.project.min_confidence}% confidence.", style: faint)
    }
  })
}

fn finished_panel() {
  ui.panel("Finished", height: :fill, padding: (1, 0), () => {
    ui.text("Every comment has been labeled or skipped.")
  })
}

// How wide to draw the names: in full, or as much of them as there's room for.
pub fn name_columns(names: [Text], room: Int) -> Int {
  widest = names.map(name => unicode.display_width(name)).max() else panic("there are topics")
  max(min(widest, room), min_name_columns)
}

// Lists each topic's key and name, and how many comments have trained it.
fn topics_panel(app: App, columns: Size, rows: Size) {
  names = app.project.topics.names

  // The border and the padding take 4 columns, and an entry takes 11 beside its name. With many
  // topics the names are cut shorter, to leave 13 rows for the comment and the rest of the screen.
  room = columns - 4
  wanted_per_row = max(
    room / (name_columns(names, room) + 11),
    names.size.ceil_div(max(rows - 13, min_topic_rows)),
  )
  per_row = min(wanted_per_row, max(room / (min_name_columns + 11), 1))
  name_width = name_columns(names, room / per_row - 11)
  entries = List.filled_by(names.size, topic => [
    Run { text: "{topics.key(topic)} ", style: key_style },
    Run { text: unicode.fit(names[topic], name_width) },
    Run { text: " ({app.project.labeling.tallies[topic].examples})".pad_end(9), style: faint },
  ])

  ui.panel("Press a topic's key", padding: (1, 0), () => {
    for row in entries.chunks(per_row) {
      ui.styled_text(row.flat_map(entry => copy entry[..]), wraps: false)
    }
  })
}

// The table shows the topics in `shift..end`, and also the withheld column once `shift` is
// `max_shift`.
type TableLayout { name_width: Int, cell_width: Int, shift: Size, end: Size, max_shift: Size }

fn table_layout(app: App, wanted_shift: Size, columns: Size) -> TableLayout {
  names = app.project.topics.names

  // No count is larger than the number of trials.
  cell_width = "{app.scorecard.trials.size}".size + 2

  // The border, the padding, the key, the last column and a scroll bar take 17 columns. The names
  // give way to the counts if that makes the table fit, and otherwise have up to half of the room.
  room = columns - 17
  spare = room - names.size * cell_width
  name_width = name_columns(names, if spare >= min_name_columns { spare } else { room / 2 })

  counts_room = max(room - name_width, 0)
  max_shift = max(names.size - counts_room / cell_width, 0)
  shift = min(wanted_shift, max_shift)
  end = min(shift + (counts_room + withheld_heading.size) / cell_width, names.size)
  TableLayout { name_width, cell_width, shift, end, max_shift }
}

// The rows are the person's labels and the columns are the guesses, so mistakes are off the
// diagonal.
fn table_panel(edit app: App, open: OpenTable, columns: Size) {
  claim identical(app.project, old app.project)

  layout = table_layout(app, open.shift, columns)
  names = app.project.topics.names
  ui.panel("Test comments, by your label and its guess", height: :fill, padding: (1, 0), () => {
    ui.styled_text(table_header(layout), wraps: false)
    ui.scroll("table", () => {
      for label in 0..names.size { ui.styled_text(table_row(app, label, layout), wraps: false) }

      ui.label("")
      for mix_up in app.scorecard.mix_ups() {
        times = mix_up.count.with_noun("time", "times")
        ui.text("{names[mix_up.label]} was guessed as {names[mix_up.guess]} {times}")
      }
    })

    if layout.max_shift > 0 { ui.label("Left and Right move the table.", style: key_style) }
  })

  // These keys are read here, since how far they go depends on the screen's width.
  if layout.shift > 0 and ui.is_pressed(:left) {
    app.go_to(:table(OpenTable { ..open, shift: layout.shift - 1 }))
  }

  if layout.shift < layout.max_shift and ui.is_pressed(:right) {
    app.go_to(:table(OpenTable { ..open, shift: layout.shift + 1 }))
  }
}

fn table_header(layout: TableLayout) -> List<Run> {
  var runs: List<Run> = [Run { text: "guess:".pad_start(layout.name_width + 2), style: faint }]
  for topic in layout.shift..layout.end {
    runs.push(Run { text: "{topics.key(topic)}".pad_start(layout.cell_width), style: key_style })
  }

  if layout.shift == layout.max_shift { runs.push(Run { text: withheld_heading, style: faint }) }
  runs
}

fn table_row(app: App, label: Size, layout: TableLayout) -> List<Run> {
  var runs: List<Run> = [
    Run { text: "{topics.key(label)} ", style: key_style },
    Run { text: unicode.fit(app.project.topics.names[label], layout.name_width) },
  ]
  for guess in layout.shift..layout.end {
    color: tui.Color = if guess == label { :green } else { :red }
    runs.push(cell(app.scorecard.count(label, guess), layout.cell_width, color))
  }

  if layout.shift == layout.max_shift {
    runs.push(cell(app.scorecard.count(label, none), withheld_heading.size, :usual))
  }

  runs
}

fn cell(count: Int, width: Int, color: tui.Color) -> Run {
  if count == 0 { return Run { text: ".".pad_start(width), style: faint } }
  Run { text: "{count}".pad_start(width), style: Style { color } }
}

fn score(card: Scorecard) -> Text {
  if card.trials.is_empty() { return "no test comment has a label yet" }
  if card.guessed() == 0 { return "no guesses, {card.withheld()} withheld" }

  share = card.right() * 100 / card.guessed()
  "{card.right()} of {card.guessed()} right ({share}%), {card.withheld()} withheld"
}

fn score_line(app: App) -> Text {
  line = "Test at {app.project.min_confidence}% confidence: {score(app.scorecard)}"
  if app.scorecard.skipped == 0 { line } else { "{line}, {app.scorecard.skipped} skipped" }
}

fn coverage_line(app: App) -> Text {
  rows = app.coverage
  "Rows to export: {rows.human.with_commas()} human, {rows.guessed.with_commas()} guessed, "
    + "{rows.blank.with_commas()} blank"
}

fn notice_line(app: App) {
  match app.notice {
    :info(text) => ui.label(text, style: Style { color: :green })
    :warning(text) => ui.text(text, style: Style { color: :red, bold: true })
  }
}

// For the keys that don't fit on `ui.key_help`'s one row.
pub fn key_row(keys: [(Str, Str)]) {
  ui.styled_text(keys.flat_map(((key, help)) => [
    Run { text: key, style: key_style },
    Run { text: " {help}  ", style: faint },
  ]))
}
