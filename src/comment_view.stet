// Draws a question or a picked comment, and the topics that it can be given.
import extra/term_ui as ui
import extra/tui { Run, Style }
import ./app { App }
import ./drawing {
  faint, frame_columns, keyed_name, min_name_columns, name_columns, topic_key_columns,
}

// A topic's number of examples, with its brackets and the gaps around it.
const examples_columns = 9
const beside_name_columns = topic_key_columns + examples_columns

// What many topics have to leave for the comment and the rest of the screen.
const other_rows = 13
const min_topic_rows = 3

// `comment` is none once the questions have ended.
pub fn panels(app: App, comment: Size?, columns: Size, rows: Size) {
  if comment is some(open) { comment_panel(app, open) } else { finished_panel() }
  topics_panel(app, columns, rows)
}

fn comment_title(app: App, is_reserved: Bool) -> Text {
  if app.screen is :picked(_) {
    return if is_reserved { "Picked: reserved for testing" } else { "Picked" }
  }

  kind = if is_reserved { "reserved for testing" } else { "doubtful" }
  "Question {app.project.labeling.question_number()}: {kind}"
}

fn comment_panel(app: App, comment: Size) {
  asked = app.project.labeling.comments[comment]
  title = comment_title(app, asked.is_reserved)
  border = Style { color: if asked.is_reserved { :magenta } else { :usual } }
  ui.panel(title, height: :fill, padding: (1, 0), border_style: border, () => {
    // The name makes each comment start at its top.
    ui.scroll("comment {comment}", () => ui.text(asked.text, style: Style { bold: true }))
    if app.project.labeling.replies[comment] is some(reply) {
      given = if reply is :topic(topic) { app.project.topics.names[topic] } else { "skipped" }
      ui.text("Your answer: {given}", style: Style { color: :green })
    } else if asked.is_reserved {
      ui.label("Your label measures the classifier, and never trains it.", style: faint)
    } else if app.guess_for(comment) is some(guess) {
      name = app.project.topics.names[guess.topic]
      ui.text("Guess: {name} ({guess.confidence}%)", style: Style { color: :yellow })
    } else {
      ui.label("No guess reaches {app.project.min_confidence}% confidence.", style: faint)
    }
  })
}

fn finished_panel() {
  ui.panel("Finished", height: :fill, padding: (1, 0), () => {
    ui.text("Every comment has been labeled or skipped.")
  })
}

// Lists each topic's key and name, and how many comments have trained it.
fn topics_panel(app: App, columns: Size, rows: Size) {
  names = app.project.topics.names

  // With many topics, the names are cut shorter so that more fit on a row.
  room = columns - frame_columns
  wanted_per_row = max(
    room / (name_columns(names, room) + beside_name_columns),
    names.size.ceil_div(max(rows - other_rows, min_topic_rows)),
  )
  per_row = min(wanted_per_row, max(room / (min_name_columns + beside_name_columns), 1))
  name_width = name_columns(names, room / per_row - beside_name_columns)
  entries = List.filled_by(names.size, topic => {
    examples = " ({app.project.labeling.tallies[topic].examples})".pad_end(examples_columns)
    keyed_name(topic, names, name_width) + [Run { text: examples, style: faint }]
  })

  ui.panel("Press a topic's key", padding: (1, 0), () => {
    for row in entries.chunks(per_row) {
      ui.styled_text(row.flat_map(entry => copy entry[..]), wraps: false)
    }
  })
}
