// What the screen shows, and what each key does.
import unicode
import extra/term_ui as ui
import extra/tui { Run, Style }
import ./app { App, Change, Question }
import ./topics

const faint = Style { dim: true }
const key_style = Style { color: :cyan, bold: true }
const max_name_columns = 20

// Draws the screen, and returns the change that a key has asked for, if any.
pub fn show(app: App) -> Change? {
  var change: Change? = none
  ui.with_size((columns, _) => {
    if app.question is some(question) { question_panel(app, question) } else { finished_panel() }
    topics_panel(app, columns)
    notice_line(app)
    ui.key_help()
  })

  if app.question is not none {
    for topic in 0..app.project.topics.names.size {
      if ui.is_pressed(:char(topics.key(topic))) { change = :answer(:topic(topic)) }
    }

    if ui.is_pressed(:char(' '), help: "skip") { change = :answer(:skipped) }
  }

  if ui.is_pressed(:char('u'), help: "undo") { change = :undo }
  if ui.is_pressed(:char('q'), help: "quit") { ui.quit() }
  change
}

fn question_panel(app: App, question: Question) {
  asked = app.project.labeling.comments[question.comment]
  kind = if asked.is_reserved { "reserved for testing" } else { "least certain" }
  title = "Question {app.project.labeling.answers.size + 1}: {kind}"
  border = Style { color: if asked.is_reserved { :magenta } else { :usual } }
  ui.panel(title, height: :fill, padding: (1, 0), border_style: border, () => {
    // The name makes each comment start at its top.
    ui.scroll("comment {question.comment}", () => ui.text(asked.text, style: Style { bold: true }))
    if asked.is_reserved {
      ui.label("Your label measures the classifier, and never trains it.", style: faint)
    } else if question.guess is some(guess) {
      name = app.project.topics.names[guess.topic]
      ui.label("Guess: {name} ({guess.confidence}%)", style: Style { color: :yellow })
    } else {
      ui.label("No guess reaches {app.project.min_confidence}% confidence.", style: faint)
    }
  })
}

fn finished_panel() {
  ui.panel("Finished", height: :fill, padding: (1, 0), () => {
    ui.text("Every comment has been labeled or skipped.")
  })
}

fn name_columns(names: [Text]) -> Int {
  min(names.map(name => unicode.display_width(name)).max() else 0, max_name_columns)
}

// Lists each topic's key and name, and how many comments have trained it.
fn topics_panel(app: App, columns: Size) {
  names = app.project.topics.names
  name_width = name_columns(names)
  entries = List.filled_by(names.size, topic => [
    Run { text: "{topics.key(topic)} ", style: key_style },
    Run { text: unicode.fit(names[topic], name_width) },
    Run { text: " ({app.project.labeling.tallies[topic].examples})".pad_end(9), style: faint },
  ])

  // The border and the padding take 4 columns, and an entry takes 11 beside its name.
  per_row = max((columns - 4) / (name_width + 11), 1)
  ui.panel("Press a topic's key", padding: (1, 0), () => {
    for row in entries.chunks(per_row) {
      ui.styled_text(row.flat_map(entry => copy entry[..]), wraps: false)
    }
  })
}

fn notice_line(app: App) {
  match app.notice {
    :info(text) => ui.label(text, style: Style { color: :green })
    :warning(text) => ui.text(text, style: Style { color: :red, bold: true })
  }
}
