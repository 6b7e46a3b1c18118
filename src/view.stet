// What the screen shows, and what each key does.
import extra/term_ui as ui
import extra/tui { Style }
import ./app { App, Change }
import ./comment_view
import ./confusions_view
import ./drawing { key_row }
import ./escape_key
import ./list_view
import ./navigation { OpenList, OpenTable }
import ./scorecard { Scorecard }
import ./topics
import ./totals_view

// What a key can ask for that needs the disk.
pub type Request = change(Change) | export

// Draws the screen, and returns what a key has asked for, if anything.
pub fn show(edit app: App) -> Request? {
  claim identical(app.project, old app.project)
  claim last handle_keys returned request and result == request

  ui.with_size((columns, rows) => {
    match app.screen {
      :questions => comment_view.panels(app, app.question, columns, rows)
      :picked(pick) => comment_view.panels(app, pick.comment, columns, rows)
      :search(filter) => list_view.panel(edit app, OpenList { filter }, columns)
      :list(open) => list_view.panel(edit app, open, columns)
      :table(open) => match open.page {
        :confusions => confusions_view.panel(edit app, open, columns)
        :totals => totals_view.panel(app, columns)
      }
    }

    ui.text(score_line(app))
    ui.text(coverage_line(app))
    notice_line(app)
    match app.screen {
      :search(_) => key_row(list_view.search_keys)
      :list(_) => key_row(list_view.list_keys)
      :picked(_) => key_row([("escape", "back")])
      :questions | :table(_) => {}
    }

    ui.key_help()
  })

  handle_keys(edit app)
}

// Whether the view was told that this key was pressed, and no other.
spec fn is_only_key(pressed: tui.Key) -> Bool {
  every ui.is_pressed(key, _, _) returned is_it { is_it == (key == pressed) }
}

fn handle_keys(edit app: App) -> Request? {
  // A key only asks for a change, which `actions.apply` makes once it's saved.
  claim identical(app.project, old app.project)

  spec is_searching = (old app.screen) is :search(_)
  claim if is_searching { result is none and ui.quit never called }

  claim if is_only_key(:char('u')) and not is_searching { result == :change(:undo) }
  claim if result == :change(:undo) { ui.is_pressed(:char('u'), _, _) returned true }

  // Opening the table, turning its page and leaving it ask for nothing that writes a file.
  claim if is_only_key(:char('t')) or is_only_key(:tab) or is_only_key(:escape) { result is none }

  // A label is given only by its topic's key, and only while the comment is on the screen.
  claim if result is some(:change(:answer(:topic(topic)))) {
    topic < app.project.topics.names.size
      and any ui.is_pressed(key, _, _) returned true { key == :char(topics.key(topic)) }
  }

  claim if result is some(:change(:answer(_))) {
    (old app.screen) is :picked(_) or (old app.screen) is :questions and app.question is not none
  }

  // Repeating the present answer records nothing.
  claim if result is some(:change(:answer(reply))) and (old app.screen).pick() is some(pick) {
    app.project.labeling.replies[pick.comment] != reply
  }

  if app.screen is :search(_) {
    list_view.handle_typing(edit app)
    return none
  }

  var request: Request? = none

  // Nobody should label a comment that they can't see.
  if app.screen is :picked(_) or app.screen is :questions and app.question is not none {
    for topic in 0..app.project.topics.names.size {
      if ui.is_pressed(:char(topics.key(topic))) { request = :change(:answer(:topic(topic))) }
    }

    if ui.is_pressed(:char(' '), help: "skip") { request = :change(:answer(:skipped)) }
    if request is some(:change(:answer(reply))) and app.is_repeat(reply) {
      app.go_to(app.screen.back())
      request = none
    }
  }

  if ui.is_pressed(:char('u'), help: "undo") { request = :change(:undo) }
  handle_navigation(edit app)
  if ui.is_pressed(:char('+'), help: "stricter") or ui.is_pressed(:char('=')) {
    request = :change(:raise_confidence)
  }

  if ui.is_pressed(:char('-'), help: "looser") { request = :change(:lower_confidence) }
  if ui.is_pressed(:char('e'), help: "export") { request = :export }
  if ui.is_pressed(:char('q'), help: "quit") { ui.quit() }
  request
}

// The keys that only change what's on the screen.
fn handle_navigation(edit app: App) {
  claim identical(app.project, old app.project) and app.question == old app.question

  match app.screen {
    :questions | :picked(_) => if ui.is_pressed(:char('t'), help: "table") {
      app.go_to(:table(OpenTable { pick: app.screen.pick() }))
    }
    :table(open) => {
      turned = OpenTable { ..open, page: if open.page is :totals { :confusions } else { :totals } }
      if ui.is_pressed(:char('t'), help: "back") { app.go_to(app.screen.back()) }
      if ui.is_pressed(:tab, help: turned.page.name) { app.go_to(:table(turned)) }
    }
    :list(open) => list_view.handle_keys(edit app, open)
    :search(_) => {}
  }

  if escape_key.is_pressed() { app.go_to(app.screen.back()) }
  if ui.is_pressed(:char('/'), help: "search") { app.go_to(app.screen.new_search()) }
}

fn score(card: Scorecard) -> Text {
  if card.trials.is_empty() { return "no test comment has a label yet" }
  if card.guessed() == 0 { return "no guesses, {card.withheld()} withheld" }

  share = card.right() * 100 / card.guessed()
  "{card.right()} of {card.guessed()} right ({share}%), {card.withheld()} withheld"
}

fn score_line(app: App) -> Text {
  line = "Test at {app.project.min_confidence}% confidence: {score(app.scorecard)}"
  if app.scorecard.skipped == 0 { line } else { "{line}, {app.scorecard.skipped} skipped" }
}

fn coverage_line(app: App) -> Text {
  rows = app.coverage()
  "Rows to export: {rows.human.with_commas()} human, {rows.guessed.with_commas()} guessed, "
    + "{rows.blank.with_commas()} blank"
}

fn notice_line(app: App) {
  match app.notice {
    :info(text) => ui.label(text, style: Style { color: :green })
    :warning(text) => ui.text(text, style: Style { color: :red, bold: true })
  }
}
