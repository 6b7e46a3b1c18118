// Draws the list of comments, and reads the keys that search it and move about in it.
import unicode
import extra/term_ui as ui
import extra/tui { Run, Style }
import ./app { App, Listing }
import ./listing { Filter, Line, Status, View }
import ./view { faint, key_style, name_columns }

const test_mark = "test "
const guess_columns = "guess  99%".size
const max_aligned_name_columns = 16
const min_text_columns = 20

pub fn panel(edit app: App, shown: Listing, columns: Size) {
  claim identical(app.project, old app.project)

  filter = shown.filter
  topic: Text = if filter.topic is some(at) { app.project.topics.names[at] } else { "any topic" }
  title = "List: {shown.lines.size.with_noun("comment", "comments")}"
  var search = copy filter.search
  ui.panel(title, height: :fill, padding: (1, 0), () => {
    ui.row(gap: 1, () => {
      ui.label("Search:")
      if not app.is_typing {
        ui.label(search, width: :fill)
      } else if ui.text_input("search", edit search) {
        app.is_typing = false
      }
    })

    ui.label("View: {filter.view.title}   Topic: {topic}")
    ui.separator()
    selected = ui.list("lines", shown.lines.size, app.selected_line, takes_focus: false, at => {
      ui.styled_text(
        line_runs(app, shown.lines[at], at == app.selected_line, columns),
        wraps: false,
      )
    })

    if not app.is_typing { app.selected_line = selected }
  })

  if search != filter.search { app.open_list(Filter { ..filter, search }) }
}

fn line_runs(app: App, line: Line, is_selected: Bool, columns: Size) -> List<Run> {
  comment = app.project.labeling.comments[line.comment]
  names = app.project.topics.names

  // The border, the padding, the pointer, a gap and a scroll bar take 9 columns.
  room = columns - 9 - test_mark.size - min_text_columns
  status = status_run(line.status, names, room)

  // The texts start in one column, but a long name pushes aside only its own.
  width = min(name_columns(names, max_aligned_name_columns) + guess_columns, room)
  gap = max(width - unicode.display_width(status.text), 0) + 2
  [
    Run { text: if is_selected { "> " } else { "  " }, style: key_style },
    Run {
      text: if comment.is_reserved { test_mark } else { " ".repeat(test_mark.size) },
      style: Style { color: :magenta },
    },
    status,
    Run { text: "{" ".repeat(gap)}{start_of(comment.text, columns)}" },
  ]
}

// Only the topic's name is cut to fit the room, so a guess can't be taken for a label.
fn status_run(status: Status, names: [Text], room: Int) -> Run {
  match status {
    :label(topic) => Run {
      text: unicode.truncate(names[topic], name_columns(names, room)),
      style: Style { color: :green },
    }
    :skipped => Run { text: "skipped", style: faint }
    :guess(guess) => {
      name = unicode.truncate(names[guess.topic], name_columns(names, room - guess_columns))
      Run { text: "guess {name} {guess.confidence}%", style: Style { color: :yellow } }
    }
    :blank => Run { text: "" }
  }
}

// Enough of the text to fill the columns, on one line.
fn start_of(text: Str, columns: Size) -> Text {
  var start = List<Text>(), width = 0
  for word in text.words() {
    if width > columns { break }
    start.push(word)
    width += unicode.display_width(word) + 1
  }

  start.join(" ")
}

pub fn handle_typing(edit app: App, filter: Filter) {
  claim identical(app.project, old app.project)

  ui.autofocus("search")
  if ui.is_pressed(:escape) {
    app.open_list(Filter { ..filter, search: "" })
    app.is_typing = false
  }
}

pub fn handle_keys(edit app: App, shown: Listing) {
  claim identical(app.project, old app.project)

  if shown.lines.get(app.selected_line) is some(line) and ui.is_pressed(:enter) {
    app.pick(line.comment)
  }

  filter = shown.filter
  if ui.is_pressed(:tab) {
    app.open_list(Filter { ..filter, view: View.all[(Int(filter.view) + 1) % View.all.size] })
  }

  count = app.project.topics.names.size
  if ui.is_pressed(:right) {
    app.open_list(Filter { ..filter, topic: cycled(filter.topic, 1, count) })
  }

  if ui.is_pressed(:left) {
    app.open_list(Filter { ..filter, topic: cycled(filter.topic, -1, count) })
  }
}

// Any topic, which is none, comes before the first and after the last.
fn cycled(topic: Size?, step: Int, count: Size) -> Size? {
  place = if topic is some(at) { at + 1 } else { 0 }
  Size.of((place + step).floor_mod(count + 1) - 1)
}

pub fn key_help(is_typing: Bool) {
  if is_typing {
    view.key_row([("enter", "done"), ("backspace", "erase"), ("escape", "clear")])
  } else {
    view.key_row([
      ("up/down/pgup/pgdn", "select"),
      ("enter", "open"),
      ("tab", "view"),
      ("left/right", "topic"),
      ("escape", "back"),
    ])
  }
}
