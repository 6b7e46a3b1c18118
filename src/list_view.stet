// Draws the list of comments, and reads the keys that search it and move about in it.
import unicode
import extra/term_ui as ui
import extra/tui { Run, Style }
import ./app { App }
import ./drawing { faint, frame_columns, key_style, name_columns, scroll_bar_columns }
import ./listing { Filter, Line, Status, Subset }
import ./navigation { OpenList, Pick }

const pointer = "> "
const test_mark = "test "
const guess_columns = "guess  99%".size
const max_aligned_name_columns = 16
const min_gap = 2
const min_text_columns = 20

// All of a line but its status and its text.
const fixed_columns = frame_columns + pointer.size + test_mark.size + min_gap + scroll_bar_columns

pub fn panel(edit app: App, open: OpenList, columns: Size) {
  claim identical(app.project, old app.project)

  filter = open.filter
  topic: Text = if filter.topic is some(at) { app.project.topics.names[at] } else { "any topic" }
  title = "List: {app.lines.size.with_noun("comment", "comments")}"
  var search = copy filter.search, selected = open.selected, is_typing = app.screen is :search(_)
  ui.panel(title, height: :fill, padding: (1, 0), () => {
    ui.row(gap: 1, () => {
      ui.label("Search:")
      if not is_typing {
        ui.label(search, width: :fill)
      } else if ui.text_input("search", edit search) {
        is_typing = false
      }
    })

    ui.label("View: {filter.subset.title}   Topic: {topic}")
    ui.separator()
    selected = ui.list("lines", app.lines.size, open.selected, takes_focus: false, at => {
      ui.styled_text(line_runs(app, app.lines[at], at == open.selected, columns), wraps: false)
    })
  })

  typed = Filter { ..filter, search }
  app.go_to(if is_typing { :search(typed) } else { :list(OpenList { filter: typed, selected }) })
}

fn line_runs(app: App, line: Line, is_selected: Bool, columns: Size) -> List<Run> {
  comment = app.project.labeling.comments[line.comment]
  names = app.project.topics.names
  room = columns - fixed_columns - min_text_columns
  status = status_run(line.status, names, room)

  // The texts start in one column, but a long name pushes aside only its own.
  width = min(name_columns(names, max_aligned_name_columns) + guess_columns, room)
  gap = max(width - unicode.display_width(status.text), 0) + min_gap
  [
    Run { text: if is_selected { pointer } else { " ".repeat(pointer.size) }, style: key_style },
    Run {
      text: if comment.is_reserved { test_mark } else { " ".repeat(test_mark.size) },
      style: Style { color: :magenta },
    },
    status,
    Run { text: "{" ".repeat(gap)}{start_of(comment.text, columns)}" },
  ]
}

// Only the topic's name is cut to fit the room, so a guess can't be taken for a label.
fn status_run(status: Status, names: [Text], room: Int) -> Run {
  match status {
    :label(topic) => Run {
      text: unicode.truncate(names[topic], name_columns(names, room)),
      style: Style { color: :green },
    }
    :skipped => Run { text: "skipped", style: faint }
    :guess(guess) => {
      name = unicode.truncate(names[guess.topic], name_columns(names, room - guess_columns))
      Run { text: "guess {name} {guess.confidence}%", style: Style { color: :yellow } }
    }
    :blank => Run { text: "" }
  }
}

// Enough of the text to fill the columns, on one line.
fn start_of(text: Str, columns: Size) -> Text {
  var start = List<Text>(), width = 0
  for word in text.words() {
    if width > columns { break }
    start.push(word)
    width += unicode.display_width(word) + 1
  }

  start.join(" ")
}

pub fn handle_typing(edit app: App) {
  claim identical(app.project, old app.project)

  ui.autofocus("search")
  if ui.is_pressed(:escape) { app.go_to(app.screen.back()) }
}

pub fn handle_keys(edit app: App, open: OpenList) {
  claim identical(app.project, old app.project)

  if app.lines.get(open.selected) is some(line) and ui.is_pressed(:enter) {
    app.go_to(:picked(Pick { comment: line.comment, list: open }))
  }

  var filter = copy open.filter
  count = app.project.topics.names.size
  if ui.is_pressed(:tab) {
    filter.subset = Subset.all[(Int(filter.subset) + 1) % Subset.all.size]
  }

  if ui.is_pressed(:right) { filter.topic = cycled(filter.topic, 1, count) }
  if ui.is_pressed(:left) { filter.topic = cycled(filter.topic, -1, count) }
  if filter != open.filter { app.go_to(:list(OpenList { filter })) }
}

// Any topic, which is none, comes before the first and after the last.
fn cycled(topic: Size?, step: Int, count: Size) -> Size? {
  place = if topic is some(at) { at + 1 } else { 0 }
  Size.of((place + step).floor_mod(count + 1) - 1)
}

pub const search_keys: [(Str, Str)] = [
  ("enter", "done"),
  ("backspace", "erase"),
  ("escape", "clear"),
]

pub const list_keys: [(Str, Str)] = [
  ("up/down/pgup/pgdn", "select"),
  ("enter", "open"),
  ("tab", "view"),
  ("left/right", "topic"),
  ("escape", "back"),
]
