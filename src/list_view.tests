// These press keys on the whole screen, with no terminal.
import ./fixtures { eight_lines, trainable, two_answers }
import ./project { Project, Saved, SavedAnswer }
import ./sheet

const escape = "\x1b"
const up = "\x1b[A"
const down = "\x1b[B"
const right = "\x1b[C"
const left = "\x1b[D"
const page_up = "\x1b[5~"
const page_down = "\x1b[6~"

// `requests` counts the keys that would have written a file.
type Desk { app: App, session: ui.Session, screen: Text = "", requests: Size = 0 }

fn Desk.new(
  text: Str = eight_lines,
  saved: Saved = two_answers(),
  size: (Int, Int) = (80, 24),
) -> Desk {
  Desk { app: App.new(Project.open(sheet.from_lines(text), saved)), session: ui.Session.new(size) }
}

fn Desk.press(edit self, keys: Str) {
  @session.send_keys(keys, uses_alt: false)
  frame = @session.render((edit provider) => with ui.View = edit provider {
    request = view.show(edit @app)
    if request is not none { @requests += 1 }
    if request is some(:change(change)) and @app.after(change) is some(next) { @app = next }
  })

  @screen = frame.text()
}

fn squeezed(row: Str) -> Text {
  row.replace("│", " ").replace("┃", " ").words().list().join(" ")
}

fn Desk.shows(self, text: Str) -> Bool { @screen.lines().any(row => squeezed(row).contains(text)) }

// The list's lines, as they are on the screen.
fn Desk.lines(self) -> List<Text> {
  expect @shows("List:")
  rows = @screen.lines()[4..].filter(row => row.starts_with("│"))
  rows.map(row => squeezed(row)).filter(row => not row.is_empty())
}

fn Desk.selected(self) -> Text? { @lines().first_where(line => line.starts_with(">")) }

test "an empty search lists every comment in the file's order, with no guess for a test" {
  var desk = Desk()
  desk.press("/\r")
  expect desk.shows("List: 8 comments") and desk.shows("View: all Topic: any topic")
  expect desk.lines() == [
    "> shipping parcel is late",
    "billing card charged twice",
    "guess shipping 66% late fee",
    "guess billing 66% parcel was charged twice",
    "guess billing 88% Refunded twice, charged twice",
    "7000002",
    "test parcel never came",
    "test charged again",
  ]
  expect desk.app.to_csv().lines()[7..].count(row => row.contains(",guess,")) == 2
}

test "the list follows the search as it's typed, and each / starts a new one" {
  var desk = Desk()
  desk.press("/TWI par")
  expect desk.lines() == ["> guess billing 66% parcel was charged twice"]
  desk.press("\r/refundx\x7f\r")
  expect desk.lines() == ["> guess billing 88% Refunded twice, charged twice"]
  expect desk.shows("Search: refund") and desk.shows("List: 1 comment ")
  desk.press("/arcel\r\r")
  expect desk.lines().is_empty() and desk.shows("List: 0 comments")
  desk.press("/arcel{escape}{down}")
  expect desk.lines().size == 8 and desk.selected() == "> billing card charged twice"
}

test "until Enter, keys only type" {
  var desk = Desk()
  desk.press("/que 1t+-/\t{right}")
  expect desk.shows("Search: que 1t+-/") and desk.shows("View: all Topic: any topic")
  desk.press("\r/{down}{page_down}\r")
  expect desk.selected() == "> shipping parcel is late"

  desk.press(escape)
  expect desk.shows("Question 3") and desk.shows("parcel was charged twice")
  expect desk.requests == 0 and desk.app.project.to_saved() == two_answers()
}

test "topic keys, Space and t do nothing in the list" {
  var desk = Desk()
  desk.press("/\r")
  before = copy desk.screen
  desk.press("12 t")
  expect desk.screen == before and desk.requests == 0
}

test "Tab goes through the views, and + and - change which guesses they show" {
  var desk = Desk()
  desk.press("/\r{down}\t")
  expect desk.shows("View: labeled")
  expect desk.lines() == ["> billing card charged twice", "shipping parcel is late"]
  desk.press("\t")
  expect desk.shows("View: skipped") and desk.lines().is_empty()
  desk.press("\t")
  expect desk.shows("View: guessed")
    and desk.lines() == [
      "> guess shipping 66% late fee",
      "guess billing 66% parcel was charged twice",
      "guess billing 88% Refunded twice, charged twice",
    ]

  desk.press("{down}+++")
  expect desk.shows("Test at 70%")
  expect desk.lines() == ["> guess billing 88% Refunded twice, charged twice"]
  desk.press("\t")
  expect desk.shows("View: all") and desk.lines()[2] == "late fee"
  desk.press("-")
  expect desk.lines()[2] == "guess shipping 66% late fee"
}

test "Right and Left go through the topics" {
  var desk = Desk()
  desk.press("/\r{each(left, "{right}{right}")}")
  expect desk.shows("Topic: billing")
    and desk.lines() == [
      "> billing card charged twice",
      "guess billing 66% parcel was charged twice",
      "guess billing 88% Refunded twice, charged twice",
    ]
  desk.press(each(right, "{left}{left}"))
  expect desk.shows("Topic: any topic") and desk.lines().size == 8
}

test "a new search keeps the view and the topic, unless it comes from a question or the table" {
  var desk = Desk()
  desk.press("/\r\t{right}/parcel\r")
  expect desk.shows("View: labeled Topic: shipping")
    and desk.lines() == ["> shipping parcel is late"]
  desk.press("{escape}{each("", "t")}/\r")
  expect desk.shows("View: all Topic: any topic") and desk.lines().size == 8
  desk.press(escape)
  expect desk.shows("Question 3")
}

test "the arrows and the page keys select a line in a long list" {
  var desk =
    Desk(List.filled_by(100, number => "order {number}").join("\n"), Saved { topics: ["a", "b"] })
  desk.press("/\r{down}{down}{up}")
  expect desk.selected()?.ends_with(" order 1") == true
  desk.press(page_down.repeat(10))
  expect desk.selected()?.ends_with(" order 99") == true
  desk.press(each(page_up.repeat(10), "/order"))
  expect desk.selected()?.ends_with(" order 0") == true
}

test "u in the list asks the last question again" {
  var desk = Desk()
  desk.press("/\ru")
  expect desk.shows("Question 2") and desk.shows("Undid billing: card charged twice")
}

type NameSize = Int where 1 <= it <= 120
type Columns = Int where 80 <= it <= 160

test "however long a topic's name is, a guess is marked, and leaves room for the text" (
  name_size: NameSize,
  columns: Columns,
) {
  name = "x".repeat(name_size)
  var saved = two_answers()
  saved.topics[0] = name
  saved.answers[0].topic = name
  var desk = Desk(trainable("fee\tlate {"again ".repeat(40)}").text, saved, (columns, 24))
  desk.press("/fee\r")
  [line] = desk.lines() else panic("one comment takes one line")
  expect line.starts_with("> guess x") and line.contains(" 66% fee late again agai")
  if name_size + 44 <= columns { expect line.contains(" {name} ") }
}
