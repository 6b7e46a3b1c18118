import ./desk { Desk, down, escape, left, page_down, page_up, right, up }
import ./fixtures { app_with, eight_lines, trainable, two_answers, two_labeled }
import ./project { Saved }
import ./screens { unwrapped }

// The list's lines, as they are on the screen.
fn Desk.lines(self) -> List<Text> {
  expect @shows("List:")
  rows = @screen.lines()[4..].filter(row => row.starts_with("│"))
  rows.map(row => unwrapped(row)).filter(row => not row.is_empty())
}

fn Desk.selected(self) -> Text? { @lines().first_where(line => line.starts_with(">")) }

test "an empty search lists every comment in the file's order, with no guess for a test" {
  var desk = Desk(two_labeled())
  desk.press("/\r")
  expect desk.shows("List: 8 comments") and desk.shows("View: all Topic: any topic")
  expect desk.lines() == [
    "> shipping parcel is late",
    "billing card charged twice",
    "guess shipping 66% late fee",
    "guess billing 66% parcel was charged twice",
    "guess billing 88% Refunded twice, charged twice",
    "7000002",
    "test parcel never came",
    "test charged again",
  ]
  expect desk.app.to_csv().lines()[7..].count(row => row.contains(",guess,")) == 2
}

test "the list follows the search as it's typed, and each / starts a new one" {
  var desk = Desk(two_labeled())
  desk.press("/TWI par")
  expect desk.lines() == ["> guess billing 66% parcel was charged twice"]
  desk.press("\r/refundx\x7f\r")
  expect desk.lines() == ["> guess billing 88% Refunded twice, charged twice"]
  expect desk.shows("Search: refund") and desk.shows("List: 1 comment ")
  desk.press("/arcel\r\r")
  expect desk.lines().is_empty() and desk.shows("List: 0 comments")
  desk.press("/arcel{escape}{down}")
  expect desk.lines().size == 8 and desk.selected() == "> billing card charged twice"
}

test "until Enter, keys only type" {
  var desk = Desk(two_labeled())
  desk.press("/que 1t+-/\t{right}")
  expect desk.shows("Search: que 1t+-/") and desk.shows("View: all Topic: any topic")
  desk.press("\r/{down}{page_down}\r")
  expect desk.selected() == "> shipping parcel is late"

  desk.press(escape)
  expect desk.shows("Question 3") and desk.shows("parcel was charged twice")
  expect desk.requests == 0 and desk.app.project.to_saved() == two_answers()
}

test "topic keys, Space and t do nothing in the list" {
  var desk = Desk(two_labeled())
  desk.press("/\r")
  before = copy desk.screen
  desk.press("12 t")
  expect desk.screen == before and desk.requests == 0
}

test "Tab goes through the views, and + and - change which guesses they show" {
  var desk = Desk(two_labeled())
  desk.press("/\r{down}\t")
  expect desk.shows("View: labeled")
  expect desk.lines() == ["> billing card charged twice", "shipping parcel is late"]
  desk.press("\t")
  expect desk.shows("View: skipped") and desk.lines().is_empty()
  desk.press("\t")
  expect desk.shows("View: guessed")
    and desk.lines() == [
      "> guess shipping 66% late fee",
      "guess billing 66% parcel was charged twice",
      "guess billing 88% Refunded twice, charged twice",
    ]

  desk.press("{down}+++")
  expect desk.shows("Test at 70%")
  expect desk.lines() == ["> guess billing 88% Refunded twice, charged twice"]
  desk.press("\t")
  expect desk.shows("View: all") and desk.lines()[2] == "late fee"
  desk.press("-")
  expect desk.lines()[2] == "guess shipping 66% late fee"
}

test "Right and Left go through the topics" {
  var desk = Desk(two_labeled())
  desk.press("/\r{each(left, "{right}{right}")}")
  expect desk.shows("Topic: billing")
    and desk.lines() == [
      "> billing card charged twice",
      "guess billing 66% parcel was charged twice",
      "guess billing 88% Refunded twice, charged twice",
    ]
  desk.press(each(right, "{left}{left}"))
  expect desk.shows("Topic: any topic") and desk.lines().size == 8
}

test "a new search keeps the view and the topic, unless it comes from a question or the table" {
  var desk = Desk(two_labeled())
  desk.press("/\r\t{right}/parcel\r")
  expect desk.shows("View: labeled Topic: shipping")
    and desk.lines() == ["> shipping parcel is late"]
  desk.press("{escape}{each("", "t")}/\r")
  expect desk.shows("View: all Topic: any topic") and desk.lines().size == 8
  desk.press(escape)
  expect desk.shows("Question 3")
}

test "the arrows and the page keys select a line in a long list" {
  lines = List.filled_by(100, number => "order {number}")
  var desk = Desk(app_with(lines, Saved { topics: ["a", "b"] }))
  desk.press("/\r{down}{down}{up}")
  expect desk.selected()?.ends_with(" order 1") == true
  desk.press(page_down.repeat(10))
  expect desk.selected()?.ends_with(" order 99") == true
  desk.press(each(page_up.repeat(10), "/order"))
  expect desk.selected()?.ends_with(" order 0") == true
}

test "u in the list asks the last question again" {
  var desk = Desk(two_labeled())
  desk.press("/\ru")
  expect desk.shows("Question 2") and desk.shows("Undid billing: card charged twice")
}

type NameSize = Int where 1 <= it <= 120
type Columns = Int where 80 <= it <= 160

test "however long a topic's name is, a guess is marked, and leaves room for the text" (
  name_size: NameSize,
  columns: Columns,
) {
  name = "x".repeat(name_size)
  text = trainable("fee\tlate {"again ".repeat(40)}").text
  var desk = Desk(app_with([text], two_answers(names: [name, "billing"])), (columns, 24))
  desk.press("/fee\r")
  [line] = desk.lines() else panic("one comment takes one line")
  expect line.starts_with("> guess x") and line.contains(" 66% fee late again agai")
  if name_size + 44 <= columns { expect line.contains(" {name} ") }
}

fn Desk.open_comment(self) -> Text { unwrapped(@screen.lines()[1]) }

// Finds a comment by its text, from a question or from a list of all, and opens it.
fn Desk.pick(edit self, text: Str) {
  @press("/{text}\r\r")
  expect @shows("Picked") and @open_comment() == text
}

// What the export adds to a line of the file, counting from 1.
fn Desk.marks(self, line: Size) -> Text {
  cells = @app.to_csv().lines()[line].split(',').map(cell => copy cell)
  cells.last_items(3).join(",")
}

fn Desk.restart(edit self) {
  self = Desk(app_with(eight_lines, @app.project.to_saved()))
  @press("")
}

test "every key of the list and of a picked comment is shown at 80 by 24" {
  usual = ["u undo", "/ search", "+ stricter", "- looser", "e export", "q quit"]
  var desk = Desk(two_labeled())
  desk.press("")
  expect usual.all(key => desk.shows(key))
  desk.press("/\r")
  expect usual.all(key => desk.shows(key)) and desk.shows("escape back")
  expect desk.shows("up/down/pgup/pgdn select enter open tab view left/right topic")
  desk.press("\r")
  expect usual.all(key => desk.shows(key))
    and desk.shows("escape back")
    and desk.shows("space skip")
}

test "a slip is mended from the list, and the question's number stays" {
  var desk = Desk(two_labeled())
  desk.press("1")
  expect desk.shows("Question 4") and desk.shows("Refunded twice, charged twice")
  desk.pick("late fee")
  expect desk.shows("Guess: shipping")
  desk.press("2")
  desk.pick("parcel was charged twice")
  expect desk.shows("Your answer: shipping") and not desk.shows("Guess")
  desk.press("2/\r\t")
  expect desk.lines() == [
    "> billing parcel was charged twice",
    "billing late fee",
    "billing card charged twice",
    "shipping parcel is late",
  ]

  desk.press(escape)
  expect desk.shows("Question 4") and desk.shows("Refunded twice, charged twice")
  expect desk.shows("Guess: billing (93%)") and desk.shows("1 shipping (1) 2 billing (3)")
  expect desk.marks(4) == "billing,human,"
}

test "a later run undoes a change, a pick and a question in turn, but not a repeat" {
  var desk = Desk(two_labeled())
  desk.pick("late fee")
  desk.press("1")
  expect desk.marks(4) == "billing,guess,69%"
  desk.press("\r2")
  expect desk.marks(4) == "billing,guess,63%"
  desk.press("\r2")
  expect desk.lines() == ["> billing late fee"] and desk.requests == 2

  desk.restart()
  desk.press("u")
  expect desk.shows("Picked") and desk.shows("Your answer: shipping")
  expect desk.open_comment() == "late fee" and desk.marks(4) == "billing,guess,69%"
  desk.press("u")
  expect desk.shows("Picked") and desk.shows("Guess: shipping (66%)")
  expect desk.marks(4) == "billing,guess,66%"
  desk.press("u")
  expect desk.shows("Question 2") and desk.open_comment() == "card charged twice"
}

test "a guess can be skipped, and a skip can be labeled" {
  var desk = Desk(two_labeled())
  desk.press("/\r\t\t\t\r ")
  expect desk.lines().size == 2
    and desk.selected() == "> guess billing 66% parcel was charged twice"
  expect desk.marks(3) == ",,"
  desk.press("\t\t\t")
  expect desk.lines() == ["> skipped late fee"]
  desk.press("\r")
  expect desk.shows("Your answer: skipped")
  desk.press("2")
  expect desk.shows("View: skipped")
    and desk.lines().is_empty()
    and desk.marks(3) == "billing,human,"
  desk.press(escape)
  expect desk.shows("Question 3: doubtful") and desk.shows("parcel was charged twice")
}

test "leaving a picked comment keeps the selection's position, or takes the last line" {
  var desk = Desk(two_labeled())
  desk.press("/twice\r\t\t\t{down}")
  before = desk.lines()
  desk.press("\r{escape}")
  expect desk.lines() == before and desk.requests == 0
  desk.press("\r ")
  expect desk.lines() == ["> guess billing 66% parcel was charged twice"]
}

test "a comment that an undo opened goes back to the list only if that was open" {
  var desk = Desk(two_labeled())
  desk.pick("late fee")
  desk.press("1u{escape}")
  expect desk.lines() == ["> guess shipping 66% late fee"]
  desk.press("\r1{escape}u")
  desk.press(each(escape, "2"))
  expect desk.shows("Question 3")
}

test "a comment stays picked through + and - and the table, which takes no answer" {
  var desk = Desk(two_labeled())
  desk.pick("late fee")
  desk.press("+++")
  expect desk.shows("Picked") and desk.shows("No guess reaches 70%")
  desk.press("t1-{each("t", escape)}")
  expect desk.shows("Picked") and desk.shows("Guess: shipping (66%)")
}

test "a picked test comment shows no guess, trains nothing and is scored in its turn" {
  unscored = "no test comment has a label yet"
  var desk = Desk(two_labeled())
  desk.pick("charged again")
  expect desk.shows("Picked: reserved for testing") and not desk.shows("Guess")
  desk.press("2")
  expect desk.lines() == ["> test billing charged again"]
  expect desk.marks(8) == "billing,human," and desk.shows(unscored)

  desk.restart()
  expect desk.shows("1 shipping (1) 2 billing (1)") and desk.shows(unscored)
  desk.pick("parcel never came")
  desk.press("1")
  expect desk.shows("2 of 2 right")
  desk.press("u")
  expect desk.shows(unscored) and not desk.shows("Guess")
}

test "a picked skip counts in its turn, and a question's answer counts as it's changed" {
  var desk = Desk(two_labeled())
  desk.pick("charged again")
  desk.press(" {escape}")
  expect not desk.shows("1 skipped")
  desk.press("  ")
  expect desk.shows("Question 5: reserved") and desk.shows("parcel never came")
  desk.press("1")
  expect desk.shows("1 of 1 right (100%), 0 withheld, 1 skipped")
  desk.pick("parcel never came")
  desk.press("2")
  expect desk.shows("0 of 1 right (0%), 0 withheld, 1 skipped")
}

test "Escape keeps the question that an undo brought back, unless an answer has changed" {
  var desk = Desk(app_with(eight_lines.filter(line => line != "card charged twice"), two_answers()))
  desk.press("/\r")
  expect desk.lines().last() == "billing card charged twice"
  desk.press("u/\r+-\r1\r{escape}")
  expect desk.lines().size == 7
  desk.press(escape)
  expect desk.open_comment() == "card charged twice"

  desk.pick("late fee")
  desk.press("2{escape}")
  expect desk.shows("Question 2") and desk.open_comment() == "Refunded twice, charged twice"
}

test "the question's own comment isn't asked about once it's been answered from the list" {
  var desk = Desk(two_labeled())
  desk.pick("parcel was charged twice")
  desk.press("2{escape}")
  expect desk.shows("Question 3") and desk.open_comment() == "late fee"
}

table Move    | keys: Str {
  search      | "/\r"
  search_word | "/char\r"
  next_view   | "\t"
  next_topic  | right
  next_line   | down
  last_line   | page_down
  open        | "\r"
  first       | "\r1"
  second      | "\r2"
  skip        | "\r "
  back        | escape
  undo        | "u"
  stricter    | "+"
  flip        | "t"
}

type Moves = List<Move> where it.size <= 24

test "after any keys on any screen, the counts, the score and the list are those of a new run" (
  moves: Moves,
  columns: u8,
  rows: u8,
) {
  lines = eight_lines.filter(line => line != "parcel is late")
  var desk = Desk(app_with(lines, two_answers()), (Int(columns), Int(rows) / 4))
  desk.press("/\r")
  for move in moves {
    before = desk.app.project.to_saved()
    desk.press(move.keys)
    (app, saved) = (desk.app, desk.app.project.to_saved())
    if move is not :first | :second | :skip | :undo { expect saved.answers == before.answers }

    var fresh = app_with(lines, saved)
    expect app.project.labeling.tallies == fresh.project.labeling.tallies
    expect app.scorecard == fresh.scorecard and app.to_csv() == fresh.to_csv()
    fresh.go_to(app.screen)
    expect app.lines == fresh.lines
  }
}
