import ./fixtures { reserved, trainable }
import ./labeling { Answer }
import ./totals

const topics: List<Text> = ["shipping", "billing"]

fn verdicts_at(min_confidence: Percent, skips: [Size] = []) -> List<Verdict> {
  var work = Labeling.new(
    [
      trainable("late parcel"),
      trainable("refund please"),
      reserved("late late parcel parcel"),
      trainable("late late late"),  // 8 to 1 for shipping
      reserved("refund"),           // 2 to 1 for billing
      trainable("hello"),
    ],
    2,
  )
  for comment, topic in [0, 1, 1] { work.record(Answer { comment, reply: :topic(topic) }) }
  for comment in skips { work.record(Answer { comment, reply: :skipped }) }
  verdicts(work, Classifier.new(work.tallies), min_confidence)
}

test "a label stands even where the classifier is sure that it's wrong" {
  expect verdicts_at(0)[..3] == [:human(0), :human(1), :human(1)]
}

test "the rest are guesses or blanks, by the chosen confidence" {
  sure = Verdict.guess(Guess { topic: 0, confidence: 88 })
  expect verdicts_at(66)[3..] == [sure, :guess(Guess { topic: 1, confidence: 66 }), :blank]
  expect verdicts_at(67)[3..] == [sure, :blank, :blank]
  expect verdicts_at(89)[3..] == [:blank, :blank, :blank]
}

test "a skipped comment is blank, on either side of the draw, however sure the classifier is" {
  expect verdicts_at(0, skips: [3, 4])[3..] == [:blank, :blank, :blank]
}

test "every row is exported in order, with its own cells and its marks" {
  source =
    sheet.from_csv("id,comment\n1,\"late, lost\"\n2,refund\n3,\n4,hi\n5,\"late, lost\"", none)
  given: List<Verdict> = [:human(0), :guess(Guess { topic: 1, confidence: 93 }), :blank]
  exported = to_csv(rows(source, given, topics), ',')
  expect exported.starts_with("\u{feff}")
  expect exported.lines() == [
    "id,comment,topic,source,confidence",
    `1,"late, lost",shipping,human,`,
    "2,refund,billing,guess,93%",
    "3,,,,",
    "4,hi,,,",
    `5,"late, lost",shipping,human,`,
  ]
  expect totals.coverage(totals.count(source, given, topics.size))
    == totals.Coverage { human: 2, guessed: 1, blank: 2 }
}

test "a comment can't run as a formula" {
  exported = to_csv(rows(sheet.from_lines("=1+1"), [:blank], topics), ',')
  expect exported.lines()[1] == `"'=1+1","","",""`
}

test "the added columns don't take a name that the file has" {
  expect added_columns(["comment", "Source"]) == ["topic_2", "source_2", "confidence_2"]
  expect added_columns(["topic", "topic_2"]) == ["topic_3", "source_3", "confidence_3"]
}

type Cell = List<Piece> where it.size <= 6

table Piece | written: Str {
  word      | "late"
  comma     | ","
  semicolon | ";"
  tab       | "\t"
  quote     | "\""
  newline   | "\n"
  crlf      | "\r\n"
  formula   | "="
  wide      | "＝"
  mention   | "@"
  plus      | "+"
  minus     | "-"
  tick      | "'"
  code      | "'007"
  space     | " "
  control   | "\0"
  controls  | "\0a\0z"
}

// The cell with a ' before each sign where some spreadsheet could start a cell, even in quotes, and
// before a tab or a line break at its start. A number needs none, and of these pieces, only + or -
// and then nothing but commas passes for one.
fn marked(cell: Cell) -> Text {
  var text = if cell.first() is some(:tab | :newline | :crlf) { "'" } else { "" }
  var may_start = true
  for at, piece in cell {
    rest = cell[at + 1..]
    is_number = piece is :plus | :minus and not rest.is_empty() and rest.all(next => next is :comma)
    is_sign = piece is :formula | :wide | :mention | :plus | :minus
    if may_start and is_sign and not is_number { text += "'" }
    text += piece.written
    if piece is not :quote {
      may_start = piece is :comma | :semicolon | :tab | :newline | :crlf
    }
  }

  text
}

test "the export reads back with each cell in its place, and marked just where it could run" (
  pairs: List<(Cell, Cell)>,
) {
  separator: csv.Separator = each(',', ';', '\t', '|')
  records = pairs.map(((comment, topic)) => [comment, topic].map(cell => {
    cell.map(piece => piece.written).join("")
  }))

  exported = to_csv(records, separator)
  expect csv.rows(exported, separator)
    == pairs.map(((comment, topic)) => [comment, topic].map(marked))

  // Nor does a spreadsheet that's set to another separator find a formula.
  for part in exported.trim_prefix("\u{feff}").split_in(ascii_set(",;\t\r\n")) {
    expect part.trim_chars("\"").char_list() is not ['=' | '＝' | '@', ..] | ['+' | '-', _, ..]
  }
}

fn exported_cell(cell: Str) -> Text { csv.rows(to_csv([["id", cell]], ','), ',')[0][1] }

test "a ' that's in a cell gets no other, and a formula still gets its own" {
  kept = ["'007", "'24 hour' delivery took a week", "'+44 20", "''8", "'=1+1", "late,'=1+1", "-5"]
  for cell in kept { expect exported_cell(cell) == cell }

  expect exported_cell("=1+1") == "'=1+1"
  expect exported_cell("@support late") == "'@support late"
  expect exported_cell("-1'000") == "'-1'000" and exported_cell("+44 20'") == "'+44 20'"
  expect exported_cell("'late,=1+1") == "'late,'=1+1"
}
