fn positions(sheet: Sheet) -> List<Size?> { sheet.rows.map(row => row.comment) }

test "copies share a comment, and an empty line has none" {
  sheet = from_lines("\u{feff}late\r\n\nrefund, please\n late \n")
  expect sheet.comments == ["late", "refund, please"]
  expect positions(sheet) == [0, none, 1, 0]
  expect sheet.rows[3].cells == [" late "]
}

test "the comments of a CSV file are in the column called comment" {
  sheet = from_csv("\u{feff}id,Comment\r\n1,\"late,\nvery late\"\r\n2,\r\n", none)
  expect sheet.header == ["id", "Comment"] and sheet.comments == ["late,\nvery late"]
  expect positions(sheet) == [0, none]
}

test "another column can be named, and a lone column needs no name" {
  expect from_csv("comment,body\na,b\n", "Body").comments == ["b"]
  expect from_csv("body\nb\n", none).comments == ["b"]
  expect from_csv("id,body\n1,b\n", none) fails Problem.no_column("comment", ["id", "body"])
  expect from_csv("body\nb\n", "text") fails Problem.no_column("text", ["body"])
}

test "the header decides the separator" {
  expect from_csv("id;comment\n1;late, lost, broken\n", none).comments == ["late, lost, broken"]
  expect from_csv("comment\nlate; lost\nslow; rude\n", none).comments
    == ["late; lost", "slow; rude"]
}

test "the separator is found whatever the titles hold" {
  // This is how pandas writes one column and its index, with tabs.
  expect from_csv("\tcomment\n0\tlate\n", none).comments == ["late"]

  question = "What went wrong, and when, if you recall?"
  expect from_csv("id;{question}\n1;late\n", question).comments == ["late"]
  expect from_csv("\"ticket\nnumber\";comment\n1;late\n", none).comments == ["late"]
  expect from_csv("\u{feff}\r\nid;comment\r\n1;late\r\n", none).comments == ["late"]
  expect from_csv("comment,tags|a|b\nlate,x|y|z\n", none).comments == ["late"]
}

test "a damaged CSV file is refused" {
  expect from_csv("", none) fails Problem.no_header
  expect from_csv("id,comment\n1,late\n2,late, lost\n", none) fails Problem.uneven_row(3)
  expect from_csv(" \nid;comment\n1;late\n", none) fails Problem.uneven_row(2)
  expect from_csv("id,comment\n1,\"late\n", none) fails csv.ParseError { kind: :unclosed_quote, .. }
}

test "each row leads to its own text" (cells: List<Text>) {
  var writer = csv.Writer.for_programs(',')
  writer.write_row(["id", "comment"])
  for id, cell in cells { writer.write_row(["{id}", cell]) }

  sheet = from_csv(writer.take_text(), none)
  expect sheet.rows.map(row => row.cells[1]) == cells
  for at, row in sheet.rows {
    expect (if row.comment is some(found) { sheet.comments[found] } else { "" })
      == unicode.trim(cells[at])
  }
}

table Piece | written: Str {
  word      | "name"
  comma     | ","
  semicolon | ";"
  tab       | "\t"
  bar       | "|"
  quote     | "\""
  newline   | "\n"
  space     | " "
}

type Title = List<Piece> where it.size <= 5
type Titles = List<Title> where it.size <= 3

fn spelled(title: Title) -> Text { title.map(piece => piece.written).join("") }

test "a file reads back as it was written, with any separator and any titles" (
  before: Titles,
  own: Title,
  after: Titles,
) {
  separator: csv.Separator = each(',', ';', '\t', '|')
  start = each("", "\u{feff}", "\u{feff}\r\n")
  wanted = "what{spelled(own)}happened"
  header = before.map(spelled) + [wanted] + after.map(spelled)
  cells = List.filled_by(header.size, at => "cell {at}")

  var writer = csv.Writer.for_programs(separator)
  writer.write_row(header)
  writer.write_row(cells)

  sheet = from_csv("{start}{writer.take_text()}", wanted)
  expect sheet.header == header and sheet.rows.map(row => row.cells) == [cells]
  expect sheet.comments == [cells[before.size]]
}

type Cells = List<Title> where it.size <= 8

// A spreadsheet leaves an empty cell unquoted, which with one column makes a blank line.
fn saved_cell(text: Str, is_quoted: Bool) -> Text {
  if text.is_empty() and not is_quoted { "" } else { "\"{text.replace("\"", "\"\"")}\"" }
}

test "every row that a spreadsheet saves is read in its place, however many are empty" (
  written: Cells,
  has_ids: Bool,
  quotes_empty_cells: Bool,
  has_last_break: Bool,
) {
  ending = each("\n", "\r\n")
  start = each("", "\u{feff}", "\u{feff}{ending}{ending}")
  cells = written.map(spelled)

  var lines: List<Text> = [if has_ids { "id,comment" } else { "comment" }]
  for id, cell in cells {
    text = saved_cell(cell, quotes_empty_cells)

    // With two columns, a blank line isn't a row.
    lines.push(if has_ids { "{ending}{id},{text}" } else { text })
  }

  // A blank last line is only there if it has its line break.
  end = if has_last_break or lines.last() == "" { ending } else { "" }
  sheet = from_csv("{start}{lines.join(ending)}{end}", none)
  expect sheet.rows.map(row => row.cells[sheet.column]) == cells
}

test "a quoted empty cell isn't a blank line" {
  expect from_csv("id,comment\n\n\"\"\n", none) fails Problem.uneven_row(3)
}
