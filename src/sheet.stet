// The file of comments, as rows. All of its cells are kept, so that the export can repeat them.
import csv
import unicode

const usual_column = "comment"
const separators: [csv.Separator] = [',', ';', '\t', '|']

// `comment` is a position in the sheet's `comments`, or none if the row's comment is empty.
pub data Row { cells: List<Text>, comment: Size? }

pub type Sheet {
  pub readonly header: List<Text>,
  // Which of a row's cells has its comment.
  pub readonly column: Size,
  pub readonly rows: List<Row> = [],
  // Each different text once, in the order that they first appear.
  pub readonly comments: List<Text> = [],
  pub readonly separator: csv.Separator,
}
  claim every row in @rows { row.cells.size == @header.size }
  claim every row in @rows { leads_to_its_text(row, @column, @comments) }
  claim every text in @comments { not text.is_empty() }
  claim every later in 0..@comments.size {
    every earlier in 0..later { @comments[earlier] != @comments[later] }
  }

// Whether the row's `comment` is the one with the row's own text, or none if it has no text.
spec fn leads_to_its_text(row: Row, column: Size, comments: [Text]) -> Bool {
  column < row.cells.size and match row.comment {
    some(at) => at < comments.size and comments[at] == unicode.trim(row.cells[column])
    none => unicode.trim(row.cells[column]).is_empty()
  }
}

pub type Problem =
  | no_header
  | no_column(wanted: Text, header: List<Text>)
  | repeated_column(wanted: Text)
  | uneven_row(line: Size)

fn Sheet.of(
  take header: List<Text>,
  take records: List<List<Text>>,
  column: Size,
  separator: csv.Separator,
) -> Sheet {
  proved require column < header.size
  proved require every cells in records { cells.size == header.size }

  claim result.header == old header and result.column == column
  claim result.rows.map(row => row.cells) == old records

  var rows = List<Row>(), positions = Map<Text, Size>()
  for cells in take records {
    invariant every at, entry in positions.entry_list() { entry.value == at }
    invariant every row in rows {
      column < row.cells.size and match row.comment {
        some(at) =>
          at < positions.size and positions.entry_list()[at].key == unicode.trim(row.cells[column])
        none => unicode.trim(row.cells[column]).is_empty()
      }
    }

    invariant every text, _ in positions { not text.is_empty() }

    text = copy unicode.trim(cells[column])
    var comment: Size? = none
    if not text.is_empty() { comment = positions.get_or_insert(text, positions.size) }
    rows.push(Row { cells, comment })
  }

  Sheet { header, column, rows, comments: positions.keys(), separator }
}

// Reads a file that has a comment on each line.
pub fn from_lines(text: Str) -> Sheet {
  claim result.rows.size == text.lines().size
  claim every at, row in result.rows { row.cells[0] == text.lines()[at] }

  var records = List<List<Text>>()
  for line in text.lines() { records.push([line]) }
  Sheet.of([usual_column], records, 0, ',')
}

spec fn closeness(title: Str, wanted: Str) -> Int {
  if title == wanted {
    2
  } else if unicode.name_key(title) == unicode.name_key(wanted) {
    1
  } else {
    0
  }
}

// Whether the column's title matches, and no other could as well be the one that was meant.
spec fn is_best_column(header: [Text], column: Int, wanted: Str) -> Bool {
  0 <= column < header.size
    and closeness(header[column], wanted) > 0
    and every at, title in header {
      at == column or closeness(title, wanted) < closeness(header[column], wanted)
    }
}

fn is_called(title: Str, wanted: Str) -> Bool {
  unicode.name_key(title) == unicode.name_key(wanted)
}

fn find_column(header: [Text], name: Str?) -> Size {
  claim if succeeds and (name is not none or header.size != 1) {
    is_best_column(header, result, name else usual_column)
  }

  claim every at in 0..header.size {
    if is_best_column(header, at, name else usual_column) { succeeds }
  }

  if name is none and header.size == 1 { return 0 }

  wanted = name else usual_column
  has_exact = header.any(title => title == wanted)
  matches = header.map(title => if has_exact { title == wanted } else { is_called(title, wanted) })
  first = matches.find(true) else fail Problem.no_column(wanted, copy header)
  if matches[first + 1..].has(true) { fail Problem.repeated_column(wanted) }
  first
}

// Returns the separator that gives the header the wanted title, best of all with no space or tab
// around it, and then the most cells. Only the header decides this, since comments are full of
// commas and semicolons.
fn find_separator(text: Str, wanted: Str) -> csv.Separator {
  // A first line of spaces would look like a header with one column.
  trimmed = unicode.trim_where(text, char => char is ' ' | '\r' | '\n')
  separators.max_by(separator => {
    var reader = csv.reader(trimmed, separator)
    has_header = reader.next() catch _ { false }
    header: [Text] = if has_header { reader.row } else { [] }
    is_exact = header.any(title => unicode.equals_no_case(title, wanted))
    (header.any(title => is_called(title, wanted)), is_exact, header.size)
  }) else panic("there are separators")
}

// Moves to the next row, and returns false if there's none. A blank line is a row with one empty
// cell if `keeps_blank_lines`, and is otherwise passed over.
fn next_row(edit reader: csv.Reader, keeps_blank_lines: Bool) -> Bool {
  var is_unquoted_and_empty = List<Bool>()
  while reader.next_with_nulls(edit is_unquoted_and_empty) {
    if keeps_blank_lines or is_unquoted_and_empty != [true] { return true }
  }

  false
}

// Reads a CSV file that starts with a header.
pub fn from_csv(text: Str, column_name: Str?) -> Sheet {
  claim if succeeds and (column_name is not none or result.header.size != 1) {
    is_best_column(result.header, result.column, column_name else usual_column)
  }

  separator = find_separator(text, column_name else usual_column)
  var reader = csv.reader_with_blank_lines(text.trim_prefix("\u{feff}"), separator)
  if not next_row(edit reader, keeps_blank_lines: false) { fail Problem.no_header }

  header = copy reader.row
  column = find_column(header, column_name)
  var records = List<List<Text>>()

  // A spreadsheet saves an empty cell of a lone column as a blank line.
  while next_row(edit reader, keeps_blank_lines: header.size == 1) {
    if reader.row.size != header.size { fail Problem.uneven_row(reader.line) }
    records.push(reader.row)
  }

  Sheet.of(header, records, column, separator)
}
