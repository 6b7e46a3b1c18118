// The file of comments, as rows. All of its cells are kept, so that the export can repeat them.
import csv
import unicode

const usual_column = "comment"

// `comment` is a position in the sheet's `comments`, or none if the row's comment is empty.
pub data Row { cells: List<Text>, comment: Size? }

pub type Sheet {
  pub readonly header: List<Text>,
  pub readonly rows: List<Row> = [],
  // Each different text once, in the order that they first appear.
  pub readonly comments: List<Text> = [],
  pub readonly separator: csv.Separator,
}

pub type Problem = no_header | no_column(wanted: Text, header: List<Text>) | uneven_row(line: Size)

fn Sheet.of(
  take header: List<Text>,
  take records: List<List<Text>>,
  column: Size,
  separator: csv.Separator,
) -> Sheet {
  var rows = List<Row>(), positions = Map<Text, Size>()
  for cells in take records {
    text = copy unicode.trim(cells[column])
    var comment: Size? = none
    if not text.is_empty() { comment = positions.get_or_insert(text, positions.size) }
    rows.push(Row { cells, comment })
  }

  Sheet { header, rows, comments: positions.keys(), separator }
}

// Reads a file that has a comment on each line.
pub fn from_lines(text: Str) -> Sheet {
  var records = List<List<Text>>()
  for line in text.lines() { records.push([line]) }
  Sheet.of([usual_column], records, 0, ',')
}

fn find_column(header: [Text], name: Str?) -> Size {
  if name is none and header.size == 1 { return 0 }

  wanted = name else usual_column
  header.find_where(title => unicode.name_key(title) == unicode.name_key(wanted))
    else fail Problem.no_column(wanted, copy header)
}

// Reads a CSV file that starts with a header.
pub fn from_csv(text: Str, column_name: Str?) -> Sheet {
  // Only the header decides this, since comments are full of commas and semicolons.
  separator = csv.guess_separator(text.trim_start().cut('\n').0)
  var reader = csv.reader(text, separator)
  if not reader.next() { fail Problem.no_header }

  header = copy reader.row
  column = find_column(header, column_name)
  var records = List<List<Text>>()
  while reader.next() {
    if reader.row.size != header.size { fail Problem.uneven_row(reader.line) }
    records.push(reader.row)
  }

  Sheet.of(header, records, column, separator)
}
