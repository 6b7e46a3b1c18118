// Reads back what a screen shows, for tests.

// The words on the screen, whichever rows they've been wrapped onto.
pub fn unwrapped(screen: Str) -> Text {
  screen.replace("│", " ").replace("┃", " ").words().list().join(" ")
}

// The rows of the totals page that have something on them.
pub fn total_rows(screen: Str) -> List<Text> {
  expect screen.contains("Rows by topic")
  rows = screen.lines().filter(row => row.starts_with("│") and not unwrapped(row).is_empty())
  rows.map(row => copy row)
}

pub fn total_lines(screen: Str) -> List<Text> { total_rows(screen).map(row => unwrapped(row)) }
