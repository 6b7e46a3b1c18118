// Runs the real main on a simulated machine, with a terminal, for tests.
import io
import json
import tasks
import extra/tui
import server/scenarios { HostProcess, becomes_true, read_file, start_command }
import ./main { with_files }
import ./project { Saved }

pub const comments_csv = """
  id,comment
  1,My parcel is late
  2,I was charged twice
  3,The box arrived crushed
  4,Please refund the fee
  5,My parcel is late
  6,
  """

pub const three_lines: List<Text> = ["parcel is late", "card charged twice", "late fee"]

pub fn with_csv(text: Str = comments_csv, scene: fn()) { with_files([("in.csv", text)], scene) }

pub fn with_list(lines: [Text] = three_lines, scene: fn()) {
  text = "{lines.join("\n")}\n"
  with_files([("in.txt", text)], scene)
}

pub const first_csv_run = "in.csv work --topics shipping,billing"
pub const first_list_run = "in.txt work --topics shipping,billing,account"

// The screen as it is, or as it last was if the program has ended. Only the cells that change are
// redrawn, so a search of the raw output can miss what was shown.
pub fn screen(process: HostProcess) -> Text {
  var pane = tui.Pane.new(80, 24, 0)
  _ = pane.push(process.terminal_output().cut_text("\x1b[?1049l").0.bytes)
  pane.frame(0).text()
}

pub fn expect_shown(process: HostProcess, texts: [Str]) {
  for text in texts {
    expect (text, screen(process).contains(text)) == (text, true)
  }
}

// Types the keys, and waits for the screen to show the text.
pub fn press(process: HostProcess, keys: Str, expected: Str) {
  process.type_text(keys)
  expect becomes_true(5s, () => screen(process).contains(expected))
}

pub fn type_and_pause(process: HostProcess, keys: Str) {
  process.type_text(keys)
  _ = tasks.sleep(200ms)
}

pub fn launch(arguments: Str, expected: Str = "Question") -> HostProcess {
  process = start_command(arguments, has_terminal: true)
  press(process, "", expected)
  process
}

pub fn quit(process: HostProcess) {
  process.type_text("q")
  expect process.wait_for_exit(5s) == 0
}

// Returns the message of a command that refuses to start.
pub fn refusal(arguments: Str) -> Text {
  process = start_command(arguments)
  expect process.wait_for_exit(5s) == 1
  process.stderr().trim()
}

pub fn exported_lines(process: HostProcess) -> List<Text> {
  press(process, "e", "Exported")
  (read_file("work/export.csv") else "").lines().map(line => copy line)
}

// Unlike `read_file`, this follows a link.
pub fn saved_text() -> Text { io.read_text("work/labels.json") }

// Each answer's comment and topic.
pub fn saved_answers() -> List<(Text, Text?)> {
  json.decode_saved<Saved>(saved_text()).answers.map(answer => (answer.comment, answer.topic))
}

pub fn saved_topics() -> List<Text?> { saved_answers().map(((_, topic)) => topic) }
