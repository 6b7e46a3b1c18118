// These tests run the real main on a simulated machine, with a terminal.
import extra/tui
import server/scenarios { HostProcess, becomes_true, start_command }

const comments_csv = """
  id,comment
  1,My parcel is late
  2,I was charged twice
  3,The box arrived crushed
  4,Please refund the fee
  5,My parcel is late
  6,
  """

const first_run = "in.csv --topics shipping,billing"

fn with_comments(scene: fn()) {
  scenarios.run(main, autostart: false, files: [("in.csv", comments_csv)], scene)
}

fn screen(process: HostProcess) -> Text {
  var pane = tui.Pane.new(80, 24, 0)
  _ = pane.push(process.terminal_output().bytes)
  pane.frame(0).text()
}

// Types the keys, and waits for the screen to show the text.
fn press(process: HostProcess, keys: Str, expected: Str) {
  process.type_text(keys)
  expect becomes_true(5s, () => screen(process).contains(expected))
}

fn launch(arguments: Str, expected: Str = "Question") -> HostProcess {
  process = start_command(arguments, has_terminal: true)
  press(process, "", expected)
  process
}

fn quit(process: HostProcess) {
  process.type_text("q")
  expect process.wait_for_exit(5s) == 0
}

// Returns the message of a command that refuses to start.
fn refusal(arguments: Str) -> Text {
  process = start_command(arguments)
  expect process.wait_for_exit(5s) == 1
  process.stderr().trim()
}

test "it asks about each different comment once, and q quits" with scenarios {
  with_comments(() => {
    process = launch(first_run)
    press(process, "121", "Question 4")
    press(process, "2", "Finished")
    quit(process)
  })
}

test "Ctrl-C isn't a success" with scenarios {
  with_comments(() => {
    process = launch(first_run)
    process.type_text("\x03")
    expect process.wait_for_exit(5s) == 130
  })
}

test "the terminal is put back after SIGTERM" with scenarios {
  with_comments(() => {
    process = launch(first_run)
    process.signal(:term)
    expect process.wait_for_exit(10s) == 143
    expect process.terminal_output().contains("\x1b[?1049l")
  })
}

test "a comment can't send commands to the terminal" with scenarios {
  with_comments(() => {
    scenarios.write_file("in.txt", "hello \x1b]0;title\x07 there")
    process = launch("in.txt --topics a,b", "hello")
    press(process, "1", "Saved a: hello")
    expect not process.terminal_output().contains("\x1b]0;")
  })
}

test "it says what's wrong with its input" with scenarios {
  with_comments(() => {
    scenarios.write_file("empty.txt", "\n \n")
    expect refusal(first_run).contains("can't use the terminal")
    expect refusal("none.csv --topics a,b")
      == `doubtful: can't read "none.csv": no such file or folder`
    expect refusal("empty.txt --topics a,b") == `doubtful: empty.txt has no comments`
    expect refusal("in.csv --topics a")
      == "doubtful: --topics: there have to be at least two topics"
    expect refusal("{first_run} --column body")
      == `doubtful: in.csv: no column is called body. Give --column one of "id, comment"`
  })
}
