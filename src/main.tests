import file_details
import json
import tasks
import server/scenarios {
  HostProcess, becomes_true, main_host, read_file, start_command, write_file,
}
import ./fixtures { eight_lines, two_answers }
import ./project { Saved, SavedAnswer }
import ./runs {
  comments_csv, exported_lines, expect_shown, first_csv_run, first_list_run, launch, press, quit,
  refusal, saved_answers, saved_text, saved_topics, screen, three_lines, type_and_pause, with_csv,
  with_list,
}
import ./screens { total_lines }

// Only this file can name main, so the helpers in runs.tests start from here.
pub fn with_files(files: [(Str, [u8])], scene: fn()) {
  scenarios.run(main, autostart: false, files: files, scene)
}

// Types a key, gives the screen time to answer it, and then quits. The program may die at any
// point.
fn try_key_and_quit(process: HostProcess, key: Str) {
  before = screen(process)
  process.type_text(key)
  _ = becomes_true(1m, () => screen(process) != before or process.exit_code() is not none)
  process.type_text("q")
  _ = process.wait_for_exit(1m)
}

test "it asks about each different comment once, and q quits" with scenarios {
  with_csv(() => {
    process = launch(first_csv_run)
    press(process, "121", "Question 4")
    press(process, "2", "Finished")
    quit(process)
  })
}

test "Ctrl-C isn't a success" with scenarios {
  with_csv(() => {
    process = launch(first_csv_run)
    process.type_text("\x03")
    expect process.wait_for_exit(5s) == 130
  })
}

test "the terminal is put back after SIGTERM" with scenarios {
  with_csv(() => {
    process = launch(first_csv_run)
    process.signal(:term)
    expect process.wait_for_exit(10s) == 143
    expect process.terminal_output().contains("\x1b[?1049l")
  })
}

test "a comment can't send commands to the terminal" with scenarios {
  with_list(["hello \x1b]0;title\x07 there"], () => {
    process = launch("in.txt work --topics a,b", "hello")
    press(process, "1", "Saved a: hello")
    press(process, "/", "List: 1 comment")
    expect not process.terminal_output().contains("\x1b]0;")
  })
}

test "it says what's wrong with its input" with scenarios {
  with_csv(() => {
    write_file("empty.txt", "\n \n")
    expect refusal(first_csv_run).contains("can't use the terminal")
    expect refusal("none.csv work --topics a,b")
      == `doubtful: can't read "none.csv": no such file or folder`
    expect refusal("empty.txt work --topics a,b") == `doubtful: empty.txt has no comments`
    expect refusal("in.csv work --topics a")
      == "doubtful: --topics: there have to be at least two topics"
    expect refusal("{first_csv_run} --column body")
      == `doubtful: in.csv: no column is called body. Give --column one of "id, comment"`
  })
}

test "a killed run has lost nothing, and the next can undo its labels" with scenarios {
  with_csv(() => {
    first = launch(first_csv_run)
    press(first, "2+ 1", "Question 4")
    first.signal(:kill)
    _ = first.wait_for_exit(5s)
    expect saved_topics() == ["billing", none, "shipping"]

    second = launch("in.csv work", "Question 4")
    press(second, "uu", "Undid skip")
    expect screen(second).contains("at 95% confidence")
    quit(second)
    expect saved_topics() == ["billing"]
  })
}

test "whatever fails, a label that the screen has accepted is kept" with scenarios {
  with_csv(() => {
    process = launch(first_csv_run)
    press(process, "1", "Question 2")
    simulate(() => try_key_and_quit(process, "2"))

    kept = saved_topics()
    expect kept == ["shipping"] or kept == ["shipping", "billing"]
    if screen(process).contains("Saved billing") { expect kept.size == 2 }
    if screen(process).contains("was ignored") { expect kept.size == 1 }
    quit(launch("in.csv work", "Question {kept.size + 1}"))
  })
}

test "whatever fails, an undo takes back the latest label or nothing" with scenarios {
  with_csv(() => {
    process = launch(first_csv_run)
    press(process, "12", "Question 3")
    simulate(() => try_key_and_quit(process, "u"))

    kept = saved_topics()
    expect kept == ["shipping"] or kept == ["shipping", "billing"]
    if screen(process).contains("Undid") { expect kept.size == 1 }
    if screen(process).contains("was ignored") { expect kept.size == 2 }
    quit(launch("in.csv work", "Question {kept.size + 1}"))
  })
}

test "whatever fails as a run starts with new topics, the labels are kept" with scenarios {
  with_csv(() => {
    first = launch(first_csv_run)
    press(first, "21", "Question 3")
    quit(first)
    simulate(() => {
      second = start_command("in.csv work --topics app,billing,shipping", has_terminal: true)
      second.type_text("q")
      _ = second.wait_for_exit(1m)
    })

    expect saved_topics() == ["billing", "shipping"]
    quit(launch("in.csv work", "Question 3"))
  })
}

test "a label that can't be saved is refused, and can be given again" with scenarios {
  with_csv(() => {
    process = launch(first_csv_run)
    main_host().edit_disk(disk => disk.free_bytes = 0)
    press(process, "1", "That key was ignored, since it couldn't be saved")
    expect screen(process).contains("Question 1")

    main_host().edit_disk(disk => disk.free_bytes = 1 << 20)
    press(process, "2", "Question 2")
    expect saved_topics() == ["billing"]
  })
}

test "of two runs that start together, one gets the folder and the other is refused"
    with scenarios {
  with_csv(() => {
    runs = List.filled_by(2, _ => start_command(first_csv_run, has_terminal: true))
    expect becomes_true(5s, () => runs.any(each => each.exit_code() == 1))
    (loser, winner) = if runs[0].exit_code() == 1 { (runs[0], runs[1]) } else { (runs[1], runs[0]) }
    expect screen(loser).contains("another run is using that folder")
    press(winner, "", "Question 1")
    press(winner, "1", "Question 2")
    expect saved_topics() == ["shipping"]
  })
}

test "the folder stays locked for as long as a run is on the screen" with scenarios {
  with_csv(() => {
    first = launch(first_csv_run)
    press(first, "1", "Question 2")
    expect refusal(first_csv_run) == "doubtful: another run is using that folder"
    press(first, "2", "Question 3")
    expect saved_topics() == ["shipping", "billing"]
  })
}

test "a label whose comment has left the file is kept, and isn't exported" with scenarios {
  with_list(["My parcel is late"], () => {
    first = launch("in.txt work --topics shipping,billing")
    press(first, "1", "Finished")
    quit(first)

    write_file("in.txt", "I was charged twice")
    second = launch("in.txt work", "Kept 1 answer whose comment is no longer in the file.")
    press(second, "2", "Finished")
    expect saved_topics() == ["shipping", "billing"]
    expect exported_lines(second)
      == ["comment,topic,source,confidence", "I was charged twice,billing,human,"]
  })
}

test "a later run can add a topic, but not drop one that has labels" with scenarios {
  with_csv(() => {
    expect refusal("in.csv work") == "doubtful: the first run needs --topics"
    process = launch(first_csv_run)
    press(process, "2", "Question 2")
    quit(process)

    expect refusal("in.csv work --topics shipping,app")
      == `doubtful: "billing" has labels, so it has to be one of the topics`
    quit(launch("in.csv work --topics billing,app", "2 app"))
    quit(launch("in.csv work", "2 app"))
    expect saved_topics() == ["billing"]
  })
}

test "a damaged labels file is left alone" with scenarios {
  with_csv(() => {
    quit(launch(first_csv_run))
    write_file("work/labels.json", "shopping list")
    expect refusal(first_csv_run).starts_with("doubtful: labels.json is damaged")
    expect saved_text() == "shopping list"

    hello = SavedAnswer { comment: "hello", topic: none }
    twice = json.encode(Saved { topics: ["a", "b"], answers: [hello, hello] })
    write_file("work/labels.json", twice)
    expect refusal("in.csv work") == "doubtful: labels.json has two answers for hello"
    expect saved_text() == twice
  })
}

test "a labels file that can't be read isn't taken for a new start" with scenarios {
  with_csv(() => {
    process = launch(first_csv_run)
    press(process, "1", "Question 2")
    quit(process)

    main_host().edit_disk(disk => disk.denied = ["work/labels.json"])
    expect refusal(first_csv_run).starts_with(`doubtful: can't read "work/labels.json"`)
    main_host().edit_disk(disk => disk.denied = [])
    expect saved_topics() == ["shipping"]
  })
}

test "a command line that can't be read exits with 2" with scenarios {
  with_files([], () => { expect start_command("in.csv").wait_for_exit(5s) == 2 })
}

test "e exports every row, with the guesses that reach the chosen confidence" with scenarios {
  with_csv("{comments_csv}\n7,Parcel is late\n8,Charged", () => {
    late = SavedAnswer { comment: "My parcel is late", topic: "shipping" }
    charged = SavedAnswer { comment: "I was charged twice", topic: "billing" }
    saved = Saved { topics: ["shipping", "billing"], min_confidence: 80, answers: [late, charged] }
    write_file("work/labels.json", json.encode(saved))

    process = launch("in.csv work")
    expect exported_lines(process) == [
      "id,comment,topic,source,confidence",
      "1,My parcel is late,shipping,human,",
      "2,I was charged twice,billing,human,",
      "3,The box arrived crushed,,,",
      "4,Please refund the fee,,,",
      "5,My parcel is late,shipping,human,",
      "6,,,,",
      "7,Parcel is late,shipping,guess,88%",
      "8,Charged,,,",
    ]
    expect_shown(process, ["Exported to work/export.csv"])
  })
}

test "an export that fails says so" with scenarios {
  with_csv(() => {
    process = launch(first_csv_run)
    main_host().edit_disk(disk => disk.free_bytes = 0)
    press(process, "e", "Couldn't export")
  })
}

test "the export can't replace the comments" with scenarios {
  with_csv(() => {
    quit(launch(first_csv_run))
    write_file("work/export.csv", comments_csv)
    expect refusal("work/export.csv work") == "doubtful: the export would replace work/export.csv"
  })
}

test "a key that's said to be ignored changes nothing, whichever step of its save fails"
    with scenarios {
  (key, changed) = each(("u", List<Text?>()), ("2", ["shipping", "billing"]))
  step = each(0..8)
  with_csv(() => {
    process = launch(first_csv_run)
    press(process, "1", "Question 2")
    main_host().edit_disk(disk => disk.failing_changes = [step])
    process.type_text(key)
    expect becomes_true(5s, () => not screen(process).contains("Saved shipping"))
    is_ignored = screen(process).contains("That key was ignored")
    if step == 0 { expect is_ignored }
    if step == 7 { expect not is_ignored }  // So every step has been tried.
    quit(process)
    expect saved_topics() == if is_ignored { ["shipping"] } else { changed }
  })
}

test "if the disk breaks once the file is replaced, the key isn't said to be ignored"
    with scenarios {
  with_csv(() => {
    process = launch(first_csv_run)
    press(process, "1", "Question 2")
    main_host().edit_disk(disk => disk.syncs_before_failure = 1)
    press(process, "u", "may count in the next run")
    expect screen(process).contains("Question 2") and saved_topics().is_empty()

    main_host().edit_disk(disk => disk.syncs_before_failure = none)
    press(process, "2", "Question 3")
    expect saved_topics() == ["shipping", "billing"]
  })
}

// A save has six steps, so failing step 6 of the second lets it put the file back.
test "whichever steps of a save and of putting it back fail, a power cut bears out the warning"
    with scenarios {
  (key, changed) = each(("u", List<Text?>()), ("2", ["shipping", "billing"]))
  steps: List<Int> = [each(0..6), each(0..=6)]
  seed = each(0..4)
  with_csv(() => {
    process = launch(first_csv_run)
    press(process, "1", "Question 2")
    main_host().edit_disk(disk => disk.failing_changes = steps)
    process.type_text(key)
    expect becomes_true(5s, () => not screen(process).contains("Saved shipping"))
    quit(process)
    main_host().edit_disk(disk => disk.restart(seed))

    kept = saved_topics()
    if screen(process).contains("was ignored") {
      expect kept == ["shipping"]
    } else if screen(process).contains("may count") {
      expect steps[1] < 6 and (kept == ["shipping"] or kept == changed)
    } else {
      expect kept == changed
    }
  })
}

const notes_and_bodies = "1,agent note one,parcel late\n2,agent note two,charged twice\n"

test "a later run uses the column that was given, until another is" with scenarios {
  with_csv("id,comment,body\n{notes_and_bodies}", () => {
    first = launch("{first_csv_run} --column body")
    other = if screen(first).contains("parcel late") { "charged twice" } else { "parcel late" }
    press(first, "1", "Question 2")
    quit(first)

    second = launch("in.csv work", "Question 2")
    expect screen(second).contains(other)
    expect exported_lines(second).count(line => line.ends_with(",shipping,human,")) == 1
    quit(second)

    write_file("in.csv", "id,comment,text\n{notes_and_bodies}")
    before = saved_text()
    expect refusal("in.csv work")
      == `doubtful: in.csv: no column is called body. Give --column one of "id, comment, text"`
    expect saved_text() == before

    for arguments in ["in.csv work --column text", "in.csv work"] {
      process = launch(arguments, "Rows to export: 1 human")
      expect screen(process).contains(other)
      quit(process)
    }
  })
}

// Each cell says which column it's in. The files differ in their separators too.
table Layout | name: Str     | columns: [Str]              | separator: Str {
  wide       | "wide.csv"    | ["comment", "body", "text"] | ","
  renamed    | "renamed.csv" | ["text", "comment"]         | ";"
  lone       | "lone.csv"    | ["body"]                    | ","
  list       | "list.txt"    | []                          | ""
}

type Column = comment | body | text

test "over any runs, a CSV is read by the last column that was given, or refused with no change"
    with scenarios {
  choices: List<Column?> = [none, :comment, :body, :text]
  launches: List<(Layout, Column?)> = [
    (each(Layout.all), each(choices)),
    (each(Layout.all), each(choices)),
    (:wide, none),
  ]
  with_files([], () => {
    for input in Layout.all {
      cells = input.columns.map(title => "from {title}").join(input.separator)
      csv_text = "{input.columns.join(input.separator)}\n{cells}\n"
      write_file(input.name, if input is :list { "from list" } else { csv_text })
    }

    // This is how the program saved its work before it kept a column.
    write_file("work/labels.json", `{"topics":["a","b"],"min_confidence":90,"answers":[]}`)

    var remembered: Column? = none
    for turn, (input, column) in launches {
      var arguments = "{input.name} work"
      if column is some(given) { arguments += " --column {given.name}" }
      if turn == 1 { arguments += " --topics a,b,c" }

      usual = if input is :lone { "body" } else { "comment" }
      wanted = if input is :list { "list" } else { (column else remembered)?.name else usual }
      if input.columns.has(wanted) or (input is :list and column is none) {
        quit(launch(arguments, "from {wanted}"))
        remembered = column else remembered
      } else {
        before = saved_text()
        expect refusal(arguments)
          .contains(if input is :list { "--column" } else { "called {wanted}" })
        expect saved_text() == before
      }
    }
  })
}

test "a first run that's refused for its file makes no folder" with scenarios {
  with_csv(() => {
    _ = refusal("{first_csv_run} --column body")
    write_file("in.csv", "id,comment\n1,\n")
    expect refusal(first_csv_run) == "doubtful: in.csv has no comments"

    // A folder would be in the way of this file.
    write_file("work", "free")
    expect read_file("work") == "free"
  })
}

test "a blank line is exported as a row only if the CSV has one column" with scenarios {
  with_files([], () => {
    lone = "comment\nparcel late\n\ncharged twice\n"
    rows: List<Text> = ["parcel late,,,", ",,,", "charged twice,,,"]
    cases: List<(Text, List<Text>)> = [
      (lone, rows),
      ("{lone}\n", rows + [",,,"]),
      (
        "id,comment\n1,parcel late\n\n2,charged twice\n",
        ["1,parcel late,,,", "2,charged twice,,,"],
      ),
    ]
    for (text, expected) in cases {
      write_file("in.csv", text)
      process = launch(first_csv_run)
      expect exported_lines(process)[1..] == expected
      quit(process)
    }
  })
}

test "--topics can't drop a topic until no undo could bring it back" with scenarios {
  with_list(eight_lines, () => {
    write_file("work/labels.json", json.encode(two_answers()))
    first = launch("in.txt work --topics shipping,billing,fees", "Question 3")
    press(first, "/late fee\r\r3\r2", "Saved billing: late fee")
    quit(first)

    before = saved_text()
    expect refusal("in.txt work --topics shipping,billing")
      == "doubtful: an undo could bring back fees, so it has to be one of the topics"
    expect saved_text() == before

    second = launch("in.txt work")
    press(second, "uu", "Undid fees: late fee")
    quit(second)
    quit(launch("in.txt work --topics shipping,billing", "Question 3"))
  })
}

test "a change that can't be saved leaves its comment picked, with the answer that it had"
    with scenarios {
  with_list(eight_lines, () => {
    write_file("work/labels.json", json.encode(two_answers()))
    process = launch("in.txt work --topics shipping,billing", "Question 3")
    main_host().edit_disk(disk => disk.free_bytes = 0)
    press(process, "/\r\r2", "That key was ignored")
    expect screen(process).contains("Your answer: shipping")

    main_host().edit_disk(disk => disk.free_bytes = 1 << 20)
    press(process, "2", "List: 8 comments")
    process.signal(:kill)
    _ = process.wait_for_exit(5s)
    expect saved_topics() == ["shipping", "billing", "billing"]
  })
}

test "q in a search doesn't quit, but Ctrl-C does" with scenarios {
  with_csv(() => {
    process = launch(first_csv_run)
    before = saved_text()
    press(process, "/que 1", "Search: que 1")
    process.type_text("\x03")
    expect process.wait_for_exit(5s) == 130
    expect saved_text() == before and read_file("work/export.csv") is none
  })
}

const lines_to_total: List<Text> = [
  "parcel is late",
  "card charged twice",
  "late fee",
  "parcel is late",
  "",
  "7000002",
  "parcel never came",
  "charged again",
]

// Gives an answer from the list, and returns to the questions.
fn answer_from_list(process: HostProcess, text: Str, key: Str) {
  press(process, "/{text}\r\r", "Picked")
  press(process, key, "List:")
  press(process, "\x1b", "Question 1")
}

// Opens the totals, reads them and goes back.
fn look_at_totals(process: HostProcess) -> List<Text> {
  press(process, "t\t", "Rows by topic")
  lines = total_lines(screen(process))
  press(process, "t", "t table")
  lines
}

test "looking at the totals takes no answer and writes no file" with scenarios {
  with_list(lines_to_total, () => {
    process = launch(first_list_run)
    (question, saved) = (screen(process), saved_text())
    press(process, "t\t", "Rows by topic")
    totals = screen(process)
    expect total_lines(totals)
      == ["shipping 0 (0%)", "billing 0 (0%)", "account 0 (0%)", "blank 8 (100%)"]

    press(process, "1 \t", "by your label and its guess")
    press(process, "\t", totals)
    press(process, "t", question)
    press(process, "t", "by your label and its guess")
    quit(process)
    expect saved_text() == saved and read_file("work/export.csv") is none
  })
}

test "the totals follow labels, a skip, an undo and a comment that leaves the file" with scenarios {
  with_list(lines_to_total, () => {
    process = launch(first_list_run)
    answer_from_list(process, "card charged twice", "2")
    expect look_at_totals(process)
      == ["billing 1 (12%)", "shipping 0 (0%)", "account 0 (0%)", "blank 7 (87%)"]
    answer_from_list(process, "parcel is late", "1")
    expect look_at_totals(process)
      == ["shipping 2 (25%)", "billing 1 (12%)", "account 0 (0%)", "blank 5 (62%)"]

    answer_from_list(process, "charged again", "2")
    answer_from_list(process, "7000002", " ")
    tied = look_at_totals(process)
    expect tied == ["shipping 2 (25%)", "billing 2 (25%)", "account 0 (0%)", "blank 4 (50%)"]
    expect screen(process).contains("1 shipping (1)") and screen(process).contains("2 billing  (1)")

    press(process, "t\t", "Rows by topic")
    expect exported_lines(process)[1..].map(line => copy line.split(',').list()[1])
      == ["shipping", "billing", "", "shipping", "", "", "", "billing"]
    expect total_lines(screen(process)) == tied

    answer_from_list(process, "late fee", "2")
    expect look_at_totals(process)
      == ["billing 3 (37%)", "shipping 2 (25%)", "account 0 (0%)", "blank 3 (37%)"]
    press(process, "u", "Undid billing: late fee")
    expect look_at_totals(process) == tied
    quit(process)

    write_file("in.txt", lines_to_total.filter(line => line != "parcel is late").join("\n"))
    expect look_at_totals(launch("in.txt work"))
      == ["billing 2 (33%)", "shipping 0 (0%)", "account 0 (0%)", "blank 4 (66%)"]
  })
}

test "a quick Escape and / start a search, whose letters neither export nor undo" with scenarios {
  pieces: List<Text> = each(["2", "\x1b/", "refund"], ["2\x1b", "/refund"], ["2\x1b/refund"])
  with_list(() => {
    process = launch(first_list_run, "late fee")
    press(process, "/\r\r", "Picked")
    for keys in pieces {
      process.type_text(keys)
      _ = tasks.sleep(20ms)
    }

    press(process, "", "Search: refund")
    expect screen(process).contains("List: 0 comments")
    expect saved_answers() == [("parcel is late", "billing")]
    expect read_file("work/export.csv") is none
  })
}

test "a quick Escape and 2 close the table and label, but in a search Alt-Backspace erases a word"
    with scenarios {
  with_list(() => {
    process = launch(first_list_run, "late fee")
    press(process, "t", "by your label and its guess")
    press(process, "\x1b2", "Question 2")
    press(process, "/parcel late\x1b\x7frefund", "Search: parcel refund")
    expect saved_answers() == [("late fee", "billing")]
    expect read_file("work/export.csv") is none
  })
}

// `is_alt` marks the keys that a terminal sends as Escape and another key.
table Stroke    | bytes: Str                | is_alt: Bool {
  escape        | "\x1b"                    | false
  search        | "/"                       | false
  enter         | "\r"                      | false
  tab           | "\t"                      | false
  label         | "2"                       | false
  skip          | " "                       | false
  undo          | "u"                       | false
  flip          | "t"                       | false
  export        | "e"                       | false
  stricter      | "+"                       | false
  accent        | "é"                       | false
  capital       | "P"                       | false
  backspace     | "\x7f"                    | false
  down          | "\x1b[B"                  | false
  right         | "\x1bOC"                  | false
  page_down     | "\x1b[6~"                 | false
  wheel         | "\x1b[<65;9;9M"           | false
  paste         | "\x1b[200~u 1\x1b[201~"   | false
  reply         | "\x1b]11;rgb:1/2/e\x1b\\" | false
  alt_backspace | "\x1b\x7f"                | true
  alt_b         | "\x1bb"                   | true
  alt_left      | "\x1b\x1b[D"              | true
}

// Each stroke comes with whether Escape is pressed first, so that many follow one.
type Strokes = List<(Bool, Stroke)> where it.size <= 12

// Gives two runs the same keys, one at a time and all at once, and expects them to end up alike.
fn expect_same_at_any_speed(start: Str, strokes: [Stroke]) {
  slow = launch("in.txt slow --topics shipping,billing")
  fast = launch("in.txt fast --topics shipping,billing")
  type_and_pause(slow, start)

  var burst = copy start
  for at, stroke in strokes {
    is_typing = screen(slow).contains("enter done")
    if stroke.is_alt and not is_typing {
      type_and_pause(slow, "\x1b")
      type_and_pause(slow, stroke.bytes.trim_prefix("\x1b"))
    } else {
      type_and_pause(slow, stroke.bytes)
    }

    // In a search, Escape and a quick key are Alt with that key, unless it's Escape again.
    burst += stroke.bytes
    if is_typing and stroke is :escape and strokes.get(at + 1) != :escape {
      type_and_pause(fast, replace(edit burst, ""))
    }
  }

  type_and_pause(fast, burst)
  expect screen(fast).replace("fast/", "slow/") == screen(slow)
  for name in ["labels.json", "export.csv"] {
    expect read_file("fast/{name}") == read_file("slow/{name}")
  }
}

test "on any screen, Escape and any key do together what they do slowly" with scenarios {
  set_time_limit(120s)
  start = each("1", "1t", "1/\r", "1/\r\r", "1/\r\rt", "1/late fee")
  stroke = each(Stroke.all)
  with_list(eight_lines, () => expect_same_at_any_speed(start, [:escape, stroke, :search, :undo]))
}

test "any keys do together what they do slowly" (strokes: Strokes) with scenarios {
  var keys = List<Stroke>()
  for (is_escaped, stroke) in strokes {
    if is_escaped { keys.push(:escape) }
    keys.push(stroke)
  }

  with_list(eight_lines, () => expect_same_at_any_speed("1", keys))
}

test "keys that start as a terminal's reply does aren't taken for one" with scenarios {
  with_list(eight_lines, () => expect_same_at_any_speed("1t", [:escape, :capital, :label, :reply]))
}

test "Escape counts before a key that does nothing, even one that could start a terminal's code"
    with scenarios {
  key = each("[", "O", "]", "P", "_", "^", "X", "\\", "N", "?", "\x01")
  with_csv(() => {
    process = launch(first_csv_run)
    press(process, "t", "by your label and its guess")
    press(process, "\x1b{key}", "Question 1")
  })
}

test "Ctrl-C quits straight after Escape" with scenarios {
  with_csv(() => {
    process = launch(first_csv_run)
    process.type_text("t\x1b\x03")
    expect process.wait_for_exit(5s) == 130
  })
}

const restart_warning = "so restart"

// Moves the folder away and puts a copy in its place, which no run has locked.
fn replace_folder(moved_to: Str) {
  text = saved_text()
  io.rename("work", "./{moved_to}")
  write_file("work/labels.json", text)
}

test "a run whose folder was replaced doesn't save over another run's answers" with scenarios {
  key = each("3", "u", "+")
  with_list(eight_lines.filter(line => line != "7000002"), () => {
    first = launch(first_list_run)
    press(first, "1", "Question 2")
    replace_folder("old")

    second = launch("in.txt work")
    press(second, "2222", "Question 6")
    quit(second)
    theirs = saved_text()

    press(first, key, restart_warning)
    type_and_pause(first, "3u+")
    expect_shown(first, [
      "That key was ignored",
      restart_warning,
      "Question 2",
      "at 90% confidence",
    ])

    quit(first)
    expect saved_text() == theirs
    quit(launch("in.txt work", "Question 6"))
    expect saved_topics() == ["shipping", "billing", "billing", "billing", "billing"]
  })
}

test "a run doesn't save over a backup that's put back, even the one that it started from"
    with scenarios {
  with_list(() => {
    first = launch(first_list_run, "late fee")
    press(first, "12", "Question 3")
    quit(first)
    backup = saved_text()

    second = launch("in.txt work")
    press(second, "u", "Question 2")
    write_file("work/labels.json", backup)
    press(second, "3", restart_warning)
    quit(second)
    quit(launch("in.txt work", "Question 3"))
    expect saved_topics() == ["shipping", "billing"]
  })
}

// Starts a run beside any others, on a copy of their folder.
fn launch_on_a_copy(moved_to: Str) -> HostProcess {
  replace_folder(moved_to)
  launch("in.txt work", "Rows to export")
}

table Action    | key: Str {
  label         | "1"
  other_label   | "2"
  undo          | "u"
  stricter      | "+"
  switch_runs   | ""
  back_up       | ""
  restore       | ""
  damage        | ""
  remove        | ""
  fill_the_disk | ""
}

type Actions = List<Action> where it.size <= 10

test "whatever happens to the saved work, a key saves just if it's as that run left it" (
  actions: Actions,
) with scenarios {
  with_list(List.filled_by(20, number => "order {number}"), () => {
    first = launch("in.txt work --topics shipping,billing")
    press(first, "1".repeat(10), "Question 11")
    runs = [first, launch_on_a_copy("old")]

    var backup = saved_text(), current = 0, is_full = false
    var left: List<Text?> = [backup, backup]
    for action in actions {
      match action {
        :switch_runs => current = 1 - current
        :back_up => backup = read_file("work/labels.json") else backup
        :restore => write_file("work/labels.json", backup)
        :damage => write_file("work/labels.json", "shopping list")
        :remove => io.remove("work/labels.json")
        :fill_the_disk => is_full = not is_full
        :label | :other_label | :undo | :stricter => {
          if action is :stricter and screen(runs[current]).contains("at 100%") { continue }
          before = read_file("work/labels.json")
          if is_full { main_host().edit_disk(disk => disk.free_bytes = 0) }
          type_and_pause(runs[current], action.key)
          main_host().edit_disk(disk => disk.free_bytes = 1 << 20)

          (shown, after) = (screen(runs[current]), read_file("work/labels.json"))
          is_replaced = before != left[current]
          expect (after == before) == (is_replaced or is_full)
          expect shown.contains("That key was ignored") == (is_replaced or is_full)
          expect shown.contains(restart_warning) == is_replaced
          if not is_replaced { left[current] = after }
        }
      }
    }
  })
}

test "of two runs that answer together on a copied folder, one is saved and the other refused"
    with scenarios {
  second_key = each("1", "2")
  with_list(() => {
    runs = [launch(first_list_run, "late fee"), launch_on_a_copy("old")]
    simulate(only: [], () => {
      runs[0].type_text("1")
      runs[1].type_text(second_key)
      expect becomes_true(1m, () => runs.all(run => {
        screen(run).contains("Saved") or screen(run).contains(restart_warning)
      }))
    })

    expect runs.count(run => screen(run).contains("Saved")) == 1
    is_second = screen(runs[1]).contains("Saved billing")
    expect saved_topics() == [if is_second { "billing" } else { "shipping" }]
  })
}

test "saved work that can't be read is left alone, and the key isn't said to count" with scenarios {
  with_csv(() => {
    process = launch(first_csv_run)
    press(process, "1", "Question 2")
    main_host().edit_disk(disk => disk.denied = ["work/labels.json"])
    press(process, "2", restart_warning)
    main_host().edit_disk(disk => disk.denied = [])
    expect saved_topics() == ["shipping"]
    press(process, "2", "Question 3")
  })
}

test "e refuses a link to the comments that's made during the run, and works once it's gone"
    with scenarios {
  comments = three_lines.join("\n")
  with_files([("work/in.txt", comments)], () => {
    process = launch("work/in.txt work --topics shipping,billing,account")
    press(process, "1", "Question 2")
    file_details.make_symlink("in.txt", "work/export.csv")
    type_and_pause(process, "e")
    expect read_file("work/in.txt") == comments
    expect screen(process).contains("Couldn't export")

    io.remove("work/export.csv")
    expect exported_lines(process)[1..]
      == ["parcel is late,,,", "card charged twice,,,", "late fee,shipping,human,"]
  })
}

type Alias = link | chain | hard_link | moved | moved_with_link | link_to_moved | link_to_resaved

// Makes the folder's file of this name lead to the comments in work/in.txt, and returns a path that
// they're at.
fn make_alias(alias: Alias, name: Str) -> Text {
  file: Path = "work/{name}"
  io.remove(file)
  match alias {
    :link => file_details.make_symlink("in.txt", file)
    :chain => {
      file_details.make_symlink("in.txt", "work/other")
      file_details.make_symlink("other", file)
    }
    :hard_link => file_details.make_hard_link("work/in.txt", file)
    :moved | :moved_with_link => {
      io.rename("work/in.txt", file)
      target: Path = if name == "export.csv" { "export.csv" } else { "labels.json" }
      if alias is :moved_with_link { file_details.make_symlink(target, "work/in.txt") }

      return "work/{name}"
    }
    :link_to_moved => {
      io.rename("work/in.txt", "work/other")
      file_details.make_symlink("other", file)
      return "work/other"
    }
    :link_to_resaved => {
      io.save("work/in.txt", io.read("work/in.txt"))
      file_details.make_symlink("in.txt", file)
    }
  }

  "work/in.txt"
}

test "no key changes the comments, however and whenever one of the folder's files leads to them"
    with scenarios {
  alias = each(Alias.all)
  name = each("export.csv", "labels.json")
  is_during_run = each(true, false)

  // The second could pass for saved work.
  comments = each(three_lines.join("\n"), `{"topics":["a","b"],"min_confidence":90,"answers":[]}`)
  with_files([("work/in.txt", comments)], () => {
    var path = if is_during_run { "work/in.txt" } else { make_alias(alias, name) }
    process = start_command("{path} work --topics a,b", has_terminal: true)
    if is_during_run {
      press(process, "e", "Exported")
      path = make_alias(alias, name)
    }

    process.type_text("e1e+ueq")
    expect process.wait_for_exit(5s) == if is_during_run { 0 } else { 1 }
    expect read_file(path) == comments
  })
}

const notes_and_comments = "see notes,1,parcel is late\nsee notes,2,card charged twice\n"

test "the title that's exactly the one wanted wins, whether it's given, remembered or the usual"
    with scenarios {
  (header, option, is_third) = each(
    ("Comment,id,comment", "--column comment", true),
    ("Comment,id,comment", "", true),
    ("Comment,id,comment", "--column Comment", false),
    ("comment,id,Comment", "--column Comment", true),
    ("id,id,Comment", "", true),
  )
  with_csv("{header}\n{notes_and_comments}", () => {
    for arguments in ["{first_csv_run} {option}", "in.csv work"] {
      process = launch(arguments)
      press(process, "/\r", if is_third { "List: 2 comments" } else { "List: 1 comment " })
      for text in ["parcel is late", "card charged twice"] {
        expect screen(process).contains(text) == is_third
      }

      expect screen(process).contains("see notes") != is_third
      quit(process)
    }
  })
}

test "a file with two equally good columns is refused, and nothing changes" with scenarios {
  (header, option, title) = each(
    ("Comment,id,comment", "--column COMMENT", "COMMENT"),
    ("comment,id,comment", "", "comment"),
  )
  with_csv(() => {
    write_file("two.csv", "{header}\n{notes_and_comments}")
    arguments = "two.csv work --topics a,b,c {option}"
    message = "doubtful: two.csv: more than one column is called {title}"
    expect refusal(arguments) == message
    expect not io.exists("work")

    quit(launch(first_csv_run))
    before = saved_text()
    expect refusal(arguments) == message
    expect saved_text() == before
  })
}

// Labels `late fee`, and picks it from a list of the labeled comments about shipping.
fn pick_late_fee() -> HostProcess {
  process = launch(first_list_run, "late fee")
  press(process, "1/late\r\t\x1b[C\r", "Picked")
  process
}

test "Escape closes the table, a picked comment and the list in turn" with scenarios {
  with_list(() => {
    process = pick_late_fee()
    press(process, "t\t+", "at 95%")
    expect_shown(process, ["Rows by topic"])
    press(process, "\x1b", "Picked")
    expect_shown(process, ["late fee", "Your answer: shipping"])
    press(process, "\x1b", "List: 1 comment ")
    expect_shown(process, ["Search: late", "View: labeled   Topic: shipping"])
    press(process, "\x1b", "Question 2")

    before = screen(process)
    type_and_pause(process, "\x1b")
    expect screen(process) == before
  })
}

test "a search from a picked comment keeps the view and the topic, unless the table is open"
    with scenarios {
  (keys, title, filter) = each(
    ("/", "List: 1 comment ", "View: labeled   Topic: shipping"),
    ("t/", "List: 3 comments", "View: all   Topic: any topic"),
  )
  with_list(() => {
    process = pick_late_fee()
    press(process, keys, title)
    expect_shown(process, ["Search:     ", filter, "enter done"])
  })
}

test "an undo closes the table, and keeps the list only behind a pick" with scenarios {
  with_list(() => {
    process = launch(first_list_run, "late fee")
    press(process, "1/\r\x1b[B\r2", "Saved billing: card charged twice")
    press(process, "\rtu", "Undid billing: card charged twice")
    expect_shown(process, ["Picked", "│ card charged twice"])
    press(process, "\x1b", "List: 3 comments")
    expect screen(process).lines().any(row => row.contains(">") and row.contains("card charged"))

    press(process, "\rtu", "Undid shipping: late fee")
    expect_shown(process, ["Question 1"])
    before = screen(process)
    type_and_pause(process, "\x1b")
    expect screen(process) == before and saved_answers().is_empty()
  })
}

test "= and - go through the confidences, and a restart keeps the last" with scenarios {
  with_list(() => {
    process = launch(first_list_run, "late fee")
    for (key, steps) in [
      ("=", [95, 98, 99, 100, 100][..]),
      ("-", [99, 98, 95, 90, 85, 80, 70, 60, 50, 0, 0][..]),
    ] {
      for percent in steps {
        type_and_pause(process, key)
        expect_shown(process, ["Test at {percent}% confidence"])
      }
    }

    quit(process)
    quit(launch("in.txt work", "Test at 0% confidence"))
  })
}

test "while the saved work is missing, a label is ignored but e works" with scenarios {
  with_list(() => {
    process = launch(first_list_run, "late fee")
    press(process, "1", "Question 2")
    backup = saved_text()
    io.remove("work/labels.json")
    press(process, "2", restart_warning)
    expect exported_lines(process)[1..]
      == ["parcel is late,,,", "card charged twice,,,", "late fee,shipping,human,"]
    expect read_file("work/labels.json") is none

    write_file("work/labels.json", backup)
    press(process, "2", "Saved billing: parcel is late")
    expect saved_answers() == [("late fee", "shipping"), ("parcel is late", "billing")]
  })
}

test "a change to the file is seen only by the next run, where a topic can change its case"
    with scenarios {
  with_list(() => {
    first = launch(first_list_run, "late fee")
    press(first, "1", "Question 2")
    write_file("in.txt", "card charged twice\n")
    expect exported_lines(first)[1..].size == 3
    expect_shown(first, ["1 human, 0 guessed, 2 blank"])
    quit(first)

    second = launch("in.txt work --topics billing,SHIPPING", "Kept 1 answer")
    expect_shown(second, ["2 SHIPPING (1)", "0 human, 0 guessed, 1 blank"])
  })
}

test "a name that ends in .csv, in any case, is a CSV, and a .tsv is a plain list" with scenarios {
  text = "Topic;comment\nold;late fee\n"
  with_files([("IN.CSV", text), ("in.tsv", text)], () => {
    as_csv = launch("IN.CSV work --topics shipping,billing,account")
    press(as_csv, "2", "Finished")
    expect exported_lines(as_csv)
      == ["Topic;comment;topic_2;source_2;confidence_2", "old;late fee;billing;human;"]

    as_list = launch("in.tsv other --topics shipping,billing,account")
    press(as_list, "/", "List: 2 comments")
    expect_shown(as_list, ["Topic;comment", "old;late fee"])
  })
}

test "the totals, the line below them and the export count copies, guesses and blanks alike"
    with scenarios {
  with_list(three_lines + ["parcel is late", "", "late fee", "7000002"], () => {
    process = launch(first_list_run)
    answer_from_list(process, "parcel is late", "1")
    answer_from_list(process, "card charged twice", "2")
    answer_from_list(process, "7000002", " ")

    press(process, "t\t-----", "at 50%")
    expect total_lines(screen(process)) == [
      "shipping 4 (57%) 2 of them guessed",
      "billing 1 (14%)",
      "account 0 (0%)",
      "blank 2 (28%)",
    ]
    expect_shown(process, ["3 human, 2 guessed, 2 blank"])
    expect exported_lines(process).count(line => line == "late fee,shipping,guess,53%") == 2

    press(process, "+", "at 60%")
    expect total_lines(screen(process))
      == ["shipping 2 (28%)", "billing 1 (14%)", "account 0 (0%)", "blank 4 (57%)"]
    expect_shown(process, ["3 human, 0 guessed, 4 blank"])
  })
}
