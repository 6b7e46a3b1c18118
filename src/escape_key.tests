import tasks
import server/scenarios { read_file }
import ./fixtures { eight_lines }
import ./runs {
  first_csv_run, first_list_run, launch, press, saved_answers, screen, type_and_pause, with_csv,
  with_list,
}

test "a quick Escape and / start a search, whose letters neither export nor undo" with scenarios {
  pieces: List<Text> = each(["2", "\x1b/", "refund"], ["2\x1b", "/refund"], ["2\x1b/refund"])
  with_list(() => {
    process = launch(first_list_run, "late fee")
    press(process, "/\r\r", "Picked")
    for keys in pieces {
      process.type_text(keys)
      _ = tasks.sleep(20ms)
    }

    press(process, "", "Search: refund")
    expect screen(process).contains("List: 0 comments")
    expect saved_answers() == [("parcel is late", "billing")]
    expect read_file("work/export.csv") is none
  })
}

test "a quick Escape and 2 close the table and label, but in a search Alt-Backspace erases a word"
    with scenarios {
  with_list(() => {
    process = launch(first_list_run, "late fee")
    press(process, "t", "by your label and its guess")
    press(process, "\x1b2", "Question 2")
    press(process, "/parcel late\x1b\x7frefund", "Search: parcel refund")
    expect saved_answers() == [("late fee", "billing")]
    expect read_file("work/export.csv") is none
  })
}

// `is_alt` marks the keys that a terminal sends as Escape and another key.
table Stroke    | bytes: Str                | is_alt: Bool {
  escape        | "\x1b"                    | false
  search        | "/"                       | false
  enter         | "\r"                      | false
  tab           | "\t"                      | false
  label         | "2"                       | false
  skip          | " "                       | false
  undo          | "u"                       | false
  flip          | "t"                       | false
  export        | "e"                       | false
  stricter      | "+"                       | false
  accent        | "é"                       | false
  capital       | "P"                       | false
  backspace     | "\x7f"                    | false
  down          | "\x1b[B"                  | false
  right         | "\x1bOC"                  | false
  page_down     | "\x1b[6~"                 | false
  wheel         | "\x1b[<65;9;9M"           | false
  paste         | "\x1b[200~u 1\x1b[201~"   | false
  reply         | "\x1b]11;rgb:1/2/e\x1b\\" | false
  alt_backspace | "\x1b\x7f"                | true
  alt_b         | "\x1bb"                   | true
  alt_left      | "\x1b\x1b[D"              | true
}

// Each stroke comes with whether Escape is pressed first, so that many follow one.
type Strokes = List<(Bool, Stroke)> where it.size <= 12

// Gives two runs the same keys, one at a time and all at once, and expects them to end up alike.
fn expect_same_at_any_speed(start: Str, strokes: [Stroke]) {
  slow = launch("in.txt slow --topics shipping,billing")
  fast = launch("in.txt fast --topics shipping,billing")
  type_and_pause(slow, start)

  var burst = copy start
  for at, stroke in strokes {
    is_typing = screen(slow).contains("enter done")
    if stroke.is_alt and not is_typing {
      type_and_pause(slow, "\x1b")
      type_and_pause(slow, stroke.bytes.trim_prefix("\x1b"))
    } else {
      type_and_pause(slow, stroke.bytes)
    }

    // In a search, Escape and a quick key are Alt with that key, unless it's Escape again.
    burst += stroke.bytes
    if is_typing and stroke is :escape and strokes.get(at + 1) != :escape {
      type_and_pause(fast, replace(edit burst, ""))
    }
  }

  type_and_pause(fast, burst)
  expect screen(fast).replace("fast/", "slow/") == screen(slow)
  for name in ["labels.json", "export.csv"] {
    expect read_file("fast/{name}") == read_file("slow/{name}")
  }
}

test "on any screen, Escape and any key do together what they do slowly" with scenarios {
  set_time_limit(120s)
  start = each("1", "1t", "1/\r", "1/\r\r", "1/\r\rt", "1/late fee")
  stroke = each(Stroke.all)
  with_list(eight_lines, () => expect_same_at_any_speed(start, [:escape, stroke, :search, :undo]))
}

test "any keys do together what they do slowly" (strokes: Strokes) with scenarios {
  var keys = List<Stroke>()
  for (is_escaped, stroke) in strokes {
    if is_escaped { keys.push(:escape) }
    keys.push(stroke)
  }

  with_list(eight_lines, () => expect_same_at_any_speed("1", keys))
}

test "keys that start as a terminal's reply does aren't taken for one" with scenarios {
  with_list(eight_lines, () => expect_same_at_any_speed("1t", [:escape, :capital, :label, :reply]))
}

test "Escape counts before a key that does nothing, even one that could start a terminal's code"
    with scenarios {
  key = each("[", "O", "]", "P", "_", "^", "X", "\\", "N", "?", "\x01")
  with_csv(() => {
    process = launch(first_csv_run)
    press(process, "t", "by your label and its guess")
    press(process, "\x1b{key}", "Question 1")
  })
}

test "Ctrl-C quits straight after Escape" with scenarios {
  with_csv(() => {
    process = launch(first_csv_run)
    process.type_text("t\x1b\x03")
    expect process.wait_for_exit(5s) == 130
  })
}
