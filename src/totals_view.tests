import csv
import server/scenarios { HostProcess, read_file, write_file }
import ./desk { Desk, Keys, down, left, page_down, page_up, right, screen_of, up }
import ./fixtures {
  NameSize, TableColumns, TopicCount, after_examples, app_with, orders, reserved, similar_names,
  tested_app, trainable, two_labeled,
}
import ./project { Saved }
import ./runs {
  expect_shown, exported_lines, first_list_run, launch, press, quit, saved_text, screen,
  three_lines, with_list,
}
import ./screens { total_lines, total_rows }

test "a total says how many of its rows are guesses, and follows + and -" {
  last = each(trainable("late late late"), reserved("late late late"))
  var desk = Desk(two_labeled(after_examples(last), 85))
  screen = desk.screen_after("t\t")
  expect total_lines(screen)
    == ["shipping 2 (66%) 1 of them guessed", "billing 1 (33%)", "blank 0 (0%)"]
  expect total_lines(desk.screen_after("+"))
    == ["shipping 1 (33%)", "billing 1 (33%)", "blank 1 (33%)"]
  expect desk.screen_after("-") == screen
}

test "u, / and t leave the totals as they leave the confusions, even over a picked comment" {
  (start, key) = (each("1", "1/\r\r"), each("u", "/", "t", "\x1b"))
  expect screen_of(orders(9), "{start}t\t{key}") == screen_of(orders(9), "{start}t{key}")
}

test "Left and Right on the totals move neither page" {
  var desk = Desk(tested_app(similar_names(32, 9), 12))
  moved = desk.screen_after("t{right}")
  screen = desk.screen_after("\t")
  expect desk.screen_after(each(left, right)) == screen and desk.screen_after("\t") == moved
}

test "the totals of 32 topics line up, and scroll" {
  names = List.filled_by(32, topic => "t{topic + 1}")
  var desk = Desk(app_with(List.filled(1200, "parcel is late"), Saved { topics: names }))
  expect desk.screen_after("z").contains("Finished")

  top = desk.screen_after("t{page_down}\t")
  expect total_rows(top)[0].starts_with("│ t32   1,200 (100%) ")
  expect total_rows(top)[1].starts_with("│ t1        0   (0%) ")
  expect total_lines(desk.screen_after(page_down)).last_items(2) == ["t31 0 (0%)", "blank 0 (0%)"]
  expect desk.screen_after("{page_down}{page_up}") == top
  expect total_lines(desk.screen_after("{down}{down}{up}"))[0] == "t1 0 (0%)"
}

test "a total's name is cut only to fit the screen, and its numbers and its mark never are" (
  count: TopicCount,
  name_size: NameSize,
  columns: TableColumns,
) {
  names = similar_names(count, name_size)
  guessing = two_labeled(after_examples(trainable("late late")), 0, names)
  rows = total_rows(screen_of(guessing, "t\t", (columns, 24)))
  numbers = " 2 (66%)  1 of them guessed"
  expect rows[0].contains(numbers) and rows[1].contains(" 1 (33%)")
  expect Set.of(rows.map(row => row.cut('%').0.char_count())).size == 1

  // The border, the padding and a scroll bar take 5 columns.
  expect rows[0].contains(names[0]) == (name_size + numbers.size + 5 <= columns)
}

test "the totals line up beside names of wide letters, and a topic can be called blank" {
  app = app_with(["late"], Saved { topics: ["配送問題", "blank"] })
  rows = total_rows(screen_of(app, "2t\t")).map(row => copy row.replace("│", "").trim())
  expect rows == ["blank    1 (100%)", "配送問題 0   (0%)", "blank    0   (0%)"]
}

test "after any keys, the totals on the screen are those of the export's topic column" (
  keys: Keys,
) {
  names: List<Text> = ["a", "b", "c"]
  vocabulary = ["late", "parcel", "refund", "fee", ""]
  var lines = List.filled_by(40, at => "{vocabulary[at % 5]} {vocabulary[at / 8]}")
  var desk = Desk(app_with(lines, Saved { topics: names, min_confidence: 50 }))
  for key in keys {
    desk.press(key.typed)
    if key is :restart {
      lines.truncate(lines.size - lines.size / 4)
      desk = Desk(app_with(lines, desk.app.project.to_saved()))
    }

    exported = csv.rows(desk.app.to_csv(), ',')[1..]
    order = names.sorted_by(name => (-exported.count(cells => cells[1] == name), name[..]))
    due = (order + [""]).map(name => {
      own = exported.filter(cells => cells[1] == name)
      guessed = own.count(cells => cells[2] == "guess")
      start =
        "{if name == "" { "blank" } else { name }} {own.size} ({own.size * 100 / lines.size}%)"
      if guessed == 0 { start } else { "{start} {guessed} of them guessed" }
    })

    expect total_lines(screen_of(desk.app, "t\t")) == due
  }
}

// The rest run the whole program, with its files.

const lines_to_total: List<Text> = [
  "parcel is late",
  "card charged twice",
  "late fee",
  "parcel is late",
  "",
  "7000002",
  "parcel never came",
  "charged again",
]

// Gives an answer from the list, and returns to the questions.
fn answer_from_list(process: HostProcess, text: Str, key: Str) {
  press(process, "/{text}\r\r", "Picked")
  press(process, key, "List:")
  press(process, "\x1b", "Question 1")
}

// Opens the totals, reads them and goes back.
fn look_at_totals(process: HostProcess) -> List<Text> {
  press(process, "t\t", "Rows by topic")
  lines = total_lines(screen(process))
  press(process, "t", "t table")
  lines
}

test "looking at the totals takes no answer and writes no file" with scenarios {
  with_list(lines_to_total, () => {
    process = launch(first_list_run)
    (question, saved) = (screen(process), saved_text())
    press(process, "t\t", "Rows by topic")
    totals = screen(process)
    expect total_lines(totals)
      == ["shipping 0 (0%)", "billing 0 (0%)", "account 0 (0%)", "blank 8 (100%)"]

    press(process, "1 \t", "by your label and its guess")
    press(process, "\t", totals)
    press(process, "t", question)
    press(process, "t", "by your label and its guess")
    quit(process)
    expect saved_text() == saved and read_file("work/export.csv") is none
  })
}

test "the totals follow labels, a skip, an undo and a comment that leaves the file" with scenarios {
  with_list(lines_to_total, () => {
    process = launch(first_list_run)
    answer_from_list(process, "card charged twice", "2")
    expect look_at_totals(process)
      == ["billing 1 (12%)", "shipping 0 (0%)", "account 0 (0%)", "blank 7 (87%)"]
    answer_from_list(process, "parcel is late", "1")
    expect look_at_totals(process)
      == ["shipping 2 (25%)", "billing 1 (12%)", "account 0 (0%)", "blank 5 (62%)"]

    answer_from_list(process, "charged again", "2")
    answer_from_list(process, "7000002", " ")
    tied = look_at_totals(process)
    expect tied == ["shipping 2 (25%)", "billing 2 (25%)", "account 0 (0%)", "blank 4 (50%)"]
    expect screen(process).contains("1 shipping (1)") and screen(process).contains("2 billing  (1)")

    press(process, "t\t", "Rows by topic")
    expect exported_lines(process)[1..].map(line => copy line.split(',').list()[1])
      == ["shipping", "billing", "", "shipping", "", "", "", "billing"]
    expect total_lines(screen(process)) == tied

    answer_from_list(process, "late fee", "2")
    expect look_at_totals(process)
      == ["billing 3 (37%)", "shipping 2 (25%)", "account 0 (0%)", "blank 3 (37%)"]
    press(process, "u", "Undid billing: late fee")
    expect look_at_totals(process) == tied
    quit(process)

    write_file("in.txt", lines_to_total.filter(line => line != "parcel is late").join("\n"))
    expect look_at_totals(launch("in.txt work"))
      == ["billing 2 (33%)", "shipping 0 (0%)", "account 0 (0%)", "blank 4 (66%)"]
  })
}

test "the totals, the line below them and the export count copies, guesses and blanks alike"
    with scenarios {
  with_list(three_lines + ["parcel is late", "", "late fee", "7000002"], () => {
    process = launch(first_list_run)
    answer_from_list(process, "parcel is late", "1")
    answer_from_list(process, "card charged twice", "2")
    answer_from_list(process, "7000002", " ")

    press(process, "t\t-----", "at 50%")
    expect total_lines(screen(process)) == [
      "shipping 4 (57%) 2 of them guessed",
      "billing 1 (14%)",
      "account 0 (0%)",
      "blank 2 (28%)",
    ]
    expect_shown(process, ["3 human, 2 guessed, 2 blank"])
    expect exported_lines(process).count(line => line == "late fee,shipping,guess,53%") == 2

    press(process, "+", "at 60%")
    expect total_lines(screen(process))
      == ["shipping 2 (28%)", "billing 1 (14%)", "account 0 (0%)", "blank 4 (57%)"]
    expect_shown(process, ["3 human, 0 guessed, 4 blank"])
  })
}
