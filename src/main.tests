// How a run starts, ends and restarts.
import server/scenarios { read_file, start_command, write_file }
import ./fixtures { sample_csv }
import ./runs {
  expect_shown, exported_lines, first_csv_run, first_list_run, launch, press, quit, refusal,
  saved_text, screen, type_and_pause, with_csv, with_list,
}
import ./screens { total_lines }

// Only this file can name main, so the helpers in runs.tests start from here.
pub fn with_files(files: [(Str, [u8])], scene: fn()) {
  scenarios.run(main, autostart: false, files: files, scene)
}

test "the README's example runs as it's shown" with scenarios {
  with_csv(sample_csv, () => {
    process = launch("in.csv work --topics billing,shipping,account,product")
    expect_shown(process, ["Please refund the fee that was charged to my card."])
    press(process, "1322133324", "10 human, 0 guessed, 42 blank")
    press(process, "---", "Rows to export: 10 human, 10 guessed, 32 blank")
    press(process, "t\t", "Rows by topic")
    expect total_lines(screen(process)) == [
      "account 10 (19%) 6 of them guessed",
      "shipping 6 (11%) 3 of them guessed",
      "billing 3 (5%) 1 of them guessed",
      "product 1 (1%)",
      "blank 32 (61%)",
    ]

    lines = exported_lines(process)
    expect [lines[0], lines[1], lines[5], lines[11]] == [
      "ticket,comment,topic,source,confidence",
      "1001,I was charged twice for the same order.,,,",
      "1005,Please refund the fee that was charged to my card.,billing,human,",
      "1011,How do I change the email on my account?,account,guess,76%",
    ]

    press(process, "---", "at 0%")
    expect total_lines(screen(process))[0].starts_with("shipping")
  })
}

test "it asks about each different comment once, and q quits" with scenarios {
  with_csv(() => {
    process = launch(first_csv_run)
    press(process, "121", "Question 4")
    press(process, "2", "Finished")
    quit(process)
  })
}

test "Ctrl-C isn't a success" with scenarios {
  with_csv(() => {
    process = launch(first_csv_run)
    process.type_text("\x03")
    expect process.wait_for_exit(5s) == 130
  })
}

test "the terminal is put back after SIGTERM" with scenarios {
  with_csv(() => {
    process = launch(first_csv_run)
    process.signal(:term)
    expect process.wait_for_exit(10s) == 143
    expect process.terminal_output().contains("\x1b[?1049l")
  })
}

test "a comment can't send commands to the terminal" with scenarios {
  with_list(["hello \x1b]0;title\x07 there"], () => {
    process = launch("in.txt work --topics a,b", "hello")
    press(process, "1", "Saved a: hello")
    press(process, "/", "List: 1 comment")
    expect not process.terminal_output().contains("\x1b]0;")
  })
}

test "it says what's wrong with its input" with scenarios {
  with_csv(() => {
    write_file("empty.txt", "\n \n")
    expect refusal(first_csv_run).contains("can't use the terminal")
    expect refusal("none.csv work --topics a,b")
      == `doubtful: can't read "none.csv": no such file or folder`
    expect refusal("empty.txt work --topics a,b") == `doubtful: empty.txt has no comments`
    expect refusal("in.csv work --topics a")
      == "doubtful: --topics: there have to be at least two topics"
    expect refusal("{first_csv_run} --column body")
      == `doubtful: in.csv: no column is called body. Give --column one of "id, comment"`
  })
}

test "a command line that can't be read exits with 2" with scenarios {
  with_files([], () => { expect start_command("in.csv").wait_for_exit(5s) == 2 })
}

test "q in a search doesn't quit, but Ctrl-C does" with scenarios {
  with_csv(() => {
    process = launch(first_csv_run)
    before = saved_text()
    press(process, "/que 1", "Search: que 1")
    process.type_text("\x03")
    expect process.wait_for_exit(5s) == 130
    expect saved_text() == before and read_file("work/export.csv") is none
  })
}

test "= and - go through the confidences, and a restart keeps the last" with scenarios {
  with_list(() => {
    process = launch(first_list_run, "late fee")
    for (key, steps) in [
      ("=", [95, 98, 99, 100, 100][..]),
      ("-", [99, 98, 95, 90, 85, 80, 70, 60, 50, 0, 0][..]),
    ] {
      for percent in steps {
        type_and_pause(process, key)
        expect_shown(process, ["Test at {percent}% confidence"])
      }
    }

    quit(process)
    quit(launch("in.txt work", "Test at 0% confidence"))
  })
}
