// Carrying on from saved work.
import json
import server/scenarios { main_host, start_command, write_file }
import ./fixtures { eight_lines, two_answers }
import ./project { SavedAnswer }
import ./runs {
  expect_shown, exported_lines, first_csv_run, first_list_run, launch, press, quit, refusal,
  saved_text, saved_topics, with_csv, with_list,
}

test "a label whose comment has left the file is kept, and isn't exported" with scenarios {
  with_list(["My parcel is late"], () => {
    first = launch("in.txt work --topics shipping,billing")
    press(first, "1", "Finished")
    quit(first)

    write_file("in.txt", "I was charged twice")
    second = launch("in.txt work", "Kept 1 answer whose comment is no longer in the file.")
    press(second, "2", "Finished")
    expect saved_topics() == ["shipping", "billing"]
    expect exported_lines(second)
      == ["comment,topic,source,confidence", "I was charged twice,billing,human,"]
  })
}

test "a change to the file is seen only by the next run, where a topic can change its case"
    with scenarios {
  with_list(() => {
    first = launch(first_list_run, "late fee")
    press(first, "1", "Question 2")
    write_file("in.txt", "card charged twice\n")
    expect exported_lines(first)[1..].size == 3
    expect_shown(first, ["1 human, 0 guessed, 2 blank"])
    quit(first)

    second = launch("in.txt work --topics billing,SHIPPING", "Kept 1 answer")
    expect_shown(second, ["2 SHIPPING (1)", "0 human, 0 guessed, 1 blank"])
  })
}

test "a later run can add a topic, but not drop one that has labels" with scenarios {
  with_csv(() => {
    expect refusal("in.csv work") == "doubtful: the first run needs --topics"
    process = launch(first_csv_run)
    press(process, "2", "Question 2")
    quit(process)

    expect refusal("in.csv work --topics shipping,app")
      == `doubtful: "billing" has labels, so it has to be one of the topics`
    quit(launch("in.csv work --topics billing,app", "2 app"))
    quit(launch("in.csv work", "2 app"))
    expect saved_topics() == ["billing"]
  })
}

test "--topics can't drop a topic until no undo could bring it back" with scenarios {
  with_list(eight_lines, () => {
    write_file("work/labels.json", json.encode(two_answers()))
    first = launch("in.txt work --topics shipping,billing,fees", "Question 3")
    press(first, "/late fee\r\r3\r2", "Saved billing: late fee")
    quit(first)

    before = saved_text()
    expect refusal("in.txt work --topics shipping,billing")
      == "doubtful: an undo could bring back fees, so it has to be one of the topics"
    expect saved_text() == before

    second = launch("in.txt work")
    press(second, "uu", "Undid fees: late fee")
    quit(second)
    quit(launch("in.txt work --topics shipping,billing", "Question 3"))
  })
}

test "whatever fails as a run starts with new topics, the labels are kept" with scenarios {
  with_csv(() => {
    first = launch(first_csv_run)
    press(first, "21", "Question 3")
    quit(first)
    simulate(() => {
      second = start_command("in.csv work --topics app,billing,shipping", has_terminal: true)
      second.type_text("q")
      _ = second.wait_for_exit(1m)
    })

    expect saved_topics() == ["billing", "shipping"]
    quit(launch("in.csv work", "Question 3"))
  })
}

test "a damaged labels file is left alone" with scenarios {
  with_csv(() => {
    quit(launch(first_csv_run))
    write_file("work/labels.json", "shopping list")
    expect refusal(first_csv_run).starts_with("doubtful: labels.json is damaged")
    expect saved_text() == "shopping list"

    hello = SavedAnswer { comment: "hello", topic: none }
    twice = json.encode(Saved { topics: ["a", "b"], answers: [hello, hello] })
    write_file("work/labels.json", twice)
    expect refusal("in.csv work") == "doubtful: labels.json has two answers for hello"
    expect saved_text() == twice
  })
}

test "a labels file that can't be read isn't taken for a new start" with scenarios {
  with_csv(() => {
    process = launch(first_csv_run)
    press(process, "1", "Question 2")
    quit(process)

    main_host().edit_disk(disk => disk.denied = ["work/labels.json"])
    expect refusal(first_csv_run).starts_with(`doubtful: can't read "work/labels.json"`)
    main_host().edit_disk(disk => disk.denied = [])
    expect saved_topics() == ["shipping"]
  })
}
