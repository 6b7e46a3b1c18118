// What `e` writes, and what it never replaces. export.tests has the rows and their marks.
import file_details
import io
import json
import server/scenarios { main_host, read_file, start_command, write_file }
import ./main { with_files }
import ./project { Saved, SavedAnswer }
import ./runs {
  comments_csv, expect_shown, exported_lines, first_csv_run, first_list_run, launch, press, quit,
  refusal, saved_answers, screen, three_lines, type_and_pause, with_csv, with_list,
}

test "e exports every row, with the guesses that reach the chosen confidence" with scenarios {
  with_csv("{comments_csv}\n7,Parcel is late\n8,Charged", () => {
    late = SavedAnswer { comment: "My parcel is late", topic: "shipping" }
    charged = SavedAnswer { comment: "I was charged twice", topic: "billing" }
    saved = Saved { topics: ["shipping", "billing"], min_confidence: 80, answers: [late, charged] }
    write_file("work/labels.json", json.encode(saved))

    process = launch("in.csv work")
    expect exported_lines(process) == [
      "id,comment,topic,source,confidence",
      "1,My parcel is late,shipping,human,",
      "2,I was charged twice,billing,human,",
      "3,The box arrived crushed,,,",
      "4,Please refund the fee,,,",
      "5,My parcel is late,shipping,human,",
      "6,,,,",
      "7,Parcel is late,shipping,guess,88%",
      "8,Charged,,,",
    ]
    expect_shown(process, ["Exported to work/export.csv"])
  })
}

test "a blank line is exported as a row only if the CSV has one column" with scenarios {
  with_files([], () => {
    lone = "comment\nparcel late\n\ncharged twice\n"
    rows: List<Text> = ["parcel late,,,", ",,,", "charged twice,,,"]
    cases: List<(Text, List<Text>)> = [
      (lone, rows),
      ("{lone}\n", rows + [",,,"]),
      (
        "id,comment\n1,parcel late\n\n2,charged twice\n",
        ["1,parcel late,,,", "2,charged twice,,,"],
      ),
    ]
    for (text, expected) in cases {
      write_file("in.csv", text)
      process = launch(first_csv_run)
      expect exported_lines(process)[1..] == expected
      quit(process)
    }
  })
}

test "an export that fails says so" with scenarios {
  with_csv(() => {
    process = launch(first_csv_run)
    main_host().edit_disk(disk => disk.free_bytes = 0)
    press(process, "e", "Couldn't export")
  })
}

test "the export can't replace the comments" with scenarios {
  with_csv(() => {
    quit(launch(first_csv_run))
    write_file("work/export.csv", comments_csv)
    expect refusal("work/export.csv work") == "doubtful: the export would replace work/export.csv"
  })
}

test "the export can't replace the labels, whichever is a link to the other" with scenarios {
  is_export_the_link = each(true, false)
  with_list(() => {
    io.make_folders("work")
    if is_export_the_link {
      file_details.make_symlink("labels.json", "work/export.csv")
    } else {
      file_details.make_symlink("export.csv", "work/labels.json")
    }

    process = launch(first_list_run)
    press(process, "1e", "Couldn't export: export.csv and labels.json are the same file")
    expect saved_answers() == [("late fee", "shipping")]
  })
}

test "e refuses a link to the comments that's made during the run, and works once it's gone"
    with scenarios {
  comments = three_lines.join("\n")
  with_files([("work/in.txt", comments)], () => {
    process = launch("work/in.txt work --topics shipping,billing,account")
    press(process, "1", "Question 2")
    file_details.make_symlink("in.txt", "work/export.csv")
    type_and_pause(process, "e")
    expect read_file("work/in.txt") == comments
    expect screen(process).contains("Couldn't export")

    io.remove("work/export.csv")
    expect exported_lines(process)[1..]
      == ["parcel is late,,,", "card charged twice,,,", "late fee,shipping,human,"]
  })
}

type Alias = link | chain | hard_link | moved | moved_with_link | link_to_moved | link_to_resaved

// Makes the folder's file of this name lead to the comments in work/in.txt, and returns a path that
// they're at.
fn make_alias(alias: Alias, name: Str) -> Text {
  file: Path = "work/{name}"
  io.remove(file)
  match alias {
    :link => file_details.make_symlink("in.txt", file)
    :chain => {
      file_details.make_symlink("in.txt", "work/other")
      file_details.make_symlink("other", file)
    }
    :hard_link => file_details.make_hard_link("work/in.txt", file)
    :moved | :moved_with_link => {
      io.rename("work/in.txt", file)
      target: Path = if name == "export.csv" { "export.csv" } else { "labels.json" }
      if alias is :moved_with_link { file_details.make_symlink(target, "work/in.txt") }

      return "work/{name}"
    }
    :link_to_moved => {
      io.rename("work/in.txt", "work/other")
      file_details.make_symlink("other", file)
      return "work/other"
    }
    :link_to_resaved => {
      io.save("work/in.txt", io.read("work/in.txt"))
      file_details.make_symlink("in.txt", file)
    }
  }

  "work/in.txt"
}

test "no key changes the comments, however and whenever one of the folder's files leads to them"
    with scenarios {
  alias = each(Alias.all)
  name = each("export.csv", "labels.json")
  is_during_run = each(true, false)

  // The second could pass for saved work.
  comments = each(three_lines.join("\n"), `{"topics":["a","b"],"min_confidence":90,"answers":[]}`)
  with_files([("work/in.txt", comments)], () => {
    var path = if is_during_run { "work/in.txt" } else { make_alias(alias, name) }
    process = start_command("{path} work --topics a,b", has_terminal: true)
    if is_during_run {
      press(process, "e", "Exported")
      path = make_alias(alias, name)
    }

    process.type_text("e1e+ueq")
    expect process.wait_for_exit(5s) == if is_during_run { 0 } else { 1 }
    expect read_file(path) == comments
  })
}
