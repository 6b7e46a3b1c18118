// Which files are read as a CSV, and by which column.
import server/scenarios { write_file }
import ./main { with_files }
import ./runs {
  expect_shown, exported_lines, first_csv_run, launch, press, quit, refusal, saved_text, screen,
  with_csv,
}

test "a name that ends in .csv, in any case, is a CSV, and a .tsv is a plain list" with scenarios {
  text = "Topic;comment\nold;late fee\n"
  with_files([("IN.CSV", text), ("in.tsv", text)], () => {
    as_csv = launch("IN.CSV work --topics shipping,billing,account")
    press(as_csv, "2", "Finished")
    expect exported_lines(as_csv)
      == ["Topic;comment;topic_2;source_2;confidence_2", "old;late fee;billing;human;"]

    as_list = launch("in.tsv other --topics shipping,billing,account")
    press(as_list, "/", "List: 2 comments")
    expect_shown(as_list, ["Topic;comment", "old;late fee"])
  })
}

const notes_and_bodies = "1,agent note one,parcel late\n2,agent note two,charged twice\n"

test "a later run uses the column that was given, until another is" with scenarios {
  with_csv("id,comment,body\n{notes_and_bodies}", () => {
    first = launch("{first_csv_run} --column body")
    other = if screen(first).contains("parcel late") { "charged twice" } else { "parcel late" }
    press(first, "1", "Question 2")
    quit(first)

    second = launch("in.csv work", "Question 2")
    expect screen(second).contains(other)
    expect exported_lines(second).count(line => line.ends_with(",shipping,human,")) == 1
    quit(second)

    write_file("in.csv", "id,comment,text\n{notes_and_bodies}")
    before = saved_text()
    expect refusal("in.csv work")
      == `doubtful: in.csv: no column is called body. Give --column one of "id, comment, text"`
    expect saved_text() == before

    for arguments in ["in.csv work --column text", "in.csv work"] {
      process = launch(arguments, "Rows to export: 1 human")
      expect screen(process).contains(other)
      quit(process)
    }
  })
}

// Each cell says which column it's in. The files differ in their separators too.
table Layout | name: Str     | columns: [Str]              | separator: Str {
  wide       | "wide.csv"    | ["comment", "body", "text"] | ","
  renamed    | "renamed.csv" | ["text", "comment"]         | ";"
  lone       | "lone.csv"    | ["body"]                    | ","
  list       | "list.txt"    | []                          | ""
}

type Column = comment | body | text

test "over any runs, a CSV is read by the last column that was given, or refused with no change"
    with scenarios {
  choices: List<Column?> = [none, :comment, :body, :text]
  launches: List<(Layout, Column?)> = [
    (each(Layout.all), each(choices)),
    (each(Layout.all), each(choices)),
    (:wide, none),
  ]
  with_files([], () => {
    for input in Layout.all {
      cells = input.columns.map(title => "from {title}").join(input.separator)
      csv_text = "{input.columns.join(input.separator)}\n{cells}\n"
      write_file(input.name, if input is :list { "from list" } else { csv_text })
    }

    // This is how the program saved its work before it kept a column.
    write_file("work/labels.json", `{"topics":["a","b"],"min_confidence":90,"answers":[]}`)

    var remembered: Column? = none
    for turn, (input, column) in launches {
      var arguments = "{input.name} work"
      if column is some(given) { arguments += " --column {given.name}" }
      if turn == 1 { arguments += " --topics a,b,c" }

      usual = if input is :lone { "body" } else { "comment" }
      wanted = if input is :list { "list" } else { (column else remembered)?.name else usual }
      if input.columns.has(wanted) or (input is :list and column is none) {
        quit(launch(arguments, "from {wanted}"))
        remembered = column else remembered
      } else {
        before = saved_text()
        expect refusal(arguments)
          .contains(if input is :list { "--column" } else { "called {wanted}" })
        expect saved_text() == before
      }
    }
  })
}

const notes_and_comments = "see notes,1,parcel is late\nsee notes,2,card charged twice\n"

test "the title that's exactly the one wanted wins, whether it's given, remembered or the usual"
    with scenarios {
  (header, option, is_third) = each(
    ("Comment,id,comment", "--column comment", true),
    ("Comment,id,comment", "", true),
    ("Comment,id,comment", "--column Comment", false),
    ("comment,id,Comment", "--column Comment", true),
    ("id,id,Comment", "", true),
  )
  with_csv("{header}\n{notes_and_comments}", () => {
    for arguments in ["{first_csv_run} {option}", "in.csv work"] {
      process = launch(arguments)
      press(process, "/\r", if is_third { "List: 2 comments" } else { "List: 1 comment " })
      for text in ["parcel is late", "card charged twice"] {
        expect screen(process).contains(text) == is_third
      }

      expect screen(process).contains("see notes") != is_third
      quit(process)
    }
  })
}

test "a file with two equally good columns is refused, and nothing changes" with scenarios {
  (header, option, title) = each(
    ("Comment,id,comment", "--column COMMENT", "COMMENT"),
    ("comment,id,comment", "", "comment"),
  )
  with_csv(() => {
    write_file("two.csv", "{header}\n{notes_and_comments}")
    arguments = "two.csv work --topics a,b,c {option}"
    message = "doubtful: two.csv: more than one column is called {title}"
    expect refusal(arguments) == message
    expect not io.exists("work")

    quit(launch(first_csv_run))
    before = saved_text()
    expect refusal(arguments) == message
    expect saved_text() == before
  })
}
