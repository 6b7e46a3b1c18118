// Making and locking the folder. exporting.tests has the files that mustn't be the same.
import server/scenarios { becomes_true, read_file, start_command, write_file }
import ./runs { first_csv_run, launch, press, refusal, saved_topics, screen, with_csv }

test "a first run that's refused for its file makes no folder" with scenarios {
  with_csv(() => {
    _ = refusal("{first_csv_run} --column body")
    write_file("in.csv", "id,comment\n1,\n")
    expect refusal(first_csv_run) == "doubtful: in.csv has no comments"

    // A folder would be in the way of this file.
    write_file("work", "free")
    expect read_file("work") == "free"
  })
}

test "of two runs that start together, one gets the folder and the other is refused"
    with scenarios {
  with_csv(() => {
    runs = List.filled_by(2, _ => start_command(first_csv_run, has_terminal: true))
    expect becomes_true(5s, () => runs.any(each => each.exit_code() == 1))
    (loser, winner) = if runs[0].exit_code() == 1 { (runs[0], runs[1]) } else { (runs[1], runs[0]) }
    expect screen(loser).contains("another run is using that folder")
    press(winner, "", "Question 1")
    press(winner, "1", "Question 2")
    expect saved_topics() == ["shipping"]
  })
}

test "the folder stays locked for as long as a run is on the screen" with scenarios {
  with_csv(() => {
    first = launch(first_csv_run)
    press(first, "1", "Question 2")
    expect refusal(first_csv_run) == "doubtful: another run is using that folder"
    press(first, "2", "Question 3")
    expect saved_topics() == ["shipping", "billing"]
  })
}
