// Saving: what's kept after a kill or a failing disk, and what's never saved over.
import server/scenarios { HostProcess, becomes_true, main_host, read_file, write_file }
import ./fixtures { eight_lines, two_answers }
import ./runs {
  expect_shown, exported_lines, first_csv_run, first_list_run, launch, press, quit, saved_answers,
  saved_text, saved_topics, screen, type_and_pause, with_csv, with_list,
}

test "a killed run has lost nothing, and the next can undo its labels" with scenarios {
  with_csv(() => {
    first = launch(first_csv_run)
    press(first, "2+ 1", "Question 4")
    first.signal(:kill)
    _ = first.wait_for_exit(5s)
    expect saved_topics() == ["billing", none, "shipping"]

    second = launch("in.csv work", "Question 4")
    press(second, "uu", "Undid skip")
    expect screen(second).contains("at 95% confidence")
    quit(second)
    expect saved_topics() == ["billing"]
  })
}

// Types a key, gives the screen time to answer it, and then quits. The program may die at any
// point.
fn try_key_and_quit(process: HostProcess, key: Str) {
  before = screen(process)
  process.type_text(key)
  _ = becomes_true(1m, () => screen(process) != before or process.exit_code() is not none)
  process.type_text("q")
  _ = process.wait_for_exit(1m)
}

test "whatever fails, a label that the screen has accepted is kept" with scenarios {
  with_csv(() => {
    process = launch(first_csv_run)
    press(process, "1", "Question 2")
    simulate(() => try_key_and_quit(process, "2"))

    kept = saved_topics()
    expect kept == ["shipping"] or kept == ["shipping", "billing"]
    if screen(process).contains("Saved billing") { expect kept.size == 2 }
    if screen(process).contains("was ignored") { expect kept.size == 1 }
    quit(launch("in.csv work", "Question {kept.size + 1}"))
  })
}

test "whatever fails, an undo takes back the latest label or nothing" with scenarios {
  with_csv(() => {
    process = launch(first_csv_run)
    press(process, "12", "Question 3")
    simulate(() => try_key_and_quit(process, "u"))

    kept = saved_topics()
    expect kept == ["shipping"] or kept == ["shipping", "billing"]
    if screen(process).contains("Undid") { expect kept.size == 1 }
    if screen(process).contains("was ignored") { expect kept.size == 2 }
    quit(launch("in.csv work", "Question {kept.size + 1}"))
  })
}

test "a label that can't be saved is refused, and can be given again" with scenarios {
  with_csv(() => {
    process = launch(first_csv_run)
    main_host().edit_disk(disk => disk.free_bytes = 0)
    press(process, "1", "That key was ignored, since it couldn't be saved")
    expect screen(process).contains("Question 1")

    main_host().edit_disk(disk => disk.free_bytes = 1 << 20)
    press(process, "2", "Question 2")
    expect saved_topics() == ["billing"]
  })
}

test "a change that can't be saved leaves its comment picked, with the answer that it had"
    with scenarios {
  with_list(eight_lines, () => {
    write_file("work/labels.json", json.encode(two_answers()))
    process = launch("in.txt work --topics shipping,billing", "Question 3")
    main_host().edit_disk(disk => disk.free_bytes = 0)
    press(process, "/\r\r2", "That key was ignored")
    expect screen(process).contains("Your answer: shipping")

    main_host().edit_disk(disk => disk.free_bytes = 1 << 20)
    press(process, "2", "List: 8 comments")
    process.signal(:kill)
    _ = process.wait_for_exit(5s)
    expect saved_topics() == ["shipping", "billing", "billing"]
  })
}

test "a key that's said to be ignored changes nothing, whichever step of its save fails"
    with scenarios {
  (key, changed) = each(("u", List<Text?>()), ("2", ["shipping", "billing"]))
  step = each(0..8)
  with_csv(() => {
    process = launch(first_csv_run)
    press(process, "1", "Question 2")
    main_host().edit_disk(disk => disk.failing_changes = [step])
    process.type_text(key)
    expect becomes_true(5s, () => not screen(process).contains("Saved shipping"))
    is_ignored = screen(process).contains("That key was ignored")
    if step == 0 { expect is_ignored }
    if step == 7 { expect not is_ignored }  // So every step has been tried.
    quit(process)
    expect saved_topics() == if is_ignored { ["shipping"] } else { changed }
  })
}

test "if the disk breaks once the file is replaced, the key isn't said to be ignored"
    with scenarios {
  with_csv(() => {
    process = launch(first_csv_run)
    press(process, "1", "Question 2")
    main_host().edit_disk(disk => disk.syncs_before_failure = 1)
    press(process, "u", "may count in the next run")
    expect screen(process).contains("Question 2") and saved_topics().is_empty()

    main_host().edit_disk(disk => disk.syncs_before_failure = none)
    press(process, "2", "Question 3")
    expect saved_topics() == ["shipping", "billing"]
  })
}

test "a later key isn't said to be ignored while the file hasn't been put back" with scenarios {
  with_csv(() => {
    process = launch(first_csv_run)
    press(process, "1", "Question 2")
    main_host().edit_disk(disk => disk.syncs_before_failure = 1)
    press(process, "u", "may count in the next run")

    before = screen(process)
    main_host().edit_disk(disk => disk.free_bytes = 0)
    type_and_pause(process, "2")
    expect screen(process) != before and screen(process).contains("may count in the next run")
    expect saved_topics().is_empty()
  })
}

// A save has six steps, so failing step 6 of the second lets it put the file back.
test "whichever steps of a save and of putting it back fail, a power cut bears out the warning"
    with scenarios {
  (key, changed) = each(("u", List<Text?>()), ("2", ["shipping", "billing"]))
  steps: List<Int> = [each(0..6), each(0..=6)]
  seed = each(0..4)
  with_csv(() => {
    process = launch(first_csv_run)
    press(process, "1", "Question 2")
    main_host().edit_disk(disk => disk.failing_changes = steps)
    process.type_text(key)
    expect becomes_true(5s, () => not screen(process).contains("Saved shipping"))
    quit(process)
    main_host().edit_disk(disk => disk.restart(seed))

    kept = saved_topics()
    if screen(process).contains("was ignored") {
      expect kept == ["shipping"]
    } else if screen(process).contains("may count") {
      expect steps[1] < 6 and (kept == ["shipping"] or kept == changed)
    } else {
      expect kept == changed
    }
  })
}

const restart_warning = "so restart"

test "a run doesn't save over a backup that's put back, even the one that it started from"
    with scenarios {
  with_list(() => {
    first = launch(first_list_run, "late fee")
    press(first, "12", "Question 3")
    quit(first)
    backup = saved_text()

    second = launch("in.txt work")
    press(second, "u", "Question 2")
    write_file("work/labels.json", backup)
    press(second, "3", restart_warning)
    quit(second)
    quit(launch("in.txt work", "Question 3"))
    expect saved_topics() == ["shipping", "billing"]
  })
}

test "while the saved work is missing, a label is ignored but e works" with scenarios {
  with_list(() => {
    process = launch(first_list_run, "late fee")
    press(process, "1", "Question 2")
    backup = saved_text()
    io.remove("work/labels.json")
    press(process, "2", restart_warning)
    expect exported_lines(process)[1..]
      == ["parcel is late,,,", "card charged twice,,,", "late fee,shipping,human,"]
    expect read_file("work/labels.json") is none

    write_file("work/labels.json", backup)
    press(process, "2", "Saved billing: parcel is late")
    expect saved_answers() == [("late fee", "shipping"), ("parcel is late", "billing")]
  })
}

test "saved work that can't be read is left alone, and the key isn't said to count" with scenarios {
  with_csv(() => {
    process = launch(first_csv_run)
    press(process, "1", "Question 2")
    main_host().edit_disk(disk => disk.denied = ["work/labels.json"])
    press(process, "2", restart_warning)
    main_host().edit_disk(disk => disk.denied = [])
    expect saved_topics() == ["shipping"]
    press(process, "2", "Question 3")
  })
}

// Moves the folder away and puts a copy in its place, which no run has locked.
fn replace_folder(moved_to: Str) {
  text = saved_text()
  io.rename("work", "./{moved_to}")
  write_file("work/labels.json", text)
}

test "a run whose folder was replaced doesn't save over another run's answers" with scenarios {
  key = each("3", "u", "+")
  with_list(eight_lines.filter(line => line != "7000002"), () => {
    first = launch(first_list_run)
    press(first, "1", "Question 2")
    replace_folder("old")

    second = launch("in.txt work")
    press(second, "2222", "Question 6")
    quit(second)
    theirs = saved_text()

    press(first, key, restart_warning)
    type_and_pause(first, "3u+")
    expect_shown(first, [
      "That key was ignored",
      restart_warning,
      "Question 2",
      "at 90% confidence",
    ])

    quit(first)
    expect saved_text() == theirs
    quit(launch("in.txt work", "Question 6"))
    expect saved_topics() == ["shipping", "billing", "billing", "billing", "billing"]
  })
}

// Starts a run beside any others, on a copy of their folder.
fn launch_on_a_copy(moved_to: Str) -> HostProcess {
  replace_folder(moved_to)
  launch("in.txt work", "Rows to export")
}

test "of two runs that answer together on a copied folder, one is saved and the other refused"
    with scenarios {
  second_key = each("1", "2")
  with_list(() => {
    runs = [launch(first_list_run, "late fee"), launch_on_a_copy("old")]
    simulate(only: [], () => {
      runs[0].type_text("1")
      runs[1].type_text(second_key)
      expect becomes_true(1m, () => runs.all(run => {
        screen(run).contains("Saved") or screen(run).contains(restart_warning)
      }))
    })

    expect runs.count(run => screen(run).contains("Saved")) == 1
    is_second = screen(runs[1]).contains("Saved billing")
    expect saved_topics() == [if is_second { "billing" } else { "shipping" }]
  })
}

table Action    | key: Str {
  label         | "1"
  other_label   | "2"
  undo          | "u"
  stricter      | "+"
  switch_runs   | ""
  back_up       | ""
  restore       | ""
  damage        | ""
  remove        | ""
  fill_the_disk | ""
}

type Actions = List<Action> where it.size <= 10

test "whatever happens to the saved work, a key saves just if it's as that run left it" (
  actions: Actions,
) with scenarios {
  with_list(List.filled_by(20, number => "order {number}"), () => {
    first = launch("in.txt work --topics shipping,billing")
    press(first, "1".repeat(10), "Question 11")
    runs = [first, launch_on_a_copy("old")]

    var backup = saved_text(), current = 0, is_full = false
    var left: List<Text?> = [backup, backup]
    for action in actions {
      match action {
        :switch_runs => current = 1 - current
        :back_up => backup = read_file("work/labels.json") else backup
        :restore => write_file("work/labels.json", backup)
        :damage => write_file("work/labels.json", "shopping list")
        :remove => io.remove("work/labels.json")
        :fill_the_disk => is_full = not is_full
        :label | :other_label | :undo | :stricter => {
          if action is :stricter and screen(runs[current]).contains("at 100%") { continue }
          before = read_file("work/labels.json")
          if is_full { main_host().edit_disk(disk => disk.free_bytes = 0) }
          type_and_pause(runs[current], action.key)
          main_host().edit_disk(disk => disk.free_bytes = 1 << 20)

          (shown, after) = (screen(runs[current]), read_file("work/labels.json"))
          is_replaced = before != left[current]
          expect (after == before) == (is_replaced or is_full)
          expect shown.contains("That key was ignored") == (is_replaced or is_full)
          expect shown.contains(restart_warning) == is_replaced
          if not is_replaced { left[current] = after }
        }
      }
    }
  })
}
