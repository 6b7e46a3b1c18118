import server/scenarios { HostProcess }
import ./runs {
  expect_shown, first_list_run, launch, press, saved_answers, screen, type_and_pause, with_list,
}

// Labels `late fee`, and picks it from a list of the labeled comments about shipping.
fn pick_late_fee() -> HostProcess {
  process = launch(first_list_run, "late fee")
  press(process, "1/late\r\t\x1b[C\r", "Picked")
  process
}

test "Escape closes the table, a picked comment and the list in turn" with scenarios {
  with_list(() => {
    process = pick_late_fee()
    press(process, "t\t+", "at 95%")
    expect_shown(process, ["Rows by topic"])
    press(process, "\x1b", "Picked")
    expect_shown(process, ["late fee", "Your answer: shipping"])
    press(process, "\x1b", "List: 1 comment ")
    expect_shown(process, ["Search: late", "View: labeled   Topic: shipping"])
    press(process, "\x1b", "Question 2")

    before = screen(process)
    type_and_pause(process, "\x1b")
    expect screen(process) == before
  })
}

test "a search from a picked comment keeps the view and the topic, unless the table is open"
    with scenarios {
  (keys, title, filter) = each(
    ("/", "List: 1 comment ", "View: labeled   Topic: shipping"),
    ("t/", "List: 3 comments", "View: all   Topic: any topic"),
  )
  with_list(() => {
    process = pick_late_fee()
    press(process, keys, title)
    expect_shown(process, ["Search:     ", filter, "enter done"])
  })
}

test "an undo closes the table, and keeps the list only behind a pick" with scenarios {
  with_list(() => {
    process = launch(first_list_run, "late fee")
    press(process, "1/\r\x1b[B\r2", "Saved billing: card charged twice")
    press(process, "\rtu", "Undid billing: card charged twice")
    expect_shown(process, ["Picked", "│ card charged twice"])
    press(process, "\x1b", "List: 3 comments")
    expect screen(process).lines().any(row => row.contains(">") and row.contains("card charged"))

    press(process, "\rtu", "Undid shipping: late fee")
    expect_shown(process, ["Question 1"])
    before = screen(process)
    type_and_pause(process, "\x1b")
    expect screen(process) == before and saved_answers().is_empty()
  })
}
