// The keys and the lines that every screen has.
import ./desk { Desk, Keys, screen_of }
import ./fixtures { after_examples, app_with, five_lines, orders, reserved, trainable, two_labeled }
import ./project { Saved }

test "a topic's key labels the comment on the screen, and brings the next" {
  var desk = Desk(orders(20))
  asked = desk.app.question else panic("there are comments")
  expect desk.screen_after("").contains("order {asked} ")

  screen = desk.screen_after("2")
  expect desk.app.project.labeling.replies[asked] == :topic(1)
  expect screen.contains("Question 2: doubtful") and screen.contains("2 billing  (1)")
  expect screen.contains("Saved billing: order {asked}")
}

test "a key that no topic has does nothing, and nor does a paste" {
  var desk = Desk(orders(20))
  desk.press("30a\r\x1b[200~1212\x1b[201~")
  expect desk.app.project.labeling.answers.is_empty()
}

test "u brings back each comment in turn, with the counts that it was asked with" {
  var desk = Desk(orders(20))
  desk.press("12")
  before = copy desk.app
  expect desk.screen_after("1 21uuuu").contains("Undid shipping: ")
  expect desk.app.project.labeling == before.project.labeling
    and desk.app.question == before.question
  expect desk.screen_after("uuuu").contains("Question 1:")
}

test "the last answer ends the questions, and can be undone" {
  expect screen_of(orders(2), "1 1").contains("Every comment has been labeled or skipped.")
  expect screen_of(orders(2), "1 1u").contains("Undid skip: ")
}

test "+ and - choose the confidence, and leave the question where it is" {
  var desk = Desk(two_labeled(after_examples(trainable("late late late")), 88))
  expect desk.screen_after("+").contains("No guess reaches 90%")
  expect desk.screen_after("-").contains("Guess: shipping (88%)")
    and desk.app.project.min_confidence == 85
  expect desk.screen_after("+".repeat(20)).contains("Test at 100%")
  expect desk.screen_after("-".repeat(20)).contains("Test at 0%")
}

test "the screen says what the export would hold" {
  var desk = Desk(two_labeled(after_examples(trainable("late late late")), 85))
  expect desk.screen_after("").contains("Rows to export: 2 human, 1 guessed, 0 blank")
  expect desk.screen_after("+").contains("Rows to export: 2 human, 0 guessed, 1 blank")
  expect desk.screen_after("2").contains("Rows to export: 3 human, 0 guessed, 0 blank")
}

test "the table hides the comment, so it takes no answers" {
  expect screen_of(orders(9), "t1 2t").contains("Question 1:")
}

test "any keys work on a screen of any size" (columns: u8, rows: u8, choices: List<u8>) {
  var desk = Desk(orders(6), (Int(columns), Int(rows)))
  desk.press("")
  for choice in choices.first_items(20) {
    events = desk.session.active_events()
    desk.session.send_event(events[choice % events.size])
    desk.press("")
    expect (desk.app.question is none) == (desk.app.project.labeling.answers.size == 6)
  }
}

// What a person can see of the work, apart from which comment is being asked about.
fn results(app: App) -> Text { "{score_line(app)} {coverage_line(app)} {app.to_csv()}" }

// The proofs say that the counts come back. This checks that the classifier goes by nothing else,
// such as the order in which it met the words.
test "after any keys, an undo or a restart gives the same score and export" (keys: Keys) {
  vocabulary = ["late", "parcel", "refund", "fee", "login"]
  lines = List.filled_by(25, at => "{vocabulary[at % 5]} {vocabulary[at / 5]} {at % 7}")
  var desk = Desk(app_with(lines, Saved { topics: ["a", "b", "c"], min_confidence: 50 }))
  for key in keys {
    before = results(desk.app)
    match key {
      :first | :second | :third | :skip => {
        desk.press("{key.typed}u")
        expect results(desk.app) == before
        desk.press(key.typed)
      }
      :undo | :stricter | :looser => desk.press(key.typed)
      :restart => {
        desk = Desk(app_with(lines, desk.app.project.to_saved()))
        expect results(desk.app) == before
      }
    }
  }
}

test "a skipped comment is exported blank, until the skip is undone" {
  var desk = Desk(two_labeled(five_lines, 90))
  expect desk.screen_after("{"-".repeat(6)} ")
    .contains("Rows to export: 2 human, 1 guessed, 2 blank")
  expect desk.app.to_csv().lines()[3..5]
    == ["late fee,shipping,guess,66%", "parcel was charged twice,,,"]

  desk.press("u")
  expect desk.app.to_csv().lines()[4] == "parcel was charged twice,billing,guess,66%"
}

test "the score's line ends with how many test comments were skipped, whatever else it says" {
  lines = five_lines[..2] + List.filled_by(3, at => reserved("late {at}").text)
  var desk = Desk(two_labeled(lines, 90))
  expect desk.screen_after(" ").contains("confidence: no test comment has a label yet, 1 skipped")
  expect desk.screen_after(" 1").contains("confidence: no guesses, 1 withheld, 2 skipped")
  expect desk.screen_after("-".repeat(6)).contains("1 of 1 right (100%), 0 withheld, 2 skipped")
  expect not desk.screen_after("uuu1").contains("skipped")
}

test "Tab switches the table's pages, and the key help names it there in 80 columns" {
  var desk = Desk(orders(9))
  question = desk.screen_after("")
  expect desk.screen_after("\t") == question and not question.contains("tab ")

  rest = "/ search  + stricter  - looser  e export  q quit"
  confusions = desk.screen_after("t")
  expect confusions.contains("u undo  t back  tab totals  {rest}")
  expect desk.screen_after("\t").contains("u undo  t back  tab confusions  {rest}")
  expect desk.screen_after("\t") == confusions
  expect desk.screen_after("\t{each("t", "\x1b")}") == question
    and desk.screen_after("t") == confusions
}
