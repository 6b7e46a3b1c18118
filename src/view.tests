import csv
import ./comment { Comment }
import ./desk { Desk, down, left, page_down, page_up, right, screen_of, up }
import ./fixtures { after_examples, app_with, reserved, trainable, two_labeled }
import ./project { Saved, SavedAnswer }
import ./screens { total_lines, total_rows, unwrapped }
import ./sheet

fn orders(count: Size) -> App { app_with(List.filled_by(count, number => "order {number}")) }

test "a topic's key labels the comment on the screen, and brings the next" {
  var desk = Desk(orders(20))
  asked = desk.app.question else panic("there are comments")
  expect desk.screen_after("").contains("order {asked} ")

  screen = desk.screen_after("2")
  expect desk.app.project.labeling.replies[asked] == :topic(1)
  expect screen.contains("Question 2: doubtful") and screen.contains("2 billing  (1)")
  expect screen.contains("Saved billing: order {asked}")
}

test "a key that no topic has does nothing, and nor does a paste" {
  var desk = Desk(orders(20))
  desk.press("30a\r\x1b[200~1212\x1b[201~")
  expect desk.app.project.labeling.answers.is_empty()
}

test "u brings back each comment in turn, with the counts that it was asked with" {
  var desk = Desk(orders(20))
  desk.press("12")
  before = copy desk.app
  expect desk.screen_after("1 21uuuu").contains("Undid shipping: ")
  expect desk.app.project.labeling == before.project.labeling
    and desk.app.question == before.question
  expect desk.screen_after("uuuu").contains("Question 1:")
}

test "a guess is called a guess, and is withheld below the chosen confidence" {
  lines = after_examples(trainable("late late late"))
  expect screen_of(two_labeled(lines, 88)).contains("Guess: shipping (88%)")

  screen = screen_of(two_labeled(lines, 89))
  expect screen.contains("No guess reaches 89%") and not screen.contains("Guess:")
}

test "a test comment says so, and shows no guess" {
  screen = screen_of(two_labeled(after_examples(reserved("late late late")), 0))
  expect screen.contains("reserved for testing") and not screen.contains("Guess:")
}

test "the last answer ends the questions, and can be undone" {
  expect screen_of(orders(2), "1 1").contains("Every comment has been labeled or skipped.")
  expect screen_of(orders(2), "1 1u").contains("Undid skip: ")
}

test "+ and - choose the confidence, and leave the question where it is" {
  var desk = Desk(two_labeled(after_examples(trainable("late late late")), 88))
  expect desk.screen_after("+").contains("No guess reaches 90%")
  expect desk.screen_after("-").contains("Guess: shipping (88%)")
    and desk.app.project.min_confidence == 85
  expect desk.screen_after("+".repeat(20)).contains("Test at 100%")
  expect desk.screen_after("-".repeat(20)).contains("Test at 0%")
}

test "the table shows which topic was taken for which" {
  // The person says billing, where the classifier would say shipping.
  var desk = Desk(two_labeled(after_examples(reserved("late late late")), 85))
  screen = desk.screen_after("2t")
  expect screen.contains("    guess:  1  2  withheld")
  expect screen.contains("1 shipping  .  .         .")
  expect screen.contains("2 billing   1  .         .")
  expect screen.contains("billing was guessed as shipping 1 time")
  expect screen.contains("Test at 85% confidence: 0 of 1 right (0%), 0 withheld")

  stricter = desk.screen_after("+")
  expect stricter.contains("2 billing   .  .         1") and not stricter.contains("was guessed")
  expect stricter.contains("Test at 90% confidence: no guesses, 1 withheld")
}

test "the screen says what the export would hold" {
  var desk = Desk(two_labeled(after_examples(trainable("late late late")), 85))
  expect desk.screen_after("").contains("Rows to export: 2 human, 1 guessed, 0 blank")
  expect desk.screen_after("+").contains("Rows to export: 2 human, 0 guessed, 1 blank")
  expect desk.screen_after("2").contains("Rows to export: 3 human, 0 guessed, 0 blank")
}

test "the table hides the comment, so it takes no answers" {
  expect screen_of(orders(9), "t1 2t").contains("Question 1:")
}

test "a long comment scrolls" {
  long = "{"word ".repeat(400)}finally"
  expect not screen_of(app_with([long])).contains("finally")
  expect screen_of(app_with([long]), "\x1b[6~").contains("finally")
}

test "all 32 topics fit, and each has a key of its own" {
  names = List.filled_by(32, number => "topic {number}")
  var desk = Desk(app_with(List.filled_by(32, number => "order {number}"), Saved { topics: names }))
  expect desk.screen_after("").contains("z topic 31")
  for topic in 0..32 {
    desk.press("{topics.key(topic)}")
    expect desk.app.project.labeling.answers.last()?.reply == :topic(topic)
  }
}

test "many long topics leave room for the comment" {
  names = List.filled_by(32, number => "{number} is a topic with a long name")
  screen = screen_of(app_with(["late parcel"], Saved { topics: names }))
  expect screen.contains("late parcel") and screen.contains("z 31 is a topic…")
}

test "topics that differ only at the end of their names can be told apart" {
  names: List<Text> = ["Shipping problem: late", "Shipping problem: lost"]
  for keys in ["", "t"] {
    screen = screen_of(app_with(["late parcel"], Saved { topics: names }), keys)
    expect screen.contains("1 Shipping problem: late")
      and screen.contains("2 Shipping problem: lost")
  }
}

type TopicCount = Int where 2 <= it <= 32
type NameSize = Int where 5 <= it <= 70
type Columns = Int where 80 <= it <= 200
type Rows = Int where 24 <= it <= 60

// These differ only in their last two characters.
fn similar_names(count: TopicCount, size: NameSize) -> List<Text> {
  List.filled_by(count, topic => topic.zero_pad(2).pad_start(size, 'x'))
}

test "every topic is listed beside the comment, in full if the screen has a row for each" (
  count: TopicCount,
  name_size: NameSize,
  columns: Columns,
  rows: Rows,
) {
  names = similar_names(count, name_size)
  screen = screen_of(app_with(["late parcel"], Saved { topics: names }), "", (columns, rows))
  expect screen.contains("late parcel") and screen.count(" (0)") == count

  has_room = count + 13 <= rows and name_size + 15 <= columns
  for topic, name in names {
    expect screen.contains("{topics.key(topic)} {if has_room { name } else { "xxx" }}")
  }
}

test "a name is cut before a number is, and a guess and a confusion are never cut" (
  count: TopicCount,
  name_size: NameSize,
  columns: Columns,
) {
  names = similar_names(count, name_size)
  asking = two_labeled(after_examples(trainable("late late")), 0, names)
  guess = asking.guess_for(2) else panic("late is a known word")
  expect unwrapped(screen_of(asking, "", (columns, 24)))
    .contains("Guess: {names[0]} ({guess.confidence}%)")

  testing = two_labeled(after_examples(reserved("late late")), 0, names)
  table = unwrapped(screen_of(testing, "2t", (columns, 60)))
  expect table.contains("{names[1]} was guessed as {names[0]} 1 time")

  // A count takes 3 columns, and the border, the key, the last column and a scroll bar take 17.
  room = columns - 3 * count - 17
  if room >= 5 {
    expect table.contains(" 1{" .".repeat(count)} ") and table.contains("withheld 1 x")
  }

  if room >= name_size { expect table.contains("2 {names[1]} 1 .") }
}

test "any keys work on a screen of any size" (columns: u8, rows: u8, choices: List<u8>) {
  var desk = Desk(orders(6), (Int(columns), Int(rows)))
  desk.press("")
  for choice in choices.first_items(20) {
    events = desk.session.active_events()
    desk.session.send_event(events[choice % events.size])
    desk.press("")
    expect (desk.app.question is none) == (desk.app.project.labeling.answers.size == 6)
  }
}

// A test restarts in its own way, so that has no key.
table Key  | typed: Str {
  first    | "1"
  second   | "2"
  third    | "3"
  skip     | " "
  undo     | "u"
  stricter | "+"
  looser   | "-"
  restart  | ""
}

type Keys = List<Key> where it.size <= 24

// What a person can see of the work, apart from which comment is being asked about.
fn results(app: App) -> Text { "{score_line(app)} {coverage_line(app)} {app.to_csv()}" }

// The proofs say that the counts come back. This checks that the classifier goes by nothing else,
// such as the order in which it met the words.
test "after any keys, an undo or a restart gives the same score and export" (keys: Keys) {
  vocabulary = ["late", "parcel", "refund", "fee", "login"]
  lines = List.filled_by(25, at => "{vocabulary[at % 5]} {vocabulary[at / 5]} {at % 7}")
  var desk = Desk(app_with(lines, Saved { topics: ["a", "b", "c"], min_confidence: 50 }))
  for key in keys {
    before = results(desk.app)
    match key {
      :first | :second | :third | :skip => {
        desk.press("{key.typed}u")
        expect results(desk.app) == before
        desk.press(key.typed)
      }
      :undo | :stricter | :looser => desk.press(key.typed)
      :restart => {
        desk = Desk(app_with(lines, desk.app.project.to_saved()))
        expect results(desk.app) == before
      }
    }
  }
}

const five_lines: List<Text> = [
  "parcel is late",
  "card charged twice",
  "late fee",
  "parcel was charged twice",
  "7000002",
]

fn asked_comment(app: App) -> Comment {
  app.project.labeling.comments[app.question else panic("a comment is waiting")]
}

test "a doubtful comment with useful words comes before an order number" {
  var desk = Desk(two_labeled(five_lines, 90))
  expect asked_comment(desk.app).text == "parcel was charged twice"
  expect desk.screen_after("").contains("Question 3: doubtful")
  expect desk.screen_after(" ").contains("Question 4:")
    and asked_comment(desk.app).text == "late fee"
  expect desk.screen_after(" ").contains("Question 5:")
    and asked_comment(desk.app).text == "7000002"
}

test "a word isn't made useful by a test comment that has it" {
  expect Comment.new("see 7000002").is_reserved
  var desk = Desk(two_labeled(five_lines + ["see 7000002"], 90))
  expect asked_comment(desk.app).text == "parcel was charged twice"
  expect desk.screen_after(" ").contains("Question 4:")
    and asked_comment(desk.app).text == "late fee"
}

const sample_csv: Str = embed "../sample/comments.csv"

test "among the sample comments, an order number comes up early only as a test question" {
  // The samples take the four topics in turn.
  samples = sheet.from_csv(sample_csv, none).comments
  lines = samples + List.filled_by(100, number => "Order {7000001 + number}")
  var desk = Desk(app_with(lines, Saved { topics: ["billing", "shipping", "account", "product"] }))
  var skips = 0
  for turn in 1..=30 {
    asked = asked_comment(desk.app)
    key = if samples.find(asked.text) is some(at) { "{at % 4 + 1}" } else { " " }
    desk.press(key)
    if key == " " {
      skips += 1
      expect (turn, asked.is_reserved) == (turn, true)
      expect desk.screen.lines()
        .any(row => row.starts_with("Test at") and row.trim().ends_with(", {skips} skipped"))
    }
  }

  expect skips >= 2
}

// Skips every question that's left, and returns their comments.
fn remaining_questions(take app: App) -> List<Text> {
  var asked = List<Text>()
  while app.question is not none {
    asked.push(asked_comment(app).text)
    app = after_steps(app, [:skip])
  }

  asked
}

test "an undone label leaves no trace in the questions, even if its comment has left the file" {
  gone = SavedAnswer { comment: "parcel was charged twice", topic: "billing" }
  kept = SavedAnswer { comment: "late fee", topic: "billing" }
  lines: List<Text> = ["late fee", "card charged twice", "parcel is late"]
  var desk = Desk(app_with(lines, Saved { topics: ["shipping", "billing"], answers: [kept, gone] }))
  desk.press("uu2")
  expect remaining_questions(desk.app) == ["parcel is late", "card charged twice"]
}

type Step = first | second | skip | undo
type Steps = List<Step> where it.size <= 10

fn after_steps(take app: App, steps: [Step]) -> App {
  for step in steps {
    change: Change = match step {
      :first | :second => :answer(:topic(Int(step)))
      :skip => :answer(:skipped)
      :undo => :undo
    }

    if app.after(change) is some(next) { app = next }
  }

  app
}

// A new run knows nothing of what was undone, so it shows what the standing answers call for.
test "after any undos, the later questions are those of a new run, whatever has left the file" (
  earlier: Steps,
  later: Steps,
) {
  vocabulary = ["late", "parcel", "refund", "fee", "login", "card", "box"]
  texts = List.filled_by(14, at => "{vocabulary[at % 7]} {vocabulary[at / 2]} {at % 6}")
  saved = after_steps(app_with(texts), earlier + [:first, :skip, :second]).project.to_saved()

  // An undo asks about its own comment, so the queue has its say after one more answer.
  app = after_steps(app_with(texts[..7], saved), later + [:first])
  expect remaining_questions(app)
    == remaining_questions(app_with(texts[..7], app.project.to_saved()))
}

test "a skipped comment is exported blank, until the skip is undone" {
  var desk = Desk(two_labeled(five_lines, 90))
  expect desk.screen_after("{"-".repeat(6)} ")
    .contains("Rows to export: 2 human, 1 guessed, 2 blank")
  expect desk.app.to_csv().lines()[3..5]
    == ["late fee,shipping,guess,66%", "parcel was charged twice,,,"]

  desk.press("u")
  expect desk.app.to_csv().lines()[4] == "parcel was charged twice,billing,guess,66%"
}

test "the score's line ends with how many test comments were skipped, whatever else it says" {
  lines = five_lines[..2] + List.filled_by(3, at => reserved("late {at}").text)
  var desk = Desk(two_labeled(lines, 90))
  expect desk.screen_after(" ").contains("confidence: no test comment has a label yet, 1 skipped")
  expect desk.screen_after(" 1").contains("confidence: no guesses, 1 withheld, 2 skipped")
  expect desk.screen_after("-".repeat(6)).contains("1 of 1 right (100%), 0 withheld, 2 skipped")
  expect not desk.screen_after("uuu1").contains("skipped")
}

// An app with this many test comments, which have been given the topics in turn.
fn tested_app(names: List<Text>, labels: Size) -> App {
  lines = List.filled_by(labels, at => reserved("test {at}").text)
  answers =
    List.filled_by(labels, at => SavedAnswer { comment: lines[at], topic: names[at % names.size] })
  app_with(lines, Saved { topics: names, answers })
}

fn headings(screen: Str) -> List<Text> {
  line = screen.lines().first_where(each => each.contains("guess:")) else panic("the table is open")
  unwrapped(line).split(' ').map(word => copy word)[1..]
}

test "Left and Right move a table of 32 topics, and its keys and names stay put" {
  var desk = Desk(tested_app(List.filled_by(32, number => "topic {number}"), 12))
  first = desk.screen_after("t")
  expect first.contains("Left and Right move") and not headings(first).has("withheld")

  var seen = headings(first)
  for _ in 0..40 {
    screen = desk.screen_after(right)
    expect screen.contains("│ 1 topic 0 ") and screen.contains("│ b topic 11 ")
    for heading in headings(screen) { seen.push_unique(heading) }
  }

  expect seen == List.filled_by(32, topic => "{topics.key(topic)}") + ["withheld"]

  // The presses that had nowhere to go don't have to be taken back, and + leaves the table put.
  last = headings(desk.screen_after(""))
  expect headings(desk.screen_after("+-")) == last and headings(desk.screen_after(left)) != last
  expect desk.screen_after(left.repeat(40)) == first
}

test "a table of four topics doesn't move, or say that it does" {
  var desk = Desk(tested_app(["billing", "shipping", "account", "product"], 12))
  screen = desk.screen_after("t")
  expect screen.contains("│     guess:   1   2   3   4  withheld ")
  expect screen.contains("│ 2 shipping   .   .   .   .         3 ")
  expect not screen.contains("Left") and desk.screen_after(right) == screen
}

type TableColumns = Int where 40 <= it <= 160
type Outcomes = List<(u8, u8)> where it.size <= 14

// An app with a test comment for each label and guess. A guess past the last topic is withheld.
fn confused_app(names: List<Text>, trials: [(Int, Int)]) -> App {
  var answers = List.filled_by(names.size, topic => {
    SavedAnswer { comment: trainable("w{topic}x").text, topic: names[topic] }
  })

  for at, (label, guess) in trials {
    answers.push(SavedAnswer { comment: reserved("w{guess}x test{at}").text, topic: names[label] })
  }

  app_with(answers.map(given => given.comment), Saved { topics: names, min_confidence: 0, answers })
}

// What a row of the table has under a heading, given that both are aligned on the right.
fn cell_under(header: Str, heading: Str, row: Str) -> Text {
  end = header.cut_text(" {heading} ").0.char_count() + 1 + heading.size
  row.char_list()[end - 3..end].map(char => "{char}").join("").trim()
}

test "on any screen, each count can be brought into sight, under its heading and beside its name" (
  count: TopicCount,
  name_size: NameSize,
  columns: TableColumns,
  outcomes: Outcomes,
) {
  trials = outcomes.map(((label, guess)) => (Int(label) % count, Int(guess) % (count + 1)))
  var desk = Desk(confused_app(similar_names(count, name_size), trials), (columns, 44))
  all_headings = List.filled_by(count, topic => "{topics.key(topic)}") + ["withheld"]

  var seen = List<Text>(), screen = desk.screen_after("t")
  for _ in 0..=count {
    shown = headings(screen)
    expect screen.contains("Left and Right") == (shown != all_headings)

    lines = screen.lines()
    for label in 0..count {
      expect lines[2 + label].starts_with("│ {topics.key(label)} xxx")
    }

    for heading in shown {
      seen.push_unique(heading)
      guess = all_headings.find(heading) else panic("{heading} is no heading")
      for label in 0..count {
        due = trials.count(trial => trial == (label, guess))
        expect cell_under(lines[1], heading, lines[2 + label])
          == if due == 0 { "." } else { "{due}" }
      }
    }

    if shown.has("withheld") { break }
    screen = desk.screen_after(right)
  }

  expect seen == all_headings
}

test "the scroll bar hides no count, even where the columns fill the table exactly" {
  for columns in 80..84 {
    confused = confused_app(similar_names(32, 9), [(0, 32)])
    screen = screen_of(confused, "t{right.repeat(32)}", (columns, 24))
    expect screen.contains("┃")
      and cell_under(screen.lines()[1], "withheld", screen.lines()[2]) == "1"
  }
}

test "Tab switches the table's pages, and the key help names it there in 80 columns" {
  var desk = Desk(orders(9))
  question = desk.screen_after("")
  expect desk.screen_after("\t") == question and not question.contains("tab ")

  rest = "/ search  + stricter  - looser  e export  q quit"
  confusions = desk.screen_after("t")
  expect confusions.contains("u undo  t back  tab totals  {rest}")
  expect desk.screen_after("\t").contains("u undo  t back  tab confusions  {rest}")
  expect desk.screen_after("\t") == confusions
  expect desk.screen_after("\t{each("t", "\x1b")}") == question
    and desk.screen_after("t") == confusions
}

test "a total says how many of its rows are guesses, and follows + and -" {
  last = each(trainable("late late late"), reserved("late late late"))
  var desk = Desk(two_labeled(after_examples(last), 85))
  screen = desk.screen_after("t\t")
  expect total_lines(screen)
    == ["shipping 2 (66%) 1 of them guessed", "billing 1 (33%)", "blank 0 (0%)"]
  expect total_lines(desk.screen_after("+"))
    == ["shipping 1 (33%)", "billing 1 (33%)", "blank 1 (33%)"]
  expect desk.screen_after("-") == screen
}

test "u, / and t leave the totals as they leave the confusions, even over a picked comment" {
  (start, key) = (each("1", "1/\r\r"), each("u", "/", "t", "\x1b"))
  expect screen_of(orders(9), "{start}t\t{key}") == screen_of(orders(9), "{start}t{key}")
}

test "Left and Right on the totals move neither page" {
  var desk = Desk(tested_app(similar_names(32, 9), 12))
  moved = desk.screen_after("t{right}")
  screen = desk.screen_after("\t")
  expect desk.screen_after(each(left, right)) == screen and desk.screen_after("\t") == moved
}

test "the totals of 32 topics line up, and scroll" {
  names = List.filled_by(32, topic => "t{topic + 1}")
  var desk = Desk(app_with(List.filled(1200, "parcel is late"), Saved { topics: names }))
  expect desk.screen_after("z").contains("Finished")

  top = desk.screen_after("t{page_down}\t")
  expect total_rows(top)[0].starts_with("│ t32   1,200 (100%) ")
  expect total_rows(top)[1].starts_with("│ t1        0   (0%) ")
  expect total_lines(desk.screen_after(page_down)).last_items(2) == ["t31 0 (0%)", "blank 0 (0%)"]
  expect desk.screen_after("{page_down}{page_up}") == top
  expect total_lines(desk.screen_after("{down}{down}{up}"))[0] == "t1 0 (0%)"
}

test "a total's name is cut only to fit the screen, and its numbers and its mark never are" (
  count: TopicCount,
  name_size: NameSize,
  columns: TableColumns,
) {
  names = similar_names(count, name_size)
  guessing = two_labeled(after_examples(trainable("late late")), 0, names)
  rows = total_rows(screen_of(guessing, "t\t", (columns, 24)))
  numbers = " 2 (66%)  1 of them guessed"
  expect rows[0].contains(numbers) and rows[1].contains(" 1 (33%)")
  expect Set.of(rows.map(row => row.cut('%').0.char_count())).size == 1

  // The border, the padding and a scroll bar take 5 columns.
  expect rows[0].contains(names[0]) == (name_size + numbers.size + 5 <= columns)
}

test "the totals line up beside names of wide letters, and a topic can be called blank" {
  app = app_with(["late"], Saved { topics: ["配送問題", "blank"] })
  rows = total_rows(screen_of(app, "2t\t")).map(row => copy row.replace("│", "").trim())
  expect rows == ["blank    1 (100%)", "配送問題 0   (0%)", "blank    0   (0%)"]
}

test "after any keys, the totals on the screen are those of the export's topic column" (
  keys: Keys,
) {
  names: List<Text> = ["a", "b", "c"]
  vocabulary = ["late", "parcel", "refund", "fee", ""]
  var lines = List.filled_by(40, at => "{vocabulary[at % 5]} {vocabulary[at / 8]}")
  var desk = Desk(app_with(lines, Saved { topics: names, min_confidence: 50 }))
  for key in keys {
    desk.press(key.typed)
    if key is :restart {
      lines.truncate(lines.size - lines.size / 4)
      desk = Desk(app_with(lines, desk.app.project.to_saved()))
    }

    exported = csv.rows(desk.app.to_csv(), ',')[1..]
    order = names.sorted_by(name => (-exported.count(cells => cells[1] == name), name[..]))
    due = (order + [""]).map(name => {
      own = exported.filter(cells => cells[1] == name)
      guessed = own.count(cells => cells[2] == "guess")
      start =
        "{if name == "" { "blank" } else { name }} {own.size} ({own.size * 100 / lines.size}%)"
      if guessed == 0 { start } else { "{start} {guessed} of them guessed" }
    })

    expect total_lines(screen_of(desk.app, "t\t")) == due
  }
}
