import ./app { App, Change }
import ./desk { Desk }
import ./fixtures { app_with, five_lines, reserved, sample_csv, trainable, two_labeled }
import ./labeling { Answer, Reply }
import ./project { Saved, SavedAnswer }
import ./sheet

// Answers until the queue is empty, and returns the comments that it asked about.
fn questions(edit labeling: Labeling, reply: fn(Size) -> Reply) -> List<Size> {
  var asked = List<Size>()
  while next_question(labeling, Classifier.new(labeling.tallies)) is some(at) {
    asked.push(at)
    labeling.record(Answer { comment: at, reply: reply(at) })
  }

  asked
}

fn orders(count: Size) -> Labeling {
  Labeling.new(List.filled_by(count, number => Comment.new("order {number} {number % 3}")), 2)
}

test "of comments with as many useful words, it asks about the least certain" {
  var work = Labeling.new(
    [
      trainable("late parcel"),
      trainable("refund please"),
      trainable("late late parcel"),
      trainable("late refund"),
      trainable("refund"),
    ],
    2,
  )
  work.record(Answer { comment: 0, reply: :topic(0) })
  work.record(Answer { comment: 1, reply: :topic(1) })
  expect next_question(work, Classifier.new(work.tallies)) == 3
}

test "every fifth question is for testing, and each comment is asked about once" {
  var work = orders(100)
  asked = questions(edit work, at => :topic(at % 2))
  for turn, at in asked[..50] { expect work.comments[at].is_reserved == (turn % 5 == 4) }
  expect asked.sorted() == List.filled_by(100, at => at)
}

test "the test sample doesn't depend on what the classifier has learned" {
  var first = orders(100), second = orders(100)
  by_twos = questions(edit first, at => :topic(at % 2))
  by_halves = questions(edit second, at => :topic(at / 50))
  expect by_twos != by_halves

  sample = by_twos.filter(at => first.comments[at].is_reserved)
  expect sample == by_halves.filter(at => first.comments[at].is_reserved)
  expect not sample.is_sorted()
}

test "when one kind runs out, the other fills its turns" {
  var work = Labeling.new(List.filled_by(6, number => reserved("order {number}")), 2)
  expect questions(edit work, _ => :skipped).size == 6
  work = Labeling.new(List.filled_by(6, number => trainable("order {number}")), 2)
  expect questions(edit work, _ => :skipped).size == 6
}

test "a comment with no words comes last" {
  var work = Labeling.new([Comment.new("👍"), trainable("late"), trainable("refund")], 2)
  expect questions(edit work, _ => :topic(0)).last() == 0
}

// The first question, when all of these are waiting beside a comment that has all of their words.
fn first_of(texts: [Text]) -> Size? {
  comments = (texts + [texts.join(" ")]).map(text => trainable(text))
  var work = Labeling.new(comments, 2)
  work.record(Answer { comment: texts.size, reply: :topic(0) })
  next_question(work, Classifier.new(work.tallies))
}

fn long_comment(start: Str, size: Size) -> Text {
  List.filled_by(size, number => "{start}x{number}").join(" ")
}

test "twenty useful words are worth more than nineteen, and as much as thirty" {
  for round in 0..10 {
    (twenty, thirty) = (long_comment("a{round}", 20), long_comment("b{round}", 30))
    expect first_of([long_comment("c{round}", 19), twenty]) == 1
    by_lot = if trainable(twenty).lot < trainable(thirty).lot { 0 } else { 1 }
    expect first_of([twenty, thirty]) == by_lot
  }
}

// The next question, once "late" and "refund" have each trained a topic, to odds of 2 to 1.
fn after_two_labels(texts: [Text]) -> Size? {
  var work = Labeling.new((texts + ["late", "refund"]).map(text => trainable(text)), 2)
  for topic in 0..2 {
    work.record(Answer { comment: texts.size + topic, reply: :topic(topic) })
  }

  next_question(work, Classifier.new(work.tallies))
}

test "of doubts of 1/3, 1/5 and 1/9 with 6, 10 and 18 useful words, the greater comes first" {
  unknown = List.filled_by(17, number => "word{number}x")
  third = "late {unknown[..5].join(" ")}"
  fifth = "late late {unknown[..9].join(" ")}"
  ninth = "late late late {unknown.join(" ")}"
  expect after_two_labels([ninth, fifth, third] + unknown) == 2
  expect after_two_labels([ninth, fifth] + unknown) == 1
}

test "a comment that's all but certain still comes before an order number" {
  expect after_two_labels(["7000001", "late ".repeat(100)]) == 1
}

// `number` is an order number, which no other comment has.
type Word = late | parcel | refund | fee | order | number
type Phrase = List<Word> where it.size <= 4
type Phrases = List<Phrase> where it.size <= 10
type Step = first | second | skip

fn spelled(phrase: Phrase, at: Size) -> Text {
  phrase.map(word => if word is :number { "{7000 + at}" } else { "{word.name}" }).join(" ")
}

fn comments_of(phrases: Phrases) -> List<Comment> {
  List.filled_by(phrases.size, at => Comment.new("{spelled(phrases[at], at)}{"!".repeat(at)}"))
}

fn Step.reply(self) -> Reply {
  if self is :skip { :skipped } else { :topic(Int(self)) }
}

// A comment's doubt between two topics, as an exact numerator and denominator.
fn plain_doubt(work: Labeling, words: [Text]) -> (i128, i128) {
  known = Set.of(work.tallies.flat_map(tally => tally.words.keys()))
  evidence = words.filter(word => known.has(word))
  if evidence.is_empty() or work.tallies.any(tally => tally.examples == 0) { return (1, 1) }

  shares = List.filled_by(2, topic => {
    (own, other) = (work.tallies[topic], work.tallies[1 - topic])
    var share = i128(own.examples + 1)
    for word in evidence {
      share *= (own.count(word) + 1) * (other.words.values().sum() + known.size)
    }

    share
  })

  (min(shares[0], shares[1]), shares[0] + shares[1])
}

fn plain_useful_words(work: Labeling, own: Size) -> Int {
  Set.of(work.comments[own].words).count(word => {
    holders = List
      .filled_by(work.comments.size, at => at)
      .filter(at => not work.comments[at].is_reserved and work.comments[at].words.has(word))
    holders.any(at => at != own) and not holders.any(at => work.replies[at] == :skipped)
  })
}

// The rule for a question that isn't a test, in exact fractions, so that a tie is really a tie.
fn plain_choice(work: Labeling) -> Size? {
  classifier = Classifier.new(work.tallies)
  waiting = List
    .filled_by(work.comments.size, at => at)
    .filter(at => work.replies[at] is none and not work.comments[at].is_reserved)
    .sorted_by(at => {
      rival = work.comments[at]
      (rival.words.is_empty(), classifier.certainty(rival.words), rival.lot)
    })

  var choice: Size? = none, best: (i128, i128) = (-1, 1)
  for at in waiting {
    (doubt, whole) = plain_doubt(work, work.comments[at].words)
    worth = doubt * min(plain_useful_words(work, at), 20)
    if worth * best.1 > best.0 * whole { (choice, best) = (at, (worth, whole)) }
  }

  choice
}

test "whatever has been answered, it asks about the greatest doubt times useful words" (
  phrases: Phrases,
  steps: List<Step>,
) {
  var work = Labeling.new(comments_of(phrases), 2)
  for step in steps {
    at = next_question(work, Classifier.new(work.tallies)) else break
    if not work.comments[at].is_reserved { expect at == plain_choice(work) }
    work.record(Answer { comment: at, reply: step.reply() })
  }
}

test "a test comment's words have no say in the other questions, even once it's answered" (
  phrases: Phrases,
  others: Phrases,
  steps: List<Step>,
) {
  training = comments_of(phrases).filter(each => not each.is_reserved)
  testing = comments_of(others).filter(each => each.is_reserved)
  step_for = List.filled_by(training.size + testing.size, at => steps.get(at) else :skip)

  var alone = Labeling.new(training, 2), mixed = Labeling.new(training + testing, 2)
  expect questions(edit alone, at => step_for[at].reply())
    == questions(edit mixed, at => step_for[at].reply()).filter(at => at < training.size)
}

// The rest ask the whole app, with its undo and its saved work.

fn asked_comment(app: App) -> Comment {
  app.project.labeling.comments[app.question else panic("a comment is waiting")]
}

test "a doubtful comment with useful words comes before an order number" {
  var desk = Desk(two_labeled(five_lines, 90))
  expect asked_comment(desk.app).text == "parcel was charged twice"
  expect desk.screen_after("").contains("Question 3: doubtful")
  expect desk.screen_after(" ").contains("Question 4:")
    and asked_comment(desk.app).text == "late fee"
  expect desk.screen_after(" ").contains("Question 5:")
    and asked_comment(desk.app).text == "7000002"
}

test "a word isn't made useful by a test comment that has it" {
  expect Comment.new("see 7000002").is_reserved
  var desk = Desk(two_labeled(five_lines + ["see 7000002"], 90))
  expect asked_comment(desk.app).text == "parcel was charged twice"
  expect desk.screen_after(" ").contains("Question 4:")
    and asked_comment(desk.app).text == "late fee"
}

test "among the sample comments, an order number comes up early only as a test question" {
  // The samples take the four topics in turn.
  samples = sheet.from_csv(sample_csv, none).comments
  lines = samples + List.filled_by(100, number => "Order {7000001 + number}")
  var desk = Desk(app_with(lines, Saved { topics: ["billing", "shipping", "account", "product"] }))
  var skips = 0
  for turn in 1..=30 {
    asked = asked_comment(desk.app)
    key = if samples.find(asked.text) is some(at) { "{at % 4 + 1}" } else { " " }
    desk.press(key)
    if key == " " {
      skips += 1
      expect (turn, asked.is_reserved) == (turn, true)
      expect desk.screen.lines()
        .any(row => row.starts_with("Test at") and row.trim().ends_with(", {skips} skipped"))
    }
  }

  expect skips >= 2
}

type Turn = first | second | skip | undo
type Turns = List<Turn> where it.size <= 10

fn after_turns(take app: App, turns: [Turn]) -> App {
  for turn in turns {
    change: Change = match turn {
      :first | :second => :answer(:topic(Int(turn)))
      :skip => :answer(:skipped)
      :undo => :undo
    }

    if app.after(change) is some(next) { app = next }
  }

  app
}

// Skips every question that's left, and returns their comments.
fn remaining_questions(take app: App) -> List<Text> {
  var asked = List<Text>()
  while app.question is not none {
    asked.push(asked_comment(app).text)
    app = after_turns(app, [:skip])
  }

  asked
}

test "an undone label leaves no trace in the questions, even if its comment has left the file" {
  gone = SavedAnswer { comment: "parcel was charged twice", topic: "billing" }
  kept = SavedAnswer { comment: "late fee", topic: "billing" }
  lines: List<Text> = ["late fee", "card charged twice", "parcel is late"]
  var desk = Desk(app_with(lines, Saved { topics: ["shipping", "billing"], answers: [kept, gone] }))
  desk.press("uu2")
  expect remaining_questions(desk.app) == ["parcel is late", "card charged twice"]
}

// A new run knows nothing of what was undone, so it shows what the standing answers call for.
test "after any undos, the later questions are those of a new run, whatever has left the file" (
  earlier: Turns,
  later: Turns,
) {
  vocabulary = ["late", "parcel", "refund", "fee", "login", "card", "box"]
  texts = List.filled_by(14, at => "{vocabulary[at % 7]} {vocabulary[at / 2]} {at % 6}")
  saved = after_turns(app_with(texts), earlier + [:first, :skip, :second]).project.to_saved()

  // An undo asks about its own comment, so the queue has its say after one more answer.
  app = after_turns(app_with(texts[..7], saved), later + [:first])
  expect remaining_questions(app)
    == remaining_questions(app_with(texts[..7], app.project.to_saved()))
}
