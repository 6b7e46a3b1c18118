import ./desk { Desk, left, right, screen_of }
import ./fixtures {
  Columns, NameSize, TableColumns, TopicCount, after_examples, app_with, reserved, similar_names,
  tested_app, trainable, two_labeled,
}
import ./project { Saved, SavedAnswer }
import ./screens { unwrapped }

test "the table shows which topic was taken for which" {
  // The person says billing, where the classifier would say shipping.
  var desk = Desk(two_labeled(after_examples(reserved("late late late")), 85))
  screen = desk.screen_after("2t")
  expect screen.contains("    guess:  1  2  withheld")
  expect screen.contains("1 shipping  .  .         .")
  expect screen.contains("2 billing   1  .         .")
  expect screen.contains("billing was guessed as shipping 1 time")
  expect screen.contains("Test at 85% confidence: 0 of 1 right (0%), 0 withheld")

  stricter = desk.screen_after("+")
  expect stricter.contains("2 billing   .  .         1") and not stricter.contains("was guessed")
  expect stricter.contains("Test at 90% confidence: no guesses, 1 withheld")
}

test "a name is cut before a number is, and a guess and a confusion are never cut" (
  count: TopicCount,
  name_size: NameSize,
  columns: Columns,
) {
  names = similar_names(count, name_size)
  asking = two_labeled(after_examples(trainable("late late")), 0, names)
  guess = asking.guess_for(2) else panic("late is a known word")
  expect unwrapped(screen_of(asking, "", (columns, 24)))
    .contains("Guess: {names[0]} ({guess.confidence}%)")

  testing = two_labeled(after_examples(reserved("late late")), 0, names)
  table = unwrapped(screen_of(testing, "2t", (columns, 60)))
  expect table.contains("{names[1]} was guessed as {names[0]} 1 time")

  // A count takes 3 columns, and the border, the key, the last column and a scroll bar take 17.
  room = columns - 3 * count - 17
  if room >= 5 {
    expect table.contains(" 1{" .".repeat(count)} ") and table.contains("withheld 1 x")
  }

  if room >= name_size { expect table.contains("2 {names[1]} 1 .") }
}

fn headings(screen: Str) -> List<Text> {
  line = screen.lines().first_where(each => each.contains("guess:")) else panic("the table is open")
  unwrapped(line).split(' ').map(word => copy word)[1..]
}

test "Left and Right move a table of 32 topics, and its keys and names stay put" {
  var desk = Desk(tested_app(List.filled_by(32, number => "topic {number}"), 12))
  first = desk.screen_after("t")
  expect first.contains("Left and Right move") and not headings(first).has("withheld")

  var seen = headings(first)
  for _ in 0..40 {
    screen = desk.screen_after(right)
    expect screen.contains("│ 1 topic 0 ") and screen.contains("│ b topic 11 ")
    for heading in headings(screen) { seen.push_unique(heading) }
  }

  expect seen == List.filled_by(32, topic => "{topics.key(topic)}") + ["withheld"]

  // The presses that had nowhere to go don't have to be taken back, and + leaves the table put.
  last = headings(desk.screen_after(""))
  expect headings(desk.screen_after("+-")) == last and headings(desk.screen_after(left)) != last
  expect desk.screen_after(left.repeat(40)) == first
}

test "a table of four topics doesn't move, or say that it does" {
  var desk = Desk(tested_app(["billing", "shipping", "account", "product"], 12))
  screen = desk.screen_after("t")
  expect screen.contains("│     guess:   1   2   3   4  withheld ")
  expect screen.contains("│ 2 shipping   .   .   .   .         3 ")
  expect not screen.contains("Left") and desk.screen_after(right) == screen
}

type Outcomes = List<(u8, u8)> where it.size <= 14

// An app with a test comment for each label and guess. A guess past the last topic is withheld.
fn confused_app(names: List<Text>, trials: [(Int, Int)]) -> App {
  var answers = List.filled_by(names.size, topic => {
    SavedAnswer { comment: trainable("w{topic}x").text, topic: names[topic] }
  })

  for at, (label, guess) in trials {
    answers.push(SavedAnswer { comment: reserved("w{guess}x test{at}").text, topic: names[label] })
  }

  app_with(answers.map(given => given.comment), Saved { topics: names, min_confidence: 0, answers })
}

// What a row of the table has under a heading, given that both are aligned on the right.
fn cell_under(header: Str, heading: Str, row: Str) -> Text {
  end = header.cut_text(" {heading} ").0.char_count() + 1 + heading.size
  row.char_list()[end - 3..end].map(char => "{char}").join("").trim()
}

test "on any screen, each count can be brought into sight, under its heading and beside its name" (
  count: TopicCount,
  name_size: NameSize,
  columns: TableColumns,
  outcomes: Outcomes,
) {
  trials = outcomes.map(((label, guess)) => (Int(label) % count, Int(guess) % (count + 1)))
  var desk = Desk(confused_app(similar_names(count, name_size), trials), (columns, 44))
  all_headings = List.filled_by(count, topic => "{topics.key(topic)}") + ["withheld"]

  var seen = List<Text>(), screen = desk.screen_after("t")
  for _ in 0..=count {
    shown = headings(screen)
    expect screen.contains("Left and Right") == (shown != all_headings)

    lines = screen.lines()
    for label in 0..count {
      expect lines[2 + label].starts_with("│ {topics.key(label)} xxx")
    }

    for heading in shown {
      seen.push_unique(heading)
      guess = all_headings.find(heading) else panic("{heading} is no heading")
      for label in 0..count {
        due = trials.count(trial => trial == (label, guess))
        expect cell_under(lines[1], heading, lines[2 + label])
          == if due == 0 { "." } else { "{due}" }
      }
    }

    if shown.has("withheld") { break }
    screen = desk.screen_after(right)
  }

  expect seen == all_headings
}

test "the scroll bar hides no count, even where the columns fill the table exactly" {
  for columns in 80..84 {
    confused = confused_app(similar_names(32, 9), [(0, 32)])
    screen = screen_of(confused, "t{right.repeat(32)}", (columns, 24))
    expect screen.contains("┃")
      and cell_under(screen.lines()[1], "withheld", screen.lines()[2]) == "1"
  }
}
