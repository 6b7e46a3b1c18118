import ./desk { Desk, screen_of }
import ./fixtures {
  Columns, NameSize, TopicCount, after_examples, app_with, reserved, similar_names, trainable,
  two_labeled,
}
import ./project { Saved }
import ./topics

test "a guess is called a guess, and is withheld below the chosen confidence" {
  lines = after_examples(trainable("late late late"))
  expect screen_of(two_labeled(lines, 88)).contains("Guess: shipping (88%)")

  screen = screen_of(two_labeled(lines, 89))
  expect screen.contains("No guess reaches 89%") and not screen.contains("Guess:")
}

test "a test comment says so, and shows no guess" {
  screen = screen_of(two_labeled(after_examples(reserved("late late late")), 0))
  expect screen.contains("reserved for testing") and not screen.contains("Guess:")
}

test "a long comment scrolls" {
  long = "{"word ".repeat(400)}finally"
  expect not screen_of(app_with([long])).contains("finally")
  expect screen_of(app_with([long]), "\x1b[6~").contains("finally")
}

test "all 32 topics fit, and each has a key of its own" {
  names = List.filled_by(32, number => "topic {number}")
  var desk = Desk(app_with(List.filled_by(32, number => "order {number}"), Saved { topics: names }))
  expect desk.screen_after("").contains("z topic 31")
  for topic in 0..32 {
    desk.press("{topics.key(topic)}")
    expect desk.app.project.labeling.answers.last()?.reply == :topic(topic)
  }
}

test "many long topics leave room for the comment" {
  names = List.filled_by(32, number => "{number} is a topic with a long name")
  screen = screen_of(app_with(["late parcel"], Saved { topics: names }))
  expect screen.contains("late parcel") and screen.contains("z 31 is a topic…")
}

test "topics that differ only at the end of their names can be told apart" {
  names: List<Text> = ["Shipping problem: late", "Shipping problem: lost"]
  for keys in ["", "t"] {
    screen = screen_of(app_with(["late parcel"], Saved { topics: names }), keys)
    expect screen.contains("1 Shipping problem: late")
      and screen.contains("2 Shipping problem: lost")
  }
}

type Rows = Int where 24 <= it <= 60

test "every topic is listed beside the comment, in full if the screen has a row for each" (
  count: TopicCount,
  name_size: NameSize,
  columns: Columns,
  rows: Rows,
) {
  names = similar_names(count, name_size)
  screen = screen_of(app_with(["late parcel"], Saved { topics: names }), "", (columns, rows))
  expect screen.contains("late parcel") and screen.count(" (0)") == count

  has_room = count + 13 <= rows and name_size + 15 <= columns
  for topic, name in names {
    expect screen.contains("{topics.key(topic)} {if has_room { name } else { "xxx" }}")
  }
}
