// The comments, saved work and apps that tests start from.
import ./app { App }
import ./classifier { Percent }
import ./comment { Comment }
import ./project { Project, Saved, SavedAnswer }
import ./sheet

// Adds a word to the text, chosen so that the draw comes out as asked.
fn drawn(text: Str, is_reserved: Bool) -> Comment {
  for number in 0..1000 {
    candidate = Comment.new("{text} {draw_word(text, number)}")
    if candidate.is_reserved == is_reserved { return candidate }
  }

  panic("one of a thousand draws goes each way")
}

// A word that no other fixture has, so it tells the classifier nothing about them.
fn draw_word(text: Str, number: Int) -> Text { "{text.replace(" ", "")}{number}" }

pub fn trainable(text: Str) -> Comment { drawn(text, false) }
pub fn reserved(text: Str) -> Comment { drawn(text, true) }

pub const sample_csv: Str = embed "../sample/comments.csv"

// Only the last two are reserved, and that's their fixed order.
pub const eight_lines: List<Text> = [
  "parcel is late",
  "card charged twice",
  "late fee",
  "parcel was charged twice",
  "Refunded twice, charged twice",
  "7000002",
  "parcel never came",
  "charged again",
]

// An example for each of two topics, and then this comment. Each "late" in it doubles the odds of
// the first topic.
pub fn after_examples(last: Comment) -> List<Text> {
  [trainable("late parcel").text, trainable("refund please").text, last.text]
}

const two_topics: List<Text> = ["shipping", "billing"]

// The first two lines, answered as questions with the first two topics.
pub fn two_answers(
  lines: [Text] = eight_lines,
  min_confidence: Percent = 0,
  names: List<Text> = two_topics,
) -> Saved {
  answers = List.filled_by(2, at => SavedAnswer { comment: lines[at], topic: names[at] })
  Saved { topics: names, min_confidence, answers }
}

pub fn app_with(lines: [Text], saved: Saved = Saved { topics: two_topics }) -> App {
  App.new(Project.open(sheet.from_lines(lines.join("\n")), saved))
}

pub fn two_labeled(
  lines: [Text] = eight_lines,
  min_confidence: Percent = 0,
  names: List<Text> = two_topics,
) -> App {
  app_with(lines, two_answers(lines, min_confidence, names))
}

pub fn orders(count: Size) -> App { app_with(List.filled_by(count, number => "order {number}")) }

pub const five_lines: List<Text> = [
  "parcel is late",
  "card charged twice",
  "late fee",
  "parcel was charged twice",
  "7000002",
]

// An app with this many test comments, which have been given the topics in turn.
pub fn tested_app(names: List<Text>, labels: Size) -> App {
  lines = List.filled_by(labels, at => reserved("test {at}").text)
  answers =
    List.filled_by(labels, at => SavedAnswer { comment: lines[at], topic: names[at % names.size] })
  app_with(lines, Saved { topics: names, answers })
}

pub type TopicCount = Int where 2 <= it <= 32
pub type NameSize = Int where 5 <= it <= 70
pub type Columns = Int where 80 <= it <= 200
pub type TableColumns = Int where 40 <= it <= 160

// These differ only in their last two characters.
pub fn similar_names(count: TopicCount, size: NameSize) -> List<Text> {
  List.filled_by(count, topic => topic.zero_pad(2).pad_start(size, 'x'))
}
