// Comments for tests, on whichever side of the draw a test needs them.
import ./comment { Comment }
import ./project { Saved, SavedAnswer }

// Adds a word to the text, chosen so that the draw comes out as asked.
fn drawn(text: Str, is_reserved: Bool) -> Comment {
  for number in 0..1000 {
    candidate = Comment.new("{text} {draw_word(text, number)}")
    if candidate.is_reserved == is_reserved { return candidate }
  }

  panic("one of a thousand draws goes each way")
}

// A word that no other fixture has, so it tells the classifier nothing about them.
fn draw_word(text: Str, number: Int) -> Text { "{text.replace(" ", "")}{number}" }

pub fn trainable(text: Str) -> Comment { drawn(text, false) }
pub fn reserved(text: Str) -> Comment { drawn(text, true) }

// Only the last two are reserved, and that's their fixed order.
pub const eight_lines = """
  parcel is late
  card charged twice
  late fee
  parcel was charged twice
  Refunded twice, charged twice
  7000002
  parcel never came
  charged again
  """

// The first two of those lines, answered as questions.
pub fn two_answers() -> Saved {
  Saved {
    topics: ["shipping", "billing"],
    min_confidence: 0,
    answers: [
      SavedAnswer { comment: "parcel is late", topic: "shipping" },
      SavedAnswer { comment: "card charged twice", topic: "billing" },
    ],
  }
}
