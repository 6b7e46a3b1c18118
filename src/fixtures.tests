// Comments for tests, on whichever side of the draw a test needs them.
import ./comment { Comment }

// Adds a word to the text, chosen so that the draw comes out as asked.
fn drawn(text: Str, is_reserved: Bool) -> Comment {
  for number in 0..1000 {
    candidate = Comment.new("{text} {draw_word(text, number)}")
    if candidate.is_reserved == is_reserved { return candidate }
  }

  panic("one of a thousand draws goes each way")
}

// A word that no other fixture has, so it tells the classifier nothing about them.
fn draw_word(text: Str, number: Int) -> Text { "{text.replace(" ", "")}{number}" }

pub fn trainable(text: Str) -> Comment { drawn(text, false) }
pub fn reserved(text: Str) -> Comment { drawn(text, true) }
