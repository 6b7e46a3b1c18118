// A comment, and the draw that decides whether it's reserved for testing.
import sha256
import unicode
import ./words

// One comment in this many is reserved.
pub const test_share = 5

pub type Comment {
  pub readonly text: Text,
  pub readonly words: List<Text>,
  pub readonly different_words: List<Text>,
  pub readonly is_reserved: Bool,
  // Sorting by this shuffles the comments.
  pub readonly lot: u32,
}
  claim @words == words.split(@text)
  claim @different_words.all_distinct(word => word)
  claim have_same_words(@different_words, @words)
  claim @is_reserved == is_drawn_for_testing(@words)

// Drawing by a hash gives the same answer in every run, however the file is sorted or added to.
fn draw(purpose: Str, text: Str) -> u32 {
  sha256.sha256("{purpose}:{text}").be32(0) else panic("a digest has 32 bytes")
}

// This goes by the words alone, so that comments which the classifier can't tell apart are on the
// same side. Otherwise it could be tested on what it was trained on.
fn is_drawn_for_testing(found: [Text]) -> Bool {
  draw("reserve", found.sorted().join(" ")) % test_share == 0
}

spec fn have_same_words(a: [Text], b: [Text]) -> Bool {
  every word: Text { a.has(word) == b.has(word) }
}

fn without_repeats(found: [Text]) -> List<Text> {
  claim result.all_distinct(word => word) and have_same_words(result, found)

  Set.of(found).keys()
}

pub fn Comment.new(text: Str) -> Comment {
  claim result.text == text

  found = words.split(text)
  Comment {
    text,
    is_reserved: is_drawn_for_testing(found),
    different_words: without_repeats(found),
    words: found,
    lot: draw("order", text),
  }
}

// So the classifier is never trained on a copy of a test comment, even with its words reordered.
pub proof fn same_words_are_on_the_same_side(a: Comment, b: Comment) {
  require is_permutation(a.words, b.words)

  claim a.is_reserved == b.is_reserved
}

test "about one comment in five is reserved" {
  var reserved = 0
  for number in 0..5000 {
    if Comment.new("order {number} is late").is_reserved { reserved += 1 }
  }

  expect 900 <= reserved <= 1100
}

test "case, punctuation and the order of words don't change which side a comment is on" {
  for number in 0..100 {
    expect Comment.new("order {number} is late").is_reserved
      == Comment.new("Is order #{number} LATE?!").is_reserved
  }
}

test "an emoji doesn't change which side a comment is on" {
  for number in 0..100 {
    expect Comment.new("order {number} came").is_reserved
      == Comment.new("order {number} came ❤\u{fe0f}").is_reserved
  }
}

// A comment's side isn't saved, so a change to either of these would move people's labeled comments
// between testing and training. If one fails, even after an upgrade of Stet, mend the code.
test "the draw never changes" {
  sides = List.filled_by(40, number => {
    if Comment.new("Zoë's order #{number} is late, LATE").is_reserved { "r" } else { "." }
  })

  expect sides.join("") == "............r..rrr....r..r..rrr.....r..."
}

test "what counts as a word never changes, for any character" {
  var found = ""
  for code in 0..=0x10ffff {
    char = Char.of(u32(code)) else continue
    if unicode.category(char) is :unassigned | :private_use { continue }
    found.add("{words.split("{char}a{char}b").join(" ")}\n")
  }

  expect draw("words", found) == 4070683436
}
