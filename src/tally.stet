// The word counts of one topic, which are all that the classifier knows about it.

// `examples` is how many comments have been counted.
pub type Tally { pub readonly examples: Size = 0, pub readonly words: Map<Text, Size> = Map() }
  // A word that's been undone leaves no entry behind, since that would still count as a known word.
  claim every _, count in @words { count > 0 }

pub fn Tally.new() -> Tally { Tally {} }

pub fn Tally.count(self, word: Str) -> Size { @words.get(word) else 0 }

pub spec fn occurrences(words: [Text], word: Text) -> Int { words.count(each => each == word) }

pub fn Tally.learn(edit self, comment: [Text]) {
  claim @examples == old @examples + 1
  claim every word: Text {
    @count(word) == (old self).count(word) + occurrences(comment, word)
  }

  @examples += 1
  for at, added in comment {
    invariant every word: Text {
      @count(word) == (old self).count(word) + occurrences(comment[..at], word)
    }

    @words[added] = @count(added) + 1
  }
}

// Takes back a comment that was learned.
pub fn Tally.forget(edit self, comment: [Text]) {
  proved require @examples > 0
  proved require every word: Text { @count(word) >= occurrences(comment, word) }

  claim @examples == old @examples - 1
  claim every word: Text {
    @count(word) == (old self).count(word) - occurrences(comment, word)
  }

  @examples -= 1
  for at, removed in comment {
    invariant every word: Text {
      @count(word) == (old self).count(word) - occurrences(comment[..at], word)
    }

    left = @count(removed) - 1
    if left == 0 { @words.swap_remove(removed) } else { @words[removed] = left }
  }
}

test "a word is counted each time that it appears" {
  var tally = Tally.new()
  tally.learn(["late", "very", "late"])
  tally.learn(["late"])
  expect tally.examples == 2 and tally.words == Map.of_pairs([("late", 3), ("very", 1)])
}

test "forgetting a comment leaves no trace of its words" {
  var tally = Tally.new()
  tally.learn(["late", "parcel"])
  before = copy tally
  tally.learn(["late", "again", "again"])
  tally.forget(["late", "again", "again"])
  expect tally == before and not tally.words.has("again")
}
