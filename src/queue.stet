// Chooses the comment to ask about next.
import ./classifier { Classifier }
import ./comment { Comment, test_share }
import ./labeling { Labeling }

// Whether the file has such a comment, on this side of the draw, and it has no answer yet.
spec fn is_waiting(labeling: Labeling, at: Int, is_reserved: Bool) -> Bool {
  0 <= at < labeling.in_file
    and labeling.replies[at] is none
    and labeling.comments[at].is_reserved == is_reserved
}

fn unanswered(labeling: Labeling, is_reserved: Bool) -> List<Size> {
  claim every at in result { is_waiting(labeling, at, is_reserved) }
  claim every at in 0..labeling.comments.size {
    if is_waiting(labeling, at, is_reserved) { result.has(at) }
  }

  var found = List<Size>()
  for at, candidate in labeling.comments[..labeling.in_file] {
    if labeling.replies[at] is none and candidate.is_reserved == is_reserved { found.push(at) }
  }

  found
}

// The classifier has no say here. If it did, the test would be of the hard comments and not of all.
pub fn next_for_testing(labeling: Labeling) -> Size? {
  claim if result is some(at) { is_waiting(labeling, at, true) }
  claim every other, rival in labeling.comments {
    if is_waiting(labeling, other, true) {
      result is some(at) and (labeling.comments[at].lot, at) <= (rival.lot, other)
    }
  }

  unanswered(labeling, is_reserved: true).min_by(at => (labeling.comments[at].lot, at))
}

// Whether the comment has the word, and a say in whether that's useful. A test comment has none,
// and nor does one that's out of the file, once its answer is undone.
spec fn holds(labeling: Labeling, at: Int, word: Text) -> Bool {
  0 <= at < labeling.comments.size
    and not labeling.comments[at].is_reserved
    and (at < labeling.in_file or labeling.replies[at] is not none)
    and labeling.comments[at].words.has(word)
}

// How many of the comments before `end` have the word.
spec fn holders(labeling: Labeling, end: Int, word: Text) -> Int {
  claim result >= 0

  if end <= 0 {
    0
  } else {
    holders(labeling, end - 1, word) + Int(holds(labeling, end - 1, word))
  }
}

spec fn is_skipped(labeling: Labeling, end: Int, word: Text) -> Bool {
  any at in 0..end {
    holds(labeling, at, word) and labeling.replies[at] == :skipped
  }
}

// Whether two comments have the word, and no skipped one does.
spec fn is_useful(labeling: Labeling, word: Text) -> Bool {
  holders(labeling, labeling.comments.size, word) >= 2
    and not is_skipped(labeling, labeling.comments.size, word)
}

// This is worked out afresh for each question, so an undone skip leaves nothing behind.
fn useful_words(labeling: Labeling) -> Set<Text> {
  claim every word: Text { result.has(word) == is_useful(labeling, word) }

  var seen = Set<Text>(), shared = Set<Text>(), skipped = Set<Text>()
  for at, comment in labeling.comments {
    invariant every word: Text { seen.has(word) == (holders(labeling, at, word) >= 1) }

    // A word is shared once a second comment has it.
    invariant every word: Text { shared.has(word) == (holders(labeling, at, word) >= 2) }
    invariant every word: Text { skipped.has(word) == is_skipped(labeling, at, word) }

    if comment.is_reserved or labeling.is_discarded(at) { continue }

    if labeling.replies[at] == :skipped { skipped.extend(comment.words) }
    for done, next in comment.different_words {
      invariant every word: Text {
        count = holders(labeling, at, word) + Int(comment.different_words[..done].has(word))
        seen.has(word) == (count >= 1) and shared.has(word) == (count >= 2)
      }

      if not shared.has(next) and not seen.add(next) { shared.add(next) }
    }
  }

  shared.difference(skipped)
}

// Which words are useful depends only on the comments that could train and the answers to them that
// stand. So a test comment has no say in it, and nor does an answer that's been undone.
pub proof fn only_training_comments_make_words_useful(a: Labeling, b: Labeling, word: Text) {
  require are_alike_for_training(a, b)

  claim is_useful(a, word) == is_useful(b, word)
}

spec fn are_alike_for_training(a: Labeling, b: Labeling) -> Bool {
  a.comments.size == b.comments.size and a.in_file == b.in_file and every at in 0..a.comments.size {
    a.comments[at].is_reserved and b.comments[at].is_reserved
      or a.comments[at] == b.comments[at] and a.replies[at] == b.replies[at]
  }
}

// A doubt of 1, in units that are about as fine as a certainty's own.
const full_doubt = 1_000_000_000_000_000
const max_useful_words = 20

// Smoothing gives every topic some chance, so even a certainty that rounds to 1 leaves a doubt.
fn doubt(certainty: F64) -> Int {
  ((1.0 - certainty) * F64(full_doubt)).to_int_clamped(1, full_doubt)
}

// Rounding can leave a doubt of 1/5 with five words a hair short of a doubt of 1/9 with nine, so a
// billionth less than the best is still a tie.
fn is_tied(worth: Size, best: Size) -> Bool { worth >= best - best / 1_000_000_000 }

// A comment with no words teaches nothing, so it comes last. Ties are drawn by lot.
fn priority(candidate: Comment, classifier: Classifier) -> (Bool, F64, u32) {
  (candidate.words.is_empty(), classifier.certainty(candidate.words), candidate.lot)
}

// Whether the chosen comment has words and is no more certain than its rival, if that has words.
// That a certainty is never NaN is only tested.
spec fn is_as_uncertain(classifier: Classifier, chosen: Comment, rival: Comment) -> Bool {
  if not rival.words.is_empty() and not classifier.certainty(rival.words).is_nan() {
    not chosen.words.is_empty()
      and classifier.certainty(chosen.words) <= classifier.certainty(rival.words)
  }
}

// Settles a tie between the comments at these positions.
fn least_certain(comments: [Comment], classifier: Classifier, tied: [Size]) -> Size? {
  proved require every at in tied { at < comments.size }

  claim (result is none) == tied.is_empty()
  claim if result is some(at) {
    tied.has(at)
      and every other in tied { is_as_uncertain(classifier, comments[at], comments[other]) }
  }

  tied.min_by(at => priority(comments[at], classifier))
}

// A comment's doubt times its number of useful words.
spec fn worth_of(labeling: Labeling, classifier: Classifier, asked: Comment) -> Int {
  doubt(classifier.certainty(asked.words))
    * min(asked.different_words.count(word => is_useful(labeling, word)), 20)
}

// Whether no waiting comment that could train is worth more, beyond a rounding error, and none
// that's worth as much is less certain.
spec fn is_most_doubtful(labeling: Labeling, classifier: Classifier, chosen: Comment) -> Bool {
  own = worth_of(labeling, classifier, chosen)
  every other, rival in labeling.comments {
    if is_waiting(labeling, other, false) {
      worth = worth_of(labeling, classifier, rival)
      own >= worth - worth / 1_000_000_000
        and (worth < own or is_as_uncertain(classifier, chosen, rival))
    }
  }
}

// `comment` is a position in the labeling's comments.
type Candidate { comment: Size, worth: Size }

fn most_doubtful(labeling: Labeling, classifier: Classifier) -> Size? {
  claim if result is some(at) {
    is_waiting(labeling, at, false)
      and is_most_doubtful(labeling, classifier, labeling.comments[at])
  }

  useful = useful_words(labeling)
  candidates = unanswered(labeling, is_reserved: false).map(at => {
    comment = labeling.comments[at]
    count = min(comment.different_words.count(word => useful.has(word)), max_useful_words)
    Candidate { comment: at, worth: doubt(classifier.certainty(comment.words)) * count }
  })

  prove every each in candidates {
    each.worth == worth_of(labeling, classifier, labeling.comments[each.comment])
  }

  prove every other in 0..labeling.comments.size {
    if is_waiting(labeling, other, false) { candidates.any(each => each.comment == other) }
  }

  best = try candidates.map(each => each.worth).max()
  tied = candidates.filter(each => is_tied(each.worth, best)).map(each => each.comment)
  prove every other in 0..labeling.comments.size {
    if is_waiting(labeling, other, false) {
      worth = worth_of(labeling, classifier, labeling.comments[other])
      worth <= best and tied.has(other) == (worth >= best - best / 1_000_000_000)
    }
  }

  least_certain(labeling.comments.value, classifier, tied)
}

spec fn has_useful_word(labeling: Labeling, comment: Comment) -> Bool {
  comment.different_words.any(word => is_useful(labeling, word))
}

// Every fifth question is for testing, until one kind runs out.
pub fn next_question(labeling: Labeling, classifier: Classifier) -> Size? {
  // Nobody is asked twice about a comment, and the questions end only when all are answered.
  claim if result is some(at) { at < labeling.in_file and labeling.replies[at] is none }
  claim (result is none) == labeling.is_finished()

  // It's of the kind whose turn it is, if any of that kind is left.
  spec is_test_turn = labeling.answers.count(answer => not answer.is_picked) % 5 == 4
  claim every other in 0..labeling.comments.size {
    if is_waiting(labeling, other, is_test_turn) {
      result is some(at) and is_waiting(labeling, at, is_test_turn)
    }
  }

  // The test comments come in the order of their lots, whatever the classifier thinks of them.
  claim if result is some(at) and labeling.comments[at].is_reserved {
    every other in 0..labeling.comments.size {
      if is_waiting(labeling, other, true) {
        labeling.comments[at].lot <= labeling.comments[other].lot
      }
    }
  }

  claim if result is some(at) and not labeling.comments[at].is_reserved {
    is_most_doubtful(labeling, classifier, labeling.comments[at])
  }

  // No such question is wasted on a comment with no useful word while one that has some waits.
  claim if result is some(at) and not labeling.comments[at].is_reserved {
    every other, rival in labeling.comments {
      if is_waiting(labeling, other, false) and has_useful_word(labeling, rival) {
        has_useful_word(labeling, labeling.comments[at])
      }
    }
  }

  prove is_test_turn == (labeling.question_number() % test_share == 0)
  if labeling.question_number() % test_share == 0 {
    next_for_testing(labeling) else most_doubtful(labeling, classifier)
  } else {
    most_doubtful(labeling, classifier) else next_for_testing(labeling)
  }
}
