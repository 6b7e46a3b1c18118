// Chooses the comment to ask about next.
import ./classifier { Classifier }
import ./comment { Comment, test_share }
import ./labeling { Labeling }

// Whether there's such a comment, on this side of the draw, and it has no answer yet.
spec fn is_waiting(labeling: Labeling, at: Int, is_reserved: Bool) -> Bool {
  0 <= at < labeling.comments.size
    and labeling.replies[at] is none
    and labeling.comments[at].is_reserved == is_reserved
}

fn unanswered(labeling: Labeling, is_reserved: Bool) -> List<Size> {
  claim every at in result { is_waiting(labeling, at, is_reserved) }
  claim every at in 0..labeling.comments.size {
    if is_waiting(labeling, at, is_reserved) { result.has(at) }
  }

  var found = List<Size>()
  for at, candidate in labeling.comments {
    if labeling.replies[at] is none and candidate.is_reserved == is_reserved { found.push(at) }
  }

  found
}

// The classifier has no say here. If it did, the test would be of the hard comments and not of all.
fn next_for_testing(labeling: Labeling) -> Size? {
  unanswered(labeling, is_reserved: true).min_by(at => labeling.comments[at].lot)
}

// A comment with no words teaches nothing, so it comes last. Ties are drawn by lot.
fn priority(candidate: Comment, classifier: Classifier) -> (Bool, F64, u32) {
  (candidate.words.is_empty(), classifier.certainty(candidate.words), candidate.lot)
}

// Whether no comment that could train, has words and is still waiting is less certain than this
// one. That a certainty is never NaN is only tested.
spec fn is_least_certain(labeling: Labeling, classifier: Classifier, chosen: Comment) -> Bool {
  every other, rival in labeling.comments {
    if is_waiting(labeling, other, false)
        and not rival.words.is_empty()
        and not classifier.certainty(rival.words).is_nan() {
      not chosen.words.is_empty()
        and classifier.certainty(chosen.words) <= classifier.certainty(rival.words)
    }
  }
}

fn most_doubtful(labeling: Labeling, classifier: Classifier) -> Size? {
  claim if result is some(at) {
    is_waiting(labeling, at, false)
      and is_least_certain(labeling, classifier, labeling.comments[at])
  }

  unanswered(labeling, is_reserved: false).min_by(at => priority(labeling.comments[at], classifier))
}

// Every fifth question is for testing, until one kind runs out.
pub fn next_question(labeling: Labeling, classifier: Classifier) -> Size? {
  // Nobody is asked twice about a comment, and the questions end only when all are answered.
  claim if result is some(at) { at < labeling.comments.size and labeling.replies[at] is none }
  claim (result is none) == labeling.replies.all(reply => reply is not none)

  // It's of the kind whose turn it is, if any of that kind is left.
  spec is_test_turn = labeling.answers.size % 5 == 4
  claim every other in 0..labeling.comments.size {
    if is_waiting(labeling, other, is_test_turn) {
      result is some(at) and is_waiting(labeling, at, is_test_turn)
    }
  }

  // The test comments come in the order of their lots, whatever the classifier thinks of them.
  claim if result is some(at) and labeling.comments[at].is_reserved {
    every other in 0..labeling.comments.size {
      if is_waiting(labeling, other, true) {
        labeling.comments[at].lot <= labeling.comments[other].lot
      }
    }
  }

  claim if result is some(at) and not labeling.comments[at].is_reserved {
    is_least_certain(labeling, classifier, labeling.comments[at])
  }

  if (labeling.answers.size + 1) % test_share == 0 {
    next_for_testing(labeling) else most_doubtful(labeling, classifier)
  } else {
    most_doubtful(labeling, classifier) else next_for_testing(labeling)
  }
}
