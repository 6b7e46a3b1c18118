// Chooses the comment to ask about next.
import ./classifier { Classifier }
import ./comment { Comment, test_share }
import ./labeling { Labeling }

fn unanswered(labeling: Labeling, is_reserved: Bool) -> List<Size> {
  var found = List<Size>()
  for at, candidate in labeling.comments {
    if labeling.replies[at] is none and candidate.is_reserved == is_reserved { found.push(at) }
  }

  found
}

// The classifier has no say here. If it did, the test would be of the hard comments and not of all.
fn next_for_testing(labeling: Labeling) -> Size? {
  unanswered(labeling, is_reserved: true).min_by(at => labeling.comments[at].lot)
}

// A comment with no words teaches nothing, so it comes last. Ties are drawn by lot.
fn priority(candidate: Comment, classifier: Classifier) -> (Bool, F64, u32) {
  (candidate.words.is_empty(), classifier.certainty(candidate.words), candidate.lot)
}

fn most_doubtful(labeling: Labeling, classifier: Classifier) -> Size? {
  unanswered(labeling, is_reserved: false).min_by(at => priority(labeling.comments[at], classifier))
}

// Every fifth question is for testing, until one kind runs out.
pub fn next_question(labeling: Labeling, classifier: Classifier) -> Size? {
  if (labeling.answers.size + 1) % test_share == 0 {
    next_for_testing(labeling) else most_doubtful(labeling, classifier)
  } else {
    most_doubtful(labeling, classifier) else next_for_testing(labeling)
  }
}
