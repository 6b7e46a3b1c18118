// Measures the classifier on the labeled comments that it was never trained on.
import ./classifier { Classifier, Percent }
import ./labeling { Labeling }
import ./queue

// One test comment. `guess` is none if it was withheld.
pub data Trial { comment: Size, label: Size, guess: Size? }

// `skipped` is how many of the sample's comments were given no topic, and so aren't trials.
pub type Scorecard { pub readonly trials: List<Trial>, pub readonly skipped: Size = 0 }

// Whether it's a test comment that belongs to the random sample: either it was answered as a
// question, or no test comment that the queue would ask about first is still unanswered.
spec fn is_sampled(labeling: Labeling, at: Int) -> Bool {
  if at < 0 or at >= labeling.comments.size or not labeling.comments[at].is_reserved {
    return false
  }

  labeling.answers.any(answer => answer.comment == at and not answer.is_picked)
    or every other in 0..labeling.in_file {
      if labeling.comments[other].is_reserved and labeling.replies[other] is none {
        labeling.comments[at].lot < labeling.comments[other].lot
          or labeling.comments[at].lot == labeling.comments[other].lot and at < other
      }
    }
}

// Returns whether each comment is in the sample. People don't pick at random, so a test comment
// that was picked has to wait for its turn.
fn sample(labeling: Labeling) -> List<Bool> {
  claim result.size == labeling.comments.size
  claim every at, is_in in result { is_in == is_sampled(labeling, at) }

  asked =
    Set.of(labeling.answers.filter(answer => not answer.is_picked).map(answer => answer.comment))
  next = queue.next_for_testing(labeling)
  List.filled_by(labeling.comments.size, at => {
    comment = labeling.comments[at]
    is_early = next is some(due) and (comment.lot, at) >= (labeling.comments[due].lot, due)
    comment.is_reserved and (asked.has(at) or not is_early)
  })
}

pub fn measure(labeling: Labeling, classifier: Classifier, min_confidence: Percent) -> Scorecard {
  // The trials are the sample's comments that have a label, with the label that they have now.
  claim every trial in result.trials {
    trial.comment < labeling.comments.size
      and labeling.comments[trial.comment].is_reserved
      and is_sampled(labeling, trial.comment)
      and labeling.replies[trial.comment] == :topic(trial.label)
  }

  // Each of them is counted exactly once.
  claim every at in 0..labeling.comments.size {
    if is_sampled(labeling, at) and labeling.replies[at] is some(:topic(_)) {
      result.trials.any(trial => trial.comment == at)
    }
  }

  claim every later in 0..result.trials.size {
    every earlier in 0..later {
      result.trials[earlier].comment != result.trials[later].comment
    }
  }

  // A trial's guess is the classifier's, for that comment's words at the chosen confidence.
  claim every trial in result.trials {
    trial.guess == classifier.guess(labeling.comments[trial.comment].words, min_confidence)?.topic
  }

  // Nothing that the person only picked is scored while a test comment ahead of it is waiting.
  claim every trial in result.trials {
    if labeling.answers.all(answer => answer.comment != trial.comment or answer.is_picked) {
      every at, ahead in labeling.comments[..labeling.in_file] {
        if ahead.is_reserved and ahead.lot < labeling.comments[trial.comment].lot {
          labeling.replies[at] is not none
        }
      }
    }
  }

  claim result.trials.size == range_list(0, labeling.comments.size).count(at => {
    is_sampled(labeling, at) and labeling.replies[at] is some(:topic(_))
  })

  claim result.skipped == range_list(0, labeling.comments.size).count(at => {
    is_sampled(labeling, at) and labeling.replies[at] == :skipped
  })

  var trials = List<Trial>(), skipped: Size = 0
  for at, is_in in sample(labeling) {
    if not is_in { continue }
    reply = labeling.replies[at] else continue
    if reply is :topic(label) {
      guess = classifier.guess(labeling.comments[at].words, min_confidence)
      trials.push(Trial { comment: at, label, guess: guess?.topic })
    } else {
      skipped += 1
    }
  }

  Scorecard { trials, skipped }
}

// One cell of the table of confusions.
pub fn Scorecard.count(self, label: Size, guess: Size?) -> Int {
  @trials.count(trial => trial.label == label and trial.guess == guess)
}

pub fn Scorecard.right(self) -> Int { @trials.count(trial => trial.guess == trial.label) }

pub fn Scorecard.withheld(self) -> Int { @trials.count(trial => trial.guess is none) }

pub fn Scorecard.guessed(self) -> Int { @trials.size - @withheld() }

// `count` comments with this label were guessed to be another topic.
pub data MixUp { label: Size, guess: Size, count: Int }

// The commonest comes first.
pub fn Scorecard.mix_ups(self) -> List<MixUp> {
  claim every mix_up in result {
    mix_up.guess != mix_up.label and mix_up.count == @count(mix_up.label, mix_up.guess)
  }

  claim every trial in @trials {
    if trial.guess is some(guess) and guess != trial.label {
      result.any(mix_up => mix_up.label == trial.label and mix_up.guess == guess)
    }
  }

  claim result.sum(mix_up => mix_up.count) == @guessed() - @right()

  var counts = Map<(Size, Size), Int>()
  for done, trial in @trials {
    invariant every pair: (Size, Size) {
      (counts.get(pair) else 0)
        == if pair.0 == pair.1 {
          0
        } else {
          @trials[..done].count(each => each.label == pair.0 and each.guess == pair.1)
        }
    }

    invariant every each in @trials[..done] {
      if each.guess is some(guess) and guess != each.label { counts.has((each.label, guess)) }
    }

    invariant every pair, _ in counts { pair.0 != pair.1 }
    invariant counts.values().sum()
      == done
        - @trials[..done].count(each => each.guess is none)
        - @trials[..done].count(each => each.guess == each.label)

    if trial.guess is some(guess) and guess != trial.label {
      counts.increment((trial.label, guess))
    }
  }

  counts
    .map((pair, count) => MixUp { label: pair.0, guess: pair.1, count })
    .sorted_by(mix_up => (-mix_up.count, mix_up.label, mix_up.guess))
}
