// Measures the classifier on the labeled comments that it was never trained on.
import ./classifier { Classifier, Percent }
import ./labeling { Labeling }

// One test comment. `guess` is none if it was withheld.
pub data Trial { comment: Size, label: Size, guess: Size? }

// `skipped` is how many test comments were given no topic, and so aren't trials.
pub type Scorecard { pub readonly trials: List<Trial>, pub readonly skipped: Size = 0 }

pub fn measure(labeling: Labeling, classifier: Classifier, min_confidence: Percent) -> Scorecard {
  // The trials are the reserved comments that have a label, with the label that the person gave.
  claim every trial in result.trials {
    trial.comment < labeling.comments.size
      and labeling.comments[trial.comment].is_reserved
      and labeling.replies[trial.comment] == :topic(trial.label)
  }

  // Each of them is counted exactly once.
  claim every at, comment in labeling.comments {
    if comment.is_reserved and labeling.replies[at] is some(:topic(_)) {
      result.trials.any(trial => trial.comment == at)
    }
  }

  claim every later in 0..result.trials.size {
    every earlier in 0..later {
      result.trials[earlier].comment != result.trials[later].comment
    }
  }

  // A trial's guess is the classifier's, for that comment's words at the chosen confidence.
  claim every trial in result.trials {
    trial.guess == classifier.guess(labeling.comments[trial.comment].words, min_confidence)?.topic
  }

  claim result.trials.size == labeling.answers.count(answer => {
    answer.reply is :topic(_) and labeling.comments[answer.comment].is_reserved
  })

  // Every other test comment that has an answer is counted as skipped.
  claim result.trials.size + result.skipped
    == labeling.answers.count(answer => labeling.comments[answer.comment].is_reserved)

  var trials = List<Trial>(), skipped: Size = 0
  for done, answer in labeling.answers {
    // Without this, proving that no comment is counted twice needs a long search.
    invariant every trial in trials {
      every later in done..labeling.answers.size {
        labeling.answers[later].comment != trial.comment
      }
    }

    answered = labeling.comments[answer.comment]
    if not answered.is_reserved { continue }
    if answer.reply is :topic(label) {
      guess = classifier.guess(answered.words, min_confidence)
      trials.push(Trial { comment: answer.comment, label, guess: guess?.topic })
    } else {
      skipped += 1
    }
  }

  Scorecard { trials, skipped }
}

// One cell of the table of confusions.
pub fn Scorecard.count(self, label: Size, guess: Size?) -> Int {
  @trials.count(trial => trial.label == label and trial.guess == guess)
}

pub fn Scorecard.right(self) -> Int { @trials.count(trial => trial.guess == trial.label) }

pub fn Scorecard.withheld(self) -> Int { @trials.count(trial => trial.guess is none) }

pub fn Scorecard.guessed(self) -> Int { @trials.size - @withheld() }

// `count` comments with this label were guessed to be another topic.
pub data MixUp { label: Size, guess: Size, count: Int }

// The commonest comes first.
pub fn Scorecard.mix_ups(self) -> List<MixUp> {
  claim every mix_up in result {
    mix_up.guess != mix_up.label and mix_up.count == @count(mix_up.label, mix_up.guess)
  }

  claim every trial in @trials {
    if trial.guess is some(guess) and guess != trial.label {
      result.any(mix_up => mix_up.label == trial.label and mix_up.guess == guess)
    }
  }

  claim result.sum(mix_up => mix_up.count) == @guessed() - @right()

  var counts = Map<(Size, Size), Int>()
  for done, trial in @trials {
    invariant every pair: (Size, Size) {
      (counts.get(pair) else 0)
        == if pair.0 == pair.1 {
          0
        } else {
          @trials[..done].count(each => each.label == pair.0 and each.guess == pair.1)
        }
    }

    invariant every each in @trials[..done] {
      if each.guess is some(guess) and guess != each.label { counts.has((each.label, guess)) }
    }

    invariant every pair, _ in counts { pair.0 != pair.1 }
    invariant counts.values().sum()
      == done
        - @trials[..done].count(each => each.guess is none)
        - @trials[..done].count(each => each.guess == each.label)

    if trial.guess is some(guess) and guess != trial.label {
      counts.increment((trial.label, guess))
    }
  }

  counts
    .map((pair, count) => MixUp { label: pair.0, guess: pair.1, count })
    .sorted_by(mix_up => (-mix_up.count, mix_up.label, mix_up.guess))
}
