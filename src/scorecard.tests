import ./fixtures { reserved, trainable }
import ./labeling { Answer }

const shipping = 0
const billing = 1

fn scorecard_at(min_confidence: Percent) -> Scorecard {
  var work = Labeling.new(
    [
      trainable("late parcel"),
      trainable("refund please"),
      reserved("late late parcel parcel"),  // 16 to 1 for shipping
      reserved("late fee"),                 // 2 to 1 for shipping
      reserved("invoice"),
      reserved("refund skipped"),
      reserved("refund unasked"),
    ],
    2,
  )
  for comment, topic in [shipping, billing, shipping, billing, billing] {
    work.record(Answer { comment, reply: :topic(topic) })
  }

  work.record(Answer { comment: 5, reply: :skipped })
  measure(work, Classifier.new(work.tallies), min_confidence)
}

test "only the labeled test comments are scored, each in its own cell" {
  card = scorecard_at(0)
  expect card.trials.map(trial => trial.comment) == [2, 3, 4]
  expect card.count(shipping, shipping) == 1 and card.count(shipping, billing) == 0
  expect card.count(billing, shipping) == 1 and card.count(billing, none) == 1
  expect (card.right(), card.guessed(), card.withheld(), card.skipped) == (1, 2, 1, 1)
}

test "a withheld guess is neither right nor wrong" {
  card = scorecard_at(90)
  expect card.count(billing, shipping) == 0 and card.count(billing, none) == 2
  expect (card.right(), card.guessed(), card.withheld()) == (1, 1, 2)
}

test "mix-ups are the wrong guesses, the commonest first" {
  outcomes: List<(Size, Size?)> = [(0, 1), (2, 0), (1, 1), (2, 0), (1, none)]
  card = Scorecard { trials: outcomes.map(((label, guess)) => Trial { comment: 0, label, guess }) }
  expect card.mix_ups()
    == [MixUp { label: 2, guess: 0, count: 2 }, MixUp { label: 0, guess: 1, count: 1 }]
}
