import ./comment { Comment }
import ./fixtures { reserved, trainable }
import ./labeling { Answer }

const shipping = 0
const billing = 1

fn scorecard_at(min_confidence: Percent) -> Scorecard {
  var work = Labeling.new(
    [
      trainable("late parcel"),
      trainable("refund please"),
      reserved("late late parcel parcel"),  // 16 to 1 for shipping
      reserved("late fee"),                 // 2 to 1 for shipping
      reserved("invoice"),
      reserved("refund skipped"),
      reserved("refund unasked"),
    ],
    2,
  )
  for comment, topic in [shipping, billing, shipping, billing, billing] {
    work.record(Answer { comment, reply: :topic(topic) })
  }

  work.record(Answer { comment: 5, reply: :skipped })
  measure(work, Classifier.new(work.tallies), min_confidence)
}

test "only the labeled test comments are scored, each in its own cell" {
  card = scorecard_at(0)
  expect card.trials.map(trial => trial.comment) == [2, 3, 4]
  expect card.count(shipping, shipping) == 1 and card.count(shipping, billing) == 0
  expect card.count(billing, shipping) == 1 and card.count(billing, none) == 1
  expect (card.right(), card.guessed(), card.withheld(), card.skipped) == (1, 2, 1, 1)
}

test "a withheld guess is neither right nor wrong" {
  card = scorecard_at(90)
  expect card.count(billing, shipping) == 0 and card.count(billing, none) == 2
  expect (card.right(), card.guessed(), card.withheld()) == (1, 1, 2)
}

test "mix-ups are the wrong guesses, the commonest first" {
  outcomes: List<(Size, Size?)> = [(0, 1), (2, 0), (1, 1), (2, 0), (1, none)]
  card = Scorecard { trials: outcomes.map(((label, guess)) => Trial { comment: 0, label, guess }) }
  expect card.mix_ups()
    == [MixUp { label: 2, guess: 0, count: 2 }, MixUp { label: 0, guess: 1, count: 1 }]
}

// They're in the order that they'd be asked in.
fn test_comments(count: Size) -> List<Comment> {
  List.filled_by(count, number => reserved("order {number}")).sorted_by(comment => comment.lot)
}

// The comments that are scored, and the number that count as skipped.
fn counted(work: Labeling) -> (List<Size>, Size) {
  card = measure(work, Classifier.new(work.tallies), 0)
  (card.trials.map(trial => trial.comment), card.skipped)
}

test "a picked test comment counts only while none before it is unanswered" {
  var work = Labeling.new(test_comments(4), 2)
  work.record(Answer { comment: 2, reply: :topic(billing), is_picked: true })
  work.record(Answer { comment: 1, reply: :skipped, is_picked: true })
  expect counted(work) == ([], 0)

  work.record(Answer { comment: 0, reply: :topic(billing), is_picked: each(true, false) })
  expect counted(work) == ([0, 2], 1)
  _ = work.undo()
  expect counted(work) == ([], 0)
}

// This happens when the file gains a test comment that comes before it.
test "one that was answered as a question counts even out of turn, with its present answer" {
  var work = Labeling.new(test_comments(2), 2)
  work.record(Answer { comment: 1, reply: :skipped })
  expect counted(work) == ([], 1)
  work.record(Answer { comment: 1, reply: :topic(billing), is_picked: true })
  expect counted(work) == ([1], 0)
}

test "an unanswered test comment that has left the file holds up no other" {
  var work = Labeling.new(test_comments(2).reversed(), 2, out_of_file: 1)
  work.record(Answer { comment: 0, reply: :topic(billing), is_picked: true })
  expect counted(work) == ([0], 0)
}

type Position = Int where 0 <= it < 6
type Step = pick(Position) | ask | undo

test "whatever is picked, the scored comments are the first so many in the fixed order" (
  steps: List<Step>,
) {
  var work = Labeling.new(test_comments(6), 2)
  for step in steps {
    match step {
      :pick(comment) => work.record(Answer { comment, reply: :topic(billing), is_picked: true })
      :ask => if queue.next_for_testing(work) is some(comment) {
        work.record(Answer { comment, reply: :topic(shipping) })
      }
      :undo => { _ = work.undo() }
    }

    first_gap = work.replies.find_where(reply => reply is none) else 6
    expect counted(work).0 == List.filled_by(first_gap, at => at)
  }
}
