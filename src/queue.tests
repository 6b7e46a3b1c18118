import ./fixtures { reserved, trainable }
import ./labeling { Answer, Reply }

// Answers until the queue is empty, and returns the comments that it asked about.
fn questions(edit labeling: Labeling, reply: fn(Size) -> Reply) -> List<Size> {
  var asked = List<Size>()
  while next_question(labeling, Classifier.new(labeling.tallies)) is some(at) {
    asked.push(at)
    labeling.record(Answer { comment: at, reply: reply(at) })
  }

  asked
}

fn orders(count: Size) -> Labeling {
  Labeling.new(List.filled_by(count, number => Comment.new("order {number} {number % 3}")), 2)
}

test "it asks about the least certain comment" {
  var work = Labeling.new(
    [
      trainable("late parcel"),
      trainable("refund please"),
      trainable("late late parcel"),
      trainable("late refund"),
      trainable("refund"),
    ],
    2,
  )
  work.record(Answer { comment: 0, reply: :topic(0) })
  work.record(Answer { comment: 1, reply: :topic(1) })
  expect next_question(work, Classifier.new(work.tallies)) == 3
}

test "every fifth question is for testing, and each comment is asked about once" {
  var work = orders(100)
  asked = questions(edit work, at => :topic(at % 2))
  for turn, at in asked[..50] { expect work.comments[at].is_reserved == (turn % 5 == 4) }
  expect asked.sorted() == List.filled_by(100, at => at)
}

test "the test sample doesn't depend on what the classifier has learned" {
  var first = orders(100), second = orders(100)
  by_twos = questions(edit first, at => :topic(at % 2))
  by_halves = questions(edit second, at => :topic(at / 50))
  expect by_twos != by_halves

  sample = by_twos.filter(at => first.comments[at].is_reserved)
  expect sample == by_halves.filter(at => first.comments[at].is_reserved)
  expect not sample.is_sorted()
}

test "when one kind runs out, the other fills its turns" {
  var work = Labeling.new(List.filled_by(6, number => reserved("order {number}")), 2)
  expect questions(edit work, _ => :skipped).size == 6
  work = Labeling.new(List.filled_by(6, number => trainable("order {number}")), 2)
  expect questions(edit work, _ => :skipped).size == 6
}

test "a comment with no words comes last" {
  var work = Labeling.new([Comment.new("👍"), trainable("late"), trainable("refund")], 2)
  expect questions(edit work, _ => :topic(0)).last() == 0
}
