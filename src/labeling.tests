import ./fixtures { reserved, trainable }

fn four_comments() -> Labeling {
  Labeling.new(
    [
      trainable("late late parcel"),
      trainable("late refund"),
      reserved("secret parcel"),
      trainable("refund please"),
    ],
    2,
  )
}

test "a label trains its topic and no other" {
  var labeling = four_comments()
  labeling.record(Answer { comment: 0, reply: :topic(1) })
  expect labeling.tallies[1].examples == 1 and labeling.tallies[1].count("late") == 2
  expect labeling.tallies[0] == Tally.new()
}

test "a reserved comment and a skipped one train nothing" {
  var labeling = four_comments()
  labeling.record(Answer { comment: 2, reply: :topic(0) })
  labeling.record(Answer { comment: 0, reply: :skipped })
  expect labeling.answers.size == 2 and labeling.tallies == four_comments().tallies
}

test "a comment takes one answer, with a topic that exists" {
  var labeling = four_comments()
  labeling.record(Answer { comment: 0, reply: :topic(1) })
  expect not labeling.accepts(Answer { comment: 0, reply: :topic(0) })
  expect not labeling.accepts(Answer { comment: 1, reply: :topic(2) })
  expect not labeling.accepts(Answer { comment: 4, reply: :skipped })
}

type Position = Int where 0 <= it < 4
type Topic = Int where 0 <= it < 2
type Step = label(Position, Topic) | skip(Position) | undo

test "each undo returns to exactly the state before its answer" (steps: List<Step>) {
  var labeling = four_comments(), earlier = List<Labeling>()
  for step in steps {
    answer = match step {
      :label(position, topic) => Answer { comment: position, reply: :topic(topic) }
      :skip(position) => Answer { comment: position, reply: :skipped }
      :undo => {
        expect (labeling.undo() is none) == earlier.is_empty()
        expect labeling == (earlier.pop() else four_comments())
        continue
      }
    }

    if labeling.accepts(answer) {
      earlier.push(labeling)
      labeling.record(answer)
    }
  }
}
