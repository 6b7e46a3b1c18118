import ./fixtures { reserved, trainable }

fn four_comments() -> Labeling {
  Labeling.new(
    [
      trainable("late late parcel"),
      trainable("late refund"),
      reserved("secret parcel"),
      trainable("refund please"),
    ],
    2,
  )
}

test "a label trains its topic and no other" {
  var labeling = four_comments()
  labeling.record(Answer { comment: 0, reply: :topic(1) })
  expect labeling.tallies[1].examples == 1 and labeling.tallies[1].count("late") == 2
  expect labeling.tallies[0] == Tally.new()
}

test "a reserved comment and a skipped one train nothing" {
  var labeling = four_comments()
  labeling.record(Answer { comment: 2, reply: :topic(0) })
  labeling.record(Answer { comment: 0, reply: :skipped })
  expect labeling.answers.size == 2 and labeling.tallies == four_comments().tallies
}

test "a comment takes one answer as a question, with a topic that exists" {
  var labeling = four_comments()
  labeling.record(Answer { comment: 0, reply: :topic(1) })
  expect not labeling.accepts(Answer { comment: 0, reply: :topic(0) })
  expect not labeling.accepts(Answer { comment: 1, reply: :topic(2) })
  expect not labeling.accepts(Answer { comment: 4, reply: :skipped })
}

test "a pick replaces an answer, and moves its words to the new topic" {
  var labeling = four_comments()
  labeling.record(Answer { comment: 0, reply: :topic(1) })
  labeling.record(Answer { comment: 0, reply: :topic(0), is_picked: true })
  expect labeling.tallies[0].count("late") == 2 and labeling.tallies[1] == Tally.new()
  expect labeling.replies[0] == :topic(0) and labeling.question_number() == 2
}

fn counted_afresh(labeling: Labeling) -> List<Tally> {
  var tallies = List.filled(2, Tally.new())
  for at, comment in labeling.comments {
    if labeling.replies[at] is some(:topic(topic)) and not comment.is_reserved {
      tallies[topic].learn(comment.words)
    }
  }

  tallies
}

type Position = Int where 0 <= it < 4
type Topic = Int where 0 <= it < 2
type Step = label(Position, Topic, is_picked: Bool) | skip(Position, is_picked: Bool) | undo

test "each undo returns to exactly the state before its answer" (steps: List<Step>) {
  var labeling = four_comments(), earlier = List<Labeling>()
  for step in steps {
    answer = match step {
      :label(position, topic, is_picked) => Answer {
        comment: position,
        reply: :topic(topic),
        is_picked,
      }
      :skip(position, is_picked) => Answer { comment: position, reply: :skipped, is_picked }
      :undo => {
        expect (labeling.undo() is none) == earlier.is_empty()
        expect labeling == (earlier.pop() else four_comments())
        continue
      }
    }

    if labeling.accepts(answer) {
      earlier.push(labeling)
      labeling.record(answer)
      expect labeling.replies[answer.comment] == answer.reply
      expect labeling.tallies == counted_afresh(labeling)
    }
  }
}
