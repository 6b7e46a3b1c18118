const two_topics: List<Text> = ["shipping", "billing"]

fn saved_work(names: List<Text> = two_topics) -> Saved {
  Saved {
    topics: names,
    min_confidence: 75,
    answers: [
      SavedAnswer { comment: "refund please", topic: "billing" },
      SavedAnswer { comment: "hello", topic: none },
      SavedAnswer { comment: "late parcel", topic: "shipping" },
    ],
  }
}

fn opened(lines: Str, saved: Saved = saved_work()) -> Project {
  Project.open(sheet.from_lines(lines), saved)
}

test "saved work comes back as it was, in the order for undoing" {
  project = opened("late parcel\nrefund please\nhello\nnew")
  expect project.labeling.replies == [:topic(0), :topic(1), :skipped, none]
  expect project.labeling.answers.map(answer => answer.comment) == [1, 2, 0]
  expect json.decode_saved<Saved>(json.encode(project.to_saved())) == saved_work()
}

test "labels follow their comments and topics into another order" {
  project =
    opened("new\nrefund please\nlate parcel\nhello", saved_work(["billing", "app", "shipping"]))
  expect project.labeling.replies == [none, :topic(0), :topic(2), :skipped]
}

test "the label of a comment that has left the file is kept" {
  project = opened("late parcel\nhello")
  expect project.answers_out_of_file() == 1 and project.to_saved() == saved_work()
}

test "a topic that has labels can't be dropped" {
  expect opened("hello", saved_work(["shipping", "app"])) fails Problem.missing_topic("billing")
}

test "two answers for one comment are refused" {
  var saved = saved_work()
  saved.answers.push(SavedAnswer { comment: "hello", topic: "billing" })
  expect opened("hello", saved) fails Problem.answered_twice("hello")
}

fn changed_work(names: List<Text> = two_topics) -> Saved {
  var saved = saved_work(names)
  saved.answers.push(SavedAnswer { comment: "refund please", topic: "shipping", picked: true })
  saved
}

test "a change is saved beside the answer that it replaced, which a later run can bring back" {
  var project = opened("late parcel\nhello", changed_work())
  expect json.decode_saved<Saved>(json.encode(project.to_saved())) == changed_work()
  expect project.labeling.replies[2] == :topic(0) and project.answers_out_of_file() == 1

  expect project.undo()?.is_picked == true
  expect project.labeling == opened("late parcel\nhello").labeling
}

test "a topic that an undo could bring back can't be dropped" {
  expect changed_work().has_label("shipping") and not changed_work().has_label("billing")
  expect opened("hello", changed_work(["shipping", "app"])) fails Problem.missing_topic("billing")
}

test "work from before there were picks is saved again as it was" {
  before = `{"topics":["a","b"],"min_confidence":90,"answers":[{"comment":"hi","topic":"a"}]}`
  expect json.encode(opened("hi", json.decode_saved<Saved>(before)).to_saved()) == before
}
