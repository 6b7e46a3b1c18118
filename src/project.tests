const two_topics: List<Text> = ["shipping", "billing"]

fn saved_work(names: List<Text> = two_topics) -> Saved {
  Saved {
    topics: names,
    min_confidence: 75,
    answers: [
      SavedAnswer { comment: "refund please", topic: "billing" },
      SavedAnswer { comment: "hello", topic: none },
      SavedAnswer { comment: "late parcel", topic: "shipping" },
    ],
  }
}

fn opened(lines: Str, saved: Saved = saved_work()) -> Project {
  Project.open(sheet.from_lines(lines), saved)
}

test "saved work comes back as it was, in the order for undoing" {
  project = opened("late parcel\nrefund please\nhello\nnew")
  expect project.labeling.replies == [:topic(0), :topic(1), :skipped, none]
  expect project.labeling.answers.map(answer => answer.comment) == [1, 2, 0]
  expect json.decode_saved<Saved>(json.encode(project.to_saved())) == saved_work()
}

test "labels follow their comments and topics into another order" {
  project =
    opened("new\nrefund please\nlate parcel\nhello", saved_work(["billing", "app", "shipping"]))
  expect project.labeling.replies == [none, :topic(0), :topic(2), :skipped]
}

test "the label of a comment that has left the file is kept" {
  project = opened("late parcel\nhello")
  expect project.stray_answers() == 1 and project.to_saved() == saved_work()
}

test "a topic that has labels can't be dropped" {
  expect opened("hello", saved_work(["shipping", "app"])) fails Problem.missing_topic("billing")
}

test "two answers for one comment are refused" {
  var saved = saved_work()
  saved.answers.push(SavedAnswer { comment: "hello", topic: "billing" })
  expect opened("hello", saved) fails Problem.answered_twice("hello")
}
