import ./fixtures { reserved, trainable }
import ./labeling { Answer, Reply }

fn found(work: Labeling, filter: Filter, verdicts: [Verdict]) -> List<Size> {
  find(work, verdicts, filter).map(line => line.comment)
}

fn finds(search: Str, text: Str) -> Bool {
  found(Labeling.new([Comment.new(text)], 2), Filter { search }, [:blank]) == [0]
}

test "each typed word has to start one of the comment's words" {
  expect finds("TWI par", "parcel was charged twice") and finds("par parcel", "parcel")
  expect not finds("arcel", "parcel") and not finds("parcels", "parcel")
  expect not finds("parcel late", "parcel was charged twice")
}

test "a search has words as the classifier sees them" {
  expect finds("can't", "I cant") and finds("cant", "I can’t") and not finds("t", "I can't")
  expect finds("#42,ord", "(order 4217)") and finds("CAFE\u{301}", "cafés")
  expect finds(each("", " ", "?! 👍"), each("late", "👍"))
}

fn guess_of(topic: Size, confidence: Int) -> Verdict { :guess(Guess { topic, confidence }) }

fn four_orders(out_of_file: Size = 0) -> Labeling {
  Labeling.new(List.filled_by(4, number => trainable("order {number}")), 2, out_of_file)
}

test "guesses are listed from the least confident, with ties in the file's order" {
  verdicts: List<Verdict> = [guess_of(0, 90), guess_of(1, 60), :blank, guess_of(0, 60)]
  expect found(four_orders(), Filter { subset: :guessed }, verdicts) == [1, 3, 0]
  expect found(four_orders(), Filter { subset: :guessed, topic: 0 }, verdicts) == [3, 0]
  expect found(four_orders(), Filter { search: "0", subset: :guessed, topic: 0 }, verdicts) == [0]
  expect found(four_orders(), Filter {}, verdicts) == [0, 1, 2, 3]
}

const no_guesses: List<Verdict> = [:blank, :blank, :blank, :blank]

test "labels and skips are listed from the latest answer or change, which an undo takes back" {
  (subset, reply) = each((Subset.labeled, Reply.topic(0)), (Subset.skipped, Reply.skipped))
  var work = four_orders()
  work.record(Answer { comment: 1, reply: :topic(1) })
  for comment in [2, 0, 1] { work.record(Answer { comment, reply, is_picked: true }) }
  expect found(work, Filter { subset }, no_guesses) == [1, 0, 2]

  _ = work.undo()
  expected: List<Size> = if subset is :labeled { [0, 2, 1] } else { [0, 2] }
  expect found(work, Filter { subset }, no_guesses) == expected
}

test "a comment that has left the file is listed only while it has an answer" {
  var work = four_orders(out_of_file: 1)
  work.record(Answer { comment: 3, reply: :skipped })
  expect found(work, Filter {}, no_guesses) == [0, 1, 2, 3]
  _ = work.undo()
  expect found(work, Filter {}, no_guesses) == [0, 1, 2]
}

test "no subset or topic gives away a test comment's guess" {
  work = Labeling.new([reserved("late")], 2)
  choices: List<Size?> = [none, 0, 1]
  filter = Filter { subset: each(Subset.all), topic: each(choices) }
  expect find(work, [guess_of(each(0, 1), 99)], filter) == find(work, [:blank], filter)
}
