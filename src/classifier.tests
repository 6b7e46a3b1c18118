import ./words

// Each example is a topic and a comment.
fn trained(topic_count: Size, examples: [(Size, Str)]) -> Classifier {
  var tallies = List.filled(topic_count, Tally.new())
  for (topic, text) in examples { tallies[topic].learn(words.split(text)) }
  Classifier.new(tallies)
}

// Smoothed, "refund" is 3/7 of topic 0 and 1/6 of topic 1, and "late" is 1/7 and 2/6.
fn refunds_and_parcels() -> Classifier {
  trained(2, [(0, "refund refund please"), (1, "late parcel")])
}

test "the confidence is the probability by Bayes' rule, rounded down" {
  classifier = refunds_and_parcels()
  expect (classifier.certainty(["refund"]) - 18.0 / 25.0).abs() < 1e-12
  expect classifier.guess(["refund", "late"], 0) == Guess { topic: 0, confidence: 52 }  // 108/206
  expect classifier.guess(["late", "late"], 0) == Guess { topic: 1, confidence: 84 }    // 196/232
}

test "a guess is given at the chosen confidence, and withheld just above it" {
  expect refunds_and_parcels().guess(["late", "late"], 84) is not none
  expect refunds_and_parcels().guess(["late", "late"], 85) is none
}

test "a word that no example had changes nothing" {
  classifier = refunds_and_parcels()
  expect classifier.certainty(["late", "again"]) == classifier.certainty(["late"])
}

test "there's no guess without evidence, even at a confidence of 0" {
  expect trained(2, []).guess(["late"], 0) is none
  expect trained(2, [(0, "late")]).guess(["late"], 0) is none
  expect refunds_and_parcels().guess([], 0) is none
  expect refunds_and_parcels().guess(["hello"], 0) is none
}

// Phones send these emoji with U+FE0F after them, which asks for color.
test "an emoji is no evidence, and doesn't hide the word beside it" {
  classifier = trained(2, [(0, "love it ❤\u{fe0f}"), (1, "broken again")])
  expect classifier.guess(words.split("☹\u{fe0f}"), 0) is none
  expect classifier.guess(words.split("⚠\u{fe0f}Broken"), 0)?.topic == 1
}

test "a topic that has no examples is never guessed" {
  // Smoothing gives topic 2 a quarter for each word, which beats both of the others here.
  classifier = trained(3, [(0, "a a a a a a a a b"), (1, "c c c c c c c c d")])
  expect classifier.guess(["b", "d", "b", "d"], 0) is none
}

test "a very long comment doesn't underflow, and is never quite certain" {
  long = words.split("late ".repeat(10_000))
  expect refunds_and_parcels().guess(long, 99) == Guess { topic: 1, confidence: 99 }
  expect refunds_and_parcels().guess(long, 100) is none
}

type Word = a | b | c | d | e
type Topic = Int where 0 <= it < 3
type Phrase = List<Word> where it.size <= 8
type Examples = List<(Topic, Phrase)> where it.size <= 12

// The textbook formula, worked out from the examples themselves with no counts or logarithms.
fn plain_probabilities(examples: Examples, comment: Phrase) -> List<F64> {
  known = Word.all.filter(word => examples.any(example => example.1.has(word)))
  joint = List.filled_by(3, topic => {
    own = examples.filter(example => example.0 == topic)
    text = own.flat_map(example => example.1)
    var product = F64(own.size + 1) / F64(examples.size + 3)
    for word in comment.filter(word => known.has(word)) {
      product *= F64(text.count(other => other == word) + 1) / F64(text.size + known.size)
    }

    product
  })

  joint.map(each => each / (joint[0] + joint[1] + joint[2]))
}

fn spelled(phrase: Phrase) -> List<Text> { phrase.map(word => "{word.name}") }

test "it agrees with the textbook formula" (more: Examples, comment: Phrase) {
  starters: Examples = [(0, [:a]), (1, [:b]), (2, [:c])]
  examples = starters + more.first_items(9)
  var tallies = List.filled(3, Tally.new())
  for (topic, phrase) in examples { tallies[topic].learn(spelled(phrase)) }

  expected = plain_probabilities(examples, comment)
  opinion = Classifier.new(tallies).opinion(spelled(comment))
  expect (opinion is not none) == comment.any(word => examples.any(example => example.1.has(word)))
  if opinion is some(found) {
    expect (found.probability - expected[found.topic]).abs() < 1e-9
    expect expected.all(other => other < found.probability + 1e-9)
  }
}

// The queue's claim about ties leaves out a certainty that's NaN.
test "a certainty is a probability, even with no examples or no words" (
  examples: Examples,
  comment: Phrase,
) {
  var tallies = List.filled(3, Tally.new())
  for (topic, phrase) in examples { tallies[topic].learn(spelled(phrase)) }
  expect 0.0 <= Classifier.new(tallies).certainty(spelled(comment)) <= 1.0
}

// Each topic's share of the probability, as a whole number. Two topics have an example with these
// counts of "a" and "b", and the comment has the word "a" so many times.
fn exact_shares(counts: [(Int, Int)], repeats: Int) -> List<Int> {
  List.filled_by(2, topic => {
    (own, other) = (counts[topic], counts[1 - topic])
    ((own.0 + 1) * (other.0 + other.1 + 2)).pow(repeats)
  })
}

// Small counts often give a probability that's just a whole percent, such as 4 to 1, where the
// least rounding error would change what's shown and what's withheld.
test "the confidence is the exact probability rounded down, for all small counts" {
  for code in 0..6.pow(4) {
    counts = [(code % 6 + 1, code / 6 % 6), (code / 36 % 6, code / 216 + 1)]
    texts = counts.map(((a, b)) => "a ".repeat(a) + "b ".repeat(b))
    classifier = trained(2, [(0, texts[0]), (1, texts[1])])
    for repeats in 1..=3 {
      shares = exact_shares(counts, repeats)
      best = max(shares[0], shares[1])
      guess = classifier.guess(words.split("a ".repeat(repeats)), 0) else panic("a is known")
      expect (counts, repeats, shares[guess.topic], Int(guess.confidence))
        == (counts, repeats, best, best * 100 / (shares[0] + shares[1]))
    }
  }
}
