// A multinomial naive Bayes classifier with add-one smoothing. It's worked out afresh from the
// tallies, so no rounding error outlives an undo.
import ./tally { Tally }

pub type Percent = Int where 0 <= it <= 100

// `topic` is a position in the list of topics.
pub data Guess { topic: Size, confidence: Percent }

// What the classifier thinks, however unsure it is. This is private, so the only way to learn which
// topic it favors is `guess`, which applies the chosen confidence.
type Opinion { topic: Size, probability: F64 }

// Each list has an item for each topic.
pub type Classifier {
  is_trained: List<Bool>,
  log_priors: List<F64>,
  log_likelihoods: Map<Text, List<F64>>,
}

pub fn Classifier.new(tallies: [Tally]) -> Classifier {
  claim result.is_trained == tallies.map(tally => tally.examples > 0)
  claim every word, _ in result.log_likelihoods { tallies.any(tally => tally.count(word) > 0) }

  var vocabulary = Set<Text>()
  for tally in tallies {
    invariant every word in vocabulary { tallies.any(each => each.count(word) > 0) }

    vocabulary.extend(tally.words.keys())
  }

  totals = tallies.map(tally => F64(tally.words.values().sum() + vocabulary.size))

  var log_likelihoods = Map<Text, List<F64>>()
  for word in vocabulary {
    log_likelihoods[word] = List.filled_by(
      tallies.size,
      topic => (F64(tallies[topic].count(word) + 1) / totals[topic]).ln(),
    )
  }

  Classifier {
    is_trained: tallies.map(tally => tally.examples > 0),
    // The priors' common denominator cancels out in `opinion`.
    log_priors: tallies.map(tally => F64(tally.examples + 1).ln()),
    log_likelihoods,
  }
}

// Returns none if there's no evidence: there aren't two topics to compare, none of the words is
// known, or the topic that wins does so by smoothing alone.
fn Classifier.opinion(self, words: [Text]) -> Opinion? {
  claim if result is some(found) {
    @is_trained.get(found.topic) == true
      and @is_trained.count(is_trained => is_trained) >= 2
      and words.any(word => @log_likelihoods.has(word))
  }

  if @is_trained.count(is_trained => is_trained) < 2 { return none }

  var scores = copy @log_priors, has_known_word = false
  for word in words {
    likelihoods = @log_likelihoods.get(word) else continue
    has_known_word = true
    for topic, likelihood in likelihoods { scores[topic] += likelihood }
  }

  topic = try scores.find_max_by(score => score)
  if not has_known_word or not @is_trained[topic] { return none }

  // Subtracting the best score first keeps a long comment from underflowing.
  var total = 0.0
  for score in scores { total += (score - scores[topic]).exp() }
  Opinion { topic, probability: 1.0 / total }
}

// Returns the probability of the likeliest topic, or 0 if there's no evidence for any.
pub fn Classifier.certainty(self, words: [Text]) -> F64 { @opinion(words)?.probability else 0.0 }

// Logarithms can leave an exact 80% a hair short. This much of a percent makes up for that.
const rounding_error = 1e-10

// Rounds down. Smoothing gives every topic some chance, so a probability of 1 is a rounding error,
// and the true one is in the 99s.
fn to_percent(probability: F64) -> Percent {
  (probability * 100.0 + rounding_error).to_int_clamped(0, 99)
}

expect to_percent(0.799_999_999_99) == 79

fn Classifier.best_guess(self, words: [Text]) -> Guess? {
  opinion = try @opinion(words)
  Guess { topic: opinion.topic, confidence: to_percent(opinion.probability) }
}

// Returns the likeliest topic, or none if that's withheld.
pub fn Classifier.guess(self, words: [Text], min_confidence: Percent) -> Guess? {
  claim if result is some(guess) { guess.confidence >= min_confidence }
  claim result is none or result == @best_guess(words)
  claim if @best_guess(words) is some(best) and best.confidence >= min_confidence { result == best }

  best = try @best_guess(words)
  if best.confidence >= min_confidence { best } else { none }
}

// Whatever the arithmetic gives, a guess has evidence behind it, and is never called certain.
pub proof fn guesses_have_evidence(tallies: [Tally], words: [Text], min_confidence: Percent) {
  claim if Classifier.new(tallies).guess(words, min_confidence) is some(guess) {
    guess.confidence < 100
      and guess.topic < tallies.size
      and tallies[guess.topic].examples > 0
      and tallies.count(tally => tally.examples > 0) >= 2
      and words.any(word => tallies.any(tally => tally.count(word) > 0))
  }
}
