// Counts the rows that the export gives to each topic.
import ./export { Verdict, verdict_for }
import ./sheet { Sheet }

// `topic` is none for the blank rows. `guessed` is how many of the rows have only a guess.
pub data Total { topic: Size?, rows: Size = 0, guessed: Size = 0 }

// Returns each topic's total, with the most rows first, and then the blank rows'.
pub fn count(source: Sheet, verdicts: [Verdict], topic_count: Size) -> List<Total> {
  var by_topic = List.filled_by(topic_count, topic => Total { topic })
  var blank = Total { topic: none }
  for row in source.rows {
    match verdict_for(row, verdicts) {
      :human(topic) => by_topic[topic].rows += 1
      :guess(guess) => {
        by_topic[guess.topic].rows += 1
        by_topic[guess.topic].guessed += 1
      }
      :blank => blank.rows += 1
    }
  }

  by_topic.sorted_by(total => -total.rows) + [blank]
}
