// Counts the rows that the export gives to each topic.
import ./export { Verdict, verdict_for }
import ./sheet { Sheet }
import ./topics

// `topic` is none for the blank rows. `guessed` is how many of the rows have only a guess.
pub data Total { topic: Size?, rows: Size = 0, guessed: Size = 0 }

// The topic that the export gives to a row, or none if it's blank.
spec fn topic_of(row: sheet.Row, verdicts: [Verdict]) -> Size? {
  match try verdicts.get(try row.comment) {
    :human(topic) => topic
    :guess(guess) => guess.topic
    :blank => none
  }
}

spec fn is_labeled(row: sheet.Row, verdicts: [Verdict]) -> Bool {
  row.comment is some(at) and verdicts.get(at) is some(:human(_))
}

spec fn is_guessed(row: sheet.Row, verdicts: [Verdict]) -> Bool {
  row.comment is some(at) and verdicts.get(at) is some(:guess(_))
}

spec fn is_count_of(total: Total, rows: [sheet.Row], verdicts: [Verdict]) -> Bool {
  total.rows == rows.count(row => topic_of(row, verdicts) == total.topic)
    and total.guessed
      == rows.count(row => topic_of(row, verdicts) == total.topic and is_guessed(row, verdicts))
}

spec fn comes_before(a: Total, b: Total) -> Bool {
  a.topic is some(first)
    and if b.topic is some(second) { a.rows > b.rows or a.rows == b.rows and first < second }
}

// Whether there's a total for each topic and for the blanks, in order, and they count every row.
pub spec fn are_due(totals: [Total], source: Sheet, verdicts: [Verdict], topic_count: Int) -> Bool {
  totals.size == topic_count + 1
    and totals.last() is some(blank)
    and blank.topic is none
    and (every topic in 0..topic_count {
      any total in totals { total.topic == topic }
    })
    and (every total in totals {
      if total.topic is some(topic) { topic < topic_count }
    })
    and (every total in totals { is_count_of(total, source.rows, verdicts) })
    and totals.sum(total => total.rows) == source.rows.size
    and totals.sum(total => total.guessed) == source.rows.count(row => is_guessed(row, verdicts))
    and every at in 1..totals.size { comes_before(totals[at - 1], totals[at]) }
}

// Returns each topic's total, with the most rows first, and then the blank rows'.
pub fn count(source: Sheet, verdicts: [Verdict], topic_count: Size) -> List<Total> {
  claim are_due(result, source, verdicts, topic_count)

  var by_topic = List.filled_by(topic_count, topic => Total { topic })
  var blank = Total { topic: none }
  for done, row in source.rows {
    invariant by_topic.size == topic_count
    invariant every topic, total in by_topic {
      total.topic == topic and is_count_of(total, source.rows[..done], verdicts)
    }

    invariant blank.topic is none and is_count_of(blank, source.rows[..done], verdicts)
    invariant by_topic.sum(total => total.rows) + blank.rows == done
    invariant by_topic.sum(total => total.guessed)
      == source.rows[..done].count(row => is_guessed(row, verdicts))

    match verdict_for(row, verdicts) {
      :human(topic) => by_topic[topic].rows += 1
      :guess(guess) => {
        by_topic[guess.topic].rows += 1
        by_topic[guess.topic].guessed += 1
      }
      :blank => blank.rows += 1
    }
  }

  by_topic.sorted_by(total => -total.rows) + [blank]
}

// How many rows the export has of each kind.
pub data Coverage { human: Int, guessed: Int, blank: Int }

// Whether each number counts the rows of its kind, and together they count them all.
pub spec fn is_coverage_of(coverage: Coverage, rows: [sheet.Row], verdicts: [Verdict]) -> Bool {
  coverage.human == rows.count(row => is_labeled(row, verdicts))
    and coverage.guessed == rows.count(row => is_guessed(row, verdicts))
    and coverage.blank == rows.count(row => topic_of(row, verdicts) is none)
    and coverage.human + coverage.guessed + coverage.blank == rows.size
}

pub fn coverage(totals: [Total]) -> Coverage {
  blank = totals.last() else panic("there's always a total for the blank rows")
  guessed = totals.sum(total => total.guessed)
  Coverage {
    human: totals.sum(total => total.rows) - guessed - blank.rows,
    guessed,
    blank: blank.rows,
  }
}

// Whether an exported row has the topic's name in this column, or for none, an empty cell.
spec fn has_topic(cells: [Text], column: Int, topic: Size?, names: [Text]) -> Bool {
  if topic is some(at) { cells.get(column) == names.get(at) } else { cells.get(column) == "" }
}

// Whether a spreadsheet would count this total, given the topics' column. The sources' is the next.
pub spec fn is_found_in(total: Total, records: [List<Text>], column: Int, names: [Text]) -> Bool {
  total.rows == records.count(cells => has_topic(cells, column, total.topic, names))
    and total.guessed == records.count(cells => {
      has_topic(cells, column, total.topic, names) and cells.get(column + 1) == "guess"
    })
}

// Counting names is as good as counting topics, since no name is empty or the same as another.
pub proof fn names_count_as_topics_do(
  total: Total,
  source: Sheet,
  verdicts: [Verdict],
  records: [List<Text>],
  names: [Text],
) {
  require topics.are_usable(names) and if total.topic is some(topic) { topic < names.size }
  require is_count_of(total, source.rows, verdicts) and records.size == source.rows.size
  require every at, row in source.rows {
    if row.comment is some(own) {
      own < verdicts.size and export.is_marked(records[at], row, verdicts[own], names)
    } else {
      export.is_marked(records[at], row, :blank, names)
    }
  }

  spec column = source.header.size
  claim is_found_in(total, records, column, names)

  counts_match(
    source.rows,
    records,
    row => topic_of(row, verdicts) == total.topic,
    cells => has_topic(cells, column, total.topic, names),
  )
}

proof fn counts_match<A: Exact, B: Exact>(a: [A], b: [B], f: fn(A) -> Bool, g: fn(B) -> Bool) {
  require a.size == b.size and every at in 0..a.size { f(a[at]) == g(b[at]) }

  claim a.count(f) == b.count(g)

  if not a.is_empty() { counts_match(a[..a.size - 1], b[..b.size - 1], f, g) }
}
