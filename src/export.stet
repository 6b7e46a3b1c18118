// Gives every row of the file a human label, a confident guess or a blank.
import csv
import unicode
import ./classifier { Classifier, Guess, Percent }
import ./labeling { Labeling }
import ./sheet { Sheet }

pub type Verdict = human(Size) | guess(Guess) | blank

// Returns a verdict for each comment.
pub fn verdicts(
  labeling: Labeling,
  classifier: Classifier,
  min_confidence: Percent,
) -> List<Verdict> {
  claim result.size == labeling.comments.size

  // A person's label is passed off as nothing else, and nothing else is passed off as one.
  claim every at, verdict in result {
    if labeling.replies[at] is some(:topic(topic)) {
      verdict == :human(topic)
    } else {
      verdict is not :human(_)
    }
  }

  claim every verdict in result {
    if verdict is :guess(guess) { guess.confidence >= min_confidence }
  }

  // Nothing is guessed that the person has answered.
  claim every at, verdict in result {
    if verdict is :guess(_) { labeling.replies[at] is none }
  }

  // A guess is the classifier's own, for that comment's words.
  claim every at, verdict in result {
    if verdict is :guess(guess) {
      classifier.guess(labeling.comments[at].words, min_confidence) == guess
    }
  }

  // Nothing is left blank that the classifier would guess, unless it was skipped.
  claim every at, verdict in result {
    if verdict is :blank and labeling.replies[at] != :skipped {
      classifier.guess(labeling.comments[at].words, min_confidence) is none
    }
  }

  var found = List<Verdict>()
  for at, comment in labeling.comments {
    if labeling.replies[at] is some(:topic(topic)) {
      found.push(:human(topic))
    } else if labeling.replies[at] == :skipped {
      found.push(:blank)
    } else if classifier.guess(comment.words, min_confidence) is some(guess) {
      found.push(:guess(guess))
    } else {
      found.push(:blank)
    }
  }

  found
}

// A row whose comment is empty is left blank.
pub fn verdict_for(row: sheet.Row, verdicts: [Verdict]) -> Verdict {
  if row.comment is some(at) { verdicts[at] } else { :blank }
}

// The cells that the export adds to a row.
data Marks { topic: Text = "", source: Text = "", confidence: Text = "" }

fn marks(verdict: Verdict, topics: [Text]) -> Marks {
  claim (result.source == "guess") == (verdict is :guess(_))
  claim (result.source == "human") == (verdict is :human(_))
  claim if verdict is :blank { result == Marks {} }
  claim if verdict is :human(topic) { result.topic == topics[topic] and result.confidence == "" }
  claim if verdict is :guess(guess) {
    result.topic == topics[guess.topic] and result.confidence == "{guess.confidence}%"
  }

  match verdict {
    :human(topic) => Marks { topic: topics[topic], source: "human" }
    :guess(guess) => Marks {
      topic: topics[guess.topic],
      source: "guess",
      confidence: "{guess.confidence}%",
    }
    :blank => Marks {}
  }
}

// If the file has a column with one of these names, as an earlier export does, all three are
// numbered, so that a topic can't be read beside the wrong source.
fn added_columns(header: [Text]) -> List<Text> {
  claim result.size == 3

  taken = Set.of(header.map(title => unicode.name_key(title)))
  var names: List<Text> = ["topic", "source", "confidence"], number = 1
  while names.any(name => taken.has(name)) {
    number += 1
    names = ["topic_{number}", "source_{number}", "confidence_{number}"]
  }

  names
}

// Returns the header, and then each of the file's rows once and in order, with its comment's marks.
pub fn rows(source: Sheet, verdicts: [Verdict], topics: [Text]) -> List<List<Text>> {
  claim result.size == source.rows.size + 1 and source.header.is_prefix_of(result[0])
  claim every cells in result { cells.size == source.header.size + 3 }
  claim every at, row in source.rows {
    is_marked(
      result[at + 1],
      row,
      if row.comment is some(own) { verdicts[own] } else { :blank },
      topics,
    )
  }

  var found: List<List<Text>> = [source.header + added_columns(source.header)]
  for row in source.rows {
    added = marks(verdict_for(row, verdicts), topics)
    found.push(row.cells + [added.topic, added.source, added.confidence])
  }

  found
}

// Whether the cells are the row's own, followed by the verdict's topic, source and confidence.
pub spec fn is_marked(cells: [Text], row: sheet.Row, verdict: Verdict, topics: [Text]) -> Bool {
  size = row.cells.size
  cells.size == size + 3 and cells[..size] == row.cells and match verdict {
    :human(topic) =>
      topics.get(topic) == cells[size] and cells[size + 1] == "human" and cells[size + 2] == ""
    :guess(guess) => topics.get(guess.topic) == cells[size]
      and cells[size + 1] == "guess"
      and cells[size + 2] == "{guess.confidence}%"
    :blank => cells[size] == "" and cells[size + 1] == "" and cells[size + 2] == ""
  }
}

// The writer would double some of a cell's own apostrophes, for a reader that takes its marks off.
// So they pass through it as a code that, like them, can't start a formula or be part of a number.
fn hide_apostrophes(cell: Str) -> Text { cell.replace("\0", "\0z").replace("'", "\0a") }
fn show_apostrophes(text: Str) -> Text { text.replace("\0a", "'").replace("\0z", "\0") }

pub fn to_csv(records: [List<Text>], separator: csv.Separator) -> Text {
  // The writer is given each row once and in order, and the result is what it wrote.
  claim before csv.Writer.write_row(_, cells) {
    records.get(csv.Writer.write_row.calls.size) is some(own) and cells == own.map(hide_apostrophes)
  }

  claim csv.Writer.write_row.calls.size == records.size
  claim last csv.Writer.take_text returned written
    and result == "\u{feff}{show_apostrophes(written)}"

  // Customers wrote these cells, so a spreadsheet mustn't run one as a formula.
  var writer = csv.Writer.for_people(separator)
  for cells in records { writer.write_row(cells.map(hide_apostrophes)) }

  // Excel needs this mark to read the file as UTF-8.
  "\u{feff}{show_apostrophes(writer.take_text())}"
}
