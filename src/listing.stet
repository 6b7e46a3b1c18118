// Finds the comments that match a search, a subset and a topic, and what the list says of each.
import ./classifier { Guess }
import ./comment { Comment }
import ./export { Verdict }
import ./labeling { Labeling }
import ./words

// Which comments the list has, and in what order. The screen calls this the list's view.
pub table Subset | title: Str {
  everything     | "all"
  labeled        | "labeled"
  skipped        | "skipped"
  guessed        | "guessed"
}

// `topic` is none for any topic.
pub data Filter { search: Text = "", subset: Subset = :everything, topic: Size? = none }

pub type Status = label(Size) | skipped | guess(Guess) | blank

// `comment` is a position in the labeling's comments.
pub data Line { comment: Size, status: Status }

// The subsets and the topics go by this too, so they can't give away a guess that it hides.
pub fn status(labeling: Labeling, verdicts: [Verdict], at: Size) -> Status {
  claim match labeling.replies[at] {
    some(:topic(topic)) => result == :label(topic)
    some(:skipped) => result == :skipped
    none => result is :guess(_) | :blank
  }

  claim if result is :guess(guess) {
    verdicts[at] == :guess(guess) and not labeling.comments[at].is_reserved
  }

  match (labeling.replies[at], verdicts[at]) {
    (some(:topic(topic)), _) => :label(topic)
    (some(:skipped), _) => :skipped
    (none, :guess(guess)) if not labeling.comments[at].is_reserved => :guess(guess)
    (none, _) => :blank
  }
}

table is_in_subset(subset: Subset, shown: Status) -> Bool {
  :everything | _         => true
  :labeled    | :label(_) => true
  :skipped    | :skipped  => true
  :guessed    | :guess(_) => true
  _           | _         => false
}

fn Status.topic(self) -> Size? {
  match self {
    :label(topic) => topic
    :guess(guess) => guess.topic
    :skipped | :blank => none
  }
}

fn has_words_starting(comment: Comment, starts: [Text]) -> Bool {
  starts.all(start => comment.different_words.any(word => word.starts_with(start)))
}

// Given lines in the file's order, returns them in the subset's.
fn in_order(lines: [Line], subset: Subset, labeling: Labeling) -> List<Line> {
  claim is_permutation(result, lines)

  var last_answered = List.filled(labeling.comments.size, 0)
  for turn, answer in labeling.answers { last_answered[answer.comment] = turn }

  lines.sorted_by(line => match (subset, line.status) {
    (:labeled | :skipped, _) => -last_answered[line.comment]
    (:guessed, :guess(guess)) => guess.confidence
    else => 0
  })
}

// `verdicts` are the export's, with one for each comment.
pub fn find(labeling: Labeling, verdicts: [Verdict], filter: Filter) -> List<Line> {
  claim every line in result {
    line.comment < labeling.comments.size
      and line.status == status(labeling, verdicts, line.comment)
  }

  starts = words.split(filter.search)
  var lines = List<Line>()
  for at, comment in labeling.comments {
    shown = status(labeling, verdicts, at)
    is_match = is_in_subset(filter.subset, shown)
      and (filter.topic is none or shown.topic() == filter.topic)
      and has_words_starting(comment, starts)
    if is_match and not labeling.is_discarded(at) {
      lines.push(Line { comment: at, status: shown })
    }
  }

  in_order(lines, filter.subset, labeling)
}
