// A file of comments and the work that's been done on it, and the form in which that work is saved.
import json { Json }
import unicode
import ./classifier { Percent }
import ./comment { Comment }
import ./labeling { Answer, Labeling, Reply }
import ./sheet { Sheet }
import ./topics { Topics }

const usual_confidence = 90

pub type Project {
  pub readonly sheet: Frozen<Sheet>,
  pub readonly topics: Topics,
  pub readonly labeling: Labeling,
  pub min_confidence: Percent,
  // The last --column that was given. It's kept even while the file is a plain list.
  pub readonly column: Text?,
}
  claim @labeling.tallies.size == @topics.names.size

  // The labeling's comments are the sheet's, followed by any answered ones that are out of
  // the file. No text is there twice, so a saved answer can't go to another comment.
  claim @sheet.comments.size == @labeling.in_file
    and every at, text in @sheet.comments { @labeling.comments[at].text == text }
  claim every later in 0..@labeling.comments.size {
    every earlier in 0..later {
      @labeling.comments[earlier].text != @labeling.comments[later].text
    }
  }

// Comments and topics are saved as text, so that a label stays with its comment when the file or
// the topics are put in another order. The word counts aren't saved, since they follow from these.
pub data Saved {
  topics: List<Text>,
  min_confidence: Percent = usual_confidence,
  answers: List<SavedAnswer> = [],
  column: Text? = none,
}

// `topic` is none if the comment was skipped. `picked` is left out of a question's answer, so work
// with no picks is saved just as it was before there was a list.
pub data SavedAnswer { comment: Text, topic: Text?, picked: Bool? = none }

fn SavedAnswer.is_picked(self) -> Bool { @picked == true }

pub Saved is Json { is_saved = true }

// Whether a comment has this label now, as opposed to one that's been replaced.
pub fn Saved.has_label(self, topic: Str) -> Bool {
  var present = Map<Text, Text?>()
  for given in @answers { present[given.comment] = given.topic }
  present.any((_, label) => label == topic)
}

pub type Problem = missing_topic(Text) | answered_twice(Text)

// Whether `saved` has just the project's topics, column, confidence and answers, in the same order.
pub spec fn describes(saved: Saved, project: Project) -> Bool {
  saved.topics == project.topics.names
    and saved.column == project.column
    and saved.min_confidence == project.min_confidence
    and saved.answers.size == project.labeling.answers.size
    and every at, answer in project.labeling.answers {
      saved.answers[at].comment == project.labeling.comments[answer.comment].text
        and saved.answers[at].is_picked() == answer.is_picked
        and match answer.reply {
          :topic(topic) => saved.answers[at].topic == project.topics.names[topic]
          :skipped => saved.answers[at].topic is none
        }
    }
}

// What this program saves always has this form.
pub spec fn is_well_formed(saved: Saved) -> Bool {
  topics.are_usable(saved.topics)
    and (every given in saved.answers {
      if given.topic is some(name) { saved.topics.has(name) }
    })
    and every later in 0..saved.answers.size {
      every earlier in 0..later {
        saved.answers[later].is_picked()
          or saved.answers[earlier].comment != saved.answers[later].comment
      }
    }
}

// Whether the answer is for the saved one's comment, with its topic in any case of letters.
spec fn is_read_from(
  answer: Answer,
  given: SavedAnswer,
  comments: [Comment],
  names: [Text],
) -> Bool {
  answer.comment < comments.size
    and comments[answer.comment].text == given.comment
    and answer.is_picked == given.is_picked()
    and match answer.reply {
      :topic(topic) => topic < names.size
        and given.topic is some(name)
        and unicode.name_key(name) == unicode.name_key(names[topic])
      :skipped => given.topic is none
    }
}

// Whether the project has the saved confidence and answers, with none lost or moved to another
// comment or topic.
pub spec fn is_kept_in(saved: Saved, project: Project) -> Bool {
  project.min_confidence == saved.min_confidence
    and project.labeling.answers.size == saved.answers.size
    and every at, answer in project.labeling.answers {
      is_read_from(answer, saved.answers[at], project.labeling.comments.value, project.topics.names)
    }
}

// Gives each different text a position: first the sheet's, and then those that only `answers` has.
fn number_comments(source: Sheet, answers: [SavedAnswer]) -> Map<Text, Size> {
  claim every at, entry in result.entry_list() { entry.value == at }
  claim source.comments.size <= result.size
    and every at, text in source.comments { result.entry_list()[at].key == text }
  claim every given in answers { result.has(given.comment) }

  var positions = Map<Text, Size>()
  for done, text in source.comments {
    invariant positions.size == done
    invariant every at, entry in positions.entry_list() {
      entry.value == at and entry.key == source.comments[at]
    }

    positions[text] = done
  }

  for done, given in answers {
    invariant every at in 0..done { positions.has(answers[at].comment) }

    _ = positions.get_or_insert(given.comment, positions.size)
  }

  positions
}

pub fn Project.open(take source: Sheet, saved: Saved) -> Project {
  claim if succeeds {
    result.sheet.value == old source and result.column == saved.column
  }

  claim if is_well_formed(saved) { succeeds and describes(saved, result) }

  // This holds even if the topics have been changed.
  claim if succeeds { is_kept_in(saved, result) }

  chosen = Topics.new(saved.topics)
  positions = number_comments(source, saved.answers)
  out_of_file = positions.size - source.comments.size
  var work =
    Labeling.new(positions.keys().map(text => Comment.new(text)), chosen.names.size, out_of_file)
  spec comments = work.comments
  prove every at, entry in positions.entry_list() { comments[at].text == entry.key }

  // So each saved answer leads to the comment that has its own text.
  prove every given in saved.answers {
    positions[given.comment] < comments.size
      and comments[positions[given.comment]].text == given.comment
  }

  for done, given in saved.answers {
    invariant work.comments == comments and work.tallies.size == chosen.names.size
    invariant work.answers.size == done
    invariant every at, answer in work.answers {
      is_read_from(answer, saved.answers[at], comments.value, chosen.names)
    }

    var reply = Reply.skipped
    if given.topic is some(name) {
      reply = :topic(chosen.find(name) else fail Problem.missing_topic(name))
    }

    answer = Answer { comment: positions[given.comment], reply, is_picked: given.is_picked() }
    if not work.accepts(answer) { fail Problem.answered_twice(given.comment) }
    work.record(answer)
  }

  Project {
    sheet: Frozen.of(source),
    topics: chosen,
    labeling: work,
    min_confidence: saved.min_confidence,
    column: saved.column,
  }
}

pub fn Project.record(edit self, answer: Answer) {
  require @labeling.accepts(answer)

  claim @labeling.answers == old @labeling.answers + [answer]
  claim is_same_task(self, old self) and @min_confidence == old @min_confidence

  @labeling.record(answer)
}

pub fn Project.undo(edit self) -> Answer? {
  claim result == (old @labeling.answers).last()
  claim if result is some(undone) { old @labeling.answers == @labeling.answers + [undone] }
  claim is_same_task(self, old self) and @min_confidence == old @min_confidence

  @labeling.undo()
}

// Whether the two have the same file, column, comments and topics.
pub spec fn is_same_task(a: Project, b: Project) -> Bool {
  a.sheet == b.sheet
    and a.column == b.column
    and a.topics == b.topics
    and a.labeling.comments == b.labeling.comments
}

pub fn Project.to_saved(self) -> Saved {
  claim describes(result, self) and is_well_formed(result)

  answers = @labeling.answers.map(answer => SavedAnswer {
    comment: @labeling.comments[answer.comment].text,
    topic: if answer.reply is :topic(topic) { @topics.names[topic] } else { none },
    picked: if answer.is_picked { true } else { none },
  })

  Saved { topics: @topics.names, min_confidence: @min_confidence, answers, column: @column }
}

// Saved work always opens, and as it was saved, however the file of comments has changed.
pub proof fn saved_work_opens_as_it_was(project: Project, source: Sheet) {
  claim if project.to_saved() returns saved { not (Project.open(source, saved) fails _) }

  claim if project.to_saved() returns saved and Project.open(source, saved) returns reopened {
    describes(saved, project) and describes(saved, reopened)
  }
}

// How many present answers are for comments that are out of the file.
pub fn Project.answers_out_of_file(self) -> Int {
  @labeling.replies[@labeling.in_file..].count(reply => reply is not none)
}
