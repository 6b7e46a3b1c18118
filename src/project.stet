// A file of comments and the work that's been done on it, and the form in which that work is saved.
import json { Json }
import ./classifier { Percent }
import ./comment { Comment }
import ./labeling { Answer, Labeling, Reply }
import ./sheet { Sheet }
import ./topics { Topics }

const usual_confidence = 90

pub data Project {
  sheet: Frozen<Sheet>,
  topics: Topics,
  // Its comments are the sheet's, followed by any that were answered and have since left the file.
  labeling: Labeling,
  min_confidence: Percent,
}

// Comments and topics are saved as text, so that a label stays with its comment when the file or
// the topics are put in another order. The word counts aren't saved, since they follow from these.
pub data Saved {
  topics: List<Text>,
  min_confidence: Percent = usual_confidence,
  answers: List<SavedAnswer> = [],
}

// `topic` is none if the comment was skipped.
pub data SavedAnswer { comment: Text, topic: Text? }

pub Saved is Json { is_saved = true }

pub type Problem = missing_topic(Text) | answered_twice(Text)

pub fn Project.open(take source: Sheet, saved: Saved) -> Project {
  chosen = Topics.new(saved.topics)
  var positions = Map<Text, Size>()
  for text in source.comments + saved.answers.map(answer => answer.comment) {
    _ = positions.get_or_insert(text, positions.size)
  }

  var work = Labeling.new(positions.keys().map(text => Comment.new(text)), chosen.names.size)
  for given in saved.answers {
    var reply = Reply.skipped
    if given.topic is some(name) {
      reply = :topic(chosen.find(name) else fail Problem.missing_topic(name))
    }

    answer = Answer { comment: positions[given.comment], reply }
    if not work.accepts(answer) { fail Problem.answered_twice(given.comment) }
    work.record(answer)
  }

  Project {
    sheet: Frozen.of(source),
    topics: chosen,
    labeling: work,
    min_confidence: saved.min_confidence,
  }
}

pub fn Project.to_saved(self) -> Saved {
  answers = @labeling.answers.map(answer => SavedAnswer {
    comment: @labeling.comments[answer.comment].text,
    topic: if answer.reply is :topic(topic) { @topics.names[topic] } else { none },
  })

  Saved { topics: @topics.names, min_confidence: @min_confidence, answers }
}

// How many answers are for comments that the file no longer has.
pub fn Project.stray_answers(self) -> Int {
  @labeling.answers.count(answer => answer.comment >= @sheet.comments.size)
}
