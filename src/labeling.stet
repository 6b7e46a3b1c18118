// The answers that a person has given, and the word counts that follow from them.
import ./comment { Comment }
import ./tally { Tally, occurrences }

// A topic is a position in `tallies`.
pub type Reply = topic(Size) | skipped

// `comment` is a position in `comments`. A picked answer was given from the list, and not to a
// question.
pub data Answer { comment: Size, reply: Reply, is_picked: Bool = false }

pub type Labeling {
  pub readonly comments: Frozen<List<Comment>>,
  // The file has the first so many. The rest are out of the file: they were answered in an earlier
  // run, and have since been removed or edited.
  pub readonly in_file: Size,
  // In the order that they were given. One that's been replaced stays, for an undo to bring back.
  pub readonly answers: List<Answer>,
  // Each comment's present answer.
  pub readonly replies: List<Reply?>,
  pub readonly tallies: List<Tally>,
}
  claim @in_file <= @comments.size and @replies.size == @comments.size
  claim every answer in @answers {
    answer.comment < @replies.size and if answer.reply is :topic(topic) { topic < @tallies.size }
  }
  claim every at in 0..@replies.size { @replies[at] == latest_reply(@answers, at) }
  // Only a pick replaces an answer.
  claim every later in 0..@answers.size {
    every earlier in 0..later {
      @answers[later].is_picked or @answers[earlier].comment != @answers[later].comment
    }
  }

  // The tallies count the present labels of the comments that aren't reserved for testing, and
  // nothing else.
  claim are_counted(@tallies, @comments, @replies)

pub spec fn latest_reply(answers: [Answer], comment: Int) -> Reply? {
  claim (result is none) == every answer in answers { answer.comment != comment }
  claim if result is some(reply) {
    any answer in answers { answer.comment == comment and answer.reply == reply }
  }

  last = try answers.last()
  if last.comment == comment {
    last.reply
  } else {
    latest_reply(answers[..answers.size - 1], comment)
  }
}

proof fn latest_is_the_last(answers: [Answer], comment: Int) {
  claim every at, answer in answers {
    if answer.comment == comment
        and every later in at + 1..answers.size { answers[later].comment != comment } {
      latest_reply(answers, comment) == answer.reply
    }
  }

  if not answers.is_empty() { latest_is_the_last(answers[..answers.size - 1], comment) }
}

spec fn are_counted(tallies: [Tally], comments: [Comment], replies: [Reply?]) -> Bool {
  every topic in 0..tallies.size {
    tallies[topic].examples
        == range_list(0, comments.size).sum(at => Int(trains(comments, replies, at, topic)))
      and every word: Text {
        tallies[topic].count(word)
          == range_list(0, comments.size).sum(at => taught(comments, replies, at, topic, word))
      }
  }
}

spec fn trains(comments: [Comment], replies: [Reply?], at: Int, topic: Int) -> Bool {
  0 <= at < min(comments.size, replies.size)
    and replies[at] is some(:topic(chosen))
    and chosen == topic
    and not comments[at].is_reserved
}

// How much a comment adds to a topic's count of a word.
spec fn taught(comments: [Comment], replies: [Reply?], at: Int, topic: Int, word: Text) -> Int {
  claim result >= 0

  if trains(comments, replies, at, topic) { occurrences(comments[at].words, word) } else { 0 }
}

// `out_of_file` is how many of the comments, at the end, are out of the file.
pub fn Labeling.new(
  take comments: List<Comment>,
  topic_count: Size,
  out_of_file: Size = 0,
) -> Labeling {
  proved require out_of_file <= comments.size

  claim result.comments.value == old comments and result.tallies.size == topic_count
  claim result.answers.is_empty() and result.in_file == result.comments.size - out_of_file

  Labeling {
    replies: List.filled(comments.size, none),
    in_file: comments.size - out_of_file,
    comments: Frozen.of(comments),
    answers: [],
    tallies: List.filled(topic_count, Tally.new()),
  }
}

// Whether every comment in the file has an answer.
pub spec fn Labeling.is_finished(self) -> Bool {
  every at in 0..@in_file { @replies[at] is not none }
}

// Whether the comment is out of the file and its answer has been undone as well, so that a new run
// wouldn't have it.
pub fn Labeling.is_discarded(self, comment: Size) -> Bool {
  comment >= @in_file and @replies[comment] is none
}

// Picks don't count, so they don't move the turns that are for testing.
pub fn Labeling.question_number(self) -> Int { @answers.count(answer => not answer.is_picked) + 1 }

// Whether this is a pick or a first answer, to one of the comments and with one of the topics.
pub fn Labeling.accepts(self, answer: Answer) -> Bool {
  if answer.reply is :topic(topic) and topic >= @tallies.size { return false }
  answer.comment < @replies.size and (answer.is_picked or @replies[answer.comment] is none)
}

// Replaces a comment's present answer, and moves its words between the tallies to match.
fn set_reply(
  edit replies: List<Reply?>,
  edit tallies: List<Tally>,
  comments: [Comment],
  at: Size,
  reply: Reply?,
) {
  proved require at < replies.size and replies.size == comments.size
  proved require are_counted(tallies, comments, replies)

  claim replies.size == old replies.size and tallies.size == old tallies.size
  claim every other in 0..replies.size {
    replies[other] == if other == at { reply } else { (old replies)[other] }
  }

  claim are_counted(tallies, comments, replies)
  claim if comments[at].is_reserved { identical(tallies, old tallies) }

  spec before = replies
  if not comments[at].is_reserved {
    if replies[at] is some(:topic(topic)) { tallies[topic].forget(comments[at].words) }
    if reply is some(:topic(topic)) { tallies[topic].learn(comments[at].words) }
  }

  replies[at] = reply
  prove every topic in 0..tallies.size {
    tallies[topic].examples
      == range_list(0, comments.size).sum(each => Int(trains(comments, replies, each, topic)))
  } by {
    sum_differs_at(
      range_list(0, comments.size),
      at,
      each => Int(trains(comments, before, each, topic)),
      each => Int(trains(comments, replies, each, topic)),
    )
  }

  prove every topic in 0..tallies.size {
    every word: Text {
      tallies[topic].count(word)
        == range_list(0, comments.size).sum(each => taught(comments, replies, each, topic, word))
    }
  } by {
    sum_differs_at(
      range_list(0, comments.size),
      at,
      each => taught(comments, before, each, topic, word),
      each => taught(comments, replies, each, topic, word),
    )
  }
}

pub fn Labeling.record(edit self, answer: Answer) {
  require @accepts(answer)

  claim @answers == old @answers + [answer]
  claim @comments == old @comments and @tallies.size == old @tallies.size
  claim if @comments[answer.comment].is_reserved { identical(@tallies, old @tallies) }

  @answers.push(answer)
  set_reply(edit @replies, edit @tallies, @comments.value, answer.comment, answer.reply)
}

// Takes back the latest answer and returns it, or returns none if there are no answers.
pub fn Labeling.undo(edit self) -> Answer? {
  claim result == (old @answers).last()
  claim if result is some(undone) { old @answers == @answers + [undone] }
  claim if result is none { @answers.is_empty() }
  claim @comments == old @comments and @tallies.size == old @tallies.size

  answer = try @answers.pop()
  earlier = @answers.last_where(each => each.comment == answer.comment)?.reply
  proof latest_is_the_last(@answers, answer.comment)
  set_reply(edit @replies, edit @tallies, @comments.value, answer.comment, earlier)
  answer
}

// The counts depend only on the answers that stand. So any number of undos restores them exactly,
// and so does changing a label back, down to which words are known at all.
pub proof fn same_answers_give_same_counts(a: Labeling, b: Labeling) {
  require a.comments == b.comments and a.tallies.size == b.tallies.size
  require a.answers == b.answers or a.replies == b.replies

  claim have_same_counts(a, b)
}

pub spec fn have_same_counts(a: Labeling, b: Labeling) -> Bool {
  a.tallies.size == b.tallies.size and every topic in 0..a.tallies.size {
    a.tallies[topic].examples == b.tallies[topic].examples and every word: Text {
      a.tallies[topic].words.get(word) == b.tallies[topic].words.get(word)
    }
  }
}
