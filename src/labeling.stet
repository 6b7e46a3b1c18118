// The answers that a person has given, and the word counts that follow from them.
import ./comment { Comment }
import ./tally { Tally, occurrences }

// A topic is a position in `tallies`.
pub type Reply = topic(Size) | skipped

// `comment` is a position in `comments`.
pub data Answer { comment: Size, reply: Reply }

pub type Labeling {
  pub readonly comments: Frozen<List<Comment>>,
  // The file has the first so many. The rest were answered in an earlier run, and have since left
  // it.
  pub readonly in_file: Size,
  // In the order that they were given.
  pub readonly answers: List<Answer>,
  // The same answers, with a place for each comment.
  pub readonly replies: List<Reply?>,
  pub readonly tallies: List<Tally>,
}
  claim @in_file <= @comments.size and @replies.size == @comments.size
  claim every answer in @answers {
    answer.comment < @replies.size and @replies[answer.comment] == answer.reply
  }
  claim every at in 0..@replies.size {
    @replies[at] is none or @answers.any(answer => answer.comment == at)
  }
  claim every later in 0..@answers.size {
    every earlier in 0..later { @answers[earlier].comment != @answers[later].comment }
  }
  claim every reply in @replies {
    if reply is some(:topic(topic)) { topic < @tallies.size }
  }

  // The tallies count the labeled comments that aren't reserved for testing, and nothing else.
  claim every topic in 0..@tallies.size {
    @tallies[topic].examples == @answers.count(answer => trains(@comments, answer, topic))
  }
  claim every topic in 0..@tallies.size {
    every word: Text {
      @tallies[topic].count(word) == @answers.sum(answer => taught(@comments, answer, topic, word))
    }
  }

spec fn trains(comments: [Comment], answer: Answer, topic: Int) -> Bool {
  answer.reply is :topic(chosen)
    and chosen == topic
    and answer.comment < comments.size
    and not comments[answer.comment].is_reserved
}

// How much an answer adds to a topic's count of a word.
spec fn taught(comments: [Comment], answer: Answer, topic: Int, word: Text) -> Int {
  claim result >= 0

  if trains(comments, answer, topic) {
    occurrences(comments[answer.comment].words, word)
  } else {
    0
  }
}

// The last `strays` comments have left the file.
pub fn Labeling.new(take comments: List<Comment>, topic_count: Size, strays: Size = 0) -> Labeling {
  proved require strays <= comments.size

  claim result.comments.value == old comments and result.tallies.size == topic_count
  claim result.answers.is_empty() and result.in_file == result.comments.size - strays

  Labeling {
    replies: List.filled(comments.size, none),
    in_file: comments.size - strays,
    comments: Frozen.of(comments),
    answers: [],
    tallies: List.filled(topic_count, Tally.new()),
  }
}

// Whether every comment in the file has an answer.
pub spec fn Labeling.is_finished(self) -> Bool {
  every at in 0..@in_file { @replies[at] is not none }
}

// Whether this is a first answer to one of the comments, with one of the topics.
pub fn Labeling.accepts(self, answer: Answer) -> Bool {
  if answer.reply is :topic(topic) and topic >= @tallies.size { return false }
  answer.comment < @replies.size and @replies[answer.comment] is none
}

pub fn Labeling.record(edit self, answer: Answer) {
  require @accepts(answer)

  claim @answers == old @answers + [answer]
  claim @comments == old @comments and @tallies.size == old @tallies.size
  claim if @comments[answer.comment].is_reserved { identical(@tallies, old @tallies) }

  @answers.push(answer)
  @replies[answer.comment] = answer.reply
  answered = @comments[answer.comment]
  if answer.reply is :topic(topic) and not answered.is_reserved {
    @tallies[topic].learn(answered.words)
  }
}

// Takes back the latest answer and returns it, or returns none if there are no answers.
pub fn Labeling.undo(edit self) -> Answer? {
  claim result == (old @answers).last()
  claim if result is some(undone) { old @answers == @answers + [undone] }
  claim if result is none { @answers.is_empty() }
  claim @comments == old @comments and @tallies.size == old @tallies.size

  answer = try @answers.pop()
  @replies[answer.comment] = none
  answered = @comments[answer.comment]
  if answer.reply is :topic(topic) and not answered.is_reserved {
    @tallies[topic].forget(answered.words)
  }

  answer
}

// The counts depend only on the answers that stand. So any number of undos restores them exactly,
// down to which words are known at all.
pub proof fn same_answers_give_same_counts(a: Labeling, b: Labeling) {
  require a.comments == b.comments and a.tallies.size == b.tallies.size
  require a.answers == b.answers

  claim have_same_counts(a, b)
}

pub spec fn have_same_counts(a: Labeling, b: Labeling) -> Bool {
  a.tallies.size == b.tallies.size and every topic in 0..a.tallies.size {
    a.tallies[topic].examples == b.tallies[topic].examples and every word: Text {
      a.tallies[topic].words.get(word) == b.tallies[topic].words.get(word)
    }
  }
}
