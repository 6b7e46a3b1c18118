// What the person can do, and everything that the screen shows. There are no ports here.
import unicode
import ./classifier { Classifier, Guess, Percent }
import ./export { Verdict }
import ./labeling { Answer, Reply, have_same_counts }
import ./listing { Line }
import ./navigation { Screen }
import ./project { Project, is_same_task }
import ./queue
import ./scorecard { Scorecard }
import ./totals { Coverage, Total }

const confidence_steps: [Percent] = [0, 50, 60, 70, 80, 85, 90, 95, 98, 99, 100]

pub type Change = answer(Reply) | undo | raise_confidence | lower_confidence

// The line that says what has just happened.
pub type Notice = info(Text) | warning(Text)

// A change makes a new App, so that what's worked out from the project is never out of date.
pub type App {
  pub readonly project: Project,
  // The position of the comment to ask about, or none when all of the file's have been answered.
  pub readonly question: Size?,
  pub readonly scorecard: Scorecard,
  verdicts: Frozen<List<Verdict>>,
  pub readonly totals: List<Total>,
  pub notice: Notice,
  pub readonly screen: Screen,
  // The list's lines, while it's open. They're kept so that moving through them doesn't search
  // again.
  pub readonly lines: Frozen<List<Line>>,
}
  // The score and the export come from the project's own labels and its own chosen confidence.
  claim @scorecard == scorecard.measure(
    @project.labeling,
    Classifier.new(@project.labeling.tallies),
    @project.min_confidence,
  )
  claim @verdicts.size == @project.labeling.comments.size
  claim every at, verdict in @verdicts { verdict == due_verdict(@project, at) }
  // The export never has a guess for a comment that the person has answered.
  claim every answer in @project.labeling.answers { @verdicts[answer.comment] is not :guess(_) }
  claim totals.are_due(@totals, @project.sheet.value, @verdicts.value, @project.topics.names.size)

  // The question is about a comment that has no answer.
  claim if @question is some(asked) { is_unanswered(@project, asked) }
  claim if @question is none { @project.labeling.is_finished() }
  claim can_show(@project, @screen)

  // The list is never out of date.
  claim if @screen.open_list() is some(open) {
    @lines.value == listing.find(@project.labeling, @verdicts.value, open.filter)
  }

// What the export owes a comment: the person's label, or a blank for their skip, or else a guess
// from the project's own word counts that reaches its chosen confidence, or else a blank.
spec fn due_verdict(project: Project, comment: Int) -> Verdict {
  work = project.labeling
  if comment < 0 or comment >= work.comments.size { return :blank }
  if work.replies[comment] is some(:topic(topic)) { return :human(topic) }
  if work.replies[comment] == :skipped { return :blank }
  guess = Classifier.new(work.tallies).guess(work.comments[comment].words, project.min_confidence)
  if guess is some(confident) { :guess(confident) } else { :blank }
}

spec fn is_unanswered(project: Project, comment: Size) -> Bool {
  comment < project.labeling.replies.size and project.labeling.replies[comment] is none
}

fn can_show(project: Project, screen: Screen) -> Bool {
  screen.pick() is not some(pick) or pick.comment < project.labeling.comments.size
}

// Whether the question is the one that the queue chooses.
pub spec fn App.asks_in_turn(self) -> Bool {
  @question == queue.next_question(@project.labeling, Classifier.new(@project.labeling.tallies))
}

fn lines_for(screen: Screen, project: Project, verdicts: [Verdict]) -> Frozen<List<Line>> {
  open = screen.open_list() else return Frozen.of([])
  Frozen.of(listing.find(project.labeling, verdicts, open.filter))
}

// Asks about `comment`, or if that's none, about the one that the queue chooses.
fn App.of(take project: Project, comment: Size?, take screen: Screen, take notice: Text) -> App {
  proved require if comment is some(at) { is_unanswered(project, at) }
  proved require can_show(project, screen)

  claim identical(result.project, old project) and result.screen == old screen
  claim if comment is some(at) { result.question == at } else { result.asks_in_turn() }

  classifier = Classifier.new(project.labeling.tallies)

  // The question comes first. After the verdicts, it made a change from a long list a tenth slower.
  question = comment else queue.next_question(project.labeling, classifier)
  verdicts = export.verdicts(project.labeling, classifier, project.min_confidence)
  App {
    question,
    scorecard: scorecard.measure(project.labeling, classifier, project.min_confidence),
    totals: totals.count(project.sheet.value, verdicts, project.topics.names.size),
    lines: lines_for(screen, project, verdicts),
    verdicts: Frozen.of(verdicts),
    project,
    screen,
    notice: :info(notice),
  }
}

pub fn App.new(take project: Project) -> App {
  claim identical(result.project, old project) and result.asks_in_turn()

  kept = project.answers_out_of_file()
  notice = if kept == 0 {
    ""
  } else {
    "Kept {kept.with_noun("answer", "answers")} whose comment is no longer in the file."
  }

  App.of(project, none, :questions, notice)
}

pub fn App.go_to(edit self, take screen: Screen) {
  require can_show(@project, screen)

  claim identical(@project, old @project) and @question == old @question and @screen == old screen

  if screen.open_list()?.filter != @screen.open_list()?.filter {
    @lines = lines_for(screen, @project, @verdicts.value)
  }

  @screen = screen
}

// The guess to show beside a question's comment or a picked one.
pub fn App.guess_for(self, comment: Size) -> Guess? {
  spec work = @project.labeling

  // A guess could sway the label that it's about to be measured against.
  claim if work.comments[comment].is_reserved { result is none }
  claim if work.replies[comment] is not none { result is none }
  claim if result is some(guess) { guess.confidence >= @project.min_confidence }
  claim if not work.comments[comment].is_reserved and work.replies[comment] is none {
    result
      == Classifier.new(work.tallies).guess(work.comments[comment].words, @project.min_confidence)
  }

  :guess(guess) = listing.status(@project.labeling, @verdicts.value, comment) else return none
  guess
}

pub fn App.coverage(self) -> Coverage {
  claim totals.is_coverage_of(result, @project.sheet.rows, @verdicts.value)

  totals.coverage(@totals)
}

// Whether the picked comment has this answer already.
pub fn App.is_repeat(self, reply: Reply) -> Bool {
  @screen is :picked(pick) and @project.labeling.replies[pick.comment] == reply
}

fn describe(project: Project, answer: Answer) -> Text {
  text = project.labeling.comments[answer.comment].text.words().list().join(" ")
  match answer.reply {
    :topic(topic) => "{project.topics.names[topic]}: {text}"
    :skipped => "skip: {text}"
  }
}

fn App.with_confidence(self, min_confidence: Percent) -> App {
  claim identical(result.project.labeling, @project.labeling)
    and is_same_task(result.project, @project)
  claim result.project.min_confidence == min_confidence
  claim result.question == @question and result.screen == @screen

  var project = copy @project
  project.min_confidence = min_confidence
  App.of(project, @question, @screen, "")
}

// Returns the app as it is after a change, or none if the change has nothing to act on.
pub fn App.after(self, change: Change) -> App? {
  spec picked = @screen.pick()?.comment
  claim if result is some(next) { is_same_task(next.project, @project) }

  // An answer goes to the comment that's been picked, or else the one that's being asked about, and
  // the queue chooses the next question.
  claim if change is :answer(reply) {
    (result is none) == (picked is none and @question is none)
      and if result is some(next) and (picked else @question) is some(comment) {
        next.project.labeling.answers
            == @project.labeling.answers
              + [Answer { comment, reply, is_picked: picked is not none }]
          and next.project.min_confidence == @project.min_confidence
          and next.asks_in_turn()
      }
  }

  claim if change is :answer(_) and result is some(next) {
    next.project.labeling.question_number()
      == @project.labeling.question_number() + Int(picked is none)
  }

  // An undo takes back the latest answer and no other, and opens its comment as it was opened then.
  claim if change is :undo {
    (result is none) == @project.labeling.answers.is_empty()
      and if result is some(next) and @project.labeling.answers.last() is some(undone) {
        next.project.labeling.answers + [undone] == @project.labeling.answers
          and next.project.min_confidence == @project.min_confidence
          and if undone.is_picked {
            next.screen is :picked(pick) and pick.comment == undone.comment and next.asks_in_turn()
          } else {
            next.question == undone.comment and next.screen == :questions
          }
      }
  }

  // The confidence moves the way that was asked, until it's 0 or 100, and nothing else changes.
  claim if change is :raise_confidence {
    if result is some(next) {
      next.project.min_confidence > @project.min_confidence
    } else {
      @project.min_confidence == 100
    }
  }

  claim if change is :lower_confidence {
    if result is some(next) {
      next.project.min_confidence < @project.min_confidence
    } else {
      @project.min_confidence == 0
    }
  }

  claim if change is :raise_confidence | :lower_confidence and result is some(next) {
    identical(next.project.labeling, @project.labeling)
      and next.question == @question
      and next.screen == @screen
  }

  var project = copy @project
  match change {
    :answer(reply) => {
      pick = @screen.pick()
      comment = try (pick?.comment else @question)
      answer = Answer { comment, reply, is_picked: pick is not none }
      project.record(answer)
      notice = "Saved {describe(project, answer)}"
      App.of(project, none, @screen.after_answer(), notice)
    }
    :undo => {
      undone = try project.undo()
      question: Size? = if undone.is_picked { none } else { undone.comment }
      notice = "Undid {describe(project, undone)}"
      App.of(project, question, @screen.after_undo(undone), notice)
    }
    :raise_confidence =>
      @with_confidence(try confidence_steps.first_where(step => step > project.min_confidence))
    :lower_confidence =>
      @with_confidence(try confidence_steps.last_where(step => step < project.min_confidence))
  }
}

// Any answer can be undone, which brings back its comment, any earlier answer and every word count.
pub proof fn undo_restores_the_counts(app: App, reply: Reply) {
  claim if app.after(:answer(reply)) returns some(answered)
      and answered.after(:undo) returns undone {
    undone is some(back)
      and back.screen.pick()?.comment == app.screen.pick()?.comment
      and (app.screen.pick() is not none or back.question == app.question)
      and back.project.labeling.replies == app.project.labeling.replies
      and back.project.labeling.answers == app.project.labeling.answers
      and have_same_counts(back.project.labeling, app.project.labeling)
  }

  if app.after(:answer(reply)) returns some(answered) and answered.after(:undo) returns some(back) {
    labeling.same_answers_give_same_counts(back.project.labeling, app.project.labeling)
  }
}

pub fn App.exported_rows(self) -> List<List<Text>> {
  spec source = @project.sheet.value
  spec work = @project.labeling
  spec names = @project.topics.names
  claim result.size == source.rows.size + 1

  // Each row is there in its place, with what's due to the comment that has the row's own text.
  claim every at, row in source.rows {
    every own, comment in work.comments {
      if not comment.text.is_empty() and comment.text == unicode.trim(row.cells[source.column]) {
        export.is_marked(result[at + 1], row, due_verdict(@project, own), names)
      }
    }
  }

  claim every at, row in source.rows {
    if unicode.trim(row.cells[source.column]).is_empty() {
      export.is_marked(result[at + 1], row, :blank, names)
    }
  }

  export.rows(@project.sheet.value, @verdicts.value, @project.topics.names)
}

// The totals are what a spreadsheet would count in the export's topic and source columns.
pub proof fn totals_agree_with_the_export(app: App, total: Total) {
  require app.totals.has(total)

  spec source = app.project.sheet.value
  spec names = app.project.topics.names
  claim if app.exported_rows() returns exported {
    totals.is_found_in(total, exported[1..], source.header.size, names)
  }

  if app.exported_rows() returns exported {
    totals.names_count_as_topics_do(total, source, app.verdicts.value, exported[1..], names)
  }
}

pub fn App.to_csv(self) -> Text {
  claim result == export.to_csv(@exported_rows(), @project.sheet.separator)

  export.to_csv(@exported_rows(), @project.sheet.separator)
}
