// What the person can do, and everything that the screen shows. There are no ports here.
import unicode
import ./classifier { Classifier, Guess, Percent }
import ./export { Coverage, Verdict }
import ./labeling { Answer, Reply, have_same_counts }
import ./listing { Filter, Line }
import ./project { Project, is_same_task }
import ./queue
import ./scorecard { Scorecard }
import ./totals { Total }

const confidence_steps: [Percent] = [0, 50, 60, 70, 80, 85, 90, 95, 98, 99, 100]

pub type Change = answer(Reply) | undo | raise_confidence | lower_confidence

// The line that says what has just happened.
pub type Notice = info(Text) | warning(Text)

// `comment` is a position in the labeling's comments.
pub data Question { comment: Size, guess: Guess? }

// The lines are kept, so that moving through them doesn't search again.
pub data Listing { filter: Filter, lines: Frozen<List<Line>> }

pub type Screen = questions | table | list | picked
pub type TablePage = confusions | totals

// A change makes a new App, so that what's worked out from the project is never out of date.
pub type App {
  pub readonly project: Project,
  // None when every comment in the file has been answered.
  pub readonly question: Question?,
  pub readonly scorecard: Scorecard,
  verdicts: Frozen<List<Verdict>>,
  pub readonly coverage: Coverage,
  pub readonly totals: List<Total>,
  pub notice: Notice,
  // None unless the table is open.
  pub table_page: TablePage? = none,
  // How many of the table's columns of counts have been moved out of sight to the left.
  pub table_shift: Size = 0,
  // None unless the list is open.
  pub readonly list: Listing? = none,
  pub selected_line: Size = 0,
  // Whether keys go into the list's search.
  pub is_typing: Bool = false,
  // The comment that Enter or an undo has opened, in front of the list or the question.
  pub readonly picked: Question? = none,
}
  // The score and the export come from the project's own labels and its own chosen confidence.
  claim @scorecard == scorecard.measure(
    @project.labeling,
    Classifier.new(@project.labeling.tallies),
    @project.min_confidence,
  )
  claim @verdicts.size == @project.labeling.comments.size
  claim every at, verdict in @verdicts { verdict == due_verdict(@project, at) }
  // The export never has a guess for a comment that the person has answered.
  claim every answer in @project.labeling.answers { @verdicts[answer.comment] is not :guess(_) }
  claim @coverage == export.coverage(@project.sheet.value, @verdicts.value)
  claim totals.are_due(@totals, @project.sheet.value, @verdicts.value, @project.topics.names.size)

  // So does the question, which is about a comment that has no answer.
  claim if @question is some(asked) {
    is_unanswered(@project, asked.comment)
      and asked == ask(@project, Classifier.new(@project.labeling.tallies), asked.comment)
  }
  claim if @question is none { @project.labeling.is_finished() }

  // So does a picked comment, which has no guess if it's a test.
  claim if @picked is some(open) {
    open.comment < @project.labeling.comments.size
      and open == ask(@project, Classifier.new(@project.labeling.tallies), open.comment)
      and if @project.labeling.comments[open.comment].is_reserved { open.guess is none }
  }

  // The list is never out of date.
  claim if @list is some(shown) {
    shown.lines.value == listing.find(@project.labeling, @verdicts.value, shown.filter)
  }

// What the export owes a comment: the person's label, or a blank for their skip, or else a guess
// from the project's own word counts that reaches its chosen confidence, or else a blank.
spec fn due_verdict(project: Project, comment: Int) -> Verdict {
  work = project.labeling
  if comment < 0 or comment >= work.comments.size { return :blank }
  if work.replies[comment] is some(:topic(topic)) { return :human(topic) }
  if work.replies[comment] == :skipped { return :blank }
  guess = Classifier.new(work.tallies).guess(work.comments[comment].words, project.min_confidence)
  if guess is some(confident) { :guess(confident) } else { :blank }
}

spec fn is_unanswered(project: Project, comment: Size) -> Bool {
  comment < project.labeling.replies.size and project.labeling.replies[comment] is none
}

fn ask(project: Project, classifier: Classifier, comment: Size) -> Question {
  claim result.comment == comment

  // A guess could sway the label that it's about to be measured against.
  claim if project.labeling.comments[comment].is_reserved { result.guess is none }
  claim if result.guess is some(guess) { guess.confidence >= project.min_confidence }
  claim if not project.labeling.comments[comment].is_reserved {
    result.guess
      == classifier.guess(project.labeling.comments[comment].words, project.min_confidence)
  }

  asked = project.labeling.comments[comment]
  if asked.is_reserved { return Question { comment, guess: none } }
  Question { comment, guess: classifier.guess(asked.words, project.min_confidence) }
}

// Whether the question is the one that the queue chooses.
pub spec fn App.asks_in_turn(self) -> Bool {
  @question?.comment
    == queue.next_question(@project.labeling, Classifier.new(@project.labeling.tallies))
}

// Asks about `comment`, or if that's none, about the one that the queue chooses.
fn App.of(take project: Project, comment: Size?, take notice: Text) -> App {
  proved require if comment is some(at) { is_unanswered(project, at) }

  claim identical(result.project, old project)
  claim result.picked is none and result.screen() == :questions
  claim if comment is some(at) { result.question?.comment == at } else { result.asks_in_turn() }

  classifier = Classifier.new(project.labeling.tallies)
  next = comment else queue.next_question(project.labeling, classifier)
  verdicts = export.verdicts(project.labeling, classifier, project.min_confidence)
  App {
    question: next.map(at => ask(project, classifier, at)),
    scorecard: scorecard.measure(project.labeling, classifier, project.min_confidence),
    coverage: export.coverage(project.sheet.value, verdicts),
    totals: totals.count(project.sheet.value, verdicts, project.topics.names.size),
    verdicts: Frozen.of(verdicts),
    project,
    notice: :info(notice),
  }
}

pub fn App.new(take project: Project) -> App {
  claim identical(result.project, old project) and result.asks_in_turn()

  strays = project.stray_answers()
  notice = if strays == 0 {
    ""
  } else {
    "Kept {strays.with_noun("answer", "answers")} whose comment is no longer in the file."
  }

  App.of(project, none, notice)
}

pub fn App.screen(self) -> Screen {
  if @table_page is not none { return :table }
  if @picked is not none { return :picked }
  if @list is not none { :list } else { :questions }
}

// Shows the comments that match, from the first.
pub fn App.open_list(edit self, filter: Filter) {
  claim identical(@project, old @project) and @question == old @question

  @list = Listing {
    filter,
    lines: Frozen.of(listing.find(@project.labeling, @verdicts.value, filter)),
  }

  @selected_line = 0
  @table_page = none
  @picked = none
}

pub fn App.close_list(edit self) {
  claim identical(@project, old @project) and @question == old @question

  @list = none
}

pub fn App.pick(edit self, comment: Size) {
  claim identical(@project, old @project) and @question == old @question
  claim @picked?.comment == comment

  @picked = ask(@project, Classifier.new(@project.labeling.tallies), comment)
}

pub fn App.close_picked(edit self) {
  claim identical(@project, old @project) and @question == old @question

  @picked = none
}

// Whether the picked comment has this answer already.
pub fn App.is_repeat(self, reply: Reply) -> Bool {
  @picked is some(open) and @project.labeling.replies[open.comment] == reply
}

// Opens the list that `earlier` had open, if any, at the same position.
fn App.keep_list_of(edit self, earlier: App) {
  claim identical(@project, old @project) and @question == old @question

  shown = earlier.list else return
  @open_list(shown.filter)
  @selected_line = earlier.selected_line
}

fn describe(project: Project, answer: Answer) -> Text {
  text = project.labeling.comments[answer.comment].text.words().list().join(" ")
  match answer.reply {
    :topic(topic) => "{project.topics.names[topic]}: {text}"
    :skipped => "skip: {text}"
  }
}

fn App.with_confidence(self, min_confidence: Percent) -> App {
  claim identical(result.project.labeling, @project.labeling)
    and is_same_task(result.project, @project)
  claim result.project.min_confidence == min_confidence
  claim result.question?.comment == @question?.comment
    and result.picked?.comment == @picked?.comment

  var project = copy @project
  project.min_confidence = min_confidence
  var next = App.of(project, @question?.comment, "")
  next.keep_list_of(self)
  if @picked is some(open) { next.pick(open.comment) }
  App { ..next, table_page: @table_page, table_shift: @table_shift }
}

// Returns the app as it is after a change, or none if the change has nothing to act on.
pub fn App.after(self, change: Change) -> App? {
  claim if result is some(next) { is_same_task(next.project, @project) }

  // An answer goes to the comment that's been picked, or else the one that's being asked about, and
  // the queue chooses the next question.
  claim if change is :answer(reply) {
    (result is none) == (@picked is none and @question is none)
      and if result is some(next) and (@picked else @question) is some(open) {
        next.project.labeling.answers
            == @project.labeling.answers
              + [Answer { comment: open.comment, reply, is_picked: @picked is not none }]
          and next.project.min_confidence == @project.min_confidence
          and next.asks_in_turn()
      }
  }

  claim if change is :answer(_) and result is some(next) {
    next.project.labeling.question_number()
      == @project.labeling.question_number() + Int(@picked is none)
  }

  // An undo takes back the latest answer and no other, and opens its comment as it was opened then.
  claim if change is :undo {
    (result is none) == @project.labeling.answers.is_empty()
      and if result is some(next) and @project.labeling.answers.last() is some(undone) {
        next.project.labeling.answers + [undone] == @project.labeling.answers
          and next.project.min_confidence == @project.min_confidence
          and if undone.is_picked {
            next.picked?.comment == undone.comment and next.asks_in_turn()
          } else {
            next.question?.comment == undone.comment and next.screen() == :questions
          }
      }
  }

  // The confidence moves the way that was asked, until it's 0 or 100, and nothing else changes.
  claim if change is :raise_confidence {
    if result is some(next) {
      next.project.min_confidence > @project.min_confidence
    } else {
      @project.min_confidence == 100
    }
  }

  claim if change is :lower_confidence {
    if result is some(next) {
      next.project.min_confidence < @project.min_confidence
    } else {
      @project.min_confidence == 0
    }
  }

  claim if change is :raise_confidence | :lower_confidence and result is some(next) {
    identical(next.project.labeling, @project.labeling)
      and next.question?.comment == @question?.comment
      and next.picked?.comment == @picked?.comment
  }

  var project = copy @project
  match change {
    :answer(reply) => {
      open = try (@picked else @question)
      answer = Answer { comment: open.comment, reply, is_picked: @picked is not none }
      project.record(answer)
      var next = App.of(project, none, "Saved {describe(project, answer)}")
      next.keep_list_of(self)
      next
    }
    :undo => {
      undone = try project.undo()
      notice = "Undid {describe(project, undone)}"
      if not undone.is_picked { return App.of(project, undone.comment, notice) }

      var next = App.of(project, none, notice)
      next.keep_list_of(self)
      next.pick(undone.comment)
      next
    }
    :raise_confidence =>
      @with_confidence(try confidence_steps.first_where(step => step > project.min_confidence))
    :lower_confidence =>
      @with_confidence(try confidence_steps.last_where(step => step < project.min_confidence))
  }
}

// Any answer can be undone, which brings back its comment, any earlier answer and every word count.
pub proof fn undo_restores_the_counts(app: App, reply: Reply) {
  claim if app.after(:answer(reply)) returns some(answered)
      and answered.after(:undo) returns undone {
    undone is some(back)
      and back.picked?.comment == app.picked?.comment
      and (app.picked is not none or back.question?.comment == app.question?.comment)
      and back.project.labeling.replies == app.project.labeling.replies
      and back.project.labeling.answers == app.project.labeling.answers
      and have_same_counts(back.project.labeling, app.project.labeling)
  }

  if app.after(:answer(reply)) returns some(answered) and answered.after(:undo) returns some(back) {
    labeling.same_answers_give_same_counts(back.project.labeling, app.project.labeling)
  }
}

pub fn App.exported_rows(self) -> List<List<Text>> {
  spec source = @project.sheet.value
  spec work = @project.labeling
  spec names = @project.topics.names
  claim result.size == source.rows.size + 1

  // Each row is there in its place, with what's due to the comment that has the row's own text.
  claim every at, row in source.rows {
    every own, comment in work.comments {
      if not comment.text.is_empty() and comment.text == unicode.trim(row.cells[source.column]) {
        export.is_marked(result[at + 1], row, due_verdict(@project, own), names)
      }
    }
  }

  claim every at, row in source.rows {
    if unicode.trim(row.cells[source.column]).is_empty() {
      export.is_marked(result[at + 1], row, :blank, names)
    }
  }

  export.rows(@project.sheet.value, @verdicts.value, @project.topics.names)
}

// The totals are what a spreadsheet would count in the export's topic and source columns.
pub proof fn totals_agree_with_the_export(app: App, total: Total) {
  require app.totals.has(total)

  spec source = app.project.sheet.value
  spec names = app.project.topics.names
  claim if app.exported_rows() returns exported {
    totals.is_found_in(total, exported[1..], source.header.size, names)
  }

  if app.exported_rows() returns exported {
    totals.names_count_as_topics_do(total, source, app.verdicts.value, exported[1..], names)
  }
}

pub fn App.to_csv(self) -> Text {
  claim result == export.to_csv(@exported_rows(), @project.sheet.separator)

  export.to_csv(@exported_rows(), @project.sheet.separator)
}
