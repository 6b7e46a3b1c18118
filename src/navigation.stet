// What's open on the screen, and what stays open after a change.
import ./labeling { Answer }
import ./listing { Filter }

// Each screen holds the one that's behind it. The questions are behind them all.
pub type Screen =
  | questions
  | search(Filter)  // The list, while keys go into its search.
  | list(OpenList)
  | picked(Pick)
  | table(OpenTable)

// `selected` is a position among the list's lines.
pub data OpenList { filter: Filter, selected: Size = 0 }

// A comment that Enter or an undo has opened, by its position in the labeling's comments.
pub data Pick { comment: Size, list: OpenList? }

pub type TablePage = confusions | totals

// `shift` is how many columns of confusions have been moved out of sight to the left.
pub data OpenTable { page: TablePage = :confusions, shift: Size = 0, pick: Pick? }

// The picked comment, even if the table is in front of it.
pub fn Screen.pick(self) -> Pick? {
  match self {
    :picked(pick) => pick
    :table(open) => open.pick
    :questions | :search(_) | :list(_) => none
  }
}

// The list, even if something is in front of it.
pub fn Screen.open_list(self) -> OpenList? {
  match self {
    :search(filter) => OpenList { filter }
    :list(open) => open
    :picked(_) | :table(_) => @pick()?.list
    :questions => none
  }
}

fn list_or_questions(take list: OpenList?) -> Screen {
  if take list is some(open) { :list(open) } else { :questions }
}

// Where Escape leads.
pub fn Screen.back(self) -> Screen {
  match self {
    :table(open) => if open.pick is some(pick) { :picked(pick) } else { :questions }
    :picked(pick) => list_or_questions(pick.list)
    :search(filter) => :list(OpenList { filter: Filter { ..filter, search: "" } })
    :list(_) | :questions => :questions
  }
}

// Where / leads. It keeps the list's subset and topic, unless the table is in front.
pub fn Screen.new_search(self) -> Screen {
  if self is not :table(_) and @open_list() is some(open) {
    :search(Filter { ..open.filter, search: "" })
  } else {
    :search(Filter {})
  }
}

// A new confidence leaves everything open, but after an answer only the list is.
pub fn Screen.after_answer(self) -> Screen { list_or_questions(@open_list()) }

// An undo opens its comment as it was opened before: picked, in front of any list, or as a
// question.
pub fn Screen.after_undo(self, undone: Answer) -> Screen {
  if not undone.is_picked { return :questions }
  :picked(Pick { comment: undone.comment, list: @open_list() })
}
