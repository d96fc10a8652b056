// Which comment `u` is about. A decision can put any row under the highlight, so the selected one
// only counts if the seller has picked it.
import ./meaning { CommentId }

pub type Target = selected | just_decided(CommentId) | nothing

// What the seller has done. Nothing else changes the target, so clearing a search, printing and the
// keys inside a box don't.
pub type Action =
  | moved  // by a key, even if the highlight stays put, or by the mouse to another row
  | searched
  | opened              // a page or a tab
  | decided(CommentId)  // or undid the decision
  | went_back(Highlight)

// What she finds under the highlight when Esc leads back to a page.
pub type Highlight = as_she_left_it | changed_by_a_decision

pub fn Target.after(self, action: Action) -> Target {
  match action {
    :moved | :searched | :opened => :selected
    :decided(comment) => :just_decided(comment)
    :went_back(_) if self is :just_decided(_) => self
    :went_back(:as_she_left_it) => :selected
    :went_back(:changed_by_a_decision) => :nothing
  }
}

// `selected` is the comment that's open, or the one in the highlighted row.
pub fn Target.comment(self, selected: CommentId?) -> CommentId? {
  match self {
    :selected => selected
    :just_decided(decided) => decided
    :nothing => none
  }
}
