// What the editor does to the index, and what that does to each term.
import json { Json }
import ./headings { Heading, Name, Path, max_levels }
import ./spellings { Spellings }
import ./terms { Term }

// An edit as it's sent and stored.
pub type Edit = merge(Merge) | move(Move)

pub Edit is Json {
  tag = :member("action")
  is_saved = true
}

pub data Merge { heading: Path, into: Path }

// An empty `under` is the top level.
pub data Move { heading: Path, under: Parent }
pub type Parent = List<Name> where it.size < max_levels, "can't have more than 4 levels"

// Returns the edit with its headings spelled as the index has them, so that the way the editor
// typed one doesn't change it. Merging a heading into itself is how to change its capitals.
pub fn Edit.spelled_by(self, spellings: Spellings) -> Edit {
  match self {
    :merge(merge) => {
      (from, to) = (Heading(merge.heading), Heading(merge.into))
      var into = spellings.adopted_by(to)
      if from.key == to.key { into[into.size - 1] = merge.into[merge.into.size - 1] }
      :merge(Merge { heading: spellings.adopted_by(from), into })
    }
    :move(move) => :move(Move {
      heading: spellings.adopted_by(Heading(move.heading)),
      under: if move.under.is_empty() { [] } else { spellings.adopted_by(Heading(move.under)) },
    })
  }
}

// An edit with its headings ready to be compared.
pub type Change = merge(from: Heading, to: Heading) | move(from: Heading, to: Heading)

pub fn Edit.change(self) -> Change {
  match self {
    :merge(merge) => :merge(Heading(merge.heading), Heading(merge.into))
    :move(move) => {
      name = move.heading[move.heading.size - 1]
      :move(Heading(move.heading), Heading(move.under + [name]))
    }
  }
}

pub type Refusal = no_such_heading | beneath_itself | already_there

// Returns why the editor can't make this change to a book that has these terms, if they can't.
pub fn Change.refusal(self, terms: [Term]) -> Refusal? {
  match self {
    :merge(from, to) | :move(from, to) => {
      if not terms.any(term => term.mentions(from)) { return :no_such_heading }
      if not to.is_within(from) { return none }
      if to.key != from.key { return :beneath_itself }
      if self is :merge(_, _) and to.names != from.names { none } else { :already_there }
    }
  }
}

// This term, or what it refers to, would have too many levels.
pub data TooDeep { chapter: Int, position: Int }

pub fn apply(change: Change, edit term: Term) {
  match change {
    :merge(from, to) => {
      if term.heading.is_within(from) { term.was_merged = true }
      relocate(edit term, from, to)
    }
    :move(from, to) => {
      if term.heading.is_within(from) { term.was_moved = true }
      relocate(edit term, from, to)
    }
  }
}

fn relocate(edit term: Term, from: Heading, to: Heading) {
  too_deep = TooDeep { chapter: term.chapter, position: term.position }
  if term.heading.is_within(from) {
    term.heading = term.heading.rebased(from, to) else fail too_deep
  }

  if term.target is some(target) and target.is_within(from) {
    term.target = target.rebased(from, to) else fail too_deep
  }
}

// Makes the changes in order. Terms that arrive after an edit go through it too, so an author's
// revision doesn't undo the editor's work.
pub fn apply_all(changes: [Change], edit terms: [Term]) {
  for edit term in terms {
    for change in changes { apply(change, edit term) }
  }
}
