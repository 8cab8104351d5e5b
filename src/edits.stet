// What the editor does to the index, and what that does to each term.
import json { Json }
import ./headings { Heading, Name, Path, max_levels }
import ./spellings { Spellings }
import ./terms { Term }

// An edit as it's sent and stored.
pub type Edit = merge(Merge) | move(Move) | remove(Remove) | drop_chapter(DropChapter)

pub Edit is Json {
  tag = :member("action")
  is_saved = true
}

pub data Merge { heading: Path, into: Path }

// An empty `under` is the top level.
pub data Move { heading: Path, under: Parent }
pub type Parent = List<Name> where it.size < max_levels, "can't have more than 4 levels"

pub data Remove { heading: Path }
pub data DropChapter { chapter: Int }

// Returns the edit with its headings spelled as the index has them, so that the way the editor
// typed one doesn't change it. Merging a heading into itself is how to change its capitals.
pub fn Edit.spelled_by(self, spellings: Spellings) -> Edit {
  match self {
    :merge(merge) => {
      (from, to) = (Heading(merge.heading), Heading(merge.into))
      var into = spellings.adopted_by(to)
      if from.key == to.key { into[into.size - 1] = merge.into[merge.into.size - 1] }
      :merge(Merge { heading: spellings.adopted_by(from), into })
    }
    :move(move) => :move(Move {
      heading: spellings.adopted_by(Heading(move.heading)),
      under: if move.under.is_empty() { [] } else { spellings.adopted_by(Heading(move.under)) },
    })
    :remove(_) | :drop_chapter(_) => self
  }
}

// An edit with its headings ready to be compared.
pub type Change =
  | merge(from: Heading, to: Heading)
  | move(from: Heading, to: Heading)
  | remove(Heading)
  | drop_chapter(Int)

pub fn Edit.change(self) -> Change {
  match self {
    :merge(merge) => :merge(Heading(merge.heading), Heading(merge.into))
    :move(move) => {
      name = move.heading[move.heading.size - 1]
      :move(Heading(move.heading), Heading(move.under + [name]))
    }
    :remove(remove) => :remove(Heading(remove.heading))
    :drop_chapter(dropped) => :drop_chapter(dropped.chapter)
  }
}

pub type Refusal = no_such_heading | beneath_itself | already_there

// Returns why the editor can't make this change to a book that has these terms, if they can't.
pub fn Change.refusal(self, terms: [Term]) -> Refusal? {
  match self {
    :merge(from, to) | :move(from, to) => {
      if not terms.any(term => term.is_live() and term.mentions(from)) { return :no_such_heading }
      if not to.is_within(from) { return none }
      if to.key != from.key { return :beneath_itself }
      if self is :merge(_, _) and to.names != from.names { none } else { :already_there }
    }
    :remove(heading) => {
      has_terms = terms.any(term => term.is_live() and term.heading.is_within(heading))
      if has_terms { none } else { :no_such_heading }
    }
    :drop_chapter(_) => none
  }
}

// This term, or what it refers to, would have too many levels.
pub data TooDeep { chapter: Int, position: Int }

pub fn apply(change: Change, edit term: Term) {
  match change {
    :merge(from, to) => {
      if term.heading.is_within(from) { term.was_merged = true }
      relocate(edit term, from, to)
    }
    :move(from, to) => {
      if term.heading.is_within(from) { term.was_moved = true }
      relocate(edit term, from, to)
    }
    :remove(heading) => if term.is_live() and term.heading.is_within(heading) {
      term.withdrawal = :removed
    }
    :drop_chapter(chapter) => if term.is_live() and term.chapter == chapter {
      term.withdrawal = :chapter_dropped
    }
  }
}

fn relocate(edit term: Term, from: Heading, to: Heading) {
  if term.heading.is_within(from) {
    term.heading = term.heading.rebased(from, to) else return refuse_depth(term)
  }

  if term.target is some(target) and target.is_within(from) {
    term.target = target.rebased(from, to) else return refuse_depth(term)
  }
}

// A term that's been withdrawn stays behind instead, so that it's never in the editor's way.
fn refuse_depth(term: Term) {
  if term.is_live() {
    fail TooDeep { chapter: term.chapter, position: term.position }
  }
}

// Makes the changes in order. Terms that arrive after an edit go through it too, so an author's
// revision doesn't undo the editor's work.
pub fn apply_all(changes: [Change], edit terms: [Term]) {
  for edit term in terms {
    for change in changes { apply(change, edit term) }
  }
}
