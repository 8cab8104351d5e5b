// What the editor does to the index, and what that does to each term.
import json { Json }
import ./headings { Heading, Path }
import ./limits { max_levels }
import ./names { Name }
import ./spellings { Naming }
import ./terms { Term }

part proofs/edits

// An edit as it's sent and stored.
pub type Edit = merge(Merge) | move(Move) | remove(Remove) | drop_chapter(DropChapter)

pub Edit is Json {
  tag = :member("action")
  is_saved = true
}

pub data Merge { heading: Path, into: Path }

// An empty `under` is the top level.
pub data Move { heading: Path, under: Parent }
pub type Parent = List<Name> where it.size < max_levels, "can't have more than 4 levels"

pub data Remove { heading: Path }
pub data DropChapter { chapter: Int }

// An edit that's ready to be applied: its headings have their keys, and its names their rank.
pub type PreparedEdit =
  | merge(from: Heading, to: Heading, naming: Naming)
  | move(from: Heading, to: Heading, naming: Naming)
  | remove(Heading)
  | drop_chapter(Int)

// `number` is the edit's place among the book's edits, counting from 1.
pub fn Edit.prepare(self, number: Size) -> PreparedEdit {
  match self {
    :merge(merge) => {
      (from, to) = (Heading(merge.heading), Heading(merge.into))
      :merge(from, to, Naming.of_merge(from, to, number))
    }
    :move(move) => {
      name = move.heading[move.heading.size - 1]
      :move(Heading(move.heading), Heading(move.under + [name]), Naming.of_move(number))
    }
    :remove(remove) => :remove(Heading(remove.heading))
    :drop_chapter(dropped) => :drop_chapter(dropped.chapter)
  }
}

// Takes all of a book's edits, in the order that they were made.
pub fn prepare_all(edits: [Edit]) -> List<PreparedEdit> {
  claim result.size == edits.size
  claim every at in 0..edits.size { result[at] == edits[at].prepare(at + 1) }

  List.filled_by(edits.size, at => edits[at].prepare(at + 1))
}

// This term, or what it refers to, would have too many levels.
pub data TooDeep { chapter: Int, position: Int }

// Makes the edits in order. Terms that arrive after an edit go through it too, so an author's
// revision doesn't undo the editor's work.
//
// An undo also passes the edits that the book had `before_undo`. In a book that was saved when
// fewer names matched, a term may not fit those either, and that isn't held against the undo.
pub fn apply(edits: [PreparedEdit], terms: [Term], before_undo: [PreparedEdit] = []) -> List<Term> {
  claim fails == any term in terms { fits(before_undo, term) and not fits(edits, term) }
  claim if before_undo.is_empty() {
    fails == any term in terms { not fits(edits, term) }
  }

  claim if succeeds { result.size == terms.size }
  claim if succeeds {
    every i in 0..terms.size { result[i] == expected_after(edits, terms[i]) }
  }

  claim if succeeds and edits.size == 1 and before_undo.is_empty() {
    every i in 0..terms.size { follows(edits[0], terms[i], result[i]) }
  }

  var placed = List<Term>()
  for term in terms {
    placement = apply_to_term(edits, term)
    if not placement.has_fit and apply_to_term(before_undo, term).has_fit {
      fail TooDeep { chapter: term.chapter, position: term.position }
    }

    placed.push(placement.term)
  }

  placed
}

// Where some edits put a term, and whether it fit them all.
data Placement { term: Term, has_fit: Bool }

fn apply_to_term(edits: [PreparedEdit], term: Term) -> Placement {
  claim result.term == expected_after(edits, term) and result.has_fit == fits(edits, term)
  claim if edits.size == 1 and result.has_fit { follows(edits[0], term, result.term) }

  var current = copy term, has_fit = true
  for at, prepared in edits {
    invariant current == expected_after(edits[..at], term)
    invariant has_fit == fits(edits[..at], term)

    if not prepared.apply(edit current) { has_fit = false }
  }

  Placement { term: current, has_fit }
}

// Leaves behind the term's heading or its target if that would be too deep, and returns whether the
// term fit. A withdrawn one always does, so that it's never in the editor's way.
fn PreparedEdit.apply(self, edit term: Term) -> Bool {
  claim follows_where_it_fits(self, old term, term)
  claim result == not is_too_deep(self, old term)

  var has_fit = true
  match self {
    :merge(from, to, naming) | :move(from, to, naming) => {
      heading = relocate(edit term.heading, from, to, naming)
      if heading == :too_deep { has_fit = false }
      if heading == :taken {
        if self is :move(_, _, _) { term.was_moved = true } else { term.was_merged = true }
      }

      if edit term.target is some(target) {
        if relocate(edit target, from, to, naming.for_target()) == :too_deep { has_fit = false }
      }
    }
    :remove(heading) => if term.is_live() and term.heading.is_within(heading) {
      term.withdrawal = :removed
    }
    :drop_chapter(chapter) => if term.is_live() and term.chapter == chapter {
      term.withdrawal = :chapter_dropped
    }
  }

  has_fit or not term.is_live()
}

type Relocation = untouched | taken | too_deep

fn relocate(edit heading: Heading, from: Heading, to: Heading, naming: Naming) -> Relocation {
  if not heading.is_within(from) { return :untouched }
  if heading.rebase(from, to, naming) { :taken } else { :too_deep }
}
