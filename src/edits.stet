// What the editor does to the index, and what that does to each term.
import json { Json }
import ./headings { Heading, Key, Path, max_levels }
import ./index { Index }
import ./layouts { Layout }
import ./names { Name, has_blank_name }
import ./spellings { Naming }
import ./terms { Term, Withdrawal }

part proofs/edits

// An edit as it's sent and stored.
pub type Edit = merge(Merge) | move(Move) | remove(Remove) | drop_chapter(DropChapter)

pub Edit is Json {
  tag = :member("action")
  is_saved = true
}

pub data Merge { heading: Path, into: Path }

// An empty `under` is the top level.
pub data Move { heading: Path, under: Parent }
pub type Parent = List<Name> where it.size < max_levels, "can't have more than 4 levels"

pub data Remove { heading: Path }
pub data DropChapter { chapter: Int }

pub fn Edit.has_blank_name(self) -> Bool {
  match self {
    :merge(merge) => has_blank_name(merge.heading) or has_blank_name(merge.into)
    :move(move) => has_blank_name(move.heading) or has_blank_name(move.under)
    :remove(remove) => has_blank_name(remove.heading)
    :drop_chapter(_) => false
  }
}

// An edit with its headings ready to be compared.
pub type Change =
  | merge(from: Heading, to: Heading, naming: Naming)
  | move(from: Heading, to: Heading, naming: Naming)
  | remove(Heading)
  | drop_chapter(Int)

// `number` is the edit's place among the book's edits, counting from 1.
pub fn Edit.change(self, number: Size) -> Change {
  match self {
    :merge(merge) => {
      (from, to) = (Heading(merge.heading), Heading(merge.into))
      :merge(from, to, Naming.of_merge(from, to, number))
    }
    :move(move) => {
      name = move.heading[move.heading.size - 1]
      :move(Heading(move.heading), Heading(move.under + [name]), Naming.of_move(number))
    }
    :remove(remove) => :remove(Heading(remove.heading))
    :drop_chapter(dropped) => :drop_chapter(dropped.chapter)
  }
}

// Takes all of a book's edits, in the order that they were made.
pub fn changes_of(edits: [Edit]) -> List<Change> {
  claim result.size == edits.size
  claim every at in 0..edits.size { result[at] == edits[at].change(at + 1) }

  List.filled_by(edits.size, at => edits[at].change(at + 1))
}

pub type Refusal = no_such_heading | beneath_itself | already_there

// Returns why the editor can't make this change to a book that has these terms, if they can't.
pub fn Change.refusal(self, terms: [Term], layout: Layout) -> Refusal? {
  match self {
    :merge(from, to, _) | :move(from, to, _) => {
      if not terms.any(term => term.is_live() and term.mentions(from)) { return :no_such_heading }
      if not to.is_within(from) { return none }
      if to.key != from.key { return :beneath_itself }

      respells =
        self is :merge(_, _, _) and spellings.is_new_spelling(to.last_name(), from, terms, layout)
      if respells { none } else { :already_there }
    }
    :remove(heading) => {
      has_terms = terms.any(term => term.is_live() and term.heading.is_within(heading))
      if has_terms { none } else { :no_such_heading }
    }
    :drop_chapter(_) => none
  }
}

// This term, or what it refers to, would have too many levels.
pub data TooDeep { chapter: Int, position: Int }

// Returns the term after this change, which leaves behind its heading or its target if that would
// be too deep. Also returns whether it fit. A withdrawn term always does, so that it's never in the
// editor's way.
fn Change.applied_to(self, take term: Term) -> (Term, Bool) {
  claim follows_where_it_fits(self, old term, result.0)
  claim result.1 == not is_too_deep(self, old term)

  var has_fit = true
  match self {
    :merge(from, to, naming) | :move(from, to, naming) => {
      heading = relocate(edit term.heading, from, to, naming)
      if heading == :taken {
        if self is :move(_, _, _) { term.was_moved = true } else { term.was_merged = true }
      }

      has_fit = heading != :too_deep
      if edit term.target is some(target) {
        if relocate(edit target, from, to, naming.for_target()) == :too_deep { has_fit = false }
      }
    }
    :remove(heading) => if term.is_live() and term.heading.is_within(heading) {
      term.withdrawal = :removed
    }
    :drop_chapter(chapter) => if term.is_live() and term.chapter == chapter {
      term.withdrawal = :chapter_dropped
    }
  }

  if not term.is_live() { has_fit = true }
  (term, has_fit)
}

type Relocation = untouched | taken | too_deep

fn relocate(edit heading: Heading, from: Heading, to: Heading, naming: Naming) -> Relocation {
  if not heading.is_within(from) { return :untouched }
  if heading.rebase(from, to, naming) { :taken } else { :too_deep }
}

// Makes the changes in order. Terms that arrive after an edit go through it too, so an author's
// revision doesn't undo the editor's work.
pub fn applied(changes: [Change], terms: [Term]) -> List<Term> {
  claim fails == any term in terms { not fits(changes, term) }
  claim if succeeds { result.size == terms.size }
  claim if succeeds {
    every i in 0..terms.size { result[i] == replayed(changes, terms[i]) }
  }

  claim if succeeds and changes.size == 1 {
    every i in 0..terms.size { follows(changes[0], terms[i], result[i]) }
  }

  var placed = List<Term>()
  for at, term in terms {
    invariant placed.size == at

    (after, has_fit) = after_all(changes, term)
    if not has_fit {
      fail TooDeep { chapter: term.chapter, position: term.position }
    }

    placed.push(after)
  }

  placed
}

// Makes the changes that are `kept` after one of `all` is undone. In a book that was saved when
// fewer names matched, a term may not fit either way, and that isn't held against the undo.
pub fn reapplied(kept: [Change], all: [Change], terms: [Term]) -> List<Term> {
  claim fails == any term in terms { fits(all, term) and not fits(kept, term) }
  claim if succeeds { result.size == terms.size }
  claim if succeeds {
    every i in 0..terms.size { result[i] == replayed(kept, terms[i]) }
  }

  var placed = List<Term>()
  for term in terms {
    (after, has_fit) = after_all(kept, term)
    if not has_fit and after_all(all, term).1 {
      fail TooDeep { chapter: term.chapter, position: term.position }
    }

    placed.push(after)
  }

  placed
}

fn after_all(changes: [Change], term: Term) -> (Term, Bool) {
  claim result.0 == replayed(changes, term) and result.1 == fits(changes, term)
  claim if changes.size == 1 and result.1 { follows(changes[0], term, result.0) }

  var current = copy term, all_fit = true
  for at, change in changes {
    invariant current == replayed(changes[..at], term) and all_fit == fits(changes[..at], term)

    (next, has_fit) = change.applied_to(current)
    current = next
    if not has_fit { all_fit = false }
  }

  (current, all_fit)
}

// The term after each of the changes in turn.
pub spec fn replayed(changes: [Change], term: Term) -> Term {
  claim is_same_mark(term, result)

  last = changes.last() else return term
  before = replayed(changes[..changes.size - 1], term)
  last.result_for(before) else before
}

// None of the changes is too deep for the term, as the earlier ones leave it.
pub spec fn fits(changes: [Change], term: Term) -> Bool {
  last = changes.last() else return true
  earlier = changes[..changes.size - 1]
  before = replayed(earlier, term)
  fits(earlier, term) and not is_too_deep(last, before) and last.result_for(before) is not none
}

// This is optional so that a claim can call it without showing that it returns.
fn Change.result_for(self, term: Term) -> Term? { @applied_to(term).0 }

spec fn is_same_mark(before: Term, after: Term) -> Bool {
  after.mark == before.mark
    and after.chapter == before.chapter
    and after.position == before.position
    and after.pages == before.pages
    and after.was_cut == before.was_cut
}

spec fn is_within(key: [Text], above: [Text]) -> Bool {
  above.size <= key.size and key[..above.size] == above
}

// Where a heading is once `from` has become `to`.
spec fn relocated(key: [Text], from: [Text], to: [Text]) -> [Text] {
  if is_within(key, from) { to + key[from.size..] } else { key }
}

spec fn is_too_deep(change: Change, term: Term) -> Bool {
  term.is_live()
    and change is :merge(from, to, _) | :move(from, to, _)
    and (sinks(term.heading, from, to) or (term.target is some(target) and sinks(target, from, to)))
}

// The limit is written out, so that a slip in `max_levels` can't change the claim too.
spec fn sinks(heading: Heading, from: Heading, to: Heading) -> Bool {
  is_within(heading.key, from.key) and relocated(heading.key, from.key, to.key).size > 5
}

spec fn follows(change: Change, before: Term, after: Term) -> Bool {
  not is_too_deep(change, before) and follows_where_it_fits(change, before, after)
}

// What a change has to do to a term.
spec fn follows_where_it_fits(change: Change, before: Term, after: Term) -> Bool {
  is_same_mark(before, after) and match change {
    :merge(from, to, _) | :move(from, to, _) => {
      is_taken = is_within(before.heading.key, from.key) and not sinks(before.heading, from, to)
      after.withdrawal == before.withdrawal
        and after.was_merged == (before.was_merged or (is_taken and change is :merge(_, _, _)))
        and after.was_moved == (before.was_moved or (is_taken and change is :move(_, _, _)))
        and is_relocated(before, after, from, to)
    }
    :remove(heading) =>
      is_withdrawn_if(is_within(before.heading.key, heading.key), :removed, before, after)
    :drop_chapter(chapter) =>
      is_withdrawn_if(before.chapter == chapter, :chapter_dropped, before, after)
  }
}

// A term's heading and its target each go along if they fit, whatever becomes of the other.
spec fn is_relocated(before: Term, after: Term, from: Heading, to: Heading) -> Bool {
  goes_along(before.heading, after.heading, from, to) and match before.target {
    some(target) => after.target is some(now) and goes_along(target, now, from, to)
    none => after.target is none
  }
}

spec fn goes_along(before: Heading, after: Heading, from: Heading, to: Heading) -> Bool {
  if sinks(before, from, to) {
    after.key == before.key
  } else {
    after.key == relocated(before.key, from.key, to.key)
  }
}

// A term keeps the first reason that it was withdrawn for.
spec fn is_withdrawn_if(is_named: Bool, reason: Withdrawal, before: Term, after: Term) -> Bool {
  after
    == if is_named and before.is_live() { Term { ..before, withdrawal: reason } } else { before }
}
