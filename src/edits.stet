// What the editor does to the index, and what that does to each term.
import json { Json }
import ./headings { Heading, Key, Name, Path, Rank, has_blank_name, max_levels }
import ./index { Index }
import ./layouts { Layout, Pagination }
import ./spellings { Spellings }
import ./terms { Term, Withdrawal }

part proofs/edits

// An edit as it's sent and stored.
pub type Edit = merge(Merge) | move(Move) | remove(Remove) | drop_chapter(DropChapter)

pub Edit is Json {
  tag = :member("action")
  is_saved = true
}

pub data Merge { heading: Path, into: Path }

// An empty `under` is the top level.
pub data Move { heading: Path, under: Parent }
pub type Parent = List<Name> where it.size < max_levels, "can't have more than 4 levels"

pub data Remove { heading: Path }
pub data DropChapter { chapter: Int }

pub fn Edit.has_blank_name(self) -> Bool {
  match self {
    :merge(merge) => has_blank_name(merge.heading) or has_blank_name(merge.into)
    :move(move) => has_blank_name(move.heading) or has_blank_name(move.under)
    :remove(remove) => has_blank_name(remove.heading)
    :drop_chapter(_) => false
  }
}

// An edit with its headings ready to be compared. `rank` is for the names that it gives to terms.
pub type Change =
  | merge(from: Heading, to: Heading, rank: Rank)
  | move(from: Heading, to: Heading, rank: Rank)
  | remove(Heading)
  | drop_chapter(Int)

// `number` is the edit's place among the book's edits, counting from 1.
pub fn Edit.change(self, number: Size) -> Change {
  match self {
    :merge(merge) => {
      // Merging a heading into itself respells it.
      (from, to) = (Heading(merge.heading), Heading(merge.into))
      :merge(from, to, if from.key == to.key { -number } else { number })
    }
    :move(move) => {
      name = move.heading[move.heading.size - 1]
      :move(Heading(move.heading), Heading(move.under + [name]), number)
    }
    :remove(remove) => :remove(Heading(remove.heading))
    :drop_chapter(dropped) => :drop_chapter(dropped.chapter)
  }
}

// Takes all of a book's edits, in the order that they were made.
pub fn changes_of(edits: [Edit]) -> List<Change> {
  claim result.size == edits.size
  claim every at in 0..edits.size { result[at] == edits[at].change(at + 1) }

  List.filled_by(edits.size, at => edits[at].change(at + 1))
}

pub type Refusal = no_such_heading | beneath_itself | already_there

// Returns why the editor can't make this change to a book that has these terms, if they can't.
pub fn Change.refusal(self, terms: [Term], layout: Layout) -> Refusal? {
  match self {
    :merge(from, to, _) | :move(from, to, _) => {
      if not terms.any(term => term.is_live() and term.mentions(from)) { return :no_such_heading }
      if not to.is_within(from) { return none }
      if to.key != from.key { return :beneath_itself }

      // The index shows another spelling if the layout leaves out the term that has this one.
      name = Spellings(terms).last_name(from.key) else from.last_name()
      shown = Spellings(Pagination(layout).laid_out(terms)).last_name(from.key) else name
      respells = to.last_name() != name or to.last_name() != shown
      if self is :merge(_, _, _) and respells { none } else { :already_there }
    }
    :remove(heading) => {
      has_terms = terms.any(term => term.is_live() and term.heading.is_within(heading))
      if has_terms { none } else { :no_such_heading }
    }
    :drop_chapter(_) => none
  }
}

// This term, or what it refers to, would have too many levels.
pub data TooDeep { chapter: Int, position: Int }

// Returns the term after this change, or none if that puts a live term too deep. One that's been
// withdrawn leaves behind what doesn't fit instead, so that it's never in the editor's way.
fn Change.applied_to(self, take term: Term) -> Term? {
  claim (result is none) == ((old term).is_live() and is_too_deep(self, old term))
  claim if result is some(after) { follows(self, old term, after) }

  var fits = true
  match self {
    :merge(from, to, rank) => {
      if term.heading.is_within(from) { term.was_merged = true }
      fits = relocate(edit term, from, to, rank, keeps_name: false)
    }
    :move(from, to, rank) => {
      if term.heading.is_within(from) { term.was_moved = true }
      fits = relocate(edit term, from, to, rank, keeps_name: true)
    }
    :remove(heading) => if term.is_live() and term.heading.is_within(heading) {
      term.withdrawal = :removed
    }
    :drop_chapter(chapter) => if term.is_live() and term.chapter == chapter {
      term.withdrawal = :chapter_dropped
    }
  }

  if fits or not term.is_live() { term } else { none }
}

// Returns false if the term's heading or its target would have too many levels.
fn relocate(edit term: Term, from: Heading, to: Heading, rank: Rank, keeps_name: Bool) -> Bool {
  heading_fits = not term.heading.is_within(from) or term.heading.rebase(from, to, rank, keeps_name)

  // The index never shows a target's own names, so they need no ranks.
  edit target = term.target else return heading_fits
  target_fits = not target.is_within(from) or target.rebase(from, to, 0, keeps_name)
  heading_fits and target_fits
}

// Makes the changes in order. Terms that arrive after an edit go through it too, so an author's
// revision doesn't undo the editor's work.
pub fn applied(changes: [Change], terms: [Term]) -> List<Term> {
  claim fails == any term in terms { replayed(changes, term) is none }
  claim if succeeds { result.size == terms.size }
  claim if succeeds {
    every i in 0..terms.size { replayed(changes, terms[i]) == some(result[i]) }
  }

  claim if succeeds and changes.size == 1 {
    every i in 0..terms.size { follows(changes[0], terms[i], result[i]) }
  }

  var placed = List<Term>()
  for at, term in terms {
    invariant placed.size == at

    too_deep = TooDeep { chapter: term.chapter, position: term.position }
    placed.push(after_all(changes, term) else fail too_deep)
  }

  placed
}

fn after_all(changes: [Change], term: Term) -> Term? {
  claim result == replayed(changes, term)
  claim if changes.size == 1 and result is some(after) { follows(changes[0], term, after) }

  var current = copy term
  for at, change in changes {
    invariant replayed(changes[..at], term) == some(current)

    proof changes_add_up(changes[..at + 1], changes[at + 1..], term)
    current = try change.applied_to(current)
  }

  current
}

// The term after each of the changes in turn, or none if one of them puts it too deep.
pub spec fn replayed(changes: [Change], term: Term) -> Term? {
  claim if result is some(after) { is_same_mark(term, after) }

  last = changes.last() else return term
  last.applied_to(try replayed(changes[..changes.size - 1], term))
}

spec fn is_same_mark(before: Term, after: Term) -> Bool {
  after.mark == before.mark
    and after.chapter == before.chapter
    and after.position == before.position
    and after.pages == before.pages
    and after.was_cut == before.was_cut
}

spec fn is_within(key: [Text], above: [Text]) -> Bool {
  above.size <= key.size and key[..above.size] == above
}

// Where a heading is once `from` has become `to`.
spec fn relocated(key: [Text], from: [Text], to: [Text]) -> [Text] {
  if is_within(key, from) { to + key[from.size..] } else { key }
}

spec fn is_too_deep(change: Change, term: Term) -> Bool {
  change is :merge(from, to, _) | :move(from, to, _)
    and (sinks(term.heading, from, to) or (term.target is some(target) and sinks(target, from, to)))
}

// The limit is written out, so that a slip in `max_levels` can't change the claim too.
spec fn sinks(heading: Heading, from: Heading, to: Heading) -> Bool {
  is_within(heading.key, from.key) and relocated(heading.key, from.key, to.key).size > 5
}

// What a change has to do to a term.
spec fn follows(change: Change, before: Term, after: Term) -> Bool {
  is_same_mark(before, after) and match change {
    :merge(from, to, _) | :move(from, to, _) => {
      is_taken = is_within(before.heading.key, from.key)
      after.withdrawal == before.withdrawal
        and after.was_merged == (before.was_merged or (is_taken and change is :merge(_, _, _)))
        and after.was_moved == (before.was_moved or (is_taken and change is :move(_, _, _)))
        and not (before.is_live() and is_too_deep(change, before))
        and is_relocated(before, after, from, to)
    }
    :remove(heading) =>
      is_withdrawn_if(is_within(before.heading.key, heading.key), :removed, before, after)
    :drop_chapter(chapter) =>
      is_withdrawn_if(before.chapter == chapter, :chapter_dropped, before, after)
  }
}

// A term's heading and its target each go along if they fit, whatever becomes of the other.
spec fn is_relocated(before: Term, after: Term, from: Heading, to: Heading) -> Bool {
  goes_along(before.heading, after.heading, from, to) and match before.target {
    some(target) => after.target is some(now) and goes_along(target, now, from, to)
    none => after.target is none
  }
}

spec fn goes_along(before: Heading, after: Heading, from: Heading, to: Heading) -> Bool {
  if sinks(before, from, to) {
    after.key == before.key
  } else {
    after.key == relocated(before.key, from.key, to.key)
  }
}

// A term keeps the first reason that it was withdrawn for.
spec fn is_withdrawn_if(is_named: Bool, reason: Withdrawal, before: Term, after: Term) -> Bool {
  after
    == if is_named and before.is_live() { Term { ..before, withdrawal: reason } } else { before }
}
