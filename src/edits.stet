// What the editor does to the index, and what that does to each term.
import json { Json }
import ./headings { Heading, Key, Name, Path, Rank, max_levels }
import ./index { Index }
import ./spellings { Spellings }
import ./terms { Term }

// An edit as it's sent and stored.
pub type Edit = merge(Merge) | move(Move) | remove(Remove) | drop_chapter(DropChapter)

pub Edit is Json {
  tag = :member("action")
  is_saved = true
}

pub data Merge { heading: Path, into: Path }

// An empty `under` is the top level.
pub data Move { heading: Path, under: Parent }
pub type Parent = List<Name> where it.size < max_levels, "can't have more than 4 levels"

pub data Remove { heading: Path }
pub data DropChapter { chapter: Int }

// An edit with its headings ready to be compared. `rank` is for the names that it gives to terms.
pub type Change =
  | merge(from: Heading, to: Heading, rank: Rank)
  | move(from: Heading, to: Heading, rank: Rank)
  | remove(Heading)
  | drop_chapter(Int)

// `number` is the edit's place among the book's edits, counting from 1.
pub fn Edit.change(self, number: Rank) -> Change {
  match self {
    :merge(merge) => {
      // Merging a heading into itself respells it, which counts as much as an author's spelling.
      (from, to) = (Heading(merge.heading), Heading(merge.into))
      :merge(from, to, if from.key == to.key { 0 } else { number })
    }
    :move(move) => {
      name = move.heading[move.heading.size - 1]
      :move(Heading(move.heading), Heading(move.under + [name]), number)
    }
    :remove(remove) => :remove(Heading(remove.heading))
    :drop_chapter(dropped) => :drop_chapter(dropped.chapter)
  }
}

// Takes all of a book's edits, in the order that they were made.
pub fn changes_of(edits: [Edit]) -> List<Change> {
  List.filled_by(edits.size, at => edits[at].change(at + 1))
}

pub type Refusal = no_such_heading | beneath_itself | already_there

// Returns why the editor can't make this change to a book that has these terms, if they can't.
pub fn Change.refusal(self, terms: [Term]) -> Refusal? {
  match self {
    :merge(from, to, _) | :move(from, to, _) => {
      if not terms.any(term => term.is_live() and term.mentions(from)) { return :no_such_heading }
      if not to.is_within(from) { return none }
      if to.key != from.key { return :beneath_itself }

      name = Spellings(terms).last_name(from.key) else from.last_name()
      if self is :merge(_, _, _) and to.last_name() != name { none } else { :already_there }
    }
    :remove(heading) => {
      has_terms = terms.any(term => term.is_live() and term.heading.is_within(heading))
      if has_terms { none } else { :no_such_heading }
    }
    :drop_chapter(_) => none
  }
}

// This term, or what it refers to, would have too many levels.
pub data TooDeep { chapter: Int, position: Int }

fn apply(change: Change, edit term: Term) {
  claim if succeeds { follows(change, old term, term) }

  match change {
    :merge(from, to, rank) => {
      if term.heading.is_within(from) { term.was_merged = true }
      relocate(edit term, from, to, rank, keeps_name: false)
    }
    :move(from, to, rank) => {
      if term.heading.is_within(from) { term.was_moved = true }
      relocate(edit term, from, to, rank, keeps_name: true)
    }
    :remove(heading) => if term.is_live() and term.heading.is_within(heading) {
      term.withdrawal = :removed
    }
    :drop_chapter(chapter) => if term.is_live() and term.chapter == chapter {
      term.withdrawal = :chapter_dropped
    }
  }
}

fn relocate(edit term: Term, from: Heading, to: Heading, rank: Rank, keeps_name: Bool) {
  if term.heading.is_within(from) {
    term.heading = term.heading.rebased(from, to, rank, keeps_name) else return refuse_depth(term)
  }

  // The index never shows a target's own names, so they need no ranks.
  if term.target is some(target) and target.is_within(from) {
    term.target = target.rebased(from, to, 0, keeps_name) else return refuse_depth(term)
  }
}

// A term that's been withdrawn stays behind instead, so that it's never in the editor's way.
fn refuse_depth(term: Term) {
  if term.is_live() {
    fail TooDeep { chapter: term.chapter, position: term.position }
  }
}

// Makes the changes in order. Terms that arrive after an edit go through it too, so an author's
// revision doesn't undo the editor's work.
pub fn applied(changes: [Change], terms: [Term]) -> List<Term> {
  claim if succeeds { result.size == terms.size }
  claim if succeeds and changes.size == 1 {
    every i in 0..terms.size { follows(changes[0], terms[i], result[i]) }
  }

  var placed = List<Term>()
  for at, term in terms {
    invariant if changes.size == 1 {
      every i in 0..at { follows(changes[0], terms[i], placed[i]) }
    }

    var current = copy term
    for change in changes { apply(change, edit current) }

    placed.push(current)
  }

  placed
}

// Where a heading is once `from` has become `to`.
spec fn relocated(key: [Text], from: [Text], to: [Text]) -> [Text] {
  if from.size <= key.size and key[..from.size] == from { to + key[from.size..] } else { key }
}

// What a change has to do to a term.
spec fn follows(change: Change, before: Term, after: Term) -> Bool {
  after.mark == before.mark and after.chapter == before.chapter and match change {
    :merge(from, to, _) | :move(from, to, _) => after.withdrawal == before.withdrawal
      and (not before.is_live()
        or after.heading.key == relocated(before.heading.key, from.key, to.key))
    :remove(heading) => after.heading == before.heading
      and after.target == before.target
      and after.is_live() == (before.is_live() and not before.heading.is_within(heading))
    :drop_chapter(chapter) => after.heading == before.heading
      and after.target == before.target
      and after.is_live() == (before.is_live() and before.chapter != chapter)
  }
}

// After a merge or a move, a heading has exactly the pages of the headings that went there or
// stayed there. So no page is lost or added, and the same goes for main discussions.
pub proof fn merging_keeps_pages(
  terms: [Term],
  change: Change,
  key: Key,
  page: Int,
  only_main: Bool,
) {
  claim if change is :merge(from, to, _) | :move(from, to, _)
      and Index(terms) returns before
      and applied([change], terms) returns placed
      and Index(placed) returns after {
    after.shows(key, page, only_main) == any origin: Key {
      before.shows(origin, page, only_main) and relocated(origin, from.key, to.key) == key
    }
  }

  if change is :merge(from, to, _) | :move(from, to, _)
      and Index(terms) returns before
      and applied([change], terms) returns placed
      and Index(placed) returns after {
    prove every i in 0..terms.size {
      placed[i].gives(page, only_main) == terms[i].gives(page, only_main)
        and (not terms[i].gives(page, only_main)
          or placed[i].heading.key == relocated(terms[i].heading.key, from.key, to.key))
    }

    prove every i in 0..terms.size {
      if terms[i].gives(page, only_main) {
        before.shows(terms[i].heading.key, page, only_main)
          and after.shows(placed[i].heading.key, page, only_main)
      }
    }

    prove after.shows(key, page, only_main) == index.is_given(placed, key, page, only_main)
    prove every origin: Key {
      if before.shows(origin, page, only_main) and relocated(origin, from.key, to.key) == key {
        after.shows(key, page, only_main)
      }
    } by {
      prove index.is_given(terms, origin, page, only_main)
    }
  }
}

// After a drop, a heading has exactly the pages that the other chapters give it.
pub proof fn dropping_keeps_other_pages(
  terms: [Term],
  chapter: Int,
  key: Key,
  page: Int,
  only_main: Bool,
) {
  claim if applied([:drop_chapter(chapter)], terms) returns placed and Index(placed) returns after {
    after.shows(key, page, only_main) == any term in terms {
      term.chapter != chapter and term.heading.key == key and term.gives(page, only_main)
    }
  }
}
