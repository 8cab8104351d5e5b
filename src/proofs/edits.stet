// What an edit has to do to a term, and so what edits do to a whole book. Only claims use this.
part of edits

import ../headings { Key }
import ../index { Index }
import ../layouts { Pagination }
import ../support
import ../terms { Withdrawal }

// ## One term

// The term after each of the edits in turn.
pub spec fn expected_after(edits: [PreparedEdit], term: Term) -> Term {
  claim is_same_mark(term, result)

  last = edits.last() else return term
  before = expected_after(edits[..edits.size - 1], term)
  last.result_for_claims(before) else before
}

// None of the edits is too deep for the term, as the earlier ones leave it.
pub spec fn fits(edits: [PreparedEdit], term: Term) -> Bool {
  last = edits.last() else return true
  earlier = edits[..edits.size - 1]
  before = expected_after(earlier, term)
  fits(earlier, term)
    and not is_too_deep(last, before)
    and last.result_for_claims(before) is not none
}

// This is optional so that a claim can call it without showing that it returns.
fn PreparedEdit.result_for_claims(self, term: Term) -> Term? {
  var after = copy term
  _ = @apply(edit after)
  after
}

spec fn is_same_mark(before: Term, after: Term) -> Bool {
  after.mark == before.mark
    and after.chapter == before.chapter
    and after.position == before.position
    and after.pages == before.pages
    and after.was_cut == before.was_cut
}

spec fn is_within(key: [Text], above: [Text]) -> Bool {
  above.size <= key.size and key[..above.size] == above
}

// Where a heading is once `from` has become `to`.
spec fn relocated(key: [Text], from: [Text], to: [Text]) -> [Text] {
  if is_within(key, from) { to + key[from.size..] } else { key }
}

spec fn is_too_deep(prepared: PreparedEdit, term: Term) -> Bool {
  term.is_live()
    and prepared is :merge(from, to, _) | :move(from, to, _)
    and (sinks(term.heading, from, to) or (term.target is some(target) and sinks(target, from, to)))
}

// The limit is written out, so that a slip in `max_levels` can't change the claim too.
spec fn sinks(heading: Heading, from: Heading, to: Heading) -> Bool {
  is_within(heading.key, from.key) and relocated(heading.key, from.key, to.key).size > 5
}

spec fn follows(prepared: PreparedEdit, before: Term, after: Term) -> Bool {
  not is_too_deep(prepared, before) and follows_where_it_fits(prepared, before, after)
}

// What an edit has to do to a term.
spec fn follows_where_it_fits(prepared: PreparedEdit, before: Term, after: Term) -> Bool {
  is_same_mark(before, after) and match prepared {
    :merge(from, to, _) | :move(from, to, _) => {
      is_taken = is_within(before.heading.key, from.key) and not sinks(before.heading, from, to)
      after.withdrawal == before.withdrawal
        and after.was_merged == (before.was_merged or (is_taken and prepared is :merge(_, _, _)))
        and after.was_moved == (before.was_moved or (is_taken and prepared is :move(_, _, _)))
        and is_relocated(before, after, from, to)
    }
    :remove(heading) =>
      is_withdrawn_if(is_within(before.heading.key, heading.key), :removed, before, after)
    :drop_chapter(chapter) =>
      is_withdrawn_if(before.chapter == chapter, :chapter_dropped, before, after)
  }
}

// A term's heading and its target each go along if they fit, whatever becomes of the other.
spec fn is_relocated(before: Term, after: Term, from: Heading, to: Heading) -> Bool {
  goes_along(before.heading, after.heading, from, to) and match before.target {
    some(target) => after.target is some(now) and goes_along(target, now, from, to)
    none => after.target is none
  }
}

spec fn goes_along(before: Heading, after: Heading, from: Heading, to: Heading) -> Bool {
  if sinks(before, from, to) {
    after.key == before.key
  } else {
    after.key == relocated(before.key, from.key, to.key)
  }
}

// A term keeps the first reason that it was withdrawn for.
spec fn is_withdrawn_if(is_named: Bool, reason: Withdrawal, before: Term, after: Term) -> Bool {
  after
    == if is_named and before.is_live() { Term { ..before, withdrawal: reason } } else { before }
}

// ## A whole book

// Making some edits and then more is the same as making them all at once. So what's proved of one
// edit holds at each step of a list, whether its terms were saved before that step or sent after.
pub proof fn edits_add_up(earlier: [PreparedEdit], later: [PreparedEdit], term: Term) {
  spec between = expected_after(earlier, term)
  claim expected_after(earlier + later, term) == expected_after(later, between)
  claim fits(earlier + later, term) == (fits(earlier, term) and fits(later, between))

  if not later.is_empty() { edits_add_up(earlier, later[..later.size - 1], term) }
}

// So an editor can always get back to the start, an edit at a time.
pub proof fn undoing_the_latest_is_never_too_deep(edits: [Edit], terms: [Term]) {
  require not edits.is_empty()
  claim if prepare_all(edits) returns all and prepare_all(edits[..edits.size - 1]) returns kept {
    not (apply(kept, terms, before_undo: all) fails _)
  }
}

// Where a heading is once each of these edits has been made.
spec fn destination(edits: [PreparedEdit], key: [Text]) -> [Text] {
  last = edits.last() else return key
  earlier = destination(edits[..edits.size - 1], key)
  match last {
    :merge(from, to, _) | :move(from, to, _) => relocated(earlier, from.key, to.key)
    :remove(_) | :drop_chapter(_) => earlier
  }
}

// One of the edits drops the term's chapter, or removes a heading that it's within by then.
spec fn withdraw(edits: [PreparedEdit], term: Term) -> Bool {
  last = edits.last() else return false
  earlier = edits[..edits.size - 1]
  withdraw(earlier, term) or match last {
    :merge(_, _, _) | :move(_, _, _) => false
    :remove(heading) => is_within(destination(earlier, term.heading.key), heading.key)
    :drop_chapter(chapter) => term.chapter == chapter
  }
}

// A term that fits stays in the index until an edit withdraws it, and both its heading and its
// target follow every merge and move.
pub proof fn terms_follow_every_edit(edits: [PreparedEdit], term: Term) {
  claim if fits(edits, term) {
    placed = expected_after(edits, term)
    placed.is_live() == (term.is_live() and not withdraw(edits, term))
      and if placed.is_live() {
        placed.heading.key == destination(edits, term.heading.key)
          and if term.target is some(target) {
            placed.target is some(now) and now.key == destination(edits, target.key)
          } else {
            placed.target is none
          }
      }
  }

  if not edits.is_empty() { terms_follow_every_edit(edits[..edits.size - 1], term) }
}

// After a merge or a move, a heading has exactly the pages of the headings that went there or
// stayed there. So no page is lost or added, and the same goes for main discussions.
pub proof fn merging_keeps_pages(
  terms: [Term],
  prepared: PreparedEdit,
  key: Key,
  page: Int,
  only_main: Bool,
) {
  claim if prepared is :merge(from, to, _) | :move(from, to, _)
      and Index(terms) returns before
      and apply([prepared], terms) returns placed
      and Index(placed) returns after {
    after.shows(key, page, only_main) == any origin: Key {
      before.shows(origin, page, only_main) and relocated(origin, from.key, to.key) == key
    }
  }

  if prepared is :merge(from, to, _) | :move(from, to, _)
      and Index(terms) returns before
      and apply([prepared], terms) returns placed
      and Index(placed) returns after {
    prove every i in 0..terms.size {
      placed[i].gives(page, only_main) == terms[i].gives(page, only_main)
        and (not terms[i].gives(page, only_main)
          or placed[i].heading.key == relocated(terms[i].heading.key, from.key, to.key))
    }

    prove every i in 0..terms.size {
      if terms[i].gives(page, only_main) {
        before.shows(terms[i].heading.key, page, only_main)
          and after.shows(placed[i].heading.key, page, only_main)
      }
    }

    prove after.shows(key, page, only_main) == index.is_given(placed, key, page, only_main)
    prove every origin: Key {
      if before.shows(origin, page, only_main) and relocated(origin, from.key, to.key) == key {
        after.shows(key, page, only_main)
      }
    } by {
      prove index.is_given(terms, origin, page, only_main)
    }
  }
}

// After a drop, a heading has exactly the pages that the other chapters give it.
pub proof fn dropping_keeps_other_pages(
  terms: [Term],
  chapter: Int,
  key: Key,
  page: Int,
  only_main: Bool,
) {
  claim if apply([:drop_chapter(chapter)], terms) returns placed and Index(placed) returns after {
    after.shows(key, page, only_main) == any term in terms {
      term.chapter != chapter and term.heading.key == key and term.gives(page, only_main)
    }
  }
}

// A drop removes no entry that the other chapters would have listed by themselves.
pub proof fn dropping_keeps_other_entries(terms: [Term], chapter: Int, key: Key) {
  claim if apply([:drop_chapter(chapter)], terms) returns placed
      and Index(placed) returns after
      and support.is_supported(terms.filter(term => term.chapter != chapter), key) {
    after.network.listed.has(key)
  }

  others = terms.filter(term => term.chapter != chapter)
  if apply([:drop_chapter(chapter)], terms) returns placed and support.is_supported(others, key) {
    prove every i in 0..terms.size {
      if terms[i].chapter == chapter { not placed[i].is_live() } else { placed[i] == terms[i] }
    }

    support.support_grows(others, placed, key)
  }
}

// A merge or a move keeps exactly the pages that a layout shows, too.
pub proof fn merging_keeps_laid_out_pages(
  pagination: Pagination,
  saved: [Term],
  prepared: PreparedEdit,
  edited: [Term],
  before: [Term],
  after: [Term],
  key: Key,
  page: Int,
  only_main: Bool,
) {
  require edited.size == saved.size,
    every i in 0..saved.size { follows(prepared, saved[i], edited[i]) }
  require pagination.lays_out(saved, before), pagination.lays_out(edited, after)
  claim if prepared is :merge(from, to, _) | :move(from, to, _) {
    index.is_given(after, key, page, only_main) == any term in before {
      term.gives(page, only_main) and relocated(term.heading.key, from.key, to.key) == key
    }
  }

  if prepared is :merge(from, to, _) | :move(from, to, _) {
    prove every i in 0..saved.size {
      after[i].gives(page, only_main) == before[i].gives(page, only_main)
        and (not before[i].gives(page, only_main)
          or after[i].heading.key == relocated(before[i].heading.key, from.key, to.key))
    }
  }
}

// Under a layout too, a drop leaves exactly the pages that the other chapters give, by their new
// numbers, and every entry that those would list by themselves.
pub proof fn dropping_keeps_laid_out_support(
  pagination: Pagination,
  saved: [Term],
  chapter: Int,
  edited: [Term],
  before: [Term],
  after: [Term],
  key: Key,
) {
  require edited.size == saved.size,
    every i in 0..saved.size { follows(:drop_chapter(chapter), saved[i], edited[i]) }
  require pagination.lays_out(saved, before), pagination.lays_out(edited, after)

  spec others = before.filter(term => term.chapter != chapter)
  claim every page: Int, only_main: Bool {
    index.is_given(after, key, page, only_main) == index.is_given(others, key, page, only_main)
  }

  claim if support.is_supported(others, key) { support.is_supported(after, key) }

  prove every i in 0..saved.size {
    if before[i].chapter == chapter { not after[i].is_live() } else { after[i] == before[i] }
  }

  if support.is_supported(others, key) { support.support_grows(others, after, key) }
}
