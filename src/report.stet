// What became of a term, for its author.
import json { Json }
import ./headings { Key, spells }
import ./index { Index, is_range_around, names_heading }
import ./pages { Range }
import ./references
import ./support { Steps, is_redirected_to }
import ./terms { Mark, Term }

part proofs/report

pub type Status =
  | listed
  | chapter_dropped
  | removed
  | no_pages_left
  | points_to_itself
  | leads_nowhere

// How a listed term differs from what was written.
pub type Alteration =
  | merged
  | moved
  | repaginated
  | pages_cut
  | pages_joined
  | redirected
  | became_see
  | became_see_also

// For a term that's listed, the fields after `status` say how the index has it.
pub data Outcome is Json {
  chapter: Int,
  term: Mark,
  status: Status,
  changes: List<Alteration> = [],
  heading: List<Text>? = none,
  pages: Range? = none,  // the range that the term's pages are part of
  see: List<List<Text>>? = none,
  see_also: List<List<Text>>? = none,
}

// The outcome says what became of this term, in the index that these terms make.
pub spec fn tells_of(outcome: Outcome, term: Term, terms: [Term]) -> Bool {
  outcome.chapter == term.chapter
    and outcome.term == term.mark
    and outcome.status == true_status(term, terms)
    and if outcome.status == :listed {
      support.is_supported(terms, term.heading.key)
        and outcome.heading is some(names)
        and spells(names, term.heading.key)
        and if term.pages is some(range) {
          outcome.pages is some(joined) and is_range_around(joined, range, terms, term.heading.key)
        } else {
          tells_ends(outcome, term, terms)
        }
    } else {
      outcome.heading is none
        and outcome.pages is none
        and outcome.see is none
        and outcome.see_also is none
    }
}

spec fn true_status(term: Term, terms: [Term]) -> Status {
  if term.withdrawal == :chapter_dropped { return :chapter_dropped }
  if term.withdrawal == :removed { return :removed }
  if term.withdrawal == :no_pages_left { return :no_pages_left }

  target = term.target else return :listed
  if any end: Key { is_redirected_to(terms, term, end) } { return :listed }
  if target.key == term.heading.key or support.ends_at(terms, target.key, term.heading.key) {
    :points_to_itself
  } else {
    :leads_nowhere
  }
}

spec fn tells_ends(outcome: Outcome, term: Term, terms: [Term]) -> Bool {
  has_content = support.has_content(terms, term.heading.key)
  (if has_content { outcome.see is none } else { outcome.see_also is none })
    and (if has_content { outcome.see_also } else { outcome.see }) is some(targets)
    and every end: Key {
      names_heading(targets, end) == is_redirected_to(terms, term, end)
    }
}

// The report has one outcome for each term of these chapters, in the book's order.
pub spec fn is_report_of(outcomes: [Outcome], terms: [Term], chapters: Set<Int>) -> Bool {
  own_terms = terms.filter(term => chapters.has(term.chapter))
  outcomes.size == own_terms.size
    and every i, term in own_terms { tells_of(outcomes[i], term, terms) }
}

pub fn outcomes_of(terms: [Term], chapters: Set<Int>, index: Index) -> List<Outcome> {
  proved require index.is_made_from(terms)
  claim is_report_of(result, terms, chapters)

  own_terms = terms.filter(term => chapters.has(term.chapter))
  var outcomes = List<Outcome>()
  for at, term in own_terms {
    invariant outcomes.size == at
      and every i in 0..at { tells_of(outcomes[i], own_terms[i], terms) }

    outcomes.push(outcome_of(term, terms, index))
  }

  outcomes
}

// Here and below, `terms` is only for the claims.
fn outcome_of(term: Term, terms: [Term], index: Index) -> Outcome {
  proved require index.is_made_from(terms) and terms.has(term)
  claim tells_of(result, term, terms)

  var outcome = Outcome {
    chapter: term.chapter,
    term: term.mark,
    status: status_of(term, terms, index),
  }

  if outcome.status != :listed { return outcome }

  outcome.heading = index.spellings.of(term.heading.key)
  if term.was_merged { outcome.changes.push(:merged) }
  if term.was_moved { outcome.changes.push(:moved) }
  if term.pages is some(range) {
    if term.mark.pages != range { outcome.changes.push(:repaginated) }
    if term.was_cut { outcome.changes.push(:pages_cut) }
    outcome.pages = index.range_around(term.heading.key, range, terms)
    if outcome.pages != range { outcome.changes.push(:pages_joined) }
  } else {
    outcome.describe_reference(term, terms, index)
  }

  outcome
}

fn status_of(term: Term, terms: [Term], index: Index) -> Status {
  proved require index.is_made_from(terms) and terms.has(term)
  claim result == true_status(term, terms)
  claim if result == :listed { support.is_supported(terms, term.heading.key) }

  match term.withdrawal {
    some(:chapter_dropped) => return :chapter_dropped
    some(:removed) => return :removed
    some(:no_pages_left) => return :no_pages_left
    none => {}
  }

  target = term.target else return :listed
  proof leading_is_ending(terms, target.key)
  targets = index.network.targets_of(term)
  prove every end: Key { targets.has(end) == is_redirected_to(terms, term, end) }
  if not targets.is_empty() {
    prove is_redirected_to(terms, term, targets[0])
    prove support.has_link(terms, term.heading.key, target.key, true)
    return :listed
  }

  // If it ends anywhere, that can only be at its own heading.
  is_circular = target.key == term.heading.key or index.network.leading.has(target.key)
  if is_circular { :points_to_itself } else { :leads_nowhere }
}

fn Outcome.describe_reference(edit self, term: Term, terms: [Term], index: Index) {
  proved require index.is_made_from(terms)
    and terms.has(term)
    and @see is none
    and @see_also is none
  claim tells_ends(self, term, terms)

  targets = index.network.targets_of(term)
  written = term.mark.target() else panic("a term with no pages is a reference")
  if targets != [written.key] { @changes.push(:redirected) }

  if index.network.destinations.has(term.heading.key) {
    @see_also = index.spelled(targets)
    if term.mark.see is not none { @changes.push(:became_see_also) }
  } else {
    @see = index.spelled(targets)
    if term.mark.see_also is not none { @changes.push(:became_see) }
  }
}
