// What became of a term, for its author.
import json { Json }
import ./index { Index }
import ./pages { Range }
import ./terms { Mark, Term }

pub type Status = listed | chapter_dropped | removed | points_to_itself | leads_nowhere

// How a listed term differs from what was written.
pub type Alteration = merged | moved | pages_joined | redirected | became_see | became_see_also

// For a term that's listed, the fields after `status` say how the index has it.
pub data Outcome is Json {
  chapter: Int,
  term: Mark,
  status: Status,
  changes: List<Alteration> = [],
  heading: List<Text>? = none,
  pages: Range? = none,  // the range that the term's pages are part of
  see: List<List<Text>>? = none,
  see_also: List<List<Text>>? = none,
}

// `index` has to be made from terms that include this one.
pub fn outcome_of(term: Term, index: Index) -> Outcome {
  var outcome = Outcome { chapter: term.chapter, term: term.mark, status: status_of(term, index) }
  if outcome.status != :listed { return outcome }

  outcome.heading = index.spellings.of(term.heading.key)
  if term.was_merged { outcome.changes.push(:merged) }
  if term.was_moved { outcome.changes.push(:moved) }
  if term.mark.pages is some(range) {
    outcome.pages = index.range_around(term.heading.key, range.first)
    if outcome.pages != range { outcome.changes.push(:pages_joined) }
  } else {
    outcome.describe_reference(term, index)
  }

  outcome
}

fn status_of(term: Term, index: Index) -> Status {
  match term.withdrawal {
    some(:chapter_dropped) => return :chapter_dropped
    some(:removed) => return :removed
    none => {}
  }

  target = term.target else return :listed
  if not index.network.targets_of(term).is_empty() { return :listed }

  // If it ends anywhere, that can only be at its own heading.
  is_circular = target.key == term.heading.key or index.network.leading.has(target.key)
  if is_circular { :points_to_itself } else { :leads_nowhere }
}

fn Outcome.describe_reference(edit self, term: Term, index: Index) {
  targets = index.network.targets_of(term)
  written = term.mark.target() else panic("a term with no pages is a reference")
  if targets != [written.key] { @changes.push(:redirected) }

  if index.network.destinations.has(term.heading.key) {
    @see_also = index.spelled(targets)
    if term.mark.see is not none { @changes.push(:became_see_also) }
  } else {
    @see = index.spelled(targets)
    if term.mark.see_also is not none { @changes.push(:became_see) }
  }
}
