// How large a book may grow. Every write checks the book that it would leave.
import error
import ./edits { Change, TooDeep }
import ./headings { max_levels }
import ./references
import ./terms { Term }

const max_book_terms = 20_000
const max_book_edits = 2_000
const max_references = 50_000

pub fn check_edit_count(count: Int) {
  if count > max_book_edits {
    fail error.conflict(
      "a book can't have more than {max_book_edits} edits",
      code: "too_many_edits",
    )
  }
}

pub fn applied_within_depth(changes: [Change], terms: [Term]) -> List<Term> {
  edits.applied(changes, terms) catch TooDeep(term) {
    fail error.conflict(
      "terms[{term.position}] of chapter {term.chapter} would have more than {max_levels} levels",
      code: "too_deep",
    )
  }
}

// Checks the terms that are to replace the `saved` ones.
pub fn check_terms(saved: [Term], terms: [Term]) {
  if terms.size > max_book_terms {
    fail error.conflict(
      "a book can't have more than {max_book_terms} terms",
      code: "too_many_terms",
    )
  }

  if references.count(terms, max_references) <= max_references { return }

  // A book that was saved when fewer names matched can be over the limit already. It may keep what
  // it has, or it couldn't be mended a step at a time.
  allowed = references.count(saved, Int.max_value())
  if references.count(terms, allowed) > allowed {
    fail error.conflict(
      "the index would have more than {max_references} cross-references",
      code: "too_many_references",
    )
  }
}
