// How large a book may grow. Every write checks the book that it would leave, so a stored book
// always has an index.
import error
import ./edits { Change, TooDeep }
import ./headings { max_levels }
import ./index { Index }
import ./references { Network, TooManyReferences, max_references }
import ./terms { Term }

const max_book_terms = 20_000
const max_book_edits = 2_000

pub fn check_edit_count(count: Int) {
  if count > max_book_edits {
    fail error.conflict(
      "a book can't have more than {max_book_edits} edits",
      code: "too_many_edits",
    )
  }
}

pub fn applied_within_depth(changes: [Change], terms: [Term]) -> List<Term> {
  edits.applied(changes, terms) catch TooDeep(term) {
    fail error.conflict(
      "terms[{term.position}] of chapter {term.chapter} would have more than {max_levels} levels",
      code: "too_deep",
    )
  }
}

pub fn check_terms(terms: [Term]) {
  if terms.size > max_book_terms {
    fail error.conflict(
      "a book can't have more than {max_book_terms} terms",
      code: "too_many_terms",
    )
  }

  _ = Network(terms) catch TooManyReferences(_) {
    fail error.conflict(
      "the index would have more than {max_references} cross-references",
      code: "too_many_references",
    )
  }
}

pub fn index_of(stored_terms: [Term]) -> Index {
  claim result.is_made_from(stored_terms)

  Index(stored_terms) catch TooManyReferences(_) { panic("stored terms have passed check_terms") }
}
