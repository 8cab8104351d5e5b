// Holds a whole book to the limits in limits.stet. Every write checks the book that it would leave.
import error
import ./edits { PreparedEdit, TooDeep }
import ./layouts { Layout, Pagination }
import ./limits { max_book_edits, max_book_terms, max_levels, max_references }
import ./references
import ./terms { Term }

pub fn check_edit_count(count: Int) {
  if count > max_book_edits {
    fail error.conflict(
      "a book can't have more than {max_book_edits} edits",
      code: "too_many_edits",
    )
  }
}

// Applies the edits as `edits.apply` does, and refuses a term that they take too deep.
pub fn apply_within_depth(
  made: [PreparedEdit],
  terms: [Term],
  before_undo: [PreparedEdit] = [],
) -> List<Term> {
  edits.apply(made, terms, before_undo) catch TooDeep(term) {
    fail error.conflict(
      "terms[{term.position}] of chapter {term.chapter} would have more than {max_levels} levels",
      code: "too_deep",
    )
  }
}

// Checks the terms that are to replace the `saved` ones.
pub fn check_terms(saved: [Term], terms: [Term], layout: Layout) {
  if terms.size > max_book_terms {
    fail error.conflict(
      "a book can't have more than {max_book_terms} terms",
      code: "too_many_terms",
    )
  }

  check_references(saved, layout, terms, layout)
}

// Checks the layout that's to replace the `saved` one.
pub fn check_layout(saved: Layout, layout: Layout, terms: [Term]) {
  check_references(terms, saved, terms, layout)
}

fn check_references(saved: [Term], saved_layout: Layout, terms: [Term], layout: Layout) {
  if reference_count(terms, layout, max_references) <= max_references { return }

  // A book that was saved when fewer names matched can be over the limit already. It may keep what
  // it has, or it couldn't be mended a step at a time.
  allowed = reference_count(saved, saved_layout, Int.max_value())
  if reference_count(terms, layout, allowed) > allowed {
    fail error.conflict(
      "the index would have more than {max_references} cross-references",
      code: "too_many_references",
    )
  }
}

// A heading that loses its pages passes its references on, which can make more of them, or fewer.
// So a book is counted with its layout and without, and the layout can always be emptied.
fn reference_count(terms: [Term], layout: Layout, limit: Int) -> Int {
  as_marked = references.count(terms, limit)
  pagination = Pagination(layout)
  if not terms.any(term => pagination.leaves_out(term)) { return as_marked }
  max(as_marked, references.count(pagination.laid_out(terms), limit))
}
