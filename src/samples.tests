// Takes a book that a test has written out through its edits and its layout, with no server. A book
// is the lines of chapters 1, 2 and so on, in the form that notation.tests gives.
import ./edits { Edit }
import ./index { Index }
import ./layouts { Layout, Pagination }
import ./levels { Levels }
import ./model { Action, Design, Draft }
import ./notation
import ./report
import ./terms { Term }

const no_layout = Layout { chapters: [] }

pub fn terms_after(book: [List<Text>], made: [Edit] = [], under: Layout = no_layout) -> List<Term> {
  edited = edits.apply(edits.prepare_all(made), notation.chapters(book))
  dropped = made.filter_map(one => if one is :drop_chapter(drop) { drop.chapter } else { none })
  Pagination(under, Set.of(dropped)).laid_out(edited)
}

// The same, for a book that's written in the model's terms.
pub fn generated_terms(
  drafts: [Draft],
  actions: [Action],
  design: Design = Design {},
) -> List<Term> {
  book = drafts.map(draft => draft.map(written => written.line()))
  terms_after(book, actions.map(action => action.as_edit()), design.as_layout())
}

// Returns the index's lines, with no more than `depth` levels if that's given.
pub fn listing(
  book: [List<Text>],
  made: [Edit] = [],
  under: Layout = no_layout,
  depth: Levels? = none,
) -> List<Text> {
  terms = terms_after(book, made, under)
  notation.lines(match depth {
    some(count) => levels.entries(terms, count)
    none => Index(terms).entries()
  })
}

// Returns what the author of chapter 1 is told.
pub fn told(book: [List<Text>], made: [Edit] = [], under: Layout = no_layout) -> List<Text> {
  outcomes(terms_after(book, made, under), [1])
}

pub fn outcomes(terms: [Term], chapters: [Int]) -> List<Text> {
  report.outcomes_of(terms, Set.of(chapters), Index(terms)).map(one => notation.outcome(one))
}
