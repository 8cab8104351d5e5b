// The writes that make no sense for a book. Each check fails with the reply that its caller gets,
// as do those in quotas.stet, for the writes that would make the book too large.
import error
import server/db { Tx }
import ./access { Editor }
import ./edits { Edit, PreparedEdit }
import ./layouts { Layout }
import ./names { has_blank_name }
import ./spellings
import ./terms { Term }

pub fn check_names(sent: Edit) {
  is_blank = match sent {
    :merge(merge) => has_blank_name(merge.heading) or has_blank_name(merge.into)
    :move(move) => has_blank_name(move.heading) or has_blank_name(move.under)
    :remove(remove) => has_blank_name(remove.heading)
    :drop_chapter(_) => false
  }

  if is_blank { fail error.bad_request("an edit can't have a blank name") }
}

pub fn check_has_chapters(edit tx: Tx, editor: Editor, numbers: [Int]) {
  found = Set.of(tx.all<Int>("select number from {editor.chapters()}"))
  if not numbers.all(number => found.has(number)) {
    fail error.conflict("the book has no such chapter", code: "no_such_chapter")
  }
}

pub fn check_not_dropped(made: [PreparedEdit], chapter: Int) {
  if made.has(:drop_chapter(chapter)) {
    fail error.conflict("chapter {chapter} has been dropped", code: "chapter_dropped")
  }
}

// Checks the headings that an edit names against the book's terms.
pub fn check_headings(prepared: PreparedEdit, terms: [Term], layout: Layout) {
  match prepared {
    :merge(from, to, _) | :move(from, to, _) => {
      if not terms.any(term => term.is_live() and term.mentions(from)) { fail no_such_heading() }
      if not to.is_within(from) { return }
      if to.key != from.key {
        fail error.conflict("a heading can't go beneath itself", code: "beneath_itself")
      }

      respells = prepared is :merge(_, _, _)
        and spellings.is_new_spelling(to.last_name(), from, terms, layout)
      if not respells {
        fail error.conflict("the heading is already there", code: "already_there")
      }
    }
    :remove(heading) => {
      has_terms = terms.any(term => term.is_live() and term.heading.is_within(heading))
      if not has_terms { fail no_such_heading() }
    }
    :drop_chapter(_) => {}
  }
}

fn no_such_heading() -> error.Error {
  error.conflict("no term names that heading", code: "no_such_heading")
}
