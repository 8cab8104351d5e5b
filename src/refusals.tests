import ./model { Action, Actions, Design, Draft }
import ./notation { merge, move, remove }
import ./samples { generated_terms }

// Returns the code that the edit is refused with for its headings, if it is.
fn code_for(prepared: PreparedEdit, terms: [Term], layout: Layout) -> Text? {
  check_headings(prepared, terms, layout) catch e { return copy e.client_code() }
  none
}

fn refusal(lines: [Text], wanted: Edit) -> Text? {
  code_for(wanted.prepare(1), notation.chapters([lines]), notation.layout([]))
}

test "a heading has to be in the book, and can't go where it is or beneath itself" {
  expect refusal(["a/b 1"], merge("b", "a")) == "no_such_heading"
  expect refusal(["a/b 1"], each(merge("a", "a/b"), move("a", "A"), move("a", "a/b")))
    == "beneath_itself"
  expect refusal(["a/b 1"], each(merge("a", "a"), move("a/b", "A"), move("a", "")))
    == "already_there"
}

test "a heading that only a reference names can be merged, but not removed" {
  expect refusal(["van see crr", "car 1"], merge("crr", "car")) is none
  expect refusal(["x see a"], remove("a")) == "no_such_heading"
}

test "an edit is refused just when a plain model refuses it" (
  draft: Draft,
  actions: Actions,
  next: Action,
  design: Design,
) {
  book = model.Book { drafts: [draft, []], actions, design }

  // A second drop is another check's to refuse.
  if book.is_too_deep() or next is :drop(_) { return }
  prepared = next.as_edit().prepare(actions.size + 1)
  expect code_for(prepared, generated_terms([draft], actions), design.as_layout())
    == book.refusal(next)
}
