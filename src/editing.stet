// The routes that make, list and undo a book's edits.
import json { Json }
import server/db { Tx }
import server/http { Created }
import server/verbs { Verbs }
import ./access { Account, Editor, Reader }
import ./edits { Edit, expected_after, fits }
import ./quotas
import ./refusals
import ./stored { SavedEdit }
import ./terms { Term }

pub fn add_routes(edit router: http.Router<Account>) {
  router.change("POST /books/:book/edits", add_edit)
  router.query("GET /books/:book/edits", list_edits)
  router.change("DELETE /books/:book/edits/:id", undo_edit)
}

data Added is Json { id: Int }

fn add_edit(editor: Editor, edit tx: Tx, sent: Edit) -> Created<Added> {
  // If the saved terms were where the saved edits put them, they still are.
  claim if succeeds {
    last stored.load_prepared_edits returned earlier
      and last stored.load_terms returned before
      and last stored.add_edit(_, _, details) returned _
      and last stored.save_placements(_, _, replaced, after) returned _
      and details == sent
      and replaced == before
      and after.size == before.size
      and every i in 0..before.size {
        every written: Term {
          if before[i] == expected_after(earlier, written) {
            all = earlier + [sent.prepare(earlier.size + 1)]
            after[i] == expected_after(all, written)
              and fits(all, written) == fits(earlier, written)
          }
        }
      }
  }

  refusals.check_names(sent)
  earlier = stored.load_prepared_edits(edit tx, editor.reader)
  quotas.check_edit_count(earlier.size + 1)
  if sent is :drop_chapter(dropped) {
    refusals.check_has_chapters(edit tx, editor, [dropped.chapter])
    refusals.check_not_dropped(earlier, dropped.chapter)
  }

  before = stored.load_terms(edit tx, editor.reader.terms())
  layout = stored.load_layout(edit tx, editor.reader)
  prepared = sent.prepare(earlier.size + 1)
  refusals.check_headings(prepared, before, layout)

  after = quotas.apply_within_depth([prepared], before)
  quotas.check_terms(before, after, layout)
  stored.save_placements(edit tx, editor, before, after)
  Created(Added { id: stored.add_edit(edit tx, editor, sent) })
}

data History is Json { edits: List<SavedEdit> }

fn list_edits(reader: Reader, edit tx: Tx) -> History {
  History { edits: stored.load_edits(edit tx, reader) }
}

// Places every term again, as if this edit had never been made.
fn undo_edit(editor: Editor, edit tx: Tx, id: Int) {
  claim if succeeds { stored.delete_edit(_, _, id) returned _ }
  claim after stored.delete_edit(_, _, _) returned _ { stored.load_prepared_edits called }
  claim if succeeds {
    last stored.load_prepared_edits returned kept
      and last stored.load_terms returned before
      and last stored.save_placements(_, _, replaced, after) returned _
      and replaced == before
      and after.size == before.size
      and every i in 0..before.size { after[i] == expected_after(kept, before[i].as_written()) }
  }

  all = stored.load_prepared_edits(edit tx, editor.reader)
  stored.delete_edit(edit tx, editor, id)
  kept = stored.load_prepared_edits(edit tx, editor.reader)
  before = stored.load_terms(edit tx, editor.reader.terms())
  written = before.map(term => term.as_written())
  after = quotas.apply_within_depth(kept, written, before_undo: all)
  quotas.check_terms(before, after, stored.load_layout(edit tx, editor.reader))
  stored.save_placements(edit tx, editor, before, after)
}
