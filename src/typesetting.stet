// The routes for a book's layout.
import error
import server/db { Tx }
import server/http
import server/verbs { Verbs }
import ./access { Account, Editor, Reader }
import ./layouts { Flaw, Layout }
import ./limits { last_page, max_cuts_and_additions }
import ./quotas
import ./refusals
import ./stored

pub fn add_routes(edit router: http.Router<Account>) {
  // The largest layout is 200 KB, or a few times that if its JSON is indented.
  router.with(http.Options { max_body: 2 << 20 }, group => {
    group.change("PUT /books/:book/layout", set_layout)
  })

  router.query("GET /books/:book/layout", show_layout)
}

fn set_layout(editor: Editor, edit tx: Tx, sent: Layout) {
  claim before stored.replace_layout(_, _, saved) {
    saved == sent and Layout.flaw(sent) returned none
  }

  if sent.flaw() is some(flaw) { fail error_for(flaw) }

  refusals.check_has_chapters(edit tx, editor, sent.chapters.map(plan => plan.number))
  terms = stored.load_terms(edit tx, editor.reader.terms())
  quotas.check_layout(stored.load_layout(edit tx, editor.reader), sent, terms)
  stored.replace_layout(edit tx, editor, sent)
}

fn error_for(flaw: Flaw) -> error.Error {
  error.bad_request(match flaw {
    :repeated_chapter => "a layout can't name a chapter twice"
    :too_many_cuts_and_additions =>
      "a layout can't have more than {max_cuts_and_additions} cuts and additions"
    :too_long => "a layout can't pass page {last_page}"
  })
}

fn show_layout(reader: Reader, edit tx: Tx) -> Layout { stored.load_layout(edit tx, reader) }
