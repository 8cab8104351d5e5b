// The routes for books and their chapters.
import error
import json { Json }
import sql { Row }
import server/db { Tx }
import server/http { Created, Staff }
import server/row
import server/row_ids { Id }
import server/verbs { Verbs }
import ./access { Books }

pub fn add_routes(edit router: http.Router<Text>) { router.change("POST /books", add_book) }

type Title = Text where 1 <= it.char_count() <= 300

data NewBook is Json { title: Title, editor_id: Int }
data Book is Json, Row { id: Id<Books>, title: Text, editor_id: Int }

fn add_book(staff: Staff<Text>, edit tx: Tx, new: NewBook) -> Created<Book> {
  editor =
    tx.one<Int>("select id from {access.accounts_for_staff(staff)} where id = {new.editor_id}")
  editor_id = error.check_field("editor_id", editor, "isn't an account")
  Created(row.required(tx.execute_one<Book>("""
    insert into {access.books_for_staff(staff)} (title, editor_id) values ({new.title}, {editor_id})
    returning *
    """)))
}
