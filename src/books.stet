// The routes for books and their chapters.
import error
import json { Json }
import sql { Row }
import server/db { Page, Tx }
import server/http { Created, SignedIn }
import server/owned
import server/row
import server/row_ids { Id }
import server/verbs { Verbs }
import ./access { Account, Books, Editor, Reader, Staffer }
import ./limits { last_chapter }
import ./pages { Range }
import ./stored

pub fn add_routes(edit router: http.Router<Account>) {
  router.change("POST /books", add_book)
  router.read("GET /books", list_books)
  router.change("PUT /books/:book/chapters/:number", set_chapter)
  router.query("GET /books/:book/chapters", list_chapters)
}

type Title = Text where 1 <= it.char_count() <= 300

data NewBook is Json { title: Title, editor_id: Int }
data Book is Json, Row { id: Id<Books>, title: Text, editor_id: Int }

fn add_book(staff: Staffer, edit tx: Tx, new: NewBook) -> Created<Book> {
  check_account(edit tx, "editor_id", new.editor_id)
  Created(row.required(tx.execute_one<Book>("""
    insert into {access.books_for_staff(staff)} (title, editor_id)
    values ({new.title}, {new.editor_id}) returning *
    """)))
}

fn list_books(user: SignedIn<Account>, paging: owned.Wanted<100>) -> Page<Book> {
  db.page<Book>(access.own_books(user), "id", paging.page())
}

// A preface can be chapter 0.
pub type ChapterNumber = Int where 0 <= it <= last_chapter

data NewChapter is Json { title: Title, author_id: Int }
data ChapterRow is Row { number: Int, title: Text, author_id: Int }
data Chapter is Json { number: Int, title: Text, author_id: Int, pages: Range? = none }
data Contents is Json { chapters: List<Chapter> }

// Adds the chapter, or changes its title or its author.
fn set_chapter(editor: Editor, edit tx: Tx, number: ChapterNumber, new: NewChapter) {
  check_account(edit tx, "author_id", new.author_id)
  tx.execute("""
    insert into {editor.chapters()} (book_id, number, title, author_id)
    values ({editor.reader.book_id}, {number}, {new.title}, {new.author_id})
    on conflict (book_id, number)
    do update set title = excluded.title, author_id = excluded.author_id
    """)
}

fn list_chapters(reader: Reader, edit tx: Tx) -> Contents {
  pagination = stored.load_pagination(edit tx, reader)
  rows = tx.all<ChapterRow>("select * from {reader.chapters()} order by number")
  Contents {
    chapters: rows.map(found => Chapter {
      number: found.number,
      title: found.title,
      author_id: found.author_id,
      pages: pagination.pages_of(found.number),
    }),
  }
}

fn check_account(edit tx: Tx, field: Str, id: Int) {
  if not access.has_account(edit tx, id) {
    fail error.with_field(error.bad_request("there's no such account"), field)
  }
}
