// Loads and saves a book's terms.
import sql { Row }
import server/db { Tx }
import ./access { Author, Terms }
import ./headings { Path }
import ./pages { Page, Range }
import ./terms { Mark, Term }

data TermRow is Row {
  book_id: Int,
  chapter: Int,
  position: Int,
  heading: Path,
  first_page: Page?,
  last_page: Page?,
  is_main: Bool,
  see: Path?,
  see_also: Path?,
}

fn TermRow.new(book_id: Int, term: Term) -> TermRow {
  TermRow {
    book_id,
    chapter: term.chapter,
    position: term.position,
    heading: term.mark.heading,
    first_page: term.mark.pages?.first,
    last_page: term.mark.pages?.last,
    is_main: term.mark.is_main,
    see: term.mark.see,
    see_also: term.mark.see_also,
  }
}

fn TermRow.pages(self) -> Range? { Range { first: try @first_page, last: try @last_page } }

fn TermRow.term(self) -> Term {
  mark = Mark {
    heading: @heading,
    pages: @pages(),
    is_main: @is_main,
    see: @see,
    see_also: @see_also,
  }

  Term(@chapter, @position, mark)
}

// Returns the terms in the book's order.
pub fn load_terms(edit tx: Tx, rows: sql.Rows<Terms>) -> List<Term> {
  tx.all<TermRow>("select * from {rows} order by chapter, position").map(row => row.term())
}

pub fn replace_chapter(edit tx: Tx, author: Author, terms: [Term]) {
  tx.execute("delete from {author.terms()}")
  _ = tx.insert_all(author.terms(), terms.map(term => TermRow(author.reader.book_id, term)))
}
