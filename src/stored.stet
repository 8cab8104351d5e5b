// Loads and saves a book's terms, edits and layout. A term's row has what its author wrote, and
// also where the edits have put it, so that reading the index doesn't have to make them again.
import json { Json }
import sql { Row }
import server/db { Tx }
import server/row
import ./access { Author, Editor, Reader, Terms }
import ./edits { Edit, PreparedEdit }
import ./headings { Heading, Path }
import ./layouts { Layout, Pagination }
import ./pages { Page, Range }
import ./spellings { Rank }
import ./terms { Mark, Term, Withdrawal }

data TermRow is Row {
  book_id: Int,
  chapter: Int,
  position: Int,
  heading: Path,
  first_page: Page?,
  last_page: Page?,
  is_main: Bool,
  see: Path?,
  see_also: Path?,
  placed_heading: Path,
  name_ranks: List<Rank>,
  placed_target: Path?,
  was_merged: Bool,
  was_moved: Bool,
  withdrawal: Withdrawal?,
}

fn TermRow.new(book_id: Int, term: Term) -> TermRow {
  TermRow {
    book_id,
    chapter: term.chapter,
    position: term.position,
    heading: term.mark.heading,
    first_page: term.mark.pages?.first,
    last_page: term.mark.pages?.last,
    is_main: term.mark.is_main,
    see: term.mark.see,
    see_also: term.mark.see_also,
    placed_heading: headings.path_of(term.heading.names),
    name_ranks: term.heading.ranks,
    placed_target: term.target.map(target => headings.path_of(target.names)),
    was_merged: term.was_merged,
    was_moved: term.was_moved,
    withdrawal: term.withdrawal,
  }
}

fn TermRow.pages(self) -> Range? { Range { first: try @first_page, last: try @last_page } }

fn TermRow.term(self) -> Term {
  mark = Mark {
    heading: @heading,
    pages: @pages(),
    is_main: @is_main,
    see: @see,
    see_also: @see_also,
  }

  Term {
    chapter: @chapter,
    position: @position,
    mark,
    heading: Heading(@placed_heading, @name_ranks),
    target: @placed_target.map(path => Heading(path)),
    pages: @pages(),
    was_merged: @was_merged,
    was_moved: @was_moved,
    withdrawal: @withdrawal,
  }
}

// Returns the terms in the book's order.
pub fn load_terms(edit tx: Tx, rows: sql.Rows<Terms>) -> List<Term> {
  tx.all<TermRow>("select * from {rows} order by chapter, position").map(found => found.term())
}

pub fn replace_chapter(edit tx: Tx, author: Author, terms: [Term]) {
  tx.execute("delete from {author.terms()}")
  _ = tx.insert_all(author.terms(), terms.map(term => TermRow(author.reader.book_id, term)))
}

// Saves the terms that differ. The two lists have the same terms, in the same order.
pub fn save_placements(edit tx: Tx, editor: Editor, before: [Term], after: [Term]) {
  require before.size == after.size

  var changed = List<TermRow>()
  for at, term in after {
    if term != before[at] { changed.push(TermRow(editor.reader.book_id, term)) }
  }

  _ = tx.insert_all(editor.terms(), changed, on_conflict: """
    (book_id, chapter, position) do update set
      placed_heading = excluded.placed_heading, name_ranks = excluded.name_ranks,
      placed_target = excluded.placed_target, was_merged = excluded.was_merged,
      was_moved = excluded.was_moved, withdrawal = excluded.withdrawal
    """)
}

pub data SavedEdit is Json { id: Int, details: Edit }
data EditRow is Row { id: Int, details: json.AsText<Edit> }

// Returns the edits in the order that they were made, which the book's lock keeps their ids in.
pub fn load_edits(edit tx: Tx, reader: Reader) -> List<SavedEdit> {
  rows = tx.all<EditRow>("select id, details from {reader.edits()} order by id")
  rows.map(found => SavedEdit { id: found.id, details: found.details.value })
}

// Returns the edit's id.
pub fn add_edit(edit tx: Tx, editor: Editor, details: Edit) -> Int {
  row.required(tx.execute_one<Int>("""
    insert into {editor.edits()} (book_id, details)
    values ({editor.reader.book_id}, {json.AsText(details)}) returning id
    """))
}

// Fails with 404 if the book has no such edit.
pub fn delete_edit(edit tx: Tx, editor: Editor, id: Int) {
  tx.must_change("delete from {editor.edits()} where id = {id}")
}

pub fn load_prepared_edits(edit tx: Tx, reader: Reader) -> List<PreparedEdit> {
  edits.prepare_all(load_edits(edit tx, reader).map(saved => saved.details))
}

data LayoutRow is Row { details: json.AsText<Layout> }

// A book has no row until its first layout is sent.
pub fn load_layout(edit tx: Tx, reader: Reader) -> Layout {
  found = tx.one<LayoutRow>("select details from {reader.layouts()}")
  found?.details.value else Layout { chapters: [] }
}

// Nothing about the book's page numbers is saved, so they follow a drop or an undo at once.
pub fn load_pagination(edit tx: Tx, reader: Reader) -> Pagination {
  claim if succeeds {
    last load_layout returned layout
      and last load_dropped returned dropped
      and result.is_made_from(layout, dropped)
  }

  Pagination(load_layout(edit tx, reader), load_dropped(edit tx, reader))
}

// Returns the book's terms, as its index takes them.
pub fn load_laid_out(edit tx: Tx, reader: Reader) -> List<Term> {
  claim if succeeds {
    last load_pagination returned pagination
      and last load_terms returned saved
      and pagination.lays_out(saved, result)
  }

  load_pagination(edit tx, reader).laid_out(load_terms(edit tx, reader.terms()))
}

fn load_dropped(edit tx: Tx, reader: Reader) -> Set<Int> {
  drops = reader.edits().where("details->>'action' = 'drop_chapter'")
  Set.of(tx.all<Int>("select (details->>'chapter')::bigint from {drops}"))
}

pub fn replace_layout(edit tx: Tx, editor: Editor, layout: Layout) {
  tx.execute("""
    insert into {editor.layouts()} (book_id, details)
    values ({editor.reader.book_id}, {json.AsText(layout)})
    on conflict (book_id) do update set details = excluded.details
    """)
}
