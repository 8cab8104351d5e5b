// The routes for a chapter's author.
import json { Json }
import server/db { Tx }
import server/http
import server/verbs { Verbs }
import ./access { Account, Author, Reader }
import ./books { ChapterNumber }
import ./index { Index }
import ./quotas
import ./report { Outcome }
import ./stored
import ./terms { Mark, NewMark, Term }
import ./edits

const max_chapter_terms = 2_000

pub fn add_routes(edit router: http.Router<Account>) {
  // The largest chapter is 4 MB, or three times that if its JSON escapes every accent.
  router.with(http.Options { max_body: 16 << 20 }, group => {
    group.change("PUT /books/:book/chapters/:number/terms", set_terms)
  })

  router.query("GET /books/:book/chapters/:number/terms", list_terms)
  router.query("GET /books/:book/report", show_report)
}

type NewMarks = List<NewMark> where it.size <= max_chapter_terms, "can't have more than 2000 terms"
data NewTerms is Json { terms: NewMarks }

// Replaces all of the chapter's terms.
fn set_terms(author: Author, edit tx: Tx, sent: NewTerms) {
  // What's saved is what was sent, placed by the book's edits.
  claim if succeeds {
    last stored.load_prepared_edits returned made
      and last stored.replace_chapter(_, _, saved) returned _
      and saved.size == sent.terms.size
      and every i in 0..saved.size {
        original = Term(author.chapter, i, sent.terms[i])
        edits.fits(made, original) and saved[i] == edits.expected_after(made, original)
      }
  }

  made = stored.load_prepared_edits(edit tx, author.reader)
  books.check_not_dropped(made, author.chapter)

  written = List.filled_by(sent.terms.size, at => Term(author.chapter, at, sent.terms[at]))
  terms = quotas.apply_within_depth(made, written)

  before = stored.load_terms(edit tx, author.reader.terms())
  after = before.filter(term => term.chapter != author.chapter) + terms
  quotas.check_terms(before, after, stored.load_layout(edit tx, author.reader))
  stored.replace_chapter(edit tx, author, terms)
}

data ChapterTerms is Json { terms: List<Mark> }

// Returns the terms as they were sent, whatever has become of them.
fn list_terms(reader: Reader, edit tx: Tx, number: ChapterNumber) -> ChapterTerms {
  reader.check_own_chapter(edit tx, number)
  terms = stored.load_terms(edit tx, reader.terms().where("chapter = {number}"))
  ChapterTerms { terms: terms.map(term => term.mark) }
}

data Report is Json { terms: List<Outcome> }

fn show_report(reader: Reader, edit tx: Tx) -> Report {
  claim if succeeds {
    last stored.load_laid_out returned laid_out
      and last own_chapters returned chapters
      and report.is_report_of(result.terms, laid_out, chapters)
  }

  chapters = own_chapters(edit tx, reader)
  terms = stored.load_laid_out(edit tx, reader)
  Report { terms: report.outcomes_of(terms, chapters, Index(terms)) }
}

fn own_chapters(edit tx: Tx, reader: Reader) -> Set<Int> {
  Set.of(tx.all<Int>("select number from {reader.own_chapters()}"))
}
