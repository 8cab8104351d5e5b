// The routes that send and read a chapter's terms.
import json { Json }
import server/db { Tx }
import server/http
import server/verbs { Verbs }
import ./access { Account, Author, Reader }
import ./books { ChapterNumber }
import ./edits
import ./limits { max_chapter_terms }
import ./quotas
import ./refusals
import ./stored
import ./terms { Mark, NewMark, Term }

pub fn add_routes(edit router: http.Router<Account>) {
  // The largest chapter is 4 MB, or three times that if its JSON escapes every accent.
  router.with(http.Options { max_body: 16 << 20 }, group => {
    group.change("PUT /books/:book/chapters/:number/terms", set_terms)
  })

  router.query("GET /books/:book/chapters/:number/terms", list_terms)
}

pub type NewMarks = List<NewMark>
  where it.size <= max_chapter_terms, "can't have more than 2000 terms"

data NewTerms is Json { terms: NewMarks }

// Replaces all of the chapter's terms.
fn set_terms(author: Author, edit tx: Tx, sent: NewTerms) {
  // What's saved is what was sent, placed by the book's edits.
  claim if succeeds {
    last stored.load_prepared_edits returned made
      and last stored.replace_chapter(_, _, saved) returned _
      and saved.size == sent.terms.size
      and every i in 0..saved.size {
        original = Term(author.chapter, i, sent.terms[i])
        edits.fits(made, original) and saved[i] == edits.expected_after(made, original)
      }
  }

  made = stored.load_prepared_edits(edit tx, author.reader)
  refusals.check_not_dropped(made, author.chapter)

  written = List.filled_by(sent.terms.size, at => Term(author.chapter, at, sent.terms[at]))
  terms = quotas.apply_within_depth(made, written)

  before = stored.load_terms(edit tx, author.reader.terms())
  after = before.filter(term => term.chapter != author.chapter) + terms
  quotas.check_terms(before, after, stored.load_layout(edit tx, author.reader))
  stored.replace_chapter(edit tx, author, terms)
}

data ChapterTerms is Json { terms: List<Mark> }

// Returns the terms as they were sent, whatever has become of them.
fn list_terms(reader: Reader, edit tx: Tx, number: ChapterNumber) -> ChapterTerms {
  reader.check_own_chapter(edit tx, number)
  terms = stored.load_terms(edit tx, reader.terms().where("chapter = {number}"))
  ChapterTerms { terms: terms.map(term => term.mark) }
}
