// The routes that show what a book's terms have become: its index, and each author's report.
import json { Json }
import server/db { Tx }
import server/http
import server/verbs { Verbs }
import ./access { Account, Reader }
import ./index { Entry, Index }
import ./levels { Levels }
import ./report { Outcome }
import ./stored

pub fn add_routes(edit router: http.Router<Account>) {
  router.query("GET /books/:book/index", show_index)
  router.query("GET /books/:book/report", show_report)
}

data Depth { levels: Levels? }
Depth is http.Query { null_is_none = false }  // so that `?levels=` gets 400

data Listing is Json { entries: List<Entry> }

fn show_index(reader: Reader, edit tx: Tx, wanted: Depth) -> Listing {
  claim if succeeds and wanted.levels is none {
    last stored.load_laid_out returned terms and index.is_index_of(result.entries, terms)
  }

  claim if succeeds and wanted.levels is some(count) {
    last stored.load_laid_out returned terms and levels.is_listing_of(result.entries, terms, count)
  }

  loaded = stored.load_laid_out(edit tx, reader)
  Listing {
    entries: match wanted.levels {
      some(count) => levels.entries(loaded, count)
      none => Index(loaded).entries()
    },
  }
}

data Report is Json { terms: List<Outcome> }

fn show_report(reader: Reader, edit tx: Tx) -> Report {
  claim if succeeds {
    last stored.load_laid_out returned laid_out
      and last own_chapters returned chapters
      and report.is_report_of(result.terms, laid_out, chapters)
  }

  chapters = own_chapters(edit tx, reader)
  terms = stored.load_laid_out(edit tx, reader)
  Report { terms: report.outcomes_of(terms, chapters, Index(terms)) }
}

fn own_chapters(edit tx: Tx, reader: Reader) -> Set<Int> {
  Set.of(tx.all<Int>("select number from {reader.own_chapters()}"))
}
