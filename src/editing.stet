// The routes for a book's whole index.
import json { Json }
import server/db { Tx }
import server/http
import server/verbs { Verbs }
import ./access { Reader }
import ./index { Entry }
import ./quotas
import ./stored

pub fn add_routes(edit router: http.Router<Text>) {
  router.query("GET /books/:book/index", show_index)
}

data Listing is Json { entries: List<Entry> }

fn show_index(reader: Reader, edit tx: Tx) -> Listing {
  Listing { entries: quotas.index_of(stored.load_terms(edit tx, reader.terms())).entries() }
}
