// The index that a book's terms make. It's never stored, so it can't fall behind them.
import json { Json }
import ./headings { Key }
import ./pages { Range }
import ./terms { Term }

// `pages` has all of the heading's pages, and `main_pages` has those that are main discussions.
pub data Entry is Json { heading: List<Text>, pages: List<Range>, main_pages: List<Range> }

pub type Index {
  pages: Map<Key, List<Range>>,
  main_pages: Map<Key, List<Range>>,
  listed: Set<Key>,
  spellings: Map<Key, List<Text>>,
}

pub fn Index.new(terms: [Term]) -> Index {
  pages = gather_pages(terms, only_main: false)
  var listed = Set<Key>()
  for key, _ in pages {
    for depth in 1..=key.size { listed.put(copy key[..depth]) }
  }

  Index { pages, main_pages: gather_pages(terms, only_main: true), listed, spellings: spell(terms) }
}

fn gather_pages(terms: [Term], only_main: Bool) -> Map<Key, List<Range>> {
  var gathered = Map<Key, List<Range>>()
  for term in terms {
    if term.mark.pages is some(range) and (term.mark.is_main or not only_main) {
      gathered.get_or_insert(term.heading.key, []).push(range)
    }
  }

  for _, edit ranges in gathered { ranges = pages.join(ranges) }
  gathered
}

// Each level of a heading is spelled as in the first term that's at or beneath it.
fn spell(terms: [Term]) -> Map<Key, List<Text>> {
  var spellings = Map<Key, List<Text>>()
  for term in terms {
    var names = List<Text>()
    for level, name in term.heading.names {
      names = spellings.get_or_insert(copy term.heading.key[..level + 1], names + [name])
    }
  }

  spellings
}

// Returns the entries in order, with each heading just ahead of its subheadings.
pub fn Index.entries(self) -> List<Entry> {
  @listed.keys().sorted_by(key => headings.order(key)).map(key => @entry(key))
}

fn Index.entry(self, key: Key) -> Entry {
  Entry {
    heading: @spellings[key],
    pages: @pages.get(key) else [],
    main_pages: @main_pages.get(key) else [],
  }
}
