// The index that a book's terms make. It's never stored, so it can't fall behind them.
import json { Json }
import ./headings { Key }
import ./pages { Range }
import ./references { Network, has_end }
import ./spellings { Spellings }
import ./support
import ./terms { Term }

pub data Entry is Json {
  heading: List<Text>,
  pages: List<Range>,       // all of them
  main_pages: List<Range>,  // those that are main discussions
  see: List<List<Text>>,
  see_also: List<List<Text>>,
}

pub type Index {
  pages: Map<Key, List<Range>>,
  main_pages: Map<Key, List<Range>>,
  pub readonly network: Network,
  references: Map<Key, Set<Key>>,
  pub readonly spellings: Spellings,
}
  claim every _, ranges in @pages { pages.are_apart(ranges) and not ranges.is_empty() }
  claim every _, ranges in @main_pages { pages.are_apart(ranges) }
  claim every key, _ in @pages { @network.listed.has(key) }

  // No cross-reference points to itself, and each leads to a heading with pages or subheadings.
  claim every key, targets in @references { not targets.has(key) }
  claim every _, targets in @references {
    every target in targets {
      @network.listed.has(target)
        and (@pages.has(target) or references.has_subheading(@network.listed, target))
    }
  }

// Whether the index lists this page under this heading, or with `only_main`, as a main discussion.
pub spec fn Index.shows(self, key: Key, page: Int, only_main: Bool) -> Bool {
  has_page(if only_main { @main_pages } else { @pages }, key, page)
}

pub spec fn Index.refers(self, key: Key, end: Key) -> Bool { has_end(@references, key, end) }

spec fn has_page(by_heading: Map<Key, List<Range>>, key: Key, page: Int) -> Bool {
  by_heading.get(key) is some(ranges) and pages.covers(ranges, page)
}

pub spec fn is_given(terms: [Term], key: Key, page: Int, only_main: Bool) -> Bool {
  any term in terms { term.heading.key == key and term.gives(page, only_main) }
}

pub fn Index.new(terms: [Term]) -> Index {
  // A heading has exactly the pages that its terms give it, and exactly their main pages.
  claim every key: Key, page: Int, only_main: Bool {
    if succeeds {
      result.shows(key, page, only_main) == is_given(terms, key, page, only_main)
    }
  }

  // It lists just the headings that they support, with each reference wherever it ends.
  claim if succeeds {
    result.network.has_headings_of(terms) and result.network.has_ends_of(terms)
  }

  claim every key: Key, end: Key {
    if succeeds {
      result.refers(key, end) == support.has_reference(terms, key, end)
    }
  }

  network = Network(terms)
  Index {
    pages: gather_pages(terms, only_main: false),
    main_pages: gather_pages(terms, only_main: true),
    references: gather_references(terms, network),
    network,
    spellings: Spellings(terms),
  }
}

fn gather_pages(terms: [Term], only_main: Bool) -> Map<Key, List<Range>> {
  claim every key: Key, page: Int {
    has_page(result, key, page) == is_given(terms, key, page, only_main)
  }

  claim every _, ranges in result { pages.are_apart(ranges) and not ranges.is_empty() }
  claim only_main or every key: Key { result.has(key) == support.has_pages(terms, key) }

  var gathered = Map<Key, List<Range>>()
  for at, term in terms {
    invariant every _, ranges in gathered { not ranges.is_empty() }
    invariant only_main
      or every key: Key { gathered.has(key) == support.has_pages(terms[..at], key) }

    if term.is_live() and term.mark.pages is some(range) and (term.mark.is_main or not only_main) {
      gathered.get_or_insert(term.heading.key, []).push(range)
    }
  }

  for _, edit ranges in gathered { ranges = pages.join(ranges) }
  gathered
}

spec fn lead_elsewhere(gathered: Map<Key, Set<Key>>, network: Network) -> Bool {
  every key, targets in gathered {
    every target in targets { target != key and network.destinations.has(target) }
  }
}

fn gather_references(terms: [Term], network: Network) -> Map<Key, Set<Key>> {
  proved require network.ends_at_destinations()
  claim lead_elsewhere(result, network)
  claim every key: Key, end: Key {
    has_end(result, key, end) == is_referred(terms, network, key, end)
  }

  var gathered = Map<Key, Set<Key>>()
  for at, term in terms {
    invariant lead_elsewhere(gathered, network)
    invariant every key: Key, end: Key {
      has_end(gathered, key, end) == is_referred(terms[..at], network, key, end)
    }

    spec before = gathered
    targets = network.targets_of(term)
    for done, target in targets {
      invariant lead_elsewhere(gathered, network)
      invariant every key: Key, end: Key {
        has_end(gathered, key, end)
          == (has_end(before, key, end) or (key == term.heading.key and targets[..done].has(end)))
      }

      gathered.get_or_insert(term.heading.key, Set()).add(target)
    }
  }

  gathered
}

spec fn is_referred(terms: [Term], network: Network, key: Key, end: Key) -> Bool {
  any term in terms { term.heading.key == key and network.redirects(term, end) }
}

// Returns the entries in order, with each heading just ahead of its subheadings.
pub fn Index.entries(self) -> List<Entry> {
  in_order(@network.listed.keys()).map(key => @entry(key))
}

fn in_order(keys: [Key]) -> List<Key> { keys.sorted_by(key => headings.order(key)) }

// "See" says that there's nothing here, so the heading decides which words a reference gets, and
// not its author.
fn Index.entry(self, key: Key) -> Entry {
  targets = @spelled(@references.get(key).map(keys => keys.keys()) else [])
  has_content = @network.destinations.has(key)
  Entry {
    heading: @spellings.of(key),
    pages: @pages.get(key) else [],
    main_pages: @main_pages.get(key) else [],
    see: if has_content { [] } else { targets },
    see_also: if has_content { targets } else { [] },
  }
}

// Returns these headings in order, as the index spells them.
pub fn Index.spelled(self, keys: [Key]) -> List<List<Text>> {
  in_order(keys).map(key => @spellings.of(key))
}

// Returns the range that has this page of this heading.
pub fn Index.range_around(self, key: Key, page: Int) -> Range {
  ranges = @pages[key]
  ranges[ranges.partition_point(range => range.last < page)]
}
