// The index that a book's terms make. It's never stored, so it can't fall behind them.
import json { Json }
import ./headings { Key, spells }
import ./pages { Range }
import ./references { Network, has_end }
import ./sorting
import ./spellings { Spellings }
import ./support
import ./terms { Term }

part proofs/index

pub data Entry is Json {
  heading: List<Text>,
  pages: List<Range>,       // all of them
  main_pages: List<Range>,  // those that are main discussions
  see: List<List<Text>>,
  see_also: List<List<Text>>,
}

pub type Index {
  pages: Map<Key, List<Range>>,
  main_pages: Map<Key, List<Range>>,
  pub readonly network: Network,
  references: Map<Key, Set<Key>>,
  pub readonly spellings: Spellings,
}
  claim every _, ranges in @pages { pages.are_apart(ranges) and not ranges.is_empty() }
  claim every _, ranges in @main_pages { pages.are_apart(ranges) }
  claim every key, _ in @pages { @network.listed.has(key) }

  // No cross-reference points to itself, and each leads to a heading with pages or subheadings.
  claim every key, targets in @references { not targets.has(key) }
  claim every _, targets in @references {
    every target in targets {
      @network.listed.has(target)
        and (@pages.has(target) or references.has_subheading(@network.listed, target))
    }
  }

// Whether the index lists this page under this heading, or with `only_main`, as a main discussion.
pub spec fn Index.shows(self, key: Key, page: Int, only_main: Bool) -> Bool {
  has_page(if only_main { @main_pages } else { @pages }, key, page)
}

pub spec fn Index.refers(self, key: Key, end: Key) -> Bool { has_end(@references, key, end) }

spec fn has_page(by_heading: Map<Key, List<Range>>, key: Key, page: Int) -> Bool {
  by_heading.get(key) is some(ranges) and pages.covers(ranges, page)
}

pub spec fn is_given(terms: [Term], key: Key, page: Int, only_main: Bool) -> Bool {
  any term in terms { term.heading.key == key and term.gives(page, only_main) }
}

// It lists just the headings that the terms support, each with exactly their pages and main pages,
// and with their references wherever those end.
pub spec fn Index.is_made_from(self, terms: [Term]) -> Bool {
  @network.has_headings_of(terms)
    and @network.has_ends_of(terms)
    and (every key: Key, page: Int, only_main: Bool {
      @shows(key, page, only_main) == is_given(terms, key, page, only_main)
    })
    and every key: Key, end: Key { @refers(key, end) == support.has_reference(terms, key, end) }
}

// Each heading that the terms support has one entry, and there are no others.
pub spec fn is_index_of(entries: [Entry], terms: [Term]) -> Bool {
  (every key: Key {
    support.is_supported(terms, key) == any entry in entries { spells(entry.heading, key) }
  })
    and (every entry in entries {
      any key: Key { spells(entry.heading, key) }
    })
    and every i in 0..entries.size {
      every key: Key {
        if spells(entries[i].heading, key) {
          is_entry_for(entries[i], terms, key)
            and every j in 0..i { not spells(entries[j].heading, key) }
        }
      }
    }
}

pub spec fn is_entry_for(entry: Entry, terms: [Term], key: Key) -> Bool {
  has_content = support.has_content(terms, key)
  targets = if has_content { entry.see_also } else { entry.see }
  pages.are_apart(entry.pages)
    and pages.are_apart(entry.main_pages)
    and (every page: Int {
      pages.covers(entry.pages, page) == is_given(terms, key, page, false)
    })
    and (every page: Int {
      pages.covers(entry.main_pages, page) == is_given(terms, key, page, true)
    })
    and (if has_content { entry.see.is_empty() } else { entry.see_also.is_empty() })
    and (every end: Key {
      names_heading(targets, end) == support.has_reference(terms, key, end)
    })
    and every names in targets {
      any end: Key { spells(names, end) }
    }
}

pub fn Index.new(terms: [Term]) -> Index {
  claim result.is_made_from(terms)

  network = Network(terms)
  Index {
    pages: gather_pages(terms, only_main: false),
    main_pages: gather_pages(terms, only_main: true),
    references: gather_references(terms, network),
    network,
    spellings: Spellings(terms),
  }
}

fn gather_pages(terms: [Term], only_main: Bool) -> Map<Key, List<Range>> {
  claim every key: Key, page: Int {
    has_page(result, key, page) == is_given(terms, key, page, only_main)
  }

  claim every _, ranges in result { pages.are_apart(ranges) and not ranges.is_empty() }
  claim only_main or every key: Key { result.has(key) == support.has_pages(terms, key) }

  var gathered = Map<Key, List<Range>>()
  for at, term in terms {
    invariant every _, ranges in gathered { not ranges.is_empty() }
    invariant only_main
      or every key: Key { gathered.has(key) == support.has_pages(terms[..at], key) }

    if term.is_live() and term.pages is some(range) and (term.mark.is_main or not only_main) {
      gathered.get_or_insert(term.heading.key, []).push(range)
    }
  }

  for _, edit ranges in gathered { ranges = pages.join(ranges) }
  gathered
}

spec fn lead_elsewhere(gathered: Map<Key, Set<Key>>, network: Network) -> Bool {
  every key, targets in gathered {
    every target in targets { target != key and network.destinations.has(target) }
  }
}

fn gather_references(terms: [Term], network: Network) -> Map<Key, Set<Key>> {
  proved require network.ends_at_destinations()
  claim lead_elsewhere(result, network)
  claim every key: Key, end: Key {
    has_end(result, key, end) == is_referred(terms, network, key, end)
  }

  var gathered = Map<Key, Set<Key>>()
  for at, term in terms {
    invariant lead_elsewhere(gathered, network)
    invariant every key: Key, end: Key {
      has_end(gathered, key, end) == is_referred(terms[..at], network, key, end)
    }

    spec before = gathered
    targets = network.targets_of(term)
    for done, target in targets {
      invariant lead_elsewhere(gathered, network)
      invariant every key: Key, end: Key {
        has_end(gathered, key, end)
          == (has_end(before, key, end) or (key == term.heading.key and targets[..done].has(end)))
      }

      gathered.get_or_insert(term.heading.key, Set()).add(target)
    }
  }

  gathered
}

spec fn is_referred(terms: [Term], network: Network, key: Key, end: Key) -> Bool {
  any term in terms { term.heading.key == key and network.redirects(term, end) }
}

// Returns the entries in order, with each heading just ahead of its subheadings.
pub fn Index.entries(self) -> List<Entry> {
  claim result.size == @network.listed.size
  claim every i, key in in_order(@network.listed.keys()) { @describes(result[i], key) }
  claim every terms: [Term] {
    if @is_made_from(terms) { is_index_of(result, terms) }
  } by {
    entries_are_exact(self, in_order(@network.listed.keys()), result, terms)
  }

  in_order(@network.listed.keys()).map(key => @entry(key))
}

fn in_order(keys: [Key]) -> List<Key> {
  claim is_permutation(result, keys)
  claim every i in 1..result.size {
    not (sorting.order(result[i]) < sorting.order(result[i - 1]))
  }

  keys.sorted_by(key => sorting.order(key))
}

// The entry has all that the index holds for this heading, and nothing else.
spec fn Index.describes(self, entry: Entry, key: Key) -> Bool {
  (targets, unused) = if @network.destinations.has(key) {
    (entry.see_also, entry.see)
  } else {
    (entry.see, entry.see_also)
  }

  spells(entry.heading, key)
    and pages.are_apart(entry.pages)
    and pages.are_apart(entry.main_pages)
    and (every page: Int { pages.covers(entry.pages, page) == @shows(key, page, false) })
    and (every page: Int {
      pages.covers(entry.main_pages, page) == @shows(key, page, true)
    })
    and unused.is_empty()
    and (every end: Key { names_heading(targets, end) == @refers(key, end) })
    and every names in targets {
      any end: Key { spells(names, end) }
    }
}

pub spec fn names_heading(spelled: [List<Text>], key: Key) -> Bool {
  any names in spelled { spells(names, key) }
}

// "See" says that there's nothing here, so the heading decides which words a reference gets, and
// not its author.
fn Index.entry(self, key: Key) -> Entry {
  claim @describes(result, key)

  ends = @references.get(key).map(keys => keys.keys()) else []
  targets = @spelled(ends)
  prove every end: Key { names_heading(targets, end) == @refers(key, end) }
  has_content = @network.destinations.has(key)
  Entry {
    heading: @spellings.of(key),
    pages: @pages.get(key) else [],
    main_pages: @main_pages.get(key) else [],
    see: if has_content { [] } else { targets },
    see_also: if has_content { targets } else { [] },
  }
}

// Returns these headings in order, as the index spells them.
pub fn Index.spelled(self, keys: [Key]) -> List<List<Text>> {
  claim result.size == keys.size
  claim every key: Key { names_heading(result, key) == keys.has(key) }
  claim every names in result {
    any key in keys { spells(names, key) }
  }

  in_order(keys).map(key => @spellings.of(key))
}

// `joined` takes in all of `range`, and is an unbroken run of the heading's pages from end to end.
pub spec fn is_range_around(joined: Range, range: Range, terms: [Term], key: Key) -> Bool {
  joined.first <= range.first
    and range.last <= joined.last
    and (every page in joined.first..=joined.last { is_given(terms, key, page, false) })
    and not is_given(terms, key, joined.first - 1, false)
    and not is_given(terms, key, joined.last + 1, false)
}

// Returns the range that these pages of this heading are part of. `terms` is only for the claim.
pub fn Index.range_around(self, key: Key, range: Range, terms: [Term]) -> Range {
  proved require @is_made_from(terms)
  proved require every page in range.first..=range.last { is_given(terms, key, page, false) }
  claim is_range_around(result, range, terms, key)

  prove every page: Int {
    is_given(terms, key, page, false) == @shows(key, page, false)
  }

  ranges = @pages[key]
  pages.around(ranges, range)
}
