// What a listing with fewer levels has to hold, given the book's terms.
part of levels

// The heading that the first levels of this one name.
spec fn goes_to(deep: [Text], key: [Text], levels: Int) -> Bool {
  key.size == min(deep.size, levels) and deep[..key.size] == key
}

// A term gives this page to the heading, or to a deeper one that goes to it.
spec fn is_gathered(terms: [Term], levels: Int, key: Key, page: Int, only_main: Bool) -> Bool {
  any term in terms {
    goes_to(term.heading.key, key, levels) and term.gives(page, only_main)
  }
}

// The full index has a reference from this term, whose ends go to these two headings.
spec fn gives_link(terms: [Term], term: Term, levels: Int, source: Key, target: Key) -> Bool {
  opaque

  goes_to(term.heading.key, source, levels) and any end: Key {
    support.is_redirected_to(terms, term, end) and goes_to(end, target, levels)
  }
}

spec fn has_term(short: [Term], source: Key, target: Key) -> Bool {
  any term in short {
    term.heading.key == source and term.target is some(aim) and aim.key == target
  }
}

spec fn has_links(short: [Term], links: Set<(Key, Key)>) -> Bool {
  every source: Key, target: Key {
    has_term(short, source, target) == links.has((source, target))
  }
}

spec fn has_pages_of(short: [Term], terms: [Term], levels: Int) -> Bool {
  (every term in short { term.withdrawal is none }) and every key: Key, page: Int, only_main: Bool {
    is_given(short, key, page, only_main) == is_gathered(terms, levels, key, page, only_main)
  }
}

// `short` has the full index's pages and references, cut to these levels, and nothing else.
spec fn is_shortened(short: [Term], terms: [Term], levels: Int) -> Bool {
  has_pages_of(short, terms, levels) and every source: Key, target: Key {
    has_term(short, source, target)
      == any term in terms { gives_link(terms, term, levels, source, target) }
  }
}

spec fn has_enough_levels(terms: [Term], levels: Int) -> Bool {
  every key: Key {
    if support.is_supported(terms, key) { key.size <= levels }
  }
}

// With enough levels it's the full index, and otherwise the index of the shortened terms.
pub spec fn is_listing_of(entries: [Entry], terms: [Term], levels: Int) -> Bool {
  if has_enough_levels(terms, levels) { return is_index_of(entries, terms) }
  any short: [Term] {
    is_shortened(short, terms, levels) and is_index_of(entries, short)
  }
}

// No page is lost, made up, or made main.
pub proof fn listing_keeps_pages(entries: [Entry], terms: [Term], levels: Levels, key: Key) {
  require is_listing_of(entries, terms, levels)
  claim every entry in entries {
    if spells(entry.heading, key) {
      pages.are_apart(entry.pages) and pages.are_apart(entry.main_pages) and every page: Int {
        pages.covers(entry.pages, page) == is_gathered(terms, levels, key, page, false)
          and pages.covers(entry.main_pages, page) == is_gathered(terms, levels, key, page, true)
      }
    }
  }
}
