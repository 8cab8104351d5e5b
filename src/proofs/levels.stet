// What a listing with fewer levels has to hold, given the book's terms.
part of levels

// The heading that the first levels of this one name.
spec fn goes_to(deep: [Text], key: [Text], levels: Int) -> Bool {
  key.size == min(deep.size, levels) and deep[..key.size] == key
}

// A term gives this page to the heading, or to a deeper one that goes to it.
spec fn is_gathered(terms: [Term], levels: Int, key: Key, page: Int, only_main: Bool) -> Bool {
  any term in terms {
    goes_to(term.heading.key, key, levels) and term.gives(page, only_main)
  }
}

// The full index has a reference from this term, whose ends go to these two headings.
spec fn gives_link(terms: [Term], term: Term, levels: Int, source: Key, target: Key) -> Bool {
  opaque

  goes_to(term.heading.key, source, levels) and any end: Key {
    support.is_redirected_to(terms, term, end) and goes_to(end, target, levels)
  }
}

spec fn has_term(short: [Term], source: Key, target: Key) -> Bool {
  any term in short {
    term.heading.key == source and term.target is some(aim) and aim.key == target
  }
}

spec fn has_links(short: [Term], links: Set<(Key, Key)>) -> Bool {
  every source: Key, target: Key {
    has_term(short, source, target) == links.has((source, target))
  }
}

spec fn gathers(short: [Term], terms: [Term], levels: Int) -> Bool {
  every key: Key, page: Int, only_main: Bool {
    is_given(short, key, page, only_main) == is_gathered(terms, levels, key, page, only_main)
  }
}

spec fn has_pages_of(short: [Term], terms: [Term], levels: Int) -> Bool {
  gathers(short, terms, levels) and every term in short { term.withdrawal is none }
}

// `short` has the full index's pages and references, cut to these levels, and nothing else.
spec fn is_shortened(short: [Term], terms: [Term], levels: Int) -> Bool {
  has_pages_of(short, terms, levels) and every source: Key, target: Key {
    has_term(short, source, target)
      == any term in terms { gives_link(terms, term, levels, source, target) }
  }
}

spec fn has_enough_levels(terms: [Term], levels: Int) -> Bool {
  every key: Key {
    if support.is_supported(terms, key) { key.size <= levels }
  }
}

// With enough levels it's the full index, and otherwise the index of the shortened terms.
pub spec fn is_listing_of(entries: [Entry], terms: [Term], levels: Int) -> Bool {
  if has_enough_levels(terms, levels) { return is_index_of(entries, terms) }
  any short: [Term] {
    is_shortened(short, terms, levels) and is_index_of(entries, short)
  }
}

// No page is lost, made up, or made main.
pub proof fn listing_keeps_pages(entries: [Entry], terms: [Term], levels: Levels, key: Key) {
  require is_listing_of(entries, terms, levels)
  claim every entry in entries {
    if spells(entry.heading, key) { has_gathered_pages(entry, terms, levels, key) }
  }

  if has_enough_levels(terms, levels) {
    index_has_pages(entries, terms, terms, levels, key)
    return
  }

  prove every short: [Term] {
    if is_shortened(short, terms, levels) and is_index_of(entries, short) {
      every entry in entries {
        if spells(entry.heading, key) { has_gathered_pages(entry, terms, levels, key) }
      }
    }
  } by {
    index_has_pages(entries, short, terms, levels, key)
  }
}

spec fn has_gathered_pages(entry: Entry, terms: [Term], levels: Int, key: Key) -> Bool {
  opaque

  pages.are_apart(entry.pages) and pages.are_apart(entry.main_pages) and every page: Int {
    pages.covers(entry.pages, page) == is_gathered(terms, levels, key, page, false)
      and pages.covers(entry.main_pages, page) == is_gathered(terms, levels, key, page, true)
  }
}

proof fn index_has_pages(entries: [Entry], short: [Term], terms: [Term], levels: Levels, key: Key) {
  require is_index_of(entries, short), gathers(short, terms, levels)
  claim every entry in entries {
    if spells(entry.heading, key) { has_gathered_pages(entry, terms, levels, key) }
  }
}

// What must never happen to a reader: a reference sends them back to the same entry, to no entry,
// or to one that's left with nothing in or under it.
pub proof fn listing_has_no_dead_end(
  entries: [Entry],
  terms: [Term],
  levels: Levels,
  entry: Entry,
  end: Key,
) {
  require is_listing_of(entries, terms, levels), entries.has(entry)
  require names_heading(entry.see, end) or names_heading(entry.see_also, end)
  claim is_worth_a_visit(entries, entry, end)

  prove every source: [Term] {
    if is_index_of(entries, source) { is_worth_a_visit(entries, entry, end) }
  } by {
    index.no_reference_is_a_dead_end(entries, source, entry, end)
  }
}

spec fn is_worth_a_visit(entries: [Entry], from: Entry, end: Key) -> Bool {
  not spells(from.heading, end) and any found in entries {
    spells(found.heading, end)
      and (not found.pages.is_empty() or index.has_entry_beneath(entries, end))
  }
}

// It has the full index's headings of up to these levels, and no others.
pub proof fn listing_keeps_headings(entries: [Entry], terms: [Term], levels: Levels, key: Key) {
  require is_listing_of(entries, terms, levels)
  claim (any entry in entries { spells(entry.heading, key) })
    == (is_supported(terms, key) and key.size <= levels)

  prove every short: [Term] {
    if is_shortened(short, terms, levels) {
      is_supported(short, key) == (is_supported(terms, key) and key.size <= levels)
    }
  } by {
    if is_supported(short, key) { adds_no_heading(short, terms, levels, key) }
    if is_supported(terms, key) and key.size <= levels {
      loses_no_heading(short, terms, levels, key)
    }
  }
}

spec fn cut(key: Key, levels: Levels) -> Key { key[..min(key.size, levels)] }

// A heading has pages in `short` just if one with pages goes to it.
proof fn pages_go_up(short: [Term], terms: [Term], levels: Levels) {
  require is_shortened(short, terms, levels)
  claim every own: Key {
    if has_pages(terms, own) { has_pages(short, cut(own, levels)) }
  }

  claim every key: Key {
    if has_pages(short, key) {
      any own: Key { has_pages(terms, own) and goes_to(own, key, levels) }
    }
  }

  prove every term in terms {
    if term.is_live() and term.pages is some(range) {
      is_gathered(terms, levels, cut(term.heading.key, levels), range.first, false)
        and is_given(short, cut(term.heading.key, levels), range.first, false)
    }
  }

  prove every term in short {
    if term.pages is some(range) {
      is_given(short, term.heading.key, range.first, false)
        and is_gathered(terms, levels, term.heading.key, range.first, false)
    }
  }
}

proof fn adds_no_heading(short: [Term], terms: [Term], levels: Levels, key: Key) {
  require is_shortened(short, terms, levels), is_supported(short, key)
  claim is_supported(terms, key) and key.size <= levels

  pages_go_up(short, terms, levels)
  prove every source: Key, target: Key {
    if has_link(short, source, target, true) {
      any own: Key { has_own_support(terms, own) and goes_to(own, source, levels) }
    }
  } by {
    prove has_term(short, source, target)
    prove every term in terms {
      if gives_link(terms, term, levels, source, target) {
        has_own_support(terms, term.heading.key) and goes_to(term.heading.key, source, levels)
      }
    } by {
      link_is_support(terms, term, levels, source, target)
    }
  }
}

proof fn link_is_support(terms: [Term], term: Term, levels: Levels, source: Key, target: Key) {
  require terms.has(term), gives_link(terms, term, levels, source, target)
  claim has_own_support(terms, term.heading.key) and goes_to(term.heading.key, source, levels)

  aim = term.target else return
  prove every end: Key, steps: Steps {
    if ends_in(terms, aim.key, end, steps.count) { leads_to_page(terms, aim.key) }
  } by {
    ends_lead(terms, aim.key, end, steps.count)
  }
}

proof fn ends_lead(terms: [Term], key: Key, end: Key, steps: Int) {
  require ends_in(terms, key, end, steps)
  claim leads_to_page(terms, key)

  if has_content(terms, key) { return }

  prove every target: Key, is_live: Bool {
    if steps > 0
        and has_link(terms, key, target, is_live)
        and ends_in(terms, target, end, steps - 1) {
      leads_to_page(terms, key)
    }
  } by {
    ends_lead(terms, target, end, steps - 1)
    references.links_lead(terms, key, target, is_live, key)
  }
}

// A reader of the full index who's sent to `key` can end at a heading that's still listed.
spec fn ends_well(short: [Term], terms: [Term], levels: Levels, key: Key) -> Bool {
  any end: Key {
    ends_at(terms, key, end) and is_supported(short, cut(end, levels))
  }
}

proof fn loses_no_heading(short: [Term], terms: [Term], levels: Levels, key: Key) {
  require is_shortened(short, terms, levels), is_supported(terms, key), key.size <= levels
  claim is_supported(short, key)

  pages_go_up(short, terms, levels)
  prove every own: Key, target: Key, steps: Steps {
    if has_link(terms, own, target, true) and leads_in(terms, target, steps.count) {
      is_supported(short, cut(own, levels))
    }
  } by {
    leads_end_well(short, terms, levels, target, steps.count)
    link_keeps_source(short, terms, levels, own, target)
  }

  prove every own: Key {
    if has_own_support(terms, own) and (own == key or is_beneath(own, key)) {
      is_supported(short, key)
    }
  }
}

proof fn support_goes_up(short: [Term], levels: Levels, own: Key, key: Key) {
  require is_supported(short, cut(own, levels)), own == key or is_beneath(own, key)
  claim is_supported(short, cut(key, levels))
}

// The reference is either kept, or has both ends cut to a heading that's listed anyway.
proof fn link_keeps_source(short: [Term], terms: [Term], levels: Levels, source: Key, target: Key) {
  require is_shortened(short, terms, levels), has_link(terms, source, target, true)
  require ends_well(short, terms, levels, target)
  claim is_supported(short, cut(source, levels))

  prove every end: Key {
    if ends_at(terms, target, end) and is_supported(short, cut(end, levels)) {
      is_supported(short, cut(source, levels))
    }
  } by {
    (from, to) = (cut(source, levels), cut(end, levels))
    if from != to {
      prove every term in terms {
        if support.refers(term, source, target, true) { gives_link(terms, term, levels, from, to) }
      }

      prove has_term(short, from, to)
      prove every own: Key {
        if has_own_support(short, own) and (own == to or is_beneath(own, to)) {
          leads_to_page(short, to)
        }
      } by {
        references.support_leads(short, own)
      }
    }
  }
}

// Follows the way to a page back from its end. Each heading on it goes to one that's still listed.
proof fn leads_end_well(short: [Term], terms: [Term], levels: Levels, key: Key, steps: Int) {
  require is_shortened(short, terms, levels), leads_in(terms, key, steps)
  claim ends_well(short, terms, levels, key)

  pages_go_up(short, terms, levels)
  prove if has_content(terms, key) { ends_at(terms, key, key) } by {
    prove ends_in(terms, key, key, Steps { count: 0 }.count)
  }

  prove every own: Key {
    if has_pages(terms, own) and (own == key or is_beneath(own, key)) {
      ends_well(short, terms, levels, key)
    }
  } by {
    support_goes_up(short, levels, own, key)
  }

  prove every source: Key, target: Key, is_live: Bool {
    if steps > 0
        and has_link(terms, source, target, is_live)
        and (source == key or (is_live and is_beneath(source, key)))
        and leads_in(terms, target, steps - 1) {
      ends_well(short, terms, levels, key)
    }
  } by {
    leads_end_well(short, terms, levels, target, steps - 1)
    if not has_content(terms, key) {
      prove source == key
      prove every end: Key {
        if ends_at(terms, target, end) { ends_at(terms, key, end) }
      } by {
        references.links_end(terms, key, target, is_live, end)
      }
    } else if is_live {
      link_keeps_source(short, terms, levels, source, target)
      support_goes_up(short, levels, source, key)
    } else {
      prove not support.has_subheadings(terms, key)
    }
  }
}
