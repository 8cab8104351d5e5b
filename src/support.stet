// What a book's terms say that its index has to hold. Only claims use this, and it shares no code
// with the index that it judges.
import ./headings { Key }
import ./terms { Term }

pub spec fn is_beneath(key: [Text], above: [Text]) -> Bool {
  1 <= above.size < key.size and key[..above.size] == above
}

pub spec fn has_pages(terms: [Term], key: Key) -> Bool {
  any term in terms {
    term.withdrawal is none and term.pages is not none and term.heading.key == key
  }
}

pub spec fn has_terms_beneath(terms: [Term], key: Key) -> Bool {
  any term in terms {
    term.withdrawal is none and is_beneath(term.heading.key, key)
  }
}

pub spec fn refers(term: Term, source: Key, target: Key, is_live: Bool) -> Bool {
  term.heading.key == source
    and term.target is some(aim)
    and aim.key == target
    and target != source
    and (term.withdrawal is none) == is_live
}

// A term refers from one heading to another. A withdrawn one can still be followed, unless its
// heading has terms beneath it.
pub spec fn has_link(terms: [Term], source: Key, target: Key, is_live: Bool) -> Bool {
  opaque

  (any term in terms { refers(term, source, target, is_live) })
    and (is_live or not has_terms_beneath(terms, source))
}

// Counting the references that are followed keeps a circle of them from holding itself up.
pub spec data Steps { count: Int }

// A reader who starts at this heading gets to a page, by going down to subheadings and following
// references.
pub spec fn leads_to_page(terms: [Term], key: Key) -> Bool {
  opaque

  any steps: Steps { leads_in(terms, key, steps.count) }
}

pub spec fn leads_in(terms: [Term], key: Key, steps: Int) -> Bool {
  (any own: Key {
    has_pages(terms, own) and (own == key or is_beneath(own, key))
  })
    or (steps > 0 and any source: Key, target: Key, is_live: Bool {
      has_link(terms, source, target, is_live)
        and (source == key or (is_live and is_beneath(source, key)))
        and leads_in(terms, target, steps - 1)
    })
}

// The heading has pages, or a live reference that leads to some.
pub spec fn has_own_support(terms: [Term], key: Key) -> Bool {
  has_pages(terms, key) or any target: Key {
    has_link(terms, key, target, true) and leads_to_page(terms, target)
  }
}

pub spec fn has_subheadings(terms: [Term], key: Key) -> Bool {
  any own: Key { has_own_support(terms, own) and is_beneath(own, key) }
}

pub spec fn is_supported(terms: [Term], key: Key) -> Bool {
  has_own_support(terms, key) or has_subheadings(terms, key)
}

pub spec fn has_content(terms: [Term], key: Key) -> Bool {
  has_pages(terms, key) or has_subheadings(terms, key)
}

// A reader who's sent to `key`, and follows references until a heading has content, can end at
// `end`.
pub spec fn ends_at(terms: [Term], key: Key, end: Key) -> Bool {
  opaque

  any steps: Steps { ends_in(terms, key, end, steps.count) }
}

pub spec fn ends_in(terms: [Term], key: Key, end: Key, steps: Int) -> Bool {
  if has_content(terms, key) { return key == end }
  steps > 0 and any target: Key, is_live: Bool {
    has_link(terms, key, target, is_live) and ends_in(terms, target, end, steps - 1)
  }
}

// The index has to refer from `key` to `end`.
pub spec fn has_reference(terms: [Term], key: Key, end: Key) -> Bool {
  any term in terms {
    term.heading.key == key and is_redirected_to(terms, term, end)
  }
}

pub spec fn is_redirected_to(terms: [Term], term: Term, end: Key) -> Bool {
  term.withdrawal is none
    and term.target is some(target)
    and target.key != term.heading.key
    and end != term.heading.key
    and ends_at(terms, target.key, end)
}

// More pages and references never take a heading's support away.
pub proof fn support_grows(fewer: [Term], more: [Term], key: Key) {
  require has_all_of(more, fewer), is_supported(fewer, key)
  claim is_supported(more, key)

  prove every steps: Steps {
    every start: Key {
      if leads_in(fewer, start, steps.count) { leads_in(more, start, steps.count) }
    }
  } by {
    leads_grow(fewer, more, steps.count)
  }
}

pub spec fn has_all_of(more: [Term], fewer: [Term]) -> Bool {
  (every key: Key {
    if has_pages(fewer, key) { has_pages(more, key) }
  })
    and every source: Key, target: Key, is_live: Bool {
      if has_link(fewer, source, target, is_live) { has_link(more, source, target, is_live) }
    }
}

proof fn leads_grow(fewer: [Term], more: [Term], steps: Int) {
  require has_all_of(more, fewer)
  claim every key: Key {
    if leads_in(fewer, key, steps) { leads_in(more, key, steps) }
  }

  if steps > 0 { leads_grow(fewer, more, steps - 1) }
}
