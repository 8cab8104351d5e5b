// Why the entries that a caller is sent keep the rules.
part of index

proof fn spells_one_key(names: [Text], one: Key, other: Key) {
  require spells(names, one), spells(names, other)
  claim one == other
}

proof fn entries_are_exact(index: Index, keys: [Key], entries: [Entry], terms: [Term]) {
  require index.is_made_from(terms), is_permutation(keys, index.network.listed.keys())
  require entries.size == keys.size,
    every i in 0..keys.size { index.describes(entries[i], keys[i]) }
  claim is_index_of(entries, terms)

  prove every i in 0..keys.size {
    every key: Key {
      if spells(entries[i].heading, key) { key == keys[i] }
    }
  } by {
    spells_one_key(entries[i].heading, key, keys[i])
  }

  prove every key: Key { keys.has(key) == index.network.listed.has(key) }
  prove every i in 0..keys.size {
    every j in 0..i { keys[i] != keys[j] }
  }

  prove every i in 0..keys.size { spells(entries[i].heading, keys[i]) }
  prove every i in 0..keys.size { is_entry_for(entries[i], terms, keys[i]) }
}

// What must never happen to a reader, said without the rules for redirecting: they look up a
// reference, and find the entry that they came from, no entry, or one with nothing in or under it.
pub proof fn no_reference_is_a_dead_end(entries: [Entry], terms: [Term], entry: Entry, end: Key) {
  require is_index_of(entries, terms), entries.has(entry)
  require names_heading(entry.see, end) or names_heading(entry.see_also, end)
  claim not spells(entry.heading, end)
  claim any found in entries {
    spells(found.heading, end) and (not found.pages.is_empty() or has_entry_beneath(entries, end))
  }

  references.ends_have_content(terms)
  prove support.has_content(terms, end)
  prove support.is_supported(terms, end)
  prove if support.has_subheadings(terms, end) { has_entry_beneath(entries, end) }
  prove every term in terms {
    if term.is_live() and term.heading.key == end and term.pages is some(range) {
      is_given(terms, end, range.first, false)
    }
  }
}

pub spec fn has_entry_beneath(entries: [Entry], key: Key) -> Bool {
  any own: Key {
    support.is_beneath(own, key) and any entry in entries { spells(entry.heading, own) }
  }
}
