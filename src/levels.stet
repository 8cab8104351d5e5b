// The index with fewer levels. What the full index lists is put into terms with shorter headings,
// and those make an index as any others do. So ranges are joined again, and a reference is repaired
// if it would now point to itself, or to a heading that only refers onward.
import ./headings { Heading, Key, spells }
import ./index { Entry, Index, is_given, is_index_of, names_heading }
import ./limits { max_levels }
import ./pages
import ./references
import ./support {
  Steps, ends_at, ends_in, has_content, has_link, has_own_support, has_pages, is_beneath,
  is_supported, leads_in, leads_to_page,
}
import ./terms { Term }

part proofs/levels

pub type Levels = Int where 1 <= it <= max_levels

// Returns the index of these terms, with no heading or target deeper than `levels`.
pub fn entries(terms: [Term], levels: Levels) -> List<Entry> {
  claim is_listing_of(result, terms, levels)
  claim if has_enough_levels(terms, levels) { result == Index(terms).entries() }

  full = Index(terms)
  if full.network.listed.all(key => key.size <= levels) { return full.entries() }
  Index(shortened(terms, full, levels)).entries()
}

// References are cut short where the full index has them end, and not where their authors sent
// them, or one that leads nowhere could come back.
fn shortened(terms: [Term], full: Index, levels: Levels) -> List<Term> {
  proved require full.is_made_from(terms)
  claim is_shortened(result, terms, levels)

  var short = List<Term>(), links = Set<(Key, Key)>()
  for at, term in terms {
    invariant has_pages_of(short, terms[..at], levels)
    invariant every from: Key, to: Key {
      links.has((from, to)) == any done in terms[..at] { gives_link(terms, done, levels, from, to) }
    }

    source = first_levels(term.heading.key, levels)
    if term.is_live() and term.pages is not none {
      short.push(Term { ..term, heading: heading_in(full, source) })
    }

    spec before = links
    ends = full.network.targets_of(term)
    prove every end: Key { ends.has(end) == support.is_redirected_to(terms, term, end) }
    prove every from: Key, to: Key {
      gives_link(terms, term, levels, from, to)
        == (from == source and any deep in ends { goes_to(deep, to, levels) })
    }

    for done, end in ends {
      invariant has_pages_of(short, terms[..at + 1], levels)
      invariant has_links(short, links)
      invariant every from: Key, to: Key {
        links.has((from, to))
          == (before.has((from, to))
            or (from == source and any deep in ends[..done] { goes_to(deep, to, levels) }))
      }

      prove ends.has(end)
      target = first_levels(end, levels)

      // Thousands of references can become the same one, and each would be redirected by itself.
      if links.has((source, target)) { continue }
      links.add((source, target))
      short.push(Term {
        ..term,
        heading: heading_in(full, source),
        target: heading_in(full, target),
      })
    }
  }

  short
}

fn first_levels(key: Key, levels: Levels) -> Key {
  claim every other: Key { goes_to(key, other, levels) == (other == result) }

  key.first_items(levels)
}

// The spelling may come from a term that isn't listed, so it's taken from the full index.
fn heading_in(full: Index, key: Key) -> Heading { Heading.with_key(full.spellings.of(key), key) }
