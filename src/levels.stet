// The index with fewer levels. What the full index lists is put into terms with shorter headings,
// and those make an index as any others do. So ranges are joined again, and a reference is repaired
// if it would now point to itself, or to a heading that only refers onward.
import ./headings { Heading, Key, max_levels }
import ./index { Entry, Index }
import ./terms { Term }

pub type Levels = Int where 1 <= it <= max_levels

// Returns the index of these terms, with no heading or target deeper than `levels`.
pub fn entries(terms: [Term], levels: Levels) -> List<Entry> {
  full = Index(terms)
  if full.network.listed.all(key => key.size <= levels) { return full.entries() }
  Index(shortened(terms, full, levels)).entries()
}

// References are cut short where the full index has them end, and not where their authors sent
// them, or one that leads nowhere could come back.
fn shortened(terms: [Term], full: Index, levels: Levels) -> List<Term> {
  var short = List<Term>(), links = Set<(Key, Key)>()
  for term in terms {
    source = first_levels(term.heading.key, levels)
    if term.is_live() and term.pages is not none {
      short.push(Term { ..term, heading: heading_in(full, source) })
    }

    for end in full.network.targets_of(term) {
      target = first_levels(end, levels)

      // Thousands of references can become the same one, and each would be redirected by itself.
      if links.has((source, target)) { continue }
      links.add((source, target))
      short.push(Term {
        ..term,
        heading: heading_in(full, source),
        target: heading_in(full, target),
      })
    }
  }

  short
}

fn first_levels(key: Key, levels: Levels) -> Key { key.first_items(levels) }

// The spelling may come from a term that isn't listed, so it's taken from the full index.
fn heading_in(full: Index, key: Key) -> Heading { Heading.with_key(full.spellings.of(key), key) }
