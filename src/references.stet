// Which headings are listed, and where the cross-references end up.
//
// A *destination* is a heading with pages or subheadings. A reference to any other heading follows
// that heading's own references, until it comes to destinations. It follows withdrawn ones too, so
// "a, see b" still ends at c after the chapter that said "b, see c" has been dropped.
import ./headings { Key }
import ./terms { Term }

// One reference can be redirected to many headings, so the index could be far larger than its
// terms.
pub const max_references = 50_000

pub data TooManyReferences {}

data Link { source: Key, is_live: Bool }

pub type Network {
  pub readonly listed: Set<Key> = Set(),
  pub readonly destinations: Set<Key> = Set(),
  pub readonly leading: Set<Key> = Set(),  // the headings that a reference can get somewhere from
  ends: Map<Key, Set<Key>> = Map(),        // the destinations of a reference to each heading
}

pub spec fn is_beneath(key: [Text], above: [Text]) -> Bool {
  1 <= above.size < key.size and key[..above.size] == above
}

pub spec fn has_subheading(listed: Set<Key>, key: Key) -> Bool {
  any other in listed { is_beneath(other, key) }
}

pub spec fn has_pages(terms: [Term], key: Key) -> Bool {
  any term in terms {
    term.is_live() and term.mark.pages is not none and term.heading.key == key
  }
}

// Each destination is listed, and has pages or subheadings.
pub spec fn Network.is_sound(self, terms: [Term]) -> Bool {
  every key in @destinations {
    @listed.has(key) and (has_pages(terms, key) or has_subheading(@listed, key))
  }
}

pub spec fn Network.ends_at_destinations(self) -> Bool {
  every _, ends in @ends {
    every key in ends { @destinations.has(key) }
  }
}

pub fn Network.new(terms: [Term]) -> Network {
  claim if succeeds { result.is_sound(terms) and result.ends_at_destinations() }
  claim if succeeds {
    every key: Key {
      if has_pages(terms, key) { result.destinations.has(key) }
    }
  }

  links = links_by_target(terms)
  var network = Network {}
  for at, term in terms {
    invariant network.is_sound(terms) and network.ends.is_empty()
    invariant every key: Key {
      if has_pages(terms[..at], key) { network.destinations.has(key) }
    }

    if term.is_live() and term.mark.pages is not none { network.add_destination(term.heading.key) }
  }

  network.list_referrers(links)
  network.find_ends(links)
  network
}

// A withdrawn reference is left out if its heading still has terms beneath it. Otherwise one of
// those could be listed for referring to that heading, which would then show no way to any page.
fn links_by_target(terms: [Term]) -> Map<Key, List<Link>> {
  var parents = Set<Key>()
  for term in terms {
    if term.is_live() { add_ancestors(edit parents, term.heading.key) }
  }

  var links = Map<Key, List<Link>>()
  for term in terms {
    target = term.target else continue
    source = term.heading.key
    if target.key != source and (term.is_live() or not parents.has(source)) {
      links.get_or_insert(target.key, []).push(Link { source, is_live: term.is_live() })
    }
  }

  links
}

fn add_ancestors(edit keys: Set<Key>, key: Key) {
  claim every other: Key {
    keys.has(other) == ((old keys).has(other) or is_beneath(key, other))
  }

  for depth in 1..key.size { keys.put(copy key[..depth]) }
}

fn Network.add_destination(edit self, key: Key) {
  @destinations.add(key)
  @list(key)
}

// Lists a heading, and those that it's beneath.
fn Network.list(edit self, key: Key) {
  claim every other: Key {
    @listed.has(other) == ((old @listed).has(other) or other == key or is_beneath(key, other))
  }

  claim every other: Key {
    @destinations.has(other) == ((old @destinations).has(other) or is_beneath(key, other))
  }

  @listed.add(key)
  @leading.add(key)
  add_ancestors(edit @listed, key)
  add_ancestors(edit @leading, key)
  add_ancestors(edit @destinations, key)
}

// Nothing is lost, and each new destination has a subheading.
spec fn Network.has_grown_from(self, before: Network) -> Bool {
  (every key in before.listed { @listed.has(key) })
    and (every key in before.destinations { @destinations.has(key) })
    and every key in @destinations {
      before.destinations.has(key) or (@listed.has(key) and has_subheading(@listed, key))
    }
}

// Works backward from the headings with pages, so references that only lead to each other are
// never reached.
fn Network.list_referrers(edit self, links: Map<Key, List<Link>>) {
  claim @has_grown_from(old self)

  var next = 0
  while next < @leading.size {
    invariant @has_grown_from(old self)

    referrers = links.get(@leading.key_at(next))
    next += 1
    for link in referrers else continue {
      invariant @has_grown_from(old self)

      if link.is_live { @list(link.source) } else { @leading.add(link.source) }
    }
  }
}

// Passes each destination back along the chains of references that end at it.
fn Network.find_ends(edit self, links: Map<Key, List<Link>>) {
  claim if (old self).ends_at_destinations() { @ends_at_destinations() }

  var references = 0
  for destination in @destinations {
    invariant if (old self).ends_at_destinations() { @ends_at_destinations() }

    var chain = Set.of([destination]), next = 0
    while next < chain.size {
      target = copy chain.key_at(next)
      next += 1
      referrers = links.get(target) else continue
      references += referrers.size
      if references > max_references { fail TooManyReferences {} }

      @ends.get_or_insert(target, Set()).add(destination)
      for link in referrers {
        if not @destinations.has(link.source) { chain.add(link.source) }
      }
    }
  }
}

// Returns the headings that a term refers to once it's been redirected.
pub fn Network.targets_of(self, term: Term) -> List<Key> {
  claim every key in result { key != term.heading.key }
  claim if @ends_at_destinations() {
    every key in result { @destinations.has(key) }
  }

  target = term.target else return []
  if not term.is_live() or target.key == term.heading.key { return [] }
  ends = @ends.get(target.key) else return []
  ends.keys().filter(key => key != term.heading.key)
}
