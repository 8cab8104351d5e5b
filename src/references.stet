// Which headings are listed, and where the cross-references end up.
//
// A *destination* is a heading with pages or subheadings. A reference to any other heading follows
// that heading's own references, until it comes to destinations. It follows withdrawn ones too, so
// "a, see b" still ends at c after the chapter that said "b, see c" has been dropped.
import ./headings { Key }
import ./support {
  Steps, ends_at, ends_in, has_content, has_link, has_own_support, has_pages, has_terms_beneath,
  is_beneath, is_supported, leads_in, leads_to_page,
}
import ./terms { Term }

part proofs/references

data Link { source: Key, is_live: Bool }

// The references to each heading.
type Links = Map<Key, List<Link>>

pub type Network {
  pub readonly listed: Set<Key> = Set(),
  pub readonly destinations: Set<Key> = Set(),
  pub readonly leading: Set<Key> = Set(),  // the headings that a reference can get somewhere from
  ends: Map<Key, Set<Key>> = Map(),        // the destinations of a reference to each heading
}

pub spec fn has_subheading(listed: Set<Key>, key: Key) -> Bool {
  any other in listed { is_beneath(other, key) }
}

pub spec fn Network.has_headings_of(self, terms: [Term]) -> Bool {
  (every key: Key { @listed.has(key) == is_supported(terms, key) })
    and (every key: Key { @destinations.has(key) == has_content(terms, key) })
    and every key: Key { @leading.has(key) == leads_to_page(terms, key) }
}

// Each destination is listed, and has pages or subheadings.
pub spec fn Network.is_sound(self, terms: [Term]) -> Bool {
  every key in @destinations {
    @listed.has(key) and (has_pages(terms, key) or has_subheading(@listed, key))
  }
}

// It knows just where each reference ends.
pub spec fn Network.has_ends_of(self, terms: [Term]) -> Bool {
  every term in terms {
    every end: Key {
      @redirects(term, end) == support.is_redirected_to(terms, term, end)
    }
  }
}

pub spec fn has_end(ends: Map<Key, Set<Key>>, key: Key, end: Key) -> Bool {
  ends.get(key) is some(found) and found.has(end)
}

pub spec fn Network.ends_at_destinations(self) -> Bool {
  every _, ends in @ends {
    every key in ends { @destinations.has(key) }
  }
}

pub fn Network.new(terms: [Term]) -> Network {
  claim result.has_headings_of(terms) and result.has_ends_of(terms)
  claim result.is_sound(terms) and result.ends_at_destinations()

  links = links_by_target(terms)
  var network = Network.without_ends(links, terms)
  network.ends = find_ends(network.destinations, links, terms)
  proof ends_have_content(terms)
  prove every term in terms {
    if term.is_live() and term.target is some(target) and target.key != term.heading.key {
      has_link(terms, term.heading.key, target.key, true)
        and is_link(links, term.heading.key, target.key, true)
        and links.has(target.key)
    }
  }

  network
}

// Counts each reference once for every heading that it's redirected to. That can be far more than
// there are terms, so the count stops once it's past `limit`.
pub fn count(terms: [Term], limit: Int) -> Int {
  links = links_by_target(terms)
  network = Network.without_ends(links, terms)
  var total = 0
  for destination in network.destinations {
    for target in chain_to(destination, network.destinations, links, terms) {
      if links.get(target) is some(referrers) { total += referrers.size }
    }

    if total > limit { break }
  }

  total
}

fn Network.without_ends(links: Links, terms: [Term]) -> Network {
  proved require are_links_of(links, terms)
  claim result.has_headings_of(terms) and result.is_sound(terms)

  var network = Network {}
  for at, term in terms {
    invariant network.is_justified(terms)
    invariant network.holds_pages(terms[..at])

    if term.is_live() and term.pages is not none {
      prove has_pages(terms, term.heading.key)
      network.destinations.add(term.heading.key)
      network.list(term.heading.key, terms)
    }
  }

  network.list_referrers(links, terms)
  proof closed_is_exact(network, terms)
  network
}

// A withdrawn reference is left out if its heading still has terms beneath it. Otherwise one of
// those could be listed for referring to that heading, which would then show no way to any page.
fn links_by_target(terms: [Term]) -> Links {
  claim are_links_of(result, terms)

  var parents = Set<Key>()
  for at, term in terms {
    invariant every key: Key { parents.has(key) == has_terms_beneath(terms[..at], key) }

    if term.is_live() { add_ancestors(edit parents, term.heading.key) }
  }

  var links = Map<Key, List<Link>>()
  for at, term in terms {
    invariant every source: Key, target: Key, is_live: Bool {
      is_link(links, source, target, is_live)
        == ((any earlier in terms[..at] { support.refers(earlier, source, target, is_live) })
          and (is_live or not parents.has(source)))
    }

    target = term.target else continue
    source = term.heading.key
    if target.key != source and (term.is_live() or not parents.has(source)) {
      links.get_or_insert(target.key, []).push(Link { source, is_live: term.is_live() })
    }
  }

  links
}

fn add_ancestors(edit keys: Set<Key>, key: Key) {
  claim every other: Key {
    keys.has(other) == ((old keys).has(other) or is_beneath(key, other))
  }

  claim (old keys).keys().is_prefix_of(keys.keys())

  for depth in 1..key.size { keys.put(copy key[..depth]) }
}

// Lists a heading, and those that it's beneath. Here and below, `terms` is only for the claims.
fn Network.list(edit self, key: Key, terms: [Term]) {
  proved require @is_justified(terms) and has_own_support(terms, key)
  claim @is_justified(terms) and @holds(key) and @has_grown_from(old self)

  proof support_leads(terms, key)
  @listed.add(key)
  @leading.add(key)
  add_ancestors(edit @listed, key)
  add_ancestors(edit @leading, key)
  add_ancestors(edit @destinations, key)
}

// Nothing is lost, and `leading` keeps its order.
spec fn Network.has_grown_from(self, before: Network) -> Bool {
  (every key in before.listed { @listed.has(key) })
    and (every key in before.destinations { @destinations.has(key) })
    and (every key in before.leading { @leading.has(key) })
    and before.leading.keys().is_prefix_of(@leading.keys())
}

// Works backward from the headings with pages, so references that only lead to each other are
// never reached.
fn Network.list_referrers(edit self, links: Links, terms: [Term]) {
  proved require are_links_of(links, terms) and @is_justified(terms) and @holds_pages(terms)
  claim @is_justified(terms) and @is_closed(terms)

  var next = 0
  while next < @leading.size {
    invariant @is_justified(terms) and @holds_pages(terms)
    invariant every i in 0..next { @holds_referrers(terms, @leading.keys()[i]) }

    @list_referrers_of(copy @leading.key_at(next), links, terms)
    next += 1
  }
}

fn Network.list_referrers_of(edit self, target: Key, links: Links, terms: [Term]) {
  proved require are_links_of(links, terms) and @is_justified(terms) and @leading.has(target)
  claim @is_justified(terms) and @has_grown_from(old self) and @holds_referrers(terms, target)

  referrers = links.get(target) else return
  for at, link in referrers {
    invariant @is_justified(terms) and @has_grown_from(old self)
    invariant every done in referrers[..at] { @holds_referrer(done.source, done.is_live) }

    prove is_link(links, link.source, target, link.is_live)
    proof links_lead(terms, link.source, target, link.is_live, link.source)
    if link.is_live { @list(link.source, terms) } else { @leading.add(link.source) }
  }
}

// Returns the destinations of a reference to each heading.
fn find_ends(destinations: Set<Key>, links: Links, terms: [Term]) -> Map<Key, Set<Key>> {
  proved require are_links_of(links, terms) and are_destinations_of(destinations, terms)
  claim every key: Key, end: Key {
    has_end(result, key, end)
      == (links.has(key) and destinations.has(end) and ends_at(terms, key, end))
  }

  var ends = Map<Key, Set<Key>>()
  for destination in destinations {
    invariant every key: Key, end: Key {
      has_end(ends, key, end)
        == (links.has(key)
          and destinations.has(end)
          and not _rest.has(end)
          and ends_at(terms, key, end))
    }

    spec before = ends
    chain = chain_to(destination, destinations, links, terms)
    for target in chain {
      invariant every key: Key, end: Key {
        has_end(ends, key, end)
          == (has_end(before, key, end)
            or (end == destination and links.has(key) and chain.has(key) and not _rest.has(key)))
      }

      if links.has(target) { ends.get_or_insert(target, Set()).add(destination) }
    }
  }

  ends
}

// Works backward from a destination, to every heading whose references end at it.
fn chain_to(destination: Key, destinations: Set<Key>, links: Links, terms: [Term]) -> Set<Key> {
  proved require are_links_of(links, terms) and are_destinations_of(destinations, terms)
  proved require destinations.has(destination)
  claim every key: Key { result.has(key) == ends_at(terms, key, destination) }

  var chain = Set.of([destination]), next = 0
  while next < chain.size {
    invariant chain.has(destination) and 0 <= next <= chain.size
    invariant every key in chain { ends_at(terms, key, destination) }
    invariant every i in 0..next { has_referrers(chain, terms, chain.keys()[i]) }

    spec before = chain
    target = copy chain.key_at(next)
    next += 1
    referrers = links.get(target) else continue
    for at, link in referrers {
      invariant before.keys().is_prefix_of(chain.keys()) and every key in before { chain.has(key) }
      invariant every done in referrers[..at] {
        destinations.has(done.source) or chain.has(done.source)
      }

      if not destinations.has(link.source) {
        prove is_link(links, link.source, target, link.is_live)
        proof links_end(terms, link.source, target, link.is_live, destination)
        chain.add(link.source)
      }
    }
  }

  proof chain_is_whole(chain, terms, destination)
  chain
}

pub spec fn Network.redirects(self, term: Term, end: Key) -> Bool {
  term.is_live()
    and term.target is some(target)
    and target.key != term.heading.key
    and end != term.heading.key
    and has_end(@ends, target.key, end)
}

// Returns the headings that a term refers to once it's been redirected.
pub fn Network.targets_of(self, term: Term) -> List<Key> {
  claim every key in result { key != term.heading.key }
  claim if @ends_at_destinations() {
    every key in result { @destinations.has(key) }
  }

  claim every end: Key { result.has(end) == @redirects(term, end) }

  target = term.target else return []
  if not term.is_live() or target.key == term.heading.key { return [] }
  ends = @ends.get(target.key) else return []
  ends.keys().filter(key => key != term.heading.key)
}
