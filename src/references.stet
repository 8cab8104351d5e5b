// Which headings are listed, and where the cross-references end up.
//
// A *destination* is a heading with pages or subheadings. A reference to any other heading follows
// that heading's own references, until it comes to destinations.
import ./headings { Key }
import ./terms { Term }

// One reference can be redirected to many headings, so the index could be far larger than its
// terms.
pub const max_references = 50_000

pub data TooManyReferences {}

data Link { source: Key }

pub type Network {
  pub readonly listed: Set<Key> = Set(),
  pub readonly destinations: Set<Key> = Set(),
  ends: Map<Key, Set<Key>> = Map(),  // the destinations of a reference to each heading
}

pub fn Network.new(terms: [Term]) -> Network {
  links = links_by_target(terms)
  var network = Network {}
  for term in terms {
    if term.mark.pages is not none { network.add_destination(term.heading.key) }
  }

  network.list_referrers(links)
  network.find_ends(links)
  network
}

fn links_by_target(terms: [Term]) -> Map<Key, List<Link>> {
  var links = Map<Key, List<Link>>()
  for term in terms {
    if term.target is some(target) and target.key != term.heading.key {
      links.get_or_insert(target.key, []).push(Link { source: term.heading.key })
    }
  }

  links
}

fn Network.add_destination(edit self, key: Key) {
  @destinations.add(key)
  @list(key)
}

// Lists a heading, and those that it's beneath.
fn Network.list(edit self, key: Key) {
  @listed.add(key)
  for depth in 1..key.size {
    @listed.put(copy key[..depth])
    @destinations.put(copy key[..depth])
  }
}

// Works backward from the headings with pages, so references that only lead to each other are
// never reached.
fn Network.list_referrers(edit self, links: Map<Key, List<Link>>) {
  var next = 0
  while next < @listed.size {
    referrers = links.get(@listed.key_at(next))
    next += 1
    for link in referrers else continue { @list(link.source) }
  }
}

// Passes each destination back along the chains of references that end at it.
fn Network.find_ends(edit self, links: Map<Key, List<Link>>) {
  var references = 0
  for destination in @destinations {
    var chain = Set.of([destination]), next = 0
    while next < chain.size {
      target = copy chain.key_at(next)
      next += 1
      referrers = links.get(target) else continue
      references += referrers.size
      if references > max_references { fail TooManyReferences {} }

      @ends.get_or_insert(target, Set()).add(destination)
      for link in referrers {
        if not @destinations.has(link.source) { chain.add(link.source) }
      }
    }
  }
}

// Returns the headings that a term refers to once it's been redirected.
pub fn Network.targets_of(self, term: Term) -> List<Key> {
  target = term.target else return []
  if target.key == term.heading.key { return [] }
  ends = @ends.get(target.key) else return []
  ends.keys().filter(key => key != term.heading.key)
}
