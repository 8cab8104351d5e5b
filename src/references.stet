// Which headings are listed, and where the cross-references end up.
//
// A *destination* is a heading with pages or subheadings. A reference to any other heading follows
// that heading's own references, until it comes to destinations. It follows withdrawn ones too, so
// "a, see b" still ends at c after the chapter that said "b, see c" has been dropped.
import ./headings { Key }
import ./terms { Term }

// One reference can be redirected to many headings, so the index could be far larger than its
// terms.
pub const max_references = 50_000

pub data TooManyReferences {}

data Link { source: Key, is_live: Bool }

pub type Network {
  pub readonly listed: Set<Key> = Set(),
  pub readonly destinations: Set<Key> = Set(),
  pub readonly leading: Set<Key> = Set(),  // the headings that a reference can get somewhere from
  ends: Map<Key, Set<Key>> = Map(),        // the destinations of a reference to each heading
}

pub fn Network.new(terms: [Term]) -> Network {
  links = links_by_target(terms)
  var network = Network {}
  for term in terms {
    if term.is_live() and term.mark.pages is not none { network.add_destination(term.heading.key) }
  }

  network.list_referrers(links)
  network.find_ends(links)
  network
}

// A withdrawn reference is left out if its heading still has terms beneath it. Otherwise one of
// those could be listed for referring to that heading, which would then show no way to any page.
fn links_by_target(terms: [Term]) -> Map<Key, List<Link>> {
  var parents = Set<Key>()
  for term in terms {
    if term.is_live() { add_ancestors(edit parents, term.heading.key) }
  }

  var links = Map<Key, List<Link>>()
  for term in terms {
    target = term.target else continue
    source = term.heading.key
    if target.key != source and (term.is_live() or not parents.has(source)) {
      links.get_or_insert(target.key, []).push(Link { source, is_live: term.is_live() })
    }
  }

  links
}

fn add_ancestors(edit keys: Set<Key>, key: Key) {
  for depth in 1..key.size { keys.put(copy key[..depth]) }
}

fn Network.add_destination(edit self, key: Key) {
  @destinations.add(key)
  @list(key)
}

// Lists a heading, and those that it's beneath.
fn Network.list(edit self, key: Key) {
  @listed.add(key)
  @leading.add(key)
  add_ancestors(edit @listed, key)
  add_ancestors(edit @leading, key)
  add_ancestors(edit @destinations, key)
}

// Works backward from the headings with pages, so references that only lead to each other are
// never reached.
fn Network.list_referrers(edit self, links: Map<Key, List<Link>>) {
  var next = 0
  while next < @leading.size {
    referrers = links.get(@leading.key_at(next))
    next += 1
    for link in referrers else continue {
      if link.is_live { @list(link.source) } else { @leading.add(link.source) }
    }
  }
}

// Passes each destination back along the chains of references that end at it.
fn Network.find_ends(edit self, links: Map<Key, List<Link>>) {
  var references = 0
  for destination in @destinations {
    var chain = Set.of([destination]), next = 0
    while next < chain.size {
      target = copy chain.key_at(next)
      next += 1
      referrers = links.get(target) else continue
      references += referrers.size
      if references > max_references { fail TooManyReferences {} }

      @ends.get_or_insert(target, Set()).add(destination)
      for link in referrers {
        if not @destinations.has(link.source) { chain.add(link.source) }
      }
    }
  }
}

// Returns the headings that a term refers to once it's been redirected.
pub fn Network.targets_of(self, term: Term) -> List<Key> {
  target = term.target else return []
  if not term.is_live() or target.key == term.heading.key { return [] }
  ends = @ends.get(target.key) else return []
  ends.keys().filter(key => key != term.heading.key)
}
