// Why a Network has just the headings that the terms support.
part of references

spec fn is_link(links: Links, source: Key, target: Key, is_live: Bool) -> Bool {
  links.get(target) is some(referrers)
    and any link in referrers { link.source == source and link.is_live == is_live }
}

spec fn are_links_of(links: Links, terms: [Term]) -> Bool {
  every source: Key, target: Key, is_live: Bool {
    is_link(links, source, target, is_live) == has_link(terms, source, target, is_live)
  }
}

// It has nothing that the terms don't support.
spec fn Network.is_justified(self, terms: [Term]) -> Bool {
  (every key in @leading { leads_to_page(terms, key) })
    and (every key in @listed { is_supported(terms, key) })
    and every key in @destinations { has_content(terms, key) }
}

// The heading is listed, along with those that it's beneath.
spec fn Network.holds(self, key: Key) -> Bool {
  @listed.has(key) and @leading.has(key) and every above: Key {
    if is_beneath(key, above) {
      @listed.has(above) and @leading.has(above) and @destinations.has(above)
    }
  }
}

spec fn Network.holds_pages(self, terms: [Term]) -> Bool {
  every key: Key {
    if has_pages(terms, key) { @holds(key) and @destinations.has(key) }
  }
}

spec fn Network.holds_referrer(self, source: Key, is_live: Bool) -> Bool {
  if is_live { @holds(source) } else { @leading.has(source) }
}

spec fn Network.holds_referrers(self, terms: [Term], target: Key) -> Bool {
  every source: Key, is_live: Bool {
    if has_link(terms, source, target, is_live) { @holds_referrer(source, is_live) }
  }
}

// No term could add anything to it.
spec fn Network.is_closed(self, terms: [Term]) -> Bool {
  @holds_pages(terms) and every target in @leading { @holds_referrers(terms, target) }
}

pub proof fn links_lead(terms: [Term], source: Key, target: Key, is_live: Bool, key: Key) {
  require has_link(terms, source, target, is_live), leads_to_page(terms, target)
  require source == key or (is_live and is_beneath(source, key))
  claim leads_to_page(terms, key)

  prove every steps: Steps {
    if leads_in(terms, target, steps.count) { leads_to_page(terms, key) }
  } by {
    count = max(steps.count, 0)
    prove leads_in(terms, key, Steps { count: count + 1 }.count)
  }
}

pub proof fn support_leads(terms: [Term], own: Key) {
  require has_own_support(terms, own)
  claim every key: Key {
    if own == key or is_beneath(own, key) { leads_to_page(terms, key) }
  } by {
    if not has_pages(terms, own) {
      prove every target: Key {
        if has_link(terms, own, target, true) and leads_to_page(terms, target) {
          leads_to_page(terms, key)
        }
      } by {
        links_lead(terms, own, target, true, key)
      }
    }
  }
}

proof fn closed_leads(network: Network, terms: [Term], steps: Int) {
  require network.is_closed(terms)
  claim every key: Key {
    if leads_in(terms, key, steps) { network.leading.has(key) }
  }

  if steps > 0 { closed_leads(network, terms, steps - 1) }
}

proof fn closed_is_exact(network: Network, terms: [Term]) {
  require network.is_closed(terms), network.is_justified(terms)
  claim network.has_headings_of(terms)

  prove every steps: Steps {
    every key: Key {
      if leads_in(terms, key, steps.count) { network.leading.has(key) }
    }
  } by {
    closed_leads(network, terms, steps.count)
  }

  prove every key: Key {
    if leads_to_page(terms, key) { network.leading.has(key) }
  }
}

spec fn are_destinations_of(destinations: Set<Key>, terms: [Term]) -> Bool {
  every key: Key { destinations.has(key) == has_content(terms, key) }
}

// The chain has each heading that has no content, and refers to `target`.
spec fn has_referrers(chain: Set<Key>, terms: [Term], target: Key) -> Bool {
  every source: Key, is_live: Bool {
    if has_link(terms, source, target, is_live) { has_content(terms, source) or chain.has(source) }
  }
}

pub proof fn links_end(terms: [Term], source: Key, target: Key, is_live: Bool, end: Key) {
  require has_link(terms, source, target, is_live), ends_at(terms, target, end)
  require not has_content(terms, source)
  claim ends_at(terms, source, end)

  prove every steps: Steps {
    if ends_in(terms, target, end, steps.count) { ends_at(terms, source, end) }
  } by {
    count = max(steps.count, 0)
    prove ends_in(terms, source, end, Steps { count: count + 1 }.count)
  }
}

proof fn chain_has_ends_in(chain: Set<Key>, terms: [Term], end: Key, steps: Int) {
  require chain.has(end), every target in chain { has_referrers(chain, terms, target) }
  claim every key: Key {
    if ends_in(terms, key, end, steps) { chain.has(key) }
  }

  if steps > 0 { chain_has_ends_in(chain, terms, end, steps - 1) }
}

proof fn chain_is_whole(chain: Set<Key>, terms: [Term], end: Key) {
  require chain.has(end), every target in chain { has_referrers(chain, terms, target) }
  claim every key: Key {
    if ends_at(terms, key, end) { chain.has(key) }
  }

  prove every steps: Steps {
    every key: Key {
      if ends_in(terms, key, end, steps.count) { chain.has(key) }
    }
  } by {
    chain_has_ends_in(chain, terms, end, steps.count)
  }
}

proof fn ends_in_content(terms: [Term], steps: Int) {
  claim every key: Key, end: Key {
    if ends_in(terms, key, end, steps) { has_content(terms, end) }
  }

  if steps > 0 { ends_in_content(terms, steps - 1) }
}

pub proof fn ends_have_content(terms: [Term]) {
  claim every key: Key, end: Key {
    if ends_at(terms, key, end) { has_content(terms, end) }
  }

  prove every steps: Steps {
    every key: Key, end: Key {
      if ends_in(terms, key, end, steps.count) { has_content(terms, end) }
    }
  } by {
    ends_in_content(terms, steps.count)
  }
}
