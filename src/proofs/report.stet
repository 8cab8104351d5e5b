// Why a reference leads to a page just when it ends somewhere.
part of report

proof fn leads_end(terms: [Term], steps: Int) {
  claim every key: Key {
    if support.leads_in(terms, key, steps) { ends_somewhere(terms, key) }
  } by {
    if steps > 0 { leads_end(terms, steps - 1) }
    if not support.has_content(terms, key) {
      prove every source: Key, target: Key, is_live: Bool, end: Key {
        if source == key
            and support.has_link(terms, source, target, is_live)
            and support.ends_at(terms, target, end) {
          support.ends_at(terms, key, end)
        }
      } by {
        references.links_end(terms, source, target, is_live, end)
      }
    }
  }
}

proof fn ends_lead(terms: [Term], steps: Int) {
  claim every key: Key, end: Key {
    if support.ends_in(terms, key, end, steps) { support.leads_to_page(terms, key) }
  } by {
    if steps > 0 { ends_lead(terms, steps - 1) }

    prove every target: Key, is_live: Bool {
      if support.has_link(terms, key, target, is_live) and support.leads_to_page(terms, target) {
        support.leads_to_page(terms, key)
      }
    } by {
      references.links_lead(terms, key, target, is_live, key)
    }
  }
}

spec fn ends_somewhere(terms: [Term], key: Key) -> Bool {
  any end: Key { support.ends_at(terms, key, end) }
}

proof fn leading_is_ending(terms: [Term], key: Key) {
  claim support.leads_to_page(terms, key) == ends_somewhere(terms, key)

  prove every steps: Steps {
    if support.leads_in(terms, key, steps.count) { ends_somewhere(terms, key) }
  } by {
    leads_end(terms, steps.count)
  }

  prove every steps: Steps, end: Key {
    if support.ends_in(terms, key, end, steps.count) { support.leads_to_page(terms, key) }
  } by {
    ends_lead(terms, steps.count)
  }
}
