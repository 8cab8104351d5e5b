import ./notation
import ./samples { listing }

test "deeper headings' pages are joined with their heading's, and only the main ones are main" {
  lines: List<Text> = ["a 1", "a/x 2-3*", "a/x/y 4*", "a/x/y/z/z 9", "a/w 3-5", "b/x/y 7"]
  expect listing([lines], depth: 1) == ["a 1-5 9 2-4*", "b 7"]
  expect listing([lines], depth: 2) == ["a 1", "a/w 3-5", "a/x 2-4 9 2-4*", "b", "b/x 7"]
  expect listing([lines], depth: 4).has("a/x/y/z 9")
  expect listing([[]], depth: 1).is_empty()
}

test "targets are cut short, and given once each, in order" {
  expect listing([["a/x see c/y", "a/y see b/x", "a see c/x", "b/x 1", "c/x 2", "c/y 3"]], depth: 1)
    == ["a see b see c", "b 1", "c 2-3"]
}

test "see and see also go by what a heading has in this listing" {
  lines: List<Text> = ["a also c", "a/x see c", "b/x 1", "b/y see c", "c 2"]
  expect listing([lines], depth: 1) == ["a see c", "b 1 also c", "c 2"]
}

test "a reference that the full index leaves out stays out" {
  expect listing([["a see b/missing", "b/x 1", "c 2", "c also a", "c/y see c/y"]], depth: 1)
    == ["b 1", "c 2"]
}

test "a reference is cut short where it ends, and not where it was sent" {
  expect listing([["a see b/x", "b 1", "b/x see c/y", "c/y 2"]], depth: 1)
    == ["a see c", "b 1 also c", "c 2"]
}

test "headings keep their spelling, even if it's from a term that isn't listed" {
  lines: List<Text> = ["CACHE/x see nothing", "cache 1", "Bus/x see Cache", "bus 2", "d see BUS"]
  expect listing([lines], depth: 1) == ["Bus 2 also CACHE", "CACHE 1", "d see Bus"]
}

test "a reference that would point to itself is left out" {
  expect listing([["a/x 1", "a also a/x", "a/y see a/x", "a/z see a"]], depth: 1) == ["a 1"]
  expect listing([["a/x/y see c", "a/w see a/x", "c 1"]], depth: 1) == ["a see c", "c 1"]
  expect listing([["a 1", "a also b", "b/x see a"]], depth: 1) == ["a 1", "b see a"]
}

test "a reference to a heading that's left with only references is redirected" {
  expect listing([["a see b", "b/x see c", "b/y see d/x", "c 1", "d/x 2"]], depth: 1)
    == ["a see c see d", "b see c see d", "c 1", "d 2"]
  expect listing([["a/x see b", "b/x see a", "b/y see c", "c 1"]], depth: 1)
    == ["a see c", "b see c", "c 1"]
  expect listing([["a also a/x/y", "a/x/y/z see c", "b see a", "c 1"]], depth: 2)
    == ["a also c", "a/x see c", "b see a", "c 1"]
}

// The model's books have pages nearly everywhere. These have few, so that a heading is often left
// with only references.
type Letter = a | b | c | d
type Spot = List<Letter> where 1 <= it.size <= 3
type Links = List<(Spot, Spot)> where it.size <= 16

fn written(spot: [Letter]) -> Text { spot.map(letter => copy letter.name).join("/") }

fn tangle(with_page: Spot, links: Links) -> List<Term> {
  var lines: List<Text> = ["{written(with_page)} 1"], latest = copy with_page
  for (source, target) in links {
    lines.push("{written(source)} see {written(target)}")

    // Most targets lead nowhere, so each source also refers to a heading that's listed.
    lines.push("{written(source)} see {written(latest.first_items(target.size))}")
    latest = source
  }

  notation.chapters([lines])
}

test "no heading is lost or left empty, and no reference is a dead end" (spot: Spot, links: Links) {
  terms = tangle(spot, links)
  levels = each(1..=2)
  listed = entries(terms, levels)
  expect listed.map(entry => entry.heading)
    == Index(terms).entries().map(entry => entry.heading).filter(names => names.size <= levels)

  with_content = listed.filter(entry => not entry.pages.is_empty()).map(entry => entry.heading)
    + listed.map(entry => copy entry.heading[..entry.heading.size - 1])
  for entry in listed {
    expect with_content.has(entry.heading) == entry.see.is_empty()
    expect entry.see.is_empty() or entry.see_also.is_empty()
    for target in entry.see + entry.see_also {
      expect target != entry.heading and with_content.has(target)
    }
  }
}

test "terms that needn't be cut short make the same index again" (spot: Spot, links: Links) {
  terms = tangle(spot, links)
  full = Index(terms)
  expect Index(shortened(terms, full, 3)).entries() == full.entries()
}
