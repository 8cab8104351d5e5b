import ./edits { Edit, Merge, Move, Parent, TooDeep, apply }
import ./headings { Path }
import ./model { Action, Actions, Draft }
import ./notation { drop_chapter, merge, move }
import ./samples { generated_terms, listing }

test "the editor's capitals only show where no author or earlier edit has spelled the heading" {
  expect listing([["x 1", "Cache 2"]], [merge("x", "cachE")]) == ["Cache 1-2"]
  expect listing([["x 1", "y 2"]], [move("y", "New"), move("X", "new")])
    == ["New", "New/x 1", "New/y 2"]
  expect listing([["Top/x 1"]], [merge("top/x", "TOP/Y")]) == ["Top", "Top/Y 1"]
  expect listing([["Top/x 1"]], [merge("top/x", "TOP/X")]) == ["Top", "Top/X 1"]
  expect listing([["x 1"], ["Cache 2"]], [merge("x", "cachE"), drop_chapter(2)]) == ["cachE 1"]
}

test "a respelling outlasts a move, but not a rename" {
  book: [List<Text>] = [["lru 1"], ["cache/lru 5"]]
  made: List<Edit> = [merge("cache/lru", "cache/LRU"), move("lru", "cache")]
  expect listing(book, made) == ["cache", "cache/LRU 1 5"]
  expect listing(book, made + [merge("cache/LRU", "cache/eviction")])
    == ["cache", "cache/eviction 1 5"]
}

test "where two respellings meet, the later wins" {
  book: [List<Text>] = [["caching/lru 1"], ["cache/lru 5"]]
  (one, other) = (merge("caching/lru", "caching/Lru"), merge("cache/lru", "cache/LRU"))
  expect listing(book, [one, other, merge("caching", "cache")]) == ["cache", "cache/LRU 1 5"]
  expect listing(book, [other, one, merge("caching", "cache")]) == ["cache", "cache/Lru 1 5"]
}

test "a subheading that's moved up into a heading of the same name brings its respelling" {
  book: [List<Text>] = [["lru 1", "lru/lru 2"]]
  (above, beneath) = (merge("lru", "Lru"), merge("lru/lru", "lru/LRU"))
  expect listing(book, [beneath, move("lru/lru", "")]) == ["LRU 1-2"]
  expect listing(book, [above, beneath, move("lru/lru", "")]) == ["LRU 1-2"]
  expect listing([["lru/lru 2"]], [beneath, above, move("lru/lru", "")]) == ["Lru 2"]
}

test "the ranks that are saved keep their meanings" {
  made: List<Edit> = [move("b", "A"), merge("a/b", "a/B")]
  expect samples.terms_after([["b/c 1"]], made)[0].heading.ranks == [1, -2, 0]
}

test "a merge or a move doesn't respell the headings that it puts terms under" (
  draft: Draft,
  actions: Actions,
  next: Action,
) {
  (from, to) = next.route() else return
  before = generated_terms([draft], actions) catch TooDeep(_) { return }
  after = generated_terms([draft], actions + [next]) catch TooDeep(_) { return }
  (source, destination) = (Heading(notation.path(from)), Heading(notation.path(to)))
  for depth in 1..=destination.key.size {
    key = destination.key[..depth]

    // A move brings its own last name, which may be the book's first.
    if next is :move(_, _) and depth == destination.key.size { continue }
    if key.starts_with(source.key) { continue }
    if Spellings(before).last_name(key) is some(name) {
      expect Spellings(after).last_name(key) == name
    }
  }
}

// Each merge and each move from one of these headings to another, or to the top level.
fn edits_among(paths: [Path]) -> List<Edit> {
  var made = List<Edit>()
  for heading in paths {
    made.push(:move(Move { heading, under: [] }))
    for other in paths {
      made.push(:merge(Merge { heading, into: other }))
      if Parent.of(other) is some(under) { made.push(:move(Move { heading, under })) }
    }
  }

  made
}

// This doesn't use the model's answers, so it holds even where the model shares a mistake.
test "the latest respelling shows after any merge or move that doesn't name its terms anew" (
  draft: Draft,
  actions: Actions,
  pick: u8,
) {
  before = generated_terms([draft], actions) catch TooDeep(_) { return }
  var paths = List<Path>()
  for term in before.filter(term => term.is_live()) {
    for depth in 1..=term.heading.names.size {
      paths.push_unique(headings.path_of(term.heading.names[..depth]))
    }
  }

  if paths.is_empty() { return }
  path = paths[Int(pick) % paths.size]

  // No author and no other edit has this spelling.
  name = "{path[path.size - 1]}\u{200b}"
  into = headings.path_of(path[..path.size - 1] + [name])
  respelling = Edit.merge(Merge { heading: path, into }).prepare(actions.size + 1)
  (respelled, heading) = (apply([respelling], before), Heading(path))
  for next in edits_among(paths) {
    prepared = next.prepare(actions.size + 2)
    :merge(from, to, _) | :move(from, to, _) = prepared else continue
    if next is :merge(_) and from.key == heading.key { continue }

    // An edit from beneath the heading may take all of its terms away.
    is_taken = heading.is_within(from)
    has_others = respelled.any(term => {
      term.is_live() and term.heading.is_within(heading) and not term.heading.is_within(from)
    })

    if not (is_taken or has_others or to.is_within(heading)) { continue }
    after = apply([prepared], respelled) catch TooDeep(_) { continue }
    key = if is_taken { to.key + heading.key[from.key.size..] } else { heading.key }
    expect Spellings(after).last_name(key) == name
  }
}
