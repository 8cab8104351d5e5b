import ./index { Entry, Index }
import ./levels
import ./model { Action, Actions, Design, Draft }
import ./notation { drop_chapter, merge, move, remove }
import ./samples { generated_terms, listing, outcomes }

test "a merge joins pages, combines matching subheadings and keeps what's main" {
  book: [List<Text>] = [
    ["car 3-5*", "car/Engine 7", "car/tire 9", "cart 1"],
    ["auto 5-8", "auto/engine 8*"],
  ]
  expect listing(book, [merge("car", "auto")])
    == ["auto 3-8 3-5*", "auto/Engine 7-8 8*", "auto/tire 9", "cart 1"]
}

test "references follow a merged heading and its subheadings" {
  expect listing([["car/tire 9", "van see car", "wheel see car/tire"]], [merge("car", "auto")])
    == ["auto", "auto/tire 9", "van see auto", "wheel see auto/tire"]
}

test "references between two merged headings are gone" {
  expect listing([["car 1", "car also auto", "auto see car"]], [merge("car", "auto")]) == ["auto 1"]
}

test "a merge can mend a reference whose target is misspelled" {
  expect listing([["van see crr", "car 1"]], [merge("crr", "car")]) == ["car 1", "van see car"]
}

test "a subheading can be merged into its own heading" {
  expect listing([["a 1", "a/a 2", "a/a/a 3"]], [merge("a/a", "a")]) == ["a 1-2", "a/a 3"]
}

test "a move takes along subheadings and references, and can go back to the top" {
  book: [List<Text>] = [["LRU 4", "LRU/cost 5", "cache/lru 3*", "aging see LRU"]]
  expect listing(book, [move("LRU", "cache")])
    == ["aging see cache/LRU", "cache", "cache/LRU 3-4 3*", "cache/LRU/cost 5"]
  expect listing(book, [move("LRU", "cache"), move("cache/LRU", "")])
    == ["aging see LRU", "LRU 3-4 3*", "LRU/cost 5"]
}

test "a heading or a target can't go too deep" {
  expect listing([["z 1", "a/b/c/d/e 1"]], [move("a", "z")]) fails TooDeep {
    chapter: 1,
    position: 1,
  }

  expect listing([["z see a/b/c/d/e"]], [move("a", "z")]) fails TooDeep { chapter: 1, position: 0 }
}

test "dropping a chapter keeps what another chapter supports, even on the same pages" {
  book: [List<Text>] = [
    ["Cache 1-6*", "cache/size 2", "bus 3", "disk/seek 4", "RAM see cache"],
    ["cache 5-9", "disk/cost 8", "wire see bus", "storage see disk", "cache also disk/seek"],
  ]

  expect listing(book, [drop_chapter(1)])
    == ["cache 5-9", "disk", "disk/cost 8", "storage see disk"]
}

test "a reference that went through a dropped chapter still gets where it went" {
  book: [List<Text>] = [["a see b"], ["b see c"], ["c 9"]]
  expect listing(book, [drop_chapter(2)]) == ["a see c", "c 9"]
  expect listing(book, [drop_chapter(2), merge("c", "d")]) == ["a see d", "d 9"]
  expect listing(book, [drop_chapter(3)]).is_empty()
}

test "a reference to a heading that's gone goes where that heading pointed" {
  book: [List<Text>] = [["a see b", "c 9"], ["b 5", "b also c"]]
  expect listing(book, [each(drop_chapter(2), remove("b"))]) == ["a see c", "c 9"]
}

test "a heading that loses its pages turns its see also into a see" {
  expect listing([["a also b", "b 1"], ["a 5"]], [drop_chapter(2)]) == ["a see b", "b 1"]
}

test "a dropped reference doesn't hold up a circle" {
  expect listing([["a/x see a", "c 1"], ["a see c"]], [drop_chapter(2)]) == ["c 1"]
}

test "a dropped reference isn't followed if its heading has a term beneath it, even an unlisted one" {
  book: [List<Text>] = [["a see b", "b/x see nothing", "c 1"], ["b see c"]]
  expect listing(book, [drop_chapter(2)]) == ["c 1"]
}

test "a term under a name that was merged away follows that merge, though the name is used again" {
  book: [List<Text>] = [["memory 1", "cache 2"], ["memory/cache 3"]]
  expect listing(book, [merge("memory", "RAM"), move("cache", "memory")])
    == ["memory", "memory/cache 2", "RAM 1", "RAM/cache 3"]
}

test "removing a heading removes what's beneath it, and the references to those" {
  book: [List<Text>] = [["a 1", "a/b 2", "a/b/c 3", "x see a/b/c", "y see a"]]
  expect listing(book, [remove("A/b")]) == ["a 1", "y see a"]
}

test "a dropped term never makes a move too deep" {
  expect listing([["a 1"], ["a/b/c/d/e 2"]], [drop_chapter(2), move("a", "z")]) == ["z", "z/a 1"]
}

test "a reference follows a move, even through dropped terms that are too deep to move" {
  book: [List<Text>] = [["a see b", "c/z 1"], ["b see c/d/e/f/g", "c/d/e/f/g see c/z"]]
  expect listing(book, [drop_chapter(2)]) == ["a see c/z", "c", "c/z 1"]
  expect listing(book, [drop_chapter(2), move("c", "y")]) == ["a see y/c/z", "y", "y/c", "y/c/z 1"]
}

test "a term that fits neither way skips just what's too deep, and doesn't hold up an undo" {
  terms = notation.chapters([["a/b/c/d/e 1", "a/x see a/b/c/d/e", "a/y 2"]])
  made: List<Edit> = [move("a", "z"), merge("a/b", "b"), merge("z", "top"), remove("top/a/y")]
  placed = apply(prepare_all(made[..3]), terms, before_undo: prepare_all(made))
  expect outcomes(placed, [1]) == [
    "listed b/c/d/e 1 merged",
    "listed top/a/x see b/c/d/e merged moved redirected",
    "listed top/a/y 2 merged moved",
  ]
}

fn generated_entries(drafts: [Draft], actions: [Action]) -> List<Entry> {
  Index(generated_terms(drafts, actions)).entries()
}

fn plain(heading: [Text]) -> Text { model.plain(heading.join("/")) }

test "the index and the reports agree with a plain model, with no layout and under any" (
  one: Draft,
  two: Draft,
  actions: Actions,
  drawn: Design,
) {
  for design in [Design {}, drawn] {
    book = model.Book { drafts: [one, two], actions, design }
    if book.is_too_deep() {
      expect generated_terms([one, two], actions) fails TooDeep { .. }
      return
    }

    (terms, expected) = (generated_terms([one, two], actions, design), book.view())
    expect notation.lines(Index(terms).entries()) == expected.index
    expect outcomes(terms, [1, 2]) == expected.reports[0] + expected.reports[1]
    for depth in 1..=5 {
      expect notation.lines(levels.entries(terms, depth)) == book.index_to(depth)
    }
  }
}

test "a reader can get from every entry to some page" (one: Draft, two: Draft, actions: Actions) {
  entries = generated_entries([one, two], actions) catch TooDeep(_) { return }
  var useful = entries.filter(entry => not entry.pages.is_empty()).map(entry => entry.heading)
  for _ in entries {
    for entry in entries {
      is_useful = useful.any(other => {
        other.starts_with(entry.heading) or entry.see.has(other) or entry.see_also.has(other)
      })

      if is_useful { useful.push_unique(entry.heading) }
    }
  }

  expect useful.size == entries.size
}

test "a drop keeps every entry that the other chapter supports alone, and adds none" (
  one: Draft,
  two: Draft,
) {
  before = generated_entries([one, two], []).map(entry => plain(entry.heading))
  after = generated_entries([one, two], [:drop(2)]).map(entry => plain(entry.heading))
  expect generated_entries([one], []).all(entry => after.has(plain(entry.heading)))
  expect after.all(heading => before.has(heading))
}
