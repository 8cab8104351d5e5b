import ./index { Index }
import ./notation { merge, move }

fn edited(book: [[Str]], edits: [Edit]) -> List<Text> {
  var terms = notation.chapters(book)
  apply_all(edits.map(each_edit => each_edit.change()), edit terms)
  notation.lines(Index(terms).entries())
}

fn refusal(lines: [Str], wanted: Edit) -> Refusal? {
  wanted.change().refusal(notation.chapters([lines]))
}

test "a merge joins pages, combines matching subheadings and keeps what's main" {
  book: [[Str]] = [
    ["car 3-5*", "car/Engine 7", "car/tire 9", "cart 1"],
    ["auto 5-8", "auto/engine 8*"],
  ]
  expect edited(book, [merge("car", "auto")])
    == ["auto 3-8 3-5*", "auto/Engine 7-8 8*", "auto/tire 9", "cart 1"]
}

test "references follow a merged heading and its subheadings" {
  expect edited([["car/tire 9", "van see car", "wheel see car/tire"]], [merge("car", "auto")])
    == ["auto", "auto/tire 9", "van see auto", "wheel see auto/tire"]
}

test "references between two merged headings are gone" {
  expect edited([["car 1", "car also auto", "auto see car"]], [merge("car", "auto")]) == ["auto 1"]
}

test "a merge can mend a reference whose target is misspelled" {
  expect refusal(["van see crr", "car 1"], merge("crr", "car")) is none
  expect edited([["van see crr", "car 1"]], [merge("crr", "car")]) == ["car 1", "van see car"]
}

test "a subheading can be merged into its own heading" {
  expect edited([["a 1", "a/a 2", "a/a/a 3"]], [merge("a/a", "a")]) == ["a 1-2", "a/a 3"]
}

test "a move takes along subheadings and references, and can go back to the top" {
  book: [[Str]] = [["LRU 4", "LRU/cost 5", "cache/lru 3*", "aging see LRU"]]
  expect edited(book, [move("LRU", "cache")])
    == ["aging see cache/LRU", "cache", "cache/LRU 3-4 3*", "cache/LRU/cost 5"]
  expect edited(book, [move("LRU", "cache"), move("cache/LRU", "")])
    == ["aging see LRU", "LRU 3-4 3*", "LRU/cost 5"]
}

test "a heading can't go where it is, beneath itself or too deep" {
  expect refusal(["a/b 1"], merge("b", "a")) == :no_such_heading
  expect refusal(["a/b 1"], each(merge("a", "a/b"), move("a", "A"), move("a", "a/b")))
    == :beneath_itself
  expect refusal(["a/b 1"], each(merge("a", "a"), move("a/b", "A"), move("a", "")))
    == :already_there
  expect edited([["z 1", "a/b/c/d/e 1"]], [move("a", "z")]) fails TooDeep {
    chapter: 1,
    position: 1,
  }

  expect edited([["z see a/b/c/d/e"]], [move("a", "z")]) fails TooDeep { chapter: 1, position: 0 }
}
