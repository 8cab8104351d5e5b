import ./notation { drop_chapter, merge, move, remove }
import ./samples { told }

test "a term with pages is told its heading, and the range that it's now part of" {
  book: [List<Text>] = [["bus 1", "car 3-4", "car/tire 9", "car 20"], ["Auto 5-7"]]
  expect told(book, [merge("car", "Auto"), move("auto/tire", "bus")]) == [
    "listed bus 1",
    "listed Auto 3-7 merged pages_joined",
    "listed bus/tire 9 merged moved",
    "listed Auto 20 merged",
  ]
}

test "a reference is told where it now leads, and in which words" {
  book: [List<Text>] = [["a see C", "b also a", "c see d", "e see old"], ["c 1", "d 2", "old 3"]]
  expect told(book, [merge("old", "d")]) == [
    "listed a see c",
    "listed b see c redirected became_see",
    "listed c also d became_see_also",
    "listed e see d redirected",
  ]
}

test "a term that's left out is told why" {
  book: [List<Text>] = [
    ["a see a", "b also c", "d see e", "f see g", "h 1"],
    ["b 1", "c see b", "g see f"],
  ]
  expect told(book, [remove("h")])
    == ["points_to_itself", "points_to_itself", "leads_nowhere", "leads_nowhere", "removed"]
  expect told([["a 1", "b see a"]], [remove("b"), drop_chapter(1)])
    == ["chapter_dropped", "removed"]
}
