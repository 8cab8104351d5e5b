import ./notation { layout, remove }
import ./samples { listing, told }

// Returns the pages of chapters 1, 2 and 3, with a dash for one that has none.
fn placed(sent: Layout, dropped: [Int] = []) -> List<Text> {
  pagination = Pagination(sent, Set.of(dropped))
  List.filled_by(3, at => pagination.pages_of(at + 1).map(range => notation.span(range)) else "-")
}

test "chapters run from page 1 in the order given, and a dropped one takes no room" {
  expect placed(layout([])) == ["-", "-", "-"]
  sent = layout(["3 41-60", "1 1-19 skip 2"])
  expect placed(sent) == ["23-41", "-", "1-20"]
  expect placed(sent, [3]) == ["3-21", "-", "-"]
  expect placed(layout(["1 1-5 skip 9", "2 1-5"]), [1]) == ["-", "1-5", "-"]
}

test "a chapter skips its pages before, and only then an even page" {
  expect placed(layout(["1 1-3", "2 1-2 skip 1", "3 1 skip 1"], start_on_odd: true))
    == ["1-3", "5-6", "9"]
}

test "a chapter loses its cuts, and gains pages even after one that's cut" {
  expect placed(layout(["1 11-20 cut 19-20 cut 11 cut 12 add 20+2 add 11+3", "2 1"]))
    == ["1-11", "12", "-"]
}

fn is_read(fields: Str) -> Bool {
  body = `{"chapters":[{"number":3,"marked":{"first":41,"last":60},FIELDS}]}`
  json.try_decode<Layout>(body.replace("FIELDS", fields)) is not none
}

test "a chapter's cuts and additions have to make sense, in any order" {
  expect is_read(
    each(
      `"pages_before":0`,
      `"cut":[{"first":47,"last":60},{"first":42,"last":46}]`,
      `"added":[{"after":60,"count":1},{"after":41,"count":1}]`,
    )
  )

  expect not is_read(
    each(
      `"pages_before":-1`,
      `"pages_before":9223372036854775807`,
      `"cut":[{"first":40,"last":41}]`,
      `"cut":[{"first":60,"last":61}]`,
      `"cut":[{"first":47,"last":48},{"first":55,"last":55},{"first":45,"last":47}]`,
      `"cut":[{"first":45,"last":45},{"first":44,"last":46}]`,
      `"cut":[{"first":51,"last":60},{"first":41,"last":50}],"added":[{"after":45,"count":1}]`,
      `"added":[{"after":40,"count":1}]`,
      `"added":[{"after":61,"count":1}]`,
      `"added":[{"after":45,"count":0}]`,
      `"added":[{"after":45,"count":9223372036854775807}]`,
      `"added":[{"after":45,"count":1},{"after":50,"count":1},{"after":45,"count":2}]`,
    )
  )
}

test "a layout names each chapter once, and ends by page 1,000,000" {
  expect layout(["1 1-5", "2 1-5", "1 6-9"]).flaw() == :repeated_chapter
  expect layout(["1 1-1000000 cut 5 add 5"]).flaw() is none
  expect layout(["1 1-1000000 add 5"]).flaw() == :too_long
  expect layout(["1 1-999999", "2 1"]).flaw() is none
  expect layout(["1 1-999999", "2 1"], start_on_odd: true).flaw() == :too_long
}

test "a layout takes 2,000 cuts and additions in all" {
  cuts = "1 1-5000" + List.filled_by(1_000, at => " cut {at + 1}").join("")
  additions = "2 1-5000" + List.filled_by(1_000, at => " add {at + 1}").join("")
  expect layout([cuts, additions]).flaw() is none
  expect layout([cuts, additions, "3 1 add 1"]).flaw() == :too_many_cuts_and_additions
}

test "a term runs from its first remaining page to its last, across cuts that touch" {
  lines: List<Text> = ["a 1-99", "b 14-17", "c 12-16", "d 14-16", "e 10", "f 21", "g 13-17"]
  expect told([lines], under: layout(["1 11-20 cut 16 cut 14-15"])) == [
    "listed a 1-7 repaginated pages_cut",
    "listed b 4 repaginated pages_cut",
    "listed c 2-3 repaginated pages_cut",
    "no_pages_left",
    "no_pages_left",
    "no_pages_left",
    "listed g 3-4 repaginated pages_cut",
  ]
}

test "a term takes in the pages that are added inside it, and no others" {
  lines: List<Text> = ["a 2-3", "b 2", "c 3", "d 4-5", "e 5-6"]
  expect told([lines], under: layout(["1 1-9 add 2+2 cut 5 add 5+3"])) == [
    "listed a 2-5 repaginated",
    "listed b 2",
    "listed c 5 repaginated",
    "listed d 6 repaginated pages_cut",
    "listed e 10 repaginated pages_cut",
  ]

  expect told([["a 1-3"]], under: layout(["1 1-9 cut 2 add 2"])) == ["listed a 1-3 pages_cut"]
}

test "ranges are joined by their new numbers, and main pages stay main" {
  expect listing([["a 1-2*", "a 4", "b 5*", "b 6*"]], under: layout(["1 1-9 cut 3 add 5"]))
    == ["a 1-3 1-2*", "b 4 6 4* 6*"]
}

test "the index and its references treat a term with no pages left as dropped" {
  book: [List<Text>] = [
    ["Cache 9", "b 9", "b also cache", "d/x 9"],
    ["a see b", "cache 3", "e see d"],
  ]
  expect listing(book, under: layout(["1 1-5"])) == ["a see cache", "b see cache", "cache 3"]
}

test "a term that's removed is told so, whether or not it has pages left" {
  expect told([["a 9", "b 1"]], [remove("a"), remove("b")], under: layout(["1 1-5"]))
    == ["removed", "removed"]
}
