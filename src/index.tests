import ./samples { listing }

test "a heading's pages are joined, and so are its main pages" {
  expect listing([[]]).is_empty()
  expect listing([["cache 11-15", "cache 10-12*", "cache 20", "cache 13*", "bus 16"]])
    == ["bus 16", "cache 10-15 20 10-13*"]
}

test "a stray subheading gets its headings, and doesn't share their pages" {
  expect listing([["cache/eviction/LRU 4", "cache 3"]])
    == ["cache 3", "cache/eviction", "cache/eviction/LRU 4"]
}

test "matching headings are combined, and spelled as they first were" {
  expect listing([["Cache/size 9", "cache/Eviction 4", "CACHE/eviction 5"]])
    == ["Cache", "Cache/Eviction 4-5", "Cache/size 9"]
}

test "a reference is to a heading with pages or subheadings, as that's spelled" {
  expect listing([["buffer see CACHE", "cache/size 3", "bus 1", "bus also cache/size"]])
    == ["buffer see cache", "bus 1 also cache/size", "cache", "cache/size 3"]
}

test "a reference that leads nowhere is left out, with whatever it alone held up" {
  expect listing([["a/x see nothing", "b see a", "c 1", "c also b", "c also c/y"]]) == ["c 1"]
}

test "a chain of references is cut short, wherever it branches" {
  links: List<Text> = ["a see b", "b see d", "b see c", "c see e", "c see d"]
  expect listing([links + ["d 1", "e 2", "e also d"]])
    == ["a see d see e", "b see d see e", "c see d see e", "d 1", "e 2 also d"]
}

test "references that go in a circle are left out, unless there's a way out of it" {
  expect listing([["a see a", "b see c", "c see b", "d/x see e", "e/y see d", "f/z see f"]])
    .is_empty()
  expect listing([["a see b", "b see a", "b see c", "c 1"]]) == ["a see c", "b see c", "c 1"]
}

test "no reference comes back to its own heading" {
  expect listing([["a 1", "a also A", "a also b", "b see a"]]) == ["a 1", "b see a"]
}

test "a subheading that only refers elsewhere still makes its heading a destination" {
  expect listing([["a see b", "b/x see c", "c 1"]]) == ["a see b", "b", "b/x see c", "c 1"]
}

test "a heading says see if it has nothing of its own, and otherwise see also" {
  expect listing([["a also c", "b 1", "b see c", "b also c", "c 2", "d/x 3", "d see c"]])
    == ["a see c", "b 1 also c", "c 2", "d also c", "d/x 3"]
}
