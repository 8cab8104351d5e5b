import ./notation

fn listing(lines: [Str]) -> List<Text> {
  notation.lines(Index(notation.chapters([lines])).entries())
}

test "a heading's pages are joined, and so are its main pages" {
  expect listing([]).is_empty()
  expect listing(["cache 11-15", "cache 10-12*", "cache 20", "cache 13*", "bus 16"])
    == ["bus 16", "cache 10-15 20 10-13*"]
}

test "a stray subheading gets its headings, and doesn't share their pages" {
  expect listing(["cache/eviction/LRU 4", "cache 3"])
    == ["cache 3", "cache/eviction", "cache/eviction/LRU 4"]
}

test "matching headings are combined, and spelled as they first were" {
  expect listing(["Cache/size 9", "cache/Eviction 4", "CACHE/eviction 5"])
    == ["Cache", "Cache/Eviction 4-5", "Cache/size 9"]
}
