import ./samples { listing }

test "a heading's pages are joined, and so are its main pages" {
  expect listing([[]]).is_empty()
  expect listing([["cache 11-15", "cache 10-12*", "cache 20", "cache 13*", "bus 16"]])
    == ["bus 16", "cache 10-15 20 10-13*"]
}

test "a stray subheading gets its headings, and doesn't share their pages" {
  expect listing([["cache/eviction/LRU 4", "cache 3"]])
    == ["cache 3", "cache/eviction", "cache/eviction/LRU 4"]
}

test "matching headings are combined, and spelled as they first were" {
  expect listing([["Cache/size 9", "cache/Eviction 4", "CACHE/eviction 5"]])
    == ["Cache", "Cache/Eviction 4-5", "Cache/size 9"]
}

test "a reference is to a heading with pages or subheadings, as that's spelled" {
  expect listing([["buffer see CACHE", "cache/size 3", "bus 1", "bus also cache/size"]])
    == ["buffer see cache", "bus 1 also cache/size", "cache", "cache/size 3"]
}

test "a reference that leads nowhere is left out, with whatever it alone held up" {
  expect listing([["a/x see nothing", "b see a", "c 1", "c also b", "c also c/y"]]) == ["c 1"]
}

test "a chain of references is cut short, wherever it branches" {
  links: List<Text> = ["a see b", "b see d", "b see c", "c see e", "c see d"]
  expect listing([links + ["d 1", "e 2", "e also d"]])
    == ["a see d see e", "b see d see e", "c see d see e", "d 1", "e 2 also d"]
}

test "references that go in a circle are left out, unless there's a way out of it" {
  expect listing([["a see a", "b see c", "c see b", "d/x see e", "e/y see d", "f/z see f"]])
    .is_empty()
  expect listing([["a see b", "b see a", "b see c", "c 1"]]) == ["a see c", "b see c", "c 1"]
}

test "no reference comes back to its own heading" {
  expect listing([["a 1", "a also A", "a also b", "b see a"]]) == ["a 1", "b see a"]
}

test "a subheading that only refers elsewhere still makes its heading a destination" {
  expect listing([["a see b", "b/x see c", "c 1"]]) == ["a see b", "b", "b/x see c", "c 1"]
}

test "a heading says see if it has nothing of its own, and otherwise see also" {
  expect listing([["a also c", "b 1", "b see c", "b also c", "c 2", "d/x 3", "d see c"]])
    == ["a see c", "b 1 also c", "c 2", "d also c", "d/x 3"]
}

test "a qualified or inverted heading comes straight after the bare word" {
  names: List<Text> = [
    "cache",
    "cache/size",
    "cache (CPU)",
    "cache, L1",
    "cache, L2",
    "cache line",
    "cache-aside",
    "caches",
    "Smith, John",
    "Smith Barney",
  ]

  sent = names.reversed().map(name => "{name.replace(" ", "_")} 1")
    + ["buffer see cache_line", "buffer see cache,_L1"]
  expect listing([sent]) == ["buffer see cache, L1 see cache line"] + names.map(name => "{name} 1")
}

type Depth = Int where 0 <= it <= 4

// These names, sent in reverse, are listed in this order beneath `depth` levels, and as targets.
fn expect_order(names: [Text], depth: Depth) {
  paths = names.map(name => "up/".repeat(depth) + name)
  sent = paths.reversed().map(path => path.replace(" ", "_"))
  lines = sent.map(path => "{path} 1") + sent.map(path => "zzz see {path}")
  expect listing([lines])[depth..]
    == paths.map(path => "{path} 1") + ["zzz see {paths.join(" see ")}"]
}

table Syllable | text: Str {
  letter       | "e"
  digit        | "7"
  word         | " e"
  bracket      | " (e)"
  inversion    | ", e"
  comma        | ",e"
  hyphen       | "-"
}

type Syllables = List<Syllable> where it.size <= 3

// The ways that a name can go on, in order.
const turns: [Str] = [" (", ", ", " !", " 1", " e", "!", "(", ",e", "-", ".", "e"]

test "names that begin alike sort by how they go on, whatever follows that" (
  beginning: Syllables,
  endings: [Syllables; 11],
  depth: Depth,
) {
  shared = beginning.map(syllable => syllable.text).join("")
  longer = List.filled_by(turns.size, at => {
    initial = ["e", "E", "é"][at % 3]
    "{initial}{shared}{turns[at]}x{endings[at].map(syllable => syllable.text).join("")}"
  })

  expect_order(["É{shared}"] + longer, depth)
}

test "a name that begins with a comma sorts among the other symbols" {
  expect_order(["! (not)", "+ (plus)", ",", ", (comma)", "- (minus)"], 0)
}

test "a number with thousands commas sorts by its value" {
  names: List<Text> = [
    "1,0000 ways",
    "1,2-diol",
    "80-20 rule",
    "802.3",
    "802.11",
    "999 calls",
    "1,000 cuts",
    "1000 cuts",
    "1001 nights",
    "10,000-hour rule",
    "1,000,000 rows",
  ]

  expect_order(names, each(0, 1))
}

type Amount = Int where 0 <= it <= 1_000_000_000_000
type Amounts = List<(Amount, Bool)> where 1 <= it.size <= 8

test "numbers sort by value, whichever of them have thousands commas" (
  amounts: Amounts,
  beginning: Syllables,
  depth: Depth,
) {
  shared = beginning.map(syllable => syllable.text).join("")
  var ascending = amounts.sorted()
  ascending.dedup_by(amount => amount.0)
  names = ascending.map(((value, has_commas)) => {
    "e{shared} {if has_commas { value.with_commas() } else { "{value}" }}, e"
  })

  expect_order(names, depth)
}

test "any other comma, and any point, parts two numbers" {
  (head, tail) = ("1".repeat(each(1..=5)), "2".repeat(each(1..=6)))
  mark = each(",", ".", ", ", " ,", ",,")
  (name, next) = ("{head}{mark}{tail}", "{head[1..]}2")
  is_one_number = mark == "," and head.size <= 3 and tail.size == 3
  expect_order(if is_one_number { [head, next, name] } else { [head, name, next] }, 0)
}

test "a number may begin or end at a comma that isn't a thousands comma" {
  expect_order(["0.5", "0.25", "1,3", "1,2,000", "1,999", "2,000,1", "2,000,0002", "2001"], 0)
}
