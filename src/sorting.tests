import ./headings { Heading }
import ./samples { listing }

type Depth = Int where 0 <= it <= 4

// These names, sent in reverse, are listed in this order beneath `depth` levels, and as targets.
fn expect_order(names: [Text], depth: Depth) {
  paths = names.map(name => "up/".repeat(depth) + name)
  sent = paths.reversed().map(path => path.replace(" ", "_"))
  lines = sent.map(path => "{path} 1") + sent.map(path => "zzz see {path}")
  expect listing([lines])[depth..]
    == paths.map(path => "{path} 1") + ["zzz see {paths.join(" see ")}"]
}

table Syllable | text: Str {
  letter       | "e"
  digit        | "7"
  word         | " e"
  bracket      | " (e)"
  inversion    | ", e"
  comma        | ",e"
  hyphen       | "-"
}

type Syllables = List<Syllable> where it.size <= 3

// ## Words and letters

test "headings are listed word by word, with symbols, then numbers, then letters" {
  listed: List<List<Text>> = [
    ["~/.profile"],
    ["8-bit"],
    ["016-bit"],
    ["64-bit"],
    ["C"],
    ["C", "arrays"],
    ["C++"],
    ["data"],
    ["data", "Zones"],
    ["data types"],
    ["database"],
    ["Éclair"],
    ["edge"],
    ["IPv4"],
    ["IPv10"],
    ["resume"],
    ["resume", "z"],
    ["résumé"],
    ["résumé", "a"],
  ]

  expect listed.reversed().sorted_by(path => order(Heading(path).key)) == listed
}

test "a letter sorts as a plain one, even with a stroke, in a ligature or in a mathematical style" {
  listed: List<Text> = [
    "Adder",
    "Æther",
    "algebra",
    "Đoković",
    "JavaScript",
    "Java™",
    "lambda",
    "Łukasiewicz logic",
    "Ørsted",
    "queue",
    "ℝ",
    "ring",
    "zero",
  ]

  expect listed.reversed().sorted_by(name => order(Heading([name]).key)) == listed
}

// ## Qualifiers and inversions

test "a qualified or inverted heading comes straight after the bare word" {
  names: List<Text> = [
    "cache",
    "cache/size",
    "cache (CPU)",
    "cache, L1",
    "cache, L2",
    "cache line",
    "cache-aside",
    "caches",
    "Smith, John",
    "Smith Barney",
  ]

  sent = names.reversed().map(name => "{name.replace(" ", "_")} 1")
    + ["buffer see cache_line", "buffer see cache,_L1"]
  expect listing([sent]) == ["buffer see cache, L1 see cache line"] + names.map(name => "{name} 1")
}

// The ways that a name can go on, in order.
const turns: [Str] = [" (", ", ", " !", " 1", " e", "!", "(", ",e", "-", ".", "e"]

test "names that begin alike sort by how they go on, whatever follows that" (
  beginning: Syllables,
  endings: [Syllables; 11],
  depth: Depth,
) {
  shared = beginning.map(syllable => syllable.text).join("")
  longer = List.filled_by(turns.size, at => {
    initial = ["e", "E", "é"][at % 3]
    "{initial}{shared}{turns[at]}x{endings[at].map(syllable => syllable.text).join("")}"
  })

  expect_order(["É{shared}"] + longer, depth)
}

test "a name that begins with a comma sorts among the other symbols" {
  expect_order(["! (not)", "+ (plus)", ",", ", (comma)", "- (minus)"], 0)
}

// ## Numbers

test "a number with thousands commas sorts by its value" {
  names: List<Text> = [
    "1,0000 ways",
    "1,2-diol",
    "80-20 rule",
    "802.3",
    "802.11",
    "999 calls",
    "1,000 cuts",
    "1000 cuts",
    "1001 nights",
    "10,000-hour rule",
    "1,000,000 rows",
  ]

  expect_order(names, each(0, 1))
}

type Amount = Int where 0 <= it <= 1_000_000_000_000
type Amounts = List<(Amount, Bool)> where 1 <= it.size <= 8

test "numbers sort by value, whichever of them have thousands commas" (
  amounts: Amounts,
  beginning: Syllables,
  depth: Depth,
) {
  shared = beginning.map(syllable => syllable.text).join("")
  var ascending = amounts.sorted()
  ascending.dedup_by(amount => amount.0)
  names = ascending.map(((value, has_commas)) => {
    "e{shared} {if has_commas { value.with_commas() } else { "{value}" }}, e"
  })

  expect_order(names, depth)
}

test "any other comma, and any point, parts two numbers" {
  (head, tail) = ("1".repeat(each(1..=5)), "2".repeat(each(1..=6)))
  mark = each(",", ".", ", ", " ,", ",,")
  (name, next) = ("{head}{mark}{tail}", "{head[1..]}2")
  is_one_number = mark == "," and head.size <= 3 and tail.size == 3
  expect_order(if is_one_number { [head, next, name] } else { [head, name, next] }, 0)
}

test "a number may begin or end at a comma that isn't a thousands comma" {
  expect_order(["0.5", "0.25", "1,3", "1,2,000", "1,999", "2,000,1", "2,000,0002", "2001"], 0)
}
