test "capitals, spacing and the way that an accent is typed don't make a new heading" {
  expect Heading([" Hash\u{a0} Table\n"]).names == ["Hash Table"]
  expect Heading([" Hash  Table", "CAFÉ"]).key == Heading(["hash table", "cafe\u{301}"]).key
  expect Heading(["Maße"]).key == Heading(["Masse"]).key
  expect Heading(["resume"]).key != Heading(["résumé"]).key
  expect Heading(["C"]).key != Heading(["C++"]).key
}

test "a name can't be blank, too long or hold a control character" {
  expect Name.of(each("", " \u{a0}", "a\u{0}", "a\u{1b}b")) is none
  expect Name.of("a".repeat(201)) is none and Name.of("a".repeat(200)) is not none
}

test "headings are listed word by word, with symbols, then numbers, then letters" {
  listed: List<List<Text>> = [
    ["~/.profile"],
    ["8-bit"],
    ["016-bit"],
    ["64-bit"],
    ["C"],
    ["C", "arrays"],
    ["C++"],
    ["data"],
    ["data", "Zones"],
    ["data types"],
    ["database"],
    ["Éclair"],
    ["edge"],
    ["IPv4"],
    ["IPv10"],
    ["resume"],
    ["resume", "z"],
    ["résumé"],
    ["résumé", "a"],
  ]

  expect listed.reversed().sorted_by(path => order(Heading(path).key)) == listed
}

test "a letter sorts as a plain one, even with a stroke, in a ligature or in a mathematical style" {
  listed: List<Text> = [
    "Adder",
    "Æther",
    "algebra",
    "Đoković",
    "JavaScript",
    "Java™",
    "lambda",
    "Łukasiewicz logic",
    "Ørsted",
    "queue",
    "ℝ",
    "ring",
    "zero",
  ]

  expect listed.reversed().sorted_by(name => order(Heading([name]).key)) == listed
}
