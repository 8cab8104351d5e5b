import ./headings { Heading }
import ./sorting { order }

test "capitals, spacing and the way that an accent is typed don't make a new heading" {
  expect Heading([" Hash\u{a0} Table\n"]).names == ["Hash Table"]
  expect Heading([" Hash  Table", "CAFÉ"]).key == Heading(["hash table", "cafe\u{301}"]).key
  expect Heading(["Maße"]).key == Heading(["Masse"]).key
  expect Heading(["resume"]).key != Heading(["résumé"]).key
  expect Heading(["C"]).key != Heading(["C++"]).key
}

// The characters that a name's plain form changes, and what it has in their place.
const look_alikes: List<(Text, Text)> = [
  ("\u{2018}", "'"),
  ("\u{2019}", "'"),
  ("\u{201c}", "\""),
  ("\u{201d}", "\""),
  ("\u{2010}", "-"),
  ("\u{2011}", "-"),
  ("\u{2013}", "-"),
  ("\u{2212}", "-"),
  ("\u{ad}", ""),
  ("\u{200b}", ""),
  ("\u{2060}", ""),
  ("\u{feff}", ""),
]

// What's left out can stand between spaces, between digits, or between a letter and its accent.
type Piece = look_alike(u8) | space | digit | letter | accent

test "a name matches and sorts just as its plain form does" (pieces: List<Piece>) {
  forms = pieces.map(piece => match piece {
    :look_alike(at) => look_alikes[Int(at) % look_alikes.size]
    :space => (" ", " ")
    :digit => ("1", "1")
    :letter => ("E", "e")
    :accent => ("\u{301}", "\u{301}")
  })

  typed = Heading([forms.map(form => copy form.0).join("")])
  plain = Heading([forms.map(form => copy form.1).join("")])
  expect typed.key == plain.key and order(typed.key) == order(plain.key)
}

test "of all characters, just the look-alikes and spaces are matched as something else" {
  set_time_limit(120s)
  plain_forms = Map.of_pairs(look_alikes)
  for code in 0..=0x10ffff {
    c = Char.of(u32(code)) else continue
    plain = if c.is_space() { " " } else { plain_forms.get("{c}") else "{c}" }
    expect Heading(["a{c}b"]).key == [unicode.name_key("a{plain}b")]
  }
}

test "a name can't be blank, too long or hold a control character" {
  expect Name.of(each("", " \u{a0}", "a\u{0}", "a\u{1b}b")) is none
  expect Name.of("a".repeat(201)) is none and Name.of("a".repeat(200)) is not none
}

test "a name is blank if it has only spaces and format characters" {
  expect has_blank_name(["a", each("\u{200d}", "\u{ad} \u{202e}", "\u{600}", "\u{e0001}\u{3000}")])
  expect not has_blank_name(["a", each("\u{200d}a", "\u{2019}", "\u{301}", "\u{fe0f}")])
}
