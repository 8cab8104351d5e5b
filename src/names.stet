// The name at one level of a heading: what it may be, and when two are the same.
import unicode
import ./limits { max_name_bytes }

pub type Name = Text
  where it.size <= max_name_bytes and is_readable(it),
    "must have 1 to 200 bytes, and no control characters"

fn is_readable(name: Str) -> Bool {
  not unicode.trim(name).is_empty()
    and name.chars.all(c => c.is_space() or unicode.category(c) != :control)
}

// Whether some name has nothing but spaces and format characters. A saved book may have such a
// name, so a Name allows it, and it's refused where terms and edits come in.
pub fn has_blank_name(names: [Text]) -> Bool {
  names.any(name => name.chars.all(c => c.is_space() or unicode.category(c) == :format))
}

// This is optional so that a claim can call it without showing that it returns.
pub fn key_of(name: Str) -> Text? { name_key(name) }

// The key of a single-spaced name is that of its plain form.
pub fn name_key(name: Str) -> Text {
  if name.chars.all(c => plain_form(c) is none) { return unicode.name_key(name) }

  var plain = ""
  for c in name.chars {
    if plain_form(c) is some(text) { plain.add(text) } else { plain.push_char(c) }
  }

  // What was left out may have stood between two spaces.
  unicode.name_key(single_spaced(plain))
}

// What stands for each character that some authors' tools put in, and others' don't.
table plain_form(c: Char) -> Str? {
  '\u{2018}' or '\u{2019}'               => "'"
  '\u{201c}' or '\u{201d}'               => "\""
  '\u{2010}' or '\u{2011}'               => "-"  // hyphens
  '\u{2013}' or '\u{2212}'               => "-"  // en dash and minus sign
  '\u{ad}'                               => ""   // soft hyphen
  '\u{200b}' or '\u{2060}' or '\u{feff}' => ""   // these have no width
  else                                   => none
}

pub fn single_spaced(name: Str) -> Text { unicode.words(name).join(" ") }
