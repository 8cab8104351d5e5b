// The order that headings are listed in.
import text_search
import unicode

// Names sort word by word, without regard to capitals or accents. Where two first differ, one that
// has ended comes first, and otherwise they go by what each has next, in this order. Two numbers
// then go by value, and two other pieces of one kind by their characters' codes.
type Piece =
  | qualifier  // the space in "cache (CPU)"
  | inversion  // the comma in "cache, L1"
  | symbol     // any other space or comma too, and a hyphen
  | number
  | letter

// Sorting by this puts each heading just ahead of its subheadings. A name's key breaks ties, so
// that the subheadings of "resume" and "résumé" aren't mixed.
pub fn order(key: [Text]) -> List<(Text, Text)> { key.map(name => (collated(name), copy name)) }

// Returns a text whose bytes sort as the name should. Each piece has a byte for its kind, and then
// its characters.
fn collated(name: Str) -> Text {
  plain = text_search.fold(unicode.nfkd(name))
  var chars = plain.chars.filter(c => unicode.category(c) != :nonspacing_mark)
  if plain.has(',') { chars = without_thousands_commas(chars) }

  var text = ""
  for run in chars.chunks_by(c => c.is_digit()) {
    if run[0].is_digit() {
      add_number(edit text, run)
      continue
    }

    for at, c in run {
      text.push(piece_of(c, run.get(at + 1), is_first: text.is_empty()).byte())
      text.push_char(c)
    }
  }

  text
}

fn Piece.byte(self) -> Ascii { Ascii(Int(self)) }

// For anything but a digit. A name can't begin with a qualifier or an inversion, since there's
// nothing yet to qualify or invert.
fn piece_of(c: Char, next: Char?, is_first: Bool) -> Piece {
  if not is_first and c == ' ' and next == '(' { return :qualifier }
  if not is_first and c == ',' and next == ' ' { return :inversion }
  if unicode.is_letter(c) { :letter } else { :symbol }
}

// Without its leading zeros, a longer number is larger, so its length goes ahead of its digits.
// Lengths only compare as text if they're all as wide, and no name has room for 1,000 digits.
fn add_number(edit text: Text, run: [Char]) {
  digits = run[(run.find_where(c => c != '0') else run.size)..]
  text.push(Piece.number.byte())
  text.add(digits.size.zero_pad(3))
  for digit in digits { text.push_char(digit) }
}

// Leaves out each comma that has a run of one to three digits before it, and of just three after.
fn without_thousands_commas(chars: [Char]) -> List<Char> {
  runs = chars.chunks_by(c => c.is_digit()).list()
  var kept = List<Char>()
  for at, run in runs {
    is_between_digits = run == [','] and 0 < at < runs.size - 1
    if is_between_digits and runs[at - 1].size <= 3 and runs[at + 1].size == 3 { continue }
    kept.extend(run)
  }

  kept
}
