// How the index spells each heading. Each level is as in the first live term that's at or beneath
// it.
import ./headings { Heading, Key, Path }
import ./terms { Term }

pub type Spellings { names: Map<Key, List<Text>> }

pub fn Spellings.new(terms: [Term]) -> Spellings {
  var names = Map<Key, List<Text>>()
  for term in terms {
    if not term.is_live() { continue }

    var above = List<Text>()
    for level, name in term.heading.names {
      above = names.get_or_insert(copy term.heading.key[..level + 1], above + [name])
    }
  }

  Spellings { names }
}

pub fn Spellings.of(self, key: Key) -> List<Text> {
  @names.get(key) else panic("some term is at or beneath every heading that's listed")
}

// Returns the heading's names, with the index's spelling for as many levels as it has.
pub fn Spellings.adopted_by(self, heading: Heading) -> Path {
  for depth in reverse 1..heading.key.size + 1 {
    if @names.get(copy heading.key[..depth]) is some(known) {
      return headings.path_of(known + heading.names[depth..])
    }
  }

  headings.path_of(heading.names)
}
