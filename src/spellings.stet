// How the index spells each heading. Of the live terms that are at or beneath it, it takes the name
// with the lowest rank, and of those the first. Nothing about this is kept in an edit, or undoing
// an earlier one would leave its spelling behind.
import ./headings { Key, Rank, spells }
import ./names { key_of }
import ./terms { Term }

data Choice { name: Text, rank: Rank }

// Each heading's last level.
pub type Spellings { choices: Map<Key, Choice> }
  claim every key, choice in @choices { key.size > 0 and key_of(choice.name) == key[key.size - 1] }

pub fn Spellings.new(terms: [Term]) -> Spellings {
  var choices = Map<Key, Choice>()
  for term in terms {
    if not term.is_live() { continue }

    for level, name in term.heading.names {
      (key, rank) = (copy term.heading.key[..level + 1], term.heading.ranks[level])
      if choices.get(key) is some(known) and known.rank <= rank { continue }
      choices.put(key, Choice { name, rank })
    }
  }

  Spellings { choices }
}

pub fn Spellings.last_name(self, key: [Text]) -> Text? { @choices.get(copy key)?.name }

pub fn Spellings.of(self, key: Key) -> List<Text> {
  claim spells(result, key)

  List.filled_by(key.size, level => {
    @last_name(key[..level + 1]) else panic("some term is at or beneath every listed heading")
  })
}
