// A heading, and how an edit puts it somewhere else.
import ./limits { max_levels }
import ./names { Name, key_of, name_key, single_spaced }
import ./spellings { Naming, Rank, authors_rank }

// A heading as a caller writes it, from the top level down, as in ["cache", "eviction"].
pub type Path = List<Name> where 1 <= it.size <= max_levels, "must have 1 to 5 levels"

// Two headings are the same if their keys are equal, however they're spelled.
pub type Key = List<Text>

// Each level has its name as one term spells it, and a rank that says where that came from.
pub type Heading {
  pub readonly names: List<Text>,
  pub readonly ranks: List<Rank>,
  pub readonly key: Key,
} where 1 <= names.size and names.size == key.size and names.size == ranks.size
  claim spells(@names, @key)

// These names are one way to write the heading that has this key.
pub spec fn spells(names: [Text], key: [Text]) -> Bool {
  opaque

  names.size == key.size and every level in 0..key.size { key_of(names[level]) == key[level] }
}

// A level that's given no rank has its author's name.
pub fn Heading.new(path: [Text], ranks: [Rank] = []) -> Heading {
  require not path.is_empty()

  names = path.map(name => single_spaced(name))
  Heading {
    key: names.map(name => name_key(name)),
    ranks: List.filled_by(names.size, level => ranks.get(level) else authors_rank),
    names,
  }
}

// For names whose key is already known.
pub fn Heading.with_key(take names: List<Text>, take key: Key) -> Heading {
  proved require spells(names, key)

  Heading { ranks: List.filled(names.size, authors_rank), names, key }
}

pub fn Heading.last_name(self) -> Str { @names[@names.size - 1] }

// For names that came from a Path, and so are known to be valid.
pub fn path_of(names: [Text]) -> Path {
  names.map(name => Name.of(name) else panic("a heading's names were checked as they came in"))
}

// Whether this is `other`, or is beneath it.
pub fn Heading.is_within(self, other: Heading) -> Bool { @key.starts_with(other.key) }

// Puts `to` in place of `from`, or returns false if that makes too many levels. The heading keeps
// its names for the levels that it stays under, and those beneath `from`. An undo may call this 80
// million times, so it works in place.
pub fn Heading.rebase(edit self, from: Heading, to: Heading, naming: Naming) -> Bool {
  require @is_within(from)
  require not naming.brings_name or from.key.last() == to.key.last()
  claim result == (to.key.size + (old @key).size - from.key.size <= max_levels)
  claim if result { @key == to.key + (old @key)[from.key.size..] } else { self == old self }

  if to.key.size + @key.size - from.key.size > max_levels { return false }

  // Its levels from `start` to `end` give way to those of `to`, from `start` to `new_end`.
  (end, new_end) = if naming.keeps_own_name(self, from, to) {
    (from.key.size - 1, to.key.size - 1)
  } else {
    (from.key.size, to.key.size)
  }

  start = shared_levels(from.key[..from.key.size - 1], to.key[..new_end])
  splice(edit @key, start, end, to.key[start..new_end])
  splice(edit @names, start, end, to.names[start..new_end])
  splice(edit @ranks, start, end, [naming.rank; max_levels][start..new_end])
  true
}

fn splice<T: Copy + Equal>(edit items: List<T>, start: Size, end: Size, replacement: [T]) {
  from replacement
  require start <= end <= items.size
  claim items == (old items)[..start] + replacement + (old items)[end..]

  items.remove_range(start, end)
  for at, item in replacement { items.insert(start + at, item) }
}

fn shared_levels(one: [Text], other: [Text]) -> Size {
  claim result <= one.size and result <= other.size
  claim every level in 0..result { one[level] == other[level] }

  var count = 0
  while count < min(one.size, other.size) and one[count] == other[count] { count += 1 }
  count
}
