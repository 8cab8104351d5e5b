// A heading, and how an edit puts it somewhere else.
import ./names { Name, key_of, name_key, single_spaced }

pub const max_levels = 5

// A heading as a caller writes it, from the top level down, as in ["cache", "eviction"].
pub type Path = List<Name> where 1 <= it.size <= max_levels, "must have 1 to 5 levels"

// Two headings are the same if their keys are equal, however they're spelled.
pub type Key = List<Text>

// Where terms spell a level differently, the index shows the name with the lowest rank. An author's
// name has rank 0, and one that the editor typed has the number of that edit, counting from 1. A
// respelling has that number's negative, so it beats all of those, and any earlier respelling.
pub type Rank = Int

pub type Heading {
  pub readonly names: List<Text>,
  pub readonly ranks: List<Rank>,
  pub readonly key: Key,
} where 1 <= names.size and names.size == key.size and names.size == ranks.size
  claim spells(@names, @key)

// These names are one way to write the heading that has this key.
pub spec fn spells(names: [Text], key: [Text]) -> Bool {
  opaque

  names.size == key.size and every level in 0..key.size { key_of(names[level]) == key[level] }
}

// A level that's given no rank has 0.
pub fn Heading.new(path: [Text], ranks: [Rank] = []) -> Heading {
  require not path.is_empty()

  names = path.map(name => single_spaced(name))
  Heading {
    key: names.map(name => name_key(name)),
    ranks: List.filled_by(names.size, level => ranks.get(level) else 0),
    names,
  }
}

// For names whose key is already known.
pub fn Heading.with_key(take names: List<Text>, take key: Key) -> Heading {
  proved require spells(names, key)

  Heading { ranks: List.filled(names.size, 0), names, key }
}

pub fn Heading.last_name(self) -> Str { @names[@names.size - 1] }

// For names that came from a Path, and so are known to be valid.
pub fn path_of(names: [Text]) -> Path {
  names.map(name => Name.of(name) else panic("a heading's names were checked as they came in"))
}

// Whether this is `other`, or is beneath it.
pub fn Heading.is_within(self, other: Heading) -> Bool { @key.starts_with(other.key) }

// Puts `to` in place of `from`, or returns false if that makes too many levels. The heading keeps
// its own spelling of those that it stays under, and with `keeps_name`, of `from`'s last level. It
// takes the rest of `to`'s names, at this rank. An undo may call this 80 million times, so it works
// in place.
pub fn Heading.rebase(edit self, from: Heading, to: Heading, rank: Rank, keeps_name: Bool) -> Bool {
  require @is_within(from)
  require not keeps_name or from.key.last() == to.key.last()
  claim result == (to.key.size + (old @key).size - from.key.size <= max_levels)
  claim if result { @key == to.key + (old @key)[from.key.size..] } else { self == old self }

  depth = from.key.size
  if to.key.size + @key.size - depth > max_levels { return false }

  var start = shared_levels(from.key[..depth - 1], to.key)

  // "a / A" can move up into "a", and then has two names for it. Its own only wins as a respelling.
  if keeps_name and start == to.key.size and @ranks[depth - 1] < min(@ranks[start - 1], 0) {
    start -= 1
  }

  kept = if keeps_name and start < to.key.size { 1 } else { 0 }
  typed = to.names[start..to.key.size - kept]
  splice(edit @names, start, depth - kept, typed)
  splice(edit @ranks, start, depth - kept, [rank; max_levels][..typed.size])
  splice(edit @key, 0, depth, to.key)
  true
}

fn splice<T: Copy + Equal>(edit items: List<T>, start: Size, end: Size, replacement: [T]) {
  from replacement
  require start <= end <= items.size
  claim items == (old items)[..start] + replacement + (old items)[end..]

  items.remove_range(start, end)
  for at, item in replacement {
    invariant items == (old items)[..start] + replacement[..at] + (old items)[end..]

    items.insert(start + at, item)
  }
}

fn shared_levels(one: [Text], other: [Text]) -> Size {
  claim result <= one.size and result <= other.size
  claim every level in 0..result { one[level] == other[level] }

  var count = 0
  while count < min(one.size, other.size) and one[count] == other[count] { count += 1 }
  count
}
