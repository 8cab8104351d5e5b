// How the index spells each heading. Every term has its own name for each level of its heading,
// with a rank. Of the live terms that are at or beneath a heading, the index takes the name with
// the best rank, and of those the first. No edit keeps the spelling that was shown when it was
// made, or undoing an earlier one would leave its spelling behind.
import ./headings { Heading, Key, spells }
import ./layouts { Layout, Pagination }
import ./names { key_of }
import ./terms { Term }

// ## Which name wins

// Where a name came from. Ranks are saved, so they have to keep these meanings. The lowest is best:
//     -n   the book's nth edit respelled it, so the latest respelling beats every other name
//      0   the term's author wrote it
//      n   the editor typed it in the nth edit, so it loses to an author's and to an earlier edit's
pub type Rank = Int

pub const authors_rank: Rank = 0

fn respelled_rank(edit_number: Size) -> Rank { -edit_number }
fn typed_rank(edit_number: Size) -> Rank { edit_number }

fn is_respelled(rank: Rank) -> Bool { rank < authors_rank }
fn beats(rank: Rank, other: Rank) -> Bool { rank < other }

// ## The names that an edit gives

// How a merge or a move spells the place that it takes a term to. The names that the editor typed
// get `rank`. With `brings_name`, the heading that's taken isn't given a name anew.
pub type Naming { pub readonly rank: Rank, pub readonly brings_name: Bool }

// Merging a heading into itself respells it.
pub fn Naming.of_merge(from: Heading, to: Heading, edit_number: Size) -> Naming {
  rank = if from.key == to.key { respelled_rank(edit_number) } else { typed_rank(edit_number) }
  Naming { rank, brings_name: false }
}

pub fn Naming.of_move(edit_number: Size) -> Naming {
  Naming { rank: typed_rank(edit_number), brings_name: true }
}

// The index never shows a target's own names, so their ranks aren't saved and never change.
pub fn Naming.for_target(self) -> Naming { Naming { ..self, rank: authors_rank } }

// Whether a heading that's within `from` keeps its own name for that, once it has become `to`.
pub fn Naming.keeps_own_name(self, heading: Heading, from: Heading, to: Heading) -> Bool {
  if not @brings_name { return false }

  goes_into_ancestor = to.key.size < from.key.size and from.is_within(to)
  if not goes_into_ancestor { return true }

  // "a / A" has moved up into "a", and has two names for it. Its own only wins as a respelling.
  (own, ancestors) = (heading.ranks[from.key.size - 1], heading.ranks[to.key.size - 1])
  is_respelled(own) and beats(own, ancestors)
}

// ## The names that are shown

data Choice { name: Text, rank: Rank }

// Each heading's last level.
pub type Spellings { choices: Map<Key, Choice> }
  claim every key, choice in @choices { key.size > 0 and key_of(choice.name) == key[key.size - 1] }

pub fn Spellings.new(terms: [Term]) -> Spellings {
  var choices = Map<Key, Choice>()
  for term in terms {
    if not term.is_live() { continue }

    for level, name in term.heading.names {
      (key, rank) = (copy term.heading.key[..level + 1], term.heading.ranks[level])
      if choices.get(key) is some(known) and not beats(rank, known.rank) { continue }
      choices.put(key, Choice { name, rank })
    }
  }

  Spellings { choices }
}

pub fn Spellings.last_name(self, key: [Text]) -> Text? { @choices.get(copy key)?.name }

pub fn Spellings.of(self, key: Key) -> List<Text> {
  claim spells(result, key)

  List.filled_by(key.size, level => {
    @last_name(key[..level + 1]) else panic("some term is at or beneath every listed heading")
  })
}

// Whether `typed` is another spelling than `heading` has among these terms. The index shows another
// if the layout leaves out the term that it came from, so a difference from either one counts.
pub fn is_new_spelling(typed: Str, heading: Heading, terms: [Term], layout: Layout) -> Bool {
  saved = Spellings(terms).last_name(heading.key) else heading.last_name()
  shown = Spellings(Pagination(layout).laid_out(terms)).last_name(heading.key) else saved
  typed != saved or typed != shown
}
