// A slow, plain model of the index, written from the rules. It calls none of the code that it
// checks. A heading is a text such as "a/b", and pages are kept one by one.
import ./edits { Edit }
import ./notation

// There are few of each thing, so that generated terms and edits often meet.
pub type Word = a | b | c
pub type Place = top(Word) | sub(Word, Word)
pub type SmallPage = Int where 1 <= it <= 7
pub type Chapter = Int where 1 <= it <= 2

pub type Written = pages(Place, SmallPage, SmallPage, Bool) | see(Place, Place) | also(Place, Place)
pub type Action = merge(Place, Place) | move(Place, Word?) | remove(Place) | drop(Chapter)
pub type Draft = List<Written> where it.size <= 12

fn Place.text(self) -> Text {
  match self {
    :top(word) => word.name
    :sub(word, beneath) => "{word.name}/{beneath.name}"
  }
}

pub fn Written.line(self) -> Text {
  match self {
    :pages(at, one, other, is_main) =>
      "{at.text()} {min(one, other)}-{max(one, other)}{if is_main { "*" } else { "" }}"
    :see(at, target) => "{at.text()} see {target.text()}"
    :also(at, target) => "{at.text()} also {target.text()}"
  }
}

pub fn Action.as_edit(self) -> Edit {
  match self {
    :merge(from, into) => notation.merge(from.text(), into.text())
    :move(from, under) => notation.move(from.text(), under?.name else "")
    :remove(at) => notation.remove(at.text())
    :drop(chapter) => notation.drop_chapter(chapter)
  }
}

data Note {
  chapter: Int,
  heading: Text,
  pages: List<Int> = [],
  is_main: Bool = false,
  target: Text? = none,
  is_live: Bool = true,
}

fn Note.new(chapter: Int, written: Written) -> Note {
  match written {
    :pages(at, one, other, is_main) => {
      pages = List.filled_by((one - other).abs() + 1, i => min(one, other) + i)
      Note { chapter, heading: at.text(), pages, is_main }
    }
    :see(at, target) | :also(at, target) => Note {
      chapter,
      heading: at.text(),
      target: target.text(),
    }
  }
}

fn is_beneath(heading: Str, other: Str) -> Bool { heading.starts_with("{other}/") }
fn is_within(heading: Str, other: Str) -> Bool { heading == other or is_beneath(heading, other) }

fn renamed(heading: Str, from: Str, to: Str) -> Text {
  if is_within(heading, from) { to + heading[from.size..] } else { heading }
}

fn Note.rename(edit self, from: Str, to: Str) {
  @heading = renamed(@heading, from, to)
  @target = @target.map(target => renamed(target, from, to))
}

fn Note.undergo(edit self, action: Action) {
  match action {
    :merge(from, into) => @rename(from.text(), into.text())
    :move(from, under) => {
      name = match from {
        :top(word) | :sub(_, word) => word.name
      }

      @rename(from.text(), if under is some(parent) { "{parent.name}/{name}" } else { name })
    }
    :remove(at) => if is_within(@heading, at.text()) { @is_live = false }
    :drop(chapter) => if @chapter == chapter { @is_live = false }
  }
}

type Model { notes: List<Note>, listed: Set<Text> = Set() }

fn Model.pages_of(self, heading: Str, only_main: Bool) -> List<Int> {
  here = @notes.filter(note => note.is_live and note.heading == heading)
  here.filter(note => note.is_main or not only_main).flat_map(note => note.pages)
}

fn Model.has_content(self, heading: Str) -> Bool {
  not @pages_of(heading, false).is_empty() or @listed.any(other => is_beneath(other, heading))
}

// Where a reader ends up who starts at this heading, and follows references until there's content.
fn Model.follow(self, heading: Str, visited: List<Text>) -> List<Text> {
  if @has_content(heading) { return [heading] }
  if visited.has(heading) { return [] }

  has_terms_beneath = @notes.any(note => note.is_live and is_beneath(note.heading, heading))
  onward =
    @notes.filter(note => note.heading == heading and (note.is_live or not has_terms_beneath))
  Set.of(onward.filter_map(note => note.target))
    .keys()
    .flat_map(target => @follow(target, visited + [heading]))
}

fn Model.references_of(self, heading: Str) -> List<Text> {
  targets =
    @notes.filter(note => note.is_live and note.heading == heading).filter_map(note => note.target)
  ends = targets.filter(target => target != heading).flat_map(target => @follow(target, []))
  Set.of(ends.filter(end => end != heading)).keys().sorted()
}

fn spans(pages: [Int], suffix: Str) -> Text {
  var text = ""
  for first in 1..=7 {
    if not pages.has(first) or pages.has(first - 1) { continue }

    var last = first
    while pages.has(last + 1) { last += 1 }
    text.add(if first == last { " {first}{suffix}" } else { " {first}-{last}{suffix}" })
  }

  text
}

// Returns the index's lines, for chapters 1 and 2 after these actions.
pub fn index(drafts: [Draft], actions: [Action]) -> List<Text> {
  var model = Model { notes: [] }
  for at, draft in drafts {
    for written in draft {
      var note = Note(at + 1, written)
      for action in actions { note.undergo(action) }
      model.notes.push(note)
    }
  }

  // Each round lists at least one more term's heading, until there's none left to list.
  for _ in 0..model.notes.size {
    supported = model.notes.map(note => note.heading).filter(heading => {
      model.has_content(heading) or not model.references_of(heading).is_empty()
    })

    for heading in supported {
      for end in 1..=heading.size by 2 { model.listed.add(heading[..end]) }
    }
  }

  model.listed.keys().sorted().map(heading => {
    word = if model.has_content(heading) { "also" } else { "see" }
    references = model.references_of(heading).map(target => " {word} {target}").join("")
    pages = spans(model.pages_of(heading, false), "") + spans(model.pages_of(heading, true), "*")
    heading + pages + references
  })
}
