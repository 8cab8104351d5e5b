// The terms that authors mark in their chapters.
import json { Json }
import sql { Row }
import ./headings { Heading, Path }
import ./names { has_blank_name }
import ./pages { Range }

// A term as its author wrote it. `is_main` marks its pages as a main discussion.
pub data Mark is Json {
  heading: Path,
  pages: Range? = none,
  is_main: Bool = false,
  see: Path? = none,
  see_also: Path? = none,
}
  where is_one_kind(pages is not none, is_main, see is not none, see_also is not none),
    "needs just one of pages, see and see_also, and only pages can be main"

table is_one_kind(has_pages: Bool, is_main: Bool, has_see: Bool, has_see_also: Bool) -> Bool {
  true  | _     | false | false => true
  false | false | true  | false => true
  false | false | false | true  => true
  _     | _     | _     | _     => false
}

// A mark that's being sent, and not one that was saved.
pub type NewMark = Mark where not it.has_blank_name(), "can't have a blank name"

fn Mark.has_blank_name(self) -> Bool {
  has_blank_name(@heading) or has_blank_name(@see else []) or has_blank_name(@see_also else [])
}

pub fn Mark.target(self) -> Heading? {
  @see.map(path => Heading(path)) else @see_also.map(path => Heading(path))
}

// Why the editor has taken a term out of the index. The first two come from edits, and are saved.
// The last comes from the layout, which is applied after them, so edits never meet it.
pub type Withdrawal = chapter_dropped | removed | no_pages_left
pub Withdrawal is Row

// A mark, and where it stands in the index. `position` is its place in its chapter's list.
pub data Term {
  chapter: Int,
  position: Int,
  mark: Mark,
  heading: Heading,
  target: Heading?,  // what it refers to, if it's a cross-reference
  pages: Range?,     // those that were marked, until a layout renumbers them
  was_merged: Bool = false,
  was_moved: Bool = false,
  was_cut: Bool = false,
  withdrawal: Withdrawal? = none,
} where (target is none) == (pages is not none), (pages is none) == (mark.pages is none)

pub fn Term.new(chapter: Int, position: Int, mark: Mark) -> Term {
  Term {
    chapter,
    position,
    mark,
    heading: Heading(mark.heading),
    target: mark.target(),
    pages: mark.pages,
  }
}

// The term as it was before any edit.
pub fn Term.as_written(self) -> Term { Term(@chapter, @position, @mark) }

pub fn Term.is_live(self) -> Bool { @withdrawal is none }

// Whether the term puts this page in the index, or with `only_main`, as a main discussion.
pub spec fn Term.gives(self, page: Int, only_main: Bool) -> Bool {
  @withdrawal is none
    and (@mark.is_main or not only_main)
    and @pages is some(range)
    and range.first <= page <= range.last
}

// Whether the term, or what it refers to, is at this heading or beneath it.
pub fn Term.mentions(self, heading: Heading) -> Bool {
  @heading.is_within(heading) or (@target is some(target) and target.is_within(heading))
}
