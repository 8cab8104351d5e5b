// A short way for tests to write terms and entries, with a slash between a heading's levels:
//     cache 3      cache/eviction 3-5*      buffer see cache      cache also memory/paging
// A star marks a main discussion, and an underscore in a term or an edit stands for a space.
import ./edits { DropChapter, Edit, Merge, Move, Remove }
import ./headings { Path }
import ./index { Entry }
import ./layouts { Addition, Layout, Plan }
import ./pages { Range }
import ./report { Outcome }
import ./terms { Mark, Term }

pub fn path(text: Str) -> Path { text.split('/').map(name => name.replace("_", " ")) }

fn range(text: Str) -> Range {
  (first, last) = text.cut('-')
  Range { first: page(first), last: page(last else first) }
}

fn page(text: Str) -> Int { text.to_int() else panic("a page is a number") }

pub fn mark(line: Str) -> Mark {
  match line.words().list() {
    [heading, "see", target] => Mark { heading: path(heading), see: path(target) }
    [heading, "also", target] => Mark { heading: path(heading), see_also: path(target) }
    [heading, span] => Mark {
      heading: path(heading),
      pages: range(span.trim_suffix("*")),
      is_main: span.ends_with("*"),
    }
    else => panic("that isn't a term")
  }
}

pub fn merge(heading: Str, into: Str) -> Edit {
  :merge(Merge { heading: path(heading), into: path(into) })
}

// An empty `under` is the top level.
pub fn move(heading: Str, under: Str) -> Edit {
  :move(Move { heading: path(heading), under: if under.is_empty() { [] } else { path(under) } })
}

pub fn remove(heading: Str) -> Edit { :remove(Remove { heading: path(heading) }) }

pub fn drop_chapter(chapter: Int) -> Edit { :drop_chapter(DropChapter { chapter }) }

// A chapter's number and marked pages, and then any clauses, as in
// "3 41-60 skip 2 cut 50 add 48+1".
pub fn plan(line: Str) -> Plan {
  words = line.words().list()
  var pages_before = 0, cut = List<Range>(), added = List<Addition>()
  for clause in words[2..].chunks(2) {
    match clause {
      ["skip", count] => pages_before = page(count)
      ["cut", span] => cut.push(range(span))
      ["add", addition] => {
        (after, count) = addition.cut('+')
        added.push(Addition { after: page(after), count: page(count else "1") })
      }
      else => panic("that isn't a clause of a chapter's plan")
    }
  }

  Plan { number: page(words[0]), marked: range(words[1]), pages_before, cut, added }
}

pub fn layout(lines: [Text], start_on_odd: Bool = false) -> Layout {
  Layout { start_on_odd, chapters: lines.map(line => plan(line)) }
}

// Returns the terms of chapters 1, 2 and so on.
pub fn chapters(book: [List<Text>]) -> List<Term> {
  var terms = List<Term>()
  for at, chapter in book {
    for position, line in chapter { terms.push(Term(at + 1, position, mark(line))) }
  }

  terms
}

pub fn span(range: Range) -> Text {
  if range.first == range.last { "{range.first}" } else { "{range.first}-{range.last}" }
}

// An entry lists all of its pages, and then the main ones again.
pub fn lines(entries: [Entry]) -> List<Text> {
  entries.map(entry => {
    var line = entry.heading.join("/")
    for pages in entry.pages { line.add(" {span(pages)}") }
    for pages in entry.main_pages { line.add(" {span(pages)}*") }
    for target in entry.see { line.add(" see {target.join("/")}") }
    for target in entry.see_also { line.add(" also {target.join("/")}") }
    line
  })
}

pub fn outcome(told: Outcome) -> Text {
  var line = copy told.status.name
  if told.heading is some(heading) { line.add(" {heading.join("/")}") }
  if told.pages is some(pages) { line.add(" {span(pages)}") }
  for target in told.see else [] { line.add(" see {target.join("/")}") }
  for target in told.see_also else [] { line.add(" also {target.join("/")}") }
  for change in told.changes { line.add(" {change.name}") }
  line
}
