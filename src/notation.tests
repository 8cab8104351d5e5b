// A short way for tests to write terms, with a slash between a heading's levels:
//     cache 3      cache/eviction 3-5*      buffer see cache      cache also memory/paging
// A star marks a main discussion.
import ./headings { Path }
import ./pages { Range }
import ./terms { Mark }

pub fn path(text: Str) -> Path { text.split('/').map(name => copy name) }

fn range(text: Str) -> Range {
  (first, last) = text.cut('-')
  Range { first: page(first), last: page(last else first) }
}

fn page(text: Str) -> Int { text.to_int() else panic("a page is a number") }

pub fn mark(line: Str) -> Mark {
  match line.words().list() {
    [heading, "see", target] => Mark { heading: path(heading), see: path(target) }
    [heading, "also", target] => Mark { heading: path(heading), see_also: path(target) }
    [heading, span] => Mark {
      heading: path(heading),
      pages: range(span.trim_suffix("*")),
      is_main: span.ends_with("*"),
    }
    else => panic("that isn't a term")
  }
}
