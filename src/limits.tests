import json { Json }
import ./authoring { NewMarks }
import ./edits { Parent }
import ./headings { Path }
import ./names { Name }
import ./notation

fn complaint<T: Json + Owned>(sent: Str) -> Text {
  _ = json.decode<T>(sent) catch e { return "{e}" }
  ""
}

test "each message that writes out a limit has the limit's own number" {
  name = json.quote("a".repeat(max_name_bytes + 1))
  expect complaint<Name>(name).contains("1 to {max_name_bytes} bytes")

  names = List.filled(max_levels + 1, Text("a"))
  expect complaint<Path>(json.encode(names)).contains("1 to {max_levels} levels")
  expect complaint<Parent>(json.encode(names[1..])).contains("more than {max_levels - 1} levels")

  marks = List.filled(max_chapter_terms + 1, notation.mark("a 1"))
  expect complaint<NewMarks>(json.encode(marks)).contains("more than {max_chapter_terms} terms")
}
