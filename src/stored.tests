import ./edits { TooDeep }

test "a row reads back as the term that it was made from" (mark: Mark, made: List<Edit>) {
  // The edits name the term's own headings, or they would seldom reach it.
  aimed = made.map(one => match one {
    :merge(merge) => Edit.merge(edits.Merge { ..merge, heading: [mark.heading[0]] })
    :move(move) => :move(edits.Move { ..move, heading: mark.see else mark.heading })
    :remove(_) | :drop_chapter(_) => one
  })

  placed = edits.apply(edits.prepare_all(aimed), [Term(0, 0, mark)]) catch TooDeep(_) { return }
  expect TermRow(1, placed[0]).term() == placed[0]
}
