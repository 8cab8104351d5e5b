// Books that an older build saved.
import json
import keys { KeyChecks }
import server/scenarios
import ../index { Entry }
import ../model { Action, Actions, Draft, Stem, Word }
import ../notation { drop_chapter, layout, merge, move, remove }
import ./helpers {
  Steps, Team, new_team, run_sql, stand_ins, stood_in_for, swap_in_look_alikes, with_server,
  with_stand_ins,
}

with scenarios, Keys, KeyChecks = helpers.secrets()

// ## Before names had ranks

test "terms that were saved before names had ranks keep their spelling, and can be edited" {
  with_server(() => {
    team = new_team()
    _ = team.submit(team.ann, 1, ["lru 1", "x/y 2"])
    respelled = team.make(merge("lru", "LRU")).int_at("id")
    _ = team.make(move("LRU", "Cache"))
    run_sql("update term set name_ranks = default")
    expect team.make(move("x", "CACHE")).status() == 201
    expect team.index() == ["Cache", "Cache/LRU 1", "Cache/x", "Cache/x/y 2"]
    expect team.undo(respelled).status() == 204
    expect team.index() == ["Cache", "Cache/lru 1", "Cache/x", "Cache/x/y 2"]
  })
}

// ## Before look-alikes matched

test "a saved book's look-alikes join at once, and its blank name and its edits are kept" {
  with_server(() => {
    team = new_team()
    _ = team.submit(team.ann, 1, [
      "Moore's_law 3-5", "Moore^s_law 6-8", "O'Neil 1", "O^Neil 2", "% 7",
    ])
    moved = team.make(move("O^Neil", "O'Neil")).int_at("id")
    swap_in_look_alikes()
    expect team.index() == ["\u{200b} 7", "Moore's law 3-8", "O'Neil 1", "O'Neil/O’Neil 2"]
    expect team.report(team.ann)[3..] == ["listed O'Neil/O’Neil 2 moved", "listed \u{200b} 7"]
    expect team.ann.client.get("{team.book}/chapters/1/terms").text_at("terms.4.heading.0")
      == "\u{200b}"
    expect team.eve.client.get("{team.book}/edits").json_at("edits.0.details")
      == json.encode(move("O’Neil", "O'Neil"))

    expect team.undo(moved).status() == 204
    expect team.index() == ["\u{200b} 7", "Moore's law 3-8", "O'Neil 1-2"]
  })
}

test "a saved edit that's applied again matches look-alikes, and may name a blank heading" {
  with_server(() => {
    team = new_team()
    _ = team.submit(team.ann, 1, ["a' 1", "a^ 2", "b' 3", "b^ 4", "% 5"])
    _ = team.make(remove("a^"))
    _ = team.make(move("b^", "b'"))
    merged = team.make(merge("%", "c")).int_at("id")
    swap_in_look_alikes()
    expect team.submit(team.bo, 2, ["a' 6", "b' 8"]).status() == 204
    expect team.index() == ["a' 1", "b' 3", "b'/b’ 4 8", "c 5"]

    expect team.undo(merged).status() == 204
    expect team.index() == ["\u{200b} 5", "b'", "b'/b' 3-4 8"]
  })
}

// Each page of each heading, and whether that's a main page of it, however the heading is spelled.
fn pages_in(entries: [Entry]) -> Set<(Text, Int, Bool)> {
  var found = Set<(Text, Int, Bool)>()
  for entry in entries {
    heading = model.plain(entry.heading.join("/"))
    for (ranges, is_main) in [(entry.pages, false), (entry.main_pages, true)] {
      for range in ranges {
        for page in range.first..=range.last { found.add((heading, page, is_main)) }
      }
    }
  }

  found
}

test "any saved book keeps exactly its pages as its look-alikes join, and can be undone" (
  draft: Draft,
  actions: Actions,
) {
  set_time_limit(120s)
  with_server(() => {
    team = new_team()
    (book, ids) = team.save_with_stand_ins([draft, []], actions)
    var listed = team.eve.client.get("{team.book}/index").json_at("entries")
    for at, c in stood_in_for.char_list() { listed = listed.replace(stand_ins[at..at + 1], "{c}") }
    swap_in_look_alikes()
    entries = team.entries()
    expect pages_in(entries) == pages_in(json.decode<List<Entry>>(listed))
    expect Set.of(entries.map(entry => model.plain(entry.heading.join("/")))).size == entries.size
    expect entries.all(entry => not (entry.see + entry.see_also).has(entry.heading))
    expect team.report(team.ann).size == draft.size and team.edit_count() == ids.size

    // After an undo it's like any other book.
    if ids.is_empty() { return }
    expect team.undo(ids[0]).status() == if book.refuses_undo(0) { 409 } else { 204 }
    if book.refuses_undo(0) { return }
    expect team.index() == model.Book { ..book, actions: book.actions[1..] }.view().index
  })
}

// ## With too many references now

test "a saved book with too many references is listed, and takes any write that adds none" {
  with_server(() => {
    team = new_team()
    team.send_hub(has_page: false)
    _ = team.send_spokes(201, "h~ub")
    renamed = team.make(merge("t0", "u")).int_at("id")
    swap_in_look_alikes()
    expect team.index().size == 452 and team.report(team.bo).size == 201
    expect team.undo(renamed).status() == 204

    expect team.send_spokes(200, "hub").status() == 204
    expect team.send_spokes(201, "hub").text_at("code") == "too_many_references"

    // Once it's been mended, it can grow to the limit. With the hub's own, these make 50,000.
    expect team.submit(team.bo, 2, []).status() == 204
    expect team.send_spokes(199, "hub").status() == 204
  })
}

test "a saved book with too many references can go back from a layout that hides them" {
  with_server(() => {
    team = new_team()
    team.send_hub(has_page: false)
    _ = team.send_spokes(201, "h~ub")
    swap_in_look_alikes()
    expect team.lay_out(layout(["1 2-9"])).status() == 204 and team.index().is_empty()
    expect team.lay_out(layout([])).status() == 204 and team.index().size == 452
  })
}

// ## With edits that are too deep now

const deep_look_alikes: [Text] = ["O'Neil/a/b/c/d 1", "O’Neil 2", "x-y/a/b/c/d 3", "x–y 4"]

// A saved book with two moves, each of which is too deep if it's applied again. Returns their ids.
fn Team.save_deep_moves(self) -> List<Int> {
  _ = @submit(@ann, 1, deep_look_alikes.map(line => with_stand_ins(line)))
  ids = [move("O^Neil", "O'Neil"), move("x=y", "x-y")][..].map(made => @make(made).int_at("id"))
  swap_in_look_alikes()
  ids
}

fn Team.index_with_pages(self) -> List<Text> {
  notation.lines(@entries().filter(entry => not entry.pages.is_empty()))
}

test "two old moves that no longer fit can be undone in either order" {
  first = each(0, 1)
  with_server(() => {
    team = new_team()
    ids = team.save_deep_moves()
    expect team.undo(ids[first]).status() == 204
    if first == 0 {
      expect team.index_with_pages()
        == ["O'Neil 2", "O'Neil/a/b/c/d 1", "x-y/a/b/c/d 3", "x-y/x–y 4"]
      expect team.report(team.ann)[2..] == ["listed x-y/a/b/c/d 3", "listed x-y/x–y 4 moved"]
    }

    expect team.submit(team.ann, 1, deep_look_alikes).text_at("code") == "too_deep"
    expect team.undo(ids[1 - first]).status() == 204
    expect team.index_with_pages() == ["O'Neil 2", "O'Neil/a/b/c/d 1", "x-y 4", "x-y/a/b/c/d 3"]
    expect team.submit(team.ann, 1, deep_look_alikes).status() == 204
  })
}

test "old moves that no longer fit don't keep a new edit from being undone" {
  with_server(() => {
    team = new_team()
    _ = team.save_deep_moves()
    expect team.undo(team.make(drop_chapter(1)).int_at("id")).status() == 204
    expect team.index_with_pages()
      == ["O'Neil/a/b/c/d 1", "O'Neil/O’Neil 2", "x-y/a/b/c/d 3", "x-y/x–y 4"]
  })
}

// A trap is a deep term and two moves, which only fit while its name's look-alike is another name.
type OldEdit = trap(Stem, under: Word, is_target: Bool) | plain(Action)

type OldEdits = List<OldEdit> where 3 <= it.size <= 4

fn Team.save_traps(self, draft: Draft, made: OldEdits) -> (model.Book, List<Int>) {
  var trapped = List<model.Written>(), actions = List<Action>()
  for one in made {
    match one {
      :trap(stem, under, is_target) => {
        word = Word { stem, is_capital: false, is_look_alike: false }
        look_alike = model.Place.top(Word { ..word, is_look_alike: true })
        trapped.extend([:deep(word, is_target), :pages(look_alike, 1, 1, false)])
        actions.extend([:move(look_alike, word), :move(:top(word), under)])
      }
      :plain(action) => actions.push(action)
    }
  }

  saved = @save_with_stand_ins([draft, trapped], actions)
  swap_in_look_alikes()
  saved
}

test "a saved book whose edits no longer fit agrees with the model, and can be wholly undone" (
  draft: Draft,
  made: OldEdits,
  first: u8,
  steps: Steps,
) {
  set_time_limit(120s)
  with_server(() => {
    team = new_team()
    saved = team.save_traps(draft, made)
    var book = copy saved.0, ids = copy saved.1

    // Its terms stay where the older build put them until an undo is taken.
    team.take_step(:undo(first), edit book, edit ids)
    if ids != saved.1 {
      for step in steps { team.take_step(step, edit book, edit ids) }
      expected = book.view()
      expect team.index() == expected.index
      expect [team.report(team.ann), team.report(team.bo)] == expected.reports
      team.expect_rows_follow_from_edits()
    }

    // Whatever the model says, the latest edit can always be undone.
    for id in reverse ids { expect team.undo(id).status() == 204 }
    expect team.index() == model.Book { ..book, actions: [] }.view().index
  })
}
