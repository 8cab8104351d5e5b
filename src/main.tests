import json
import keys { FakeKeys }
import tasks
import server/scenarios {
  Call, Reply, TestClient, anonymous, as_user, becomes_true, day, kill, served_routes, start, wait,
}
import server/test_db
import ./index { Entry }
import ./model { Action, Chapter, Design, Draft, Stem, Word }
import ./notation { drop_chapter, layout, merge, move, remove }
import ./scenes/helpers {
  Person, Team, add_idle_edits, add_person, admin, all_rows, new_book, new_chapter, new_team,
  run_sql, stand_ins, stood_in_for, swap_in_look_alikes, terms_body, with_server, with_stand_ins,
  with_token,
}

with scenarios, Keys, KeyChecks = helpers.secrets()

test "terms that were saved before names had ranks keep their spelling, and can be edited" {
  with_server(() => {
    team = new_team()
    _ = team.submit(team.ann, 1, ["lru 1", "x/y 2"])
    respelled = team.make(merge("lru", "LRU")).int_at("id")
    _ = team.make(move("LRU", "Cache"))
    run_sql("update term set name_ranks = default")
    expect team.make(move("x", "CACHE")).status() == 201
    expect team.index() == ["Cache", "Cache/LRU 1", "Cache/x", "Cache/x/y 2"]
    expect team.undo(respelled).status() == 204
    expect team.index() == ["Cache", "Cache/lru 1", "Cache/x", "Cache/x/y 2"]
  })
}

test "a saved book's look-alikes join at once, and its blank name and its edits are kept" {
  with_server(() => {
    team = new_team()
    _ = team.submit(team.ann, 1, [
      "Moore's_law 3-5", "Moore^s_law 6-8", "O'Neil 1", "O^Neil 2", "% 7",
    ])
    moved = team.make(move("O^Neil", "O'Neil")).int_at("id")
    swap_in_look_alikes()
    expect team.index() == ["\u{200b} 7", "Moore's law 3-8", "O'Neil 1", "O'Neil/O’Neil 2"]
    expect team.report(team.ann)[3..] == ["listed O'Neil/O’Neil 2 moved", "listed \u{200b} 7"]
    expect team.ann.client.get("{team.book}/chapters/1/terms").text_at("terms.4.heading.0")
      == "\u{200b}"
    expect team.eve.client.get("{team.book}/edits").json_at("edits.0.details")
      == json.encode(move("O’Neil", "O'Neil"))

    expect team.undo(moved).status() == 204
    expect team.index() == ["\u{200b} 7", "Moore's law 3-8", "O'Neil 1-2"]
  })
}

test "a saved edit that's applied again matches look-alikes, and may name a blank heading" {
  with_server(() => {
    team = new_team()
    _ = team.submit(team.ann, 1, ["a' 1", "a^ 2", "b' 3", "b^ 4", "% 5"])
    _ = team.make(remove("a^"))
    _ = team.make(move("b^", "b'"))
    merged = team.make(merge("%", "c")).int_at("id")
    swap_in_look_alikes()
    expect team.submit(team.bo, 2, ["a' 6", "b' 8"]).status() == 204
    expect team.index() == ["a' 1", "b' 3", "b'/b’ 4 8", "c 5"]

    expect team.undo(merged).status() == 204
    expect team.index() == ["\u{200b} 5", "b'", "b'/b' 3-4 8"]
  })
}

const deep_look_alikes: [Text] = ["O'Neil/a/b/c/d 1", "O’Neil 2", "x-y/a/b/c/d 3", "x–y 4"]

// A saved book with two moves, each of which is too deep if it's applied again. Returns their ids.
fn Team.save_deep_moves(self) -> List<Int> {
  _ = @submit(@ann, 1, deep_look_alikes.map(line => with_stand_ins(line)))
  ids = [move("O^Neil", "O'Neil"), move("x=y", "x-y")][..].map(made => @make(made).int_at("id"))
  swap_in_look_alikes()
  ids
}

fn Team.index_with_pages(self) -> List<Text> {
  notation.lines(@entries().filter(entry => not entry.pages.is_empty()))
}

test "two old moves that no longer fit can be undone in either order" {
  first = each(0, 1)
  with_server(() => {
    team = new_team()
    ids = team.save_deep_moves()
    expect team.undo(ids[first]).status() == 204
    if first == 0 {
      expect team.index_with_pages()
        == ["O'Neil 2", "O'Neil/a/b/c/d 1", "x-y/a/b/c/d 3", "x-y/x–y 4"]
      expect team.report(team.ann)[2..] == ["listed x-y/a/b/c/d 3", "listed x-y/x–y 4 moved"]
    }

    expect team.submit(team.ann, 1, deep_look_alikes).text_at("code") == "too_deep"
    expect team.undo(ids[1 - first]).status() == 204
    expect team.index_with_pages() == ["O'Neil 2", "O'Neil/a/b/c/d 1", "x-y 4", "x-y/a/b/c/d 3"]
    expect team.submit(team.ann, 1, deep_look_alikes).status() == 204
  })
}

test "old moves that no longer fit don't keep a new edit from being undone" {
  with_server(() => {
    team = new_team()
    _ = team.save_deep_moves()
    expect team.undo(team.make(drop_chapter(1)).int_at("id")).status() == 204
    expect team.index_with_pages()
      == ["O'Neil/a/b/c/d 1", "O'Neil/O’Neil 2", "x-y/a/b/c/d 3", "x-y/x–y 4"]
  })
}

// Each page of each heading, and whether that's a main page of it, however the heading is spelled.
fn pages_in(entries: [Entry]) -> Set<(Text, Int, Bool)> {
  var found = Set<(Text, Int, Bool)>()
  for entry in entries {
    heading = model.plain(entry.heading.join("/"))
    for (ranges, is_main) in [(entry.pages, false), (entry.main_pages, true)] {
      for range in ranges {
        for page in range.first..=range.last { found.add((heading, page, is_main)) }
      }
    }
  }

  found
}

type Actions = List<Action> where it.size <= 4

test "any saved book keeps exactly its pages as its look-alikes join, and can be undone" (
  draft: Draft,
  actions: Actions,
) {
  set_time_limit(120s)
  with_server(() => {
    team = new_team()
    (book, ids) = team.save_with_stand_ins([draft, []], actions)
    var listed = team.eve.client.get("{team.book}/index").json_at("entries")
    for at, c in stood_in_for.char_list() { listed = listed.replace(stand_ins[at..at + 1], "{c}") }
    swap_in_look_alikes()
    entries = team.entries()
    expect pages_in(entries) == pages_in(json.decode<List<Entry>>(listed))
    expect Set.of(entries.map(entry => model.plain(entry.heading.join("/")))).size == entries.size
    expect entries.all(entry => not (entry.see + entry.see_also).has(entry.heading))
    expect team.report(team.ann).size == draft.size and team.edit_count() == ids.size

    // After an undo it's like any other book.
    if ids.is_empty() { return }
    expect team.undo(ids[0]).status() == if book.refuses_undo(0) { 409 } else { 204 }
    if book.refuses_undo(0) { return }
    expect team.index() == model.Book { ..book, actions: book.actions[1..] }.view().index
  })
}

test "a saved book with too many references is listed, and takes any write that adds none" {
  with_server(() => {
    team = new_team()
    team.send_hub(has_page: false)
    _ = team.send_spokes(201, "h~ub")
    renamed = team.make(merge("t0", "u")).int_at("id")
    swap_in_look_alikes()
    expect team.index().size == 452 and team.report(team.bo).size == 201
    expect team.undo(renamed).status() == 204

    expect team.send_spokes(200, "hub").status() == 204
    expect team.send_spokes(201, "hub").text_at("code") == "too_many_references"

    // Once it's been mended, it can grow to the limit. With the hub's own, these make 50,000.
    expect team.submit(team.bo, 2, []).status() == 204
    expect team.send_spokes(199, "hub").status() == 204
  })
}

test "a saved book with too many references can go back from a layout that hides them" {
  with_server(() => {
    team = new_team()
    team.send_hub(has_page: false)
    _ = team.send_spokes(201, "h~ub")
    swap_in_look_alikes()
    expect team.lay_out(layout(["1 2-9"])).status() == 204 and team.index().is_empty()
    expect team.lay_out(layout([])).status() == 204 and team.index().size == 452
  })
}

// `undo` counts from the oldest edit that stands.
type Step = send(Chapter, Draft) | make(Action) | undo(u8) | lay_out(Design)
type Steps = List<Step> where it.size <= 8

fn Team.send(self, chapter: Chapter, draft: Draft) -> Reply {
  lines = draft.map(written => written.line())
  @submit(if chapter == 1 { @ann } else { @bo }, chapter, lines)
}

// Takes the step on the server and in the model. `ids` are those of the edits that stand.
fn Team.take_step(self, step: Step, edit book: model.Book, edit ids: List<Int>) {
  var next = copy book, next_ids = copy ids, refusal: Text? = none
  reply = match step {
    :send(chapter, draft) => {
      next.drafts[chapter - 1] = draft
      if book.refuses_terms(chapter, draft) { refusal = "too_deep" }
      if book.actions.has(:drop(chapter)) { refusal = "chapter_dropped" }
      @send(chapter, draft)
    }
    :make(action) => {
      next.actions.push(action)
      refusal = book.refusal(action)
      if refusal is none and book.refuses_edit(action) { refusal = "too_deep" }
      @make(action.as_edit())
    }
    :undo(count) => {
      if ids.is_empty() { return }
      at = Int(count) % ids.size
      next.actions.remove(at)
      if book.refuses_undo(at) { refusal = "too_deep" }
      @undo(next_ids.remove(at))
    }
    :lay_out(design) => {
      next.design = design
      @lay_out(design.as_layout())
    }
  }

  if refusal is some(code) {
    expect reply.status() == 409 and reply.text_at("code") == code
    return
  }

  expect reply.status() == if step is :make(_) { 201 } else { 204 }
  if step is :make(_) { next_ids.push(reply.int_at("id")) }
  book = next
  ids = next_ids
}

// An undo places every term from scratch, so undoing an idle edit has to leave each row as it is.
fn Team.expect_rows_follow_from_edits(self) {
  before = test_db.rows("select * from term order by chapter, position")
  add_idle_edits(1)
  id = @eve.client.get("{@book}/edits").int_at("edits.{@edit_count() - 1}.id")
  expect @undo(id).status() == 204
  expect test_db.rows("select * from term order by chapter, position") == before
}

test "the server agrees with a plain model" (one: Draft, two: Draft, steps: Steps) {
  set_time_limit(120s)
  with_server(() => {
    team = new_team()
    var book = model.Book {}, ids = List<Int>()
    for step in [Step.send(1, one), :send(2, two)] + steps {
      team.take_step(step, edit book, edit ids)
      expected = book.view()
      expect team.index() == expected.index and team.chapter_pages() == book.chapter_pages()
      expect [team.report(team.ann), team.report(team.bo)] == expected.reports
      expect team.report(team.eve) == expected.reports[0] + expected.reports[1]
    }

    for levels in 1..=3 { expect team.index_to(levels) == book.index_to(levels) }
    team.expect_rows_follow_from_edits()
  })
}

// A trap is a deep term and two moves, which only fit while its name's look-alike is another name.
type OldEdit = trap(Stem, under: Word, is_target: Bool) | plain(Action)
type OldEdits = List<OldEdit> where 3 <= it.size <= 4

fn Team.save_traps(self, draft: Draft, made: OldEdits) -> (model.Book, List<Int>) {
  var trapped = List<model.Written>(), actions = List<Action>()
  for one in made {
    match one {
      :trap(stem, under, is_target) => {
        word = Word { stem, is_capital: false, is_look_alike: false }
        look_alike = model.Place.top(Word { ..word, is_look_alike: true })
        trapped.extend([:deep(word, is_target), :pages(look_alike, 1, 1, false)])
        actions.extend([:move(look_alike, word), :move(:top(word), under)])
      }
      :plain(action) => actions.push(action)
    }
  }

  saved = @save_with_stand_ins([draft, trapped], actions)
  swap_in_look_alikes()
  saved
}

test "a saved book whose edits no longer fit agrees with the model, and can be wholly undone" (
  draft: Draft,
  made: OldEdits,
  first: u8,
  steps: Steps,
) {
  set_time_limit(120s)
  with_server(() => {
    team = new_team()
    saved = team.save_traps(draft, made)
    var book = copy saved.0, ids = copy saved.1

    // Its terms stay where the older build put them until an undo is taken.
    team.take_step(:undo(first), edit book, edit ids)
    if ids != saved.1 {
      for step in steps { team.take_step(step, edit book, edit ids) }
      expected = book.view()
      expect team.index() == expected.index
      expect [team.report(team.ann), team.report(team.bo)] == expected.reports
      team.expect_rows_follow_from_edits()
    }

    // Whatever the model says, the latest edit can always be undone.
    for id in reverse ids { expect team.undo(id).status() == 204 }
    expect team.index() == model.Book { ..book, actions: [] }.view().index
  })
}

// This doesn't use the model's answers, so it holds even where the model shares a mistake.
test "a book whose edit was undone is the same as one that never had it" (
  draft: Draft,
  undone: Action,
  later: Steps,
) {
  set_time_limit(120s)
  with_server(() => {
    (team, twin) = (new_team(), new_team("Twin"))
    _ = team.send(1, draft)
    _ = twin.send(1, draft)
    made = team.make(undone.as_edit())
    if made.status() != 201 { return }

    // The twin gets what the first book took. If it refuses that, the two can't be compared.
    for step in later {
      if step is :send(chapter, terms) and team.send(chapter, terms).status() == 204 {
        if twin.send(chapter, terms).status() != 204 { return }
      }

      if step is :make(action) and team.make(action.as_edit()).status() == 201 {
        if twin.make(action.as_edit()).status() != 201 { return }
      }

      if step is :lay_out(design) {
        for each_team in [team, twin] {
          expect each_team.lay_out(design.as_layout()).status() == 204
        }
      }
    }

    expect team.undo(made.int_at("id")).status() == 204
    expect team.index() == twin.index() and team.report(team.eve) == twin.report(twin.eve)
  })
}

test "going back to an earlier layout brings back the same index and reports" (
  one: Draft,
  two: Draft,
  actions: Actions,
  earlier: Design,
  later: Design,
) {
  set_time_limit(120s)
  with_server(() => {
    team = new_team()
    _ = team.send(1, one)
    _ = team.send(2, two)
    expect team.lay_out(earlier.as_layout()).status() == 204
    for action in actions { _ = team.make(action.as_edit()) }
    before = team.printed()

    // What's sent again in between has to keep its marked pages too.
    expect team.lay_out(later.as_layout()).status() == 204
    _ = team.send(1, one)
    expect team.lay_out(earlier.as_layout()).status() == 204
    expect team.printed() == before
  })
}
