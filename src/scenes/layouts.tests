// Sending a layout, and what it does to the chapters, the index and the report.
import json
import keys { KeyChecks }
import tasks
import server/scenarios { kill, start }
import ../model { Actions, Design, Draft }
import ../notation { drop_chapter, layout, merge, move, remove }
import ./helpers { Team, all_rows, new_team, terms_body, with_server }

with scenarios, Keys, KeyChecks = helpers.secrets()

const plain_plans: [Text] = ["1 1-19", "2 21-40", "3 41-60"]
const third_chapter: [Text] = ["cache 41-43*", "paging 50", "TLB 48-52"]

const plain_index: List<Text> = [
  "buffer see paging",
  "cache 18-19 24 40-42 40-42*",
  "paging 49",
  "TLB 47-51",
]

// A book whose third chapter is ann's too. It has no layout yet.
fn new_three_chapter_book() -> Team {
  team = new_team()
  _ = team.assign(3, team.ann.id)
  _ = team.submit(team.ann, 1, ["cache 18-19", "buffer see paging"])
  _ = team.submit(team.bo, 2, ["cache 25"])
  _ = team.submit(team.ann, 3, third_chapter)
  team
}

// ## Sending a layout

test "only the editor replaces a layout, and authors read it back with its defaults" {
  with_server(() => {
    (team, other) = (new_team(), new_team("Networks"))
    path = "{team.book}/layout"
    empty = `{"start_on_odd":false,"chapters":[]}`
    expect team.ann.client.get(path).body == empty

    sent = `{"chapters":[{"number":2,"marked":{"first":5,"last":9}}]}`
    expect team.bo.client.put(path, sent).status() == 403
    expect other.eve.client.put(path, sent).status() == 404
    expect team.eve.client.put(path, sent).status() == 204
    expect team.ann.client.get(path).body
      == `{"start_on_odd":false,"chapters":[{"number":2,`
        + `"marked":{"first":5,"last":9},"pages_before":0,"cut":[],"added":[]}]}`
    expect other.ann.client.get(path).status() == 404
    expect other.ann.client.get("{other.book}/layout").body == empty

    next = layout(["2 1-9 cut 7 cut 2-3 add 9+2 add 1", "1 1-9 skip 4"], start_on_odd: true)
    expect team.lay_out(next).status() == 204
    kill()
    start([])
    expect team.eve.client.get(path).body == json.encode(next)
  })
}

test "a layout that's refused says why, and a flaw comes before a missing chapter" {
  with_server(() => {
    team = new_team()
    before = all_rows()
    twice = team.lay_out(layout(["9 1", "9 2"]))
    expect twice.status() == 400 and twice.contains("can't name a chapter twice")

    body = json.encode(layout(["1 1", "9 1-5 cut 2-5"])).replace(`"first":2`, `"first":1`)
    emptied = team.eve.client.put("{team.book}/layout", body)
    expect emptied.status() == 400 and emptied.contains("chapters[1]: can't have all of its")
    expect team.eve.client.put("{team.book}/layout", "\{}").status() == 400

    for number in [3, -1, 1000] {
      expect team.lay_out(layout(["1 1", "{number} 1"])).text_at("code") == "no_such_chapter"
    }

    expect all_rows() == before
  })
}

test "a layout that's refused changes nothing, and one may end on page 1,000,000" {
  with_server(() => {
    team = new_three_chapter_book()
    path = "{team.book}/layout"
    _ = team.lay_out(layout(plain_plans))
    expect team.lay_out(layout(["1 1-19", "1 1-19"])).status() == 400
    for field in [
      `"cut":[{"first":45,"last":47},{"first":47,"last":48}]`,
      `"cut":[{"first":41,"last":60}]`,
      `"added":[{"after":61,"count":1}]`,
      `"pages_before":999981`,
    ] {
      body = `{"chapters":[{"number":3,"marked":{"first":41,"last":60},FIELD}]}`
      expect team.eve.client.put(path, body.replace("FIELD", field)).status() == 400
    }

    missing = team.lay_out(layout(["9 1-5"]))
    expect missing.status() == 409 and missing.text_at("code") == "no_such_chapter"
    expect team.ann.client.put(path, json.encode(layout([]))).status() == 403
    expect team.eve.client.get(path).body == json.encode(layout(plain_plans))
    expect team.index() == plain_index

    expect team.lay_out(layout(["3 41-60 skip 999980"])).status() == 204
    expect team.chapter_pages() == ["-", "-", "999981-1000000"]
  })
}

test "layouts that race with a drop and new terms leave one whole layout, and lose neither" {
  with_server(() => {
    team = new_three_chapter_book()
    sent = [layout(plain_plans), layout(["3 41-60 cut 50", "2 21-40", "1 1-19"])]
    statuses = simulate(only: [], () => tasks.map_index(4, i => match i {
      0 | 1 => team.lay_out(sent[i]).status()
      2 => team.make(drop_chapter(2)).status()
      else => team.submit(team.ann, 3, ["disk 50-51"]).status()
    }))

    expect statuses == [204, 204, 201, 204]
    saved = team.eve.client.get("{team.book}/layout").body
    if saved == json.encode(sent[0]) {
      expect team.index() == ["cache 18-19", "disk 29-30"]
    } else {
      expect saved == json.encode(sent[1]) and team.index() == ["cache 37-38", "disk 10"]
    }
  })
}

// ## What it does

test "the list of chapters has the pages of those that are placed, and follows a drop" {
  with_server(() => {
    (team, other) = (new_team(), new_team("Networks"))
    _ = team.assign(3, team.ann.id)
    _ = team.lay_out(layout(["2 21-40", "1 1-19"]))
    _ = other.make(drop_chapter(2))
    expect team.chapter_pages() == ["21-39", "1-20", "-"] and other.chapter_pages() == ["-", "-"]
    expect team.ann.client.get("{team.book}/chapters").json_at("chapters.2")
      == json.object()
        .int("number", 3)
        .text("title", "Chapter 3")
        .int("author_id", team.ann.id)
        .finish()

    dropped = team.make(drop_chapter(2)).int_at("id")
    expect team.chapter_pages() == ["1-19", "-", "-"]

    // A dropped chapter can be in a layout, and still has to fit.
    expect team.lay_out(layout(["2 1-999990", "1 1-19"])).status() == 400
    expect team.lay_out(layout(["2 1-5", "1 1-19"])).status() == 204
    expect team.undo(dropped).status() == 204 and team.chapter_pages() == ["6-24", "1-5", "-"]
  })
}

test "the index follows a layout, a drop closes the gap, and undoing that reopens it" {
  with_server(() => {
    team = new_three_chapter_book()
    expect team.lay_out(layout(plain_plans)).status() == 204
    expect team.chapter_pages() == ["1-19", "20-39", "40-59"] and team.index() == plain_index
    expect team.report(team.eve) == [
      "listed cache 18-19",
      "listed buffer see paging",
      "listed cache 24 repaginated",
      "listed cache 40-42 repaginated",
      "listed paging 49 repaginated",
      "listed TLB 47-51 repaginated",
    ]
    expect team.ann.client.get("{team.book}/chapters/3/terms").body == terms_body(third_chapter)

    before = team.printed()
    dropped = team.make(drop_chapter(2)).int_at("id")
    expect team.chapter_pages() == ["1-19", "-", "20-39"]
    expect team.index() == ["buffer see paging", "cache 18-22 20-22*", "paging 29", "TLB 27-31"]
    expect team.report(team.ann)[..3] == [
      "listed cache 18-22 pages_joined",
      "listed buffer see paging",
      "listed cache 18-22 repaginated pages_joined",
    ]
    expect team.undo(dropped).status() == 204 and team.printed() == before
  })
}

test "chapters can be reordered and start on odd pages, and a dropped one skips none" {
  with_server(() => {
    team = new_three_chapter_book()
    _ = team.lay_out(layout(["3 41-60 skip 3", "1 1-19", "2 21-40"], start_on_odd: true))
    expect team.chapter_pages() == ["25-43", "45-64", "5-24"]
    expect team.index()[1] == "cache 5-7 42-43 49 5-7*"

    _ = team.make(drop_chapter(3))
    expect team.chapter_pages() == ["1-19", "21-40", "-"] and team.index() == ["cache 18-19 25"]
    expect team.report(team.eve)[..3] == ["listed cache 18-19", "leads_nowhere", "listed cache 25"]
  })
}

test "spellings and the report go by chapter number, whatever the layout's order" {
  with_server(() => {
    team = new_team()
    _ = team.assign(3, team.ann.id)
    _ = team.submit(team.ann, 1, ["Cache 1"])
    _ = team.submit(team.bo, 2, ["cache 21"])
    _ = team.submit(team.ann, 3, ["cache 2"])
    _ = team.lay_out(layout(["2 21-30", "1 1-10"]))
    expect team.index() == ["Cache 1-2 11"]
    expect team.report(team.eve) == [
      "listed Cache 11 repaginated",
      "listed Cache 1-2 repaginated pages_joined",
      "listed Cache 1-2 pages_joined",
    ]
  })
}

test "a term whose page is cut leaves the index, follows a merge, and returns with its page" {
  with_server(() => {
    team = new_three_chapter_book()
    _ = team.lay_out(layout(["1 1-19", "2 21-40", "3 41-60 cut 50 add 48+2"]))
    expect team.chapter_pages()[2] == "40-60"
    expect team.index() == ["cache 18-19 24 40-42 40-42*", "TLB 47-52"]
    expect team.report(team.ann) == [
      "listed cache 18-19",
      "leads_nowhere",
      "listed cache 40-42 repaginated",
      "no_pages_left",
      "listed TLB 47-52 repaginated pages_cut",
    ]

    expect team.make(merge("paging", "TLB")).status() == 201
    expect team.index()[0] == "buffer see TLB" and team.report(team.ann)[3] == "no_pages_left"

    _ = team.lay_out(layout(plain_plans))
    expect team.index()[2] == "TLB 47-51"
    expect team.report(team.ann)[3] == "listed TLB 47-51 merged repaginated pages_joined"
  })
}

test "terms that are sent after a layout lose their pages outside the chapter" {
  with_server(() => {
    team = new_three_chapter_book()
    _ = team.lay_out(layout(plain_plans))
    expect team.submit(team.bo, 2, ["disk 39-44", "tape 412", "tape also disk"]).status() == 204
    expect team.index().has("disk 38-39") and team.index().has("tape see disk")
    expect team.report(team.bo) == [
      "listed disk 38-39 repaginated pages_cut",
      "no_pages_left",
      "listed tape see disk became_see",
    ]
  })
}

test "chapters outside a layout keep their pages, and an empty one changes nothing" {
  with_server(() => {
    team = new_three_chapter_book()
    before = team.printed()
    _ = team.lay_out(layout(["3 41-60 skip 100"]))
    expect team.chapter_pages() == ["-", "-", "101-120"]
    expect team.index()[1] == "cache 18-19 25 101-103 101-103*"
    expect team.eve.client.put("{team.book}/layout", `{"chapters": []}`).status() == 204
    expect team.printed() == before
  })
}

test "a term with no pages left can be removed, and can make a move too deep" {
  with_server(() => {
    team = new_team()
    _ = team.submit(team.ann, 1, ["a 1", "a/b/c/d/e 9"])
    _ = team.lay_out(layout(["1 1-5"]))
    expect team.make(move("a", "z")).text_at("code") == "too_deep"
    expect team.make(remove("a/b")).status() == 201
    _ = team.lay_out(layout([]))
    expect team.report(team.ann) == ["listed a 1", "removed"]
  })
}

test "going back to an earlier layout brings back the same index and reports" (
  one: Draft,
  two: Draft,
  actions: Actions,
  earlier: Design,
  later: Design,
) {
  set_time_limit(120s)
  with_server(() => {
    team = new_team()
    _ = team.send(1, one)
    _ = team.send(2, two)
    expect team.lay_out(earlier.as_layout()).status() == 204
    for action in actions { _ = team.make(action.as_edit()) }
    before = team.printed()

    // What's sent again in between has to keep its marked pages too.
    expect team.lay_out(later.as_layout()).status() == 204
    _ = team.send(1, one)
    expect team.lay_out(earlier.as_layout()).status() == 204
    expect team.printed() == before
  })
}
