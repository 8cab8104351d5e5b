// Making edits and undoing them.
import json
import keys { KeyChecks }
import tasks
import server/scenarios
import ../model { Action, Draft }
import ../notation { drop_chapter, merge, move, remove }
import ./helpers { Steps, new_team, refusal, with_server }

with scenarios, Keys, KeyChecks = helpers.secrets()

// ## Making an edit

test "only the editor merges and moves headings, and the edits are listed" {
  with_server(() => {
    team = new_team()
    _ = team.submit(team.ann, 1, ["car 3-5*", "tire 9", "van see car"])
    _ = team.submit(team.bo, 2, ["auto 6"])
    body = `{"action":"merge","heading":["car"],"into":["auto"]}`
    expect team.ann.client.post("{team.book}/edits", body).status() == 403
    expect team.eve.client.post("{team.book}/edits", body).status() == 201
    expect team.make(move("tire", "auto")).status() == 201
    expect team.index() == ["auto 3-6 3-5*", "auto/tire 9", "van see auto"]
    expect team.bo.client.get("{team.book}/edits").json_at("edits.0.details") == body
  })
}

test "an edit that's refused changes nothing" {
  with_server(() => {
    team = new_team()
    _ = team.submit(team.ann, 1, ["a 1", "a/b/c/d/e 2", "z 3"])
    before = team.index()
    expect team.make(merge("y", "z")).text_at("code") == "no_such_heading"
    expect team.make(move("a", "a/b")).text_at("code") == "beneath_itself"
    expect team.make(merge("A", "a")).text_at("code") == "already_there"
    expect team.make(move("a", "z")).text_at("code") == "too_deep"
    expect team.index() == before
    expect team.edit_count() == 0
  })
}

test "an edit that's refused says why" {
  with_server(() => {
    team = new_team()
    _ = team.submit(team.ann, 1, ["z 3", "a/b/c/d/e 2"])
    _ = team.make(drop_chapter(2))
    expect refusal(team.make(remove("\u{200b}"))) == "400: an edit can't have a blank name"
    expect refusal(team.make(drop_chapter(3)))
      == "409 no_such_chapter: the book has no such chapter"
    expect refusal(team.make(drop_chapter(2))) == "409 chapter_dropped: chapter 2 has been dropped"
    expect refusal(team.make(remove("y"))) == "409 no_such_heading: no term names that heading"
    expect refusal(team.make(move("a", "a/b")))
      == "409 beneath_itself: a heading can't go beneath itself"
    expect refusal(team.make(move("a", ""))) == "409 already_there: the heading is already there"
    expect refusal(team.make(move("a", "z")))
      == "409 too_deep: terms[1] of chapter 1 would have more than 5 levels"
  })
}

test "an author's revision goes through the edits that were already made" {
  with_server(() => {
    team = new_team()
    _ = team.submit(team.ann, 1, ["car 3"])
    _ = team.make(merge("car", "auto"))
    _ = team.make(move("auto", "vehicle"))
    expect team.submit(team.ann, 1, ["car 4", "van see car"]).status() == 204
    expect team.submit(team.bo, 2, ["auto/b/c/d/e 9"]).text_at("code") == "too_deep"
    expect team.index() == ["van see vehicle/auto", "vehicle", "vehicle/auto 4"]
  })
}

test "a chapter is dropped once, and then takes no more terms" {
  with_server(() => {
    team = new_team()
    _ = team.submit(team.ann, 1, ["cache 1-5*", "bus 2"])
    _ = team.submit(team.bo, 2, ["cache 5-9", "wire see bus", "draft 7"])
    expect team.make(drop_chapter(1)).status() == 201 and team.make(remove("draft")).status() == 201
    expect team.make(drop_chapter(1)).text_at("code") == "chapter_dropped"
    expect team.make(drop_chapter(3)).text_at("code") == "no_such_chapter"
    expect team.make(merge("draft", "cache")).text_at("code") == "no_such_heading"
    expect team.submit(team.ann, 1, ["cache 1"]).text_at("code") == "chapter_dropped"
    expect team.index() == ["cache 5-9"]
  })
}

test "a reference through a dropped one is followed, even if that heading has another" {
  with_server(() => {
    team = new_team()
    _ = team.submit(team.ann, 1, ["a see b", "b see d", "c 1", "d 2"])
    _ = team.submit(team.bo, 2, ["b see c"])
    expect team.make(drop_chapter(2)).status() == 201
    expect team.index() == ["a see c see d", "b see d", "c 1", "d 2"]
  })
}

// ## Undoing one

test "undoing an edit parts what it merged, and keeps the later edits" {
  with_server(() => {
    (team, other) = (new_team(), new_team("Networks"))
    _ = team.submit(team.ann, 1, ["car 3*", "van see car"])
    _ = team.submit(team.bo, 2, ["cart 4"])
    merged = team.make(merge("car", "cart")).int_at("id")
    dropped = team.make(drop_chapter(2)).int_at("id")
    _ = team.make(move("van", "truck"))
    expect other.undo(merged).status() == 404
    expect team.ann.client.delete("{team.book}/edits/{merged}").status() == 403

    expect team.undo(merged).status() == 204 and team.undo(merged).status() == 404
    expect team.index() == ["car 3 3*", "truck", "truck/van see car"]
    expect team.undo(dropped).status() == 204
    expect team.index() == ["car 3 3*", "cart 4", "truck", "truck/van see car"]
  })
}

test "a term that's sent under a removed name is removed until that's undone, though it's in use" {
  with_server(() => {
    team = new_team()
    _ = team.submit(team.ann, 1, ["misc 1", "other 2"])
    removed = team.make(remove("misc")).int_at("id")
    _ = team.make(merge("other", "misc"))
    expect team.submit(team.bo, 2, ["misc 7"]).status() == 204
    expect team.report(team.bo) == ["removed"] and team.index() == ["misc 2"]
    expect team.undo(removed).status() == 204 and team.index() == ["misc 1-2 7"]
  })
}

test "a reference from a merged name to its new one points to itself, until that's undone" {
  with_server(() => {
    team = new_team()
    _ = team.submit(team.ann, 1, ["cache 1", "caching 2"])
    merged = team.make(merge("caching", "cache")).int_at("id")
    _ = team.submit(team.bo, 2, ["caching see cache"])
    expect team.report(team.bo) == ["points_to_itself"] and team.index() == ["cache 1-2"]
    expect team.undo(merged).status() == 204
    expect team.index() == ["cache 1", "caching 2 also cache"]
    expect team.report(team.bo) == ["listed caching also cache became_see_also"]
  })
}

test "an undo that would put a term too deep is refused, and changes nothing" {
  with_server(() => {
    team = new_team()
    _ = team.submit(team.ann, 1, ["a 1"])
    _ = team.submit(team.bo, 2, ["a/b/c/d/e 2"])
    dropped = team.make(drop_chapter(2)).int_at("id")
    moved = team.make(move("a", "z")).int_at("id")
    expect team.undo(dropped).text_at("code") == "too_deep"
    expect team.index() == ["z", "z/a 1"] and team.edit_count() == 2
    expect team.report(team.bo) == ["chapter_dropped"]

    expect team.undo(moved).status() == 204 and team.undo(dropped).status() == 204
    expect team.report(team.bo) == ["listed a/b/c/d/e 2"]
  })
}

// This doesn't use the model's answers, so it holds even where the model shares a mistake.
test "a book whose edit was undone is the same as one that never had it" (
  draft: Draft,
  undone: Action,
  later: Steps,
) {
  set_time_limit(120s)
  with_server(() => {
    (team, twin) = (new_team(), new_team("Twin"))
    _ = team.send(1, draft)
    _ = twin.send(1, draft)
    made = team.make(undone.as_edit())
    if made.status() != 201 { return }

    // The twin gets what the first book took. If it refuses that, the two can't be compared.
    for step in later {
      if step is :send(chapter, terms) and team.send(chapter, terms).status() == 204 {
        if twin.send(chapter, terms).status() != 204 { return }
      }

      if step is :make(action) and team.make(action.as_edit()).status() == 201 {
        if twin.make(action.as_edit()).status() != 201 { return }
      }

      if step is :lay_out(design) {
        for each_team in [team, twin] {
          expect each_team.lay_out(design.as_layout()).status() == 204
        }
      }
    }

    expect team.undo(made.int_at("id")).status() == 204
    expect team.index() == twin.index() and team.report(team.eve) == twin.report(twin.eve)
  })
}

// ## Races and retries

test "terms that arrive during a merge are merged too" {
  with_server(() => {
    team = new_team()
    _ = team.submit(team.ann, 1, ["car 1"])
    statuses = simulate(only: [], () => tasks.map_index(3, i => match i {
      0 => team.submit(team.ann, 1, ["car 2"]).status()
      1 => team.make(merge("car", "auto")).status()
      else => team.submit(team.bo, 2, ["car 3*", "van see car"]).status()
    }))

    expect statuses == [204, 201, 204]
    expect team.index() == ["auto 2-3 3*", "van see auto"]
  })
}

test "when a chapter is dropped twice at once, only one drop is made" {
  with_server(() => {
    team = new_team()
    statuses =
      simulate(only: [], () => tasks.map_index(2, _ => team.make(drop_chapter(1)).status()))
    expect statuses.sorted() == [201, 409]
  })
}

test "an undo that races with new terms and another edit loses neither" {
  with_server(() => {
    team = new_team()
    _ = team.submit(team.ann, 1, ["car 1", "van 7"])
    merged = team.make(merge("car", "auto")).int_at("id")
    statuses = simulate(only: [], () => tasks.map_index(3, i => match i {
      0 => team.undo(merged).status()
      1 => team.submit(team.bo, 2, ["car 2*", "van 8"]).status()
      else => team.make(merge("van", "truck")).status()
    }))

    expect statuses == [204, 204, 201]
    expect team.index() == ["car 1-2 2*", "truck 7-8"]
  })
}

test "undos that race undo each edit once" {
  with_server(() => {
    team = new_team()
    _ = team.submit(team.ann, 1, ["a 1", "b 2"])
    ids = [team.make(merge("a", "c")).int_at("id"), team.make(merge("b", "c")).int_at("id")]
    statuses = simulate(only: [], () => tasks.map_index(3, i => team.undo(ids[i % 2]).status()))
    expect statuses.sorted() == [204, 204, 404] and statuses[1] == 204
    expect team.index() == ["a 1", "b 2"]
  })
}

test "of an undo and terms that are too deep together, only one is taken" {
  with_server(() => {
    team = new_team()
    _ = team.submit(team.ann, 1, ["a/b 1", "a 2"])
    removed = team.make(remove("a/b")).int_at("id")
    _ = team.make(move("a", "z"))
    statuses = simulate(only: [], () => tasks.map_index(2, i => match i {
      0 => team.undo(removed).status()
      else => team.submit(team.bo, 2, ["a/b/c/d/e 3"]).status()
    }))

    if statuses == [204, 409] {
      expect team.index() == ["z", "z/a 2", "z/a/b 1"] and team.report(team.bo).is_empty()
    } else {
      expect statuses == [409, 204]
      expect team.index() == ["z", "z/a 2"] and team.report(team.bo) == ["removed"]
    }
  })
}

test "a retry doesn't make an edit twice, even if a reply is lost" {
  with_server(() => {
    team = new_team()
    _ = team.submit(team.ann, 1, ["a/a 1", "a/a/a 2"])
    eve = team.eve.client.with_header("idempotency-key", "k")
    body = json.encode(merge("a/a", "a"))
    _ = simulate(only: [:lost_reply], () => eve.post("{team.book}/edits", body))
    expect eve.post("{team.book}/edits", body).status() == 201
    expect team.index() == ["a 1", "a/a 2"]
  })
}
