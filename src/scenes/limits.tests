// The limits on how large a book may grow.
import keys { KeyChecks }
import tasks
import server/scenarios
import ../notation { drop_chapter, layout, merge, move }
import ./helpers { add_idle_edits, all_rows, new_team, refusal, with_server }

with scenarios, Keys, KeyChecks = helpers.secrets()

// ## Terms and levels

test "a chapter takes 2,000 terms and no more" {
  with_server(() => {
    team = new_team()
    lines = List.filled_by(2_000, i => "t{i} 1")
    expect team.submit(team.ann, 1, lines).status() == 204
    expect refusal(team.submit(team.ann, 1, List.filled_by(2_001, i => "u{i} 1")))
      == "400: terms: can't have more than 2000 terms"
    expect team.index() == lines
  })
}

test "a heading can be moved under four levels, and no more" {
  with_server(() => {
    team = new_team()
    _ = team.submit(team.ann, 1, List.filled_by(2_000, i => "t{i} 1"))
    body = `{"action":"move","heading":["t1"],"under":["a","b","c","d","e"]}`
    expect refusal(team.eve.client.post("{team.book}/edits", body))
      == "400: under: can't have more than 4 levels"
    expect team.make(move("t1", "a/b/c/d")).status() == 201
  })
}

// ## Edits

test "a book takes 2,000 edits and no more, until one is undone" {
  with_server(() => {
    team = new_team()
    _ = team.submit(team.ann, 1, ["a 1", "b 2"])
    add_idle_edits(1_999)
    last = team.make(merge("a", "c")).int_at("id")
    refused = team.make(merge("b", "c"))
    expect refused.status() == 409 and refused.text_at("code") == "too_many_edits"
    expect team.index() == ["b 2", "c 1"] and team.edit_count() == 2_000

    expect team.submit(team.bo, 2, ["a 5"]).status() == 204
    expect team.undo(last).status() == 204 and team.make(merge("b", "c")).status() == 201
    expect team.index() == ["a 1 5", "c 2"]
  })
}

test "a book with no room for an edit says so, after a blank name and ahead of any other fault" {
  with_server(() => {
    team = new_team()
    add_idle_edits(2_000)
    expect team.make(merge("a", "\u{200b}")).status() == 400
    for wanted in [drop_chapter(3), merge("a", "b")] {
      expect refusal(team.make(wanted))
        == "409 too_many_edits: a book can't have more than 2000 edits"
    }
  })
}

test "when two edits race for a book's last place, only one is made" {
  with_server(() => {
    team = new_team()
    add_idle_edits(1_999)
    statuses =
      simulate(only: [], () => tasks.map_index(2, i => team.make(drop_chapter(i + 1)).status()))
    expect statuses.sorted() == [201, 409] and team.edit_count() == 2_000
  })
}

// ## Layouts

test "a layout that's over a limit is told which" {
  with_server(() => {
    team = new_team()
    cuts = "1 1-5000" + List.filled_by(2_000, at => " cut {at + 1}").join("")
    expect refusal(team.lay_out(layout([cuts, "2 1 add 1"])))
      == "400: a layout can't have more than 2000 cuts and additions"
    expect refusal(team.lay_out(layout(["1 1-1000000", "2 1"])))
      == "400: a layout can't pass page 1000000"
  })
}

// ## References

test "terms are refused if redirecting them would make too many references" {
  with_server(() => {
    team = new_team()
    team.send_hub(has_page: false)
    expect team.send_spokes(200, "hub").text_at("code") == "too_many_references"
    expect team.index().size == 251
  })
}

test "an edit or an undo that would make too many references is refused, and changes nothing" {
  with_server(() => {
    team = new_team()
    team.send_hub(has_page: false)
    _ = team.send_spokes(200, "rim")
    expect team.make(merge("rim", "hub")).text_at("code") == "too_many_references"
    expect team.index().size == 251 and team.edit_count() == 0

    aside = team.make(merge("hub", "center")).int_at("id")
    expect team.make(merge("rim", "hub")).status() == 201
    before = team.index()
    expect team.undo(aside).text_at("code") == "too_many_references"
    expect team.index() == before and team.edit_count() == 2
  })
}

test "a layout that would make too many references is refused, and changes nothing" {
  with_server(() => {
    team = new_team()
    team.send_hub(has_page: true)
    _ = team.send_spokes(200, "hub")
    before = all_rows()
    refused = team.lay_out(layout(["1 1-9 cut 9"]))
    expect refused.status() == 409 and refused.text_at("code") == "too_many_references"
    expect all_rows() == before

    _ = team.send_spokes(199, "hub")
    expect team.lay_out(layout(["1 1-9 cut 9"])).status() == 204
  })
}

test "terms, edits and undos count the references that a layout has redirected" {
  with_server(() => {
    team = new_team()
    team.send_hub(has_page: true)
    _ = team.lay_out(layout(["1 1-8"]))
    expect team.send_spokes(200, "hub").text_at("code") == "too_many_references"
    expect team.send_spokes(200, "rim").status() == 204
    expect team.make(merge("rim", "hub")).text_at("code") == "too_many_references"

    dropped = team.make(drop_chapter(1)).int_at("id")
    expect team.make(merge("rim", "hub")).status() == 201
    expect team.undo(dropped).text_at("code") == "too_many_references"
  })
}

test "references to terms with no pages left still count, so a layout can always be emptied" {
  with_server(() => {
    team = new_team()
    team.send_hub(has_page: false)
    _ = team.lay_out(layout(["1 2-9"]))
    expect team.send_spokes(200, "hub").text_at("code") == "too_many_references"
    expect team.send_spokes(199, "hub").status() == 204 and team.index().is_empty()
    expect team.lay_out(layout([])).status() == 204 and team.index().size == 450
  })
}

test "of a layout and terms that make too many references together, only one is taken" {
  set_time_limit(120s)
  with_server(() => {
    team = new_team()
    team.send_hub(has_page: true)
    statuses = simulate(only: [], () => tasks.map_index(2, i => match i {
      0 => team.lay_out(layout(["1 1-8"])).status()
      else => team.send_spokes(200, "hub").status()
    }))

    expect statuses.sorted() == [204, 409]
  })
}
