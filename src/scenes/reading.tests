// The index, the report, and listings with fewer levels.
import json
import keys { KeyChecks }
import server/scenarios { anonymous }
import ../notation { drop_chapter, layout, merge }
import ./helpers { Team, add_person, all_rows, new_team, with_server }

with scenarios, Keys, KeyChecks = helpers.secrets()

// ## The index and the report

test "the index combines the chapters of one book" {
  with_server(() => {
    (team, other) = (new_team(), new_team("Networks"))
    _ = other.submit(other.ann, 1, ["cache 1-99"])
    _ = team.submit(team.bo, 2, ["cache 21-22*", "bus 30"])
    _ = team.submit(team.ann, 1, ["Cache 18-20"])
    expect team.index() == ["bus 30", "Cache 18-22 21-22*"]
    expect team.ann.client.get("{team.book}/index").json_at("entries.0")
      == `{"heading":["bus"],"pages":[{"first":30,"last":30}],"main_pages":[],"see":[],"see_also":[]}`
    expect other.ann.client.get("{team.book}/index").status() == 404
  })
}

test "powers, commas, hyphens and other alphabets have their places in the index" {
  listed: List<Text> = [
    "21 days", "2² trees", "23 rules", "a, b", "a b", "a,", "real time", "real world", "real-time",
    "zero", "αβ pruning",
  ]

  with_server(() => {
    team = new_team()
    _ = team.submit(team.ann, 1, listed.reversed().map(name => "{name.replace(" ", "_")} 1"))
    expect team.index() == listed.map(name => "{name} 1")
  })
}

test "each author is told about their own terms, and the editor about everyone's" {
  with_server(() => {
    team = new_team()
    _ = team.assign(3, team.ann.id)
    _ = team.submit(team.ann, 3, ["van 40"])
    _ = team.submit(team.ann, 1, ["car 3", "truck see van"])
    _ = team.submit(team.bo, 2, ["auto 4"])
    _ = team.make(merge("car", "auto"))
    _ = team.make(drop_chapter(3))
    expect team.report(team.ann)
      == ["listed auto 3-4 merged pages_joined", "leads_nowhere", "chapter_dropped"]
    expect team.report(team.bo) == ["listed auto 3-4 pages_joined"]
    expect team.report(team.eve).size == 4
    expect team.ann.client.get("{team.book}/report").json_at("terms.1.term")
      == json.encode(notation.mark("truck see van"))
  })
}

// ## Fewer levels

// A book whose headings have up to three levels.
fn new_deep_book() -> Team {
  team = new_team()
  _ = team.submit(team.ann, 1, [
    "cache 3",
    "cache/eviction 4-5",
    "cache/eviction/LRU 6-7*",
    "cache/eviction/LRU also paging/clock",
    "aging see cache/eviction/LRU",
    "aging see cache/eviction/FIFO",
  ])
  _ = team.submit(team.bo, 2, [
    "cache/eviction/FIFO 21",
    "paging/clock 24-25*",
    "paging/clock/hands 25-27",
  ])
  team
}

const two_level_index: List<Text> = [
  "aging see cache/eviction",
  "cache 3",
  "cache/eviction 4-7 21 6-7* also paging/clock",
  "paging",
  "paging/clock 24-27 24-25*",
]

test "the index is listed with fewer levels, and nothing is saved" {
  with_server(() => {
    team = new_deep_book()
    before = (team.printed(), all_rows())
    expect team.index_to(2) == two_level_index
    expect team.index_to(1)
      == ["aging see cache", "cache 3-7 21 6-7* also paging", "paging 24-27 24-25*"]
    expect (team.printed(), all_rows()) == before and team.edit_count() == 0
  })
}

test "with enough levels, the listing is the full index" {
  with_server(() => {
    team = new_deep_book()
    full = team.eve.client.get("{team.book}/index")
    expect full.int_at("entries.size") == 8
    for levels in 3..=5 {
      expect team.eve.client.get("{team.book}/index?levels={levels}").body == full.body
    }
  })
}

test "fewer levels list just what the full index supports, as it spells and sorts that" {
  with_server(() => {
    team = new_deep_book()
    _ = team.assign(3, team.ann.id)
    _ = team.submit(team.ann, 3, [
      "Memory/virtual see paging/clock",
      "disk see cache/eviction/random",
      "ring/slot/size 50*",
    ])
    expect team.index_to(1) == [
      "aging see cache",
      "cache 3-7 21 6-7* also paging",
      "Memory see paging",
      "paging 24-27 24-25*",
      "ring 50 50*",
    ]
  })
}

test "fewer levels follow a drop and its undo" {
  with_server(() => {
    team = new_deep_book()
    dropped = team.make(drop_chapter(2)).int_at("id")
    expect team.index_to(2) == ["aging see cache/eviction", "cache 3", "cache/eviction 4-7 6-7*"]
    expect team.undo(dropped).status() == 204 and team.index_to(2) == two_level_index
  })
}

test "fewer levels follow a layout" {
  with_server(() => {
    team = new_deep_book()
    expect team.lay_out(layout(["1 1-7", "2 21-30"])).status() == 204
    expect team.index_to(2) == [
      "aging see cache/eviction",
      "cache 3",
      "cache/eviction 4-8 6-7* also paging/clock",
      "paging",
      "paging/clock 11-14 11-12*",
    ]
  })
}

test "levels run from 1 to 5, and are listed only for the book's people" {
  with_server(() => {
    team = new_deep_book()
    for bad in ["0", "6", "two", "", "-1", "1.5", "1,2", "1&levels=2", "99999999999999999999"] {
      expect team.eve.client.get("{team.book}/index?levels={bad}").status() == 400
    }

    path = "{team.book}/index?levels=2"
    expect team.ann.client.get(path).body == team.eve.client.get(path).body
    expect add_person("cy").client.get(path).status() == 404
    expect anonymous().get(path).status() == 401
  })
}

test "the index ignores the rest of its query" {
  with_server(() => {
    team = new_deep_book()
    full = team.eve.client.get("{team.book}/index").body
    for query in ["", "depth=1", "x", "x=1&x=2", "x=%ff", "%ff=1", "x=%", "&&="] {
      expect team.eve.client.get("{team.book}/index?{query}").body == full
    }
  })
}
