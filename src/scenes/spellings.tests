// Which names match, and how the index spells a heading.
import json
import keys { KeyChecks }
import server/scenarios
import ../notation { drop_chapter, layout, merge, move, remove }
import ./helpers { new_team, with_server }

with scenarios, Keys, KeyChecks = helpers.secrets()

// ## Names that look alike

test "names that look alike are one heading, which can be respelled and removed" {
  with_server(() => {
    team = new_team()
    _ = team.submit(team.ann, 1, ["Moore's_law 3-5"])
    _ = team.submit(team.bo, 2, ["Moore’s_law 6-8*"])
    expect team.index() == ["Moore's law 3-8 6-8*"]
    expect team.report(team.eve) == ["listed Moore's law 3-8 pages_joined"; 2]
    expect team.bo.client.get("{team.book}/chapters/2/terms").text_at("terms.0.heading.0")
      == "Moore’s law"

    respelling = merge("Moore's_law", "Moore’s_law")
    made = team.make(respelling)
    expect made.status() == 201 and team.index() == ["Moore’s law 3-8 6-8*"]
    expect team.eve.client.get("{team.book}/edits").json_at("edits.0.details")
      == json.encode(respelling)
    expect team.undo(made.int_at("id")).status() == 204
    expect team.index() == ["Moore's law 3-8 6-8*"]

    expect team.make(remove("Moore’s_law")).status() == 201
    expect team.index().is_empty() and team.report(team.eve) == ["removed", "removed"]
  })
}

test "a reference finds a heading that looks like its target, unless that's its own" {
  with_server(() => {
    team = new_team()
    _ = team.submit(team.ann, 1, ["Amdahl's_law 9"])
    _ = team.submit(team.bo, 2, ["speedup see Amdahl’s_law", "Amdahl’s_law also Amdahl's_law"])
    expect team.index() == ["Amdahl's law 9", "speedup see Amdahl's law"]
    expect team.report(team.bo) == ["listed speedup see Amdahl's law", "points_to_itself"]
  })
}

test "a dash matches a hyphen and a soft hyphen matches nothing, but other marks still count" {
  with_server(() => {
    (team, other) = (new_team(), new_team("Networks"))
    _ = team.submit(team.ann, 1, ["client\u{2013}server/latency 11", "database 5"])
    _ = team.submit(team.bo, 2, ["Client-server/latency 12", "data\u{ad}base 4"])
    expect team.index()
      == ["client\u{2013}server", "client\u{2013}server/latency 11-12", "database 4-5"]

    apart: List<Text> = [
      "re-sign 1", "resign 2", "write_back 3", "write-back 4", "-f 5", "--f 6", "f' 7", "f′ 8",
    ]
    _ = other.submit(other.ann, 1, apart)
    expect other.index().size == 8
  })
}

// ## Spelling

test "a heading keeps its capitals through an edit, unless it's merged into itself" {
  with_server(() => {
    team = new_team()
    _ = team.submit(team.ann, 1, ["LRU 1", "buffer 2", "Cache 3"])
    _ = team.make(move("lru", "CACHE"))
    _ = team.make(merge("Buffer", "cachE"))
    expect team.index() == ["Cache 2-3", "Cache/LRU 1"]
    expect team.make(merge("cache", "cache")).status() == 201
    expect team.index() == ["cache 2-3", "cache/LRU 1"]
  })
}

test "a respelling outlasts a merge, for as long as a term that it respelled is there" {
  with_server(() => {
    team = new_team()
    _ = team.submit(team.ann, 1, ["caching/lru 1"])
    _ = team.submit(team.bo, 2, ["cache/lru 5"])
    respelled = team.make(merge("cache/lru", "cache/LRU")).int_at("id")
    _ = team.make(merge("caching", "cache"))
    expect team.index() == ["cache", "cache/LRU 1 5"]
    expect team.submit(team.ann, 1, ["caching/lru 1"]).status() == 204
    expect team.submit(team.bo, 2, ["cache/lru 5"]).status() == 204
    expect team.index() == ["cache", "cache/LRU 1 5"]

    dropped = team.make(drop_chapter(2)).int_at("id")
    expect team.index() == ["cache", "cache/lru 1"]
    expect team.undo(dropped).status() == 204 and team.index() == ["cache", "cache/LRU 1 5"]
    expect team.undo(respelled).status() == 204 and team.index() == ["cache", "cache/lru 1 5"]
  })
}

test "a respelling goes along with a move, and only shows while its term has pages left" {
  with_server(() => {
    team = new_team()
    _ = team.submit(team.ann, 1, ["caching/lru 1"])
    _ = team.submit(team.bo, 2, ["cache/lru 5"])
    _ = team.make(merge("cache/lru", "cache/LRU"))
    _ = team.make(merge("caching", "cache"))
    _ = team.make(move("cache/lru", ""))
    expect team.index() == ["LRU 1 5"]
    expect team.lay_out(layout(["1 1-3", "2 4-6 cut 5"])).status() == 204
    expect team.index() == ["lru 1"]
    expect team.lay_out(layout([])).status() == 204 and team.index() == ["LRU 1 5"]
  })
}

test "undoing an edit takes back the capitals that later edits got from it" {
  with_server(() => {
    team = new_team()
    _ = team.submit(team.ann, 1, ["lru 1", "cache 2"])
    respelled = team.make(merge("lru", "LRU")).int_at("id")
    _ = team.make(move("LRU", "cache"))
    expect team.index() == ["cache 2", "cache/LRU 1"]
    expect team.undo(respelled).status() == 204
    expect team.index() == ["cache 2", "cache/lru 1"]

    renamed = team.make(merge("cache", "Store")).int_at("id")
    _ = team.submit(team.bo, 2, ["bus 3"])
    _ = team.make(move("bus", "STORE"))
    expect team.index() == ["Store 2", "Store/bus 3", "Store/lru 1"]
    expect team.undo(renamed).status() == 204
    expect team.index() == ["cache 2", "cache/lru 1", "STORE", "STORE/bus 3"]
  })
}

test "a heading can be respelled as a term with no pages left spells it" {
  with_server(() => {
    team = new_team()
    _ = team.submit(team.ann, 1, ["Cache 9", "cache 1"])
    expect team.make(merge("cache", "Cache")).text_at("code") == "already_there"
    _ = team.lay_out(layout(["1 1-5"]))
    expect team.index() == ["cache 1"]
    expect team.make(merge("cache", "Cache")).status() == 201 and team.index() == ["Cache 1"]
    expect team.make(merge("cache", "Cache")).text_at("code") == "already_there"
  })
}
