// Sending a chapter's terms, and what's refused as malformed.
import json
import keys { KeyChecks }
import tasks
import unicode
import server/scenarios { kill, start }
import ../notation { merge }
import ./helpers { Team, all_rows, new_team, run_sql, terms_body, with_server }

with scenarios, Keys, KeyChecks = helpers.secrets()

// ## Sending terms

test "an author's terms replace their last ones, and outlast a restart" {
  with_server(() => {
    team = new_team()
    lines: List<Text> = [
      "cache 3-5*",
      "cache/NULL,\{\"x\"} 7",
      "buffer see cache",
      "cache also memory/paging",
      "\u{feff}“a\u{ad}” 8",
    ]
    expect team.submit(team.ann, 1, ["draft 1"]).status() == 204
    expect team.submit(team.ann, 1, lines).status() == 204

    kill()
    start([])
    expect team.ann.client.get("{team.book}/chapters/1/terms").body == terms_body(lines)
  })
}

test "terms that race with the chapter's being given away never replace the new author's" {
  with_server(() => {
    team = new_team()
    statuses = simulate(only: [], () => tasks.map_index(2, i => {
      if i == 0 { return team.submit(team.ann, 1, ["old 1"]).status() }
      expect team.assign(1, team.bo.id).status() == 204
      team.submit(team.bo, 1, ["new 2"]).status()
    }))

    expect statuses[0] is 204 | 404 and statuses[1] == 204
    expect team.index() == ["new 2"]
  })
}

test "a list with a bad term is refused whole" {
  with_server(() => {
    team = new_team()
    path = "{team.book}/chapters/1/terms"
    for bad in [
      `{"heading":["a"]}`,
      `{"heading":[],"see":["b"]}`,
      `{"heading":[" "],"see":["b"]}`,
      `{"heading":["a","b","c","d","e","f"],"see":["b"]}`,
      `{"heading":["a"],"see":["b"],"see_also":["c"]}`,
      `{"heading":["a"],"see":["b"],"is_main":true}`,
      `{"heading":["a"],"pages":{"first":2,"last":1}}`,
    ] {
      body = `{"terms":[{"heading":["a"],"see":["b"]},` + bad + "]}"
      expect team.ann.client.put(path, body).status() == 400
    }

    expect team.ann.client.get(path).int_at("terms.size") == 0
  })
}

test "the database refuses a term that's malformed, whoever writes it" {
  with_server(() => {
    team = new_team()
    _ = team.submit(team.ann, 1, ["a 3-5*", "b see a"])
    expect run_sql("update term set see = heading where position = 0") fails _
    expect run_sql("update term set last_page = null where position = 0") fails _
    expect run_sql("update term set last_page = 2 where position = 0") fails _
    expect run_sql("update term set is_main = true where position = 1") fails _
    expect run_sql("update term set placed_target = null where position = 1") fails _
    expect run_sql("update term set chapter = 9") fails _
    run_sql("update term set last_page = 4 where position = 0")
    expect team.index() == ["a 3-4 3-4*", "b see a"]
  })
}

// ## Blank names

test "a name that shows nothing is refused, and changes nothing" {
  blank = each("\u{200b}", "\u{ad}_\u{200d}")
  with_server(() => {
    team = new_team()
    _ = team.submit(team.ann, 1, ["a 1"])
    for line in ["{blank} 2", "a/{blank} 2", "b see {blank}"] {
      refused = team.submit(team.ann, 1, ["c 3", line])
      expect refused.status() == 400 and refused.contains("terms[1]: can't have a blank name")
    }

    refused = team.make(merge("a", blank))
    expect refused.status() == 400 and refused.contains("can't have a blank name")
    expect team.index() == ["a 1"] and team.edit_count() == 0
  })
}

// Sends the name at this level of each path that a term or an edit has. Returns the statuses.
fn Team.send_everywhere(self, name: Str, level: Int) -> List<Int> {
  path = json.encode(List.filled_by(4, at => if at == level { name } else { "a" }))
  edited = [
    `{"action":"merge","heading":PATH,"into":["z"]}`,
    `{"action":"merge","heading":["z"],"into":PATH}`,
    `{"action":"move","heading":PATH,"under":["z"]}`,
    `{"action":"move","heading":["z"],"under":PATH}`,
    `{"action":"remove","heading":PATH}`,
  ].map(body => @eve.client.post("{@book}/edits", body.replace("PATH", path)).status())

  sent = [
    `{"terms":[{"heading":PATH,"pages":{"first":1,"last":1}}]}`,
    `{"terms":[{"heading":["b"],"see":PATH}]}`,
    `{"terms":[{"heading":["b"],"see_also":PATH}]}`,
  ].map(body => @ann.client.put("{@book}/chapters/1/terms", body.replace("PATH", path)).status())

  edited + sent
}

fn characters_in(category: Str) -> List<Char> {
  ranges = unicode.category_ranges(category) else panic("that's a category")
  var chars = List<Char>()
  for range in ranges.chunks(2) {
    for code in range[0]..=range[1] { chars.push(Char.of(u32(code)) else panic("that's a Char")) }
  }

  chars
}

type Picks = List<u8> where 1 <= it.size <= 4
type Level = Int where 0 <= it <= 3

test "wherever a name is given, it needs more than spaces and format characters" (
  picks: Picks,
  level: Level,
) {
  set_time_limit(120s)
  unseen = characters_in("Cf") + characters_in("Z") + ['\t']
  blank = picks.map(at => "{unseen[Int(at) % unseen.size]}").join("")
  with_server(() => {
    team = new_team()
    before = all_rows()
    expect team.send_everywhere(blank, level) == [400; 8] and all_rows() == before

    // The book is empty, so a well-formed edit finds no such heading.
    expect team.send_everywhere("{blank}.{blank}", level) == [409; 5][..] + [204; 3]
  })
}
