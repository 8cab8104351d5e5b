// Handing out and replacing tokens.
import json
import keys { KeyChecks }
import tasks
import server/db { Db }
import server/scenarios { Call, TestClient, kill, served_routes, start, wait }
import server/test_db
import ../notation { layout, merge, remove }
import ./helpers {
  Person, add_person, admin, all_rows, new_book, new_chapter, new_team, run_sql, terms_body,
  with_server, with_token,
}

with scenarios, Keys, KeyChecks = helpers.secrets()

const new_staff: Str = `{"name":"late","role":"staff"}`

// ## Replacing a token

test "only staff hand out tokens, and a new token ends the last one" {
  with_server(() => {
    ann = add_person("ann")
    expect ann.client.post("/accounts/{ann.id}/token", "").status() == 403
    expect admin().post("/accounts/{ann.id}/token", "").status() == 201
    expect ann.client.post("/accounts/{ann.id}/token", "").status() == 401
  })
}

test "an account that doesn't exist gets no token" {
  with_server(() => {
    expect admin().post("/accounts/99/token", "").status() == 404
  })
}

test "nobody gets a token for the admin, since that's a setting" {
  with_server(() => {
    (sam, ann) = (add_person("sam", role: "staff"), add_person("ann"))
    before = all_rows()
    for staff in [admin(), sam.client] {
      refused = staff.post("/accounts/1/token", "")
      expect refused.status() == 409 and refused.text_at("code") == "admin_token_is_a_setting"
    }

    expect ann.client.post("/accounts/1/token", "").status() == 403 and all_rows() == before
    expect admin().post("/accounts", new_staff).status() == 201
    expect admin().post("/accounts/{sam.id}/token", "").status() == 201
    expect sam.client.get("/books").status() == 401
  })
}

// Leaves the row that an older build saved when it handed out a token for the admin.
fn with_stored_admin_token() -> TestClient {
  spare = add_person("spare")
  run_sql("""
    with gone as (delete from account where id = {spare.id} returning token_hash)
    update account set token_hash = (select token_hash from gone) where id = 1
    """)
  spare.client
}

fn restart_with_admin_token(token: Str) {
  kill()
  Keys.put("ADMIN_TOKEN", token.bytes)
  start([])
}

test "only the current ADMIN_TOKEN signs in as the admin" {
  with_server(() => {
    (ann, handed_out) = (add_person("ann"), with_stored_admin_token())
    before = all_rows()
    expect handed_out.get("/books").status() == 401
    expect handed_out.post("/accounts", new_staff).status() == 401 and all_rows() == before
    expect ann.client.get("/books").status() == 200

    restart_with_admin_token("another token for the admin")
    for stale in [admin(), handed_out] { expect stale.post("/accounts", new_staff).status() == 401 }
    expect all_rows() == before
    current = with_token("admin", "another token for the admin")
    expect current.post("/accounts", new_staff).status() == 201
  })
}

// There are three accounts, all of them staff. `by` and `whose` count from the first.
type Seat = Int where 0 <= it <= 2

type Renewal = route(by: Seat, whose: Seat) | restart
type Renewals = List<Renewal> where it.size <= 5

test "however tokens are replaced, just each account's newest one works" (renewals: Renewals) {
  set_time_limit(120s)
  with_server(() => {
    var newest: List<TestClient> = [admin()], replaced = List<TestClient>()
    for name in ["sam", "sue"] { newest.push(add_person(name, role: "staff").client) }
    for at, renewal in renewals {
      (whose, token) = match renewal {
        :route(by, seat) => {
          reply = newest[by].post("/accounts/{seat + 1}/token", "")
          if reply.status() == 409 { continue }
          (seat, reply.text_at("token"))
        }
        :restart => {
          setting = "the admin's token, version {at}"
          restart_with_admin_token(setting)
          (0, setting)
        }
      }

      replaced.push(replace(edit newest[whose], with_token("renewal {at}", token)))
    }

    before = all_rows()
    for client in replaced { expect client.post("/accounts", new_staff).status() == 401 }
    expect all_rows() == before
    for client in newest { expect client.post("/accounts", new_staff).status() == 201 }
  })
}

// ## Writes that race with a replacement

// A write that works, and the account that sends it.
data Write { route: Text, by: Person, call: Call }

fn Write.new(by: Person, method: Str, pattern: Str, path: Str, body: Str) -> Write {
  Write { route: "{method} {pattern}", by, call: by.client.new_request(method, path, body) }
}

const write_route_count = 8

// Returns a write for each route that has one, and fails if the server has any other.
fn every_write() -> List<Write> {
  (team, sam) = (new_team(), add_person("sam", role: "staff"))
  (book, eve) = (team.book, team.eve)
  _ = team.submit(team.ann, 1, ["a 1"])
  made = team.make(merge("a", "b")).int_at("id")
  chapter = "/books/:book/chapters/:number"
  writes: List<Write> = [
    Write(sam, "POST", "/accounts", "/accounts", `{"name":"cy","role":"staff"}`),
    Write(sam, "POST", "/accounts/:id/token", "/accounts/{eve.id}/token", "\{  }"),
    Write(sam, "POST", "/books", "/books", new_book("More", eve.id)),
    Write(eve, "PUT", chapter, "{book}/chapters/1", new_chapter(1, eve.id)),
    Write(team.ann, "PUT", "{chapter}/terms", "{book}/chapters/1/terms", terms_body([])),
    Write(eve, "POST", "/books/:book/edits", "{book}/edits", json.encode(remove("b"))),
    Write(eve, "DELETE", "/books/:book/edits/:id", "{book}/edits/{made}", "\{  }"),
    Write(eve, "PUT", "/books/:book/layout", "{book}/layout", json.encode(layout(["1 1-9"]))),
  ]

  served = served_routes().filter(((method, _)) => method != "GET")
  expect writes.size == write_route_count
  expect writes.map(write => copy write.route).sorted()
    == served.map(((method, pattern)) => "{method} {pattern}").sorted()
  writes
}

// Sends the write, and replaces its sender's token after `delay`. Nothing may change once that has
// been answered. Returns the write's status.
fn Write.race_with_new_token(self, delay: Duration) -> Int {
  results = tasks.map_index(2, i => {
    if i == 0 { return (@call.send().status(), "") }
    wait(delay)
    (admin().post("/accounts/{@by.id}/token", "").status(), all_rows())
  })

  expect results[1] == (201, all_rows())
  results[0].0
}

test "no route saves a write that was still arriving when its token was replaced" {
  at = each(0..write_route_count)
  with_server(() => {
    var write = copy every_write()[at]
    write.call.send_duration = 2s
    expect write.race_with_new_token(1s) == 401

    // It was refused only for its token.
    token = admin().post("/accounts/{write.by.id}/token", "").text_at("token")
    expect Call { ..write.call, headers: with_token("again", token).headers }.send().status() < 300
  })
}

test "a write that races with its token's replacement is saved before that, or not at all" {
  set_time_limit(120s)
  at = each(0..write_route_count)
  with_server(() => {
    write = every_write()[at]
    expect simulate(only: [], () => write.race_with_new_token(0s)) is 201 | 204 | 401
  })
}

test "a token that's replaced while its request arrives can't get itself a new one" {
  with_server(() => {
    sam = add_person("sam", role: "staff")
    path = "/accounts/{sam.id}/token"
    replies = tasks.map_index(2, i => {
      if i == 0 { return sam.client.with_slow_body(2s).post(path, "\{      }") }
      wait(1s)
      admin().post(path, "")
    })

    expect replies[0].status() == 401
    expect with_token("sam", replies[1].text_at("token")).get("/books").status() == 200
  })
}

test "when two staff replace each other's tokens at once, one of them keeps theirs" {
  with_server(() => {
    staff = [add_person("sam", role: "staff"), add_person("sue", role: "staff")]
    statuses = simulate(only: [], () => tasks.map_index(2, i => {
      staff[i].client.post("/accounts/{staff[1 - i].id}/token", "").status()
    }))

    expect statuses.sorted() == [201, 401]
  })
}

// Keeps anyone from saving terms for this long.
fn hold_up_terms(time: Duration) {
  with db.Pool = db.new_pool(), Db = test_db.of_scene() {
    db.transaction_no_retry(tx => {
      _ = tx.execute_and_count("update term set position = position")
      wait(time)
    })
  }
}

test "replacing a token waits for a write that's being made with it" {
  with_server(() => {
    team = new_team()
    _ = team.submit(team.ann, 1, ["old 1"])
    _ = tasks.map_index(3, i => {
      wait(200ms * i)
      match i {
        0 => hold_up_terms(600ms)
        1 => { expect team.submit(team.ann, 1, ["new 2"]).status() == 204 }
        else => {
          expect admin().post("/accounts/{team.ann.id}/token", "").status() == 201
          expect team.index() == ["new 2"]
        }
      }
    })
  })
}
