// These tests run the real server beside an empty database, on a simulated network and clock.
import json
import keys { FakeKeys }
import server/db { Schema }
import server/scenarios {
  Reply, TestClient, anonymous, as_user, becomes_true, day, kill, start, wait,
}
import server/test_db

with scenarios

const admin_token: Str = "the admin's token for tests"

// The test database accepts any client, so its password is empty.
with Keys, KeyChecks =
  FakeKeys.with_keys([("DATABASE_URL", "".bytes), ("ADMIN_TOKEN", admin_token.bytes)])

fn with_server(scene: fn()) { test_db.run(main, database.Migrations.steps, scene) }

fn with_token(name: Str, token: Str) -> TestClient {
  as_user(name).with_header("authorization", "Bearer {token}")
}

fn admin() -> TestClient { with_token("admin", admin_token) }

data Person { id: Int, client: TestClient }

fn add_person(name: Str) -> Person {
  body = json.object().text("name", name).text("role", "member").finish()
  id = admin().post("/accounts", body).int_at("id")
  Person { id, client: with_token(name, admin().post("/accounts/{id}/token", "").text_at("token")) }
}

fn new_book(title: Str, editor_id: Int) -> Text {
  json.object().text("title", title).int("editor_id", editor_id).finish()
}

test "only staff hand out tokens, and a new token ends the last one" {
  with_server(() => {
    ann = add_person("ann")
    expect ann.client.post("/accounts/{ann.id}/token", "").status() == 403
    expect admin().post("/accounts/{ann.id}/token", "").status() == 201
    expect ann.client.post("/accounts/{ann.id}/token", "").status() == 401
  })
}

test "only staff start a book, and its editor has to have an account" {
  with_server(() => {
    eve = add_person("eve")
    expect anonymous().post("/books", new_book("Systems", eve.id)).status() == 401
    expect eve.client.post("/books", new_book("Systems", eve.id)).status() == 403
    expect admin().post("/books", new_book("Systems", 99)).status() == 400
    expect admin().post("/books", new_book("", eve.id)).status() == 400
    expect admin().post("/books", new_book("Systems", eve.id)).text_at("title") == "Systems"
  })
}
