// What the scenes in this folder share. A scene runs the real server beside an empty database, on a
// simulated network and clock.
import json
import keys { FakeKeys }
import sql
import server/db { Db, Schema }
import server/scenarios { Reply, TestClient, as_user }
import server/test_db
import ../database
import ../edits { Edit }
import ../index { Entry }
import ../layouts { Layout }
import ../main
import ../model { Action, Chapter, Design, Draft }
import ../notation { remove }
import ../pages { Range }
import ../report { Outcome }

const admin_token: Str = "the admin's token for tests"

// The test database accepts any client, so its password is empty.
pub fn secrets() -> FakeKeys {
  FakeKeys.with_keys([("DATABASE_URL", "".bytes), ("ADMIN_TOKEN", admin_token.bytes)])
}

pub fn with_server(scene: fn()) { test_db.run(main.main, database.Migrations.steps, scene) }

// ## People

pub fn with_token(name: Str, token: Str) -> TestClient {
  as_user(name).with_header("authorization", "Bearer {token}")
}

pub fn admin() -> TestClient { with_token("admin", admin_token) }

pub data Person { id: Int, client: TestClient }

pub fn add_person(name: Str, role: Str = "member") -> Person {
  body = json.object().text("name", name).text("role", role).finish()
  id = admin().post("/accounts", body).int_at("id")
  Person { id, client: with_token(name, admin().post("/accounts/{id}/token", "").text_at("token")) }
}

// ## A book and its routes

pub fn new_book(title: Str, editor_id: Int) -> Text {
  json.object().text("title", title).int("editor_id", editor_id).finish()
}

// A book that eve edits, where ann writes chapter 1 and bo writes chapter 2.
pub data Team { book: Text, eve: Person, ann: Person, bo: Person }

pub fn new_team(name: Str = "Systems") -> Team {
  (eve, ann, bo) = (add_person("eve {name}"), add_person("ann {name}"), add_person("bo {name}"))
  book = "/books/{admin().post("/books", new_book(name, eve.id)).int_at("id")}"
  team = Team { book, eve, ann, bo }
  expect team.assign(1, team.ann.id).status() == 204 and team.assign(2, team.bo.id).status() == 204
  team
}

pub fn new_chapter(number: Int, author_id: Int) -> Text {
  json.object().text("title", "Chapter {number}").int("author_id", author_id).finish()
}

pub fn Team.assign(self, number: Int, author_id: Int) -> Reply {
  @eve.client.put("{@book}/chapters/{number}", new_chapter(number, author_id))
}

pub fn terms_body(lines: [Text]) -> Text {
  json.object().put("terms", lines.map(line => notation.mark(line))).finish()
}

pub fn Team.submit(self, author: Person, chapter: Int, lines: [Text]) -> Reply {
  author.client.put("{@book}/chapters/{chapter}/terms", terms_body(lines))
}

pub fn Team.make(self, wanted: Edit) -> Reply {
  @eve.client.post("{@book}/edits", json.encode(wanted))
}

pub fn Team.undo(self, id: Int) -> Reply { @eve.client.delete("{@book}/edits/{id}") }

pub fn Team.lay_out(self, sent: Layout) -> Reply {
  @eve.client.put("{@book}/layout", json.encode(sent))
}

// Returns the status, the code if there is one, and the message.
pub fn refusal(reply: Reply) -> Text {
  code = json.parse(reply.body).at("code").opt_text().map(text => " {text}") else ""
  "{reply.status()}{code}: {reply.text_at("error")}"
}

pub fn Team.report(self, person: Person) -> List<Text> {
  outcomes = json.decode<List<Outcome>>(person.client.get("{@book}/report").json_at("terms"))
  outcomes.map(outcome => notation.outcome(outcome))
}

pub fn Team.entries(self) -> List<Entry> {
  json.decode<List<Entry>>(@eve.client.get("{@book}/index").json_at("entries"))
}

pub fn Team.index(self) -> List<Text> { notation.lines(@entries()) }

pub fn Team.index_to(self, levels: Int) -> List<Text> {
  reply = @eve.client.get("{@book}/index?levels={levels}")
  notation.lines(json.decode<List<Entry>>(reply.json_at("entries")))
}

data ListedChapter is json.Json { pages: Range? }

// Returns each chapter's pages, with a dash for one that has none.
pub fn Team.chapter_pages(self) -> List<Text> {
  listed = json.decode<List<ListedChapter>>(@ann.client.get("{@book}/chapters").json_at("chapters"))
  listed.map(chapter => chapter.pages.map(range => notation.span(range)) else "-")
}

pub fn Team.edit_count(self) -> Int { @eve.client.get("{@book}/edits").int_at("edits.size") }

// Everything that a layout can change, as it's sent.
pub fn Team.printed(self) -> List<Text> {
  ["chapters", "index", "report"][..].map(route => @eve.client.get("{@book}/{route}").body)
}

// ## Books with many references

// Sends chapter 1, where "hub" refers to 250 headings on page 1. It may have page 9 itself.
pub fn Team.send_hub(self, has_page: Bool) {
  words = if has_page { "also" } else { "see" }
  var hub = List.filled_by(250, i => "hub {words} t{i}") + List.filled_by(250, i => "t{i} 1")
  if has_page { hub.push("hub 9") }
  expect @submit(@ann, 1, hub).status() == 204
}

// Sends chapter 2, with this many references to `target`.
pub fn Team.send_spokes(self, count: Size, target: Str) -> Reply {
  @submit(@bo, 2, List.filled_by(count, i => "s{i} see {target}"))
}

// ## The database

// Writes to the database behind the server's back.
pub fn run_sql(statement: sql.Statement) {
  with db.Pool = db.new_pool(), Db = test_db.of_scene() { _ = db.execute(statement) }
}

pub fn all_rows() -> Text {
  [
    "{test_db.rows("select id, role, token_hash::text from account order by id")}",
    "{test_db.rows("select * from book order by id")}",
    "{test_db.rows("select * from chapter order by book_id, number")}",
    "{test_db.rows("select * from term order by book_id, chapter, position")}",
    "{test_db.rows("select * from edit order by id")}",
    "{test_db.rows("select * from layout order by book_id")}",
  ].join("\n")
}

// Gives each book this many more edits, which name a heading that no test uses.
pub fn add_idle_edits(count: Int) {
  run_sql("""
    insert into edit (book_id, details)
    select id, {json.AsText(remove("unused"))} from book, generate_series(1, {count}::bigint)
    """)
}

// ## Steps that are taken on the server and in the model

// `undo` counts from the oldest edit that stands.
pub type Step = send(Chapter, Draft) | make(Action) | undo(u8) | lay_out(Design)

pub type Steps = List<Step> where it.size <= 8

pub fn Team.send(self, chapter: Chapter, draft: Draft) -> Reply {
  lines = draft.map(written => written.line())
  @submit(if chapter == 1 { @ann } else { @bo }, chapter, lines)
}

// Takes the step on the server and in the model. `ids` are those of the edits that stand.
pub fn Team.take_step(self, step: Step, edit book: model.Book, edit ids: List<Int>) {
  var next = copy book, next_ids = copy ids, refused_as: Text? = none
  reply = match step {
    :send(chapter, draft) => {
      next.drafts[chapter - 1] = draft
      if book.refuses_terms(chapter, draft) { refused_as = "too_deep" }
      if book.actions.has(:drop(chapter)) { refused_as = "chapter_dropped" }
      @send(chapter, draft)
    }
    :make(action) => {
      next.actions.push(action)
      refused_as = book.refusal(action)
      if refused_as is none and book.refuses_edit(action) { refused_as = "too_deep" }
      @make(action.as_edit())
    }
    :undo(count) => {
      if ids.is_empty() { return }
      at = Int(count) % ids.size
      next.actions.remove(at)
      if book.refuses_undo(at) { refused_as = "too_deep" }
      @undo(next_ids.remove(at))
    }
    :lay_out(design) => {
      next.design = design
      @lay_out(design.as_layout())
    }
  }

  if refused_as is some(code) {
    expect reply.status() == 409 and reply.text_at("code") == code
    return
  }

  expect reply.status() == if step is :make(_) { 201 } else { 204 }
  if step is :make(_) { next_ids.push(reply.int_at("id")) }
  book = next
  ids = next_ids
}

// An undo places every term from scratch, so undoing an idle edit has to leave each row as it is.
pub fn Team.expect_rows_follow_from_edits(self) {
  before = test_db.rows("select * from term order by chapter, position")
  add_idle_edits(1)
  id = @eve.client.get("{@book}/edits").int_at("edits.{@edit_count() - 1}.id")
  expect @undo(id).status() == 204
  expect test_db.rows("select * from term order by chapter, position") == before
}

// ## Books that an older build saved

// A book from before look-alikes matched is made with stand-ins for them, which match nothing else
// and aren't blank. `swap_in_look_alikes` then leaves the rows that were saved in those days.
pub const stand_ins: Str = "^=~%"

pub const stood_in_for: Str = "\u{2019}\u{2013}\u{ad}\u{200b}"

pub fn with_stand_ins(text: Str) -> Text {
  var changed = copy text
  for at, c in stood_in_for.char_list() { changed = changed.replace("{c}", stand_ins[at..at + 1]) }
  changed
}

pub fn swap_in_look_alikes() {
  run_sql("""
    update term set
      heading = translate(heading::text, {stand_ins}, {stood_in_for})::text[],
      see = translate(see::text, {stand_ins}, {stood_in_for})::text[],
      see_also = translate(see_also::text, {stand_ins}, {stood_in_for})::text[],
      placed_heading = translate(placed_heading::text, {stand_ins}, {stood_in_for})::text[],
      placed_target = translate(placed_target::text, {stand_ins}, {stood_in_for})::text[]
    """)
  run_sql("update edit set details = translate(details::text, {stand_ins}, {stood_in_for})::jsonb")
}

// Saves a book with stand-ins. Returns its model, and the ids of the edits that were taken.
pub fn Team.save_with_stand_ins(
  self,
  drafts: List<Draft>,
  actions: [Action],
) -> (model.Book, List<Int>) {
  for at, draft in drafts {
    lines = draft.map(written => with_stand_ins(written.line()))
    expect @submit(@eve, at + 1, lines).status() == 204
  }

  var book = model.Book { drafts }, ids = List<Int>()
  for action in actions {
    made = @eve.client.post("{@book}/edits", with_stand_ins(json.encode(action.as_edit())))
    if made.status() != 201 { continue }
    book.actions.push(action)
    ids.push(made.int_at("id"))
  }

  (book, ids)
}
