// Who may see and change a book.
import json
import keys { KeyChecks }
import server/access_test { Customer }
import server/scenarios { anonymous }
import server/test_db
import server/two_worlds
import ../notation { drop_chapter, layout, merge, move, remove }
import ./helpers { add_person, admin, new_book, new_chapter, new_team, with_server }

with scenarios, Keys, KeyChecks = helpers.secrets()

// ## Within a book

test "only staff start a book, and its editor has to have an account" {
  with_server(() => {
    eve = add_person("eve")
    expect anonymous().post("/books", new_book("Systems", eve.id)).status() == 401
    expect eve.client.post("/books", new_book("Systems", eve.id)).status() == 403
    expect admin().post("/books", new_book("Systems", 99)).status() == 400
    expect admin().post("/books", new_book("", eve.id)).status() == 400
    expect admin().post("/books", new_book("Systems", eve.id)).text_at("title") == "Systems"
  })
}

test "only the editor assigns chapters, and only to an account" {
  with_server(() => {
    team = new_team()
    mine = new_chapter(2, team.ann.id)
    expect team.ann.client.put("{team.book}/chapters/2", mine).status() == 403
    expect add_person("cy").client.put("{team.book}/chapters/2", mine).status() == 404
    expect team.assign(3, 99).text_at("field") == "author_id"
    expect team.assign(1000, team.ann.id).status() == 404
    expect team.ann.client.get("{team.book}/chapters").int_at("chapters.1.author_id") == team.bo.id
  })
}

test "an author sees a book for as long as they have a chapter in it" {
  with_server(() => {
    team = new_team()
    _ = new_team("Networks")
    expect team.bo.client.get("/books").int_at("items.size") == 1
    expect team.assign(2, team.ann.id).status() == 204
    expect team.bo.client.get("/books").int_at("items.size") == 0
    expect team.bo.client.get("{team.book}/chapters").status() == 404
    expect team.eve.client.get("{team.book}/chapters").int_at("chapters.size") == 2
  })
}

test "an author whose only chapter is dropped still sees the book, and staff don't" {
  with_server(() => {
    team = new_team()
    _ = team.submit(team.ann, 1, ["cache 1"])
    _ = team.make(drop_chapter(1))
    expect team.ann.client.get("/books").int_at("items.size") == 1
    expect team.report(team.ann) == ["chapter_dropped"]
    expect team.ann.client.get("{team.book}/index").int_at("entries.size") == 0
    expect admin().get("{team.book}/index").status() == 404
  })
}

test "only a chapter's author or the editor sends or reads its terms" {
  with_server(() => {
    team = new_team()
    expect team.submit(team.bo, 1, ["cache 1"]).status() == 403
    expect team.bo.client.get("{team.book}/chapters/1/terms").status() == 403
    expect team.submit(team.eve, 1, ["cache 1"]).status() == 204
    expect team.submit(team.eve, 3, ["cache 1"]).status() == 404
  })
}

// ## Between books

fn set_up_book(name: Str) -> Customer {
  team = new_team(name)
  _ = admin().post("/books", new_book("More {name}", team.eve.id))
  _ = team.eve.client.get("/books?after={team.eve.client.get("/books?limit=1").text_at("next")}")
  _ = team.submit(team.ann, 1, ["{name}/a 1*", "{name}/b 2", "other also {name}/b"])
  _ = team.submit(team.eve, 2, ["{name}/c 700*", "{name}/d see {name}/c", "e see stray"])
  _ = team.make(merge("{name}/b", "{name}/a"))
  _ = team.make(remove("{name}/d"))

  // With `name` here, the test would give it to a heading of the other book, and call that a leak.
  _ = team.make(move("other", "e/f"))

  // It also needs an edit that works however often it's sent.
  _ = team.make(merge("stray", "Stray"))

  spare = add_person("spare {name}")
  _ = team.assign(3, spare.id)

  // The test would take a small page number for one of the other book's ids.
  _ = team.lay_out(layout(["2 690-710 skip 300 cut 695 add 705+200"], start_on_odd: true))
  _ = team.eve.client.get("{team.book}/index?levels=1")
  (eve, ann) = (team.eve.client, team.ann.client)
  Customer {
    people: [eve, ann, team.bo.client],
    refused: [(ann, "POST DELETE /books/:book/edits/*"), (ann, "PUT /books/:book/layout")],
    never_changes: [
      ([ann], "select * from edit"),
      ([ann], "select * from chapter"),
      ([ann], "select * from layout"),
      (
        [ann],
        """
          select * from term where (book_id, chapter) in
            (select book_id, number from chapter where author_id <> {team.ann.id})
          """,
      ),
    ],
    leavers: [
      (spare.client, eve.new_request("PUT", "{team.book}/chapters/3", new_chapter(3, team.bo.id))),
    ],
  }
}

// This finds each route by itself, and fails if one book's people can see or change another book.
test "each route keeps books apart" {
  set_time_limit(5m)
  access_test.run(
    with_server,
    set_up_book,
    [
      // Accounts are the publisher's, so any of them can be given a chapter in any book.
      :shared_input("PUT /books/:book/chapters/:number", "author_id"),
      :untested("/accounts/*"),  // Only staff can call these two.
      :untested("POST /books"),
    ],
    read_rows: test_db.rows,
  )
}

// The test above can't make up an edit that works, so this one sends them by hand.
test "another book's editor can't edit this one, and their own edits stay in theirs" {
  with_server(() => {
    (team, other) = (new_team(), new_team("Networks"))
    _ = team.submit(team.ann, 1, ["a 1", "b 2"])
    _ = other.submit(other.ann, 1, ["a 1", "b 2"])
    for wanted in [move("a", "b"), merge("b", "c"), remove("c/a"), drop_chapter(1)] {
      expect other.eve.client.post("{team.book}/edits", json.encode(wanted)).status() == 404
      expect other.make(wanted).status() == 201
    }

    expect team.submit(other.eve, 1, ["z/y 3*"]).status() == 404
    expect team.submit(team.ann, 1, ["a 1", "b 3"]).status() == 204
    expect team.index() == ["a 1", "b 3"]
  })
}

test "nobody outside a book can tell what its terms are" {
  set_time_limit(5m)
  two_worlds.run(with_server, worlds => {
    (team, other) = (new_team(), new_team("Networks"))
    _ = other.submit(other.ann, 1, ["cache 1", "wire see secret"])
    _ = worlds.secretly(
      owner: team.ann.client,
      outsiders: [other.eve.client, other.ann.client, admin(), anonymous()],
      () => team.submit(team.ann, 1, ["Cache 2-3*", "secret 4", "bus see cache"]),
    )
    _ = other.make(merge("secret", "cache"))
    _ = other.make(merge("bus", "cache"))
  })
}
