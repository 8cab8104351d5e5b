// The whole server, against the model. The scenes in src/scenes take one subject at a time.
import keys { KeyChecks }
import server/scenarios
import ./model { Draft }
import ./scenes/helpers { Step, Steps, new_team, with_server }

with scenarios, Keys, KeyChecks = helpers.secrets()

test "the server agrees with a plain model" (one: Draft, two: Draft, steps: Steps) {
  set_time_limit(120s)
  with_server(() => {
    team = new_team()
    var book = model.Book {}, ids = List<Int>()
    for step in [Step.send(1, one), :send(2, two)] + steps {
      team.take_step(step, edit book, edit ids)
      expected = book.view()
      expect team.index() == expected.index and team.chapter_pages() == book.chapter_pages()
      expect [team.report(team.ann), team.report(team.bo)] == expected.reports
      expect team.report(team.eve) == expected.reports[0] + expected.reports[1]
    }

    for levels in 1..=3 { expect team.index_to(levels) == book.index_to(levels) }
    team.expect_rows_follow_from_edits()
  })
}
