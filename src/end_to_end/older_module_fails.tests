// What the crew sees when the older module fails, or lists the wrong teams.
import glue
import server/scenarios { CommandResult }
import ../main { example, example_live }
import ../old_display { OldModule }
import ../team_totals { Totals }

fn failed(message: Str) -> CommandResult {
  CommandResult { exit_code: 1, stderr: "standings: {message}\n" }
}

test "nothing is shown if the older module's totals fail" with scenarios {
  command = each("table", "captions", "compare")
  OldModule.totals.answer_next(glue.LibraryError { message: "boom" })
  expect example.run("{command} {example_live}") == failed("the older module failed: boom")
}

test "nothing is shown if the older module's totals list the wrong teams" with scenarios {
  command = each("table", "captions", "compare")
  OldModule.totals.answer_next(["Avon", "Brent", "Calder"].map(team => Totals { team }))
  expect example.run("{command} {example_live}")
    == failed("the older module didn't list every team exactly once")
}

test "compare shows nothing if the old order fails, even after a scoreline that worked"
    with scenarios {
  OldModule.order.answer_next(["Avon", "Brent", "Calder", "Derwent"])
  OldModule.order.answer_next(glue.LibraryError { message: "boom" })
  expect example.run("compare {example_live}") == failed("the older module failed: boom")
}

test "compare shows nothing if the old order lists the wrong teams" with scenarios {
  OldModule.order.answer_next(["Avon", "Brent", "Calder", "Calder"])
  expect example.run("compare {example_live}")
    == failed("the older module didn't list every team exactly once")
}
