import json
import ./bench { Bench, combine, item_grip, threshold }
import ./designs { Action }

fn listed(moves: [Move]) -> Text {
  moves.map(move => "{move.action}: {move.step} {move.from} to {move.to}").join(", ")
}

// Gives the bench the levels that were taken.
fn Bench.apply(edit self, taken: [Move]) {
  for move in taken {
    for edit step in @steps {
      if step.name == move.step { step.level = move.to }
    }
  }
}

// Returns what was taken and what was left, once it's seen that nothing else changed.
fn outcome(take board: Bench) -> (Text, Text) {
  taking = take_suggestions(board.assembly())
  board.apply(taking.taken)
  expect taking.draft == board.assembly()
  (listed(taking.taken), listed(taking.left))
}

test "the actions' suggestions are taken in order" {
  expect outcome(bench.roll_and_grip()) == ("left: left 15 to 7, item: item 30 to 49", "")
}

test "a later suggestion of the same level counts as taken" {
  var board = item_grip(45)
  board.actions = [Action { name: "grab", signal: "item" }, Action { name: "buzz", signal: "item" }]
  expect outcome(board) == ("grab: item 45 to 49, buzz: item 45 to 49", "")
}

test "a step is moved once at most" {
  expect outcome(bench.lift_and_pull()) == ("lift: lift 100 to 60", "pull: lift 100 to 40")
}

test "a pair's suggestion is ignored" {
  var board = Bench {}
  board.cell("grip", 60, rest: 0, device: 100, tremor: 0)
  for (name, level) in [("on", 20), ("off", 50)] { board.step(name, threshold(level), ["grip"]) }
  board.step("walk", combine(:difference), ["on", "off"])
  board.action("walk")
  board.button("run", "grip", 40)
  expect json.encode(reports.report_on(board.assembly())).contains("suggestion")
  expect outcome(board) == ("", "")
}
