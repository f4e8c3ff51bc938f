import ./bench { Bench, combine, creep_run_and_horn, threshold, walk_jog_and_horn }

test "an unintended pair is reported with its example and a suggestion" {
  var board = Bench {}
  board.sensor("grip", 0, 50)
  board.button("run", "grip", 30)
  board.step("light", threshold(10), ["grip"])
  board.step("too_hard", threshold(35), ["grip"])
  board.step("walk", combine(:difference), ["light", "too_hard"])
  board.action("walk")
  report = json.parse(json.encode(report_on(board.assembly())))
  expect report.at("unintended_pairs").json()
    == `[{"actions":["run","walk"],"verdict":"reachable","example":{"grip":30},`
      + `"suggestion":{"step":"run","from":30,"to":35}}]`

  board.steps[0].level = 35
  expect report_on(board.assembly()).unintended_pairs.is_empty()
}

fn reported(board: Bench, field: Str) -> Text {
  json.parse(json.encode(report_on(board.assembly()))).at(field).json()
}

test "each intended pair is reported with its example" {
  expect reported(creep_run_and_horn(60), "intended_pairs")
    == `[{"actions":["creep","horn"],"verdict":"reachable","example":{"grip":45}},`
      + `{"actions":["run","horn"],"verdict":"reachable","example":{"grip":45}}]`
}

test "an intended pair is reported once, in the order of the actions" {
  var board = walk_jog_and_horn()
  expect reported(board, "intended_pairs") == "[]"

  board.intended_pairs = [("horn", "walk"), ("walk", "horn")]
  walking = `{"actions":["walk","horn"],"verdict":"reachable","example":{"grip":35}}`
  expect reported(board, "intended_pairs") == "[{walking}]"

  board.intended_pairs = [("horn", "jog"), ("horn", "walk"), ("horn", "jog")]
  jogging = `{"actions":["jog","horn"],"verdict":"unreachable"}`
  expect reported(board, "intended_pairs") == "[{walking},{jogging}]"
}

// Moving `under` to -39 is as small a change, but then `creep` could never fire with `horn`.
test "a pair's suggestion doesn't part an intended pair" {
  flagged = `"actions":["creep","run"],"verdict":"reachable","example":{"grip":40}`
  suggestion = `"suggestion":{"step":"run","from":40,"to":51}`
  expect reported(creep_run_and_horn(60), "unintended_pairs") == "[\{{flagged},{suggestion}}]"
  expect reported(creep_run_and_horn(50), "unintended_pairs") == "[\{{flagged}}]"
}

test "nor does an action's" {
  var board = walk_jog_and_horn()
  jog = report_on(board.assembly()).actions[1]
  expect jog.verdict is :unreachable
  expect jog.suggestion == Suggestion { step: "jog", from: 40, to: 35 }

  board.intended_pairs = [("horn", "walk"), ("walk", "horn")]
  expect report_on(board.assembly()).actions[1].suggestion is none
}

// ## With tremor

fn first_action(board: Bench, field: Str) -> Text {
  json.parse(reported(board, "actions")).root().item(0).at(field).json()
}

test "sensors shake independently, and no further than their devices" {
  var board = Bench {}
  board.cell("left", 30, rest: 0, device: 100, tremor: 2)
  board.cell("right", 30, rest: 0, device: 100, tremor: 10)
  board.step("both", combine(:sum), ["left", "right"])
  board.button("lift", "both", 12)
  expect first_action(board, "example") == `{"left":6,"right":6}`
  expect first_action(board, "rest_example") == `{"left":2,"right":10}`
  expect first_action(board, "hold") == `{"verdict":"reachable","example":{"left":12,"right":12}}`
  expect first_action(board, "suggestion") == `{"step":"lift","from":12,"to":13}`
}

test "a lean on 24-bit cells allows for the tremor of all four" {
  var board = bench.shaky_board(tremor: 1_500)
  board.button("lean", "forward", 5_000)
  expect first_action(board, "rest_example") == `{"a":201250,"b":201250,"c":198750,"d":198750}`
  expect first_action(board, "hold")
    == `{"verdict":"reachable","example":{"a":202750,"b":202750,"c":197250,"d":197250}}`
  expect first_action(board, "suggestion") == `{"step":"lean","from":5000,"to":6001}`
}
