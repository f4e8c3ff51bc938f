import ./bench { Bench, combine, creep_run_and_horn, threshold, up_to, walk_jog_and_horn }

test "an unintended pair is reported with its example and a suggestion" {
  var board = bench.walk_and_run()
  report = json.parse(json.encode(report_on(board.assembly())))
  expect report.at("unintended_pairs").json()
    == `[{"actions":["run","walk"],"verdict":"reachable","example":{"grip":30},`
      + `"suggestion":{"step":"run","from":30,"to":35}}]`

  board.steps[0].level = 35
  expect report_on(board.assembly()).unintended_pairs.is_empty()
}

fn reported(board: Bench, field: Str) -> Text {
  json.parse(json.encode(report_on(board.assembly()))).at(field).json()
}

test "each intended pair is reported with its example" {
  expect reported(creep_run_and_horn(60), "intended_pairs")
    == `[{"actions":["creep","horn"],"verdict":"reachable","example":{"grip":45}},`
      + `{"actions":["run","horn"],"verdict":"reachable","example":{"grip":45}}]`
}

test "an intended pair is reported once, in the order of the actions" {
  var board = walk_jog_and_horn()
  expect reported(board, "intended_pairs") == "[]"

  board.intended_pairs = [("horn", "walk"), ("walk", "horn")]
  walking = `{"actions":["walk","horn"],"verdict":"reachable","example":{"grip":35}}`
  expect reported(board, "intended_pairs") == "[{walking}]"

  board.intended_pairs = [("horn", "jog"), ("horn", "walk"), ("horn", "jog")]
  jogging = `{"actions":["jog","horn"],"verdict":"unreachable"}`
  expect reported(board, "intended_pairs") == "[{walking},{jogging}]"
}

// Moving `under` to -39 is as small a change, but then `creep` could never fire with `horn`.
test "a pair's suggestion doesn't part an intended pair" {
  flagged = `"actions":["creep","run"],"verdict":"reachable","example":{"grip":40}`
  suggestion = `"suggestion":{"step":"run","from":40,"to":51}`
  expect reported(creep_run_and_horn(60), "unintended_pairs") == "[\{{flagged},{suggestion}}]"
  expect reported(creep_run_and_horn(50), "unintended_pairs") == "[\{{flagged}}]"
}

test "an action's suggestion doesn't part an intended pair" {
  var board = walk_jog_and_horn()
  jog = report_on(board.assembly()).actions[1]
  expect jog.verdict is :unreachable
  expect jog.suggestion == Suggestion { step: "jog", from: 40, to: 35 }

  board.intended_pairs = [("horn", "walk"), ("walk", "horn")]
  expect report_on(board.assembly()).actions[1].suggestion is none
}

// ## With tremor

fn first_action(board: Bench, field: Str) -> Text {
  json.parse(reported(board, "actions")).root().item(0).at(field).json()
}

test "sensors shake independently, and no further than their devices" {
  var board = Bench {}
  board.sensor("left", 0, 30, device: up_to(100), tremor: 2)
  board.sensor("right", 0, 30, device: up_to(100), tremor: 10)
  board.step("both", combine(:sum), ["left", "right"])
  board.button("lift", "both", 12)
  expect first_action(board, "example") == `{"left":6,"right":6}`
  expect first_action(board, "rest_example") == `{"left":2,"right":10}`
  expect first_action(board, "hold") == `{"verdict":"reachable","example":{"left":12,"right":12}}`
  expect first_action(board, "suggestion") == `{"step":"lift","from":12,"to":13}`
}

test "a lean on 24-bit cells allows for the tremor of all four" {
  var board = bench.balance_board(0, 400_000, tremor: 1_500)
  board.lean_buttons([:north], 5_000)
  expect first_action(board, "rest_example") == `{"nw":201250,"ne":201250,"sw":198750,"se":198750}`
  expect first_action(board, "hold")
    == `{"verdict":"reachable","example":{"nw":202750,"ne":202750,"sw":197250,"se":197250}}`
  expect first_action(board, "suggestion") == `{"step":"north","from":5000,"to":6001}`
}

test "an unreachable action is brought to where it can be held, if it's quiet at rest there" {
  (high, to) = each((300, some(292)), (57, some(49)), (56, none))
  board = bench.item_grip(400, high)
  expect first_action(board, "verdict") == `"unreachable"`
  expect first_action(board, "hold") == `{"verdict":"unreachable"}`
  expect report_on(board.assembly()).actions[0].suggestion
    == to.map(level => Suggestion { step: "item", from: 400, to: level })
}

// Moving `run` to 117 is as small a change.
test "one action isn't given a hold at the cost of another's" {
  var board = bench.shaky_grip(high: 120)
  for (name, level) in [("run", 110), ("on", 100)] { board.step(name, threshold(level), ["grip"]) }
  board.step("walk", combine(:difference), ["on", "run"])
  for name in ["walk", "run"] { board.action(name) }
  expect held_at(board) == [none, some(118)]
  expect first_action(board, "example") == `{"grip":100}`
  expect first_action(board, "hold") == `{"verdict":"unreachable"}`
  expect first_action(board, "suggestion") == `{"step":"on","from":100,"to":93}`
}

fn held_at(board: Bench) -> List<Int?> {
  report_on(board.assembly()).actions
    .map(action => action.hold?.example.map(readings => readings["grip"]))
}

test "a pair isn't parted at the cost of a hold" {
  var board = bench.shaky_grip(high: 120)
  board.step("on", threshold(60), ["grip"])
  board.step("flipped", :flip, ["grip"])
  board.step("under", threshold(-115), ["flipped"])
  board.step("creep", combine(:min), ["on", "under"])
  board.action("creep")
  board.button("run", "grip", 70)
  expect held_at(board) == [some(68), some(78)]
  expect reported(board, "unintended_pairs")
    == `[{"actions":["creep","run"],"verdict":"reachable","example":{"grip":70}}]`

  board.sensors[0].tremor = 0
  expect report_on(board.assembly()).unintended_pairs[0].suggestion is not none
}

// ## Ordinary controllers

test "a stick and a harder press are reachable with no tremor" {
  expect first_action(bench.stick(tremor: 0), "example") == `{"x":0,"y":3001}`
  expect first_action(bench.harder(level: 1, tremor: 0), "example") == `{"a":0,"b":1}`
}

test "a stick that can't leave its dead zone is unreachable" {
  set_time_limit(120s)
  board = bench.stick(range: 2_500)
  expect first_action(board, "verdict") == `"unreachable"`
  expect first_action(board, "nearest") == `{"x":0,"y":3001}`
  expect first_action(board, "hold") == `{"verdict":"unreachable"}`
  expect first_action(board, "fires_at_rest") == "false"
  expect report_on(board.assembly()).actions[0].suggestion is none
}

test "a lean is held just past its dead zone" {
  (zone, high) = each((100_000, 8_000_000), (100_000, 200_000), (50_000, 8_000_000))
  board = bench.cells_with_dead_zone(zone, high)
  expect first_action(board, "example") == "\{\"a\":{zone + 1},\"b\":0}"
  expect first_action(board, "hold")
    == "\{\"verdict\":\"reachable\",\"example\":\{\"a\":{zone + 17},\"b\":0}}"
}
