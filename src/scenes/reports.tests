// What a draft's report says of its actions and pairs.
import json
import ../bench { creep_run_and_horn, plain_grip, tilt_board }
import ../main { findings_in, install, install_kart_stages, kart, nothing_taken, with_server }

with main

// A tremor of 0 is the same as none, even to `checked`.
test "the kart of README.md gets the report shown there, with or without a tremor of 0" {
  with_server(() => {
    ann = install_kart_stages()
    report = `{"actions":[{"name":"right","verdict":"reachable","example":{"tilt":15},`
      + `"needs":{"tilt":{"low":15,"high":90}},"fires_at_rest":false},`
      + `{"name":"left","verdict":"unreachable","nearest":{"tilt":-15},`
      + `"needs":{"tilt":{"low":-90,"high":-15}},"fires_at_rest":false,`
      + `"suggestion":{"step":"lean_left","from":15,"to":10}}],`
      + `"unintended_pairs":[],"intended_pairs":[],"checked":"c9bbe7f6f4b92e08fc71f4dd46c2e7ce"}`
    for body in [kart, kart.replace(`"rest":0`, `"rest":0,"tremor":0`)] {
      id = ann.post("/setups", body).int_at("id")
      expect ann.get("/setups/{id}").json_at("design") == kart
      expect ann.get("/setups/{id}/report").body == report
      expect ann.post("/setups/{id}/publish", "").json_at("assembly.design") == kart
    }
  })
}

test "a report gives an example for what's reachable, and the movement needed for what isn't" {
  with_server(() => {
    (ann, _) = install(tilt_board(-20, 20))
    report = ann.get("/setups/1/report")
    expect report.json_at("actions.0")
      == `{"name":"right","verdict":"reachable","example":{"tilt":15},`
        + `"needs":{"tilt":{"low":15,"high":100}},"fires_at_rest":false}`
    expect report.text_at("actions.1.verdict") == "unreachable"
    expect report.json_at("actions.1.nearest") == `{"tilt":-30}`
    expect report.json_at("unintended_pairs") == "[]"
  })
}

test "an action may be a sensor itself, in a setup with no steps" {
  with_server(() => {
    var board = plain_grip(50)
    board.action("grip")
    (ann, _) = install(board)
    report = ann.get("/setups/1/report")
    expect report.text_at("actions.0.verdict") == "reachable"
    expect report.json_at("actions.0.example") == `{"grip":1}`
    expect report.json_at("actions.0.fires_at_rest") == "false"
    expect ann.post("/setups/1/take", "").body == nothing_taken
    expect ann.post("/setups/1/publish", "").status() == 201
  })
}

test "a pair is flagged until the therapist says that it's intended" {
  with_server(() => {
    var board = tilt_board(-20, 20)
    board.sensor("grip", 0, 50, rest: 2)
    board.button("jump", "grip", 40)
    (ann, _) = install(board)
    report = ann.get("/setups/1/report")
    expect report.json_at("actions.2.needs") == `{"grip":{"low":40,"high":100}}`
    expect report.json_at("unintended_pairs")
      == `[{"actions":["right","jump"],"verdict":"reachable","example":{"tilt":15,"grip":40}}]`

    board.intended_pairs.push(("right", "jump"))
    _ = ann.put("/setups/1", json.encode(board.design()))
    expect ann.get("/setups/1/report").json_at("unintended_pairs") == "[]"
  })
}

test "an intended pair that can't fire together is reported, and doesn't stop publishing" {
  with_server(() => {
    var board = creep_run_and_horn(60)
    board.steps[2].level = -39
    (ann, _) = install(board)
    report = ann.get("/setups/1/report")
    expect report.json_at("unintended_pairs") == "[]"
    expect report.json_at("intended_pairs")
      == `[{"actions":["creep","horn"],"verdict":"unreachable"},`
        + `{"actions":["run","horn"],"verdict":"reachable","example":{"grip":45}}]`

    expect ann.post("/setups/1/publish", "").status() == 201
    expect ann.get("/publications/1/report").body == findings_in(report.body)
  })
}

test "a suggested level makes the action reachable, and leaves the shared stage alone" {
  with_server(() => {
    var board = tilt_board(-20, 20)
    (ann, _) = install(board)
    expect ann.get("/setups/1/report").json_at("actions.1.suggestion")
      == `{"step":"left","from":30,"to":20}`

    board.steps[3].level = 20
    _ = ann.put("/setups/1", json.encode(board.design()))
    expect ann.get("/setups/1/report").json_at("actions.1.example") == `{"tilt":-20}`
    expect ann.get("/stages/4").int_at("adjustment.level") == 30
  })
}
