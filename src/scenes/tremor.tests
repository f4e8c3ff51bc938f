// What a tremor does to a report, and to publishing.
import json
import ../bench { Bench, item_grip }
import ../main { checked_by, findings_in, install, publish_as, with_server }

with main

test "a setup that fires an action in the shake of rest can't be published until it's mended" {
  with_server(() => {
    var board = item_grip(45)
    (ann, _) = install(board)
    expect ann.get("/setups/1/report").json_at("actions.0")
      == `{"name":"item","verdict":"reachable","example":{"grip":45},`
        + `"needs":{"grip":{"low":45,"high":1023}},"fires_at_rest":true,"rest_example":{"grip":45},`
        + `"hold":{"verdict":"reachable","example":{"grip":53}},`
        + `"suggestion":{"step":"item","from":45,"to":49}}`
    expect publish_as(ann, checked_by(ann)) == "409 fires_at_rest"

    board.steps[0].level = 49
    _ = ann.put("/setups/1", json.encode(board.design()))
    report = ann.get("/setups/1/report")
    expect report.json_at("actions.0")
      == `{"name":"item","verdict":"reachable","example":{"grip":49},`
        + `"needs":{"grip":{"low":49,"high":1023}},"fires_at_rest":false,`
        + `"hold":{"verdict":"reachable","example":{"grip":57}}}`
    expect publish_as(ann, checked_by(ann)) == "201"
    expect ann.get("/publications/1/report").body == findings_in(report.body)
  })
}

test "an action that can't be held gets a suggestion, and doesn't stop publishing" {
  with_server(() => {
    (ann, _) = install(item_grip(295))
    report = ann.get("/setups/1/report")
    expect report.text_at("actions.0.verdict") == "reachable"
    expect report.json_at("actions.0.hold") == `{"verdict":"unreachable"}`
    expect report.json_at("actions.0.suggestion") == `{"step":"item","from":295,"to":292}`
    expect publish_as(ann, checked_by(ann)) == "201"
  })
}

test "a pair that only a shake beyond the practice range fires isn't flagged" {
  with_server(() => {
    var board = bench.shaky_grip()
    for (name, level) in [("a", 292), ("b", 302)] { board.button(name, "grip", level) }
    (ann, _) = install(board)
    report = ann.get("/setups/1/report")
    expect report.json_at("actions.0.hold") == `{"verdict":"reachable","example":{"grip":300}}`
    expect report.text_at("actions.1.verdict") == "unreachable"
    expect report.json_at("actions.1.nearest") == `{"grip":302}`
    expect report.json_at("actions.1.suggestion") == `{"step":"b","from":302,"to":292}`
    expect report.json_at("unintended_pairs") == "[]"
    expect ann.post("/setups/1/trace", `{"readings":{"grip":308}}`).json_at("fired") == `["a","b"]`
  })
}

test "an action that's quiet at rest and at both ends of its shake may still fire inside it" {
  with_server(() => {
    var board = bench.shaky_grip()
    board.band("blip", "grip", 43, 45)
    (ann, _) = install(board)
    for grip in [32, 40, 48] {
      trace = ann.post("/setups/1/trace", "\{\"readings\":\{\"grip\":{grip}}}")
      expect trace.json_at("fired") == "[]"
    }

    report = ann.get("/setups/1/report")
    expect report.json_at("actions.0.fires_at_rest") == "true"
    expect report.json_at("actions.0.rest_example") == `{"grip":43}`
    expect report.json_at("actions.0.hold") == `{"verdict":"unreachable"}`
    expect not report.contains("suggestion")
    expect publish_as(ann, checked_by(ann)) == "409 fires_at_rest"
  })
}

test "an action that the search can't show to be quiet is taken to fire at rest" {
  set_time_limit(120s)
  with_server(() => {
    var board = Bench {}
    board.undecidable_action(tremor: 100_000_000)
    (ann, _) = install(board)
    report = ann.get("/setups/1/report")
    expect report.json_at("actions.0.fires_at_rest") == "true"
    expect not report.contains("rest_example")
    expect publish_as(ann, report.text_at("checked")) == "409 fires_at_rest"
  })
}

test "a setup whose hold is hard to find gets its report, its take and its publication's report" {
  set_time_limit(120s)
  with_server(() => {
    var board = bench.harder()
    board.band("slightly", "excess", 17, 1_000)
    (ann, _) = install(board)
    expect ann.get("/setups/1/report").status() == 200
    expect ann.post("/setups/1/take", "").status() == 200
    expect ann.post("/setups/1/publish", "").status() == 201
    expect ann.get("/publications/1/report").status() == 200
  })
}
