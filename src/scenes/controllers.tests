// Sticks, dead zones and harder presses, from their reports through to publishing.
import server/scenarios { TestClient }
import ../bench { Bench, signed, up_to }
import ../main { findings_in, go_taken, install, nothing_taken, publish_as, with_server }

with main

// Expects the first action to be quiet at rest and held at these readings, with no suggestion.
fn expect_quiet_and_held(therapist: TestClient, held_at: Str) {
  report = therapist.get("/setups/1/report")
  expect report.json_at("actions.0.fires_at_rest") == "false"
  expect report.json_at("actions.0.hold.example") == held_at
  expect not report.json_at("actions.0").contains("suggestion")
}

// Expects a take to change nothing, and the publication to have the draft's report.
fn take_nothing_and_publish(therapist: TestClient) {
  report = therapist.get("/setups/1/report")
  expect therapist.post("/setups/1/take", "").body == nothing_taken
  expect publish_as(therapist, report.text_at("checked")) == "201"
  expect therapist.get("/publications/1/report").body == findings_in(report.body)
}

fn first_example(therapist: TestClient) -> Text {
  therapist.get("/setups/1/report").json_at("actions.0.example")
}

test "pressing one cell harder than another is reachable, and can be held" {
  with_server(() => {
    (ann, _) = install(bench.harder())
    expect first_example(ann) == `{"a":0,"b":17}`
    expect_quiet_and_held(ann, held_at: `{"a":0,"b":33}`)
    take_nothing_and_publish(ann)
  })
}

test "a level that tremor presses past is raised just clear of it" {
  with_server(() => {
    (ann, _) = install(bench.harder(level: 5))
    report = ann.get("/setups/1/report")
    expect report.json_at("actions.0.fires_at_rest") == "true"
    expect report.json_at("actions.0.rest_example") == `{"a":0,"b":5}`
    expect publish_as(ann, report.text_at("checked")) == "409 fires_at_rest"
    expect ann.post("/setups/1/take", "").body == go_taken(5, 9)
    expect_quiet_and_held(ann, held_at: `{"a":0,"b":25}`)
    take_nothing_and_publish(ann)
  })
}

test "a stick whose tremor stays in its dead zone is published" {
  (tremor, held_at) = each((150, `{"x":0,"y":3151}`), (3_000, `{"x":0,"y":6001}`))
  with_server(() => {
    (ann, _) = install(bench.stick(tremor))
    expect_quiet_and_held(ann, held_at)
    take_nothing_and_publish(ann)
    expect first_example(ann) == `{"x":0,"y":3001}`
  })
}

test "a stick whose tremor passes its dead zone isn't published" {
  with_server(() => {
    (ann, _) = install(bench.stick(tremor: 3_001))
    report = ann.get("/setups/1/report")
    expect report.json_at("actions.0.fires_at_rest") == "true"
    expect report.json_at("actions.0.rest_example") == `{"x":0,"y":3001}`
    expect report.json_at("actions.0.suggestion") == `{"step":"go","from":1,"to":2}`
    expect publish_as(ann, report.text_at("checked")) == "409 fires_at_rest"
  })
}

// ## Beside other sensors

// `past` is how far a shaky 24-bit tilt is past its dead zone.
fn shaky_tilt() -> Bench {
  var board = Bench {}
  board.sensor("tilt", -4_000_000, 4_000_000, device: signed(bits: 24), tremor: 100_000)
  board.dead_zone("past", "tilt", 200_000)
  board
}

fn Bench.add_grip_buttons(edit self) {
  @sensor("grip", 0, 300, device: up_to(1023))
  for level in [50, 100, 150, 200] { @button("press{level}", "grip", level) }
}

test "buttons on another sensor don't make a tilt fire at rest" {
  with_server(() => {
    var board = shaky_tilt()
    board.button("right", "past", 1)
    board.add_grip_buttons()
    (ann, _) = install(board)
    expect_quiet_and_held(ann, held_at: `{"tilt":300001,"grip":0}`)
    take_nothing_and_publish(ann)
  })
}

test "buttons on another sensor don't make a band that's slow to clear fire at rest" {
  set_time_limit(120s)
  with_server(() => {
    var board = shaky_tilt()
    board.band("right", "past", 1, 1_000_000)
    if each(false, true) { board.add_grip_buttons() }
    (ann, _) = install(board)
    expect ann.post("/setups/1/publish", "").status() == 201
  })
}
