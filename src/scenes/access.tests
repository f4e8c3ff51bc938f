// Who may reach a draft, and what holds of every route.
import json
import server/access_test { Customer }
import server/request_search
import server/scenarios { TestClient }
import server/two_worlds
import ../adjustments { Adjustment }
import ../bench { Bench, combine, either_way, limit, scale, threshold, tilt_board }
import ../main { admin, approval, hire, install, stage_body, threshold_body, with_server }

with main

test "a draft is its therapist's alone" {
  with_server(() => {
    (ann, eve) = install(tilt_board(-20, 20))
    wider = json.encode(tilt_board(-40, 40).design())
    bo = hire("bo", "therapist")
    for (other, status) in [(bo, 404), (eve, 403), (admin(), 403)] {
      expect other.get("/setups/1").status() == status
      expect other.put("/setups/1", wider).status() == status
      expect other.delete("/setups/1").status() == status
      expect other.get("/setups/1/report").status() == status
      expect other.post("/setups/1/trace", `{"readings":{}}`).status() == status
      expect other.post("/setups/1/publish", "").status() == status
      expect other.post("/setups/1/take", "").status() == status
    }

    expect bo.get("/setups").int_at("items.size") == 0
    expect ann.put("/setups/1", wider).status() == 200
    expect ann.get("/setups").json_at("items.0.design") == wider
    expect ann.delete("/setups/1").status() == 204 and ann.get("/setups/1").status() == 404
  })
}

fn one_button(name: Str) -> Bench {
  var board = Bench {}
  board.sensor("grip", 0, 1, device: either_way(1))
  board.button(name, "grip", 1)
  board
}

// The draft is there in one world and gone in the other, so a reply that depends on it differs.
test "nobody else can tell what's in a draft, or whether it's still there" {
  set_time_limit(5m)
  two_worlds.run(with_server, worlds => {
    (ann, eve) = install(one_button("jump"))
    (bo, own) = (hire("bo", "therapist"), json.encode(one_button("jump").design()))
    _ = ann.put("/setups/1", json.encode(one_button("secret").design()))
    _ = worlds.secretly(owner: ann, outsiders: [bo, eve], () => ann.delete("/setups/1"))

    _ = bo.post("/setups", own)
    for id in [2, 1] {
      _ = bo.put("/setups/{id}", own)
      _ = bo.post("/setups/{id}/trace", `{"readings":{"grip":1}}`)
      _ = bo.post("/setups/{id}/publish", "")
      _ = bo.post("/setups/{id}/take", "")
    }

    _ = eve.put("/stages/1", threshold_body("jump", 0))
  })
}

// ## Every route

fn buttons_named(name: Str, stage: Int, adder: Int) -> Text {
  var board = Bench {}
  for sensor in ["grip", "tilt"] { board.sensor(sensor, 0, 50, rest: 3, tremor: 2) }
  for at in 0..3 {
    board.button("{name}{at}", "grip", 30)
    board.steps[at].stage = stage
    board.steps[at].level = 10
    if at > 0 { board.intended_pairs.push(("{name}0", "{name}{at}")) }
  }

  board.step("both", combine(:sum), ["grip", "tilt"])
  board.steps[3].stage = adder
  json.encode(board.design())
}

// Adds a stage under a name of its own, edits it, and returns its id.
fn add_and_edit(engineer: TestClient, first: Adjustment, second: Adjustment) -> Int {
  name = "stage{engineer.get("/stages").int_at("items.size")}"
  id = engineer.post("/stages", stage_body(name, json.encode(first))).int_at("id")
  expect engineer.put("/stages/{id}", stage_body(name, json.encode(second))).status() == 200
  id
}

fn set_up_therapist(name: Str) -> Customer {
  (therapist, engineer) = (hire(name, "therapist"), hire("engineer", "engineer"))
  stage = add_and_edit(engineer, threshold(30), threshold(20))
  adder = add_and_edit(engineer, combine(:max), combine(:sum))
  for other in [scale(50), :flip, limit(0, 20)] { _ = add_and_edit(engineer, other, other) }

  // The therapist's name goes into a draft only after publishing, since publications are shared.
  for _ in 0..2 {
    id = therapist.post("/setups", buttons_named("public", stage, adder)).int_at("id")
    _ = therapist.post("/setups/{id}/publish", "")
    _ = therapist.put("/setups/{id}", buttons_named(name, stage, adder))
    _ = therapist.post("/setups/{id}/trace", `{"readings":{"grip":1,"tilt":1}}`)
    checked = therapist.get("/setups/{id}/report").text_at("checked")
    _ = therapist.post("/setups/{id}/take", approval(checked))
  }

  _ = therapist.get("/setups?after={therapist.get("/setups?limit=1").text_at("next")}")
  Customer {
    people: [therapist],
    staff: [engineer],
    staff_only: ["POST /stages", "PUT /stages/:id"],
  }
}

// This finds each route by itself, including any that's added later.
test "each route keeps therapists' drafts apart" {
  set_time_limit(5m)
  access_test.run(with_server, set_up_therapist, [
    :shared("GET /stages/*"),
    :shared("/publications/*"),
    :shared_input("POST /setups", "stage"),  // Any therapist may use any stage.
    :shared_input("PUT /setups/:id", "stage"),
    // These are plain numbers, which the test would take for ids when they equal one.
    :shared_input("PUT /setups/:id", "level"),
    :shared_input("PUT /setups/:id", "rest"),
    :shared_input("PUT /setups/:id", "high"),
    :untested("/accounts/*"),  // Only admins can call these, as accounts.tests shows.
  ])
}

test "no generated request gets a 500" (seed: request_search.Seed) {
  set_time_limit(5m)
  request_search.run(with_server, seed, set_up_therapist, requests: 200)
}
