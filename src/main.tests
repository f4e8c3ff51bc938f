// What the scenes in scenes/ share. Each runs the real server beside an empty database, on a
// simulated network and clock.
import json
import server/db { Schema }
import server/scenarios { TestClient, as_user }
import server/test_db
import ./bench { Bench, threshold }

with main

pub fn with_server(scene: fn()) { test_db.run(main, database.Migrations.steps, scene) }

pub fn with_token(name: Str, token: Str) -> TestClient {
  as_user(name).with_header("authorization", "Bearer {token}")
}

pub fn admin() -> TestClient { with_token("admin", admin_token) }

pub fn hire(name: Str, role: Str) -> TestClient {
  body = json.object().text("name", name).text("role", role).finish()
  id = admin().post("/accounts", body).int_at("id")
  with_token(name, admin().post("/accounts/{id}/token", "").text_at("token"))
}

pub fn stage_body(name: Str, adjustment: Str) -> Text {
  "\{\"name\":{json.quote(name)},\"adjustment\":{adjustment}}"
}

pub fn threshold_body(name: Str, level: Int) -> Text {
  stage_body(name, json.object().put("kind", "threshold").put("level", level).finish())
}

// Adds the bench's stages, which get the same ids as on the bench, and its design as setup 1.
// Returns its therapist and an engineer.
pub fn install(board: Bench) -> (TestClient, TestClient) {
  (ann, eve) = (hire("ann", "therapist"), hire("eve", "engineer"))
  for stage in board.stages {
    expect eve.post("/stages", stage_body(stage.name, json.encode(stage.adjustment))).int_at("id")
      == stage.id
  }

  expect ann.post("/setups", json.encode(board.design())).int_at("id") == 1
  (ann, eve)
}

// Gives a threshold stage a level, both on the bench and on the server.
pub fn set_stage(edit board: Bench, engineer: TestClient, id: Int, level: Int) {
  edit stage = board.stages[id - 1]
  stage.adjustment = threshold(level)
  stage.version += 1
  expect engineer.put("/stages/{id}", threshold_body(stage.name, level)).status() == 200
}

// A draft's report without its `checked`, which is how a publication's report reads.
pub fn findings_in(report: Str) -> Text {
  checked = json.parse(report).at("checked").text()
  report.replace(",\"checked\":{json.quote(checked)}", "")
}

pub fn checked_by(therapist: TestClient) -> Text {
  therapist.get("/setups/1/report").text_at("checked")
}

pub fn approval(checked: Str) -> Text { json.object().text("checked", checked).finish() }

// Publishes setup 1, and returns the status and the code of any refusal.
pub fn publish_as(therapist: TestClient, checked: Str) -> Text {
  reply = therapist.post("/setups/1/publish", approval(checked))
  if reply.status() == 409 { "409 {reply.text_at("code")}" } else { "{reply.status()}" }
}

// The first setup in README.md, as the server writes it.
pub const kart: Text = `{"name":"kart","sensors":[{"name":"tilt","device":{"low":-90,"high":90},`
  + `"practice":{"low":-10,"high":25},"rest":0}],`
  + `"steps":[{"name":"lean_right","stage":2,"inputs":["tilt"]},`
  + `{"name":"flipped","stage":1,"inputs":["tilt"]},`
  + `{"name":"lean_left","stage":2,"inputs":["flipped"]}],`
  + `"actions":[{"name":"right","signal":"lean_right"},{"name":"left","signal":"lean_left"}],`
  + `"intended_pairs":[]}`

// Returns a therapist.
pub fn install_kart_stages() -> TestClient {
  (ann, eve) = (hire("ann", "therapist"), hire("eve", "engineer"))
  _ = eve.post("/stages", stage_body("flip", `{"kind":"flip"}`))
  _ = eve.post("/stages", threshold_body("lean", 15))
  ann
}

pub const nothing_taken: Str = `{"taken":[],"left":[]}`

// The reply to a take that moves just the step `go`.
pub fn go_taken(from: Int, to: Int) -> Text {
  move =
    json.object().put("action", "go").put("step", "go").put("from", from).put("to", to).finish()
  "\{\"taken\":[{move}],\"left\":[]}"
}
