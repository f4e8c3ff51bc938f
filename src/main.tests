// These tests run the real server beside an empty database, on a simulated network and clock.
import json
import tasks
import server/db { Schema }
import server/scenarios { TestClient, anonymous, as_user, kill, start }
import server/test_db
import ./bench { Bench, item_grip, threshold, tilt_board }
import ./designs { Assembly, Stage }
import ./model
import ./reports

with main

pub fn with_server(scene: fn()) { test_db.run(main, database.Migrations.steps, scene) }

fn with_token(name: Str, token: Str) -> TestClient {
  as_user(name).with_header("authorization", "Bearer {token}")
}

pub fn admin() -> TestClient { with_token("admin", admin_token) }

pub fn hire(name: Str, role: Str) -> TestClient {
  body = json.object().text("name", name).text("role", role).finish()
  id = admin().post("/accounts", body).int_at("id")
  with_token(name, admin().post("/accounts/{id}/token", "").text_at("token"))
}

pub fn stage_body(name: Str, adjustment: Str) -> Text {
  "\{\"name\":{json.quote(name)},\"adjustment\":{adjustment}}"
}

pub fn threshold_body(name: Str, level: Int) -> Text {
  stage_body(name, json.object().put("kind", "threshold").put("level", level).finish())
}

// Adds the bench's stages, which get the same ids as on the bench, and its design as setup 1.
// Returns its therapist and an engineer.
pub fn install(board: Bench) -> (TestClient, TestClient) {
  (ann, eve) = (hire("ann", "therapist"), hire("eve", "engineer"))
  for stage in board.stages {
    expect eve.post("/stages", stage_body(stage.name, json.encode(stage.adjustment))).int_at("id")
      == stage.id
  }

  expect ann.post("/setups", json.encode(board.design())).int_at("id") == 1
  (ann, eve)
}

// A draft's report without its `checked`, which is how a publication's report reads.
pub fn findings_in(report: Str) -> Text {
  checked = json.parse(report).at("checked").text()
  report.replace(",\"checked\":{json.quote(checked)}", "")
}

pub fn checked_by(therapist: TestClient) -> Text {
  therapist.get("/setups/1/report").text_at("checked")
}

test "a setup that fires an action at rest can't be published until it's mended" {
  with_server(() => {
    var board = tilt_board(-20, 20, rest: 15)
    (ann, _) = install(board)
    refusal = ann.post("/setups/1/publish", "")
    expect refusal.status() == 409
    expect refusal.text_at("code") == "fires_at_rest" and refusal.text_at("field") == "right"
    expect ann.get("/publications").int_at("items.size") == 0

    board.steps[1].level = ann.get("/setups/1/report").int_at("actions.0.suggestion.to")
    _ = ann.put("/setups/1", json.encode(board.design()))
    expect ann.post("/setups/1/publish", "").status() == 201
  })
}

test "a publication outlasts edits to its stages, and its draft" {
  with_server(() => {
    (ann, eve) = install(tilt_board(-20, 20))
    (published, report) = (ann.post("/setups/1/publish", ""), ann.get("/setups/1/report"))

    expect eve.put("/stages/2", threshold_body("renamed", 0)).status() == 200
    expect ann.get("/setups/1/report").json_at("actions.0.fires_at_rest") == "true"
    expect ann.post("/setups/1/publish", "").status() == 409
    expect ann.put("/setups/1", json.encode(tilt_board(0, 1).design())).status() == 200
    expect ann.delete("/setups/1").status() == 204
    kill()
    start([])

    expect eve.get("/publications/1").body == published.body
    expect eve.get("/publications/1/report").body == findings_in(report.body)
  })
}

// `go` takes a tilt of 15, by stage 1. No step uses stage 2.
fn go_board(high: Int) -> Bench {
  var board = Bench {}
  board.sensor("tilt", 0, high)
  board.button("go", "tilt", 15)
  board.stages.push(Stage { id: 2, name: "spare", version: 1, adjustment: threshold(1) })
  board
}

test "a report's `checked` changes with the design and its stages, and with nothing else" {
  with_server(() => {
    (ann, eve) = install(go_board(25))
    first = checked_by(ann)
    expect eve.put("/stages/2", threshold_body("spare", 2)).status() == 200
    expect ann.put("/setups/1", json.pretty(json.encode(go_board(25).design()))).status() == 200
    kill()
    start([])
    expect checked_by(ann) == first

    expect eve.put("/stages/1", threshold_body("go", 15)).status() == 200
    second = checked_by(ann)
    expect ann.put("/setups/1", json.encode(go_board(24).design())).status() == 200
    expect Set.of([first, second, checked_by(ann)]).size == 3
  })
}

pub fn approval(checked: Str) -> Text { json.object().text("checked", checked).finish() }

// Publishes setup 1, and returns the status and the code of any refusal.
pub fn publish_as(therapist: TestClient, checked: Str) -> Text {
  reply = therapist.post("/setups/1/publish", approval(checked))
  if reply.status() == 409 { "409 {reply.text_at("code")}" } else { "{reply.status()}" }
}

test "a setup that has changed since its report isn't published" {
  with_server(() => {
    (ann, eve) = install(go_board(25))
    first = checked_by(ann)
    expect eve.put("/stages/2", threshold_body("spare", 2)).status() == 200
    expect ann.put("/setups/1", json.encode(go_board(25).design())).status() == 200
    expect publish_as(ann, first) == "201"

    published = ann.get("/publications").body
    for level in [30, 15] {
      expect eve.put("/stages/1", threshold_body("go", level)).status() == 200
      expect publish_as(ann, first) == "409 changed_since_report"
      expect ann.get("/publications").body == published
    }

    second = checked_by(ann)
    expect publish_as(ann, second) == "201"
    expect ann.put("/setups/1", json.encode(go_board(24).design())).status() == 200
    expect publish_as(ann, second) == "409 changed_since_report"

    third = checked_by(ann)
    expect eve.put("/stages/1", threshold_body("go", 0)).status() == 200
    expect publish_as(ann, third) == "409 changed_since_report"
    expect publish_as(ann, checked_by(ann)) == "409 fires_at_rest"
    expect ann.post("/setups/1/publish", "\{}").text_at("code") == "fires_at_rest"
  })
}

test "another tremor ends a `checked`, and a publication keeps its own" {
  with_server(() => {
    var board = item_grip(49)
    (ann, _) = install(board)
    checked = checked_by(ann)
    expect publish_as(ann, checked) == "201"

    board.sensors[0].tremor = 7
    expect ann.put("/setups/1", json.encode(board.design())).status() == 200
    expect publish_as(ann, checked) == "409 changed_since_report"
    expect ann.get("/publications/1").int_at("assembly.design.sensors.0.tremor") == 8
  })
}

pub const kart: Text = `{"name":"kart","sensors":[{"name":"tilt","device":{"low":-90,"high":90},`
  + `"practice":{"low":-10,"high":25},"rest":0}],`
  + `"steps":[{"name":"lean_right","stage":2,"inputs":["tilt"]},`
  + `{"name":"flipped","stage":1,"inputs":["tilt"]},`
  + `{"name":"lean_left","stage":2,"inputs":["flipped"]}],`
  + `"actions":[{"name":"right","signal":"lean_right"},{"name":"left","signal":"lean_left"}],`
  + `"intended_pairs":[]}`

// Returns a therapist.
pub fn install_kart_stages() -> TestClient {
  (ann, eve) = (hire("ann", "therapist"), hire("eve", "engineer"))
  _ = eve.post("/stages", stage_body("flip", `{"kind":"flip"}`))
  _ = eve.post("/stages", threshold_body("lean", 15))
  ann
}

test "a mistake in the body can't skip that check" {
  with_server(() => {
    (ann, _) = install(go_board(25))
    (bo, checked) = (hire("bo", "therapist"), checked_by(ann))
    for wrong in ["nonsense", "", checked[1..]] {
      expect publish_as(ann, wrong) == "409 changed_since_report"
    }

    for malformed in [
      `{"checked":5}`,
      `{"checked":null}`,
      `{"cheked":"x"}`,
      "\{\"checked\":\"x\",\"checked\":\"{checked}\"}",
      `{"checked":"x"`,
      `"x"`,
      "[]",
      "null",
      " ",
    ] {
      expect ann.post("/setups/1/publish", malformed).status() == 400
    }

    expect ann.post("/setups/1/publish", "checked=x", :form).status() == 400
    expect publish_as(bo, checked) == "404" and publish_as(bo, "nonsense") == "404"
    expect ann.get("/publications").int_at("items.size") == 0
    for body in ["", "\{}"] {
      for kind in [scenarios.BodyType.json, :form, :text] {
        expect ann.post("/setups/1/publish", body, kind).status() == 201
      }
    }
  })
}

type Near = Int where -2 <= it <= 2
type Edit = stage_level(Near) | own_level(Near?) | rest(Near) | tremor(Bool)
type Edits = List<Edit> where it.size <= 5

// It tries to publish after each edit. The levels and the rest are close, so that some of the edits
// make the setup fire at rest, and others mend it.
test "just the quiet setups are published, and each stays as it was" (edits: Edits) {
  set_time_limit(120s)
  with_server(() => {
    var board = tilt_board(-3, 3), published = List<(Text, Text)>()
    (ann, eve) = install(board)
    for change in edits {
      match change {
        :stage_level(level) => board.set_stage(eve, 2, level)
        :own_level(level) => board.steps[1].level = level.map(it => Int(it))
        :rest(reading) => board.sensors[0].rest = reading
        :tremor(shakes) => board.sensors[0].tremor = if shakes { 1 } else { 0 }
      }

      expect ann.put("/setups/1", json.encode(board.design())).status() == 200
      reply = ann.post("/setups/1/publish", "")
      if model.fired_at_rest(board).is_empty() {
        expect reply.status() == 201 and reply.json_at("assembly") == json.encode(board.assembly())
        published.push((reply.body, json.encode(reports.report_on(board.assembly()))))
      } else {
        expect reply.status() == 409 and reply.text_at("code") == "fires_at_rest"
      }
    }

    expect eve.get("/publications").int_at("items.size") == published.size
    for at, (body, report) in published {
      expect eve.get("/publications/{at + 1}").body == body
      expect eve.get("/publications/{at + 1}/report").body == report
    }
  })
}

type Revision =
  | used_stage(Near)
  | spare_stage(Near)
  | own_level(Near?)
  | practice(Near)
  | same_again

type Revisions = List<Revision> where it.size <= 4

// Gives a threshold stage a level, both on the bench and on the server.
fn Bench.set_stage(edit self, engineer: TestClient, id: Int, level: Int) {
  edit stage = @stages[id - 1]
  stage.adjustment = threshold(level)
  stage.version += 1
  expect engineer.put("/stages/{id}", threshold_body(stage.name, level)).status() == 200
}

fn go_assembly(board: Bench) -> Text {
  json.encode(Assembly { design: board.design(), stages: [board.stages[0]] })
}

// After each revision it reads a report, and then tries to publish with every report so far.
test "a report's `checked` publishes just the setup that it described" (revisions: Revisions) {
  set_time_limit(120s)
  with_server(() => {
    var board = go_board(25), published = 0
    (ann, eve) = install(board)
    var described: List<(Text, Text)> = [(checked_by(ann), go_assembly(board))]
    for revision in revisions {
      match revision {
        :used_stage(by) => board.set_stage(eve, 1, 15 + by)
        :spare_stage(by) => board.set_stage(eve, 2, by)
        :own_level(by) => board.steps[0].level = by.map(it => 15 + it)
        :practice(by) => board.sensors[0].practice.high = 25 + by
        :same_again => {}
      }

      expect ann.put("/setups/1", json.encode(board.design())).status() == 200
      described.push_unique((checked_by(ann), go_assembly(board)))
      for (checked, assembly) in described {
        if assembly != go_assembly(board) {
          expect publish_as(ann, checked) == "409 changed_since_report"
          continue
        }

        expect publish_as(ann, checked) == "201"
        published += 1
        expect ann.get("/publications/{published}").json_at("assembly") == assembly
      }
    }

    expect ann.get("/publications").int_at("items.size") == published
  })
}

// The edits may land during the report, between it and publishing, during that, or afterward.
test "edits that race with checking and publishing never get into the publication unreported" {
  set_time_limit(120s)
  with_server(() => {
    (ann, eve) = install(go_board(25))
    delay = each(0ms, 5ms, 10ms, 15ms, 20ms, 25ms, 1s)
    _ = simulate(only: [], () => tasks.map_index(3, i => {
      if i == 0 { return check_and_publish(ann) }
      _ = tasks.sleep(delay)
      reply = if i == 1 {
        eve.put("/stages/1", threshold_body("go", 30))
      } else {
        ann.put("/setups/1", json.encode(go_board(14).design()))
      }

      expect reply.status() == 200
    }))
  })
}

fn check_and_publish(therapist: TestClient) {
  report = therapist.get("/setups/1/report")
  answer = publish_as(therapist, report.text_at("checked"))
  if answer == "201" {
    expect therapist.get("/publications/1/report").body == findings_in(report.body)
  } else {
    expect answer == "409 changed_since_report"
    expect therapist.get("/publications").int_at("items.size") == 0
  }
}

test "the database refuses to change a publication, or to delete one or a stage" {
  with_server(() => {
    (ann, _) = install(tilt_board(-20, 20))
    published = ann.post("/setups/1/publish", "")
    with db.Pool = db.new_pool(), db.Db = test_db.of_scene() {
      expect db.transaction(tx => tx.execute("update stage set version = 9")) succeeds
      expect db.transaction(tx => tx.execute("update publication set setup_id = 9")) fails _
      expect db.transaction(tx => tx.execute("delete from publication")) fails _
      expect db.transaction(tx => tx.execute("truncate publication")) fails _
      expect db.transaction(tx => tx.execute("delete from stage")) fails _
    }

    expect ann.get("/publications/1").body == published.body
  })
}

test "an edit that races with publishing can't get a restless setup published" {
  set_time_limit(120s)
  with_server(() => {
    (ann, eve) = install(tilt_board(-20, 20))
    delays = each([0ms, 0ms], [0ms, 2ms], [2ms, 0ms], [1s, 0ms])
    replies = tasks.map_index(2, i => {
      _ = tasks.sleep(delays[i])
      if i == 0 {
        ann.post("/setups/1/publish", "")
      } else {
        eve.put("/stages/2", threshold_body("right", 0))
      }
    })

    expect replies[1].status() == 200
    if replies[0].status() == 201 {
      expect ann.get("/publications/1").int_at("assembly.stages.1.adjustment.level") == 30
    } else {
      expect replies[0].text_at("code") == "fires_at_rest"
      expect ann.get("/publications").int_at("items.size") == 0
    }
  })
}

test "a retry doesn't publish twice, even if a reply is lost" {
  set_time_limit(120s)
  with_server(() => {
    ann = install(tilt_board(-20, 20)).0.with_header("idempotency-key", "k")
    _ = simulate(only: [:lost_reply], () => ann.post("/setups/1/publish", ""))
    expect ann.post("/setups/1/publish", "").status() == 201
    expect ann.get("/publications").int_at("items.size") == 1
  })
}

// ## Taking suggestions

pub const nothing_taken: Str = `{"taken":[],"left":[]}`

test "taking the kart's suggestion changes one level, in that draft alone" {
  with_server(() => {
    ann = install_kart_stages()
    for _ in 0..2 { _ = ann.post("/setups", kart) }
    (published, lean) = (ann.post("/setups/1/publish", ""), ann.get("/stages/2"))
    reply = ann.post("/setups/1/take", "")
    expect reply.status() == 200
    expect reply.body
      == `{"taken":[{"action":"left","step":"lean_left","from":15,"to":10}],"left":[]}`
    expect ann.get("/setups/1").json_at("design")
      == kart.replace(`["flipped"]`, `["flipped"],"level":10`)
    expect ann.get("/setups/2").json_at("design") == kart
    expect ann.get("/stages/2").body == lean.body
    expect ann.get("/publications/1").body == published.body
    expect ann.get("/publications").int_at("items.size") == 1

    checked = checked_by(ann)
    expect ann.post("/setups/1/take", approval(checked)).body == nothing_taken
    expect publish_as(ann, checked) == "201"
  })
}

const roll_and_grip_taken: Text = `{"taken":[{"action":"left","step":"left","from":15,"to":7},`
  + `{"action":"item","step":"item","from":30,"to":49}],"left":[]}`

test "a setup that fires at rest can be published once its suggestions are taken" {
  with_server(() => {
    (ann, _) = install(bench.roll_and_grip())
    checked = checked_by(ann)
    expect publish_as(ann, checked) == "409 fires_at_rest"
    expect ann.post("/setups/1/take", each("", "\{}", approval(checked))).body
      == roll_and_grip_taken
    expect not ann.get("/setups/1/report").json_at("actions").contains("suggestion")
    expect publish_as(ann, checked_by(ann)) == "201"
  })
}

test "a repeated take gets the first reply, and a new one takes the new suggestions" {
  with_server(() => {
    (ann, _) = install(bench.lift_and_pull())
    (keyed, body) = (ann.with_header("idempotency-key", "k"), each("", approval(checked_by(ann))))
    for _ in 0..2 {
      expect keyed.post("/setups/1/take", body).body
        == `{"taken":[{"action":"lift","step":"lift","from":100,"to":60}],`
          + `"left":[{"action":"pull","step":"lift","from":100,"to":40}]}`
      expect ann.get("/setups/1").int_at("design.steps.1.level") == 60
    }

    expect ann.post("/setups/1/take", "").body
      == `{"taken":[{"action":"pull","step":"lift","from":60,"to":40}],"left":[]}`

    _ = ann.delete("/setups/1")
    expect keyed.post("/setups/1/take", body).text_at("code") == "already_done"
  })
}

test "a take that's refused changes nothing, and leaves its key free" {
  with_server(() => {
    (ann, eve) = install(bench.roll_and_grip())
    (bo, keyed) = (hire("bo", "therapist"), ann.with_header("idempotency-key", "k"))
    (draft, stale) = (ann.get("/setups/1"), approval(checked_by(ann)))
    expect eve.put("/stages/1", threshold_body("right", 16)).status() == 200

    refusal = keyed.post("/setups/1/take", stale)
    expect refusal.status() == 409 and refusal.text_at("code") == "changed_since_report"
    malformed = [`{"checked":null}`, `{"note":"x"}`, `{"checked":"x","note":"x"}`, " "]
    for body in malformed { expect keyed.post("/setups/1/take", body).status() == 400 }

    for (other, status) in [(bo, 404), (eve, 403), (admin(), 403), (anonymous(), 401)] {
      for body in ["", stale, malformed[0]] {
        expect other.post("/setups/1/take", body).status() == status
      }
    }

    expect ann.get("/setups/1").body == draft.body
    expect keyed.post("/setups/1/take", "").body == roll_and_grip_taken
  })
}

pub fn go_taken(from: Int, to: Int) -> Text {
  move =
    json.object().put("action", "go").put("step", "go").put("from", from).put("to", to).finish()
  "\{\"taken\":[{move}],\"left\":[]}"
}

// Makes two calls at nearly the same time. The second may land at any point of the first.
fn race(first: fn() -> Text, second: fn() -> Text) -> List<Text> {
  delays = each([5ms, 0ms], [0ms, 0ms], [0ms, 2ms], [0ms, 5ms], [0ms, 10ms], [0ms, 15ms], [0ms, 1s])
  simulate(only: [], () => tasks.map_index(2, i => {
    _ = tasks.sleep(delays[i])
    if i == 0 { first() } else { second() }
  }))
}

// Returns the body, or the code of a 409.
fn take_with(therapist: TestClient, body: Str) -> Text {
  reply = therapist.post("/setups/1/take", body)
  if reply.status() == 409 { reply.text_at("code") } else { reply.body }
}

test "an edit that races with a take is never lost" {
  set_time_limit(120s)
  with_server(() => {
    (ann, _) = install(go_board(10))
    body = each("", approval(checked_by(ann)))
    var edited = go_board(12)
    replies = race(
      () => take_with(ann, body),
      () => "{ann.put("/setups/1", json.encode(edited.design())).status()}",
    )

    expect replies[1] == "200"
    if replies[0] != go_taken(15, 10) {  // The edit came first.
      expect replies[0] == if body == "" { go_taken(15, 12) } else { "changed_since_report" }
      if body == "" { edited.steps[0].level = 12 }
    }

    expect ann.get("/setups/1").json_at("design") == json.encode(edited.design())
  })
}

test "a take that races with a stage's edit goes by one version of it" {
  set_time_limit(120s)
  with_server(() => {
    var board = go_board(10)
    (ann, eve) = install(board)
    body = each("", approval(checked_by(ann)))
    replies = race(
      () => take_with(ann, body),
      () => "{eve.put("/stages/1", threshold_body("go", 8)).status()}",
    )

    expect replies[1] == "200"
    if replies[0] == go_taken(15, 10) {
      board.steps[0].level = 10
    } else {
      expect replies[0] == if body == "" { nothing_taken } else { "changed_since_report" }
    }

    expect ann.get("/setups/1").json_at("design") == json.encode(board.design())
  })
}

test "two takes at once go one after the other, unless they have the same key" {
  set_time_limit(120s)
  with_server(() => {
    (ann, _) = install(go_board(10))
    (client, body, second) = each(
      (ann, "", "{nothing_taken}"),
      (ann, approval(checked_by(ann)), "changed_since_report"),
      (ann.with_header("idempotency-key", "k"), "", go_taken(15, 10)),
    )

    replies = race(() => take_with(client, body), () => take_with(client, body))
    expect Set.of(replies) == Set.of([go_taken(15, 10), second])
    expect ann.get("/setups/1").int_at("design.steps.0.level") == 10
  })
}

test "a retry doesn't take twice, even if a reply is lost" {
  set_time_limit(120s)
  with_server(() => {
    ann = install(bench.lift_and_pull()).0.with_header("idempotency-key", "k")
    _ = simulate(only: [:lost_reply], () => ann.post("/setups/1/take", ""))
    expect ann.post("/setups/1/take", "").int_at("taken.0.to") == 60
    expect ann.get("/setups/1").int_at("design.steps.1.level") == 60
  })
}
