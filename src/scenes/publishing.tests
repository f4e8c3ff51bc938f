// Publishing a draft, and what becomes of the publication.
import json
import tasks
import server/db
import server/scenarios { kill, start }
import server/test_db
import ../bench { tilt_board }
import ../main { findings_in, install, set_stage, threshold_body, with_server }
import ../model
import ../reports

with main

test "a setup that fires an action at rest can't be published until it's mended" {
  with_server(() => {
    var board = tilt_board(-20, 20, rest: 15)
    (ann, _) = install(board)
    refusal = ann.post("/setups/1/publish", "")
    expect refusal.status() == 409
    expect refusal.text_at("code") == "fires_at_rest" and refusal.text_at("field") == "right"
    expect ann.get("/publications").int_at("items.size") == 0

    board.steps[1].level = ann.get("/setups/1/report").int_at("actions.0.suggestion.to")
    _ = ann.put("/setups/1", json.encode(board.design()))
    expect ann.post("/setups/1/publish", "").status() == 201
  })
}

test "a publication outlasts edits to its stages, and its draft" {
  with_server(() => {
    (ann, eve) = install(tilt_board(-20, 20))
    (published, report) = (ann.post("/setups/1/publish", ""), ann.get("/setups/1/report"))

    expect eve.put("/stages/2", threshold_body("renamed", 0)).status() == 200
    expect ann.get("/setups/1/report").json_at("actions.0.fires_at_rest") == "true"
    expect ann.post("/setups/1/publish", "").status() == 409
    expect ann.put("/setups/1", json.encode(tilt_board(0, 1).design())).status() == 200
    expect ann.delete("/setups/1").status() == 204
    kill()
    start([])

    expect eve.get("/publications/1").body == published.body
    expect eve.get("/publications/1/report").body == findings_in(report.body)
  })
}

test "the database refuses to change a publication, or to delete one or a stage" {
  with_server(() => {
    (ann, _) = install(tilt_board(-20, 20))
    published = ann.post("/setups/1/publish", "")
    with db.Pool = db.new_pool(), db.Db = test_db.of_scene() {
      expect db.transaction(tx => tx.execute("update stage set version = 9")) succeeds
      expect db.transaction(tx => tx.execute("update publication set setup_id = 9")) fails _
      expect db.transaction(tx => tx.execute("delete from publication")) fails _
      expect db.transaction(tx => tx.execute("truncate publication")) fails _
      expect db.transaction(tx => tx.execute("delete from stage")) fails _
    }

    expect ann.get("/publications/1").body == published.body
  })
}

type Near = Int where -2 <= it <= 2
type Edit = stage_level(Near) | own_level(Near?) | rest(Near) | tremor(Bool)
type Edits = List<Edit> where it.size <= 5

// It tries to publish after each edit. The levels and the rest are close, so that some of the edits
// make the setup fire at rest, and others mend it.
test "just the quiet setups are published, and each stays as it was" (edits: Edits) {
  set_time_limit(120s)
  with_server(() => {
    var board = tilt_board(-3, 3), published = List<(Text, Text)>()
    (ann, eve) = install(board)
    for change in edits {
      match change {
        :stage_level(level) => set_stage(edit board, eve, 2, level)
        :own_level(level) => board.steps[1].level = level.map(it => Int(it))
        :rest(reading) => board.sensors[0].rest = reading
        :tremor(shakes) => board.sensors[0].tremor = if shakes { 1 } else { 0 }
      }

      expect ann.put("/setups/1", json.encode(board.design())).status() == 200
      reply = ann.post("/setups/1/publish", "")
      if model.fired_at_rest(board).is_empty() {
        expect reply.status() == 201 and reply.json_at("assembly") == json.encode(board.assembly())
        published.push((reply.body, json.encode(reports.report_on(board.assembly()))))
      } else {
        expect reply.status() == 409 and reply.text_at("code") == "fires_at_rest"
      }
    }

    expect eve.get("/publications").int_at("items.size") == published.size
    for at, (body, report) in published {
      expect eve.get("/publications/{at + 1}").body == body
      expect eve.get("/publications/{at + 1}/report").body == report
    }
  })
}

// ## Races and retries

test "an edit that races with publishing can't get a restless setup published" {
  set_time_limit(120s)
  with_server(() => {
    (ann, eve) = install(tilt_board(-20, 20))
    delays = each([0ms, 0ms], [0ms, 2ms], [2ms, 0ms], [1s, 0ms])
    replies = tasks.map_index(2, i => {
      _ = tasks.sleep(delays[i])
      if i == 0 {
        ann.post("/setups/1/publish", "")
      } else {
        eve.put("/stages/2", threshold_body("right", 0))
      }
    })

    expect replies[1].status() == 200
    if replies[0].status() == 201 {
      expect ann.get("/publications/1").int_at("assembly.stages.1.adjustment.level") == 30
    } else {
      expect replies[0].text_at("code") == "fires_at_rest"
      expect ann.get("/publications").int_at("items.size") == 0
    }
  })
}

test "a retry doesn't publish twice, even if a reply is lost" {
  set_time_limit(120s)
  with_server(() => {
    ann = install(tilt_board(-20, 20)).0.with_header("idempotency-key", "k")
    _ = simulate(only: [:lost_reply], () => ann.post("/setups/1/publish", ""))
    expect ann.post("/setups/1/publish", "").status() == 201
    expect ann.get("/publications").int_at("items.size") == 1
  })
}
