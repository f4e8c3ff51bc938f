// The shared stages, and what their edits do to drafts.
import json
import tasks
import server/scenarios { anonymous }
import ../bench { Bench, either_way, scale }
import ../main {
  admin, approval, checked_by, hire, install, publish_as, stage_body, threshold_body, with_server,
}

with main

test "engineers maintain the stages, and everyone in the lab reads them" {
  with_server(() => {
    (ann, eve) = (hire("ann", "therapist"), hire("eve", "engineer"))
    expect eve.post("/stages", threshold_body("lean", 30)).int_at("version") == 1
    expect eve.put("/stages/1", threshold_body("lean", 25)).int_at("version") == 2
    for other in [ann, admin()] {
      expect other.post("/stages", threshold_body("mine", 1)).status() == 403
      expect other.put("/stages/1", threshold_body("lean", 1)).status() == 403
      expect other.get("/stages/1").int_at("adjustment.level") == 25
      expect other.get("/stages").int_at("items.size") == 1
    }

    expect anonymous().get("/stages").status() == 401
  })
}

test "a stage has a name of its own, sensible settings and a fixed kind" {
  with_server(() => {
    eve = hire("eve", "engineer")
    expect eve.post("/stages", threshold_body("lean", 30)).status() == 201
    expect eve.post("/stages", threshold_body("lean", 31)).status() == 409
    expect eve.post("/stages", threshold_body("For Mr. Smith", 30)).status() == 400
    expect eve.put("/stages/1", stage_body("lean", `{"kind":"flip"}`)).status() == 409
    expect eve.put("/stages/9", threshold_body("lean", 30)).status() == 404
    for bad in [
      `{"kind":"scale","percent":0}`,
      `{"kind":"limit","low":2,"high":1}`,
      `{"kind":"threshold","level":1.5}`,
      `{"kind":"threshold","level":1000000000001}`,
      `{"kind":"smooth"}`,
    ] {
      expect eve.post("/stages", stage_body("bad", bad)).status() == 400
    }
  })
}

test "an edit that takes another stage's name is refused, and changes nothing" {
  with_server(() => {
    eve = hire("eve", "engineer")
    for name in ["lean", "press"] { _ = eve.post("/stages", threshold_body(name, 30)) }
    expect eve.put("/stages/1", threshold_body("press", 25)).status() == 409
    stage = eve.get("/stages/1")
    expect stage.text_at("name") == "lean" and stage.int_at("adjustment.level") == 30
    expect stage.int_at("version") == 1
  })
}

test "edits that are made at once each get a version" {
  with_server(() => {
    eve = hire("eve", "engineer")
    _ = eve.post("/stages", threshold_body("lean", 30))
    versions =
      tasks.map_index(3, i => eve.put("/stages/1", threshold_body("lean", i)).int_at("version"))
    expect versions.sorted() == [2, 3, 4]
    expect versions[eve.get("/stages/1").int_at("adjustment.level")] == 4
  })
}

test "a stage's edit that makes a draft's signal too large is refused wherever the draft is used" {
  with_server(() => {
    var board = Bench {}
    board.sensor("load", 0, 1, device: either_way(100_000_000))
    board.step("large", scale(10_000), ["load"])
    board.step("larger", scale(100), ["large"])
    board.action("larger")
    (ann, eve) = install(board)
    checked = checked_by(ann)
    _ = eve.put("/stages/2", stage_body("larger", json.encode(scale(10_000))))
    expect publish_as(ann, checked) == "409 changed_since_report"
    expect ann.get("/setups/1/report").text_at("code") == "too_large"
    expect ann.post("/setups/1/trace", `{"readings":{}}`).text_at("code") == "too_large"
    expect ann.post("/setups/1/publish", "").text_at("code") == "too_large"
    expect ann.post("/setups/1/take", `{"note":"x"}`).status() == 400
    expect ann.post("/setups/1/take", approval(checked)).text_at("code") == "changed_since_report"
    refusal = ann.post("/setups/1/take", "")
    expect refusal.status() == 422 and refusal.text_at("code") == "too_large"
  })
}
