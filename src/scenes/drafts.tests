// Saving a draft, and tracing readings through it.
import json
import ../bench { item_grip, tilt_board }
import ../main { findings_in, install, threshold_body, with_server }
import ../model
import ../reports

with main

test "a draft is refused if it's miswired, rests outside its range or has patient details" {
  with_server(() => {
    (ann, _) = install(tilt_board(-20, 20))
    good = json.encode(tilt_board(-20, 20).design())
    miswired = good.replace(`["doubled"]`, `["tripled"]`)
    for reply in [ann.post("/setups", miswired), ann.put("/setups/1", miswired)] {
      expect reply.status() == 422
      expect reply.text_at("code") == "unknown_signal" and reply.text_at("field") == "tripled"
    }

    expect ann.post("/setups", good.replace(`"rest":0`, `"rest":21`)).status() == 400
    expect ann.post("/setups", good.replace(`"high":20`, `"high":101`)).status() == 400
    expect ann.post("/setups", good.replace(`"rest":0`, `"rest":0,"patient":"Al"`)).status() == 400
    expect ann.get("/setups").int_at("items.size") == 1
    expect ann.get("/setups/1").json_at("design") == good
  })
}

test "a tremor is a whole number that keeps the shake of rest inside the practice range" {
  with_server(() => {
    (ann, _) = install(item_grip(49))
    good = json.encode(item_grip(49).design())
    for bad in ["-1", "1.5", `"8"`, "21", "null"] {
      body = good.replace(`"tremor":8`, "\"tremor\":{bad}")
      expect ann.post("/setups", body).status() == 400
      expect ann.put("/setups/1", body).status() == 400
    }

    expect ann.put("/setups/1", good.replace(`"high":300`, `"high":47`)).status() == 400
    expect ann.put("/setups/1", good.replace(`"tremor":8`, `"tremor":20`)).status() == 200
    expect ann.get("/setups/1").int_at("design.sensors.0.tremor") == 20

    // A shake stops at the device's ends.
    whole = good.replace(`"low":20,"high":300`, `"low":0,"high":1023`)
    for (tremor, status) in [(100_000_000, 200), (100_000_001, 400)] {
      body = whole.replace(`"tremor":8`, "\"tremor\":{tremor}")
      expect ann.put("/setups/1", body).status() == status
    }
  })
}

test "a random setup is saved, loaded and reported on as it was given" (seed: u32) {
  set_time_limit(120s)
  board = model.random_bench(seed)
  with_server(() => {
    (ann, _) = install(board)
    expect ann.get("/setups/1").json_at("design") == json.encode(board.design())
    expect findings_in(ann.get("/setups/1/report").body)
      == json.encode(reports.report_on(board.assembly()))

    readings = board.sensors.map(sensor => Int(sensor.practice.high))
    by_name = Map.of(board.sensors, sensor => ("{sensor.name}", Int(sensor.practice.high)))
    trace = ann.post("/setups/1/trace", json.object().put("readings", by_name).finish())
    expect trace.json_at("signals") == json.encode(model.values(board, readings))
    expect trace.json_at("fired") == json.encode(model.fired(board, readings))
  })
}

// ## Traces

test "a draft follows readings to actions, through its stages as they are now" {
  with_server(() => {
    (ann, eve) = install(tilt_board(-20, 20))
    expect ann.post("/setups/1/trace", `{"readings":{"tilt":15}}`).body
      == `{"signals":{"tilt":15,"doubled":30,"right":1,"flipped":-15,"left":0},"fired":["right"]}`
    expect ann.post("/setups/1/trace", `{"readings":{}}`).json_at("fired") == "[]"
    expect ann.post("/setups/1/trace", `{"readings":{"tilt":101}}`).text_at("code")
      == "out_of_range"
    expect ann.post("/setups/1/trace", `{"readings":{"left":1}}`).text_at("code")
      == "unknown_sensor"

    _ = eve.put("/stages/2", threshold_body("right", 31))
    expect ann.post("/setups/1/trace", `{"readings":{"tilt":15}}`).json_at("fired") == "[]"
  })
}
