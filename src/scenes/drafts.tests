// Saving a draft, and tracing readings through it.
import json
import ../bench { item_grip, tilt_board }
import ../main {
  findings_in, hire, install, install_kart_stages, kart, threshold_body, with_server,
}
import ../model
import ../reports

with main

test "a draft is refused if it's miswired, rests outside its range or has patient details" {
  with_server(() => {
    (ann, _) = install(tilt_board(-20, 20))
    good = json.encode(tilt_board(-20, 20).design())
    miswired = good.replace(`["doubled"]`, `["tripled"]`)
    for reply in [ann.post("/setups", miswired), ann.put("/setups/1", miswired)] {
      expect reply.status() == 422
      expect reply.text_at("code") == "unknown_signal" and reply.text_at("field") == "tripled"
    }

    expect ann.post("/setups", good.replace(`"rest":0`, `"rest":21`)).status() == 400
    expect ann.post("/setups", good.replace(`"high":20`, `"high":101`)).status() == 400
    expect ann.post("/setups", good.replace(`"rest":0`, `"rest":0,"patient":"Al"`)).status() == 400
    expect ann.get("/setups").int_at("items.size") == 1
    expect ann.get("/setups/1").json_at("design") == good
  })
}

// It's written as text, since a Design can't hold what's past its limits.
fn sized_setup(name: Str = "x", sensors: Int = 1, actions: Int = 1, device: Int = 1) -> Text {
  sensor = `{"name":"NAME","device":{"low":0,"high":HIGH},"practice":{"low":0,"high":1},"rest":0}`
  `{"name":"NAME","sensors":[SENSORS],"steps":[],"actions":[ACTIONS]}`
    .replace("NAME", name)
    .replace("SENSORS", numbered(sensor.replace("HIGH", "{device}"), sensors))
    .replace("ACTIONS", numbered(`{"name":"NAME","signal":"part0"}`, actions))
}

fn numbered(part: Str, count: Int) -> Text {
  List.filled_by(count, at => part.replace("NAME", "part{at}")).join(",")
}

test "a draft's name, sensors, actions and readings go up to their limits, and no further" {
  with_server(() => {
    ann = hire("ann", "therapist")
    for (body, status) in [
      (sized_setup(name: "x".repeat(40)), 201),
      (sized_setup(name: "x".repeat(41)), 400),
      (sized_setup(name: ""), 400),
      (sized_setup(sensors: 16), 201),
      (sized_setup(sensors: 17), 400),
      (sized_setup(actions: 24), 201),
      (sized_setup(actions: 25), 400),
      (sized_setup(actions: 0), 400),
      (sized_setup(device: 100_000_000), 201),
      (sized_setup(device: 100_000_001), 400),
    ] {
      expect ann.post("/setups", body).status() == status
    }
  })
}

test "a tremor is a whole number that keeps the shake of rest inside the practice range" {
  with_server(() => {
    (ann, _) = install(item_grip(49))
    good = json.encode(item_grip(49).design())
    for bad in ["-1", "1.5", `"8"`, "21", "null"] {
      body = good.replace(`"tremor":8`, "\"tremor\":{bad}")
      expect ann.post("/setups", body).status() == 400
      expect ann.put("/setups/1", body).status() == 400
    }

    expect ann.put("/setups/1", good.replace(`"high":300`, `"high":47`)).status() == 400
    expect ann.put("/setups/1", good.replace(`"tremor":8`, `"tremor":20`)).status() == 200
    expect ann.get("/setups/1").int_at("design.sensors.0.tremor") == 20

    // A shake stops at the device's ends.
    whole = good.replace(`"low":20,"high":300`, `"low":0,"high":1023`)
    for (tremor, status) in [(100_000_000, 200), (100_000_001, 400)] {
      body = whole.replace(`"tremor":8`, "\"tremor\":{tremor}")
      expect ann.put("/setups/1", body).status() == status
    }
  })
}

test "a random setup is saved, loaded and reported on as it was given" (seed: u32) {
  set_time_limit(120s)
  board = model.random_bench(seed)
  with_server(() => {
    (ann, _) = install(board)
    expect ann.get("/setups/1").json_at("design") == json.encode(board.design())
    expect findings_in(ann.get("/setups/1/report").body)
      == json.encode(reports.report_on(board.assembly()))

    readings = board.sensors.map(sensor => Int(sensor.practice.high))
    by_name = Map.of(board.sensors, sensor => ("{sensor.name}", Int(sensor.practice.high)))
    trace = ann.post("/setups/1/trace", json.object().put("readings", by_name).finish())
    expect trace.json_at("signals") == json.encode(model.values(board, readings))
    expect trace.json_at("fired") == json.encode(model.fired(board, readings))
  })
}

// ## Traces

test "a draft follows readings to actions, through its stages as they are now" {
  with_server(() => {
    (ann, eve) = install(tilt_board(-20, 20))
    expect ann.post("/setups/1/trace", `{"readings":{"tilt":15}}`).body
      == `{"signals":{"tilt":15,"doubled":30,"right":1,"flipped":-15,"left":0},"fired":["right"]}`
    expect ann.post("/setups/1/trace", `{"readings":{}}`).json_at("fired") == "[]"
    expect ann.post("/setups/1/trace", `{"readings":{"tilt":101}}`).text_at("code")
      == "out_of_range"
    expect ann.post("/setups/1/trace", `{"readings":{"left":1}}`).text_at("code")
      == "unknown_sensor"

    _ = eve.put("/stages/2", threshold_body("right", 31))
    expect ann.post("/setups/1/trace", `{"readings":{"tilt":15}}`).json_at("fired") == "[]"
  })
}

test "a trace may go beyond the practice range, as far as the device does" {
  with_server(() => {
    ann = install_kart_stages()
    _ = ann.post("/setups", kart)
    for (tilt, fired) in [(90, `["right"]`), (-90, `["left"]`)] {
      expect ann.post("/setups/1/trace", tilted(tilt)).json_at("fired") == fired
    }

    for tilt in [91, -91] {
      refusal = ann.post("/setups/1/trace", tilted(tilt))
      expect refusal.status() == 422
      expect refusal.text_at("code") == "out_of_range" and refusal.text_at("field") == "tilt"
    }
  })
}

fn tilted(tilt: Int) -> Text {
  json.object().object("readings", json.object().put("tilt", tilt)).finish()
}
