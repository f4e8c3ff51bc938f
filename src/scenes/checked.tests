// A report's `checked`, and how publishing holds a draft to it. For a take's, see taking.tests.
import json
import tasks
import server/scenarios { TestClient, kill, start }
import ../bench { Bench, go_board, item_grip }
import ../designs { Assembly }
import ../main {
  approval, checked_by, findings_in, hire, install, install_kart_stages, kart, publish_as,
  set_stage, threshold_body, with_server,
}

with main

test "a report's `checked` changes with the design and its stages, and with nothing else" {
  with_server(() => {
    (ann, eve) = install(go_board(25))
    first = checked_by(ann)
    expect eve.put("/stages/2", threshold_body("spare", 2)).status() == 200
    expect ann.put("/setups/1", json.pretty(json.encode(go_board(25).design()))).status() == 200
    kill()
    start([])
    expect checked_by(ann) == first

    expect eve.put("/stages/1", threshold_body("go", 15)).status() == 200
    second = checked_by(ann)
    expect ann.put("/setups/1", json.encode(go_board(24).design())).status() == 200
    expect Set.of([first, second, checked_by(ann)]).size == 3
  })
}

test "a setup that has changed since its report isn't published" {
  with_server(() => {
    (ann, eve) = install(go_board(25))
    first = checked_by(ann)
    expect eve.put("/stages/2", threshold_body("spare", 2)).status() == 200
    expect ann.put("/setups/1", json.encode(go_board(25).design())).status() == 200
    expect publish_as(ann, first) == "201"

    published = ann.get("/publications").body
    for level in [30, 15] {
      expect eve.put("/stages/1", threshold_body("go", level)).status() == 200
      expect publish_as(ann, first) == "409 changed_since_report"
      expect ann.get("/publications").body == published
    }

    second = checked_by(ann)
    expect publish_as(ann, second) == "201"
    expect ann.put("/setups/1", json.encode(go_board(24).design())).status() == 200
    expect publish_as(ann, second) == "409 changed_since_report"

    third = checked_by(ann)
    expect eve.put("/stages/1", threshold_body("go", 0)).status() == 200
    expect publish_as(ann, third) == "409 changed_since_report"
    expect publish_as(ann, checked_by(ann)) == "409 fires_at_rest"
    expect ann.post("/setups/1/publish", "\{}").text_at("code") == "fires_at_rest"
  })
}

test "a `checked` is good for another draft with the same design, and not under another name" {
  with_server(() => {
    ann = install_kart_stages()
    for body in [kart, kart, kart.replace(`"kart"`, `"kart2"`)] { _ = ann.post("/setups", body) }
    first = approval(checked_by(ann))
    published = ann.post("/setups/2/publish", first)
    expect published.status() == 201 and published.int_at("setup_id") == 2
    refusal = ann.post("/setups/3/publish", first)
    expect refusal.status() == 409 and refusal.text_at("code") == "changed_since_report"
  })
}

test "another tremor ends a `checked`, and a publication keeps its own" {
  with_server(() => {
    var board = item_grip(49)
    (ann, _) = install(board)
    checked = checked_by(ann)
    expect publish_as(ann, checked) == "201"

    board.sensors[0].tremor = 7
    expect ann.put("/setups/1", json.encode(board.design())).status() == 200
    expect publish_as(ann, checked) == "409 changed_since_report"
    expect ann.get("/publications/1").int_at("assembly.design.sensors.0.tremor") == 8
  })
}

test "a wrong or malformed `checked` is refused, and only a body with none skips the check" {
  with_server(() => {
    (ann, _) = install(go_board(25))
    (bo, checked) = (hire("bo", "therapist"), checked_by(ann))
    for wrong in ["nonsense", "", checked[1..]] {
      expect publish_as(ann, wrong) == "409 changed_since_report"
    }

    for malformed in [
      `{"checked":5}`,
      `{"checked":null}`,
      `{"cheked":"x"}`,
      "\{\"checked\":\"x\",\"checked\":\"{checked}\"}",
      `{"checked":"x"`,
      `"x"`,
      "[]",
      "null",
      " ",
    ] {
      expect ann.post("/setups/1/publish", malformed).status() == 400
    }

    expect ann.post("/setups/1/publish", "checked=x", :form).status() == 400
    expect publish_as(bo, checked) == "404" and publish_as(bo, "nonsense") == "404"
    expect ann.get("/publications").int_at("items.size") == 0
    for body in ["", "\{}"] {
      for kind in [scenarios.BodyType.json, :form, :text] {
        expect ann.post("/setups/1/publish", body, kind).status() == 201
      }
    }
  })
}

// ## Any edits, at any time

type Near = Int where -2 <= it <= 2

type Revision =
  | used_stage(Near)
  | spare_stage(Near)
  | own_level(Near?)
  | practice(Near)
  | same_again

type Revisions = List<Revision> where it.size <= 4

fn go_assembly(board: Bench) -> Text {
  json.encode(Assembly { design: board.design(), stages: [board.stages[0]] })
}

// After each revision it reads a report, and then tries to publish with every report so far.
test "a report's `checked` publishes just the setup that it described" (revisions: Revisions) {
  set_time_limit(120s)
  with_server(() => {
    var board = go_board(25), published = 0
    (ann, eve) = install(board)
    var described: List<(Text, Text)> = [(checked_by(ann), go_assembly(board))]
    for revision in revisions {
      match revision {
        :used_stage(by) => set_stage(edit board, eve, 1, 15 + by)
        :spare_stage(by) => set_stage(edit board, eve, 2, by)
        :own_level(by) => board.steps[0].level = by.map(it => 15 + it)
        :practice(by) => board.sensors[0].practice.high = 25 + by
        :same_again => {}
      }

      expect ann.put("/setups/1", json.encode(board.design())).status() == 200
      described.push_unique((checked_by(ann), go_assembly(board)))
      for (checked, assembly) in described {
        if assembly != go_assembly(board) {
          expect publish_as(ann, checked) == "409 changed_since_report"
          continue
        }

        expect publish_as(ann, checked) == "201"
        published += 1
        expect ann.get("/publications/{published}").json_at("assembly") == assembly
      }
    }

    expect ann.get("/publications").int_at("items.size") == published
  })
}

// The edits may land during the report, between it and publishing, during that, or afterward.
test "edits that race with checking and publishing never get into the publication unreported" {
  set_time_limit(120s)
  with_server(() => {
    (ann, eve) = install(go_board(25))
    delay = each(0ms, 5ms, 10ms, 15ms, 20ms, 25ms, 1s)
    _ = simulate(only: [], () => tasks.map_index(3, i => {
      if i == 0 { return check_and_publish(ann) }
      _ = tasks.sleep(delay)
      reply = if i == 1 {
        eve.put("/stages/1", threshold_body("go", 30))
      } else {
        ann.put("/setups/1", json.encode(go_board(14).design()))
      }

      expect reply.status() == 200
    }))
  })
}

fn check_and_publish(therapist: TestClient) {
  report = therapist.get("/setups/1/report")
  answer = publish_as(therapist, report.text_at("checked"))
  if answer == "201" {
    expect therapist.get("/publications/1/report").body == findings_in(report.body)
  } else {
    expect answer == "409 changed_since_report"
    expect therapist.get("/publications").int_at("items.size") == 0
  }
}
