// Taking a report's suggestions for actions.
import json
import tasks
import server/scenarios { TestClient, anonymous }
import ../bench { go_board, plain_grip }
import ../main {
  admin, approval, checked_by, go_taken, hire, install, install_kart_stages, kart, nothing_taken,
  publish_as, threshold_body, with_server,
}

with main

test "taking the kart's suggestion changes one level, in that draft alone" {
  with_server(() => {
    ann = install_kart_stages()
    for _ in 0..2 { _ = ann.post("/setups", kart) }
    (published, lean) = (ann.post("/setups/1/publish", ""), ann.get("/stages/2"))
    reply = ann.post("/setups/1/take", "")
    expect reply.status() == 200
    expect reply.body
      == `{"taken":[{"action":"left","step":"lean_left","from":15,"to":10}],"left":[]}`
    expect ann.get("/setups/1").json_at("design")
      == kart.replace(`["flipped"]`, `["flipped"],"level":10`)
    expect ann.get("/setups/2").json_at("design") == kart
    expect ann.get("/stages/2").body == lean.body
    expect ann.get("/publications/1").body == published.body
    expect ann.get("/publications").int_at("items.size") == 1

    checked = checked_by(ann)
    expect ann.post("/setups/1/take", approval(checked)).body == nothing_taken
    expect publish_as(ann, checked) == "201"
  })
}

const roll_and_grip_taken: Text = `{"taken":[{"action":"left","step":"left","from":15,"to":7},`
  + `{"action":"item","step":"item","from":30,"to":49}],"left":[]}`

test "a setup that fires at rest can be published once its suggestions are taken" {
  with_server(() => {
    (ann, _) = install(bench.roll_and_grip())
    checked = checked_by(ann)
    expect publish_as(ann, checked) == "409 fires_at_rest"
    expect ann.post("/setups/1/take", each("", "\{}", approval(checked))).body
      == roll_and_grip_taken
    expect not ann.get("/setups/1/report").json_at("actions").contains("suggestion")
    expect publish_as(ann, checked_by(ann)) == "201"
  })
}

test "a take may make two actions fire together, which the next report flags" {
  with_server(() => {
    var board = plain_grip(50)
    for (name, level) in [("a", 60), ("b", 70)] { board.button(name, "grip", level) }
    (ann, _) = install(board)
    expect ann.get("/setups/1/report").json_at("unintended_pairs") == "[]"
    expect ann.post("/setups/1/take", "").body
      == `{"taken":[{"action":"a","step":"a","from":60,"to":50},`
        + `{"action":"b","step":"b","from":70,"to":50}],"left":[]}`
    expect ann.get("/setups/1/report").json_at("unintended_pairs")
      == `[{"actions":["a","b"],"verdict":"reachable","example":{"grip":50}}]`
  })
}

test "a take that's refused changes nothing, and leaves its key free" {
  with_server(() => {
    (ann, eve) = install(bench.roll_and_grip())
    (bo, keyed) = (hire("bo", "therapist"), ann.with_header("idempotency-key", "k"))
    (draft, stale) = (ann.get("/setups/1"), approval(checked_by(ann)))
    expect eve.put("/stages/1", threshold_body("right", 16)).status() == 200

    refusal = keyed.post("/setups/1/take", stale)
    expect refusal.status() == 409 and refusal.text_at("code") == "changed_since_report"
    malformed = [`{"checked":null}`, `{"note":"x"}`, `{"checked":"x","note":"x"}`, " "]
    for body in malformed { expect keyed.post("/setups/1/take", body).status() == 400 }

    for (other, status) in [(bo, 404), (eve, 403), (admin(), 403), (anonymous(), 401)] {
      for body in ["", stale, malformed[0]] {
        expect other.post("/setups/1/take", body).status() == status
      }
    }

    expect ann.get("/setups/1").body == draft.body
    expect keyed.post("/setups/1/take", "").body == roll_and_grip_taken
  })
}

// ## Races and retries

test "a repeated take gets the first reply, and a new one takes the new suggestions" {
  with_server(() => {
    (ann, _) = install(bench.lift_and_pull())
    (keyed, body) = (ann.with_header("idempotency-key", "k"), each("", approval(checked_by(ann))))
    for _ in 0..2 {
      expect keyed.post("/setups/1/take", body).body
        == `{"taken":[{"action":"lift","step":"lift","from":100,"to":60}],`
          + `"left":[{"action":"pull","step":"lift","from":100,"to":40}]}`
      expect ann.get("/setups/1").int_at("design.steps.1.level") == 60
    }

    expect ann.post("/setups/1/take", "").body
      == `{"taken":[{"action":"pull","step":"lift","from":60,"to":40}],"left":[]}`

    _ = ann.delete("/setups/1")
    expect keyed.post("/setups/1/take", body).text_at("code") == "already_done"
  })
}

test "a retry doesn't take twice, even if a reply is lost" {
  set_time_limit(120s)
  with_server(() => {
    ann = install(bench.lift_and_pull()).0.with_header("idempotency-key", "k")
    _ = simulate(only: [:lost_reply], () => ann.post("/setups/1/take", ""))
    expect ann.post("/setups/1/take", "").int_at("taken.0.to") == 60
    expect ann.get("/setups/1").int_at("design.steps.1.level") == 60
  })
}

// Makes two calls at nearly the same time. The second may land at any point of the first.
fn race(first: fn() -> Text, second: fn() -> Text) -> List<Text> {
  delays = each([5ms, 0ms], [0ms, 0ms], [0ms, 2ms], [0ms, 5ms], [0ms, 10ms], [0ms, 15ms], [0ms, 1s])
  simulate(only: [], () => tasks.map_index(2, i => {
    _ = tasks.sleep(delays[i])
    if i == 0 { first() } else { second() }
  }))
}

// Returns the body, or the code of a 409.
fn take_with(therapist: TestClient, body: Str) -> Text {
  reply = therapist.post("/setups/1/take", body)
  if reply.status() == 409 { reply.text_at("code") } else { reply.body }
}

test "an edit that races with a take is never lost" {
  set_time_limit(120s)
  with_server(() => {
    (ann, _) = install(go_board(10))
    body = each("", approval(checked_by(ann)))
    var edited = go_board(12)
    replies = race(
      () => take_with(ann, body),
      () => "{ann.put("/setups/1", json.encode(edited.design())).status()}",
    )

    expect replies[1] == "200"
    if replies[0] != go_taken(15, 10) {  // The edit came first.
      expect replies[0] == if body == "" { go_taken(15, 12) } else { "changed_since_report" }
      if body == "" { edited.steps[0].level = 12 }
    }

    expect ann.get("/setups/1").json_at("design") == json.encode(edited.design())
  })
}

test "a take that races with a stage's edit goes by one version of it" {
  set_time_limit(120s)
  with_server(() => {
    var board = go_board(10)
    (ann, eve) = install(board)
    body = each("", approval(checked_by(ann)))
    replies = race(
      () => take_with(ann, body),
      () => "{eve.put("/stages/1", threshold_body("go", 8)).status()}",
    )

    expect replies[1] == "200"
    if replies[0] == go_taken(15, 10) {
      board.steps[0].level = 10
    } else {
      expect replies[0] == if body == "" { nothing_taken } else { "changed_since_report" }
    }

    expect ann.get("/setups/1").json_at("design") == json.encode(board.design())
  })
}

test "two takes at once go one after the other, unless they have the same key" {
  set_time_limit(120s)
  with_server(() => {
    (ann, _) = install(go_board(10))
    (client, body, second) = each(
      (ann, "", "{nothing_taken}"),
      (ann, approval(checked_by(ann)), "changed_since_report"),
      (ann.with_header("idempotency-key", "k"), "", go_taken(15, 10)),
    )

    replies = race(() => take_with(client, body), () => take_with(client, body))
    expect Set.of(replies) == Set.of([go_taken(15, 10), second])
    expect ann.get("/setups/1").int_at("design.steps.0.level") == 10
  })
}
