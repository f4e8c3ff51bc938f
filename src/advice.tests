import ./bench { Bench, combine, tilt_board }
import ./model

fn advice_on(rig: Rig, flaw: Flaw) -> Text {
  change = suggest(rig, flaw, 1_000_000) else return "nothing"
  "{rig.name_of(change.signal)}: {change.from} to {change.to}"
}

test "a threshold is lowered just far enough to reach" {
  rig = tilt_board(-20, 10).rig()
  expect advice_on(rig, :unreachable(rig.actions[0].signal)) == "right: 30 to 20"
  expect advice_on(rig, :unreachable(rig.actions[1].signal)) == "left: 30 to 20"
}

test "a threshold isn't lowered so far that it fires at rest" {
  rig = tilt_board(0, 20).rig()
  expect advice_on(rig, :unreachable(rig.actions[1].signal)) == "nothing"
}

test "a threshold is raised clear of rest, unless that puts it out of reach" {
  (rest, advice) = each((16, "right: 30 to 33"), (20, "nothing"))
  var board = tilt_board(-20, 20)
  board.sensors[0].rest = rest
  rig = board.rig()
  expect advice_on(rig, :at_rest(rig.actions[0].signal)) == advice
}

test "overlapping bands are parted" {
  var board = Bench {}
  board.sensor("grip", 0, 50)
  board.button("run", "grip", 30)
  board.step("light", bench.threshold(10), ["grip"])
  board.step("too_hard", bench.threshold(35), ["grip"])
  board.step("walk", combine(:difference), ["light", "too_hard"])
  board.action("walk")
  rig = board.rig()
  expect advice_on(rig, :together(rig.unintended_pairs[0])) == "run: 30 to 35"
}

test "easing one grip is preferred to needing only one hand" {
  var board = Bench {}
  board.sensor("weak", 0, 20)
  board.sensor("strong", 0, 50)
  for hand in ["weak", "strong"] { board.step("{hand}_on", bench.threshold(30), [hand]) }
  board.step("hands", combine(:sum), ["weak_on", "strong_on"])
  board.button("lift", "hands", 2)
  rig = board.rig()
  expect advice_on(rig, :unreachable(rig.actions[0].signal)) == "weak_on: 30 to 20"
}

fn reached(board: Bench) -> Set<Text> {
  Set.of(model.movements(board).flat_map(movement => movement.fired.map(name => "{name}")))
}

fn restless(board: Bench) -> Set<Text> {
  Set.of(model.fired(board, board.sensors.map(sensor => Int(sensor.rest))).map(name => "{name}"))
}

// Whether a therapist who gives the step this level gets a usable action, and loses nothing.
fn helps(board: Bench, action: Str, step: Str, level: Int) -> Bool {
  var changed = copy board
  for edit each in changed.steps {
    if each.name == step { each.level = level }
  }

  reached(changed).has(action)
    and not restless(changed).has(action)
    and reached(changed).has_all(reached(board))
    and restless(board).has_all(restless(changed))
}

test "a suggestion works in the model, and without one no level of a threshold does" (seed: u32) {
  board = model.random_bench(seed, device: 3, most_sensors: 2)
  rig = board.rig()
  thresholds = board.steps.filter(step => board.stages[step.stage - 1].adjustment is :threshold(_))
  for action in rig.actions {
    is_restless = restless(board).has(action.name)
    if reached(board).has(action.name) and not is_restless { continue }

    flaw: Flaw = if is_restless { :at_rest(action.signal) } else { :unreachable(action.signal) }
    if suggest(rig, flaw, 1_000_000) is some(change) {
      expect helps(board, action.name, rig.name_of(change.signal), change.to)
    } else {
      for step in thresholds {
        for level in -9..=9 { expect not helps(board, action.name, step.name, level) }
      }
    }
  }
}
