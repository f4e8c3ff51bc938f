import json
import random
import ./bench { Bench, combine, item_grip, plain_grip, scale, threshold }
import ./designs { Action }
import ./model

fn listed(moves: [Move]) -> Text {
  moves.map(move => "{move.action}: {move.step} {move.from} to {move.to}").join(", ")
}

// Gives the bench the levels that were taken.
fn Bench.apply(edit self, taken: [Move]) {
  for move in taken {
    for edit step in @steps {
      if step.name == move.step { step.level = move.to }
    }
  }
}

// Returns what was taken and what was left, once it's seen that nothing else changed.
fn outcome(take board: Bench) -> (Text, Text) {
  taking = take_suggestions(board.assembly())
  board.apply(taking.taken)
  expect taking.draft == board.assembly()
  (listed(taking.taken), listed(taking.left))
}

test "the actions' suggestions are taken in order" {
  expect outcome(bench.roll_and_grip()) == ("left: left 15 to 7, item: item 30 to 49", "")
}

test "a later suggestion of the same level counts as taken" {
  var board = item_grip(45)
  board.actions = [Action { name: "grab", signal: "item" }, Action { name: "buzz", signal: "item" }]
  expect outcome(board) == ("grab: item 45 to 49, buzz: item 45 to 49", "")
}

test "a step is moved once at most" {
  expect outcome(bench.lift_and_pull()) == ("lift: lift 100 to 60", "pull: lift 100 to 40")
}

test "a pair's suggestion is ignored" {
  var board = plain_grip(60)
  board.band("walk", "grip", 20, 50)
  board.button("run", "grip", 40)
  expect json.encode(reports.report_on(board.assembly())).contains("suggestion")
  expect outcome(board) == ("", "")
}

// ## Suggestions that are each safe, but not together

// Either threshold keeps `idle` quiet while it's on.
test "a suggestion is left if it would make an action fire at rest" {
  var board = bench.shaky_grip()
  board.button("a", "grip", 20)
  board.button("b", "grip", 25)
  board.step("always", threshold(0), ["grip"])
  board.step("either", combine(:max), ["a", "b"])
  board.step("idle", combine(:difference), ["always", "either"])
  board.action("idle")
  expect outcome(board) == ("a: a 20 to 49", "b: b 25 to 49")
}

// `light` fires from 50 until both `a` and `b` are on.
fn light_grip(tremor: Int) -> Bench {
  var board = plain_grip(50, tremor)
  for name in ["a", "b"] { board.button(name, "grip", 60) }
  board.step("both", combine(:min), ["a", "b"])
  board.step("on", threshold(if tremor == 0 { 50 } else { 45 }), ["grip"])
  board.step("light", combine(:difference), ["on", "both"])
  board.action("light")
  board
}

test "a suggestion is left if it would put an action out of reach" {
  expect outcome(light_grip(tremor: 0)) == ("a: a 60 to 50", "b: b 60 to 50")
}

test "a suggestion is left if it would cost an action its hold" {
  expect outcome(light_grip(tremor: 2)) == ("a: a 60 to 48", "b: b 60 to 48")
}

test "a suggestion is left if it would part an intended pair" {
  var board = light_grip(tremor: 0)
  board.band("touch", "grip", 10, 20)
  board.step("gentle", combine(:max), ["light", "touch"])
  board.actions[2] = Action { name: "gentle", signal: "gentle" }
  board.action("on")
  expect outcome(board) == ("a: a 60 to 50, b: b 60 to 50", "")

  board.intended_pairs.push(("gentle", "on"))
  expect outcome(board) == ("a: a 60 to 50", "b: b 60 to 50")
}

// `under` fires while `b` is on and `a` isn't. Whichever comes second would spoil it.
test "a suggestion is left if it no longer mends its action, or would undo an earlier one" {
  var board = plain_grip(50)
  board.button("a", "grip", 60)
  board.step("b", threshold(70), ["grip"])
  board.step("under", combine(:difference), ["b", "a"])
  board.action("under")
  expect outcome(board) == ("a: a 60 to 50", "under: b 70 to 50")

  board.actions.reverse()
  expect outcome(board) == ("under: b 70 to 50", "a: a 60 to 50")
}

test "a suggestion is taken even if an earlier one has mended its action" {
  var board = plain_grip(50)
  board.button("a", "grip", 70)
  board.step("b", threshold(60), ["grip"])
  board.step("either", combine(:max), ["a", "b"])
  board.action("either")
  expect outcome(board) == ("a: a 70 to 50, either: b 60 to 50", "")
}

// Both thresholds are stuck off, so the signal that is scaled up stays 0 until both have moved.
test "a suggestion is left if it would make a signal too large" {
  var board = plain_grip(50)
  for name in ["a", "b"] { board.button(name, "grip", 200) }
  board.step("big0", combine(:min), ["a", "b"])
  for at in 0..6 { board.step("big{at + 1}", scale(10_000), ["big{at}"]) }
  expect outcome(board) == ("a: a 200 to 50", "b: b 200 to 50")
}

// ## Against the model

// Every threshold begins anywhere from always on to always off, so most actions have a flaw.
fn mistuned(take board: Bench, seed: u32) -> Bench {
  var rng = random.new(u64(seed) + 2)
  for edit step in board.steps {
    if board.stages[step.stage - 1].adjustment is :threshold(_) and rng.below(3) > 0 {
      step.level = [-1, 0, 9, 10][rng.below(4)]
    }
  }

  board
}

test "just the suggestions that still mend their action, and cost nothing, are taken" (seed: u32) {
  kind = each(0..3)
  var board = match kind {
    0 => model.random_logic(seed)
    1 => model.random_bands(seed)
    else => model.random_bench(seed, most_sensors: 2)
  }

  board = mistuned(if seed % 2 == 0 { board } else { model.shaken(board, seed, most: 1) }, seed)
  taking = take_suggestions(board.assembly())
  var taken = List<Move>(), left = List<Move>()
  for action in reports.report_on(board.assembly()).actions {
    Suggestion { step, from, to } = action.suggestion else continue
    move = Move { action: action.name, step, from, to }
    var changed = copy board
    changed.apply([move])
    is_taken = if taken.any(earlier => earlier.step == step) {
      changed == board
    } else {
      after = model.behavior(changed)
      after.keeps(model.behavior(board)) and after.is_flawless(action.name)
    }

    if is_taken {
      taken.push(move)
      board = changed
    } else {
      left.push(move)
    }
  }

  expect taking == Taking { draft: board.assembly(), taken, left }
}
