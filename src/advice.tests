import ./bench { Bench, combine, tilt_board }
import ./designs { Action }
import ./model { Behavior }
import ./names { Name }

// Holds take more work. A report on so few actions gives each suggestion more than this.
fn budget_for(rig: Rig) -> Budget {
  Budget { visits: if rig.circuit.has_tremor() { 10_000_000 } else { 1_000_000 } }
}

fn suggestion_for(rig: Rig, flaw: Flaw) -> Change? {
  var budget = budget_for(rig)
  suggest(rig, flaw, edit budget)
}

fn advice_on(rig: Rig, flaw: Flaw) -> Text {
  change = suggestion_for(rig, flaw) else return "nothing"
  "{rig.name_of(change.signal)}: {change.from} to {change.to}"
}

test "a threshold is lowered just far enough to reach" {
  rig = tilt_board(-20, 10).rig()
  expect advice_on(rig, :unreachable(rig.actions[0])) == "right: 30 to 20"
  expect advice_on(rig, :unreachable(rig.actions[1])) == "left: 30 to 20"
}

test "a threshold isn't lowered so far that it fires at rest" {
  rig = tilt_board(0, 20).rig()
  expect advice_on(rig, :unreachable(rig.actions[1])) == "nothing"
}

test "a threshold is raised clear of rest, unless that puts it out of reach" {
  (rest, advice) = each((16, "right: 30 to 33"), (20, "nothing"))
  rig = tilt_board(-20, 20, rest).rig()
  expect advice_on(rig, :at_rest(rig.actions[0])) == advice
}

test "overlapping bands are parted" {
  rig = bench.walk_and_run().rig()
  expect advice_on(rig, :together(rig.unintended_pairs[0])) == "run: 30 to 35"
}

test "easing one grip is preferred to needing only one hand" {
  var board = Bench {}
  board.sensor("weak", 0, 20)
  board.sensor("strong", 0, 50)
  for hand in ["weak", "strong"] { board.step("{hand}_on", bench.threshold(30), [hand]) }
  board.step("hands", combine(:sum), ["weak_on", "strong_on"])
  board.button("lift", "hands", 2)
  rig = board.rig()
  expect advice_on(rig, :unreachable(rig.actions[0])) == "weak_on: 30 to 20"
}

// Walking ends at 30 or later, and running starts at 40 or sooner, so `firm` has to be between
// them.
test "a pair is parted even if only a level in the middle of the range does it" {
  (firm, advice) = each((60, "firm: 60 to 40"), (0, "firm: 0 to 30"))
  var board = Bench {}
  board.sensor("grip", 0, 50)
  for (name, level) in [("light", 10), ("medium", 30), ("hard", 40), ("firm", firm)] {
    board.step(name, bench.threshold(level), ["grip"])
  }

  board.step("run", combine(:max), ["firm", "hard"])
  board.step("too_hard", combine(:min), ["firm", "medium"])
  board.step("walk", combine(:difference), ["light", "too_hard"])
  for name in ["run", "walk"] { board.action(name) }
  rig = board.rig()
  expect advice_on(rig, :together(rig.unintended_pairs[0])) == advice
}

// `slip` fires when just one of the two is on, so it's lost if their levels are equal.
test "a threshold moves past a level that would cost another action" {
  var board = Bench {}
  board.sensor("grip", 0, 50)
  board.button("lift", "grip", 60)
  board.step("hold", bench.threshold(50), ["grip"])
  board.step("either", combine(:max), ["lift", "hold"])
  board.step("both", combine(:min), ["lift", "hold"])
  board.step("slip", combine(:difference), ["either", "both"])
  board.action("slip")
  rig = board.rig()
  expect advice_on(rig, :unreachable(rig.actions[0])) == "lift: 60 to 49"
}

// `slip` also fires at a light grip, so it's only its pair with `hold` that equal levels would
// cost.
test "a threshold moves past a level that would part an intended pair" {
  (is_intended, advice) = each((false, "lift: 60 to 50"), (true, "lift: 60 to 49"))
  var board = Bench {}
  board.sensor("grip", 0, 50)
  board.button("lift", "grip", 60)
  for (name, level) in [("light", 5), ("medium", 10), ("full", 50)] {
    board.step(name, bench.threshold(level), ["grip"])
  }

  board.button("hold", "grip", 20)
  board.step("either", combine(:max), ["lift", "full"])
  board.step("both", combine(:min), ["lift", "full"])
  board.step("just_one", combine(:difference), ["either", "both"])
  board.step("touch", combine(:difference), ["light", "medium"])
  board.step("slip", combine(:max), ["just_one", "touch"])
  board.action("slip")
  if is_intended { board.intended_pairs.push(("slip", "hold")) }
  rig = board.rig()
  expect advice_on(rig, :unreachable(rig.actions[0])) == advice
}

// `slip` fires from 100 to 109 under `knee`, and from 110 to 117 over it. It takes both to hold it.
test "a threshold stops at the first level that gives a hold, though later ones don't" {
  var board = bench.shaky_grip()
  for (name, level) in [("knee", 290), ("light", 100), ("medium", 110), ("firm", 118)] {
    board.step(name, bench.threshold(level), ["grip"])
  }

  board.step("under_knee", combine(:difference), ["light", "knee"])
  board.step("lower", combine(:difference), ["light", "medium"])
  board.step("upper", combine(:difference), ["medium", "firm"])
  board.step("early", combine(:min), ["lower", "under_knee"])
  board.step("late", combine(:min), ["upper", "knee"])
  board.step("slip", combine(:max), ["early", "late"])
  board.action("slip")
  rig = board.rig()
  var budget = budget_for(rig)
  levels = candidates(rig.circuit, :unheld(rig.actions[0]), edit budget)
    .filter(each => rig.name_of(each.change.signal) == "knee")
    .map(each => Int(each.change.to))
  expect levels == [110]
}

type BoardTremor = Int where 1 <= it <= 400_000

test "a band on a 24-bit lean is widened just enough to hold" (tremor: BoardTremor) {
  var board = bench.roomy_board(tremor)
  board.lean(:north)
  (level, end) = (4 * tremor + 1, 6 * tremor)
  board.band("band", "northward", level, end)
  rig = board.rig()
  expect advice_on(rig, :unheld(rig.actions[0])) == "band_off: {end} to {level + 8 * tremor + 1}"
}

// While nothing on the device switches `press`, every signal after it is zero. If it could switch,
// six of these scales would reach a trillion, and ten would overflow.
test "no level is suggested that would make a signal too large" {
  (scales, advice) = each((5, "press: 101 to 50"), (6, "nothing"), (12, "nothing"))
  var board = Bench {}
  board.sensor("grip", 0, 50)
  board.step("press", bench.threshold(101), ["grip"])
  for at in 0..scales {
    board.step("louder{at}", bench.scale(10_000), [board.steps[at].name])
  }

  board.action(board.steps[scales].name)
  rig = board.rig()
  expect advice_on(rig, :unreachable(rig.actions[0])) == advice
}

// ## Against the model

// A level that a therapist could give a step. `span` is how many values its input's bounds hold.
data Attempt { step: Name, from: Int, to: Int, span: Int, after: Behavior }

fn Attempt.distance(self) -> Int { (@to - @from).abs() }

// Tries each level of each threshold, and returns those that cost no action, hold or intended pair,
// and make nothing fire at rest.
fn harmless_attempts(board: Bench, before: Behavior) -> List<Attempt> {
  var attempts = List<Attempt>()
  for at, step in board.steps {
    :threshold(shared) = board.stages[step.stage - 1].adjustment else continue
    (low, high) = model.bounds(board)[step.inputs[0]]
    for to in min(low, -9)..=max(high + 1, 9) {
      var changed = copy board
      changed.steps[at].level = to
      from = step.level else shared.level
      attempts.push(Attempt {
        step: step.name,
        from,
        to,
        span: high - low + 1,
        after: model.behavior(changed),
      })
    }
  }

  attempts.filter(each => each.after.keeps(before))
}

// There's a suggestion just if some level helps, and no level that helps moves by a smaller share.
fn expect_best(rig: Rig, flaw: Flaw, helpful: [Attempt]) {
  suggestion = suggestion_for(rig, flaw)
  expect (suggestion is none) == helpful.is_empty()
  change = suggestion else return
  chosen = helpful.first_where(
    each => each.step == rig.name_of(change.signal) and each.to == change.to
  ) else panic("the suggestion doesn't help")
  expect change.from == chosen.from
  expect helpful.all(other => chosen.distance() * other.span <= other.distance() * chosen.span)
}

fn expect_best_suggestions(board: Bench) {
  (rig, before) = (board.rig(), model.behavior(board))
  attempts = harmless_attempts(board, before)
  for action in rig.actions {
    helpful = attempts.filter(each => each.after.is_flawless(action.name))
    if before.restless.has(action.name) { expect_best(rig, :at_rest(action), helpful) }
    if not before.reached.has(action.name) {
      expect_best(rig, :unreachable(action), helpful)
    } else if not before.held.has(action.name) and not before.restless.has(action.name) {
      expect_best(rig, :unheld(action), helpful)
    }
  }

  for pair in rig.unintended_pairs {
    names = (pair.first.name, pair.second.name)
    if not before.together.has(names) { continue }
    helpful = attempts.filter(
      each => not each.after.together.has(names) and before.together.has_all(each.after.together)
    )
    expect_best(rig, :together(pair), helpful)
  }
}

test "a suggestion is the least change that helps in the model" (seed: u32) {
  expect_best_suggestions(model.random_bench(seed, device: 3, most_sensors: 2))
}

test "a suggestion is the least change where actions share thresholds" (seed: u32) {
  expect_best_suggestions(model.random_logic(seed))
}

test "a suggestion is the least change that keeps every intended pair" (seed: u32) {
  expect_best_suggestions(model.random_bands(seed))
}

test "a suggestion is the least change that allows for tremor" (seed: u32) {
  board = match each(0..3) {
    0 => model.random_bench(seed, device: 3, most_sensors: 2)
    1 => model.random_logic(seed)
    else => model.random_bands(seed)
  }

  expect_best_suggestions(model.shaken(board, seed))
}

test "a random setup whose suggestion was once missed" {
  expect_best_suggestions(model.random_logic(2313))
}

// ## Beside other actions

// Adds two actions on sensors of their own. The search can't decide either of them, or their pair.
// Each is meant to fire with any other action.
fn Bench.add_a_tangle(edit self) {
  others = @actions.map(action => action.name)
  @undecidable_action()
  @actions.push(Action { name: "also_odd", signal: "odd" })
  for name in ["odd", "also_odd"] {
    for other in others { @intended_pairs.push((name, other)) }
  }
}

test "actions that a threshold doesn't feed have no say in its suggestion" (seed: u32) {
  var board = model.random_logic(seed)
  alone = board.rig()
  board.add_a_tangle()
  beside = board.rig()
  for at, action in alone.actions {
    other = beside.actions[at]
    expect advice_on(alone, :unreachable(action)) == advice_on(beside, :unreachable(other))
    expect advice_on(alone, :at_rest(action)) == advice_on(beside, :at_rest(other))
  }

  for at, pair in alone.unintended_pairs {
    expect advice_on(alone, :together(pair))
      == advice_on(beside, :together(beside.unintended_pairs[at]))
  }
}

// Raising `firm` to 35 comes first otherwise, but the search can't tell what that would do to `run`
// with `odd`, since they share a sensor.
test "an intended pair that's undecided rules out just the thresholds that feed it" {
  var board = Bench {}
  board.sensor("grip", 0, 50)
  for (name, level) in [("firm", 30), ("light", 10), ("too_hard", 35)] {
    board.step(name, bench.threshold(level), ["grip"])
  }

  board.step("walk", combine(:difference), ["light", "too_hard"])
  board.action("walk")
  board.add_a_tangle()
  board.step("run", combine(:min), ["firm", "x"])
  board.action("run")
  board.intended_pairs.push(("run", "odd"))
  rig = board.rig()
  pair = Pair { first: rig.actions[0], second: rig.actions[3] }
  expect advice_on(rig, :together(pair)) == "too_hard: 35 to 30"
}

test "an unreachable action gets its suggestion beside an undecided one on the same sensor" {
  var board = Bench {}
  board.add_a_tangle()
  board.step("gentle", bench.limit(0, 20), ["x"])
  board.button("lift", "gentle", 30)
  board.intended_pairs.push(("lift", "odd"))
  rig = board.rig()
  expect advice_on(rig, :unreachable(rig.actions[2])) == "lift: 30 to 20"
}
