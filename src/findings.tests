import random
import ./bench {
  Bench, Side, balance_board, cell_names, combine, either_way, limit, most_of_24_bits, tilt_board,
  walk_and_run,
}
import ./budgets { Budget }
import ./designs { Action }
import ./model { Movement }

test "an unreachable action comes with the movement that it would take" {
  [right, left] = examine(tilt_board(-20, 20).rig()).actions else panic("it has two")
  expect right.reach.outcome == :found([15]) and right.reach.needs == some([Span(15, 100)])
  expect left.reach.outcome is :impossible and left.reach.needs == some([Span(-100, -30)])
  expect left.reach.nearest == some([-30])
}

test "a limit can put an action beyond any movement" {
  var board = tilt_board(-100, 100)
  board.step("capped", limit(0, 10), ["tilt"])
  board.button("jump", "capped", 11)
  jump = examine(board.rig()).actions[2]
  expect jump.reach.outcome is :impossible
    and jump.reach.needs is none
    and jump.reach.nearest is none
}

test "on a board with four 16-bit load cells, only the diagonal leans fire together" {
  var board = balance_board(0, 30_000, device: either_way(32_767))
  board.lean_buttons([:north, :south, :east, :west], 5_000)
  found = examine(board.rig())
  expect found.actions[0].reach.outcome == :found([16_250, 16_250, 13_750, 13_750])
  expect found.pairs.map(each => each.outcome is :impossible)
    == [true, false, false, false, false, true]
  expect found.pairs.count(each => each.outcome is :found(_)) == 4
}

test "two copies of a chain are seen to carry the same signal" {
  var board = balance_board(0, 30_000, device: either_way(32_767))
  board.lean_buttons([:north], 1)
  board.step("back", combine(:sum), ["se", "sw"])
  board.step("front", combine(:sum), ["ne", "nw"])
  board.step("backward", combine(:difference), ["back", "front"])
  board.button("south", "backward", 1)
  expect examine(board.rig(), visits: 1_000_000).pairs[0].outcome is :impossible
}

const load_cell = either_way(most_of_24_bits)

test "on two 24-bit load cells, leaning left and leaning right can't fire together" {
  var board = Bench {}
  for side in ["west", "east"] {
    board.sensor(side, 0, most_of_24_bits, rest: most_of_24_bits / 2, device: load_cell)
  }

  board.step("westward", combine(:difference), ["west", "east"])
  board.step("eastward", combine(:difference), ["east", "west"])
  board.button("left", "westward", 5)
  board.button("right", "eastward", 5)
  board.sensor("grip", 0, 50)
  for (name, level) in [("jump", 20), ("throw", 40)] { board.button(name, "grip", level) }
  expect examine(board.rig()).pairs[0].outcome is :impossible
}

// Two neighboring leans add up to twice the difference between two corners.
fn four_leans(level: Int) -> Bench {
  var board = balance_board(0, most_of_24_bits, device: load_cell)
  board.lean_buttons(Side.all, level)
  board
}

test "on four 24-bit load cells, a diagonal lean gets its suggestion" {
  expect examine(four_leans(1_000_000).rig()).pairs[0].suggestion is some(change)
    and change.to == 2 * most_of_24_bits - 1_000_000 + 1
}

// The search can't tell whether the levels just past the edge part the pair, so it may go a little
// beyond them.
fn expect_parted_near_the_edge(percent: Int, level: Int) {
  var board = balance_board(0, most_of_24_bits, device: load_cell)
  board.lean_buttons([:north, :east], level, percent)
  edge = 2 * most_of_24_bits * percent / 100 - level
  expect examine(board.rig(), visits: 10_000_000).pairs[0].suggestion is some(change)
    and edge <= change.to <= edge + level / 50
}

test "a diagonal lean gets a suggestion where the board's sides are averaged" {
  expect_parted_near_the_edge(50, 1_000_000)
}

type Gain = Int where 25 <= it <= 200
type Lean = Int where 100_000 <= it <= 2_000_000

test "a diagonal lean gets a suggestion however the sides are scaled" (percent: Gain, level: Lean) {
  set_time_limit(120s)
  expect_parted_near_the_edge(percent, level)
}

fn expect_agrees(outcome: Outcome, board: Bench, examples: [Movement]) {
  if examples.is_empty() {
    expect outcome is :impossible
    return
  }

  :found(readings) = outcome else panic("an example was missed")
  expect_closest(readings, examples, board.sensors.map(sensor => Span(sensor.rest, sensor.rest)))
}

fn expect_nearest(nearest: List<Int>?, board: Bench, on_device: [Movement]) {
  expect (nearest is none) == on_device.is_empty()
  readings = nearest else return
  expect_closest(readings, on_device, board.sensors.map(sensor => sensor.practice.span()))
}

// No example keeps its furthest sensor closer to `home`, or spares one sensor at no cost to
// another.
fn expect_closest(readings: [Int], examples: [Movement], home: [Span]) {
  expect examples.any(example => example.readings == readings)
  chosen = stretches(readings, home)
  for example in examples {
    other = stretches(example.readings, home)
    expect (chosen.max() else 0) <= (other.max() else 0)
    expect other == chosen or any at, stretch in other { stretch > chosen[at] }
  }
}

fn stretches(readings: [Int], home: [Span]) -> List<Int> {
  List.filled_by(
    home.size,
    at => (readings[at] - readings[at].clamp(home[at].low, home[at].high)).abs(),
  )
}

fn expect_findings_agree(board: Bench) {
  (found, movements) = (examine(board.rig()), model.movements(board))
  (on_device, centers) = (model.movements(board, on_device: true), model.holds(board))
  expect found.actions.map(each => each.action.name) == board.actions.map(action => action.name)
  for finding in found.actions {
    name = finding.action.name
    examples = movements.filter(movement => movement.fired.has(name))
    expect_agrees(finding.reach.outcome, board, examples)
    expect finding.fires_at_rest == model.fired_at_rest(board).has(name)
    if finding.fires_at_rest and board.sensors.any(sensor => sensor.tremor > 0) {
      at_rest = model.shake_of_rest(board).filter(movement => movement.fired.has(name))
      expect_agrees(:found(finding.rest_example else panic("it has none")), board, at_rest)
    } else {
      expect finding.rest_example is none
    }

    expect (finding.hold is none) == board.sensors.all(sensor => sensor.tremor == 0)
    if finding.hold is some(hold) {
      expect_agrees(hold, board, centers.filter(center => center.fired.has(name)))
    }

    if examples.is_empty() {
      expect_nearest(
        finding.reach.nearest,
        board,
        on_device.filter(movement => movement.fired.has(name)),
      )
    } else {
      expect finding.reach.nearest is none
    }
  }

  pairs = model.unintended_pairs(board)
  expect found.pairs.map(each => (each.pair.first.name, each.pair.second.name)) == pairs
  for at, (first, second) in pairs {
    examples =
      movements.filter(movement => movement.fired.has(first) and movement.fired.has(second))
    expect_agrees(found.pairs[at].outcome, board, examples)
  }

  intended = model.intended_pairs(board)
  expect found.intended.map(each => (each.pair.first.name, each.pair.second.name)) == intended
  for at, (first, second) in intended {
    examples =
      movements.filter(movement => movement.fired.has(first) and movement.fired.has(second))
    expect_agrees(found.intended[at].outcome, board, examples)
  }
}

test "the findings agree with trying every reading" (seed: u32) {
  expect_findings_agree(model.random_bench(seed))
}

test "the findings agree with the model where sensors shake" (seed: u32) {
  expect_findings_agree(model.shaken(model.random_bench(seed), seed))
  expect_findings_agree(model.shaken(model.random_logic(seed), seed))
  expect_findings_agree(model.shaken(model.random_bands(seed), seed))
  expect_findings_agree(model.shaken(model.random_hands(seed), seed, most: 1))
}

test "a pair's suggestion with tremor is the one that a search of its own would find" (seed: u32) {
  rig = model.shaken(each(model.random_logic(seed), model.random_bands(seed)), seed).rig()
  for finding in examine(rig).pairs {
    if finding.outcome is not :found(_) { continue }
    var budget = Budget { visits: 10_000_000 }
    expect finding.suggestion == advice.suggest(rig, :together(finding.pair), edit budget)
  }
}

// The budget is so small that it runs out part of the way through.
test "tremor changes no verdict or example, even where the work runs out" (seed: u32) {
  shaky = model.shaken(model.random_bands(seed), seed)
  var still = copy shaky
  for edit sensor in still.sensors { sensor.tremor = 0 }
  visits = each(500, 5_000)
  (one, other) = (examine(shaky.rig(), visits), examine(still.rig(), visits))
  expect one.actions.map(each => each.reach) == other.actions.map(each => each.reach)
  expect one.pairs.map(each => each.outcome) == other.pairs.map(each => each.outcome)
  expect one.intended == other.intended
}

// With one sensor, the readings closest to the practice range are often also the closest to rest.
test "the findings agree with the model where two sensors have to stretch together" (seed: u32) {
  var board = model.random_bench(seed, most_sensors: 1)
  board.sensor("other", 0, 3, device: either_way(5))
  board.step("both", combine(:sum), ["sensor0", "other"])
  for beyond in 1..=3 {
    board.button("lift{beyond}", "both", board.sensors[0].practice.high + 3 + beyond)
  }

  expect_findings_agree(board)
}

test "the findings agree with the model where one sensor has to go further than the rest" (
  seed: u32,
) {
  expect_findings_agree(model.random_hands(seed))
}

test "the nearest readings share the stretch between sensors, as far as their devices go" {
  (device, nearest) = each((100, [30, 50]), (25, [25, 55]))
  var board = Bench {}
  board.sensor("weak", 0, 20, device: either_way(device))
  board.sensor("strong", 0, 40)
  board.step("both", combine(:sum), ["weak", "strong"])
  board.button("lift", "both", 80)
  expect examine(board.rig()).actions[0].reach.nearest is some(readings) and readings == nearest
}

// Each has a sensor of its own, and an action for each direction.
fn Bench.add_tilt_boards(edit self, count: Int) {
  for at in 0..count {
    @sensor("tilt{at}", -40, 40)
    @step("flipped{at}", :flip, ["tilt{at}"])
    for input in ["tilt{at}", "flipped{at}"] {
      @step("{input}_1", bench.scale(110), [input])
      @step("{input}_2", limit(0, 40), ["{input}_1"])
      @step("{input}_3", bench.scale(120), ["{input}_2"])
      @button("{input}_on", "{input}_3", 20)
    }
  }
}

test "a pair gets its suggestion among as many other actions as a setup may have" {
  var board = walk_and_run()
  board.add_tilt_boards(11)
  expect examine(board.rig()).pairs[0].suggestion is some(change) and change.to == 35
}

test "each diagonal lean gets its suggestion among as many other actions as a setup may have" {
  set_time_limit(120s)
  var board = four_leans(1_000_000)
  board.add_tilt_boards(10)
  pairs = examine(board.rig()).pairs
  expect pairs.filter_map(each => each.suggestion).map(change => Int(change.to))
    == List.filled(4, 2 * most_of_24_bits - 1_000_000 + 1)
}

test "a diagonal lean's suggestion keeps the diagonal that's intended" {
  var board = four_leans(1_000_000)
  board.intended_pairs.push(("east", "north"))
  rig = board.rig()
  expect examine(rig).pairs
      .filter_map(each => each.suggestion)
      .map(change => rig.name_of(change.signal))
    == ["west", "south", "south"]
}

test "the nearest readings ask no stretch of a hand that needn't make one" {
  var board = Bench {}
  for (name, high) in [("lean", 20), ("good_hand", 30), ("weak_hand", 5)] {
    board.sensor(name, 0, high)
  }

  board.step("weak_on", bench.threshold(25), ["weak_hand"])
  board.step("good_on", bench.threshold(10), ["good_hand"])
  board.step("lean_on", bench.threshold(60), ["lean"])
  board.step("either", combine(:max), ["weak_on", "good_on"])
  board.step("throw", combine(:min), ["lean_on", "either"])
  board.action("throw")
  expect examine(board.rig()).actions[0].reach.nearest == some([60, 10, 0])
}

// Corners would give [60, 5, 5], which stretches no less.
test "splitting chooses among the nearest readings that tie" {
  var board = Bench {}
  for (name, high) in [("lean", 20), ("left", 30), ("right", 30)] { board.sensor(name, 0, high) }
  board.step("lean_on", bench.threshold(60), ["lean"])
  board.step("both", combine(:sum), ["left", "right"])
  board.step("both_on", bench.threshold(10), ["both"])
  board.step("throw", combine(:min), ["lean_on", "both_on"])
  board.action("throw")
  expect examine(board.rig()).actions[0].reach.nearest == some([60, 0, 10])
}

test "easy questions don't take the work that a harder one needs" (seed: u32) {
  set_time_limit(120s)
  var rng = random.new(seed), board = Bench {}
  level = 1 + rng.below(4_000_000)
  for name in cell_names {
    board.sensor(name, 0, most_of_24_bits - rng.below(4_000_000), most_of_24_bits / 2, load_cell)
  }

  board.lean_buttons(Side.all, level)
  board.step("off", limit(0, 0), ["nw"])
  alone = first_pass(board.rig(), visits_per_kind)

  while board.actions.size < 24 {
    board.actions.push(Action { name: "unused{board.actions.size}", signal: "off" })
  }

  crowded = first_pass(board.rig(), visits_per_kind)
  expect alone.findings.actions.all(finding => crowded.findings.actions.has(finding))
  for at, finding in alone.findings.pairs {
    expect crowded.findings.pairs.find(finding) is some(same)
      and crowded.candidates[same] == alone.candidates[at]
  }
}

test "a tremor doesn't cost a crowded setup the suggestions for its diagonal leans" {
  set_time_limit(120s)
  var board = four_leans(1_000_000)
  board.add_tilt_boards(10)
  for edit sensor in board.sensors { sensor.tremor = 3 }
  pairs = examine(board.rig()).pairs
  expect pairs.filter_map(each => each.suggestion).map(change => Int(change.to))
    == List.filled(4, 2 * most_of_24_bits - 1_000_000 + 1)
}

// ## Ordinary controllers
// These have too many readings to try. But on two sensors' ranges, each controller's signal is at
// its least and its most at one of the four corners.

fn corners(ranges: [Span]) -> List<List<Int>> {
  [a, b] = ranges else panic("a controller has two sensors")
  [[a.low, b.low], [a.low, b.high], [a.high, b.low], [a.high, b.high]]
}

fn fires(board: Bench, readings: [Int]) -> Bool { model.fired(board, readings).has("go") }

fn shake_of(board: Bench, center: [Int]) -> List<Span> {
  List.filled_by(2, at => {
    sensor = board.sensors[at]
    Span(center[at], center[at]).widened(sensor.tremor).intersect(sensor.device.span())
  })
}

// There's an answer just if some readings in `outer` will do. None that will has its furthest
// sensor closer to `home`, or else its first, or else its second.
fn expect_exact(outcome: Outcome, home: [Span], outer: [Span], will_do: fn([Int]) -> Bool) {
  :found(readings) = outcome else {
    expect outcome is :impossible and not corners(outer).any(corner => will_do(corner))
    return
  }

  expect will_do(readings) and stretches(readings, outer) == [0, 0]
  [a, b] = stretches(readings, home) else panic("a controller has two sensors")
  for margins in [[max(a, b) - 1, max(a, b) - 1], [a - 1, max(a, b)], [a, b - 1]] {
    if margins.has(-1) { continue }
    closer = List.filled_by(2, at => outer[at].intersect(home[at].widened(margins[at])))
    expect not corners(closer).any(corner => will_do(corner))
  }
}

// It gets the work that an action is sure of in the most crowded setup.
fn expect_exact_findings(board: Bench) {
  rig = board.rig()
  go = examine(rig, visits: visits_per_kind / 24 * rig.circuit.signal_count() / 144).actions[0]
  (rest, practice) = (rig.circuit.rest_spans(), rig.circuit.practice())
  expect_exact(go.reach.outcome, rest, practice, readings => fires(board, readings))
  if go.reach.outcome is :impossible {
    nearest: Outcome = if go.reach.nearest is some(readings) {
      :found(readings)
    } else {
      :impossible
    }

    expect_exact(nearest, practice, rig.circuit.device(), readings => fires(board, readings))
  }

  shake = shake_of(board, rig.circuit.rest())
  expect go.fires_at_rest == corners(shake).any(corner => fires(board, corner))
  expect (go.hold is none) == board.sensors.all(sensor => sensor.tremor == 0)
  hold = go.hold else return
  at_rest: Outcome = if go.rest_example is some(readings) { :found(readings) } else { :impossible }
  expect_exact(at_rest, rest, shake, readings => fires(board, readings))
  expect_exact(hold, rest, practice, center => {
    corners(shake_of(board, center)).all(corner => fires(board, corner))
  })
}

test "an ordinary controller is decided, with the smallest examples" (seed: u32) {
  expect_exact_findings(model.random_controller(seed, bits: each(10, 16, 24)))
}

test "a small controller's corners agree with trying every reading" (seed: u32) {
  board = model.random_controller(seed, bits: 3)
  expect_exact_findings(board)
  expect_findings_agree(board)
}
