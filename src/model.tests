// Small random setups, and a slow model that tries every reading of one. The model works on the
// design's names, and shares no code with the wiring or the search.
import random { Rng }
import ./adjustments { Adjustment, Combination }
import ./bench { Bench, combine, either_way, limit, scale, threshold }
import ./designs { Action, Step }
import ./names { Name }
import ./sensors { Range, Sensor }

// Each sensor reads from `-device` to `device`.
pub fn random_bench(seed: u32, device: Int = 5, most_sensors: Int = 3) -> Bench {
  var rng = random.new(seed), board = Bench {}
  for at in 0..=rng.below(most_sensors) {
    points = List.filled_by(3, _ => rng.below(2 * device + 1) - device).sorted()
    board.sensor("sensor{at}", points[0], points[2], points[1], either_way(device))
  }

  for at in 0..rng.below(10) {
    if at > 0 and rng.below(4) == 0 {
      board.repeat_a_step("step{at}", edit rng)
      continue
    }

    level = rng.below(2 * device + 1) - device
    adjustment: Adjustment = match rng.below(7) {
      0 => scale(1 + rng.below(300))
      1 => :flip
      2 => limit(level, level + rng.below(2 * device))
      3 => threshold(level)
      else => combine(Combination.all[rng.below(4)])
    }

    inputs = List.filled_by(adjustment.input_count(), _ => board.any_signal(edit rng))
    board.step("step{at}", adjustment, inputs)
  }

  for at in 0..=rng.below(3) {
    board.button("button{at}", board.any_signal(edit rng), rng.below(2 * device) - device / 2)
  }

  signal = board.any_signal(edit rng)
  if rng.below(2) == 0 { board.actions.push(Action { name: "direct", signal }) }
  for edit step in board.steps {
    if board.stages[step.stage - 1].adjustment is :threshold(_) and rng.below(3) == 0 {
      step.level = rng.below(2 * device + 1) - device
    }
  }

  board.intend_some_pairs(edit rng)
  board
}

// Thresholds joined by "and", "or" and "but not". Here one level tends to affect several actions,
// and in both directions.
pub fn random_logic(seed: u32) -> Bench {
  var rng = random.new(seed), board = Bench {}
  board.sensor("grip", 0, 6, rest: rng.below(2), device: either_way(8))
  if rng.below(4) == 0 { board.sensor("tilt", -1, 1, device: either_way(2)) }

  for at in 0..2 + rng.below(3) {
    input = board.sensors[rng.below(board.sensors.size)].name
    board.step("level{at}", threshold(rng.below(9)), [input])
  }

  for at in 0..2 + rng.below(6) {
    inputs = List.filled_by(2, _ => copy board.steps[rng.below(board.steps.size)].name)
    board.step("logic{at}", combine(Combination.all[rng.below(4)]), inputs)
  }

  for step in copy board.steps.last_items(2 + rng.below(3)) { board.action(step.name) }
  board.intend_some_pairs(edit rng)
  board
}

// Each action fires in a band of readings. The bands share their ends, so a level
// tends to change which of them overlap, and most pairs are intended.
pub fn random_bands(seed: u32) -> Bench {
  var rng = random.new(seed), board = Bench {}
  board.sensor("grip", 0, 7, device: either_way(9))
  if rng.below(3) == 0 { board.sensor("tilt", 0, 2, device: either_way(3)) }

  for at in 0..4 {
    sensor = board.sensors[rng.below(board.sensors.size)]
    board.step("end{at}", threshold(rng.below(sensor.device.high + 1)), [sensor.name])
  }

  for at in 0..3 + rng.below(2) {
    var ends: List<Name> = ["end0", "end1", "end2", "end3"]
    rng.shuffle(edit ends)
    board.step("up{at}", combine(:difference), [ends[0], ends[1]])
    board.step("down{at}", combine(:difference), [ends[1], ends[0]])
    board.step("between{at}", combine(:max), ["up{at}", "down{at}"])
    signals: List<Name> = [ends[0], "up{at}", "between{at}"]
    board.actions.push(Action { name: "band{at}", signal: signals[rng.below(3)] })
  }

  board.intend_some_pairs(edit rng, one_in: 2)
  board
}

// Each action takes a long lean, which may be out of range, and a choice of what two hands do.
pub fn random_hands(seed: u32) -> Bench {
  var rng = random.new(seed), board = Bench {}
  board.sensor("lean", 0, 6 * rng.below(2), device: either_way(6))
  for hand in ["left", "right"] { board.sensor(hand, 0, rng.below(5), device: either_way(4)) }
  board.step("lean_on", threshold(6), ["lean"])
  board.step("both", combine(Combination.all[rng.below(4)]), ["left", "right"])

  var inputs = ["left", "right", "both"]
  for at in 0..2 {
    rng.shuffle(edit inputs)
    for input in inputs[..2] { board.step("{input}{at}", threshold(rng.below(6)), [input]) }
    choices: List<Name> = ["{inputs[0]}{at}", "{inputs[1]}{at}"]
    board.step("hands{at}", combine(Combination.all[rng.below(4)]), choices)
    board.step("throw{at}", combine(:min), ["lean_on", "hands{at}"])
    board.action("throw{at}")
  }

  board
}

// As likely to be small as large.
pub fn any_size(edit rng: Rng, bits: Int) -> Int { 1 + rng.below(1 << (1 + rng.below(bits))) }

// One of the controllers that README.md says are always decided, on two sensors of up to `bits`
// bits. Its action is `go`, and each combination has its inputs in either order.
pub fn random_controller(seed: u32, bits: Int) -> Bench {
  var rng = random.new(seed), board = Bench {}
  for name in ["a", "b"] { board.sensors.push(random_sensor(name, bits, edit rng)) }
  (one, other) = if rng.below(2) == 0 { ("a", "b") } else { ("b", "a") }
  extreme: Combination = if rng.below(2) == 0 { :min } else { :max }
  match rng.below(4) {
    0 => board.random_dead_zone("input", one, bits, edit rng)
    1 => {
      board.mix("lean", :difference, [one, other], edit rng)
      board.random_dead_zone("input", "lean", bits, edit rng)
    }
    2 => {
      for name in [one, other] { board.random_dead_zone("past_{name}", name, bits, edit rng) }
      board.mix("input", extreme, ["past_a", "past_b"], edit rng)
    }
    else => {
      board.mix("extreme", extreme, [one, other], edit rng)
      board.mix("input", :difference, ["extreme", one], edit rng)
    }
  }

  size = any_size(edit rng, bits)
  board.button("go", "input", [0, 1, size, size, -size][rng.below(5)])
  board
}

// It may be signed, rest anywhere and have any tremor, or none.
fn random_sensor(name: Name, bits: Int, edit rng: Rng) -> Sensor {
  half = 1 << (bits - 1)
  low = -half * rng.below(2)
  device = Range { low, high: low + 2 * half - 1 }
  rest = [0, any_size(edit rng, bits - 1) - 1, low + rng.below(2 * half)][rng.below(3)]
  tremor = if rng.below(3) == 0 { 0 } else { any_size(edit rng, bits) }
  practice = Range {
    low: max(rest - tremor - rng.below(half), device.low),
    high: min(rest + tremor + rng.below(half), device.high),
  }

  Sensor { name, device, practice, rest, tremor }
}

fn Bench.random_dead_zone(edit self, name: Name, input: Name, bits: Int, edit rng: Rng) {
  zone = [any_size(edit rng, bits) - 1, rng.below(1 << (bits - 2))][rng.below(2)]
  @step("{name}_slack", limit(-zone, zone), [input])
  @mix(name, :difference, [input, "{name}_slack"], edit rng)
}

fn Bench.mix(edit self, name: Name, using: Combination, take inputs: List<Name>, edit rng: Rng) {
  rng.shuffle(edit inputs)
  @step(name, combine(using), inputs)
}

// Gives most sensors a tremor of up to `most`, and widens their practice ranges to fit.
pub fn shaken(take board: Bench, seed: u32, most: Int = 2) -> Bench {
  var rng = random.new(u64(seed) + 1)
  for at, edit sensor in board.sensors {
    tremor = if at == 0 { 1 + rng.below(most) } else { rng.below(most + 1) }
    sensor.practice.low = min(sensor.practice.low, max(sensor.rest - tremor, sensor.device.low))
    sensor.practice.high = max(sensor.practice.high, min(sensor.rest + tremor, sensor.device.high))
    sensor.tremor = tremor
  }

  board
}

fn Bench.any_signal(self, edit rng: Rng) -> Name {
  names = @sensors.map(sensor => sensor.name) + @steps.map(step => step.name)
  names[rng.below(names.size)]
}

// Uses an earlier step's stage on the same inputs, in either order, so that the two may be wired to
// one signal.
fn Bench.repeat_a_step(edit self, name: Name, edit rng: Rng) {
  var step = Step { ..@steps[rng.below(@steps.size)], name }
  rng.shuffle(edit step.inputs)
  @steps.push(step)
}

// A pair may be listed in either order, or in both.
fn Bench.intend_some_pairs(edit self, edit rng: Rng, one_in: Int = 6) {
  for first in @actions {
    for second in @actions {
      if first != second and rng.below(one_in) == 0 {
        @intended_pairs.push((first.name, second.name))
      }
    }
  }
}

// The value of each sensor and step.
pub fn values(board: Bench, readings: [Int]) -> Map<Text, Int> {
  var found = Map<Text, Int>()
  for at, sensor in board.sensors { found[sensor.name] = readings[at] }
  for step in board.steps {
    found[step.name] = output(board, step, step.inputs.map(name => found[name]))
  }

  found
}

fn output(board: Bench, step: Step, inputs: [Int]) -> Int {
  match board.stages[step.stage - 1].adjustment {
    :scale(by) => inputs[0].sign() * (inputs[0].abs() * by.percent).floor_div(100)
    :flip => -inputs[0]
    :limit(ends) => [Int(ends.low), inputs[0], Int(ends.high)].sorted()[1]
    :threshold(shared) => if inputs[0] >= (step.level else shared.level) { 1 } else { 0 }
    :combine(way) => match way.using {
      :sum => inputs.sum()
      :difference => inputs[0] - inputs[1]
      :min => inputs.sorted()[0]
      :max => inputs.sorted()[1]
    }
  }
}

// Bounds on each sensor and step, anywhere on the devices. A stage's output is at its least and its
// most where its inputs are at their ends.
pub fn bounds(board: Bench) -> Map<Text, (Int, Int)> {
  var found = Map<Text, (Int, Int)>()
  for sensor in board.sensors { found[sensor.name] = (sensor.device.low, sensor.device.high) }
  for step in board.steps {
    (first, second) = (found[step.inputs[0]], found[step.inputs[step.inputs.size - 1]])
    var outputs = List<Int>()
    for a in [first.0, first.1] {
      for b in [second.0, second.1] { outputs.push(output(board, step, [a, b])) }
    }

    outputs.sort()
    found[step.name] = (outputs[0], outputs[3])
  }

  found
}

pub fn fired(board: Bench, readings: [Int]) -> List<Name> {
  signals = values(board, readings)
  board.actions.filter(action => signals[action.signal] > 0).map(action => action.name)
}

pub fn fired_at_rest(board: Bench) -> List<Name> {
  shake_of_rest(board).flat_map(movement => movement.fired)
}

fn all_pairs(board: Bench) -> List<(Name, Name)> {
  var pairs = List<(Name, Name)>()
  for at, first in board.actions {
    for second in board.actions[at + 1..] { pairs.push((first.name, second.name)) }
  }

  pairs
}

pub fn intended_pairs(board: Bench) -> List<(Name, Name)> {
  unintended = unintended_pairs(board)
  all_pairs(board).filter(pair => not unintended.has(pair))
}

pub fn unintended_pairs(board: Bench) -> List<(Name, Name)> {
  var pairs = all_pairs(board)
  for (first, second) in board.intended_pairs {
    pairs.retain(pair => pair != (first, second) and pair != (second, first))
  }

  pairs
}

pub data Movement { readings: List<Int>, fired: List<Name> }

// Every movement in the practice range, or in the devices' whole range.
pub fn movements(board: Bench, on_device: Bool = false) -> List<Movement> {
  ranges = board.sensors.map(sensor => if on_device { sensor.device } else { sensor.practice })
  all_readings(ranges).map(readings => Movement { readings, fired: fired(board, readings) })
}

pub fn shake_of_rest(board: Bench) -> List<Movement> {
  shake(board, board.sensors.map(sensor => Int(sensor.rest)))
    .map(readings => Movement { readings, fired: fired(board, readings) })
}

// Every center in the practice range, with the actions that all of its shake fires.
pub fn holds(board: Bench) -> List<Movement> {
  var centers = movements(board)
  if board.sensors.all(sensor => sensor.tremor == 0) { return centers }
  on_device = Map.of(movements(board, on_device: true), each => (each.readings, each.fired))
  for edit center in centers {
    for readings in shake(board, center.readings) {
      center.fired.retain(name => on_device[readings].has(name))
    }
  }

  centers
}

// All that a therapist can do with a setup, or can't avoid doing.
pub data Behavior {
  reached: Set<Name>,
  held: Set<Name>,
  restless: Set<Name>,
  together: Set<(Name, Name)>,  // of the unintended pairs
  as_intended: Set<(Name, Name)>,
}

pub fn behavior(board: Bench) -> Behavior {
  in_practice = movements(board)
  Behavior {
    reached: Set.of(in_practice.flat_map(movement => movement.fired)),
    held: Set.of(holds(board).flat_map(center => center.fired)),
    restless: Set.of(fired_at_rest(board)),
    together: fired_together(unintended_pairs(board), in_practice),
    as_intended: fired_together(board.intended_pairs, in_practice),
  }
}

fn fired_together(pairs: [(Name, Name)], tried: [Movement]) -> Set<(Name, Name)> {
  Set.of(
    pairs.filter(
      ((first, second)) => tried.any(each => each.fired.has(first) and each.fired.has(second))
    )
  )
}

// Whether it has lost no action, hold or intended pair, and has nothing newly firing at rest.
pub fn Behavior.keeps(self, before: Behavior) -> Bool {
  @reached.has_all(before.reached)
    and @held.has_all(before.held)
    and @as_intended.has_all(before.as_intended)
    and before.restless.has_all(@restless)
}

pub fn Behavior.is_flawless(self, action: Name) -> Bool {
  @reached.has(action) and @held.has(action) and not @restless.has(action)
}

fn shake(board: Bench, center: [Int]) -> List<List<Int>> {
  var ranges = List<Range>()
  for at, sensor in board.sensors {
    ranges.push(Range {
      low: max(center[at] - sensor.tremor, sensor.device.low),
      high: min(center[at] + sensor.tremor, sensor.device.high),
    })
  }

  all_readings(ranges)
}

fn all_readings(ranges: [Range]) -> List<List<Int>> {
  var all: List<List<Int>> = [[]]
  for range in ranges {
    var longer = List<List<Int>>()
    for readings in all {
      for reading in range.low..=range.high { longer.push(readings + [reading]) }
    }

    all = longer
  }

  all
}
