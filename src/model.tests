// Small random setups, and a slow model that tries every reading of one. The model works on the
// design's names, and shares no code with the wiring or the search.
import random
import ./adjustments { Adjustment, Combination }
import ./bench { Bench, combine, limit, scale, threshold }
import ./names { Name }

// Each sensor reads from `-device` to `device`.
pub fn random_bench(seed: u32, device: Int = 5, most_sensors: Int = 3) -> Bench {
  var rng = random.new(seed), board = Bench {}, names = List<Name>()
  for at in 0..=rng.below(most_sensors) {
    points = List.filled_by(3, _ => rng.below(2 * device + 1) - device).sorted()
    names.push("sensor{at}")
    board.sensor("sensor{at}", points[0], points[2], points[1], device)
  }

  for at in 0..rng.below(10) {
    level = rng.below(2 * device + 1) - device
    adjustment: Adjustment = match rng.below(7) {
      0 => scale(1 + rng.below(300))
      1 => :flip
      2 => limit(level, level + rng.below(2 * device))
      3 => threshold(level)
      else => combine(Combination.all[rng.below(4)])
    }

    inputs = List.filled_by(adjustment.input_count(), _ => copy names[rng.below(names.size)])
    board.step("step{at}", adjustment, inputs)
    names.push("step{at}")
  }

  for at in 0..=rng.below(3) {
    board.button("button{at}", names[rng.below(names.size)], rng.below(2 * device) - device / 2)
  }

  if rng.below(2) == 0 { board.action(names[names.size - 1]) }
  if board.actions.size > 2 {
    board.intended_pairs.push((board.actions[2].name, board.actions[0].name))
  }

  board
}

pub fn fired(board: Bench, readings: [Int]) -> List<Name> {
  var values = Map<Text, Int>()
  for at, sensor in board.sensors { values[sensor.name] = readings[at] }
  for step in board.steps {
    inputs = step.inputs.map(name => values.get(name) else panic("it's wired"))
    values[step.name] = match board.stages[step.stage - 1].adjustment {
      :scale(by) => inputs[0].sign() * (inputs[0].abs() * by.percent).floor_div(100)
      :flip => -inputs[0]
      :limit(ends) => [Int(ends.low), inputs[0], Int(ends.high)].sorted()[1]
      :threshold(shared) => if inputs[0] >= (step.level else shared.level) { 1 } else { 0 }
      :combine(way) => match way.using {
        :sum => inputs.sum()
        :difference => inputs[0] - inputs[1]
        :min => inputs.sorted()[0]
        :max => inputs.sorted()[1]
      }
    }
  }

  board.actions
    .filter(action => values.get(action.signal) is some(value) and value > 0)
    .map(action => action.name)
}

pub data Movement { readings: List<Int>, fired: List<Name> }

// Every movement in the practice range, or in the devices' whole range.
pub fn movements(board: Bench, on_device: Bool = false) -> List<Movement> {
  var all: List<List<Int>> = [[]]
  for sensor in board.sensors {
    range = if on_device { sensor.device } else { sensor.practice }
    var longer = List<List<Int>>()
    for readings in all {
      for reading in range.low..=range.high { longer.push(readings + [reading]) }
    }

    all = longer
  }

  all.map(readings => Movement { readings, fired: fired(board, readings) })
}
