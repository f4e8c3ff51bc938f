// Chooses a probe's target, once a center's shake has been found to miss. Any target would be
// sound, and a good one rules out many other centers too.
import ./budgets { Budget }
import ./circuits { Circuit }
import ./probes { Region }

// Two opposite corners settle most actions, so they come first. After them, the target is the miss
// itself, with each sensor moved to the worse corner if it still misses there. That rules out at
// least this center.
pub fn choose(
  circuit: Circuit,
  goal: Size,
  region: Region,
  center: [Int],
  miss: [Int],
  edit budget: Budget,
) -> List<Int> {
  budget.visits -= 2 * circuit.signal_count()
  pulls = pulls_on(circuit, goal, miss)
  worst = pulled_to_ends(circuit, pulls.map(pull => -pull))
  for each in [worst, pulled_to_ends(circuit, pulls)] {
    if not region.probes.any(probe => probe.target == each) { return each }
  }

  var target = copy miss
  for at, end in worst {
    target[at] = end
    if not probes.misses(circuit, goal, center, target, edit budget) { target[at] = miss[at] }
  }

  target
}

// Takes each sensor to the end of its device that it's pulled toward, and leaves any other at rest.
fn pulled_to_ends(circuit: Circuit, pulls: [F64]) -> List<Int> {
  var readings = circuit.rest()
  for at, sensor in circuit.sensors {
    if pulls[at] > 0.0 { readings[at] = sensor.device.high }
    if pulls[at] < 0.0 { readings[at] = sensor.device.low }
  }

  readings
}

// How much raising each signal would help to fire the goal. A threshold counts only if switching it
// would help, and the nearer it is to switching, the more it counts.
fn pulls_on(circuit: Circuit, goal: Size, readings: [Int]) -> List<F64> {
  values = circuit.run(readings)
  var pulls = List.filled(values.size, 0.0)
  pulls[goal] = 1.0
  for at, gate in reverse circuit.gates {
    signal = circuit.sensors.size + at
    (pull, first, second) = (pulls[signal], values[gate.first], values[gate.second])
    (on_first, on_second) = match gate.adjustment {
      :scale(scale) => (F64(scale.percent) / 100.0, 0.0)
      :flip => (-1.0, 0.0)
      :limit(_) => (1.0, 0.0)
      :threshold(threshold) => {
        shortfall = F64(threshold.level - first) - 0.5
        (if (pull > 0.0) == (shortfall > 0.0) { 1.0 / shortfall.abs() } else { 0.0 }, 0.0)
      }
      :combine(combine) => match combine.using {
        :sum => (1.0, 1.0)
        :difference => (1.0, -1.0)
        :min | :max => {
          // An input counts for less the further it is from being chosen. A tie is broken, or
          // opposite leans would cancel.
          lesser = 1.0 / F64(2 + (first - second).abs())
          if first == values[signal] { (1.0, lesser) } else { (lesser, 1.0) }
        }
      }
    }

    pulls[gate.first] += pull * on_first
    pulls[gate.second] += pull * on_second
  }

  pulls
}
