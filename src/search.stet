// Finds whole-number readings that fire some actions together, or shows that there are none.
//
// One corner of the ranges settles a one-way action. For any other, the search splits a signal's
// span and narrows each half. Scales and sums can state subset-sum, so no method is always quick,
// and a search that runs out of budget says that it's undecided.
import ./budgets { Budget }
import ./circuits { Circuit, is_inside }
import ./narrowing
import ./spans { Span }
import ./trends

pub type Outcome = found(List<Int>) | impossible | undecided

pub fn find(circuit: Circuit, ranges: [Span], goals: [Size], edit budget: Budget) -> Outcome {
  claim if result is :found(readings) {
    is_inside(readings, ranges) and circuit.fires_all(readings, goals)
  }

  claim if result is :impossible { not circuit.can_fire(ranges, goals) }
  claim if result is :undecided { (old budget).is_spent() or trends.of(circuit, goals) is none }

  if budget.is_spent() { return :undecided }
  helpful = trends.of(circuit, goals) else return by_splitting(circuit, ranges, goals, edit budget)
  budget.visits -= 2 * circuit.signal_count()
  best = trends.best_corner(circuit, helpful, ranges)
  if is_example(circuit, ranges, goals, best) { :found(best) } else { :impossible }
}

// Unlike a corner, its example tends to be near to rest.
pub fn by_splitting(
  circuit: Circuit,
  ranges: [Span],
  goals: [Size],
  edit budget: Budget,
) -> Outcome {
  claim if result is :found(readings) {
    is_inside(readings, ranges) and circuit.fires_all(readings, goals)
  }

  claim if result is :impossible { not circuit.can_fire(ranges, goals) }

  if budget.is_spent() { return :undecided }
  bounds = narrowing.work_backward(circuit, ranges, goals, edit budget) else return :impossible
  explore(circuit, ranges, goals, circuit.rest(), bounds, edit budget)
}

// allow(may-not-terminate): Each level halves a sensor's span or settles a threshold, so it's a few
// hundred deep at most.
fn explore(
  circuit: Circuit,
  ranges: [Span],
  goals: [Size],
  rest: [Int],
  bounds: [Span],
  edit budget: Budget,
) -> Outcome {
  claim if result is :found(readings) {
    is_inside(readings, ranges) and circuit.fires_all(readings, goals)
  }

  claim every readings: [Int] {
    if result is :impossible { not circuit.fits(readings, bounds) }
  }

  budget.visits -= 2 * bounds.size
  guess = spans.nearest_inside(bounds[..rest.size], rest)
  if is_example(circuit, ranges, goals, guess) { return :found(guess) }
  if budget.is_spent() { return :undecided }

  signal = signal_to_split(circuit, goals, bounds)
  for half in parts(circuit, signal, bounds[signal], bounds[signal].middle()) {
    var part = copy bounds
    part[signal] = half
    if not narrowing.narrow(circuit, edit part, edit budget) { continue }
    outcome = explore(circuit, ranges, goals, rest, part, edit budget)
    if outcome is not :impossible { return outcome }
  }

  :impossible
}

fn is_example(circuit: Circuit, ranges: [Span], goals: [Size], readings: [Int]) -> Bool {
  require readings.size == ranges.size
  claim result == (is_inside(readings, ranges) and circuit.fires_all(readings, goals))

  for at, range in ranges {
    if readings[at] < range.low or readings[at] > range.high { return false }
  }

  values = circuit.run(readings)
  goals.all(goal => values[goal] > 0)
}

// The lower part ends at `cut`. A sensor's part that is nearer to rest comes first, so that
// examples tend to be small movements.
pub fn parts(circuit: Circuit, signal: Size, span: Span, cut: Int) -> [Span; 2] {
  (lower, upper) = (span.at_most(cut), span.at_least(cut + 1))
  if circuit.sensors.get(signal) is some(sensor) and sensor.rest >= upper.low {
    return [upper, lower]
  }

  [lower, upper]
}

// Chooses a threshold that could still go either way, or else the widest sensor. It looks only at
// signals that can still affect a goal, since splitting any other would double the work for
// nothing.
fn signal_to_split(circuit: Circuit, goals: [Size], bounds: [Span]) -> Size {
  sensor_count = circuit.sensors.size
  possible = circuit.bounds(bounds[..sensor_count])
  var matters = List.filled(bounds.size, false)
  for goal in goals { matters[goal] = possible[goal].low <= 0 }

  for at, gate in reverse circuit.gates {
    signal = sensor_count + at
    if not matters[signal] or possible[signal].width() == 0 { continue }
    if gate.adjustment is :threshold(_) and bounds[signal].width() > 0 { return signal }
    matters[gate.first] = true
    matters[gate.second] = true
  }

  var widest: Size? = none, most = 0
  for signal in 0..sensor_count {
    if matters[signal] and bounds[signal].width() > most {
      widest = signal
      most = bounds[signal].width()
    }
  }

  widest else panic("narrowing is exact once each sensor that matters has one reading")
}
