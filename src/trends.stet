// Recognizes one-way actions: those that each sensor only ever helps as it rises, or only ever as
// it falls. If any readings in some ranges fire such an action, then the best corner of those
// ranges does, so there's nothing to search for.
import ./circuits { Circuit, Gate, is_inside }
import ./spans { Span }

// Which way a signal has to move to help.
pub type Trend = up | down | unused

pub fn Trend.opposite(self) -> Trend {
  match self {
    :up => :down
    :down => :up
    :unused => :unused
  }
}

// Whether going from `from` to `to` does no harm.
pub spec fn Trend.favors(self, from: Int, to: Int) -> Bool {
  match self {
    :up => from <= to
    :down => from >= to
    :unused => true
  }
}

// The same, for each of the first `count` signals.
pub spec fn favor(circuit: Circuit, trends: [Trend], count: Int, from: [Int], to: [Int]) -> Bool {
  every signal, trend in trends {
    if signal < count {
      trend.favors(circuit.value(from, signal), circuit.value(to, signal))
    }
  }
}

// Returns each sensor's trend, or none if some signal seems both to help and to hinder the goals.
pub fn of(circuit: Circuit, goals: [Size]) -> List<Trend>? {
  claim if result is some(trends) {
    trends.size == circuit.sensors.size and every from: [Int], to: [Int] {
      if favor(circuit, trends, trends.size, from, to) and circuit.fires_all(from, goals) {
        circuit.fires_all(to, goals)
      }
    }
  }

  var trends = List.filled(circuit.signal_count(), Trend.unused)
  for goal in goals { trends[goal] = :up }

  for at, gate in reverse circuit.gates {
    invariant every from: [Int], to: [Int] {
      if favor(circuit, trends, circuit.sensors.size + at, from, to)
          and circuit.fires_all(from, goals) {
        circuit.fires_all(to, goals)
      }
    }

    wanted = trends[circuit.sensors.size + at]
    if wanted is :unused { continue }
    (one, other) = causes(circuit, gate)
    if not (follow(edit trends, one, wanted) and follow(edit trends, other, wanted)) { return none }
  }

  trends.truncate(circuit.sensors.size)
  trends
}

// Passes on the trend that's wanted of a gate. Returns false if its cause has the opposite one.
fn follow(edit trends: List<Trend>, cause: Cause, wanted: Trend) -> Bool {
  trend = if wanted is :up { cause.trend } else { cause.trend.opposite() }
  replace(edit trends[cause.signal], trend) != trend.opposite()
}

data Cause { signal: Size, trend: Trend }

fn up(signal: Size) -> Cause { Cause { signal, trend: :up } }

fn down(signal: Size) -> Cause { Cause { signal, trend: :down } }

// Returns two earlier signals, which may be the same. The gate's output can only fall if one of
// them goes against its trend.
fn causes(circuit: Circuit, gate: Gate) -> (Cause, Cause) {
  claim result.0.trend is not :unused and result.1.trend is not :unused
  claim max(result.0.signal, result.1.signal) <= max(gate.first, gate.second)
  claim every from: [Int], to: [Int] {
    if result.0.favors(circuit, from, to) and result.1.favors(circuit, from, to) {
      gate.adjustment.output(circuit.value(from, gate.first), circuit.value(from, gate.second))
        <= gate.adjustment.output(circuit.value(to, gate.first), circuit.value(to, gate.second))
    }
  }

  (first, second) = (gate.first, gate.second)
  match gate.adjustment {
    :flip => (down(first), down(first))
    :combine(combine) if combine.using == :difference => {
      // A signal moves at least as far as a clipped copy of it, as in a dead zone.
      if is_limit_of(circuit, second, first) { return (up(first), up(first)) }
      if is_limit_of(circuit, first, second) { return (down(second), down(second)) }
      if rival_in(circuit, second, first) is some(rival) { return (up(first), down(rival)) }
      if rival_in(circuit, first, second) is some(rival) { return (up(rival), down(second)) }
      (up(first), down(second))
    }
    :scale(_) | :limit(_) | :threshold(_) | :combine(_) => (up(first), up(second))
  }
}

spec fn Cause.favors(self, circuit: Circuit, from: [Int], to: [Int]) -> Bool {
  @trend.favors(circuit.value(from, @signal), circuit.value(to, @signal))
}

fn is_limit_of(circuit: Circuit, signal: Size, input: Size) -> Bool {
  circuit.gates.get(signal - circuit.sensors.size) is some(gate)
    and gate.adjustment is :limit(_)
    and gate.first == input
}

// If `signal` is the minimum or the maximum of `input` and another, returns that other.
fn rival_in(circuit: Circuit, signal: Size, input: Size) -> Size? {
  gate = try circuit.gates.get(signal - circuit.sensors.size)
  if not (gate.adjustment is :combine(combine) and combine.using is :min | :max) { return none }
  if gate.first == input { gate.second } else if gate.second == input { gate.first } else { none }
}

// Takes each sensor to the end of its range that helps, and leaves an unused one nearest to rest.
pub fn best_corner(circuit: Circuit, trends: [Trend], ranges: [Span]) -> List<Int> {
  require trends.size == circuit.sensors.size and ranges.size == trends.size
  require not ranges.any(range => range.is_empty())
  claim is_inside(result, ranges)
  claim every at, range in ranges {
    every reading: Int {
      if range.has(reading) { trends[at].favors(reading, result[at]) }
    }
  }

  List.filled_by(ranges.size, at => match trends[at] {
    :up => ranges[at].high
    :down => ranges[at].low
    :unused => Int(circuit.sensors[at].rest).clamp(ranges[at].low, ranges[at].high)
  })
}
