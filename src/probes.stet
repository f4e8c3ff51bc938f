// Narrows down where an action could be held, by following a few readings of each shake.
//
// A probe has a target, and stands for the readings in a center's shake that are nearest to it. If
// the target is at the devices' ends, that's a corner of every shake. An action can only be held
// where each probe fires it, whatever their targets are.
import ./budgets { Budget }
import ./circuits { Circuit, is_inside }
import ./gaps
import ./narrowing { is_within, tighten }
import ./sensors { Sensor }
import ./spans { Span }

// `bounds` has a span for each signal, at the probe's readings.
pub data Probe { target: List<Int>, bounds: List<Span> }

pub data Region { centers: List<Span>, probes: List<Probe> = [] }

pub spec fn readings_at(circuit: Circuit, center: [Int], target: [Int]) -> [Int] {
  claim result.size == circuit.sensors.size
  claim every at, sensor in circuit.sensors {
    result[at] == sensor.nearest(center.get(at) else 0, target.get(at) else 0)
  }

  range_list(0, circuit.sensors.size)
    .map(at => circuit.sensors[at].nearest(center.get(at) else 0, target.get(at) else 0))
}

pub spec fn Probe.fits(self, circuit: Circuit, center: [Int]) -> Bool {
  readings = readings_at(circuit, center, @target)
  circuit.is_in_shake(center, readings) and circuit.fits(readings, @bounds)
}

pub spec fn Region.has(self, circuit: Circuit, center: [Int]) -> Bool {
  is_inside(center, @centers) and every probe in @probes { probe.fits(circuit, center) }
}

// Whether a probe with this target fails to fire the goal at this center.
pub fn misses(
  circuit: Circuit,
  goal: Size,
  center: [Int],
  target: [Int],
  edit budget: Budget,
) -> Bool {
  require center.size == circuit.sensors.size and target.size == center.size
  claim result != circuit.fires(readings_at(circuit, center, target), goal)

  budget.visits -= circuit.signal_count()
  readings = List.filled_by(center.size, at => circuit.sensors[at].toward(center[at], target[at]))
  circuit.run(readings)[goal] <= 0
}

// Adds a probe that has to fire the goal. Returns false if it can't.
pub fn Region.add_probe(
  edit self,
  circuit: Circuit,
  goal: Size,
  aim: [Int],
  edit budget: Budget,
) -> Bool {
  claim @centers == old @centers
  claim every center: [Int] {
    if (old self).has(circuit, center) and circuit.is_held_at(center, goal) {
      result and @has(circuit, center)
    }
  }

  // A target that's off its device would take the probe out of the shake.
  target = List.filled_by(
    circuit.sensors.size,
    at => aim[at].clamp(circuit.sensors[at].device.low, circuit.sensors[at].device.high),
  )
  ranges = List.filled_by(target.size, at => swept(circuit.sensors[at], @centers[at], target[at]))
  prove every center: [Int] {
    if @has(circuit, center) and circuit.is_held_at(center, goal) {
      circuit.is_in_shake(center, readings_at(circuit, center, target))
        and is_inside(readings_at(circuit, center, target), ranges)
        and circuit.fires_all(readings_at(circuit, center, target), [goal])
    }
  }

  bounds = narrowing.work_backward(circuit, ranges, [goal], edit budget) else return false
  @probes.push(Probe { target, bounds })
  true
}

// Returns a center for this sensor at which some probe reaches its target, and stops following it.
// Gaps are loose in a region that has one inside it.
pub fn Region.bend(self, circuit: Circuit, at: Size) -> Int? {
  (span, tremor) = (@centers[at], circuit.sensors[at].tremor)
  for probe in @probes {
    for bend in [probe.target[at] - tremor, probe.target[at] + tremor] {
      if tremor > 0 and span.low < bend < span.high { return bend }
    }
  }

  none
}

// Probes that conflict can keep each other's bounds creeping, and splitting the region is quicker.
const max_rounds = 3

// Returns false if no center is left. Otherwise, each that's left has every probe's readings inside
// that probe's bounds.
pub fn Region.narrow(edit self, circuit: Circuit, edit budget: Budget) -> Bool {
  claim @centers.size == old @centers.size and is_within(@centers, old @centers)
  claim every center: [Int] {
    if (old self).has(circuit, center) { result and @has(circuit, center) }
  }

  for _ in 0..max_rounds {
    before = copy @centers
    for later in 0..@probes.size {
      for earlier in 0..later {
        if not @tie(circuit, earlier, later, edit budget) { return false }
      }
    }

    for edit probe in @probes {
      if not probe.narrow(circuit, edit @centers, edit budget) { return false }
    }

    if @centers == before { break }
  }

  true
}

fn Region.tie(
  edit self,
  circuit: Circuit,
  earlier: Size,
  later: Size,
  edit budget: Budget,
) -> Bool {
  require earlier < later < @probes.size
  claim @centers == old @centers and @probes.size == old @probes.size
  claim every center: [Int] {
    if (old self).has(circuit, center) { result and @has(circuit, center) }
  }

  @probes.edit_two(
    earlier,
    later,
    (one, other) => one.tie(circuit, @centers, edit other, edit budget),
  )
}

fn Probe.tie(
  edit self,
  circuit: Circuit,
  centers: [Span],
  edit other: Probe,
  edit budget: Budget,
) -> Bool {
  require centers.size == circuit.sensors.size
    and @target.size == centers.size
    and other.target.size == centers.size
  claim every center: [Int] {
    if is_inside(center, centers)
        and (old self).fits(circuit, center)
        and (old other).fits(circuit, center) {
      result and @fits(circuit, center) and other.fits(circuit, center)
    }
  }

  at_sensors = List.filled_by(
    centers.size,
    at => gap(circuit.sensors[at], centers[at], @target[at], other.target[at]),
  )
  prove every center: [Int] {
    if is_inside(center, centers) {
      gaps.are_apart(
        circuit,
        readings_at(circuit, center, @target),
        readings_at(circuit, center, other.target),
        at_sensors,
      )
    }
  }

  gaps.tie(circuit, at_sensors, edit @bounds, edit other.bounds, edit budget)
}

fn Probe.narrow(
  edit self,
  circuit: Circuit,
  edit centers: List<Span>,
  edit budget: Budget,
) -> Bool {
  require centers.size == circuit.sensors.size and @target.size == centers.size
  claim centers.size == old centers.size and is_within(centers, old centers)
  claim every center: [Int] {
    if is_inside(center, old centers) and (old self).fits(circuit, center) {
      result and is_inside(center, centers) and @fits(circuit, center)
    }
  }

  for at, sensor in circuit.sensors {
    if not tighten(edit @bounds, at, swept(sensor, centers[at], @target[at])) { return false }
  }

  if not narrowing.narrow(circuit, edit @bounds, edit budget) { return false }
  for at, sensor in circuit.sensors {
    if not tighten(edit centers, at, centers_for(sensor, @bounds[at], @target[at])) { return false }
  }

  true
}

// The readings that a probe takes as its center moves through a span.
fn swept(sensor: Sensor, centers: Span, target: Int) -> Span {
  claim every center: Int {
    if centers.has(center) { result.has(sensor.nearest(center, target)) }
  }

  Span(sensor.toward(centers.low, target), sensor.toward(centers.high, target))
}

// The centers at which a probe takes one of these readings.
fn centers_for(sensor: Sensor, readings: Span, target: Int) -> Span {
  claim every center: Int {
    result.has(center) == readings.has(sensor.nearest(center, target))
  }

  Span(
    if readings.low > target { readings.low + sensor.tremor } else { readings.low - sensor.tremor },
    if readings.high < target {
      readings.high - sensor.tremor
    } else {
      readings.high + sensor.tremor
    },
  )
}

// Bounds the change from a probe with one target to a probe with another.
fn gap(sensor: Sensor, centers: Span, from: Int, to: Int) -> Span {
  claim every center: Int {
    if centers.has(center) {
      result.has(sensor.nearest(center, to) - sensor.nearest(center, from))
    }
  }

  (lower, upper) = (min(from, to), max(from, to))

  // The gap grows until the shake has left the lower target behind, and never grows after that.
  widest = min(max(lower + sensor.tremor, centers.low), centers.high)
  rise = Span(
    min(rise_at(sensor, centers.low, lower, upper), rise_at(sensor, centers.high, lower, upper)),
    rise_at(sensor, widest, lower, upper),
  )
  if from <= to { rise } else { rise.flipped() }
}

fn rise_at(sensor: Sensor, center: Int, lower: Int, upper: Int) -> Int {
  sensor.toward(center, upper) - sensor.toward(center, lower)
}
