// Sensors, and the stages that they're wired through. Signals are numbered: first the sensors, and
// then the output of each gate, which reads only earlier signals.
part proofs/circuits

import json { Json }
import ./adjustments { Adjustment, Combine, Level, Threshold, signal_limit }
import ./names { Name }
import ./spans { Span }

// This is enough for the raw output of a 24-bit load cell.
pub type Reading = Int where -100_000_000 <= it <= 100_000_000

pub data Range is Json { low: Reading, high: Reading }

pub fn Range.span(self) -> Span { Span(@low, @high) }

pub type Tremor = Int where 0 <= it <= 100_000_000

// `device` is what the hardware can report, and `practice` is the range of motion. A reading may
// wander by `tremor` either way, as far as the device goes.
pub data Sensor { name: Name, device: Range, practice: Range, rest: Reading, tremor: Tremor = 0 }
  where device.low <= practice.low <= rest <= practice.high <= device.high,
    "rest must be inside practice, and practice inside device",
    practice.low <= max(rest - tremor, device.low)
      and min(rest + tremor, device.high) <= practice.high,
    "the shake of rest must be inside practice"

// Leaving out a tremor of 0 also keeps the fingerprints of setups from before there was one.
pub Sensor is Json { omits_defaults = true }

// The reading in the shake of `center` that's nearest to `target`, which is on the device.
pub fn Sensor.toward(self, center: Int, target: Int) -> Int {
  claim result == @nearest(center, target)

  target.clamp(center - @tremor, center + @tremor)
}

pub spec fn Sensor.nearest(self, center: Int, target: Int) -> Int {
  max(center - @tremor, min(target, center + @tremor))
}

pub fn Sensor.shake(self, center: Int) -> Span {
  Span(@toward(center, @device.low), @toward(center, @device.high))
}

// Whether `reading` is in the shake of `center`.
pub spec fn Sensor.shakes_to(self, center: Int, reading: Int) -> Bool {
  @device.low <= reading <= @device.high and center - @tremor <= reading <= center + @tremor
}

// A stage with one input has it as both `first` and `second`.
pub data Gate { adjustment: Adjustment, first: Size, second: Size }

pub fn Gate.repeats(self, other: Gate) -> Bool {
  is_symmetric = @adjustment is :combine(combine) and combine.using != :difference
  self == other or (is_symmetric and Gate { ..self, first: @second, second: @first } == other)
}

pub type Circuit { pub readonly sensors: List<Sensor>, pub readonly gates: List<Gate> = [] }
  claim every at, gate in @gates {
    gate.first < @sensors.size + at and gate.second < @sensors.size + at
  }

pub fn Circuit.new(take sensors: List<Sensor>) -> Circuit { Circuit { sensors } }

pub fn Circuit.signal_count(self) -> Size { @sensors.size + @gates.size }

// Returns the signal that the gate puts out. A gate that repeats an earlier one shares its signal,
// which lets the search see at once that two copies of a chain agree. Thresholds are kept apart,
// since each can be given another level.
pub fn Circuit.add(edit self, gate: Gate) -> Size {
  require gate.first < @signal_count() and gate.second < @signal_count()
  claim @has_gate(result, gate)
  claim @sensors == old @sensors and (old @gates).is_prefix_of(@gates)
  claim if @is_threshold(result) { result == (old self).signal_count() }
  claim if result < (old self).signal_count() {
    @gates == old @gates
  } else {
    @gates == old @gates + [gate]
  }

  if gate.adjustment is not :threshold(_)
      and @gates.find_where(earlier => gate.repeats(earlier)) is some(at) {
    return @sensors.size + at
  }

  @gates.push(gate)
  @signal_count() - 1
}

pub fn Circuit.is_threshold(self, signal: Size) -> Bool {
  @gates.get(signal - @sensors.size) is some(gate) and gate.adjustment is :threshold(_)
}

// Returns a copy in which the threshold that puts out `signal` has another level.
pub fn Circuit.with_level(self, signal: Size, level: Level) -> Circuit {
  require @is_threshold(signal)
  claim result.sensors == @sensors and result.gates.size == @gates.size
  claim every at, gate in @gates {
    result.gates[at]
      == if @sensors.size + at == signal {
        Gate { ..gate, adjustment: :threshold(Threshold { level }) }
      } else {
        gate
      }
  }

  var changed = copy self
  changed.gates[signal - @sensors.size].adjustment = :threshold(Threshold { level })
  changed
}

pub fn Circuit.has_tremor(self) -> Bool { @sensors.any(sensor => sensor.tremor > 0) }

pub fn Circuit.without_tremor(self) -> Circuit {
  claim result.is_stilled(self)

  Circuit { sensors: @sensors.map(sensor => Sensor { ..sensor, tremor: 0 }), gates: @gates }
}

// Returns a copy with one more sensor, whose reading is the level of the threshold that puts out
// `signal`, and the signal that `goal` has in it. The new sensor has no tremor and no real ranges.
pub fn Circuit.with_dial(self, signal: Size, goal: Size) -> (Circuit, Size) {
  require @is_threshold(signal)

  (dial, nothing) = (@sensors.size, Range { low: 0, high: 0 })
  var dialed =
    Circuit(@sensors + [Sensor { name: "dial", device: nothing, practice: nothing, rest: 0 }])
  var renumbered = List.filled_by(@sensors.size, at => Size(at))
  for at, gate in @gates {
    invariant dial < dialed.signal_count()
      and every copied in renumbered { copied < dialed.signal_count() }

    var moved = Gate { ..gate, first: renumbered[gate.first], second: renumbered[gate.second] }
    if @sensors.size + at == signal {
      margin = dialed.signal_count()
      dialed.gates.push(Gate {
        ..moved,
        adjustment: :combine(Combine { using: :difference }),
        second: dial,
      })

      moved = Gate { adjustment: :threshold(Threshold { level: 0 }), first: margin, second: margin }
    }

    renumbered.push(dialed.signal_count())
    dialed.gates.push(moved)
  }

  (dialed, renumbered[goal])
}

// Marks each signal that's worked out in the same way in both circuits.
pub fn Circuit.signals_shared_with(self, other: Circuit) -> List<Bool> {
  require other.sensors.size == @sensors.size and other.gates.size == @gates.size
  claim result.size == @signal_count()
  claim every signal, is_shared in result {
    every readings: [Int] {
      if is_shared { @value(readings, signal) == other.value(readings, signal) }
    }
  }

  var marked = List.filled(@sensors.size, true)
  for at, gate in @gates {
    marked.push(gate == other.gates[at] and marked[gate.first] and marked[gate.second])
  }

  marked
}

// Marks the goals, and each signal that they depend on.
pub fn Circuit.upstream(self, goals: [Size]) -> List<Bool> {
  claim @has_its_inputs(result) and every goal in goals { goal < result.size and result[goal] }

  var marked = List.filled(@signal_count(), false)
  for goal in goals { marked[goal] = true }

  for at, gate in reverse @gates {
    if not marked[@sensors.size + at] { continue }
    marked[gate.first] = true
    marked[gate.second] = true
  }

  marked
}

// Returns a copy with just the gates that feed the goal, and the goal's signal in it.
pub fn Circuit.cone(self, goal: Size) -> (Circuit, Size) {
  claim result.0.sensors == @sensors and result.1 < result.0.signal_count()
  claim every readings: [Int] { result.0.value(readings, result.1) == @value(readings, goal) }

  feeds_goal = @upstream([goal])
  var cone = Circuit(@sensors), renumbered = List.filled_by(@sensors.size, at => Size(at))
  for at, gate in @gates {
    invariant every signal, copied in renumbered {
      if feeds_goal[signal] { copied < cone.signal_count() }
    }

    invariant every signal, copied in renumbered {
      every readings: [Int] {
        if feeds_goal[signal] { cone.value(readings, copied) == @value(readings, signal) }
      }
    }

    renumbered.push(cone.signal_count())
    if not feeds_goal[@sensors.size + at] { continue }
    spec before = cone
    cone.gates.push(Gate { ..gate, first: renumbered[gate.first], second: renumbered[gate.second] })
    proof later_gates_change_nothing(before, cone)
  }

  (cone, renumbered[goal])
}

// One signal's part of a circuit. `sources` says where each of its sensors is in the whole.
pub data Excerpt { circuit: Circuit, goal: Size, sources: List<Size> }

// Whether `own` has the readings of its sensors, out of those for the whole circuit.
pub spec fn Excerpt.picks(self, own: [Int], readings: [Int]) -> Bool {
  are_picked(own, readings, @sources)
}

spec fn are_picked(own: [Int], readings: [Int], sources: [Size]) -> Bool {
  every at, source in sources { own.get(at) == readings.get(source) }
}

// Unlike a cone, this leaves out the sensors that don't feed the goal, and has its gates in the
// given order. That has to list each gate that feeds the goal, after its inputs.
pub fn Circuit.excerpt(self, goal: Size, order: [Size]) -> Excerpt {
  claim result.circuit.sensors.size == result.sources.size
  claim every at, source in result.sources {
    @sensors.get(source) == result.circuit.sensors[at]
      and every earlier in 0..at { result.sources[earlier] < source }
  }

  claim every own: [Int], readings: [Int] {
    if result.picks(own, readings) {
      result.circuit.value(own, result.goal) == @value(readings, goal)
    }
  }

  feeds_goal = @upstream([goal])
  var sources = List<Size>(), renumbered: List<Size?> = List.filled(@signal_count(), none)
  for at in 0..@sensors.size {
    invariant every place, source in sources {
      source < at and every earlier in 0..place { sources[earlier] < source }
    }

    invariant every signal, each in renumbered {
      if each is some(copied) { sources.get(copied) == signal }
    }

    if not feeds_goal[at] { continue }
    renumbered[at] = sources.size
    sources.push(at)
  }

  var part = Circuit(sources.map(at => @sensors[at]))
  for signal in order {
    invariant every each in renumbered {
      if each is some(copied) { copied < part.signal_count() }
    }

    invariant every original, each in renumbered {
      every own: [Int], readings: [Int] {
        if each is some(copied) and are_picked(own, readings, sources) {
          part.value(own, copied) == @value(readings, original)
        }
      }
    }

    if renumbered[signal] is not none { continue }
    gate = @gates[signal - @sensors.size]
    (some(first), some(second)) =
      (renumbered[gate.first], renumbered[gate.second]) else panic("a gate comes after its inputs")
    renumbered[signal] = part.signal_count()
    spec before = part
    part.gates.push(Gate { ..gate, first, second })
    proof later_gates_change_nothing(before, part)
  }

  Excerpt { circuit: part, goal: renumbered[goal] else panic("the goal is listed"), sources }
}

// Whether no sensor feeds both signals.
pub fn Circuit.are_independent(self, one: Size, other: Size) -> Bool {
  claim if result and @reaches([one]) and @reaches([other]) { @reaches([one, other]) }

  (feeds_one, feeds_other) = (@upstream([one]), @upstream([other]))
  for at in 0..@sensors.size {
    if feeds_one[at] and feeds_other[at] { return false }
  }

  proof separate_movements_join(self, one, other, feeds_one, feeds_other)
  true
}

// ## What the claims mean

pub spec fn Circuit.value(self, readings: [Int], signal: Int) -> Int {
  decreases max(signal, 0)

  if signal < @sensors.size { return readings.get(signal) else 0 }
  gate = @gates.get(signal - @sensors.size) else return 0
  if gate.first >= signal or gate.second >= signal { return 0 }
  gate.adjustment.output(@value(readings, gate.first), @value(readings, gate.second))
}

// Whether `signal` is put out by this gate, or by one that it repeats.
pub spec fn Circuit.has_gate(self, signal: Int, gate: Gate) -> Bool {
  @gates.get(signal - @sensors.size) is some(found) and gate.repeats(found)
}

pub spec fn Circuit.has_level(self, signal: Int, level: Int) -> Bool {
  @gates.get(signal - @sensors.size) is some(gate)
    and gate.adjustment is :threshold(threshold)
    and threshold.level == level
}

// An action fires while its signal is above zero.
pub spec fn Circuit.fires(self, readings: [Int], signal: Int) -> Bool {
  @value(readings, signal) > 0
}

pub spec fn Circuit.fires_all(self, readings: [Int], goals: [Size]) -> Bool {
  every goal in goals { @fires(readings, goal) }
}

pub spec fn Circuit.is_in_practice(self, readings: [Int]) -> Bool {
  readings.size == @sensors.size
    and every at, sensor in @sensors { sensor.practice.low <= readings[at] <= sensor.practice.high }
}

// Whether any movement inside the practice range fires all the goals at once.
pub spec fn Circuit.reaches(self, goals: [Size]) -> Bool {
  any readings: [Int] { @is_in_practice(readings) and @fires_all(readings, goals) }
}

pub spec fn Circuit.is_in_shake(self, center: [Int], readings: [Int]) -> Bool {
  center.size == @sensors.size
    and readings.size == @sensors.size
    and every at, sensor in @sensors { sensor.shakes_to(center[at], readings[at]) }
}

pub spec fn Circuit.fires_at_rest(self, signal: Size) -> Bool {
  any readings: [Int] { @is_in_shake(@rest(), readings) and @fires(readings, signal) }
}

pub spec fn Circuit.is_held_at(self, center: [Int], signal: Size) -> Bool {
  @is_in_practice(center) and every readings: [Int] {
    if @is_in_shake(center, readings) { @fires(readings, signal) }
  }
}

pub spec fn Circuit.holds(self, signal: Size) -> Bool {
  any center: [Int] { @is_held_at(center, signal) }
}

// Whether this is `shaky` with no tremor, as far as any question of reach can tell.
pub spec fn Circuit.is_stilled(self, shaky: Circuit) -> Bool {
  @gates == shaky.gates
    and @sensors.size == shaky.sensors.size
    and every at, sensor in shaky.sensors {
      @sensors[at].device == sensor.device
        and @sensors[at].practice == sensor.practice
        and @sensors[at].tremor == 0
    }
}

pub spec fn is_inside(readings: [Int], ranges: [Span]) -> Bool {
  readings.size == ranges.size and every at, range in ranges { range.has(readings[at]) }
}

// Whether any readings inside `ranges` fire all the goals at once.
pub spec fn Circuit.can_fire(self, ranges: [Span], goals: [Size]) -> Bool {
  any readings: [Int] { is_inside(readings, ranges) and @fires_all(readings, goals) }
}

// Whether each signal's value for these readings is inside its span.
pub spec fn Circuit.fits(self, readings: [Int], bounds: [Span]) -> Bool {
  every signal, span in bounds { span.has(@value(readings, signal)) }
}

// ## Following signals forward

pub fn Circuit.rest(self) -> List<Int> {
  claim result.size == @sensors.size and every at, sensor in @sensors { result[at] == sensor.rest }

  @sensors.map(sensor => Int(sensor.rest))
}

pub fn Circuit.rest_spans(self) -> List<Span> { @rest().map(reading => Span(reading, reading)) }

pub fn Circuit.shake(self, center: [Int]) -> List<Span> {
  require center.size == @sensors.size
  claim result.size == @sensors.size
  claim every at, sensor in @sensors { result[at] == sensor.shake(center[at]) }

  List.filled_by(center.size, at => @sensors[at].shake(center[at]))
}

pub fn Circuit.practice(self) -> List<Span> { @sensors.map(sensor => sensor.practice.span()) }

// The practice range, and as far beyond it as a shake goes.
pub fn Circuit.shaken_practice(self) -> List<Span> {
  @sensors.map(sensor => sensor.shake(sensor.practice.low).hull(sensor.shake(sensor.practice.high)))
}

pub fn Circuit.device(self) -> List<Span> {
  claim result.size == @sensors.size
  claim every at, sensor in @sensors {
    result[at].low == sensor.device.low and result[at].high == sensor.device.high
  }

  @sensors.map(sensor => sensor.device.span())
}

// Returns the value of every signal.
pub fn Circuit.run(self, readings: [Int]) -> List<Int> {
  require readings.size == @sensors.size
  claim result.size == @signal_count()
  claim every signal, value in result { value == @value(readings, signal) }

  var values = copy readings
  for gate in @gates {
    values.push(gate.adjustment.apply(values[gate.first], values[gate.second]))
  }

  values
}

// Returns bounds on every signal, for readings inside `ranges`.
pub fn Circuit.bounds(self, ranges: [Span]) -> List<Span> {
  require ranges.size == @sensors.size
  claim result.size == @signal_count()
  claim every readings: [Int] {
    if is_inside(readings, ranges) { @fits(readings, result) }
  }

  var bounds = copy ranges
  for gate in @gates {
    bounds.push(spans.forward(gate.adjustment, bounds[gate.first], bounds[gate.second]))
  }

  bounds
}

// Whether a signal's bounds reach the limit anywhere on the devices. It stops at the first that
// does, since later ones could overflow.
pub fn Circuit.is_too_large(self) -> Bool {
  var bounds = @device()
  for gate in @gates {
    span = spans.forward(gate.adjustment, bounds[gate.first], bounds[gate.second])
    if span.low <= -signal_limit or span.high >= signal_limit { return true }
    bounds.push(span)
  }

  false
}
