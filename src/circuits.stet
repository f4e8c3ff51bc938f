// The gates that sensors are wired through. Signals are numbered: first the sensors, and then the
// output of each gate, which reads only earlier signals.
part circuits/copies, circuits/meaning, circuits/running, proofs/circuits

import ./adjustments { Adjustment, Combine, Level, Threshold, signal_limit }
import ./sensors { Range, Sensor }
import ./spans { Span }

// A stage with one input has it as both `first` and `second`.
pub data Gate { adjustment: Adjustment, first: Size, second: Size }

pub fn Gate.repeats(self, other: Gate) -> Bool {
  is_symmetric = @adjustment is :combine(combine) and combine.using != :difference
  self == other or (is_symmetric and Gate { ..self, first: @second, second: @first } == other)
}

pub type Circuit { pub readonly sensors: List<Sensor>, pub readonly gates: List<Gate> = [] }
  claim every at, gate in @gates {
    gate.first < @sensors.size + at and gate.second < @sensors.size + at
  }

pub fn Circuit.new(take sensors: List<Sensor>) -> Circuit { Circuit { sensors } }

pub fn Circuit.signal_count(self) -> Size { @sensors.size + @gates.size }

// Returns the signal that the gate puts out. A gate that repeats an earlier one shares its signal,
// which lets the search see at once that two copies of a chain agree. Thresholds are kept apart,
// since each can be given another level.
pub fn Circuit.add(edit self, gate: Gate) -> Size {
  require gate.first < @signal_count() and gate.second < @signal_count()
  claim @has_gate(result, gate)
  claim @sensors == old @sensors and (old @gates).is_prefix_of(@gates)
  claim if @is_threshold(result) { result == (old self).signal_count() }
  claim if result < (old self).signal_count() {
    @gates == old @gates
  } else {
    @gates == old @gates + [gate]
  }

  if gate.adjustment is not :threshold(_)
      and @gates.find_where(earlier => gate.repeats(earlier)) is some(at) {
    return @sensors.size + at
  }

  @append(gate.adjustment, gate.first, gate.second)
}

// Like `add`, but never shares a signal.
fn Circuit.append(edit self, adjustment: Adjustment, first: Size, second: Size) -> Size {
  require first < @signal_count() and second < @signal_count()

  @gates.push(Gate { adjustment, first, second })
  @signal_count() - 1
}

pub fn Circuit.is_threshold(self, signal: Size) -> Bool {
  @gates.get(signal - @sensors.size) is some(gate) and gate.adjustment is :threshold(_)
}

pub fn Circuit.has_tremor(self) -> Bool { @sensors.any(sensor => sensor.tremor > 0) }

// ## Which signals depend on which

// Marks each signal that's worked out in the same way in both circuits.
pub fn Circuit.signals_shared_with(self, other: Circuit) -> List<Bool> {
  require other.sensors.size == @sensors.size and other.gates.size == @gates.size
  claim result.size == @signal_count()
  claim every signal, is_shared in result {
    every readings: [Int] {
      if is_shared { @value(readings, signal) == other.value(readings, signal) }
    }
  }

  var marked = List.filled(@sensors.size, true)
  for at, gate in @gates {
    marked.push(gate == other.gates[at] and marked[gate.first] and marked[gate.second])
  }

  marked
}

// Marks the goals, and each signal that they depend on.
pub fn Circuit.upstream(self, goals: [Size]) -> List<Bool> {
  claim @has_its_inputs(result) and every goal in goals { goal < result.size and result[goal] }

  var marked = List.filled(@signal_count(), false)
  for goal in goals { marked[goal] = true }

  for at, gate in reverse @gates {
    if not marked[@sensors.size + at] { continue }
    marked[gate.first] = true
    marked[gate.second] = true
  }

  marked
}

// Whether no sensor feeds both signals.
pub fn Circuit.are_independent(self, one: Size, other: Size) -> Bool {
  claim if result and @reaches([one]) and @reaches([other]) { @reaches([one, other]) }

  (feeds_one, feeds_other) = (@upstream([one]), @upstream([other]))
  for at in 0..@sensors.size {
    if feeds_one[at] and feeds_other[at] { return false }
  }

  proof separate_movements_join(self, one, other, feeds_one, feeds_other)
  true
}
