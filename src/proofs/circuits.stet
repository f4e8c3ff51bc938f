// Why two signals that share no sensor can be fired at once, if each can be fired alone, and what
// stays the same in a copy of a circuit.
part of circuits

// Whether each marked gate's inputs are marked too.
spec fn Circuit.has_its_inputs(self, marked: [Bool]) -> Bool {
  marked.size == @sensors.size + @gates.size and every at, gate in @gates {
    if marked[@sensors.size + at] { marked[gate.first] and marked[gate.second] }
  }
}

proof fn only_marked_sensors_matter(
  circuit: Circuit,
  marked: [Bool],
  readings: [Int],
  others: [Int],
  signal: Int,
) {
  require circuit.has_its_inputs(marked) and 0 <= signal < marked.size and marked[signal]
  require every at in 0..circuit.sensors.size {
    if marked[at] { readings.get(at) == others.get(at) }
  }

  decreases signal
  claim circuit.value(readings, signal) == circuit.value(others, signal)

  gate = circuit.gates.get(signal - circuit.sensors.size) else return
  only_marked_sensors_matter(circuit, marked, readings, others, gate.first)
  only_marked_sensors_matter(circuit, marked, readings, others, gate.second)
}

proof fn separate_movements_join(
  circuit: Circuit,
  one: Size,
  other: Size,
  feeds_one: [Bool],
  feeds_other: [Bool],
) {
  require circuit.has_its_inputs(feeds_one) and one < feeds_one.size and feeds_one[one]
  require circuit.has_its_inputs(feeds_other) and other < feeds_other.size and feeds_other[other]
  require every at in 0..circuit.sensors.size { not (feeds_one[at] and feeds_other[at]) }
  claim every first: [Int], second: [Int] {
    if circuit.is_in_practice(first)
        and circuit.fires(first, one)
        and circuit.is_in_practice(second)
        and circuit.fires(second, other) {
      circuit.reaches([one, other])
    }
  } by {
    spec joined = range_list(0, circuit.sensors.size)
      .map(at => if feeds_one[at] { first[at] } else { second[at] })
    only_marked_sensors_matter(circuit, feeds_one, first, joined, one)
    only_marked_sensors_matter(circuit, feeds_other, second, joined, other)

    // Each sensor keeps the reading that its own signal needs, so one movement fires both.
    prove circuit.is_in_practice(joined) and circuit.fires_all(joined, [one, other])
  }
}

// ## Copies of a circuit

proof fn later_gates_change_nothing(circuit: Circuit, longer: Circuit) {
  require circuit.sensors.size == longer.sensors.size and circuit.gates.is_prefix_of(longer.gates)
  claim every readings: [Int], signal: Int {
    if signal < circuit.signal_count() or circuit.gates == longer.gates {
      longer.value(readings, signal) == circuit.value(readings, signal)
    }
  } by {
    keeps_value(circuit, longer, readings, signal)
  }
}

proof fn keeps_value(circuit: Circuit, longer: Circuit, readings: [Int], signal: Int) {
  require circuit.sensors.size == longer.sensors.size and circuit.gates.is_prefix_of(longer.gates)
  decreases max(signal, 0)
  claim if signal < circuit.signal_count() or circuit.gates == longer.gates {
    longer.value(readings, signal) == circuit.value(readings, signal)
  }

  gate = circuit.gates.get(signal - circuit.sensors.size) else return
  keeps_value(circuit, longer, readings, gate.first)
  keeps_value(circuit, longer, readings, gate.second)
}

pub proof fn tremor_changes_no_reach(shaky: Circuit, still: Circuit) {
  require still.is_stilled(shaky)
  claim every readings: [Int], signal: Int {
    still.value(readings, signal) == shaky.value(readings, signal)
  }

  claim every readings: [Int] {
    still.is_in_practice(readings) == shaky.is_in_practice(readings)
  }

  claim every goals: [Size] { still.reaches(goals) == shaky.reaches(goals) }
  claim still.device() == shaky.device()
}

// A center is in its own shake.
pub proof fn held_is_reached(circuit: Circuit, signal: Size) {
  claim every center: [Int] {
    if circuit.is_held_at(center, signal) { circuit.reaches([signal]) }
  }
}
