// Copies of a circuit that are changed or cut down for some search.
part of circuits

// Returns a copy in which the threshold that puts out `signal` has another level.
pub fn Circuit.with_level(self, signal: Size, level: Level) -> Circuit {
  require @is_threshold(signal)
  claim result.sensors == @sensors and result.gates.size == @gates.size
  claim every at, gate in @gates {
    result.gates[at]
      == if @sensors.size + at == signal {
        Gate { ..gate, adjustment: :threshold(Threshold { level }) }
      } else {
        gate
      }
  }

  var changed = copy self
  changed.gates[signal - @sensors.size].adjustment = :threshold(Threshold { level })
  changed
}

pub fn Circuit.without_tremor(self) -> Circuit {
  claim result.is_stilled(self)

  Circuit { sensors: @sensors.map(sensor => Sensor { ..sensor, tremor: 0 }), gates: @gates }
}

// Returns a copy with one more sensor, whose reading is the level of the threshold that puts out
// `signal`, and the signal that `goal` has in it. The new sensor has no tremor and no real ranges.
pub fn Circuit.with_dial(self, signal: Size, goal: Size) -> (Circuit, Size) {
  require @is_threshold(signal)

  (dial, nothing) = (@sensors.size, Range { low: 0, high: 0 })
  var dialed =
    Circuit(@sensors + [Sensor { name: "dial", device: nothing, practice: nothing, rest: 0 }])
  var renumbered = List.filled_by(@sensors.size, at => Size(at))
  for at, gate in @gates {
    invariant dial < dialed.signal_count()
      and every copied in renumbered { copied < dialed.signal_count() }

    var moved = Gate { ..gate, first: renumbered[gate.first], second: renumbered[gate.second] }
    if @sensors.size + at == signal {
      margin = dialed.signal_count()
      dialed.gates.push(Gate {
        ..moved,
        adjustment: :combine(Combine { using: :difference }),
        second: dial,
      })

      moved = Gate { adjustment: :threshold(Threshold { level: 0 }), first: margin, second: margin }
    }

    renumbered.push(dialed.signal_count())
    dialed.gates.push(moved)
  }

  (dialed, renumbered[goal])
}

// Returns a copy with just the gates that feed the goal, and the goal's signal in it.
pub fn Circuit.cone(self, goal: Size) -> (Circuit, Size) {
  claim result.0.sensors == @sensors and result.1 < result.0.signal_count()
  claim every readings: [Int] { result.0.value(readings, result.1) == @value(readings, goal) }

  feeds_goal = @upstream([goal])
  var cone = Circuit(@sensors), renumbered = List.filled_by(@sensors.size, at => Size(at))
  for at, gate in @gates {
    invariant every signal, copied in renumbered {
      if feeds_goal[signal] { copied < cone.signal_count() }
    }

    invariant every signal, copied in renumbered {
      every readings: [Int] {
        if feeds_goal[signal] { cone.value(readings, copied) == @value(readings, signal) }
      }
    }

    renumbered.push(cone.signal_count())
    if not feeds_goal[@sensors.size + at] { continue }
    spec before = cone
    cone.gates.push(Gate { ..gate, first: renumbered[gate.first], second: renumbered[gate.second] })
    proof later_gates_change_nothing(before, cone)
  }

  (cone, renumbered[goal])
}

// One signal's part of a circuit. `sources` says where each of its sensors is in the whole.
pub data Excerpt { circuit: Circuit, goal: Size, sources: List<Size> }

// Whether `own` has the readings of its sensors, out of those for the whole circuit.
pub spec fn Excerpt.picks(self, own: [Int], readings: [Int]) -> Bool {
  are_picked(own, readings, @sources)
}

spec fn are_picked(own: [Int], readings: [Int], sources: [Size]) -> Bool {
  every at, source in sources { own.get(at) == readings.get(source) }
}

// Unlike a cone, this leaves out the sensors that don't feed the goal, and has its gates in the
// given order. That has to list each gate that feeds the goal, after its inputs.
pub fn Circuit.excerpt(self, goal: Size, order: [Size]) -> Excerpt {
  claim result.circuit.sensors.size == result.sources.size
  claim every at, source in result.sources {
    @sensors.get(source) == result.circuit.sensors[at]
      and every earlier in 0..at { result.sources[earlier] < source }
  }

  claim every own: [Int], readings: [Int] {
    if result.picks(own, readings) {
      result.circuit.value(own, result.goal) == @value(readings, goal)
    }
  }

  feeds_goal = @upstream([goal])
  var sources = List<Size>(), renumbered: List<Size?> = List.filled(@signal_count(), none)
  for at in 0..@sensors.size {
    invariant every place, source in sources {
      source < at and every earlier in 0..place { sources[earlier] < source }
    }

    invariant every signal, each in renumbered {
      if each is some(copied) { sources.get(copied) == signal }
    }

    if not feeds_goal[at] { continue }
    renumbered[at] = sources.size
    sources.push(at)
  }

  var part = Circuit(sources.map(at => @sensors[at]))
  for signal in order {
    invariant every each in renumbered {
      if each is some(copied) { copied < part.signal_count() }
    }

    invariant every original, each in renumbered {
      every own: [Int], readings: [Int] {
        if each is some(copied) and are_picked(own, readings, sources) {
          part.value(own, copied) == @value(readings, original)
        }
      }
    }

    if renumbered[signal] is not none { continue }
    gate = @gates[signal - @sensors.size]
    (some(first), some(second)) =
      (renumbered[gate.first], renumbered[gate.second]) else panic("a gate comes after its inputs")
    renumbered[signal] = part.signal_count()
    spec before = part
    part.gates.push(Gate { ..gate, first, second })
    proof later_gates_change_nothing(before, part)
  }

  Excerpt { circuit: part, goal: renumbered[goal] else panic("the goal is listed"), sources }
}
