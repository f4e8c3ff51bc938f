// What the claims about a circuit mean. None of this is ever run.
part of circuits

pub spec fn Circuit.value(self, readings: [Int], signal: Int) -> Int {
  decreases max(signal, 0)

  if signal < @sensors.size { return readings.get(signal) else 0 }
  gate = @gates.get(signal - @sensors.size) else return 0
  if gate.first >= signal or gate.second >= signal { return 0 }
  gate.adjustment.output(@value(readings, gate.first), @value(readings, gate.second))
}

// Whether `signal` is put out by this gate, or by one that it repeats.
pub spec fn Circuit.has_gate(self, signal: Int, gate: Gate) -> Bool {
  @gates.get(signal - @sensors.size) is some(found) and gate.repeats(found)
}

pub spec fn Circuit.has_level(self, signal: Int, level: Int) -> Bool {
  @gates.get(signal - @sensors.size) is some(gate)
    and gate.adjustment is :threshold(threshold)
    and threshold.level == level
}

// An action fires while its signal is above zero.
pub spec fn Circuit.fires(self, readings: [Int], signal: Int) -> Bool {
  @value(readings, signal) > 0
}

pub spec fn Circuit.fires_all(self, readings: [Int], goals: [Size]) -> Bool {
  every goal in goals { @fires(readings, goal) }
}

pub spec fn Circuit.is_in_practice(self, readings: [Int]) -> Bool {
  readings.size == @sensors.size
    and every at, sensor in @sensors { sensor.practice.low <= readings[at] <= sensor.practice.high }
}

// Whether any movement inside the practice range fires all the goals at once.
pub spec fn Circuit.reaches(self, goals: [Size]) -> Bool {
  any readings: [Int] { @is_in_practice(readings) and @fires_all(readings, goals) }
}

pub spec fn Circuit.is_in_shake(self, center: [Int], readings: [Int]) -> Bool {
  center.size == @sensors.size
    and readings.size == @sensors.size
    and every at, sensor in @sensors { sensor.shakes_to(center[at], readings[at]) }
}

pub spec fn Circuit.fires_at_rest(self, signal: Size) -> Bool {
  any readings: [Int] { @is_in_shake(@rest(), readings) and @fires(readings, signal) }
}

pub spec fn Circuit.is_held_at(self, center: [Int], signal: Size) -> Bool {
  @is_in_practice(center) and every readings: [Int] {
    if @is_in_shake(center, readings) { @fires(readings, signal) }
  }
}

pub spec fn Circuit.holds(self, signal: Size) -> Bool {
  any center: [Int] { @is_held_at(center, signal) }
}

// Whether this is `shaky` with no tremor, as far as any question of reach can tell.
pub spec fn Circuit.is_stilled(self, shaky: Circuit) -> Bool {
  @gates == shaky.gates
    and @sensors.size == shaky.sensors.size
    and every at, sensor in shaky.sensors {
      @sensors[at].device == sensor.device
        and @sensors[at].practice == sensor.practice
        and @sensors[at].tremor == 0
    }
}

pub spec fn is_inside(readings: [Int], ranges: [Span]) -> Bool {
  readings.size == ranges.size and every at, range in ranges { range.has(readings[at]) }
}

// Whether any readings inside `ranges` fire all the goals at once.
pub spec fn Circuit.can_fire(self, ranges: [Span], goals: [Size]) -> Bool {
  any readings: [Int] { is_inside(readings, ranges) and @fires_all(readings, goals) }
}

// Whether each signal's value for these readings is inside its span.
pub spec fn Circuit.fits(self, readings: [Int], bounds: [Span]) -> Bool {
  every signal, span in bounds { span.has(@value(readings, signal)) }
}
