// Follows readings, and spans of them, forward through a circuit.
part of circuits

pub fn Circuit.rest(self) -> List<Int> {
  claim result.size == @sensors.size and every at, sensor in @sensors { result[at] == sensor.rest }

  @sensors.map(sensor => Int(sensor.rest))
}

pub fn Circuit.rest_spans(self) -> List<Span> { @rest().map(reading => Span(reading, reading)) }

pub fn Circuit.shake(self, center: [Int]) -> List<Span> {
  require center.size == @sensors.size
  claim result.size == @sensors.size
  claim every at, sensor in @sensors { result[at] == sensor.shake(center[at]) }

  List.filled_by(center.size, at => @sensors[at].shake(center[at]))
}

pub fn Circuit.practice(self) -> List<Span> { @sensors.map(sensor => sensor.practice.span()) }

// The practice range, and as far beyond it as a shake goes.
pub fn Circuit.shaken_practice(self) -> List<Span> {
  @sensors.map(sensor => sensor.shake(sensor.practice.low).hull(sensor.shake(sensor.practice.high)))
}

pub fn Circuit.device(self) -> List<Span> {
  claim result.size == @sensors.size
  claim every at, sensor in @sensors {
    result[at].low == sensor.device.low and result[at].high == sensor.device.high
  }

  @sensors.map(sensor => sensor.device.span())
}

// Returns the value of every signal.
pub fn Circuit.run(self, readings: [Int]) -> List<Int> {
  require readings.size == @sensors.size
  claim result.size == @signal_count()
  claim every signal, value in result { value == @value(readings, signal) }

  var values = copy readings
  for gate in @gates {
    values.push(gate.adjustment.apply(values[gate.first], values[gate.second]))
  }

  values
}

// Returns bounds on every signal, for readings inside `ranges`.
pub fn Circuit.bounds(self, ranges: [Span]) -> List<Span> {
  require ranges.size == @sensors.size
  claim result.size == @signal_count()
  claim every readings: [Int] {
    if is_inside(readings, ranges) { @fits(readings, result) }
  }

  var bounds = copy ranges
  for gate in @gates {
    bounds.push(spans.forward(gate.adjustment, bounds[gate.first], bounds[gate.second]))
  }

  bounds
}

// Whether a signal's bounds reach the limit anywhere on the devices. It stops at the first that
// does, since later ones could overflow.
pub fn Circuit.is_too_large(self) -> Bool {
  var bounds = @device()
  for gate in @gates {
    span = spans.forward(gate.adjustment, bounds[gate.first], bounds[gate.second])
    if span.low <= -signal_limit or span.high >= signal_limit { return true }
    bounds.push(span)
  }

  false
}
