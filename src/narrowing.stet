// Works backward from actions to bounds on the signals that fire them. Narrowing never loses a
// movement that fires them, so if a signal is left with no values, there is no such movement.
import ./budgets { Budget }
import ./circuits { Circuit, is_inside }
import ./spans { Span }
import ./sums

// Returns bounds on every signal for the readings in `ranges` that fire all the goals, or none if
// it finds that there aren't any.
pub fn work_backward(
  circuit: Circuit,
  ranges: [Span],
  goals: [Size],
  edit budget: Budget,
) -> List<Span>? {
  claim if result is some(bounds) {
    bounds.size == circuit.signal_count() and is_within(bounds, ranges)
  }

  claim every readings: [Int] {
    if is_inside(readings, ranges) and circuit.fires_all(readings, goals) {
      result is some(bounds) and circuit.fits(readings, bounds)
    }
  }

  budget.visits -= circuit.signal_count()
  var bounds = circuit.bounds(ranges)
  for goal in goals {
    if not tighten(edit bounds, goal, bounds[goal].at_least(1)) { return none }
  }

  if narrow(circuit, edit bounds, edit budget) { bounds } else { none }
}

// Whether `inner` begins with a span inside each of `outer`'s.
pub spec fn is_within(inner: [Span], outer: [Span]) -> Bool {
  inner.size >= outer.size
    and every at, span in outer { span.low <= inner[at].low and inner[at].high <= span.high }
}

// Sweeps backward and forward until nothing changes or the budget is spent. Returns false if no
// readings fit the bounds.
pub fn narrow(circuit: Circuit, edit bounds: List<Span>, edit budget: Budget) -> Bool {
  require bounds.size == circuit.signal_count()
  claim bounds.size == old bounds.size and is_within(bounds, old bounds)
  claim every readings: [Int] {
    if circuit.fits(readings, old bounds) { result and circuit.fits(readings, bounds) }
  }

  var sweeps = 0
  loop {
    budget.visits -= 2 * bounds.size
    before = copy bounds
    for at in reverse 0..circuit.gates.size {
      if not narrow_gate(circuit, at, edit bounds) { return false }
    }

    for at in 0..circuit.gates.size {
      if not narrow_gate(circuit, at, edit bounds) { return false }
    }

    // Sums that conflict can keep the bounds creeping for millions of sweeps.
    sweeps += 1
    is_done = bounds == before or budget.is_spent()
    if (is_done or sweeps % 4 == 0) and sums.has_conflict(circuit, bounds, edit budget) {
      return false
    }

    if is_done { return true }
  }
}

fn narrow_gate(circuit: Circuit, at: Size, edit bounds: List<Span>) -> Bool {
  require bounds.size == circuit.signal_count() and at < circuit.gates.size
  claim bounds.size == old bounds.size and is_within(bounds, old bounds)
  claim every readings: [Int] {
    if circuit.fits(readings, old bounds) { result and circuit.fits(readings, bounds) }
  }

  (gate, signal) = (circuit.gates[at], circuit.sensors.size + at)
  (first, second) = (bounds[gate.first], bounds[gate.second])
  ensured = spans.forward(gate.adjustment, first, second)
  if not tighten(edit bounds, signal, ensured) { return false }
  if bounds[signal] == ensured { return true }  // Any inputs will do.

  inputs = spans.backward(gate.adjustment, bounds[signal], first, second)
  tighten(edit bounds, gate.first, inputs.0) and tighten(edit bounds, gate.second, inputs.1)
}

// Returns false if the signal has no values left.
pub fn tighten(edit bounds: List<Span>, signal: Size, span: Span) -> Bool {
  bounds[signal] = bounds[signal].intersect(span)
  not bounds[signal].is_empty()
}
