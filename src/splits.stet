// Chooses how to split a region of centers that narrowing can't settle.
import ./budgets { Budget }
import ./circuits { Circuit, is_inside }
import ./probes { Probe, Region }
import ./search
import ./spans { Span }

// Makes a choice that some probe has left open, or else cuts the widest sensor that matters to the
// probe that's missing.
pub fn halves(
  circuit: Circuit,
  region: Region,
  missing: Probe,
  edit budget: Budget,
) -> (Region, Region) {
  claim every center: [Int] {
    if is_inside(center, result.0.centers) or is_inside(center, result.1.centers) {
      is_inside(center, region.centers)
    }
  }

  claim every center: [Int] {
    if region.has(circuit, center) {
      result.0.has(circuit, center) or result.1.has(circuit, center)
    }
  }

  var one = copy region, other = copy region
  for at, probe in region.probes {
    budget.visits -= 2 * circuit.signal_count()
    (signal, parts) = open_choice(circuit, probe.bounds) else continue
    one.probes[at].bounds[signal] = parts[0]
    other.probes[at].bounds[signal] = parts[1]
    return (one, other)
  }

  is_open = open_signals(circuit, missing.bounds)
  ranks = List.filled_by(circuit.sensors.size, at => (is_open[at], missing.bounds[at].width()))
  at = ranks.find_max_by(rank => rank) else panic("a setup has a sensor")
  span = region.centers[at]
  parts = search.parts(circuit, at, span, region.bend(circuit, at) else span.middle())
  one.centers[at] = parts[0]
  other.centers[at] = parts[1]
  (one, other)
}

// Marks the signals that matter to a gate whose bounds don't yet follow from its inputs'.
fn open_signals(circuit: Circuit, bounds: [Span]) -> List<Bool> {
  var is_open = List.filled(bounds.size, false)
  for at, gate in reverse circuit.gates {
    signal = circuit.sensors.size + at
    ensured = spans.forward(gate.adjustment, bounds[gate.first], bounds[gate.second])
    if bounds[signal] != ensured or (is_open[signal] and ensured.width() > 0) {
      is_open[gate.first] = true
      is_open[gate.second] = true
    }
  }

  is_open
}

// Finds a threshold that matters and could go either way, or a minimum or maximum that either input
// could bring within its bounds. Returns a signal, and its span in two parts.
fn open_choice(circuit: Circuit, bounds: [Span]) -> (Size, [Span; 2])? {
  claim if result is some((signal, parts)) {
    signal < bounds.size and every value: Int {
      if bounds[signal].has(value) { parts[0].has(value) or parts[1].has(value) }
    }
  }

  is_open = open_signals(circuit, bounds)
  for at, gate in reverse circuit.gates {
    signal = circuit.sensors.size + at
    (wanted, first, second) = (bounds[signal], bounds[gate.first], bounds[gate.second])
    match gate.adjustment {
      :threshold(_) if is_open[signal] and wanted.width() > 0 =>
        return (signal, [wanted.at_least(1), wanted.at_most(0)])
      :combine(combine) if combine.using == :max and wanted.low > max(first.low, second.low) =>
        return (gate.first, [first.at_least(wanted.low), first.at_most(wanted.low - 1)])
      :combine(combine) if combine.using == :min and wanted.high < min(first.high, second.high) =>
        return (gate.first, [first.at_most(wanted.high), first.at_least(wanted.high + 1)])
      else => {}
    }
  }

  none
}
