// Finds demands on two sums that can't both be met, by adding the sums and cancelling their terms.
// Narrowing looks at one gate at a time, so it can't see that `a - b` and `b - a` add up to zero.
import ./adjustments { Adjustment }
import ./budgets { Budget }
import ./circuits { Circuit }
import ./spans { Span }

// A bound that a signal has to keep: its low one if `sign` is 1, and its high one if it's -1.
data Demand { signal: Size, sign: Int }

// A sum with a larger weight isn't taken apart, so that weights can't double until they overflow.
const max_weight = 1_000

// Each two demands cost a pass over the circuit, so comparing many would crowd out the search.
const max_demands = 4

// Returns true only if no readings fit the bounds.
pub fn has_conflict(circuit: Circuit, bounds: [Span], edit budget: Budget) -> Bool {
  require bounds.size == circuit.signal_count()
  claim every readings: [Int] {
    if result { not circuit.fits(readings, bounds) }
  }

  budget.visits -= bounds.size
  demands = demands_on_sums(circuit, bounds).first_items(max_demands)
  for at, one in demands {
    for other in demands[at..] {
      budget.visits -= bounds.size
      if are_at_odds(circuit, bounds, one, other) { return true }
    }
  }

  false
}

// What a sum, a difference or a flip multiplies each of its inputs by.
fn factors(adjustment: Adjustment) -> (Int, Int)? {
  claim every a: Int, b: Int {
    if result is some(by) { adjustment.output(a, b) == by.0 * a + by.1 * b }
  }

  match adjustment {
    :flip => (-1, 0)
    :combine(combine) => match combine.using {
      :sum => (1, 1)
      :difference => (1, -1)
      :min | :max => none
    }
    :scale(_) | :limit(_) | :threshold(_) => none
  }
}

// Returns each bound on a sum that its inputs' bounds don't ensure. It leaves out the parts of such
// a sum, whose bounds mostly follow from the whole.
fn demands_on_sums(circuit: Circuit, bounds: [Span]) -> List<Demand> {
  var demands = List<Demand>(), is_part = List.filled(bounds.size, false)
  for at, gate in reverse circuit.gates {
    if factors(gate.adjustment) is none { continue }
    signal = circuit.sensors.size + at
    wanted = bounds[signal]
    ensured = spans.forward(gate.adjustment, bounds[gate.first], bounds[gate.second])
    if wanted == ensured { continue }

    is_part[gate.first] = true
    is_part[gate.second] = true
    if is_part[signal] { continue }
    if wanted.low > ensured.low { demands.push(Demand { signal, sign: 1 }) }
    if wanted.high < ensured.high { demands.push(Demand { signal, sign: -1 }) }
  }

  demands
}

fn are_at_odds(circuit: Circuit, bounds: [Span], one: Demand, other: Demand) -> Bool {
  require bounds.size == circuit.signal_count()
  claim every readings: [Int] {
    if result { not circuit.fits(readings, bounds) }
  }

  var weights = List.filled(bounds.size, 0)
  proof total_of_nothing(circuit, weights, weights.size)
  add_weight(circuit, edit weights, one.signal, one.sign)
  add_weight(circuit, edit weights, other.signal, other.sign)
  least = bounds[one.signal].times(one.sign).low + bounds[other.signal].times(other.sign).low
  most_of_total(circuit, bounds, weights) < least
}

// The total of the first `count` signals, each times its weight.
spec fn total(circuit: Circuit, readings: [Int], weights: [Int], count: Int) -> Int {
  decreases max(count, 0)

  weight = weights.get(count - 1) else return 0
  total(circuit, readings, weights, count - 1) + weight * circuit.value(readings, count - 1)
}

// Each sum hands its weight on to its inputs, where opposite weights cancel.
fn most_of_total(circuit: Circuit, bounds: [Span], given: [Int]) -> Int {
  require bounds.size == circuit.signal_count() and given.size == bounds.size
  claim every readings: [Int] {
    if circuit.fits(readings, bounds) { total(circuit, readings, given, given.size) <= result }
  }

  var weights = copy given, most = 0
  for signal in reverse 0..given.size {
    invariant every readings: [Int] {
      if circuit.fits(readings, bounds) {
        total(circuit, readings, given, given.size)
          <= most + total(circuit, readings, weights, signal)
      }
    }

    weight = weights[signal]
    if circuit.gates.get(signal - circuit.sensors.size) is some(gate)
        and factors(gate.adjustment) is some(by)
        and weight.abs() <= max_weight {
      add_weight(circuit, edit weights, gate.first, weight * by.0)
      add_weight(circuit, edit weights, gate.second, weight * by.1)
    } else {
      most += bounds[signal].times(weight).high
    }
  }

  most
}

fn add_weight(circuit: Circuit, edit weights: List<Int>, signal: Size, extra: Int) {
  claim weights.size == old weights.size
  claim every readings: [Int], count: Int {
    if signal < count <= weights.size {
      total(circuit, readings, weights, count)
        == total(circuit, readings, old weights, count) + extra * circuit.value(readings, signal)
    }
  }

  weights[signal] += extra
}

proof fn total_of_nothing(circuit: Circuit, weights: [Int], count: Int) {
  require every weight in weights { weight == 0 }
  decreases max(count, 0)
  claim every readings: [Int] { total(circuit, readings, weights, count) == 0 }

  if count > 0 { total_of_nothing(circuit, weights, count - 1) }
}
