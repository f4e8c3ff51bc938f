// Follows how far apart two sets of readings leave each signal. Bounds on each set alone can't show
// that a shake is too wide for a band, wherever its center is.
import ./adjustments { Adjustment, Percent }
import ./budgets { Budget }
import ./circuits { Circuit }
import ./narrowing { tighten }
import ./spans { Span }

// Whether going from `from` to `to` changes each of the first signals by an amount in its gap.
pub spec fn are_apart(circuit: Circuit, from: [Int], to: [Int], gaps: [Span]) -> Bool {
  every signal, gap in gaps {
    gap.has(circuit.value(to, signal) - circuit.value(from, signal))
  }
}

// Narrows the bounds for two sets of readings, given the gap at each sensor. Returns false if no
// two sets fit.
pub fn tie(
  circuit: Circuit,
  at_sensors: [Span],
  edit one: List<Span>,
  edit other: List<Span>,
  edit budget: Budget,
) -> Bool {
  require at_sensors.size == circuit.sensors.size
  require one.size == circuit.signal_count() and other.size == one.size
  claim every from: [Int], to: [Int] {
    if circuit.fits(from, old one)
        and circuit.fits(to, old other)
        and are_apart(circuit, from, to, at_sensors) {
      result and circuit.fits(from, one) and circuit.fits(to, other)
    }
  }

  budget.visits -= 2 * one.size
  var gaps = copy at_sensors
  for at, gate in circuit.gates {
    invariant gaps.size == circuit.sensors.size + at
    invariant every from: [Int], to: [Int] {
      if circuit.fits(from, one)
          and circuit.fits(to, other)
          and are_apart(circuit, from, to, at_sensors) {
        are_apart(circuit, from, to, gaps)
      }
    }

    signal = circuit.sensors.size + at
    input = one[gate.first].hull(other[gate.first])
    gap = forward(gate.adjustment, gaps[gate.first], gaps[gate.second], input)
    gaps.push(gap.intersect(other[signal].minus(one[signal])))
    if gaps[signal].is_empty() { return false }
  }

  for signal, gap in gaps {
    if not tighten(edit other, signal, one[signal].plus(gap)) { return false }
    if not tighten(edit one, signal, other[signal].minus(gap)) { return false }
  }

  true
}

// Bounds the change in a stage's output, from the changes in its inputs. The first input stays
// inside `input`.
fn forward(adjustment: Adjustment, first: Span, second: Span, input: Span) -> Span {
  claim every a: Int, b: Int, next_a: Int, next_b: Int {
    if first.has(next_a - a) and second.has(next_b - b) and input.has(a) and input.has(next_a) {
      result.has(adjustment.output(next_a, next_b) - adjustment.output(a, b))
    }
  }

  match adjustment {
    :scale(scale) => scaled(first, scale.percent, input)
    :limit(limit) if limit.low <= input.low and input.high <= limit.high => first
    :limit(_) => first.hull(Span(0, 0))
    :threshold(_) => Span(min(first.low.sign(), 0), max(first.high.sign(), 0))
    :combine(combine) if combine.using is :min | :max => first.hull(second)
    :flip | :combine(_) => spans.forward(adjustment, first, second)
  }
}

// Rounding toward zero pulls two inputs together if they're on opposite sides of it.
fn scaled(gap: Span, percent: Percent, input: Span) -> Span {
  claim every a: Int, next: Int {
    if gap.has(next - a) and input.has(a) and input.has(next) {
      result.has(next * percent / 100 - a * percent / 100)
    }
  }

  rounded = Span((gap.low * percent).floor_div(100), (gap.high * percent).ceil_div(100))
  if input.low < 0 < input.high and percent % 100 != 0 { rounded.widened(1) } else { rounded }
}
