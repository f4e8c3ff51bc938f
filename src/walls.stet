// Rules out a shake that would have to cross readings that don't fire, such as the gap between two
// bands. A thin gap across several sensors would take countless probes to map.
//
// If a signal is under some level at one place in a shake and not at another, then somewhere
// between them it gets there by one unit of one sensor. A hold needs both ends of that step to
// fire.
part proofs/walls

import ./budgets { Budget }
import ./circuits { Circuit, is_inside }
import ./gaps
import ./narrowing { tighten }
import ./spans { Span }

// Something may stop firing as the signal passes this level.
pub data Edge { signal: Size, level: Int }

// Each threshold has one, which it shares with the inputs of a minimum or a maximum.
pub fn edges(circuit: Circuit) -> List<Edge> {
  var levels = List.filled(circuit.signal_count(), List<Int>()), found = List<Edge>()
  for at, gate in reverse circuit.gates {
    if gate.adjustment is :threshold(threshold) { levels[gate.first].push_unique(threshold.level) }
    if gate.adjustment is :combine(combine) and combine.using is :min | :max {
      for level in copy levels[circuit.sensors.size + at] {
        for input in [gate.first, gate.second] { levels[input].push_unique(level) }
      }
    }
  }

  for signal, each in levels {
    for level in each { found.push(Edge { signal, level }) }
  }

  found
}

// Returns true only if no shake that fires the goal throughout has readings that fit `one`, and
// others that fit `other`.
pub fn is_between(
  circuit: Circuit,
  goal: Size,
  edge: Edge,
  one: [Span],
  other: [Span],
  edit budget: Budget,
) -> Bool {
  claim every center: [Int], from: [Int], to: [Int] {
    if result
        and circuit.is_in_shake(center, from)
        and circuit.fits(from, one)
        and circuit.is_in_shake(center, to)
        and circuit.fits(to, other) {
      not circuit.is_held_at(center, goal)
    }
  }

  budget.visits -= 1
  if not (one[edge.signal].high < edge.level <= other[edge.signal].low) { return false }
  ranges = List.filled_by(circuit.sensors.size, at => one[at].hull(other[at]))
  if may_cross(circuit, goal, edge, ranges, edit budget) { return false }

  prove every center: [Int], from: [Int], to: [Int] {
    if circuit.is_in_shake(center, from)
        and circuit.fits(from, one)
        and circuit.is_in_shake(center, to)
        and circuit.fits(to, other) {
      not circuit.is_held_at(center, goal)
    }
  } by {
    if circuit.is_held_at(center, goal) {
      // Every step in a held shake fires at both its ends, and no such step crosses the edge.
      prove is_uncrossed(circuit, edge, center, ranges)
      stays_under(circuit, edge, center, ranges, from, to, 0)
    }
  }

  true
}

// Whether some step inside `ranges` might cross the edge, and fire the goal at both its ends.
fn may_cross(
  circuit: Circuit,
  goal: Size,
  edge: Edge,
  ranges: [Span],
  edit budget: Budget,
) -> Bool {
  claim every from: [Int], to: [Int], at: Int {
    if is_crossing(circuit, goal, edge, ranges, from, to) and is_step(from, to, at) { result }
  }

  firing = narrowing.work_backward(circuit, ranges, [goal], edit budget) else return false
  for at in 0..ranges.size {
    invariant every from: [Int], to: [Int], done: Int {
      if done < at and is_crossing(circuit, goal, edge, ranges, from, to) {
        not is_step(from, to, done)
      }
    }

    var under = copy firing, over = copy firing, step = List.filled(ranges.size, Span(0, 0))
    step[at] = Span(-1, 1)

    if tighten(edit under, edge.signal, firing[edge.signal].at_most(edge.level - 1))
        and tighten(edit over, edge.signal, firing[edge.signal].at_least(edge.level))
        and gaps.tie(circuit, step, edit under, edit over, edit budget)
        and narrowing.narrow(circuit, edit under, edit budget)
        and narrowing.narrow(circuit, edit over, edit budget) {
      return true
    }
  }

  false
}

spec fn is_crossing(
  circuit: Circuit,
  goal: Size,
  edge: Edge,
  ranges: [Span],
  from: [Int],
  to: [Int],
) -> Bool {
  is_inside(from, ranges)
    and circuit.fires_all(from, [goal])
    and is_inside(to, ranges)
    and circuit.fires_all(to, [goal])
    and circuit.value(from, edge.signal) < edge.level <= circuit.value(to, edge.signal)
}

// Whether just this sensor moves, and by one unit at most.
spec fn is_step(from: [Int], to: [Int], at: Int) -> Bool {
  0 <= at < from.size and to.size == from.size and every each, reading in from {
    if each == at { reading - 1 <= to[each] <= reading + 1 } else { to[each] == reading }
  }
}
