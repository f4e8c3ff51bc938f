// Finds the readings that fire an action with the least stretch beyond the practice range.
//
// Many readings may have that stretch, since a sensor that needn't stretch can be anywhere in its
// practice range. Two searches are made, because each is better at one half of the job:
// - Splitting works for any action, and its choice among those readings is the one that's reported,
//   so that every action's ties are broken in the same way. But it can run out of work first.
// - Corners find the least stretch with very little work, but only for a one-way action.
// So splitting's answer wins, unless it has none, or corners show that it stretches too far.
import ./budgets { Budget }
import ./circuits { Circuit, is_inside }
import ./closest
import ./search
import ./spans { Span }
import ./trends

pub fn nearest(circuit: Circuit, signal: Size, edit budget: Budget) -> List<Int>? {
  claim is_example(result, circuit, signal)

  // Corners go first, since splitting may spend all the work.
  cornered = by_corners(circuit, signal, edit budget)
  split = by_splitting(circuit, signal, edit budget) else return cornered
  least = cornered else return split
  if stretched_to(circuit, split) == stretched_to(circuit, least) { split } else { least }
}

spec fn is_example(found: List<Int>?, circuit: Circuit, signal: Size) -> Bool {
  if found is some(readings) {
    is_inside(readings, circuit.device()) and circuit.fires(readings, signal)
  }
}

fn by_splitting(circuit: Circuit, signal: Size, edit budget: Budget) -> List<Int>? {
  claim is_example(result, circuit, signal)

  outcome = closest.find(circuit.practice(), circuit.device(), edit budget, (ranges, part) => {
    search.by_splitting(circuit, ranges, [signal], edit part)
  })

  if outcome is :found(readings) { readings } else { none }
}

// A corner has every sensor at an end of its range, so this then draws them in toward rest.
fn by_corners(circuit: Circuit, signal: Size, edit budget: Budget) -> List<Int>? {
  claim is_example(result, circuit, signal)

  if trends.of(circuit, [signal]) is none { return none }
  outcome = closest.firing(circuit, circuit.practice(), circuit.device(), [signal], edit budget)
  :found(corner) = outcome else return none
  ranges = stretched_to(circuit, corner)
  gentlest = closest.firing(circuit, circuit.rest_spans(), ranges, [signal], edit budget)
  if gentlest is :found(readings) { readings } else { corner }
}

// The practice range, stretched to take in these readings.
fn stretched_to(circuit: Circuit, readings: [Int]) -> List<Span> {
  List.filled_by(
    readings.size,
    at => circuit.sensors[at].practice.span().hull(Span(readings[at], readings[at])),
  )
}
