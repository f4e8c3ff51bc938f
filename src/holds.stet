// Finds where an action can be held, or shows that it can't be.
//
// There are far too many shakes to try, and too many readings in each. So one search proposes a
// center at which a few probes fire the action, and another looks through that center's shake for a
// miss: readings that don't fire it. Each miss is made into another probe.
import ./adjustments { Threshold }
import ./circuits { Circuit, Gate, is_inside }
import ./narrowing { Budget }
import ./probes { Region }
import ./search { Outcome }
import ./spans { Span }
import ./splits
import ./targets
import ./walls { Edge }

pub fn decide(circuit: Circuit, signal: Size, edit budget: Budget) -> Outcome {
  claim is_true(result, circuit, signal)

  find(circuit, circuit.practice(), signal, edit budget)
}

// Whether it finds a hold at any of these levels of a threshold.
pub fn is_held_at_some_level(
  circuit: Circuit,
  signal: Size,
  threshold: Size,
  levels: Span,
  edit budget: Budget,
) -> Bool {
  (dialed, goal) = circuit.with_dial(threshold, signal)
  find(dialed, circuit.practice() + [levels], goal, edit budget) is :found(_)
}

pub spec fn is_true(outcome: Outcome, circuit: Circuit, signal: Size) -> Bool {
  match outcome {
    :found(center) => circuit.is_held_at(center, signal)
    :impossible => not circuit.holds(signal)
    :undecided => true
  }
}

// Looks for a center inside `ranges` whose whole shake fires the signal.
pub fn find(circuit: Circuit, ranges: [Span], signal: Size, edit budget: Budget) -> Outcome {
  claim if result is :found(center) {
    is_inside(center, ranges)
      and if circuit.is_in_practice(center) { circuit.is_held_at(center, signal) }
  }

  claim every center: [Int] {
    if result is :impossible and is_inside(center, ranges) {
      not circuit.is_held_at(center, signal)
    }
  }

  if budget.is_spent() { return :undecided }
  (cone, goal) = circuit.cone(signal)
  edges = walls.edges(cone)
  budget.visits -= 2 * circuit.signal_count() + edges.size
  var region = Region { centers: ranges }, hint = circuit.rest()

  loop {
    invariant region.centers.size == ranges.size and narrowing.is_within(region.centers, ranges)
    invariant every center: [Int] {
      if is_inside(center, ranges) and cone.is_held_at(center, goal) { region.has(cone, center) }
    }

    proposed = explore(cone, goal, edges, region, hint, edit budget)
    :found(center) = proposed else return proposed
    found = find_miss(cone, goal, center, edit budget)
    if found is :impossible { return proposed }
    :found(miss) = found else return :undecided

    target = targets.choose(cone, goal, region, center, miss, edit budget)
    if not region.add_probe(cone, goal, target, edit budget)
        or not region.narrow(cone, edit budget) {
      return :impossible
    }

    hint = away_from(miss, center, ranges)
  }
}

fn find_miss(circuit: Circuit, goal: Size, center: [Int], edit budget: Budget) -> Outcome {
  claim every readings: [Int] {
    if result is :impossible and circuit.is_in_shake(center, readings) {
      circuit.fires(readings, goal)
    }
  }

  var opposite = copy circuit
  flipped = opposite.add(Gate { adjustment: :flip, first: goal, second: goal })
  is_off = opposite.add(Gate {
    adjustment: :threshold(Threshold { level: 0 }),
    first: flipped,
    second: flipped,
  })

  search.find(opposite, circuit.shake(center), [is_off], edit budget)
}

// A center that only just clears the last miss tends to have another right beside it.
fn away_from(miss: [Int], center: [Int], ranges: [Span]) -> List<Int> {
  var further = copy center
  for at, range in ranges {
    if center[at] > miss[at] { further[at] = range.high }
    if center[at] < miss[at] { further[at] = range.low }
  }

  further
}

// Looks for a center at which every probe fires the goal, and tries the one nearest to `hint`
// first.
// allow(may-not-terminate): Each level spends some of the budget.
fn explore(
  circuit: Circuit,
  goal: Size,
  edges: [Edge],
  region: Region,
  hint: [Int],
  edit budget: Budget,
) -> Outcome {
  claim if result is :found(center) { is_inside(center, region.centers) }
  claim every center: [Int] {
    if result is :impossible and region.has(circuit, center) {
      not circuit.is_held_at(center, goal)
    }
  }

  if region.centers.any(span => span.is_empty())
      or crosses_a_wall(circuit, goal, edges, region, edit budget) {
    return :impossible
  }

  guess = List.filled_by(
    region.centers.size,
    at => hint[at].clamp(region.centers[at].low, region.centers[at].high),
  )
  missing = region.probes.first_where(
    probe => targets.misses(circuit, goal, guess, probe.target, edit budget)
  ) else return :found(guess)
  if budget.is_spent() { return :undecided }

  halves = splits.halves(circuit, region, missing, edit budget)
  for at, half in halves {
    invariant every center: [Int] {
      every done in 0..at {
        if halves[done].has(circuit, center) { not circuit.is_held_at(center, goal) }
      }
    }

    var part = copy half
    if not part.narrow(circuit, edit budget) { continue }
    outcome = explore(circuit, goal, edges, part, circuit.rest(), edit budget)
    if outcome is not :impossible { return outcome }
  }

  :impossible
}

fn crosses_a_wall(
  circuit: Circuit,
  goal: Size,
  edges: [Edge],
  region: Region,
  edit budget: Budget,
) -> Bool {
  claim every center: [Int] {
    if result and region.has(circuit, center) { not circuit.is_held_at(center, goal) }
  }

  for one in region.probes {
    for other in region.probes {
      for edge in edges {
        if walls.is_between(circuit, goal, edge, one.bounds, other.bounds, edit budget) {
          return true
        }
      }
    }
  }

  false
}
