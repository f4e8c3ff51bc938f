// Finds where an action can be held, or shows that it can't be.
//
// There are far too many shakes to try, and too many readings in each. So one search proposes a
// center at which a few probes fire the action, and another looks through that center's shake for a
// miss: readings that don't fire it. Each miss is made into another probe. A one-way action needs
// neither search.
import ./adjustments { Threshold }
import ./budgets { Budget }
import ./circuits { Circuit, Gate, is_inside }
import ./narrowing
import ./probes { Region }
import ./search { Outcome }
import ./spans { Span }
import ./splits
import ./targets
import ./trends
import ./walls { Edge }

pub fn decide(circuit: Circuit, signal: Size, edit budget: Budget) -> Outcome {
  claim is_true(result, circuit, signal)

  find(circuit, circuit.practice(), signal, edit budget)
}

// Whether it finds a hold at any of these levels of a threshold.
pub fn is_held_at_some_level(
  circuit: Circuit,
  signal: Size,
  threshold: Size,
  levels: Span,
  edit budget: Budget,
) -> Bool {
  (dialed, goal) = circuit.with_dial(threshold, signal)
  find(dialed, circuit.practice() + [levels], goal, edit budget) is :found(_)
}

pub spec fn is_true(outcome: Outcome, circuit: Circuit, signal: Size) -> Bool {
  match outcome {
    :found(center) => circuit.is_held_at(center, signal)
    :impossible => not circuit.holds(signal)
    :undecided => true
  }
}

// Looks for a center inside `ranges` whose whole shake fires the signal.
pub fn find(circuit: Circuit, ranges: [Span], signal: Size, edit budget: Budget) -> Outcome {
  claim if result is :found(center) {
    is_inside(center, ranges)
      and if circuit.is_in_practice(center) { circuit.is_held_at(center, signal) }
  }

  claim every center: [Int] {
    if result is :impossible and is_inside(center, ranges) {
      not circuit.is_held_at(center, signal)
    }
  }

  claim if result is :undecided {
    (old budget).is_spent() or trends.of(circuit, [signal]) is none
  }

  if budget.is_spent() { return :undecided }
  if by_corners(circuit, ranges, signal, edit budget) is some(outcome) { return outcome }

  (cone, goal) = circuit.cone(signal)
  edges = walls.edges(cone)
  budget.visits -= 2 * circuit.signal_count() + edges.size
  var region = Region { centers: ranges }, hint = circuit.rest()

  loop {
    invariant region.centers.size == ranges.size and narrowing.is_within(region.centers, ranges)
    invariant every center: [Int] {
      if is_inside(center, ranges) and cone.is_held_at(center, goal) { region.has(cone, center) }
    }

    proposed = explore(cone, goal, edges, region, hint, edit budget)
    :found(center) = proposed else return proposed
    found = find_miss(cone, goal, center, edit budget)
    if found is :impossible { return proposed }
    :found(miss) = found else return :undecided

    target = targets.choose(cone, goal, region, center, miss, edit budget)
    if not region.add_probe(cone, goal, target, edit budget)
        or not region.narrow(cone, edit budget) {
      return :impossible
    }

    hint = away_from(miss, center, ranges)
  }
}

// Returns none unless the action is one-way. If such an action can be held anywhere, then the worst
// corner of the best center's shake fires it.
fn by_corners(circuit: Circuit, ranges: [Span], signal: Size, edit budget: Budget) -> Outcome? {
  claim (result is none) == (trends.of(circuit, [signal]) is none)
    and result is not some(:undecided)
  claim if result is some(:found(center)) {
    is_inside(center, ranges)
      and if circuit.is_in_practice(center) { circuit.is_held_at(center, signal) }
  }

  claim every center: [Int] {
    if result is some(:impossible) and is_inside(center, ranges) {
      not circuit.is_held_at(center, signal)
    }
  }

  helpful = try trends.of(circuit, [signal])
  budget.visits -= circuit.signal_count()
  best = trends.best_corner(circuit, helpful, ranges)
  worst = trends.best_corner(circuit, helpful.map(trend => trend.opposite()), circuit.device())
  spec weakest = probes.readings_at(circuit, best, worst)
  if probes.misses(circuit, signal, best, worst, edit budget) {
    prove every center: [Int] {
      if is_inside(center, ranges) and circuit.is_in_practice(center) {
        not circuit.is_held_at(center, signal)
      }
    } by {
      spec miss = probes.readings_at(circuit, center, worst)
      prove trends.favor(circuit, helpful, helpful.size, miss, weakest)
      prove not circuit.fires_all(miss, [signal])
    }

    return :impossible
  }

  prove every readings: [Int] {
    if circuit.is_in_shake(best, readings) { circuit.fires(readings, signal) }
  } by {
    prove trends.favor(circuit, helpful, helpful.size, weakest, readings)
    prove circuit.fires_all(readings, [signal])
  }

  :found(best)
}

fn find_miss(circuit: Circuit, goal: Size, center: [Int], edit budget: Budget) -> Outcome {
  claim every readings: [Int] {
    if result is :impossible and circuit.is_in_shake(center, readings) {
      circuit.fires(readings, goal)
    }
  }

  var opposite = copy circuit
  flipped = opposite.add(Gate { adjustment: :flip, first: goal, second: goal })
  is_off = opposite.add(Gate {
    adjustment: :threshold(Threshold { level: 0 }),
    first: flipped,
    second: flipped,
  })

  search.find(opposite, circuit.shake(center), [is_off], edit budget)
}

// A center that only just clears the last miss tends to have another right beside it.
fn away_from(miss: [Int], center: [Int], ranges: [Span]) -> List<Int> {
  var further = copy center
  for at, range in ranges {
    if center[at] > miss[at] { further[at] = range.high }
    if center[at] < miss[at] { further[at] = range.low }
  }

  further
}

// A split may gain only a few readings, so millions of regions could be left for later. They may
// have this many spans between them, which keeps them well inside a request's memory.
const most_waiting_spans = 4_000_000

// Looks for a center at which every probe fires the goal, and tries the one nearest to `hint`
// first.
fn explore(
  circuit: Circuit,
  goal: Size,
  edges: [Edge],
  whole: Region,
  hint: [Int],
  edit budget: Budget,
) -> Outcome {
  claim if result is :found(center) { is_inside(center, whole.centers) }
  claim every center: [Int] {
    if result is :impossible and whole.has(circuit, center) { not circuit.is_held_at(center, goal) }
  }

  rest = circuit.rest()
  var waiting: List<Region> = [whole], has_split = false
  while not waiting.is_empty() {
    invariant every region in waiting {
      every center: [Int] {
        if is_inside(center, region.centers) { is_inside(center, whole.centers) }
      }
    }

    invariant every center: [Int] {
      if whole.has(circuit, center) and circuit.is_held_at(center, goal) {
        any region in waiting { region.has(circuit, center) }
      }
    }

    var region = waiting.remove(waiting.size - 1)
    if has_split and not region.narrow(circuit, edit budget) { continue }
    if region.centers.any(span => span.is_empty())
        or crosses_a_wall(circuit, goal, edges, region, edit budget) {
      continue
    }

    guess = spans.nearest_inside(region.centers, if has_split { rest[..] } else { hint })
    missing = region.probes.first_where(
      probe => probes.misses(circuit, goal, guess, probe.target, edit budget)
    ) else return :found(guess)
    spans_each = (1 + region.probes.size) * circuit.signal_count()
    if budget.is_spent() or waiting.size * spans_each > most_waiting_spans { return :undecided }

    (sooner, later) = splits.halves(circuit, region, missing, edit budget)
    waiting.push(later)
    waiting.push(sooner)
    has_split = true
  }

  :impossible
}

fn crosses_a_wall(
  circuit: Circuit,
  goal: Size,
  edges: [Edge],
  region: Region,
  edit budget: Budget,
) -> Bool {
  claim every center: [Int] {
    if result and region.has(circuit, center) { not circuit.is_held_at(center, goal) }
  }

  for one in region.probes {
    for other in region.probes {
      for edge in edges {
        if budget.is_spent() { return false }
        if walls.is_between(circuit, goal, edge, one.bounds, other.bounds, edit budget) {
          return true
        }
      }
    }
  }

  false
}
