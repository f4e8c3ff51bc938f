// Finds where an action can be held, or shows that it can't be.
//
// There are far too many shakes to try, and too many readings in each. So one search proposes a
// center at which a few probes fire the action, and another looks through that center's shake for a
// miss: readings that don't fire it. Each miss is made into another probe.
import ./adjustments { Threshold }
import ./circuits { Circuit, Gate, is_inside }
import ./narrowing { Budget }
import ./probes { Probe, Region }
import ./search { Outcome }
import ./spans { Span }

pub fn decide(circuit: Circuit, signal: Size, edit budget: Budget) -> Outcome {
  claim is_true(result, circuit, signal)

  find(circuit, circuit.practice(), signal, edit budget)
}

// Like `decide`, but looks for the smallest movement from rest.
pub fn gentlest(circuit: Circuit, signal: Size, edit budget: Budget) -> Outcome {
  claim is_true(result, circuit, signal)

  outcome = decide(circuit, signal, edit budget)
  :found(first) = outcome else return outcome
  :found(
    search.draw_in(
      first,
      circuit.rest_spans(),
      circuit.practice(),
      edit budget,
      (ranges, part) => find(circuit, ranges, signal, edit part),
    )
  )
}

pub spec fn is_true(outcome: Outcome, circuit: Circuit, signal: Size) -> Bool {
  match outcome {
    :found(center) => circuit.is_held_at(center, signal)
    :impossible => not circuit.holds(signal)
    :undecided => true
  }
}

// Looks for a center inside `ranges` whose whole shake fires the signal.
pub fn find(circuit: Circuit, ranges: [Span], signal: Size, edit budget: Budget) -> Outcome {
  claim if result is :found(center) {
    is_inside(center, ranges)
      and if circuit.is_in_practice(center) { circuit.is_held_at(center, signal) }
  }

  claim every center: [Int] {
    if result is :impossible and is_inside(center, ranges) {
      not circuit.is_held_at(center, signal)
    }
  }

  if budget.is_spent() { return :undecided }
  budget.visits -= circuit.signal_count()
  (cone, goal) = circuit.cone(signal)
  var region = Region { centers: ranges }
  loop {
    if not region.narrow(cone, edit budget) { return :impossible }
    proposed = explore(cone, goal, region, edit budget)
    :found(center) = proposed else return proposed
    match find_miss(cone, goal, center, edit budget) {
      :impossible => return proposed
      :undecided => return :undecided
      :found(miss) => {
        target = target_for(cone, goal, center, miss, edit budget)
        if not region.add_probe(cone, goal, target, edit budget) { return :impossible }
      }
    }
  }
}

fn find_miss(circuit: Circuit, goal: Size, center: [Int], edit budget: Budget) -> Outcome {
  claim every readings: [Int] {
    if result is :impossible and circuit.is_in_shake(center, readings) {
      circuit.fires(readings, goal)
    }
  }

  var opposite = copy circuit
  flipped = opposite.add(Gate { adjustment: :flip, first: goal, second: goal })
  is_off = opposite.add(Gate {
    adjustment: :threshold(Threshold { level: 0 }),
    first: flipped,
    second: flipped,
  })

  search.find(opposite, circuit.shake(center), [is_off], edit budget)
}

// ## Proposing a center

// Looks for a center at which every probe fires the goal.
// allow(may-not-terminate): Each level spends some of the budget.
fn explore(circuit: Circuit, goal: Size, region: Region, edit budget: Budget) -> Outcome {
  claim if result is :found(center) { is_inside(center, region.centers) }
  claim every center: [Int] {
    if result is :impossible { not region.has(circuit, center) }
  }

  if region.centers.any(span => span.is_empty()) { return :impossible }
  guess = search.nearest_to_rest(circuit, region.centers)
  missing = region.probes.first_where(
    probe => misses(circuit, goal, guess, probe.target, edit budget)
  ) else return :found(guess)
  if budget.is_spent() { return :undecided }

  for half in take halves(circuit, goal, region, missing, edit budget) {
    var part = half
    if not part.narrow(circuit, edit budget) { continue }
    outcome = explore(circuit, goal, part, edit budget)
    if outcome is not :impossible { return outcome }
  }

  :impossible
}

fn misses(circuit: Circuit, goal: Size, center: [Int], target: [Int], edit budget: Budget) -> Bool {
  budget.visits -= circuit.signal_count()
  readings = List.filled_by(center.size, at => circuit.sensors[at].toward(center[at], target[at]))
  circuit.run(readings)[goal] <= 0
}

// Settles a threshold that could go either way for some probe, or else halves a sensor that matters
// to the one that's missing.
fn halves(
  circuit: Circuit,
  goal: Size,
  region: Region,
  missing: Probe,
  edit budget: Budget,
) -> List<Region> {
  claim every center: [Int] {
    if region.has(circuit, center) {
      any half in result { half.has(circuit, center) }
    }
  }

  var one = copy region, other = copy region
  for at, probe in region.probes {
    budget.visits -= 2 * circuit.signal_count()
    signal = search.signal_to_split(circuit, [goal], probe.bounds) else continue
    if not circuit.is_threshold(signal) { continue }
    parts = search.halves(circuit, signal, probe.bounds[signal])
    one.probes[at].bounds[signal] = parts[0]
    other.probes[at].bounds[signal] = parts[1]
    return [one, other]
  }

  at = search.signal_to_split(circuit, [goal], missing.bounds)
    else panic("a probe that misses has a sensor left to narrow")
  span = region.centers[at]
  parts = if region.bend(circuit, at) is some(bend) {
    search.parts(circuit, at, span, bend)
  } else {
    search.halves(circuit, at, span)
  }

  one.centers[at] = parts[0]
  other.centers[at] = parts[1]
  [one, other]
}

// ## Choosing a probe
// Any target would be sound, and any that misses at this center rules the center out. A good one
// rules out many others too.

// Moves each sensor of a miss to the end of its device that's worse for the goal, if it still
// misses.
fn target_for(
  circuit: Circuit,
  goal: Size,
  center: [Int],
  miss: [Int],
  edit budget: Budget,
) -> List<Int> {
  pulls = pulls_on(circuit, goal, miss)
  var target = copy miss
  for at, sensor in circuit.sensors {
    if pulls[at] == 0.0 { continue }
    target[at] = if pulls[at] > 0.0 { sensor.device.low } else { sensor.device.high }
    if not misses(circuit, goal, center, target, edit budget) { target[at] = miss[at] }
  }

  target
}

// How much raising each signal would help to fire the goal. A threshold counts only if switching it
// would help, and the nearer it is to switching, the more it counts.
fn pulls_on(circuit: Circuit, goal: Size, readings: [Int]) -> List<F64> {
  values = circuit.run(readings)
  var pulls = List.filled(values.size, 0.0)
  pulls[goal] = 1.0
  for at, gate in reverse circuit.gates {
    pull = pulls[circuit.sensors.size + at]
    match gate.adjustment {
      :scale(scale) => pulls[gate.first] += pull * F64(scale.percent) / 100.0
      :flip => pulls[gate.first] -= pull
      :limit(_) => pulls[gate.first] += pull
      :threshold(threshold) => {
        shortfall = F64(threshold.level - values[gate.first]) - 0.5
        if (pull > 0.0) == (shortfall > 0.0) { pulls[gate.first] += pull / shortfall.abs() }
      }
      :combine(combine) => match combine.using {
        :sum | :difference => {
          pulls[gate.first] += pull
          pulls[gate.second] += if combine.using == :sum { pull } else { -pull }
        }
        :min | :max => {
          // Where one input is enough to stop the goal, blaming two would aim at neither's corner.
          needs_both = (combine.using == :min) == (pull > 0.0)
          var share = 1.0
          for input in [gate.first, gate.second] {
            lag = (values[input] - values[circuit.sensors.size + at]).abs()
            pulls[input] += pull * share / F64(1 + lag)
            if needs_both and lag == 0 { share = 0.001 }
          }
        }
      }
    }
  }

  pulls
}
