// Decides what a practice range can do: which actions it reaches, and which it fires together.
import ./budgets { Budget }
import ./circuits { Circuit, is_inside }
import ./closest
import ./holds
import ./narrowing
import ./search { Outcome }
import ./spans { Span }
import ./trends

// Looks for any movement inside the practice range that fires all the goals.
pub fn decide(circuit: Circuit, goals: [Size], edit budget: Budget) -> Outcome {
  claim is_true(result, circuit, goals)

  search.find(circuit, circuit.practice(), goals, edit budget)
}

// Like `decide`, but looks for the smallest movement from rest.
pub fn gentlest(circuit: Circuit, goals: [Size], edit budget: Budget) -> Outcome {
  claim is_true(result, circuit, goals)

  closest.find(circuit, circuit.rest_spans(), circuit.practice(), :fire(goals), edit budget)
}

// Looks for the smallest movement from rest at which an action can be held.
pub fn gentlest_hold(circuit: Circuit, signal: Size, edit budget: Budget) -> Outcome {
  claim holds.is_true(result, circuit, signal)

  closest.find(circuit, circuit.rest_spans(), circuit.practice(), :hold(signal), edit budget)
}

pub spec fn is_true(outcome: Outcome, circuit: Circuit, goals: [Size]) -> Bool {
  match outcome {
    :found(example) => circuit.is_in_practice(example) and circuit.fires_all(example, goals)
    :impossible => not circuit.reaches(goals)
    :undecided => true
  }
}

// Looks for the readings that fire an action with the least stretch beyond the practice range.
pub fn nearest(circuit: Circuit, signal: Size, edit budget: Budget) -> List<Int>? {
  claim if result is some(readings) {
    is_inside(readings, circuit.device()) and circuit.fires(readings, signal)
  }

  // Readings inside the practice range all tie. Splitting chooses among them for every action,
  // unless it runs out of work before it finds the least stretch.
  exact = nearest_by_corners(circuit, signal, edit budget)
  (practice, device) = (circuit.practice(), circuit.device())
  outcome = closest.find(circuit, practice, device, :fire_by_splitting([signal]), edit budget)
  :found(readings) = outcome else return exact
  if exact is some(least) and stretched_to(circuit, least) != stretched_to(circuit, readings) {
    return exact
  }

  readings
}

// For a one-way action, finds the least stretch, and the smallest movement from rest within that.
fn nearest_by_corners(circuit: Circuit, signal: Size, edit budget: Budget) -> List<Int>? {
  claim if result is some(readings) {
    is_inside(readings, circuit.device()) and circuit.fires(readings, signal)
  }

  if trends.of(circuit, [signal]) is none { return none }
  :found(corner) = closest.find(
    circuit,
    circuit.practice(),
    circuit.device(),
    :fire([signal]),
    edit budget,
  ) else return none
  ranges = stretched_to(circuit, corner)
  outcome = closest.find(circuit, circuit.rest_spans(), ranges, :fire([signal]), edit budget)
  if outcome is :found(readings) { readings } else { corner }
}

// The practice range, stretched to take in these readings.
fn stretched_to(circuit: Circuit, readings: [Int]) -> List<Span> {
  List.filled_by(
    readings.size,
    at => circuit.sensors[at].practice.span().hull(Span(readings[at], readings[at])),
  )
}

// Returns the span that each sensor has to be in for an action to fire, or none if it finds that
// the devices can't fire it.
pub fn needs(circuit: Circuit, signal: Size, edit budget: Budget) -> List<Span>? {
  claim are_needed(result, circuit, signal)

  bounds = try narrowing.work_backward(circuit, circuit.device(), [signal], edit budget)
  copy bounds[..circuit.sensors.size]
}

pub spec fn are_needed(spans: List<Span>?, circuit: Circuit, signal: Size) -> Bool {
  every readings: [Int] {
    if is_inside(readings, circuit.device()) and circuit.fires(readings, signal) {
      spans is some(needed) and is_inside(readings, needed)
    }
  }
}
