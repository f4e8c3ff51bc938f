// Decides what a practice range can do: which actions it reaches, and which it fires together.
import ./budgets { Budget }
import ./circuits { Circuit, is_inside }
import ./closest
import ./holds
import ./narrowing
import ./search { Outcome }
import ./spans { Span }

// Looks for any movement inside the practice range that fires all the goals.
pub fn decide(circuit: Circuit, goals: [Size], edit budget: Budget) -> Outcome {
  claim is_true(result, circuit, goals)

  search.find(circuit, circuit.practice(), goals, edit budget)
}

// Like `decide`, but looks for the smallest movement from rest.
pub fn gentlest(circuit: Circuit, goals: [Size], edit budget: Budget) -> Outcome {
  claim is_true(result, circuit, goals)

  closest.firing(circuit, circuit.rest_spans(), circuit.practice(), goals, edit budget)
}

// Looks for the smallest movement from rest at which an action can be held.
pub fn gentlest_hold(circuit: Circuit, signal: Size, edit budget: Budget) -> Outcome {
  claim holds.is_true(result, circuit, signal)

  closest.find(circuit.rest_spans(), circuit.practice(), edit budget, (ranges, part) => {
    holds.find(circuit, ranges, signal, edit part)
  })
}

pub spec fn is_true(outcome: Outcome, circuit: Circuit, goals: [Size]) -> Bool {
  match outcome {
    :found(example) => circuit.is_in_practice(example) and circuit.fires_all(example, goals)
    :impossible => not circuit.reaches(goals)
    :undecided => true
  }
}

// Returns the span that each sensor has to be in for an action to fire, or none if it finds that
// the devices can't fire it.
pub fn needs(circuit: Circuit, signal: Size, edit budget: Budget) -> List<Span>? {
  claim are_needed(result, circuit, signal)

  bounds = try narrowing.work_backward(circuit, circuit.device(), [signal], edit budget)
  copy bounds[..circuit.sensors.size]
}

pub spec fn are_needed(spans: List<Span>?, circuit: Circuit, signal: Size) -> Bool {
  every readings: [Int] {
    if is_inside(readings, circuit.device()) and circuit.fires(readings, signal) {
      spans is some(needed) and is_inside(readings, needed)
    }
  }
}
