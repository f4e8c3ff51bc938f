// Decides whether an action fires anywhere in the shake of rest.
import ./circuits { Circuit }
import ./closest
import ./designs { Rig, WiredAction }
import ./narrowing { Budget }
import ./search { Outcome }

// No caller may search harder than `check` does, or a suggestion could be found quiet at a level
// that the next report and publishing can't clear.
const most_visits = 2_000_000

// Reports and publishing both go by this. It has a budget of its own, so they can't disagree.
pub fn check(circuit: Circuit, signal: Size) -> Outcome {
  claim is_true(result, circuit, signal)

  var budget = Budget { visits: most_visits }
  decide(circuit, signal, edit budget)
}

// Returns the first action that fires at rest, or might.
pub fn first_restless(rig: Rig) -> WiredAction? {
  claim (result is none)
    == every action in rig.actions { check(rig.circuit, action.signal) is :impossible }

  for action in rig.actions {
    if check(rig.circuit, action.signal) is not :impossible { return action }
  }

  none
}

pub fn decide(circuit: Circuit, signal: Size, edit budget: Budget) -> Outcome {
  claim is_true(result, circuit, signal)

  rest = circuit.rest()
  if not circuit.has_tremor() {
    return if circuit.run(rest)[signal] > 0 { :found(rest) } else { :impossible }
  }

  budget.lend(
    min(budget.visits, most_visits),
    part => search.find(circuit, circuit.shake(rest), [signal], edit part),
  )
}

pub spec fn is_true(outcome: Outcome, circuit: Circuit, signal: Size) -> Bool {
  match outcome {
    :found(example) => is_example(example, circuit, signal)
    :impossible => not circuit.fires_at_rest(signal)
    :undecided => circuit.has_tremor()
  }
}

pub spec fn is_example(readings: [Int], circuit: Circuit, signal: Size) -> Bool {
  circuit.is_in_shake(circuit.rest(), readings) and circuit.fires(readings, signal)
}

// Given one example, looks for the one that's nearest to rest.
pub fn gentlest(circuit: Circuit, signal: Size, example: [Int], edit budget: Budget) -> List<Int> {
  claim if is_example(example, circuit, signal) { is_example(result, circuit, signal) }

  shake = circuit.shake(circuit.rest())
  outcome = closest.find(circuit, circuit.rest_spans(), shake, :fire([signal]), edit budget)
  if outcome is :found(closer) { closer } else { example }
}
