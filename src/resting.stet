// Decides whether an action fires anywhere in the shake of rest.
import ./circuits { Circuit }
import ./closest
import ./narrowing { Budget }
import ./search { Outcome }

// No caller may search harder than `check` does, or a suggestion could be found quiet at a level
// that the next report and publishing can't clear.
const most_visits = 2_000_000

// Reports and publishing both go by this. It has a budget of its own, so they can't disagree.
pub fn check(circuit: Circuit, signal: Size) -> Outcome {
  claim is_true(result, circuit, signal)

  var budget = Budget { visits: most_visits }
  decide(circuit, signal, edit budget)
}

// Whether it fires at rest, or the search can't tell.
pub fn may_fire(circuit: Circuit, signal: Size) -> Bool {
  claim if circuit.fires_at_rest(signal) { result }
  claim circuit.has_tremor() or result == circuit.fires(circuit.rest(), signal)
  claim circuit.has_tremor() or result == circuit.fires_at_rest(signal)

  check(circuit, signal) is not :impossible
}

pub fn decide(circuit: Circuit, signal: Size, edit budget: Budget) -> Outcome {
  claim is_true(result, circuit, signal)

  rest = circuit.rest()
  if not circuit.has_tremor() {
    return if circuit.run(rest)[signal] > 0 { :found(rest) } else { :impossible }
  }

  budget.lend(
    min(budget.visits, most_visits),
    part => search.find(circuit, circuit.shake(rest), [signal], edit part),
  )
}

pub spec fn is_true(outcome: Outcome, circuit: Circuit, signal: Size) -> Bool {
  match outcome {
    :found(example) => is_example(example, circuit, signal)
    :impossible => not circuit.fires_at_rest(signal)
    :undecided => circuit.has_tremor()
  }
}

pub spec fn is_example(readings: [Int], circuit: Circuit, signal: Size) -> Bool {
  circuit.is_in_shake(circuit.rest(), readings) and circuit.fires(readings, signal)
}

// Given one example, looks for the one that's nearest to rest.
pub fn gentlest(circuit: Circuit, signal: Size, example: [Int], edit budget: Budget) -> List<Int> {
  claim if is_example(example, circuit, signal) { is_example(result, circuit, signal) }

  shake = circuit.shake(circuit.rest())
  outcome = closest.find(circuit, circuit.rest_spans(), shake, :fire([signal]), edit budget)
  if outcome is :found(closer) { closer } else { example }
}
