// Decides whether an action fires anywhere in the shake of rest.
import ./budgets { Budget }
import ./circuits { Circuit }
import ./closest
import ./designs { WiredAction }
import ./search { Outcome }

// No caller may search harder than `check` does, or a suggestion could be found quiet at a level
// that the next report and publishing can't clear.
const most_visits = 2_000_000

// Reports and publishing both go by this. It has a budget of its own, so they can't disagree.
pub fn check(circuit: Circuit, action: WiredAction) -> Outcome {
  claim is_true(result, circuit, action.signal)

  var budget = Budget { visits: most_visits }
  decide(circuit, action, edit budget)
}

// Whether it fires at rest, or the search can't tell.
pub fn may_fire(circuit: Circuit, action: WiredAction) -> Bool {
  claim if circuit.fires_at_rest(action.signal) { result }
  claim circuit.has_tremor() or result == circuit.fires(circuit.rest(), action.signal)
  claim circuit.has_tremor() or result == circuit.fires_at_rest(action.signal)

  check(circuit, action) is not :impossible
}

// The search sees only what feeds the action, so nothing else can affect how far it gets.
pub fn decide(circuit: Circuit, action: WiredAction, edit budget: Budget) -> Outcome {
  claim is_true(result, circuit, action.signal)

  rest = circuit.rest()
  if not circuit.has_tremor() {
    return if circuit.run(rest)[action.signal] > 0 { :found(rest) } else { :impossible }
  }

  alone = circuit.excerpt(action.signal, action.steps)
  shake = alone.circuit.shake(alone.circuit.rest())
  outcome = budget.lend(
    min(budget.visits, most_visits),
    part => search.find(alone.circuit, shake, [alone.goal], edit part),
  )

  budget.visits -= 2 * circuit.signal_count()  // for making the excerpt
  :found(own) = outcome else {
    prove every readings: [Int] {
      if outcome is :impossible and circuit.is_in_shake(rest, readings) {
        not circuit.fires(readings, action.signal)
      }
    } by {
      spec picked = alone.sources.map(source => readings.get(source) else 0)
      prove alone.picks(picked, readings) and circuits.is_inside(picked, shake)
    }

    return outcome
  }

  example = List.filled_by(rest.size, at => if alone.sources.find(at) is some(place) {
    own[place]
  } else {
    rest[at]
  })

  prove alone.picks(own, example)
  :found(example)
}

pub spec fn is_true(outcome: Outcome, circuit: Circuit, signal: Size) -> Bool {
  match outcome {
    :found(example) => is_example(example, circuit, signal)
    :impossible => not circuit.fires_at_rest(signal)
    :undecided => circuit.has_tremor()
  }
}

pub spec fn is_example(readings: [Int], circuit: Circuit, signal: Size) -> Bool {
  circuit.is_in_shake(circuit.rest(), readings) and circuit.fires(readings, signal)
}

// Given one example, looks for the one that's nearest to rest.
pub fn gentlest(circuit: Circuit, signal: Size, example: [Int], edit budget: Budget) -> List<Int> {
  claim if is_example(example, circuit, signal) { is_example(result, circuit, signal) }

  shake = circuit.shake(circuit.rest())
  outcome = closest.firing(circuit, circuit.rest_spans(), shake, [signal], edit budget)
  if outcome is :found(closer) { closer } else { example }
}
