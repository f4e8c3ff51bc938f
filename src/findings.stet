// Checks every action and every unintended pair of a setup.
import ./designs { Pair, Rig, WiredAction }
import ./reach
import ./search { Outcome }
import ./spans { Span }

// For all of a setup's questions of one kind. It takes about a second to spend, and a usual setup
// spends a tiny part of it.
const visits_per_kind = 100_000_000

pub data ActionFinding {
  action: WiredAction,
  outcome: Outcome,
  fires_at_rest: Bool,
  needs: List<Span>?,
  nearest: List<Int>?,  // only if it's unreachable
}

pub data PairFinding { pair: Pair, outcome: Outcome }

pub data Findings { actions: List<ActionFinding>, pairs: List<PairFinding> }

pub fn examine(rig: Rig, visits: Int = visits_per_kind) -> Findings {
  claim result.actions.size == rig.actions.size
  claim every at, finding in result.actions {
    finding.action == rig.actions[at]
      and reach.is_true(finding.outcome, rig.circuit, [finding.action.signal])
      and finding.fires_at_rest == rig.circuit.fires(rig.circuit.rest(), finding.action.signal)
  }

  claim result.pairs.size == rig.unintended_pairs.size
  claim every at, finding in result.pairs {
    finding.pair == rig.unintended_pairs[at] and reach.is_true(finding.outcome, rig.circuit, [
      finding.pair.first.signal,
      finding.pair.second.signal,
    ])
  }

  // Each question has a share of its own, so that a hard one doesn't leave the rest undecided.
  Findings {
    actions: rig.actions.map(action => examine_action(rig, action, visits / rig.actions.size)),
    pairs: rig.unintended_pairs.map(
      pair => examine_pair(rig, pair, visits / rig.unintended_pairs.size)
    ),
  }
}

fn examine_action(rig: Rig, action: WiredAction, visits: Int) -> ActionFinding {
  (circuit, signal) = (rig.circuit, action.signal)
  outcome = reach.in_practice(circuit, [signal], visits)
  ActionFinding {
    action,
    outcome,
    fires_at_rest: circuit.fires_at_rest(signal),
    needs: reach.needs(circuit, signal, visits),
    nearest: if outcome is :impossible { reach.nearest(circuit, signal, visits) } else { none },
  }
}

fn examine_pair(rig: Rig, pair: Pair, visits: Int) -> PairFinding {
  PairFinding { pair, outcome: reach.in_practice(rig.circuit, pair.signals(), visits) }
}
