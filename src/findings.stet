// Checks every action and every unintended pair of a setup.
import ./advice { Change, Flaw }
import ./circuits { is_inside }
import ./designs { Pair, Rig, WiredAction }
import ./reach
import ./search { Outcome }
import ./spans { Span }

// The actions share this much work for each kind of question, and so do the pairs. It takes about a
// second to spend, and a usual setup spends a tiny part of it.
const visits_per_kind = 50_000_000

pub data ActionFinding {
  action: WiredAction,
  outcome: Outcome,
  fires_at_rest: Bool,
  needs: List<Span>?,
  nearest: List<Int>?,  // only if it's unreachable
  suggestion: Change?,
}

pub spec fn ActionFinding.is_true(self, rig: Rig) -> Bool {
  reach.is_true(@outcome, rig.circuit, [@action.signal])
    and @fires_at_rest == rig.circuit.fires(rig.circuit.rest(), @action.signal)
    and reach.are_needed(@needs, rig.circuit, @action.signal)
    and (if @nearest is some(readings) {
      @outcome is :impossible
        and is_inside(readings, rig.circuit.device())
        and rig.circuit.fires(readings, @action.signal)
    })
    and (@suggestion is none or @fires_at_rest or @outcome is :impossible)
    and advice.is_sound(
      @suggestion,
      rig,
      if @fires_at_rest { :at_rest(@action.signal) } else { :unreachable(@action.signal) },
    )
}

pub data PairFinding { pair: Pair, outcome: Outcome, suggestion: Change? }

pub spec fn PairFinding.is_true(self, rig: Rig) -> Bool {
  reach.is_true(@outcome, rig.circuit, [@pair.first.signal, @pair.second.signal])
    and (@suggestion is none or @outcome is :found(_))
    and advice.is_sound(@suggestion, rig, :together(@pair))
}

pub data Findings { actions: List<ActionFinding>, pairs: List<PairFinding> }

pub fn examine(rig: Rig, visits: Int = visits_per_kind) -> Findings {
  claim result.actions.map(finding => finding.action) == rig.actions
  claim result.pairs.map(finding => finding.pair) == rig.unintended_pairs
  claim every finding in result.actions { finding.is_true(rig) }
  claim every finding in result.pairs { finding.is_true(rig) }

  // Each question has a share of its own, so that a hard one doesn't leave the rest undecided.
  Findings {
    actions: rig.actions.map(action => examine_action(rig, action, visits / rig.actions.size)),
    pairs: rig.unintended_pairs.map(
      pair => examine_pair(rig, pair, visits / rig.unintended_pairs.size)
    ),
  }
}

fn examine_action(rig: Rig, action: WiredAction, visits: Int) -> ActionFinding {
  (circuit, signal) = (rig.circuit, action.signal)
  outcome = reach.gentlest(circuit, [signal], visits)
  fires_at_rest = circuit.fires_at_rest(signal)
  flaw: Flaw? = if fires_at_rest {
    :at_rest(signal)
  } else if outcome is :impossible {
    :unreachable(signal)
  } else {
    none
  }

  ActionFinding {
    action,
    outcome,
    fires_at_rest,
    needs: reach.needs(circuit, signal, visits),
    nearest: if outcome is :impossible { reach.nearest(circuit, signal, visits) } else { none },
    suggestion: if flaw is some(found) { advice.suggest(rig, found, visits) } else { none },
  }
}

fn examine_pair(rig: Rig, pair: Pair, visits: Int) -> PairFinding {
  outcome = reach.gentlest(rig.circuit, pair.signals(), visits)
  suggestion = if outcome is :found(_) {
    advice.suggest(rig, :together(pair), visits)
  } else {
    none
  }

  PairFinding { pair, outcome, suggestion }
}
