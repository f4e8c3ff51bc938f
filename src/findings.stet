// Checks every action and every pair of a setup.
import ./advice { Change, Flaw }
import ./circuits { is_inside }
import ./designs { Pair, Rig, WiredAction }
import ./narrowing { Budget }
import ./reach
import ./search { Outcome }
import ./spans { Span }

// The actions are sure of this much work between them for each kind of question, and so are the
// unintended pairs, and the intended. It takes about half a second to spend, and a usual setup
// spends a tiny part of it.
const visits_per_kind = 50_000_000

pub data ActionFinding {
  action: WiredAction,
  outcome: Outcome,
  fires_at_rest: Bool,
  needs: List<Span>?,
  nearest: List<Int>?,  // only if it's unreachable
  suggestion: Change?,
}

pub spec fn ActionFinding.is_true(self, rig: Rig) -> Bool {
  reach.is_true(@outcome, rig.circuit, [@action.signal])
    and @fires_at_rest == rig.circuit.fires(rig.circuit.rest(), @action.signal)
    and reach.are_needed(@needs, rig.circuit, @action.signal)
    and (if @nearest is some(readings) {
      @outcome is :impossible
        and is_inside(readings, rig.circuit.device())
        and rig.circuit.fires(readings, @action.signal)
    })
    and (@suggestion is none or @fires_at_rest or @outcome is :impossible)
    and advice.is_sound(
      @suggestion,
      rig,
      if @fires_at_rest { :at_rest(@action.signal) } else { :unreachable(@action.signal) },
    )
}

pub data PairFinding { pair: Pair, outcome: Outcome, suggestion: Change? }

pub spec fn PairFinding.is_true(self, rig: Rig) -> Bool {
  reach.is_true(@outcome, rig.circuit, [@pair.first.signal, @pair.second.signal])
    and (@suggestion is none or @outcome is :found(_))
    and advice.is_sound(@suggestion, rig, :together(@pair))
}

pub data IntendedFinding { pair: Pair, outcome: Outcome }

pub spec fn IntendedFinding.is_true(self, rig: Rig) -> Bool {
  reach.is_true(@outcome, rig.circuit, [@pair.first.signal, @pair.second.signal])
}

pub data Findings {
  actions: List<ActionFinding>,
  pairs: List<PairFinding>,
  intended: List<IntendedFinding>,
}

pub fn examine(rig: Rig, visits: Int = visits_per_kind) -> Findings {
  claim result.actions.map(finding => finding.action) == rig.actions
  claim result.pairs.map(finding => finding.pair) == rig.unintended_pairs
  claim result.intended.map(finding => finding.pair) == rig.intended_pairs
  claim every finding in result.actions { finding.is_true(rig) }
  claim every finding in result.pairs { finding.is_true(rig) }
  claim every finding in result.intended { finding.is_true(rig) }

  var pool = Budget { visits: 6 * visits }
  Findings {
    actions: rig.actions.map(
      action => examine_action(rig, action, visits / rig.actions.size, edit pool)
    ),
    pairs: rig.unintended_pairs.map(
      pair => examine_pair(rig, pair, visits / rig.unintended_pairs.size, edit pool)
    ),
    // These come last, so that they can't take the work that a flaw needs.
    intended: rig.intended_pairs.map(
      pair => examine_intended(rig, pair, visits / rig.intended_pairs.size, edit pool)
    ),
  }
}

// Each question has a share of its own, so that a hard one doesn't leave the rest undecided. Most
// need far less, so it may also draw on what's left of the report's pool.
fn ask<R>(share: Int, edit pool: Budget, question: fn(edit Budget) -> R) -> R {
  pool.lend(share + max(pool.visits, 0) / 32, question)
}

fn examine_action(rig: Rig, action: WiredAction, share: Int, edit pool: Budget) -> ActionFinding {
  (circuit, signal) = (rig.circuit, action.signal)
  outcome = ask(share, edit pool, budget => reach.gentlest(circuit, [signal], edit budget))
  fires_at_rest = circuit.fires_at_rest(signal)
  flaw: Flaw? = if fires_at_rest {
    :at_rest(signal)
  } else if outcome is :impossible {
    :unreachable(signal)
  } else {
    none
  }

  needs = ask(share, edit pool, budget => reach.needs(circuit, signal, edit budget))
  nearest = if outcome is :impossible {
    ask(share, edit pool, budget => reach.nearest(circuit, signal, edit budget))
  } else {
    none
  }

  suggestion = if flaw is some(found) {
    ask(share, edit pool, budget => advice.suggest(rig, found, edit budget))
  } else {
    none
  }

  ActionFinding { action, outcome, fires_at_rest, needs, nearest, suggestion }
}

fn examine_pair(rig: Rig, pair: Pair, share: Int, edit pool: Budget) -> PairFinding {
  outcome =
    ask(share, edit pool, budget => reach.gentlest(rig.circuit, pair.signals(), edit budget))
  suggestion = if outcome is :found(_) {
    ask(share, edit pool, budget => advice.suggest(rig, :together(pair), edit budget))
  } else {
    none
  }

  PairFinding { pair, outcome, suggestion }
}

fn examine_intended(rig: Rig, pair: Pair, share: Int, edit pool: Budget) -> IntendedFinding {
  outcome =
    ask(share, edit pool, budget => reach.gentlest(rig.circuit, pair.signals(), edit budget))
  IntendedFinding { pair, outcome }
}
