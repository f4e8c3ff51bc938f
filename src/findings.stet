// Checks every action and every pair of a setup.
import ./advice { Candidate, Change, Flaw }
import ./circuits { Circuit, is_inside }
import ./designs { Pair, Rig, WiredAction }
import ./holds
import ./reach
import ./resting
import ./search { Outcome }
import ./shares { Pool, visits_per_kind }
import ./spans { Span }

pub data ActionFinding {
  action: WiredAction,
  outcome: Outcome,
  fires_at_rest: Bool,              // or might
  rest_example: List<Int>? = none,  // only if there's a tremor
  hold: Outcome? = none,            // just if there's a tremor
  needs: List<Span>?,
  nearest: List<Int>?,  // only if it's unreachable
  suggestion: Change? = none,
}

pub spec fn ActionFinding.is_true(self, rig: Rig) -> Bool {
  @is_reach_true(rig.circuit)
    and (if rig.circuit.fires_at_rest(@action.signal) { @fires_at_rest })
    and (rig.circuit.has_tremor()
      or @fires_at_rest == rig.circuit.fires(rig.circuit.rest(), @action.signal))
    and (if @rest_example is some(readings) {
      @fires_at_rest
        and rig.circuit.has_tremor()
        and resting.is_example(readings, rig.circuit, @action.signal)
    })
    and (@hold is not none) == rig.circuit.has_tremor()
    and (if @hold is some(hold) { holds.is_true(hold, rig.circuit, @action.signal) })
    and if @flaw() is some(flaw) {
      advice.is_sound(@suggestion, rig, flaw)
    } else {
      @suggestion is none
    }
}

// This part doesn't depend on tremor.
spec fn ActionFinding.is_reach_true(self, circuit: Circuit) -> Bool {
  reach.is_true(@outcome, circuit, [@action.signal])
    and reach.are_needed(@needs, circuit, @action.signal)
    and if @nearest is some(readings) {
      @outcome is :impossible
        and is_inside(readings, circuit.device())
        and circuit.fires(readings, @action.signal)
    }
}

// What a suggestion has to mend first.
pub fn ActionFinding.flaw(self) -> Flaw? {
  if @fires_at_rest { return :at_rest(@action) }
  if @outcome is :impossible { return :unreachable(@action.signal) }
  if @hold is some(:impossible) { :unheld(@action.signal) } else { none }
}

pub data PairFinding {
  pair: Pair,
  outcome: Outcome,
  candidates: List<Candidate> = [],  // These are costly to find, and don't depend on tremor.
  suggestion: Change? = none,
}

pub spec fn PairFinding.is_true(self, rig: Rig) -> Bool {
  @is_reach_true(rig.circuit) and advice.is_sound(@suggestion, rig, :together(@pair))
}

spec fn PairFinding.is_reach_true(self, circuit: Circuit) -> Bool {
  reach.is_true(@outcome, circuit, [@pair.first.signal, @pair.second.signal])
    and (@suggestion is none or @outcome is :found(_))
    and advice.are_of(@candidates, circuit)
}

pub data IntendedFinding { pair: Pair, outcome: Outcome }

pub spec fn IntendedFinding.is_true(self, rig: Rig) -> Bool {
  reach.is_true(@outcome, rig.circuit, [@pair.first.signal, @pair.second.signal])
}

pub data Findings {
  actions: List<ActionFinding>,
  pairs: List<PairFinding>,
  intended: List<IntendedFinding>,
}

pub fn examine(rig: Rig, visits: Int = visits_per_kind) -> Findings {
  claim result.actions.map(finding => finding.action) == rig.actions
  claim result.pairs.map(finding => finding.pair) == rig.unintended_pairs
  claim result.intended.map(finding => finding.pair) == rig.intended_pairs
  claim every finding in result.actions { finding.is_true(rig) }
  claim every finding in result.pairs { finding.is_true(rig) }
  claim every finding in result.intended { finding.is_true(rig) }
  claim every finding in result.actions {
    finding.fires_at_rest == resting.may_fire(rig.circuit, finding.action)
  }

  if not rig.circuit.has_tremor() { return examine_still(rig, visits) }

  // What a hard question finds depends on the work that earlier ones left it, and that mustn't
  // depend on tremor. So this even makes the suggestions that are then replaced.
  still_rig = Rig { ..rig, circuit: rig.circuit.without_tremor() }
  still = examine_still(still_rig, visits)
  proof circuits.tremor_changes_no_reach(rig.circuit, still_rig.circuit)
  prove every finding in still.actions { finding.is_reach_true(rig.circuit) }
  var pool = Pool.for_second_pass(visits)
  Findings {
    actions: still.actions.map(finding => finding.with_tremor(rig, edit pool)),
    pairs: still.pairs.map(finding => finding.with_tremor(rig, edit pool)),
    intended: still.intended,
  }
}

fn examine_still(rig: Rig, visits: Int) -> Findings {
  claim result.actions.map(finding => finding.action) == rig.actions
  claim result.pairs.map(finding => finding.pair) == rig.unintended_pairs
  claim result.intended.map(finding => finding.pair) == rig.intended_pairs
  claim every finding in result.actions { rig.circuit.has_tremor() or finding.is_true(rig) }
  claim every finding in result.pairs { finding.is_true(rig) }
  claim every finding in result.intended { finding.is_true(rig) }
  claim every finding in result.actions {
    finding.fires_at_rest == resting.may_fire(rig.circuit, finding.action)
  }

  var pool = Pool.for_first_pass(visits)
  Findings {
    actions: rig.actions.map(action => examine_action(rig, action, edit pool)),
    pairs: rig.unintended_pairs.map(pair => examine_pair(rig, pair, edit pool)),
    // These come last, so that they can't take the work that a flaw needs.
    intended: rig.intended_pairs.map(pair => examine_intended(rig, pair, edit pool)),
  }
}

fn examine_action(rig: Rig, action: WiredAction, edit pool: Pool) -> ActionFinding {
  claim result.action == action and result.fires_at_rest == resting.may_fire(rig.circuit, action)
  claim if not rig.circuit.has_tremor() { result.is_true(rig) }

  (circuit, signal) = (rig.circuit, action.signal)
  outcome = pool.ask(rig.actions.size, budget => reach.gentlest(circuit, [signal], edit budget))
  fires_at_rest = resting.may_fire(circuit, action)
  needs = pool.ask(rig.actions.size, budget => reach.needs(circuit, signal, edit budget))
  nearest = if outcome is :impossible {
    pool.ask(rig.actions.size, budget => reach.nearest(circuit, signal, edit budget))
  } else {
    none
  }

  ActionFinding { action, outcome, fires_at_rest, needs, nearest }.advised(rig, edit pool)
}

fn ActionFinding.with_tremor(self, rig: Rig, edit pool: Pool) -> ActionFinding {
  claim result.action == @action and result.fires_at_rest == resting.may_fire(rig.circuit, @action)
  claim if rig.circuit.has_tremor() and @is_reach_true(rig.circuit) { result.is_true(rig) }

  (circuit, signal) = (rig.circuit, @action.signal)
  at_rest = resting.check(circuit, @action)
  rest_example: List<Int>? = if at_rest is :found(example) {
    pool.ask(rig.actions.size, budget => resting.gentlest(circuit, signal, example, edit budget))
  } else {
    none
  }

  hold: Outcome = if @outcome is :impossible {
    :impossible
  } else {
    pool.ask(rig.actions.size, budget => reach.gentlest_hold(circuit, signal, edit budget))
  }

  fires_at_rest = at_rest is not :impossible
  ActionFinding { ..self, fires_at_rest, rest_example, hold }.advised(rig, edit pool)
}

fn ActionFinding.advised(self, rig: Rig, edit pool: Pool) -> ActionFinding {
  suggestion = if @flaw() is some(flaw) {
    pool.ask(rig.actions.size, budget => advice.suggest(rig, flaw, edit budget))
  } else {
    none
  }

  ActionFinding { ..self, suggestion }
}

fn examine_pair(rig: Rig, pair: Pair, edit pool: Pool) -> PairFinding {
  claim result.pair == pair and result.is_true(rig)

  outcome = pool.ask(
    rig.unintended_pairs.size,
    budget => reach.gentlest(rig.circuit, pair.signals(), edit budget),
  )
  if outcome is not :found(_) { return PairFinding { pair, outcome } }
  pool.ask(rig.unintended_pairs.size, budget => {
    candidates = advice.candidates(rig.circuit, :together(pair), edit budget)
    suggestion = advice.choose(rig, :together(pair), candidates, edit budget)
    PairFinding { pair, outcome, candidates, suggestion }
  })
}

fn PairFinding.with_tremor(self, rig: Rig, edit pool: Pool) -> PairFinding {
  claim result.pair == @pair
  claim if @is_reach_true(rig.circuit) { result.is_true(rig) }

  if @outcome is not :found(_) { return self }
  candidates = advice.extended(@candidates, rig.circuit)
  suggestion = pool.ask(
    rig.unintended_pairs.size,
    budget => advice.choose(rig, :together(@pair), candidates, edit budget),
  )
  PairFinding { ..self, suggestion }
}

fn examine_intended(rig: Rig, pair: Pair, edit pool: Pool) -> IntendedFinding {
  outcome = pool.ask(
    rig.intended_pairs.size,
    budget => reach.gentlest(rig.circuit, pair.signals(), edit budget),
  )
  IntendedFinding { pair, outcome }
}
