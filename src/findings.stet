// Checks every action and every pair of a setup, in two passes.
//
// The first takes every sensor to be still, and settles each action's `reach` and each pair's
// `outcome`. With no tremor, the rest of what it finds stands too. With one, a second pass settles
// `fires_at_rest`, `rest_example`, `hold` and every `suggestion`.
import ./advice { Candidate, Change, Flaw }
import ./circuits { Circuit, is_inside }
import ./designs { Pair, Rig, WiredAction }
import ./holds
import ./reach
import ./resting
import ./search { Outcome }
import ./shares { Pool, visits_per_kind }
import ./spans { Span }
import ./stretching

// What it takes to fire an action. None of this depends on tremor.
pub data Reach {
  outcome: Outcome,
  needs: List<Span>?,
  nearest: List<Int>?,  // only if it's unreachable
}

pub data ActionFinding {
  action: WiredAction,
  reach: Reach,
  fires_at_rest: Bool,              // or might
  rest_example: List<Int>? = none,  // only if there's a tremor
  hold: Outcome? = none,            // just if there's a tremor
  suggestion: Change? = none,
}

// What a suggestion has to mend first.
pub fn ActionFinding.flaw(self) -> Flaw? {
  if @fires_at_rest { return :at_rest(@action) }
  if @reach.outcome is :impossible { return :unreachable(@action) }
  if @hold is some(:impossible) { :unheld(@action) } else { none }
}

pub data PairFinding { pair: Pair, outcome: Outcome, suggestion: Change? = none }

pub data IntendedFinding { pair: Pair, outcome: Outcome }

pub data Findings {
  actions: List<ActionFinding>,
  pairs: List<PairFinding>,
  intended: List<IntendedFinding>,
}

pub fn examine(rig: Rig, visits: Int = visits_per_kind) -> Findings {
  claim result.are_true(rig)
  claim every finding in result.actions {
    finding.fires_at_rest == resting.may_fire(rig.circuit, finding.action)
  }

  if not rig.circuit.has_tremor() { return first_pass(rig, visits).findings }

  still = Rig { ..rig, circuit: rig.circuit.without_tremor() }
  first = first_pass(still, visits)
  proof circuits.tremor_changes_no_reach(rig.circuit, still.circuit)

  second_pass(rig, first, visits)
}

// ## What makes findings true

pub spec fn Findings.are_true(self, rig: Rig) -> Bool {
  @cover(rig)
    and (every finding in @actions { finding.is_true(rig) })
    and (every finding in @pairs { finding.is_true(rig) })
    and every finding in @intended { finding.is_true(rig) }
}

// Whether there's one for each action and each pair, in order.
spec fn Findings.cover(self, rig: Rig) -> Bool {
  @actions.map(finding => finding.action) == rig.actions
    and @pairs.map(finding => finding.pair) == rig.unintended_pairs
    and @intended.map(finding => finding.pair) == rig.intended_pairs
}

spec fn Reach.is_true(self, circuit: Circuit, signal: Size) -> Bool {
  reach.is_true(@outcome, circuit, [signal])
    and reach.are_needed(@needs, circuit, signal)
    and if @nearest is some(readings) {
      @outcome is :impossible
        and is_inside(readings, circuit.device())
        and circuit.fires(readings, signal)
    }
}

pub spec fn ActionFinding.is_true(self, rig: Rig) -> Bool {
  @reach.is_true(rig.circuit, @action.signal)
    and (if rig.circuit.fires_at_rest(@action.signal) { @fires_at_rest })
    and (rig.circuit.has_tremor()
      or @fires_at_rest == rig.circuit.fires(rig.circuit.rest(), @action.signal))
    and (if @rest_example is some(readings) {
      @fires_at_rest
        and rig.circuit.has_tremor()
        and resting.is_example(readings, rig.circuit, @action.signal)
    })
    and (@hold is not none) == rig.circuit.has_tremor()
    and (if @hold is some(hold) { holds.is_true(hold, rig.circuit, @action.signal) })
    and if @flaw() is some(flaw) {
      advice.is_sound(@suggestion, rig, flaw)
    } else {
      @suggestion is none
    }
}

pub spec fn PairFinding.is_true(self, rig: Rig) -> Bool {
  @is_outcome_true(rig.circuit) and advice.is_sound(@suggestion, rig, :together(@pair))
}

spec fn PairFinding.is_outcome_true(self, circuit: Circuit) -> Bool {
  reach.is_true(@outcome, circuit, [@pair.first.signal, @pair.second.signal])
    and (@suggestion is none or @outcome is :found(_))
}

pub spec fn IntendedFinding.is_true(self, rig: Rig) -> Bool {
  reach.is_true(@outcome, rig.circuit, [@pair.first.signal, @pair.second.signal])
}

// ## The first pass

// Each pair's candidates for a suggestion are kept for the second pass, since they're costly to
// find and don't depend on tremor.
data FirstPass { findings: Findings, candidates: List<List<Candidate>> }

// Whether the second pass can build on it.
spec fn FirstPass.is_settled(self, rig: Rig) -> Bool {
  @findings.cover(rig)
    and @candidates.size == @findings.pairs.size
    and (every each in @findings.actions { each.reach.is_true(rig.circuit, each.action.signal) })
    and (every each in @findings.pairs { each.is_outcome_true(rig.circuit) })
    and (every each in @findings.intended { each.is_true(rig) })
    and every each in @candidates { advice.are_of(each, rig.circuit) }
}

// What a hard question finds depends on the work that earlier ones left it, and that mustn't depend
// on tremor. So this makes its suggestions even if the second pass will replace them.
fn first_pass(rig: Rig, visits: Int) -> FirstPass {
  proved require not rig.circuit.has_tremor()
  claim result.is_settled(rig) and result.findings.are_true(rig)
  claim every finding in result.findings.actions {
    finding.fires_at_rest == resting.may_fire(rig.circuit, finding.action)
  }

  var pool = Pool.for_first_pass(visits)
  actions = rig.actions.map(action => examine_action(rig, action, edit pool))
  var pairs = List<PairFinding>(), candidates = List<List<Candidate>>()
  for pair in rig.unintended_pairs {
    (finding, own) = examine_pair(rig, pair, edit pool)
    pairs.push(finding)
    candidates.push(own)
  }

  // These come last, so that they can't take the work that a flaw needs.
  intended = rig.intended_pairs.map(pair => examine_intended(rig, pair, edit pool))
  FirstPass { findings: Findings { actions, pairs, intended }, candidates }
}

fn examine_action(rig: Rig, action: WiredAction, edit pool: Pool) -> ActionFinding {
  claim result.action == action and result.fires_at_rest == resting.may_fire(rig.circuit, action)
  claim if not rig.circuit.has_tremor() { result.is_true(rig) }

  (circuit, signal, among) = (rig.circuit, action.signal, rig.actions.size)
  outcome = pool.ask(among, budget => reach.gentlest(circuit, [signal], edit budget))
  needs = pool.ask(among, budget => reach.needs(circuit, signal, edit budget))
  nearest = if outcome is :impossible {
    pool.ask(among, budget => stretching.nearest(circuit, signal, edit budget))
  } else {
    none
  }

  fires_at_rest = resting.may_fire(circuit, action)
  finding = ActionFinding { action, reach: Reach { outcome, needs, nearest }, fires_at_rest }
  finding.advised(rig, edit pool)
}

// Gives a finding that has no suggestion yet the one for its flaw. Both passes end with this.
fn ActionFinding.advised(take self, rig: Rig, edit pool: Pool) -> ActionFinding {
  flaw = @flaw() else return self
  suggestion = pool.ask(rig.actions.size, budget => advice.suggest(rig, flaw, edit budget))
  ActionFinding { ..self, suggestion }
}

fn examine_pair(rig: Rig, pair: Pair, edit pool: Pool) -> (PairFinding, List<Candidate>) {
  claim result.0.pair == pair and result.0.is_true(rig) and advice.are_of(result.1, rig.circuit)

  among = rig.unintended_pairs.size
  outcome = pool.ask(among, budget => reach.gentlest(rig.circuit, pair.signals(), edit budget))
  if outcome is not :found(_) { return (PairFinding { pair, outcome }, []) }
  pool.ask(among, budget => {
    candidates = advice.candidates(rig.circuit, :together(pair), edit budget)
    suggestion = advice.choose(rig, :together(pair), candidates, edit budget)
    (PairFinding { pair, outcome, suggestion }, candidates)
  })
}

fn examine_intended(rig: Rig, pair: Pair, edit pool: Pool) -> IntendedFinding {
  claim result.pair == pair and result.is_true(rig)

  among = rig.intended_pairs.size
  outcome = pool.ask(among, budget => reach.gentlest(rig.circuit, pair.signals(), edit budget))
  IntendedFinding { pair, outcome }
}

// ## The second pass

fn second_pass(rig: Rig, first: FirstPass, visits: Int) -> Findings {
  proved require rig.circuit.has_tremor() and first.is_settled(rig)
  claim result.are_true(rig)
  claim every finding in result.actions {
    finding.fires_at_rest == resting.may_fire(rig.circuit, finding.action)
  }

  still = first.findings
  var pool = Pool.for_second_pass(visits)
  Findings {
    actions: still.actions.map(each => examine_shake(rig, each.action, each.reach, edit pool)),
    pairs: List.filled_by(
      still.pairs.size,
      at => advise_pair_again(rig, still.pairs[at], first.candidates[at], edit pool),
    ),
    intended: still.intended,
  }
}

fn examine_shake(rig: Rig, action: WiredAction, settled: Reach, edit pool: Pool) -> ActionFinding {
  claim result.action == action and result.fires_at_rest == resting.may_fire(rig.circuit, action)
  claim if rig.circuit.has_tremor() and settled.is_true(rig.circuit, action.signal) {
    result.is_true(rig)
  }

  (circuit, signal, among) = (rig.circuit, action.signal, rig.actions.size)
  at_rest = resting.check(circuit, action)
  rest_example: List<Int>? = if at_rest is :found(example) {
    pool.ask(among, budget => resting.gentlest(circuit, signal, example, edit budget))
  } else {
    none
  }

  hold: Outcome = if settled.outcome is :impossible {
    :impossible
  } else {
    pool.ask(among, budget => reach.gentlest_hold(circuit, signal, edit budget))
  }

  fires_at_rest = at_rest is not :impossible
  finding = ActionFinding { action, reach: settled, fires_at_rest, rest_example, hold }
  finding.advised(rig, edit pool)
}

// The first pass's suggestion might cost a hold, or fire an action in the shake of rest.
fn advise_pair_again(
  rig: Rig,
  still: PairFinding,
  candidates: [Candidate],
  edit pool: Pool,
) -> PairFinding {
  claim result.pair == still.pair
  claim if still.is_outcome_true(rig.circuit) and advice.are_of(candidates, rig.circuit) {
    result.is_true(rig)
  }

  if still.outcome is not :found(_) { return still }
  (waiting, among) = (advice.extended(candidates, rig.circuit), rig.unintended_pairs.size)
  suggestion =
    pool.ask(among, budget => advice.choose(rig, :together(still.pair), waiting, edit budget))
  PairFinding { ..still, suggestion }
}
