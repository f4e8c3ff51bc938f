// Suggests one threshold to change, to mend a flaw without spoiling the rest of the setup.
import ./adjustments { Level }
import ./budgets { Budget }
import ./circuits { Circuit }
import ./designs { Pair, Rig, WiredAction }
import ./holds
import ./reach
import ./resting
import ./search { Outcome }
import ./spans { Span }

// `parted` is for an intended pair that a change would cost.
pub type Flaw =
  | unreachable(WiredAction)
  | at_rest(WiredAction)
  | unheld(WiredAction)
  | together(Pair)
  | parted(Pair)

fn Flaw.signals(self) -> List<Size> {
  match self {
    :unreachable(action) | :at_rest(action) | :unheld(action) => [action.signal]
    :together(pair) | :parted(pair) => [pair.first.signal, pair.second.signal]
  }
}

// With a tremor, an action isn't mended until it can be held, whatever its flaw was.
fn Flaw.action_to_hold(self, circuit: Circuit) -> read WiredAction? {
  match self {
    :unheld(action) => action
    :unreachable(action) | :at_rest(action) => if circuit.has_tremor() { action } else { none }
    :together(_) | :parted(_) => none
  }
}

// `signal` is the threshold's output.
pub data Change { signal: Size, from: Level, to: Level }

pub fn suggest(rig: Rig, flaw: Flaw, edit budget: Budget) -> Change? {
  claim is_sound(result, rig, flaw)

  choose(rig, flaw, candidates(rig.circuit, flaw, edit budget), edit budget)
}

// Returns the least change that's sound, from among these candidates and the levels beyond them.
pub fn choose(rig: Rig, flaw: Flaw, take waiting: List<Candidate>, edit budget: Budget) -> Change? {
  claim if are_of(old waiting, rig.circuit) { is_sound(result, rig, flaw) }

  spec were_of = are_of(waiting, rig.circuit)
  while waiting.find_min_by(each => each.share()) is some(at) {
    invariant if were_of { are_of(waiting, rig.circuit) }

    candidate = waiting.remove(at)
    changed = rig.circuit.with_level(candidate.change.signal, candidate.change.to)
    match judge(rig, changed, flaw, edit budget) {
      :sound => return candidate.change
      :unsound => {}
      :short_of(next) => {
        further = candidate.advanced(rig.circuit, next, edit budget) else continue
        waiting.insert(at, further)
      }
    }
  }

  none
}

// Checks an action's suggestion again, on a rig in which other thresholds have since moved. Its
// flaw may be another one by now, so it has to end up both reachable and quiet at rest.
pub fn still_mends(rig: Rig, change: Change, action: WiredAction, edit budget: Budget) -> Bool {
  require rig.circuit.is_threshold(change.signal)
  claim if result and rig.circuit.has_level(change.signal, change.from) {
    is_sound(change, rig, :unreachable(action)) and is_sound(change, rig, :at_rest(action))
  }

  changed = rig.circuit.with_level(change.signal, change.to)
  mends(changed, :unreachable(action), edit budget)
    and judge(rig, changed, :at_rest(action), edit budget) is :sound
}

// ## What makes a suggestion sound

pub spec fn is_sound(suggestion: Change?, rig: Rig, flaw: Flaw) -> Bool {
  change = suggestion else return true
  rig.circuit.has_level(change.signal, change.from)
    and is_improved(rig, rig.circuit.with_level(change.signal, change.to), flaw)
}

// An action that becomes reachable can usually be fired along with those on other sensors. So only
// the mending of a pair has to avoid making another.
spec fn is_improved(rig: Rig, changed: Circuit, flaw: Flaw) -> Bool {
  is_mended(changed, flaw)
    and are_holds_met(rig, changed, flaw)
    and are_actions_kept(rig, changed)
    and are_intended_pairs_kept(rig, changed)
    and is_rest_kept(rig, changed)
    and (flaw is not :together(_) or has_no_new_pair(rig, changed))
}

spec fn is_mended(circuit: Circuit, flaw: Flaw) -> Bool {
  match flaw {
    :unreachable(action) => circuit.reaches([action.signal])
    :at_rest(action) => not circuit.fires_at_rest(action.signal)
    :unheld(action) => circuit.holds(action.signal)
    :together(pair) => not circuit.reaches(pair.signals())
    :parted(pair) => circuit.reaches(pair.signals())
  }
}

// Without a tremor, to hold an action is just to reach it.
spec fn are_holds_met(rig: Rig, changed: Circuit, flaw: Flaw) -> Bool {
  (if flaw.action_to_hold(rig.circuit) is some(action) { changed.holds(action.signal) })
    and every action in rig.actions {
      if rig.circuit.has_tremor() and rig.circuit.holds(action.signal) {
        changed.holds(action.signal)
      }
    }
}

spec fn are_actions_kept(rig: Rig, changed: Circuit) -> Bool {
  every action in rig.actions {
    if rig.circuit.reaches([action.signal]) { changed.reaches([action.signal]) }
  }
}

spec fn are_intended_pairs_kept(rig: Rig, changed: Circuit) -> Bool {
  every pair in rig.intended_pairs {
    if rig.actions.has(pair.first)
        and rig.actions.has(pair.second)
        and rig.circuit.reaches(pair.signals()) {
      changed.reaches(pair.signals())
    }
  }
}

spec fn is_rest_kept(rig: Rig, changed: Circuit) -> Bool {
  every action in rig.actions {
    if changed.fires_at_rest(action.signal) { rig.circuit.fires_at_rest(action.signal) }
  }
}

spec fn has_no_new_pair(rig: Rig, changed: Circuit) -> Bool {
  every pair in rig.unintended_pairs {
    if changed.reaches(pair.signals()) { rig.circuit.reaches(pair.signals()) }
  }
}

// ## Checking a change
// Each of these assumes the worst if it can't tell within the budget. So none searches for what the
// change can't affect, or a hard question elsewhere in the setup would rule out every change.

// `short_of` has what's missing at this level, which may come at one further on.
type Judgment = sound | unsound | short_of(Flaw)

fn judge(rig: Rig, changed: Circuit, flaw: Flaw, edit budget: Budget) -> Judgment {
  proved require changed.sensors == rig.circuit.sensors
  claim if result is :sound { is_improved(rig, changed, flaw) }

  // A hold is looked for along with the others, below.
  if flaw is not :unheld(_) and not mends(changed, flaw, edit budget) { return :unsound }

  trial = Trial(rig, changed)
  if not trial.keeps_rest(edit budget) { return :unsound }
  if trial.first_loss(edit budget) is some(lost) { return :short_of(lost) }
  if trial.first_missing_hold(flaw, edit budget) is some(lost) { return :short_of(lost) }
  if flaw is :together(_) and not trial.adds_no_pair(edit budget) { return :unsound }
  :sound
}

fn mends(changed: Circuit, flaw: Flaw, edit budget: Budget) -> Bool {
  claim if result { is_mended(changed, flaw) }

  match flaw {
    :unreachable(action) => reach.decide(changed, [action.signal], edit budget) is :found(_)
    :at_rest(action) => resting.decide(changed, action, edit budget) is :impossible
    :unheld(action) => decide_hold(changed, action.signal, edit budget) is :found(_)
    :together(pair) => reach.decide(changed, pair.signals(), edit budget) is :impossible
    :parted(pair) => decide_intended(changed, pair, edit budget) is :found(_)
  }
}

// A pair that can't be decided has to leave some work for the thresholds that don't feed it.
fn decide_intended(circuit: Circuit, pair: Pair, edit budget: Budget) -> Outcome {
  claim reach.is_true(result, circuit, pair.signals())

  budget.lend(budget.visits / 4, part => reach.decide(circuit, pair.signals(), edit part))
}

// So does a hold.
fn decide_hold(circuit: Circuit, signal: Size, edit budget: Budget) -> Outcome {
  claim holds.is_true(result, circuit, signal)

  budget.lend(budget.visits / 2, part => holds.decide(circuit, signal, edit part))
}

// A rig beside its circuit with a change made. `is_untouched` marks the signals that the change
// can't affect.
type Trial { rig: read Rig, changed: read Circuit, is_untouched: List<Bool> }
  claim @changed.sensors == @rig.circuit.sensors
  claim every signal, is_same in @is_untouched {
    every readings: [Int] {
      if is_same {
        @rig.circuit.value(readings, signal) == @changed.value(readings, signal)
      }
    }
  }

fn Trial.new(rig: Rig, changed: Circuit) -> Trial {
  proved require changed.sensors == rig.circuit.sensors

  Trial { rig, changed, is_untouched: rig.circuit.signals_shared_with(changed) }
}

fn Trial.spares(self, signals: [Size]) -> Bool { signals.all(signal => @is_untouched[signal]) }

fn Trial.keeps_rest(self, edit budget: Budget) -> Bool {
  claim if result { is_rest_kept(@rig, @changed) }

  for action in @rig.actions {
    if @spares([action.signal]) { continue }
    if resting.decide(@changed, action, edit budget) is not :impossible
        and resting.decide(@rig.circuit, action, edit budget) is not :found(_) {
      return false
    }
  }

  true
}

// Returns an action or an intended pair that the change may put out of reach.
fn Trial.first_loss(self, edit budget: Budget) -> Flaw? {
  claim if result is none {
    are_actions_kept(@rig, @changed) and are_intended_pairs_kept(@rig, @changed)
  }

  for action in @rig.actions {
    if @spares([action.signal]) { continue }
    if not reach_implies(@rig.circuit, @changed, [action.signal], edit budget) {
      return :unreachable(action)
    }
  }

  for pair in @rig.intended_pairs {
    if @spares(pair.signals()) { continue }

    // Both actions were kept, so on separate sensors they can still be fired at once.
    if @changed.are_independent(pair.first.signal, pair.second.signal) { continue }
    if decide_intended(@changed, pair, edit budget) is not :found(_)
        and decide_intended(@rig.circuit, pair, edit budget) is not :impossible {
      return :parted(pair)
    }
  }

  none
}

// Returns an action that has to be held once the change is made, and may not be.
fn Trial.first_missing_hold(self, flaw: Flaw, edit budget: Budget) -> Flaw? {
  claim if result is none { are_holds_met(@rig, @changed, flaw) }

  if flaw.action_to_hold(@rig.circuit) is some(action)
      and decide_hold(@changed, action.signal, edit budget) is not :found(_) {
    return :unheld(action)
  }

  if not @rig.circuit.has_tremor() { return none }
  for action in @rig.actions {
    if @spares([action.signal]) { continue }
    if decide_hold(@changed, action.signal, edit budget) is not :found(_)
        and decide_hold(@rig.circuit, action.signal, edit budget) is not :impossible {
      return :unheld(action)
    }
  }

  none
}

fn Trial.adds_no_pair(self, edit budget: Budget) -> Bool {
  claim if result { has_no_new_pair(@rig, @changed) }

  for pair in @rig.unintended_pairs {
    if @spares(pair.signals()) { continue }
    if not reach_implies(@changed, @rig.circuit, pair.signals(), edit budget) { return false }
  }

  true
}

fn reach_implies(one: Circuit, other: Circuit, goals: [Size], edit budget: Budget) -> Bool {
  claim if result and one.reaches(goals) { other.reaches(goals) }

  reach.decide(other, goals, edit budget) is :found(_)
    or reach.decide(one, goals, edit budget) is :impossible
}

// ## Proposing changes

// A change that may go on as far as `furthest`. The threshold's input has `span` values.
pub type Candidate { change: Change, furthest: Level, span: Int }

// Whether each begins from the level that its threshold has.
pub spec fn are_of(candidates: [Candidate], circuit: Circuit) -> Bool {
  every each in candidates { circuit.has_level(each.change.signal, each.change.from) }
}

// Thresholds are in different units, so they're ranked by the share of their input's span that they
// move by.
fn Candidate.share(self) -> F64 { F64((@change.to - @change.from).abs()) / F64(@span) }

fn Candidate.is_lowering(self) -> Bool { @furthest < @change.from }

// Returns the least change to each threshold, in each direction, that could mend the flaw.
pub fn candidates(circuit: Circuit, flaw: Flaw, edit budget: Budget) -> List<Candidate> {
  claim are_of(result, circuit)

  (in_use, on_device) =
    (circuit.bounds(circuit.shaken_practice()), circuit.bounds(circuit.device()))
  feeds_flaw = circuit.upstream(flaw.signals())
  var found = List<Candidate>()
  for at, gate in circuit.gates {
    signal = circuit.sensors.size + at
    :threshold(threshold) = gate.adjustment else continue
    if not feeds_flaw[signal] { continue }

    // A setup's size was checked with each threshold as it is, which may be stuck on or off.
    is_stuck = on_device[signal].width() == 0
    if is_stuck and not has_room_to_move(circuit, signal, on_device[gate.first]) { continue }

    levels = levels_to_try(in_use[gate.first])
    for furthest in [levels.low, levels.high] {
      unmoved = Candidate {
        change: Change { signal, from: threshold.level, to: threshold.level },
        furthest,
        span: on_device[gate.first].width() + 1,
      }

      found.push(unmoved.advanced(circuit, flaw, edit budget) else continue)
    }
  }

  found
}

// Lets candidates that were found with no tremor go on as far as a shake does.
pub fn extended(candidates: [Candidate], circuit: Circuit) -> List<Candidate> {
  claim if are_of(candidates, circuit) { are_of(result, circuit) }

  in_use = circuit.bounds(circuit.shaken_practice())
  candidates.map(each => {
    gate = circuit.gates[each.change.signal - circuit.sensors.size]
    levels = levels_to_try(in_use[gate.first])
    Candidate { ..each, furthest: if each.is_lowering() { levels.low } else { levels.high } }
  })
}

// At the lowest a threshold on this input is always on, and at the highest it's always off, so
// there's no point in going further.
fn levels_to_try(input: Span) -> Span { Span(input.low, input.high + 1) }

// Whether the signals stay small enough with the threshold always on, switching, and always off.
fn has_room_to_move(circuit: Circuit, signal: Size, input: Span) -> Bool {
  levels = [input.low, input.high, input.high + 1]
  not levels.any(level => circuit.with_level(signal, level).is_too_large())
}

// Moves on to the first level that can be shown to be far enough for the flaw.
fn Candidate.advanced(self, circuit: Circuit, flaw: Flaw, edit budget: Budget) -> Candidate? {
  var short: Int = @change.to, enough: Int = @furthest
  if not @is_far_enough(enough, circuit, flaw, edit budget)
      or @is_far_enough(short, circuit, flaw, edit budget) {
    return none
  }

  while (enough - short).abs() > 1 {
    level = short + (enough - short) / 2
    is_enough = budget.probe(part => @is_far_enough(level, circuit, flaw, edit part))
    if is_enough { enough = level } else { short = level }
  }

  Candidate { ..self, change: Change { ..@change, to: enough } }
}

// Whether the flaw is mended at this level or on the way to it, or else can't be at any further
// one.
fn Candidate.is_far_enough(
  self,
  level: Level,
  circuit: Circuit,
  flaw: Flaw,
  edit budget: Budget,
) -> Bool {
  changed = circuit.with_level(@change.signal, level)
  unwanted = match flaw {
    :at_rest(action) => resting.decide(changed, action, edit budget)
    :together(pair) => reach.decide(changed, pair.signals(), edit budget)
    :unreachable(_) | :parted(_) => return mends(changed, flaw, edit budget)
    :unheld(action) => return mends(changed, flaw, edit budget)
      or @passes_a_hold(level, circuit, action.signal, edit budget)
  }

  // These may be mended only in the middle of the range. Lowering a threshold does nothing to an
  // example that already has it on, and nor does raising it to one that has it off.
  match unwanted {
    :found(example) => (changed.run(example)[@change.signal] > 0) == @is_lowering()
    :impossible => true
    :undecided => false
  }
}

// If a threshold both helps and hinders an action, a hold can come and go as its level moves.
fn Candidate.passes_a_hold(
  self,
  level: Level,
  circuit: Circuit,
  signal: Size,
  edit budget: Budget,
) -> Bool {
  levels = Span(min(@change.to, level), max(@change.to, level))
  levels.width() > 1
    and budget.lend(
      budget.visits / 2,
      part => holds.is_held_at_some_level(circuit, signal, @change.signal, levels, edit part),
    )
}
