// Suggests one threshold to change, to mend a flaw without spoiling the rest of the setup.
import ./adjustments { Level }
import ./circuits { Circuit }
import ./designs { Pair, Rig }
import ./narrowing { Budget }
import ./reach

pub type Flaw = unreachable(Size) | at_rest(Size) | together(Pair)

// `signal` is the threshold's output.
pub data Change { signal: Size, from: Level, to: Level }

pub fn suggest(rig: Rig, flaw: Flaw, visits: Int) -> Change? {
  claim is_sound(result, rig, flaw)

  var budget = Budget { visits }
  for change in candidates(rig.circuit, flaw, edit budget) {
    changed = rig.circuit.with_level(change.signal, change.to)
    if mends(changed, flaw, edit budget)
        and keeps_actions(rig, changed, edit budget)
        and (flaw is not :together(_) or adds_no_pair(rig, changed, edit budget)) {
      return change
    }
  }

  none
}

// An action that becomes reachable can usually be fired along with those on other sensors. So only
// the mending of a pair has to avoid making another.
pub spec fn is_sound(suggestion: Change?, rig: Rig, flaw: Flaw) -> Bool {
  change = suggestion else return true
  if not rig.circuit.is_threshold(change.signal) { return false }
  changed = rig.circuit.with_level(change.signal, change.to)
  is_mended(changed, flaw)
    and are_actions_kept(rig, changed)
    and (flaw is not :together(_) or has_no_new_pair(rig, changed))
}

spec fn is_mended(circuit: Circuit, flaw: Flaw) -> Bool {
  match flaw {
    :unreachable(signal) => circuit.reaches([signal])
    :at_rest(signal) => not circuit.fires(circuit.rest(), signal)
    :together(pair) => not circuit.reaches(pair.signals())
  }
}

spec fn are_actions_kept(rig: Rig, changed: Circuit) -> Bool {
  every action in rig.actions {
    (if rig.circuit.reaches([action.signal]) { changed.reaches([action.signal]) })
      and (if changed.fires(changed.rest(), action.signal) {
        rig.circuit.fires(rig.circuit.rest(), action.signal)
      })
  }
}

spec fn has_no_new_pair(rig: Rig, changed: Circuit) -> Bool {
  every pair in rig.unintended_pairs {
    if changed.reaches(pair.signals()) { rig.circuit.reaches(pair.signals()) }
  }
}

// ## Checking a change
// Each of these returns false if it can't tell within the budget.

fn mends(changed: Circuit, flaw: Flaw, edit budget: Budget) -> Bool {
  claim if result { is_mended(changed, flaw) }

  match flaw {
    :unreachable(signal) => reach.decide(changed, [signal], edit budget) is :found(_)
    :at_rest(signal) => not changed.fires_at_rest(signal)
    :together(pair) => reach.decide(changed, pair.signals(), edit budget) is :impossible
  }
}

fn keeps_actions(rig: Rig, changed: Circuit, edit budget: Budget) -> Bool {
  claim if result { are_actions_kept(rig, changed) }

  for action in rig.actions {
    if changed.fires_at_rest(action.signal) and not rig.circuit.fires_at_rest(action.signal) {
      return false
    }

    if not reach_implies(rig.circuit, changed, [action.signal], edit budget) { return false }
  }

  true
}

fn adds_no_pair(rig: Rig, changed: Circuit, edit budget: Budget) -> Bool {
  claim if result { has_no_new_pair(rig, changed) }

  for pair in rig.unintended_pairs {
    if not reach_implies(changed, rig.circuit, pair.signals(), edit budget) { return false }
  }

  true
}

fn reach_implies(one: Circuit, other: Circuit, goals: [Size], edit budget: Budget) -> Bool {
  claim if result and one.reaches(goals) { other.reaches(goals) }

  reach.decide(other, goals, edit budget) is :found(_)
    or reach.decide(one, goals, edit budget) is :impossible
}

// ## Proposing changes

// Returns the least change to each threshold, in each direction, that mends the flaw. Thresholds
// are in different units, so they're ranked by the share of their input's span that they move by.
fn candidates(circuit: Circuit, flaw: Flaw, edit budget: Budget) -> List<Change> {
  (in_practice, on_device) = (circuit.bounds(circuit.practice()), circuit.bounds(circuit.device()))
  feeds_flaw = upstream(circuit, flaw)
  var ranked = List<(F64, Change)>()
  for at, gate in circuit.gates {
    signal = circuit.sensors.size + at
    :threshold(threshold) = gate.adjustment else continue
    if not feeds_flaw[signal] { continue }

    // At these levels it's always on, and always off, so there's no point in going further.
    for furthest in [in_practice[gate.first].low, in_practice[gate.first].high + 1] {
      largest = Change { signal, from: threshold.level, to: furthest }
      change = least_change(circuit, flaw, largest, edit budget) else continue
      ranked.push(
        (F64((change.to - change.from).abs()) / F64(on_device[gate.first].width() + 1), change)
      )
    }
  }

  ranked.sorted_by(each => each.0).map(each => each.1)
}

fn least_change(circuit: Circuit, flaw: Flaw, largest: Change, edit budget: Budget) -> Change? {
  if not mends(circuit.with_level(largest.signal, largest.to), flaw, edit budget) { return none }

  var flawed: Int = largest.from, mended: Int = largest.to
  while (mended - flawed).abs() > 1 {
    level = flawed + (mended - flawed) / 2
    if mends(circuit.with_level(largest.signal, level), flaw, edit budget) {
      mended = level
    } else {
      flawed = level
    }
  }

  Change { ..largest, to: mended }
}

// Marks each signal that the flaw's actions depend on.
fn upstream(circuit: Circuit, flaw: Flaw) -> List<Bool> {
  var marked = List.filled(circuit.signal_count(), false)
  match flaw {
    :unreachable(signal) | :at_rest(signal) => marked[signal] = true
    :together(pair) => for signal in pair.signals() { marked[signal] = true }
  }

  for at, gate in reverse circuit.gates {
    if not marked[circuit.sensors.size + at] { continue }
    marked[gate.first] = true
    marked[gate.second] = true
  }

  marked
}
