// Why a suggestion that was checked on the circuit holds for the design, once its step has that
// level.
part of reports

pub spec fn is_wired(assembly: Assembly, rig: Rig) -> Bool {
  assembly.design.are_sensors_well_formed()
    and assembly.design.are_pairs_well_formed()
    and rig.follows(assembly)
    and assembly.is_laid_out(assembly.design.steps.size, rig.circuit, rig.signals)
}

pub spec fn Suggestion.names(self, rig: Rig, change: Change) -> Bool {
  rig.signals.get(@step) == change.signal and @from == change.from and @to == change.to
}

pub proof fn advice_is_harmless(
  assembly: Assembly,
  rig: Rig,
  flaw: Flaw,
  change: Change,
  suggestion: Suggestion,
) {
  require is_wired(assembly, rig)
    and advice.is_sound(change, rig, flaw)
    and suggestion.names(rig, change)

  spec changed = Rig { ..rig, circuit: rig.circuit.with_level(change.signal, change.to) }
  spec taken = assembly.with_level(suggestion.step, suggestion.to)
  claim suggestion.is_harmless(assembly) and changed.follows(taken)

  designs.level_agrees(
    rig, assembly, suggestion.step, change.signal, change.from, change.to, changed.circuit,
  )
  prove every at, action in assembly.design.actions {
    (if assembly.reaches([action.name]) { taken.reaches([action.name]) })
      and (if assembly.design.has_tremor() and assembly.holds(action.name) {
        taken.holds(action.name)
      })
      and (if taken.fires_at_rest(action.name) { assembly.fires_at_rest(action.name) })
  } by {
    designs.action_agrees(rig, assembly, rig.actions[at])
    designs.action_agrees(changed, taken, rig.actions[at])
  }

  prove every pair in rig.intended_pairs {
    if assembly.reaches([pair.first.name, pair.second.name]) {
      taken.reaches([pair.first.name, pair.second.name])
    }
  } by {
    designs.pair_agrees(rig, assembly, pair)
    designs.pair_agrees(changed, taken, pair)
  }

  prove every pair in assembly.design.intended_pairs {
    if assembly.reaches([pair.0, pair.1]) { taken.reaches([pair.0, pair.1]) }
  } by {
    designs.intended_pair_is_wired(rig, assembly, pair.0, pair.1)
  }
}

proof fn action_advice_agrees(
  assembly: Assembly,
  rig: Rig,
  finding: ActionFinding,
  named: Suggestion?,
) {
  require is_wired(assembly, rig) and rig.actions.has(finding.action) and finding.is_true(rig)
  require if named is some(suggestion) {
    finding.suggestion is some(change) and suggestion.names(rig, change)
  }

  claim if named is some(suggestion) { suggestion.mends_action(assembly, finding.action.name) }

  suggestion = named else return
  change = finding.suggestion else return
  flaw = finding.flaw() else return
  signal = finding.action.signal
  advice_is_harmless(assembly, rig, flaw, change, suggestion)
  changed = Rig { ..rig, circuit: rig.circuit.with_level(change.signal, change.to) }
  designs.action_agrees(
    changed,
    assembly.with_level(suggestion.step, suggestion.to),
    finding.action,
  )
  prove if finding.fires_at_rest and not rig.circuit.has_tremor() {
    rig.circuit.fires_all(rig.circuit.rest(), [signal]) and rig.circuit.reaches([signal])
  }

  circuits.held_is_reached(changed.circuit, signal)
}

proof fn pair_advice_agrees(
  assembly: Assembly,
  rig: Rig,
  finding: PairFinding,
  named: Suggestion?,
) {
  require is_wired(assembly, rig)
    and rig.unintended_pairs.has(finding.pair)
    and finding.is_true(rig)
  require if named is some(suggestion) {
    finding.suggestion is some(change) and suggestion.names(rig, change)
  }

  claim if named is some(suggestion) {
    suggestion.parts_pair(assembly, finding.pair.first.name, finding.pair.second.name)
  }

  suggestion = named else return
  change = finding.suggestion else return
  advice_is_harmless(assembly, rig, :together(finding.pair), change, suggestion)
  changed = Rig { ..rig, circuit: rig.circuit.with_level(change.signal, change.to) }
  taken = assembly.with_level(suggestion.step, suggestion.to)
  designs.pair_agrees(changed, taken, finding.pair)
  prove every pair in rig.unintended_pairs {
    if taken.reaches([pair.first.name, pair.second.name]) {
      assembly.reaches([pair.first.name, pair.second.name])
    }
  } by {
    designs.pair_agrees(rig, assembly, pair)
    designs.pair_agrees(changed, taken, pair)
  }

  prove every one: Name, other: Name {
    if assembly.design.is_unintended(one, other) and taken.reaches([one, other]) {
      assembly.reaches([one, other])
    }
  } by {
    designs.pair_is_wired(rig, assembly, one, other)
  }
}
