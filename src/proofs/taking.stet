// Why suggestions that are each safe on the draft as it then is are safe together.
part of taking

spec fn Taking.allows(self, suggestion: Suggestion, action: Name) -> Bool {
  if any move in @taken { move.step == suggestion.step } {
    any move in @taken { move.step == suggestion.step and move.to == suggestion.to }
  } else {
    @taken.is_empty()
      or not @draft.has_level(suggestion.step, suggestion.from)
      or suggestion.mends_action(@draft, action)
  }
}

proof fn move_is_safe(
  draft: Assembly,
  before: Taking,
  suggestion: Suggestion,
  move: Move,
  after: Taking,
) {
  require before.changes_only_levels(draft)
    and before.does_no_harm(draft)
    and before.mends_actions()
  require if before.taken.is_empty() { before.draft == draft }
  require draft.design.has_action(move.action) and suggestion.mends_action(draft, move.action)
  require before.allows(suggestion, move.action)
  require move.step == suggestion.step and move.to == suggestion.to
  require after.draft == before.draft.with_level(move.step, move.to)
  require after.taken == before.taken + [move]
  claim after.does_no_harm(draft) and after.mends_actions()

  if any earlier in before.taken { earlier.step == move.step } {
    prove after.draft == before.draft
    return
  }

  prove suggestion.mends_action(before.draft, move.action)
  prove every name: Name {
    if is_mended(before.draft, name) { is_mended(after.draft, name) }
  }
}

proof fn second_check_agrees(
  assembly: Assembly,
  rig: Rig,
  action: WiredAction,
  change: Change,
  suggestion: Suggestion,
) {
  require reports.is_wired(assembly, rig)
    and rig.actions.has(action)
    and suggestion.names(rig, change)
  require if rig.circuit.has_level(change.signal, change.from) {
    advice.is_sound(change, rig, :unreachable(action))
      and advice.is_sound(change, rig, :at_rest(action))
  }

  claim if assembly.has_level(suggestion.step, suggestion.from) {
    suggestion.mends_action(assembly, action.name)
  }

  if not assembly.has_level(suggestion.step, suggestion.from) { return }
  reports.advice_is_harmless(assembly, rig, :unreachable(action), change, suggestion)
  changed = Rig { ..rig, circuit: rig.circuit.with_level(change.signal, change.to) }
  designs.action_agrees(changed, assembly.with_level(suggestion.step, suggestion.to), action)
}
