// Takes the suggestions that a report gives for actions.
part proofs/taking

import ./adjustments { Level }
import ./advice { Change }
import ./designs { Assembly, Design, Rig, Step, WiredAction }
import ./names { Name }
import ./reports { ActionReport, Suggestion }
import ./shares

// An action's suggestion.
pub data Move { action: Name, step: Name, from: Level, to: Level }

// `draft` has the levels in `taken`.
pub data Taking { draft: Assembly, taken: List<Move> = [], left: List<Move> = [] }

// ## What the claims mean

// Whether the steps in `taken` have those levels, and all else is as it was.
spec fn Taking.changes_only_levels(self, before: Assembly) -> Bool {
  steps = @draft.design.steps
  @draft == Assembly { ..before, design: Design { ..before.design, steps } }
    and steps.size == before.design.steps.size
    and every at, step in before.design.steps {
      (steps[at] == step or any move in @taken { move.step == step.name })
        and every move in @taken {
          if move.step == step.name { steps[at] == Step { ..step, level: move.to } }
        }
    }
}

// Whether all that was taken, together, costs no action, hold or intended pair, and makes nothing
// newly fire at rest.
spec fn Taking.does_no_harm(self, before: Assembly) -> Bool {
  (every action in before.design.actions {
    (if before.reaches([action.name]) { @draft.reaches([action.name]) })
      and (if before.design.has_tremor() and before.holds(action.name) {
        @draft.holds(action.name)
      })
      and (if @draft.fires_at_rest(action.name) { before.fires_at_rest(action.name) })
  })
    and every pair in before.design.intended_pairs {
      if before.reaches([pair.0, pair.1]) { @draft.reaches([pair.0, pair.1]) }
    }
}

// Whether the action that each step was first moved for ends up mended.
spec fn Taking.mends_actions(self) -> Bool {
  every at, move in @taken {
    (any earlier in 0..at { @taken[earlier].step == move.step }) or is_mended(@draft, move.action)
  }
}

spec fn is_mended(draft: Assembly, name: Name) -> Bool {
  draft.design.has_action(name)
    and draft.reaches([name])
    and not draft.fires_at_rest(name)
    and (if draft.design.has_tremor() { draft.holds(name) })
}

// Whether `taken` and `left` have all of these actions' suggestions between them, and no other.
spec fn Taking.lists(self, actions: [ActionReport]) -> Bool {
  (every move in @taken {
    any action in actions { move.is_of(action) }
  })
    and (every move in @left {
      any action in actions { move.is_of(action) }
    })
    and every action in actions {
      action.suggestion is none
        or (any move in @taken { move.is_of(action) })
        or any move in @left { move.is_of(action) }
    }
}

spec fn Move.is_of(self, action: ActionReport) -> Bool {
  @action == action.name and action.suggestion == Suggestion { step: @step, from: @from, to: @to }
}

// ## Taking them

// Fails only if the setup is miswired.
pub fn take_suggestions(draft: Assembly) -> Taking {
  claim succeeds == (draft.wire() succeeds)
  claim if succeeds {
    reports.report_on(draft) returns report and result.lists(report.actions)
  }

  claim if succeeds {
    result.changes_only_levels(draft) and result.draft.wire() succeeds
  }

  claim if succeeds { result.does_no_harm(draft) and result.mends_actions() }

  actions = reports.report_on(draft).actions
  var taking = Taking { draft }
  for action in actions {
    invariant taking.changes_only_levels(draft) and taking.draft.wire() succeeds
    invariant if taking.taken.is_empty() { taking.draft == draft }
    invariant taking.does_no_harm(draft) and taking.mends_actions()

    suggestion = action.suggestion else continue
    move = Move {
      action: action.name,
      step: suggestion.step,
      from: suggestion.from,
      to: suggestion.to,
    }

    if taking.can_take(suggestion, action.name) {
      spec before = taking
      spec made = move
      taking.draft.set_level(move.step, move.to)
      taking.taken.push(move)
      proof move_is_safe(draft, before, suggestion, made, taking)
    } else {
      taking.left.push(move)
    }
  }

  taking
}

// The report checked each suggestion with every other threshold as it was. Two that are each safe
// may not be safe together, so all but the first are checked again.
fn Taking.can_take(self, suggestion: Suggestion, action: Name) -> Bool {
  claim if result { @allows(suggestion, action) }

  if @taken.first_where(move => move.step == suggestion.step) is some(earlier) {
    return earlier.to == suggestion.to
  }

  var changed = copy @draft
  changed.set_level(suggestion.step, suggestion.to)
  _ = changed.wire() catch _ { return false }  // A signal would be too large.
  @taken.is_empty() or still_mends(suggestion, @draft, action)
}

// Whether an action's suggestion is as good for this draft, in which other levels have changed, as
// it was for the one that was reported on. It's false if the search can't tell.
fn still_mends(suggestion: Suggestion, draft: Assembly, name: Name) -> Bool {
  claim if result and draft.has_level(suggestion.step, suggestion.from) {
    suggestion.mends_action(draft, name)
  }

  rig = draft.wire() catch _ { panic("only levels that can be wired are taken") }
  action = rig.actions.first_where(each => each.name == name) else panic("it was reported on")
  change = Change { signal: rig.signals[suggestion.step], from: suggestion.from, to: suggestion.to }
  var budget = shares.largest(among: rig.actions.size)
  if not advice.still_mends(rig, change, action, edit budget) { return false }
  proof second_check_agrees(draft, rig, action, change, suggestion)
  true
}
