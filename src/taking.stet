// Takes the suggestions that a report gives for actions.
import ./adjustments { Level }
import ./designs { Assembly }
import ./names { Name }
import ./reports { Suggestion }

// An action's suggestion.
pub data Move { action: Name, step: Name, from: Level, to: Level }

// `draft` has the levels in `taken`.
pub data Taking { draft: Assembly, taken: List<Move> = [], left: List<Move> = [] }

// Fails only if the setup is miswired.
pub fn take_suggestions(draft: Assembly) -> Taking {
  var taking = Taking { draft }
  for action in reports.report_on(draft).actions {
    suggestion = action.suggestion else continue
    move = Move {
      action: action.name,
      step: suggestion.step,
      from: suggestion.from,
      to: suggestion.to,
    }

    if taking.can_take(suggestion, action.name) {
      taking.draft.set_level(move.step, move.to)
      taking.taken.push(move)
    } else {
      taking.left.push(move)
    }
  }

  taking
}

// The report checked each suggestion with every other threshold as it was. Two that are each safe
// may not be safe together, so all but the first are checked again.
fn Taking.can_take(self, suggestion: Suggestion, action: Name) -> Bool {
  if @taken.first_where(move => move.step == suggestion.step) is some(earlier) {
    return earlier.to == suggestion.to
  }

  var changed = copy @draft
  changed.set_level(suggestion.step, suggestion.to)
  _ = changed.wire() catch _ { return false }  // A signal would be too large.
  @taken.is_empty() or suggestion.still_mends(@draft, action)
}
