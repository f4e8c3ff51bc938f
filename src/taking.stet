// Takes the suggestions that a report gives for actions.
import ./adjustments { Level }
import ./designs { Assembly }
import ./names { Name }
import ./reports

// An action's suggestion.
pub data Move { action: Name, step: Name, from: Level, to: Level }

// `draft` has the levels in `taken`.
pub data Taking { draft: Assembly, taken: List<Move> = [], left: List<Move> = [] }

// Fails only if the setup is miswired.
pub fn take_suggestions(draft: Assembly) -> Taking {
  var taking = Taking { draft }
  for action in reports.report_on(draft).actions {
    suggestion = action.suggestion else continue
    move = Move {
      action: action.name,
      step: suggestion.step,
      from: suggestion.from,
      to: suggestion.to,
    }

    if taking.taken.any(earlier => earlier.step == move.step and earlier.to != move.to) {
      taking.left.push(move)
    } else {
      taking.draft.set_level(move.step, move.to)
      taking.taken.push(move)
    }
  }

  taking
}
