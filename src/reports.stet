// A setup's findings as a therapist reads them, with names in place of positions.
import json { Json }
import ./advice { Change }
import ./designs { Rig }
import ./findings { ActionFinding, PairFinding }
import ./names { Name }
import ./search { Outcome }
import ./spans { Span }

type Readings = Map<Text, Int>

type Verdict = reachable | unreachable | undecided

data Suggestion { step: Text, from: Int, to: Int }

data ActionReport {
  name: Name,
  verdict: Verdict,
  example: Readings?,
  nearest: Readings?,
  needs: Map<Text, Span>?,
  fires_at_rest: Bool,
  suggestion: Suggestion?,
}

data PairReport {
  actions: (Name, Name),
  verdict: Verdict,
  example: Readings?,
  suggestion: Suggestion?,
}

pub data Report { actions: List<ActionReport>, unintended_pairs: List<PairReport> }
pub Report is Json

pub fn report_on(rig: Rig) -> Report {
  found = findings.examine(rig)
  flagged = found.pairs.filter(finding => finding.outcome is not :impossible)
  Report {
    actions: found.actions.map(finding => action_report(rig, finding)),
    unintended_pairs: flagged.map(finding => pair_report(rig, finding)),
  }
}

fn action_report(rig: Rig, finding: ActionFinding) -> ActionReport {
  (verdict, example) = verdict_of(rig, finding.outcome)
  ActionReport {
    name: finding.action.name,
    verdict,
    example,
    nearest: finding.nearest.map(readings => named(rig, readings)),
    needs: finding.needs.map(needs => named_needs(rig, needs)),
    fires_at_rest: finding.fires_at_rest,
    suggestion: finding.suggestion.map(change => named_change(rig, change)),
  }
}

fn pair_report(rig: Rig, finding: PairFinding) -> PairReport {
  (verdict, example) = verdict_of(rig, finding.outcome)
  PairReport {
    actions: (finding.pair.first.name, finding.pair.second.name),
    verdict,
    example,
    suggestion: finding.suggestion.map(change => named_change(rig, change)),
  }
}

fn verdict_of(rig: Rig, outcome: Outcome) -> (Verdict, Readings?) {
  match outcome {
    :found(readings) => (:reachable, named(rig, readings))
    :impossible => (:unreachable, none)
    :undecided => (:undecided, none)
  }
}

fn named(rig: Rig, readings: [Int]) -> Readings {
  var by_name = Map<Text, Int>()
  for at, sensor in rig.circuit.sensors { by_name[sensor.name] = readings[at] }
  by_name
}

fn named_change(rig: Rig, change: Change) -> Suggestion {
  Suggestion { step: rig.name_of(change.signal), from: change.from, to: change.to }
}

// Leaves out the sensors that weren't narrowed.
fn named_needs(rig: Rig, needs: [Span]) -> Map<Text, Span> {
  var by_name = Map<Text, Span>()
  for at, sensor in rig.circuit.sensors {
    if needs[at] != sensor.device.span() { by_name[sensor.name] = needs[at] }
  }

  by_name
}
