// A setup's findings as a therapist reads them, with names in place of positions.
part proofs/reports

import json { Json }
import ./adjustments { Level }
import ./advice { Change, Flaw }
import ./circuits
import ./designs { Assembly, Design, Rig }
import ./findings { ActionFinding, IntendedFinding, PairFinding }
import ./names { Name }
import ./resting
import ./search { Outcome }
import ./spans { Span }

type Readings = Map<Text, Int>

type Verdict = reachable | unreachable | undecided

pub data Suggestion { step: Name, from: Level, to: Level }

data HoldReport { verdict: Verdict, example: Readings? }

pub data ActionReport {
  name: Name,
  verdict: Verdict,
  example: Readings?,
  nearest: Readings?,
  needs: Map<Text, Span>?,
  fires_at_rest: Bool,
  rest_example: Readings?,
  hold: HoldReport?,
  suggestion: Suggestion?,
}

data PairReport {
  actions: (Name, Name),
  verdict: Verdict,
  example: Readings?,
  suggestion: Suggestion?,
}

data IntendedReport { actions: (Name, Name), verdict: Verdict, example: Readings? }

pub data Report {
  actions: List<ActionReport>,
  unintended_pairs: List<PairReport>,
  intended_pairs: List<IntendedReport>,
}

pub Report is Json

// ## What makes a report true
// All of this is in the terms of the therapist's own design.

pub spec fn Report.is_true_of(self, assembly: Assembly) -> Bool {
  @actions.map(report => report.name) == assembly.design.actions.map(action => action.name)
    and (every report in @actions { report.is_true_of(assembly) })
    and (every report in @unintended_pairs { report.is_true_of(assembly) })
    and (every report in @intended_pairs { report.is_true_of(assembly) })
    and (every pair in assembly.design.intended_pairs { @lists_intended(pair.0, pair.1) })
    and every one: Name, other: Name {
      if assembly.design.is_unintended(one, other) and assembly.reaches([one, other]) {
        @lists(one, other)
      }
    }
}

pub spec fn Report.is_quiet_at_rest(self) -> Bool {
  every report in @actions { not report.fires_at_rest }
}

spec fn Report.lists(self, one: Name, other: Name) -> Bool {
  any report in @unintended_pairs {
    report.actions == (one, other) or report.actions == (other, one)
  }
}

spec fn Report.lists_intended(self, one: Name, other: Name) -> Bool {
  any report in @intended_pairs {
    report.actions == (one, other) or report.actions == (other, one)
  }
}

spec fn ActionReport.is_true_of(self, assembly: Assembly) -> Bool {
  is_true_verdict(@verdict, @example, assembly, [@name])
    and @is_true_at_rest(assembly)
    and (@hold is not none) == assembly.design.has_tremor()
    and (if @hold is some(hold) { hold.is_true_of(assembly, @name) })
    and are_needed(@needs, assembly, @name)
    and (if @nearest is some(by_name) {
      @verdict is :unreachable
        and in_order(assembly.design, by_name) is some(readings)
        and assembly.design.is_on_devices(readings)
        and assembly.fires(readings, @name)
    })
    and (if @suggestion is some(suggestion) {
      (@fires_at_rest
          or @verdict is :unreachable
          or (@hold is some(hold) and hold.verdict is :unreachable))
        and suggestion.mends_action(assembly, @name)
    })
}

// With a tremor, `fires_at_rest` is also true if the search can't tell.
spec fn ActionReport.is_true_at_rest(self, assembly: Assembly) -> Bool {
  design = assembly.design
  (if assembly.fires_at_rest(@name) { @fires_at_rest })
    and (design.has_tremor() or @fires_at_rest == assembly.fires(design.rest(), @name))
    and if @rest_example is some(by_name) {
      @fires_at_rest
        and design.has_tremor()
        and in_order(design, by_name) is some(readings)
        and design.is_in_shake(design.rest(), readings)
        and assembly.fires(readings, @name)
    }
}

spec fn HoldReport.is_true_of(self, assembly: Assembly, name: Name) -> Bool {
  match @verdict {
    :reachable => @example is some(by_name)
      and in_order(assembly.design, by_name) is some(center)
      and assembly.is_held_at(center, name)
    :unreachable => @example is none and not assembly.holds(name)
    :undecided => @example is none
  }
}

spec fn PairReport.is_true_of(self, assembly: Assembly) -> Bool {
  assembly.design.is_unintended(@actions.0, @actions.1)
    and @verdict is not :unreachable
    and is_true_verdict(@verdict, @example, assembly, [@actions.0, @actions.1])
    and (if @suggestion is some(suggestion) {
      @verdict is :reachable and suggestion.parts_pair(assembly, @actions.0, @actions.1)
    })
}

spec fn IntendedReport.is_true_of(self, assembly: Assembly) -> Bool {
  assembly.design.is_intended(@actions.0, @actions.1)
    and is_true_verdict(@verdict, @example, assembly, [@actions.0, @actions.1])
}

spec fn is_true_verdict(
  verdict: Verdict,
  example: Readings?,
  assembly: Assembly,
  names: [Name],
) -> Bool {
  match verdict {
    :reachable => example is some(by_name)
      and in_order(assembly.design, by_name) is some(readings)
      and assembly.design.is_in_practice(readings)
      and assembly.fires_all(readings, names)
    :unreachable => example is none and not assembly.reaches(names)
    :undecided => example is none
  }
}

spec fn are_needed(needs: Map<Text, Span>?, assembly: Assembly, name: Name) -> Bool {
  every readings: [Int] {
    if assembly.design.is_on_devices(readings) and assembly.fires(readings, name) {
      needs is some(by_name) and every at, sensor in assembly.design.sensors {
        if by_name.get(sensor.name) is some(span) { span.has(readings[at]) }
      }
    }
  }
}

// Whether the action is reachable, quiet at rest and able to be held once the suggestion is taken.
// Without a tremor, to hold an action is just to reach it.
pub spec fn Suggestion.mends_action(self, assembly: Assembly, name: Name) -> Bool {
  taken = assembly.with_level(@step, @to)
  @is_harmless(assembly)
    and taken.reaches([name])
    and not taken.fires_at_rest(name)
    and (if assembly.design.has_tremor() { taken.holds(name) })
}

spec fn Suggestion.parts_pair(self, assembly: Assembly, first: Name, second: Name) -> Bool {
  taken = assembly.with_level(@step, @to)
  @is_harmless(assembly) and not taken.reaches([first, second]) and every one: Name, other: Name {
    if assembly.design.is_unintended(one, other) and taken.reaches([one, other]) {
      assembly.reaches([one, other])
    }
  }
}

// Whether it changes a threshold, costs no action, hold or intended pair, and makes nothing fire at
// rest.
spec fn Suggestion.is_harmless(self, assembly: Assembly) -> Bool {
  taken = assembly.with_level(@step, @to)
  assembly.has_level(@step, @from)
    and (every action in assembly.design.actions {
      (if assembly.reaches([action.name]) { taken.reaches([action.name]) })
        and (if assembly.design.has_tremor() and assembly.holds(action.name) {
          taken.holds(action.name)
        })
        and (if taken.fires_at_rest(action.name) { assembly.fires_at_rest(action.name) })
    })
    and every pair in assembly.design.intended_pairs {
      if assembly.reaches([pair.0, pair.1]) { taken.reaches([pair.0, pair.1]) }
    }
}

// The readings in the sensors' order, or none unless they name each sensor and nothing else.
spec fn in_order(design: Design, by_name: Readings) -> [Int]? {
  if any sensor in design.sensors { not by_name.has(sensor.name) } { return none }
  if any name, _ in by_name { not design.defines(0, name) } { return none }
  design.sensors.map(sensor => by_name.get(sensor.name) else 0)
}

// ## Writing one

// Fails only if the setup is miswired.
pub fn report_on(assembly: Assembly) -> Report {
  claim succeeds == (assembly.wire() succeeds)
  claim if succeeds { result.is_true_of(assembly) }
  claim if succeeds {
    assembly.wire() returns wired
      and result.actions.size == wired.actions.size
      and every at, action in wired.actions {
        result.actions[at].fires_at_rest == resting.may_fire(wired.circuit, action)
      }
  }

  rig = assembly.wire()
  found = findings.examine(rig)
  flagged = found.pairs.filter(finding => finding.outcome is not :impossible)
  report = Report {
    actions: found.actions.map(finding => action_report(assembly, rig, finding)),
    unintended_pairs: flagged.map(finding => pair_report(assembly, rig, finding)),
    intended_pairs: found.intended.map(finding => intended_report(assembly, rig, finding)),
  }

  // A pair is left out only if it was cleared, and the rig has every unintended pair.
  prove every pair in rig.unintended_pairs {
    if assembly.reaches([pair.first.name, pair.second.name]) {
      report.lists(pair.first.name, pair.second.name)
    }
  } by {
    designs.pair_agrees(rig, assembly, pair)
  }

  prove every one: Name, other: Name {
    if assembly.design.is_unintended(one, other) and assembly.reaches([one, other]) {
      report.lists(one, other)
    }
  } by {
    designs.pair_is_wired(rig, assembly, one, other)
    prove assembly.reaches([other, one])
  }

  prove every pair in assembly.design.intended_pairs { report.lists_intended(pair.0, pair.1) } by {
    designs.intended_pair_is_wired(rig, assembly, pair.0, pair.1)
  }

  report
}

fn action_report(assembly: Assembly, rig: Rig, finding: ActionFinding) -> ActionReport {
  proved require is_wired(assembly, rig)
  proved require rig.actions.has(finding.action) and finding.is_true(rig)
  claim result.name == finding.action.name and result.is_true_of(assembly)
  claim result.fires_at_rest == finding.fires_at_rest

  proof designs.action_agrees(rig, assembly, finding.action)
  (verdict, example) = verdict_of(assembly.design, finding.reach.outcome)
  suggestion = finding.suggestion.map(change => named_change(rig, change))
  proof action_advice_agrees(assembly, rig, finding, suggestion)
  ActionReport {
    name: finding.action.name,
    verdict,
    example,
    nearest: finding.reach.nearest.map(readings => named(assembly.design, readings)),
    needs: finding.reach.needs.map(needs => named_needs(assembly.design, needs)),
    fires_at_rest: finding.fires_at_rest,
    rest_example: finding.rest_example.map(readings => named(assembly.design, readings)),
    hold: finding.hold.map(outcome => hold_report(assembly.design, outcome)),
    suggestion,
  }
}

fn hold_report(design: Design, outcome: Outcome) -> HoldReport {
  (verdict, example) = verdict_of(design, outcome)
  HoldReport { verdict, example }
}

fn pair_report(assembly: Assembly, rig: Rig, finding: PairFinding) -> PairReport {
  proved require is_wired(assembly, rig)
  proved require rig.unintended_pairs.has(finding.pair)
    and finding.is_true(rig)
    and finding.outcome is not :impossible
  claim result.actions == (finding.pair.first.name, finding.pair.second.name)
    and result.is_true_of(assembly)

  (verdict, example) = verdict_of(assembly.design, finding.outcome)
  suggestion = finding.suggestion.map(change => named_change(rig, change))
  proof pair_advice_agrees(assembly, rig, finding, suggestion)
  PairReport {
    actions: (finding.pair.first.name, finding.pair.second.name),
    verdict,
    example,
    suggestion,
  }
}

fn intended_report(assembly: Assembly, rig: Rig, finding: IntendedFinding) -> IntendedReport {
  proved require is_wired(assembly, rig)
  proved require rig.intended_pairs.has(finding.pair) and finding.is_true(rig)
  claim result.actions == (finding.pair.first.name, finding.pair.second.name)
    and result.is_true_of(assembly)

  proof designs.pair_agrees(rig, assembly, finding.pair)
  (verdict, example) = verdict_of(assembly.design, finding.outcome)
  IntendedReport { actions: (finding.pair.first.name, finding.pair.second.name), verdict, example }
}

fn verdict_of(design: Design, outcome: Outcome) -> (Verdict, Readings?) {
  match outcome {
    :found(readings) => (:reachable, named(design, readings))
    :impossible => (:unreachable, none)
    :undecided => (:undecided, none)
  }
}

fn named(design: Design, readings: [Int]) -> Readings {
  claim if design.are_sensors_well_formed() and readings.size == design.sensors.size {
    in_order(design, result) is some(same) and same == readings
  }

  var by_name = Map<Text, Int>()
  for at, sensor in design.sensors {
    invariant if design.are_sensors_well_formed() {
      every done in 0..at { by_name.get(design.sensors[done].name) == readings.get(done) }
    }

    invariant every name, _ in by_name { design.defines(0, name) }

    by_name[sensor.name] = readings[at]
  }

  by_name
}

fn named_change(rig: Rig, change: Change) -> Suggestion {
  Suggestion { step: rig.name_of(change.signal), from: change.from, to: change.to }
}

// Leaves out the sensors that weren't narrowed.
fn named_needs(design: Design, needs: [Span]) -> Map<Text, Span> {
  claim if design.are_sensors_well_formed() {
    every at, sensor in design.sensors {
      if result.get(sensor.name) is some(span) { needs.get(at) == span }
    }
  }

  var by_name = Map<Text, Span>()
  for at, sensor in design.sensors {
    if needs[at] != sensor.device.span() { by_name[sensor.name] = needs[at] }
  }

  by_name
}
