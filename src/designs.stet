// A setup as a therapist describes it, and how that is wired into a circuit.
import json { Json }
import ./adjustments { Adjustment, Level, Threshold }
import ./circuits { Circuit, Gate, Sensor }
import ./names { Name }

// One use of a shared stage. Each input names a sensor or an earlier step. `level` replaces a
// threshold's level for this step alone.
pub data Step { name: Name, stage: Int, inputs: List<Name>, level: Level? = none }

// A game action, which fires while the sensor or step that `signal` names is above zero.
pub data Action { name: Name, signal: Name }

pub type Sensors = List<Sensor> where 1 <= it.size <= 16
pub type Steps = List<Step> where it.size <= 128
pub type Actions = List<Action> where 1 <= it.size <= 24
pub type IntendedPairs = List<(Name, Name)> where it.size <= 24 * 23

pub data Design {
  name: Name,
  sensors: Sensors,
  steps: Steps,
  actions: Actions,
  intended_pairs: IntendedPairs = [],
}

pub Design is Json { is_saved = true }

// A shared stage, as it was at one version.
pub data Stage { id: Int, name: Name, version: Int, adjustment: Adjustment }

// A design with a copy of each stage that it uses, so that nothing else affects what it does.
pub data Assembly { design: Design, stages: List<Stage> }
pub Assembly is Json { is_saved = true }

pub spec fn Assembly.is_quiet_at_rest(self) -> Bool {
  rig = @wire() catch _ { return false }
  every action in rig.actions { not rig.circuit.fires(rig.circuit.rest(), action.signal) }
}

pub table Mistake    | sentence: Literal {
  repeated_name      | "is used twice as a name"
  unknown_signal     | "isn't a sensor or an earlier step"
  unknown_stage      | "names a stage that doesn't exist"
  wrong_inputs       | "needs two inputs if it combines, and otherwise one"
  not_a_threshold    | "has a level, but its stage isn't a threshold"
  too_large          | "could reach a trillion, which is too large for a signal"
  unknown_action     | "is in an intended pair, but isn't an action"
  paired_with_itself | "is paired with itself"
}

pub data Miswired { name: Name, mistake: Mistake }

pub data WiredAction { name: Name, signal: Size }

pub data Pair { first: WiredAction, second: WiredAction }

pub fn Pair.signals(self) -> [Size; 2] { [@first.signal, @second.signal] }

// A design with its names and stages looked up.
pub data Rig {
  circuit: Circuit,
  signals: Map<Text, Size>,  // for each sensor and step
  actions: List<WiredAction>,
  unintended_pairs: List<Pair>,
}

pub fn Assembly.wire(self) -> Rig {
  var circuit = Circuit(@design.sensors), signals = Map<Text, Size>()
  for signal, sensor in @design.sensors { name_signal(edit signals, sensor.name, signal) }

  for step in @design.steps {
    signal = circuit.add(step.gate(@stages, signals))
    name_signal(edit signals, step.name, signal)

    // Bounding each signal before another reads it is what keeps all arithmetic from overflowing.
    if circuit.is_too_large() { fail Miswired { name: step.name, mistake: :too_large } }
  }

  actions = @design.wire_actions(signals)
  @design.check_pairs()
  Rig { circuit, signals, actions, unintended_pairs: @design.unintended_pairs(actions) }
}

fn name_signal(edit signals: Map<Text, Size>, name: Name, signal: Size) {
  if signals.has(name) { fail Miswired { name, mistake: :repeated_name } }
  signals[name] = signal
}

fn signal_named(signals: Map<Text, Size>, name: Name) -> Size {
  signals.get(name) else fail Miswired { name, mistake: :unknown_signal }
}

fn Step.gate(self, stages: [Stage], signals: Map<Text, Size>) -> Gate {
  stage = stages.first_where(each => each.id == @stage)
    else fail Miswired { name: @name, mistake: :unknown_stage }
  var adjustment = stage.adjustment
  if @level is some(level) {
    if adjustment is not :threshold(_) { fail Miswired { name: @name, mistake: :not_a_threshold } }
    adjustment = :threshold(Threshold { level })
  }

  if @inputs.size != adjustment.input_count() {
    fail Miswired { name: @name, mistake: :wrong_inputs }
  }

  Gate {
    adjustment,
    first: signal_named(signals, @inputs[0]),
    second: signal_named(signals, @inputs[@inputs.size - 1]),
  }
}

fn Design.wire_actions(self, signals: Map<Text, Size>) -> List<WiredAction> {
  var wired = List<WiredAction>()
  for action in @actions {
    if wired.any(earlier => earlier.name == action.name) {
      fail Miswired { name: action.name, mistake: :repeated_name }
    }

    wired.push(WiredAction { name: action.name, signal: signal_named(signals, action.signal) })
  }

  wired
}

fn Design.check_pairs(self) {
  for (first, second) in @intended_pairs {
    if first == second { fail Miswired { name: first, mistake: :paired_with_itself } }
    for name in [first, second] {
      if not @actions.any(action => action.name == name) {
        fail Miswired { name, mistake: :unknown_action }
      }
    }
  }
}

fn Design.unintended_pairs(self, actions: [WiredAction]) -> List<Pair> {
  intended = Set.of(@intended_pairs)
  var pairs = List<Pair>()
  for at, first in actions {
    for second in actions[at + 1..] {
      if intended.has((first.name, second.name)) or intended.has((second.name, first.name)) {
        continue
      }

      pairs.push(Pair { first, second })
    }
  }

  pairs
}

pub fn Rig.name_of(self, signal: Size) -> Text {
  for name, each in @signals {
    if each == signal { return name }
  }

  panic("every signal is a sensor's or a step's")
}

// Returns the names of the actions that these readings fire.
pub fn Rig.fired(self, readings: [Int]) -> List<Name> {
  claim result.is_empty()
    == every action in @actions { not @circuit.fires(readings, action.signal) }

  values = @circuit.run(readings)
  @actions.filter(action => values[action.signal] > 0).map(action => action.name)
}
