// A setup as a therapist describes it, and how that is wired into a circuit.
part proofs/designs

import codec
import json { Json }
import sha256
import ./adjustments { Adjustment, Level, Threshold }
import ./circuits { Circuit, Gate }
import ./names { Name }
import ./sensors { Sensor }

// One use of a shared stage. Each input names a sensor or an earlier step. `level` replaces a
// threshold's level for this step alone.
pub data Step { name: Name, stage: Int, inputs: List<Name>, level: Level? = none }

// A game action, which fires while the sensor or step that `signal` names is above zero.
pub data Action { name: Name, signal: Name }

pub type Sensors = List<Sensor> where 1 <= it.size <= 16
pub type Steps = List<Step> where it.size <= 128
pub type Actions = List<Action> where 1 <= it.size <= 24
pub type IntendedPairs = List<(Name, Name)> where it.size <= 24 * 23

pub data Design {
  name: Name,
  sensors: Sensors,
  steps: Steps,
  actions: Actions,
  intended_pairs: IntendedPairs = [],
}

pub Design is Json { is_saved = true }

// A shared stage, as it was at one version.
pub data Stage { id: Int, name: Name, version: Int, adjustment: Adjustment }

// A design with a copy of each stage that it uses, so that nothing else affects what it does.
pub data Assembly { design: Design, stages: List<Stage> }
pub Assembly is Json { is_saved = true }

// A short text that stands for the design and its stages. Those have their versions, so a stage's
// edit changes it even once that's undone.
pub fn Assembly.fingerprint(self) -> Text { codec.hex(sha256.sha256(json.encode(self))[..16]) }

// Gives the named step a level of its own.
pub fn Assembly.set_level(edit self, name: Name, level: Level) {
  claim self == (old self).with_level(name, level)

  steps = @design.steps.map(step => if step.name == name { Step { ..step, level } } else { step })
  @design.steps = steps
}

// ## What the claims mean
// These follow the design's own names and stages, and know nothing of how it's wired.

// What a step does, or none if it has no stage, or has a level that its stage can't take.
pub spec fn Assembly.adjustment_of(self, step: Step) -> Adjustment? {
  stage = try @stages.first_where(each => each.id == step.stage)
  level = step.level else return stage.adjustment
  if stage.adjustment is :threshold(_) { :threshold(Threshold { level }) } else { none }
}

// The value of a sensor or a step, given a reading for each sensor in order.
pub spec fn Assembly.value(self, readings: [Int], name: Name) -> Int {
  @value_after(@design.steps.size, readings, name)
}

// The same, where only the first `done` steps count.
pub spec fn Assembly.value_after(self, done: Int, readings: [Int], name: Name) -> Int {
  decreases max(done, 0)

  step = @design.steps.get(done - 1) else {
    at = @design.sensors.find_where(sensor => sensor.name == name) else return 0
    return readings.get(at) else 0
  }

  if step.name != name { return @value_after(done - 1, readings, name) }
  adjustment = @adjustment_of(step) else return 0
  first = step.inputs.first() else return 0
  second = step.inputs.last() else return 0
  adjustment.output(
    @value_after(done - 1, readings, first),
    @value_after(done - 1, readings, second),
  )
}

pub spec fn Assembly.fires(self, readings: [Int], name: Name) -> Bool {
  any action in @design.actions { action.name == name and @value(readings, action.signal) > 0 }
}

pub spec fn Assembly.fires_all(self, readings: [Int], names: [Name]) -> Bool {
  every name in names { @fires(readings, name) }
}

pub spec fn Design.is_in_practice(self, readings: [Int]) -> Bool {
  readings.size == @sensors.size
    and every at, sensor in @sensors { sensor.practice.low <= readings[at] <= sensor.practice.high }
}

pub spec fn Design.is_on_devices(self, readings: [Int]) -> Bool {
  readings.size == @sensors.size
    and every at, sensor in @sensors { sensor.device.low <= readings[at] <= sensor.device.high }
}

// Whether any movement inside the practice range fires all of these actions at once.
pub spec fn Assembly.reaches(self, names: [Name]) -> Bool {
  any readings: [Int] {
    @design.is_in_practice(readings) and @fires_all(readings, names)
  }
}

pub spec fn Design.has_action(self, name: Name) -> Bool {
  any action in @actions { action.name == name }
}

pub spec fn Design.rest(self) -> [Int] { @sensors.map(sensor => Int(sensor.rest)) }

pub spec fn Design.has_tremor(self) -> Bool {
  any sensor in @sensors { sensor.tremor > 0 }
}

// Whether the readings are on the devices, and each is within its sensor's tremor of `center`.
pub spec fn Design.is_in_shake(self, center: [Int], readings: [Int]) -> Bool {
  center.size == @sensors.size and @is_on_devices(readings) and every at, sensor in @sensors {
    center[at] - sensor.tremor <= readings[at] <= center[at] + sensor.tremor
  }
}

pub spec fn Assembly.fires_at_rest(self, name: Name) -> Bool {
  any readings: [Int] {
    @design.is_in_shake(@design.rest(), readings) and @fires(readings, name)
  }
}

// Whether `center` is inside the practice range, and all of its shake fires the action.
pub spec fn Assembly.is_held_at(self, center: [Int], name: Name) -> Bool {
  @design.is_in_practice(center) and every readings: [Int] {
    if @design.is_in_shake(center, readings) { @fires(readings, name) }
  }
}

pub spec fn Assembly.holds(self, name: Name) -> Bool {
  any center: [Int] { @is_held_at(center, name) }
}

pub spec fn Assembly.is_quiet_at_rest(self) -> Bool {
  every action in @design.actions { not @fires_at_rest(action.name) }
}

// Whether the named step is a threshold at this level, which is its own or else its stage's.
pub spec fn Assembly.has_level(self, name: Name, level: Int) -> Bool {
  any step in @design.steps {
    step.name == name
      and @adjustment_of(step) is some(:threshold(threshold))
      and threshold.level == level
  }
}

// The setup as it is once the therapist has given the named step a level of its own.
pub spec fn Assembly.with_level(self, name: Name, level: Level) -> Assembly {
  steps = @design.steps.map(step => if step.name == name { Step { ..step, level } } else { step })
  Assembly { ..self, design: Design { ..@design, steps } }
}

pub spec fn Design.is_intended(self, one: Name, other: Name) -> Bool {
  @intended_pairs.has((one, other)) or @intended_pairs.has((other, one))
}

pub spec fn Design.is_unintended(self, one: Name, other: Name) -> Bool {
  @has_action(one) and @has_action(other) and one != other and not @is_intended(one, other)
}

// Whether the name is a sensor's, or one of the first `done` steps'.
pub spec fn Design.defines(self, done: Int, name: Str) -> Bool {
  (any sensor in @sensors { sensor.name == name })
    or any at, step in @steps { at < done and step.name == name }
}

// Whether the design has none of the mistakes below, leaving aside how large its signals get.
pub spec fn Assembly.is_well_formed(self) -> Bool {
  @design.are_sensors_well_formed()
    and (every at, step in @design.steps { @is_step_well_formed(at, step) })
    and @design.are_actions_well_formed()
    and @design.are_pairs_well_formed()
}

pub spec fn Design.are_sensors_well_formed(self) -> Bool {
  every at, sensor in @sensors {
    every earlier in 0..at { @sensors[earlier].name != sensor.name }
  }
}

spec fn Assembly.is_step_well_formed(self, at: Int, step: Step) -> Bool {
  adjustment = @adjustment_of(step) else return false
  not @design.defines(at, step.name)
    and step.inputs.size == (if adjustment is :combine(_) { 2 } else { 1 })
    and every input in step.inputs { @design.defines(at, input) }
}

spec fn Design.are_actions_well_formed(self) -> Bool {
  every at, action in @actions {
    @defines(@steps.size, action.signal)
      and every earlier in 0..at { @actions[earlier].name != action.name }
  }
}

pub spec fn Design.are_pairs_well_formed(self) -> Bool {
  every pair in @intended_pairs {
    pair.0 != pair.1 and @has_action(pair.0) and @has_action(pair.1)
  }
}

// ## Wiring

pub table Mistake    | sentence: Literal {
  repeated_name      | "is used twice as a name"
  unknown_signal     | "isn't a sensor or an earlier step"
  unknown_stage      | "names a stage that doesn't exist"
  wrong_inputs       | "needs two inputs if it combines, and otherwise one"
  not_a_threshold    | "has a level, but its stage isn't a threshold"
  too_large          | "could reach a trillion, which is too large for a signal"
  unknown_action     | "is in an intended pair, but isn't an action"
  paired_with_itself | "is paired with itself"
}

pub data Miswired { name: Name, mistake: Mistake }

// `steps` has the signal of each step that feeds it, in the design's order. That isn't always the
// circuit's order, since a step shares the signal of any earlier one that it repeats.
pub data WiredAction { name: Name, signal: Size, steps: List<Size> }

pub data Pair { first: WiredAction, second: WiredAction }

pub fn Pair.signals(self) -> [Size; 2] { [@first.signal, @second.signal] }

// A design with its names and stages looked up.
pub data Rig {
  circuit: Circuit,
  signals: Map<Text, Size>,  // for each sensor and step
  actions: List<WiredAction>,
  unintended_pairs: List<Pair>,
  intended_pairs: List<Pair>,
}

// Whether each of the rig's signals and actions does what the design says, for all readings.
pub spec fn Rig.follows(self, assembly: Assembly) -> Bool {
  @circuit.sensors == assembly.design.sensors
    and are_actions_wired(@actions, assembly.design.actions, @signals)
    and are_names_distinct(@actions)
    and are_the_pairs(@unintended_pairs, @actions, assembly.design, intended: false)
    and are_the_pairs(@intended_pairs, @actions, assembly.design, intended: true)
    and every readings: [Int], name: Name {
      if @signals.get(name) is some(signal) {
        @circuit.value(readings, signal) == assembly.value(readings, name)
      }
    }
}

spec fn are_actions_wired(
  wired: [WiredAction],
  actions: [Action],
  signals: Map<Text, Size>,
) -> Bool {
  wired.size == actions.size and every at, action in actions {
    wired[at].name == action.name and signals.get(action.signal) == wired[at].signal
  }
}

// Whether these are exactly the pairs of actions that the design intends, or those that it doesn't.
spec fn are_the_pairs(
  pairs: [Pair],
  actions: [WiredAction],
  design: Design,
  intended: Bool,
) -> Bool {
  (every pair in pairs {
    actions.has(pair.first)
      and actions.has(pair.second)
      and pair.first.name != pair.second.name
      and design.is_intended(pair.first.name, pair.second.name) == intended
  })
    and every at, first in actions {
      every later, second in actions {
        if at < later and design.is_intended(first.name, second.name) == intended {
          pairs.has(Pair { first, second })
        }
      }
    }
}

spec fn are_names_distinct(actions: [WiredAction]) -> Bool {
  every at, action in actions {
    every earlier in 0..at { actions[earlier].name != action.name }
  }
}

pub fn Assembly.wire(self) -> Rig {
  claim if succeeds { @is_well_formed() and result.follows(self) }
  claim if succeeds {
    @is_laid_out(@design.steps.size, result.circuit, result.signals)
  }

  claim if @is_well_formed() { succeeds or fails Miswired { mistake: :too_large, .. } }

  (circuit, signals) = @wire_steps()
  proof layout_gives_values(self, circuit, signals)
  actions = @design.wire_actions(signals)
  @design.check_pairs()
  Rig {
    circuit,
    signals,
    actions,
    unintended_pairs: @design.pairs(actions, intended: false),
    intended_pairs: @design.pairs(actions, intended: true),
  }
}

fn Assembly.wire_steps(self) -> (Circuit, Map<Text, Size>) {
  claim if succeeds { @is_laid_out(@design.steps.size, result.0, result.1) }
  spec has_no_mistake = @design.are_sensors_well_formed()
    and every at, step in @design.steps { @is_step_well_formed(at, step) }
  claim if succeeds { has_no_mistake }
  claim if has_no_mistake { succeeds or fails Miswired { mistake: :too_large, .. } }

  var circuit = Circuit(@design.sensors), signals = @design.name_sensors()
  for at, step in @design.steps {
    invariant @is_laid_out(at, circuit, signals)

    invariant every earlier in 0..at { @is_step_well_formed(earlier, @design.steps[earlier]) }

    proof layout_has_the_names(self, at, circuit, signals)
    spec before = circuit
    spec named = signals
    gate = @gate_for(step, signals)
    signal = circuit.add(gate)
    name_signal(edit signals, step.name, signal)
    proof layout_grows(self, at, before, named, gate, signal, circuit, signals)

    // Bounding each signal before another reads it is what keeps all arithmetic from overflowing.
    if circuit.is_too_large() { fail Miswired { name: step.name, mistake: :too_large } }
  }

  (circuit, signals)
}

fn Design.name_sensors(self) -> Map<Text, Size> {
  claim succeeds == @are_sensors_well_formed()
  claim if succeeds {
    every at, sensor in @sensors { result.get(sensor.name) == at }
  }

  claim if succeeds {
    every name, signal in result { signal < @sensors.size and @sensors[signal].name == name }
  }

  var signals = Map<Text, Size>()
  for signal, sensor in @sensors {
    invariant every at in 0..signal { signals.get(@sensors[at].name) == at }
    invariant every name, at in signals { at < signal and @sensors[at].name == name }

    name_signal(edit signals, sensor.name, signal)
  }

  signals
}

fn name_signal(edit signals: Map<Text, Size>, name: Name, signal: Size) {
  if signals.has(name) { fail Miswired { name, mistake: :repeated_name } }
  signals[name] = signal
}

fn signal_named(signals: Map<Text, Size>, name: Name) -> Size {
  signals.get(name) else fail Miswired { name, mistake: :unknown_signal }
}

fn Assembly.gate_for(self, step: Step, signals: Map<Text, Size>) -> Gate {
  claim if succeeds { @gate_of(step, signals) == result }

  stage = @stages.first_where(each => each.id == step.stage)
    else fail Miswired { name: step.name, mistake: :unknown_stage }
  var adjustment = stage.adjustment
  if step.level is some(level) {
    if adjustment is not :threshold(_) {
      fail Miswired { name: step.name, mistake: :not_a_threshold }
    }

    adjustment = :threshold(Threshold { level })
  }

  if step.inputs.size != adjustment.input_count() {
    fail Miswired { name: step.name, mistake: :wrong_inputs }
  }

  Gate {
    adjustment,
    first: signal_named(signals, step.inputs[0]),
    second: signal_named(signals, step.inputs[step.inputs.size - 1]),
  }
}

fn Design.wire_actions(self, signals: Map<Text, Size>) -> List<WiredAction> {
  proved require every name: Name { signals.has(name) == @defines(@steps.size, name) }
  claim succeeds == @are_actions_well_formed()
  claim if succeeds {
    are_actions_wired(result, @actions, signals) and are_names_distinct(result)
  }

  var wired = List<WiredAction>()
  for action in @actions {
    if wired.any(earlier => earlier.name == action.name) {
      fail Miswired { name: action.name, mistake: :repeated_name }
    }

    wired.push(WiredAction {
      name: action.name,
      signal: signal_named(signals, action.signal),
      steps: @steps_feeding(action.signal).map(step => signals[step.name]),
    })
  }

  wired
}

// This includes the named step itself.
fn Design.steps_feeding(self, name: Name) -> List<Step> {
  var needed = Set<Name>()
  needed.add(name)
  for _, step in reverse @steps {
    if needed.has(step.name) { needed.extend(step.inputs) }
  }

  @steps.filter(step => needed.has(step.name))
}

fn Design.check_pairs(self) {
  claim succeeds == @are_pairs_well_formed()

  for (first, second) in @intended_pairs {
    if first == second { fail Miswired { name: first, mistake: :paired_with_itself } }
    for name in [first, second] {
      if not @actions.any(action => action.name == name) {
        fail Miswired { name, mistake: :unknown_action }
      }
    }
  }
}

// Each pair comes once, in the order of the actions.
fn Design.pairs(self, actions: [WiredAction], intended: Bool) -> List<Pair> {
  proved require are_names_distinct(actions)
  claim are_the_pairs(result, actions, self, intended)

  listed = Set.of(@intended_pairs)
  var pairs = List<Pair>()
  for at, first in actions {
    for second in actions[at + 1..] {
      is_listed = listed.has((first.name, second.name)) or listed.has((second.name, first.name))
      if is_listed == intended { pairs.push(Pair { first, second }) }
    }
  }

  pairs
}

pub fn Rig.name_of(self, signal: Size) -> Text {
  claim @signals.get(result) == signal

  for name, each in @signals {
    if each == signal { return name }
  }

  panic("every signal is a sensor's or a step's")
}

// Returns the names of the actions that these readings fire.
pub fn Rig.fired(self, readings: [Int]) -> List<Name> {
  claim every name: Name {
    result.has(name) == any action in @actions {
      action.name == name and @circuit.fires(readings, action.signal)
    }
  }

  values = @circuit.run(readings)
  @actions.filter(action => values[action.signal] > 0).map(action => action.name)
}
