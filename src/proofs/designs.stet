// Why a rig does what its design says. The wiring keeps a layout, in which each step has a gate of
// the right kind on the right inputs, and the values follow from that.
part of designs

spec fn Assembly.gate_of(self, step: Step, signals: Map<Text, Size>) -> Gate? {
  Gate {
    adjustment: try @adjustment_of(step),
    first: try signals.get(try step.inputs.first()),
    second: try signals.get(try step.inputs.last()),
  }
}

spec fn Assembly.is_step_laid_out(
  self,
  at: Int,
  circuit: Circuit,
  signals: Map<Text, Size>,
) -> Bool {
  step = @design.steps.get(at) else return false
  gate = @gate_of(step, signals) else return false
  signal = signals.get(step.name) else return false
  circuit.has_gate(signal, gate)
    and @design.defines(at, step.inputs[0])
    and @design.defines(at, step.inputs[step.inputs.size - 1])
}

pub spec fn Assembly.is_laid_out(
  self,
  done: Int,
  circuit: Circuit,
  signals: Map<Text, Size>,
) -> Bool {
  circuit.sensors == @design.sensors
    and (every at, sensor in @design.sensors { signals.get(sensor.name) == at })
    and (every at in 0..done { @is_step_laid_out(at, circuit, signals) })
    and are_thresholds_apart(circuit, signals)
    and every name, signal in signals {
      signal < circuit.sensors.size + circuit.gates.size and @design.defines(done, name)
    }
}

// No two steps share a threshold, so a new level for one leaves the others alone.
spec fn are_thresholds_apart(circuit: Circuit, signals: Map<Text, Size>) -> Bool {
  every name, signal in signals {
    every other, same in signals {
      if same == signal and circuit.is_threshold(signal) { other == name }
    }
  }
}

proof fn layout_grows(
  assembly: Assembly,
  done: Int,
  before: Circuit,
  named: Map<Text, Size>,
  gate: Gate,
  signal: Size,
  circuit: Circuit,
  signals: Map<Text, Size>,
) {
  require 0 <= done < assembly.design.steps.size and assembly.is_laid_out(done, before, named)

  spec step = assembly.design.steps[done]

  require assembly.gate_of(step, named) == gate and circuit.has_gate(signal, gate)
  require circuit.sensors == before.sensors and before.gates.is_prefix_of(circuit.gates)
  require if circuit.is_threshold(signal) { signal == before.sensors.size + before.gates.size }
  require not named.has(step.name) and signals.get(step.name) == signal
  require every name: Text { name == step.name or signals.get(name) == named.get(name) }

  claim assembly.is_laid_out(done + 1, circuit, signals)

  // Names and gates are only added, so the earlier steps keep theirs.
  prove every at in 0..done { assembly.is_step_laid_out(at, circuit, signals) }

  prove assembly.is_step_laid_out(done, circuit, signals)
}

proof fn layout_has_the_names(
  assembly: Assembly,
  done: Int,
  circuit: Circuit,
  signals: Map<Text, Size>,
) {
  require assembly.is_laid_out(done, circuit, signals)
  claim every name: Name { signals.has(name) == assembly.design.defines(done, name) }
}

proof fn layout_gives_values(assembly: Assembly, circuit: Circuit, signals: Map<Text, Size>) {
  require assembly.is_laid_out(assembly.design.steps.size, circuit, signals)
  claim every readings: [Int], name: Name {
    if signals.get(name) is some(signal) {
      circuit.value(readings, signal) == assembly.value(readings, name)
    }
  } by {
    if signals.has(name) {
      layout_gives_value(assembly, circuit, signals, assembly.design.steps.size, readings, name)
    }
  }
}

proof fn layout_gives_value(
  assembly: Assembly,
  circuit: Circuit,
  signals: Map<Text, Size>,
  done: Int,
  readings: [Int],
  name: Name,
) {
  require assembly.is_laid_out(assembly.design.steps.size, circuit, signals)
  require 0 <= done <= assembly.design.steps.size and assembly.design.defines(done, name)
  decreases done
  claim signals.get(name) is some(signal)
    and circuit.value(readings, signal) == assembly.value_after(done, readings, name)

  step = assembly.design.steps.get(done - 1) else return
  if step.name != name {
    layout_gives_value(assembly, circuit, signals, done - 1, readings, name)
    return
  }

  prove assembly.is_step_laid_out(done - 1, circuit, signals)
  layout_gives_value(assembly, circuit, signals, done - 1, readings, step.inputs[0])
  layout_gives_value(
    assembly,
    circuit,
    signals,
    done - 1,
    readings,
    step.inputs[step.inputs.size - 1],
  )
}

// ## From signals to the names of actions

pub proof fn action_agrees(rig: Rig, assembly: Assembly, action: WiredAction) {
  require rig.follows(assembly) and rig.actions.has(action)
  claim every readings: [Int] {
    rig.circuit.fires(readings, action.signal) == assembly.fires(readings, action.name)
  }

  claim rig.circuit.reaches([action.signal]) == assembly.reaches([action.name])
  claim rig.circuit.fires_at_rest(action.signal) == assembly.fires_at_rest(action.name)
  claim every center: [Int] {
    rig.circuit.is_held_at(center, action.signal) == assembly.is_held_at(center, action.name)
  }

  claim rig.circuit.holds(action.signal) == assembly.holds(action.name)
}

pub proof fn pair_agrees(rig: Rig, assembly: Assembly, pair: Pair) {
  require rig.follows(assembly) and (rig.unintended_pairs.has(pair) or rig.intended_pairs.has(pair))
  claim if rig.unintended_pairs.has(pair) {
    assembly.design.is_unintended(pair.first.name, pair.second.name)
  }

  claim every readings: [Int] {
    rig.circuit.fires_all(readings, pair.signals())
      == assembly.fires_all(readings, [pair.first.name, pair.second.name])
  }

  claim rig.circuit.reaches(pair.signals()) == assembly.reaches([pair.first.name, pair.second.name])
}

// The rig has each unintended pair, in one order or the other.
pub proof fn pair_is_wired(rig: Rig, assembly: Assembly, one: Name, other: Name) {
  require rig.follows(assembly) and assembly.design.is_unintended(one, other)
  claim any pair in rig.unintended_pairs {
    (pair.first.name == one and pair.second.name == other)
      or (pair.first.name == other and pair.second.name == one)
  }
}

// It has each intended pair too.
pub proof fn intended_pair_is_wired(rig: Rig, assembly: Assembly, one: Name, other: Name) {
  require rig.follows(assembly) and assembly.design.are_pairs_well_formed()
  require assembly.design.is_intended(one, other)
  claim any pair in rig.intended_pairs {
    (pair.first.name == one and pair.second.name == other)
      or (pair.first.name == other and pair.second.name == one)
  }
}

// Giving a step a level in the design is the same as giving its gate that level in the circuit.
pub proof fn level_agrees(
  rig: Rig,
  assembly: Assembly,
  name: Name,
  signal: Size,
  from: Level,
  to: Level,
  changed: Circuit,
) {
  require rig.follows(assembly)
    and assembly.is_laid_out(assembly.design.steps.size, rig.circuit, rig.signals)
  require rig.signals.get(name) == signal and rig.circuit.has_level(signal, from)
  require changed == rig.circuit.with_level(signal, to)
  claim assembly.has_level(name, from)
  claim Rig { ..rig, circuit: changed }.follows(assembly.with_level(name, to))

  taken = assembly.with_level(name, to)

  // The named step's gate has the new level, and no other step has that gate.
  prove every at in 0..taken.design.steps.size { taken.is_step_laid_out(at, changed, rig.signals) }

  layout_gives_values(taken, changed, rig.signals)
}
