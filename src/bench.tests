// Builds setups for tests, with a stage of its own for each step.
import ./adjustments { Adjustment, Combination, Combine, Limit, Scale, Threshold }
import ./designs { Action, Assembly, Design, Rig, Stage, Step }
import ./names { Name }
import ./sensors { Range, Sensor }

pub data Bench {
  sensors: List<Sensor> = [],
  stages: List<Stage> = [],
  steps: List<Step> = [],
  actions: List<Action> = [],
  intended_pairs: List<(Name, Name)> = [],
}

// These are ranges for a device.
pub fn up_to(most: Int) -> Range { Range { low: 0, high: most } }
pub fn either_way(most: Int) -> Range { Range { low: -most, high: most } }

pub fn signed(bits: Int) -> Range {
  Range { low: -(1 << (bits - 1)), high: (1 << (bits - 1)) - 1 }
}

pub const most_of_24_bits = 16_777_215

// Its practice range is from `low` to `high`.
pub fn Bench.sensor(
  edit self,
  name: Name,
  low: Int,
  high: Int,
  rest: Int = 0,
  device: Range = either_way(100),
  tremor: Int = 0,
) {
  @sensors.push(Sensor { name, device, practice: Range { low, high }, rest, tremor })
}

pub fn Bench.step(edit self, name: Name, adjustment: Adjustment, take inputs: List<Name>) {
  id = @stages.size + 1
  @stages.push(Stage { id, name, version: 1, adjustment })
  @steps.push(Step { name, stage: id, inputs })
}

// Makes the signal an action of the same name.
pub fn Bench.action(edit self, name: Name) { @actions.push(Action { name, signal: name }) }

// Adds a threshold, and an action that it fires.
pub fn Bench.button(edit self, name: Name, input: Name, level: Int) {
  @step(name, threshold(level), [input])
  @action(name)
}

pub fn Bench.design(self) -> Design {
  Design {
    name: "bench",
    sensors: @sensors,
    steps: @steps,
    actions: @actions,
    intended_pairs: @intended_pairs,
  }
}

pub fn Bench.assembly(self) -> Assembly { Assembly { design: @design(), stages: @stages } }

pub fn Bench.rig(self) -> Rig { @assembly().wire() }

pub fn scale(percent: Int) -> Adjustment { :scale(Scale { percent }) }
pub fn limit(low: Int, high: Int) -> Adjustment { :limit(Limit { low, high }) }
pub fn combine(using: Combination) -> Adjustment { :combine(Combine { using }) }
pub fn threshold(level: Int) -> Adjustment { :threshold(Threshold { level }) }

// A tilt board, on which "right" takes a tilt of 15, and "left" one of -30.
pub fn tilt_board(low: Int, high: Int, rest: Int = 0) -> Bench {
  var board = Bench {}
  board.sensor("tilt", low, high, rest)
  board.step("doubled", scale(200), ["tilt"])
  board.button("right", "doubled", 30)
  board.step("flipped", :flip, ["tilt"])
  board.button("left", "flipped", 30)
  board
}

// `go` takes a tilt of 15, by stage 1. No step uses stage 2.
pub fn go_board(high: Int) -> Bench {
  var board = Bench {}
  board.sensor("tilt", 0, high)
  board.button("go", "tilt", 15)
  board.stages.push(Stage { id: 2, name: "spare", version: 1, adjustment: threshold(1) })
  board
}

// Walking ends at a grip of 35 and running starts at 30, so raising `run` to 35 parts them.
pub fn walk_and_run() -> Bench {
  var board = Bench {}
  board.sensor("grip", 0, 50)
  board.button("run", "grip", 30)
  board.step("light", threshold(10), ["grip"])
  board.step("too_hard", threshold(35), ["grip"])
  board.step("walk", combine(:difference), ["light", "too_hard"])
  board.action("walk")
  board
}

// A grip on which `creep` fires from 10 to 50, `run` from 40 and `horn` from 45. The horn is meant
// to sound with either of the others.
pub fn creep_run_and_horn(high: Int) -> Bench {
  var board = plain_grip(high)
  board.step("on", threshold(10), ["grip"])
  board.step("flipped", :flip, ["grip"])
  board.step("under", threshold(-50), ["flipped"])
  board.step("creep", combine(:min), ["on", "under"])
  board.action("creep")
  board.button("run", "grip", 40)
  board.button("horn", "grip", 45)
  board.intended_pairs = [("creep", "horn"), ("run", "horn")]
  board
}

// A grip that goes to 35, on which `walk` fires from 10 until `jog` does at 40, and `horn` from 35.
pub fn walk_jog_and_horn() -> Bench {
  var board = plain_grip(35)
  for (name, level) in [("on", 10), ("jog", 40), ("horn", 35)] {
    board.step(name, threshold(level), ["grip"])
  }

  board.step("walk", combine(:difference), ["on", "jog"])
  for name in ["walk", "jog", "horn"] { board.action(name) }
  board
}

// A grip that rests at 0, and has no steps yet.
pub fn plain_grip(high: Int, tremor: Int = 0) -> Bench {
  var board = Bench {}
  board.sensor("grip", 0, high, device: up_to(100), tremor: tremor)
  board
}

// A grip that rests at 40 and wanders by 8, and has no steps yet.
pub fn shaky_grip(high: Int = 300) -> Bench {
  var board = Bench {}
  board.sensor("grip", 20, high, rest: 40, device: up_to(1023), tremor: 8)
  board
}

// On that grip, `item` fires from `level` up.
pub fn item_grip(level: Int, high: Int = 300) -> Bench {
  var board = shaky_grip(high)
  board.button("item", "grip", level)
  board
}

// Adds an action that fires from `low` up to just under `high`.
pub fn Bench.band(edit self, name: Name, input: Name, low: Int, high: Int) {
  @step("{name}_on", threshold(low), [input])
  @step("{name}_off", threshold(high), [input])
  @step(name, combine(:difference), ["{name}_on", "{name}_off"])
  @action(name)
}

// `left` takes a roll that's out of reach, and `item` fires at rest.
pub fn roll_and_grip() -> Bench {
  var board = shaky_grip()
  board.sensor("roll", -10, 25, device: either_way(90), tremor: 3)
  board.button("right", "roll", 15)
  board.step("flipped", :flip, ["roll"])
  board.button("left", "flipped", 15)
  board.button("item", "grip", 30)
  board
}

// `lift` and `pull` are both out of reach, and need different levels of the step `lift`.
pub fn lift_and_pull() -> Bench {
  var board = Bench {}
  for name in ["left", "right"] { board.sensor(name, 0, 30, device: up_to(100)) }
  board.step("both", combine(:sum), ["left", "right"])
  board.button("lift", "both", 100)
  board.step("firm", threshold(11), ["right"])
  board.step("pull", combine(:difference), ["lift", "firm"])
  board.action("pull")
  board
}

// Two 24-bit cells that rest at 0, and have no steps yet.
fn two_cells(tremor: Int, high: Int = 8_000_000) -> Bench {
  var board = Bench {}
  for name in ["a", "b"] {
    board.sensor(name, 0, high, device: up_to(most_of_24_bits), tremor: tremor)
  }

  board
}

// `go` fires when `b` is pressed harder than `a`, by `level` or more.
pub fn harder(level: Int = 17, tremor: Int = 8) -> Bench {
  var board = two_cells(tremor)
  board.step("top", combine(:max), ["a", "b"])
  board.step("excess", combine(:difference), ["top", "a"])
  board.button("go", "excess", level)
  board
}

// Adds a signal that's 0 until its input passes `zone`, either way.
pub fn Bench.dead_zone(edit self, name: Name, input: Name, zone: Int) {
  @step("{name}_slack", limit(-zone, zone), [input])
  @step(name, combine(:difference), [input, "{name}_slack"])
}

// `go` fires when either axis of a 16-bit stick passes 3,000.
pub fn stick(tremor: Int = 150, range: Int = 12_000) -> Bench {
  var board = Bench {}
  for name in ["x", "y"] {
    board.sensor(name, -range, range, device: signed(bits: 16), tremor: tremor)
    board.dead_zone("past_{name}", name, 3_000)
  }

  board.step("either", combine(:max), ["past_x", "past_y"])
  board.button("go", "either", 1)
  board
}

// `right` fires when `a` is more than `zone` above `b`.
pub fn cells_with_dead_zone(zone: Int, high: Int) -> Bench {
  var board = two_cells(tremor: 8, high: high)
  board.step("lean", combine(:difference), ["a", "b"])
  board.dead_zone("beyond", "lean", zone)
  board.button("right", "beyond", 1)
  board
}

// ## Sums that bounds can't settle

// Adds the sensors `x` and `y`, which go up to `most`, and the signal `even`, which is 2x + 2y.
pub fn Bench.even_sum(edit self, most: Int, tremor: Int = 0) {
  for name in ["x", "y"] {
    @sensor(name, 0, most, device: up_to(most), tremor: tremor)
    @step("twice_{name}", scale(200), [name])
  }

  @step("even", combine(:sum), ["twice_x", "twice_y"])
}

// Adds the action `odd`, which needs that sum to be odd. Nothing fires it, but there are too many
// readings for the search to show that.
pub fn Bench.undecidable_action(edit self, tremor: Int = 0) {
  @even_sum(100_000_000, tremor)
  @band("odd", "even", 100_000_001, 100_000_002)
}

// ## Balance boards

pub const cell_names: List<Name> = ["nw", "ne", "sw", "se"]

pub table Side | one: Str | other: Str {
  north        | "nw"     | "ne"
  east         | "ne"     | "se"
  south        | "sw"     | "se"
  west         | "nw"     | "sw"
}

fn Side.opposite(self) -> Side { Side.all[(Int(self) + 2) % 4] }

// A load cell at each corner, which rests in the middle of its practice range. It has no steps yet.
pub fn balance_board(
  low: Int,
  high: Int,
  tremor: Int = 0,
  device: Range = up_to(most_of_24_bits),
) -> Bench {
  var board = Bench {}
  for name in cell_names {
    board.sensor(name, low, high, (low + high) / 2, device, tremor)
  }

  board
}

// No shake reaches the end of a device, so a lean always wanders by four tremors each way. Each
// cell can move at least 6 million from rest.
pub fn roomy_board(tremor: Int) -> Bench { balance_board(tremor, most_of_24_bits - tremor, tremor) }

// Adds a signal such as `northward`: the load on that side, less the load on the opposite one. With
// a `percent`, each side is scaled first, and so 50 compares their averages.
pub fn Bench.lean(edit self, toward: Side, percent: Int? = none) {
  var loads = List<Name>()
  for side in [toward, toward.opposite()] {
    var load: Name = "{toward.name}ward_{side.name}"
    @step(load, combine(:sum), [side.one, side.other])
    if percent is some(by) {
      @step("{load}_scaled", scale(by), [load])
      load = "{load}_scaled"
    }

    loads.push(load)
  }

  @step("{toward.name}ward", combine(:difference), loads)
}

// Adds each of these leans, and an action such as `north` that fires from `level` up.
pub fn Bench.lean_buttons(edit self, sides: [Side], level: Int, percent: Int? = none) {
  for side in sides {
    @lean(side, percent)
    @button(side.name, "{side.name}ward", level)
  }
}
