// Copies of a circuit that are changed or cut down for some search.
part of circuits

// Returns a copy in which the threshold that puts out `signal` has another level.
pub fn Circuit.with_level(self, signal: Size, level: Level) -> Circuit {
  require @is_threshold(signal)
  claim result.sensors == @sensors and result.gates.size == @gates.size
  claim every at, gate in @gates {
    result.gates[at]
      == if @sensors.size + at == signal {
        Gate { ..gate, adjustment: :threshold(Threshold { level }) }
      } else {
        gate
      }
  }

  var changed = copy self
  changed.gates[signal - @sensors.size].adjustment = :threshold(Threshold { level })
  changed
}

pub fn Circuit.without_tremor(self) -> Circuit {
  claim result.is_stilled(self)

  Circuit { sensors: @sensors.map(sensor => Sensor { ..sensor, tremor: 0 }), gates: @gates }
}

// ## Copies that renumber signals
// A cone and an excerpt both have just the gates that feed a goal.
//
// The search for a hold uses a cone. It keeps every sensor in its place, so that a center means the
// same in the cone as in the whole, and is given the same ranges.
//
// The search at rest uses an excerpt, because nothing else in a setup may affect how far it gets.
// Spare sensors would cost it work, and a spare step that repeats one of the goal's can change the
// order of its gates. So an excerpt drops those sensors, and is told what order to use.

// Returns a copy with just the gates that feed the goal, and the goal's signal in it.
pub fn Circuit.cone(self, goal: Size) -> (Circuit, Size) {
  claim result.0.sensors == @sensors and result.1 < result.0.signal_count()
  claim every readings: [Int] { result.0.value(readings, result.1) == @value(readings, goal) }

  feeds_goal = @upstream([goal])
  var copier = Copier(self, signals_in(0, @sensors.size))
  copier.copy_gates(self, signals_in(0, @signal_count()).filter(signal => feeds_goal[signal]))
  copied = copier.place_of(goal)
  (copier.circuit, copied)
}

// One signal's part of a circuit. `sources` says where each of its sensors is in the whole.
pub data Excerpt { circuit: Circuit, goal: Size, sources: List<Size> }

// Whether `own` has the readings of its sensors, out of those for the whole circuit.
pub spec fn Excerpt.picks(self, own: [Int], readings: [Int]) -> Bool {
  are_picked(own, readings, @sources)
}

spec fn are_picked(own: [Int], readings: [Int], sources: [Size]) -> Bool {
  every at, source in sources { own.get(at) == readings.get(source) }
}

// `order` has to list each gate that feeds the goal, after its inputs.
pub fn Circuit.excerpt(self, goal: Size, order: [Size]) -> Excerpt {
  claim result.circuit.sensors.size == result.sources.size
  claim every at, source in result.sources {
    @sensors.get(source) == result.circuit.sensors[at]
      and every earlier in 0..at { result.sources[earlier] < source }
  }

  claim every own: [Int], readings: [Int] {
    if result.picks(own, readings) {
      result.circuit.value(own, result.goal) == @value(readings, goal)
    }
  }

  feeds_goal = @upstream([goal])
  var sources = List<Size>()
  for at in 0..@sensors.size {
    if feeds_goal[at] { sources.push(at) }
  }

  var copier = Copier(self, sources)
  copier.copy_gates(self, order)
  copied = copier.place_of(goal)
  Excerpt { circuit: copier.circuit, goal: copied, sources }
}

// Returns a copy with one more sensor, whose reading is the level of the threshold that puts out
// `signal`, and the signal that `goal` has in it. The new sensor has no tremor and no real ranges.
pub fn Circuit.with_dial(self, signal: Size, goal: Size) -> (Circuit, Size) {
  require @is_threshold(signal)

  (dial, nothing) = (@sensors.size, Range { low: 0, high: 0 })
  var copier = Copier(self, signals_in(0, @sensors.size))
  copier.circuit.sensors.push(Sensor { name: "dial", device: nothing, practice: nothing, rest: 0 })
  copier.copy_gates(self, signals_in(0, signal))

  input = copier.place_of(@gates[signal - @sensors.size].first)
  margin = copier.circuit.append(:combine(Combine { using: :difference }), input, dial)
  copier.places[signal] = copier.circuit.append(:threshold(Threshold { level: 0 }), margin, margin)

  copier.copy_gates(self, signals_in(signal, @signal_count()))
  copied = copier.place_of(goal)
  (copier.circuit, copied)
}

fn signals_in(first: Size, end: Size) -> List<Size> {
  List.filled_by(end - first, at => Size(first + at))
}

// A copy that's being made. `places` has each of the original's signals that's in it so far.
type Copier { circuit: Circuit, places: List<Size?> }

// Whether each signal that has been copied has its value in `whole`.
spec fn Copier.is_faithful(self, whole: Circuit, sources: [Size]) -> Bool {
  every signal, place in @places {
    if place is some(copied) {
      copied < @circuit.signal_count() and every own: [Int], readings: [Int] {
        if are_picked(own, readings, sources) {
          @circuit.value(own, copied) == whole.value(readings, signal)
        }
      }
    }
  }
}

// Begins with the sensors at these positions.
fn Copier.new(whole: Circuit, sources: [Size]) -> Copier {
  claim result.circuit.gates.is_empty() and result.is_faithful(whole, sources)
  claim result.circuit.sensors == sources.map(at => whole.sensors[at])

  sensors = sources.map(at => whole.sensors[at])
  var places: List<Size?> = List.filled(whole.signal_count(), none)
  for place, source in sources { places[source] = place }

  Copier { circuit: Circuit(sensors), places }
}

// Copies the gates that put out these signals, in this order. It skips any that it has already.
fn Copier.copy_gates(edit self, whole: Circuit, signals: [Size]) {
  claim @circuit.sensors == old @circuit.sensors
  claim every sources: [Size] {
    if (old self).is_faithful(whole, sources) { @is_faithful(whole, sources) }
  }

  for signal in signals {
    if @places[signal] is not none { continue }
    gate = whole.gates[signal - whole.sensors.size]
    (first, second) = (@place_of(gate.first), @place_of(gate.second))
    spec before = @circuit
    @places[signal] = @circuit.append(gate.adjustment, first, second)
    proof later_gates_change_nothing(before, @circuit)
  }
}

fn Copier.place_of(self, signal: Size) -> Size {
  @places[signal] else panic("a signal is copied before it's used")
}
