// Repeats a search in smaller and smaller ranges, to find the least movement that will do.
import ./budgets { Budget }
import ./circuits { Circuit, is_inside }
import ./holds
import ./narrowing
import ./search { Outcome }
import ./spans { Span }

pub type Aim = fire([Size]) | fire_by_splitting([Size]) | hold(Size)

pub spec fn Aim.is_met(self, circuit: Circuit, readings: [Int]) -> Bool {
  match self {
    :fire(goals) | :fire_by_splitting(goals) => circuit.fires_all(readings, goals)
    :hold(signal) => if circuit.is_in_practice(readings) { circuit.is_held_at(readings, signal) }
  }
}

pub spec fn Aim.is_beyond(self, circuit: Circuit, ranges: [Span]) -> Bool {
  match self {
    :fire(goals) | :fire_by_splitting(goals) => not circuit.can_fire(ranges, goals)
    :hold(signal) => every center: [Int] {
      if is_inside(center, ranges) { not circuit.is_held_at(center, signal) }
    }
  }
}

fn Aim.find(self, circuit: Circuit, ranges: [Span], edit budget: Budget) -> Outcome {
  claim if result is :found(readings) { is_inside(readings, ranges) and @is_met(circuit, readings) }
  claim if result is :impossible { @is_beyond(circuit, ranges) }

  match self {
    :fire(goals) => search.find(circuit, ranges, goals, edit budget)
    :fire_by_splitting(goals) => search.by_splitting(circuit, ranges, goals, edit budget)
    :hold(signal) => holds.find(circuit, ranges, signal, edit budget)
  }
}

// Returns readings in `outer` that are as close to `inner` as the budget lets it find. It draws in
// the furthest sensor first, and then each that needn't be as far out as that.
pub fn find(
  circuit: Circuit,
  inner: [Span],
  outer: [Span],
  aim: Aim,
  edit budget: Budget,
) -> Outcome {
  claim if result is :found(readings) {
    is_inside(readings, outer) and aim.is_met(circuit, readings)
  }

  claim if result is :impossible { aim.is_beyond(circuit, outer) }

  outcome = aim.find(circuit, outer, edit budget)
  :found(first) = outcome else return outcome
  var best = first, allowed = copy outer
  for group in groups_to_draw_in(outer.size) {
    var margins = Span(0, stretch(best, inner, group) - 1)
    while not margins.is_empty() {
      ranges = drawn_in(allowed, inner, group, margins.middle())
      if budget.probe(part => aim.find(circuit, ranges, edit part)) is :found(closer) {
        best = closer
        margins.high = stretch(best, inner, group) - 1
      } else {
        margins.low = margins.middle() + 1
      }
    }

    allowed = drawn_in(allowed, inner, group, stretch(best, inner, group))
  }

  :found(best)
}

// All the sensors together, and then each by itself.
fn groups_to_draw_in(sensor_count: Size) -> List<Span> {
  var groups: List<Span> = [Span(0, sensor_count - 1)]
  for at in 0..sensor_count { groups.push(Span(at, at)) }
  groups
}

// How far the group's furthest reading is outside `inner`.
fn stretch(readings: [Int], inner: [Span], group: Span) -> Int {
  var most = 0
  for at in group.low..=group.high {
    most = max(most, max(inner[at].low - readings[at], readings[at] - inner[at].high))
  }

  most
}

// Keeps the group's ranges within `margin` of `inner`.
fn drawn_in(ranges: [Span], inner: [Span], group: Span, margin: Int) -> List<Span> {
  claim result.size == ranges.size and narrowing.is_within(result, ranges)

  var closer = copy ranges
  for at in group.low..=group.high { closer[at] = closer[at].intersect(inner[at].widened(margin)) }
  closer
}
