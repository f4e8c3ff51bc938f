// Repeats a search in smaller and smaller ranges, to find the least movement that will do.
import ./budgets { Budget }
import ./circuits { Circuit, is_inside }
import ./narrowing
import ./search { Outcome }
import ./spans { Span }

// Looks for the readings in `outer` that fire all the goals and are closest to `inner`.
pub fn firing(
  circuit: Circuit,
  inner: [Span],
  outer: [Span],
  goals: [Size],
  edit budget: Budget,
) -> Outcome {
  claim if result is :found(readings) {
    is_inside(readings, outer) and circuit.fires_all(readings, goals)
  }

  claim if result is :impossible { not circuit.can_fire(outer, goals) }

  find(inner, outer, edit budget, (ranges, part) => search.find(circuit, ranges, goals, edit part))
}

// Returns what `look` finds in `outer`, as close to `inner` as the budget lets it get. It draws in
// the furthest sensor first, and then each that needn't be as far out as that.
pub fn find(
  inner: [Span],
  outer: [Span],
  edit budget: Budget,
  look: fn([Span], edit Budget) -> Outcome,
) -> Outcome {
  outcome = look(outer, edit budget)
  :found(first) = outcome else return outcome
  var best = first, allowed = copy outer
  for group in groups_to_draw_in(outer.size) {
    invariant allowed.size == outer.size and narrowing.is_within(allowed, outer)

    var margins = Span(0, stretch(best, inner, group) - 1)
    while not margins.is_empty() {
      ranges = drawn_in(allowed, inner, group, margins.middle())
      if budget.probe(part => look(ranges, edit part)) is :found(closer) {
        best = closer
        margins.high = stretch(best, inner, group) - 1
      } else {
        margins.low = margins.middle() + 1
      }
    }

    allowed = drawn_in(allowed, inner, group, stretch(best, inner, group))
  }

  :found(best)
}

// All the sensors together, and then each by itself.
fn groups_to_draw_in(sensor_count: Size) -> List<Span> {
  var groups: List<Span> = [Span(0, sensor_count - 1)]
  for at in 0..sensor_count { groups.push(Span(at, at)) }
  groups
}

// How far the group's furthest reading is outside `inner`.
fn stretch(readings: [Int], inner: [Span], group: Span) -> Int {
  var most = 0
  for at in group.low..=group.high {
    most = max(most, max(inner[at].low - readings[at], readings[at] - inner[at].high))
  }

  most
}

// Keeps the group's ranges within `margin` of `inner`.
fn drawn_in(ranges: [Span], inner: [Span], group: Span, margin: Int) -> List<Span> {
  claim result.size == ranges.size and narrowing.is_within(result, ranges)

  var closer = copy ranges
  for at in group.low..=group.high { closer[at] = closer[at].intersect(inner[at].widened(margin)) }
  closer
}
