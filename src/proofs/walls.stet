// Why a signal can't get past a level without some step that crosses it.
part of walls

// Whether no step inside both the shake and `ranges` crosses the edge.
spec fn is_uncrossed(circuit: Circuit, edge: Edge, center: [Int], ranges: [Span]) -> Bool {
  every from: [Int], to: [Int], at: Int {
    if is_within_both(circuit, center, ranges, from)
        and is_within_both(circuit, center, ranges, to)
        and is_step(from, to, at)
        and circuit.value(from, edge.signal) < edge.level {
      circuit.value(to, edge.signal) < edge.level
    }
  }
}

spec fn is_within_both(circuit: Circuit, center: [Int], ranges: [Span], readings: [Int]) -> Bool {
  circuit.is_in_shake(center, readings) and is_inside(readings, ranges)
}

// Walks to `to` one sensor at a time, and one unit at a time. Those before `at` are already there,
// and no sensor has as much as a billion to go.
proof fn stays_under(
  circuit: Circuit,
  edge: Edge,
  center: [Int],
  ranges: [Span],
  from: [Int],
  to: [Int],
  at: Int,
) {
  require is_uncrossed(circuit, edge, center, ranges)
  require is_within_both(circuit, center, ranges, from)
    and is_within_both(circuit, center, ranges, to)
  require 0 <= at <= from.size and every done in 0..at { from[done] == to[done] }
  require circuit.value(from, edge.signal) < edge.level
  decreases (from.size - at) * 1_000_000_000 + ((from.get(at) else 0) - (to.get(at) else 0)).abs()
  claim circuit.value(to, edge.signal) < edge.level

  if at == from.size { return }

  if from[at] == to[at] {
    stays_under(circuit, edge, center, ranges, from, to, at + 1)
    return
  }

  spec moved = if from[at] < to[at] { from[at] + 1 } else { from[at] - 1 }
  spec next = range_list(0, from.size).map(each => if each == at { moved } else { from[each] })
  prove is_step(from, next, at)
  prove is_within_both(circuit, center, ranges, next)
  stays_under(circuit, edge, center, ranges, next, to, at)
}
