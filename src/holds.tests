import random { Rng }
import tasks
import ./bench { Bench, balance_board, combine, most_of_24_bits, roomy_board, threshold, up_to }
import ./model { any_size }
import ./reach

// A report on so few actions gives each more than this.
fn hold_of(board: Bench) -> Outcome {
  rig = board.rig()
  var budget = Budget { visits: 10_000_000 }
  reach.gentlest_hold(rig.circuit, rig.actions[rig.actions.size - 1].signal, edit budget)
}

// How far its furthest sensor is from rest, or none if it's shown that it can't be held.
fn stretch_of(board: Bench) -> Int? {
  match hold_of(board) {
    :found(center) =>
      List.filled_by(center.size, at => (center[at] - board.sensors[at].rest).abs()).max()
    :impossible => none
    :undecided => panic("it's undecided")
  }
}

test "a band on a grip is held just if it's wider than the shake" (seed: u32) {
  var rng = random.new(seed), board = Bench {}
  (tremor, level) = (any_size(edit rng, 24), 1 + rng.below(50_000_000))
  (extra, stretch) = each((0, none), (1, some(level + tremor)))
  board.sensor("grip", 0, 90_000_000, device: up_to(100_000_000), tremor: tremor)
  board.band("walk", "grip", level, level + 2 * tremor + extra)
  expect stretch_of(board) == stretch
}

test "a band on a lean is held just if it's wider than the shake, however it's wired" (seed: u32) {
  var rng = random.new(seed)
  (tremor, level) = (any_size(edit rng, 21), any_size(edit rng, 23))
  (extra, stretch) = each((0, none), (1, some(level.ceil_div(4) + tremor)))
  end = level + 8 * tremor + extra
  var board = roomy_board(tremor)
  board.lean(:north)
  board.band("band", "northward", level, end)
  expect stretch_of(board) == stretch

  board.lean(:south)
  board.step("under", threshold(1 - end), ["southward"])
  board.step("between", combine(:min), ["band_on", "under"])
  board.action("between")
  expect stretch_of(board) == stretch
}

test "a band on a lean is decided where the board's sides are averaged" (seed: u32) {
  var rng = random.new(seed)
  (tremor, level, extra) = (any_size(edit rng, 21), any_size(edit rng, 22), each(0, 1))
  var board = roomy_board(tremor)
  board.lean(:north, percent: 50)
  board.band("band", "northward", level, level + 4 * tremor + extra)
  expect (stretch_of(board) is none) == (extra == 0)
}

test "a band that's too narrow elsewhere can be held where the devices cut the shake short" {
  (end, hold) = each((3_001, Outcome.found([0, 0, 0, 0])), (3_000, :impossible))
  var board = balance_board(0, 400_000, tremor: 1_500)
  board.lean(:north)
  board.band("level", "northward", -3_000, end)
  expect hold_of(board) == hold
}

test "a band on a lean is decided near the devices' ends too" (seed: u32) {
  var rng = random.new(seed)
  (tremor, level) = (any_size(edit rng, 22), any_size(edit rng, 24))
  var board = balance_board(0, each(max(400_000, 2 * tremor), most_of_24_bits), tremor)
  board.lean(:north)
  board.band("band", "northward", level, level + 4 * tremor + rng.below(4 * tremor + 2))
  expect hold_of(board) is not :undecided
}

// Two neighboring leans add up to twice the difference between two corners.
test "a diagonal lean is held as near to rest as it can be" (seed: u32) {
  var rng = random.new(seed)
  (tremor, level) = (any_size(edit rng, 20), any_size(edit rng, 22))
  var board = roomy_board(tremor)
  board.lean(:north)
  board.lean(:east)
  for name in ["northward", "eastward"] { board.button("{name}_on", name, level) }
  board.step("diagonal", combine(:min), ["northward_on", "eastward_on"])
  board.action("diagonal")
  expect stretch_of(board) == some(level.ceil_div(2) + 2 * tremor)
}

// With a level of 1, only an exact balance misses.
test "a lean either way is held clear of the dead zone, however thin that is" (seed: u32) {
  var rng = random.new(seed)
  (tremor, level) = (any_size(edit rng, 21), each(1, any_size(edit rng, 22)))
  var board = roomy_board(tremor)
  board.lean(:north)
  board.lean(:south)
  for name in ["northward", "southward"] { board.step("{name}_on", threshold(level), [name]) }
  board.step("either", combine(:max), ["northward_on", "southward_on"])
  board.action("either")
  expect stretch_of(board) == some(level.ceil_div(4) + tremor)

  board.step("size", combine(:max), ["northward", "southward"])
  board.button("far_enough", "size", level)
  expect stretch_of(board) == some(level.ceil_div(4) + tremor)
}

// Each band is too narrow by itself, and both ends of a shake can be in one band or the other.
test "two bands on a lean can be held only if there's no gap between them" (seed: u32) {
  var rng = random.new(seed)
  (tremor, level, gap) =
    (any_size(edit rng, 20), any_size(edit rng, 22), each(0, 1, 1 + rng.below(1000)))
  middle = level + 6 * tremor
  var board = roomy_board(tremor)
  board.lean(:north)
  board.band("low", "northward", level, middle)
  board.band("high", "northward", middle + gap, middle + gap + 6 * tremor)
  board.step("either", combine(:max), ["low", "high"])
  board.action("either")
  expect stretch_of(board) == if gap == 0 { some(level.ceil_div(4) + tremor) } else { none }
}

test "a lean along either of two axes is decided" (seed: u32) {
  var rng = random.new(seed)
  (tremor, level) = (any_size(edit rng, 21), any_size(edit rng, 22))
  var board = roomy_board(tremor)
  board.lean(:north)
  board.lean(:east)
  for name in ["northward", "eastward"] { board.step("{name}_on", threshold(level), [name]) }
  board.step("either", combine(:max), ["northward_on", "eastward_on"])
  board.action("either")
  expect stretch_of(board) is some(stretch) and stretch <= level.ceil_div(4) + tremor
}

// ## However hard it is

// Up to 16 cells of 24 bits.
fn many_cells(tremor: Int, edit rng: Rng) -> Bench {
  var board = Bench {}
  for at in 0..2 + rng.below(15) {
    board.sensor("cell{at}", 0, 8_000_000, device: up_to(most_of_24_bits), tremor: tremor)
  }

  board
}

// Searches with the memory that a request has, and returns the work that it took.
fn work_on_hold(board: Bench, visits: Int) -> Int {
  rig = board.rig()
  tasks.isolated(limits: tasks.Limits { memory: 256 << 20 }, () => {
    var budget = Budget { visits }
    _ = decide(rig.circuit, rig.signals["go"], edit budget)
    visits - budget.visits
  })
}

// Where a cell is compared with a step that it feeds, bounds close in by a few readings at a time.
// No report gives one question as much work as this.
test "the search for a hold fits in a request, however little each split gains" (seed: u32) {
  set_time_limit(120s)
  var rng = random.new(seed)
  tremor = any_size(edit rng, 6)
  var board = many_cells(tremor, edit rng)
  if rng.below(2) == 0 {
    board.step("top", combine(:max), ["cell0", "cell1"])
    board.step("excess", combine(:difference), ["top", "cell0"])
  } else {
    board.step("bottom", combine(:min), ["cell0", "cell1"])
    board.step("excess", combine(:difference), ["cell0", "bottom"])
  }

  level = any_size(edit rng, 14)
  board.band("go", "excess", level, level + 4 * tremor + any_size(edit rng, 20))
  _ = work_on_hold(board, visits: 60_000_000)
}

// Each rung has an edge at each maximum, and so there are up to a thousand walls to look for.
test "a hold's search stops soon after its work runs out, however many edges it has" (seed: u32) {
  var rng = random.new(seed)
  tremor = 50 + any_size(edit rng, 18)
  var board = many_cells(tremor, edit rng)
  cell = board.sensors[rng.below(board.sensors.size)].name
  board.band("narrow", cell, 2 * tremor, 2 * tremor + 1)
  board.band("wide", cell, 5 * tremor, 7 * tremor + 1)
  board.step("band", combine(:max), ["narrow", "wide"])
  board.step("top0", combine(:max), [cell, cell])
  depth = rng.below(40)
  for at in 0..depth {
    board.step("top{at + 1}", combine(:max), ["top{at}", "top{at}"])
  }

  board.step("count0", threshold(0), [cell])
  rungs = rng.below(40)
  for at in 0..rungs {
    board.step("rung{at}", threshold(6 * tremor + at), ["top{depth}"])
    board.step("count{at + 1}", combine(:sum), ["count{at}", "rung{at}"])
  }

  board.step("go", combine(:min), ["band", "count{rungs}"])
  visits = any_size(edit rng, 18) + 20_000
  expect work_on_hold(board, visits) < visits + 100_000
}
