import ./bench { Bench, combine, limit, tilt_board }
import ./model { Movement }

test "an unreachable action comes with the movement that it would take" {
  [right, left] = examine(tilt_board(-20, 20).rig()).actions else panic("it has two")
  expect right.outcome == :found([15]) and right.needs == some([Span(15, 100)])
  expect left.outcome is :impossible and left.needs == some([Span(-100, -30)])
  expect left.nearest == some([-30])
}

test "a limit can put an action beyond any movement" {
  var board = tilt_board(-100, 100)
  board.step("capped", limit(0, 10), ["tilt"])
  board.button("jump", "capped", 11)
  jump = examine(board.rig()).actions[2]
  expect jump.outcome is :impossible and jump.needs is none and jump.nearest is none
}

fn Bench.lean(edit self, name: Str, toward: [Str], away: [Str], level: Int) {
  @step("{name}_toward", combine(:sum), [toward[0], toward[1]])
  @step("{name}_away", combine(:sum), [away[0], away[1]])
  @step("{name}_lean", combine(:difference), ["{name}_toward", "{name}_away"])
  @button(name, "{name}_lean", level)
}

test "on a board with four 16-bit load cells, only the diagonal leans fire together" {
  var board = Bench {}
  for corner in ["nw", "ne", "sw", "se"] {
    board.sensor(corner, 0, 30_000, rest: 15_000, device: 32_767)
  }

  board.lean("north", ["nw", "ne"], ["sw", "se"], 5_000)
  board.lean("south", ["sw", "se"], ["nw", "ne"], 5_000)
  board.lean("east", ["ne", "se"], ["nw", "sw"], 5_000)
  board.lean("west", ["nw", "sw"], ["ne", "se"], 5_000)
  found = examine(board.rig())
  expect found.actions[0].outcome == :found([16_250, 16_250, 13_750, 13_750])
  expect found.pairs.map(each => each.outcome is :impossible)
    == [true, false, false, false, false, true]
  expect found.pairs.count(each => each.outcome is :found(_)) == 4
}

test "two copies of a chain are seen to carry the same signal" {
  var board = Bench {}
  for corner in ["nw", "ne", "sw", "se"] { board.sensor(corner, 0, 30_000, device: 32_767) }
  board.lean("north", ["nw", "ne"], ["sw", "se"], 1)
  board.lean("south", ["se", "sw"], ["ne", "nw"], 1)
  expect examine(board.rig(), visits: 1_000_000).pairs[0].outcome is :impossible
}

fn expect_agrees(outcome: Outcome, board: Bench, examples: [Movement]) {
  if examples.is_empty() {
    expect outcome is :impossible
    return
  }

  :found(readings) = outcome else panic("an example was missed")
  expect examples.any(example => example.readings == readings)
  expect examples.all(example => effort(board, readings) <= effort(board, example.readings))
}

fn effort(board: Bench, readings: [Int]) -> Int {
  var most = 0
  for at, sensor in board.sensors { most = max(most, (readings[at] - sensor.rest).abs()) }
  most
}

test "the findings agree with trying every reading" (seed: u32) {
  board = model.random_bench(seed)
  (found, movements) = (examine(board.rig()), model.movements(board))
  on_device = model.movements(board, on_device: true)
  at_rest = model.fired(board, board.sensors.map(sensor => Int(sensor.rest)))
  var pair_count = 0
  for at, action in board.actions {
    finding = found.actions[at]
    examples = movements.filter(movement => movement.fired.has(action.name))
    expect finding.action.name == action.name
    expect_agrees(finding.outcome, board, examples)
    expect finding.fires_at_rest == at_rest.has(action.name)
    expect (finding.nearest is not none)
      == (examples.is_empty() and on_device.any(movement => movement.fired.has(action.name)))

    for other in board.actions[at + 1..] {
      if board.intended_pairs.has((other.name, action.name)) { continue }
      pair = found.pairs[pair_count]
      pair_count += 1
      expect pair.pair.first.name == action.name and pair.pair.second.name == other.name
      expect_agrees(
        pair.outcome,
        board,
        examples.filter(movement => movement.fired.has(other.name)),
      )
    }
  }

  expect found.pairs.size == pair_count
}
