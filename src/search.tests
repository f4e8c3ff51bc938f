import ./bench { Bench, combine, scale }
import ./model

fn outcome_for(board: Bench, visits: Int = 100_000) -> Outcome {
  rig = board.rig()
  var budget = Budget { visits }
  find(rig.circuit, rig.circuit.practice(), rig.actions.map(action => action.signal), edit budget)
}

test "the search agrees with trying every reading" (seed: u32) {
  board = model.random_bench(seed)
  examples = model.movements(board).filter(movement => movement.fired.size == board.actions.size)
  match outcome_for(board) {
    :found(readings) => expect examples.any(example => example.readings == readings)
    :impossible => expect examples.is_empty()
    :undecided => expect false
  }
}

// Its two actions both fire only if 2x + 2y is exactly `total`.
fn even_sum(total: Int, most: Int) -> Bench {
  var board = Bench {}
  for name in ["x", "y"] { board.sensor(name, 0, most, device: most) }
  for name in ["x", "y"] { board.step("twice_{name}", scale(200), [name]) }
  board.step("total", combine(:sum), ["twice_x", "twice_y"])
  board.step("flipped", :flip, ["total"])
  board.button("at_least", "total", total)
  board.button("at_most", "flipped", -total)
  board
}

test "a movement that needs a fraction of a reading doesn't count" {
  expect outcome_for(even_sum(100, most: 100)) is :found(_)
  expect outcome_for(even_sum(101, most: 100)) is :impossible
}

test "a search that runs out of budget doesn't guess" {
  expect outcome_for(even_sum(100_000_001, most: 100_000_000)) is :undecided
}

test "the closest example shares the movement between sensors" {
  rig = even_sum(100, most: 100).rig()
  var budget = Budget { visits: 100_000 }
  rest = [Span(0, 0), Span(0, 0)]
  expect find_closest(
    rig.circuit,
    rest,
    rig.circuit.practice(),
    [rig.actions[0].signal],
    edit budget,
  ) == :found([25, 25])
}
