import random { Rng }
import ./bench { Bench, combine, either_way }
import ./closest
import ./model
import ./names { Name }

fn outcome_for(board: Bench, visits: Int = 100_000) -> Outcome {
  rig = board.rig()
  var budget = Budget { visits }
  find(rig.circuit, rig.circuit.practice(), rig.actions.map(action => action.signal), edit budget)
}

test "the search agrees with trying every reading" (seed: u32) {
  board = model.random_bench(seed)
  examples = model.movements(board).filter(movement => movement.fired.size == board.actions.size)
  match outcome_for(board) {
    :found(readings) => expect examples.any(example => example.readings == readings)
    :impossible => expect examples.is_empty()
    :undecided => expect false
  }
}

// Its two actions both fire only if 2x + 2y is exactly `total`.
fn exact_total(total: Int, most: Int) -> Bench {
  var board = Bench {}
  board.even_sum(most)
  board.step("flipped", :flip, ["even"])
  board.button("at_least", "even", total)
  board.button("at_most", "flipped", -total)
  board
}

test "a movement that needs a fraction of a reading doesn't count" {
  expect outcome_for(exact_total(100, most: 100)) is :found(_)
  expect outcome_for(exact_total(101, most: 100)) is :impossible
}

test "a search that runs out of budget doesn't guess" {
  expect outcome_for(exact_total(100_000_001, most: 100_000_000)) is :undecided
}

test "the closest example shares the movement between sensors" {
  rig = exact_total(100, most: 100).rig()
  var budget = Budget { visits: 100_000 }
  rest = [Span(0, 0), Span(0, 0)]
  goals = [rig.actions[0].signal]
  expect closest.firing(rig.circuit, rest, rig.circuit.practice(), goals, edit budget)
    == :found([25, 25])
}

// ## Leans, whose answers can be worked out by hand

// Adds a button on the sum of the sensors, each times its weight of -1, 0 or 1. They're added in a
// random order and grouping.
fn Bench.weighted_button(edit self, name: Name, weights: [Int], level: Int, edit rng: Rng) {
  var terms = List<(Name, Int)>()
  for at, weight in weights {
    if weight != 0 { terms.push((@sensors[at].name, weight)) }
  }

  loop {
    rng.shuffle(edit terms)
    (first, sign) = terms.pop() else panic("a lean has a sensor")
    step: Name = "step{@steps.size}"
    if terms.pop() is some((second, other_sign)) {
      @step(step, combine(if sign == other_sign { :sum } else { :difference }), [first, second])
      terms.push((step, sign))
    } else if sign < 0 {
      @step(step, :flip, [first])
      terms.push((step, 1))
    } else {
      return @button(name, first, level)
    }
  }
}

fn Bench.most(self, weights: [Int]) -> Int {
  var total = 0
  for at, sensor in @sensors {
    total += max(weights[at] * sensor.practice.low, weights[at] * sensor.practice.high)
  }

  total
}

// Where two leans pull a sensor opposite ways, what one gains the other loses. So they fire
// together just if each of them, and their sum, can reach its level.
test "two leans on 24-bit load cells are decided, even at the edge of their reach" (seed: u32) {
  var rng = random.new(seed), board = Bench {}
  var one: List<Int> = [1], other: List<Int> = [-1]
  for _ in 0..=rng.below(5) {
    one.push(rng.below(3) - 1)
    other.push(rng.below(3) - 1)
  }

  for at in 0..one.size {
    (low, high) = (-rng.below(1 << 23), rng.below(1 << 23))
    board.sensor("cell{at}", low, high, device: either_way(1 << 23))
  }

  most_of_both = board.most(List.filled_by(one.size, at => one[at] + other[at]))
  level = rng.below(board.most(one) + 1)
  other_level = most_of_both - level + each(0, 1)
  board.weighted_button("one", one, level, edit rng)
  board.weighted_button("other", other, other_level, edit rng)
  if other_level <= board.most(other) and level + other_level <= most_of_both {
    expect outcome_for(board) is :found(_)
  } else {
    expect outcome_for(board) is :impossible
  }
}

test "comparing sums doesn't use up the budget of an action that needs dozens of them" {
  var board = Bench {}
  for at in 0..16 {
    board.sensor("cell{at}", 0, 1 << 23, device: either_way(1 << 23))
  }

  for at in 0..24 {
    board.step("sum{at}", combine(:sum), ["cell{at % 16}", "cell{(at + 1 + at / 16) % 16}"])
    board.button("press{at}", "sum{at}", 1 << 20)
  }

  expect outcome_for(board, visits: 500_000) is :found(_)
}

test "a sum may be doubled more often than its weight could be" {
  var board = Bench {}
  board.sensor("grip", 0, 50)
  board.step("held", bench.limit(0, 0), ["grip"])
  for at in 0..100 {
    last = copy board.steps[at].name
    board.step("doubled{at}", combine(:sum), [last, last])
  }

  board.step("twice", combine(:sum), ["grip", "grip"])
  board.step("total", combine(:sum), ["doubled99", "twice"])
  board.button("lift", "total", 10)
  expect outcome_for(board) is :found(_)
}
