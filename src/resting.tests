import random { Rng }
import ./bench { Bench }
import ./designs { Action, Step }
import ./model
import ./spans

// Adds sensors, steps and actions that feed nothing that was there. A step may repeat a later one,
// and so be wired to the same signal.
fn cluttered(take board: Bench, edit rng: Rng) -> Bench {
  for at in 0..rng.below(3) {
    board.sensor("spare{at}", -9, 9, tremor: rng.below(3))
    board.button("spare_on{at}", "spare{at}", rng.below(9))
    spare = board.sensors.remove(board.sensors.size - 1)
    board.sensors.insert(rng.below(board.sensors.size + 1), spare)
  }

  for at in 0..rng.below(6) {
    twin = Step { ..board.steps[rng.below(board.steps.size)], name: "twin{at}" }
    last_input = board.steps.find_last_where(step => twin.inputs.has(step.name)) else -1
    board.actions.push(Action { name: twin.name, signal: twin.name })
    board.steps.insert(last_input + 1, twin)
    rng.shuffle(edit board.steps[last_input + 1].inputs)
  }

  board
}

// The least work with which the action is found to be quiet, or none if it isn't.
fn work_to_clear(board: Bench, at: Size) -> Int? {
  rig = board.rig()
  var least: Int? = none, untried = spans.Span(1, most_visits)
  while not untried.is_empty() {
    var budget = Budget { visits: untried.middle() }
    if decide(rig.circuit, rig.actions[at], edit budget) is :impossible {
      least = untried.middle()
      untried.high = untried.middle() - 1
    } else {
      untried.low = untried.middle() + 1
    }
  }

  least
}

// If it took any more or less, then some harder action would be cleared in just one of the two.
test "what doesn't feed an action changes nothing about its search at rest" (seed: u32) {
  var rng = random.new(u64(seed) + 2)
  still = each(model.random_bench(seed, device: 60), model.random_logic(seed))
  alone = each(model.shaken(still, seed, most: 40), still)
  beside = cluttered(alone, edit rng)
  for at in 0..alone.actions.size { expect work_to_clear(beside, at) == work_to_clear(alone, at) }
}
