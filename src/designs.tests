import ./bench { Bench, combine, either_way, scale, tilt_board }
import ./model

test "readings are followed through chains to actions" {
  rig = tilt_board(-20, 20).rig()
  expect rig.circuit.run([15]) == [15, 30, 1, -15, 0]
  expect rig.fired([15]) == ["right"] and rig.fired([-30]) == ["left"]
  expect rig.fired([14]).is_empty() and rig.fired([-29]).is_empty()
}

test "a step's own level replaces its stage's" {
  var board = tilt_board(-20, 20)
  board.steps[3].level = 5
  expect board.rig().fired([-5]) == ["left"]
}

test "each named signal has the model's value" (seed: u32) {
  board = model.random_bench(seed, device: 3, most_sensors: 2)
  rig = board.rig()
  for movement in model.movements(board, on_device: true) {
    values = rig.circuit.run(movement.readings)
    expect Map.of_pairs(rig.signals.map((name, signal) => (name, values[signal])))
      == model.values(board, movement.readings)
    expect rig.fired(movement.readings) == movement.fired
  }
}

fn refusal(change: fn(edit Bench)) -> Text {
  var board = tilt_board(-20, 20)
  change(edit board)
  _ = board.rig() catch e { return "{e.name} {e.mistake.name}" }
  "accepted"
}

test "a miswired design is refused, with the name that's at fault" {
  expect refusal(board => board.sensor("tilt", 0, 1)) == "tilt repeated_name"
  expect refusal(board => board.step("tilt", :flip, ["tilt"])) == "tilt repeated_name"
  expect refusal(board => board.action("left")) == "left repeated_name"
  expect refusal(board => board.action("jump")) == "jump unknown_signal"
  expect refusal(board => board.step("echo", :flip, ["echo"])) == "echo unknown_signal"
  expect refusal(board => board.steps[0].inputs = ["left"]) == "left unknown_signal"
  expect refusal(board => board.steps[0].stage = 99) == "doubled unknown_stage"
  expect refusal(board => board.steps[0].inputs = []) == "doubled wrong_inputs"
  expect refusal(board => board.step("both", combine(:sum), ["tilt"])) == "both wrong_inputs"
  expect refusal(board => board.steps[0].level = 1) == "doubled not_a_threshold"
  expect refusal(board => board.intended_pairs.push(("left", "up"))) == "up unknown_action"
  expect refusal(board => board.intended_pairs.push(("left", "left"))) == "left paired_with_itself"
}

test "a signal can't grow to a trillion anywhere in the device's range" {
  var board = Bench {}
  board.sensor("load", 0, 1, device: either_way(100_000_000))
  board.step("large", scale(10_000), ["load"])
  board.action("large")
  expect board.rig().circuit.run([100_000_000])[1] == 10_000_000_000
  board.step("huge", scale(10_000), ["large"])
  expect board.rig() fails Miswired { name: "huge", mistake: :too_large }
}
