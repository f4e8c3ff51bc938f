import ./bench { Bench, combine, tilt_board }

fn sensor_bounds(board: Bench, actions: [Str]) -> List<Span>? {
  rig = board.rig()
  goals = actions.map(name => rig.signals.get(name) else panic("it's a signal"))
  var budget = Budget { visits: 1_000 }
  bounds = try work_backward(rig.circuit, rig.circuit.practice(), goals, edit budget)
  copy bounds[..board.sensors.size]
}

test "an action is worked back to the movement that it needs" {
  expect sensor_bounds(tilt_board(-40, 40), ["right"]) == some([Span(15, 40)])
  expect sensor_bounds(tilt_board(-40, 40), ["left"]) == some([Span(-40, -30)])
  expect sensor_bounds(tilt_board(-29, 40), ["left"]) is none
  expect sensor_bounds(tilt_board(-40, 40), ["left", "right"]) is none
}

test "each grip has to make up what the other can't" {
  var grips = Bench {}
  grips.sensor("weak", 0, 30)
  grips.sensor("strong", 0, 80)
  grips.step("both", combine(:sum), ["weak", "strong"])
  grips.button("jump", "both", 100)
  expect sensor_bounds(grips, ["jump"]) == some([Span(20, 30), Span(70, 80)])
}
