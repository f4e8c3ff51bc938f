import ./bench { Bench, combine, threshold }

test "an unintended pair is reported with its example and a suggestion" {
  var board = Bench {}
  board.sensor("grip", 0, 50)
  board.button("run", "grip", 30)
  board.step("light", threshold(10), ["grip"])
  board.step("too_hard", threshold(35), ["grip"])
  board.step("walk", combine(:difference), ["light", "too_hard"])
  board.action("walk")
  report = json.parse(json.encode(report_on(board.assembly())))
  expect report.at("unintended_pairs").json()
    == `[{"actions":["run","walk"],"verdict":"reachable","example":{"grip":30},`
      + `"suggestion":{"step":"run","from":30,"to":35}}]`

  board.steps[0].level = 35
  expect report_on(board.assembly()).unintended_pairs.is_empty()
}
