fn applied(adjustment: Str, first: Int, second: Int = 0) -> Int {
  json.decode<Adjustment>(adjustment).apply(first, second)
}

test "scaling rounds toward zero" {
  expect applied(`{"kind":"scale","percent":150}`, 5) == 7
  expect applied(`{"kind":"scale","percent":150}`, -5) == -7
}

test "a flip changes the sign" { expect applied(`{"kind":"flip"}`, 5) == -5 }

test "a limit holds a signal between its ends" {
  (input, output) = each((-9, -2), (1, 1), (9, 3))
  expect applied(`{"kind":"limit","low":-2,"high":3}`, input) == output
}

test "a threshold is on from its level up" {
  (input, output) = each((29, 0), (30, 1), (31, 1))
  expect applied(`{"kind":"threshold","level":30}`, input) == output
}

test "two signals combine in four ways" {
  (way, output) = each(("sum", 10), ("difference", -4), ("min", 3), ("max", 7))
  expect applied(json.object().put("kind", "combine").put("using", way).finish(), 3, 7) == output
}
