// Returns the work that the question was given, of which it spends `visits`.
fn Pool.spend(edit self, among: Size, visits: Int) -> Int {
  @ask(among, budget => {
    given = budget.visits
    budget.visits -= visits
    given
  })
}

test "a question gets its share and a part of the pool, and keeps its share once that's spent" {
  var pool = Pool.for_first_pass(per_kind: 3_200)
  expect pool.spend(among: 4, visits: 3_200) == 800 + 600
  expect pool.spend(among: 4, visits: 100_000) == 800 + 500
  expect pool.spend(among: 4, visits: 0) == 800
}

test "no question of either pass gets more than the largest budget" {
  var first = Pool.for_first_pass(visits_per_kind), second = Pool.for_second_pass(visits_per_kind)
  among = each(1, 24)
  expect first.spend(among, visits: 0) == largest(among).visits
  expect second.spend(among, visits: 0) < largest(among).visits
}
