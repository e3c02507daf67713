test "a search goes on to the farthest site after its last admission in order" {
  var stage = Stage { order: each(Order.seeded(1.0), Order.hashed) }
  for _ in 1..most_admissions_in_order { stage.charge(0, 10, 2) }
  expect stage.rule == :first(1)

  stage.charge(0, 10, 2)
  expect stage.rule == :farthest and not stage.is_over_budget()
}

// In 2 dimensions, the budget buys 16 passes under either rule.
test "both rules spend one budget, which only the seed's order has" {
  (order, is_limited) = each((Order.seeded(1.0), true), (Order.hashed, false))
  var stage = Stage { order, rule: :first(16) }
  for _ in 0..16 { stage.charge(5, 10, 2) }
  for _ in 0..8 { stage.charge(9, 10, 2) }
  expect not stage.is_over_budget()

  stage.charge(9, 10, 2)
  expect stage.is_over_budget() == is_limited
}
