test "a budget pays until it's empty, and a refusal costs nothing" {
  var budget = Budget.new(10)
  budget.spend(2, times: 3)
  expect budget.spend(5) fails OutOfSteps {}
  expect budget.spend(1 << 56, times: 1 << 56) fails OutOfSteps {}
  budget.spend(4)
  expect budget.spend(1) fails OutOfSteps {}
}
