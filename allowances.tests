test "a message counts at each level that has an allowance, until it's refunded" {
  var allowances = Allowances.new()
  allowances.grant(1, limit: 2)
  allowances.grant(2, limit: 1)
  from_job = allowances.charge(Frozen.of([0, 1, 2]))
  expect allowances.spent_level([0, 1, 2]) == 2 and allowances.spent_level([0, 1]) is none

  _ = allowances.charge(Frozen.of([0, 1]))
  expect allowances.spent_level([0, 1, 2]) == 1 and allowances.spent_level([0]) is none

  allowances.refund(from_job)
  expect allowances.spent_level([0, 1, 2]) is none
}

test "a namespace is neither charged nor refunded for mail from an earlier one with its id" {
  var allowances = Allowances.new()
  allowances.grant(1, limit: 1)
  earlier = allowances.charge(Frozen.of([0, 1]))
  allowances.grant(1, limit: 1)
  expect allowances.spent_level([0, 1]) is none

  later = allowances.charge(Frozen.of([0, 1]))
  allowances.refund(earlier)
  expect allowances.spent_level([0, 1]) == 1

  allowances.refund(later)
  expect allowances.spent_level([0, 1]) is none
}
