// Meets `count` dead ends, and returns that number.
fn meet(count: Int, edit budget: Budget) -> Int {
  for _ in 0..count { budget.spend() }
  count
}

test "a loan costs only the dead ends that are met" {
  var budget = Budget { dead_ends: 10 }
  expect budget.lend(4, (edit own) => meet(3, edit own)) == 3 and budget.dead_ends == 7
}

test "a loan runs out at its own size, or at what the lender has" {
  (most, left) = each((4, 6), (99, 0))
  var budget = Budget { dead_ends: 10 }
  expect budget.lend(most, (edit own) => meet(11, edit own)) fails OutOfDeadEnds {}
  expect budget.dead_ends == left
}

test "every attempt of a restarted search counts towards the limit" {
  // The attempts get 50, 100 and then 200.
  var budget = Budget { dead_ends: 270 }
  expect budget.restarting((_, edit own) => meet(120, edit own)) == 120 and budget.dead_ends == 0

  budget.dead_ends = 269
  expect budget.restarting((_, edit own) => meet(120, edit own)) fails OutOfDeadEnds {}
}

test "a search that's run sparingly gives up after a tenth of the dead ends" {
  var budget = Budget { dead_ends: 100 }
  expect budget.sparingly((edit own) => some(meet(11, edit own))) is none
  expect budget.dead_ends == 90
}
