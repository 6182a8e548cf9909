import ./fixtures { from_a }

fn changes(spread: Spread, person: Person) -> List<(Minute, Standing)> {
  stretches(spread, person).map(stretch => (stretch.first, stretch.standing))
}

test "a listener waits, can tell and forgets, and the source doesn't wait" {
  spread = from_a("0:10 A, B", delay: 5, memory: 20)
  expect changes(spread, 0) == [(0, :ready), (20, :forgotten)]
  expect changes(spread, 1) == [(0, :unaware), (10, :waiting), (15, :ready), (30, :forgotten)]
  expect stretches(spread, 2) == [Stretch { standing: :unaware, first: 0, last: 1439 }]
}

test "someone who forgets within the delay is never ready" {
  spread = from_a("0:01 A, B", delay: 9, memory: 5)
  expect changes(spread, 1) == [(0, :unaware), (1, :waiting), (6, :forgotten)]
}
