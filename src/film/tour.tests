import ../fixtures { spread_of }
import ../model

test "what's highlighted in each turn is one unbroken chain, forward in time" (seed: u32) {
  case = model.any_case(seed)
  actual = spread_of(case)
  expect listeners(actual).size == case.arrivals().size - 1
  for turn, person in listeners(actual) {
    var holder = case.source, since = case.start, is_firsthand = true
    for step, link in links(actual, listeners(actual)) {
      if not link.turns.has(turn) { continue }
      expect step.teller == holder and link.held_since == since
      expect case.met(holder, step.listener, step.minute)
      expect case.may_tell(since, step.minute, is_firsthand)
      holder = step.listener
      since = step.minute
      is_firsthand = false
    }

    expect holder == person and since == case.arrivals()[person]
  }
}

test "a long chain's caption keeps its ends" {
  stops = List.filled_by(10, index => "{index}")
  expect shortened(stops) == ["0", "1", "(3 more)", "5", "6", "7", "8", "9"]
}
