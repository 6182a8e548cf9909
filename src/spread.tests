import ./fixtures { from_a, spread_of }
import ./model

fn Spread.reached(self) -> List<Person> { @arrivals().map(arrival => arrival.person) }

test "the order of meetings matters" {
  expect from_a("0:10 A, B; 0:20 B, C").arrival(2) == 20
  expect from_a("0:20 A, B; 0:10 B, C").arrival(2) is none
}

test "news doesn't cross two meetings in one minute, but one person can tell two" {
  expect from_a("0:10 A, B; 0:10 B, C; 0:10 A, D").reached() == [0, 1, 3]
}

test "the delay ends on its minute, and doesn't hold up the source" {
  expect from_a("0:00 A, B; 0:09 B, C; 0:10 B, D", delay: 10).reached() == [0, 1, 3]
}

test "memory ends on its minute, for the source too" {
  expect from_a("0:09 A, B; 0:10 A, C; 0:18 B, D; 0:19 B, E", memory: 10).reached() == [0, 1, 3]
}

test "someone who forgot can be reminded" {
  spread = from_a("0:00 A, B; 0:08 B, C; 0:16 C, B; 0:24 B, D", memory: 10)
  expect spread.chain_to(3).map(step => step.listener) == [1, 2, 1, 3]
}

test "hearing it again doesn't restart a delay that has ended" {
  expect from_a("0:00 A, B; 0:20 A, B; 0:21 B, C", delay: 10).arrival(2) == 21
}

test "arrivals match the model" (seed: u32) {
  case = model.any_case(seed)
  spread = spread_of(case)
  expected = case.arrivals()
  for person in 0..case.people_count { expect spread.arrival(person) == expected.get(person) }
  expect Set.of(spread.reached().map(person => Int(person))) == Set.of(expected.keys())
  expect spread.reached_count() == expected.size
}

test "each chain keeps the rules, and ends with its person's arrival" (seed: u32) {
  case = model.any_case(seed)
  spread = spread_of(case)
  for person, arrival in case.arrivals() {
    var holder = case.source, since = case.start
    for index, step in spread.chain_to(person) {
      expect step.teller == holder and case.met(holder, step.listener, step.minute)
      expect case.may_tell(since, step.minute, index == 0)
      holder = step.listener
      since = step.minute
    }

    expect (holder, since) == (person, arrival)
  }
}

test "arrivals and chains are those of a handshake for every pair in every minute" (seed: u32) {
  case = model.random_timetable(seed)
  spread = spread_of(case)
  written_out = spread_of(case.written_out())
  for person in 0..case.people_count {
    expect spread.arrival(person) == written_out.arrival(person)
    expect spread.chain_to(person) == written_out.chain_to(person)
  }
}
