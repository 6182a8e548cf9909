import ../fixtures { from_a, spread_of }
import ../model

fn outline(spread: Spread) -> List<Text> {
  plan(spread.day, spread, none).map(slot => {
    if slot.action is :meet(meeting) {
      "{slot.minute} {meeting.people.map(person => spread.day.names[person]).join("")}"
    } else {
      "wait for {slot.minute}"
    }
  })
}

test "a meeting has a turn at its start and at each first hearing, however long it lasts" {
  end = each(30, 1440)
  expect outline(from_a("0:00 A, B; 0:05-{clock.text(end)} B, C, D", delay: 20))
    == ["0 AB", "5 BCD", "wait for 20", "20 BCD", "wait for {end}"]
}

test "the clock stops at each end, and needs no wait while nobody is meeting" {
  expect outline(from_a("0:00-0:30 A, B; 0:00-0:10 C, D; 0:30 C, D; 0:50 A, B"))
    == ["0 AB", "0 CD", "wait for 10", "wait for 30", "30 CD", "50 AB"]
}

test "a listener's first turn with a teller is with the one in their chain" (seed: u32) {
  spread = spread_of(model.any_case(seed))
  slots = plan(spread.day, spread, none)
  expect slots.map(slot => slot.minute).is_sorted()
  expect slots.size <= 3 * spread.day.meetings.size + 2 * (spread.reached_count() - 1)

  var first_told = Map<Int, (Int, Int)>()
  for slot in slots {
    :meet(meeting) = slot.action else continue
    teller = spread.tellers(meeting, slot.minute).first() else continue
    for person in meeting.people { _ = first_told.get_or_insert(person, (slot.minute, teller)) }
  }

  for person in 0..spread.day.names.size {
    if spread.chain_to(person).last() is some(step) {
      expect first_told[person] == (step.minute, step.teller)
    }
  }
}
