// Finds the meeting whose loss reduces the spread most.
import ./day { Meeting }
import ./spread { Spread }

// The same day, without one meeting.
pub data Replay {
  canceled: Meeting,
  spread: Spread,
  minutes_late: Int,  // added up over the people who are still reached
}

// Returns the replay that reaches the fewest people. A tie goes to the one that makes the others
// wait longest, and then to the earlier meeting. Returns none if no single loss changes anything.
pub fn worst(actual: Spread) -> Replay? {
  on_chains = Set.of(actual.chain_steps().map(step => step.meeting()))
  var worst: Replay? = none, fewest = actual.reached_count(), latest = 0
  for meeting in actual.day.meetings {
    // Losing any other meeting leaves every earliest chain as it was.
    if not on_chains.has(meeting) { continue }

    replay = without(actual, meeting)
    count = replay.spread.reached_count()
    if count < fewest or (count == fewest and replay.minutes_late > latest) {
      fewest = count
      latest = replay.minutes_late
      worst = replay
    }
  }

  worst
}

fn without(actual: Spread, canceled: Meeting) -> Replay {
  replayed = spread.follow(actual.day.without(canceled), actual.rules)
  minutes_late = total_lateness(actual, replayed)
  Replay { canceled, spread: replayed, minutes_late }
}

fn total_lateness(actual: Spread, replayed: Spread) -> Int {
  var minutes = 0
  for person in 0..actual.day.names.size {
    after = replayed.arrival(person) else continue
    before = actual.arrival(person) else panic("losing a meeting reaches nobody new")
    minutes += after - before
  }

  minutes
}
