// Finds the meeting whose loss reduces the spread most.
import ./day { Meeting }
import ./spread { Spread, Telling, count_reached, is_reached }

part replay_spec

// The same day, without one meeting.
pub data Replay {
  canceled: Meeting,
  spread: Spread,
  minutes_late: Int,  // added up over the people who are still reached
}

// Returns the replay that reaches the fewest people. A tie goes to the one that makes the others
// wait longest, and then to the earlier meeting. Returns none if no single loss changes anything.
pub fn worst(actual: Spread) -> Replay? {
  claim if result is some(replay) {
    actual.day.meetings.has(replay.canceled) and is_without(replay.spread, actual, replay.canceled)
  }

  claim every meeting in actual.day.meetings {
    loss_leaves_at_least(actual, meeting, count_reached(result?.spread else actual))
  }

  steps = actual.chain_steps()
  var worst: Replay? = none, fewest = actual.reached_count(), latest = 0
  for index, meeting in actual.day.meetings {
    invariant fewest == count_reached(worst?.spread else actual)
    invariant if worst is some(replay) {
      actual.day.meetings.has(replay.canceled)
        and is_without(replay.spread, actual, replay.canceled)
    }

    invariant every tried in actual.day.meetings[..index] {
      loss_leaves_at_least(actual, tried, fewest)
    }

    // Losing a meeting that's on no earliest chain changes nothing, so it needs no replay.
    (forward, backward) = spread.tellings_at(meeting)
    if not steps.has(forward) and not steps.has(backward) {
      proof unused_meeting_costs_nothing(actual, steps, meeting)
      continue
    }

    replay = without(actual, meeting)
    proof replay_shows_the_loss(actual, replay.spread, meeting)
    count = replay.spread.reached_count()
    if count < fewest or (count == fewest and replay.minutes_late > latest) {
      fewest = count
      latest = replay.minutes_late
      worst = replay
    }
  }

  worst
}

fn without(actual: Spread, canceled: Meeting) -> Replay {
  claim result.canceled == canceled and is_without(result.spread, actual, canceled)

  replayed = spread.follow(actual.day.without(canceled), actual.rules)
  minutes_late = total_lateness(actual, replayed)
  Replay { canceled, spread: replayed, minutes_late }
}

fn total_lateness(actual: Spread, replayed: Spread) -> Int {
  var minutes = 0
  for person in 0..actual.day.names.size {
    after = replayed.arrival(person) else continue
    before = actual.arrival(person) else panic("losing a meeting reaches nobody new")
    minutes += after - before
  }

  minutes
}
