// Finds the meeting whose loss reduces the spread most. The user is told that it "mattered most",
// and the code calls it the lost meeting.
import ./day { Meeting, Person, comes_before }
import ./spread { Spread, Telling, count_reached, is_reached, reached_at }

part replay_spec

// The same day, without one meeting.
pub data Replay {
  lost: Meeting,
  spread: Spread,
  minutes_late: Int,  // added up over the people who are still reached
}

// Returns the replay that reaches the fewest people. A tie goes to the one that makes the others
// wait longest, and then to the meeting that comes first. Returns none if no single loss
// changes anything.
pub fn worst(actual: Spread) -> Replay? {
  claim is_verdict(actual, result)

  // This follows from the first claim, but doesn't lean on `costs_more`, which restates the loop's
  // comparison. So it would still catch a slip that was made in both.
  claim every meeting in actual.day.meetings {
    loss_leaves_at_least(actual, meeting, count_reached(result?.spread else actual))
  }

  steps = actual.chain_steps()
  var worst: Replay? = none, fewest = actual.reached_count(), latest = 0
  for index, meeting in actual.day.meetings {
    invariant fewest == count_reached(worst?.spread else actual)
    invariant latest == (worst?.minutes_late else 0)
    invariant if worst is some(replay) {
      is_replay_of(actual, replay)
        and costs_more(fewest, latest, count_reached(actual), 0)
        and every earlier in actual.day.meetings {
          if comes_before(earlier, replay.lost) { loss_costs_less(actual, earlier, fewest, latest) }
        }
    }

    invariant every tried in actual.day.meetings[..index] {
      loss_costs_at_most(actual, tried, fewest, latest)
    }

    // Losing a meeting that's on no earliest chain changes nothing, so it needs no replay.
    if not steps.any(step => step.is_during(meeting)) {
      proof unused_meeting_costs_nothing(actual, steps, meeting)
      continue
    }

    replay = without(actual, meeting)
    proof replay_shows_the_loss(actual, replay.spread, meeting)
    count = replay.spread.reached_count()
    if count < fewest or (count == fewest and replay.minutes_late > latest) {
      fewest = count
      latest = replay.minutes_late
      worst = replay
    }
  }

  if worst is some(replay) {
    proof cost_shows_a_change(actual, replay.spread, replay.lost)
  } else {
    proof free_losses_change_nothing(actual)
  }

  worst
}

fn without(actual: Spread, lost: Meeting) -> Replay {
  claim result.lost == lost and is_without(result.spread, actual, lost)
  claim result.minutes_late == lateness(actual, result.spread)

  replayed = spread.follow(actual.day.without(lost), actual.rules)
  minutes_late = total_lateness(actual, replayed)
  Replay { lost, spread: replayed, minutes_late }
}

fn total_lateness(actual: Spread, replayed: Spread) -> Int {
  claim result == lateness(actual, replayed)

  var minutes = 0
  for person in 0..actual.day.names.size {
    after = replayed.arrival(person) else continue
    before = actual.arrival(person) else panic("losing a meeting reaches nobody new")
    minutes += after - before
  }

  minutes
}
