// What the claims about a replay mean, and why trying only some of the meetings is enough.
part of replay

// `other` has the same people, rules and meetings as `actual`, apart from one meeting.
pub spec fn is_without(other: Spread, actual: Spread, canceled: Meeting) -> Bool {
  other.rules == actual.rules
    and other.day.names == actual.day.names
    and (every meeting in other.day.meetings {
      meeting != canceled and actual.day.meetings.has(meeting)
    })
    and every meeting in actual.day.meetings {
      meeting == canceled or other.day.meetings.has(meeting)
    }
}

pub spec fn loss_leaves_at_least(actual: Spread, canceled: Meeting, count: Int) -> Bool {
  every other: Spread {
    if is_without(other, actual, canceled) { count_reached(other) >= count }
  }
}

proof fn unused_meeting_costs_nothing(actual: Spread, steps: Set<Telling>, canceled: Meeting) {
  require every person in 0..actual.heard.size { spread.is_covered(actual, steps, person) }
  require every step in steps { not spread.happens_at(step, canceled) }

  claim loss_leaves_at_least(actual, canceled, count_reached(actual))

  prove every other: Spread {
    if is_without(other, actual, canceled) { count_reached(other) >= count_reached(actual) }
  } by {
    prove every chain: List<Telling> {
      if spread.is_chain(actual.day.meetings, actual.rules, chain)
          and (every step in chain { steps.has(step) }) {
        is_reached(other, chain[chain.size - 1].listener)
      }
    } by {
      spread.no_chain_is_sooner(other, chain)
    }
  }
}

proof fn replay_shows_the_loss(actual: Spread, replayed: Spread, canceled: Meeting) {
  require is_without(replayed, actual, canceled)

  claim loss_leaves_at_least(actual, canceled, count_reached(replayed))

  prove every other: Spread {
    if is_without(other, actual, canceled) { count_reached(other) >= count_reached(replayed) }
  } by {
    spread.more_meetings_never_hurt(replayed, other)
  }
}
