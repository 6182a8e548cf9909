// What the claims about a replay mean, and why trying only some of the meetings is enough.
part of replay

// `other` has the same people, rules and meetings as `actual`, apart from one meeting.
pub spec fn is_without(other: Spread, actual: Spread, lost: Meeting) -> Bool {
  other.rules == actual.rules
    and other.day.names == actual.day.names
    and (every meeting in other.day.meetings {
      meeting != lost and actual.day.meetings.has(meeting)
    })
    and every meeting in actual.day.meetings { meeting == lost or other.day.meetings.has(meeting) }
}

pub spec fn loss_leaves_at_least(actual: Spread, lost: Meeting, count: Int) -> Bool {
  every other: Spread {
    if is_without(other, actual, lost) { count_reached(other) >= count }
  }
}

// How much longer a person waits in `other`, if they're still reached.
spec fn wait_of(actual: Spread, other: Spread, person: Int) -> Int {
  if reached_at(other, person) is some(after) and reached_at(actual, person) is some(before) {
    after - before
  } else {
    0
  }
}

pub spec fn lateness(actual: Spread, other: Spread) -> Int {
  range_list(0, actual.heard.size).sum(person => wait_of(actual, other, person))
}

// The same people are reached, at the same times.
pub spec fn has_same_arrivals(actual: Spread, other: Spread) -> Bool {
  every person in 0..actual.heard.size { reached_at(other, person) == reached_at(actual, person) }
}

// No single meeting's loss would change who is reached, or when.
pub spec fn no_loss_matters(actual: Spread) -> Bool {
  every meeting in actual.day.meetings {
    every other: Spread {
      if is_without(other, actual, meeting) { has_same_arrivals(actual, other) }
    }
  }
}

// A loss costs more if it leaves fewer people reached, or as many but later.
spec fn costs_more(count: Int, late: Int, other_count: Int, other_late: Int) -> Bool {
  count < other_count or (count == other_count and late > other_late)
}

spec fn loss_costs_at_most(actual: Spread, lost: Meeting, count: Int, late: Int) -> Bool {
  every other: Spread {
    if is_without(other, actual, lost) {
      not costs_more(count_reached(other), lateness(actual, other), count, late)
    }
  }
}

spec fn loss_costs_less(actual: Spread, lost: Meeting, count: Int, late: Int) -> Bool {
  every other: Spread {
    if is_without(other, actual, lost) {
      costs_more(count, late, count_reached(other), lateness(actual, other))
    }
  }
}

spec fn is_replay_of(actual: Spread, replay: Replay) -> Bool {
  actual.day.meetings.has(replay.lost)
    and is_without(replay.spread, actual, replay.lost)
    and replay.minutes_late == lateness(actual, replay.spread)
}

// The loss changes someone's arrival, no other costs more, and every earlier one costs less.
pub spec fn is_worst(actual: Spread, replay: Replay) -> Bool {
  count = count_reached(replay.spread)
  is_replay_of(actual, replay)
    and not has_same_arrivals(actual, replay.spread)
    and (every meeting in actual.day.meetings {
      loss_costs_at_most(actual, meeting, count, replay.minutes_late)
    })
    and every meeting in actual.day.meetings {
      if comes_before(meeting, replay.lost) {
        loss_costs_less(actual, meeting, count, replay.minutes_late)
      }
    }
}

// The meeting that mattered most is named, unless none mattered.
pub spec fn is_verdict(actual: Spread, worst: Replay?) -> Bool {
  if worst is some(replay) { is_worst(actual, replay) } else { no_loss_matters(actual) }
}

// Two days that differ only in their titles have the same arrivals and chains, and name the same
// meeting, even in a tie.
pub proof fn titles_are_ignored(
  one: Spread,
  first: Replay?,
  other: Spread,
  second: Replay?,
  person: Person,
) {
  require one.day.names == other.day.names, one.day.meetings == other.day.meetings
  require one.rules == other.rules, person < one.heard.size
  require is_verdict(one, first), is_verdict(other, second)

  claim one.arrival(person) == other.arrival(person)
  claim one.chain_to(person) == other.chain_to(person)
  claim first?.lost == second?.lost

  spread.grouping_is_ignored(one, other, person)
  spread.more_meetings_never_hurt(one, other)
  spread.more_meetings_never_hurt(other, one)
  prove has_same_arrivals(one, other)
  if first is some(replay) {
    prove is_without(replay.spread, other, replay.lost)
    prove lateness(one, replay.spread) == lateness(other, replay.spread)
  }

  if second is some(replay) {
    prove is_without(replay.spread, one, replay.lost)
    prove lateness(one, replay.spread) == lateness(other, replay.spread)
  }
}

// A loss is free just when it changes no arrival.
proof fn cost_shows_a_change(actual: Spread, other: Spread, lost: Meeting) {
  require is_without(other, actual, lost)

  claim has_same_arrivals(actual, other)
    == (count_reached(other) == count_reached(actual) and lateness(actual, other) == 0)
  claim count_reached(other) <= count_reached(actual) and lateness(actual, other) >= 0

  spread.more_meetings_never_hurt(other, actual)
  costs_add_up(actual, other, actual.heard.size)
}

proof fn costs_add_up(actual: Spread, other: Spread, size: Int) {
  require size >= 0
  require every person in 0..size {
    if reached_at(other, person) is some(after) {
      reached_at(actual, person) is some(before) and before <= after
    }
  }

  spec before = range_list(0, size).count(person => is_reached(actual, person))
  spec after = range_list(0, size).count(person => is_reached(other, person))
  spec late = range_list(0, size).sum(person => wait_of(actual, other, person))
  claim after <= before and late >= 0
  claim (after == before and late == 0)
    == every person in 0..size { reached_at(other, person) == reached_at(actual, person) }

  decreases size

  if size > 0 { costs_add_up(actual, other, size - 1) }
}

proof fn free_losses_change_nothing(actual: Spread) {
  require every meeting in actual.day.meetings {
    loss_costs_at_most(actual, meeting, count_reached(actual), 0)
  }

  claim no_loss_matters(actual)

  prove every meeting in actual.day.meetings {
    every other: Spread {
      if is_without(other, actual, meeting) { has_same_arrivals(actual, other) }
    }
  } by {
    cost_shows_a_change(actual, other, meeting)
  }
}

proof fn unused_meeting_costs_nothing(actual: Spread, steps: Set<Telling>, lost: Meeting) {
  require every person in 0..actual.heard.size { spread.is_covered(actual, steps, person) }
  require every step in steps { not spread.happens_at(step, lost) }

  claim loss_costs_at_most(actual, lost, count_reached(actual), 0)

  prove every other: Spread {
    if is_without(other, actual, lost) {
      count_reached(other) == count_reached(actual) and lateness(actual, other) == 0
    }
  } by {
    prove every chain: List<Telling> {
      if spread.is_chain(actual.day.meetings, actual.rules, chain)
          and (every step in chain { steps.has(step) }) {
        reached_at(other, chain[chain.size - 1].listener) is some(minute)
          and minute <= chain[chain.size - 1].minute
      }
    } by {
      spread.no_chain_is_sooner(other, chain)
    }

    spread.more_meetings_never_hurt(other, actual)
    prove has_same_arrivals(actual, other)
    cost_shows_a_change(actual, other, lost)
  }
}

proof fn replay_shows_the_loss(actual: Spread, replayed: Spread, lost: Meeting) {
  require is_without(replayed, actual, lost)

  claim loss_costs_at_most(actual, lost, count_reached(replayed), lateness(actual, replayed))

  prove every other: Spread {
    if is_without(other, actual, lost) {
      count_reached(other) == count_reached(replayed)
        and lateness(actual, other) == lateness(actual, replayed)
    }
  } by {
    spread.more_meetings_never_hurt(replayed, other)
    spread.more_meetings_never_hurt(other, replayed)
    prove has_same_arrivals(replayed, other)
  }
}
