// What the claims about a spread mean. None of this calls the code that it describes.
part of spread

pub spec fn happens_at(step: Telling, meeting: Meeting) -> Bool {
  meeting.start <= step.minute < meeting.end
    and meeting.people.has(step.teller)
    and meeting.people.has(step.listener)
}

pub spec fn is_listed(meetings: [Meeting], step: Telling) -> Bool {
  any meeting in meetings { happens_at(step, meeting) }
}

pub spec fn is_forgotten(rules: Rules, since: Int, now: Int) -> Bool {
  rules.memory is some(memory) and now >= since + memory
}

// The source may tell from the start until they forget.
pub spec fn may_start(rules: Rules, person: Int, now: Int) -> Bool {
  person == rules.source and rules.start <= now and not is_forgotten(rules, rules.start, now)
}

// A listener may retell in a later minute, after the delay and until they forget.
pub spec fn may_retell(rules: Rules, since: Int, now: Int) -> Bool {
  since < now and since + rules.delay <= now and not is_forgotten(rules, since, now)
}

// A way for the news to travel from the source, through listed meetings and forward in time.
pub spec fn is_chain(meetings: [Meeting], rules: Rules, steps: [Telling]) -> Bool {
  steps.size > 0
    and may_start(rules, steps[0].teller, steps[0].minute)
    and (every step in steps { is_listed(meetings, step) })
    and every index in 1..steps.size {
      steps[index - 1].listener == steps[index].teller
        and may_retell(rules, steps[index - 1].minute, steps[index].minute)
    }
}

pub spec fn knows(heard: [List<Telling>], rules: Rules, person: Int, now: Int) -> Bool {
  may_start(rules, person, now)
    or (0 <= person < heard.size
      and any hearing in heard[person] { may_retell(rules, hearing.minute, now) })
}

pub spec fn is_in_order(hearings: [Telling]) -> Bool {
  every later in 0..hearings.size {
    every earlier in 0..later { hearings[earlier].minute < hearings[later].minute }
  }
}

// News passes only during a listed meeting, from someone who knows it at that time.
pub spec fn is_sound(heard: [List<Telling>], meetings: [Meeting], rules: Rules) -> Bool {
  every person in 0..heard.size {
    every step in heard[person] {
      step.listener == person
        and is_listed(meetings, step)
        and knows(heard, rules, step.teller, step.minute)
    }
  }
}

// The listener is told in that minute, by that teller or by one who comes first by name.
pub spec fn is_heard(heard: [List<Telling>], telling: Telling) -> Bool {
  telling.listener < heard.size and any step in heard[telling.listener] {
    step.minute == telling.minute and step.teller <= telling.teller
  }
}

// No chance to pass the news on is missed, by any pair in any minute of any meeting.
pub spec fn is_complete(heard: [List<Telling>], meetings: [Meeting], rules: Rules) -> Bool {
  every telling: Telling {
    if is_listed(meetings, telling) and knows(heard, rules, telling.teller, telling.minute) {
      is_heard(heard, telling)
    }
  }
}

pub spec fn is_reached(spread: Spread, person: Int) -> Bool {
  person == spread.rules.source
    or (0 <= person < spread.heard.size and spread.heard[person].size > 0)
}

// When a person first has the news.
pub spec fn reached_at(spread: Spread, person: Int) -> Minute? {
  claim (result is not none) == is_reached(spread, person)

  if person == spread.rules.source { return spread.rules.start }
  if is_reached(spread, person) { spread.heard[person][0].minute } else { none }
}

pub spec fn count_reached(spread: Spread) -> Int {
  range_list(0, spread.heard.size).count(person => is_reached(spread, person))
}

// If the person is told at all, then `steps` has a whole chain that reaches them that soon.
pub spec fn is_covered(spread: Spread, steps: Set<Telling>, person: Int) -> Bool {
  person == spread.rules.source or not is_reached(spread, person) or any chain: List<Telling> {
    is_chain(spread.day.meetings, spread.rules, chain)
      and chain[chain.size - 1].listener == person
      and reached_at(spread, person) == chain[chain.size - 1].minute
      and every step in chain { steps.has(step) }
  }
}

// Whoever any chain leads to is reported as reached, and no later than by that chain.
pub proof fn no_chain_is_sooner(spread: Spread, chain: [Telling]) {
  require is_chain(spread.day.meetings, spread.rules, chain)

  claim chain.last() is some(step)
    and spread.arrival(step.listener) is some(minute)
    and minute <= step.minute

  chain_is_heard(spread, chain, chain.size - 1)
}

proof fn chain_is_heard(spread: Spread, chain: [Telling], index: Int) {
  require is_chain(spread.day.meetings, spread.rules, chain), 0 <= index < chain.size

  claim chain[index].listener < spread.heard.size and chain[index].minute >= spread.rules.start
  claim any step in spread.heard[chain[index].listener] { step.minute == chain[index].minute }
  decreases index

  if index > 0 { chain_is_heard(spread, chain, index - 1) }
}

pub spec fn has_all_meetings_of(more: Spread, fewer: Spread) -> Bool {
  more.rules == fewer.rules
    and more.heard.size == fewer.heard.size
    and every meeting in fewer.day.meetings { more.day.meetings.has(meeting) }
}

// Losing meetings never brings the news to someone new, or to anyone sooner.
pub proof fn more_meetings_never_hurt(fewer: Spread, more: Spread) {
  require has_all_meetings_of(more, fewer)

  claim every person in 0..fewer.heard.size {
    if fewer.arrival(person) is some(later) {
      more.arrival(person) is some(sooner) and sooner <= later
    }
  }

  hearings_are_kept(fewer, more, clock.minutes_per_day)
}

// Two lists of the same meetings give the same spread, and so the same arrivals and chains, in
// whatever order and however often they list them.
pub proof fn order_is_ignored(names: List<Text>, one: [Meeting], other: [Meeting], rules: Rules) {
  require rules.source < names.size
  require every meeting in one { day.is_among(meeting, names.size) and other.has(meeting) }
  require every meeting in other { one.has(meeting) }

  claim follow(Day(names, one), rules) == follow(Day(names, other), rules)

  day.same_meetings_same_day(Day(names, one), Day(names, other))
}

proof fn hearings_are_kept(fewer: Spread, more: Spread, until: Int) {
  require has_all_meetings_of(more, fewer), until >= 0

  claim every person in 0..fewer.heard.size {
    every step in fewer.heard[person] {
      if step.minute < until {
        any kept in more.heard[person] { kept.minute == step.minute }
      }
    }
  }

  decreases until

  if until > 0 { hearings_are_kept(fewer, more, until - 1) }
}
