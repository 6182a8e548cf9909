// What the claims about a spread mean. None of this calls the code that it describes.
part of spread

pub spec fn happens_at(step: Telling, meeting: Meeting) -> Bool {
  meeting.start <= step.minute < meeting.end
    and meeting.people.has(step.teller)
    and meeting.people.has(step.listener)
}

pub spec fn is_listed(meetings: [Meeting], step: Telling) -> Bool {
  any meeting in meetings { happens_at(step, meeting) }
}

pub spec fn is_forgotten(rules: Rules, since: Int, now: Int) -> Bool {
  rules.memory is some(memory) and now >= since + memory
}

// The source may tell from the start until they forget.
pub spec fn may_start(rules: Rules, person: Int, now: Int) -> Bool {
  person == rules.source and rules.start <= now and not is_forgotten(rules, rules.start, now)
}

// A listener may retell in a later minute, after the delay and until they forget.
pub spec fn may_retell(rules: Rules, since: Int, now: Int) -> Bool {
  since < now and since + rules.delay <= now and not is_forgotten(rules, since, now)
}

// A way for the news to travel from the source, through listed meetings and forward in time.
pub spec fn is_chain(meetings: [Meeting], rules: Rules, steps: [Telling]) -> Bool {
  steps.size > 0
    and may_start(rules, steps[0].teller, steps[0].minute)
    and (every step in steps { is_listed(meetings, step) })
    and every index in 1..steps.size {
      steps[index - 1].listener == steps[index].teller
        and may_retell(rules, steps[index - 1].minute, steps[index].minute)
    }
}

pub spec fn knows(heard: [List<Telling>], rules: Rules, person: Int, now: Int) -> Bool {
  may_start(rules, person, now)
    or (0 <= person < heard.size
      and any hearing in heard[person] { may_retell(rules, hearing.minute, now) })
}

pub spec fn is_in_order(hearings: [Telling]) -> Bool {
  every later in 0..hearings.size {
    every earlier in 0..later { hearings[earlier].minute < hearings[later].minute }
  }
}

// News passes only during a listed meeting, from someone who knows it at that time.
pub spec fn is_sound(heard: [List<Telling>], meetings: [Meeting], rules: Rules) -> Bool {
  every person in 0..heard.size {
    every step in heard[person] {
      step.listener == person
        and is_listed(meetings, step)
        and knows(heard, rules, step.teller, step.minute)
    }
  }
}

// The listener is told in that minute, by that teller or by one who comes first by name.
pub spec fn is_told(heard: [List<Telling>], teller: Int, listener: Int, now: Int) -> Bool {
  0 <= listener < heard.size
    and any step in heard[listener] { step.minute == now and step.teller <= teller }
}

// Each member who knows the news has told all the others.
pub spec fn has_talked(heard: [List<Telling>], rules: Rules, meeting: Meeting, now: Int) -> Bool {
  every teller in meeting.people {
    every listener in meeting.people {
      if teller != listener and knows(heard, rules, teller, now) {
        is_told(heard, teller, listener, now)
      }
    }
  }
}

// No chance to pass the news on is missed, by any pair in any minute of any meeting.
pub spec fn is_complete(heard: [List<Telling>], meetings: [Meeting], rules: Rules) -> Bool {
  is_complete_before(heard, meetings, rules, minutes_per_day)
}

pub spec fn is_complete_before(
  heard: [List<Telling>],
  meetings: [Meeting],
  rules: Rules,
  until: Int,
) -> Bool {
  every meeting in meetings {
    every now in meeting.start..meeting.end {
      if now < until { has_talked(heard, rules, meeting, now) }
    }
  }
}

// Everyone's hearings are in order, and none is later than `now`.
spec fn is_up_to(heard: [List<Telling>], now: Int) -> Bool {
  every hearings in heard {
    is_in_order(hearings) and every step in hearings { step.minute <= now }
  }
}

// No hearing is lost, unless to an earlier name in its minute, and any new one is at `now`.
spec fn grows(before: [List<Telling>], after: [List<Telling>], now: Int) -> Bool {
  before.size == after.size and every person in 0..before.size {
    (every step in before[person] { is_told(after, step.teller, person, step.minute) })
      and every step in after[person] { step.minute == now or before[person].has(step) }
  }
}

spec fn adds_only_from(
  before: [List<Telling>],
  after: [List<Telling>],
  rules: Rules,
  meeting: Meeting,
) -> Bool {
  before.size == after.size and every person in 0..before.size {
    every step in after[person] {
      before[person].has(step)
        or (step.listener == person
          and happens_at(step, meeting)
          and knows(before, rules, step.teller, step.minute))
    }
  }
}

// What's heard in one minute changes nothing about who could tell until then.
proof fn growing_keeps_the_past(
  before: [List<Telling>],
  after: [List<Telling>],
  rules: Rules,
  now: Int,
) {
  require grows(before, after, now)

  claim every person: Int, minute: Int {
    if minute <= now {
      knows(after, rules, person, minute) == knows(before, rules, person, minute)
    }
  }

  claim every teller: Int, listener: Int, minute: Int {
    if is_told(before, teller, listener, minute) { is_told(after, teller, listener, minute) }
  }
}

pub spec fn is_reached(spread: Spread, person: Int) -> Bool {
  person == spread.rules.source
    or (0 <= person < spread.heard.size and spread.heard[person].size > 0)
}

// When a person first has the news.
pub spec fn reached_at(spread: Spread, person: Int) -> Minute? {
  claim (result is not none) == is_reached(spread, person)

  if person == spread.rules.source { return spread.rules.start }
  if is_reached(spread, person) { spread.heard[person][0].minute } else { none }
}

pub spec fn count_reached(spread: Spread) -> Int {
  range_list(0, spread.heard.size).count(person => is_reached(spread, person))
}

// If the person is told at all, then `steps` has a whole chain that reaches them that soon.
pub spec fn is_covered(spread: Spread, steps: Set<Telling>, person: Int) -> Bool {
  person == spread.rules.source or not is_reached(spread, person) or any chain: List<Telling> {
    is_chain(spread.day.meetings, spread.rules, chain)
      and chain[chain.size - 1].listener == person
      and reached_at(spread, person) == chain[chain.size - 1].minute
      and every step in chain { steps.has(step) }
  }
}

// Whoever any chain leads to is reported as reached, and no later than by that chain.
pub proof fn no_chain_is_sooner(spread: Spread, chain: [Telling]) {
  require is_chain(spread.day.meetings, spread.rules, chain)

  claim chain.last() is some(step)
    and spread.arrival(step.listener) is some(minute)
    and minute <= step.minute

  chain_is_heard(spread, chain, chain.size - 1)
}

proof fn chain_is_heard(spread: Spread, chain: [Telling], index: Int) {
  require is_chain(spread.day.meetings, spread.rules, chain), 0 <= index < chain.size

  claim chain[index].listener < spread.heard.size and chain[index].minute >= spread.rules.start
  claim any step in spread.heard[chain[index].listener] { step.minute == chain[index].minute }
  decreases index

  if index > 0 { chain_is_heard(spread, chain, index - 1) }
  prove knows(spread.heard, spread.rules, chain[index].teller, chain[index].minute)
}

pub spec fn has_all_meetings_of(more: Spread, fewer: Spread) -> Bool {
  more.rules == fewer.rules
    and more.heard.size == fewer.heard.size
    and every meeting in fewer.day.meetings { more.day.meetings.has(meeting) }
}

// Losing meetings never brings the news to someone new, or to anyone sooner.
pub proof fn more_meetings_never_hurt(fewer: Spread, more: Spread) {
  require has_all_meetings_of(more, fewer)

  claim every person in 0..fewer.heard.size {
    if fewer.arrival(person) is some(later) {
      more.arrival(person) is some(sooner) and sooner <= later
    }
  }

  hearings_are_kept(fewer, more, clock.minutes_per_day)
}

// Any two people who are together in some minute of `fewer` are together then in `more`.
pub spec fn has_all_contacts_of(more: Spread, fewer: Spread) -> Bool {
  more.rules == fewer.rules and more.heard.size == fewer.heard.size and every step: Telling {
    if is_listed(fewer.day.meetings, step) { is_listed(more.day.meetings, step) }
  }
}

// All that counts is who is with whom in each minute. So a day has the same arrivals and chains as
// it does when it's written out as a handshake for every pair in every minute.
pub proof fn grouping_is_ignored(one: Spread, other: Spread, person: Person) {
  require has_all_contacts_of(one, other), has_all_contacts_of(other, one), person < one.heard.size

  claim one.arrival(person) == other.arrival(person)
  claim one.chain_to(person) == other.chain_to(person)

  hearings_are_kept(one, other, minutes_per_day)
  hearings_are_kept(other, one, minutes_per_day)
  prove every listener in 0..one.heard.size { one.heard[listener] == other.heard[listener] } by {
    same_members_sorted(one.heard[listener], other.heard[listener], (a, b) => a.minute < b.minute)
  }
}

proof fn hearings_are_kept(fewer: Spread, more: Spread, until: Int) {
  require has_all_contacts_of(more, fewer), until >= 0

  claim every person in 0..fewer.heard.size {
    every step in fewer.heard[person] {
      if step.minute < until { is_told(more.heard, step.teller, person, step.minute) }
    }
  }

  decreases until

  if until > 0 {
    hearings_are_kept(fewer, more, until - 1)
    prove every person in 0..fewer.heard.size {
      every step in fewer.heard[person] {
        if step.minute < until { is_told(more.heard, step.teller, person, step.minute) }
      }
    } by {
      prove knows(more.heard, more.rules, step.teller, step.minute)
    }
  }
}
