// Follows the news through a day.
import ./clock { Minute, Minutes, minutes_per_day }
import ./day { Day, Meeting, Person }

part spread_spec

pub data Rules {
  source: Person,
  start: Minute,            // when the source has the news, and can first tell it
  delay: Minutes = 0,       // minutes from hearing it until it can be retold
  memory: Minutes? = none,  // minutes from hearing it until it's forgotten, if it ever is
}

// The news passing from one person to another.
pub data Telling { minute: Minute, teller: Person, listener: Person } where teller != listener

pub data Arrival { person: Person, minute: Minute }

// Meetings may overlap, so this can be true of more than one.
pub fn Telling.is_during(self, meeting: Meeting) -> Bool {
  claim result == happens_at(self, meeting)

  meeting.start <= @minute < meeting.end
    and meeting.involves(@teller)
    and meeting.involves(@listener)
}

pub fn Rules.remembers(self, heard_at: Minute, now: Minute) -> Bool {
  if @memory is some(memory) { now - heard_at < memory } else { true }
}

pub fn Rules.has_waited(self, heard_at: Minute, now: Minute) -> Bool {
  now - heard_at >= max(@delay, 1)
}

pub fn Rules.knows_firsthand(self, person: Person, now: Minute) -> Bool {
  person == @source and now >= @start and @remembers(@start, now)
}

// `heard` has a telling for each minute in which a person was told, in order of time, from the
// first by name of those who told them. Their first hearing isn't enough, since a later one can
// keep the news alive after the first is forgotten.
pub type Spread {
  pub readonly day: Day,
  pub readonly rules: Rules,
  pub readonly heard: List<List<Telling>>,
}
  claim @heard.size == @day.names.size and @rules.source < @heard.size
  claim every hearings in @heard { is_in_order(hearings) }
  claim is_sound(@heard, @day.meetings, @rules)
  claim is_complete(@heard, @day.meetings, @rules)

pub fn follow(take day: Day, rules: Rules) -> Spread {
  require rules.source < day.names.size

  claim result.day == old day and result.rules == rules

  var heard = List.filled(day.names.size, List<Telling>())
  var under_way = List<Size>(), started = 0
  for now in 0..minutes_per_day {
    // One pass is enough, since what's heard now can't be told in a minute that's already done.
    invariant is_up_to(heard, now - 1)
    invariant is_sound(heard, day.meetings, rules)
    invariant is_complete_before(heard, day.meetings, rules, now)

    // No meeting that has begun and not ended is missing from `under_way`.
    invariant started <= day.meetings.size
    invariant every at, meeting in day.meetings { (at < started) == (meeting.start < now) }
    invariant every at in under_way { at < started }
    invariant every at in 0..started {
      if now < day.meetings[at].end { under_way.has(at) }
    }

    under_way.retain(at => now < day.meetings[at].end)
    while started < day.meetings.size and day.meetings[started].start == now {
      invariant every at, meeting in day.meetings {
        if at < started { meeting.start <= now } else { now <= meeting.start }
      }

      under_way.push(started)
      started += 1
    }

    hold_meetings(edit heard, day, rules, under_way, now)
  }

  Spread { day, rules, heard }
}

// One minute of the day. The order of its meetings doesn't matter, since what's heard now can't be
// told until a later minute.
fn hold_meetings(
  edit heard: List<List<Telling>>,
  day: Day,
  rules: Rules,
  under_way: [Size],
  now: Minute,
) {
  proved require heard.size == day.names.size and is_up_to(heard, now - 1)
  proved require is_sound(heard, day.meetings, rules)
  proved require is_complete_before(heard, day.meetings, rules, now)
  proved require every at in under_way {
    at < day.meetings.size and day.meetings[at].start <= now < day.meetings[at].end
  }

  proved require every at, meeting in day.meetings {
    if meeting.start <= now < meeting.end { under_way.has(at) }
  }

  claim heard.size == day.names.size and is_up_to(heard, now)
  claim is_sound(heard, day.meetings, rules)
  claim is_complete_before(heard, day.meetings, rules, now + 1)

  for index, at in under_way {
    invariant every done in under_way[..index] { has_talked(heard, rules, day.meetings[done], now) }

    spec before = heard
    talk(edit heard, rules, day.meetings[at], now)
    proof growing_keeps_the_past(before, heard, rules, now)
  }

  proof growing_keeps_the_past(old heard, heard, rules, now)
}

// One minute of a meeting. There's no need to try every pair: the first member who can tell is the
// first to tell each of the others, and is told by the second.
fn talk(edit heard: List<List<Telling>>, rules: Rules, meeting: Meeting, now: Minute) {
  proved require day.is_among(meeting, heard.size) and meeting.start <= now < meeting.end
  proved require is_up_to(heard, now)

  claim is_up_to(heard, now) and grows(old heard, heard, now)
  claim adds_only_from(old heard, heard, rules, meeting)
  claim has_talked(heard, rules, meeting, now)

  first = meeting.people.first_where(person => can_tell(heard, rules, person, now)) else return
  second =
    meeting.people.first_where(person => person > first and can_tell(heard, rules, person, now))
  prove every person in meeting.people {
    if knows(heard, rules, person, now) {
      person == first or (second is some(next) and first < next <= person)
    }
  }

  for index, listener in meeting.people {
    invariant is_up_to(heard, now) and grows(old heard, heard, now)
    invariant adds_only_from(old heard, heard, rules, meeting)
    invariant every told in meeting.people[..index] {
      if told != first {
        is_told(heard, first, told, now)
      } else if second is some(next) {
        is_told(heard, next, told, now)
      } else {
        true
      }
    }

    teller = if listener != first { first } else { second else continue }
    record(edit heard, Telling { minute: now, teller, listener })
  }

  proof growing_keeps_the_past(old heard, heard, rules, now)
}

// Keeps one hearing a minute, from the first teller by name.
fn record(edit heard: List<List<Telling>>, telling: Telling) {
  proved require telling.listener < heard.size and is_up_to(heard, telling.minute)

  claim is_up_to(heard, telling.minute) and grows(old heard, heard, telling.minute)
  claim is_told(heard, telling.teller, telling.listener, telling.minute)
  claim every person, hearings in heard {
    every step in hearings {
      (old heard)[person].has(step) or (step == telling and person == telling.listener)
    }
  }

  edit hearings = heard[telling.listener]
  if edit hearings.last() is some(latest) and latest.minute == telling.minute {
    if telling.teller < latest.teller { latest = telling }
  } else {
    hearings.push(telling)
  }
}

fn can_tell(heard: [List<Telling>], rules: Rules, person: Person, now: Minute) -> Bool {
  proved require person < heard.size and is_in_order(heard[person])

  claim result == knows(heard, rules, person, now)

  rules.knows_firsthand(person, now) or recall(heard[person], rules, now) is not none
}

// Returns a hearing that can be retold now. If any can, then the oldest that's remembered can.
fn recall(hearings: [Telling], rules: Rules, now: Minute) -> Telling? {
  proved require is_in_order(hearings)

  claim if result is some(found) {
    hearings.has(found) and may_retell(rules, found.minute, now)
  } else {
    every hearing in hearings { not may_retell(rules, hearing.minute, now) }
  }

  forgotten_count = hearings.partition_point(hearing => not rules.remembers(hearing.minute, now))
  oldest = try hearings.get(forgotten_count)
  if rules.has_waited(oldest.minute, now) { oldest } else { none }
}

pub fn Spread.can_tell(self, person: Person, now: Minute) -> Bool {
  require person < @heard.size

  can_tell(@heard, @rules, person, now)
}

// The members of a meeting who can tell the news.
pub fn Spread.tellers(self, meeting: Meeting, now: Minute) -> List<Person> {
  meeting.people.filter(person => @can_tell(person, now))
}

// The telling that brings a person the news. The source has none.
pub fn Spread.first_hearing(self, person: Person) -> Telling? {
  if person == @rules.source { none } else { @heard[person].first() }
}

pub fn Spread.hearing_at(self, person: Person, now: Int) -> Telling? {
  @heard[person].first_where(hearing => hearing.minute == now)
}

// The first and last minutes in which anything happens.
pub fn Spread.time_span(self) -> (Minute, Minute) {
  start = @rules.start
  first = @day.meetings.first() else return (start, start)
  end = @day.meetings.map(meeting => meeting.end).max() else panic("there is a meeting")
  (min(start, first.start), max(start, end - 1))
}

// The earliest moment that a person has the news.
pub fn Spread.arrival(self, person: Person) -> Minute? {
  claim result == reached_at(self, person)

  if person == @rules.source { @rules.start } else { @heard[person].first()?.minute }
}

// The source counts as reached, and so does someone who has since forgotten.
pub fn Spread.reaches(self, person: Person) -> Bool { @arrival(person) is not none }

pub fn Spread.reached_count(self) -> Size {
  claim result == count_reached(self)

  var count = 0
  for person in 0..@heard.size {
    if @reaches(person) { count += 1 }
  }

  count
}

// Everyone who is reached, in the order that they get the news.
pub fn Spread.arrivals(self) -> List<Arrival> {
  claim every arrival in result { reached_at(self, arrival.person) == arrival.minute }
  claim every person in 0..@heard.size {
    if is_reached(self, person) {
      any arrival in result { arrival.person == person }
    }
  }

  claim result.all_distinct(arrival => arrival.person)

  var arrivals = List<Arrival>()
  for person in 0..@heard.size {
    invariant every arrival in arrivals {
      arrival.person < person and reached_at(self, arrival.person) == arrival.minute
    }

    if @arrival(person) is some(minute) { arrivals.push(Arrival { person, minute }) }
  }

  arrivals.sort_by(arrival => (arrival.minute, arrival.person != @rules.source))
  arrivals
}

// The tellings that first bring the news to a person. There are none for the source, or for anyone
// who isn't reached.
pub fn Spread.chain_to(self, person: Person) -> List<Telling> {
  require person < @heard.size

  claim if person != @rules.source and @arrival(person) is some(minute) {
    is_chain(@day.meetings, @rules, result)
      and result[result.size - 1].listener == person
      and result[result.size - 1].minute == minute
  } else {
    result.is_empty()
  }

  claim never panics
  claim terminates

  if person == @rules.source { return [] }
  var step = @heard[person].first() else return []
  var backward: List<Telling> = [step]
  while not @rules.knows_firsthand(step.teller, step.minute) {
    decreases step.minute
    invariant step == backward[backward.size - 1]
    invariant knows(@heard, @rules, step.teller, step.minute)
    invariant every link in backward { is_listed(@day.meetings, link) }
    invariant every index in 1..backward.size {
      backward[index].listener == backward[index - 1].teller
        and may_retell(@rules, backward[index].minute, backward[index - 1].minute)
    }

    step = recall(@heard[step.teller], @rules, step.minute) else panic("a teller had heard it")
    backward.push(step)
  }

  backward.reversed()
}

// Every telling that's on someone's earliest chain.
pub fn Spread.chain_steps(self) -> Set<Telling> {
  claim every person in 0..@heard.size { is_covered(self, result, person) }

  var steps = Set<Telling>()
  for person in 0..@heard.size {
    invariant every other in 0..person { is_covered(self, steps, other) }

    chain = @chain_to(person)
    steps.extend(chain)
    prove every step in chain { steps.has(step) }
    prove is_covered(self, steps, person)
  }

  steps
}
