// Follows the news through a day.
import ./clock { Minute, Minutes }
import ./day { Day, Meeting, Person }

part spread_spec

pub data Rules {
  source: Person,
  start: Minute,            // when the source has the news, and can first tell it
  delay: Minutes = 0,       // minutes from hearing it until it can be retold
  memory: Minutes? = none,  // minutes from hearing it until it's forgotten, if it ever is
}

// One handshake that carried the news.
pub data Telling { minute: Minute, teller: Person, listener: Person } where teller != listener

pub data Arrival { person: Person, minute: Minute }

pub fn Telling.meeting(self) -> Meeting { Meeting.between(@teller, @listener, @minute) }

// The two ways that news could pass at a meeting.
pub fn tellings_at(meeting: Meeting) -> (Telling, Telling) {
  Meeting { minute, first, second } = meeting
  (
    Telling { minute, teller: first, listener: second },
    Telling { minute, teller: second, listener: first },
  )
}

pub fn Rules.remembers(self, heard_at: Minute, now: Minute) -> Bool {
  if @memory is some(memory) { now - heard_at < memory } else { true }
}

pub fn Rules.has_waited(self, heard_at: Minute, now: Minute) -> Bool {
  now - heard_at >= max(@delay, 1)
}

pub fn Rules.knows_firsthand(self, person: Person, now: Minute) -> Bool {
  person == @source and now >= @start and @remembers(@start, now)
}

// `heard` has all that each person was told, in order of time. Their first hearing isn't enough,
// since a later one can keep the news alive after the first is forgotten.
pub type Spread {
  pub readonly day: Day,
  pub readonly rules: Rules,
  pub readonly heard: List<List<Telling>>,
}
  claim @heard.size == @day.names.size and @rules.source < @heard.size
  claim every hearings in @heard { is_in_order(hearings) }
  claim is_sound(@heard, @day.meetings, @rules)
  claim is_complete(@heard, @day.meetings, @rules)

pub fn follow(take day: Day, rules: Rules) -> Spread {
  require rules.source < day.names.size

  claim result.day == old day and result.rules == rules

  var heard = List.filled(day.names.size, List<Telling>())
  for index, meeting in day.meetings {
    invariant every hearings in heard { is_in_order(hearings) }
    invariant every hearings in heard {
      every step in hearings { index > 0 and step.minute <= day.meetings[index - 1].minute }
    }

    // Hearings are only added, so whoever could tell at an earlier meeting still could have.
    invariant is_sound(heard, day.meetings, rules)

    // One pass is enough, since what's heard now can't be told at a meeting that's already done.
    invariant is_complete(heard, day.meetings[..index], rules)

    (forward, backward) = tellings_at(meeting)
    offer(edit heard, rules, forward)
    offer(edit heard, rules, backward)
  }

  Spread { day, rules, heard }
}

// Records a telling, if its teller has the news to tell.
fn offer(edit heard: List<List<Telling>>, rules: Rules, telling: Telling) {
  proved require telling.teller < heard.size and is_in_order(heard[telling.teller])

  if can_tell(heard, rules, telling.teller, telling.minute) {
    heard[telling.listener].push(telling)
  }
}

fn can_tell(heard: [List<Telling>], rules: Rules, person: Person, now: Minute) -> Bool {
  proved require person < heard.size and is_in_order(heard[person])

  claim result == knows(heard, rules, person, now)

  rules.knows_firsthand(person, now) or recall(heard[person], rules, now) is not none
}

// Returns a hearing that can be retold now. If any can, then the oldest that's remembered can.
fn recall(hearings: [Telling], rules: Rules, now: Minute) -> Telling? {
  proved require is_in_order(hearings)

  claim if result is some(found) {
    hearings.has(found) and may_retell(rules, found.minute, now)
  } else {
    every hearing in hearings { not may_retell(rules, hearing.minute, now) }
  }

  forgotten_count = hearings.partition_point(hearing => not rules.remembers(hearing.minute, now))
  oldest = try hearings.get(forgotten_count)
  if rules.has_waited(oldest.minute, now) { oldest } else { none }
}

pub fn Spread.can_tell(self, person: Person, now: Minute) -> Bool {
  require person < @heard.size

  can_tell(@heard, @rules, person, now)
}

// The first and last minutes in which anything happens.
pub fn Spread.time_span(self) -> (Minute, Minute) {
  start = @rules.start
  first = @day.meetings.first() else return (start, start)
  last = @day.meetings[@day.meetings.size - 1]
  (min(start, first.minute), max(start, last.minute))
}

// The earliest moment that a person has the news.
pub fn Spread.arrival(self, person: Person) -> Minute? {
  claim result == reached_at(self, person)

  if person == @rules.source { @rules.start } else { @heard[person].first()?.minute }
}

// The source counts as reached, and so does someone who has since forgotten.
pub fn Spread.reaches(self, person: Person) -> Bool { @arrival(person) is not none }

pub fn Spread.reached_count(self) -> Size {
  claim result == count_reached(self)

  var count = 0
  for person in 0..@heard.size {
    if @reaches(person) { count += 1 }
  }

  count
}

// Everyone who is reached, in the order that they get the news.
pub fn Spread.arrivals(self) -> List<Arrival> {
  claim every arrival in result { reached_at(self, arrival.person) == arrival.minute }
  claim every person in 0..@heard.size {
    if is_reached(self, person) {
      any arrival in result { arrival.person == person }
    }
  }

  claim result.all_distinct(arrival => arrival.person)

  var arrivals = List<Arrival>()
  for person in 0..@heard.size {
    invariant every arrival in arrivals {
      arrival.person < person and reached_at(self, arrival.person) == arrival.minute
    }

    if @arrival(person) is some(minute) { arrivals.push(Arrival { person, minute }) }
  }

  arrivals.sort_by(arrival => (arrival.minute, arrival.person != @rules.source))
  arrivals
}

// The tellings that first bring the news to a person. There are none for the source, or for anyone
// who isn't reached.
pub fn Spread.chain_to(self, person: Person) -> List<Telling> {
  require person < @heard.size

  claim if person != @rules.source and @arrival(person) is some(minute) {
    is_chain(@day.meetings, @rules, result)
      and result[result.size - 1].listener == person
      and result[result.size - 1].minute == minute
  } else {
    result.is_empty()
  }

  claim never panics
  claim terminates

  if person == @rules.source { return [] }
  var step = @heard[person].first() else return []
  var backward: List<Telling> = [step]
  while not @rules.knows_firsthand(step.teller, step.minute) {
    decreases step.minute
    invariant step == backward[backward.size - 1]
    invariant knows(@heard, @rules, step.teller, step.minute)
    invariant every link in backward { is_listed(@day.meetings, link) }
    invariant every index in 1..backward.size {
      backward[index].listener == backward[index - 1].teller
        and may_retell(@rules, backward[index].minute, backward[index - 1].minute)
    }

    step = recall(@heard[step.teller], @rules, step.minute) else panic("a teller had heard it")
    backward.push(step)
  }

  backward.reversed()
}

// Every telling that's on someone's earliest chain.
pub fn Spread.chain_steps(self) -> Set<Telling> {
  claim every person in 0..@heard.size { is_covered(self, result, person) }

  var steps = Set<Telling>()
  for person in 0..@heard.size {
    invariant every other in 0..person { is_covered(self, steps, other) }

    chain = @chain_to(person)
    steps.extend(chain)
    prove every step in chain { steps.has(step) }
    prove is_covered(self, steps, person)
  }

  steps
}
