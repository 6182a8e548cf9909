// When things happen on film. Each slot of the agenda gets a beat to itself, so that nobody has to
// be in two places at once. The day's clock stands still while people talk.
import ../clock { Minute }
import ../day { Person }
import ../spread { Spread, Telling }
import ../standing { Standing }
import ./agenda { Slot }
import ./motion { Millis }

// People set off at `begin`, and stand together from `greet` to `end`. News lands at `pass`.
pub data Beat { begin: Millis, greet: Millis, pass: Millis, end: Millis }

pub data Schedule {
  slots: [Slot],
  first_minute: Int,
  last_minute: Int,
  begin: Millis,
  pace: Millis,
}

pub fn Schedule.end(self) -> Millis { @begin + @slots.size * @pace + 2 * @pause_length() }

// The pause before the first meeting, and after the last.
pub fn Schedule.pause_length(self) -> Millis { 2 * @pace }

pub fn Schedule.walk_length(self) -> Millis { @pace * 45 / 100 }

pub fn Schedule.handshake_length(self) -> Millis { @pace - @walk_length() }

pub fn Schedule.beat(self, position: Int) -> Beat {
  begin = @begin + @pause_length() + position * @pace
  Beat { begin, greet: begin + @walk_length(), pass: begin + @pace * 70 / 100, end: begin + @pace }
}

// When the day's clock first shows a minute. For one past the last, that's the end of the scene.
pub fn Schedule.time_of(self, minute: Int) -> Millis {
  if minute <= @first_minute { return @begin }
  if minute > @last_minute { return @end() }

  next = @slots.partition_point(slot => slot.minute < minute)
  (from, to) = @minutes_run(next)
  (starts, stops) = @clock_run(next)
  starts + (stops - starts) * (minute - from) / (to - from)
}

// The times at which the day's clock starts or stops running, each with the minute that it shows.
pub fn Schedule.clock_readings(self) -> List<(Millis, Int)> {
  var readings = List<(Millis, Int)>()
  for position in 0..=@slots.size {
    (from, to) = @minutes_run(position)
    if from == to { continue }
    (starts, stops) = @clock_run(position)
    readings.push((starts, from))
    readings.push((stops, to))
  }

  readings.dedup()
  readings
}

// What the clock shows before and after a beat. The walk home at the end counts as one.
pub fn Schedule.minutes_run(self, position: Int) -> (Int, Int) {
  from: Int = @slots.get(position - 1)?.minute else @first_minute
  to: Int = @slots.get(position)?.minute else @last_minute
  (from, to)
}

// The clock runs while people walk, except in a wait, where it runs once they're in their places.
fn Schedule.clock_run(self, position: Int) -> (Millis, Millis) {
  beat = @beat(position)
  if @slots.get(position)?.action == :wait {
    (beat.greet, beat.end)
  } else {
    (beat.begin, beat.greet)
  }
}

// The beat that shows a telling. A reminder in the middle of a meeting may have none.
pub fn Schedule.beat_of(self, step: Telling) -> Beat? {
  first = @slots.partition_point(slot => slot.minute < step.minute)
  for position in first..@slots.size {
    slot = @slots[position]
    if slot.minute > step.minute { break }
    if slot.action is :meet(meeting) and step.is_during(meeting) { return @beat(position) }
  }

  none
}

// When a telling takes effect.
pub fn Schedule.landing(self, step: Telling) -> Millis {
  @beat_of(step)?.pass else @time_of(step.minute)
}

// When a person lights up, if they're reached.
pub fn Schedule.lit_at(self, spread: Spread, person: Person) -> Millis? {
  if person == spread.rules.source { return @time_of(spread.rules.start) }
  @landing(try spread.first_hearing(person))
}

// Where a person stands as a turn begins. What they're told in a later turn doesn't count yet.
pub fn Schedule.standing_at(self, spread: Spread, person: Person, position: Int) -> Standing {
  now = Minute(@slots[position].minute)
  if spread.hearing_at(person, now) is some(step) and @landing(step) <= @beat(position).greet {
    standing.at(spread, person, now)
  } else {
    standing.going_into(spread, person, now)
  }
}
