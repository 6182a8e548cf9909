// When things happen on film. Each meeting gets a beat to itself, so that nobody has to be in two
// places at once. The day's clock runs while people walk, and stands still while they shake hands.
import ../day { Meeting, Person }
import ../spread { Spread }
import ./motion { Millis }

// Two people set off at `begin`, and shake hands from `greet` to `end`. News lands at `pass`.
pub data Beat { begin: Millis, greet: Millis, pass: Millis, end: Millis }

pub type Schedule {
  pub readonly meetings: [Meeting],
  pub readonly first_minute: Int,
  pub readonly last_minute: Int,
  pub begin: Millis,
  pace: Millis,
  positions: Map<Meeting, Int>,
}

pub fn Schedule.new(
  meetings: [Meeting],
  first_minute: Int,
  last_minute: Int,
  begin: Millis,
  pace: Millis,
) -> Schedule {
  var positions = Map<Meeting, Int>()
  for position, meeting in meetings { positions[meeting] = position }
  Schedule { meetings, first_minute, last_minute, begin, pace, positions }
}

pub fn Schedule.end(self) -> Millis { @begin + @meetings.size * @pace + 2 * @pause_length() }

// The pause before the first meeting, and after the last.
pub fn Schedule.pause_length(self) -> Millis { 2 * @pace }

pub fn Schedule.walk_length(self) -> Millis { @pace * 45 / 100 }

pub fn Schedule.handshake_length(self) -> Millis { @pace - @walk_length() }

pub fn Schedule.beat(self, meeting: Meeting) -> Beat { @beat_at(@positions[meeting]) }

fn Schedule.beat_at(self, position: Int) -> Beat {
  begin = @begin + @pause_length() + position * @pace
  Beat { begin, greet: begin + @walk_length(), pass: begin + @pace * 70 / 100, end: begin + @pace }
}

// When the day's clock first shows a minute. For one past the last, that's the end of the scene.
pub fn Schedule.time_of(self, minute: Int) -> Millis {
  if minute <= @first_minute { return @begin }
  if minute > @last_minute { return @end() }

  next = @meetings.partition_point(meeting => meeting.start < minute)
  (from, to) = @minutes_walked(next)
  @beat_at(next).begin + @walk_length() * (minute - from) / (to - from)
}

// The times at which the day's clock starts or stops running, each with the minute that it shows.
pub fn Schedule.clock_readings(self) -> List<(Millis, Int)> {
  var readings = List<(Millis, Int)>()
  for position in 0..=@meetings.size {
    (from, to) = @minutes_walked(position)
    if from == to { continue }
    readings.push((@beat_at(position).begin, from))
    readings.push((@beat_at(position).greet, to))
  }

  readings
}

// What the clock shows before and after a beat's walk. The walk home at the end counts as one.
fn Schedule.minutes_walked(self, position: Int) -> (Int, Int) {
  from: Int = @meetings.get(position - 1)?.start else @first_minute
  to: Int = @meetings.get(position)?.start else @last_minute
  (from, to)
}

// When a person lights up, if they're reached.
pub fn Schedule.lit_at(self, spread: Spread, person: Person) -> Millis? {
  if person == spread.rules.source { return @time_of(spread.rules.start) }
  first_hearing = try spread.heard[person].first()
  @beat(first_hearing.meeting()).pass
}

test "the clock runs during walks, and meetings in one minute take turns" {
  meetings = [Meeting.between(0, 1, 10), Meeting.between(0, 2, 10), Meeting.between(1, 2, 20)]
  schedule = Schedule(meetings, first_minute: 0, last_minute: 30, begin: 0, pace: 1000)
  expect meetings.map(meeting => schedule.beat(meeting).greet) == [2450, 3450, 4450]
  expect [0, 5, 10, 15, 20, 30, 31].map(minute => schedule.time_of(minute))
    == [0, 2225, 2450, 4225, 4450, 5450, 7000]
  expect schedule.clock_readings()
    == [(2000, 0), (2450, 10), (4000, 10), (4450, 20), (5000, 20), (5450, 30)]
}
