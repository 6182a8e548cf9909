// Random small days, and a slow model of the rules that shares no code with the program.
import random

pub data Line { start: Int, end: Int, people: List<Int> }

pub data Case {
  people_count: Int,
  lines: List<Line>,
  source: Int,
  start: Int,
  delay: Int,
  memory: Int?,
  titles: Map<Int, Text> = Map(),  // by position in `lines`
}

// The times are crowded together, so that ties, repeats and near misses are common.
pub fn random_case(seed: u32) -> Case {
  var rng = random.new(seed)
  people_count = 2 + rng.below(6)
  var lines = List<Line>()
  for _ in 0..rng.below(24) {
    one = rng.below(people_count)
    other = (one + 1 + rng.below(people_count - 1)) % people_count
    minute = rng.below(16)
    lines.push(Line { start: minute, end: minute + 1, people: [one, other] })
  }

  Case {
    people_count,
    lines,
    source: rng.below(people_count),
    start: rng.below(4),
    delay: rng.below(4),
    memory: if rng.below(3) == 0 { none } else { 1 + rng.below(8) },
  }
}

// The same, with fewer meetings, many of which are larger or longer.
pub fn random_timetable(seed: u32) -> Case {
  case = random_case(seed)
  var rng = random.new(seed +% 1)
  var lines = List<Line>()
  for line in case.lines.first_items(rng.below(10)) {
    var people = line.people
    for _ in 0..rng.below(4) { people.push_unique(rng.below(case.people_count)) }
    end = line.end + rng.below(2) * rng.below(12)
    lines.push(Line { start: line.start, end, people })
    if rng.below(6) == 0 { lines.push(Line { ..line, end: end + rng.below(2) }) }
  }

  Case { ..case, lines }
}

// A day of handshakes or a timetable.
pub fn any_case(seed: u32) -> Case {
  if seed % 3 == 0 { random_case(seed) } else { random_timetable(seed) }
}

// The same day with titles on most of its lines. There are few, so that they're often shared.
pub fn Case.titled(self, seed: u32) -> Case {
  choices = [
    "Lunch",
    "lunch",
    "Art",
    "9:00 club, room 2",
    "A title that is too long for the film to show in full",
  ]
  var rng = random.new(seed +% 2), titles = Map<Int, Text>()
  for at in 0..@lines.size {
    if rng.below(3) > 0 { titles[at] = choices[rng.below(choices.size)] }
  }

  Case { ..self, titles }
}

pub fn name(person: Int) -> Text { "P{person}" }

pub fn Case.met(self, one: Int, other: Int, minute: Int) -> Bool {
  one != other
    and @lines.any(
      line => line.start <= minute < line.end and line.people.has(one) and line.people.has(other)
    )
}

// The same day as a handshake for every pair in every minute.
pub fn Case.written_out(self) -> Case {
  var lines = List<Line>()
  for line in @lines {
    for start in line.start..line.end {
      for at, one in line.people {
        for other in line.people[..at] {
          lines.push(Line { start, end: start + 1, people: [one, other] })
        }
      }
    }
  }

  Case { ..self, lines }
}

// Whether someone who got the news at `since` may pass it on at `now`.
pub fn Case.may_tell(self, since: Int, now: Int, is_firsthand: Bool) -> Bool {
  if @memory is some(memory) and now >= since + memory { return false }
  if is_firsthand { now >= since } else { now > since and now >= since + @delay }
}

// Tries every chain, and keeps each person's best time.
pub fn Case.arrivals(self) -> Map<Int, Int> {
  var best = Map<Int, Int>()
  var pending: List<(Int, Int, Bool)> = [(@source, @start, true)]
  var seen = Set<(Int, Int)>()
  while pending.pop() is some((person, since, is_firsthand)) {
    best[person] = min(best.get(person) else since, since)
    for line in @lines {
      if not line.people.has(person) { continue }
      for now in line.start..line.end {
        if not @may_tell(since, now, is_firsthand) { continue }
        for listener in line.people {
          if listener != person and seen.add((listener, now)) {
            pending.push((listener, now, false))
          }
        }
      }
    }
  }

  best
}

fn Line.tidied(self) -> Line { Line { ..self, people: @people.sorted() } }

// The first by character code of the titles on a meeting's lines.
pub fn Case.title_of(self, line: Line) -> Text? {
  @titles.keys().filter(at => @lines[at].tidied() == line.tidied()).map(at => @titles[at]).min()
}

// The case without one meeting, however often and in whatever order of names it's listed.
pub fn Case.without(self, lost: Line) -> Case {
  Case { ..self, lines: @lines.filter(kept => kept.tidied() != lost.tidied()) }
}

pub data Loss { line: Line, reached: Int, minutes_late: Int }

// Tries losing every meeting, and returns the loss that matters most, if any changes an arrival.
pub fn Case.worst_loss(self) -> Loss? {
  before = @arrivals()
  var losses = List<Loss>()
  for line in @lines {
    after = @without(line).arrivals()
    if after == before { continue }
    minutes_late = after.keys().sum(person => after[person] - before[person])
    losses.push(Loss { line: line.tidied(), reached: after.size, minutes_late })
  }

  // Names are all the same length, so joining them compares them one by one.
  losses.min_by(loss => {
    Line { start, end, people } = loss.line
    (loss.reached, -loss.minutes_late, start, end, people.map(person => name(person)).join(""))
  })
}

// The case as a file, whose lines and names are in an order that depends on the seed.
pub fn Case.file(self, order_seed: u32) -> Text {
  var rng = random.new(order_seed)
  var lines = List.filled_by(@people_count, person => "people: {name(person)}")
  for at, line in @lines {
    var names = line.people.map(person => name(person))
    rng.shuffle(edit names)
    end = if line.end == line.start + 1 and rng.below(2) == 0 {
      ""
    } else {
      "-0:{line.end.zero_pad(2)}"
    }

    title = if @titles.get(at) is some(text) { "[{text}] " } else { "" }
    lines.push("{title}0:{line.start.zero_pad(2)}{end} {names.join(", ")}")
  }

  rng.shuffle(edit lines)
  lines.join("\n")
}

pub fn Case.options(self) -> Text {
  forget = if @memory is some(memory) { " --forget {memory}" } else { "" }
  "--from {name(@source)} --at 0:{@start.zero_pad(2)} --delay {@delay}{forget}"
}
