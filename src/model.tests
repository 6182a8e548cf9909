// Random small days, and a slow model of the rules that shares no code with the program.
import random

pub data Line { minute: Int, one: Int, other: Int }

pub data Case {
  people_count: Int,
  lines: List<Line>,
  source: Int,
  start: Int,
  delay: Int,
  memory: Int?,
}

// The times are crowded together, so that ties, repeats and near misses are common.
pub fn random_case(seed: u32) -> Case {
  var rng = random.new(seed)
  people_count = 2 + rng.below(6)
  var lines = List<Line>()
  for _ in 0..rng.below(24) {
    one = rng.below(people_count)
    other = (one + 1 + rng.below(people_count - 1)) % people_count
    lines.push(Line { minute: rng.below(16), one, other })
  }

  Case {
    people_count,
    lines,
    source: rng.below(people_count),
    start: rng.below(4),
    delay: rng.below(4),
    memory: if rng.below(3) == 0 { none } else { 1 + rng.below(8) },
  }
}

pub fn name(person: Int) -> Text { "P{person}" }

pub fn Case.met(self, one: Int, other: Int, minute: Int) -> Bool {
  @lines.has(Line { minute, one, other }) or @lines.has(Line { minute, one: other, other: one })
}

// Whether someone who got the news at `since` may pass it on at `now`.
pub fn Case.may_tell(self, since: Int, now: Int, is_firsthand: Bool) -> Bool {
  if @memory is some(memory) and now >= since + memory { return false }
  if is_firsthand { now >= since } else { now > since and now >= since + @delay }
}

// Tries every chain, and keeps each person's best time.
pub fn Case.arrivals(self) -> Map<Int, Int> {
  var best = Map<Int, Int>()
  var pending: List<(Int, Int, Bool)> = [(@source, @start, true)]
  var seen = Set<(Int, Int)>()
  while pending.pop() is some((person, since, is_firsthand)) {
    best[person] = min(best.get(person) else since, since)
    for line in @lines {
      if line.one != person and line.other != person { continue }
      listener = if line.one == person { line.other } else { line.one }
      if @may_tell(since, line.minute, is_firsthand) and seen.add((listener, line.minute)) {
        pending.push((listener, line.minute, false))
      }
    }
  }

  best
}

// The case without one meeting, however often and whichever way round it's listed.
pub fn Case.without(self, lost: Line) -> Case {
  only = Case { ..self, lines: [lost] }
  Case { ..self, lines: @lines.filter(kept => not only.met(kept.one, kept.other, kept.minute)) }
}

pub data Loss { line: Line, reached: Int, minutes_late: Int }

// Tries losing every meeting, and returns the loss that matters most, if any changes an arrival.
pub fn Case.worst_loss(self) -> Loss? {
  before = @arrivals()
  var losses = List<Loss>()
  for Line { minute, one, other } in @lines {
    line = Line { minute, one: min(one, other), other: max(one, other) }
    after = @without(line).arrivals()
    if after == before { continue }
    minutes_late = after.keys().sum(person => after[person] - before[person])
    losses.push(Loss { line, reached: after.size, minutes_late })
  }

  losses.min_by(
    loss => (loss.reached, -loss.minutes_late, loss.line.minute, loss.line.one, loss.line.other)
  )
}

// The case as a file, whose lines and pairs are in an order that depends on the seed.
pub fn Case.file(self, order_seed: u32) -> Text {
  var rng = random.new(order_seed)
  var lines = List.filled_by(@people_count, person => "people: {name(person)}")
  for line in @lines {
    var pair: List<Text> = [name(line.one), name(line.other)]
    rng.shuffle(edit pair)
    lines.push("0:{line.minute.zero_pad(2)} {pair.join(", ")}")
  }

  rng.shuffle(edit lines)
  lines.join("\n")
}

pub fn Case.options(self) -> Text {
  forget = if @memory is some(memory) { " --forget {memory}" } else { "" }
  "--from {name(@source)} --at 0:{@start.zero_pad(2)} --delay {@delay}{forget}"
}
