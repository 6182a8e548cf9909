import ./fixtures { from_a, spread_of }
import ./model { Case }

test "a meeting that another could stand in for isn't the one that matters" {
  replay = worst(from_a("0:10 A, B; 0:15 A, B; 0:20 B, C; 0:30 C, D"))
  expect replay?.canceled == Meeting.between(1, 2, 20)
  expect replay?.spread.reached_count() == 2
}

test "when no loss leaves anyone out, the one that slows the news most is named" {
  replay = worst(from_a("0:10 A, B; 0:15 A, B; 0:20 A, C; 0:50 A, C"))
  expect replay?.canceled == Meeting.between(0, 2, 20)
  expect replay?.minutes_late == 30
}

test "a reminder can matter most, though it tells nobody new" {
  day = "0:00 A, B; 0:01 A, B; 0:08 B, C; 0:09 B, C; 0:16 C, B; 0:24 B, D; 0:25 B, E"
  expect worst(from_a(day, delay: 2, memory: 10))?.canceled == Meeting.between(1, 2, 16)
}

test "no meeting matters if none carries the news" { expect worst(from_a("0:10 B, C")) is none }

test "matches a model that tries losing every meeting" (seed: u32) {
  case = model.random_case(seed)
  before = case.arrivals()

  // The people reached, the lateness as a negative number, and the meeting. The least is the worst.
  var losses = List<(Int, Int, Int, Int, Int)>()
  for line in case.lines {
    only = Case { ..case, lines: [line] }
    lines = case.lines.filter(kept => not only.met(kept.one, kept.other, kept.minute))
    after = Case { ..case, lines }.arrivals()
    if after == before { continue }
    late = after.keys().sum(person => after[person] - before[person])
    losses.push(
      (after.size, -late, line.minute, min(line.one, line.other), max(line.one, line.other))
    )
  }

  found = worst(spread_of(case)).map(replay => {
    Meeting { minute, first, second } = replay.canceled
    (Int(replay.spread.reached_count()), -replay.minutes_late, Int(minute), Int(first), Int(second))
  })

  expect found == losses.min()
}
