import ./fixtures { from_a, spread_of }
import ./model { Line, Loss }

test "a meeting that another could stand in for isn't the one that matters" {
  replay = worst(from_a("0:10 A, B; 0:15 A, B; 0:20 B, C; 0:30 C, D"))
  expect replay?.lost == Meeting.between(1, 2, 20)
  expect replay?.spread.reached_count() == 2
}

test "when no loss leaves anyone out, the one that slows the news most is named" {
  replay = worst(from_a("0:10 A, B; 0:15 A, B; 0:20 A, C; 0:50 A, C"))
  expect replay?.lost == Meeting.between(0, 2, 20)
  expect replay?.minutes_late == 30
}

test "a reminder can matter most, though it tells nobody new" {
  day = "0:00 A, B; 0:01 A, B; 0:08 B, C; 0:09 B, C; 0:16 C, B; 0:24 B, D; 0:25 B, E"
  expect worst(from_a(day, delay: 2, memory: 10))?.lost == Meeting.between(1, 2, 16)
}

test "no meeting matters if none carries the news" { expect worst(from_a("0:10 B, C")) is none }

test "matches a model that tries losing every meeting" (seed: u32) {
  case = model.any_case(seed)
  found = worst(spread_of(case)).map(replay => {
    Meeting { start, end, people } = replay.lost
    line = Line { start, end, people: people.map(person => Int(person)) }
    Loss { line, reached: replay.spread.reached_count(), minutes_late: replay.minutes_late }
  })

  expect found == case.worst_loss()
}
