import ../fixtures { from_a }

fn schedule_of(meetings: Str, then: fn(Schedule)) {
  spread = from_a(meetings)
  slots = agenda.plan(spread.day, spread, none)
  then(Schedule { slots, first_minute: 0, last_minute: 30, begin: 0, pace: 1000 })
}

test "the clock runs during walks, and meetings in one minute take turns" {
  schedule_of("0:10 A, B; 0:10 A, C; 0:20 B, C", schedule => {
    expect [0, 1, 2].map(position => schedule.beat(position).greet) == [2450, 3450, 4450]
    expect [0, 5, 10, 15, 20, 30, 31].map(minute => schedule.time_of(minute))
      == [0, 2225, 2450, 4225, 4450, 5450, 7000]
    expect schedule.clock_readings()
      == [(2000, 0), (2450, 10), (4000, 10), (4450, 20), (5000, 20), (5450, 30)]
  })
}

test "while a meeting lasts, the clock runs only when nobody is walking" {
  schedule_of("0:10-0:20 A, B", schedule => {
    expect [10, 15, 20].map(minute => schedule.time_of(minute)) == [2450, 3725, 4000]
    expect schedule.clock_readings() == [(2000, 0), (2450, 10), (3450, 10), (4000, 20), (4450, 30)]
  })
}
