import ../fixtures { spread_of }
import ../model
import ./agenda
import ./handshake_places { spot }
import ./layout

test "everyone is within reach for each of their handshakes, and ends at home" (seed: u32) {
  spread = spread_of(model.random_case(seed))
  day = spread.day
  slots = agenda.plan(day, spread, none)
  plaza = Plaza(day.names, layout.for_handshakes)
  schedule = Schedule { slots, first_minute: 0, last_minute: 20, begin: 0, pace: 100 }
  floor = Floor(plaza, day, slots)
  routes = List.filled_by(day.names.size, person => {
    route(plaza, schedule, person, floor.diaries[person])
  })

  for person, stops in routes {
    for index in 1..stops.size { expect stops[index - 1].time < stops[index].time }
    if stops.last() is some(last) { expect last.point == plaza.home(person) }
  }

  for position, meeting in day.meetings {
    for time in [schedule.beat(position).greet, schedule.beat(position).end] {
      for person in [meeting.people[0], meeting.people[1]] {
        expect routes[person].has(Waypoint { time, point: spot(plaza, person, meeting) })
      }
    }

    gap = spot(plaza, meeting.people[0], meeting) - spot(plaza, meeting.people[1], meeting)
    expect gap.length().round() == 58.0
  }
}
