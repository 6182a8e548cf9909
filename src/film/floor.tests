import ../fixtures { from_a, spread_of }
import ../model
import ../spread { Spread }
import ./layout

fn floor_of(spread: Spread) -> Floor {
  Floor(
    Plaza(spread.day.names, layout.for_gatherings),
    spread.day,
    agenda.plan(spread.day, spread, none),
  )
}

// The meeting whose carpet a person is on, unless they're at home.
fn Floor.meeting_of(self, person: Person, position: Int) -> Meeting? {
  stay = try @diaries[person].first_where(stay => stay.first <= position <= stay.last)
  under = @carpets.filter(carpet => {
    offset = stay.spot - carpet.block.area.center
    size = carpet.block.area.size
    carpet.first <= position <= carpet.last
      and offset.x.abs() < size.x / 2.0
      and offset.y.abs() < size.y / 2.0
  })

  expect under.size == 1
  under[0].block.meeting
}

test "people are at a meeting of theirs while it lasts, and all there for its turns" (seed: u32) {
  spread = spread_of(model.random_timetable(seed))
  floor = floor_of(spread)
  var begun = List<Meeting>()
  for position, Slot { minute, action } in floor.slots {
    if action is :meet(meeting) { begun.push(meeting) }
    now = if action is :wait { minute - 1 } else { minute }
    for person in 0..spread.day.names.size {
      found = floor.meeting_of(person, position)
      theirs =
        begun.filter(meeting => meeting.involves(person) and meeting.lasts() and now < meeting.end)
      if action is :meet(meeting) and meeting.involves(person) {
        expect found == meeting
      } else {
        expect if found is some(meeting) { theirs.has(meeting) } else { theirs.is_empty() }
      }
    }
  }
}

test "two who step away for a chat come back to their spots, and the others don't move" {
  floor = floor_of(from_a("0:00-0:30 A, B, C, D; 0:10 B, C"))
  expect floor.diaries.map(diary => diary.size) == [1, 3, 3, 1, 0]
  expect floor.diaries[1][0].spot == floor.diaries[1][2].spot
}
