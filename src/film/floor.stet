// Who stands where in each beat of a scene.
import ../day { Person }
import ./agenda { Slot }
import ./drawing { Point }
import ./plaza { Plaza }

// A person sets off for a spot in the beat `first`, and is there until the end of the beat `last`.
pub data Stay { spot: Point, first: Int, last: Int, shakes: Side? }

// The side that someone offers their hand to.
pub type Side = left | right

// Each person's stays, in order. They're at home the rest of the time.
pub type Floor { pub readonly diaries: List<List<Stay>> }

pub fn Floor.new(plaza: Plaza, slots: [Slot]) -> Floor {
  var diaries = List.filled(plaza.names.size, List<Stay>())
  for position, slot in slots {
    :meet(meeting) = slot.action else continue
    for person in meeting.people {
      shakes: Side = if plaza.stands_left(person, meeting) { :right } else { :left }
      diaries[person].push(Stay {
        spot: plaza.spot(person, meeting),
        first: position,
        last: position,
        shakes,
      })
    }
  }

  Floor { diaries }
}

// Where someone stands in a beat in which they're at a meeting.
pub fn Floor.spot(self, person: Person, position: Int) -> Point {
  diary = @diaries[person]
  diary[diary.partition_point(stay => stay.last < position)].spot
}
