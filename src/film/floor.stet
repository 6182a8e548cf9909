// Who stands where in each beat of a scene.
import ../day { Day, Meeting, Person }
import ./agenda { Slot }
import ./banner { Banner }
import ./drawing { Point }
import ./gathering_places { Block }
import ./handshake_places
import ./plaza { Plaza }

// A person sets off for a spot in the beat `first`, and is there until the end of the beat `last`.
pub data Stay { spot: Point, first: Int, last: Int, shakes: Side? }

// The side that someone offers their hand to.
pub type Side = left | right

// The ground that a meeting takes up, from the beat `first` to the beat `last`.
pub data Carpet { block: Block, first: Int, last: Int }

pub data Showing { banner: Banner, first: Int, last: Int }

pub type Floor {
  pub readonly slots: List<Slot>,
  pub readonly diaries: List<List<Stay>>,  // each person's stays, between which they're at home
  pub readonly carpets: List<Carpet>,
  pub readonly banners: List<Showing>,
}

pub fn Floor.new(plaza: Plaza, day: Day, slots: [Slot]) -> Floor {
  var floor = Floor {
    slots,
    diaries: List.filled(plaza.names.size, List<Stay>()),
    carpets: [],
    banners: [],
  }

  match plaza.layout.places {
    :between_homes => floor.shake_hands(plaza, day)
    :in_blocks => floor.gather(plaza, day)
  }

  floor
}

fn Floor.shake_hands(edit self, plaza: Plaza, day: Day) {
  for position, slot in @slots {
    :meet(meeting) = slot.action else continue
    if day.title_of(meeting) is some(title) {
      banner = handshake_places.banner_beside(plaza, meeting, title)
      @banners.push(Showing { banner, first: position, last: position })
    }

    for person in meeting.people {
      spot = handshake_places.spot(plaza, person, meeting)
      stand(edit @diaries[person], spot, position, side(plaza, person, meeting))
    }
  }
}

fn Floor.gather(edit self, plaza: Plaza, day: Day) {
  var under_way = List<Meeting>(), laid = List<Carpet>()
  for position, slot in @slots {
    now = if slot.action is :wait { @slots[position - 1].minute } else { slot.minute }
    under_way.retain(meeting => meeting.lasts() and now < meeting.end)
    if slot.action is :meet(meeting) {
      under_way.retain(other => other != meeting)
      under_way.insert(0, meeting)
    }

    parties = attendance(under_way)
    blocks = gathering_places.arrange(plaza, day, parties, laid.map(carpet => carpet.block))
    @carpets.append(laid.filter(carpet => not blocks.has(carpet.block)))
    laid = blocks.map(block => {
      first = laid.first_where(carpet => carpet.block == block)?.first else position
      Carpet { block, first, last: position }
    })

    for Block { meeting, spots, .. } in blocks {
      for person in parties[meeting] {
        stand(edit @diaries[person], spots[person], position, side(plaza, person, meeting))
      }
    }
  }

  @carpets.append(laid)
  @banners = @carpets.filter_map(carpet => {
    Showing { banner: try carpet.block.banner, first: carpet.first, last: carpet.last }
  })
}

// Who is at each meeting, given the one with the latest turn first. Someone who is in two at once
// is at the one whose turn came last, so a meeting has all of its people whenever it has a turn.
fn attendance(under_way: [Meeting]) -> Map<Meeting, List<Person>> {
  var parties = Map<Meeting, List<Person>>(), busy = Set<Person>()
  for meeting in under_way {
    present = meeting.people.filter(person => not busy.has(person))
    busy.extend(present)
    if not present.is_empty() { parties[meeting] = present }
  }

  parties
}

fn side(plaza: Plaza, person: Person, meeting: Meeting) -> Side? {
  if not meeting.is_handshake() { return none }
  if plaza.stands_left(person, meeting) { :right } else { :left }
}

fn stand(edit diary: List<Stay>, spot: Point, position: Int, shakes: Side?) {
  if edit diary.last() is some(stay)
      and shakes is none
      and stay == Stay { ..stay, spot, last: position - 1, shakes } {
    stay.last = position
  } else {
    diary.push(Stay { spot, first: position, last: position, shakes })
  }
}

// How far from the middle of the plaza the meetings spread.
pub fn Floor.reach(self) -> F64 {
  @carpets.map(carpet => carpet.block.area.reach()).max() else 0.0
}

// Where someone stands in a beat in which they're at a meeting.
pub fn Floor.spot(self, person: Person, position: Int) -> Point {
  diary = @diaries[person]
  diary[diary.partition_point(stay => stay.last < position)].spot
}
