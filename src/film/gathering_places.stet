// Where people stand on a day with gatherings. Each meeting under way has a block of its own, in
// the middle of the plaza and clear of the others.
import vectors { vec2 }
import ../day { Day, Meeting, Person }
import ./banner { Banner }
import ./drawing { Point }
import ./plaza { Plaza, arm_reach, head_room }

const gap = 36.0
const padding = 10.0
const middle = vec2(0.0, -10.0)

pub data Area { center: Point, size: Point }

// How far its corners are from the middle of the plaza.
pub fn Area.reach(self) -> F64 { (apart(@center, middle) + @size.scale(0.5)).length() }

fn Area.is_clear_of(self, other: Area) -> Bool {
  between = apart(@center, other.center) - (@size + other.size).scale(0.5)
  max(between.x, between.y).round() >= gap
}

fn apart(one: Point, other: Point) -> Point {
  vec2((one.x - other.x).abs(), (one.y - other.y).abs())
}

// A rectangle with a meeting's people in rows, or face to face for a handshake.
pub data Block { meeting: Meeting, area: Area, spots: Map<Person, Point>, banner: Banner? }

// Gives each party a block. They keep the ones that they had, unless a new one would then be too
// far out, in which case everyone closes ranks.
pub fn arrange(
  plaza: Plaza,
  day: Day,
  parties: Map<Meeting, List<Person>>,
  had: [Block],
) -> List<Block> {
  kept = had.filter(block => parties.get(block.meeting) is some(present) and block.suits(present))
  blocks = completed(plaza, day, parties, kept)
  is_too_wide = blocks[kept.size..].any(block => not plaza.is_readable_with(block.area.reach()))
  if is_too_wide { completed(plaza, day, parties, []) } else { blocks }
}

// Adds a block for each party that lacks one, with the largest first.
fn completed(
  plaza: Plaza,
  day: Day,
  parties: Map<Meeting, List<Person>>,
  take blocks: List<Block>,
) -> List<Block> {
  for meeting in parties.keys().sorted_by(meeting => -parties[meeting].size) {
    if blocks.any(block => block.meeting == meeting) { continue }
    others = blocks.map(block => block.area)
    blocks.push(
      Block(
        plaza,
        meeting,
        parties[meeting],
        others,
        day.title_of(meeting),
        plaza.banner_room(parties.size),
      )
    )
  }

  blocks
}

// Finds room beside the other blocks for those of a meeting's people who are present, with any
// title over their heads. That may be as wide as they are, or as `banner_room` if that's more.
fn Block.new(
  plaza: Plaza,
  meeting: Meeting,
  present: [Person],
  others: [Area],
  title: Str?,
  banner_room: F64,
) -> Block {
  var spots = if meeting.is_handshake() {
    face_to_face(plaza, meeting)
  } else {
    in_rows(plaza, present)
  }

  var size = vec2(0.0, 0.0)
  for person, spot in spots {
    size.x = max(size.x, 2.0 * spot.x.abs() + width_of(plaza, meeting, person))
    size.y = max(size.y, spot.y - head_room + row_height(plaza))
  }

  banner = title.map(text => Banner(text, plaza.tag_size, max(size.x, banner_room)))
  overhead = banner?.size() else vec2(0.0, 0.0)
  size = vec2(max(size.x, overhead.x), size.y + overhead.y)

  area = nearest_room(size + vec2(2.0 * padding, 2.0 * padding), others)
  top = area.center - vec2(0.0, size.y / 2.0)
  Block {
    meeting,
    area,
    spots: Map.of(spots.keys(), person => (person, top + vec2(0.0, overhead.y) + spots[person])),
    banner: banner.map(unplaced => Banner { ..unplaced, top }),
  }
}

// People keep their spots while others come and go, until most of the block is empty.
fn Block.suits(self, present: [Person]) -> Bool {
  present.all(person => @spots.has(person)) and @spots.size <= 3 * present.size
}

fn row_height(plaza: Plaza) -> F64 { head_room + plaza.tag_size + padding }

fn width_of(plaza: Plaza, meeting: Meeting, person: Person) -> F64 {
  if meeting.is_handshake() { 2.0 * arm_reach } else { plaza.shoulder_room(person) }
}

// These two give spots that are measured from the middle of the block's top.
fn face_to_face(plaza: Plaza, meeting: Meeting) -> Map<Person, Point> {
  Map.of(
    meeting.people,
    person => (person, vec2(plaza.handshake_offset(person, meeting), head_room)),
  )
}

fn in_rows(plaza: Plaza, people: [Person]) -> Map<Person, Point> {
  // The whole is about twice as wide as it's high, which leaves room above it and below.
  length = people.sum(person => plaza.shoulder_room(person))
  row_count = (length / (2.0 * row_height(plaza))).sqrt().round().to_int_clamped(1, people.size)
  var spots = Map<Person, Point>(), y = head_room
  for row in people.chunks(people.size.ceil_div(row_count)) {
    var x = -row.sum(person => plaza.shoulder_room(person)) / 2.0
    for person in row {
      spots[person] = vec2(x + plaza.shoulder_room(person) / 2.0, y)
      x += plaza.shoulder_room(person)
    }

    y += row_height(plaza)
  }

  spots
}

// Tries the middle, and each side of each area that's taken.
fn nearest_room(size: Point, taken: [Area]) -> Area {
  var centers: List<Point> = [middle]
  for Area { center, size: other_size } in taken {
    step = (size + other_size).scale(0.5) + vec2(gap, gap)
    for sign in [1.0, -1.0] {
      for y in [middle.y, center.y] { centers.push(vec2(center.x + sign * step.x, y)) }
      for x in [middle.x, center.x] { centers.push(vec2(x, center.y + sign * step.y)) }
    }
  }

  areas = centers.map(center => Area { center, size }).sorted_by(area => area.reach())
  areas.first_where(area => taken.all(other => area.is_clear_of(other)))
    else panic("there is room beyond the outermost")
}
