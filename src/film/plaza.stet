// The left of the picture: a round plaza, with a home for each person on its rim. It grows with
// the crowd, and is scaled down to fit its frame.
import markup
import math { tau }
import vectors { vec2 }
import ../clock { Minute }
import ../day { Meeting, Person }
import ../spread { Telling }
import ./drawing { Curve, Emphasis, Point, label, number, pair }
import ./layout { Layout }
import ./letters

const rim_width = 105.0  // what the homes take up, inside the rim
const margin = 85.0      // and outside it
pub const arm_reach = 29.0
pub const head_room = 92.0  // for a figure and the sign over it
const frame_radius = 288.0

// As a multiple of its font's size, which is about a dozen letters. A longer name is set smaller,
// so that it doesn't push a whole gathering apart.
const longest_tag = 7.0

// Figures rise further above their homes than names hang below. So the plaza's disc is centered
// this far above the ring of homes.
const disc_rise = 15.0

pub type Plaza {
  pub readonly names: [Text],
  pub readonly layout: Layout,
  pub readonly tag_size: F64,  // of the names that people wear at a gathering
  radius: F64,
}

pub fn Plaza.new(names: [Text], layout: Layout) -> Plaza {
  from names

  radius = max(235.0, F64(names.size) * layout.home_spacing / tau)

  // Any larger, and a tag would dwarf its figure.
  Plaza { names, layout, tag_size: readable_size(radius).clamp(20.0, 36.0), radius }
}

// Moves the homes out of the way of meetings that spread this far from the middle.
pub fn Plaza.make_room(edit self, reach: F64) { @radius = max(@radius, reach + rim_width) }

// How far from the middle things may spread, and be clear of the homes.
pub fn Plaza.open_radius(self) -> F64 { @radius - rim_width }

// Whether name tags would still be easy to read, after making that much room.
pub fn Plaza.is_readable_with(self, reach: F64) -> Bool {
  @tag_size * frame_radius / (reach + rim_width + margin) >= 10.5
}

// Letters grow with the plaza, to stay readable once it's scaled down.
fn readable_size(radius: F64) -> F64 { 12.0 * (radius + margin) / frame_radius }

// The size and the greatest width of the name at each home, which leaves a gap to the next.
fn Plaza.lettering(self) -> (F64, F64) {
  size = readable_size(@radius).clamp(@layout.least_name_size, @layout.greatest_name_size)
  (size, min(tau * @radius / F64(@names.size) - 0.4 * size, @layout.name_room))
}

fn Plaza.tag_width(self, person: Person) -> F64 {
  @tag_size * min(letters.width(@names[person]), longest_tag)
}

// The width that a person takes up at a gathering.
pub fn Plaza.shoulder_room(self, person: Person) -> F64 {
  max(2.0 * arm_reach, @tag_width(person) + 0.6 * @tag_size)
}

// The width that a title may take. It's less when several meetings share the plaza.
pub fn Plaza.banner_room(self, meeting_count: Int) -> F64 {
  @tag_size * max(20.0 / F64(meeting_count).sqrt(), 8.0)
}

// A person's name, for below their feet.
pub fn Plaza.tag(self, person: Person) -> Html {
  label(@names[person], :tag, vec2(0.0, @tag_size), @tag_size, @tag_width(person))
}

// Where a person's feet are when they're at home.
pub fn Plaza.home(self, person: Person) -> Point {
  angle = tau * F64(person) / F64(@names.size)
  vec2(angle.sin(), -angle.cos()).scale(@radius)
}

pub fn Plaza.frame(self, content: [Html]) -> Html {
  claim if content.last() is some(top) { result.text().contains(top.text()) }

  reach = @radius + margin
  (size, width) = @lettering()
  var homes = List<Html>()
  for person, name in @names {
    homes.push(@mat(person, "home"))
    homes.push(label(name, :centered, @home(person) + vec2(0.0, 10.0 + size), size, width))
  }

  """
    <g transform="translate(314 376) scale({frame_radius / reach}) translate(0 {disc_rise})">
    <circle class="panel" cy="{-disc_rise}" r="{number(reach)}"/>
    {homes}{content}</g>

    """
}

fn Plaza.mat(self, person: Person, class: Literal) -> Html {
  home = @home(person)
  "<ellipse class='{class}' cx='{number(home.x)}' cy='{number(home.y)}' rx='27' ry='9'/>\n"
}

// Marks someone who would miss out without the meeting that mattered most.
pub fn Plaza.dependent_ring(self, person: Person) -> Html { @mat(person, "dependent") }

pub fn Plaza.arrival_label(self, person: Person, minute: Minute) -> Html {
  (name_size, width) = @lettering()
  size = 6.0 + name_size / 2.0
  label(
    clock.text(minute),
    :arrival,
    @home(person) + vec2(0.0, 13.0 + name_size + size),
    size,
    width,
  )
}

pub fn Plaza.arrow(self, step: Telling, emphasis: Emphasis) -> Html {
  (from, bend, to) = @curve(step.teller, step.listener)
  drawing.arrow(from, bend, to, emphasis)
}

// The radius of a circle that runs just outside the plaza's edge.
pub fn Plaza.edge_radius(self) -> F64 { (@radius + margin) * (frame_radius + 4.0) / frame_radius }

// The point on that circle that's behind a person's home.
pub fn Plaza.edge_by(self, person: Person) -> Point {
  @home(person).scale(@edge_radius() / @radius) - vec2(0.0, disc_rise)
}

// A curve from home to home. It bends inward, and to one side, so that a reply doesn't cover it.
fn Plaza.curve(self, one: Person, other: Person) -> Curve {
  waist = vec2(0.0, -10.0)
  from = @home(one) + waist
  to = @home(other) + waist
  heading = (to - from).normalize_or_zero()
  middle = from.mix(to, 0.5)
  bend = middle - middle.normalize_or_zero().scale(60.0) + vec2(-heading.y, heading.x).scale(20.0)
  (step_toward(from, bend), bend, step_toward(to, bend))
}

// A point that's clear of the figure at `from`, and of the name below it.
fn step_toward(from: Point, target: Point) -> Point {
  from + (target - from).normalize_or_zero().times(vec2(44.0, 70.0))
}

pub fn Plaza.stands_left(self, person: Person, meeting: Meeting) -> Bool {
  (person == meeting.people[0]) == (@home(meeting.people[0]).x <= @home(meeting.people[1]).x)
}

// How far to the right of a handshake's middle one of its people stands.
pub fn Plaza.handshake_offset(self, person: Person, meeting: Meeting) -> F64 {
  if @stands_left(person, meeting) { -arm_reach } else { arm_reach }
}
