// The left of the picture: a round plaza, with a home for each person on its rim. It grows with
// the crowd, and is scaled down to fit its frame.
import markup
import math { tau }
import vectors { vec2 }
import ../clock { Minute }
import ../day { Meeting, Person }
import ../spread { Telling }
import ./drawing { Emphasis, Point, label, number, pair }

const home_spacing = 140.0
const name_width = 120.0
const arm_reach = 29.0
const frame_radius = 288.0

pub type Plaza { pub readonly names: [Text], radius: F64 }

pub fn Plaza.new(names: [Text]) -> Plaza {
  Plaza { names, radius: max(235.0, F64(names.size) * home_spacing / tau) }
}

// Where a person's feet are when they're at home.
pub fn Plaza.home(self, person: Person) -> Point {
  angle = tau * F64(person) / F64(@names.size)
  vec2(angle.sin(), -angle.cos()).scale(@radius)
}

pub fn Plaza.frame(self, content: [Html]) -> Html {
  claim if content.last() is some(top) { result.text().contains(top.text()) }

  reach = @radius + 85.0
  var homes = List<Html>()
  for person, name in @names {
    homes.push(@mat(person, "home"))
    homes.push(label(name, "centered", @home(person) + vec2(0.0, 28.0), 18.0, name_width))
  }

  """
    <g transform="translate(314 376) scale({frame_radius / reach}) translate(0 15)">
    <circle class="panel" cy="-15" r="{number(reach)}"/>
    {homes}{content}</g>

    """
}

fn Plaza.mat(self, person: Person, class: Literal) -> Html {
  home = @home(person)
  "<ellipse class='{class}' cx='{number(home.x)}' cy='{number(home.y)}' rx='27' ry='9'/>\n"
}

// Marks someone who would miss out without the meeting that mattered most.
pub fn Plaza.dependent_ring(self, person: Person) -> Html { @mat(person, "dependent") }

pub fn Plaza.arrival_label(self, person: Person, minute: Minute) -> Html {
  label(clock.text(minute), "arrival", @home(person) + vec2(0.0, 46.0), 15.0, name_width)
}

pub fn Plaza.arrow(self, step: Telling, emphasis: Emphasis) -> Html {
  (from, bend, to) = @curve(step.teller, step.listener)
  drawing.arrow(from, bend, to, emphasis)
}

pub fn Plaza.struck_out(self, meeting: Meeting) -> Html {
  (from, bend, to) = @curve(meeting.people[0], meeting.people[1])
  drawing.struck_out(from, bend, to)
}

// A curve from home to home. It bends inward, and to one side, so that a reply doesn't cover it.
fn Plaza.curve(self, one: Person, other: Person) -> (Point, Point, Point) {
  waist = vec2(0.0, -10.0)
  from = @home(one) + waist
  to = @home(other) + waist
  heading = (to - from).normalize_or_zero()
  middle = from.mix(to, 0.5)
  bend = middle - middle.normalize_or_zero().scale(60.0) + vec2(-heading.y, heading.x).scale(20.0)
  (step_toward(from, bend), bend, step_toward(to, bend))
}

// A point that's clear of the figure at `from`, and of the name below it.
fn step_toward(from: Point, target: Point) -> Point {
  from + (target - from).normalize_or_zero().times(vec2(44.0, 70.0))
}

// Two people meet between their homes, and toward the middle, where they're clear of the others.
pub fn Plaza.spot(self, person: Person, meeting: Meeting) -> Point {
  middle = @home(meeting.people[0]).mix(@home(meeting.people[1]), 0.5).scale(0.4)
  middle + vec2(if @stands_left(person, meeting) { -arm_reach } else { arm_reach }, 20.0)
}

pub fn Plaza.stands_left(self, person: Person, meeting: Meeting) -> Bool {
  (person == meeting.people[0]) == (@home(meeting.people[0]).x <= @home(meeting.people[1]).x)
}
