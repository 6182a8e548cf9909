// The left of the picture: a round plaza, with a home for each person on its rim. It grows with
// the crowd, and is scaled down to fit its frame.
import markup
import math { tau }
import unicode
import vectors { vec2 }
import ../clock { Minute }
import ../day { Person }
import ../spread { Telling }
import ./drawing { Emphasis, Point, label, number, pair }

pub const lit_color: Literal = "#ffc94d"
pub const unlit_color: Literal = "#7180b0"

const home_spacing = 115.0

pub type Plaza { names: [Text], radius: F64 }

pub fn Plaza.new(names: [Text]) -> Plaza {
  Plaza { names, radius: max(235.0, F64(names.size) * home_spacing / tau) }
}

// Where a person's feet are when they're at home.
pub fn Plaza.home(self, person: Person) -> Point {
  angle = tau * F64(person) / F64(@names.size)
  vec2(angle.sin(), -angle.cos()).scale(@radius)
}

pub fn Plaza.frame(self, content: [Html]) -> Html {
  reach = @radius + 85.0
  view = "{pair(vec2(-reach, -reach - 15.0))} {pair(vec2(reach, reach).scale(2.0))}"
  var homes = List<Html>()
  for person, name in @names {
    homes.push(@mat(person, "home"))
    homes.push(label(name, "centered", @home(person) + vec2(0.0, 28.0), 18.0, home_spacing))
  }

  """
    <svg x="24" y="84" width="580" height="580" viewBox="{view}">
    <circle class="panel" cy="-15" r="{number(reach)}"/>
    {homes}{content}</svg>

    """
}

fn Plaza.mat(self, person: Person, class: Literal) -> Html {
  home = @home(person)
  "<ellipse class='{class}' cx='{number(home.x)}' cy='{number(home.y)}' rx='27' ry='9'/>\n"
}

// Marks someone who would miss out without the meeting that mattered most.
pub fn Plaza.dependent_ring(self, person: Person) -> Html { @mat(person, "dependent") }

pub fn Plaza.arrival_label(self, person: Person, minute: Minute) -> Html {
  label(clock.text(minute), "arrival", @home(person) + vec2(0.0, 46.0), 15.0, home_spacing)
}

// An arrow from home to home. It bends inward, and to one side, so that a reply doesn't cover it.
pub fn Plaza.arrow(self, step: Telling, emphasis: Emphasis) -> Html {
  waist = vec2(0.0, -10.0)
  from = @home(step.teller) + waist
  to = @home(step.listener) + waist
  heading = (to - from).normalize_or_zero()
  middle = from.mix(to, 0.5)
  bend = middle - middle.normalize_or_zero().scale(45.0) + vec2(-heading.y, heading.x).scale(20.0)
  drawing.arrow(step_toward(from, bend), bend, step_toward(to, bend), emphasis)
}

// A point that's clear of the figure at `from`, and of the name below it.
fn step_toward(from: Point, target: Point) -> Point {
  from + (target - from).normalize_or_zero().times(vec2(44.0, 70.0))
}

// A person standing still at home.
pub fn Plaza.figure(self, person: Person, is_lit: Bool) -> Html {
  color = if is_lit { lit_color } else { unlit_color }
  """
    <g class="person" color="{color}" transform="translate({pair(@home(person))})">
    <path class="limb" d="M-5-15-5-2M5-15 5-2M-10-35-17-20M10-35 17-20"/>{@body(person)}</g>

    """
}

// A head and a shirt with the person's initial, drawn with their feet at the origin.
pub fn Plaza.body(self, person: Person) -> Html {
  initial = unicode.first_graphemes(@names[person], 1)
  "<use href='#body'/>{label(initial, "initial", vec2(0.0, -21.0), 15.0, 20.0)}"
}
