// The people, each drawn with their feet at the origin. Someone is lit once they've been reached.
import markup
import unicode
import vectors { vec2 }
import ../day { Person }
import ../spread { Spread, count_reached, is_reached }
import ../standing { Standing }
import ../wording { News }
import ./drawing { label, pair }
import ./floor { Floor, Stay }
import ./motion { Millis, Waypoint }
import ./plaza { Plaza }
import ./schedule { Beat, Schedule }

const lit_color: Literal = "#ffc94d"
const unlit_color: Literal = "#7180b0"

pub const overhead = vec2(0.0, -79.0)

const legs: Literal = "M-5-15L-5-2M5-15L5-2"
const arms: Literal = "M-10-35L-17-20M10-35L17-20"

const stride: Literal =
  "M-5-15L-5-2M5-15L5-2;M-5-15L-12-7M5-15L9-2;M-5-15L-9-2M5-15L12-7;M-5-15L-5-2M5-15L5-2"

const shake_to_right: Literal =
  "M-10-35L-17-20M10-35L29-31;M-10-35L-17-20M10-35L29-22;M-10-35L-17-20M10-35L29-31"

const shake_to_left: Literal =
  "M-10-35L-29-31M10-35L17-20;M-10-35L-29-22M10-35L17-20;M-10-35L-29-31M10-35L17-20"

// These read a figure's color from its SVG.
pub spec fn is_drawn_lit(drawn: Html) -> Bool {
  drawn.text().starts_with(`<g class="person" color="#ffc94d"`)
}

spec fn is_drawn_unlit(drawn: Html) -> Bool {
  drawn.text().starts_with(`<g class="person" color="#7180b0"`)
}

pub spec fn count_lit(people: [Html]) -> Int { people.count(drawn => is_drawn_lit(drawn)) }

// Everyone at home, at the end of the day.
pub fn at_rest(plaza: Plaza, spread: Spread) -> List<Html> {
  proved require plaza.names == spread.day.names

  claim result.size == spread.day.names.size
  claim every person, drawn in result { is_drawn_lit(drawn) == is_reached(spread, person) }
  claim count_lit(result) == count_reached(spread)

  List.filled_by(
    plaza.names.size,
    person => figure(plaza, person, spread.reaches(person), Acting {}),
  )
}

// Everyone going to their meetings, and lighting up when the news reaches them.
pub fn in_motion(
  plaza: Plaza,
  floor: Floor,
  spread: Spread,
  schedule: Schedule,
  news: News,
) -> Html {
  var figures = List<Html>()
  for person, diary in floor.diaries {
    var acting = act_out(plaza, schedule, person, diary)
    acting.whole.add(badges(spread, schedule, person, news))
    if schedule.lit_at(spread, person) is some(time) {
      acting.whole.add(motion.set("color", lit_color, time))
    }

    figures.push(figure(plaza, person, is_lit: false, acting: acting))
  }

  Html.join(figures)
}

// The signs over a person's head as the day goes by.
fn badges(spread: Spread, schedule: Schedule, person: Person, news: News) -> Html {
  var signs = List<Html>()
  for stretch in standing.stretches(spread, person) {
    var from = schedule.time_of(stretch.first)

    // A hearing shows only once the news has landed, which is later than the start of its minute.
    if stretch.standing is :waiting and spread.hearing_at(person, stretch.first) is some(cause) {
      landing = schedule.landing(cause)
      signs.push(badge(standing.going_into(spread, person, cause.minute), news, from, landing))
      from = landing
    }

    signs.push(badge(stretch.standing, news, from, schedule.time_of(stretch.last + 1)))
  }

  Html.join(signs)
}

// An hourglass while someone waits, the news while they can pass it on, and a question mark once
// they've forgotten it.
fn badge(state: Standing, news: News, from: Millis, until: Millis) -> Html {
  sign: Html = match state {
    :unaware => return ""
    :ready => "<use href='#{news}' y='{overhead.y}'/>"
    :waiting | :forgotten => "<use href='#{state}' y='{overhead.y}'/>"
  }

  motion.shown(sign, from, until)
}

// The animations of a figure and its limbs.
type Acting { whole: Html = "", legs: Html = "", arms: Html = "" }

fn figure(plaza: Plaza, person: Person, is_lit: Bool, acting: Acting) -> Html {
  claim if is_lit { is_drawn_lit(result) } else { is_drawn_unlit(result) }

  initial = unicode.first_graphemes(plaza.names[person], 1)
  parts: Html = """
    {acting.whole}
    <path class="limb" d="{legs}">{acting.legs}</path>
    <path class="limb" d="{arms}">{acting.arms}</path>
    <use href="#body"/>{label(initial, :initial, vec2(0.0, -21.0), 15.0, 20.0)}
    """
  painted(parts, is_lit, pair(plaza.home(person)))
}

fn painted(parts: Html, is_lit: Bool, position: Str) -> Html {
  claim if is_lit { is_drawn_lit(result) } else { is_drawn_unlit(result) }

  color = if is_lit { lit_color } else { unlit_color }
  """
    <g class="person" color="{color}" transform="translate({position})">
    {parts}</g>

    """
}

fn act_out(plaza: Plaza, schedule: Schedule, person: Person, diary: [Stay]) -> Acting {
  stops = route(plaza, schedule, person, diary)
  var departures = List<Millis>()
  for index in 1..stops.size {
    if stops[index].point != stops[index - 1].point { departures.push(stops[index - 1].time) }
  }

  var from_left = List<Millis>(), from_right = List<Millis>()
  for stay in diary {
    side = stay.shakes else continue
    edit greetings = if side == :right { from_left } else { from_right }
    greetings.push(schedule.beat(stay.first).greet)
  }

  Acting {
    whole: Html.join([motion.travel(stops), name_tag(plaza, schedule, person, diary)]),
    legs: motion.gesture(stride, departures, schedule.walk_length()),
    arms: Html.join([
      motion.gesture(shake_to_right, from_left, schedule.handshake_length()),
      motion.gesture(shake_to_left, from_right, schedule.handshake_length()),
    ]),
  }
}

// People wear their names at a gathering, where there may be too many for a caption.
fn name_tag(plaza: Plaza, schedule: Schedule, person: Person, diary: [Stay]) -> Html {
  Html.join(diary.filter(stay => stay.shakes is none).map(stay => {
    motion.shown(plaza.tag(person), schedule.beat(stay.first).begin, schedule.beat(stay.last).end)
  }))
}

// A person goes home after each meeting, unless they're in the very next one.
fn route(plaza: Plaza, schedule: Schedule, person: Person, diary: [Stay]) -> List<Waypoint> {
  home = plaza.home(person)
  var stops = List<Waypoint>()
  for index, Stay { spot, first, last, .. } in diary {
    Beat { begin, greet, .. } = schedule.beat(first)
    end = schedule.beat(last).end
    if stops.last()?.time != begin { stops.push(Waypoint { time: begin, point: home }) }
    stops.push(Waypoint { time: greet, point: spot })
    stops.push(Waypoint { time: end, point: spot })

    goes_straight_on = diary.get(index + 1)?.first == last + 1
    if not goes_straight_on {
      stops.push(Waypoint { time: end + schedule.walk_length(), point: home })
    }
  }

  stops
}
