// How the lost meeting is drawn. The replay strikes it out, and the last frame picks it out.
import markup
import vectors { vec2 }
import ../day { Meeting }
import ../spread { Spread, Telling }
import ./chart { Chart, least_row_height }
import ./drawing { Emphasis, Point, number, pair }
import ./plaza { Plaza }
import ./sidestep

// Arrows and meetings may be anywhere among the homes, so the marks go on the plaza's edge. Each
// member has a cross there, and a dashed line joins them by the shortest way around.
pub fn struck_out_on_plaza(plaza: Plaza, lost: Meeting) -> Html {
  crosses = lost.people.map(person => plaza.edge_by(person))
  count = lost.people.size
  gaps = List.filled_by(
    count,
    at => (lost.people[(at + 1) % count] - lost.people[at]).floor_mod(plaza.names.size),
  )
  last = gaps.find_max_by(gap => gap) else panic("a meeting has people")
  is_long_way = if 2 * gaps[last] < plaza.names.size { 1 } else { 0 }
  arc = "A{pair(vec2(plaza.edge_radius(), plaza.edge_radius()))} 0 {is_long_way} 1"
  line = dashed("M{pair(crosses[(last + 1) % count])}{arc} {pair(crosses[last])}")
  Html.join([line, Html.join(crosses.map(center => cross(center)))])
}

// A dashed line and crosses, which keep clear of all that's held in the replay.
pub fn struck_out_on_chart(chart: Chart, lost: Meeting, replay: Spread) -> Html {
  lines = chart.curves(lost)
  crosses = cross_centers(chart, lost)
  shift = vec2(sidestep.least_shift(chart, lost, crosses, replay), 0.0)
  var parts = lines.map(((from, bend, to)) => {
    dashed("M{pair(from + shift)}Q{pair(bend + shift)} {pair(to + shift)}")
  })

  for center in crosses { parts.push(cross(center + shift)) }
  parts.push(leaders(chart, lost, chart.x(lost.start) + shift.x))

  // These are taller than a held gathering's bands, so that both show if they share a span.
  if not lost.is_handshake() {
    parts.push(chart.bands(lost, "lost absent", least_row_height))
  }

  Html.join(parts)
}

// No cross may be on an outsider's row. So members on neighboring rows share one between them, and
// any other member has one on their own row.
fn cross_centers(chart: Chart, lost: Meeting) -> List<Point> {
  var centers = List<Point>()
  for (one, other) in lost.neighbors() {
    (from, bend, to) = chart.curve(one, other, lost.start)
    if other == one + 1 { centers.push(from.mix(to, 0.5).mix(bend, 0.5)) }
  }

  for person in lost.people {
    has_neighbor = lost.people.any(other => (other - person).abs() == 1)
    if not has_neighbor { centers.push(chart.point(person, lost.start)) }
  }

  centers
}

// Where the dashed line has moved away from its time, dotted lines lead back along its people's
// rows, to a gathering's bands or to rings at a handshake's minute.
fn leaders(chart: Chart, lost: Meeting, moved_to: F64) -> Html {
  end = if lost.is_handshake() { lost.start } else { lost.end }
  anchor = moved_to.clamp(chart.x(lost.start), chart.x(end))
  if anchor == moved_to { return "" }
  var parts = List<Html>()
  for person in lost.people {
    at = vec2(anchor, chart.y(person))
    parts.push("<path class='leader' d='M{pair(at)}H{number(moved_to)}'/>\n")
    if lost.is_handshake() {
      parts.push(drawing.box(at - vec2(6.0, 6.0), vec2(12.0, 12.0), 6.0, "ring"))
    }
  }

  Html.join(parts)
}

// A dashed line along an SVG path.
fn dashed(path: Str) -> Html {
  """
    <path class="canceled" stroke-dasharray="2 7" d="{path}"/>

    """
}

fn cross(center: Point) -> Html {
  """
    <path class="canceled" d="M{pair(center)}m-9-9 18 18m0-18-18 18"/>

    """
}

// A carpet behind each member of a gathering. A handshake is picked out by its arrow alone.
pub fn picked_out_on_plaza(plaza: Plaza, lost: Meeting) -> Html {
  if lost.is_handshake() { return "" }
  Html.join(lost.people.map(person => {
    drawing.box(plaza.home(person) - vec2(36.0, 72.0), vec2(72.0, 86.0), 16.0, "carpet lost")
  }))
}

// An outline of a gathering's bands and strokes.
pub fn picked_out_on_chart(chart: Chart, lost: Meeting) -> Html {
  if lost.is_handshake() { return "" }
  Html.join([chart.bands(lost, "lost"), chart.strokes(lost, "lost")])
}

// The last frame's arrows, in the order to draw them. They can overlap, so those for news that
// passed in the lost meeting go on top.
pub fn arrows(actual: Spread, lost: Meeting?) -> List<(Telling, Emphasis)> {
  var arrows = List<(Telling, Emphasis)>(), on_top = List<(Telling, Emphasis)>()
  for step in actual.chain_steps() {
    if lost is some(meeting) and step.is_during(meeting) {
      on_top.push((step, :lost))
    } else {
      arrows.push((step, :carried))
    }
  }

  arrows + on_top
}
