// Finds how far the lost meeting's marks have to shift along the chart, to be clear of the rest.
import ../day { Meeting }
import ../spread { Spread }
import ./chart { Chart, band_height }
import ./drawing { Curve, Point }

const cross_room = 12.0  // on each side of its center
const line_room = 2.0
const stroke_room = 3.0

// A cross, or a point on a dashed line.
data Mark { center: Point, room: F64 }

// The shifts between these two won't do.
data Clash { from: F64, to: F64 }

// The smallest shift that takes the line and the crosses off every held meeting and every arrow.
pub fn least_shift(chart: Chart, lost: Meeting, crosses: [Point], replay: Spread) -> F64 {
  marks = marks_along(chart.curves(lost), crosses, chart.y(1) - chart.y(0))
  var curves = replay.day.meetings.flat_map(held => chart.curves(held))
  for step in replay.chain_steps() {
    curves.push(chart.curve(step.teller, step.listener, step.minute))
  }

  var clashes = curves.filter_map(curve => clash(marks, curve))
  clashes.append(clashes_with_bands(chart, crosses, replay.day.meetings))
  least(clashes, chart.x(chart.first) - chart.x(lost.start))
}

// A line may pass over a band, but a cross there would seem to be that gathering's.
fn clashes_with_bands(chart: Chart, crosses: [Point], meetings: [Meeting]) -> List<Clash> {
  var clashes = List<Clash>()
  for held in meetings {
    if held.is_handshake() { continue }
    for person in held.people {
      for center in crosses {
        if (center.y - chart.y(person)).abs() >= cross_room + band_height / 2.0 { continue }
        clashes.push(Clash {
          from: chart.x(held.start) - center.x - cross_room,
          to: chart.x(held.end) - center.x + cross_room,
        })
      }
    }
  }

  clashes
}

// The crosses, and the lines at each row and halfway between. Each line runs downward.
fn marks_along(lines: [Curve], crosses: [Point], row_height: F64) -> List<Mark> {
  var marks = crosses.map(center => Mark { center, room: cross_room })
  for line in lines {
    var y = line.0.y
    while y < line.2.y + line_room {
      marks.push(Mark { center: level_with(line, y), room: line_room })
      y += row_height / 2.0
    }
  }

  marks
}

// The shifts that would bring a mark too near a stroke or an arrow, if any would.
fn clash(marks: [Mark], curve: Curve) -> Clash? {
  top = min(curve.0.y, curve.2.y)
  bottom = max(curve.0.y, curve.2.y)
  var from = F64.infinity(), to = -F64.infinity()
  for Mark { center, room } in marks {
    if top - room < center.y < bottom + room {
      offset = level_with(curve, center.y).x - center.x
      from = min(from, offset - room - stroke_room)
      to = max(to, offset + room + stroke_room)
    }
  }

  if from < to { Clash { from, to } } else { none }
}

// The point of a curve that's nearest to a height. On the chart, a bend is halfway up its curve.
fn level_with(curve: Curve, y: F64) -> Point {
  (from, bend, to) = curve
  share = ((y - from.y) / (to.y - from.y)).clamp(0.0, 1.0)
  from.mix(bend, share).mix(bend.mix(to, share), share)
}

// The smallest shift that's in no clash, and no further left than `leftmost`.
fn least(clashes: [Clash], leftmost: F64) -> F64 {
  right = first_gap(clashes)
  left = -first_gap(clashes.map(clash => Clash { from: -clash.to, to: -clash.from }))
  if left >= leftmost and -left < right { left } else { right }
}

fn first_gap(clashes: [Clash]) -> F64 {
  var shift = 0.0
  for Clash { from, to } in clashes.sorted_by(clash => clash.from) {
    if from < shift { shift = max(shift, to) }
  }

  shift
}

test "the shift is the nearest whole one that's free" (ranges: List<(i8, u8)>, room: u8) {
  clashes = ranges.map(((from, size)) => Clash { from: F64(from), to: F64(from) + F64(size % 64) })
  free = List.filled_by(500, at => F64(250 - at)).filter(shift => {
    shift >= -F64(room) and not clashes.any(clash => clash.from < shift < clash.to)
  })

  expect least(clashes, -F64(room)) == free.min_by(shift => shift.abs())
}
