// The right of the picture: a row for each person, with time running to the right, and strokes
// that join the rows of each meeting's people. Like the plaza, it grows with the crowd and is
// scaled to fit.
import markup
import vectors { vec2 }
import ../clock { Minute }
import ../day { Meeting, Person }
import ../spread { Spread, Telling }
import ../standing
import ./drawing { Curve, Emphasis, Point, label, number, pair }
import ./layout { Layout }
import ./letters

const frame_size = vec2(620.0, 510.0)
const least_names_width = 100.0
const name_size = 16.0
const axis_height = 40.0
const margin = 24.0
pub const least_row_height = 22.0
pub const band_height = 18.0  // more than a bar's, so that a band shows around it

// The axis runs from the minute `first` to the minute `last`, with a mark every `step`.
pub type Chart {
  names: [Text],
  pub readonly size: Point,
  pub readonly first: Int,
  pub readonly last: Int,
  step: Int,
  names_width: F64,
  bow: F64,
}

pub fn Chart.new(actual: Spread, layout: Layout) -> Chart {
  from actual

  (earliest, latest) = actual.time_span()
  step =
    [1, 2, 5, 10, 15, 30, 60, 120].first_where(minutes => latest - earliest <= 7 * minutes) else 240
  height = axis_height + margin + least_row_height * F64(actual.day.names.size)
  Chart {
    names: actual.day.names,
    size: frame_size.scale(max(1.0, height / frame_size.y)),
    first: earliest / step * step,
    last: (latest + 1).round_up(step),
    step,
    names_width: names_width(actual.day.names, layout.names_column_room),
    bow: layout.bow,
  }
}

// The column of names widens to fit the longest, as far as there's room.
fn names_width(names: [Text], room: F64) -> F64 {
  widest = names.map(name => name_size * letters.width(name)).max() else panic("there is a source")
  (widest + margin).clamp(least_names_width, room)
}

pub fn Chart.x(self, minute: Int) -> F64 {
  share = F64(minute - @first) / F64(@last - @first)
  @names_width + share * (@size.x - @names_width - margin)
}

pub fn Chart.y(self, person: Person) -> F64 {
  axis_height + (F64(person) + 0.5) * (@size.y - axis_height - margin) / F64(@names.size)
}

pub fn Chart.point(self, person: Person, minute: Int) -> Point { vec2(@x(minute), @y(person)) }

// What a frame shows of the lost meeting, from back to front.
pub data LostLayers { under_bars: Html = "", over_bars: Html = "", over_strokes: Html = "" }

// The lost meeting looks like any other, with the parts that `grid` keeps apart.
pub fn shown_as_held() -> LostLayers {
  LostLayers { under_bars: "<use href='#key-spans'/>", over_strokes: "<use href='#key-strokes'/>" }
}

pub fn Chart.frame(self, bars: Html, lost: LostLayers, content: [Html]) -> Html {
  """
    <g transform="translate(628 92) scale({frame_size.y / @size.y})">
    <use href="#grid"/>{lost.under_bars}{bars}{lost.over_bars}<use href="#meetings"/>{lost.over_strokes}{content}</g>

    """
}

// The axis, the rows and the meetings, which are drawn once and shown by every frame. The `lost`
// meeting is kept apart, for the replay to leave out.
pub fn Chart.grid(
  self,
  meetings: [Meeting],
  tints: Map<Meeting, Text>,
  lost: Meeting? = none,
) -> Html {
  var parts = List<Html>()
  for mark in @first..=@last by @step {
    parts.push(@upright(mark, "rule"))
    minute = Minute.of(mark) else continue  // The midnight that ends the day has no label.
    parts.push(label(clock.text(minute), :axis, vec2(@x(mark), 26.0), 14.0, 60.0))
  }

  for person, name in @names {
    parts.push(@bar(person, @first, @last, "rule"))
    parts.push(
      label(
        name,
        :row,
        vec2(@names_width - 18.0, @y(person) + 5.0),
        name_size,
        @names_width - margin,
      )
    )
  }

  (bands, strokes) = @layers(meetings.filter(meeting => meeting != lost), tints)
  (lost_bands, lost_strokes) = @layers(meetings.filter(meeting => meeting == lost), tints)
  """
    <defs><g id="grid"><rect class="panel" width="{number(@size.x)}" height="{number(@size.y)}" rx="14"/>
    {parts}{bands}</g><g id="meetings">{strokes}</g>
    <g id="key-spans">{lost_bands}</g><g id="key-strokes">{lost_strokes}</g></defs>

    """
}

// What's drawn of some meetings behind the bars, and in front of them.
fn Chart.layers(self, meetings: [Meeting], tints: Map<Meeting, Text>) -> (List<Html>, List<Html>) {
  var bands = List<Html>(), strokes = List<Html>()
  for meeting in meetings {
    if tints.get(meeting) is some(tint) {
      bands.push(@bands(meeting, "band {tint}"))
      strokes.push(@strokes(meeting, "meeting gathering {tint}"))
    } else {
      strokes.push(@strokes(meeting, "meeting"))
    }
  }

  (bands, strokes)
}

// A line across all the rows.
pub fn Chart.upright(self, minute: Int, class: Str) -> Html {
  "<path class='{class}' d='M{number(@x(minute))} {axis_height - 4.0}V{number(@size.y - 14.0)}'/>\n"
}

// A line along one row.
pub fn Chart.bar(self, person: Person, from: Int, to: Int, class: Str) -> Html {
  "<path class='{class}' d='M{pair(@point(person, from))}H{number(@x(to))}'/>\n"
}

// A gathering's whole span, on the row of each of its people.
pub fn Chart.bands(self, meeting: Meeting, class: Str, height: F64 = band_height) -> Html {
  size = vec2(@x(meeting.end) - @x(meeting.start), height)
  Html.join(meeting.people.map(person => {
    drawing.box(@point(person, meeting.start) - vec2(0.0, height / 2.0), size, 3.0, class)
  }))
}

// Strokes from each of a meeting's people to the next, at its start.
pub fn Chart.strokes(self, meeting: Meeting, class: Str) -> Html {
  Html.join(@curves(meeting).map(((from, bend, to)) => {
    stroke: Html = "<path class='{class}' d='M{pair(from)}Q{pair(bend)} {pair(to)}'/>\n"
    stroke
  }))
}

pub fn Chart.curves(self, meeting: Meeting) -> List<Curve> {
  meeting.neighbors().map(((one, other)) => @curve(one, other, meeting.start))
}

// Longer strokes bow out further, so that meetings in the same minute don't hide each other.
pub fn Chart.curve(self, one: Person, other: Person, minute: Minute) -> Curve {
  top = @point(min(one, other), minute)
  bottom = @point(max(one, other), minute)
  bend = top.mix(bottom, 0.5) + vec2(@bow * (bottom.y - top.y) / @size.y, 0.0)
  (@point(one, minute), bend, @point(other, minute))
}

pub fn Chart.arrow(self, step: Telling, emphasis: Emphasis) -> Html {
  (from, bend, to) = @curve(step.teller, step.listener, step.minute)
  drawing.arrow(from, bend, to, emphasis)
}

// Bars for the times when each person has the news.
pub fn Chart.knowledge(self, spread: Spread) -> Html {
  var bars = List<Html>()
  for person in 0..@names.size {
    for stretch in standing.stretches(spread, person) {
      if stretch.standing is :waiting | :ready and stretch.first < @last {
        bars.push(@bar(person, stretch.first, min(stretch.last + 1, @last), stretch.standing.name))
      }
    }
  }

  Html.join(bars)
}
