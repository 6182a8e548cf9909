// SVG's animation elements. Html doesn't allow data in their attributes, so they're written as
// text. That's safe because this module takes only numbers and literals, and never a name.
import markup
import ./drawing { Point, pair }

// Milliseconds of film, as opposed to minutes of the day.
pub type Millis = Int

pub data Waypoint { time: Millis, point: Point }

// Gives the enclosing element's attribute a value for a while, or for good.
pub fn set(attribute: Literal, value: Literal, from: Millis, until: Millis? = none) -> Html {
  end = if until is some(time) { " end='{time}ms'" } else { "" }
  markup.any_html("<set attributeName='{attribute}' to='{value}' begin='{from}ms'{end}/>")
}

pub fn shown(content: Html, from: Millis, until: Millis) -> Html {
  require from <= until

  if from == until { return "" }
  "<g display='none'>{set("display", "inline", from, until)}{content}</g>\n"
}

// Shows content for `length` at each of the starts.
pub fn flashed(content: Html, starts: [Millis], length: Millis) -> Html {
  timing = "begin='{time_list(starts)}' dur='{length}ms'"
  showing = markup.any_html("<set attributeName='display' to='inline' {timing}/>")
  "<g display='none'>{showing}{content}</g>\n"
}

// Content that appears at `from` and stays. It's all that a viewer without animation shows.
pub fn shown_last(content: Html, from: Millis) -> Html {
  claim result.text().ends_with(content.text() + "</g>\n")

  "<g>{set("display", "none", 0, from)}{content}</g>\n"
}

// Moves the enclosing element through waypoints, which are in order of time.
pub fn travel(route: [Waypoint]) -> Html {
  [first, _, ..] = route else return ""
  length = route[route.size - 1].time - first.time
  shares = route.map(stop => (F64(stop.time - first.time) / F64(length)).to_fixed(8)).join(";")
  points = route.map(stop => pair(stop.point)).join(";")
  markup.any_html(
    "<animateTransform attributeName='transform' type='translate' fill='freeze'"
      + " begin='{first.time}ms' dur='{length}ms' keyTimes='{shares}' values='{points}'/>"
  )
}

// Takes the enclosing path through its poses twice, at each of the starts.
pub fn gesture(poses: Literal, starts: [Millis], length: Millis) -> Html {
  if starts.is_empty() { return "" }
  markup.any_html(
    "<animate attributeName='d' values='{poses}'"
      + " begin='{time_list(starts)}' dur='{length / 2}ms' repeatCount='2'/>"
  )
}

fn time_list(times: [Millis]) -> Text { times.map(time => "{time}ms").join(";") }
