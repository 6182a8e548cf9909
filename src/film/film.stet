// Puts the scenes together as one SVG picture.
import markup
import vectors { vec2 }
import ../replay { Replay, is_verdict }
import ../spread { Spread }
import ../wording { News }
import ./chart { shown_as_held }
import ./drawing { label }
import ./figures
import ./lost_marks
import ./motion { Millis }
import ./playing
import ./schedule { Schedule }
import ./shortened
import ./stage { Stage }
import ./tour
import ./versions { Version }

const style: Html = embed "style.svg"
const badges: Html = embed "badges.svg"
const legend: Html = embed "legend.svg"

pub fn svg(actual: Spread, worst: Replay?, news: News, pace: Millis) -> Text {
  proved require is_verdict(actual, worst)

  picture(actual, worst, Stage(actual, worst, news), pace).xml()
}

fn picture(actual: Spread, worst: Replay?, stage: Stage, pace: Millis) -> Html {
  proved require is_verdict(actual, worst), stage.plaza.names == actual.day.names

  claim result.text().ends_with(last_frame(actual, worst, stage).text() + "</g>\n</svg>\n")

  title = wording.opening(actual, stage.news)
  """
    <svg xmlns="http://www.w3.org/2000/svg" viewBox="0 0 1280 720" role="img" style="background: #141a30">
    <title>{title}</title>
    {style}{badges}<rect class="backdrop" width="1280" height="720"/>
    {label(title, :title, vec2(32.0, 44.0), 26.0, 820.0)}
    {label(wording.rules(actual, stage.news), :note, vec2(32.0, 70.0), 16.0, 640.0)}
    {stage.plaza.layout.extras}{legend}{stage.chart.grid(actual.day.meetings, stage.tints, worst?.lost)}
    {scenes(actual, worst, stage, pace)}</svg>

    """
}

fn scenes(actual: Spread, worst: Replay?, stage: Stage, pace: Millis) -> List<Html> {
  proved require is_verdict(actual, worst), stage.plaza.names == actual.day.names

  claim result.last() is some(scene)
    and scene.text().ends_with(last_frame(actual, worst, stage).text() + "</g>\n")

  var scenes = List<Html>(), now = 0
  scenes.push(played(versions.as_listed(actual, stage), stage, pace, edit now))

  tour_end = now + tour.length(actual, pace)
  scenes.push(motion.shown(tour.scene(actual, stage, now, pace), now, tour_end))
  now = tour_end

  if worst is some(replay) {
    scenes.push(played(versions.replayed(actual, replay, stage), stage, pace, edit now))
  }

  scenes.push(motion.shown_last(last_frame(actual, worst, stage), now))
  scenes
}

// Plays a version of the day from `now`, and moves that on to the end of its scene.
fn played(version: Version, stage: Stage, pace: Millis, edit now: Millis) -> Html {
  schedule = Schedule {
    slots: version.floor.slots,
    first_minute: stage.first_minute,
    last_minute: stage.chart.last,
    begin: now,
    pace,
  }

  now = schedule.end()
  motion.shown(playing.scene(version, stage, schedule), schedule.begin, now)
}

// The end of the real day, with the meeting that mattered most picked out.
fn last_frame(actual: Spread, worst: Replay?, stage: Stage) -> Html {
  proved require is_verdict(actual, worst), stage.plaza.names == actual.day.names

  // It shows these people and no others, and the number that it gives is the number who are lit.
  spec people = figures.at_rest(stage.plaza, actual)
  claim result.text().contains(Html.join(people).text())
  claim result.text()
    .contains(drawing.tally(wording.tally(actual.day, figures.count_lit(people))).text())
  claim figures.painted.calls.size == actual.day.names.size

  Stage { plaza, chart, .. } = stage
  var on_plaza = List<Html>(), on_chart = List<Html>()
  if worst?.lost is some(lost) {
    on_plaza.push(lost_marks.picked_out_on_plaza(plaza, lost))
    on_chart.push(lost_marks.picked_out_on_chart(chart, lost))
  }

  for (step, emphasis) in lost_marks.arrows(actual, worst?.lost) {
    on_plaza.push(plaza.arrow(step, emphasis))
    on_chart.push(chart.arrow(step, emphasis))
  }

  for arrival in actual.arrivals() {
    on_plaza.push(plaza.arrival_label(arrival.person, arrival.minute))
    if worst is some(replay) and not replay.spread.reaches(arrival.person) {
      on_plaza.push(plaza.dependent_ring(arrival.person))
    }
  }

  on_plaza.push(Html.join(figures.at_rest(plaza, actual)))
  verdict = wording.verdict(actual, worst, shortened.lost_meeting)
  """
    <g id="last-frame">
    {plaza.frame(on_plaza)}{chart.frame(chart.knowledge(actual), shown_as_held(), on_chart)}
    {drawing.heading(versions.listed_heading)}
    {drawing.tally(wording.tally(actual.day, actual.reached_count()))}{drawing.caption(verdict)}</g>

    """
}
