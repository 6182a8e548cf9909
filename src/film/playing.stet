// The scenes in which a day plays out, one meeting after another.
import markup
import vectors { vec2 }
import ../day { Meeting }
import ../replay { Replay, is_verdict }
import ../spread { Spread, Telling }
import ../wording { News }
import ./agenda { Slot }
import ./chart { Chart }
import ./circle { Area }
import ./drawing { number, tight_room_for_names }
import ./figures
import ./floor { Floor, Showing }
import ./lost_marks
import ./motion { Waypoint, shown }
import ./narration
import ./schedule { Schedule }
import ./stage { Stage }

pub fn real_day(actual: Spread, stage: Stage, schedule: Schedule) -> Html {
  Html.join([
    play(actual, stage, schedule),
    drawing.heading("The day as listed"),
    bookends(
      "People light up when the {stage.news.noun} first reaches them.",
      "The day is over.",
      schedule,
    ),
  ])
}

// The lost meeting keeps its beat, in which nobody sets off.
pub fn replayed_day(actual: Spread, replay: Replay, stage: Stage, schedule: Schedule) -> Html {
  proved require is_verdict(actual, replay)

  meeting = wording.meeting(actual.day, replay.lost, tight_room_for_names)

  // The heading has no room for both a title and names.
  (in_heading, in_caption) = if actual.day.title_of(replay.lost) is some(title) {
    ("{wording.short_title(title)} {wording.when(replay.lost)}", meeting)
  } else {
    (meeting, "the meeting of {meeting}")
  }

  position =
    schedule.slots.find_where(slot => slot.action is :skip(_)) else panic("it keeps its beat")
  Html.join([
    play(replay.spread, stage, schedule, lost: replay.lost),
    drawing.heading("Replay, without {in_heading}"),
    caption(replay.spread, schedule, position, stage.news),
    bookends(
      "Now the same day, without {in_caption}.",
      wording.verdict(actual, replay, tight_room_for_names),
      schedule,
    ),
  ])
}

// Captions for the pauses before the first meeting and after the last.
fn bookends(opening: Str, closing: Str, schedule: Schedule) -> Html {
  Html.join([
    shown(drawing.caption(opening), schedule.begin, schedule.begin + schedule.pause_length()),
    shown(drawing.caption(closing), schedule.end() - schedule.pause_length(), schedule.end()),
  ])
}

fn play(spread: Spread, stage: Stage, schedule: Schedule, lost: Meeting? = none) -> Html {
  Stage { plaza, chart, news, .. } = stage
  floor = if lost is none { stage.floor } else { stage.replay_floor }
  end = schedule.end()
  var on_plaza = List<Html>(), on_chart = List<Html>()
  var behind_strokes = sweep(spread, chart, schedule)
  if lost is some(meeting) {
    on_plaza.push(lost_marks.struck_out_on_plaza(plaza, meeting))
    behind_strokes.add(lost_marks.struck_out_on_chart(chart, meeting, spread))
  }

  on_plaza.append(carpets(floor, stage, schedule))
  for step in spread.chain_steps() {
    // Two people may stand apart at a reminder that has no beat, so the plaza shows it afterward.
    passed = schedule.beat_of(step)?.pass else end - schedule.pause_length()
    on_plaza.push(shown(plaza.arrow(step, :faint), passed, end))
    on_chart.push(shown(chart.arrow(step, :carried), schedule.landing(step), end))
  }

  for arrival in spread.arrivals() {
    lit_at = schedule.lit_at(spread, arrival.person) else panic("whoever is reached lights up")
    on_plaza.push(shown(plaza.arrival_label(arrival.person, arrival.minute), lit_at, end))
  }

  // Titles are drawn before the people, so that anyone who walks past goes in front.
  for Showing { banner, first, last } in floor.banners {
    on_plaza.push(shown(banner.drawn(), schedule.beat(first).greet, schedule.beat(last).end))
  }

  on_plaza.push(figures.in_motion(plaza, floor, spread, schedule, news))
  for (step, position) in hops(spread, schedule) {
    on_plaza.push(hop(step, position, floor, schedule, news))
  }

  Html.join([
    plaza.frame(on_plaza),
    chart.frame(behind_strokes, on_chart, is_replay: lost is not none),
    running_tally(spread, schedule),
    captions(spread, schedule, news),
  ])
}

// The ground under each gathering, for as long as people stand there.
fn carpets(floor: Floor, stage: Stage, schedule: Schedule) -> List<Html> {
  floor.carpets.filter_map(carpet => {
    tint = try stage.tints.get(carpet.circle.meeting)
    Area { center, size } = carpet.circle.area
    ground = drawing.box(center - size.scale(0.5), size, 28.0, "carpet {tint}")
    shown(ground, schedule.beat(carpet.first).greet, schedule.beat(carpet.last).end)
  })
}

// The tellings that are shown, each with the position of its turn. The first member who can tell
// does, and the others only reply if there's nobody else to tell.
fn hops(spread: Spread, schedule: Schedule) -> List<(Telling, Int)> {
  var hops = List<(Telling, Int)>()
  for position, Slot { minute, action } in schedule.slots {
    :meet(meeting) = action else continue
    tellers = spread.tellers(meeting, minute)
    for listener in meeting.people {
      teller = tellers.first_where(person => person != listener) else continue
      if teller == tellers[0] or tellers == meeting.people {
        hops.push((Telling { minute, teller, listener }, position))
      }
    }
  }

  hops.sorted_by(((step, _)) => step.listener)
}

// The news, hopping from the teller's head to the listener's.
fn hop(step: Telling, position: Int, floor: Floor, schedule: Schedule, news: News) -> Html {
  beat = schedule.beat(position)
  from = floor.spot(step.teller, position) + figures.overhead
  to = floor.spot(step.listener, position) + figures.overhead
  flight = motion.travel([
    Waypoint { time: beat.greet, point: from },
    Waypoint { time: (beat.greet + beat.pass) / 2, point: from.mix(to, 0.5) - vec2(0.0, 18.0) },
    Waypoint { time: beat.pass, point: to },
  ])
  shown("<use href='#{news}'>{flight}</use>", beat.greet, beat.pass)
}

// A line that sweeps across the chart with the day's clock, and uncovers the bars as it goes.
fn sweep(spread: Spread, chart: Chart, schedule: Schedule) -> Html {
  origin = chart.x(schedule.first_minute)
  movement = motion.travel(schedule.clock_readings().map(((time, minute)) => {
    Waypoint { time, point: vec2(chart.x(minute) - origin, 0.0) }
  }))

  """
    <clipPath id="past-{schedule.begin}"><rect x="{number(origin - chart.size.x)}" width="{number(chart.size.x)}" height="{number(chart.size.y)}">{movement}</rect></clipPath>
    <g clip-path="url(#past-{schedule.begin})">{chart.knowledge(spread)}</g>
    <g>{movement}{chart.upright(schedule.first_minute, "now")}</g>

    """
}

// The count of people reached, which goes up as each one lights up.
fn running_tally(spread: Spread, schedule: Schedule) -> Html {
  lightings = spread.arrivals().filter_map(arrival => schedule.lit_at(spread, arrival.person))
  changes = [schedule.begin] + lightings.sorted() + [schedule.end()]
  var tallies = List<Html>()
  for count in 0..=lightings.size {
    tallies.push(
      shown(drawing.tally(wording.tally(spread.day, count)), changes[count], changes[count + 1])
    )
  }

  Html.join(tallies)
}

fn captions(spread: Spread, schedule: Schedule, news: News) -> Html {
  var captions = List<Html>()
  for position, slot in schedule.slots {
    if slot.action is not :skip(_) { captions.push(caption(spread, schedule, position, news)) }
  }

  Html.join(captions)
}

fn caption(spread: Spread, schedule: Schedule, position: Int, news: News) -> Html {
  beat = schedule.beat(position)
  shown(drawing.caption(narration.of_beat(spread, schedule, position, news)), beat.begin, beat.end)
}
