// A scene in which one version of the day plays out, one meeting after another.
import markup
import vectors { vec2 }
import ../spread { Spread, Telling }
import ../wording { News }
import ./agenda { Slot }
import ./chart { Chart }
import ./drawing { caption, number }
import ./figures
import ./floor { Floor, Showing }
import ./gathering_places { Area }
import ./motion { Waypoint, shown }
import ./narration
import ./schedule { Schedule }
import ./stage { Stage }
import ./versions { Version }

pub fn scene(version: Version, stage: Stage, schedule: Schedule) -> Html {
  Version { spread, floor, .. } = version
  Stage { plaza, chart, news, .. } = stage
  end = schedule.end()
  var on_plaza: List<Html> = [version.lost_on_plaza], on_chart = List<Html>()
  on_plaza.append(carpets(floor, stage, schedule))
  for step in spread.chain_steps() {
    // Two people may stand apart at a reminder that has no beat, so the plaza shows it afterward.
    passed = schedule.beat_of(step)?.pass else end - schedule.pause_length()
    on_plaza.push(shown(plaza.arrow(step, :faint), passed, end))
    on_chart.push(shown(chart.arrow(step, :carried), schedule.landing(step), end))
  }

  for arrival in spread.arrivals() {
    lit_at = schedule.lit_at(spread, arrival.person) else panic("whoever is reached lights up")
    on_plaza.push(shown(plaza.arrival_label(arrival.person, arrival.minute), lit_at, end))
  }

  // Titles are drawn before the people, so that anyone who walks past goes in front.
  for Showing { banner, first, last } in floor.banners {
    on_plaza.push(shown(banner.drawn(), schedule.beat(first).greet, schedule.beat(last).end))
  }

  on_plaza.push(figures.in_motion(plaza, floor, spread, schedule, news))
  for (step, position) in hops(spread, schedule) {
    on_plaza.push(hop(step, position, floor, schedule, news))
  }

  Html.join([
    plaza.frame(on_plaza),
    chart.frame(sweep(spread, chart, schedule), version.lost_on_chart, on_chart),
    running_tally(spread, schedule),
    words(version, schedule, news),
  ])
}

// The ground under each gathering, for as long as people stand there.
fn carpets(floor: Floor, stage: Stage, schedule: Schedule) -> List<Html> {
  floor.carpets.filter_map(carpet => {
    tint = try stage.tints.get(carpet.block.meeting)
    Area { center, size } = carpet.block.area
    ground = drawing.box(center - size.scale(0.5), size, 28.0, "carpet {tint}")
    shown(ground, schedule.beat(carpet.first).greet, schedule.beat(carpet.last).end)
  })
}

// The tellings that are shown, each with the position of its turn. The first member who can tell
// does, and the others only reply if there's nobody else to tell.
fn hops(spread: Spread, schedule: Schedule) -> List<(Telling, Int)> {
  var hops = List<(Telling, Int)>()
  for position, Slot { minute, action } in schedule.slots {
    :meet(meeting) = action else continue
    tellers = spread.tellers(meeting, minute)
    for listener in meeting.people {
      teller = tellers.first_where(person => person != listener) else continue
      if teller == tellers[0] or tellers == meeting.people {
        hops.push((Telling { minute, teller, listener }, position))
      }
    }
  }

  hops.sorted_by(((step, _)) => step.listener)
}

// The news, hopping from the teller's head to the listener's.
fn hop(step: Telling, position: Int, floor: Floor, schedule: Schedule, news: News) -> Html {
  beat = schedule.beat(position)
  from = floor.spot(step.teller, position) + figures.overhead
  to = floor.spot(step.listener, position) + figures.overhead
  flight = motion.travel([
    Waypoint { time: beat.greet, point: from },
    Waypoint { time: (beat.greet + beat.pass) / 2, point: from.mix(to, 0.5) - vec2(0.0, 18.0) },
    Waypoint { time: beat.pass, point: to },
  ])
  shown("<use href='#{news}'>{flight}</use>", beat.greet, beat.pass)
}

// A line that sweeps across the chart with the day's clock, and uncovers the bars as it goes.
fn sweep(spread: Spread, chart: Chart, schedule: Schedule) -> Html {
  origin = chart.x(schedule.first_minute)
  movement = motion.travel(schedule.clock_readings().map(((time, minute)) => {
    Waypoint { time, point: vec2(chart.x(minute) - origin, 0.0) }
  }))

  """
    <clipPath id="past-{schedule.begin}"><rect x="{number(origin - chart.size.x)}" width="{number(chart.size.x)}" height="{number(chart.size.y)}">{movement}</rect></clipPath>
    <g clip-path="url(#past-{schedule.begin})">{chart.knowledge(spread)}</g>
    <g>{movement}{chart.upright(schedule.first_minute, "now")}</g>

    """
}

// The count of people reached, which goes up as each one lights up.
fn running_tally(spread: Spread, schedule: Schedule) -> Html {
  lightings = spread.arrivals().filter_map(arrival => schedule.lit_at(spread, arrival.person))
  changes = [schedule.begin] + lightings.sorted() + [schedule.end()]
  var tallies = List<Html>()
  for count in 0..=lightings.size {
    tallies.push(
      shown(drawing.tally(wording.tally(spread.day, count)), changes[count], changes[count + 1])
    )
  }

  Html.join(tallies)
}

// The heading, and a caption for each beat and each pause. Only one caption shows at a time, so
// their order matters only to the bytes of the file, where a skipped turn's comes after the
// heading.
fn words(version: Version, schedule: Schedule, news: News) -> Html {
  var held = List<Html>(), skipped = List<Html>()
  for position, slot in schedule.slots {
    beat = schedule.beat(position)
    story = narration.of_beat(version.spread, schedule, position, news)
    edit captions = if slot.action is :skip(_) { skipped } else { held }
    captions.push(shown(caption(story), beat.begin, beat.end))
  }

  pause = schedule.pause_length()
  opening = shown(caption(version.opening), schedule.begin, schedule.begin + pause)
  closing = shown(caption(version.closing), schedule.end() - pause, schedule.end())
  "{held}{drawing.heading(version.heading)}{skipped}{opening}{closing}"
}
