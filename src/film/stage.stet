// What every scene of one film has in common.
import ../clock { Minute }
import ../day { Meeting }
import ../replay { Replay }
import ../spread { Spread }
import ../wording { News }
import ./agenda
import ./chart { Chart }
import ./floor { Floor }
import ./layout { Layout }
import ./plaza { Plaza }

// The number of tints in gatherings.svg.
const tint_count = 5

pub data Stage {
  plaza: Plaza,
  chart: Chart,
  news: News,
  first_minute: Minute,  // where the clock starts, in the replay too
  floor: Floor,
  replay_floor: Floor,
  tints: Map<Meeting, Text>,  // a class for each gathering, to tell it from those around it
}

pub fn Stage.new(actual: Spread, worst: Replay?, news: News) -> Stage {
  claim result.plaza.names == actual.day.names

  day = actual.day
  layout = Layout.of(day)
  var plaza = Plaza(day.names, layout)
  floor = Floor(plaza, day, agenda.plan(day, actual, none))
  replayed = worst.map(replay => agenda.plan(day, replay.spread, replay.lost)) else []
  replay_floor = Floor(plaza, day, replayed)
  plaza.make_room(max(floor.reach(), replay_floor.reach()))

  var tints = Map<Meeting, Text>()
  for meeting in day.meetings {
    if not meeting.is_handshake() { tints[meeting] = "tint-{tints.size % tint_count}" }
  }

  Stage {
    plaza,
    chart: Chart(actual, layout),
    news,
    first_minute: actual.time_span().0,
    floor,
    replay_floor,
    tints,
  }
}
