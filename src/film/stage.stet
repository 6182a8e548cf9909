// What every scene of one film has in common.
import ../replay { Replay }
import ../spread { Spread }
import ../wording { News }
import ./agenda { Slot }
import ./chart { Chart }
import ./plaza { Plaza }

pub data Stage {
  plaza: Plaza,
  chart: Chart,
  news: News,
  agenda: List<Slot>,
  replay_agenda: List<Slot>,
}

pub fn Stage.new(actual: Spread, worst: Replay?, news: News) -> Stage {
  real = agenda.plan(actual.day, actual, none)
  replayed = worst.map(replay => agenda.plan(actual.day, replay.spread, replay.canceled)) else []
  Stage {
    plaza: Plaza(actual.day.names),
    chart: Chart(actual),
    news,
    agenda: real,
    replay_agenda: replayed,
  }
}
