// The findings as plain text.
import unicode
import ./clock
import ./replay { Replay }
import ./spread { Spread }
import ./wording { News }

pub fn text(actual: Spread, worst: Replay?, news: News) -> Text {
  heading = "{wording.opening(actual, news)}.\n{wording.rules(actual, news)}.\n"
  ending = if worst is some(replay) {
    """
      The meeting that mattered most: {wording.meeting(actual.day, replay.canceled)}.
      {wording.cost(actual, replay)}.

      {outcome(replay.spread)}
      {wording.tally(replay.spread)} in the replay.
      """
  } else {
    "{wording.no_key_meeting}."
  }

  "{heading}\n{outcome(actual)}\n{wording.tally(actual)}.\n\n{ending}\n"
}

// A table of when each person is reached, and by what chain.
fn outcome(spread: Spread) -> Text {
  var rows = List<List<Text>>()
  for arrival in spread.arrivals() {
    chain = wording.stops(spread, arrival.person).join(" → ")
    rows.push([clock.text(arrival.minute), spread.day.names[arrival.person], chain])
  }

  for person, name in spread.day.names {
    if not spread.reaches(person) { rows.push(["never", name]) }
  }

  unicode.format_table(rows, [])
}
