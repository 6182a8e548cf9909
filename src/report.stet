// The findings as plain text.
import unicode
import ./clock
import ./replay { Replay, is_verdict }
import ./spread { Spread, count_reached }
import ./wording { News }

pub fn text(actual: Spread, worst: Replay?, news: News) -> Text {
  proved require is_verdict(actual, worst)

  claim result.contains(wording.tally(actual.day, count_reached(actual)) + ".\n")

  var paragraphs: List<Text> = [
    "{wording.opening(actual, news)}.\n{wording.rules(actual, news)}.\n",
    outcome(actual),
    "{wording.tally(actual.day, actual.reached_count())}.\n",
    "{wording.verdict(actual, worst)}\n",
  ]
  if worst is some(replay) {
    paragraphs.push(outcome(replay.spread))
    paragraphs.push("{wording.tally(actual.day, replay.spread.reached_count())} in the replay.\n")
  }

  paragraphs.join("\n")
}

// A table of when each person is reached, and by what chain.
fn outcome(spread: Spread) -> Text {
  var rows = List<List<Text>>()
  for arrival in spread.arrivals() {
    chain = wording.stops(spread, arrival.person).join(" → ")
    rows.push([clock.text(arrival.minute), spread.day.names[arrival.person], chain])
  }

  for person, name in spread.day.names {
    if not spread.reaches(person) { rows.push(["never", name]) }
  }

  unicode.format_table(rows, [])
}
