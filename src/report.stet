// The findings as plain text.
import unicode
import ./clock
import ./replay { Replay, is_verdict }
import ./spread { Arrival, Spread, count_reached }
import ./wording { News }

pub fn text(actual: Spread, worst: Replay?, news: News) -> Text {
  proved require is_verdict(actual, worst)

  claim result.contains(wording.tally(actual.day, count_reached(actual)) + ".\n")

  var paragraphs: List<Text> = [
    "{wording.opening(actual, news)}.\n{wording.rules(actual, news)}.\n",
    outcome(actual),
    "{wording.tally(actual.day, actual.reached_count())}.\n",
    "{wording.verdict(actual, worst, wording.meeting)}\n",
  ]
  if worst is some(replay) {
    paragraphs.push(outcome(replay.spread))
    paragraphs.push("{wording.tally(actual.day, replay.spread.reached_count())} in the replay.\n")
  }

  paragraphs.join("\n")
}

// A table of when each person is reached, and by what chain. It's lined up by hand, because
// `unicode.format_table` drops the marks that anchor a name.
fn outcome(spread: Spread) -> Text {
  names = List.filled_by(spread.day.names.size, person => wording.anchored_name(spread.day, person))
  width = names.map(name => unicode.display_width(name)).max() else panic("there is a source")
  var rows = ""
  for Arrival { person, minute } in spread.arrivals() {
    chain = wording.stops(spread, person).join(" → ")
    rows.add("{clock.text(minute)}  {unicode.pad_end(names[person], width)}  {chain}\n")
  }

  for person, name in names {
    if not spread.reaches(person) { rows.add("never  {name}\n") }
  }

  rows
}
