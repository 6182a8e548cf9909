// The findings as plain text.
import unicode
import ./clock
import ./spread { Spread }
import ./wording { News }

pub fn text(spread: Spread, news: News) -> Text {
  "{wording.opening(spread, news)}.\n{wording.rules(spread, news)}.\n\n{outcome(spread)}"
}

// A row for each person, and then the total.
fn outcome(spread: Spread) -> Text {
  var rows = List<List<Text>>()
  for arrival in spread.arrivals() {
    chain = wording.stops(spread, arrival.person).join(" → ")
    rows.push([clock.text(arrival.minute), spread.day.names[arrival.person], chain])
  }

  for person, name in spread.day.names {
    if not spread.reaches(person) { rows.push(["never", name]) }
  }

  "{unicode.format_table(rows, [])}\n{wording.tally(spread)}.\n"
}
