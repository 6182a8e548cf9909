import ../fixtures { from_a }
import ./layout { Layout }

test "a lost meeting's crosses keep off the rows of those who weren't in it" {
  spread = from_a("9:00-9:30 A, C, E")
  chart = Chart(spread, Layout.of(spread.day))
  struck = struck_out_on_chart(chart, spread.day.meetings[0], from_a("")).text()
  expect struck.count("m-9-9") == 3
  expect struck.contains(cross(chart.point(each(0, 2, 4), 540)).text())
}

test "members on neighboring rows share the cross between them" {
  spread = from_a("9:00 A, B, D")
  chart = Chart(spread, Layout.of(spread.day))
  struck = struck_out_on_chart(chart, spread.day.meetings[0], from_a("")).text()
  (from, bend, to) = chart.curve(0, 1, 540)
  expect struck.count("m-9-9") == 2 and struck.contains("M{pair(from)}Q{pair(bend)} {pair(to)}")
  expect struck.contains(cross(from.mix(to, 0.5).mix(bend, 0.5)).text())
  expect struck.contains(cross(chart.point(3, 540)).text())
}
