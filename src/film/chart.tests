import ../fixtures { from_a }
import ../input
import ../spread { Rules }

test "the axis covers the start and every meeting, with room for its labels" (minute: Minute) {
  spread = from_a("{clock.text(minute)} A, B")
  chart = Chart(spread, Layout.of(spread.day))
  expect chart.x(0) == least_names_width
  expect chart.x(minute) < chart.x(chart.last) and chart.x(chart.last) < frame_size.x
  expect chart.x(chart.step) - chart.x(0) >= 60.0
}

test "bars show the wait and then the time to tell, up to the end of the axis" {
  spread = from_a("0:10 A, B; 0:29 C, D", delay: 5, memory: 25)
  chart = Chart(spread, Layout.of(spread.day))
  bars = [
    chart.bar(0, 0, 25, "ready"),
    chart.bar(1, 10, 15, "waiting"),
    chart.bar(1, 15, 30, "ready"),
  ]
  expect chart.knowledge(spread).text() == Html.join(bars).text()
}

test "a gathering has a band for each of its people, which is drawn behind the bars" {
  spread = from_a("0:05-0:25 A, C, E; 0:10 B, D")
  chart = Chart(spread, Layout.of(spread.day))
  gathering = spread.day.meetings[0]
  grid = chart.grid(spread.day.meetings, Map.of_pairs([(gathering, "tint-0")])).text()
  (behind, some(in_front)) = grid.cut_text(`id="meetings"`) else panic("it has two layers")
  expect behind.contains(chart.bands(gathering, "band tint-0").text())
  expect behind.count(`"band `) == 3 and not in_front.contains("band")
  expect in_front.count("'meeting gathering ") == 2 and in_front.count("'meeting'") == 1
}

test "on a day with a gathering, a full name keeps its size" {
  day = input.parse("people: Ana, Bartholomew Okonkwo\n9:00-9:30 Ana, Bartholomew Okonkwo")
  chart = Chart(spread.follow(day, Rules { source: 0, start: 540 }), Layout.of(day))
  expect chart.grid([], Map()).text().contains(`font-size="16">Bartholomew Okonkwo<`)
}
