import ../fixtures { from_a }

test "the axis covers the start and every meeting, with room for its labels" (minute: Minute) {
  spread = from_a("{clock.text(minute)} A, B")
  chart = Chart(spread)
  expect chart.x(0) == names_width
  expect chart.x(minute) < chart.x(chart.last) and chart.x(chart.last) < frame_size.x
  expect chart.x(chart.step) - chart.x(0) >= 60.0
}

test "bars show the wait and then the time to tell, up to the end of the axis" {
  spread = from_a("0:10 A, B; 0:29 C, D", delay: 5, memory: 25)
  chart = Chart(spread)
  bars = [
    chart.bar(0, 0, 25, "ready"),
    chart.bar(1, 10, 15, "waiting"),
    chart.bar(1, 15, 30, "ready"),
  ]
  expect chart.knowledge(spread).text() == Html.join(bars).text()
}
