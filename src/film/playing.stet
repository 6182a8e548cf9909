// The scene in which a day plays out, one meeting after another.
import markup
import ../spread { Spread }
import ./chart { Chart }
import ./figures
import ./motion { shown }
import ./plaza { Plaza }
import ./schedule { Schedule }

pub fn scene(spread: Spread, plaza: Plaza, chart: Chart, schedule: Schedule) -> Html {
  end = schedule.end()
  var on_plaza = List<Html>(), on_chart = List<Html>()
  for step in spread.chain_steps() {
    passed = schedule.beat(step.meeting()).pass
    on_plaza.push(shown(plaza.arrow(step, :faint), passed, end))
    on_chart.push(shown(chart.arrow(step, :carried), passed, end))
  }

  for arrival in spread.arrivals() {
    lit_at = schedule.lit_at(spread, arrival.person) else panic("whoever is reached lights up")
    on_plaza.push(shown(plaza.arrival_label(arrival.person, arrival.minute), lit_at, end))
  }

  on_plaza.push(figures.in_motion(plaza, spread, schedule))
  Html.join([plaza.frame(on_plaza), chart.frame(chart.knowledge(spread), on_chart)])
}
