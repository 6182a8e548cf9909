// What every scene of one film has in common.
import ../spread { Spread }
import ../wording { News }
import ./chart { Chart }
import ./plaza { Plaza }

pub data Stage { plaza: Plaza, chart: Chart, news: News }

pub fn Stage.new(actual: Spread, news: News) -> Stage {
  Stage { plaza: Plaza(actual.day.names), chart: Chart(actual), news }
}
