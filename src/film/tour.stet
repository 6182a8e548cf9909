// The scene that highlights the earliest chain to each person in turn.
import markup
import ../clock { Minute }
import ../day { Person }
import ../spread { Spread, Telling, is_reached }
import ../wording
import ./chart { shown_as_held }
import ./drawing
import ./figures
import ./motion { Millis, shown }
import ./stage { Stage }

// A caption has room for about this many stops.
const caption_stops = 8

pub fn length(actual: Spread, pace: Millis) -> Millis { listeners(actual).size * pace }

pub fn scene(actual: Spread, stage: Stage, begin: Millis, pace: Millis) -> Html {
  proved require stage.plaza.names == actual.day.names

  Stage { plaza, chart, .. } = stage
  var on_plaza = List<Html>(), on_chart = List<Html>(), words = List<Html>()
  people = listeners(actual)
  for step, link in links(actual, people) {
    starts = link.turns.map(turn => begin + turn * pace)
    held = chart.bar(step.teller, link.held_since, step.minute, "link held")
    on_plaza.push(motion.flashed(plaza.arrow(step, :carried), starts, pace))
    on_chart.push(motion.flashed(Html.join([held, chart.arrow(step, :carried)]), starts, pace))
  }

  for arrival in actual.arrivals() {
    on_plaza.push(plaza.arrival_label(arrival.person, arrival.minute))
  }

  for turn, person in people {
    heading = drawing.heading("The earliest chain to {actual.day.names[person]}")
    caption = drawing.caption(shortened(wording.stops(actual, person)).join(" → "))
    words.push(shown(Html.join([heading, caption]), begin + turn * pace, begin + (turn + 1) * pace))
  }

  on_plaza.append(figures.at_rest(plaza, actual))
  words.push(drawing.tally(wording.tally(actual.day, actual.reached_count())))
  "{plaza.frame(on_plaza)}{chart.frame(chart.knowledge(actual), shown_as_held(), on_chart)}{words}"
}

// Everyone who has a turn, in order.
fn listeners(actual: Spread) -> List<Person> {
  claim every person in result { person != actual.rules.source and is_reached(actual, person) }
  claim every person in 0..actual.heard.size {
    if person != actual.rules.source and is_reached(actual, person) { result.has(person) }
  }

  actual.arrivals().map(arrival => arrival.person).filter(person => person != actual.rules.source)
}

// Chains share their first steps, so each step is drawn once, and shown in all of its turns.
type Link { held_since: Minute, turns: List<Int> = [] }

spec fn is_shown(links: Map<Telling, Link>, step: Telling, turn: Int) -> Bool {
  links.get(step) is some(link) and link.turns.has(turn)
}

fn links(actual: Spread, listeners: [Person]) -> Map<Telling, Link> {
  // Each turn shows every step of its person's chain, and no other step.
  claim every turn, person in listeners {
    every step: Telling {
      is_shown(result, step, turn) == actual.chain_to(person).has(step)
    }
  }

  claim every step: Telling, turn: Int {
    if is_shown(result, step, turn) { 0 <= turn < listeners.size }
  }

  var links = Map<Telling, Link>()
  for turn, person in listeners {
    // A later turn never changes what an earlier one shows.
    invariant every done in 0..turn {
      every step: Telling {
        is_shown(links, step, done) == actual.chain_to(listeners[done]).has(step)
      }
    }

    invariant every step: Telling, other: Int {
      if is_shown(links, step, other) { 0 <= other < turn }
    }

    spec before = links
    chain = actual.chain_to(person)
    var held_since = actual.rules.start
    for index, step in chain {
      invariant every shown: Telling, other: Int {
        is_shown(links, shown, other)
          == (is_shown(before, shown, other) or (other == turn and chain[..index].has(shown)))
      }

      links.get_or_insert(step, Link { held_since }).turns.push(turn)
      held_since = step.minute
    }
  }

  links
}

fn shortened(take stops: List<Text>) -> List<Text> {
  if stops.size > caption_stops {
    skipped = stops.size - caption_stops + 1
    stops.remove_range(2, 2 + skipped)
    stops.insert(2, "({skipped} more)")
  }

  stops
}
