// The caption for each beat, which says why the news passed there or didn't.
import ../clock
import ../day { Meeting, Person }
import ../spread { Spread }
import ../standing
import ../wording { News }
import ./schedule { Schedule }
import ./shortened

pub fn of_beat(spread: Spread, schedule: Schedule, position: Int, news: News) -> Text {
  (from, to) = schedule.minutes_run(position)
  match schedule.slots[position].action {
    :meet(meeting) => "{clock.text(to)} · {titled(spread, meeting, story_of(spread, schedule, position, meeting, news))}"
    :skip(meeting) =>
      "{clock.text(to)} · {titled(spread, meeting, who_stays_away(spread, meeting))}"
    :wait => "{clock.text(from)} to {clock.text(to)} · {who_stays(spread, from)}"
  }
}

fn names(spread: Spread, people: [Person]) -> Text { shortened.names(spread.day, people) }

fn titled(spread: Spread, meeting: Meeting, story: Str) -> Text {
  title = spread.day.title_of(meeting) else return story
  "{shortened.title(title)} · {story}"
}

fn who_stays_away(spread: Spread, meeting: Meeting) -> Text {
  "This time, {names(spread, meeting.people)} don't meet"
}

fn who_stays(spread: Spread, now: Int) -> Text {
  under_way =
    spread.day.meetings.filter(meeting => meeting.lasts() and meeting.start <= now < meeting.end)
  [only] = under_way else return "{under_way.size.with_commas()} meetings go on"
  titled(spread, only, "{names(spread, only.people)} stay together")
}

// The caption is about whoever comes closest to passing the news on.
table interest(state: standing.Standing) -> Int {
  :ready     => 3
  :waiting   => 2
  :forgotten => 1
  :unaware   => 0
}

fn story_of(
  spread: Spread,
  schedule: Schedule,
  position: Int,
  meeting: Meeting,
  news: News,
) -> Text {
  states = meeting.people.map(person => schedule.standing_at(spread, person, position))
  lead = states.find_min_by(state => -interest(state)) else panic("a meeting has people")
  name = spread.day.names[meeting.people[lead]]
  others = meeting.people.filter(person => person != meeting.people[lead])
  newcomers = others.filter(person => {
    spread.first_hearing(person) is some(step) and schedule.beat_of(step) == schedule.beat(position)
  })

  (all, has, nobody) = if others.size == 1 {
    ("both", "has", "neither")
  } else {
    ("all", "have", "none of them")
  }

  match states[lead] {
    :ready if newcomers == others => "{name} passes it to {names(spread, others)}"
    :ready if not newcomers.is_empty() =>
      "{name} passes it to {names(spread, newcomers)}, and reminds the rest"
    :ready if states.all(state => state == :ready) =>
      "{names(spread, meeting.people)} {all} have it, and pass it to each other"
    :ready => "{name} passes it to {names(spread, others)}, who {has} had it before"
    :waiting => "{name} meets {names(spread, others)}, too soon to pass it on"
    :forgotten => "{name} meets {names(spread, others)}, but has {news.lost} it"
    :unaware => "{names(spread, meeting.people)} meet, but {nobody} has it"
  }
}
