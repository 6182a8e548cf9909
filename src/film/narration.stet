// The caption for each meeting, which says why the news passed there or didn't.
import ../clock
import ../day { Day, Meeting, Person }
import ../spread { Spread }
import ../standing
import ../wording { News }

pub fn of_meeting(spread: Spread, meeting: Meeting, news: News) -> Text {
  (minute, first, second) = (meeting.start, meeting.people[0], meeting.people[1])
  first_leads = interest(standing.going_into(spread, first, meeting))
    >= interest(standing.going_into(spread, second, meeting))
  story = if first_leads {
    story_of(spread, meeting, first, second, news)
  } else {
    story_of(spread, meeting, second, first, news)
  }

  "{clock.text(minute)} · {story}"
}

pub fn of_canceled(day: Day, meeting: Meeting) -> Text {
  (minute, first, second) = (meeting.start, meeting.people[0], meeting.people[1])
  "{clock.text(minute)} · This time, {day.names[first]} and {day.names[second]} don't meet"
}

// The caption is about whichever of the two comes closer to passing the news on.
table interest(state: standing.Standing) -> Int {
  :ready     => 3
  :waiting   => 2
  :forgotten => 1
  :unaware   => 0
}

fn story_of(spread: Spread, meeting: Meeting, lead: Person, other: Person, news: News) -> Text {
  name = spread.day.names[lead]
  other_name = spread.day.names[other]
  is_new = other != spread.rules.source and spread.heard[other].first()?.meeting() == meeting
  match standing.going_into(spread, lead, meeting) {
    :ready if is_new => "{name} passes it to {other_name}"
    :ready if spread.can_tell(other, meeting.start) =>
      "{name} and {other_name} both have it, and pass it to each other"
    :ready => "{name} passes it to {other_name}, who has had it before"
    :waiting => "{name} meets {other_name}, too soon to pass it on"
    :forgotten => "{name} meets {other_name}, but has {news.lost} it"
    :unaware => "{name} and {other_name} meet, but neither has it"
  }
}
