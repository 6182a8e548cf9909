// The order of the input lines changes nothing in the report or the film.
import ./day { Day }
import ./film/film
import ./film/motion { Millis }
import ./input
import ./replay
import ./report
import ./spread { Rules }
import ./wording { News }

// Shuffled lines are accepted or refused alike, and give the same people and meetings.
pub proof fn shuffled_lines_give_the_same_day(text: Str, shuffled: Str) {
  require is_permutation(text.lines(), shuffled.lines())

  claim (input.parse(text) succeeds) == (input.parse(shuffled) succeeds)
  claim if input.parse(text) returns day { input.parse(shuffled) == day }

  input.same_lines_same_validity(text.lines(), shuffled.lines())
  if input.parse(text) returns one and input.parse(shuffled) returns other {
    input.same_lines_same_day(one, text.lines(), other, shuffled.lines())
  }
}

// The same day gives the same chains, names the same meeting, and makes the same report and film.
pub proof fn the_same_day_gives_the_same_findings(
  one: Day,
  other: Day,
  rules: Rules,
  news: News,
  pace: Millis,
) {
  require one == other, rules.source < one.names.size

  spec first = spread.follow(one, rules)
  spec second = spread.follow(other, rules)
  claim first == second and replay.worst(first) == replay.worst(second)
  claim report.text(first, replay.worst(first), news)
    == report.text(second, replay.worst(second), news)
  claim film.svg(first, replay.worst(first), news, pace)
    == film.svg(second, replay.worst(second), news, pace)
}
