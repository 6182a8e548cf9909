// Where each person stands with the news at each minute, so that the film can show why it passed or
// didn't.
import ./clock { Minute, minutes_per_day }
import ./day { Person }
import ./spread { Spread, Telling }

pub type Standing = unaware | waiting | ready | forgotten

// The minutes from `first` to `last`, inclusive, in which a person's standing stays the same.
pub data Stretch { standing: Standing, first: Minute, last: Minute }

// Where a person stands once all of a minute's meetings are over.
pub fn at(spread: Spread, person: Person, now: Minute) -> Standing {
  hearings = spread.heard[person]
  count = hearings.partition_point(hearing => hearing.minute <= now)
  given(spread, person, now, hearings[..count])
}

// Where a person stands as a minute begins, before what they're told in it.
pub fn going_into(spread: Spread, person: Person, now: Minute) -> Standing {
  hearings = spread.heard[person]
  count = hearings.partition_point(hearing => hearing.minute < now)
  given(spread, person, now, hearings[..count])
}

fn given(spread: Spread, person: Person, now: Minute, heard_so_far: [Telling]) -> Standing {
  if spread.can_tell(person, now) { return :ready }

  if heard_so_far.last() is some(latest) {
    return if spread.rules.remembers(latest.minute, now) { :waiting } else { :forgotten }
  }

  if person == spread.rules.source and spread.rules.start <= now { :forgotten } else { :unaware }
}

// A person's whole day, in order.
pub fn stretches(spread: Spread, person: Person) -> List<Stretch> {
  var stretches = List<Stretch>()
  for minute in 0..minutes_per_day {
    standing = at(spread, person, minute)
    if edit stretches.last() is some(current) and current.standing == standing {
      current.last = minute
    } else {
      stretches.push(Stretch { standing, first: minute, last: minute })
    }
  }

  stretches
}
