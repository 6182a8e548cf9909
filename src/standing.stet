// Where each person stands with the news at each minute, so that the film can show why it passed or
// didn't.
import ./clock { Minute, minutes_per_day }
import ./day { Person }
import ./spread { Spread }

pub type Standing = unaware | waiting | ready | forgotten

// The minutes from `first` to `last`, inclusive, in which a person's standing stays the same.
pub data Stretch { standing: Standing, first: Minute, last: Minute }

pub fn at(spread: Spread, person: Person, now: Minute) -> Standing {
  if spread.can_tell(person, now) { return :ready }

  hearings = spread.heard[person]
  so_far = hearings[..hearings.partition_point(hearing => hearing.minute <= now)]
  if so_far.last() is some(latest) and spread.rules.remembers(latest.minute, now) {
    return :waiting
  }

  if spread.arrival(person) is some(minute) and minute <= now { :forgotten } else { :unaware }
}

// A person's whole day, in order.
pub fn stretches(spread: Spread, person: Person) -> List<Stretch> {
  var stretches = List<Stretch>()
  for minute in 0..minutes_per_day {
    standing = at(spread, person, minute)
    if edit stretches.last() is some(current) and current.standing == standing {
      current.last = minute
    } else {
      stretches.push(Stretch { standing, first: minute, last: minute })
    }
  }

  stretches
}
