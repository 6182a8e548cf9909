// What a scene plays, in order. A meeting has a turn when it starts, and another in each later
// minute when someone first hears the news there. So its other minutes add nothing to the film.
import ../clock { Minute, minutes_per_day }
import ../day { Day, Meeting }
import ../spread { Spread }

pub type Action =
  | meet(Meeting)
  | skip(Meeting)  // the turn of the lost meeting, in which nobody sets off
  | wait           // the clock runs, while people stay in the meetings that last

// Once a slot is over, the day's clock shows its minute.
pub data Slot { minute: Int, action: Action }

data Turn { minute: Minute, meeting: Meeting }

// `listed` has the meetings of `spread`, and any that's lost.
pub fn plan(listed: Day, spread: Spread, lost: Meeting?) -> List<Slot> {
  var slots = List<Slot>(), ends = Set<Int>()
  for Turn { minute, meeting } in turns(listed, spread) {
    wait_until(minute, edit slots, edit ends)
    if meeting == lost {
      slots.push(Slot { minute, action: :skip(meeting) })
    } else {
      slots.push(Slot { minute, action: :meet(meeting) })
      if meeting.lasts() { ends.add(meeting.end) }
    }
  }

  wait_until(minutes_per_day, edit slots, edit ends)
  slots
}

// Runs the clock while any meeting lasts, and stops at each end on the way so that people can
// leave.
fn wait_until(minute: Int, edit slots: List<Slot>, edit ends: Set<Int>) {
  while ends.keys().min() is some(end) and slots[slots.size - 1].minute < minute {
    slots.push(Slot { minute: min(end, minute), action: :wait })
    if end <= minute { _ = ends.swap_remove(end) }
  }
}

fn turns(listed: Day, spread: Spread) -> List<Turn> {
  var turns = listed.meetings.map(meeting => Turn { minute: meeting.start, meeting })
  for person in 0..listed.names.size {
    step = spread.first_hearing(person) else continue
    meeting = spread.day.meetings.first_where(held => step.is_during(held))
      else panic("news passes only during a meeting")
    if meeting.start < step.minute { turns.push(Turn { minute: step.minute, meeting }) }
  }

  turns.sort_by(turn => (turn.minute, turn.meeting.rank()))
  turns.dedup()
  var ordered = List<Turn>()
  for tied in turns.chunks_by(turn => turn.minute) { ordered.append(in_order(tied, spread)) }
  ordered
}

// Of those who tell someone in one minute, a chain names the first by name, so that teller's turn
// has to come first. Handshakes are in such an order already.
fn in_order(tied: [Turn], spread: Spread) -> List<Turn> {
  if tied.all(turn => turn.meeting.is_handshake()) { return tied }
  tied.sorted_by(
    turn => spread.tellers(turn.meeting, turn.minute).first() else spread.day.names.size
  )
}
