import ../fixtures { from_a }
import ./agenda

fn captions(spread: Spread) -> List<Text> {
  slots = agenda.plan(spread.day, spread, none)
  schedule = Schedule { slots, first_minute: 0, last_minute: 60, begin: 0, pace: 1000 }
  List.filled_by(slots.size, position => of_beat(spread, schedule, position, :rumor))
}

test "each kind of meeting has its own caption" {
  day = "0:00 A, C; 0:01 B, C; 0:02 D, E; 0:03 A, C; 0:06 A, C; 0:30 B, C"
  spread = from_a(day, delay: 5, memory: 20)
  expect captions(spread) == [
    "00:00 · A passes it to C",
    "00:01 · C meets B, too soon to pass it on",
    "00:02 · D and E meet, but neither has it",
    "00:03 · A passes it to C, who has had it before",
    "00:06 · A and C both have it, and pass it to each other",
    "00:30 · C meets B, but has forgotten it",
  ]
}

test "a caption doesn't know of a later handshake in the same minute" {
  spread = from_a("0:00 A, E; 0:05 B, C; 0:05 C, E")
  expect captions(spread)[1] == "00:05 · B and C meet, but neither has it"
}

test "each kind of turn that a group has, and each wait, has its own caption" {
  day = "0:00 A, B, C; 0:00 B, D, E; 0:01 C, D, E; 0:02 A, B, C; 0:03-0:09 B, C, D; 0:07-0:09 A, B, C; 0:50 C, D, E"
  expect captions(from_a(day, delay: 5, memory: 20)) == [
    "00:00 · A passes it to B and C",
    "00:00 · B meets D and E, too soon to pass it on",
    "00:01 · C meets D and E, too soon to pass it on",
    "00:02 · A passes it to B and C, who have had it before",
    "00:03 · B meets C and D, too soon to pass it on",
    "00:03 to 00:05 · B, C and D stay together",
    "00:05 · B passes it to D, and reminds the rest",
    "00:05 to 00:07 · B, C and D stay together",
    "00:07 · A, B and C all have it, and pass it to each other",
    "00:07 to 00:09 · 2 meetings go on",
    "00:50 · C meets D and E, but has forgotten it",
  ]
  expect captions(from_a("0:00 B, C, D")) == ["00:00 · B, C and D meet, but none of them has it"]
}

test "a title is in the captions of its own meeting, and of no other" {
  expect captions(from_a("0:00 A, B; [Lab] 0:02-0:09 B, C; [Hi] 0:20 C, D", delay: 5)) == [
    "00:00 · A passes it to B",
    "00:02 · Lab · B meets C, too soon to pass it on",
    "00:02 to 00:05 · Lab · B and C stay together",
    "00:05 · Lab · B passes it to C",
    "00:05 to 00:09 · Lab · B and C stay together",
    "00:20 · Hi · C passes it to D",
  ]
}

test "a caption shortens a long title, and keeps a right-to-left one in its place" {
  (title, shown) = each(
    ("x".repeat(40), "x".repeat(40)),
    ("x".repeat(41), "x".repeat(39) + "…"),
    ("חוג", "\u{200e}חוג\u{200e}"),
  )
  expect captions(from_a("[{title}] 0:00 A, B")) == ["00:00 · {shown} · A passes it to B"]
}
