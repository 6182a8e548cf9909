import ../fixtures { from_a }

test "each kind of meeting has its own caption" {
  day = "0:00 A, C; 0:01 B, C; 0:02 D, E; 0:03 A, C; 0:06 A, C; 0:30 B, C"
  spread = from_a(day, delay: 5, memory: 20)
  expect spread.day.meetings.map(meeting => of_meeting(spread, meeting, :rumor)) == [
    "00:00 · A passes it to C",
    "00:01 · C meets B, too soon to pass it on",
    "00:02 · D and E meet, but neither has it",
    "00:03 · A passes it to C, who has had it before",
    "00:06 · A and C both have it, and pass it to each other",
    "00:30 · C meets B, but has forgotten it",
  ]
}

test "a caption doesn't know of a later handshake in the same minute" {
  spread = from_a("0:00 A, E; 0:05 B, C; 0:05 C, E")
  expect of_meeting(spread, Meeting.between(1, 2, 5), :rumor)
    == "00:05 · B and C meet, but neither has it"
}
