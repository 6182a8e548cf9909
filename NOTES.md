# Notes

## Open questions
- **How long is a meeting?** The spec says only "when". Here it's a handshake: two people, in one
  minute of one day. A long talk or a group is written as several lines.
- **Can news cross two meetings in the same minute?** Here it can't, even with no delay. So a chain
  runs strictly forward, and meetings that tie need no order.
- **Can someone who forgot hear it again?** Here they can, and each hearing starts its own delay and
  its own memory. So a chain may pass through a person twice, and losing a meeting never helps.
- **Is someone who forgot still "reached"?** Here they are, and they stay lit.
- **Does a lucky token leave its giver?** The spec says that it spreads, so here it's copied just as
  a rumor is, and only the words and the picture differ.
- **Which frame is "the last", when there's a replay?** After the replay, the film comes back to the
  real day and stops there. The replay's own last frame shows the number reported for the replay.
- **May a name hold `#`?** Here `#` always starts a comment, so a line that ends with "Agent #7"
  names "Agent", with no warning. The alternative is to start a comment only at a `#` that begins
  a line or has a space after it.
- **How large can a day be?** The spec gives no size. A lecture's day takes no time, but the time
  can grow with the square of the meetings (README.md). Ruling that out needs a new way to find
  the meeting that mattered most, and new proofs.

## Rules that must always hold
1. News passes only during a listed meeting, from someone who knows it at that time: they have
   waited out the delay, and haven't forgotten.
2. Every chain that's shown starts at the source, ends at its person and runs forward in time.
3. No chain could reach anyone sooner than reported, or reach anyone reported as not reached.
4. No meeting's loss would leave fewer people reached than the loss of the one that's named. That
   loss changes someone's arrival, and if none is named, then no single loss changes any.
5. The reported number reached equals the people lit in the last frame.
6. The order of the input lines changes nothing in the report or the film.

## Other rules
- The source counts as reached, can tell at once with no delay, and forgets as anyone else does.
- A source who meets nobody starts at 00:00, unless `--at` is given. The replay keeps the same start.
- Heard at 09:00 with `--delay 10 --forget 30`, news can be retold from 09:10 through 09:29.
- Two people who can both tell remind each other when they meet.
- Among losses that leave equally few reached, the one that delays the rest by most minutes in all
  is named, then the earliest, then the first by name. If no meeting is named, there's no
  replay.
- A meeting that's listed twice is one meeting, and is lost as one.
- Names match whatever their case and spacing, and can't hold a comma or `#`. It's a mistake to name
  someone twice among the people, or to have a meeting with a stranger or with oneself.
- A chain reads from left to right in any script. For that, a name in a script such as Hebrew or
  Arabic has an invisible mark (U+200E) on each side, in chains and in the report's tables.
- Lines end with LF or CR LF. Any other line break inside a line, even in a comment, is a mistake.
- A byte order mark is ignored at the start of any line, since sorting a file can move it.
- People are placed in the order of their names, by character code and ignoring case, so P10 comes
  before P2.
- Meetings in the same minute take turns on film, and a caption or a sign knows nothing of a later
  turn.
- The film is never saved over the list, whether that's named or redirected with `<`. A list that
  comes through a pipe can't be recognized.
- Any name for standard output, such as `-o /dev/stdout`, prints the film alone, as `-o -` does.
