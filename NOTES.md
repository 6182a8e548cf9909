# Notes

## Open questions
None.

## Rules that must always hold
1. News passes only during a listed meeting, from someone who knows it at that time: they have
   waited out the delay, and haven't forgotten.
2. Every chain that's shown starts at the source, ends at its person and runs forward in time.
3. No chain could reach anyone sooner than reported, or reach anyone reported as not reached.
4. No whole meeting's loss would leave fewer people reached than the loss of the one that's named.
   That loss changes someone's arrival, and if none is named, then no single loss changes any.
5. The reported number reached equals the people lit in the last frame.
6. The order of the input lines, or of a meeting's names, changes nothing in the report or the film.
7. Arrivals and chains are exactly those of the same day written out as a handshake for every pair
   in every minute.
8. Giving a meeting a title changes no arrival, no chain, and not which meeting is named, even in a
   tie.
9. In the last frame, each arrow for news passed in the meeting that mattered most is seen in pink,
   on both the chart and the plaza.
10. The replay shows just one meeting as lost, and every other as held. News is never drawn along
    the lost meeting's line or through its crosses.

## Other rules
- A meeting has two or more people, and a minute or a span. A span leaves out its end, which may be
  24:00, and has to end after it starts. A handshake is a meeting of two people for one minute.
- In every minute of a meeting, each member who can tell the news tells all the others. If several
  tell someone in one minute, chains name the first of them by name.
- News never crosses two meetings in one minute, even with no delay.
- Someone can hear it again, and each hearing starts its own delay and its own memory. A stop that's
  later than that person's arrival is marked `(again)`, and the replay goes by its own arrivals.
- Someone who forgot is still reached, and stays lit. A token is copied, just as a rumor is.
- The source counts as reached, can tell at once with no delay, and forgets as anyone else does.
- A source who meets nobody starts at 00:00, unless `--at` is given. The replay keeps the same start.
- Heard at 09:00 with `--delay 10 --forget 30`, news can be retold from 09:10 through 09:29.
- People who can both tell remind each other when they meet.
- Among losses that leave equally few reached, the one that delays the rest by most minutes in all
  is named, then the earliest start, then the earliest end, then the first by its sorted names, where
  a list that runs out comes first. If no meeting is named, there's no replay.
- Lines with the same people and minutes are one meeting. Any others are separate, and may overlap.
  A meeting is lost whole, and every other one stays.
- A meeting has a title if any of its lines does. If they give several, it stays one meeting, and the
  first by character code is shown. Meetings that share a title stay separate.
- A title runs from a `[` that begins its line to the first `]`. Its spacing is tidied and its case is
  kept. It's a mistake if it's empty, unclosed or unprintable, or if no meeting follows it. Brackets
  anywhere else are part of a name.
- A name or a title needs something visible in it. Spaces, joiners, fillers, blank signs such as
  Braille's, and codes that Unicode 17 gives no character don't count, but may stand beside what does.
  A lone accent or a private-use character counts.
- The report gives a title only for the meeting that mattered most, and always in full.
- Names match whatever their case and spacing, and can't hold a comma or `#`. It's a mistake to name
  someone twice among the people or in one meeting, or to have a meeting with a stranger.
- A chain reads from left to right in any script. For that, a name in a script such as Hebrew or
  Arabic has an invisible mark (U+200E) on each side, in chains and in the report's tables.
- Lines end with LF or CR LF. Any other line break inside a line, even in a comment, is a mistake.
- A byte order mark is ignored at the start of any line, since sorting a file can move it.
- People are placed in the order of their names, by character code and ignoring case, so P10 comes
  before P2.
- Meetings in the same minute take turns on film, and a caption or a sign knows nothing of a later
  turn.
- Members stand together while their meeting lasts, apart from other meetings. Someone who is in two
  at once is at the one whose turn came last, and so is with the teller or the listener whenever news
  is shown passing.
- A meeting has a turn at its start, and in each minute when someone first hears the news there.
  Everyone who first hears it in one turn lights up together.
- A reminder in the middle of a meeting has no turn. It shows in the signs and the bars, and if it's
  on a chain it gets an arrow: on the chart at its minute, and on the plaza once the day is over.
- A title is in the caption of each of its meeting's turns, and stays beside the members while they
  stand together, even for a handshake. It covers nobody. The replay's heading and the last frame give
  the lost meeting's title.
- The film ends a title with "…" if it's over 40 columns, and sooner on the plaza if room is short.
- No cross on the replay's chart is on the row of someone who wasn't in the lost meeting. Members on
  neighboring rows share a cross between them, and any other member has one on their own row.
- On the chart, the lost meeting's line and crosses move sideways as little as will clear every held
  meeting and arrow, which on a full chart is past the end of the axis. Dotted lines then lead back
  to its time, where a gathering has dashed bands and a handshake has rings.
- On the plaza, the lost meeting's line runs around the edge, with a cross by each member's home.
- The clock never runs backward within a scene. Each first hearing is shown at its own minute, with a
  caption that says who tells whom. Only the film may shorten a list of names to "and 26 others".
- The film's length grows with the meetings and the first hearings, and not with minutes or pairs.
- A name, caption or heading that's too wide for its place is set smaller. Widths are Arial's, and
  estimates for other scripts. A much wider font, or a row of rare signs such as Ǆ, may not fit.
- A list of nothing but handshakes keeps the smaller lettering, and has no carpets or name tags.
- After the replay, the film comes back to the real day and stops there. Where the same teller tells
  the same listener twice, the plaza has room for one arrow, and pink wins.
- A day of 30 people and 100 meetings, with everyone together for six hours, takes a few seconds at
  most, film included. Huge days may be slow.
- The film is never saved over the list, whether that's named or redirected with `<`. A list that
  comes through a pipe can't be recognized.
- Any name for standard output, such as `-o /dev/stdout`, prints the film alone, as `-o -` does.
