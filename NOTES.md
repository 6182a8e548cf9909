# Notes

## Open questions
None.

## Rules that must always hold
1. News passes only during a listed meeting, from someone who knows it at that time: they have
   waited out the delay, and haven't forgotten.
2. Every chain that's shown starts at the source, ends at its person and runs forward in time.
3. No chain could reach anyone sooner than reported, or reach anyone reported as not reached.
4. No whole meeting's loss would leave fewer people reached than the loss of the one that's named.
   That loss changes someone's arrival, and if none is named, then no single loss changes any.
5. The reported number reached equals the people lit in the last frame.
6. The order of the input lines, or of a meeting's names, changes nothing in the report or the film.
7. Arrivals and chains are exactly those of the same day written out as a handshake for every pair
   in every minute.
8. Giving a meeting a title changes no arrival, no chain, and not which meeting is named, even in a
   tie.
9. In the last frame, each arrow for news passed in the meeting that mattered most is seen in pink,
   on both the chart and the plaza.
10. The replay shows just one meeting as lost, and every other as held. News is never drawn along
    the lost meeting's line or through its crosses.

## Other rules

### The news
- Heard at 09:00 with `--delay 10 --forget 30`, news can be retold from 09:10 through 09:29. Even
  with no delay, it never crosses two meetings in one minute.
- Each hearing starts its own delay and its own memory, so people who can both tell keep reminding
  each other. Someone who forgot is still reached, and stays lit. A token is copied, just as a rumor
  is.
- The source can tell at once with no delay, and forgets as anyone else does. A source who meets
  nobody starts at 00:00, unless `--at` is given.
- If several tell someone in one minute, chains name the first of them by name.
- People go in the order of their names, by character code and ignoring case, so P10 comes before
  P2. When a tie between losses comes down to their sorted names, a list that runs out comes first.
- If no meeting is named, there's no replay. A replay marks `(again)` by its own arrivals.

### The list
- Lines end with LF or CR LF. Any other line break inside a line, even in a comment, is a mistake. A
  byte order mark is ignored at the start of any line, since sorting a file can move it.
- A title runs from a `[` that begins its line to the first `]`. Its spacing is tidied and its case
  is kept. It's a mistake if it's unclosed, or if no meeting follows it. Brackets anywhere else are
  part of a name.
- Spaces, joiners, fillers, blank signs such as Braille's, and codes that Unicode 17 gives no
  character don't count as visible, but may stand beside what does. A lone accent or a private-use
  character counts.

### The output
- Any name for standard output, such as `-o /dev/stdout`, prints the film alone, as `-o -` does.
- A name in a script such as Hebrew or Arabic has an invisible mark (U+200E) on each side, in chains
  and in the report's tables, so that a chain reads from left to right.
- The report gives names and titles in full. The film may shorten a list of names to "and 26
  others". It cuts a title with "…" if it's over 40 columns, and sooner on the plaza if room is
  short. Any other lettering that's too wide for its place is set smaller.

### The film
- A meeting has a turn at its start, and in each minute when someone first hears the news there. So
  the film's length grows with the meetings and the first hearings, and not with minutes or pairs.
- Everyone who first hears it in one turn lights up together, with a caption that says who tells
  whom.
- The clock never runs backward within a scene. Meetings in the same minute take turns, and a
  caption or a sign knows nothing of a later turn.
- Meetings stand apart from each other. Someone who is in two at once is at the one whose turn came
  last, and so is with the teller or the listener whenever news is shown passing.
- A reminder in the middle of a meeting has no turn. It shows in the signs and the bars, and if it's
  on a chain it gets an arrow: on the chart at its minute, and on the plaza once the day is over.
- Where the same teller tells the same listener twice, the plaza has room for one arrow, and pink
  wins.
- A title is in the caption of each of its meeting's turns, and stays beside the members while they
  stand together, even for a handshake. It covers nobody. The replay's heading and the last frame
  give the lost meeting's title.
- A day with any meeting that's larger or longer than a handshake has carpets, name tags and larger
  lettering on the plaza. A day of nothing but handshakes has none of those.
- The lost meeting has a cross by each member's home on the plaza. On the chart, members on
  neighboring rows share a cross between them, any other member has one on their own row, and no
  outsider's row has one.
- On the chart, its line and crosses move sideways as little as will clear every held meeting and
  arrow. The dots lead back to dashed bands for a gathering, or to rings for a handshake.
