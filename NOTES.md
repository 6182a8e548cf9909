# Notes

## Open questions
- **How long is a meeting?** The spec says only "when". Here it's a handshake: two people, in one
  minute of one day. A long talk or a group is written as several lines.
- **Can news cross two meetings in the same minute?** Here it can't, even with no delay. So a chain
  runs strictly forward, and meetings that tie need no order.
- **Can someone who forgot hear it again?** Here they can, and each hearing starts its own delay and
  its own memory. So a chain may pass through a person twice, and losing a meeting never helps.
- **Is someone who forgot still "reached"?** Here they are, and they stay lit.
- **Does a lucky token leave its giver?** The spec says that it spreads, so here it's copied just as
  a rumor is, and only the words and the picture differ.
- **Which frame is "the last", when there's a replay?** After the replay, the film comes back to the
  real day and stops there. The replay's own last frame shows the number reported for the replay.

## Rules that must always hold
1. News passes only during a listed meeting, from someone who knows it at that time: they have
   waited out the delay, and haven't forgotten.
2. Every chain that's shown starts at the source, ends at its person and runs forward in time.
3. No chain could reach anyone sooner than reported, or reach anyone reported as not reached.
4. No meeting's loss would leave fewer people reached than the loss of the one that's named.
5. The reported number reached equals the people lit in the last frame.
6. The order of the input lines changes nothing in the report or the film.
