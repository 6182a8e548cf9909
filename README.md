# Passed On by Handshake

Follows a rumor or a lucky token through a day of meetings. It prints the earliest chain to each
person and the one meeting that mattered most, and makes a film of it as an animated SVG.

    stet build
    tmp/main examples/campus.txt --from Ana --delay 15 --forget 120 -o tmp/campus.svg

Open tmp/campus.svg in a browser, and reload it to watch again. People walk to their meetings and
light up as the news reaches them, beside a chart of the day. Then the film highlights each chain,
replays the day without the meeting that mattered most, and stops on the end of the real day.

## The list

Name the people, and give each meeting a time and two names. Lines may come in any order, and `#`
starts a comment. Here Dev misses out, because Cai meets Dev before Cai has heard:

    $ printf 'people: Ana, Ben, Cai, Dev\n9:00 Ana, Ben\n9:10 Cai, Dev\n9:30 Ben, Cai\n' | tmp/main - --from Ana
    A rumor starts with Ana at 09:00.
    People can retell it after 1 minute, and never forget it.

    09:00  Ana  Ana
    09:00  Ben  Ana → Ben 09:00
    09:30  Cai  Ana → Ben 09:00 → Cai 09:30
    never  Dev

    Reached 3 of 4 people.

    The meeting that mattered most: Ana and Ben at 09:00. Without it, 2 people miss out.

    09:00  Ana  Ana
    never  Ben
    never  Cai
    never  Dev

    Reached 1 of 4 people in the replay.

| Option | Meaning | Default |
|-|-|-|
| `--from NAME` | who starts with the news | required |
| `--at TIME` | when they get it | their first meeting |
| `--delay MINUTES` | from hearing it until it can be retold | any later minute |
| `--forget MINUTES` | from hearing it until it's forgotten | never |
| `--news rumor` or `token` | the words and the picture | `rumor` |
| `-o FILE` | where to save the film, or `-` to print it in place of the report | no film |
| `--pace 1.5s` | how long each meeting takes on film, from 100ms to 1h | `2s` |

It exits with 1 for a mistake in the list, 2 for a wrong option or a file that can't be read, and 3
for output that can't be written. The film reads well up to about 30 people. There's no limit, and
1,000 people with 50,000 meetings take a few seconds.

## What's proved

These hold for the answers that are worked out, for any meetings, delay and memory:

- News passes only during a listed meeting, from someone who knows it at that time.
- The chain found for each person starts at the source, runs forward in time through listed
  meetings, keeps to the delay and the memory, and ends with that person's arrival.
- No chain reaches anyone sooner, or reaches someone who is counted as not reached.
- The number reached counts the source and everyone who is told, once each.
- The replay lacks just one listed meeting, and no meeting's loss would leave fewer people reached.
  If no meeting is named, then no single loss leaves anyone out.
- Losing a meeting never brings the news to someone new, or to anyone sooner.
- Reordering or repeating the meetings changes nobody's arrival.

The terms of these claims are in src/spread_spec.stet and src/replay_spec.stet.

## What's only tested

- Reading the list, printing the report, and that the program finishes without a panic.
- How ties for the meeting that mattered most are broken, against a model that tries every loss.
- All of the film: that the people lit in the last frame, and at the end of the replay, are those
  reported; that they light up at their handshakes; and that each highlight is a whole chain.
- That shuffling the lines leaves the report and the film the same, byte for byte.
