# Passed On by Handshake

Follows a rumor or a lucky token through a day of meetings. It prints the earliest chain to each
person and the one meeting that mattered most, and makes a film of it as an animated SVG.

    stet build
    tmp/main examples/campus.txt --from Ana --delay 15 --forget 120 -o tmp/campus.svg

Open tmp/campus.svg in a browser, and reload it to watch again. People walk to their meetings and
light up as the news reaches them, beside a chart of the day. Then the film highlights each chain,
replays the day without the meeting that mattered most, and stops on the end of the real day.

In the replay, the lost meeting is a dashed pink line with crosses, around the plaza's edge and on
the chart. If a held meeting is in its way there, it moves aside, and dots lead back to its time.

For seminars and lunches, try examples/timetable.txt with the same options. Members stand together
under their meeting's title while it lasts, and the chart has a band for its span on each of their
rows.

## The list

Name the people, and give each meeting a time or a span, and two names or more. Lines may come in any
order, and `#` starts a comment.

    people: Ana, Ben, Cai
    8:45 Ana, Ben                        # a handshake, which takes one minute
    [Seminar] 9:00-9:50 Ana, Ben, Cai    # from 9:00 through 9:49

Names and titles can't hold `#`. A line is a mistake if its first `#` follows other text and has a
digit, 0 to 9, straight after it, as in `Guest #1`. Any other `#` starts a comment, as in `#first`,
`# room #2` or a line that begins `#9:00`. So `C# Dev` is still cut to `C`, with no warning, and the
rest of its line is lost. A name or a title with nothing visible in it is a mistake too.

A meeting's line may begin with a title in square brackets, which can hold any printable text but `]`
and `#`. The film shows it, and the report gives it if that meeting mattered most, as in
`Seminar (Ana, Ben and Cai from 09:00 to 09:50)`. Meetings may share a title, and stay separate.

A span may end at 24:00, and meetings may overlap, even for one person. In every minute of a meeting,
each member who can tell the news tells all the others. A chain marks a stop with `(again)` if that
person had already been reached.

Here Dev misses out, because Cai meets Dev before Cai has heard:

    $ printf 'people: Ana, Ben, Cai, Dev\n9:00 Ana, Ben\n9:10 Cai, Dev\n9:30 Ben, Cai\n' | tmp/main - --from Ana
    A rumor starts with Ana at 09:00.
    People can retell it after 1 minute, and never forget it.

    09:00  Ana  Ana
    09:00  Ben  Ana → Ben 09:00
    09:30  Cai  Ana → Ben 09:00 → Cai 09:30
    never  Dev

    Reached 3 of 4 people.

    The meeting that mattered most: Ana and Ben at 09:00. Without it, 2 people miss out.

    09:00  Ana  Ana
    never  Ben
    never  Cai
    never  Dev

    Reached 1 of 4 people in the replay.

| Option | Meaning | Default |
|-|-|-|
| `--from NAME` | who starts with the news | required |
| `--at TIME` | when they get it | when their first meeting starts |
| `--delay MINUTES` | from hearing it until it can be retold | any later minute |
| `--forget MINUTES` | from hearing it until it's forgotten | never |
| `--news rumor` or `token` | the words and the picture | `rumor` |
| `-o FILE` | where to save the film, or `-` to print it in place of the report | no film |
| `--pace 1.5s` | how long each meeting or wait takes on film, from 100ms to 1h | `2s` |

It exits with 1 for a mistake in the list, 2 for a wrong option or a file that can't be read, and 3
for output that can't be written. A closed pipe ends it quietly, with 141.

The film reads well up to about 30 people, though a name of more than eight letters or so, or six
capitals, is then set small at its home. 30 people and 100 meetings take a second or so, even if
every meeting has everyone all day. There's no limit, but the day is replayed once for each meeting
that's on an earliest chain. So 1,000 people with 50,000 random handshakes take a few seconds, and
some minutes if a short memory puts almost every one on a chain.

## What's proved

These hold for any people, meetings and options, whenever the program gives an answer. The source is
the person who starts with the news, and someone's arrival is the first minute that they have it.

The proofs are about what the program works out. Reading each line and option, and putting the
answers into words and pictures, are only tested, except where a rule below says more.

A rule that compares two days takes the same source, start, delay and forgetting for both. The replay
keeps them. But if you delete the source's first meeting from the list yourself, give `--at`, or the
start may move and other people may be reached.

**The spread** (src/spread_spec.stet)
- News passes only during a listed meeting, from someone who knows it at that time.
- Each person's chain starts at the source, runs forward in time through listed meetings, allows for
  the delay and for forgetting, and ends with that person's arrival.
- No chain could reach anyone sooner, or reach someone who is counted as not reached.
- Arrivals and chains depend only on who is with whom in each minute. So repeating a meeting doesn't
  change them, nor does writing it out as a handshake for every pair in every minute.
- The number reached counts the source and everyone who is told, once each.
- Losing a meeting never brings the news to someone new, or to anyone sooner.

**The meeting that mattered most** (src/replay_spec.stet)
- The replay lacks just one listed meeting, for all its people and minutes, and that loss changes who
  is reached, or when.
- No other meeting's loss would leave fewer people reached, or as many with more minutes of waiting
  in all. Any tie after that is settled by the earliest start, the earliest end, and then the names.
- No meeting is named if, and only if, no single meeting's loss would change who is reached, or when.
- Titles change no arrival, no chain, and not which meeting is named, even in a tie.

**The list** (src/input_spec.stet, src/order.stet, src/day.stet)
- A list is accepted if, and only if, every line can be read, nobody is listed twice among the people,
  and each meeting names only listed people, once each.
- The day has all the people, meetings and titles that were read from the lines, and no others.
- A meeting has a title if any of its lines does. If they give several, it has the first by
  character code.
- Shuffling the lines doesn't change whether the list is accepted, or a byte of the report or the
  film. Shuffling the names within a line is only tested.

**The film** (src/film/film.stet, figures.stet and tour.stet)
- The last frame has one figure for each person. Those who are reached are given the lit color, and
  nobody else is.
- The number of lit figures is the number in the report's "Reached" line for the real day, and the
  number that the last frame is given to show. The replay's "Reached" line is only tested.
- Everyone who is reached, apart from the source, has a turn in the tour, which is the scene that
  highlights the chains one by one. The steps picked for their turn are exactly those of their chain.

## What's only tested

- Reading a line and the options, and that the program finishes without a panic.
- Saving the film, and that it never replaces the list or runs into the report (test/files.sh). A
  list that comes through a pipe can't be recognized, so `-o` can replace that one.
- The time that a full timetable takes (test/large.sh).
- The report's text. Its tables, chains, counts and verdict are read back, and compared with a slow
  model that tries every chain and every loss.
- What the film shows as it plays. test/handshakes.py plays saved films of about 150 days, with a small
  player of its own, and checks that:
  - each turn of the tour has just that person's arrows, from teller to listener, on both the plaza
    and the chart;
  - on a day of handshakes, each is played once, and the replay has none for the lost one;
  - news hops, and people light up, only in the handshakes where the rules say so;
  - the captions and the signs over people's heads follow from the handshakes shown so far;
  - the chart has every meeting, and bars for just the minutes when each person has the news;
  - each scene ends with the people lit and the arrival times that the report gives, and the last
    frame picks out the meeting that's named and the people who depend on it, with no yellow arrow
    over a pink one.
- The same for groups and spans. test/timetables.py plays about 100 such days, and checks that:
  - members stand together while their meeting lasts, and apart from everyone else;
  - news hops only between people who stand together, and each first hearing is shown at its own
    minute, with a caption that says who tells whom;
  - the clock never runs backward, and a longer meeting makes no longer a film;
  - the chart has each meeting's people and span, and all of the lost meeting is picked out;
  - captions and names keep a readable size for a group of 30.
- Titles on film, on about 50 more days. Each is in the caption when its meeting starts, and beside
  the members while they stand together, without covering anyone. The replay's heading and the last
  frame give the lost meeting's.
- That the replay shows just the lost meeting as lost, on those days and on 20 crowded ones. Its
  crosses are on its people's rows and by their homes, and no others'. No cross touches an arrow or a
  held meeting, and no dashed line runs along one.
- That in Chromium, for up to 30 people, captions and headings fit the picture, the chart's names fit
  its panel, and names on the plaza have gaps between them. The names are in any case, and take in
  every letter of everyday Latin, Greek and Cyrillic.
- That a browser shows the same as that player, at moments throughout four films, that titles in wide
  letters touch no figure or name, and that a chain reads forward in any script. test/browser.py uses
  Chromium, and is skipped if that isn't installed. No other browser has been tried.
