# Passed On by Handshake

This command shows why the order of meetings matters. You give it some people and a list of who met
whom and when, and it follows a rumor or a lucky token through their day. It prints the earliest
chain to each person and the one meeting that mattered most, and it can make a film of the day as an
animated SVG.

## A first example

Build the program with `stet build`, which writes tmp/main. In this day, Dev misses out, because Cai
meets Dev before Cai has heard:

    $ printf 'people: Ana, Ben, Cai, Dev\n9:00 Ana, Ben\n9:10 Cai, Dev\n9:30 Ben, Cai\n' | tmp/main - --from Ana
    A rumor starts with Ana at 09:00.
    People can retell it after 1 minute, and never forget it.

    09:00  Ana  Ana
    09:00  Ben  Ana → Ben 09:00
    09:30  Cai  Ana → Ben 09:00 → Cai 09:30
    never  Dev

    Reached 3 of 4 people.

    The meeting that mattered most: Ana and Ben at 09:00. Without it, 2 people miss out.

    09:00  Ana  Ana
    never  Ben
    never  Cai
    never  Dev

    Reached 1 of 4 people in the replay.

## Making a film

This follows a longer day, and saves its film:

    tmp/main examples/campus.txt --from Ana --delay 15 --forget 120 -o tmp/campus.svg

Open tmp/campus.svg in a browser, and reload it to watch again. People walk to their meetings on a
round plaza and light up as the news reaches them, beside a chart of the day. Then the film
highlights each chain, replays the day without the meeting that mattered most, and stops on the end
of the real day.

For seminars and lunches, try examples/timetable.txt with the same options. Members stand together
under their meeting's title while it lasts, and the chart has a band for its span on each of their
rows.

In the replay, the lost meeting is a dashed pink line with crosses, around the plaza's edge and on
the chart. If a held meeting is in its way there, it moves aside, and dots lead back to its time.

## Writing the list

Name the people, and give each meeting a time or a span, and two names or more with commas between
them. The lines may come in any order, and `#` starts a comment.

    people: Ana, Ben, Cai
    8:45 Ana, Ben                        # a handshake, which takes one minute
    [Seminar] 9:00-9:50 Ana, Ben, Cai    # from 9:00 through 9:49

The clock has 24 hours, so `1:00` is at night, and one in the afternoon is `13:00`. A span has to
end after it starts, and may end at 24:00. Meetings may overlap, even for one person, but lines with
the same people and minutes are one meeting. Names match whatever their case and spacing.

In every minute of a meeting, each member who can tell the news tells all the others. A chain marks
a stop with `(again)` if that person had already been reached.

A meeting's line may begin with a title in square brackets. The film shows it, and the report gives
it if that meeting mattered most, as in `Seminar (Ana, Ben and Cai from 09:00 to 09:50)`. Meetings
may share a title, and stay separate.

Names and titles have to be printable, with something visible in them, and can't hold `#`. A line is
a mistake if its first `#` follows other text and has a digit, 0 to 9, straight after it, as in
`Guest #1`. Any other `#` starts a comment, as in `#first`, `# room #2` or a line that begins
`#9:00`.

## Options

Give the list's file name, or `-` to read it from standard input.

| Option | Meaning | Default |
|-|-|-|
| `--from NAME` | who starts with the news | required |
| `--at TIME` | when they get it | when their first meeting starts |
| `--delay MINUTES` | from hearing it until it can be retold | any later minute |
| `--forget MINUTES` | from hearing it until it's forgotten | never |
| `--news rumor` or `token` | the words and the picture | `rumor` |
| `-o FILE` | where to save the film, or `-` to print it in place of the report | no film |
| `--pace 1.5s` | how long each meeting or wait takes on film, from 100ms to 1h | `2s` |

The program exits with 1 for a mistake in the list, 2 for a wrong option or a file that can't be
read, and 3 for output that can't be written. A closed pipe ends it quietly, with 141.

## What's proved

These hold for any people, meetings and options, whenever the program gives an answer. The source is
the person who starts with the news, and someone's arrival is the first minute that they have it.

The proofs are about what the program works out. Reading each line and option, and putting the
answers into words and pictures, are only tested, except where a rule below says more.

A rule that compares two days takes the same source, start, delay and forgetting for both. The
replay keeps them. But if you delete the source's first meeting from the list yourself, give `--at`,
or the start may move and other people may be reached.

**The spread** (src/spread_spec.stet)
- News passes only during a listed meeting, from someone who knows it at that time.
- Each person's chain starts at the source, runs forward in time through listed meetings, allows for
  the delay and for forgetting, and ends with that person's arrival.
- No chain could reach anyone sooner, or reach someone who is counted as not reached.
- Arrivals and chains depend only on who is with whom in each minute. So repeating a meeting doesn't
  change them, nor does writing it out as a handshake for every pair in every minute.
- The number reached counts the source and everyone who is told, once each.
- Losing a meeting never brings the news to someone new, or to anyone sooner.

**The meeting that mattered most** (src/replay_spec.stet)
- The replay lacks just one listed meeting, for all its people and minutes, and that loss changes
  who is reached, or when.
- No other meeting's loss would leave fewer people reached, or as many with more minutes of waiting
  in all. Any tie after that is settled by the earliest start, the earliest end, and then the names.
- No meeting is named if, and only if, no single meeting's loss would change who is reached, or
  when.
- Titles change no arrival, no chain, and not which meeting is named, even in a tie.

**The list** (src/input_spec.stet, src/order.stet, src/day.stet)
- A list is accepted if, and only if, every line can be read, nobody is listed twice among the
  people, and each meeting names only listed people, once each.
- The day has all the people, meetings and titles that were read from the lines, and no others.
- A meeting has a title if any of its lines does. If they give several, it has the first by
  character code.
- Shuffling the lines doesn't change whether the list is accepted, or a byte of the report or the
  film. Shuffling the names within a line is only tested.

**The film** (src/film/film.stet, figures.stet and tour.stet)
- The last frame has one figure for each person. Those who are reached are given the lit color, and
  nobody else is.
- The number of lit figures is the number in the report's "Reached" line for the real day, and the
  number that the last frame is given to show. The replay's "Reached" line is only tested.
- Everyone who is reached, apart from the source, has a turn in the tour, which is the scene that
  highlights the chains one by one. The steps picked for their turn are exactly those of their
  chain.

## What's only tested

These have been tried on many days, but aren't proved. `stet test --scripts` runs the tests.

- Each line and option is read as described above, a mistake is reported with its line, and the
  program finishes without a panic.
- The report's tables, chains, counts and verdict agree with a slow model, which tries every chain
  and every loss.
- As the film plays, its people, captions, titles, arrows and chart agree with the list and the
  report. News passes only between people who stand together, and each lights up at the right
  minute.
- The replay shows just one meeting as lost, and its marks keep clear of those that are held. The
  last frame picks out that meeting, and the people who depend on it.
- The film plays in Chromium, where its lettering fits for up to 30 people, and a chain reads
  forward in any script. These tests are skipped if Chromium isn't installed.
- The film never runs into the report, or replaces a list that's named or redirected with `<`.
- A day of 30 people and 100 meetings takes a few seconds at most, film included, even if every
  meeting has everyone for six hours.

## Known limits

- A `#` with no digit after it cuts its line with no warning, so `C# Dev` is read as `C`.
- Turkish capitals don't match, so Işık and IŞIK are two different names.
- A list that comes through a pipe can't be recognized, so `-o` can replace the file that it came
  from.
- The film reads well up to about 30 people, though a name of more than eight letters or so, or six
  capitals, is then set small at its home. With 30 people and only handshakes, all of the plaza's
  names are tiny.
- Lettering is sized for Arial, and by estimates for other scripts. A much wider font, or a row of
  rare signs such as Ǆ, may not fit. No browser but Chromium has been tried.
- A long Hebrew title gets its "…" before its first word, and not where it was cut.
- The film can't always tell titles apart. Two may be cut to the same letters on a busy plaza, and
  the replay's heading doesn't say which is lost of two meetings with the same title and times.
- On a crowded chart, the lost meeting's crosses can land far from its time, and on a full one they
  go past the end of the axis.
- A day may be of any size, but it's replayed once for each meeting that's on an earliest chain. So
  1,000 people with 50,000 random handshakes take a few seconds, and some minutes if a short memory
  puts almost every one on a chain.
