# Reviews

## 2027-01-08, at 6a4a2f7

Two bugs, both in the film's lettering. No arrival, count or named meeting was found to be wrong.

### What was tried
- 8,748 random days of up to 30 people, with groups, spans, titles, repeats, delays, forgetting and
  odd starts. Arrivals, the named meeting, its replay and the number lit all matched a separate slow
  model. Shuffling the lines and a meeting's names changed no byte of the report or the film.
- Odd names and titles (markup, emoji, joiners, Hebrew, 200,000 letters), broken lines, extreme
  options, links, a full disk, closed streams, and the program's output as its input. Nothing
  panicked, and the films of the odd text were well-formed XML.
- Frames of a dozen films, looked at in Chromium. Lettering was measured there too.
- Large days. 30 people in 100 all-day meetings took 1 to 3 s. The slowest was the film of 300 pairs
  who all meet at once, at 19 s.

### Bugs

**1. With names in capitals, a caption runs off both sides of the picture.**

    people: AMANDA, MOHAMMED, HANNAH, OWEN, MEGAN, GORDON, NORMAN, WANDA
    9:00 AMANDA, MOHAMMED
    9:10 MOHAMMED, HANNAH
    9:20 HANNAH, OWEN
    9:30 OWEN, MEGAN
    9:40 MEGAN, GORDON
    9:50 GORDON, NORMAN
    10:00 NORMAN, WANDA

Run it with `--from Amanda -o film.svg`, and look at 35 s, in a 16:9 window.
- Right: the whole of Wanda's chain, from `AMANDA` to `WANDA 10:00`. Showing that chain is the point
  of the film, and README.md says that it reads well up to about 30 people.
- Seen: the source loses a letter, and the arrival time part of its last digit, so it starts
  `MANDA → MOHAMMED 09:00`. The caption runs from -14 to 1294, in a picture that's 1280 wide. With
  the same names in mixed case, it fits.

**2. At a gathering, name tags are printed over each other.**

    people: AMANDA, MOHAMMED, HANNAH, OWEN, MEGAN
    [FIELD TRIP TO THE MUSEUM OF MODERN ART] 9:00-9:30 AMANDA, MOHAMMED, HANNAH, OWEN
    10:00 OWEN, MEGAN

Run it with `--from Amanda -o film.svg`, and look at 5.9 s.
- Right: four separate names under four figures. The tags say who is at the meeting, and the plaza
  is almost empty.
- Seen: one run of letters, in which each name overlaps the next by 4 to 10 pixels of 1280.

It also happens in mixed case. In a meeting of `Emma, Mohammed, Muhammad, Omar, Wanda`, the first
three overlap by 2 to 3 pixels, and the tags read `EmmaMohammedMuhammadOmar Wanda`.

### For the owner to decide
1. **Should the plaza's crosses keep away from outsiders too?** The ticket asked only about the
   chart, which is now right. But with 20 people from Ana, Ben, Cai, Dev and Esi on, losing
   `9:00-9:30 Ana, Cai, Esi` puts the plaza's two crosses nearest to Ben and Dev. With 30 people and
   every second one in the meeting, all 14 crosses are right beside someone who wasn't in it.
2. **Should a `#` in a name cut the line without warning?** `people: Ana, Guest #1, Ben` with
   `9:00 Ana, Guest #1, Ben` is accepted, and reports "Reached 2 of 2 people". Ben is gone.
3. **Should two titles for the same people and minutes be a mistake?** This is the open question in
   NOTES.md. `[Maths] 9:00-9:30 Ana, Ben` with `[Physics] 9:00-9:30 Ana, Ben` reports that without
   Maths, 1 person misses out. Nothing says that Physics was dropped with it.
4. **Is it acceptable that a piped list can be overwritten?** `cat list | tmp/main - --from Ana -o list`
   replaces the list with the film, and exits with 0. NOTES.md names this gap, and README.md now does
   too.
5. **Should the plaza keep the end of a title that tells it from the others?** Of six meetings of
   four at 09:00, `Discussion group 1` to `6`, the first three are shown whole. The rest lose their
   numbers, and two of them both read `Discussion gr…`.

## 2027-01-08, a second look, at 2977e6e

Three small bugs, all in what the film draws. None changes an arrival, a count or the named meeting.
The code is the same as in the review above, so its bugs and questions still stand.

### What was tried
- The replay and the last frame in Chromium, where two meetings share people, a start or a title.
- The ticket's promise about old lists. On 1,500 random days without titles, some with brackets in
  names, the report and the film were the same as at ddff5e2, apart from the crosses.
- The signs, the count and who lights up, at 13,256 turns of 2,000 days with overlapping gatherings
  and short memories, replays included. They agreed with a separate model and with the captions.
- Both examples played live in Chromium, where the tests only pause and seek. Of about 390 moments,
  all matched the paused film, except that the first walk starts up to 0.1 s late.
- Every Unicode character in a name. Each was refused or gave well-formed XML.
- Appending the film to a file through each name for standard output, and saving over a private
  file. Nothing was lost, and the file stayed private.
- Films of a lecture of 2,000, a school of 600, and 1,000 people with 50,000 handshakes. The slowest
  took 5 s.

### Bugs

**1. The replay crosses out meetings that still take place, and the news runs through a cross.**

    people: Ana, Ben, Cai, Dev, Esi
    [Seminar] 9:00-9:50 Ana, Ben, Cai, Dev
    9:00 Ana, Ben
    9:00 Cai, Dev
    10:00 Ben, Esi

Run it with `--from Ana -o film.svg`, and look at the chart at 41 s, the end of the replay.
- Right: only the Seminar is shown as lost, and both handshakes at 09:00 are shown as held. NOTES.md
  says that "every other one stays", and the replay's captions play them both.
- Seen: Cai and Dev's handshake is gone, and a dashed line with a cross is in its place. Ana's arrow
  to Ben at 09:00 goes through the middle of another cross, as it does on the plaza. So the news
  seems to pass in a meeting that didn't happen.

**2. In the last frame, the plaza can lack its mark for the meeting that mattered most.**

    people: Ana, Ben, Cai, Dev, Esi, Finn
    9:00 Ana, Ben
    9:05 Ben, Cai
    9:06 Ben, Dev
    9:08 Ana, Esi
    9:12 Ana, Esi
    9:20 Ana, Ben
    9:25 Ben, Finn

Run it with `--from Ana --forget 10 -o film.svg`, and look at the last frame.
- Right: a pink arrow from Ana to Ben, since their meeting at 09:00 is the one that's named. The
  legend has pink for "mattered most", and README.md says that the last frame picks it out.
- Seen: every arrow on the plaza is yellow, including Ana's to Ben. The chart and the caption are
  right.

**3. A long Hebrew title gets its "…" before its first word.**

    people: Ana, Ben, Cai, Dev
    [סמינר מחקר בכימיה כללית לתלמידי שנה ראשונה ושנייה] 9:00-9:50 Ana, Ben, Cai

Run it with `--from Ana -o film.svg`, and look at 5.9 s.
- Right: the "…" on the left, where the title was cut. NOTES.md says that the film ends it with "…".
- Seen: it's on the right, both on the plaza and in the caption. So the title seems to have lost its
  beginning, and it stops in the middle of a word with no mark.

### For the owner to decide
1. **Should `1:00` for one in the afternoon get a warning?** With `11:00 Ana, Ben` and
   `1:00 Ben, Cai`, the report says `never  Cai`, and nowhere shows that it took that meeting to be at
   night. Neither README.md nor the help says outright that the clock has 24 hours.
2. **Should the replay's heading say which Lunch is lost?** Take `[Lunch] 12:00-13:00 Ana, Ben, Cai`
   and `[Lunch] 12:00-13:00 Dev, Esi`, from Ana. The heading reads "Replay, without Lunch from 12:00
   to 13:00", while a Lunch for just that hour goes on in the middle of the plaza.
3. **Is the plaza's smallest lettering large enough for a class?** NOTES.md and README.md name both
   of these gaps. With 30 people and only handshakes, names are 7 pixels high in a picture of 720,
   and arrival times are 6. One gathering makes them 12 and 8, but even then `Alexandra Papadopoulos`
   is 4.5 at her home.
4. **Should Turkish capitals match?** NOTES.md says that names match whatever their case, but with
   `people: Ana, Işık`, the line `9:00 Ana, IŞIK` is refused for naming a stranger.
