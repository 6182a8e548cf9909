# Reviews

## 2027-01-08, at 6a4a2f7

Two bugs, both in the film's lettering. No arrival, count or named meeting was found to be wrong.

### What was tried
- 8,748 random days of up to 30 people, with groups, spans, titles, repeats, delays, forgetting and
  odd starts. Arrivals, the named meeting, its replay and the number lit all matched a separate slow
  model. Shuffling the lines and a meeting's names changed no byte of the report or the film.
- Odd names and titles (markup, emoji, joiners, Hebrew, 200,000 letters), broken lines, extreme
  options, links, a full disk, closed streams, and the program's output as its input. Nothing
  panicked, and the films of the odd text were well-formed XML.
- Frames of a dozen films, looked at in Chromium. Lettering was measured there too.
- Large days. 30 people in 100 all-day meetings took 1 to 3 s. The slowest was the film of 300 pairs
  who all meet at once, at 19 s.

### Bugs

**1. With names in capitals, a caption runs off both sides of the picture.**

    people: AMANDA, MOHAMMED, HANNAH, OWEN, MEGAN, GORDON, NORMAN, WANDA
    9:00 AMANDA, MOHAMMED
    9:10 MOHAMMED, HANNAH
    9:20 HANNAH, OWEN
    9:30 OWEN, MEGAN
    9:40 MEGAN, GORDON
    9:50 GORDON, NORMAN
    10:00 NORMAN, WANDA

Run it with `--from Amanda -o film.svg`, and look at 35 s, in a 16:9 window.
- Right: the whole of Wanda's chain, from `AMANDA` to `WANDA 10:00`. Showing that chain is the point
  of the film, and README.md says that it reads well up to about 30 people.
- Seen: the source loses a letter, and the arrival time part of its last digit, so it starts
  `MANDA → MOHAMMED 09:00`. The caption runs from -14 to 1294, in a picture that's 1280 wide. With
  the same names in mixed case, it fits.

**2. At a gathering, name tags are printed over each other.**

    people: AMANDA, MOHAMMED, HANNAH, OWEN, MEGAN
    [FIELD TRIP TO THE MUSEUM OF MODERN ART] 9:00-9:30 AMANDA, MOHAMMED, HANNAH, OWEN
    10:00 OWEN, MEGAN

Run it with `--from Amanda -o film.svg`, and look at 5.9 s.
- Right: four separate names under four figures. The tags say who is at the meeting, and the plaza
  is almost empty.
- Seen: one run of letters, in which each name overlaps the next by 4 to 10 pixels of 1280.

It also happens in mixed case. In a meeting of `Emma, Mohammed, Muhammad, Omar, Wanda`, the first
three overlap by 2 to 3 pixels, and the tags read `EmmaMohammedMuhammadOmar Wanda`.

### For the owner to decide
1. **Should the plaza's crosses keep away from outsiders too?** The ticket asked only about the
   chart, which is now right. But with 20 people from Ana, Ben, Cai, Dev and Esi on, losing
   `9:00-9:30 Ana, Cai, Esi` puts the plaza's two crosses nearest to Ben and Dev. With 30 people and
   every second one in the meeting, all 14 crosses are right beside someone who wasn't in it.
2. **Should a `#` in a name cut the line without warning?** `people: Ana, Guest #1, Ben` with
   `9:00 Ana, Guest #1, Ben` is accepted, and reports "Reached 2 of 2 people". Ben is gone.
3. **Should two titles for the same people and minutes be a mistake?** This is the open question in
   NOTES.md. `[Maths] 9:00-9:30 Ana, Ben` with `[Physics] 9:00-9:30 Ana, Ben` reports that without
   Maths, 1 person misses out. Nothing says that Physics was dropped with it.
4. **Is it acceptable that a piped list can be overwritten?** `cat list | tmp/main - --from Ana -o list`
   replaces the list with the film, and exits with 0. NOTES.md names this gap, and README.md now does
   too.
5. **Should the plaza keep the end of a title that tells it from the others?** Of six meetings of
   four at 09:00, `Discussion group 1` to `6`, the first three are shown whole. The rest lose their
   numbers, and two of them both read `Discussion gr…`.
