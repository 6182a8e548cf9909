#!/usr/bin/env python3
"""Plays the films that $PROGRAM makes of groups and meetings that last."""
import itertools
import math
import os
import random
import re
import subprocess

from checks import check_arrows, check_chart, check_held, check_outcome, check_tour, lit_people
from model import signs_after, tellings
from player import SVG, THE_END, Film, Frame, boxes, cuts, minute_of, numbers, of_class, spans
from program import clock, read_report

PACE = 2000
LONG_TITLE = "Field trip to the Natural History Museum and the river"


def run(names, meetings, rules, *options, titles={}):
    """Returns the report. Each meeting is a start, an end and its people in order."""
    source, start, delay, forget = rules
    lines = [f"people: {name}" for name in names]
    for meeting in meetings:
        first, end, people = meeting
        title = f"[{titles[meeting]}] " if meeting in titles else ""
        lines.append(f"{title}{clock(first)}-{clock(end)} {', '.join(people)}")
    options += ("--from", source, "--at", clock(start), "--delay", str(delay))
    options += () if forget is None else ("--forget", str(forget))
    return subprocess.check_output([os.environ["PROGRAM"], "-", *options],
                                   input="\n".join(lines), encoding="utf-8")


def written_out(meetings):
    return {(now, *pair) for start, end, people in meetings
            for now in range(start, end) for pair in itertools.combinations(people, 2)}


def is_handshake(meeting):
    start, end, people = meeting
    return end == start + 1 and len(people) == 2


def bands(meetings):
    return sorted((name, *meeting[:2]) for meeting in meetings if not is_handshake(meeting)
                  for name in meeting[2])


def strokes(meetings):
    return sorted((start, *pair) for start, _, people in meetings
                  for pair in itertools.pairwise(people))


def named_meeting(report):
    named = re.search(r"mattered most: (?:.*\()?(.*?) (?:at|from) (\d\d:\d\d)(?: to (\d\d:\d\d))?",
                      report)
    if named:
        start = minute_of(named[2])
        end = minute_of(named[3]) if named[3] else start + 1
        return start, end, tuple(re.split(", | and ", named[1]))


def parties(frame):
    """Returns who stands together, after checking that they're clear of everyone else."""
    groups = frame.carpets() + ([set(frame.hands())] if frame.hands() else [])
    places = {name: frame.place(name) for name in frame.people}
    for one, other in itertools.combinations(places, 2):
        is_together = any({one, other} <= group for group in groups)
        assert math.dist(places[one], places[other]) > (57 if is_together else 90), (one, other)
    for name, place in places.items():
        is_home = math.dist(place, frame.homes[name]) < 1
        assert sum(name in group for group in groups) == (not is_home)
    return groups


def is_title(shown, title):
    """Whether `shown` is the title, or the start of a long one. Either may be None."""
    is_cut = shown and title and len(title) > 10 and shown.endswith("…")
    return title.startswith(shown[:-1]) and len(shown) > 8 if is_cut else shown == title


def banners_of(frame, groups):
    """Returns the title beside each party, or None, after checking that none covers anyone."""
    places = {name: frame.place(name) for name in frame.people}
    shown = [None] * len(groups)
    for text, (left, top, right, bottom) in frame.banners():
        assert not any(left - 30 < x < right + 30 and top < y < bottom + 92
                       for x, y in places.values())
        gaps = {name: math.dist((x, y - 46), (min(max(x, left), right), (top + bottom) / 2))
                for name, (x, y) in places.items()}
        carpets = [at for at, box in enumerate(boxes(frame.plaza, "carpet"))
                   if box[0] < left and box[1] < top and right < box[2] and bottom < box[3]]
        assert carpets or max(gaps[name] for name in frame.hands()) < 100
        [at] = carpets or [len(groups) - 1]
        assert shown[at] is None
        shown[at] = text
    return shown


def check_company(frame, meetings, titles, now, has_all_begun):
    """Checks that each party is at a meeting under way, and that nobody in one is left at home."""
    groups = parties(frame)
    under_way = [meeting for meeting in meetings if meeting[0] <= now < meeting[1]]
    for group, shown in zip(groups, banners_of(frame, groups)):
        assert any(group <= set(meeting[2]) and is_title(shown, titles.get(meeting))
                   for meeting in under_way)
    for start, end, people in under_way:
        if start < now or (has_all_begun and end > start + 1):
            assert set(people) <= set().union(*groups)
    return groups


def check_turn(film, begin, meetings, titles, steps, table):
    """Checks that news hops only within a party, and lights up just those who first hear it."""
    greeting, parting = Frame(film, begin + 900), Frame(film, begin + PACE - 1)
    now = minute_of(greeting.caption()[:5])
    assert greeting.minute() == parting.minute() == now
    groups = check_company(greeting, meetings, titles, now, has_all_begun=False)
    assert parties(parting) == groups and parting.banners() == greeting.banners()
    title, story = re.fullmatch(r"\S+ · (?:(.*) · )?(.*)", greeting.caption()).groups()
    hops = greeting.hops()
    for teller, listener in hops:
        assert (now, teller, listener) in steps and teller in greeting.holders()
        assert any({teller, listener} <= group for group in groups)

    newcomers = sorted(lit_people(parting) - lit_people(greeting))
    assert newcomers == sorted({listener for _, listener in hops} - greeting.lit())
    for listener in newcomers:
        minute, teller, _ = table.chains[listener][-1]
        assert minute == now and (teller, listener) in hops
        told = re.fullmatch(rf"{teller} passes it to (.*?)(, and reminds the rest)?", story)
        shown, hidden = re.fullmatch(r"(.*?)(?: and (\d+) others)?", told[1]).groups()
        assert re.split(", | and ", shown) == newcomers[:len(newcomers) - int(hidden or 0)]
    shown = zip(groups, banners_of(greeting, groups))
    return [(now, group, (title, banner)) for group, banner in shown], newcomers


def check_wait(film, begin, meetings, titles, steps, rules):
    """Checks that while the clock runs, people stay in their meetings and their signs keep up."""
    first, end = map(minute_of, re.findall(r"\d\d:\d\d", Frame(film, begin).caption()))
    for now in {first, (first + end) // 2, end - 1}:
        frame = Frame(film, begin + 900 + 1100 * (now - first + 0.4) / (end - first))
        assert frame.minute() == now and not frame.hops()
        check_company(frame, meetings, titles, now, has_all_begun=True)
        assert frame.signs() == signs_after([step for step in steps if step[0] <= now], now, *rules)
    return range(first, end)


def check_playing(film, scene, meetings, titles, table, rules):
    [(begin, end)] = spans(scene.find(SVG + "set"))
    steps = tellings(written_out(meetings), *rules)
    turns, waited, heard = [], set(), []
    for time in range(int(begin) + 2 * PACE, int(end) - 2 * PACE, PACE):
        if re.match(r"\S+ to ", Frame(film, time).caption()):
            waited.update(check_wait(film, time, meetings, titles, steps, rules))
        else:
            seen, newcomers = check_turn(film, time, meetings, titles, steps, table)
            turns += seen
            heard += newcomers
    assert sorted(heard) == sorted(table.reached - {table.source})
    for meeting in meetings:
        assert any((now, group) == (meeting[0], set(meeting[2]))
                   and all(is_title(text, titles.get(meeting)) for text in texts)
                   for now, group, texts in turns)
    assert waited == {now for start, end, _ in meetings if end > start + 1
                      for now in range(start, end)}

    [line] = of_class(scene.iter(), "now")
    [sweep] = [group[0] for group in scene.iter(SVG + "g") if line in group]
    for readings in (numbers(sweep.get("keyTimes")), numbers(sweep.get("values"))[::2]):
        assert readings == sorted(readings), "the clock runs backward"

    frame = Frame(film, end - 1)
    assert not parties(frame) and not frame.banners()
    check_outcome(frame, table)
    check_arrows(frame, "link", table.steps)
    check_chart(frame, written_out(meetings), rules)


def check_last_frame(frame, meetings, tables, lost):
    check_outcome(frame, tables[0])
    check_arrows(frame, "link", tables[0].steps)
    assert frame.ringed() == tables[0].reached - tables[-1].reached
    assert frame.chart_bands("band") == bands(meetings)
    assert frame.chart_curves("meeting") == strokes(meetings)

    inside = written_out(lost)
    check_arrows(frame, "key", [(now, *pair) for now, *pair in tables[0].steps
                                if (now, *sorted(pair)) in inside])
    assert not frame.painted_over("key")
    assert frame.chart_bands("lost") == bands(lost)
    assert frame.carpets() == [{name} for name, *_ in bands(lost)]


def check_loss(film, meetings, lost):
    """Checks that the replay shows one meeting as lost, and every other as held."""
    check_held(film, film.scenes[2], strokes(meetings - lost))
    frame = Frame(film, cuts(film.scenes[2])[0])
    members = [name for *_, people in lost for name in people]
    assert frame.chart_bands("band") == bands(meetings - lost)
    assert frame.chart_bands("absent") == bands(lost)
    assert frame.lost_strokes() == strokes(lost)
    assert frame.crossed_rows() == set(members) and frame.crossed_homes() == members
    return frame


def watch(names, meetings, rules, titles={}):
    """Checks a day's report and film, and returns the film."""
    report = run(names, meetings, rules, "-o", "film.svg", titles=titles)
    handshakes = [(now, now + 1, tuple(pair)) for now, *pair in written_out(meetings)]
    assert report.split("\n\n")[:3] == run(names, handshakes, rules).split("\n\n")[:3]

    tables, _ = read_report(report)
    lost = {named_meeting(report)} - {None}
    film = Film("film.svg")
    check_playing(film, film.scenes[0], meetings, titles, tables[0], rules)
    if len(tables[0].reached) > 1:
        check_tour(film, film.scenes[1], tables[0])
    if lost:
        check_playing(film, film.scenes[2], meetings - lost, titles, tables[1], rules)
        frame = check_loss(film, meetings, lost)
        for title in [titles[meeting] for meeting in lost if meeting in titles]:
            heading = re.fullmatch(r"Replay, without (.*?) (at|from) \d.*", frame.text("heading"))
            verdict = re.search(r"most: (.*) \(", Frame(film, THE_END).caption())
            assert is_title(heading[1], title) and is_title(verdict[1], title)
    check_last_frame(Frame(film, THE_END), meetings, tables, lost)
    return film


def length(film):
    return spans(film.scenes[-1].find(SVG + "set"))[0][1]


def check_lettering(film, least=10.5):
    """Checks the size of each caption, name and title, in a picture that's 1280 wide."""
    def sizes(element, scale):
        zoom = re.search(r"scale\((.*?)\)", element.get("transform", ""))
        for child in element:
            yield from sizes(child, scale * float(zoom[1]) if zoom else scale)
        if element.get("class") in ("tag", "centered", "heading", "banner title centered"):
            yield element, scale * float(element.get("font-size"))

    for label, size in sizes(film.root, 1):
        is_on_plaza = label.text in film.rows or of_class([label], "banner")
        assert size >= (least if is_on_plaza else 13), (label.text, size)


def watch_random_day(rng, titles=()):
    names = "ABCDEFGH"[:rng.randint(2, 8)]
    first = rng.choice([0, 530, 1410])
    meetings = set()
    for _ in range(rng.randint(1, 10)):
        start = first + rng.randrange(30)
        end = min(start + rng.choice([1, rng.randint(1, 20)]), 1440)
        size = rng.choice([2, rng.randint(2, len(names))])
        meetings.add((start, end, tuple(sorted(rng.sample(names, size)))))
    forget = rng.choice([None, rng.randint(1, 15)])
    rules = rng.choice(names), first + rng.randrange(10), rng.randrange(6), forget
    titled = [meeting for meeting in sorted(meetings) if titles and rng.randrange(4)]
    watch(names, meetings, rules, {meeting: rng.choice(titles) for meeting in titled})


def watch_busy_replay(rng):
    """Checks just the replay's marks, on a day that's too long and crowded to play in full."""
    names = [f"P{number:02}" for number in range(rng.randint(3, 30))]
    meetings = set()
    for _ in range(rng.randint(20, 80)):
        start = rng.choice([540, rng.randrange(540, 1020)])
        length, size = rng.choice([(1, 2), (1, 2), (rng.randint(1, 90), rng.randint(2, 8))])
        people = rng.sample(names, min(size, len(names)))
        meetings.add((start, start + length, tuple(sorted(people))))
    rules = names[0], 540, rng.randrange(20), rng.choice([None, rng.randint(20, 200)])
    if lost := named_meeting(run(names, meetings, rules, "-o", "film.svg")):
        check_loss(Film("film.svg"), meetings, {lost})


for seed in range(100):
    print("seed", seed)
    watch_random_day(random.Random(seed))

for seed in range(100, 150):
    print("with titles, seed", seed)
    watch_random_day(random.Random(seed), ["Lunch", "Seminar", "Q&A <2>", "Lab, room 4", LONG_TITLE])

for seed in range(20):
    print("a busy replay, seed", seed)
    watch_busy_replay(random.Random(seed))

print("titles on a day of nothing but handshakes")
chats = {(540 + at, 541 + at, pair) for at, pair in enumerate(itertools.combinations("ABCDEF", 2))}
watch("ABCDEF", chats, ("A", 540, 0, None),
      dict(zip(sorted(chats)[1:], itertools.cycle(["Coffee", LONG_TITLE]))))

print("the lecturer's timetable takes under three minutes")
timetable = {(525, 526, "AB"), (530, 531, "AC"), (540, 590, "ABCDEF"), (540, 630, "GHIJK"),
             (560, 561, "DE"), (640, 660, "DF"), (675, 720, "EFGH"), (750, 800, "GHIJK"),
             (820, 821, "KL")}
timetable = {(start, end, tuple(people)) for start, end, people in timetable}
assert length(watch("ABCDEFGHIJKL", timetable, ("A", 525, 15, 120))) < 180_000

print("a lost meeting has outsiders between its members, on the narrowest rows")
letters = "ABCDEFGHIJKLMNOPQRSTUVWXYZ"
watch(letters, {(540, 543, tuple("ACEFIZ"))}, ("A", 540, 0, None))

print("held meetings share a lost one's start, its span or all of its people")
for held in [{(540, 541, "AB"), (540, 541, "CD")}, {(540, 590, "AB")}, {(540, 541, "AC")},
             {(530, 600, "BD"), (589, 590, "ABC")}]:
    for lost in [(540, 590, "ABCD"), (540, 590, "ABCDF")]:
        day = {(*span, tuple(people)) for *span, people in held | {lost, (600, 601, "BE")}}
        watch("ABCDEF", day, ("A", 540, 0, None))

print("a group of 30 stays readable, and takes no longer on film if it lasts all day")
crowd = tuple(f"Guest{number:02}" for number in range(30))
rules = crowd[7], 540, 0, None
film = watch(crowd, {(540, 543, crowd), (541, 542, crowd[:2])}, rules)
check_lettering(film)
run(crowd, {(540, 1440, crowd), (541, 542, crowd[:2])}, rules, "-o", "film.svg")
assert length(Film("film.svg")) == length(film)

print("and so do 15 pairs at once")
check_lettering(watch(crowd, {(540, 545, crowd[at:at + 2]) for at in range(0, 30, 2)}, rules))

print("and both do with long titles, though 15 of those take some room from the names")
trip = {(540, 543, crowd): LONG_TITLE}
check_lettering(watch(crowd, set(trip), rules, trip))
pairs = {(540, 545, crowd[at:at + 2]): LONG_TITLE for at in range(0, 30, 2)}
check_lettering(watch(crowd, set(pairs), rules, pairs), least=9.5)
