#!/usr/bin/env python3
"""Plays the films that $PROGRAM makes of groups and meetings that last."""
import itertools
import math
import random
import re

from checks import check_replay_marks, is_list_of, is_title, lit_people, watch
from model import signs_after, tellings, written_out
from player import SVG, Film, Frame, boxes, minute_of, numbers, of_class, spans
from program import FILM, Day, Meeting, Report, run

PACE = 2000
LONG_TITLE = "Field trip to the Natural History Museum and the river"


def parties(frame):
    """Returns who stands together, after checking that they're clear of everyone else."""
    groups = frame.carpets() + ([set(frame.hands())] if frame.hands() else [])
    places = {name: frame.place(name) for name in frame.people}
    for one, other in itertools.combinations(places, 2):
        is_together = any({one, other} <= group for group in groups)
        assert math.dist(places[one], places[other]) > (57 if is_together else 90), (one, other)
    for name, place in places.items():
        is_home = math.dist(place, frame.homes[name]) < 1
        assert sum(name in group for group in groups) == (not is_home)
    return groups


def banners_of(frame, groups):
    """Returns the title beside each party, or None, after checking that none covers anyone."""
    places = {name: frame.place(name) for name in frame.people}
    shown = [None] * len(groups)
    for text, (left, top, right, bottom) in frame.banners():
        assert not any(left - 30 < x < right + 30 and top < y < bottom + 92
                       for x, y in places.values())
        gaps = {name: math.dist((x, y - 46), (min(max(x, left), right), (top + bottom) / 2))
                for name, (x, y) in places.items()}
        carpets = [at for at, box in enumerate(boxes(frame.plaza, "carpet"))
                   if box[0] < left and box[1] < top and right < box[2] and bottom < box[3]]
        assert carpets or max(gaps[name] for name in frame.hands()) < 100
        [at] = carpets or [len(groups) - 1]
        assert shown[at] is None
        shown[at] = text
    return shown


def check_company(frame, day, now, has_all_begun):
    """Checks that each party is at a meeting under way, and that nobody in one is left at home."""
    groups = parties(frame)
    under_way = [meeting for meeting in day.meetings if meeting.start <= now < meeting.end]
    for group, shown in zip(groups, banners_of(frame, groups)):
        assert any(group <= set(meeting.people) and is_title(shown, meeting.title)
                   for meeting in under_way)
    for meeting in under_way:
        if meeting.start < now or (has_all_begun and meeting.lasts()):
            assert set(meeting.people) <= set().union(*groups)
    return groups


def check_turn(film, begin, day, steps, table):
    """Checks that news hops only within a party, and lights up just those who first hear it."""
    greeting, parting = Frame(film, begin + 900), Frame(film, begin + PACE - 1)
    now = minute_of(greeting.caption()[:5])
    assert greeting.minute() == parting.minute() == now
    groups = check_company(greeting, day, now, has_all_begun=False)
    assert parties(parting) == groups and parting.banners() == greeting.banners()
    title, story = re.fullmatch(r"\S+ · (?:(.*) · )?(.*)", greeting.caption()).groups()
    hops = greeting.hops()
    for teller, listener in hops:
        assert (now, teller, listener) in steps and teller in greeting.holders()
        assert any({teller, listener} <= group for group in groups)

    newcomers = sorted(lit_people(parting) - lit_people(greeting))
    assert newcomers == sorted({listener for _, listener in hops} - greeting.lit())
    for listener in newcomers:
        minute, teller, _ = table.chains[listener][-1]
        assert minute == now and (teller, listener) in hops
        told = re.fullmatch(rf"{teller} passes it to (.*?)(, and reminds the rest)?", story)
        assert is_list_of(told[1], newcomers)
    shown = zip(groups, banners_of(greeting, groups))
    return [(now, group, (title, banner)) for group, banner in shown], newcomers


def check_wait(film, begin, day, steps):
    """Checks that while the clock runs, people stay in their meetings and their signs keep up."""
    first, end = map(minute_of, re.findall(r"\d\d:\d\d", Frame(film, begin).caption()))
    for now in {first, (first + end) // 2, end - 1}:
        frame = Frame(film, begin + 900 + 1100 * (now - first + 0.4) / (end - first))
        assert frame.minute() == now and not frame.hops()
        check_company(frame, day, now, has_all_begun=True)
        assert frame.signs() == signs_after(day, steps, now)
    return range(first, end)


def check_beats(film, scene, day, table):
    """Checks each turn and each wait, and that together they show every meeting in full."""
    [(begin, end)] = spans(scene.find(SVG + "set"))
    steps = tellings(day)
    turns, waited, heard = [], set(), []
    for time in range(int(begin) + 2 * PACE, int(end) - 2 * PACE, PACE):
        if re.match(r"\S+ to ", Frame(film, time).caption()):
            waited.update(check_wait(film, time, day, steps))
        else:
            seen, newcomers = check_turn(film, time, day, steps, table)
            turns += seen
            heard += newcomers
    assert sorted(heard) == sorted(table.reached - {table.source})
    for meeting in day.meetings:
        assert any((now, group) == (meeting.start, set(meeting.people))
                   and all(is_title(text, meeting.title) for text in texts)
                   for now, group, texts in turns)
    assert waited == {now for meeting in day.meetings if meeting.lasts()
                      for now in range(meeting.start, meeting.end)}

    [line] = of_class(scene.iter(), "now")
    [sweep] = [group[0] for group in scene.iter(SVG + "g") if line in group]
    for readings in (numbers(sweep.get("keyTimes")), numbers(sweep.get("values"))[::2]):
        assert readings == sorted(readings), "the clock runs backward"

    frame = Frame(film, end - 1)
    assert not parties(frame) and not frame.banners()


def watch_timetable(day):
    """Checks a day's film, and that its report is that of the day written out. Returns the film."""
    film, report = watch(day, check_beats)
    in_pairs = Report(run(day._replace(meetings=written_out(day.meetings)), out=None))
    assert report.paragraphs[:3] == in_pairs.paragraphs[:3]
    return film


def length(film):
    return spans(film.scenes[-1].find(SVG + "set"))[0][1]


def check_lettering(film, least=10.5):
    """Checks the size of each caption, name and title, in a picture that's 1280 wide."""
    def sizes(element, scale):
        zoom = re.search(r"scale\((.*?)\)", element.get("transform", ""))
        for child in element:
            yield from sizes(child, scale * float(zoom[1]) if zoom else scale)
        if element.get("class") in ("tag", "centered", "heading", "banner title centered"):
            yield element, scale * float(element.get("font-size"))

    for label, size in sizes(film.root, 1):
        is_on_plaza = label.text in film.rows or of_class([label], "banner")
        assert size >= (least if is_on_plaza else 13), (label.text, size)


def watch_random_day(rng, titles=()):
    names = "ABCDEFGH"[:rng.randint(2, 8)]
    first = rng.choice([0, 530, 1410])
    meetings = set()
    for _ in range(rng.randint(1, 10)):
        start = first + rng.randrange(30)
        end = min(start + rng.choice([1, rng.randint(1, 20)]), 1440)
        size = rng.choice([2, rng.randint(2, len(names))])
        meetings.add(Meeting(start, end, rng.sample(names, size)))
    forget = rng.choice([None, rng.randint(1, 15)])
    source, start, delay = rng.choice(names), first + rng.randrange(10), rng.randrange(6)
    for meeting in [meeting for meeting in sorted(meetings) if titles and rng.randrange(4)]:
        meetings.remove(meeting)
        meetings.add(meeting._replace(title=rng.choice(titles)))
    watch_timetable(Day(names, meetings, source, start, delay, forget))


def watch_busy_replay(rng):
    """Checks just the replay's marks, on a day that's too long and crowded to play in full."""
    names = [f"P{number:02}" for number in range(rng.randint(3, 30))]
    meetings = set()
    for _ in range(rng.randint(20, 80)):
        start = rng.choice([540, rng.randrange(540, 1020)])
        length, size = rng.choice([(1, 2), (1, 2), (rng.randint(1, 90), rng.randint(2, 8))])
        meetings.add(Meeting(start, start + length, rng.sample(names, min(size, len(names)))))
    day = Day(names, meetings, names[0], start=540, delay=rng.randrange(20),
              forget=rng.choice([None, rng.randint(20, 200)]))
    if lost := Report(run(day)).lost:
        check_replay_marks(Film(FILM), day, lost)


def timetable(*listed):
    return {Meeting(*meeting) for meeting in listed}


for seed in range(100):
    print("seed", seed)
    watch_random_day(random.Random(seed))

for seed in range(100, 150):
    print("with titles, seed", seed)
    watch_random_day(random.Random(seed), ["Lunch", "Seminar", "Q&A <2>", "Lab, room 4", LONG_TITLE])

for seed in range(20):
    print("a busy replay, seed", seed)
    watch_busy_replay(random.Random(seed))

print("titles on a day of nothing but handshakes")
titles = itertools.chain([None], itertools.cycle(["Coffee", LONG_TITLE]))
chats = {Meeting(540 + at, 541 + at, pair, next(titles))
         for at, pair in enumerate(itertools.combinations("ABCDEF", 2))}
watch_timetable(Day("ABCDEF", chats, "A", start=540))

print("the lecturer's timetable takes under three minutes")
lectures = timetable((525, 526, "AB"), (530, 531, "AC"), (540, 590, "ABCDEF"), (540, 630, "GHIJK"),
                     (560, 561, "DE"), (640, 660, "DF"), (675, 720, "EFGH"), (750, 800, "GHIJK"),
                     (820, 821, "KL"))
film = watch_timetable(Day("ABCDEFGHIJKL", lectures, "A", start=525, delay=15, forget=120))
assert length(film) < 180_000

print("a lost meeting has outsiders between its members, on the narrowest rows")
watch_timetable(Day("ABCDEFGHIJKLMNOPQRSTUVWXYZ", {Meeting(540, 543, "ACEFIZ")}, "A", start=540))

print("held meetings share a lost one's start, its span or all of its people")
for held in [[(540, 541, "AB"), (540, 541, "CD")], [(540, 590, "AB")], [(540, 541, "AC")],
             [(530, 600, "BD"), (589, 590, "ABC")]]:
    for lost in [(540, 590, "ABCD"), (540, 590, "ABCDF")]:
        watch_timetable(Day("ABCDEF", timetable(*held, lost, (600, 601, "BE")), "A", start=540))

crowd = [f"Guest{number:02}" for number in range(30)]


def crowded_day(*listed):
    return Day(crowd, timetable(*listed), crowd[7], start=540)


print("a group of 30 stays readable, and takes no longer on film if it lasts all day")
film = watch_timetable(crowded_day((540, 543, crowd), (541, 542, crowd[:2])))
check_lettering(film)
run(crowded_day((540, 1440, crowd), (541, 542, crowd[:2])))
assert length(Film(FILM)) == length(film)

print("and so do 15 pairs at once")
pairs = [crowd[at:at + 2] for at in range(0, 30, 2)]
check_lettering(watch_timetable(crowded_day(*[(540, 545, pair) for pair in pairs])))

print("and both do with long titles, though 15 of those take some room from the names")
check_lettering(watch_timetable(crowded_day((540, 543, crowd, LONG_TITLE))))
film = watch_timetable(crowded_day(*[(540, 545, pair, LONG_TITLE) for pair in pairs]))
check_lettering(film, least=9.5)
