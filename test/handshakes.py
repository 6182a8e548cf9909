#!/usr/bin/env python3
"""Plays the films that $PROGRAM makes of handshakes, and compares them with its reports."""
import itertools
import math
import random
import re

from checks import check_loss, lit_people, watch
from model import settled, signs_after, tellings
from player import SVG, Frame, arm_gestures, cuts, minute_of, spans
from program import Day, clock, handshake

PACES = {"100ms": 100, "333ms": 333, "2s": 2000, "1h": 3_600_000}


def check_story(frame):
    """Checks that as two people take hands, the caption says what the audience can see of them."""
    signs = frame.signs()
    truths = []
    for one, other in itertools.permutations(frame.hands()):
        match signs.get(one), signs.get(other):
            case "#rumor", "#rumor":
                truths.append(f"{one} and {other} both have it, and pass it to each other")
            case "#rumor", _:
                again = ", who has had it before" if other in frame.lit() else ""
                truths.append(f"{one} passes it to {other}{again}")
            case "#waiting", "#waiting" | "#forgotten" | None:
                truths.append(f"{one} meets {other}, too soon to pass it on")
            case "#forgotten", "#forgotten" | None:
                truths.append(f"{one} meets {other}, but has forgotten it")
            case None, None:
                truths.append(f"{one} and {other} meet, but neither has it")
    assert frame.caption().split(" · ")[1] in truths, (frame.caption(), signs)


def check_pace(scene, pace):
    starts = sorted({begin for gesture in arm_gestures(scene) for begin, _ in spans(gesture)})
    assert all(later - earlier == PACES[pace] for earlier, later in zip(starts, starts[1:]))


def check_lighting(film, scene, day, table):
    """Checks that people light up one handshake at a time, at the minutes that are reported."""
    [(begin, _)] = spans(scene.find(SVG + "set"))
    lightings = scene.findall(f".//{SVG}set[@attributeName='color']")
    before = set()
    for time in sorted({begin} | {spans(change)[0][0] for change in lightings}):
        frame = Frame(film, time)
        lit = lit_people(frame)
        for listener in lit - before - {table.source}:
            caption = re.fullmatch(rf"(\S+) · (\w+) passes it to {listener}", frame.caption())
            when, teller = caption.groups()
            assert teller in before
            assert handshake(minute_of(when), teller, listener) in day.meetings
            assert frame.hands().keys() == {teller, listener}
            assert frame.minute() == table.arrivals[listener]
        before = lit


def check_handshakes(film, scene, day):
    """Checks that each meeting has one handshake, and that news passes in just the right ones."""
    steps = tellings(day)
    handshakes = sorted({span for gesture in arm_gestures(scene) for span in spans(gesture)})
    shaken, passed = [], []
    for begin, end in handshakes:
        greeting, parting = Frame(film, begin), Frame(film, end - 1)
        for frame in (greeting, parting):
            (one, hand), (other, other_hand) = sorted(frame.hands().items())
            assert math.dist(hand, other_hand) < 1
            assert frame.caption().startswith(clock(frame.minute()))
        shaken.append(handshake(greeting.minute(), one, other))
        hops = greeting.hops()
        assert {teller for teller, _ in hops} == greeting.holders() & {one, other}

        # The signs and the caption follow from what has been shown so far, and from nothing later.
        check_story(greeting)
        assert greeting.signs() == signs_after(day, passed, greeting.minute())
        passed += [(greeting.minute(), *hop) for hop in hops]
        assert parting.signs() == signs_after(day, passed, greeting.minute())
    assert shaken == sorted(day.meetings)
    assert sorted(passed) == sorted(steps)

    # No news flies between the handshakes.
    assert len(scene.findall(f".//{SVG}use/{SVG}animateTransform")) == len(steps)


def check_beats(film, scene, day, table):
    check_lighting(film, scene, day, table)
    check_handshakes(film, scene, day)


def check_lost_turn(film, day, lost):
    """Checks that the lost handshake stays struck out, and that in its turn nobody meets."""
    frames = [Frame(film, time) for time in cuts(film.scenes[2])]
    for frame in frames:
        check_loss(frame, day, lost)

    caption = f"{clock(lost.start)} · This time, {' and '.join(lost.people)} don't meet"
    turn = [frame for frame in frames if frame.caption() == caption]
    assert turn and not any(frame.hands() or frame.hops() for frame in turn)
    assert all(math.dist(turn[-1].place(name), home) < 1 for name, home in turn[-1].homes.items())


def watch_handshakes(day, pace="2s"):
    film, report = watch(day, check_beats, "--pace", pace)
    check_pace(film.scenes[0], pace)
    if report.lost:
        check_lost_turn(film, settled(day), report.lost)


def watch_random_day(rng):
    names = list("ABCDEFGH"[:rng.randint(2, 8)])
    first = rng.choice([0, 530, 1410])
    meetings = [handshake(first + rng.randrange(30), *rng.sample(names, 2))
                for _ in range(rng.randrange(30))]
    day = Day(names, meetings, source=rng.choice(names), delay=rng.randrange(4),
              forget=rng.choice([None, rng.randint(1, 15)]),
              start=rng.choice([None, first + rng.randrange(10)]))
    watch_handshakes(day, pace=rng.choice(list(PACES)))


def handshakes(*listed):
    return [handshake(minute, *pair) for minute, pair in listed]


for seed in range(150):
    print("seed", seed)
    watch_random_day(random.Random(seed))

print("a chain that passes through B twice, and back along the way it came")
back_and_forth = handshakes((0, "AB"), (8, "BC"), (16, "CB"), (24, "BD"))
watch_handshakes(Day("ABCD", back_and_forth, "A", forget=10))

print("a chain that fills the day, in a crowd that the picture has to be scaled for")
crowd = "ZYXWVUTSRQPONMLKJIHGFEDCBA"
relay = [handshake(at * 59, crowd[at], crowd[at + 1]) for at in range(25)]
watch_handshakes(Day(crowd, relay, "Z"))

print("two people who meet again, on an axis so long that a minute has no width")
repeats = handshakes((0, "AB"), (1, "AB"), (1, "BC"), (1439, "AD"), (1438, "AD"))
watch_handshakes(Day("ABCD", repeats, "A"))

print("a chart with no room for a cross, anywhere between its first minute and its last")
busy = [handshake(at, "A", "Z") for at in range(0, 120, 3)]
watch_handshakes(Day("AMZ", busy + handshakes((119, "AZ"), (0, "AM")), "A"))
