#!/usr/bin/env python3
"""Plays the films that $PROGRAM makes of handshakes, and compares them with its reports."""
import itertools
import math
import random
import re

from checks import (check_arrows, check_chart, check_held, check_outcome, check_tour, lit_people,
                    strokes)
from model import settled, signs_after, tellings, without
from player import SVG, THE_END, Film, Frame, arm_gestures, cuts, minute_of, spans
from program import FILM, Day, Report, clock, handshake, run

PACES = {"100ms": 100, "333ms": 333, "2s": 2000, "1h": 3_600_000}


def check_story(frame):
    """Checks that as two people take hands, the caption says what the audience can see of them."""
    signs = frame.signs()
    truths = []
    for one, other in itertools.permutations(frame.hands()):
        match signs.get(one), signs.get(other):
            case "#rumor", "#rumor":
                truths.append(f"{one} and {other} both have it, and pass it to each other")
            case "#rumor", _:
                again = ", who has had it before" if other in frame.lit() else ""
                truths.append(f"{one} passes it to {other}{again}")
            case "#waiting", "#waiting" | "#forgotten" | None:
                truths.append(f"{one} meets {other}, too soon to pass it on")
            case "#forgotten", "#forgotten" | None:
                truths.append(f"{one} meets {other}, but has forgotten it")
            case None, None:
                truths.append(f"{one} and {other} meet, but neither has it")
    assert frame.caption().split(" · ")[1] in truths, (frame.caption(), signs)


def check_pace(scene, pace):
    starts = sorted({begin for gesture in arm_gestures(scene) for begin, _ in spans(gesture)})
    assert all(later - earlier == PACES[pace] for earlier, later in zip(starts, starts[1:]))


def check_day(film, scene, day, table):
    """Checks that people light up one handshake at a time, until they're those reported."""
    [(begin, end)] = spans(scene.find(SVG + "set"))
    lightings = scene.findall(f".//{SVG}set[@attributeName='color']")
    before = set()
    for time in sorted({begin} | {spans(change)[0][0] for change in lightings}):
        frame = Frame(film, time)
        lit = lit_people(frame)
        for listener in lit - before - {table.source}:
            caption = re.fullmatch(rf"(\S+) · (\w+) passes it to {listener}", frame.caption())
            when, teller = caption.groups()
            assert teller in before
            assert handshake(minute_of(when), teller, listener) in day.meetings
            assert frame.hands().keys() == {teller, listener}
            assert frame.minute() == table.arrivals[listener]
        before = lit

    frame = Frame(film, end - 1)
    check_outcome(frame, table)
    check_arrows(frame, "link", table.steps)


def check_handshakes(film, scene, day):
    """Checks that each meeting has one handshake, and that news passes in just the right ones."""
    steps = tellings(day)
    handshakes = sorted({span for gesture in arm_gestures(scene) for span in spans(gesture)})
    shaken, passed = [], []
    for begin, end in handshakes:
        greeting, parting = Frame(film, begin), Frame(film, end - 1)
        for frame in (greeting, parting):
            (one, hand), (other, other_hand) = sorted(frame.hands().items())
            assert math.dist(hand, other_hand) < 1
            assert frame.caption().startswith(clock(frame.minute()))
        shaken.append(handshake(greeting.minute(), one, other))
        hops = greeting.hops()
        assert {teller for teller, _ in hops} == greeting.holders() & {one, other}

        # The signs and the caption follow from what has been shown so far, and from nothing later.
        check_story(greeting)
        assert greeting.signs() == signs_after(day, passed, greeting.minute())
        passed += [(greeting.minute(), *hop) for hop in hops]
        assert parting.signs() == signs_after(day, passed, greeting.minute())
    assert shaken == sorted(day.meetings)
    assert sorted(passed) == sorted(steps)

    # No news flies between the handshakes.
    assert len(scene.findall(f".//{SVG}use/{SVG}animateTransform")) == len(steps)


def check_lost_meeting(film, scene, lost):
    """Checks that the lost meeting is struck out, and that in its turn nobody meets."""
    minute, (one, other) = lost.start, lost.people
    frames = [Frame(film, time) for time in cuts(scene)]
    for frame in frames:
        assert frame.text("heading") == f"Replay, without {one} and {other} at {clock(minute)}"
        assert frame.crossed_homes() == [one, other]
        assert frame.lost_strokes() == strokes([lost])
        assert frame.crossed_rows() == {one, other}

    caption = f"{clock(minute)} · This time, {one} and {other} don't meet"
    turn = [frame for frame in frames if frame.caption() == caption]
    assert turn and not any(frame.hands() or frame.hops() for frame in turn)
    assert all(math.dist(turn[-1].place(name), home) < 1 for name, home in turn[-1].homes.items())


def check_last_frame(frame, report):
    real = report.real
    check_outcome(frame, real)
    check_arrows(frame, "link", real.steps)
    check_arrows(frame, "key", [step for step in real.steps if handshake(*step) == report.lost])
    assert not frame.painted_over("key")
    assert frame.ringed() == real.reached - (report.replay or real).reached


def watch(day, pace="2s"):
    report = Report(run(day, "--pace", pace))
    day = settled(day)
    film = Film(FILM)
    scenes = list(film.scenes)

    def check_playing(scene, played, table):
        check_day(film, scene, played, table)
        check_handshakes(film, scene, played)
        check_chart(Frame(film, cuts(scene)[-1]), played)

    check_pace(scenes[0], pace)
    check_playing(scenes.pop(0), day, report.real)
    if len(report.real.reached) > 1:
        check_tour(film, scenes.pop(0), report.real)
    if report.lost:
        replayed = without(day, report.lost)
        check_lost_meeting(film, scenes[0], report.lost)
        check_held(film, scenes[0], replayed.meetings)
        check_playing(scenes.pop(0), replayed, report.replay)
    assert not scenes

    # Each scene starts as the one before it ends, and the last frame then stays.
    end = 0
    for scene in film.scenes:
        [(begin, next_end)] = spans(scene.find(SVG + "set"))
        assert begin == end
        end = next_end
    for time in (end, THE_END):
        frame = Frame(film, time)
        check_last_frame(frame, report)
        check_chart(frame, day)
        assert frame.chart_curves("meeting") == strokes(day.meetings)
        assert frame.caption() == report.verdict


def watch_random_day(rng):
    names = list("ABCDEFGH"[:rng.randint(2, 8)])
    first = rng.choice([0, 530, 1410])
    meetings = [handshake(first + rng.randrange(30), *rng.sample(names, 2))
                for _ in range(rng.randrange(30))]
    day = Day(names, meetings, source=rng.choice(names), delay=rng.randrange(4),
              forget=rng.choice([None, rng.randint(1, 15)]),
              start=rng.choice([None, first + rng.randrange(10)]))
    watch(day, pace=rng.choice(list(PACES)))


def handshakes(*listed):
    return [handshake(minute, *pair) for minute, pair in listed]


for seed in range(150):
    print("seed", seed)
    watch_random_day(random.Random(seed))

print("a chain that passes through B twice, and back along the way it came")
watch(Day("ABCD", handshakes((0, "AB"), (8, "BC"), (16, "CB"), (24, "BD")), "A", forget=10))

print("a chain that fills the day, in a crowd that the picture has to be scaled for")
crowd = "ZYXWVUTSRQPONMLKJIHGFEDCBA"
watch(Day(crowd, [handshake(at * 59, crowd[at], crowd[at + 1]) for at in range(25)], "Z"))

print("two people who meet again, on an axis so long that a minute has no width")
watch(Day("ABCD", handshakes((0, "AB"), (1, "AB"), (1, "BC"), (1439, "AD"), (1438, "AD")), "A"))

print("a chart with no room for a cross, anywhere between its first minute and its last")
busy = [handshake(at, "A", "Z") for at in range(0, 120, 3)]
watch(Day("AMZ", busy + handshakes((119, "AZ"), (0, "AM")), "A"))
