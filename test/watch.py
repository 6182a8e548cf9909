#!/usr/bin/env python3
"""Plays the films that $PROGRAM makes of random days, and compares them with its reports."""
import os
import random
import re
import subprocess
import xml.etree.ElementTree as ElementTree

SVG = "{http://www.w3.org/2000/svg}"
LIT = "#ffc94d"


def millis(text):
    return float(text.removesuffix("ms"))


def attribute(element, name, time):
    value = element.get(name)
    for change in element.findall(f"{SVG}set[@attributeName='{name}']"):
        for begin in map(millis, change.get("begin").split(";")):
            end = min(millis(change.get("end", "inf")), begin + millis(change.get("dur", "inf")))
            if begin <= time < end:
                value = change.get("to")
    return value


def visible(element, time):
    if element.tag != SVG + "defs" and attribute(element, "display", time) != "none":
        yield element
        for child in element:
            yield from visible(child, time)


def lit_people(film, names, time):
    """Returns who is lit, after checking that the count on screen agrees."""
    frame = list(visible(film, time))
    figures = [element for element in frame if element.get("class") == "person"]
    lit = {name for name, figure in zip(names, figures, strict=True)
           if attribute(figure, "color", time) == LIT}
    tallies = [element.text for element in frame if element.get("class") == "tally"]
    assert tallies == [f"Reached {len(lit)} of {len(names)} people"], (time, tallies, lit)
    return lit


def reported(report):
    """Returns who is reached in the real day, and then in the replay if there is one."""
    days = []
    for table, count in re.findall(r"((?:(?:\d\d:\d\d|never) .*\n)+)\nReached (\d+)", report):
        days.append(set(re.findall(r"^\d\d:\d\d +(\w+)", table, re.MULTILINE)))
        assert len(days[-1]) == int(count)
    return days


def check_day(film, scene, names, meetings, source, reached):
    """Checks that people light up one handshake at a time, until they're those reported."""
    begin, end = (millis(scene.find(SVG + "set").get(edge)) for edge in ("begin", "end"))
    lightings = scene.findall(f".//{SVG}set[@attributeName='color']")
    before = set()
    for time in sorted({begin} | {millis(change.get("begin")) for change in lightings}):
        lit = lit_people(film, names, time)
        words = "\n".join(element.text or "" for element in visible(scene, time))
        for listener in lit - before - {source}:
            clock, teller = re.search(rf"(\S+) · (\w+) passes it to {listener}\b", words).groups()
            assert teller in before and (clock, {teller, listener}) in meetings
        before = lit
    assert lit_people(film, names, end - 1) == reached


def watch(seed):
    rng = random.Random(seed)
    names = list("ABCDEFGH"[:rng.randint(2, 8)])
    first = rng.choice([0, 530, 1410])

    def some_time(spread):
        return "%02d:%02d" % divmod(first + rng.randrange(spread), 60)

    meetings = [(some_time(30), set(rng.sample(names, 2))) for _ in range(rng.randrange(30))]
    lines = [f"{time} {', '.join(sorted(pair))}" for time, pair in meetings]
    lines += [f"people: {name}" for name in names]
    rng.shuffle(lines)
    source = rng.choice(names)
    options = ["--from", source, "--delay", str(rng.randrange(4))]
    options += rng.choice([[], ["--forget", str(rng.randint(1, 15))]])
    options += rng.choice([[], ["--at", some_time(10)]])
    report = subprocess.check_output([os.environ["PROGRAM"], "-", "-o", "film.svg", *options],
                                     input="\n".join(lines), encoding="utf-8")

    film = ElementTree.parse("film.svg").getroot()
    days = reported(report)
    scenes = [scene for scene in film if scene.find(f".//{SVG}clipPath") is not None]
    for scene, reached in zip(scenes, days, strict=True):
        check_day(film, scene, names, meetings, source, reached)
    assert lit_people(film, names, 10**12) == days[0]


for seed in range(150):
    print("seed", seed)
    watch(seed)
