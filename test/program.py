"""Runs $PROGRAM on a day, and reads its report."""
import collections
import os
import random
import re
import subprocess

from player import minute_of

FILM = "film.svg"


class Meeting(collections.namedtuple("Meeting", "start end people title")):
    """A meeting leaves out its end, and keeps its people in order."""

    def __new__(cls, start, end, people, title=None):
        return super().__new__(cls, start, end, tuple(sorted(people)), title)

    def lasts(self):
        return self.end > self.start + 1

    def is_handshake(self):
        return len(self.people) == 2 and not self.lasts()


def handshake(minute, one, other):
    return Meeting(minute, minute + 1, (one, other))


# A list and its options. A start or a memory of None is left to the program's default.
Day = collections.namedtuple("Day", "names meetings source start delay forget",
                             defaults=(None, 0, None))


def clock(minute):
    return "%02d:%02d" % divmod(minute, 60)


def listed(day):
    """Returns the day's list, with the lines and names shuffled and a minute written either way."""
    rng = random.Random(0)
    lines = [f"people: {name}" for name in day.names]
    for meeting in day.meetings:
        title = f"[{meeting.title}] " if meeting.title else ""
        end = f"-{clock(meeting.end)}" if meeting.lasts() or rng.randrange(2) else ""
        people = ", ".join(rng.sample(meeting.people, len(meeting.people)))
        lines.append(f"{title}{clock(meeting.start)}{end} {people}")
    rng.shuffle(lines)
    return "\n".join(lines)


def run(day, *options, out=FILM):
    """Returns the text of the day's report, and saves its film unless `out` is None."""
    options += ("--from", day.source, "--delay", str(day.delay))
    options += () if day.start is None else ("--at", clock(day.start))
    options += () if day.forget is None else ("--forget", str(day.forget))
    options += () if out is None else ("-o", out)
    return subprocess.check_output([os.environ["PROGRAM"], "-", *options],
                                   input=listed(day), encoding="utf-8")


class Table:
    """One table of a report. A chain's steps are each a minute, a teller and a listener."""

    def __init__(self, rows):
        self.arrivals, self.chains = {}, {}
        for when, name, source, stops in re.findall(r"^(\d\d:\d\d) +(\w+) +(\w+)(.*)", rows, re.M):
            self.arrivals[name] = minute_of(when)
            self.chains[name] = []
            teller = source
            for listener, told in re.findall(r"→ (\w+) (\S+)", stops):
                self.chains[name].append((minute_of(told), teller, listener))
                teller = listener
        self.source = next(iter(self.arrivals))
        self.reached = set(self.arrivals)
        self.steps = {step for chain in self.chains.values() for step in chain}


class Report:
    """The real day's table, and the lost meeting and the replay's table if a meeting is named."""

    def __init__(self, text):
        self.paragraphs = text.rstrip("\n").split("\n\n")
        self.real, self.verdict = self.table_at(1), self.paragraphs[3]
        self.lost = self.replay = None
        if named := re.search(r"mattered most: (?:(?P<title>.*) \()?(?P<people>.*?) (at|from) "
                              r"(?P<start>\d\d:\d\d)( to (?P<end>\d\d:\d\d))?", self.verdict):
            start = minute_of(named["start"])
            end = minute_of(named["end"]) if named["end"] else start + 1
            self.lost = Meeting(start, end, re.split(", | and ", named["people"]), named["title"])
            assert named["people"].replace(" and ", ", ") == ", ".join(self.lost.people)
            self.replay = self.table_at(4)

    def table_at(self, position):
        table = Table(self.paragraphs[position])
        assert self.paragraphs[position + 1].startswith(f"Reached {len(table.reached)} of ")
        return table
