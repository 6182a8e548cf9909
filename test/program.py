"""Reads the reports that $PROGRAM prints."""
import re

from player import minute_of


def clock(minute):
    return "%02d:%02d" % divmod(minute, 60)


class Table:
    """One table of a report. A chain's steps are each a minute, a teller and a listener."""

    def __init__(self, rows):
        self.arrivals, self.chains = {}, {}
        for when, name, source, stops in re.findall(r"^(\d\d:\d\d) +(\w+) +(\w+)(.*)", rows, re.M):
            self.arrivals[name] = minute_of(when)
            self.chains[name] = []
            teller = source
            for listener, told in re.findall(r"→ (\w+) (\S+)", stops):
                self.chains[name].append((minute_of(told), teller, listener))
                teller = listener
        self.source = next(iter(self.arrivals))
        self.reached = set(self.arrivals)
        self.steps = {step for chain in self.chains.values() for step in chain}


def read_report(report):
    """Returns the real day's table and any replay's, and the meeting that mattered most."""
    tables = []
    for rows, count in re.findall(r"((?:(?:\d\d:\d\d|never) .*\n)+)\nReached (\d+)", report):
        tables.append(Table(rows))
        assert len(tables[-1].reached) == int(count)
    named = re.search(r"mattered most: (\w+) and (\w+) at (\d\d:\d\d)", report)
    return tables, named and (minute_of(named[3]), named[1], named[2])
