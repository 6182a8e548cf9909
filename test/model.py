"""A slow model of the rules. It shares no code with the program, and reads none of its answers."""
import itertools

from program import handshake


def settled(day):
    """Returns the day with its start filled in, and with each meeting just once."""
    starts = [meeting.start for meeting in day.meetings if day.source in meeting.people]
    start = min(starts, default=0) if day.start is None else day.start
    return day._replace(meetings=set(day.meetings), start=start)


def without(day, lost):
    assert lost in day.meetings
    return day._replace(meetings=day.meetings - {lost})


def written_out(meetings):
    """Returns a handshake for every pair in every minute."""
    return {handshake(now, *pair) for start, end, people, _ in meetings
            for now in range(start, end) for pair in itertools.combinations(people, 2)}


def tellings(day):
    """Returns every step that carries the news, as a minute, a teller and a listener."""
    steps = set()
    for now, _, pair, _ in sorted(written_out(day.meetings)):
        for teller, listener in (pair, pair[::-1]):
            since = [then for then, _, told in steps
                     if told == teller and now - then >= max(day.delay, 1)]
            since += [day.start] if teller == day.source and now >= day.start else []
            if any(day.forget is None or now - then < day.forget for then in since):
                steps.add((now, teller, listener))
    return steps


def signs_after(day, steps, now):
    """Returns the sign that each person should have at a minute, after just these steps."""
    ranks = {}
    hearings = [(then, told, max(day.delay, 1)) for then, _, told in steps if then <= now]
    for then, person, wait in hearings + [(day.start, day.source, 0)] * (now >= day.start):
        is_forgotten = day.forget is not None and now - then >= day.forget
        rank = 0 if is_forgotten else 1 if now - then < wait else 2
        ranks[person] = max(rank, ranks.get(person, 0))
    return {person: ("#forgotten", "#waiting", "#rumor")[rank] for person, rank in ranks.items()}
