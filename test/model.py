"""A slow model of the rules. It shares no code with the program, and reads none of its answers."""


def tellings(meetings, source, start, delay, forget):
    """Returns every step that carries the news, from the rules alone."""
    steps = set()
    for now, *pair in sorted(meetings):
        for teller, listener in (pair, pair[::-1]):
            since = [then for then, _, told in steps
                     if told == teller and now - then >= max(delay, 1)]
            since += [start] if teller == source and now >= start else []
            if any(forget is None or now - then < forget for then in since):
                steps.add((now, teller, listener))
    return steps


def signs_after(steps, now, source, start, delay, forget):
    """Returns the sign that each person should have at a minute, after just these steps."""
    ranks = {}
    hearings = [(then, told, max(delay, 1)) for then, _, told in steps]
    for then, person, wait in hearings + [(start, source, 0)] * (now >= start):
        rank = 0 if forget is not None and now - then >= forget else 1 if now - then < wait else 2
        ranks[person] = max(rank, ranks.get(person, 0))
    return {person: ("#forgotten", "#waiting", "#rumor")[rank] for person, rank in ranks.items()}
