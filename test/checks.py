"""What has to be true of any film, whether its day has handshakes or gatherings."""
import itertools
import re

from model import settled, signs_after, tellings, without, written_out
from player import (SVG, THE_END, Film, Frame, arms, between, boxes, classes, crosses, cuts,
                    dashed_lines, is_on, near, numbers, of_class, spans, trace)
from program import FILM, Report, clock, handshake, run


def bands(meetings):
    """Returns the row and the span of each band that the chart has for these meetings."""
    return sorted((name, meeting.start, meeting.end) for meeting in meetings
                  if not meeting.is_handshake() for name in meeting.people)


def strokes(meetings):
    """Returns the minute and the rows of each stroke that the chart has for these meetings."""
    return sorted((meeting.start, *pair) for meeting in meetings
                  for pair in itertools.pairwise(meeting.people))


def is_title(shown, title):
    """Whether `shown` is the title, or the start of a long one. Either may be None."""
    is_cut = shown and title and len(title) > 10 and shown.endswith("…")
    return title.startswith(shown[:-1]) and len(shown) > 8 if is_cut else shown == title


def is_list_of(shown, people):
    """Whether `shown` names these people, or the first of them and how many others there are."""
    names, hidden = re.fullmatch(r"(.*?)(?: and (\d+) others)?", shown).groups()
    return hidden != "1" and re.split(", | and ", names) == people[:len(people) - int(hidden or 0)]


def lit_people(frame):
    """Returns who is lit, after checking that the count on screen agrees."""
    lit = frame.lit()
    assert frame.text("tally") == f"Reached {len(lit)} of {len(frame.people)} people"
    return lit


def check_arrows(frame, name, steps):
    """Checks that the plaza and the chart have just these arrows, from teller to listener."""
    assert frame.plaza_curves(name) == sorted(step[1:] for step in steps)
    assert frame.chart_curves(name) == sorted(steps)


def check_outcome(frame, table):
    assert lit_people(frame) == table.reached
    assert frame.arrivals() == sorted(table.arrivals.items())


def check_chart(frame, day):
    """Checks that the chart's bars cover just the minutes when each person waits or can tell."""
    steps = tellings(day)
    expected = set()
    for now in range(frame.film.minute_at(frame.film.marks[-1])):
        signs = signs_after(day, steps, now)
        expected |= {(person, now, sign) for person, sign in signs.items() if sign != "#forgotten"}

    assert expected == {(person, now, sign)
                        for name, sign in [("waiting", "#waiting"), ("ready", "#rumor")]
                        for person, first, end in frame.chart_bars(name)
                        for now in range(first, end)}


def check_chain(frame, table, person):
    """Checks that a frame of the tour shows one person's whole chain, and nothing of another's."""
    chain = table.chains[person]
    check_arrows(frame, "link", chain)
    check_arrows(frame, "carried", chain)
    check_outcome(frame, table)

    # Bars join the arrows on the chart into one line, which runs forward in time.
    times = [table.arrivals[table.source]] + [minute for minute, _, _ in chain]
    assert times == sorted(times)
    assert frame.chart_bars("held") == sorted(
        (teller, since, minute) for since, (minute, teller, _) in zip(times, chain))

    stops = [table.source] + [
        f"{listener} {clock(minute)}" + " (again)" * (minute > table.arrivals[listener])
        for minute, _, listener in chain]
    if len(stops) > 8:
        stops[2:-5] = [f"({len(stops) - 7} more)"]
    assert frame.caption() == " → ".join(stops)


def check_tour(film, scene, table):
    turns = []
    for time in cuts(scene):
        frame = Frame(film, time)
        turns.append(frame.text("heading").removeprefix("The earliest chain to "))
        check_chain(frame, table, turns[-1])
    assert [person for person, _ in itertools.groupby(turns)] == list(table.arrivals)[1:]


def check_held(film, scene, held):
    """Checks that the replay shows just the held meetings, with nothing of theirs crossed out."""
    frame = Frame(film, cuts(scene)[-1])
    for side in (frame.plaza, frame.chart):
        marks = [place for cross in crosses(side) for place in arms(*cross)]
        for path in of_class(side, "link") + of_class(side, "meeting"):
            assert not near(marks, trace(path), 3), "through a cross"
            for line in dashed_lines(side):
                shorter, longer = sorted([trace(line), trace(path)], key=len)
                shared = near(shorter, longer, 3)
                assert len(shared) < max(4, len(shorter) / 10), "along a crossed-out line"

    assert frame.chart_curves("meeting") == strokes(held)
    for stroke, later in itertools.combinations(frame.chart, 2):
        if "meeting" in classes(stroke):
            assert not {"absent", "leader", "ring"}.intersection(classes(later)), "over a stroke"
    for x, _ in crosses(frame.chart):
        assert 628 + frame.chart_scale * (x + 10.5) < 1280, "out of the picture"
    for band in boxes(frame.chart, "band"):
        assert not any(is_on(place, band) for at in crosses(frame.chart) for place in arms(*at))
        assert all(abs(lost[1] - band[1]) > 1.5 for lost in boxes(frame.chart, "absent"))

    # On the plaza, people also gather on carpets, and the news hops from head to head.
    marks = [place for cross in crosses(frame.plaza) for place in arms(*cross)]
    marks += [place for line in dashed_lines(frame.plaza) for place in trace(line)]
    for carpet in boxes(list(scene.iter()), "carpet"):
        assert not any(is_on(place, carpet) for place in marks), "on a carpet"
    for hop in {hop.get("values") for hop in scene.findall(f".//{SVG}use/{SVG}animateTransform")}:
        for leg in itertools.pairwise(map(numbers, hop.split(";"))):
            assert not near(marks, between(*leg), 15), "in a hop"


def check_loss(frame, day, lost):
    """Checks that a frame of the replay names one meeting as lost, and strikes out just that."""
    start, end = clock(lost.start), clock(lost.end)
    when = f"from {start} to {end}" if lost.lasts() else f"at {start}"
    called = re.fullmatch(f"Replay, without (.*) {when}", frame.text("heading"))[1]
    if lost.title:
        assert is_title(called, lost.title)
    elif len(lost.people) == 2:
        assert called == " and ".join(lost.people)
    else:
        assert is_list_of(called, list(lost.people))

    assert frame.chart_bands("band") == bands(without(day, lost).meetings)
    assert frame.chart_bands("absent") == bands([lost])
    assert frame.lost_strokes() == strokes([lost])
    assert frame.crossed_rows() == set(lost.people)
    assert frame.crossed_homes() == list(lost.people)


def check_replay_marks(film, day, lost):
    """Checks that the replay shows one meeting as lost, and every other as held."""
    scene = film.scenes[2]
    check_loss(Frame(film, cuts(scene)[0]), day, lost)
    check_held(film, scene, without(day, lost).meetings)


def check_playing(film, scene, day, table, check_beats):
    """Checks a scene in which a day plays out, and that it ends as the report's table says."""
    check_beats(film, scene, day, table)
    frame = Frame(film, cuts(scene)[-1])
    check_outcome(frame, table)
    check_arrows(frame, "link", table.steps)
    check_chart(frame, day)


def check_last_frame(frame, day, report):
    """Checks that the film ends on the real day, with the lost meeting picked out."""
    real, lost = report.real, [report.lost] if report.lost else []
    check_outcome(frame, real)
    check_arrows(frame, "link", real.steps)
    check_chart(frame, day)
    assert frame.chart_bands("band") == bands(day.meetings)
    assert frame.chart_curves("meeting") == strokes(day.meetings)

    inside = written_out(lost)
    check_arrows(frame, "key", [step for step in real.steps if handshake(*step) in inside])
    assert not frame.painted_over("key")
    assert frame.ringed() == real.reached - (report.replay or real).reached
    assert frame.chart_bands("lost") == bands(lost)
    assert frame.carpets() == [{name} for name, *_ in bands(lost)]

    # The film may shorten a title or a group's names, and nothing else.
    if report.lost and report.lost.title:
        assert is_title(re.search(r"most: (.*) \(", frame.caption())[1], report.lost.title)
    elif not report.lost or len(report.lost.people) == 2:
        assert frame.caption() == report.verdict


def watch(day, check_beats, *options):
    """Runs the program, checks its film from start to end, and returns the film and the report.

    `check_beats(film, scene, day, table)` checks what people do in the real day and the replay.
    """
    report = Report(run(day, *options))
    film, day = Film(FILM), settled(day)
    scenes = list(film.scenes)
    check_playing(film, scenes.pop(0), day, report.real, check_beats)
    if len(report.real.reached) > 1:
        check_tour(film, scenes.pop(0), report.real)
    if report.lost:
        check_playing(film, scenes.pop(0), without(day, report.lost), report.replay, check_beats)
        check_replay_marks(film, day, report.lost)
    assert not scenes

    # Each scene starts as the one before it ends, and the last frame then stays.
    end = 0
    for scene in film.scenes:
        [(begin, next_end)] = spans(scene.find(SVG + "set"))
        assert begin == end
        end = next_end
    for time in (end, THE_END):
        check_last_frame(Frame(film, time), day, report)
    return film, report
