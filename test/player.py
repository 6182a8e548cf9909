"""Plays a saved film. It learns who and when from the picture's own labels, as a viewer does."""
import bisect
import functools
import itertools
import math
import re
import xml.etree.ElementTree as ElementTree

SVG = "{http://www.w3.org/2000/svg}"
LIT = "#ffc94d"
THE_END = 10**12
WAIST = 10  # Arrows run between people's waists, which are this far above their homes.
MIDDLE = -15  # The plaza's edge is a circle around this height.
OVERHEAD = 79  # News is carried this far above their feet.


def millis(text):
    return float(text.removesuffix("ms"))


def minute_of(clock):
    hour, minute = clock.split(":")
    return int(hour) * 60 + int(minute)


@functools.cache
def numbers(text):
    return [float(number) for number in re.findall(r"-?[\d.]+", text)]


def point(element, x="x", y="y"):
    return float(element.get(x)), float(element.get(y))


@functools.cache
def spans(animation):
    """Returns when each run of an animation begins and ends."""
    length = millis(animation.get("dur", "inf")) * int(animation.get("repeatCount", 1))
    return [(begin, min(millis(animation.get("end", "inf")), begin + length))
            for begin in map(millis, animation.get("begin").split(";"))]


@functools.cache
def changes(element, name):
    return [(begin, end, change.get("to"))
            for change in element.findall(f"{SVG}set[@attributeName='{name}']")
            for begin, end in spans(change)]


def attribute(element, name, time):
    value = element.get(name)
    for begin, end, to in changes(element, name):
        if begin <= time < end:
            value = to
    return value


def position(element, time):
    """Returns where an element has been moved to."""
    place = numbers(element.get("transform", "0 0"))
    travel = element.find(SVG + "animateTransform")
    if travel is not None:
        [(begin, end)] = spans(travel)
        share = (time - begin) / (end - begin)
        shares = numbers(travel.get("keyTimes"))
        stops = [numbers(stop) for stop in travel.get("values").split(";")]
        if share >= 1 and travel.get("fill") == "freeze":
            place = stops[-1]
        elif 0 <= share < 1:
            at = bisect.bisect(shares, share)
            part = (share - shares[at - 1]) / (shares[at] - shares[at - 1])
            place = [old + part * (new - old) for old, new in zip(stops[at - 1], stops[at])]
    return place


def arm_gestures(element):
    return [gesture for figure in of_class(element.iter(), "person")
            for gesture in of_class(figure, "limb")[1]]


def visible(element, time):
    if element.tag == SVG + "defs" or attribute(element, "display", time) == "none":
        return []
    shown = [element]
    for child in element:
        shown += visible(child, time) if len(child) or child.get("display") else [child]
    return shown


@functools.cache
def classes(element):
    return element.get("class", "").split()


def of_class(elements, name):
    return [element for element in elements if name in classes(element)]


def curves(elements, name):
    return [numbers(path.get("d")) for path in of_class(elements, name) if "Q" in path.get("d")]


@functools.cache
def trace(path):
    """Returns points all along a curve or a clockwise arc, about two units apart."""
    if "A" in path.get("d"):
        x, y, radius, _, _, is_long_way, is_clockwise, end_x, end_y = numbers(path.get("d"))
        start = math.atan2(y - MIDDLE, x)
        turn = (math.atan2(end_y - MIDDLE, end_x) - start) % math.tau
        assert is_clockwise and (is_long_way == (turn > math.pi) or abs(turn - math.pi) < 0.01)
        assert abs(math.hypot(x, y - MIDDLE) - radius) < 0.2
        return [(radius * math.cos(start + along / radius),
                 radius * math.sin(start + along / radius) + MIDDLE)
                for along in range(0, int(turn * radius), 2)]

    x, y, bend_x, bend_y, end_x, end_y = numbers(path.get("d"))
    steps = 2 + int(math.dist((x, y), (end_x, end_y)) / 2)
    return [((1 - t) ** 2 * x + 2 * t * (1 - t) * bend_x + t * t * end_x,
             (1 - t) ** 2 * y + 2 * t * (1 - t) * bend_y + t * t * end_y)
            for t in (step / steps for step in range(steps + 1))]


def between(one, other):
    """Returns points all along a straight line."""
    steps = 2 + int(math.dist(one, other) / 2)
    return [tuple(old + (new - old) * step / steps for old, new in zip(one, other))
            for step in range(steps + 1)]


def crosses(elements):
    """Returns the middle of each cross."""
    return [numbers(found[1]) for path in of_class(elements, "canceled")
            if (found := re.match("M(.*?)m", path.get("d")))]


def arms(x, y):
    """Returns points all along a cross."""
    return between((x - 9, y - 9), (x + 9, y + 9)) + between((x - 9, y + 9), (x + 9, y - 9))


def dashed_lines(elements):
    return [path for path in of_class(elements, "canceled") if "m" not in path.get("d")]


def distance(place, points):
    return min(map(math.dist, itertools.repeat(place), points))


def near(places, points, reach):
    """Returns the places that are within reach of any of the points."""
    xs, ys = zip(*points)
    around = min(xs) - reach, min(ys) - reach, max(xs) + reach, max(ys) + reach
    return [place for place in places if is_on(place, around) and distance(place, points) <= reach]


def is_on(place, box):
    left, top, right, bottom = box
    return left - 2 < place[0] < right + 2 and top - 2 < place[1] < bottom + 2


def boxes(elements, name):
    corners = [(point(box), point(box, "width", "height"))
               for box in of_class(elements, name) if box.tag == SVG + "rect"]
    return [(x, y, x + width, y + height) for (x, y), (width, height) in corners]


def cuts(scene):
    """Returns the first and last millisecond of each stretch in which nothing appears or goes."""
    [(begin, end)] = spans(scene.find(SVG + "set"))
    edges = {edge for change in scene.iter(SVG + "set") for span in spans(change) for edge in span}
    return sorted({time for edge in edges for time in (edge - 1, edge) if begin <= time < end})


@functools.cache
def homes(plaza):
    labels = of_class(plaza, "centered")
    places = [point(mat, "cx", "cy") for mat in of_class(plaza, "home")]
    return {min(labels, key=lambda label: math.dist(point(label), place)).text: place
            for place in places}


class Film:
    def __init__(self, path):
        self.root = ElementTree.parse(path).getroot()
        self.scenes = self.root.findall(f"{SVG}g[@display='none']")

        self.definitions = {f"#{part.get('id')}": part
                            for parts in self.root.findall(SVG + "defs") for part in parts}
        self.grid = grid = self.definitions["#grid"]
        self.rows = {label.text: point(label)[1] for label in of_class(grid, "row")}
        self.marks = [numbers(rule.get("d"))[0] for rule in of_class(grid, "rule")
                      if "V" in rule.get("d")]
        # The midnight that ends the day has no label.
        self.mark_minutes = [minute_of(label.text) for label in of_class(grid, "note")] + [1440]

        # An arrow's head is drawn at the end of its path.
        style = self.root.find(SVG + "style").text
        assert "marker-start" not in style
        for name in ("carried", "key"):
            assert re.search(rf"\.{name} {{[^}}]*marker-end: url\(#{name}-tip\)", style)

    def row_at(self, y):
        return min(self.rows, key=lambda name: abs(self.rows[name] - y))

    def minute_at(self, x):
        left, right = self.marks[0], self.marks[-1]
        first, last = self.mark_minutes[0], self.mark_minutes[len(self.marks) - 1]
        return round(first + (x - left) / (right - left) * (last - first))


class Frame:
    """What's on screen at one moment. There has to be just one plaza, and one chart."""

    def __init__(self, film, time):
        self.film, self.time = film, time
        self.everything = visible(film.root, time)
        groups = [element for element in self.everything if element.tag == SVG + "g"]
        [plaza] = [group for group in groups if group.find(SVG + "circle") is not None]
        [chart] = [group for group in groups if group.find(f"{SVG}use[@href='#grid']") is not None]
        self.plaza = visible(plaza, time)
        self.chart_scale = numbers(chart.get("transform"))[2]
        self.chart = [part for shown in visible(chart, time)
                      for part in film.definitions.get(shown.get("href"), [shown])]

        self.homes = homes(plaza)
        figures = of_class(self.plaza, "person")
        self.people = {self.owner(numbers(figure.get("transform"))): figure for figure in figures}
        assert len(figures) == len(self.people) == len(self.homes)

    def owner(self, place):
        """Returns whose home is nearest."""
        return min(self.homes, key=lambda name: math.dist(self.homes[name], place))

    def text(self, name):
        [label] = of_class(self.everything, name)
        return label.text

    def caption(self):
        [label] = [label for label in of_class(self.everything, "centered")
                   if label not in self.plaza]
        return label.text

    def lit(self):
        return {name for name, figure in self.people.items()
                if attribute(figure, "color", self.time) == LIT}

    def place(self, name):
        return position(self.people[name], self.time)

    def minute(self):
        """Returns the minute at which the chart's moving line stands."""
        [line] = of_class(self.chart, "now")
        [group] = [group for group in self.chart if line in group]
        return self.film.minute_at(numbers(line.get("d"))[0] + position(group, self.time)[0])

    def hands(self):
        """Returns where the hand is of each person who is shaking it."""
        hands = {}
        for name, figure in self.people.items():
            for gesture in arm_gestures(figure):
                if any(begin <= self.time < end for begin, end in spans(gesture)):
                    reach = max(numbers(" ".join(re.findall(r"L(-?\d+)", gesture.get("values")))),
                                key=abs)
                    x, y = self.place(name)
                    hands[name] = (x + reach, y)
        return hands

    def signs(self):
        """Returns the sign over each head that has one: "#rumor", "#waiting" or "#forgotten"."""
        signs = {}
        for name, figure in self.people.items():
            for sign in visible(figure, self.time):
                if sign.get("y") == f"-{OVERHEAD}":
                    assert name not in signs
                    signs[name] = sign.get("href")
        return signs

    def holders(self):
        """Returns who has the news over their head, ready to pass on."""
        return {name for name, sign in self.signs().items() if sign == "#rumor"}

    def hops(self):
        """Returns who each piece of news in flight is going from and to."""
        def below(place):
            under = (place[0], place[1] + OVERHEAD)
            return min(self.people, key=lambda name: math.dist(self.place(name), under))

        flights = [(sign, spans(sign[0])[0]) for sign in self.plaza
                   if sign.get("href") == "#rumor" and len(sign)]
        return sorted((below(position(sign, begin)), below(position(sign, end)))
                      for sign, (begin, end) in flights)

    def arrivals(self):
        return sorted((self.owner(point(label)), minute_of(label.text))
                      for label in of_class(self.plaza, "arrival"))

    def ringed(self):
        return {self.owner(point(ring, "cx", "cy")) for ring in of_class(self.plaza, "dependent")}

    def plaza_curves(self, name):
        """Returns who each curve of a class runs from and to."""
        return sorted((self.owner((x, y + WAIST)), self.owner((end_x, end_y + WAIST)))
                      for x, y, _, _, end_x, end_y in curves(self.plaza, name))

    def painted_over(self, name):
        """Returns the arrows of a class that are touched by another kind that's drawn later."""
        return [arrow.get("d") for side in (self.plaza, self.chart)
                for arrow, later in itertools.combinations(of_class(side, "link"), 2)
                if name in classes(arrow) and name not in classes(later)
                and near(trace(arrow), trace(later), 3)]

    def carpets(self):
        """Returns who is standing on each carpet."""
        places = {name: self.place(name) for name in self.people}
        return [{name for name, (x, y) in places.items() if left < x < right and top < y < bottom}
                for left, top, right, bottom in boxes(self.plaza, "carpet")]

    def banners(self):
        """Returns each title on the plaza, with about the box that its letters fill."""
        found = []
        for label in of_class(self.plaza, "banner"):
            (x, y), size = point(label), float(label.get("font-size"))
            reach = 0.25 * size * len(label.text)
            found.append((label.text, (x - reach, y - 0.8 * size, x + reach, y + 0.2 * size)))
        return found

    def chart_bands(self, name):
        """Returns whose row each band is on, and the minutes that it runs from and to."""
        film = self.film
        return sorted((film.row_at((top + bottom) / 2), film.minute_at(left), film.minute_at(right))
                      for left, top, right, bottom in boxes(self.chart, name))

    def chart_curves(self, name):
        """Returns each curve's minute, and who it runs from and to."""
        paths = curves(self.chart, name)
        assert all(path[0] == path[4] for path in paths)
        return sorted((self.film.minute_at(x), self.film.row_at(top), self.film.row_at(bottom))
                      for x, top, _, _, _, bottom in paths)

    def crossed_homes(self):
        """Returns whose homes the plaza's crosses are by, and checks that one line joins them."""
        [line] = map(trace, dashed_lines(self.plaza))
        centers = crosses(self.plaza)
        assert all(distance(center, line) < 4 for center in centers)
        assert all(distance(end, centers) < 4 for end in (line[0], line[-1]))
        return sorted(self.owner((x, y - MIDDLE)) for x, y in centers)

    def lost_strokes(self):
        """Returns the minute and the people of each dashed line on the chart. One that has moved is
        followed back, along any leader and then any dashed band."""
        film = self.film

        def minute(x, y):
            for leader in of_class(self.chart, "leader"):
                anchor, row, end = numbers(leader.get("d"))
                if (end, row) == (x, y):
                    x = anchor
            for left, top, right, bottom in boxes(self.chart, "absent"):
                if top < y < bottom and left <= x <= right + 0.2:
                    x = left
            return film.minute_at(x)

        paths = curves(self.chart, "canceled")
        assert all(minute(*path[:2]) == minute(*path[4:]) for path in paths)
        return sorted((minute(x, top), film.row_at(top), film.row_at(bottom))
                      for x, top, _, _, _, bottom in paths)

    def crossed_rows(self):
        """Returns whose rows the chart's crosses reach into."""
        rules = [numbers(rule.get("d"))[1] for rule in of_class(self.film.grid, "rule")
                 if "H" in rule.get("d")]
        rows = dict(zip(self.film.rows, rules, strict=True))
        return {min(rows, key=lambda name: abs(rows[name] - y - reach))
                for _, y in crosses(self.chart) for reach in (-10.5, 0, 10.5)}

    def chart_bars(self, name):
        """Returns whose row each bar is on, and the minutes that it runs from and to."""
        paths = [numbers(path.get("d")) for path in of_class(self.chart, name)]
        return sorted((self.film.row_at(y), self.film.minute_at(left), self.film.minute_at(right))
                      for left, y, right in paths)
