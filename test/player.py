"""Plays a saved film. It learns who and when from the picture's own labels, as a viewer does."""
import math
import re
import xml.etree.ElementTree as ElementTree

SVG = "{http://www.w3.org/2000/svg}"
LIT = "#ffc94d"
THE_END = 10**12
WAIST = 10  # Arrows run between people's waists, which are this far above their homes.


def millis(text):
    return float(text.removesuffix("ms"))


def minute_of(clock):
    hour, minute = clock.split(":")
    return int(hour) * 60 + int(minute)


def numbers(text):
    return [float(number) for number in re.findall(r"-?[\d.]+", text)]


def point(element, x="x", y="y"):
    return float(element.get(x)), float(element.get(y))


def spans(animation):
    """Returns when each run of an animation begins and ends."""
    length = millis(animation.get("dur", "inf")) * int(animation.get("repeatCount", 1))
    return [(begin, min(millis(animation.get("end", "inf")), begin + length))
            for begin in map(millis, animation.get("begin").split(";"))]


def attribute(element, name, time):
    value = element.get(name)
    for change in element:
        if change.tag == SVG + "set" and change.get("attributeName") == name:
            if any(begin <= time < end for begin, end in spans(change)):
                value = change.get("to")
    return value


def visible(element, time):
    if element.tag != SVG + "defs" and attribute(element, "display", time) != "none":
        yield element
        for child in element:
            yield from visible(child, time)


def of_class(elements, name):
    return [element for element in elements if name in element.get("class", "").split()]


def curves(elements, name):
    return [numbers(path.get("d")) for path in of_class(elements, name) if "Q" in path.get("d")]


def cuts(scene):
    """Returns the first and last millisecond of each stretch in which nothing appears or goes."""
    [(begin, end)] = spans(scene.find(SVG + "set"))
    edges = {edge for change in scene.iter(SVG + "set") for span in spans(change) for edge in span}
    return sorted({time for edge in edges for time in (edge - 1, edge) if begin <= time < end})


class Film:
    def __init__(self, path):
        self.root = ElementTree.parse(path).getroot()
        self.scenes = self.root.findall(f"{SVG}g[@display='none']")

        grid = self.root.find(f".//{SVG}g[@id='grid']")
        self.rows = {label.text: point(label)[1] for label in of_class(grid, "row")}
        self.marks = [numbers(rule.get("d"))[0] for rule in of_class(grid, "rule")
                      if "V" in rule.get("d")]
        # The midnight that ends the day has no label.
        self.mark_minutes = [minute_of(label.text) for label in of_class(grid, "note")] + [1440]

        # An arrow's head is drawn at the end of its path.
        style = self.root.find(SVG + "style").text
        assert "marker-start" not in style
        for name in ("carried", "key"):
            assert re.search(rf"\.{name} {{[^}}]*marker-end: url\(#{name}-tip\)", style)

    def row_at(self, y):
        return min(self.rows, key=lambda name: abs(self.rows[name] - y))

    def minute_at(self, x):
        (left, right), (first, second) = self.marks[:2], self.mark_minutes[:2]
        return round(first + (x - left) / (right - left) * (second - first))


class Frame:
    """What's on screen at one moment. There has to be just one plaza, and one chart."""

    def __init__(self, film, time):
        self.film, self.time = film, time
        self.everything = list(visible(film.root, time))
        groups = [element for element in self.everything if element.tag == SVG + "g"]
        [plaza] = [group for group in groups if group.find(SVG + "circle") is not None]
        [chart] = [group for group in groups if group.find(f"{SVG}use[@href='#grid']") is not None]
        self.plaza, self.chart = list(visible(plaza, time)), list(visible(chart, time))

        labels = of_class(self.plaza, "centered")
        self.homes = {}
        for mat in of_class(self.plaza, "home"):
            home = point(mat, "cx", "cy")
            self.homes[min(labels, key=lambda label: math.dist(point(label), home)).text] = home

        figures = of_class(self.plaza, "person")
        self.people = {self.owner(numbers(figure.get("transform"))): figure for figure in figures}
        assert len(figures) == len(self.people) == len(self.homes)

    def owner(self, place):
        """Returns whose home is nearest."""
        return min(self.homes, key=lambda name: math.dist(self.homes[name], place))

    def text(self, name):
        [label] = of_class(self.everything, name)
        return label.text

    def caption(self):
        [label] = [label for label in of_class(self.everything, "centered")
                   if label not in self.plaza]
        return label.text

    def lit(self):
        return {name for name, figure in self.people.items()
                if attribute(figure, "color", self.time) == LIT}

    def arrivals(self):
        return sorted((self.owner(point(label)), minute_of(label.text))
                      for label in of_class(self.plaza, "arrival"))

    def ringed(self):
        return {self.owner(point(ring, "cx", "cy")) for ring in of_class(self.plaza, "dependent")}

    def plaza_curves(self, name):
        """Returns who each curve of a class runs from and to."""
        return sorted((self.owner((x, y + WAIST)), self.owner((end_x, end_y + WAIST)))
                      for x, y, _, _, end_x, end_y in curves(self.plaza, name))

    def chart_curves(self, name):
        """Returns each curve's minute, and who it runs from and to."""
        paths = curves(self.chart, name)
        assert all(path[0] == path[4] for path in paths)
        return sorted((self.film.minute_at(x), self.film.row_at(top), self.film.row_at(bottom))
                      for x, top, _, _, _, bottom in paths)

    def chart_bars(self, name):
        """Returns whose row each bar is on, and the minutes that it runs from and to."""
        paths = [numbers(path.get("d")) for path in of_class(self.chart, name)]
        return sorted((self.film.row_at(y), self.film.minute_at(left), self.film.minute_at(right))
                      for left, y, right in paths)
