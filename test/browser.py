#!/usr/bin/env python3
"""Opens the films that $PROGRAM saves in Chromium, to see what an audience would."""
import itertools
import json
import math
import os
import pathlib
import random
import re
import shutil
import string
import subprocess
import sys
import unicodedata
import urllib.parse

from player import SVG, Film, Frame, of_class, spans
from program import FILM, Day, Meeting, clock, handshake, run

NINE = 540  # The minute that these days start at.
CHROMIUM = shutil.which("chromium") or shutil.which("chromium-browser")

# Arabic digits, and letters by their direction and by their part of Unicode.
ALPHABETS = ["abc", "李明", "٣٤٥"] + [
    [char for char in map(chr, range(start, end))
     if unicodedata.category(char) == "Lo" and unicodedata.bidirectional(char) in ("R", "AL")]
    for start, end in [(0, 0x600), (0x600, 0x1000), (0x1000, 0xfe00), (0xfe00, 0x10000),
                       (0x10000, 0x18000), (0x18000, 0x110000)]]

# The letters of European languages and Vietnamese, and a sample of others.
LETTERS = string.ascii_letters + "ƠơƯưȘșȚțҐґӘәҚқҢңӨөҮү" + "".join(
    char for start, end in [(0xc0, 0x180), (0x386, 0x3cf), (0x400, 0x460), (0x1ea0, 0x1efa)]
    for char in map(chr, range(start, end)) if char.isalpha())
OTHERS = "08@%&—…→ԽխლשםمسضبЖ李🔬❤"

HELPERS = """
const film = document.documentElement;
const isShown = part => !part || (getComputedStyle(part).display != "none"
                                  && isShown(part.parentElement));
const shown = selector => [...film.querySelectorAll(selector)]
  .filter(part => !part.closest("defs") && isShown(part));
const seek = millis => { film.pauseAnimations(); film.setCurrentTime(millis / 1000); };
const across = (label, words) => {
  let at = -1;
  return words.map(word => {
    at = label.textContent.indexOf(word, at + 1);
    const range = new Range();
    range.setStart(label.firstChild, at);
    range.setEnd(label.firstChild, at + word.length);
    return range.getBoundingClientRect().x;
  });
};
"""


def ask(svg, expression):
    """Opens a picture in the browser, and returns the value of an expression in JavaScript."""
    script = f"""<script><![CDATA[{HELPERS}
        onload = () => setTimeout(() =>
          film.setAttribute("answer", encodeURIComponent(JSON.stringify({expression}))));
        ]]></script></svg>"""
    page = pathlib.Path("asked.svg").resolve()
    page.write_text(svg.removesuffix("</svg>\n") + script, encoding="utf-8")
    dump = subprocess.run(
        [CHROMIUM, "--headless", "--no-sandbox", "--disable-gpu", "--disable-background-networking",
         f"--user-data-dir={page.parent / 'profile'}", "--virtual-time-budget=1000", "--dump-dom",
         page.as_uri()],
        capture_output=True, check=True, encoding="utf-8", timeout=120)
    return json.loads(urllib.parse.unquote(re.search(r' answer="([^"]*)"', dump.stdout)[1]))


def saved_film():
    return pathlib.Path(FILM).read_text(encoding="utf-8")


def random_meetings(rng, names, count, size, length):
    return [Meeting(start := NINE + rng.randrange(20), start + length, rng.sample(names, size))
            for _ in range(count)]


def gathering(people, start=NINE):
    return Meeting(start, start + 30, people)


def relay(names, start=NINE):
    return [handshake(start + at, *pair) for at, pair in enumerate(itertools.pairwise(names))]


def titled(meetings, titles):
    """Gives the meetings each of the titles in turn."""
    return [meeting._replace(title=title)
            for meeting, title in zip(meetings, itertools.cycle(titles))]


def check_player(rng, size=2, length=1):
    """Checks that the browser shows what player.py does, since other scripts rely on that."""
    names = "ABCDEF"
    run(Day(names, random_meetings(rng, names, 20, size, length), "A", delay=2, forget=8))
    film = Film(FILM)
    [(_, end)] = spans(film.scenes[-1].find(SVG + "set"))

    # Everything happens on a whole millisecond, so these times are clear of any rounding.
    times = [time + 0.5 for time in range(0, int(end) + 2000, 370)]
    views = ask(saved_film(), f"""{times}.map(time => (seek(time), {{
        words: shown("text").map(label => label.textContent),
        arrows: shown(".link").map(path => path.getAttribute("d")),
        signs: shown("use").map(sign => sign.getAttribute("href")),
        people: shown(".person").map(figure => {{
          const place = figure.parentElement.getCTM().inverse().multiply(figure.getCTM());
          return [getComputedStyle(figure).color == "rgb(255, 201, 77)", place.e, place.f];
        }}),
      }}))""")
    for time, view in zip(times, views, strict=True):
        frame = Frame(film, time)
        parts = frame.everything
        assert view["words"] == [part.text for part in parts if part.tag == SVG + "text"], time
        assert view["arrows"] == [path.get("d") for path in of_class(parts, "link")], time
        assert view["signs"] == [part.get("href") for part in parts if part.tag == SVG + "use"], time
        for name, (is_lit, *place) in zip(frame.people, view["people"], strict=True):
            assert is_lit == (name in frame.lit()), time
            assert math.dist(place, frame.place(name)) < 1, time


def check_titles(rng, size, length):
    """Checks that in the browser's own font, a title touches no figure, name or other title."""
    names = ["Ana", "Bartholomew", "Cai", "Dev", "Esi", "Finn", "Gus", "Hana", "Ivo"]
    meetings = random_meetings(rng, names, 12, size, length)
    titles = ["Seminar", "W" * 60, "m" * 60, "FIELD TRIP TO THE MUSEUM OF MODERN ART", "研究会" * 9,
              "Шумный семинар по общей химии"]
    run(Day(names, titled(meetings, titles), "Ana"))
    [(_, end)] = spans(Film(FILM).scenes[0].find(SVG + "set"))
    times = list(range(5950, int(end) - 4000, 2000))
    views = ask(saved_film(), f"""{times}.map(time => (seek(time),
        shown("text, .person > *").filter(part => part.getBBox).map(part => {{
          const box = part.getBoundingClientRect();
          return [part.matches(".banner"), box.left, box.top, box.right, box.bottom];
        }})))""")
    for view in views:
        assert any(is_title for is_title, *_ in view)
        for one, other in itertools.permutations(view, 2):
            across = min(one[3], other[3]) - max(one[1], other[1])
            down = min(one[4], other[4]) - max(one[2], other[2])
            assert not one[0] or across <= 0 or down <= 0, (one, other)


def check_fit(names, meetings, times=None):
    """Checks that in the browser's own font, all lettering has its own place in the picture."""
    run(Day(names, meetings, names[0]))
    [(_, end)] = spans(Film(FILM).root[-1].find(SVG + "set"))
    times = times or list(range(1950, int(end) + 2000, 2000))
    rows, views = ask(saved_film(), f"""[
        [...film.querySelectorAll(".row")].map(label => [label.textContent, label.getBBox().x]),
        {times}.map(time => (seek(time), shown("text:not(.arrival, .initial)").map(label => {{
          const {{x, width}} = label.getBBox(), baseline = +label.getAttribute("y");
          const place = film.getScreenCTM().inverse().multiply(label.getScreenCTM());
          const start = new DOMPoint(x, baseline).matrixTransform(place);
          const size = parseFloat(getComputedStyle(label).fontSize);
          return [label.textContent, start.x, start.x + width * place.a, start.y, size * place.a];
        }})))]""")
    for name, left in rows:
        assert left > 0, f"{name} sticks out of the chart"
    for view in views:
        for text, left, right, _, _ in view:
            assert 10 < left and right < 1270, f"{text} runs off the picture"
        for one, other in itertools.combinations(view, 2):
            gap = max(one[1], other[1]) - min(one[2], other[2])
            size = min(one[4], other[4])
            assert gap > 0.3 * size or abs(one[3] - other[3]) > size, (one, other)


def check_random_names(rng, count, group_size):
    """Checks a day whose names are each made of a few letters, so that widths don't average out."""
    names = {}
    while len(names) < count:
        letters = rng.sample(rng.choice([string.ascii_letters, "MWmwOGil", LETTERS, OTHERS]), 2)
        name = "".join(rng.choices(letters, k=rng.choice([rng.randint(3, 10), rng.randint(3, 30)])))
        name = rng.choice([name, name.upper(), name.title()])
        names[unicodedata.normalize("NFD", name).casefold()] = name
    names = list(names.values())
    if group_size == 2:
        check_fit(names, titled(relay(names), names))
    else:
        groups = [gathering(names[at:at + group_size], NINE + at)
                  for at in range(0, count - 1, group_size - 1)]
        check_fit(names, rng.choice([titled(groups, names), groups]))


def check_reading_order(names):
    """Checks that a chain through these people is set from left to right, as its arrows point."""
    meetings = relay(names, NINE + 1)
    report = run(Day(names, meetings, names[0]))
    [(_, end_of_tour)] = spans(Film(FILM).scenes[1].find(SVG + "set"))
    words = [names[0]]
    for name, meeting in zip(names[1:], meetings):
        words += ["→", name, clock(meeting.start)]

    caption = 'shown("text").find(label => label.textContent.includes("→"))'
    places = ask(saved_film(),
                 f"(seek({end_of_tour - 1}), across({caption}, {json.dumps(words)}))")
    assert places == sorted(places), f"on film: {[word for _, word in sorted(zip(places, words))]}"

    # An editor or a terminal may take the direction of a whole line from its first letter.
    row = report.split("\n\n")[1].splitlines()[-1]
    words = [words[-1], names[-1]] + words
    page = f"""<svg xmlns="{SVG[1:-1]}"><text style="unicode-bidi: plaintext">{row}</text></svg>\n"""
    places = ask(page, f'across(shown("text")[0], {json.dumps(words)})')
    assert places == sorted(places), f"printed: {[word for _, word in sorted(zip(places, words))]}"


def names_in_any_script(rng):
    """Returns names of one or two characters, most of which are written from right to left."""
    def character():
        return rng.choice(rng.choice(ALPHABETS))

    return list(dict.fromkeys(character() + rng.choice(["", character()]) for _ in range(8)))


if not CHROMIUM:
    pathlib.Path(os.environ["SKIP_FILE"]).write_text("Chromium isn't installed")
    sys.exit()

for seed in range(3):
    print("seed", seed)
    check_player(random.Random(seed))

print("groups that overlap")
check_player(random.Random(0), size=3, length=7)

for size, length in [(2, 1), (2, 7), (4, 7)]:
    print("titles of", size, "people for", length, "minutes")
    check_titles(random.Random(0), size, length)

print("names in wide letters")
capitals = ["AMANDA", "MOHAMMED", "HANNAH", "OWEN", "MEGAN", "GORDON", "NORMAN", "WANDA"]
check_fit(capitals, relay(capitals))
check_fit(capitals, [gathering(capitals[:4])])
check_fit(["Emma", "Mohammed", "Muhammad"], [gathering(["Emma", "Mohammed", "Muhammad"])])

for count, group_size in itertools.product([4, 12, 30], [2, 3, 30]):
    print(count, "random names, who meet in groups of", group_size)
    check_random_names(random.Random(count + group_size), count, group_size)

print("Arabic letters that don't join, and so are at their widest")
unjoined = ["llOOlOOOlOOOO", "ب——ب—بب—ب—ب", "ف.ت.ك.ف.ث"]
check_fit(unjoined, [gathering(unjoined)])

for is_capital in (True, False):
    print("a tag for every letter, in", "capitals" if is_capital else "lower case")
    letters = {char.casefold(): char for char in LETTERS if char.isupper() == is_capital}
    tags = [char * 6 for char in letters.values()]
    for at in range(0, len(tags), 30):
        check_fit(tags[at:at + 30], [gathering(tags[at:at + 30])], times=[5950])

for seed in range(10):
    print("names from seed", seed)
    check_reading_order(names_in_any_script(random.Random(seed)))

print("a chain of Hebrew names")
check_reading_order(["דן", "רות", "משה"])
