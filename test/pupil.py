"""A pupil who knows only the built folders, and follows each handout to the letter."""
import re
from html.parser import HTMLParser
from itertools import product

BOM = "\ufeff"

# How each instruction begins, in English and in Dutch.
ORDERS = {
    "find": ("Find this", "Zoek dit op"),
    "add": ("Type in what’s marked +", "Typ de code met +"),
    "remove": ("Delete what’s marked −", "Haal de code met −"),
    "replace": ("Replace what’s marked − with what’s marked +",
                "Vervang de code met − door de code met +"),
    "create": ("Make a new file", "Maak een nieuw bestand"),
    "delete": ("Delete this file", "Verwijder dit bestand"),
}
COMPARE = re.compile("Compare your work with the folder “(.*)”|Vergelijk je werk met de map ‘(.*)’")
MORE_LINES = re.compile(r"… (\d+) more lines …|… nog (\d+) regels …")
LEFT_OUT = ["del", None, None]


class Handout(HTMLParser):
    """Each step's file, its orders, and its listings as rows of [tag, line number, text].
    A row that stands for several lines becomes a LEFT_OUT for each.
    `stops` has each folder to compare with, and how many steps come before it."""

    def __init__(self, path):
        super().__init__()
        self.steps, self.inside, self.is_in_step = [], None, False
        self.stops = []
        self.feed(path.read_bytes().decode())

    def handle_starttag(self, tag, attributes):
        self.inside = tag
        if tag == "section":
            self.steps.append({"file": "", "orders": [], "listings": []})
            self.is_in_step = True
        elif tag == "pre":
            self.steps[-1]["listings"].append([])
        elif tag == "del" and attributes == [("class", "left-out")]:
            self.inside = "left-out"
        elif tag in ("span", "ins", "del"):
            self.steps[-1]["listings"][-1].append([tag, int(dict(attributes)["data-line"]), ""])

    def handle_endtag(self, tag):
        self.inside = None
        if tag == "section":
            self.is_in_step = False

    def handle_data(self, text):
        if self.inside == "code":
            self.steps[-1]["file"] += text
        elif self.inside == "p" and self.is_in_step:
            [order] = [order for order, words in ORDERS.items() if text.startswith(words)]
            self.steps[-1]["orders"].append(order)
        elif self.inside == "p" and (found := COMPARE.search(text)):
            self.stops.append((found[1] or found[2], len(self.steps)))
        elif self.inside == "h2" and self.is_in_step:
            assert text.split() in (["Step", str(len(self.steps))], ["Stap", str(len(self.steps))])
        elif self.inside == "left-out":
            found = MORE_LINES.fullmatch(text)
            self.steps[-1]["listings"][-1] += [LEFT_OUT] * int(found[1] or found[2])
        elif self.inside in ("span", "ins", "del"):
            self.steps[-1]["listings"][-1][-1][2] += text


def read_folder(folder):
    assert folder.is_dir(), folder
    return {str(p.relative_to(folder)): p.read_bytes() for p in folder.rglob("*") if p.is_file()}


def texts(rows, *tags):
    return [text for tag, _, text in rows if not tags or tag in tags]


def check_context(lines, at, find, above, below):
    """Two lines on each side, out to one with a letter or a digit, unless the file ends first."""
    sides = [(above, 0, at == 0), (below, -1, at + len(find) == len(lines))]
    for count, outermost, is_at_end in sides:
        assert is_at_end or (count >= 2 and any(map(str.isalnum, texts(find)[outermost]))), find


def on_paper(line):
    return line.strip() if line.isascii() else re.sub(r"[^\S\t]", " ", line).strip()


def places_of(find, lines):
    """Each (first, end) that the printed lines fit, whatever their indentation or kind of space.
    She doesn't count the lines that are left out, so there may be any number of them."""
    bare = [on_paper(line) for line in lines]

    def starts_of(rows):
        wanted = [on_paper(text) for text in texts(rows)]
        return [at for at, line in enumerate(bare)
                if line == wanted[0] and bare[at:at + len(wanted)] == wanted]

    if LEFT_OUT not in find:
        return [(at, at + len(find)) for at in starts_of(find)]
    head = find[:find.index(LEFT_OUT)]
    tail = find[len(head) + find.count(LEFT_OUT):]
    return [(first, at + len(tail)) for first, at in product(starts_of(head), starts_of(tail))
            if first + len(head) <= at]


def make_edit(lines, order, find, outcome):
    """Returns the index of the first line that changes."""
    places = places_of(find, lines)
    assert len(places) == 1, (places, find)
    [(at, end)] = places
    assert end == at + len(find), "the row's count is wrong"
    assert LEFT_OUT not in outcome
    find = [["del", at + i + 1, lines[at + i]] if row == LEFT_OUT else row
            for i, row in enumerate(find)]
    assert lines[at:at + len(find)] == texts(find)
    assert texts(find, "span") == texts(outcome, "span"), "a change isn't marked"
    assert texts(find) != texts(outcome), "the step changes nothing"
    for rows in (find, outcome):
        assert [number for _, number, _ in rows] == list(range(at + 1, at + 1 + len(rows)))

    deleted, typed = texts(find, "del"), texts(outcome, "ins")
    assert order == ("replace" if deleted and typed else "remove" if deleted else "add"), order
    tags = [tag for tag, _, _ in (find if deleted else outcome)]
    above = tags.index("del" if deleted else "ins")
    check_context(lines, at, find, above, len(find) - above - len(deleted))

    lines[at + above:at + above + len(deleted)] = typed
    assert lines[at:at + len(outcome)] == texts(outcome), "the marks don't give what it should read"
    return at + above


def style_of(data):
    """What an editor keeps without showing it: the byte order mark, and how lines end."""
    return BOM if data.startswith(BOM.encode()) else "", "\r\n" if b"\r\n" in data else "\n"


def follow(steps, files, solution):
    """No handout can show a new file's style, so that alone is taken from the solution."""
    places = []
    for step in steps:
        name, orders, listings = step["file"], step["orders"], step["listings"]
        if orders == ["delete"]:
            assert not listings
            del files[name]
            places.append((name, 0))
            continue
        if orders == ["create"]:
            assert name not in files
            bom, newline = style_of(solution[name])
            [rows] = listings
            lines = texts(rows, "ins")
            places.append((name, 0))
        else:
            assert len(orders) == 2 and orders[0] == "find", orders
            bom, newline = style_of(files[name])
            lines = files[name].decode().removeprefix(bom).split(newline)[:-1]
            places.append((name, make_edit(lines, orders[1], *listings)))
        files[name] = (bom + "".join(line + newline for line in lines)).encode()
    assert places == sorted(set(places)), "the steps don't go by file name, and from the top down"


def take_course(out):
    """Checks each lesson, and returns the files before the first and after each part or lesson."""
    stages = []
    for lesson in sorted(p for p in out.iterdir() if p.is_dir()):
        files = read_folder(lesson / "starter")
        if not stages:
            stages.append(dict(files))
        assert files == stages[-1], f"{lesson} doesn't start with the last solution"
        handout = Handout(lesson / "handout.html")
        stops = handout.stops or [("solution", 0)]
        folders = [f"part-{n}" for n in range(1, len(stops))] + ["solution"]
        assert [folder for folder, _ in stops] == folders and stops[-1][1] == len(handout.steps)
        assert {p.name for p in lesson.iterdir()} == {"handout.html", "starter", *folders}
        done = 0
        for folder, end in stops:
            goal = read_folder(lesson / folder)
            follow(handout.steps[done:end], files, goal)
            assert files == goal, f"{lesson / folder}: the edits give something else"
            stages.append(files)
            files, done = goal, end  # She goes on as one who was stuck would.
    return stages
