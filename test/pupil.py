"""A pupil who knows only the built folders, and follows each handout to the letter."""
from html.parser import HTMLParser


class Handout(HTMLParser):
    """Each step's file, and its listings as rows of [tag, line number, text]."""

    def __init__(self, path):
        super().__init__()
        self.steps, self.inside = [], None
        self.feed(path.read_bytes().decode())

    def handle_starttag(self, tag, attributes):
        self.inside = tag
        if tag == "section":
            self.steps.append({"file": "", "listings": []})
        elif tag == "pre":
            self.steps[-1]["listings"].append([])
        elif tag in ("span", "ins", "del"):
            self.steps[-1]["listings"][-1].append([tag, int(dict(attributes)["data-line"]), ""])

    def handle_endtag(self, tag):
        self.inside = None

    def handle_data(self, text):
        if self.inside == "code":
            self.steps[-1]["file"] += text
        elif self.inside in ("span", "ins", "del"):
            self.steps[-1]["listings"][-1][-1][2] += text


def read_folder(folder):
    assert folder.is_dir(), folder
    return {str(p.relative_to(folder)): p.read_bytes() for p in folder.rglob("*") if p.is_file()}


def texts(rows, *tags):
    return [text for tag, _, text in rows if not tags or tag in tags]


def make_edit(lines, find, outcome):
    wanted = [text.strip() for text in texts(find)]
    bare = [line.strip() for line in lines]
    places = [at for at, line in enumerate(bare)
              if line == wanted[0] and bare[at:at + len(wanted)] == wanted]
    assert len(places) == 1, (places, find)
    [at] = places
    assert lines[at:at + len(find)] == texts(find)
    assert texts(find, "span") == texts(outcome, "span"), "a change isn't marked"
    assert texts(find) != texts(outcome), "the step changes nothing"
    for rows in (find, outcome):
        assert [number for _, number, _ in rows] == list(range(at + 1, at + 1 + len(rows)))
    lines[at:at + len(find)] = texts(outcome)


def follow(handout, files, newline):
    for step in Handout(handout).steps:
        name, listings = step["file"], step["listings"]
        if not listings:
            del files[name]
            continue
        if len(listings) == 1:
            assert name not in files
            lines = texts(listings[0], "ins")
        else:
            lines = files[name].decode().split(newline)[:-1]
            make_edit(lines, *listings)
        files[name] = "".join(line + newline for line in lines).encode()


def take_course(out, newline="\n"):
    """Checks each lesson, and returns the files before the first and after each."""
    stages = []
    for lesson in sorted(p for p in out.iterdir() if p.is_dir()):
        files = read_folder(lesson / "starter")
        if not stages:
            stages.append(dict(files))
        assert files == stages[-1], f"{lesson} doesn't start with the last solution"
        follow(lesson / "handout.html", files, newline)
        assert files == read_folder(lesson / "solution"), f"{lesson}: the edits give something else"
        stages.append(files)
    return stages
