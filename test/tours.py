"""Runs the built program and reads its Markdown back. The other scripts see a tour only through this."""
import ast
import os
import re
import subprocess
from collections import defaultdict, namedtuple
from dataclasses import dataclass, field

MENTION = re.compile(r"`([^`]+)` \((stop|line) (\d+)\)")
LABELS_OF_MENTIONS = ["Builds on", "Looks ahead to", "Relies on, but left out", "Used by", "Methods left out", "Changed by"]

# What's under one heading: its lines of prose, the lines of each excerpt, and the sections inside it.
Section = namedtuple("Section", "heading prose excerpts parts")
Session = namedtuple("Session", "heading is_over_budget stops")


@dataclass(eq=False)
class Entry:
    """A stop, or a start that's shown."""

    heading: str
    file: str
    kind: str
    names: list
    lines: list  # their numbers
    excerpts: list
    excerpt: list  # the lines of all of those
    needed_by: list
    outside: list
    untraced: list
    listed: dict = field(default_factory=dict)  # for each of LABELS_OF_MENTIONS, the addresses that it lists
    needs: list = field(default_factory=list)  # the stops that it refers to
    changers: list = field(default_factory=list)  # the stops that change it

    @property
    def address(self):
        return f"{self.file}:{self.names[0]}"

    def __repr__(self):
        return self.address


class Tour:
    """What `handover tour` prints for these arguments. Reading it checks each stop's number, wherever that's given."""

    def __init__(self, arguments):
        command = [os.environ["PROGRAM"], "tour", *arguments]
        self.arguments = arguments
        self.text = subprocess.run(command, check=True, stdout=subprocess.PIPE).stdout.decode()
        sections = sections_in(self.text)

        def under(heading):
            return [section for section in sections if section.heading.startswith(heading)]

        def prose_under(heading):
            return "\n".join(line for section in under(heading) for line in section.prose)

        self.sessions = [session_of(section) for section in under("Session")]
        self.stops = [stop for session in self.sessions for stop in session.stops]
        self.by_address = {stop.address: stop for stop in self.stops}
        assert len(self.by_address) == len(self.stops), "a definition appears twice"
        assert all(stop.heading == f"{at + 1}. `{stop.names[0]}`" for at, stop in enumerate(self.stops))

        self.shown_starts = [entry_of(part) for section in under("Where the features start") for part in section.parts]
        self.entries = self.stops + self.shown_starts
        for entry, part in zip(self.entries, (part for section in sections for part in section.parts), strict=True):
            entry.listed = {label: self.mentioned(fact(part, label)) for label in LABELS_OF_MENTIONS}
            entry.needs = self.stops_among(entry.listed["Builds on"] + entry.listed["Looks ahead to"])
            entry.changers = self.stops_among(entry.listed["Changed by"])

        features, questions = prose_under("Features"), prose_under("Questions for the authors")
        self.starts = self.mentioned(features)
        self.feature_sizes = re.findall(r"needs ([\d,]+) definitions?, and the tour has ([\d,]+)", features)
        self.asked_about = [self.stops[int(number) - 1] for number in re.findall(r"^- \*\*Stop (\d+)", questions, re.M)]
        self.left_out = self.mentioned(prose_under("Left out"))

    def mentioned(self, text):
        """Returns the addresses of the definitions that the text points to."""
        return [self.address_of(*mention) for mention in MENTION.findall(text)]

    def address_of(self, name, word, number):
        if word == "line":
            assert name not in self.by_address, f"{name} is a stop, but isn't given its number"
            return name
        stop = self.stops[int(number) - 1]
        assert name == stop.names[0], f"{name} isn't stop {number}"
        return stop.address

    def stops_among(self, addresses):
        return [self.by_address[address] for address in addresses if address in self.by_address]

    def with_starts_shown(self):
        """Returns this tour with --show-starts, which may add its own section and nothing else."""
        tour = Tour([*self.arguments, "--show-starts"])
        at = self.text.index("\n## Questions for the authors\n")
        added = tour.text[at : at + len(tour.text) - len(self.text)]
        assert tour.text == self.text[:at] + added + self.text[at:], "--show-starts affects the rest of the tour"
        assert added.startswith("\n## Where the features start\n") if tour.shown_starts else not added
        return tour


def sections_in(markdown):
    """Returns the sections below the title. An excerpt's lines may look like anything."""
    sections, current, fence = [], Section("", [], [], []), None
    for line in markdown.split("\n"):
        if line == fence:
            fence = None
        elif fence:
            current.excerpts[-1].append(line)
        elif line.startswith("```"):
            assert line.endswith("`python"), line
            fence = line.removesuffix("python")
            current.excerpts.append([])
        elif line.startswith(("## ", "### ")):
            marks, heading = line.split(" ", 1)
            current = Section(heading, [], [], [])
            (sections if marks == "##" else sections[-1].parts).append(current)
        elif line:
            current.prose.append(line)
    return sections


def session_of(section):
    is_over_budget = any("over the budget" in line for line in section.prose)
    return Session(section.heading, is_over_budget, [entry_of(part) for part in section.parts])


def entry_of(section):
    kind, file, ranges = re.fullmatch(r"(.+) in `(.+)`, (.+)\.", section.prose[0]).groups()
    spans = re.findall(r"(\d+)(?:-(\d+))?", ranges)
    return Entry(
        heading=section.heading,
        file=file,
        kind=kind,
        names=[quoted(section.heading)[-1], *quoted(fact(section, "Also defines"))],
        lines=[number for first, last in spans for number in range(int(first), int(last or first) + 1)],
        excerpts=section.excerpts,
        excerpt=[line for excerpt in section.excerpts for line in excerpt],
        needed_by=quoted(fact(section, "Needed by")),
        outside=quoted(fact(section, "From other packages")),
        untraced=quoted(fact(section, "Couldn't be traced")),
    )


def fact(section, label):
    return next((line for line in section.prose if line.startswith(f"- {label}: ")), "")


def quoted(text):
    return re.findall(r"`([^`]+)`", text)


# For the scripts that know their project's references


def check_references(tour, needs):
    """Checks what each entry refers to, and what uses it. `needs` has a set of addresses for each address."""
    position = {stop.address: at for at, stop in enumerate(tour.stops)}
    users = defaultdict(list)
    for stop in position:
        for need in needs[stop]:
            users[need].append(stop)

    for entry in tour.entries:
        own = position.get(entry.address, len(position))  # A shown start follows the last stop.
        included = sorted((need for need in needs[entry.address] if need in position), key=position.get)
        assert entry.listed["Builds on"] == [need for need in included if position[need] < own], entry
        assert entry.listed["Looks ahead to"] == [need for need in included if position[need] > own], entry
        assert sorted(entry.listed["Relies on, but left out"]) == sorted(needs[entry.address] - set(included)), entry
        assert entry.listed["Used by"] == users[entry.address], entry


# For the scripts that tour every definition


def whole_tour(folder, texts, exclusions=(), more_options=()):
    """Returns the stops. `texts` has each file's text, by its name below the folder."""
    features = [f"all={name}" for name, text in texts.items() if has_definitions(text)]
    options = [f"--exclude={pattern}" for pattern in exclusions] + ["--stops", "1000000", *more_options]
    return Tour([folder, *features, *options]).stops


def has_definitions(text):
    """A file that only imports can't be named as a feature."""
    blocks = (ast.If, ast.Try, ast.With, ast.For, ast.While)
    return any(
        isinstance(node, ast.stmt)
        and not isinstance(node, (*blocks, ast.Import, ast.ImportFrom, ast.Pass))
        and not (isinstance(node, ast.Expr) and isinstance(node.value, ast.Constant))
        for node in ast.walk(ast.parse(text))
    )


def by_line(stops):
    """Returns the stops that show each (file, line). There are several after `A = 1; B = 2`."""
    showing = {}
    for stop in stops:
        for number in stop.lines:
            showing.setdefault((stop.file, number), []).append(stop)
    return showing
