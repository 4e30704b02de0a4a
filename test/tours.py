"""Runs the built program for a tour of every definition, and reads its Markdown back."""
import ast
import os
import re
import subprocess
from dataclasses import dataclass, field


@dataclass(eq=False)
class Stop:
    file: str
    kind: str
    names: list
    lines: list  # their numbers
    excerpt: list
    outside: list
    untraced: list
    needs: list = field(default_factory=list)
    changers: list = field(default_factory=list)

    def __repr__(self):
        return f"{self.file}:{self.names[0]}"


def has_definitions(text):
    """A file that only imports can't be named as a feature."""
    blocks = (ast.If, ast.Try, ast.With, ast.For, ast.While)
    return any(
        isinstance(node, ast.stmt)
        and not isinstance(node, (*blocks, ast.Import, ast.ImportFrom, ast.Pass))
        and not (isinstance(node, ast.Expr) and isinstance(node.value, ast.Constant))
        for node in ast.walk(ast.parse(text))
    )


def whole_tour(folder, texts, exclusions=(), more_options=()):
    """Returns the stops. `texts` has each file's text, by its name below the folder."""
    features = [f"all={name}" for name, text in texts.items() if has_definitions(text)]
    options = [f"--exclude={pattern}" for pattern in exclusions] + ["--stops", "1000000", *more_options]
    command = [os.environ["PROGRAM"], "tour", folder, *features, *options]
    markdown = subprocess.run(command, check=True, stdout=subprocess.PIPE).stdout.decode()

    entries = entries_in(markdown)
    stops = [stop_of(*entry) for entry in entries]
    for stop, (prose, _) in zip(stops, entries):
        included = fact(prose, "Builds on") + fact(prose, "Looks ahead to")
        stop.needs = mentioned(included, stops)
        stop.changers = mentioned(fact(prose, "Changed by"), stops)
    return stops


def shown_starts(command, plain):
    """Returns the entries that --show-starts adds to the command's tour, which mustn't differ otherwise."""
    text = subprocess.run([*command, "--show-starts"], check=True, stdout=subprocess.PIPE, text=True).stdout
    at = plain.index("\n## Questions for the authors\n")
    section = text[at : at + len(text) - len(plain)]
    assert text == plain[:at] + section + plain[at:], "--show-starts affects the rest of the tour"
    entries = entries_in(section)
    assert section.startswith("\n## Where the features start\n") if entries else not section
    return entries


def mentioned(text, stops):
    return [stops[int(number) - 1] for number in re.findall(r"\(stop (\d+)\)", text)]


def entries_in(markdown):
    """Returns each stop's own lines and its excerpts' lines, which may look like anything."""
    entries, fence = [], None
    for line in markdown.split("\n"):
        if fence and line != fence:
            entries[-1][1].append(line)
        elif line.startswith("```"):
            fence = None if fence else line.removesuffix("python")
        elif line.startswith("### "):
            entries.append(([line], []))
        elif line and entries:
            entries[-1][0].append(line)
    return entries


def stop_of(prose, excerpt):
    kind, file, ranges = re.fullmatch(r"(.+) in `(.+)`, (.+)\.", prose[1]).groups()
    spans = re.findall(r"(\d+)(?:-(\d+))?", ranges)
    lines = [number for first, last in spans for number in range(int(first), int(last or first) + 1)]
    names = quoted(prose[0] + fact(prose, "Also defines"))
    outside, untraced = quoted(fact(prose, "From other packages")), quoted(fact(prose, "Couldn't be traced"))
    return Stop(file, kind, names, lines, excerpt, outside, untraced)


def fact(prose, label):
    return next((line for line in prose if line.startswith(f"- {label}: ")), "")


def quoted(text):
    return re.findall(r"`([^`]+)`", text)


def by_line(stops):
    """Returns the stops that show each (file, line). There are several after `A = 1; B = 2`."""
    showing = {}
    for stop in stops:
        for number in stop.lines:
            showing.setdefault((stop.file, number), []).append(stop)
    return showing
