#!/usr/bin/env python3
"""Writes a project whose references are known, and checks the rules on the Markdown of its tours."""
import os
import random
import re
import subprocess
import sys
from pathlib import Path

sys.dont_write_bytecode = True
import tours

COUNT, PER_FILE, BUDGET = 10_000, 50, 40
rng = random.Random(1)

# Most references go a little way back. A few go forward, which makes cycles.
needs = [
    {n for n in [d - rng.randint(1, 300) for _ in range(rng.randint(0, 3))] if n >= 0}
    for d in range(COUNT)
]
for user in rng.sample(range(COUNT), 500):
    for need in sorted(needs[user])[-1:]:
        needs[need].add(user)
documented = {d for d in range(COUNT) if rng.random() < 0.5}


def source_of(d):
    lines = [f"def f{d}():"] + ['    """Does its part."""'] * (d in documented)
    for need in sorted(needs[d]):
        module = f"m{need // PER_FILE}"
        if need // PER_FILE == d // PER_FILE:
            lines.append(f"    f{need}()")
        elif need % 2:
            lines.append(f"    club.{module}.f{need}()")
        else:
            lines += [f"    from .{module} import f{need} as g{need}", f"    g{need}()"]
    return lines + ["    pass"] * (50 if d % 97 == 0 else 1)


def reached_from(*starts):
    found, pending = set(starts), list(starts)
    while pending:
        new = needs[pending.pop()] - found
        found |= new
        pending += new
    return found


def numbers(pattern, text):
    return [int(number) for number in re.findall(pattern, text, re.M)]


def listed(label, entry):
    return numbers(r"`f(\d+)`", "".join(re.findall(rf"^- {label}: .*", entry, re.M)))


def check(starts, wanted):
    options = ["--stops", str(wanted), "--lines", str(BUDGET)]
    command = [os.environ["PROGRAM"], "tour", "project", *(f"f{d}" for d in starts), *options]
    text, unpatched = (
        subprocess.run(command + more, check=True, stdout=subprocess.PIPE, text=True).stdout
        for more in ([], ["--exclude", "patches.py"])
    )
    assert re.sub(r"^- Changed by: .*\n", "", text, flags=re.M) == unpatched, "changers affect the rest of the tour"
    sections = text.split("\n## ")

    stops = numbers(r"^### \d+\. `f(\d+)`", text)
    position = {stop: at for at, stop in enumerate(stops)}
    assert len(position) == len(stops), "a definition appears twice"

    reaches = [reached_from(start) for start in starts]
    scores = {d: sum(d in reach for reach in reaches) for d in set().union(*reaches)}
    left_out = scores.keys() - position.keys()
    assert len(stops) >= min(wanted, len(scores))
    assert min(scores[d] for d in stops) >= max((scores[d] for d in left_out), default=0)
    assert set(numbers(r"^- `\S+:f(\d+)` \(line", text)) == left_out
    assert [stops[n - 1] for n in numbers(r"^- \*\*Stop (\d+)", text)] == [d for d in stops if d not in documented]

    users = {stop: [] for stop in stops}
    for stop in stops:
        for need in needs[stop] & position.keys():
            users[need].append(stop)
    assert numbers(r"^### (\d+)", text) == list(range(1, len(stops) + 1))
    assert all(stops[int(number) - 1] == int(d) for d, number in re.findall(r"`f(\d+)` \(stop (\d+)\)", text))
    assert re.findall(r"needs ([\d,]+) definitions?, and the tour has ([\d,]+)", text) == [
        (f"{len(reach):,}", f"{len(reach & position.keys()):,}") for reach in reaches
    ]

    for session in (section for section in sections if section.startswith("Session")):
        members = numbers(r"^### \d+\. `f(\d+)`", session)
        length = sum(len(source_of(d)) for d in members)
        assert f"({length:,} line" in session.split("\n")[0]
        assert ("over the budget" in session) == (length > BUDGET)
        if length > BUDGET:
            assert all(set(members) <= reached_from(d) for d in members), "a long session could be divided"
        for stop, entry in zip(members, session.split("\n### ")[1:], strict=True):
            assert "```python\n" + "\n".join(source_of(stop)) + "\n```" in entry
            assert set(numbers(r":f(\d+)` \(line", entry)) == needs[stop] - position.keys()
            included = sorted(needs[stop] & position.keys(), key=position.get)
            assert listed("Builds on", entry) == [d for d in included if position[d] < position[stop]]
            assert listed("Looks ahead to", entry) == [d for d in included if position[d] > position[stop]]
            assert listed("Used by", entry) == users[stop]
            assert numbers(r"`patches.py:p(\d+)` \(line", entry) == patches[stop]
            assert listed("Needed by", entry) == [start for start, reach in zip(starts, reaches) if stop in reach]
            for need in needs[stop]:
                if position.get(need, -1) > position[stop]:
                    assert need in members and stop in reached_from(need), "a stop precedes what it needs"


def check_shown_starts(files_by_label, wanted):
    """Each feature starts at everything in its files, which are given by their numbers."""
    arguments = [f"{label}=club/m{file}.py" for label, files in files_by_label.items() for file in files]
    command = [os.environ["PROGRAM"], "tour", "project", *arguments, "--stops", str(wanted)]
    text = subprocess.run(command, check=True, stdout=subprocess.PIPE, text=True).stdout
    stops = numbers(r"^### \d+\. `f(\d+)`", text)

    first_label, reaches = {}, {}
    for label, files in files_by_label.items():
        starts = [file * PER_FILE + at for file in files for at in range(PER_FILE)]
        reaches[label] = reached_from(*starts)
        for start in starts:
            first_label.setdefault(start, label)

    omitted = [start for start in first_label if start not in stops]
    assert omitted, "it compared too little"
    for start, (prose, excerpt) in zip(omitted, tours.shown_starts(command, text), strict=True):
        entry = "\n".join(prose)
        assert prose[0] == f"### `{first_label[start]}` starts at `f{start}`"
        assert excerpt == source_of(start)
        assert tours.quoted(tours.fact(prose, "Needed by")) == [label for label in reaches if start in reaches[label]]
        assert listed("Builds on", entry) == [stop for stop in stops if stop in needs[start]]
        assert "Looks ahead to" not in entry
        assert set(numbers(r":f(\d+)` \(line", entry)) == needs[start].difference(stops)
        assert listed("Used by", entry) == [stop for stop in stops if start in needs[stop]]
        assert numbers(r"`patches.py:p(\d+)` \(line", entry) == patches[start]


Path("project/club").mkdir(parents=True)
Path("project/club/__init__.py").touch()
for first in range(0, COUNT, PER_FILE):
    lines = [line for d in range(first, first + PER_FILE) for line in source_of(d)]
    Path(f"project/club/m{first // PER_FILE}.py").write_text("\n".join(["import club", *lines]))

features = rng.sample(range(COUNT), 40)

# No feature needs these. Each changes the first feature's start, and one more definition.
patches, lines = [[] for _ in range(COUNT)], ["import club"]
for patch in range(COUNT):
    lines.append(f"def p{patch}():")
    for d in {features[0], rng.randrange(COUNT)}:
        patches[d].append(patch)
        lines.append(f"    club.m{d // PER_FILE}.f{d}" + rng.choice([" = None", ".calls += 1", "[0].clear()"]))
Path("project/patches.py").write_text("\n".join(lines))

check(features, wanted=200)
check(features, wanted=COUNT)
check(features[:2], wanted=30)

# These features overlap, and the last starts at every definition.
files = range(COUNT // PER_FILE)
check_shown_starts({"some": rng.sample(files, 20), "more": rng.sample(files, 60), "all": files}, wanted=200)
