#!/usr/bin/env python3
"""Writes a project whose references are known, and checks the rules on the Markdown of its tours."""
import random
import re
import sys
from collections import Counter
from pathlib import Path

sys.dont_write_bytecode = True
import tours

COUNT, PER_FILE, BUDGET = 10_000, 50, 40
rng = random.Random(1)

# Most references go a little way back. A few go forward, which makes cycles.
needs = [
    {n for n in [d - rng.randint(1, 300) for _ in range(rng.randint(0, 3))] if n >= 0}
    for d in range(COUNT)
]
for user in rng.sample(range(COUNT), 500):
    for need in sorted(needs[user])[-1:]:
        needs[need].add(user)
documented = {d for d in range(COUNT) if rng.random() < 0.5}


def source_of(d):
    lines = [f"def f{d}():"] + ['    """Does its part."""'] * (d in documented)
    for need in sorted(needs[d]):
        module = f"m{need // PER_FILE}"
        if need // PER_FILE == d // PER_FILE:
            lines.append(f"    f{need}()")
        elif need % 2:
            lines.append(f"    club.{module}.f{need}()")
        else:
            lines += [f"    from .{module} import f{need} as g{need}", f"    g{need}()"]
    return lines + ["    pass"] * (50 if d % 97 == 0 else 1)


def reached_from(*starts):
    found, pending = set(starts), list(starts)
    while pending:
        new = needs[pending.pop()] - found
        found |= new
        pending += new
    return found


def address_of(d):
    return f"club/m{d // PER_FILE}.py:f{d}"


indexes = {address_of(d): d for d in range(COUNT)}


def indexes_of(entries):
    return [indexes[entry.address] for entry in entries]


def tour_of(arguments, wanted):
    return tours.Tour(["project", *arguments, "--stops", str(wanted), "--lines", str(BUDGET)])


def check(tour, starts_by_label, wanted):
    reaches = {label: reached_from(*starts) for label, starts in starts_by_label.items()}
    assert set(tour.starts) == {address_of(start) for starts in starts_by_label.values() for start in starts}
    check_choice(tour, reaches.values(), wanted)
    check_sessions(tour)
    tours.check_references(tour, {address_of(d): set(map(address_of, needs[d])) for d in range(COUNT)})
    for d, entry in zip(indexes_of(tour.entries), tour.entries):
        assert entry.excerpts == [source_of(d)], entry
        assert entry.needed_by == [label for label, reach in reaches.items() if d in reach], entry
        assert entry.listed["Methods left out"] == [], entry
        assert entry.listed["Changed by"] == [f"patches.py:p{patch}" for patch in patches[d]], entry
    assert indexes_of(tour.asked_about) == [d for d in indexes_of(tour.stops) if d not in documented]


def check_choice(tour, reaches, wanted):
    stops = set(indexes_of(tour.stops))
    scores = Counter(d for reach in reaches for d in reach)
    left_out = scores.keys() - stops
    assert len(stops) >= min(wanted, len(scores))
    assert min(scores[d] for d in stops) >= max((scores[d] for d in left_out), default=1)
    assert set(tour.left_out) == set(map(address_of, left_out))
    assert tour.feature_sizes == [(f"{len(reach):,}", f"{len(reach & stops):,}") for reach in reaches]


def check_sessions(tour):
    position = {stop: at for at, stop in enumerate(indexes_of(tour.stops))}
    for session in tour.sessions:
        members = indexes_of(session.stops)
        length = sum(len(source_of(d)) for d in members)
        assert f"({length:,} line" in session.heading
        assert session.is_over_budget == (length > BUDGET)
        if length > BUDGET:
            assert all(set(members) <= reached_from(d) for d in members), "a long session could be divided"
        for stop in members:
            for later in (need for need in needs[stop] if position.get(need, -1) > position[stop]):
                assert later in members and stop in reached_from(later), "a stop precedes what it needs"


def check_functions(starts, wanted):
    """Each feature is one function. The tour is made with and without the changers."""
    tour = tour_of([f"f{d}" for d in starts], wanted)
    check(tour, {f"f{d}": [d] for d in starts}, wanted)
    unpatched = tours.Tour([*tour.arguments, "--exclude", "patches.py"])
    without_changers = re.sub(r"^- Changed by: .*\n", "", tour.text, flags=re.M)
    assert without_changers == unpatched.text, "changers affect the rest of the tour"


def check_files(files_by_label, wanted):
    """Each feature is some files, which are given by their numbers. The tour shows their starts."""
    arguments = [f"{label}=club/m{file}.py" for label, files in files_by_label.items() for file in files]
    tour = tour_of(arguments, wanted).with_starts_shown()
    starts_by_label, first_label = {}, {}
    for label, files in files_by_label.items():
        starts_by_label[label] = [file * PER_FILE + at for file in files for at in range(PER_FILE)]
        for start in starts_by_label[label]:
            first_label.setdefault(start, label)

    check(tour, starts_by_label, wanted)
    omitted = [start for start in first_label if address_of(start) not in tour.by_address]
    assert omitted, "it compared too little"
    assert [entry.heading for entry in tour.shown_starts] == [f"`{first_label[d]}` starts at `f{d}`" for d in omitted]


Path("project/club").mkdir(parents=True)
Path("project/club/__init__.py").touch()
for first in range(0, COUNT, PER_FILE):
    lines = [line for d in range(first, first + PER_FILE) for line in source_of(d)]
    Path(f"project/club/m{first // PER_FILE}.py").write_text("\n".join(["import club", *lines]))

features = rng.sample(range(COUNT), 40)

# No feature needs these. Each changes the first feature's start, and one more definition.
patches, lines = [[] for _ in range(COUNT)], ["import club"]
for patch in range(COUNT):
    lines.append(f"def p{patch}():")
    for d in {features[0], rng.randrange(COUNT)}:
        patches[d].append(patch)
        lines.append(f"    club.m{d // PER_FILE}.f{d}" + rng.choice([" = None", ".calls += 1", "[0].clear()"]))
Path("project/patches.py").write_text("\n".join(lines))

check_functions(features, wanted=200)
check_functions(features, wanted=COUNT)
check_functions(features[:2], wanted=30)

# These features overlap, and the last starts at every definition.
files = range(COUNT // PER_FILE)
check_files({"some": rng.sample(files, 20), "more": rng.sample(files, 60), "all": files}, wanted=200)
