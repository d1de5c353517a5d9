#!/usr/bin/env python3
"""Accepts some or all of a generated project's findings, and checks that just those are hidden.

Its checks often share a finding, have equal entries, or have competing writes of several fields.
"""
import collections
import os
import random
import re
import subprocess

CASES = 600
DATA = ["parcel.van@", "parcel.van@.driver@", "other.van@", "other.van@.driver@"]
CHECKS = ["assert {data}", "assert {data}", "ensure@(parcel)", "match parcel:\n    case Parcel(van@=None): return"]
ACTIONS = ["send(parcel.van@, other.van@)", "{data} = 1", "await finish@(parcel)"]
HELPERS = [
    "def ensure@(parcel):\n    assert parcel.van@",
    "async def finish@(parcel):\n    await plan()\n    send(parcel.van@)",
    "def scrap(a): a.van@ = None",
    "def fire(b): b.driver@ = None",
]

rng = random.Random(int(os.environ.get("SEED", 1)))


def task(name):
    lines = [*rng.choices(CHECKS, k=rng.randint(1, 3)), "await plan()", rng.choice(ACTIONS)]
    body = "\n".join(line.format(data=rng.choice(DATA)) for line in lines)
    return f"async def {name}(parcel, other):\n" + re.sub("(?m)^", "    ", "\n".join([body] * rng.randint(1, 2)))


def case(number):
    parts = [*HELPERS, task("dispatch"), task("express")]
    rng.shuffle(parts)
    return "\n".join(parts).replace("@", str(number)).split("\n")


def run(files, known=None, *options):
    """Returns the exit code and the output."""
    for path, lines in files.items():
        with open(path, "w") as file:
            file.write("\n".join(lines))
    if known is not None:
        with open("known.txt", "w") as file:
            file.write("\n".join(known))
        options = ["--known", "known.txt"]
    result = subprocess.run([os.environ["PROGRAM"], *options, "cases"], capture_output=True, text=True)
    assert result.stderr == "", result.stderr
    return result.returncode, result.stdout


def entries_of(files):
    code, output = run(files, None, "--list")
    assert code == 0
    return output.splitlines()


def stories_in(output):
    return re.findall(r"(?m)^cases/.* may be stale .*\n\n(?:  .*\n)+", output)


def read_of(story):
    path, line = story.split(":")[:2]
    return path, int(line)


def gist_of(story):
    """The file, the pause, the action and the written field, which is all that sharing goes by."""
    lines = re.findall(r"[24]\. .*?\(line (\d+)", story)
    return read_of(story)[0], *lines, re.search(r"3\. writes \S*\.(\w+)", story)[1]


def leftovers_in(output):
    return [(path, int(line)) for path, line in re.findall(r"(?m)^(.*):(\d+): nothing to accept$", output)]


def check_a_fresh_list(files):
    entries = entries_of(files)
    spaced = {path: [each for line in lines for each in [""] * rng.choice([0, 0, 5]) + [line]] for path, lines in files.items()}
    code, output = run(spaced, entries)
    assert code == 0 and "known.txt" not in output, output[:2000]
    assert sorted(entries_of(spaced)) == sorted(entries)
    assert run(spaced) == run(spaced, [])


def check_part_of_a_list(files):
    entries, stories = entries_of(files), stories_in(run(files, [])[1])
    assert len(set(entries)) < len(entries) == len(stories)

    chosen = rng.sample(entries, len(entries) // 2)
    spare, rest = collections.Counter(chosen), []
    for entry, story in zip(entries, stories):
        spare[entry] -= 1
        if spare[entry] < 0:
            rest.append(story)
    summary = f"{len(rest):,} stale checks in {CASES} files ({len(chosen):,} accepted)."
    assert run(files, chosen) == (1, "\n".join([*rest, summary, ""]))


def check_marks(files):
    marks = {(path, at + 1) for path, lines in files.items() for at in range(len(lines)) if rng.random() < 0.3}
    marked = {
        path: [line + "  # stale-ok: rare" * ((path, at) in marks) for at, line in enumerate(lines, 1)]
        for path, lines in files.items()
    }
    before, output = stories_in(run(files)[1]), run(marked)[1]
    after = stories_in(output)
    assert marks.isdisjoint(map(read_of, after))

    def told(stories):
        return {(read_of(story), gist_of(story)) for story in stories if read_of(story) not in marks}

    # More are told, since some unmarked checks had only shared a marked one's finding.
    assert told(before) < told(after) and set(map(gist_of, after)) <= set(map(gist_of, before))

    leftovers = set(leftovers_in(output))
    assert leftovers <= marks and leftovers.isdisjoint(map(read_of, before))
    without = {path: [(files if (path, at + 1) in leftovers else marked)[path][at] for at in range(len(files[path]))] for path in files}
    again = run(without)[1]
    assert told(stories_in(again)) == told(after) and again.splitlines()[-1] == output.splitlines()[-1]
    check_a_fresh_list(marked)
    check_marks_above(files, marks, marked)


def check_marks_above(files, marks, marked):
    """Moves each mark above its line, with a reason of up to four lines, and expects the same findings."""
    above, origins = {path: [] for path in files}, {}
    for path, lines in files.items():
        for at, line in enumerate(lines, 1):
            mark = [" " * rng.randrange(9) + "# stale-ok: rare", *["# and harmless"] * rng.randrange(4)]
            for each in mark * ((path, at) in marks) + [line]:
                above[path].append(each)
                origins[path, len(above[path])] = path, at

    expected, output = run(marked)[1], run(above)[1]
    assert output.splitlines()[-1] == expected.splitlines()[-1]
    assert [origins[read_of(story)] for story in stories_in(output)] == list(map(read_of, stories_in(expected)))
    assert [origins[mark] for mark in leftovers_in(output)] == leftovers_in(expected)
    assert all("stale-ok" in above[path][line - 1] for path, line in leftovers_in(output))
    assert entries_of(above) == [entry.replace("  # stale-ok: rare", "") for entry in entries_of(marked)]
    check_a_fresh_list(above)


os.mkdir("cases")
project = {f"cases/{number}.py": case(number) for number in range(CASES)}
check_a_fresh_list(project)
check_part_of_a_list(project)
check_marks(project)
