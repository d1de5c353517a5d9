"""Compares the stories that the built program prints with those of real runs, for the other scripts."""
import collections
import os
import re
import subprocess
import sys

Story = collections.namedtuple("Story", "read pause write action")  # the numbers of four lines


def load(code, **outside):
    """Runs a case's top level, with stand-ins for what it imports, and returns its variables."""
    exec(compile(re.sub("from outside.*", "", code), "case", "exec"), outside)
    return outside


def current_line():
    """The line of the case that's running, or None if it isn't."""
    frame = sys._getframe()
    while frame and frame.f_code.co_filename != "case":
        frame = frame.f_back
    return frame and frame.f_lineno


def parse(finding, code):
    """Also checks that the heading agrees with the steps, and that each step quotes its own line."""
    rows = [[side.strip() for side in row.split(" |")] for row in finding.splitlines() if " |" in row][1:]
    assert [bool(right) for _, right in rows] == [False] * 4 + [True] * 2 + [False] * 2, finding

    lines = []
    for step, (caption, quote) in enumerate(zip(rows[::2], rows[1::2]), 1):
        line = int(re.fullmatch(rf"{step}\. .* \(line (\d+)(, in .*)?\)", "".join(caption))[1])
        quoted, source = "".join(quote), code.splitlines()[line - 1].strip()
        assert quoted == source or quoted.endswith("…") and source.startswith(quoted[:-1]), finding
        lines.append(line)

    assert re.match(rf"\S+:{lines[0]}: .* may be stale by line {lines[3]}\n", finding), finding
    return Story(*lines)


def printed(cases):
    """Has the program read all the cases at once, and returns the stories that it tells of each."""
    os.mkdir("cases")
    for number, code in enumerate(cases):
        with open(f"cases/{number}.py", "w") as file:
            file.write(code)

    result = subprocess.run([os.environ["PROGRAM"], "cases"], capture_output=True, text=True)
    assert (result.returncode, result.stderr) == (1, ""), result.stderr
    stories = [set() for _ in cases]
    for finding in re.split(r"^(?=cases/)", result.stdout, flags=re.M)[1:]:
        number = int(re.match(r"cases/(\d+)", finding)[1])
        stories[number].add(parse(finding, cases[number]))
    return stories


def compare(cases, real, needed=None):
    """`real` has the stories of each case's racing runs, and only those may be told.

    One must be, if any is `needed`. By default all are, but NOTES.md leaves out what prepares for a check.
    """
    faults = []
    for code, told, happened, wanted in zip(cases, printed(cases), real, needed or real):
        if told - happened:
            faults.append(f"made up: {sorted(told - happened)} in {code}")
        elif wanted and not told:
            faults.append(f"missed: {sorted(wanted)} in {code}")

    print(*sorted(faults, key=len)[:3], sep="\n")
    assert not faults, f"{len(faults)} cases differ"
    racing = sum(map(bool, real))
    assert len(cases) / 10 < racing < len(cases) * 9 / 10, f"{racing} cases race"
