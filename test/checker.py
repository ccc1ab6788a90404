"""Runs $PROGRAM, and reads every line of its report."""
import os
import re
import subprocess
from collections import namedtuple

# `refusal` is none for a function that's analyzed, and `operations` is by "line:column".
Section = namedtuple("Section", "name file line refusal variables operations")
Variable = namedtuple("Variable", "role name type range")
Operation = namedtuple("Operation", "verdict place kind source reason")


def remove_marks(marked):
    """@N@ stands just before operation N's operator. Returns the source, and each N by its place."""
    numbers, lines = {}, []
    for line in marked.split("\n"):
        while mark := re.search(r"@(\d+)@", line):
            numbers[f"{len(lines) + 1}:{mark.start() + 1}"] = int(mark[1])
            line = line[: mark.start()] + line[mark.end() :]
        lines.append(line)
    return "\n".join(lines), numbers


def span(text):
    low, _, high = text.partition("..")
    return int(low), int(high or low)


def read_section(text):
    heading, *lines = text.splitlines()
    name, file, line = re.fullmatch(r"(.+) \((.+):(\d+)\)", heading).groups()
    refusal = lines and re.fullmatch(r"  not analyzed, because of line (\d+): (.+)", lines[0]) or None
    section = Section(name, file, int(line), refusal and refusal.groups(), [], {})
    for row in lines[1:] if refusal else lines:
        cells = re.split(r"  +", row.strip())
        if cells[0] in ("safe", "unproven"):
            assert cells[1] not in section.operations, f"listed twice: {row}"
            assert not refusal or (cells[0], cells[4]) == ("unproven", "not analyzed"), row
            section.operations[cells[1]] = Operation(*cells)
        else:
            assert not refusal and cells[0] in ("input", "assigned", "local", "result"), row
            section.variables.append(Variable(*cells))
    return section


def open_points(section):
    """Returns a pattern for each line that the section should have under "Not shown safe"."""
    if section.refusal:
        line, reason = section.refusal
        return [re.escape(f"  {section.file}:{line}:") + r"\d+" + re.escape(f": {section.name} isn't analyzed: {reason}")]
    unproven = [row for row in section.operations.values() if row.verdict == "unproven"]
    return [re.escape(f"  {section.file}:{row.place}: {row.kind} `{row.source}`: {row.reason}") for row in unproven]


def review(*arguments, int_bits=64):
    """Returns the report's sections, once its last list, its totals and the exit code agree with them."""
    command = [os.environ["PROGRAM"], *arguments, "--int-bits", str(int_bits)]
    run = subprocess.run(command, capture_output=True, text=True, timeout=300)
    assert run.stdout and not run.stderr, f"there's no report: {run.stderr}"
    *parts, totals = run.stdout.split("\n\n")
    listed = parts.pop().splitlines()[1:] if parts and parts[-1].startswith("Not shown safe:\n") else []
    sections = [read_section(part) for part in parts]

    expected = [pattern for section in sections for pattern in open_points(section)]
    assert len(listed) == len(expected), f"{len(listed)} points are listed as not shown safe, of {len(expected)}"
    for line, pattern in zip(listed, expected):
        assert re.fullmatch(pattern, line), f"{line} doesn't match {pattern}"

    refused = sum(section.refusal is not None for section in sections)
    verdicts = [row.verdict for section in sections for row in section.operations.values()]
    assert totals == (
        f"Functions: {len(sections) - refused} analyzed, {refused} not analyzed. An int has {int_bits} bits.\n"
        f"Operations: {verdicts.count('safe')} safe, {verdicts.count('unproven')} unproven.\n"
    ), totals
    assert run.returncode == (1 if expected else 0), f"it exits with {run.returncode}"
    return sections


def review_by_name(*arguments):
    return {section.name: section for section in review(*arguments)}
