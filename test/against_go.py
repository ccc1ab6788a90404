#!/usr/bin/env python3
"""Compares $PROGRAM's report with what happens when Go runs the same functions.

Each random function is written twice: plainly, for the checker, and with every operation traced,
for Go. Every value that Go meets has to be in the range reported for it, and an operation that
ever goes wrong has to be unproven. Each verdict also has to follow from the ranges beside it, and
name the right type or length. A call goes wrong if an argument leaves its declared range, or if
anything goes wrong inside it. Its arguments are a seed and the width of an int.
"""
import re
import sys
from pathlib import Path

from checker import Operation, remove_marks, review, span
from random_go import TYPES, HelperWriter, Writer, set_int_bits, written
from scaffolding import enter_module, go

WITHOUT_CALLS = 500
FUNCTIONS = 800
CALLS = 30
INT_BITS = int(sys.argv[2]) if len(sys.argv) > 2 else 64


def writers():
    """After those without calls come families of three helpers and two functions that call them."""
    yield from (Writer(f"f{n}") for n in range(WITHOUT_CALLS))
    for first in range(WITHOUT_CALLS, FUNCTIONS, 5):
        helpers = ()
        for n in range(first, first + 3):
            helpers += (HelperWriter(f"f{n}", helpers),)
        yield from (*helpers, Writer(f"f{first + 3}", helpers), Writer(f"f{first + 4}", helpers))


def write_files():
    """Returns the plain file's lines, each operation's number by its line and column, and each function's inputs."""
    plain, traced, calls, ranges, inputs = "package p\n", "package main\n", "", "", {}
    for writer in writers():
        code = writer.function()
        plain, traced, calls = plain + code[0], traced + code[1], calls + writer.calls(CALLS)
        calls += writer.traced_call() if isinstance(writer, HelperWriter) else ""
        inputs[writer.name] = {}
        initial = {name: given for each in writer.package for name, given in each.initial.items()}
        for name, declared, widest in [row for each in writer.parameters + writer.package for row in each.rows()]:
            note = "" if declared else "(from its initializer)" if name in initial else "(none declared)"
            inputs[writer.name][name] = declared or initial.get(name) or widest, note
            ranges += f"{writer.name}.{name} = {declared[0]}..{declared[1]}\n" if declared else ""

    source, numbers = remove_marks(plain)
    tracer = (Path(__file__).parent / "tracer" / "tracer.go").read_text()
    enter_module({"plain.go": source, "traced.go": traced + calls, "tracer.go": tracer, "ranges": ranges})
    return source.splitlines(), numbers, inputs


NUMBERS = r"\(?(-?\d+(?:\.\.-?\d+)?)\)?"
REASON = re.compile(rf"{NUMBERS}(?: ([-+*/%<>]+) {NUMBERS})?(?: = {NUMBERS})? (fits|may not fit|but) (.+)")
CALL = re.compile(r"(\w+)\(([-\d., ]+)\)(?: = ([-\d., ]+))?(?: but (.+))?")


def includes(outer, inner):
    return outer[0] <= inner[0] and inner[1] <= outer[1]


def read_call(row, helper):
    name, arguments, results, doubt = CALL.fullmatch(row.reason).groups()
    assert name == helper.name and (row.verdict == "safe") == (doubt is None), row
    arguments = [span(text) for text in arguments.split(", ")]
    results = [span(text) for text in results.split(", ")] if results else []

    rows = [input_row for each in helper.parameters for input_row in each.rows()]
    pairs = zip(rows, arguments, strict=True)
    outside = [(name, declared) for (name, declared, widest), given in pairs if not includes(declared or widest, given)]
    if outside:
        name, declared = re.fullmatch(r"(\S+) may be outside (\S+)", doubt).groups()
        assert (name, span(declared)) == outside[0], row
    elif doubt:
        place, kind, source, reason = re.fullmatch(r"reaches plain.go:(\S+): (\w+) `(.+?)`: (.+)", doubt).groups()
        assert " but reaches " not in reason, row
        read_operation(Operation("unproven", place, kind, source, reason), *written[numbers[place]])
    return {f"{part}{i}": shown for part, spans in [("argument", arguments), ("result", results)] for i, shown in enumerate(spans)}


def read_operation(row, kind, room, symbol):
    """Returns the ranges that a row shows, once its words and its verdict are found to follow from them."""
    assert row.kind == kind, row
    if row.reason == "never reached with these inputs":
        assert row.verdict == "safe", row
        return {}
    if kind == "call":
        return read_call(row, room)
    reason = re.sub("^-", "0 - ", row.reason) if kind == "negation" else row.reason
    left, shown_symbol, right, exact, verb, rest = REASON.fullmatch(reason).groups()
    assert shown_symbol == symbol and (row.verdict == "safe") == (verb == "fits"), row
    if kind == "index":
        right = rest.removeprefix("length ")
    shown = {part: span(text) for part, text in [("left", left), ("right", right), ("exact", exact)] if text}

    if symbol in ("/", "%") and includes(shown["right"], (0, 0)):
        assert (verb, rest) == ("but", "the divisor may be 0"), row
    elif kind == "shift" and shown["right"][0] < 0:
        assert (verb, rest) == ("but", "the count may be negative"), row
    elif symbol == "<<" and shown["right"][1] > 64:
        assert (verb, rest) == ("but", "the count may be above 64"), row
    elif kind == "index":
        fits = includes((0, shown["right"][0] - 1), shown["left"])
        assert verb == ("fits" if fits else "may not fit") and includes(room, shown["right"]), row
    else:
        fits = includes(TYPES[room], shown["exact" if symbol else "left"])
        assert verb == ("fits" if fits else "may not fit") and rest[-1].isdigit() and TYPES[rest] == TYPES[room], row
    return shown


def read_report(sections):
    """Returns the ranges and the verdicts, under the names that the tracer uses."""
    ranges, verdicts = {}, {}
    assert [section.name for section in sections] == [f"f{n}" for n in range(FUNCTIONS)]
    for section in sections:
        assert not section.refusal and lines[section.line - 1].startswith(f"func {section.name}("), section
        given = {row.name: row.range.partition(" ") for row in section.variables if row.role == "input"}
        assert {name: (span(text), note) for name, (text, _, note) in given.items()} == inputs[section.name], section
        for row in section.variables:
            if row.role != "input" and row.range != "never reached":
                ranges[f"result{row.name}_{section.name}" if row.role == "result" else row.name.split()[0]] = span(row.range)
        for place, row in section.operations.items():
            n, line = numbers[place], lines[int(place.partition(":")[0]) - 1]
            assert all(part in line for part in row.source.split(" ... ")), row
            verdicts[str(n)] = row.verdict
            ranges |= {f"{n}.{part}": shown for part, shown in read_operation(row, *written[n]).items()}
    assert len(verdicts) == len(numbers), "an operation has no verdict"
    return ranges, verdicts


set_int_bits(INT_BITS)
lines, numbers, inputs = write_files()
machine = {"GOARCH": "386"} if INT_BITS == 32 else {}
trace = go("run", "traced.go", "tracer.go", **machine)
met = {name: (int(low), int(high)) for name, low, high in map(str.split, trace.splitlines())}
went_wrong = {name.removesuffix(".wrong") for name in met if name.endswith(".wrong")}

for passes in ("0", "3", "1024"):
    ranges, verdicts = read_report(review("plain.go", "--ranges", "ranges", "--exact-passes", passes, int_bits=INT_BITS))
    for n in went_wrong:
        assert verdicts[n] == "unproven", f"operation {n} went wrong, but is called safe"
    for name, (low, high) in met.items():
        n, _, part = name.partition(".")
        if part == "wrong" or (part == "exact" and name not in ranges and verdicts[n] == "unproven"):
            continue  # A shift by a huge count has no result to show.
        assert name in ranges, f"{name} occurs, but has no range"
        assert includes(ranges[name], (low, high)), f"{name} is {low}..{high}, not {ranges[name]}"

    # A checker that gave up on everything would pass so far.
    went_right = {name.removesuffix(".left") for name in met if name.endswith(".left")} - went_wrong
    safe = sum(verdicts[n] == "safe" for n in went_right)
    print(f"{passes} exact passes: {len(went_wrong)} went wrong, and {safe} of the other {len(went_right)} are safe")
    assert len(went_wrong) > 100 and safe > 0.6 * len(went_right)

    made = {name.removesuffix(".argument0") for name in met if name.endswith(".argument0")}
    safe = sum(verdicts[n] == "safe" for n in made)
    print(f"  of the calls, {len(made & went_wrong)} went wrong, and {safe} of the other {len(made - went_wrong)} are safe")
    assert len(made & went_wrong) > 20 and safe > max(20, 0.5 * len(made - went_wrong))
