#!/usr/bin/env python3
"""Compares $PROGRAM's report with what happens when Go runs the same functions.

Each random function is written twice: plainly, for the checker, and with every operation traced,
for Go. Every value that Go meets has to be in the range reported for it, and an operation that
ever goes wrong has to be unproven. Each verdict also has to follow from the ranges beside it, and
name the right type or length. An argument chooses another seed.
"""
import os
import random
import re
import shutil
import subprocess
import sys

from checker import remove_marks, review, span, write_file

FUNCTIONS = 250
CALLS = 30
TYPES = {f"int{n}": (-(1 << n - 1), (1 << n - 1) - 1) for n in (8, 16, 32, 64)}
TYPES |= {f"uint{n}": (0, (1 << n) - 1) for n in (8, 16, 32, 64)}
TYPES["int"] = TYPES["int64"]

rng = random.Random(int(sys.argv[1]) if len(sys.argv) > 1 else 1)
counter = iter(range(1, 1 << 30))
KINDS = {"+": "addition", "-": "subtraction", "*": "multiplication", "/": "division", "%": "remainder", "<<": "shift", ">>": "shift"}
written = {}


def new_operation(kind, room, symbol=None):
    """Returns its number. `room` is the type that it has to fit, or the range of an array's length."""
    n = next(counter)
    written[n] = kind, room, symbol
    return n


def pick_value(kind):
    low, high = TYPES[kind]
    near = rng.choice([0] * 12 + [60, 1000, low, high])
    return max(low, min(high, near + rng.randint(-3, 9)))


def both(template, *parts):
    """Code is a pair of its plain form and its traced form."""
    return tuple(template.format(*(p if isinstance(p, str) else p[side] for p in parts)) for side in (0, 1))


def operate(op, kind, left, right):
    """In the plain form, @N@ stands just before operation N's operator."""
    if op not in KINDS:
        return both("({} " + op + " {})", left, right)
    n = new_operation(KINDS[op], kind, op)
    return f"({left[0]} @{n}@{op} {right[0]})", f'op({n}, "{op}", {left[1]}, {right[1]})'


def noted(name, value):
    return value[0], f'note("{name}", {value[1]})'


class Writer:
    """Writes one random function."""

    def __init__(self, name):
        self.name = name
        self.kinds = rng.sample(sorted(TYPES), 2)
        self.scope = [(f"p{i}_{name}", self.kinds[i % 2]) for i in range(4)]
        self.parameters = list(self.scope)
        self.array = f"a_{name}"
        self.labels = []

    def variable(self, kind):
        return rng.choice([name for name, its_kind in self.scope if its_kind == kind])

    def element(self, depth):
        n, index = new_operation("index", (4, 4)), self.value(rng.choice(self.kinds), depth)
        if rng.random() < 0.7:
            index = both("({} & 3)", index)
        return f"{self.array}@{n}@[{index[0]}]", f"{self.array}[index({n}, {index[1]}, 4)]"

    def operand(self, kind, depth, op):
        """A right operand, which may be a constant."""
        if op in ("<<", ">>"):
            return both(f"uint({rng.randint(0, 9)})") if rng.random() < 0.6 else self.value(rng.choice(self.kinds), depth)
        return both(f"{kind}({pick_value(kind) or 1})") if rng.random() < 0.5 else self.value(kind, depth)

    def value(self, kind, depth=2):
        form = rng.randrange(14) if depth > 0 else 0
        if form < 4:
            return both(self.variable(kind))
        if form == 4 and kind == self.kinds[0]:
            return self.element(depth - 1)
        if form <= 5:
            n, inner = new_operation("conversion", kind), self.value(rng.choice(self.kinds), depth - 1)
            return f"{kind}@{n}@({inner[0]})", f"convert[{kind}]({n}, {inner[1]})"
        inner = self.value(kind, depth - 1)
        if form == 6:
            n = new_operation("negation", kind, "-")
            return rng.choice([(f"(@{n}@-{inner[0]})", f'op({n}, "-", {kind}(0), {inner[1]})'), both("(^{})", inner)])
        if form == 7:
            return both(rng.choice(["min", "max"]) + "({}, {})", inner, self.operand(kind, depth - 1, ""))
        op = rng.choice("+ + + - - * / % << >> & | ^ &^".split())
        return operate(op, kind, inner, self.operand(kind, depth - 1, op))

    def condition(self, depth=2):
        form = rng.randrange(9) if depth > 0 else 8
        if form < 3:
            op = ["&&", "||", "=="][form]
            return both("({} " + op + " {})", self.condition(depth - 1), self.condition(depth - 1))
        if form == 3:
            return both("!{}", self.condition(depth - 1))
        kind, op = rng.choice(self.kinds), rng.choice("< <= == != >= >".split())
        return both("({} " + op + " {})", self.value(kind, rng.randrange(2)), self.operand(kind, 1, ""))

    def block(self, depth, new=()):
        outer = list(self.scope)
        self.scope += new
        lines = [(f"_ = {name}", f'note("{name}", {name})') for name, _ in new]
        lines += [self.statement(depth) for _ in range(rng.randint(1, 3))]
        self.scope = outer
        return both("{}\n" * len(lines), *lines)

    def update(self, name, kind, op, value):
        n = new_operation(KINDS[op], kind, op)
        return f"{name} @{n}@{op}= {value[0]}", f'{name} = note("{name}", op({n}, "{op}", {name}, {value[1]}))'

    def loop(self, depth):
        kind, label, name = rng.choice(self.kinds), f"l{next(counter)}", f"v{next(counter)}"
        form, new = rng.randrange(4), [(name, kind)]
        if form == 0:
            post = self.update(name, kind, rng.choice("++-"), both(f"{kind}({rng.randint(1, 3)})"))
            head = both(f"{name} := {kind}(0); {name} < {{}}; {{}}", self.operand(kind, 1, ""), post)
        elif form == 1:
            head = both(name + " := range {}", self.operand(kind, 1, ""))
        elif form == 2:
            head, new = both(f"_, {name} := range {self.array}"), [(name, self.kinds[0])]
        else:
            head, new = self.condition(), []
        self.labels.append(label)
        body = self.block(depth - 1, new)
        self.labels.pop()
        prefix = label + ": " if f" {label}\n" in body[0] else ""
        return both(prefix + "for {} {{\n{}{}}}", head, ("", "tick()\n"), body)

    def switch(self, depth):
        kind = rng.choice(self.kinds)
        tag = self.value(kind, 1)
        heads = [both(f"case {n}, {{}}", self.value(kind, 1)) for n in rng.sample(range(6), 2)]
        if rng.random() < 0.5:
            tag, heads = both(""), [both("case {}", self.condition()) for _ in heads]
        heads.insert(rng.randrange(3), rng.choice([both("default"), both("case {}", both("7") if tag[0] else self.condition())]))
        endings = [rng.choice(["", "break\n", "fallthrough\n"]) for _ in heads[1:]] + [""]
        cases = [both("{}:\n{}{}", head, self.block(depth - 1), end) for head, end in zip(heads, endings)]
        return both("switch {} {{\n{}{}{}}}", tag, *cases)

    def statement(self, depth):
        kind, form = rng.choice(self.kinds), rng.randrange(13 if depth > 0 else 8)
        name = self.variable(kind)
        if form == 0:
            return both(name + " = {}", noted(name, self.operand(kind, 2, "")))
        if form <= 2:
            op = rng.choice("+ + - * / % << >>".split())
            return self.update(name, kind, op, self.operand(kind, 1, op))
        if form == 3:
            name = f"v{next(counter)}"
            value = noted(name, self.value(kind))
            self.scope.append((name, kind))
            return both(f"{name} := {{}}; _ = {name}", value)
        if form == 4:
            other = self.variable(kind)
            return both(f"{name}, {other} = {{}}, {{}}", noted(name, both(other)), noted(other, self.value(kind, 1)))
        if form == 5:
            return both("{} = {}", self.element(1), noted(self.array, self.value(self.kinds[0], 1)))
        if form <= 7:
            jump = both("return {}", noted(self.name, self.value(self.kinds[0])))
            if self.labels and rng.random() < 0.8:
                jump = both(rng.choice(["break", "continue"]) + rng.choice(["", " " + rng.choice(self.labels)]))
            return both("if {} {{\n{}\n}}", self.condition(), jump)
        if form <= 9:
            return both("if {} {{\n{}}} else {{\n{}}}", self.condition(), self.block(depth - 1), self.block(depth - 1))
        return self.switch(depth) if form == 10 else self.loop(depth)

    def function(self):
        kind = self.kinds[0]
        parameters = ", ".join(f"{name} {its_kind}" for name, its_kind in self.parameters)
        items = [noted(self.array, self.operand(kind, 0, "")) for _ in range(rng.randint(3, 4))]
        array = both(f"{self.array} := [4]{kind}" + "{{" + "{}, " * len(items) + "}}; _ = " + self.array, *items)
        body, result = self.block(3), noted(self.name, self.value(kind))
        return both(f"func {self.name}({parameters}) {kind} " + "{{\n{}\n{}return {}\n}}\n", array, body, result)


def write_files():
    """Returns the plain file's lines, and each operation's number by its line and column."""
    plain, traced, calls, ranges = "package p\n", "package main\n", "", ""
    for n in range(FUNCTIONS):
        writer = Writer(f"f{n}")
        code = writer.function()
        plain, traced = plain + code[0], traced + code[1]
        spans = [sorted([pick_value(kind), pick_value(kind)]) for _, kind in writer.parameters]
        for (name, _), (low, high) in zip(writer.parameters, spans):
            ranges += f"f{n}.{name} = {low}..{high}\n"
        rows = [[rng.choice([low, high, rng.randint(low, high)]) for low, high in spans] for _ in range(CALLS)]
        fields = "; ".join(f"p{i} {kind}" for i, (_, kind) in enumerate(writer.parameters))
        table = ", ".join("{" + ", ".join(map(str, row)) + "}" for row in rows)
        calls += f"for _, c := range []struct{{{fields}}}{{{table}}} {{ try(func() {{ f{n}(c.p0, c.p1, c.p2, c.p3) }}) }}\n"

    source, numbers = remove_marks(plain)
    write_file("plain.go", source)
    write_file("traced.go", f"{traced}func callAll() {{\n{calls}}}\n")
    write_file("ranges", ranges)
    return source.splitlines(), numbers


NUMBERS = r"\(?(-?\d+(?:\.\.-?\d+)?)\)?"
REASON = re.compile(rf"{NUMBERS}(?: ([-+*/%<>]+) {NUMBERS})?(?: = {NUMBERS})? (fits|may not fit|but) (.+)")


def includes(outer, inner):
    return outer[0] <= inner[0] and inner[1] <= outer[1]


def read_operation(row, kind, room, symbol):
    """Returns the ranges that a row shows, once its words and its verdict are found to follow from them."""
    assert row.kind == kind, row
    if row.reason == "never reached with these inputs":
        assert row.verdict == "safe", row
        return {}
    reason = re.sub("^-", "0 - ", row.reason) if kind == "negation" else row.reason
    left, shown_symbol, right, exact, verb, rest = REASON.fullmatch(reason).groups()
    assert shown_symbol == symbol and (row.verdict == "safe") == (verb == "fits"), row
    if kind == "index":
        right = rest.removeprefix("length ")
    shown = {part: span(text) for part, text in [("left", left), ("right", right), ("exact", exact)] if text}

    if symbol in ("/", "%") and includes(shown["right"], (0, 0)):
        assert (verb, rest) == ("but", "the divisor may be 0"), row
    elif kind == "shift" and shown["right"][0] < 0:
        assert (verb, rest) == ("but", "the count may be negative"), row
    elif symbol == "<<" and shown["right"][1] > 64:
        assert (verb, rest) == ("but", "the count may be above 64"), row
    elif kind == "index":
        fits = includes((0, shown["right"][0] - 1), shown["left"])
        assert verb == ("fits" if fits else "may not fit") and includes(room, shown["right"]), row
    else:
        fits = includes(TYPES[room], shown["exact" if symbol else "left"])
        assert verb == ("fits" if fits else "may not fit") and rest[-1].isdigit() and TYPES[rest] == TYPES[room], row
    return shown


def read_report(sections):
    """Returns the ranges and the verdicts, under the names that the tracer uses."""
    ranges, verdicts = {}, {}
    assert [section.name for section in sections] == [f"f{n}" for n in range(FUNCTIONS)]
    for section in sections:
        assert not section.refusal and lines[section.line - 1].startswith(f"func {section.name}("), section
        for row in section.variables:
            if row.role != "input" and row.range != "never reached":
                ranges[section.name if row.role == "result" else row.name.split()[0]] = span(row.range)
        for place, row in section.operations.items():
            n, line = numbers[place], lines[int(place.partition(":")[0]) - 1]
            assert all(part in line for part in row.source.split(" ... ")), row
            verdicts[str(n)] = row.verdict
            ranges |= {f"{n}.{part}": shown for part, shown in read_operation(row, *written[n]).items()}
    assert len(verdicts) == len(numbers), "an operation has no verdict"
    return ranges, verdicts


lines, numbers = write_files()
shutil.copy(os.path.join(os.path.dirname(os.path.abspath(__file__)), "tracer", "tracer.go"), ".")
trace = subprocess.run(["go", "run", "-gcflags=-N -l", "traced.go", "tracer.go"], stdout=subprocess.PIPE, text=True, check=True)
met = {name: (int(low), int(high)) for name, low, high in map(str.split, trace.stdout.splitlines())}
went_wrong = {name.removesuffix(".wrong") for name in met if name.endswith(".wrong")}

for passes in ("0", "3", "1024"):
    ranges, verdicts = read_report(review("plain.go", "--ranges", "ranges", "--exact-passes", passes))
    for n in went_wrong:
        assert verdicts[n] == "unproven", f"operation {n} went wrong, but is called safe"
    for name, (low, high) in met.items():
        n, _, part = name.partition(".")
        if part == "wrong" or (part == "exact" and name not in ranges and verdicts[n] == "unproven"):
            continue  # A shift by a huge count has no result to show.
        assert name in ranges, f"{name} occurs, but has no range"
        assert includes(ranges[name], (low, high)), f"{name} is {low}..{high}, not {ranges[name]}"

    # A checker that gave up on everything would pass so far.
    went_right = {name.removesuffix(".left") for name in met if name.endswith(".left")} - went_wrong
    safe = sum(verdicts[n] == "safe" for n in went_right)
    print(f"{passes} exact passes: {len(went_wrong)} went wrong, and {safe} of the other {len(went_right)} are safe")
    assert len(went_wrong) > 100 and safe > 0.6 * len(went_right)
