#!/usr/bin/env python3
"""Compares $PROGRAM's report with what happens when Go runs the same functions.

Each random function is written twice: plainly, for the checker, and with every operation traced,
for Go. Every value that Go meets has to be in the range reported for it, and an operation that
ever goes wrong has to be unproven. An argument chooses another seed.
"""
import os
import random
import re
import shutil
import subprocess
import sys

FUNCTIONS = 250
CALLS = 30
TYPES = {f"int{n}": (-(1 << n - 1), (1 << n - 1) - 1) for n in (8, 16, 32, 64)}
TYPES |= {f"uint{n}": (0, (1 << n) - 1) for n in (8, 16, 32, 64)}
TYPES["int"] = TYPES["int64"]

rng = random.Random(int(sys.argv[1]) if len(sys.argv) > 1 else 1)
counter = iter(range(1, 1 << 30))


def pick_value(kind):
    low, high = TYPES[kind]
    near = rng.choice([0] * 12 + [60, 1000, low, high])
    return max(low, min(high, near + rng.randint(-3, 9)))


def both(template, *parts):
    """Code is a pair of its plain form and its traced form."""
    return tuple(template.format(*(p if isinstance(p, str) else p[side] for p in parts)) for side in (0, 1))


def operate(op, left, right):
    """In the plain form, @N@ stands just before operation N's operator."""
    n = next(counter)
    plain = f"({left[0]} {op} {right[0]})" if op in "&^|" else f"({left[0]} @{n}@{op} {right[0]})"
    traced = f"({left[1]} {op} {right[1]})" if op in "&^|" else f'op({n}, "{op}", {left[1]}, {right[1]})'
    return plain, traced


def noted(name, value):
    return value[0], f'note("{name}", {value[1]})'


class Writer:
    """Writes one random function."""

    def __init__(self, name):
        self.name = name
        self.kinds = rng.sample(sorted(TYPES), 2)
        self.scope = [(f"p{i}_{name}", self.kinds[i % 2]) for i in range(4)]
        self.parameters = list(self.scope)
        self.array = f"a_{name}"
        self.labels = []

    def variable(self, kind):
        return rng.choice([name for name, its_kind in self.scope if its_kind == kind])

    def element(self, depth):
        n, index = next(counter), self.value(rng.choice(self.kinds), depth)
        if rng.random() < 0.7:
            index = both("({} & 3)", index)
        return f"{self.array}@{n}@[{index[0]}]", f"{self.array}[index({n}, {index[1]}, 4)]"

    def operand(self, kind, depth, op):
        """A right operand, which may be a constant."""
        if op in ("<<", ">>"):
            return both(f"uint({rng.randint(0, 9)})") if rng.random() < 0.6 else self.value(rng.choice(self.kinds), depth)
        return both(f"{kind}({pick_value(kind) or 1})") if rng.random() < 0.5 else self.value(kind, depth)

    def value(self, kind, depth=2):
        form = rng.randrange(14) if depth > 0 else 0
        if form < 4:
            return both(self.variable(kind))
        if form == 4 and kind == self.kinds[0]:
            return self.element(depth - 1)
        if form <= 5:
            n, inner = next(counter), self.value(rng.choice(self.kinds), depth - 1)
            return f"{kind}@{n}@({inner[0]})", f"convert[{kind}]({n}, {inner[1]})"
        inner = self.value(kind, depth - 1)
        if form == 6:
            n = next(counter)
            return rng.choice([(f"(@{n}@-{inner[0]})", f'op({n}, "-", {kind}(0), {inner[1]})'), both("(^{})", inner)])
        if form == 7:
            return both(rng.choice(["min", "max"]) + "({}, {})", inner, self.operand(kind, depth - 1, ""))
        op = rng.choice("+ + + - - * / % << >> & | ^ &^".split())
        return operate(op, inner, self.operand(kind, depth - 1, op))

    def condition(self, depth=2):
        form = rng.randrange(9) if depth > 0 else 8
        if form < 3:
            op = ["&&", "||", "=="][form]
            return both("({} " + op + " {})", self.condition(depth - 1), self.condition(depth - 1))
        if form == 3:
            return both("!{}", self.condition(depth - 1))
        kind, op = rng.choice(self.kinds), rng.choice("< <= == != >= >".split())
        return both("({} " + op + " {})", self.value(kind, rng.randrange(2)), self.operand(kind, 1, ""))

    def block(self, depth, new=()):
        outer = list(self.scope)
        self.scope += new
        lines = [(f"_ = {name}", f'note("{name}", {name})') for name, _ in new]
        lines += [self.statement(depth) for _ in range(rng.randint(1, 3))]
        self.scope = outer
        return both("{}\n" * len(lines), *lines)

    def update(self, name, op, value):
        n = next(counter)
        return f"{name} @{n}@{op}= {value[0]}", f'{name} = note("{name}", op({n}, "{op}", {name}, {value[1]}))'

    def loop(self, depth):
        kind, label, name = rng.choice(self.kinds), f"l{next(counter)}", f"v{next(counter)}"
        form, new = rng.randrange(4), [(name, kind)]
        if form == 0:
            post = self.update(name, rng.choice("++-"), both(f"{kind}({rng.randint(1, 3)})"))
            head = both(f"{name} := {kind}(0); {name} < {{}}; {{}}", self.operand(kind, 1, ""), post)
        elif form == 1:
            head = both(name + " := range {}", self.operand(kind, 1, ""))
        elif form == 2:
            head, new = both(f"_, {name} := range {self.array}"), [(name, self.kinds[0])]
        else:
            head, new = self.condition(), []
        self.labels.append(label)
        body = self.block(depth - 1, new)
        self.labels.pop()
        prefix = label + ": " if f" {label}\n" in body[0] else ""
        return both(prefix + "for {} {{\n{}{}}}", head, ("", "tick()\n"), body)

    def switch(self, depth):
        kind = rng.choice(self.kinds)
        tag = self.value(kind, 1)
        heads = [both(f"case {n}, {{}}", self.value(kind, 1)) for n in rng.sample(range(6), 2)]
        if rng.random() < 0.5:
            tag, heads = both(""), [both("case {}", self.condition()) for _ in heads]
        heads.insert(rng.randrange(3), rng.choice([both("default"), both("case {}", both("7") if tag[0] else self.condition())]))
        endings = [rng.choice(["", "break\n", "fallthrough\n"]) for _ in heads[1:]] + [""]
        cases = [both("{}:\n{}{}", head, self.block(depth - 1), end) for head, end in zip(heads, endings)]
        return both("switch {} {{\n{}{}{}}}", tag, *cases)

    def statement(self, depth):
        kind, form = rng.choice(self.kinds), rng.randrange(13 if depth > 0 else 8)
        name = self.variable(kind)
        if form == 0:
            return both(name + " = {}", noted(name, self.operand(kind, 2, "")))
        if form <= 2:
            op = rng.choice("+ + - * / % << >>".split())
            return self.update(name, op, self.operand(kind, 1, op))
        if form == 3:
            name = f"v{next(counter)}"
            value = noted(name, self.value(kind))
            self.scope.append((name, kind))
            return both(f"{name} := {{}}; _ = {name}", value)
        if form == 4:
            other = self.variable(kind)
            return both(f"{name}, {other} = {{}}, {{}}", noted(name, both(other)), noted(other, self.value(kind, 1)))
        if form == 5:
            return both("{} = {}", self.element(1), noted(self.array, self.value(self.kinds[0], 1)))
        if form <= 7:
            jump = both("return {}", noted(self.name, self.value(self.kinds[0])))
            if self.labels and rng.random() < 0.8:
                jump = both(rng.choice(["break", "continue"]) + rng.choice(["", " " + rng.choice(self.labels)]))
            return both("if {} {{\n{}\n}}", self.condition(), jump)
        if form <= 9:
            return both("if {} {{\n{}}} else {{\n{}}}", self.condition(), self.block(depth - 1), self.block(depth - 1))
        return self.switch(depth) if form == 10 else self.loop(depth)

    def function(self):
        kind = self.kinds[0]
        parameters = ", ".join(f"{name} {its_kind}" for name, its_kind in self.parameters)
        items = [noted(self.array, self.operand(kind, 0, "")) for _ in range(rng.randint(3, 4))]
        array = both(f"{self.array} := [4]{kind}" + "{{" + "{}, " * len(items) + "}}; _ = " + self.array, *items)
        body, result = self.block(3), noted(self.name, self.value(kind))
        return both(f"func {self.name}({parameters}) {kind} " + "{{\n{}\n{}return {}\n}}\n", array, body, result)


def write_files():
    """Returns each operation's number, by its line and column."""
    plain, traced, calls, ranges = "package p\n", "package main\n", "", ""
    for n in range(FUNCTIONS):
        writer = Writer(f"f{n}")
        code = writer.function()
        plain, traced = plain + code[0], traced + code[1]
        spans = [sorted([pick_value(kind), pick_value(kind)]) for _, kind in writer.parameters]
        for (name, _), (low, high) in zip(writer.parameters, spans):
            ranges += f"f{n}.{name} = {low}..{high}\n"
        rows = [[rng.choice([low, high, rng.randint(low, high)]) for low, high in spans] for _ in range(CALLS)]
        fields = "; ".join(f"p{i} {kind}" for i, (_, kind) in enumerate(writer.parameters))
        table = ", ".join("{" + ", ".join(map(str, row)) + "}" for row in rows)
        calls += f"for _, c := range []struct{{{fields}}}{{{table}}} {{ try(func() {{ f{n}(c.p0, c.p1, c.p2, c.p3) }}) }}\n"

    numbers, lines = {}, []
    for line in plain.split("\n"):
        while mark := re.search(r"@(\d+)@", line):
            numbers[f"{len(lines) + 1}:{mark.start() + 1}"] = mark[1]
            line = line[: mark.start()] + line[mark.end() :]
        lines.append(line)
    files = {"plain.go": "\n".join(lines), "traced.go": f"{traced}func callAll() {{\n{calls}}}\n", "ranges": ranges}
    for name, text in files.items():
        with open(name, "w") as file:
            file.write(text)
    return numbers


def span(text):
    low, _, high = text.partition("..")
    return int(low), int(high or low)


def read_report(report, numbers):
    """Returns the ranges and the verdicts, under the names that the tracer uses."""
    ranges, verdicts, number = {}, {}, r"(-?\d+(?:\.\.-?\d+)?)"
    for line in report.partition("\nNot shown safe:")[0].splitlines():
        cells = re.split(r"  +", line.strip())
        if not line.startswith(" "):
            function = line.partition(" ")[0]
        elif cells[0] in ("local", "assigned", "result") and cells[3] != "never reached":
            ranges[function if cells[0] == "result" else cells[1].split()[0]] = span(cells[3])
        elif cells[0] in ("safe", "unproven"):
            n, reason = numbers[cells[1]], cells[4]
            verdicts[n] = cells[0]
            if cells[2] == "negation" and reason.startswith("-"):
                reason = "0 - " + reason[1:]
            if shown := re.match(rf"\(?{number}\)?(?: [-+*/%<>]+ \(?{number}\)?)?(?: = {number})?", reason):
                ranges |= {f"{n}.{part}": span(text) for part, text in zip(["left", "right", "exact"], shown.groups()) if text}
    return ranges, verdicts


numbers = write_files()
shutil.copy(os.path.join(os.path.dirname(os.path.abspath(__file__)), "tracer", "tracer.go"), ".")
trace = subprocess.run(["go", "run", "-gcflags=-N -l", "traced.go", "tracer.go"], stdout=subprocess.PIPE, text=True, check=True)
met = {name: (int(low), int(high)) for name, low, high in map(str.split, trace.stdout.splitlines())}
went_wrong = {name.removesuffix(".wrong") for name in met if name.endswith(".wrong")}

for passes in ("0", "3", "1024"):
    command = [os.environ["PROGRAM"], "plain.go", "--ranges", "ranges", "--exact-passes", passes]
    run = subprocess.run(command, stdout=subprocess.PIPE, text=True)
    assert run.returncode == 1 and f"{FUNCTIONS} analyzed, 0 not analyzed" in run.stdout, run.stdout[-2000:]
    ranges, verdicts = read_report(run.stdout, numbers)
    assert set(verdicts) == set(numbers.values()), "an operation has no verdict"
    for n in went_wrong:
        assert verdicts[n] == "unproven", f"operation {n} went wrong, but is called safe"
    for name, (low, high) in met.items():
        n, _, part = name.partition(".")
        if part == "wrong" or (part == "exact" and name not in ranges and verdicts[n] == "unproven"):
            continue  # A shift by a huge count has no result to show.
        assert name in ranges, f"{name} occurs, but has no range"
        assert ranges[name][0] <= low and high <= ranges[name][1], f"{name} is {low}..{high}, not {ranges[name]}"

    # A checker that gave up on everything would pass so far.
    went_right = {name.removesuffix(".left") for name in met if name.endswith(".left")} - went_wrong
    safe = sum(verdicts[n] == "safe" for n in went_right)
    print(f"{passes} exact passes: {len(went_wrong)} went wrong, and {safe} of the other {len(went_right)} are safe")
    assert len(went_wrong) > 100 and safe > 0.6 * len(went_right)
