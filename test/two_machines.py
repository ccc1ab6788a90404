#!/usr/bin/env python3
"""Declares random functions and methods once, or once for each of two machines, and has Go run both.

Whatever the files' order, a row has to include all that Go sees on either machine. A function has to be
refused if it or its helper is declared twice, and what's declared once has to be followed. An argument
chooses another seed.
"""
from checker import review, span
from scaffolding import enter_module, go, rng

CASES = 400

# In these, # is the case's number. Each table has its type, its value, and how to read and to change it as x.
TABLES = [
    ("int8", "5", "int8(x)", ["x = 99"]),
    ("[1]int8", "T#{5}", "x[0]", ["x[0] = 99"]),
    ("[]int8", "T#{5}", "x[0]", ["x[0] = 99", "x = T#{99, 99}"]),
]

# A# is an alias of the table's type, and P# of a pointer to it.
BY_VALUE = ["x T#", "x A#", "x (T#)"]
BY_POINTER = ["x *T#", "x *A#", "x P#"]
METHOD_USES = [
    "t#.String()", "(&t#).String()", "(*T#).String(&t#)", "f := t#.String; f()", "p := &t#; p.String()",
    "_ = fmt.Sprint(t#)", "_ = fmt.Sprint(&t#)",
]

files = {
    "main.go": ["package main", 'import "fmt"'],
    "first.go": ["//go:build !second\n", "package main"],
    "second.go": ["//go:build second\n", "package main"],
}


class Case:
    """Has a table, some code that may change it, and a helper whose result depends on its file."""

    def __init__(self, number):
        self.number, self.is_repeated, self.has_write = str(number), rng.random() < 0.7, False
        is_method = rng.random() < 0.7
        kind, value, element, writes = rng.choice(TABLES)
        self.is_slice = kind == "[]int8"
        result_types = set()
        for file in ["first.go", "second.go"] if self.is_repeated else ["main.go"]:
            receiver = rng.choice(BY_VALUE + BY_POINTER if is_method else BY_POINTER)
            write = rng.choice(writes + [""] * 2).replace("x", "(*x)" if receiver in BY_POINTER else "x")
            self.has_write |= write != ""
            heading = f"({receiver}) String()" if is_method else f"tune#({receiver})"
            self.add(file, f'func {heading} string {{ {write}; return "" }}')
            heading = f"({rng.choice(['M#', '*M#', 'N#'])}) step#()" if is_method else "step#()"
            result_type, result = rng.choice([("int8", 0), ("int8", 1), ("int16", 999)])
            result_types.add(result_type)
            self.add(file, f"func {heading} {result_type} {{ return {result} }}")

        use = rng.choice(METHOD_USES) if is_method else "tune#(&t#)"
        is_dereferenced = use.startswith("(*T#)") and receiver in BY_VALUE  # The checker takes that for a change.
        self.is_in_sight = not ("fmt" in use or self.is_slice or is_dereferenced)
        self.is_refused = {"element": False, "length": False, "outer": self.is_repeated, "kept": len(result_types) > 1}
        length = "len(t#)" if self.is_slice else "1"
        self.add("main.go", f"type (T# {kind}; A# = T#; P# = *T#; M# int8; N# = M#); var t# T# = {value}")
        self.add("main.go", f"func use#() {{ {use} }}")
        self.add("main.go", f"func element#() int8 {{ return {element.replace('x', 't#')} }}")
        self.add("main.go", f"func length#() int {{ return {length} }}")
        self.add("main.go", f"func call#(m M#) int {{ return int({'m.' * is_method}step#()) }}")
        self.add("main.go", "func outer#() int { return call#(0) }")
        self.add("main.go", f"var v# = {'new(M#).' * is_method}step#(); func kept#() int {{ return int(v#) }}")
        self.add("main.go", "func init() { use#(); fmt.Println(element#(), length#(), outer#(), kept#()) }")

    def add(self, file, line):
        files[file].append(line.replace("#", self.number))


cases = [Case(number) for number in range(CASES)]
files["main.go"].append("func main() {}")

enter_module({name: "\n".join(lines) for name, lines in files.items()})
runs = [go("run", "-tags", tag, ".").splitlines() for tag in ("first", "second")]

for order in (["main.go", "first.go", "second.go"], ["second.go", "first.go", "main.go"]):
    report = review(*order)
    for section in report:
        assert section.file == "main.go" or section.refusal, f"a copy of {section.name} is analyzed"
    sections = {section.name: section for section in report}
    for case, *printed in zip(cases, *runs, strict=True):
        readers = [sections[name + case.number] for name in case.is_refused]
        for section, is_refused, *values in zip(readers, case.is_refused.values(), *(line.split() for line in printed), strict=True):
            if not section.refusal:
                low, high = span(section.variables[-1].range)
                assert all(low <= int(value) <= high for value in values), f"Go gets {values} from {section}"
            assert bool(section.refusal) == is_refused, section
        if case.is_in_sight and not case.is_repeated and not case.has_write:
            assert readers[0].variables[0].range == "5 (from its initializer)", readers[0]

differing = sum(first != second for first, second in zip(*runs))
print(f"the machines differ in {differing} of {CASES} cases")
