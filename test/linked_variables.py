#!/usr/bin/env python3
"""Has Go change random variables through //go:linkname, or leave them alone beside something that looks like it.

A row has to show the type's range if Go changes that part of the variable, and the initializer's if nothing
links to it. An argument chooses another seed.
"""
from checker import review_by_name
from scaffolding import enter_module, go, rng

CASES = 300

# Each has its type, its value, a change to it as x, and how to show it.
VARIABLES = [
    ("int8", "5", "x = 99", "x, 1"),
    ("[1]int8", "[1]int8{5}", "x[0] = 99", "x[0], 1"),
    ("[]int8", "[]int8{5}", "x[0] = 99; x = append(x, 99)", "x[0], len(x)"),
]

# Each has our code and the other package's. Our variable is t#, and CHANGE changes x#.
THEIRS = "var x# TYPE\nfunc Change#() { CHANGE }"
CALL = "\nfunc change#() { track.Change#() }"
LINKS = [
    ("//go:linkname t#" + CALL, "//go:linkname x# main.t#\n" + THEIRS),
    ("\t//go:linkname  t# \r" + CALL, "//go:linkname x# main.t#\n" + THEIRS),
    ("func change#() {\n//go:linkname t#\ntrack.Change#() }", "//go:linkname x# main.t#\n" + THEIRS),
    ("//go:linkname t# example/track.x#" + CALL, THEIRS),
]
SHARING = ("//go:linkname h#\nvar h# []int8\nfunc change#() { h# = t#; track.Change#() }", "//go:linkname x# main.h#\n" + THEIRS)
APART = "var x# TYPE = VALUE\nfunc Change#() { CHANGE }"
LOOKALIKES = [
    ("// go:linkname t#" + CALL, APART),
    ("/*\n//go:linkname t#\n*/" + CALL, APART),
    ("const _ = `\n//go:linkname t#\n`" + CALL, APART),
    ("//go:linkname t#x\nvar t#x int8" + CALL, APART),
    ("//go:linkname x# example/track.t#\nvar x# TYPE\nfunc change#() { CHANGE }", "var t# TYPE = VALUE"),
]

heading = ["package main", 'import ("fmt"; _ "unsafe"; "example/track")', "var _, _ = fmt.Sprint, track.Used"]
files = {"a.go": [*heading, "func main() {}"], "b.go": heading}
theirs, links = ["package track", 'import _ "unsafe"', "const Used = 0"], []
for n in range(CASES):
    kind, value, change, shown = rng.choice(VARIABLES)
    links.append(rng.choice(LINKS + LOOKALIKES + [SHARING] * (kind == "[]int8")))
    own, other = (
        part.replace("CHANGE", change.replace("x", "x#")).replace("TYPE", kind).replace("VALUE", value).replace("#", str(n))
        for part in links[n]
    )
    files["a.go"].append(f"var t{n} {kind} = {value}\nfunc read{n}() {{ _ = t{n} }}")
    files["a.go"].append(f"func init() {{ change{n}(); fmt.Println({shown.replace('x', f't{n}')}) }}")
    files[rng.choice(list(files))].append(own)
    theirs.append(other)

enter_module({name: "\n".join(lines) for name, lines in {**files, "track/track.go": theirs}.items()})
printed = go("run", ".").splitlines()

sections = review_by_name(*files)
WIDEST = ["-128..127 (none declared)", f"0..{2**63 - 1} (none declared)"]
for n, (link, line) in enumerate(zip(links, printed, strict=True)):
    assert (line == "5 1") == (link in LOOKALIKES), f"Go gives {line} after {link}"
    for row, value, initial, widest in zip(sections[f"read{n}"].variables, line.split(), ["5", "1"], WIDEST):
        expected = f"{initial} (from its initializer)" if value == initial else widest
        assert row.range == expected, f"Go leaves {row.name} at {value}, but it has {row.range}"

print(f"{sum(link not in LOOKALIKES for link in links)} of {CASES} variables are linked")
