#!/usr/bin/env python3
"""Has Go pass random tables along chains of variables and calls, which end by reading or by changing them.

A row has to show exactly the initializer's range if Go leaves that part of the table as it was, and the
type's if Go changes it. Only a table that goes out of the checker's sight may lose its range for nothing.
An argument chooses another seed.
"""
from checker import review_by_name
from scaffolding import counter, enter_module, go, rng

TABLES = 1000
SHARED = """package main
import ("fmt"; "slices")
type (Steps []int8; Cell int8; Holder struct{ s []int8 })
func show(s []int8) { fmt.Printf("%d %d %d\\n", slices.Min(s), slices.Max(s), len(s)) }
"""

# Each of these is a statement and a declaration. They hand the slice FROM on as TO, to the code at #.
FOLLOWED = [
    ("{ TO := FROM; # }", ""),
    ("{ var _, TO = 1, (FROM)[:]; # }", ""),
    ("{ var TO []int8; later := func() { # }; TO = FROM; later() }", ""),
    ("{ TO = FROM; NAME() }", "var TO []int8; func NAME() { # }"),
    ("NAME(nil, FROM)", "func NAME(_, TO []int8) { # }"),
    ("NAME(1, FROM...)", "func NAME(_ int, TO ...int8) { # }"),
    ("NAME(1, FROM)", "func NAME[T any](_ T, TO []int8) { # }"),
    ("NAME(3, FROM)", "func NAME(n int, TO []int8) { if n > 0 { NAME(n-1, TO) } else { # } }"),
    ("Steps(FROM).NAME(nil)", "func (s Steps) NAME(_ []int8) { TO := []int8(s); # }"),
    ("Steps.NAME(nil, FROM)", "func (Steps) NAME(TO []int8) { # }"),
    ("{ bound := Steps(FROM).NAME; bound() }", "func (s Steps) NAME() { TO := []int8(s); # }"),
    ("{ p := (*[1]int8)(FROM); TO := p[:]; # }", ""),
    ("{ a := [1]int8(FROM); TO := a[:]; # }", ""),
    ("{ TO := append([]int8{}, FROM...); # }", ""),
    ("{ TO := make([]int8, 1); copy(TO, FROM); # }", ""),
    ("{ TO := slices.Clone(FROM); # }", ""),
]
OUT_OF_SIGHT = [
    ("{ TO := NAME(FROM); # }", "func NAME(s []int8) []int8 { return s }"),
    ("{ TO := NAME(FROM); # }", "func NAME(s []int8) (r []int8) { r = s; return }"),
    ("{ TO := (Holder{FROM}).s; # }", ""),
    ("{ TO := any(FROM).([]int8); # }", ""),
    ("{ s := FROM; p := &s; TO := *p; # }", ""),
    ("{ c := make(chan []int8, 1); c <- FROM; TO := <-c; # }", ""),
    ("func(TO []int8) { # }(FROM)", ""),
    ("func() { defer func() { TO := recover().([]int8); # }(); panic(FROM) }()", ""),
    ("NAME(FROM)", "func NAME(all ...[]int8) { TO := all[0]; # }"),
    ("_ = fmt.Sprint(NAME(FROM))", 'type NAME []int8; func (s NAME) String() string { TO := []int8(s); #; return "" }'),
]
READS = [
    "_ = FROM[0]", "for _, x := range FROM { x++ }", "_ = len(FROM) + cap(FROM)", "_ = FROM == nil",
    "{ p := &FROM[0]; _ = *p }", "_ = fmt.Sprint(FROM)", "_ = slices.Contains(FROM, 1)", "(*Cell)(&FROM[0]).Get()",
]

# No table has an entry above 9, so each of these shows.
WRITES = [
    "FROM[0] = 99", "(FROM[0]) += 50", "for _, FROM[0] = range [1]int8{99} {}", "{ p := &FROM[0]; *p = 99 }",
    "copy(FROM, []int8{99})", "_ = append(FROM[:0], 99)", 'fmt.Sscan("99", &FROM[0])', "(*Cell)(&FROM[0]).Set()",
]

declarations = ["func (c *Cell) Get() Cell { return *c }", "func (c *Cell) Set() { *c = 99 }"]


def statement(source, links):
    if not links:
        return rng.choice(rng.choice([READS, WRITES])).replace("FROM", source)
    n = next(counter)
    inner = statement(f"s{n}", links[1:])
    code, declaration = (
        part.replace("FROM", source).replace("TO", f"s{n}").replace("NAME", f"n{n}").replace("#", inner) for part in links[0]
    )
    declarations.append(declaration)
    return code


is_in_sight, runs = [], []
for n in range(TABLES):
    links = [rng.choice(FOLLOWED if rng.random() < 0.85 else OUT_OF_SIGHT) for _ in range(rng.randrange(5))]
    is_in_sight.append(all(link in FOLLOWED for link in links))
    size = rng.choice(["", "", "...", "9"])
    items = [str(rng.randint(-9, 9)) for _ in range(rng.randint(1, 4))] + [f"{rng.randint(4, 8)}: 5"] * rng.randrange(2)
    use = statement(f"t{n}[:]" if size else f"t{n}", links)
    if not size and rng.random() < 0.1:
        use = rng.choice(["t# = append(t#, 99)", "{ p := &t#; *p = append(*p, 99) }"]).replace("#", str(n))
    declarations += [f"var t{n} = [{size}]int8{{{', '.join(items)}}}", f"func read{n}() {{ _ = t{n} }}", f"func use{n}() {{ {use} }}"]
    runs.append(f"show(t{n}[:]); use{n}(); show(t{n}[:])")

enter_module({"tables.go": "\n".join([SHARED, *declarations, "func main() {", *runs, "}"])})
shown = [tuple(map(int, line.split())) for line in go("run", ".").splitlines()]

sections = review_by_name("tables.go")
changed = kept = 0
for n, (before, after) in enumerate(zip(shown[::2], shown[1::2], strict=True)):
    low, high, length = before
    elements, *lengths = [row.range for row in sections[f"read{n}"].variables]
    initial = f"{low}..{high} (from its initializer)" if low < high else f"{low} (from its initializer)"
    widest = "-128..127 (none declared)"
    allowed = [widest] if before != after else [initial] if is_in_sight[n] else [initial, widest]
    assert elements in allowed, f"t{n} goes from {before} to {after}, but has {elements}"
    expected = f"{length} (from its initializer)" if after[2] == length else f"0..{2**63 - 1} (none declared)"
    assert lengths in ([], [expected]), f"t{n} goes from {before} to {after}, but its length is {lengths}"
    changed, kept = changed + (before != after), kept + (elements == initial)

print(f"{changed} tables were changed, and {kept} of the other {TABLES - changed} keep their ranges")
assert changed > TABLES / 5 and kept > TABLES / 3
