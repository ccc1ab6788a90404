#!/usr/bin/env python3
"""Gives $PROGRAM random package variables whose types Go works out from packages that it doesn't load.

There always has to be a report. A function that reads one has to be refused, or else show a type that
Go agrees with when it builds them with those packages. It's only refused if the variable depends on
another package. An initializer that has an operation has to be reported. An argument chooses another seed.
"""
import os

from checker import review_by_name
from scaffolding import counter, enter_module, go, rng, write_file

VARIABLES = 600
TRACK = """package track
type Near struct{ Limit uint64; Speeds [7]int }
func (Near) Get() uint64 { return 0 }
type Far struct{ Near }
type List[T any] []T
type Slice[T any] interface{ ~[]T }
type Getter[T any] interface{ Get() T }
type (Metres int16; Table map[int]int; Scaled[T any] int8)
const Red = 2
"""
SHARED = """package main
type Own struct{ Limit int8; Speeds [2]int }
func (Own) Get() int8 { return 0 }
type OwnList[T any] []T
type OwnSlice[T any] interface{ ~[]T }
type OwnGetter[T any] interface{ Get() T }
type (OwnMetres int16; OwnTable map[int]int; OwnScaled[T any] int8)
const OwnRed = 2
var count, ratio = 3, 1.5
"""

# Each way to import the package has a file, and a prefix for its names.
IMPORTS = {
    "plain.go": ('"example/track"', "track."),
    "renamed.go": ('t "example/track"', "t."),
    "dot.go": ('. "example/track"', ""),
    "unlike_its_path.go": ('"example/track-data"', "trackdata."),
}


class Writer:
    """Writes one variable, with the declarations that it needs."""

    def __init__(self, name):
        self.lines = []
        self.is_foreign = rng.random() < 0.7
        self.file = rng.choice(list(IMPORTS))
        self.prefix = IMPORTS[self.file][1] if self.is_foreign else "Own"
        value = rng.choice([self.promoted, self.inferred, self.defined])()
        self.lines.append(f"var operation_{name} {self.operation()}")
        for _ in range(rng.randrange(3)):
            value = self.declare(rng.choice(["var NAME = #", "var _, NAME = 1, #"]), value)
        self.lines += [f"var {name} = {value}", f"func read_{name}() {{ _ = {name} }}", f"func repeat_{name}() {{ _ = {value} }}"]

    def declare(self, template, inner=""):
        name = f"N{next(counter)}"
        self.lines.append(template.replace("NAME", name).replace("#", inner))
        return name

    def embedded(self, base, depth):
        """Returns a type with `base` embedded that many levels down."""
        if rng.random() < 0.3:
            base = self.declare("type NAME = #", base)
        return base if depth == 0 else self.embedded(self.declare("type NAME struct{ # }", base), depth - 1)

    def promoted(self):
        """Two embedded types have the same fields and methods, and the one that's less deep wins."""
        own_depth, other_depth = rng.sample(range(4), 2)
        fields = [self.embedded("Own", own_depth)]
        if self.is_foreign:
            base, depth = ("Far", other_depth - 1) if other_depth and rng.random() < 0.5 else ("Near", other_depth)
            fields = [self.embedded(self.prefix + base, depth)] + fields * (rng.random() < 0.7)
        outer = self.declare("type NAME struct{ # }", "; ".join(rng.sample(fields, len(fields))))
        holder = rng.choice([
            lambda: f"{outer}{{}}",
            lambda: f"new({outer})",
            lambda: self.declare("var NAME #", outer),
            lambda: self.declare("var NAME [1]struct{ In # }", outer) + "[0].In",
            lambda: self.declare("func NAME() (r #) { return }", outer) + "()",
        ])()
        return rng.choice(["#.Limit", "#.Speeds", "#.Get()", "[len(#.Speeds)]int{}"][: 3 if "(" in holder else 4]).replace("#", holder)

    def inferred(self):
        """The first argument decides the type of the constant that follows it."""
        generic, argument = rng.choice([("List", "[]uint64{}"), ("Slice", "[]uint16{}"), ("Getter", "Own{}")])
        parameter = f"{self.prefix}{generic}[T]"
        if rng.random() < 0.3:
            parameter = self.declare("type NAME[T any] #" if generic == "List" else "type NAME[T any] interface{ # }", parameter) + "[T]"
        is_constraint = generic == "Slice" or (generic == "Getter" and rng.random() < 0.5)
        signature = f"[S {parameter}, T any](_ S, _ T)" if is_constraint else f"[T any](_ {parameter}, _ T)"
        function = self.declare(f"func NAME{signature} (r {rng.choice(['T', '[2]T'])}) {{ return }}")
        return f"{function}({argument}, 1)"

    def type_from(self, base):
        """Returns the type, or one that's declared in terms of it."""
        name = self.prefix + base
        for _ in range(rng.randrange(3)):
            name = self.declare(rng.choice(["type NAME #", "type NAME = #"]), name)
        return name

    def operation(self):
        """Returns the rest of a variable's declaration, with just one operation."""
        number, table = self.type_from(rng.choice(["Metres", "Scaled[bool]"])), self.type_from("Table")
        operand = rng.choice(["count", "ratio", self.declare("var NAME #", self.type_from("Metres"))])
        converted = rng.choice([f"{number}({operand})", f"({number})({operand})"])
        plain = rng.choice([f"int({operand})", "count + 1", "-count", "[4]int{}[count]"])
        return rng.choice([
            f"= {converted}", f"= []any{{{converted}}}", f"= func() any {{ return {converted} }}",
            f"= {table}{{{plain}: 1}}", f"= {table}{{1: {plain}}}", f"= []{table}{{{{{plain}: 1}}}}",
            f"{number} = 1 << count", f"{number} = 1.0 << count",
        ])

    def defined(self):
        number, table = self.type_from("Metres"), self.type_from("Table")
        value = rng.choice([
            lambda: f"{number}(3)",
            lambda: self.declare("var NAME # = 3", number),
            lambda: self.declare("const (_ = #(iota); NAME)", number),
            lambda: self.declare("func NAME(m #) # { return m }", number) + "(3)",
            lambda: f"struct{{ m {number} }}{{3}}.m",
        ])()
        return rng.choice([
            value, f"{value} > 1", f"{value} & 1", f"[2]{number}{{1, {value}}}", f"len(make({table}, 1))",
            f"[...]int{{{self.prefix}Red: 1}}", f"func() bool {{ k := 1; return {table}{{k: 1}} == nil }}()",
        ])


writers = {f"v{n}": Writer(f"v{n}") for n in range(VARIABLES)}

files = {
    "track/track.go": TRACK,
    "track-data/track.go": TRACK.replace("package track", "package trackdata"),
    "base.go": SHARED,  # Go only infers a type from a method if it has come to that method.
}
for file, (imported, _) in IMPORTS.items():
    lines = [line for writer in writers.values() if writer.file == file for line in writer.lines]
    files[file] = "\n".join(["package main", f"import {imported}", *lines])
enter_module(files)

sections = review_by_name("base.go", *IMPORTS)
for section in sections.values():
    assert not (section.refusal and section.refusal[1].startswith("type error")), f"it's valid Go: {section}"

checks = ["package main", "func main() {}"]
for name, writer in writers.items():
    assert f"var operation_{name}" in sections, f"an operation passes in silence in {writer.lines}"
    section = sections[f"read_{name}"]
    if section.refusal:
        assert writer.is_foreign, f"{section.refusal} in {writer.lines}"
    else:
        checks.append(f"var _ *{section.variables[0].type} = &{name}")

write_file("main.go", "\n".join(checks))
go("build", "-o", os.devnull, ".")
