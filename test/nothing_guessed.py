#!/usr/bin/env python3
"""Gives $PROGRAM random functions that use a package which it doesn't load, or code that it can't follow.

Go builds and runs them with that package. There always has to be a report, with every operation in
it. A function has to be refused if it has such code or depends on the package, and otherwise its
result has to be exactly what Go returns. An argument chooses another seed.
"""
from collections import namedtuple

from checker import remove_marks, review_by_name
from scaffolding import counter, enter_module, go, pick, rng

FUNCTIONS = 1500
TRACK = """package track
const (Limit = 5; Typed int = 2; On = true; Name = "Nord")
type (Metres int32; Route [2][2]int; Count = int)
var Offset, Items, Closed = 1, []int{1}, make(chan int)
func init() { close(Closed) }
func Row(x int) int { return x & 1 }
"""
SHARED = """package main
import ("fmt"; "example/track/v2")
var shared int
type Point struct{ x int }
func (p Point) X() int { return p.x }
func same(x int) int { return x }
"""

# In these, # is a hole for an integer or a statement, and @ stands before an operator. None of them
# changes what the function returns.
FOLLOWED = [
    "_ = #", "var _ = #", "var _, _ int = 1, #", "_ = min(x, #)", "_ = [2]int{1: #}", "_ = x > 0 || # > 0",
    "{ var a [2]int; a@[(#) & 1] = 1 }", "{ var a [2]int; a@[0] @+= # }", "for range # { break }",
    "for i := #; i < 0; i@++ {}", "for i := 0; i < 1; i = 1 | (#) & 1 {}", "if y := #; y > 0 {}",
    "switch # {}", "switch x { case #: }", "switch y := #; { case y > 0: }", "if x < 0 { panic(#) }",
    'if x < 0 { return 0, fmt.Errorf("%d", #) }', 'if x < 0 { panic(fmt.Sprintf("%d %v", x, #)) }', "_ = same@(#)",
]
REFUSED = [
    "_ = track.Row(#)", "_ = track.Metres(#)", "_ = track.Offset & (#)", "shared = #",
    "func() { _ = # }()", "defer same@(#)", "go same@(#)",
    "_ = func() int { return # }", "{ y := #; p := &y; *p = 1 }", "_ = Point{#}.x", "_ = Point{#}.X@()",
    "_ = float64(#)", "_ = map[int]int{}[#]", "_ = []int{#}", "_ = fmt.Sprint(#)", "_ = new([2]int)@[(#) & 1]",
    "s@[0] = #", "_ = s[:(#) & 1]", "_ = append(s, #)", "_ = [1]int{#} == [1]int{}", '_ = "ab"@[(#) & 1]',
    "select { case make(chan int) <- #: default: }", "switch any(#).(type) {}", 'for range "ab" { _ = # }',
    "{ goto LABEL; LABEL: _ = # }", "_ = track.Route{{#}}", "{ var y track.Metres; y@++; _ = # }",
]

# Go runs the operand of len or cap if it has a call or a receive anywhere in it. RUN is one of those.
REFUSED += [
    "_ = len([2][2]int{}@[(RUN ^ (#)) & 1])", "_ = cap([2]int{RUN, #})", "_ = len([2]int{RUN}); _ = #",
    "if x < 0 { panic(len([1]int{RUN})) }; _ = #", "_ = [3]int{}@[len([1]int{RUN})]; _ = #",
]
RUNS = [
    "track.Row(x)", "same(track.Limit)", "<-track.Closed", "len(track.Items)", "cap(track.Items)",
    "min(x, track.Limit)", "max(track.Offset, 1)", "copy(s, track.Items)", "*new(track.Count)",
]

AROUND = [
    "#", "#", "{ # }", "if x > 0 { # }", "if x > 0 {} else { # }", "for range 2 { # }",
    "switch { case x > 0: fallthrough; default: # }", "LABEL: for { #; break LABEL }",
]

# `is_foreign` says that its value, or for an array its length, comes from the other package.
Code = namedtuple("Code", "text is_foreign")


def fill(template, *parts):
    return Code(template.format(*(part.text for part in parts)), any(part.is_foreign for part in parts))


def put(template, inner=""):
    """Numbers a template's label and its operations, and fills its hole."""
    pieces = template.replace("LABEL", f"l{next(counter)}").replace("RUN", rng.choice(RUNS)).split("@")
    marked = pieces[0] + "".join(f"@{next(counter)}@{piece}" for piece in pieces[1:])
    return marked.replace("#", inner)


class Writer:
    """Writes one function, with a chain of declarations for it to use. No constant is negative."""

    def __init__(self):
        self.names = {"number": [], "truth": [], "text": [], "array": []}
        self.foreign_share = rng.choice([0, 0.1, 0.3])
        self.may_be_refused = False
        self.outer_names = []

    def leaf(self, sort, own, foreign):
        if rng.random() < self.foreign_share:
            self.may_be_refused = True
            return Code(rng.choice(foreign), True)
        return rng.choice(self.names[sort][-2:] * 3 + [Code(own, False)])

    def number(self, depth=2):
        form = pick(leaf=3, length=1, unary=1, binary=3) if depth > 0 else "leaf"
        if form == "leaf":
            return self.leaf("number", str(rng.randrange(5)), ["track.Limit", "track.Typed"])
        if form == "length":
            return fill("len({})", rng.choice([self.text, self.array])(depth - 1))
        if form == "unary":
            return fill(rng.choice(["int({})", "(-{} * -1)", "(int(1) << ({} % 3))"]), self.number(depth - 1))
        return fill(rng.choice(["({} + {})", "min({}, {})", "max({}, {})"]), self.number(depth - 1), self.number(depth - 1))

    def truth(self, depth=2):
        form = pick(leaf=1, logic=1, comparison=3) if depth > 0 else "leaf"
        if form == "leaf":
            return self.leaf("truth", rng.choice(["true", "false"]), ["track.On"])
        if form == "logic":
            return fill(rng.choice(["({} == {})", "({} || !{})"]), self.truth(depth - 1), self.truth(depth - 1))
        return fill("({} " + rng.choice(["<", ">=", "==", "!="]) + " {})", self.number(depth - 1), self.number(depth - 1))

    def text(self, _depth=0):
        return self.leaf("text", '"Est"', ["track.Name"])

    def array(self, depth=1):
        if self.names["array"] and rng.random() < 0.6:
            return rng.choice(self.names["array"])
        return fill(rng.choice(["([...]int{{{}: 1}})", "([...][1]int{{{}: {{1}}, {{2}}}})", "([{}]int{{}})"]), self.number(depth))

    def declaration(self, is_local):
        name = f"n{next(counter)}"
        if is_local and self.outer_names and rng.random() < 0.3:
            return self.hiding_declaration(*self.outer_names.pop(), name)
        typed = lambda kind: rng.choice(["", kind, kind])
        sort, template, use = rng.choice([
            ("number", f"const {name} {typed('int')} = {{}}", name),
            ("number", f"const (_ {typed('int')} = {{}} + iota; {name})", name),
            ("number", f"const _, {name} {typed('int')} = 1, {{}}", name),
            ("truth", f"const {name} {typed('bool')} = {{}}", name),
            ("text", f"const {name} {typed('string')} = {{}}", name),
            ("array", f"var {name} = {{}}" + f"; _ = {name}" * is_local, name),
            ("array", f"type {name} [{{}}]int", f"({name}{{}})"),
        ])
        value = self.number() if template.startswith("type") else getattr(self, sort)()
        self.names[sort].append(Code(use, value.is_foreign))
        if not is_local and sort in ("number", "truth"):
            self.outer_names.append((sort, self.names[sort][-1]))
        return template.format(value.text)

    def hiding_declaration(self, sort, outer, name):
        """Hides a constant with one that's made from it, by an expression that the next line repeats."""
        value = {"number": ["int = {0}", "int = max(1, {0})"], "truth": ["bool = !{0}", "bool = {0} == {0}"]}[sort]
        self.names[sort] += [Code(name, outer.is_foreign), outer]
        return ("const ({0} " + rng.choice(value) + "; {1})").format(outer.text, name)

    def statement(self, templates):
        return put(rng.choice(AROUND), put(rng.choice(templates), put(rng.choice(["x @+ 1", "@-x", "int@(int8@(x))"]))))

    def function(self, name):
        """Returns it, with the declarations before it. It's foreign if it has to be refused."""
        outside = [self.declaration(False) for _ in range(rng.randrange(5))]
        inside = [self.declaration(True) for _ in range(rng.randrange(3))]
        inside += [self.statement(FOLLOWED) for _ in range(rng.randrange(3))]
        is_refused = rng.random() < 0.2
        if is_refused:
            inside.insert(rng.randint(0, len(inside)), self.statement(REFUSED))
        ending = fill(put("if {} {{ return x @+ {}, nil }}; return x @- {}, nil"), self.truth(), self.number(), self.number())
        lines = outside + [f"func {name}(x int, s []int) (int, error) {{"] + inside + [ending.text, "}\n"]
        return Code("\n".join(lines), is_refused or ending.is_foreign)


writers = {f"f{n}": Writer() for n in range(FUNCTIONS)}
functions = {name: writer.function(name) for name, writer in writers.items()}
source, numbers = remove_marks(SHARED + "".join(function.text for function in functions.values()))
calls = "".join(f"fmt.Println({name}(7, []int{{1}}))\n" for name in functions)

enter_module({
    "track/v2/track.go": TRACK,
    "functions.go": source,
    "main.go": f'package main\nimport "fmt"\nfunc main() {{\n{calls}}}\n',
    "ranges": "".join(f"{name}.x = 7\n" for name in functions),
})
returned = dict(zip(functions, go("run", ".").split()[::2], strict=True))

sections = review_by_name("functions.go", "--ranges", "ranges")
missing = set(numbers) - {place for section in sections.values() for place in section.operations}
assert not missing, f"the operations at {sorted(missing)[:5]} aren't listed"
for name, function in functions.items():
    section = sections[name]
    if section.refusal:
        assert function.is_foreign or writers[name].may_be_refused, f"{name} is refused: {section.refusal}"
        assert not section.refusal[1].startswith(("type error", "it can't be checked")), f"{name} is valid Go: {section.refusal}"
    else:
        assert not function.is_foreign, f"{name} should be refused"
        assert set(section.operations) <= set(numbers), f"{name} has an operation too many"
        result = section.variables[-1].range
        assert result == returned[name], f"{name} returns {returned[name]}, not {result}"

refused = sum(sections[name].refusal is not None for name in functions)
print(f"{refused} of {FUNCTIONS} functions are refused")
assert FUNCTIONS / 4 < refused < FUNCTIONS * 3 / 4
