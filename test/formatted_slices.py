#!/usr/bin/env python3
"""Has Go pass a slice along random chains of helpers, errors and interfaces, which end by formatting it.

Each of the slice's methods changes it. If Go's run changes it, the function has to be refused, because of a
method that formats it. If none of its types has such a method, the function has to be followed. An argument
chooses another seed.
"""
from checker import review_by_name
from scaffolding import counter, enter_module, go, rng

CASES = 800
METHODS = {
    "String": 'String() string { s[0] = 99; return "" }',
    "GoString": 'GoString() string { s[0] = 99; return "" }',
    "Error": 'Error() string { s[0] = 99; return "" }',
    "Format": "Format(fmt.State, rune) { s[0] = 99 }",
    "Reset": "Reset() { s[0] = 99 }",
}

# Each of these is a statement and a declaration. They hand x on from the type FROM to the type TO, for the code at #.
TO_ANY_TYPE = [
    ("NAME(x)", "func NAME(x TO) { # }"),
    ("Cell(1).NAME(2, x)", "func (Cell) NAME(_ int, x TO) { # }"),
]
TO_NO_SLICE = [
    ("NAME(aNAME(x))", "func aNAME(x FROM) TO { return x }; func NAME(x TO) { # }"),
    ("NAME(aNAME(x))", "func aNAME(x FROM) FROM { return x }; func NAME(x TO) { # }"),
    ("NAME(aNAME(x))", "func aNAME(x FROM) (int, FROM) { return 1, x }; func NAME(_ int, x TO) { # }"),
    ("NAME(bNAME(x))", "func aNAME(x FROM) (int, FROM) { return 1, x }; func bNAME(x FROM) (int, TO) { return aNAME(x) }\n"
     "func NAME(_ int, x TO) { # }"),
]
TO_ERROR = [
    ("{ var x error = x; # }", ""),
    ("{ var y error; y = x; x := y; # }", ""),
    ("{ var y error; _, y = NAME(x); x := y; # }", "func NAME(x FROM) (int, FROM) { return 1, x }"),
]
ENDINGS = [
    ('_ = fmt.Errorf("%v %#v", x, (x))', ""),
    ('_ = errors.New(fmt.Sprintf("%v %#v", x, x))', ""),
    ('_ = fmt.Errorf("%v %#v", NAME(x), NAME(x)) != nil', "func NAME(x FROM) FROM { return x }"),
    ("_ = fmt.Errorf(NAME(x))", 'func NAME(x FROM) (string, FROM, FROM) { return "%v %#v", x, x }'),
]

lines = ["package main", 'import ("errors"; "fmt"; "example/track")', "type Cell int8", "func main() {}"]


class Case:
    """Has a function whose input goes from type to type, and is formatted as the last."""

    def __init__(self, number):
        self.names, own, method = [f"f{number}"], f"T{number}", rng.choice(list(METHODS))
        receiver = rng.choice([own] * 4 + ["*" + own])
        self.slices = ["[]int8", own, f"A{number}"]
        lines.append(f"type ({own} []int8; A{number} = {own})")
        lines.append(f"func (s {receiver}) " + METHODS[method].replace("s[0]", "s[0]" if receiver == own else "(*s)[0]"))

        interfaces = {"String": ["fmt.Stringer", "interface{ String() string }"], "Error": ["error"] * 3}
        interfaces = interfaces.get(method, []) if receiver == own else []
        kinds = [rng.choice(self.slices)]
        for _ in range(rng.randrange(4)):
            if kinds[-1] == "[]int8":
                kinds.append(rng.choice(self.slices * 2 + ["any", "track.Profile"]))
            else:
                kinds.append(rng.choice(self.slices + interfaces + ["any"] if kinds[-1] in self.slices else [kinds[-1], "any"]))

        has_own_method = method != "Reset" and receiver == own and any(kind in self.slices[1:] for kind in kinds)
        self.may_be_refused = has_own_method or "track.Profile" in kinds
        lines.append(f"func f{number}(x {kinds[0]}) int8 {{ {self.statement(kinds)}; return x[0] }}")
        lines.append(f"func init() {{ fmt.Println(f{number}([]int8{{5}})) }}")

    def statement(self, kinds):
        source, *later = kinds
        name, target = f"n{next(counter)}", (later or [""])[0]
        self.names += [name, "Cell." + name, "a" + name, "b" + name]
        links = TO_ANY_TYPE + TO_NO_SLICE * (target not in self.slices) + TO_ERROR * (target == "error")
        code, declaration = (
            part.replace("NAME", name).replace("FROM", source).replace("TO", target)
            for part in rng.choice(links if later else ENDINGS)
        )
        if later:
            inner = self.statement(later)
            code, declaration = code.replace("#", inner), declaration.replace("#", inner)
        lines.append(declaration)
        return code


cases = [Case(number) for number in range(CASES)]
enter_module({
    "track/track.go": "package track\ntype Profile []int8\nfunc (s Profile) " + METHODS["String"],
    "main.go": "\n".join(lines),
    "ranges": "".join(f"f{number}.x = 5\n" for number in range(CASES)),
})
results = go("run", ".").split()

sections = review_by_name("main.go", "--ranges", "ranges")
for case, returned in zip(cases, results, strict=True):
    section = sections[case.names[0]]
    if section.refusal:
        reasons = [sections[name].refusal[1] for name in case.names if name in sections and sections[name].refusal]
        assert case.may_be_refused, f"nothing can change the slice, but {section.name} is refused: {reasons}"
        assert any(reason.endswith("` may be changed by a method that formats it") for reason in reasons), reasons
    else:
        assert section.variables[-1].range == returned, f"{section.name} returns {returned}, not {section.variables[-1].range}"

changed = results.count("99")
print(f"formatting changes {changed} of {CASES} slices")
assert CASES / 4 < changed < CASES * 3 / 4
