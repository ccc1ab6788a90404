"""Writes random Go functions for against_go.py."""
import random

TYPES = {f"int{n}": (-(1 << n - 1), (1 << n - 1) - 1) for n in (8, 16, 32, 64)}
TYPES |= {f"uint{n}": (0, (1 << n) - 1) for n in (8, 16, 32, 64)}
TYPES |= {"int": TYPES["int64"], "uint": TYPES["uint64"], "uintptr": TYPES["uint64"]}
INTEGERS = sorted(TYPES)
TYPES["bool"] = (0, 1)

rng = random.Random()
counter = iter(range(1, 1 << 30))
KINDS = {"+": "addition", "-": "subtraction", "*": "multiplication", "/": "division", "%": "remainder", "<<": "shift", ">>": "shift"}
written = {}


def new_operation(kind, room, symbol=None):
    """Returns its number. `room` is the type that it has to fit, or the range of an array's length."""
    n = next(counter)
    written[n] = kind, room, symbol
    return n


def pick_value(kind):
    low, high = TYPES[kind]
    near = rng.choice([0] * 12 + [60, 1000, low, high])
    return max(low, min(high, near + rng.randint(-3, 9)))


def both(template, *parts):
    """Code is a pair of its plain form and its traced form."""
    return tuple(template.format(*(p if isinstance(p, str) else p[side] for p in parts)) for side in (0, 1))


def operate(op, kind, left, right):
    """In the plain form, @N@ stands just before operation N's operator."""
    if op not in KINDS:
        return both("({} " + op + " {})", left, right)
    n = new_operation(KINDS[op], kind, op)
    return f"({left[0]} @{n}@{op} {right[0]})", f'op({n}, "{op}", {left[1]}, {right[1]})'


def listed(start, items, end=""):
    return tuple(start + ", ".join(item[side] for item in items) + end for side in (0, 1))


def noted(name, value):
    return value[0], f'note("{name}", {value[1]})'


class Input:
    """A parameter or a package's variable. `declared` is none if it's given no range."""

    def __init__(self, name, kind):
        self.name, self.kind = name, kind
        self.declared = tuple(sorted([pick_value(kind), pick_value(kind)])) if rng.random() < 0.9 else None

    def sample(self):
        low, high = self.declared or TYPES[self.kind]
        value = rng.choice([low, high, rng.randint(low, high), max(low, min(high, pick_value(self.kind)))])
        return str(bool(value)).lower() if self.kind == "bool" else str(value)

    def rows(self):
        """Returns the name, the declared range and the widest range of each row that the report has for it."""
        return [(self.name, self.declared, TYPES[self.kind])]

    def package_variable(self):
        """The traced form has a list of values, and may get any of them at each reading."""
        samples = ", ".join(self.sample() for _ in range(8))
        return f"var {self.name} {self.kind} = {self.sample()}\n", f"var {self.name} = []{self.kind}{{{samples}}}\n"


class Writer:
    """Writes one random function."""

    def __init__(self, name):
        self.name = name
        self.kinds = rng.sample(INTEGERS, 2)
        self.parameters = [Input(f"p{i}_{name}", kind) for i, kind in enumerate(self.kinds * 2 + ["bool"])]
        self.package = [Input(f"g{i}_{name}", kind) for i, kind in enumerate(self.kinds + ["bool"])]
        self.scope = [(each.name, each.kind) for each in self.parameters]
        kinds = [self.kinds[0]] + rng.sample(self.kinds + ["bool"], rng.randrange(3))
        self.results = [(f"r{i}_{name}", kind) for i, kind in enumerate(kinds)]
        self.has_named_results = rng.random() < 0.5
        self.array = f"a_{name}"
        self.labels = []

    def variable(self, kind):
        return rng.choice([name for name, its_kind in self.scope if its_kind == kind])

    def reading(self, kind):
        shared = [each.name for each in self.package if each.kind == kind]
        if shared and rng.random() < 0.2:
            return shared[0], f"anyOf({shared[0]})"
        return both(self.variable(kind))

    def element(self, depth):
        n, index = new_operation("index", (4, 4)), self.value(rng.choice(self.kinds), depth)
        if rng.random() < 0.7:
            index = both("({} & 3)", index)
        return f"{self.array}@{n}@[{index[0]}]", f"{self.array}[index({n}, {index[1]}, 4)]"

    def operand(self, kind, depth, op):
        """A right operand, which may be a constant."""
        if kind == "bool":
            return both(rng.choice(["true", "false"])) if rng.random() < 0.3 else self.value(kind, depth)
        if op in ("<<", ">>"):
            return both(f"uint({rng.randint(0, 9)})") if rng.random() < 0.6 else self.value(rng.choice(self.kinds), depth)
        return both(f"{kind}({pick_value(kind) or 1})") if rng.random() < 0.5 else self.value(kind, depth)

    def value(self, kind, depth=2):
        form = rng.randrange(14) if depth > 0 else 0
        if form < 4:
            return self.reading(kind)
        if kind == "bool":
            return both("bool({})", self.condition(depth - 1))
        if form == 4 and kind == self.kinds[0]:
            return self.element(depth - 1)
        if form <= 5:
            n, inner = new_operation("conversion", kind), self.value(rng.choice(self.kinds), depth - 1)
            return f"{kind}@{n}@({inner[0]})", f"convert[{kind}]({n}, {inner[1]})"
        inner = self.value(kind, depth - 1)
        if form == 6:
            n = new_operation("negation", kind, "-")
            return rng.choice([(f"(@{n}@-{inner[0]})", f'op({n}, "-", {kind}(0), {inner[1]})'), both("(^{})", inner)])
        if form == 7:
            return both(rng.choice(["min", "max"]) + "({}, {})", inner, self.operand(kind, depth - 1, ""))
        op = rng.choice("+ + + - - * / % << >> & | ^ &^".split())
        return operate(op, kind, inner, self.operand(kind, depth - 1, op))

    def condition(self, depth=2):
        form = rng.randrange(10) if depth > 0 else rng.randrange(4, 10)
        if form < 3:
            op = ["&&", "||", rng.choice(["==", "!="])][form]
            return both("({} " + op + " {})", self.condition(depth - 1), self.condition(depth - 1))
        if form == 3:
            return both("!{}", self.condition(depth - 1))
        if form == 4:
            return self.reading("bool")
        kind, op = rng.choice(self.kinds), rng.choice("< <= == != >= >".split())
        return both("({} " + op + " {})", self.value(kind, rng.randrange(2)), self.operand(kind, 1, ""))

    def block(self, depth, new=()):
        outer = list(self.scope)
        self.scope += new
        lines = [(f"_ = {name}", f'note("{name}", {name})') for name, _ in new]
        lines += [self.statement(depth) for _ in range(rng.randint(1, 3))]
        self.scope = outer
        return both("{}\n" * len(lines), *lines)

    def update(self, name, kind, op, value):
        """With no value, it's `++` or `--`."""
        if op not in KINDS:
            return f"{name} {op}= {value[0]}", f'{name} = note("{name}", {name} {op} {value[1]})'
        n = new_operation(KINDS[op], kind, op)
        plain = f"{name} @{n}@{op}= {value[0]}" if value else f"{name}@{n}@{op}{op}"
        return plain, f'{name} = note("{name}", op({n}, "{op}", {name}, {value[1] if value else 1}))'

    def leave(self):
        is_bare = self.has_named_results and rng.random() < 0.5
        values = [both(name) if is_bare else self.value(kind) for name, kind in self.results]
        values = [noted(f"result{i + 1}_{self.name}", value) for i, value in enumerate(values)]
        plain, traced = listed("return ", values)
        return "return" if is_bare else plain, traced

    def loop(self, depth):
        kind, label, name = rng.choice(self.kinds), f"l{next(counter)}", f"v{next(counter)}"
        form, new = rng.randrange(4), [(name, kind)]
        if form == 0:
            post = self.update(name, kind, rng.choice("++-"), both(f"{kind}({rng.randint(1, 3)})"))
            head = both(f"{name} := {kind}(0); {name} < {{}}; {{}}", self.operand(kind, 1, ""), post)
        elif form == 1:
            head = both(name + " := range {}", self.operand(kind, 1, ""))
        elif form == 2:
            head, new = both(f"_, {name} := range {self.array}"), [(name, self.kinds[0])]
        else:
            head, new = self.condition(), []
        self.labels.append(label)
        body = self.block(depth - 1, new)
        self.labels.pop()
        prefix = label + ": " if f" {label}\n" in body[0] else ""
        return both(prefix + "for {} {{\n{}{}}}", head, ("", "tick()\n"), body)

    def switch(self, depth):
        kind = rng.choice(self.kinds)
        tag = self.value(kind, 1)
        heads = [both(f"case {n}, {{}}", self.value(kind, 1)) for n in rng.sample(range(6), 2)]
        if rng.random() < 0.5:
            tag, heads = both(""), [both("case {}", self.condition()) for _ in heads]
        heads.insert(rng.randrange(3), rng.choice([both("default"), both("case {}", both("7") if tag[0] else self.condition())]))
        endings = [rng.choice(["", "break\n", "fallthrough\n"]) for _ in heads[1:]] + [""]
        cases = [both("{}:\n{}{}", head, self.block(depth - 1), end) for head, end in zip(heads, endings)]
        return both("switch {} {{\n{}{}{}}}", tag, *cases)

    def statement(self, depth):
        kind, form = rng.choice(self.kinds), rng.randrange(13 if depth > 0 else 8)
        if form in (0, 3, 4) and rng.random() < 0.25:
            kind = "bool"
        name = self.variable(kind)
        if form == 0:
            return both(name + " = {}", noted(name, self.operand(kind, 2, "")))
        if form <= 2:
            op = rng.choice("+ + + - - * / % << >> & | ^ &^".split())
            return self.update(name, kind, op, None if op in "+-" and rng.random() < 0.3 else self.operand(kind, 1, op))
        if form == 3:
            name = f"v{next(counter)}"
            value = noted(name, self.value(kind))
            self.scope.append((name, kind))
            if rng.random() < 0.2:
                return both(f"var {name} {kind}; _ = {{}}", noted(name, both(name)))
            return both(rng.choice([f"{name} :=", f"var {name} {kind} ="]) + f" {{}}; _ = {name}", value)
        if form == 4:
            other = self.variable(kind)
            return both(f"{name}, {other} = {{}}, {{}}", noted(name, both(other)), noted(other, self.value(kind, 1)))
        if form == 5:
            return both("{} = {}", self.element(1), noted(self.array, self.value(self.kinds[0], 1)))
        if form <= 7:
            jump = self.leave()
            if self.labels and rng.random() < 0.8:
                jump = both(rng.choice(["break", "continue"]) + rng.choice(["", " " + rng.choice(self.labels)]))
            return both("if {} {{\n{}\n}}", self.condition(), jump)
        if form <= 9:
            return both("if {} {{\n{}}} else {{\n{}}}", self.condition(), self.block(depth - 1), self.block(depth - 1))
        return self.switch(depth) if form == 10 else self.loop(depth)

    def function(self):
        kind = self.kinds[0]
        parameters = ", ".join(f"{each.name} {each.kind}" for each in self.parameters)
        results = ", ".join(f"{name} {its_kind}" if self.has_named_results else its_kind for name, its_kind in self.results)
        items = [noted(self.array, self.operand(kind, 0, "")) for _ in range(rng.randint(3, 4))]
        array = listed(f"{self.array} := [4]{kind}{{", items, f"}}; _ = {self.array}")
        zeros = ""
        if self.has_named_results:
            self.scope += self.results
            zeros = "".join(f'note("{name}", {name})\n' for name, _ in self.results)
        head = f"func {self.name}({parameters}) ({results})"
        code = both("{} {{\n{}{}\n{}{}\n}}\n", head, ("", zeros), array, self.block(3), self.leave())

        # A package's variable is an input only if the function reads it.
        self.package = [each for each in self.package if each.name in code[0]]
        return both("{}" * (len(self.package) + 1), *[each.package_variable() for each in self.package], code)

    def calls(self, count):
        fields = "; ".join(f"{each.name} {each.kind}" for each in self.parameters)
        table = ", ".join("{" + ", ".join(each.sample() for each in self.parameters) + "}" for _ in range(count))
        arguments = ", ".join(f"c.{each.name}" for each in self.parameters)
        return f"for _, c := range []struct{{{fields}}}{{{table}}} {{ try(func() {{ {self.name}({arguments}) }}) }}\n"
