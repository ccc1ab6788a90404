"""Writes random Go functions for against_go.py."""
from scaffolding import counter, pick, rng

TYPES = {f"int{n}": (-(1 << n - 1), (1 << n - 1) - 1) for n in (8, 16, 32, 64)}
TYPES |= {f"uint{n}": (0, (1 << n) - 1) for n in (8, 16, 32, 64)}
INTEGERS = sorted(TYPES) + ["int", "uint", "uintptr"]
TYPES["bool"] = (0, 1)

KINDS = {"+": "addition", "-": "subtraction", "*": "multiplication", "/": "division", "%": "remainder", "<<": "shift", ">>": "shift"}
OPERATORS = "+ + + - - * / % << >> & | ^ &^".split()
OTHER_RESULTS = {"error": "nil", "string": '"Nord"', "float64": "0.5"}
written = {}


def set_int_bits(bits):
    TYPES.update(int=TYPES[f"int{bits}"], uint=TYPES[f"uint{bits}"], uintptr=TYPES[f"uint{bits}"])


def new_operation(kind, room, symbol=None):
    """Returns its number. `room` is the type that it has to fit, the range of an array's length, or a call's helper."""
    n = next(counter)
    written[n] = kind, room, symbol
    return n


def pick_value(kind):
    low, high = TYPES[kind]
    near = rng.choice([0] * 12 + [60, 1000, low, high])
    return max(low, min(high, near + rng.randint(-3, 9)))


def both(template, *parts):
    """Code is a pair of its plain form and its traced form."""
    return tuple(template.format(*(p if isinstance(p, str) else p[side] for p in parts)) for side in (0, 1))


def operate(op, kind, left, right):
    """In the plain form, @N@ stands just before operation N's operator."""
    if op not in KINDS:
        return both("({} " + op + " {})", left, right)
    n = new_operation(KINDS[op], kind, op)
    return f"({left[0]} @{n}@{op} {right[0]})", f'op({n}, "{op}", {left[1]}, {right[1]})'


def listed(start, items, end=""):
    return tuple(start + ", ".join(item[side] for item in items) + end for side in (0, 1))


def noted(name, value):
    return value[0], f'note("{name}", {value[1]})'


def item_of(kind):
    """Takes the type of an array or a slice, such as "[2][3]int8", and returns "[3]int8"."""
    return kind.partition("]")[2]


def length_of(kind):
    return int(kind[1 : kind.index("]")])


def constant(kind, value):
    return str(bool(value)).lower() if kind == "bool" else str(value)


class Input:
    """A parameter or a package's variable. `declared` and `lengths` are none where it's given no range."""

    def __init__(self, name, kind):
        self.name, self.kind = name, kind
        self.element, self.is_slice = kind.rpartition("]")[2], kind.startswith("[]")
        self.declared = tuple(sorted(pick_value(self.element) for _ in range(2))) if rng.random() < 0.9 else None
        self.lengths = tuple(sorted(rng.randint(0, 7) for _ in range(2))) if rng.random() < 0.8 else None
        self.initial = {}  # The ranges that its initializer gives, by their rows' names.

    def sample(self, kind=None):
        kind = kind or self.kind
        if item_of(kind):
            lengths = self.lengths or self.initial.get(f"len({self.name})") or (0, 7)
            length = rng.randint(*lengths) if kind.startswith("[]") else length_of(kind)
            return kind + "{" + ", ".join(self.sample(item_of(kind)) for _ in range(length)) + "}"
        low, high = self.declared or self.initial.get(self.name) or TYPES[kind]
        value = rng.choice([low, high, rng.randint(low, high), max(low, min(high, pick_value(kind)))])
        return constant(kind, value)

    def rows(self):
        """Returns the name, the declared range and the widest range of each row that the report has for it."""
        length = f"len({self.name})", self.lengths, (0, TYPES["int"][1])
        return [(self.name, self.declared, TYPES[self.element])] + [length] * self.is_slice

    def constants(self, kind):
        """Returns a constant or a literal of them, and the integers in that. A literal may leave out some items."""
        if not item_of(kind):
            value = pick_value(kind)
            return constant(kind, value), [value]
        is_slice = kind.startswith("[]")
        length = rng.randint(1, 7) if is_slice else length_of(kind)
        keys = list(range(length)) if rng.random() < 0.6 else rng.sample(range(length), rng.randint(is_slice, length))
        if is_slice:
            length = max(keys) + 1
            self.initial[f"len({self.name})"] = length, length
        items, values = [], [0] * (len(keys) < length)
        for before, key in zip([-1] + keys, keys):
            text, inner = self.constants(item_of(kind))
            items.append(text if key == before + 1 else f"{key}: {text}")
            values += inner
        return kind + "{" + ", ".join(items) + "}", values

    def package_variable(self, code):
        """The traced form has a list of values, and may get any of them at each reading."""
        initializer = ""
        if rng.random() < 0.7:
            text, values = self.constants(self.kind)
            initializer, self.initial[self.name] = f" = {text}", (min(values), max(values))
            if self.is_slice and f"panic({self.name})" in code:
                del self.initial[self.name]  # Whoever recovers the slice can change its elements.
        samples = ", ".join(self.sample() for _ in range(8))
        return f"var {self.name} {self.kind}{initializer}\n", f"var {self.name} = []{self.kind}{{{samples}}}\n"


class Writer:
    """Writes one random function, which may call those that its `helpers` have written."""

    def __init__(self, name, helpers=()):
        self.name, self.helpers, self.nesting = name, helpers, 3
        self.kinds = helpers[0].kinds if helpers else rng.sample(INTEGERS, 2)
        kind = self.kinds[0]
        self.arrays = [f"[4]{kind}", f"[2][4]{kind}"]
        slices = [f"[]{kind}", f"[][4]{kind}"]
        self.parameters = [Input(f"p{i}_{name}", kind) for i, kind in enumerate(self.kinds * 2 + ["bool"] + self.arrays + slices)]
        self.package = [Input(f"g{i}_{name}", kind) for i, kind in enumerate(self.kinds + ["bool"] + self.arrays + slices[:1])]
        for each in self.package:
            each.declared, each.lengths = rng.choice([each.declared, None]), rng.choice([each.lengths, None])
        self.slices = [each for each in self.parameters + self.package if each.is_slice]
        self.scope = [(each.name, each.kind) for each in self.parameters if not each.is_slice]
        kinds = [kind] + rng.sample(self.kinds + ["bool"] + self.arrays, rng.randrange(3))
        for _ in range(rng.choice([0, 0, 1, 2])):
            kinds.insert(rng.randint(0, len(kinds)), rng.choice(list(OTHER_RESULTS)))
        self.results = [(f"r{i}_{name}", kind) for i, kind in enumerate(kinds)]
        self.has_named_results = rng.random() < 0.5
        self.labels = []

    def integer_kind(self):
        """An int can always be had, from the length of a slice."""
        return rng.choice(self.kinds * 2 + ["int"])

    def variable(self, kind):
        return rng.choice([name for name, its_kind in self.scope if its_kind == kind])

    def read_input(self, source):
        return source.name, f"anyOf({source.name})" if source in self.package else source.name

    def reading(self, kind):
        if kind == "int" and (rng.random() < 0.3 or all(its_kind != kind for _, its_kind in self.scope)):
            return both("len({})", self.read_input(rng.choice(self.slices)))
        shared = [each for each in self.package if each.kind == kind]
        return self.read_input(shared[0]) if shared and rng.random() < 0.2 else both(self.variable(kind))

    def index(self, length, depth):
        index = self.value(self.integer_kind(), depth)
        return both("({} & " + str(length - 1) + ")", index) if rng.random() < 0.8 else index

    def indexed(self, array, kind, depth):
        length = length_of(kind)
        n, index = new_operation("index", (length, length)), self.index(length, depth)
        return f"{array[0]}@{n}@[{index[0]}]", f"{array[1]}[index({n}, {index[1]}, {length})]"

    def element(self, kind, depth):
        if rng.random() < 0.6:
            array = next(each for each in self.arrays if item_of(each) == kind)
            return self.indexed(self.value(array, depth), array, depth)
        source = rng.choice([each for each in self.slices if item_of(each.kind) == kind])
        n = new_operation("index", source.lengths or (0, TYPES["int"][1]))
        items, index = self.read_input(source), self.index(rng.choice([1, 2, 4]), depth)
        return f"{items[0]}@{n}@[{index[0]}]", f"element({n}, {items[1]}, {index[1]})"

    def place(self):
        """Returns an array's name, an element or a row of it to assign to, and the type of that."""
        kind = rng.choice(self.arrays)
        name = self.variable(kind)
        place, kind = self.indexed(both(name), kind, 1), item_of(kind)
        if item_of(kind) and rng.random() < 0.7:
            place, kind = self.indexed(place, kind, 1), item_of(kind)
        return name, place, kind

    def literal(self, kind, depth):
        length = length_of(kind)
        items = [self.operand(item_of(kind), depth, "") for _ in range(rng.choice([0, length - 1, length, length]))]
        if rng.random() < 0.3:
            items = [both(f"{key}: {{}}", item) for key, item in zip(rng.sample(range(length), length), items)]
        return listed(f"({'[...]' + item_of(kind) if len(items) == length else kind}{{", items, "})")

    def operand(self, kind, depth, op):
        """A right operand, which may be a constant."""
        if item_of(kind):
            return self.value(kind, depth)
        if kind == "bool":
            return both(rng.choice(["true", "false"])) if rng.random() < 0.3 else self.value(kind, depth)
        if op in ("<<", ">>"):
            return both(f"uint({rng.randint(0, 9)})") if rng.random() < 0.6 else self.value(rng.choice(self.kinds), depth)
        return both(f"{kind}({pick_value(kind) or 1})") if rng.random() < 0.5 else self.value(kind, depth)

    def call(self, helper, depth):
        arguments = [
            self.read_input(rng.choice([source for source in self.slices if source.kind == each.kind]))
            if each.is_slice else self.operand(each.kind, rng.choice([0, 0, depth]), "")
            for each in helper.parameters
        ]
        n, (plain, traced) = new_operation("call", helper), listed("", arguments)
        return f"{helper.name}@{n}@({plain})", f"call_{helper.name}({n}, {traced})"

    def call_statement(self):
        """Assigns some of a call's results, and may return if its error is or isn't nil."""
        helper, targets = rng.choice(self.helpers), []
        for _, kind in helper.results:
            name = "err" if kind == "error" else "_" if kind in OTHER_RESULTS else self.variable(kind)
            targets.append("_" if name in targets or rng.random() < 0.2 else name)
        notes = "", "".join(f'note("{name}", {name})\n' for name in targets if name not in ("_", "err"))
        test = both("if err {} nil {{\n{}\n}}", rng.choice(["==", "!="]), self.leave()) if "err" in targets else "_ = err"
        return both("{{ var err error; {} = {}\n{}{} }}", ", ".join(targets), self.call(helper, 1), notes, test)

    def value_form(self, kind, depth):
        if depth <= 0:
            return "reading"
        if kind == "bool":
            return pick(reading=4, condition=10)
        if kind == self.arrays[0]:  # It's a row of the other array.
            return pick(reading=4, element=6, literal=4)
        if item_of(kind):
            return pick(reading=4, literal=10)
        form = pick(reading=4, conversion=2, unary=1, min_or_max=1, binary=6)
        is_in_arrays = kind == self.kinds[0]
        return "element" if form != "reading" and is_in_arrays and rng.random() < 0.25 else form

    def value(self, kind, depth=2):
        helpers = [helper for helper in self.helpers if [each for _, each in helper.results] == [kind]]
        if helpers and depth > 0 and rng.random() < 0.2:
            return self.call(rng.choice(helpers), depth - 1)
        form = self.value_form(kind, depth)
        if form == "reading":
            return self.reading(kind)
        if form == "condition":
            return both("bool({})", self.condition(depth - 1))
        if form == "element":
            return self.element(kind, depth - 1)
        if form == "literal":
            return self.literal(kind, depth - 1)
        if form == "conversion":
            n, inner = new_operation("conversion", kind), self.value(self.integer_kind(), depth - 1)
            return f"{kind}@{n}@({inner[0]})", f"convert[{kind}]({n}, {inner[1]})"
        inner = self.value(kind, depth - 1)
        if form == "unary":
            n = new_operation("negation", kind, "-")
            return rng.choice([(f"(@{n}@-{inner[0]})", f'op({n}, "-", {kind}(0), {inner[1]})'), both("(^{})", inner)])
        if form == "min_or_max":
            return both(rng.choice(["min", "max"]) + "({}, {})", inner, self.operand(kind, depth - 1, ""))
        op = rng.choice(OPERATORS)
        return operate(op, kind, inner, self.operand(kind, depth - 1, op))

    def condition(self, depth=2):
        nested = dict(conjunction=1, disjunction=1, equality=1, opposite=1) if depth > 0 else {}
        form = pick(**nested, reading=1, comparison=5)
        if form in ("conjunction", "disjunction", "equality"):
            op = dict(conjunction="&&", disjunction="||", equality=rng.choice(["==", "!="]))[form]
            return both("({} " + op + " {})", self.condition(depth - 1), self.condition(depth - 1))
        if form == "opposite":
            return both("!{}", self.condition(depth - 1))
        if form == "reading":
            return self.reading("bool")
        kind, op = self.integer_kind(), rng.choice("< <= == != >= >".split())
        return both("({} " + op + " {})", self.value(kind, rng.randrange(2)), self.operand(kind, 1, ""))

    def block(self, depth, new=()):
        outer = list(self.scope)
        self.scope += new
        lines = [(f"_ = {name}", f'note("{name}", {name})') for name, _ in new]
        lines += [self.statement(depth) for _ in range(rng.randint(1, 3))]
        self.scope = outer
        return both("{}\n" * len(lines), *lines)

    def update(self, name, kind, op, value):
        """With no value, it's `++` or `--`."""
        if op not in KINDS:
            return f"{name} {op}= {value[0]}", f'{name} = note("{name}", {name} {op} {value[1]})'
        n = new_operation(KINDS[op], kind, op)
        plain = f"{name} @{n}@{op}= {value[0]}" if value else f"{name}@{n}@{op}{op}"
        return plain, f'{name} = note("{name}", op({n}, "{op}", {name}, {value[1] if value else 1}))'

    def leave(self):
        is_bare = self.has_named_results and rng.random() < 0.5
        values, returned = [], []
        for i, (name, kind) in enumerate(self.results):
            if kind in OTHER_RESULTS:
                values.append(both(OTHER_RESULTS[kind]))
                returned.append(f"t{i}")
                continue
            values.append(both(name) if is_bare else self.value(kind))
            value = f'note("result{i + 1}_{self.name}", t{i})'
            returned.append(f'note("{name}", {value})' if self.has_named_results else value)

        # Nothing is returned unless all the values are worked out.
        first = "".join(f"var t{i} {kind} = {values[i][1]}; " for i, (_, kind) in enumerate(self.results))
        return "return" if is_bare else listed("return ", values)[0], f"{{ {first}return {', '.join(returned)} }}"

    def loop(self, depth):
        kind, label, name = rng.choice(self.kinds), f"l{next(counter)}", f"v{next(counter)}"
        form, new = pick(counter=1, range_integer=1, condition=1, range_slice=1, range_array=1), [(name, kind)]
        if form == "counter":
            post = self.update(name, kind, rng.choice("++-"), both(f"{kind}({rng.randint(1, 3)})"))
            head = both(f"{name} := {kind}(0); {name} < {{}}; {{}}", self.operand(kind, 1, ""), post)
        elif form == "range_integer":
            head = both(name + " := range {}", self.operand(kind, 1, ""))
        elif form == "condition":
            head, new = self.condition(), []
        else:
            source, array = rng.choice(self.slices), rng.choice(self.arrays)
            items, kind = (self.read_input(source), source.kind) if form == "range_slice" else (self.value(array, 1), array)
            new = [(f"k{name}", "int"), (name, item_of(kind))][: rng.choice([1, 2, 2])]
            head = both(", ".join(each for each, _ in new) + " := range {}", items)
        self.labels.append(label)
        body = self.block(depth - 1, new)
        self.labels.pop()
        prefix = label + ": " if f" {label}\n" in body[0] else ""
        return both(prefix + "for {} {{\n{}{}}}", head, ("", "tick()\n"), body)

    def switch(self, depth):
        kind = rng.choice(self.kinds)
        tag = self.value(kind, 1)
        heads = [both(f"case {n}, {{}}", self.value(kind, 1)) for n in rng.sample(range(6), 2)]
        if rng.random() < 0.5:
            tag, heads = both(""), [both("case {}", self.condition()) for _ in heads]
        heads.insert(rng.randrange(3), rng.choice([both("default"), both("case {}", both("7") if tag[0] else self.condition())]))
        endings = [rng.choice(["", "break\n", "fallthrough\n"]) for _ in heads[1:]] + [""]
        cases = [both("{}:\n{}{}", head, self.block(depth - 1), end) for head, end in zip(heads, endings)]
        return both("switch {} {{\n{}{}{}}}", tag, *cases)

    def statement(self, depth):
        if self.helpers and rng.random() < 0.2:
            return self.call_statement()
        kind = rng.choice(self.kinds)
        nested = dict(if_else=2, switch=1, loop=2) if depth > 0 else {}
        form = pick(assignment=1, update=2, declaration=1, double_assignment=1, element_change=1, jump=2, **nested)
        if form in ("assignment", "declaration", "double_assignment") and rng.random() < 0.4:
            kind = rng.choice(["bool", "bool"] + self.arrays)
        name = self.variable(kind)
        if form == "assignment":
            return both(name + " = {}", noted(name, self.operand(kind, 2, "")))
        if form == "update":
            op = rng.choice(OPERATORS)
            return self.update(name, kind, op, None if op in "+-" and rng.random() < 0.3 else self.operand(kind, 1, op))
        if form == "declaration":
            name = f"v{next(counter)}"
            value = noted(name, self.value(kind))
            self.scope.append((name, kind))
            if rng.random() < 0.2:
                return both(f"var {name} {kind}; _ = {{}}", noted(name, both(name)))
            return both(rng.choice([f"{name} :=", f"var {name} {kind} ="]) + f" {{}}; _ = {name}", value)
        if form == "double_assignment":
            other, value = self.variable(kind), self.value(kind, 1)
            traced = f'{{ t := {value[1]}; {name}, {other} = note("{name}", {other}), note("{other}", t) }}'
            return f"{name}, {other} = {other}, {value[0]}", traced
        if form == "element_change":
            name, place, kind = self.place()
            if item_of(kind) or rng.random() < 0.6:
                return both("{} = {}", place, noted(name, self.operand(kind, 1, "")))
            op = rng.choice("+-*/")
            n, value = new_operation(KINDS[op], kind, op), self.operand(kind, 1, op)
            return f"{place[0]} @{n}@{op}= {value[0]}", f'{{ p := &{place[1]}; *p = note("{name}", op({n}, "{op}", *p, {value[1]})) }}'
        if form == "jump":
            jump = both("panic({})", self.read_input(rng.choice(self.package))) if rng.random() < 0.2 else self.leave()
            if self.labels and rng.random() < 0.8:
                jump = both(rng.choice(["break", "continue"]) + rng.choice(["", " " + rng.choice(self.labels)]))
            return both("if {} {{\n{}\n}}", self.condition(), jump)
        if form == "if_else":
            return both("if {} {{\n{}}} else {{\n{}}}", self.condition(), self.block(depth - 1), self.block(depth - 1))
        return self.switch(depth) if form == "switch" else self.loop(depth)

    def function(self):
        parameters = ", ".join(f"{each.name} {each.kind}" for each in self.parameters)
        results = ", ".join(f"{name} {kind}" if self.has_named_results else kind for name, kind in self.results)
        name = f"a_{self.name}"
        array = both(f"{name} := {{}}; _ = {name}", noted(name, self.literal(self.arrays[0], 0)))
        self.scope.append((name, self.arrays[0]))
        zeros = ""
        if self.has_named_results:
            integers = [result for result in self.results if result[1] not in OTHER_RESULTS]
            self.scope += integers
            zeros = "".join(f'note("{each}", {each})\n' for each, _ in integers)
        head = f"func {self.name}({parameters}) ({results})"
        code = both("{} {{\n{}{}\n{}{}\n}}\n", head, ("", zeros), array, self.block(self.nesting), self.leave())

        # A package's variable is an input only if the function reads it.
        self.package = [each for each in self.package if each.name in code[0]]
        return both("{}" * (len(self.package) + 1), *[each.package_variable(code[0]) for each in self.package], code)

    def calls(self, count):
        fields = "; ".join(f"{each.name} {each.kind}" for each in self.parameters)
        table = ", ".join("{" + ", ".join(each.sample() for each in self.parameters) + "}" for _ in range(count))
        arguments = ", ".join(f"c.{each.name}" for each in self.parameters)
        loop = f"for _, c := range calls_{self.name} {{ try(func() {{ {self.name}({arguments}) }}) }}"
        return f"var calls_{self.name} = []struct{{{fields}}}{{{table}}}\nfunc init() {{ {loop} }}\n"


class HelperWriter(Writer):
    """Writes a short function with few declared ranges, so that some calls to it are safe."""

    def __init__(self, name, helpers):
        super().__init__(name, helpers)
        self.nesting = rng.randrange(2)
        for each in self.parameters:
            each.declared, each.lengths = (each.declared, each.lengths) if rng.random() < 0.05 else (None, None)
        if rng.random() < 0.5:
            self.results = [(f"r0_{name}", rng.choice(self.kinds * 2 + ["bool"] + self.arrays))]

    def traced_call(self):
        """Returns the function through which traced code calls it."""
        rows = [row for each in self.parameters for row in each.rows()]
        integers = [name for name, kind in self.results if kind not in OTHER_RESULTS]
        parameters = ", ".join(f"{each.name} {each.kind}" for each in self.parameters)
        results = ", ".join(f"{name} {kind}" for name, kind in self.results)
        call = f"{self.name}({', '.join(each.name for each in self.parameters)})"
        return "\n".join([
            f"func call_{self.name}(n int, {parameters}) ({results}) {{",
            *(f'notePart(n, "argument{i}", {name})' for i, (name, _, _) in enumerate(rows)),
            *(f'keepTo(n, {name}, "{declared[0]}", "{declared[1]}")' for name, declared, _ in rows if declared),
            f"follow(n, func() {{ {', '.join(name for name, _ in self.results)} = {call} }})",
            *(f'notePart(n, "result{i}", {name})' for i, name in enumerate(integers)),
            "return }\n",
        ])
