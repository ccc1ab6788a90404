#!/usr/bin/env python3
"""Has Go pass tables to a method that an embedded type from another package may hide, on values made in many ways.

Our own method only reads, and the other package's changes the table. If Go runs that one, the table has to
keep its type's range, and the call mustn't be listed as one to our own code. If nothing is imported, it has to
be listed and the table has to keep its initializer's range. An argument chooses another seed.
"""
from checker import remove_marks, review_by_name
from scaffolding import counter, enter_module, go, rng

CASES = 800
OTHER_TYPES = """
type (Base struct{}; Far struct{ Base }; Box[T any] struct{}; Applier interface{ Apply([]int8) int; Next() Base })
func (Base) Apply(s []int8) int { s[0] = 99; return 0 }
func (Base) Next() Base { return Base{} }
func (Box[T]) Apply(s []int8) int { s[0] = 99; return 0 }
func (Box[T]) Next() Base { return Base{} }
"""
SHARED = """package main
import ("fmt"; "example/track")
type Own struct{}
func (Own) Apply(s []int8) int { return int(s[0]) }
func (Own) Next() Own { return Own{} }
func same[T any](x T) T { return x }
func next[T any](x interface{ Next() T }) T { return x.Next() }
func first[S interface{ Next() T }, T any](all []S) T { return all[0].Next() }
func list[T any](x T) []T { return []T{x} }
"""

# Each of these has the type that's embedded, its value, any declaration, and how many levels down its methods are.
OTHERS = [
    ("track.Base", "track.Base{}", "", 0),
    ("*track.Base", "new(track.Base)", "", 0),
    ("track.Far", "track.Far{}", "", 1),
    ("track.Box[int]", "track.Box[int]{}", "", 0),
    ("track.Applier", "track.Base{}", "", 0),
    ("NAME", "NAME{}", "type NAME = track.Base", 0),
    ("NAME", "NAME{}", "type NAME track.Far", 1),
    ("*NAME", "new(NAME)", "type NAME track.Far", 1),
    ("NAME", "track.Base{}", "type NAME interface{ track.Applier }", 0),
    ("NAME", "track.Base{}", "type NAME interface{ interface{ track.Applier } }", 0),
]

# Each of these gives the code at # an x, which has the TYPE and the VALUE.
MAKERS = [
    "x := VALUE; #", "var x = VALUE; #", "var x TYPE = VALUE; #", "x := &VALUE; #", "a := VALUE; x := a; #",
    "a := [1]TYPE{VALUE}; x := a[0]; #", "for _, x := range []TYPE{VALUE} { # }", "x, _ := any(VALUE).(TYPE); #",
    "switch x := any(VALUE).(type) { case TYPE: # }", "f := func() TYPE { return VALUE }; x := f(); #",
    "func(x TYPE) { # }(VALUE)", "c := make(chan TYPE, 1); c <- VALUE; select { case x := <-c: # }",
    "a := struct{ in TYPE }{VALUE}; x := a.in; #", "a := VALUE; x := same(a); #",
]
CALLS = [
    "x.Apply@(TABLE)", "(x).Apply@(TABLE)", "defer x.Apply@(TABLE)", "same(x).Apply@(TABLE)", "x.Next().Apply@(TABLE)",
    "y := x.Next(); y.Apply@(TABLE)", "next(x).Apply@(TABLE)", "_ = track.Table{x.Apply@(TABLE): 1}",
    "_ = track.Table{x.Next().Apply@(TABLE): 1}", "_ = track.Table{next(x).Apply@(TABLE): 1}", "first(list(x)).Apply@(TABLE)",
]

lines = [SHARED]


def embedding(*fields):
    """Declares a struct that embeds these. Each field, like the result, is a type and its value."""
    name = f"N{next(counter)}"
    lines.append(f"type {name} struct{{ {'; '.join(kind for kind, _ in fields)} }}")
    return name, f"{name}{{{', '.join(value for _, value in fields)}}}"


def nested(field, depth):
    for _ in range(depth):
        kind, value = embedding(field)
        field = rng.choice([(kind, value), ("*" + kind, "&" + value)])
    return field


is_foreign = [rng.random() < 0.8 for _ in range(CASES)]
for n in range(CASES):
    own_depth = rng.randrange(4)
    fields = [nested(("Own", "Own{}"), own_depth)]
    if is_foreign[n]:
        *parts, levels = rng.choice(OTHERS)
        name = f"N{next(counter)}"
        kind, value, declaration = (part.replace("NAME", name) for part in parts)
        lines.append(declaration)
        depths = [depth for depth in range(3) if depth + levels != own_depth]  # Go rejects a tie.
        fields.append(nested((kind, value), rng.choice(depths)))
    kind, value = embedding(*rng.sample(fields, len(fields)))
    call = rng.choice(CALLS).replace("@", f"@{n}@").replace("TABLE", f"t{n}")
    use = rng.choice(MAKERS).replace("TYPE", kind).replace("VALUE", value).replace("#", call)
    lines += [f"var t{n} = []int8{{5}}", f"func read{n}() {{ _ = t{n} }}", f"func use{n}() {{ {use} }}"]
    lines.append(f"func init() {{ use{n}(); fmt.Println(t{n}[0]) }}")
source, numbers = remove_marks("\n".join([*lines, "func main() {}"]))

enter_module({"track/track.go": "package track\ntype Table map[int]int" + OTHER_TYPES, "main.go": source})
is_changed = [entry != "5" for entry in go("run", ".").split()]

sections = review_by_name("main.go")
for n in range(CASES):
    is_listed = any(numbers.get(place) == n for place in sections[f"use{n}"].operations)
    found = (is_listed, sections[f"read{n}"].variables[0].range)
    if is_changed[n]:
        assert found == (False, "-128..127 (none declared)"), f"Go changes t{n} in another package, but it has {found}"
    elif not is_foreign[n]:
        assert found == (True, "5 (from its initializer)"), f"t{n} only goes to our own method, but has {found}"

print(f"Go runs the other package's method in {sum(is_changed)} of {CASES} cases")
assert sum(is_changed) > CASES / 5
