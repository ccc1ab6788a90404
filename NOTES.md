# Notes

## Open questions about the spec
- **Should a declaration that's built for only some machines be trusted?** Build constraints are ignored, so one that's declared just once is taken to be built everywhere. But where its file is left out, a method that it hid, or a built-in such as `min`, runs in its place, against rule 9. Telling would mean reading build constraints and files' names. Until then, give the files of one machine at a time if the package has such a declaration.

## Rules that must always hold
1. A range never leaves out a value that can occur for the inputs that I declared, through any depth of calls, even unproven ones.
2. Bounds are exact whole numbers. Nothing overflows or is rounded inside the checker.
3. An operation is called safe only when its entire range fits: it can't overflow, lose a value, divide by zero or index outside its array.
4. Nothing passes in silence. Code that the checker can't follow is reported, and so is a range of mine that it can't use.
5. Every loop settles, and I always get a report, however the functions call each other.
6. A call is safe only if its arguments keep to the helper's declared ranges and no operation that it runs, however deep, can go wrong.
7. A range that I declare for a function is always the one that it's reviewed with.
8. Each input row says truly whether its range is mine, the initializer's or the type's.
9. A call is followed only when it's certain which code it runs.
10. A loop that keeps within its exact passes is never widened.

## Other rules
- A function is self-contained if it changes nothing outside itself, and calls only the package's own self-contained functions and methods, which are its *helpers*. Any other function is reported as not analyzed, and its operations are unproven.
- Each direct call to one of the package's own functions or methods is an operation, even with constant arguments, in an initializer or in code that isn't analyzed.
- A call's results come from its arguments' ranges, and are never cut down to the helper's declared ranges. A package's variable that a helper reads has the range in that helper's own input row, even one that I declare, and isn't an input of its callers. A helper's own section doesn't depend on its callers.
- A call in a loop is followed at each pass. Its row, like any other, is worked out from its arguments' ranges over all the passes, and README.md's limit starts again for that.
- What follows a call that can't return is never reached, taking a statement's operands from left to right. Its row has no results. A helper's `panic` doesn't make the call unproven.
- A bool is 0 or 1 in a call's row too. An argument for which the helper has no input row, such as a text, an error or a parameter named `_`, is left out of the row, but the operations in it are judged.
- A method with a pointer receiver is followed only if it can't reach its caller's integers, so calling one on an integer or an array is refused if the method names its receiver at all.
- A function that can call itself isn't analyzed, even if the call is never reached. Nor is a caller of a function that isn't analyzed. The reason given is the first thing that can't be followed, except that a recursive function is never blamed on another helper.
- Any comparison of an error with nil may go either way, even just after the error is made.
- An expression whose operands are all constants isn't listed, since go/types works it out exactly and rejects one that doesn't fit. If it can't, because one comes from another package, the expression is unproven, unless it's in a constant or a type outside every function, which is left to Go's compiler. `&`, `|`, `^` and `&^` aren't listed either, since they can't overflow.
- Wrapping around is never safe, even for an unsigned type or where it's meant. What follows an operation that may wrap is judged with any value of its type.
- What follows a doubtful division or index is judged as if the program went on.
- An operation that can't be reached with the declared inputs counts as safe, and the report says that it's never reached.
- A variable's range covers all that's ever assigned to it, including the 0 that it may start with. A `return` assigns to the results that have names.
- A result is numbered by its place among all the function's results, but only those that hold integers are shown.
- A package's variable is an input of each function that reads it. It may have a new value in its range at each reading.
- Where I declare no range for it, it takes one from an initializer that's a constant or a literal of constants, unless it may be changed. `[4]int{}` has four elements, all 0. A constant from another package isn't known, and nor is the length of a slice that has one as a key.
- A variable that may be changed keeps its type's range, and its row says `(none declared)`. An exported one counts as such, except in package main.
- A variable may be changed if any given code assigns to it or to an element, even code that never runs or that assigns a value in the range. It also may if a pointer to it or a slice of it goes where the checker can't see that it's only read, which includes a helper that has a type error or no body. A slice whose elements may be changed keeps its literal's length, unless it's exported, linked, assigned to or has its address taken.
- A variable is *linked* if it's the first name in a `//go:linkname`, in any given file. It may be changed, even in package main, and so may a table that it shares.
- A method that's only run to format a message is judged in its own section alone, and is no part of a call's verdict.
- A function isn't analyzed if it formats a slice whose type has a `String`, `GoString`, `Error` or `Format` method, or uses one as an error, even if the method only reads. Passing it to `panic`, or passing or returning it as any interface, counts as formatting it. A method with a pointer receiver doesn't count, since fmt can't run it on the slice. Any slice of integers counts once it's passed or returned as a type from another package, which may have such a method.
- An operation in a package variable's initializer is unproven, under the name `var NAME`.
- `track.Metres(x)` can't be told from a call, so it isn't listed as an operation. The function or the initializer that has it is reported as not analyzed.
- A type error in a function leaves that function not analyzed. A syntax error, or a type error elsewhere, gives no report. But go/types can't judge a declaration that depends on an import, so there only a missing name or a repeated one counts.
- A function or a method that's declared more than once, as for different machines, has a type error in every copy. So no copy is analyzed, nor is any caller, and a table that's shared with any copy may be changed. If the copies' results are written with different types, a variable that takes its type from one isn't known to be an integer.
- No import is read from disk, so a constant or a type from any other package leaves the function that depends on it not analyzed. That includes what's worked out from one, such as the length of `[...]int{track.Red: 80}`, the result of a generic call, or a field that an embedded imported struct may hide. Build constraints and `//line` comments are ignored.
- Where an embedded imported type may hide a method, the call counts as one to another package, however the value was made. So it isn't listed, and a table that's shared with it may be changed.
- An import is taken to be named after the end of its path, without a `go-` or a version such as `/v2`. Since it may not be, an undeclared `x` in `x.Y` is taken for an import's name, unless the file names all its imports. In a file with a dot import, an undeclared capitalized name is taken to come from there. An import has to be given its name in the source if the guess is a name that the package declares.
- A range that's empty, repeated, outside its input's type, or for a function or an input that doesn't exist gives no report. The inputs of a function that isn't analyzed aren't checked.
- A pass is one run of a loop's body, and coming to a loop isn't one. An inner loop's passes are counted over all those of the loops around it. They're the passes that the ranges allow, which may be more than any real run makes.
