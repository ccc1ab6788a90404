# Notes

## Rules that must always hold
1. A range never leaves out a value that can occur for the inputs that I declared, through any depth of calls, even unproven ones.
2. Bounds are exact whole numbers. Nothing overflows or is rounded inside the checker.
3. An operation is called safe only when its entire range fits: it can't overflow, lose a value, divide by zero or index outside its array.
4. Nothing passes in silence. Code that the checker can't follow is reported, and so is a range of mine that it can't use.
5. Every loop settles, and I always get a report, however the functions call each other.
6. A call is safe only if its arguments keep to the helper's declared ranges and no operation that it runs, however deep, can go wrong.
7. A range that I declare for a function is always the one that it's reviewed with.
8. Each input row says truly whether its range is mine, the initializer's or the type's.
9. A call is followed only when it's certain which code it runs.
10. A loop that keeps within its exact passes is never widened.

## Other rules
These are the ones that neither SPEC.md nor README.md gives.

### What's listed
- An expression whose operands are all constants isn't listed, since go/types works it out exactly and rejects one that doesn't fit. If it can't, because one comes from another package, the expression is unproven, unless it's in a constant or a type outside every function, which is left to Go's compiler. `&`, `|`, `^` and `&^` aren't listed either, since they can't overflow.
- A call to a helper is listed even with constant arguments, or in code that isn't analyzed.
- An operation or a helper's call in a package variable's initializer is unproven, under the name `var NAME`.
- `track.Metres(x)` can't be told from a call, so it isn't listed. The function or the initializer that has it is reported as not analyzed.

### Verdicts and rows
- Wrapping around is never safe, even for an unsigned type or where it's meant. What follows an operation that may wrap is judged with any value of its type, and what follows a doubtful division or index as if the program went on.
- An operation that can't be reached with the declared inputs counts as safe, and the report says that it's never reached.
- A variable's range covers all that's ever assigned to it, including the 0 that it may start with. A `return` assigns to the results that have names.
- A result is numbered by its place among all the function's results, but only those that hold integers are shown.

### Package variables
- A package's variable may have a new value in its range at each reading. A function that assigns to one isn't self-contained, and isn't analyzed.
- A variable loses its initializer's range even if all that's assigned to it is in that range. It also does if it's shared with a helper that has a type error or no body, or with a variable that other packages can reach.
- A slice loses its literal's length if it's assigned to, has its address taken or can be reached by other packages.

### Calls
- A call's results are never cut down to the helper's declared ranges, and a helper's own section doesn't depend on its callers.
- A call in a loop is followed at each pass. Its row is worked out from its arguments' ranges over all the passes, and README.md's limit starts again for that.
- What follows a call that can't return is never reached, taking a statement's operands from left to right. Its row has no results. A helper's `panic` doesn't make the call unproven.
- An argument for which the helper has no input row, such as a text, an error or a parameter named `_`, is left out of the call's row, but the operations in it are judged.
- Calling a method with a pointer receiver on an integer or an array is refused if the method names its receiver at all.
- A function is recursive even if its call to itself is never reached. The reason given for not analyzing a function is the first thing that can't be followed, except that a recursive one is never blamed on another helper.
- A formatting method with a pointer receiver doesn't stop a slice from being formatted, since fmt can't run it on the slice.

### Mistakes, copies and imports
- A range that's empty or repeated gives no report.
- A type error in a function leaves that function not analyzed. A syntax error, or a type error elsewhere, gives no report. But go/types can't judge a declaration that depends on an import, so there only a missing name or a repeated one counts.
- A function or a method that's declared more than once has a type error in every copy. If the copies' results are written with different types, a variable that takes its type from one isn't known to be an integer.
- What's worked out from another package's constant or type is unknown too, such as the length of `[...]int{track.Red: 80}` or of a slice with such a key, the result of a generic call, or a field that an embedded imported struct may hide.
- Where an embedded imported type may hide a method, the call counts as one to another package, however the value was made. An exported field or method that's embedded two or more levels down is also taken to be hidden if a name in front of the dot is declared in terms of an import.
- An import is taken to be named after the end of its path, without a `go-` or a version such as `/v2`. Since it may not be, an undeclared `x` in `x.Y` is taken for an import's name, unless the file names all its imports. In a file with a dot import, an undeclared capitalized name is taken to come from there. An import has to be given its name in the source if the guess is a name that the package declares.
- `//line` comments are ignored.
