# Notes

## Open questions about the spec
- **How do reviewers give ranges?** SPEC.md doesn't say. They go on the command line or in a file of their own, since a reviewer shouldn't have to edit the source under review.
- **What is "self-contained"?** Taken to mean that the function calls nothing of its own and changes nothing outside itself. Any other function is reported as not analyzed, and its operations are unproven.
- **Which operations are marked?** SPEC.md names additions, conversions, divisions and indexes. Subtractions, multiplications, negations, remainders and shifts can go wrong in the same ways, so they're marked too.
- **Should imports be loaded?** SPEC.md has go/types supply every width and constant. No import is read today, so a report needs nothing but the files given. The price is that functions which depend on an import are refused, and that each guess go/types makes about one has to be found and undone. Loading them would need the module's dependencies and a Go installation wherever a report is made.

## Rules that must always hold
1. A range never leaves out a value that can occur for the inputs that I declared.
2. Bounds are exact whole numbers. Nothing overflows or is rounded inside the checker.
3. An operation is called safe only when its entire range fits: it can't overflow, lose a value, divide by zero or index outside its array.
4. Nothing passes in silence. Code that the checker can't follow is reported, and so is a range of mine that it can't use.
5. Every loop settles, so I always get a report.

## Other rules
- An expression whose operands are all constants isn't listed, since go/types works it out exactly and rejects one that doesn't fit. If it can't, because one comes from another package, the expression is unproven, unless it's in a constant or a type outside every function, which is left to Go's compiler. `&`, `|`, `^` and `&^` aren't listed either, since they can't overflow.
- Wrapping around is never safe, even for an unsigned type or where it's meant. What follows an operation that may wrap is judged with any value of its type.
- What follows a doubtful division or index is judged as if the program went on.
- An operation that can't be reached with the declared inputs counts as safe, and the report says that it's never reached.
- A variable's range covers all that's ever assigned to it, including the 0 that it may start with. A `return` assigns to the results that have names.
- A result is numbered by its place among all the function's results, but only those that hold integers are shown.
- A package's variable is an input of each function that reads it, whatever its initializer says. It may have a new value in its range at each reading.
- An operation in a package variable's initializer is unproven, under the name `var NAME`.
- `track.Metres(x)` can't be told from a call, so it isn't listed as an operation. The function or the initializer that has it is reported as not analyzed.
- A type error in a function leaves that function not analyzed. A syntax error, or a type error elsewhere, gives no report. But go/types can't judge a declaration that depends on an import, so there only a missing name or a repeated one counts.
- No import is read from disk, so a constant or a type from any other package leaves the function that depends on it not analyzed. That includes what's worked out from one, such as the length of `[...]int{track.Red: 80}`, the result of a generic call, or a field that an embedded imported struct may hide. Build constraints and `//line` comments are ignored.
- An import is taken to be named after the end of its path, without a `go-` or a version such as `/v2`. Since it may not be, an undeclared `x` in `x.Y` is taken for an import's name, unless the file names all its imports. In a file with a dot import, an undeclared capitalized name is taken to come from there. An import has to be given its name in the source if the guess is a name that the package declares.
- A range that's empty, repeated, outside its input's type, or for a function or an input that doesn't exist gives no report. The inputs of a function that isn't analyzed aren't checked.
- An inner loop's exact passes are counted over all the passes of the loops around it.
