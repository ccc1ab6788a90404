# Integer Range Evidence
This command is for reviewers who have to justify the integer arithmetic in Go code, such as a railway's distance and timing routines. You declare a range for each input, and it calculates the possible range of every integer in each function.

It marks each addition, subtraction, negation, multiplication, division, remainder, shift, conversion, index and call to one of the package's own functions as safe or unproven, and shows the ranges involved. *Unproven* doesn't mean wrong, only that the ranges don't show it to be safe. Before you rely on *safe*, read [Limits](#limits) and [What's proved, and what's tested](#whats-proved-and-whats-tested).

## Running it
Build it with `stet release`, which needs Go 1.23 or later and a C compiler. That writes out/main and the folder out/main.foreign, which have to stay together. Then give it all the files of one Go package, and a file of ranges:

    out/main example/track.go --ranges example/track.ranges -f RunningTime

The report has a section for each function that `-f` names, or for all of them if you leave that out. It ends with what's left to justify:

    RunningTime (example/track.go:21)
      input   metres  int64          0..50000
      input   speed   int64          0..320
      result  1       time.Duration  0..180000000000000
      safe      22:22  conversion      time.Duration(metres*3600/speed)                     0..180000000 fits int64
      safe      22:29  multiplication  metres*3600                                          (0..50000) * 3600 = 0..180000000 fits int64
      unproven  22:34  division        metres*3600/speed                                    (0..180000000) / (0..320) = 0..180000000 but the divisor may be 0
      safe      22:42  multiplication  time.Duration(metres*3600/speed) * time.Millisecond  (0..180000000) * 1000000 = 0..180000000000000 fits int64

    Not shown safe:
      example/track.go:22:34: division `metres*3600/speed`: (0..180000000) / (0..320) = 0..180000000 but the divisor may be 0

    Functions: 1 analyzed, 0 not analyzed. An int has 64 bits.
    Operations: 3 safe, 1 unproven.

The command exits with 0 if everything is safe, 1 if an operation is unproven or a function couldn't be analyzed, and 2 if there's no report.

Ranges can also go on the command line. With a speed of at least 5, the same function is all safe:

    out/main example/track.go -f RunningTime -r RunningTime.metres=0..50000 -r RunningTime.speed=5..320

A file has one range on each line, and `#` starts a comment. A range takes one of these forms:

| A range | Is for |
|-|-|
| `F.speed = 0..320` | a parameter of F, or a package's variable that F reads. Both ends are included. |
| `F.laps = 3` | an input with just one value. A bool is 0 or 1. |
| `Metres.Scale.m = 0..900` | a method's receiver or parameter |
| `F.sections = 50..2800` | every element of an array or a slice |
| `F.len(sections) = 1..64` | a slice's length |

An input with no range can be anything in its type, unless it takes one from its initializer. `--int-bits 32` is for code that runs where an int has 32 bits.

## What it follows
- It follows integers, bools and arrays of them, and slices that are only read, through assignments, `if`, `switch`, `for`, `range`, `break`, `continue`, `return`, `panic`, `min`, `max` and `len`.
- It reads no import from disk. But it knows `time.Duration`, its units and its `Milliseconds`, `Microseconds` and `Nanoseconds`, and the integer limits in `math`.
- It accepts errors that are named, come from a helper or are made by `errors.New` or `fmt.Errorf`. They can be kept in a local, returned, and compared with nil by `==` or `!=`, which may always go either way.
- It follows direct calls to the package's own functions and methods, its *helpers*, even those that `-f` doesn't name.

### Loops
Each loop is followed pass by pass for its first 1,024 passes, and then widened until it settles. A pass is one run of its body, and an inner loop's are counted in all, so 32 inside 32 are just within that. They're the passes that the ranges allow, which may be more than a real run makes. If a total in a longer loop is unproven, raise `--exact-passes`.

### Tables
A package's variable needs no range if its initializer is a constant or a literal of constants. After `var steps = []uint8{30, 60, 80}`, a function that reads it has these rows:

    input   steps       []uint8  30..80 (from its initializer)
    input   len(steps)  int      3 (from its initializer)

An element that the literal leaves out counts as 0. A range that you declare comes first, for that function alone, and needn't agree with the initializer. You can declare a slice's elements and leave its length, or the other way round.

**A variable that may be changed keeps its type's range,** and its row says `(none declared)`, since its initializer doesn't tell all that it can hold. Declare a range for it. That goes for one that:
- is assigned to, whole or in part, anywhere in the given files, even by code that never runs.
- is exported, unless the package is main.
- is named as the package's own by a `//go:linkname` in any of the given files.
- is shared, by a slice or a pointer, with code that may change it. Those are followed through variables and direct calls to the package's own code. `len`, `cap`, the source of `copy` or `append`, `fmt`'s printing of a type with no methods, and a few searches such as `slices.Contains` are known only to read. Anything else counts as a change, such as returning the slice, putting it in a struct or passing it to another package.

A slice keeps its literal's length if only its elements may be changed.

### Calls
A helper is analyzed again for the arguments' ranges at each call. The row has those in the order of the helper's inputs, and then the results:

    safe      4:31  call  toCmS(18)     toCmS(18) = 500
    unproven  5:20  call  toCmS(v)      toCmS(0..1200) = 0..33333 but kmh may be outside 0..320
    unproven  9:43  call  pace(m, 600)  pace(0..99, 600) = 6..600 but reaches p.go:3:39: division `a / b`: 600 / (0..99) = 6..600 but the divisor may be 0

A call is safe if its arguments keep to the helper's declared ranges, and every operation in the helper is safe for them. A package's variable that the helper reads has the range in the helper's own input row, whoever calls it.

## Limits

### These can hide an unsafe operation
- **Some changes to a table can't be seen.** It keeps its initializer's range if it's changed in a file that you leave out, in assembly, or through a `//go:linkname` that's only in another package.
- **Build constraints are ignored,** so what's declared just once is taken to be built on every machine. If it hides an embedded type's method or a built-in function on only some of them, review each machine's files separately.
- **Slicing, or converting a slice to an array, isn't reported in a package variable's initializer,** though either can panic as the program starts.
- **If a ranges file's lines end in CR alone,** all that follows its first comment is ignored.
- **A call may rest on a range that its section doesn't show.** One that you declare for a package's variable in a helper is trusted in all of that helper's callers.
- **A method that's only run to format a message is judged in its own section alone.** `fmt.Errorf("%v", m)` runs m's `String` or `Error`, but that isn't listed as a call and is no part of any call's verdict. With `-f`, the method's section isn't shown unless you name it.
- **A formatting method may change an input unseen.** Formatting a slice that has such a method is refused, but a range that you declare has to allow for two other ways:
  - The value that's formatted already shares an input's elements. It may be an error, an interface, a struct, a pointer, a map or a slice of slices that comes from the caller or is in a package's variable.
  - The method, of whatever type, changes a package's variable that the function reads, or the elements of an input slice that such a variable shares. A variable that's changed in this way never takes its initializer's range, but one that you declare is trusted.
- **go/parser and go/types are trusted.** But go/types makes guesses about packages that aren't loaded, and about which copy of a function is built. The checker undoes the ones that are known, and there may be others.

### These leave a function not analyzed
The report gives the reason, and all of the function's operations are unproven.
- It uses anything that isn't under "What it follows", such as a call through a value or an interface, a call, a constant or a type from another package, a float, a struct, a pointer, `goto` or over 50,000 levels of nesting.
- It can call itself, or is declared once for each machine.
- It calls a helper that's generic, variadic or not analyzed.
- It formats a slice whose type has a `String`, `GoString`, `Error` or `Format` method, or uses one as an error, even if the method only reads. The same goes for passing one to `panic` or handing it on as an interface, and for handing on any slice of integers as another package's type. Other slices, and integers with such methods, are followed.

### These can give a false alarm
- Ranges don't record how two variables are related. So `a - b` after `if a > b` may be unproven, and so is `s[i]` unless `i` is below the shortest length that `s` can have.
- All of an array's elements share one range.
- A helper's tests don't narrow its caller's variables.
- Each call in a reviewed function is followed 200 calls deep, and for 500,000 steps over all the passes of the loops around it. A step is roughly one operation, comparison or assignment in a helper, and counts once for each call that it's inside. A helper that's called again with the same ranges costs nothing. Past either limit, a call whose arguments keep to the helper's declared ranges takes its results and its verdict from the helper's own section, and any other may return anything in its type. So if such a call is too wide, declare ranges for its helper.
- An imported type's type argument, as in `new(atomic.Pointer[int])`, may be listed as an unproven index.
- A table loses its initializer's range if it's named like a field that's set in an imported struct's literal, as `Steps` is by `track.Config{Steps: 3}`.
- The length of a slice of imported constants, such as `[]int{track.A, track.B}`, isn't known.
- A range for `init` is refused, with no report, if another `init` doesn't read that variable.

### These take much time or memory
- A single loop with hundreds of different constants and variables is slow, whatever `--exact-passes` is, since a bound may stop at each constant. 100 such `case`s take under a second, and 400 take half a minute.
- Very many loops in one function are slow. 200 in a row can take seconds, and 1,000 take minutes.
- A switch of thousands of cases with locals takes much memory, about 0.6 GB for 3,000 cases and 6 GB for 10,000.

## What's proved, and what's tested
Each function is first translated into a graph of small steps, whose meaning is written out in src/graph.stet, src/routine.stet and src/arithmetic.stet. The proofs are about that graph, and not about the Go source. So a mistake in reading or translating the Go can still make a verdict wrong.

**These are proved for every run of the graph,** as long as each input stays in the range that its row shows. A package's variable that a helper reads has to stay in the range in the helper's own row, which its caller's section doesn't show.
- Each operand, each value that's assigned and each value that's returned is in the range computed for it, however long the loops run and even after an overflow. That includes a call's arguments and results, through any depth of calls, even unproven ones and those past the limit on following calls. An operation that's said never to be reached never is.
- An operation's computed result includes the true whole-number result for all its operands. Bounds are integers of any size, so none overflows.
- An operation that's called safe never overflows, loses a value, divides by zero, shifts by a negative count or indexes outside its array.
- A call that's called safe keeps its arguments to the helper's declared ranges. So does each call inside it, however deep, and no listed operation that it runs goes wrong. That leaves out a method that's only run to format a message.
- An addition, a conversion or an index is called safe whenever its operands' ranges show that it fits.
- An unproven call gives a reason: a range that an argument may leave, or an operation that's unproven. That it's the right reason, and that a call is safe whenever there's none, is only tested.

**These are proved of the checker:**
- Every loop settles, so carrying ranges through a graph and its helpers always comes to an end. How soon it ends, and that the checker doesn't panic, aren't proved.
- The step that widens a loop changes nothing while its count of passes is within the limit. That it's told rightly when a pass has ended, and is given your `--exact-passes`, is only tested, on random nests of loops and on the built program.
- Widening makes a bound that's still moving jump to one of a fixed list of stops, so it can't creep up one at a time. That every variable which the loop changes is widened is only tested.
- A range of yours never drops or replaces an earlier one. There's no report if one names a function or an input that doesn't exist, or doesn't fit that input's type. The inputs of a function that isn't analyzed aren't checked. Each function is reviewed with the ranges that were checked.
- The width of int that you ask for is handed to the code that reads Go. That each type then gets the right width is only tested.
- An input has the range that you declared for that function, if there is one. Otherwise it has the range that was found for its initializer, or else its type's. Its row gets that same range, and which of the three it came from. Finding an initializer's range, finding that nothing changes the variable, and the row's words are only tested.
- Every function that's found and asked for is reviewed, and every operation that's found in an analyzed one has a verdict.
- A reviewed function has something to justify if, and only if, it isn't analyzed or has an unproven operation. After a report, the exit code is 1 if any has, and 0 if none has. With `-f`, only the functions that you name count. If the checker refuses your files or ranges, or can't write the whole report, the code is 2.

**Every run checks** that the translation has each listed operation exactly once. A function where it would leave one out isn't analyzed. The checker stops with a panic, and no report, if it has one twice, comes to a call whose helper is missing or has other results, or is handed a constant or a starting range that's wider than 64 bits. No Go source is known to cause that.

**The rest is only tested.** That includes reading Go and finding its functions, inputs and operations, finding recursion and each call's helper, the translation into steps, and that the steps mean what Go does. It also includes reading your ranges and gathering them from the files and options, the text of the report with its totals, how tight the ranges are, and how long it takes. `stet test --scripts` runs the tests in src/, and these scripts:
- test/against_go.py has Go run 800 random functions, 300 of them helpers and their callers, and compares every operand, argument, variable and result that it meets with the printed report. It also checks each input's range and where that came from, each row's type or length and its verdict, the list under "Not shown safe", the totals and the exit code. test/against_go_32.sh does the same where an int has 32 bits, if the machine can run such a program.
- test/nothing_guessed.py has Go run 1,500 random functions that use another package's constants, or code that can't be followed. Each has to be refused or have exactly Go's result, with all its operations listed.
- test/changed_tables.py has Go pass 1,000 tables along random chains of variables and calls. Each that Go changes has to keep its type's range, and each that stays in sight and unchanged has to have exactly its initializer's.
- test/two_machines.py has Go build 400 cases for each of two machines, with functions and methods that are declared once or twice. Whatever the files' order, each row has to include what Go sees on both, and no copy or caller may be analyzed.
- test/hidden_methods.py has Go pass 800 tables to a method that an embedded imported type may hide. Whenever Go runs the other package's, the table has to keep its type's range, and the call mustn't be listed.
- test/formatted_slices.py has Go format 800 slices at the end of random chains of helpers, errors and interfaces. Each function has to be refused or have exactly Go's result, and has to be followed if no formatting method is involved.
- test/linked_variables.py has Go change some of 300 variables through `//go:linkname`. Those have to keep their types' ranges, and the others their initializers'.
- test/run.sh runs the commands under "Running it", holds forty helpers that each call the next twice to ten seconds, and tries a chain and a cycle of 10,000, a table of 200,000, and loops that are nested 51 deep.
- test/package_level.py draws 600 package variables from another package's structs, generics and types, with each way to import it. There has to be a report, Go has to agree with every type in it, and each initializer that has an operation has to be listed.
