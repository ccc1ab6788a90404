import cli
import io
import system
import ./declarations { Declarations, InvalidDeclaration }
import ./go_source { GoSource, IntBits, InvalidSource, SourceFile }
import ./report
import ./review { Review, review_each }
import ./syntax { Function }

// Calculates the range of each integer in the functions of a Go package, and marks each operation
// as safe or unproven. Exits with 0 if all are safe, 1 if not, and 2 if there's no report.
data Options {
  files: SourcePaths,         // the package's source files
  range: List<Text>,          // an input's range, as in Braking.speed=0..320
  ranges: List<cli.File>,     // a file with such a range on each line
  function: List<Text>,       // review only the functions that are named
  int_bits: IntBits = 64,     // the width of int, uint and uintptr
  exact_passes: Size = 1024,  // how many passes of a loop to follow before widening
}

type SourcePaths = List<cli.File> where it.size > 0, "needs a Go file"

Options is cli.Cli {
  files as "FILE.go",
  range as "-r --range RANGE",
  ranges as "--ranges FILE",
  function as "-f --function NAME"
}

data UnknownFunction { name: Text }

// A call's row may name any of the package's functions, even one that has no review.
data Reviewed { functions: List<Function>, reviews: List<Review> }

fn review_all(options: Options) -> Reviewed {
  // There's no report if a range can't be used, and no function that's asked for is left out.
  claim if succeeds { Declarations.check returned _ }
  claim if succeeds {
    any GoSource.read_package returned found {
      result.functions == found
        and result.reviews.map(review => review.function) == found.filter(
          function => options.function.is_empty() or options.function.has(function.name)
        )
    }
  }

  // The review is for the width that was asked for, and with the very ranges that were checked.
  claim before GoSource.read_package(_, int_bits) { int_bits == options.int_bits }
  claim before review_each(_, _, declared, exact_passes) {
    Declarations.check(declared) returned _ and exact_passes == options.exact_passes
  }

  var declarations = Declarations()
  for file in options.ranges { declarations.add_file(file.text(), io.read(file.path())) }
  for text in options.range { declarations.add(text, "--range {text}") }

  var sources = List<SourceFile>()
  for file in options.files {
    sources.push(SourceFile { name: file.text(), contents: io.read(file.path()) })
  }

  functions = GoSource.read_package(sources, options.int_bits)
  declarations.check(functions)
  for name in options.function {
    if not functions.any(function => function.name == name) { fail UnknownFunction { name } }
  }

  var places = List<Size>()
  for at, function in functions {
    invariant places.map(place => functions[place]) == functions[..at].filter(
      earlier => options.function.is_empty() or options.function.has(earlier.name)
    )

    if options.function.is_empty() or options.function.has(function.name) { places.push(at) }
  }

  reviews = review_each(functions, places, declarations, options.exact_passes)
  Reviewed { functions, reviews }
}

fn give_up(message: Str) -> u8 {
  io.report(2, "range-evidence: {system.unquoted_line(message)}")
}

fn main() -> u8 {
  claim if review_all failed _ { result == 2 }
  claim if io.write_stdout failed _ { result == 2 }
  claim every review_all returned found {
    result == 2 or result == if every review in found.reviews { review.passes() } { 0 } else { 1 }
  }

  // Unless it stops at the command line, it exits with 0 or 1 just when it has written a report.
  claim cli.report called or (result != 2) == (io.write_stdout returned _)

  options = cli.read<Options>("range-evidence") catch e { return cli.report(e) }
  Reviewed { functions, reviews } = review_all(options) catch e {
    return give_up(match e {
      io.Error(error) => "{error}"
      InvalidSource(error) => "{error.position}: {error.message}"
      InvalidDeclaration(error) => "{error.place}: {error.problem}"
      UnknownFunction(error) => "there's no function {error.name}"
    })
  }

  io.write_stdout(report.report(functions, reviews, options.int_bits)) catch e {
    return give_up("the report is incomplete: {e}")
  }

  if reviews.all(review => review.passes()) { 0 } else { 1 }
}
