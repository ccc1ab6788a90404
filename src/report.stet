// Writes the report: the evidence for each function, and then a list of all that's unproven.
import printf
import unicode
import ./analysis { Operands }
import ./arithmetic { Operator, exact_range }
import ./calls { Followed }
import ./declarations { InputRange, RangeSource }
import ./evidence { Evidence, Verdict }
import ./range { IntegerType, Range, is_below_zero }
import ./review { Review }
import ./syntax { Code, Function, Operation, OperationKind }
import ./verdict { Check, Doubt }

pub fn report(functions: [Function], reviews: [Review], int_bits: Int) -> Text {
  var sections = reviews.map(review => function_section(functions, review))
  open_points = reviews.flat_map(review => open_points_of(functions, review))
  if not open_points.is_empty() { sections.push("Not shown safe:\n{indented(open_points)}") }
  sections.push(summary(reviews, int_bits))
  sections.join("\n")
}

fn indented(lines: [Text]) -> Text {
  lines.map(line => "  {printf.replace_control_chars(line)}\n").join("")
}

fn table_lines(rows: [List<Text>]) -> List<Text> {
  unicode.format_table(rows, []).lines().map(line => "{line}")
}

fn function_section(functions: [Function], review: Review) -> Text {
  function = review.function
  var lines = List<Text>(), rows = List<List<Text>>()
  match review.outcome {
    :analyzed(code, inputs, found) => {
      lines = table_lines(range_rows(code, inputs, found))
      for at, operation in function.operations {
        verdict = found.verdicts[at]
        word = if verdict.is_unproven() { "unproven" } else { "safe" }
        rows.push(operation_row(operation, word, explanation(functions, operation.kind, verdict)))
      }
    }
    :refused(refusal) => {
      lines.push("not analyzed, because of line {refusal.position.line}: {refusal.reason}")
      rows =
        function.operations.map(operation => operation_row(operation, "unproven", "not analyzed"))
    }
  }

  heading = printf.replace_control_chars(
    "{function.name} ({function.position.file}:{function.position.line})"
  )
  "{heading}\n{indented(lines + table_lines(rows))}"
}

fn range_rows(code: Code, input_ranges: [InputRange?], found: Evidence) -> List<List<Text>> {
  var inputs = List<List<Text>>(), others = List<List<Text>>()
  for slot, variable in code.variables {
    assigned = found.assigned[slot]
    if input_ranges[slot] is some(input) {
      range = "{input.range}{source_note(input.source)}"
      inputs.push(["input", variable.name, variable.type_name, range])
      if assigned is some(later) {
        others.push(["assigned", variable.name, variable.type_name, "{later}"])
      }
    } else {
      others.push([
        "local",
        "{variable.name} (line {variable.line})",
        variable.type_name,
        range_or_never(assigned),
      ])
    }
  }

  for at, output in code.results {
    others.push(["result", "{output.number}", output.type_name, range_or_never(found.returned[at])])
  }

  inputs + others
}

table source_note(source: RangeSource) -> Str {
  :declaration => ""
  :initializer => " (from its initializer)"
  :whole_type  => " (none declared)"
}

fn range_or_never(range: Range?) -> Text { range.map(found => "{found}") else "never reached" }

fn operation_row(operation: Operation, word: Str, reason: Str) -> List<Text> {
  place = "{operation.position.line}:{operation.position.column}"
  [word, place, operation.kind.name, operation.source, reason]
}

fn explanation(functions: [Function], kind: OperationKind, verdict: Verdict) -> Text {
  match verdict {
    :unreached => "never reached with these inputs"
    :safe(check, operands) => "{calculation(kind, check, operands)} {reassurance(check, operands)}"
    :unproven(check, operands, doubt) =>
      "{calculation(kind, check, operands)} {warning(check, operands, doubt)}"
    :call(followed) => call_explanation(functions, followed)
  }
}

fn call_explanation(functions: [Function], call: Followed) -> Text {
  helper = functions[call.helper]
  var text = "{helper.name}({joined(call.arguments)})"
  if call.results is some(results) and not results.is_empty() { text += " = {joined(results)}" }
  match call.doubt {
    none => text
    some(:outside(input, declared)) => {
      :understood(code) = helper.body else panic("its call was followed")
      "{text} but {code.variables[input].name} may be outside {declared}"
    }
    some(:reaches(cause)) => {
      operation = functions[cause.function].operations[cause.operation]
      "{text} but reaches {open_point(functions, operation, cause.verdict)}"
    }
  }
}

fn joined(ranges: [Range]) -> Text { ranges.map(range => "{range}").join(", ") }

fn calculation(kind: OperationKind, check: Check, operands: Operands) -> Text {
  :arithmetic(operator, _) = check else return "{operands.left}"
  if operator is :convert { return "{operands.left}" }

  left = if kind is :negation { "-" } else { "{term(operands.left)} {symbol(operator)} " }
  result = exact_range(operator, operands.left, operands.right).map(exact => " = {exact}") else ""
  "{left}{term(operands.right)}{result}"
}

fn term(range: Range) -> Text {
  if range.low == range.high and not is_below_zero(range.low) { "{range}" } else { "({range})" }
}

table symbol(operator: Operator) -> Str {
  :add         => "+"
  :subtract    => "-"
  :multiply    => "*"
  :divide      => "/"
  :remainder   => "%"
  :shift_left  => "<<"
  :shift_right => ">>"
  :bit_and     => "&"
  :bit_or      => "|"
  :bit_xor     => "^"
  :bit_clear   => "&^"
  :minimum     => "min"
  :maximum     => "max"
  :convert     => "to"
}

fn reassurance(check: Check, operands: Operands) -> Text { "fits {room(check, operands)}" }

fn warning(check: Check, operands: Operands, doubt: Doubt) -> Text {
  match doubt {
    :zero_divisor => "but the divisor may be 0"
    :negative_count => "but the count may be negative"
    :huge_count => "but the count may be above 64"
    :outside_type | :outside_array => "may not fit {room(check, operands)}"
  }
}

fn room(check: Check, operands: Operands) -> Text {
  match check {
    :arithmetic(_, type) => type.name
    :index => "length {operands.right}"
  }
}

fn open_points_of(functions: [Function], review: Review) -> List<Text> {
  claim result.is_empty() == review.passes()
  claim review.outcome is :refused(_) or result.size == review.unproven_count()

  function = review.function
  match review.outcome {
    :refused(refusal) => ["{refusal.position}: {function.name} isn't analyzed: {refusal.reason}"]
    :analyzed(_, _, found) => {
      var points = List<Text>()
      for at, operation in function.operations {
        verdict = found.verdicts[at]
        if verdict.is_unproven() { points.push(open_point(functions, operation, verdict)) }
      }

      points
    }
  }
}

fn open_point(functions: [Function], operation: Operation, verdict: Verdict) -> Text {
  reason = explanation(functions, operation.kind, verdict)
  "{operation.position}: {operation.kind} `{operation.source}`: {reason}"
}

fn summary(reviews: [Review], int_bits: Int) -> Text {
  refused = reviews.count(review => review.outcome is :refused(_))
  operations = reviews.sum(review => review.function.operations.size)
  unproven = reviews.sum(review => review.unproven_count())
  """
    Functions: {reviews.size - refused} analyzed, {refused} not analyzed. An int has {int_bits} bits.
    Operations: {operations - unproven} safe, {unproven} unproven.

    """
}
