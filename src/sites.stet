// Site files, which give one site's variables as `name = value`.
import scan { Scanner }
import ./evaluator { Miscalculation, Scope }
import ./expressions { Expression }
import ./literals
import ./problems { Source, Step }
import ./values { Value }

pub type Site { source: Source, variables: Scope, lines: Map<Text, Int> }

// A value may use the variables above it. Each is calculated now, whether or not it's ever used.
pub fn parse(take source: Source) -> Site {
  claim if succeeds {
    parse_definition never failed and evaluator.evaluate never failed
  }

  // A value is kept just as it was calculated, so an address keeps its parent.
  claim if succeeds {
    every _, kept in result.variables {
      any evaluator.evaluate returned value { identical(kept, value) }
    }
  }

  source.check_line_ends()
  var input = literals.scanner(source.text.trim_end())
  var variables = Scope()
  var lines = Map<Text, Int>()
  index = scan.LineIndex.new(source.text)
  while input.skip_to_token() is not none {
    line = index.line_at(input.offset())
    (name, expression) = parse_definition(edit input) catch e {
      match e {
        scan.ParseError(error) => fail source.problem(error.line, error.message)
        TooDeep(_) => fail source.problem(line, expressions.too_deep)
      }
    }

    if lines.get(name) is some(earlier) {
      fail source.problem(line, "`{name}` is already defined, on line {earlier}")
    }

    variables[name] = evaluator.evaluate(expression, variables) catch Miscalculation(e) {
      fail source.problem(index.line_at(e.offset), e.message, e.variables)
    }

    lines[name] = line
  }

  Site { source, variables, lines }
}

fn parse_definition(edit input: Scanner) -> (Text, Expression) {
  before = input.text[..input.offset()].cut_last('\n')
  if not (before.1 else before.0).is_blank() { fail literals.unexpected(edit input, "a new line") }

  name = literals.parse_name(edit input)
  literals.expect_symbol(edit input, "=")
  (name, expressions.parse(edit input))
}

pub fn Site.path(self) -> Str { @source.path }

pub fn Site.get(self, name: Str) -> read Value? {
  claim if @variables.get(name) is some(kept) {
    result is some(value) and identical(value, kept)
  } else {
    result is none
  }

  @variables.get(name)
}

// Says where a variable came from, if the site has it.
pub fn Site.definition(self, name: Str) -> Step? { @source.step(:defined_at, try @lines.get(name)) }
