// Site files, which give one site's variables as `name = value`, or as `share name = value` to let
// other sites see it.
import scan { Scanner }
import ./evaluator { Miscalculation, Scope }
import ./expressions { Expression }
import ./literals
import ./problems { Source, Step }
import ./values { Value }

pub const site_suffix = ".site"

// The field that has a peer's name, which is why no shared variable can be called that.
pub const name_field = "site"

// `shared` has those of the variables that other sites may see.
pub type Site {
  source: Source,
  variables: Scope,
  pub readonly shared: Scope,
  lines: Map<Text, Int>,
}
  claim every name, value in @shared { identical(@variables.get(name), some(value)) }

data Definition { name: Text, is_shared: Bool, expression: Expression }

// A value may use the variables above it. Each is calculated now, whether or not it's ever used.
pub fn parse(take source: Source) -> Site {
  claim if succeeds {
    parse_definition never failed and evaluator.evaluate never failed
  }

  // A value is kept just as it was calculated, so an address keeps its parent.
  claim if succeeds {
    every _, kept in result.variables {
      any evaluator.evaluate returned value { identical(kept, value) }
    }
  }

  // A variable is only shared if its own definition says so.
  claim if succeeds {
    every name, _ in result.shared {
      any parse_definition returned definition { definition.is_shared and definition.name == name }
    }
  }

  source.check_line_ends()
  var input = literals.scanner(source.text.trim_end())
  var variables = Scope(), shared = Scope()
  var lines = Map<Text, Int>()
  index = scan.LineIndex.new(source.text)
  while input.skip_to_token() is not none {
    invariant every name, _ in variables { lines.has(name) }
    invariant every name, value in shared { identical(variables.get(name), some(value)) }

    line = index.line_at(input.offset())
    Definition { name, is_shared, expression } = parse_definition(edit input) catch e {
      match e {
        scan.ParseError(error) => fail source.problem(error.line, error.message)
        TooDeep(_) => fail source.problem(line, expressions.too_deep)
      }
    }

    if lines.get(name) is some(earlier) {
      fail source.problem(line, "`{name}` is already defined, on line {earlier}")
    }

    if is_shared and name == name_field {
      fail source.problem(line, "can't share `{name}`, since other sites see this one's name there")
    }

    value = evaluator.evaluate(expression, variables) catch Miscalculation(e) {
      fail source.problem(index.line_at(e.offset), e.message, e.variables)
    }

    if is_shared { shared[name] = value }
    variables[name] = value
    lines[name] = line
  }

  Site { source, variables, shared, lines }
}

fn parse_definition(edit input: Scanner) -> Definition {
  before = input.text[..input.offset()].cut_last('\n')
  if not (before.1 else before.0).is_blank() { fail literals.unexpected(edit input, "a new line") }

  first = literals.parse_name(edit input)
  is_shared = first == "share" and has_word_on_line(input)
  name = if is_shared { literals.parse_name(edit input) } else { first }
  literals.expect_symbol(edit input, "=")
  Definition { name, is_shared, expression: expressions.parse(edit input) }
}

// A word on a later line doesn't count, or a stray `share` would share the variable below it.
fn has_word_on_line(input: Scanner) -> Bool {
  input.rest.cut('\n').0.trim_start().get(0) is some(next) and literals.name_bytes.has(next)
}

pub fn Site.path(self) -> Str { @source.path }

pub fn Site.get(self, name: Str) -> read Value? {
  claim if @variables.get(name) is some(kept) {
    result is some(value) and identical(value, kept)
  } else {
    result is none
  }

  @variables.get(name)
}

// Says where a variable came from, if the site has it.
pub fn Site.definition(self, name: Str) -> Step? { @source.step(:defined_at, try @lines.get(name)) }
