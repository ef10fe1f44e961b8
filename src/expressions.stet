// The syntax of expressions, which templates and site files share.
import scan { Scanner }
import ./literals { expect_keyword, expect_symbol, name_bytes, parse_name }
import ./values { Value }

// Anything that nests deeper than this gets an error, in place of overflowing the stack.
pub const max_nesting = 1000
pub const too_deep: Text = "this is nested more than {max_nesting} levels deep"

// `offset` is where in its source the expression starts.
pub data Expression { offset: Size, form: Form }

pub type Form =
  | literal(Value)
  | variable(Text)
  | list(List<Expression>)
  | record(List<Binding>)
  | negation(Expression)
  | opposite(Expression)
  | binary(Expression, Operator, Expression)
  | choice(condition: Expression, yes: Expression, no: Expression)
  | item(Expression, index: Expression)
  | dot(Expression, name: Text, arguments: List<Expression>)

pub data Binding { name: Text, value: Expression }

// A higher precedence binds tighter. A symbol comes before any other that it starts with.
pub table Operator | symbol: Str | precedence: Int {
  either           | "or"        | 1
  both             | "and"       | 2
  equal            | "=="        | 4
  unequal          | "!="        | 4
  at_most          | "<="        | 4
  at_least         | ">="        | 4
  less             | "<"         | 4
  greater          | ">"         | 4
  plus             | "+"         | 5
  minus            | "-"         | 5
  times            | "*"         | 6
  divided          | "/"         | 6
  remainder        | "%"         | 6
}

const not_precedence = 3
const negation_precedence = 7

// Reads an expression, up to the first operator that binds no tighter than `above`.
pub fn parse(edit input: Scanner, above: Int = 0) -> Expression {
  max_depth max_nesting

  _ = input.skip_to_token()
  offset = input.offset()
  var left = Expression { offset, form: parse_operand(edit input) }
  loop {
    if input.eat_token(".") {
      name = parse_name(edit input)
      arguments = if input.eat_token("(") { parse_items(edit input, ")") } else { [] }
      left = Expression { offset, form: :dot(left, name, arguments) }
    } else if input.eat_token("[") {
      left = Expression { offset, form: :item(left, parse(edit input)) }
      expect_symbol(edit input, "]")
    } else if eat_operator(edit input, above) is some(operator) {
      right = parse(edit input, operator.precedence)
      left = Expression { offset, form: :binary(left, operator, right) }
    } else {
      return left
    }
  }
}

fn eat_operator(edit input: Scanner, above: Int) -> Operator? {
  for operator in Operator.all {
    if operator.precedence <= above { continue }
    is_word = operator.symbol[0].is_letter()
    if is_word and input.eat_keyword(operator.symbol, name_bytes) { return operator }
    if not is_word and input.eat_token(operator.symbol) { return operator }
  }

  none
}

fn parse_operand(edit input: Scanner) -> Form {
  if literals.parse_literal(edit input) is some(value) { return :literal(value) }
  if input.eat_token("-") { return :negation(parse(edit input, negation_precedence)) }
  if input.eat_keyword("not", name_bytes) { return :opposite(parse(edit input, not_precedence)) }
  if input.eat_keyword("if", name_bytes) { return parse_choice(edit input) }
  if input.eat_token("[") { return :list(parse_items(edit input, "]")) }
  if input.eat_token("\{") { return :record(parse_fields(edit input)) }
  if input.eat_token("(") {
    inner = parse(edit input)
    expect_symbol(edit input, ")")
    return inner.form
  }

  :variable(parse_name(edit input, "a value"))
}

fn parse_choice(edit input: Scanner) -> Form {
  condition = parse(edit input)
  expect_keyword(edit input, "then")
  yes = parse(edit input)
  expect_keyword(edit input, "else")
  :choice(condition, yes, parse(edit input))
}

fn parse_items(edit input: Scanner, close: Str) -> List<Expression> {
  var items = List<Expression>()
  while has_another(edit input, close, is_first: items.is_empty()) { items.push(parse(edit input)) }
  items
}

fn parse_fields(edit input: Scanner) -> List<Binding> {
  var fields = List<Binding>()
  while has_another(edit input, "}", is_first: fields.is_empty()) {
    parse_binding(edit input, edit fields)
  }

  fields
}

// Reads `name = value`, and adds it to the others.
pub fn parse_binding(edit input: Scanner, edit bindings: List<Binding>) {
  name = parse_name(edit input)
  if bindings.any(earlier => earlier.name == name) { fail input.error("`{name}` is given twice") }
  expect_symbol(edit input, "=")
  bindings.push(Binding { name, value: parse(edit input) })
}

// Reads the comma before an item in brackets, or else the closing bracket. The last item may have
// a comma after it.
pub fn has_another(edit input: Scanner, close: Str, is_first: Bool) -> Bool {
  has_comma = is_first or input.eat_token(",")
  if input.eat_token(close) { return false }
  if not has_comma { fail literals.unexpected(edit input, "`,` or `{close}`") }
  true
}

// Adds the names of the variables that the expression mentions, in the order that it does.
pub fn Expression.collect_variables(self, edit names: Set<Text>) {
  max_depth max_nesting

  match @form {
    :literal(_) => {}
    :variable(name) => _ = names.add(name)
    :list(items) => for item in items { item.collect_variables(edit names) }
    :record(fields) => for field in fields { field.value.collect_variables(edit names) }
    :negation(inner) | :opposite(inner) => inner.collect_variables(edit names)
    :binary(left, _, right) | :item(left, right) => {
      left.collect_variables(edit names)
      right.collect_variables(edit names)
    }
    :choice(condition, yes, no) => {
      condition.collect_variables(edit names)
      yes.collect_variables(edit names)
      no.collect_variables(edit names)
    }
    :dot(target, _, arguments) => {
      target.collect_variables(edit names)
      for argument in arguments { argument.collect_variables(edit names) }
    }
  }
}
