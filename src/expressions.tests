// Returns the expression with its grouping made plain, or else what's wrong with it.
fn grouped(text: Str) -> Text {
  var input = literals.scanner(text)
  expression = parse(edit input) catch scan.ParseError(e) { return e.message }
  expect input.skip_to_token() is none
  bracketed(expression)
}

fn bracketed(expression: Expression) -> Text {
  match expression.form {
    :literal(value) => value.written()
    :variable(name) => name
    :list(items) => "[{items.map(bracketed).join(", ")}]"
    :record(fields) => "\{{fields.map(f => "{f.name} = {bracketed(f.value)}").join(", ")}}"
    :negation(inner) => "(-{bracketed(inner)})"
    :opposite(inner) => "(not {bracketed(inner)})"
    :binary(left, operator, right) => "({bracketed(left)} {operator.symbol} {bracketed(right)})"
    :choice(test, yes, no) => "({bracketed(test)} ? {bracketed(yes)} : {bracketed(no)})"
    :item(list, index) => "{bracketed(list)}[{bracketed(index)}]"
    :member(target, name, items) => "{bracketed(target)}.{name}({items.map(bracketed).join(", ")})"
  }
}

expect grouped("1 + 2 * 3 - 4") == "((1 + (2 * 3)) - 4)"
expect grouped("(1 + 2) * 3 % 4 / 5") == "((((1 + 2) * 3) % 4) / 5)"
expect grouped("a or not b <= 2 and order") == "(a or ((not (b <= 2)) and order))"
expect grouped("-a.size * 2") == "((-a.size()) * 2)"
expect grouped("if a then 1 else if b then 2 else 3 + 4") == "(a ? 1 : (b ? 2 : (3 + 4)))"
expect grouped("1 + nets[0].subnet(24, n + 1).last") == "(1 + nets[0].subnet(24, (n + 1)).last())"
expect grouped("[\{id = 1}, # first\n \{},\n]") == `[{id = 1}, {}]`

expect grouped("1 +") == "expected a value here"
expect grouped("(1") == "expected `)` here"
expect grouped("[1 2]") == "expected `,` or `]`, but found `2]`"
expect grouped("[,]") == "expected a value, but found `,]`"
expect grouped("if a then b") == "expected `else` here"
expect grouped(`{id = 1, id = 2}`) == "`id` is given twice"
expect grouped("(".repeat(5000)) fails TooDeep {}

test "each variable is collected once" {
  var input = literals.scanner(`if a then [b.f(c), -a] else {x = d[e] + 1, y = not f}`)
  var names = Set<Text>()
  parse(edit input).collect_variables(edit names)
  expect names.keys().join(" ") == "a b c d e f"
}
