import ./renderer

// Returns the expression with its grouping made plain, or else what's wrong with it.
fn grouped(text: Str) -> Text {
  var input = literals.scanner(text)
  expression = parse(edit input) catch scan.ParseError(e) { return e.message }
  expect input.skip_to_token() is none
  bracketed(expression)
}

fn bracketed(expression: Expression) -> Text {
  match expression.form {
    :literal(value) => value.written()
    :variable(name) => name
    :list(items) => "[{items.map(bracketed).join(", ")}]"
    :record(fields) => "\{{fields.map(f => "{f.name} = {bracketed(f.value)}").join(", ")}}"
    :negation(inner) => "(-{bracketed(inner)})"
    :opposite(inner) => "(not {bracketed(inner)})"
    :binary(left, operator, right) => "({bracketed(left)} {operator.symbol} {bracketed(right)})"
    :choice(test, yes, no) => "({bracketed(test)} ? {bracketed(yes)} : {bracketed(no)})"
    :item(list, index) => "{bracketed(list)}[{bracketed(index)}]"
    :dot(target, name, items) => "{bracketed(target)}.{name}({items.map(bracketed).join(", ")})"
  }
}

expect grouped("1 + 2 * 3 - 4") == "((1 + (2 * 3)) - 4)"
expect grouped("(1 + 2) * 3 % 4 / 5") == "((((1 + 2) * 3) % 4) / 5)"
expect grouped("a or not b <= 2 and order") == "(a or ((not (b <= 2)) and order))"
expect grouped("-a.size * 2") == "((-a.size()) * 2)"
expect grouped("if a then 1 else if b then 2 else 3 + 4") == "(a ? 1 : (b ? 2 : (3 + 4)))"
expect grouped("1 + nets[0].subnet(24, n + 1).last") == "(1 + nets[0].subnet(24, (n + 1)).last())"
expect grouped("[\{id = 1}, # first\n \{},\n]") == `[{id = 1}, {}]`

expect grouped("1 +") == "expected a value here"
expect grouped("(1") == "expected `)` here"
expect grouped("[1 2]") == "expected `,` or `]`, but found `2]`"
expect grouped("[,]") == "expected a value, but found `,]`"
expect grouped("if a then b") == "expected `else` here"
expect grouped(`{id = 1, id = 2}`) == "`id` is given twice"
expect grouped("(".repeat(5000)) fails TooDeep {}

test "each variable is collected once" {
  var input = literals.scanner(`if a then [b.f(c), -a] else {x = d[e] + 1, y = not f}`)
  var names = Set<Text>()
  parse(edit input).collect_variables(edit names)
  expect names.keys().join(" ") == "a b c d e f"
}

// What may stand beside a `-`, and whether it starts or ends with a written number or address.
table Operand | code: Str              | starts_written: Bool | ends_written: Bool {
  digit       | "7"                    | true                 | true
  port        | "8080"                 | true                 | true
  address     | "10.4.0.20"            | true                 | true
  product     | "2*3"                  | true                 | true
  negative    | "-5"                   | false                | true
  sum         | "n2+1"                 | false                | true
  with_method | "10.4.0.9.within(lan)" | true                 | false
  variable    | "n2"                   | false                | false
  field       | `{a1 = 4}.a1`          | false                | false
  bracketed   | "(9)"                  | false                | false
  item        | "[3][0]"               | false                | false
  quoted      | `"1-2"`                | false                | false
  prefix      | "10.4.0.0/24"          | false                | false
  of_prefix   | "10.4.0.0/24.size"     | false                | false
}

// Each place for an expression, as line 3 of a template or a site file.
table Slot  | line: Str                     | is_in_site: Bool {
  hole      | `{{ ? }}`                     | false
  list      | `{{ [22,?].join(",") }}`      | false
  record    | `{{ {a=?}.a }}`               | false
  index     | `{{ [1][?] }}`                | false
  argument  | `{{ lan.address(?) }}`        | false
  not_taken | `{{ if true then 1 else ? }}` | false
  define    | "% let a = ?"                 | false
  assertion | `% assert ?>0, "no"`          | false
  condition | "% if ?>0\n% end"             | false
  loop_end  | "% for a in 9999 to ?\n% end" | false
  include   | `% include "part" with a = ?` | false
  variable  | "a = ?"                       | true
  shared    | "share a = [?]"               | true
}

fn Slot.outcome(self, code: Str) -> Text {
  line = @line.replace("?", code)
  renderer.outcome(
    "% site lan: prefix\n% site n2: number\n{if @is_in_site { "" } else { line }}\ndone",
    "lan = 10.4.0.0/16\nn2 = 7\n{if @is_in_site { line } else { "" }}",
    [("part", "% param a: number\n\{\{ a }}")],
  )
}

test "a `-` is a range if it touches two written numbers or addresses, and else subtracts" {
  slot = each(Slot.all)
  dash = each("-", " -", "- ", "\t-")
  for left in Operand.all {
    for right in Operand.all {
      text = slot.outcome(left.code + dash + right.code)
      (message, trail) = text.cut('\n')
      is_range = dash == "-" and left.ends_written and right.starts_written
      expect message.contains("range") == is_range
      if is_range {
        file = if slot.is_in_site { "oslo.site" } else { "main.fw" }
        expect trail is some(steps) and steps.starts_with("  at {file}:3: ")
      } else {
        expect message == slot.outcome("{left.code} - {right.code}").cut('\n').0
      }
    }
  }
}
