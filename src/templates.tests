// The proofs start from a parsed template, so this checks that parsing loses and moves nothing.
type Part =
  | text
  | comment
  | definition
  | assertion
  | include
  | repeat(List<Part>)
  | choice(first: List<Part>, others: List<List<Part>>, otherwise: List<Part>?)

// A template that's being written, and the outline that it should parse to. Each line mentions its
// own number, so that no two can be mistaken for each other.
type Draft { lines: List<Text> = [], outline: Text = "" }

fn Draft.add(edit self, line: Str, kind: Str) {
  number = @lines.size + 1
  @lines.push(line.replace("?", "{number}"))
  @outline.add("{kind} {number} at {number}; ")
}

fn Draft.add_block(edit self, parts: [Part]) {
  @outline.add("(")
  for part in parts {
    match part {
      :text => @add(`a {{ ? }}`, "text")
      :comment => @lines.push("% # end")
      :definition => @add("% let a = ?", "let")
      :assertion => @add(`  % assert ?, "no"`, "assert")
      :include => @add(`% include "?"`, "include")
      :repeat(body) => {
        @add("% for a in ?", "for")
        @add_block(body)
        @lines.push("% end")
      }
      :choice(first, others, otherwise) => {
        @add("% if ?", "if")
        @add_block(first)
        for body in others {
          @add("% else if ?", "else if")
          @add_block(body)
        }

        if otherwise is some(body) {
          @add("% else", "else")
          @add_block(body)
        }

        @lines.push("% end")
      }
    }
  }

  @outline.add(")")
}

fn outline(template: Template, body: [Statement]) -> Text {
  parts = body.map(statement => match statement.action {
    :write([:plain(_), :hole(hole), :plain(_)]) => "text {number_in(hole)} at {statement.line}; "
    :define(_, value) => "let {number_in(value)} at {statement.line}; "
    :assert(condition, _) => "assert {number_in(condition)} at {statement.line}; "
    :include(index) =>
      "include {template.includes[index].name} at {template.includes[index].line}; "
    :repeat(Loop { items: :list(list), .. }, inner) =>
      "for {number_in(list)} at {statement.line}; {outline(template, inner)}"
    :choose(branches) => branches
      .map(branch => {
        start = match branch.condition {
          some(condition) if branch.line == statement.line => "if {number_in(condition)}"
          some(condition) => "else if {number_in(condition)}"
          none => "else {branch.line}"
        }

        "{start} at {branch.line}; {outline(template, branch.body)}"
      })
      .join("")
    else => panic("the draft has no such line")
  })

  "({parts.join("")})"
}

fn number_in(expression: Expression) -> Int {
  :literal(:number(number)) = expression.form else panic("the draft only has numbers")
  number
}

fn parses_back(parts: [Part], line_end: Str) -> Bool {
  var draft = Draft {}
  draft.add_block(parts)
  template = parse(Source("main.fw", draft.lines.join(line_end)))
  outline(template, template.body) == draft.outline
}

test "every line is parsed into its own block, with its own number" (parts: List<Part>) {
  expect parses_back(parts, each("\n", "\r\n"))
}

test "every line of a long template is parsed into its own block" {
  block: List<Part> = [:comment, :include, :text, :repeat([:definition, :assertion, :include])]
  expect parses_back([:choice(block, List.filled(300, block), block), :include], "\n")
}

// Returns the report of what's wrong with the template, or else "none".
fn refusal(template: Str) -> Text {
  _ = parse(Source("main.fw", template)) catch problem { return problem.report() }
  "none"
}

table Unbalanced | template: Str               | report: Str {
  open_for       | "% for a in []\nx"          | "this `for` has no `end`\n  at main.fw:1"
  open_if        | "% if true\n% else"         | "this `if` has no `end`\n  at main.fw:1"
  spare_end      | "x\n% end"                  | "there's no open `if` or `for` here\n  at main.fw:2"
  else_in_for    | "% for a in []\n% else"     | "expected the `end` of the `for` on line 1\n  at main.fw:2"
  second_else    | "% if true\n% else\n% else" | "expected the `end` of the `if` on line 1\n  at main.fw:3"
  declaration    | "% if true\n% site a: bool" | "a declaration can't be inside `if` or `for`\n  at main.fw:2"
}

test "blocks have to be balanced" {
  case = each(Unbalanced.all)
  expect refusal(case.template).starts_with(case.report)
  expect refusal("% if true\n".repeat(5000))
    .starts_with("this is nested more than 1000 levels deep")
}

table Malformed  | line: Str                      | message: Str {
  open_hole      | `{{ lan }`                     | "expected `}}`, but found `}`"
  empty_hole     | `{{ }}`                        | "expected a value, but found `}}`"
  unknown        | "% lett a = 1"                 | "expected a directive after % (write %% for a line that starts with %), but found `lett`"
  leftover       | "% let a = 1 2"                | "expected the end of the line, but found `2`"
  redeclared     | "% site lan: text"             | "`lan` is already declared, on line 1"
  no_type        | "% site wan"                   | "expected `:` here"
  repeated_field | `% site v: {a: bool, a: text}` | "`a` is given twice"
}

test "a malformed line is refused" {
  case = each(Malformed.all)
  expect refusal("% site lan: prefix\n{case.line}\n")
    == "{case.message}\n  at main.fw:2: {case.line}"
}

test "peers are declared as a site's variable is, but only as a list of records" {
  wrong_type = each("prefix", "[prefix]", `{lan: prefix}`, `[[{lan: prefix}]]`)
  expect refusal("% peers others: {wrong_type}")
    .starts_with("the type of peers has to be a list of records")
  expect refusal("% if false\n% peers others: [\{}]\n% end")
    .starts_with("a declaration can't be inside `if` or `for`")
  expect refusal("% site lan: prefix\n% peers lan: [\{}]")
    .starts_with("`lan` is already declared, on line 1")
}
