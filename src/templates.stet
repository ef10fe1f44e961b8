// Parses a template's lines into statements.
import scan
import ./directives { Closer, Loop, Origin, Piece }
import ./expressions { Binding, Expression }
import ./problems { Problem, Source }
import ./values { Field, Type }

pub data Template {
  source: Source,
  inputs: List<Input> = [],
  includes: List<Include> = [],
  body: List<Statement> = [],
}

// A variable that the template declares. It can see no others from outside.
pub data Input { line: Int, origin: Origin, name: Text, type: Type }

pub fn Input.field(self) -> Field { Field { name: @name, type: @type } }

pub data Include { line: Int, name: Text, arguments: List<Binding> }

pub data Statement { line: Int, action: Action }

pub type Action =
  | write(List<Piece>)
  | define(name: Text, Expression)
  | assert(condition: Expression, message: Text)
  | repeat(Loop, body: List<Statement>)
  | choose(List<Branch>)
  | include(index: Size)  // in the template's `includes`

// One part of an `if`. The `else` has no condition.
pub data Branch { line: Int, condition: Expression?, body: List<Statement> }

// `line` is the number of the last line that was read, and `rest` is what follows it.
type Parser { template: Template, rest: Str, line: Int = 0 }

pub fn parse(source: Source) -> Template {
  source.check_line_ends()
  var parser = Parser { template: Template { source }, rest: source.text }
  (body, closer) = parser.parse_block(is_nested: false) catch TooDeep(_) {
    fail source.problem(parser.line, expressions.too_deep)
  }

  if closer is not none {
    fail source.problem(parser.line, "there's no open `if` or `for` here")
  }

  Template { ..parser.template, body }
}

// Returns the statements, and the line that ended them unless the file did.
fn Parser.parse_block(edit self, is_nested: Bool = true) -> (List<Statement>, Closer?) {
  max_depth expressions.max_nesting

  var body = List<Statement>()
  while @next_line() is some(parsed) {
    line = @line
    match parsed {
      :comment => {}
      :input(_, _) if is_nested =>
        fail @problem(line, "a declaration can't be inside `if` or `for`")
      :input(origin, field) => {
        @template.declare(Input { line, origin, name: field.name, type: field.type })
      }
      :include(name, arguments) => {
        body.push(Statement { line, action: :include(@template.includes.size) })
        @template.includes.push(Include { line, name, arguments })
      }
      :text(pieces) => body.push(Statement { line, action: :write(pieces) })
      :define(name, value) => body.push(Statement { line, action: :define(name, value) })
      :assertion(test, message) => body.push(Statement { line, action: :assert(test, message) })
      :open_for(header) => body.push(Statement { line, action: @parse_for(header) })
      :open_if(condition) => body.push(Statement { line, action: @parse_if(condition) })
      :close(closer) => return (body, closer)
    }
  }

  (body, none)
}

fn Parser.parse_for(edit self, header: Loop) -> Action {
  start = @line
  (body, closer) = @parse_block()
  match closer {
    some(:end) => :repeat(header, body)
    some(_) => fail @problem(@line, "expected the `end` of the `for` on line {start}")
    none => fail @problem(start, "this `for` has no `end`")
  }
}

fn Parser.parse_if(edit self, first_condition: Expression) -> Action {
  start = @line
  var branches = List<Branch>(), condition: Expression? = first_condition
  loop {
    line = @line
    (body, closer) = @parse_block()
    branches.push(Branch { line, condition, body })
    match closer {
      some(:end) => return :choose(branches)
      some(_) if condition is none => {
        fail @problem(@line, "expected the `end` of the `if` on line {start}")
      }
      some(:else_if(next)) => condition = next
      some(:otherwise) => condition = none
      none => fail @problem(start, "this `if` has no `end`")
    }
  }
}

fn Parser.next_line(edit self) -> directives.Line? {
  if @rest.is_empty() { return none }

  (text, after) = @rest.cut('\n')
  @rest = after else ""
  @line += 1
  directives.parse(text) catch scan.ParseError(error) { fail @problem(@line, error.message) }
}

fn Parser.problem(self, line: Int, message: Str) -> Problem {
  @template.source.problem(line, message)
}

fn Template.declare(edit self, take input: Input) {
  if @inputs.first_where(each => each.name == input.name) is some(earlier) {
    fail @source.problem(input.line, "`{input.name}` is already declared, on line {earlier.line}")
  }

  @inputs.push(input)
}
