// Parses a template's lines into statements.
import scan
import ./directives { Piece }
import ./expressions { Expression }
import ./problems { Source }
import ./values { Type }

pub data Template { source: Source, inputs: List<Input> = [], body: List<Statement> = [] }

// A variable that the template declares. It can see no others from outside.
pub data Input { line: Int, name: Text, type: Type }

pub data Statement { line: Int, action: Action }
pub type Action = write(List<Piece>) | define(name: Text, Expression)

pub fn parse(source: Source) -> Template {
  var template = Template { source }, line = 0, rest: Str = source.text
  while not rest.is_empty() {
    (text, after) = rest.cut('\n')
    rest = after else ""
    line += 1
    match parse_line(source, line, text) {
      :comment => {}
      :input(field) => template.declare(Input { line, name: field.name, type: field.type })
      :text(pieces) => template.body.push(Statement { line, action: :write(pieces) })
      :define(name, value) => template.body.push(Statement { line, action: :define(name, value) })
    }
  }

  template
}

fn parse_line(source: Source, line: Int, text: Str) -> directives.Line {
  directives.parse(text) catch e {
    match e {
      scan.ParseError(error) => fail source.problem(line, error.message)
      TooDeep(_) => fail source.problem(line, expressions.too_deep)
    }
  }
}

fn Template.declare(edit self, take input: Input) {
  if @inputs.first_where(each => each.name == input.name) is some(earlier) {
    fail @source.problem(input.line, "`{input.name}` is already declared, on line {earlier.line}")
  }

  @inputs.push(input)
}
