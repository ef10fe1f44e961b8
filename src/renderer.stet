// Expands a template for one site.
import ./directives { Piece }
import ./evaluator { Miscalculation, Scope, evaluate, evaluate_as }
import ./sites { Site }
import ./templates { Input, Statement, Template }
import ./values { Mistake, Value }

// Returns the whole configuration, or fails with a Problem and gives none of it.
pub fn render(template: Template, site: Site) -> Text uses nothing {
  var frame = Frame { template, scope: Scope() }, output = ""
  for input in template.inputs { frame.scope[input.name] = site_value(template, input, site) }
  for statement in template.body { frame.run(statement, edit output) }
  output
}

fn site_value(template: Template, input: Input, site: Site) -> Value {
  value = site.get(input.name)
    else fail template.source.problem(input.line, "{site.path()} doesn't define `{input.name}`")

  values.conform(value, input.type, input.name) catch Mistake(mistake) {
    definition = site.definition(input.name) else panic("the site has this variable")
    fail template.source.problem(input.line, mistake.message).with_step(definition)
  }
}

// A template that's being expanded, and the variables that it can see.
type Frame { template: read Template, scope: Scope }

fn Frame.run(edit self, statement: Statement, edit output: Text) {
  match statement.action {
    :write(pieces) => @write(pieces, edit output)
    :define(name, expression) => @define(statement.line, name, evaluate(expression, @scope))
  } catch Miscalculation(e) {
    fail @template.source.problem(statement.line, e.message, e.variables)
  }
}

fn Frame.write(self, pieces: [Piece], edit output: Text) {
  for piece in pieces {
    match piece {
      :plain(text) => output.add(text)
      :hole(expression) => output.add(evaluate_as(expression, @scope, value => value.printed()))
    }
  }

  output.push('\n')
}

// A name never changes its meaning, so it can't be defined again while it's in scope.
fn Frame.define(edit self, line: Int, name: Str, take value: Value) {
  if @scope.has(name) {
    fail @template.source.problem(line, "`{name}` is already defined")
  }

  @scope[name] = value
}
