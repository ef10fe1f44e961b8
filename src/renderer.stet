// Expands a template for one site.
import ./directives { Loop, Piece }
import ./evaluator { Miscalculation, Scope, evaluate, evaluate_as }
import ./expressions { Expression }
import ./includes { Linked }
import ./problems { Problem }
import ./sites { Site }
import ./templates { Branch, Include, Input, Statement, Template }
import ./values { Mistake, Value }

// Returns the whole configuration, or fails with a Problem and gives none of it.
pub fn render(main: Linked, site: Site) -> Text uses nothing {
  var output = ""
  expand(main, site, Scope(), edit output) catch TooDeep(_) { panic("no block is open yet") }
  output
}

fn expand(linked: Linked, site: Site, arguments: Scope, edit output: Text) {
  var frame = Frame { template: linked.template, included: linked.included, site, scope: Scope() }
  for input in linked.template.inputs { frame.scope[input.name] = frame.receive(input, arguments) }
  frame.run_block(linked.template.body, edit output)
}

// A template that's being expanded, and the variables that it can see.
type Frame { template: read Template, included: [Frozen<Linked>], site: read Site, scope: Scope }

// Returns a declared variable's value, checked against its type.
fn Frame.receive(self, input: Input, arguments: Scope) -> Value {
  value = match input.origin {
    :param => arguments.get(input.name) else panic("linking checked the include's arguments")
    :site => @site.get(input.name)
      else fail @template.source.problem(input.line, "{@site.path()} doesn't define `{input.name}`")
  }

  values.conform(value, input.type, input.name) catch Mistake(mistake) {
    problem = @template.source.problem(input.line, mistake.message)
    if input.origin is :param { fail problem }
    fail problem.with_step(@site.definition(input.name) else panic("the site has this variable"))
  }
}

fn Frame.run_block(edit self, body: [Statement], edit output: Text) {
  max_depth expressions.max_nesting

  outer_size = @scope.size
  for statement in body {
    @run(statement, edit output) catch e {
      match e {
        Problem(problem) => fail problem
        Miscalculation(mistake) => fail @locate(statement.line, mistake)
        TooDeep(_) => fail @template.source.problem(statement.line, expressions.too_deep)
      }
    }
  }

  @forget_after(outer_size)
}

fn Frame.run(edit self, statement: Statement, edit output: Text) {
  match statement.action {
    :write(pieces) => @write(pieces, edit output)
    :define(name, expression) => @define(statement.line, name, evaluate(expression, @scope))
    :assert(condition, message) => if not @holds(condition) {
      fail evaluator.explain(Mistake { message }, condition, @scope)
    }
    :include(index) => @include(@template.includes[index], @included[index], edit output)
    :repeat(header, body) => @repeat(statement.line, header, body, edit output)
    :choose(branches) => for branch in branches {
      if @is_taken(branch) { return @run_block(branch.body, edit output) }
    }
  }
}

fn Frame.include(self, include: Include, linked: Linked, edit output: Text) {
  arguments = Map.of(include.arguments, given => (given.name, evaluate(given.value, @scope)))
  expand(linked, @site, arguments, edit output) catch Problem(problem) {
    variables = arguments.map((name, value) => value.assigned_to(name))
    fail problem.with_step(@template.source.step(:included_from, include.line, variables))
  }
}

fn Frame.is_taken(self, branch: Branch) -> Bool {
  condition = branch.condition else return true
  @holds(condition) catch Miscalculation(mistake) { fail @locate(branch.line, mistake) }
}

fn Frame.holds(self, condition: Expression) -> Bool {
  evaluate_as(condition, @scope, value => value.as_bool("a condition"))
}

fn Frame.repeat(edit self, line: Int, header: Loop, body: [Statement], edit output: Text) {
  match header.items {
    :list(list) => {
      items = evaluate_as(list, @scope, value => value.as_list("what a loop goes over"))
      for count, item in items { @run_turn(line, header, count, item, body, edit output) }
    }
    :numbers(start, end) => {
      first = evaluate_as(start, @scope, value => value.as_number("a loop's first value"))
      last = evaluate_as(end, @scope, value => value.as_number("a loop's last value"))
      for number in first..=last {
        @run_turn(line, header, number - first, :number(number), body, edit output)
      }
    }
  }
}

fn Frame.run_turn(
  edit self,
  line: Int,
  header: Loop,
  count: Int,
  item: Value,
  body: [Statement],
  edit output: Text,
) {
  outer_size = @scope.size
  if header.counter is some(counter) { @define(line, counter, :number(count)) }
  @define(line, header.item, item)
  @run_block(body, edit output) catch Problem(problem) {
    fail problem.with_step(@template.source.step(:in_loop, line, [item.assigned_to(header.item)]))
  }

  @forget_after(outer_size)
}

fn Frame.write(self, pieces: [Piece], edit output: Text) {
  for piece in pieces {
    match piece {
      :plain(text) => output.add(text)
      :hole(expression) => output.add(evaluate_as(expression, @scope, value => value.printed()))
    }
  }

  output.push('\n')
}

// A name never changes its meaning, so it can't be defined again while it's in scope.
fn Frame.define(edit self, line: Int, name: Str, take value: Value) {
  if @scope.has(name) {
    fail @template.source.problem(line, "`{name}` is already defined")
  }

  @scope[name] = value
}

// Ends the scope of all but the oldest `count` variables.
fn Frame.forget_after(edit self, count: Size) {
  while @scope.size > count {
    newest = copy @scope.key_at(@scope.size - 1)
    @scope.swap_remove(newest)
  }
}

fn Frame.locate(self, line: Int, mistake: Miscalculation) -> Problem {
  @template.source.problem(line, mistake.message, mistake.variables)
}
