// Expands a template for one site.
import ./views { SiteView }
import ./directives { Loop, Piece }
import ./drafts { Draft, Limits, OverLimit }
import ./evaluator { Miscalculation, Scope, evaluate, evaluate_as }
import ./expansion { Context, Output }
import ./expressions { Expression }
import ./includes { Linked }
import ./meaning
import ./peers { Fault, Peers }
import ./problems { Problem, Source }
import ./sites { Site }
import ./templates { Branch, Include, Input, Statement }
import ./trail
import ./values { Field, Mistake, Value }

const blank_bytes = ascii_set(" \t\r\n")

// What all of one site's templates share: what they can see, and what they've written.
type Job { view: SiteView, output: Draft }

// Returns the whole configuration, or fails with a Problem and gives none of it. `peers` is none if
// no fleet was given.
pub fn render(main: Linked, site: Site, peers: Peers?, limits: Limits = Limits {}) -> Text
    uses nothing {
  // So there's no text if there's an error on any line that's reached, in any include.
  claim if succeeds {
    expansion.of(main, expansion.given(site, peers), []) is some(whole)
      and whole.text == result.bytes
      and whole.turns <= limits.turns
  }

  claim if succeeds {
    result.size <= limits.bytes and not expansion.is_blank(result.bytes)
  }

  // An error is never dropped or replaced, and its trace has every include that led there. The
  // only one that's on no line is a blank configuration.
  claim if fails Problem(problem) {
    is_traced(problem, main)
      or (is_untroubled()
        and expansion.of(main, expansion.given(site, peers), []) is some(whole)
        and expansion.is_blank(whole.text))
  } else {
    is_untroubled()
  }

  // Work on a declaration, which can grow with the fleet, waits until its template is reached.
  claim never uses peers.Peers.list except [Frame.receive]
  claim never uses values.conform except [Frame.receive]

  var job = Job { view: SiteView(site, peers), output: Draft(limits) }
  var frame = Frame { linked: main }
  frame.expand([], edit job) catch TooDeep(_) { panic("no block is open yet") }
  if job.output.text.bytes.all(byte => blank_bytes.has(byte)) {
    fail Problem { message: "the configuration from {main.template.source.path} is empty" }
  }

  job.output.text
}

// Whether this is the problem that was raised, with a step for each include that it came out of.
spec fn is_traced(problem: Problem, linked: Linked) -> Bool {
  trail.is_unbroken(problem.trace, linked.template, linked.included)
    and every Source.problem returned raised {
      problem.message == raised.message and raised.trace.is_prefix_of(problem.trace)
    }
    and every Frame.include(frame, include, _, _) failed failure {
      if failure is Problem(_) {
        trail.has_include(problem, frame.linked.template.source.path, include.line)
      }
    }
}

// Whether no problem has been raised at all.
spec fn is_untroubled() -> Bool {
  Source.problem never called and Frame.include never failed Problem(_)
}

// Whether there's an output that's wanted, and it's just what the draft has gained.
spec fn adds(before: Draft, after: Draft, wanted: Output?) -> Bool {
  wanted is some(gained)
    and after.text.bytes == before.text.bytes + gained.text
    and after.turns == before.turns + gained.turns
    and after.limits == before.limits
}

// A template that's being expanded, and the variables that it can see.
type Frame { linked: read Linked, scope: Scope = Scope() }
  // Whatever is run here, an error in it is neither dropped nor replaced, and gets its whole trace.
  claim every method except [forget_after] {
    if fails Problem(problem) { is_traced(problem, @linked) } else { is_untroubled() }
  }

spec fn Frame.context(self, view: SiteView) -> Context {
  Context {
    includes: @linked.template.includes,
    included: @linked.included,
    given: view.given(),
    scope: @variables(),
  }
}

spec fn Frame.variables(self) -> [meaning.Variable] { @scope.entry_list() }

spec fn Frame.sees(self, wanted: [meaning.Variable]?) -> Bool {
  wanted is some(variables) and identical(@variables(), variables)
}

// Whether the oldest variables are these, so that forgetting the others brings them back.
spec fn Frame.still_has(self, outer: [meaning.Variable]) -> Bool {
  outer.size <= @scope.size and identical(@variables()[..outer.size], outer)
}

// Declares the template's inputs, and then runs its lines.
fn Frame.expand(edit self, arguments: [(Text, Value)], edit job: Job) {
  from constants
  proved require @scope.is_empty()
  claim if succeeds {
    adds(old job.output, job.output, expansion.of(@linked, job.view.given(), arguments))
  }

  inputs = @linked.template.inputs
  for at, input in inputs {
    invariant @sees(expansion.of_inputs(inputs[..at], job.view.given(), arguments))

    @define(input.line, input.name, @receive(input, arguments, edit job.view))
  }

  @run_block(@linked.template.body, edit job)
}

// Returns a declared variable's value, checked against its type.
fn Frame.receive(self, input: Input, arguments: [(Text, Value)], edit view: SiteView) -> Value {
  claim if succeeds {
    expansion.of_input(input, view.given(), arguments) is some(wanted) and identical(result, wanted)
  }

  match input.origin {
    :param => {
      given = arguments.first_where(argument => argument.0 == input.name)
      value = (given else panic("linking checked the include's arguments")).1
      values.conform(value, input.type, input.name) catch Mistake(mistake) {
        fail @problem(input.line, mistake.message)
      }
    }
    :site => {
      found = view.get(input.field()) catch Mistake(mistake) {
        definition = view.site.definition(input.name) else panic("the site has this variable")
        fail @problem(input.line, mistake.message).with_step(definition)
      }

      found else fail @problem(input.line, "{view.site.path()} doesn't define `{input.name}`")
    }
    :peers(fields) => @receive_peers(input.line, fields, edit view)
  }
}

fn Frame.receive_peers(self, line: Int, fields: List<Field>, edit view: SiteView) -> Value {
  claim if succeeds {
    view.peers is some(known) and identical(known.wanted(fields), some(result))
  }

  listed = view.get_peers(fields) catch Fault(fault) {
    problem = @problem(line, fault.message)
    fail if fault.step is some(step) { problem.with_step(step) } else { problem }
  }

  listed else fail @problem(
    line,
    "this template needs the other sites, so give their folder with --fleet",
  )
}

fn Frame.run_block(edit self, body: [Statement], edit job: Job) {
  from constants
  max_depth expressions.max_nesting
  claim if succeeds { @sees(old @variables()) }
  claim if succeeds {
    (old @context(job.view)).block(body) is some(done)
      and adds(old job.output, job.output, done.output)
  }

  outer_size = @scope.size
  for at, statement in body {
    // A statement only adds variables, which is why forgetting the newest ends the block's scope.
    invariant @still_has(old @variables())
    invariant (old @context(job.view)).block(body[..at]) is some(done)
      and adds(old job.output, job.output, done.output)
      and @sees(done.scope)

    @run(statement, edit job) catch e {
      match e {
        Problem(problem) => fail problem
        Miscalculation(mistake) => fail @locate(statement.line, mistake)
        OverLimit(over) => fail @problem(statement.line, over.message)
        TooDeep(_) => fail @problem(statement.line, expressions.too_deep)
      }
    }
  }

  @forget_after(outer_size)
}

fn Frame.run(edit self, statement: Statement, edit job: Job) {
  from constants
  claim if succeeds { @still_has(old @variables()) }
  claim if succeeds {
    (old @context(job.view)).statement(statement) is some(done)
      and adds(old job.output, job.output, done.output)
      and @sees(done.scope)
  }

  match statement.action {
    :write(pieces) => @write(pieces, edit job.output)
    :define(name, expression) => @define(statement.line, name, evaluate(expression, @scope))
    :assert(condition, message) => if not @is_true(condition) {
      fail evaluator.explain(Mistake { message }, condition, @scope)
    }
    :include(index) => @include(@linked.template.includes[index], @linked.included[index], edit job)
    :repeat(header, body) => @repeat(statement.line, header, body, edit job)
    :choose(branches) => @choose(branches, edit job)
  }
}

fn Frame.include(edit self, include: Include, linked: Linked, edit job: Job) {
  from constants
  proved require any at, each in @linked.included {
    @linked.template.includes.get(at) is some(own)
      and own.line == include.line
      and identical(each.value, linked)
  }

  claim if fails Problem(problem) {
    trail.has_include(problem, @linked.template.source.path, include.line)
  }

  claim if succeeds {
    meaning.of_bindings(include.arguments, @variables()) is some(given)
      and adds(old job.output, job.output, expansion.of(linked, job.view.given(), given))
  }

  arguments = include.arguments.map(given => (given.name, evaluate(given.value, @scope)))
  var inner = Frame { linked }
  inner.expand(arguments, edit job) catch Problem(problem) {
    variables = arguments.map(((name, value)) => value.assigned_to(name))
    fail problem.with_step(@linked.template.source.step(:included_from, include.line, variables))
  }
}

fn Frame.choose(edit self, branches: [Branch], edit job: Job) {
  from constants
  claim if succeeds { @sees(old @variables()) }
  claim if succeeds {
    adds(old job.output, job.output, (old @context(job.view)).choose(branches))
  }

  for at, branch in branches {
    invariant @context(job.view).choose(branches[at..]) == @context(job.view).choose(branches)

    if @is_taken(branch) { return @run_block(branch.body, edit job) }
  }
}

fn Frame.is_taken(self, branch: Branch) -> Bool {
  condition = branch.condition else return true
  @is_true(condition) catch Miscalculation(mistake) { fail @locate(branch.line, mistake) }
}

fn Frame.is_true(self, condition: Expression) -> Bool {
  claim if succeeds { expansion.truth_of(condition, @variables()) == result }

  evaluate_as(condition, @scope, value => value.expect_bool("a condition"))
}

fn Frame.repeat(edit self, line: Int, header: Loop, body: [Statement], edit job: Job) {
  from constants
  spec outer = old @context(job.view)
  claim if succeeds {
    @sees(outer.scope) and adds(old job.output, job.output, outer.repeat(header, body))
  }

  match header.items {
    :list(list) => {
      items = evaluate_as(list, @scope, value => value.expect_list("what a loop goes over"))
      for count, item in items {
        invariant @sees(outer.scope)
        invariant adds(old job.output, job.output, outer.over_items(header, body, items[..count]))

        @run_turn(line, header, count, item, body, edit job)
      }
    }
    :numbers(start, end) => {
      first = evaluate_as(start, @scope, value => value.expect_number("a loop's first value"))
      last = evaluate_as(end, @scope, value => value.expect_number("a loop's last value"))
      for number in first..=last {
        invariant @sees(outer.scope)
        invariant adds(
          old job.output,
          job.output,
          outer.over_numbers(header, body, first, number - 1),
        )

        @run_turn(line, header, number - first, :number(number), body, edit job)
      }
    }
  }
}

fn Frame.run_turn(
  edit self,
  line: Int,
  header: Loop,
  count: Int,
  item: Value,
  body: [Statement],
  edit job: Job,
) {
  from constants
  claim if succeeds { @sees(old @variables()) }
  claim if succeeds {
    adds(old job.output, job.output, (old @context(job.view)).turn(header, body, count, item))
  }

  job.output.count_turn()
  outer_size = @scope.size
  if header.counter is some(counter) { @define(line, counter, :number(count)) }
  @define(line, header.item, item)
  @run_block(body, edit job) catch Problem(problem) {
    fail problem.with_step(@linked.template.source.step(:in_loop, line, [
      item.assigned_to(header.item),
    ]))
  }

  @forget_after(outer_size)
}

fn Frame.write(self, pieces: [Piece], edit output: Draft) {
  claim if succeeds {
    expansion.of_pieces(pieces, @variables()) is some(text)
      and adds(old output, output, Output { text: text + ['\n'] })
  }

  for at, piece in pieces {
    invariant expansion.of_pieces(pieces[..at], @variables()) is some(text)
      and (output.is_cut or adds(old output, output, Output { text }))

    match piece {
      :plain(text) => output.add(text)
      :hole(expression) => output.add(evaluate_as(expression, @scope, value => value.printed()))
    }
  }

  output.end_line()
}

// A name never changes its meaning, so it can't be defined again while it's in scope.
fn Frame.define(edit self, line: Int, name: Str, take value: Value) {
  claim if succeeds { @sees(expansion.defined(old @variables(), name, old value)) }

  if @scope.has(name) { fail @problem(line, "`{name}` is already defined") }

  @scope[name] = value
}

// Ends the scope of all but the oldest `count` variables.
fn Frame.forget_after(edit self, count: Size) {
  claim if count <= old @scope.size { @sees((old @variables())[..count]) }

  while @scope.size > count {
    newest = copy @scope.key_at(@scope.size - 1)
    @scope.swap_remove(newest)
  }
}

fn Frame.locate(self, line: Int, mistake: Miscalculation) -> Problem {
  @problem(line, mistake.message, mistake.variables)
}

fn Frame.problem(self, line: Int, message: Str, take variables: List<Text> = []) -> Problem {
  @linked.template.source.problem(line, message, variables)
}
