// Loads a template and all that it includes, before any site is expanded. So a broken or circular
// include is refused even if it's in a branch that no site takes yet.
import ./expressions
import ./problems { Problem, Source }
import ./templates { Include, Template }

// `included` has an entry for each of the template's includes, in order. A value can't contain
// itself, so once this is built, no include leads back to where it started.
pub data Linked { template: Template, included: List<Frozen<Linked>> }

// The reason that a template's file couldn't be read.
pub data Unreadable { message: Text }

// `open` has the names of the templates that are being linked, outermost first.
type Linker { open: List<Text>, finished: Map<Text, Frozen<Linked>> = Map() }

// `name` is what an include would call the main template. `read_named` finds the others, and gets
// each name only once.
pub fn link(name: Str, source: Source, read_named: fn(Str) -> Source fails Unreadable) -> Linked {
  template = templates.parse(source)
  if template.inputs.first_where(input => input.origin is :param) is some(param) {
    fail source.problem(param.line, "nothing includes this template, so it can't have a `param`")
  }

  var linker = Linker { open: [name] }
  linker.link_all(template, read_named)
}

fn Linker.link_all(
  edit self,
  take template: Template,
  read_named: fn(Str) -> Source fails Unreadable,
) -> Linked {
  var included = List<Frozen<Linked>>()
  for include in template.includes {
    linked = @link_one(template.source, include, read_named) catch TooDeep(_) {
      fail template.source.problem(include.line, expressions.too_deep)
    }

    check_arguments(template.source, include, linked.template)
    included.push(linked)
  }

  Linked { template, included }
}

fn Linker.link_one(
  edit self,
  includer: Source,
  include: Include,
  read_named: fn(Str) -> Source fails Unreadable,
) -> Frozen<Linked> {
  max_depth expressions.max_nesting

  if @finished.get(include.name) is some(linked) { return linked }
  if @open.find(include.name) is some(start) {
    circle = "{@open[start..].join(" -> ")} -> {include.name}"
    fail includer.problem(include.line, "this include leads back to itself: {circle}")
  }

  source = read_named(include.name) catch e { fail includer.problem(include.line, e.message) }
  @open.push(include.name)
  linked = Frozen.of(@link_all(templates.parse(source), read_named)) catch Problem(problem) {
    fail problem.with_step(includer.step(:included_from, include.line))
  }

  _ = @open.pop()
  @finished[include.name] = linked
  linked
}

// An include gives exactly the params that its template declares.
fn check_arguments(includer: Source, include: Include, template: Template) {
  params = template.inputs.filter(input => input.origin is :param)
  for argument in include.arguments {
    if not params.any(param => param.name == argument.name) {
      fail includer.problem(include.line, "{include.name} has no param `{argument.name}`")
    }
  }

  for param in params {
    if not include.arguments.any(argument => argument.name == param.name) {
      fail includer.problem(include.line, "{include.name} needs a value for `{param.name}`")
        .with_step(template.source.step(:defined_at, param.line))
    }
  }
}
