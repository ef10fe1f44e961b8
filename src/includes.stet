// Loads a template and all that it includes, before any site is expanded. So a broken or circular
// include is refused even if it's in a branch that no site takes yet.
import ./expressions
import ./problems { Problem, Source }
import ./sites { site_suffix }
import ./templates { Include, Template }
import ./values { Field }

// A template, under the name that includes call it.
pub type Linked {
  pub readonly name: Text,
  pub readonly template: Template,
  pub readonly included: List<Frozen<Linked>>,
}
  // Every include has been followed, to the template that it names.
  claim @included.size == @template.includes.size
  claim every at, include in @template.includes { @included[at].name == include.name }

  // None of them leads back here, however many others it goes through.
  claim not leads_to(@included, @name)

  // Only what's linked is ever expanded, and a site file would give out its private variables.
  claim not @name.ends_with(".site")

spec fn leads_to(included: [Frozen<Linked>], name: Text) -> Bool {
  any linked in included { linked.name == name or leads_to(linked.included, name) }
}

// Returns the fields of each `% peers` in this template, and in all that it leads to.
pub fn Linked.declared_peers(self) -> Set<List<Field>> {
  var found = Set<List<Field>>(), visited = Set<Text>()
  @collect_peers(edit found, edit visited)
  found
}

fn Linked.collect_peers(self, edit found: Set<List<Field>>, edit visited: Set<Text>) {
  if not visited.add(@name) { return }

  for input in @template.inputs {
    if input.origin is :peers(fields) { _ = found.add(fields) }
  }

  for linked in @included { linked.collect_peers(edit found, edit visited) }
}

// An include names a site file, which is refused unread.
pub data SiteInclude { name: Text, problem: Problem }

// `open` has the names of the templates that are being linked, outermost first.
type Linker { open: List<Text>, finished: Map<Text, Frozen<Linked>> = Map() }
  claim every name in @open { not @finished.has(name) }
  claim every name, linked in @finished {
    linked.name == name and are_finished(linked.included, @finished)
  }

// Whether these are finished, and all that they lead to.
spec fn are_finished(included: [Frozen<Linked>], finished: Map<Text, Frozen<Linked>>) -> Bool {
  every name: Text {
    if leads_to(included, name) { finished.has(name) }
  }
}

// Whether the same templates are open as earlier, and none that was finished has been forgotten.
spec fn Linker.continues(self, earlier: Linker) -> Bool {
  @open == earlier.open and every name, _ in earlier.finished { @finished.has(name) }
}

// `name` is what an include would call the main template. `read_named` finds the others, and gets
// each name only once. If it fails, the include's line is added to its problem.
pub fn link(name: Str, source: Source, read_named: fn(Str) -> Source fails Problem) -> Linked {
  proved require not name.ends_with(".site")
  claim if succeeds {
    result.name == name
      and templates.parse(source) returns parsed
      and identical(result.template, parsed)
  }

  template = templates.parse(source)
  if template.inputs.first_where(input => input.origin is :param) is some(param) {
    fail source.problem(param.line, "nothing includes this template, so it can't have a `param`")
  }

  var linker = Linker { open: [name] }
  linker.link_all(name, template, read_named)
}

fn Linker.link_all(
  edit self,
  name: Str,
  take template: Template,
  read_named: fn(Str) -> Source fails Problem,
) -> Linked {
  proved require @open.has(name) and not name.ends_with(".site")
  claim if succeeds {
    @continues(old self) and are_finished(result.included, @finished)
  }

  claim if succeeds {
    result.name == name and identical(result.template, old template)
  }

  var included = List<Frozen<Linked>>()
  for at, include in template.includes {
    invariant @continues(old self) and are_finished(included, @finished)
    invariant included.size == at
      and every done in 0..at { included[done].name == template.includes[done].name }

    linked = @link_one(template.source, include, read_named) catch TooDeep(_) {
      fail template.source.problem(include.line, expressions.too_deep)
    }

    check_arguments(template.source, include, linked.template)
    included.push(linked)
  }

  Linked { name, template, included }
}

fn Linker.link_one(
  edit self,
  includer: Source,
  include: Include,
  read_named: fn(Str) -> Source fails Problem,
) -> Frozen<Linked> {
  max_depth expressions.max_nesting
  claim if succeeds { @continues(old self) and result.name == include.name }
  claim if succeeds {
    @finished.has(include.name) and are_finished(result.included, @finished)
  }

  if @finished.get(include.name) is some(linked) { return linked }
  if @open.find(include.name) is some(start) {
    circle = "{@open[start..].join(" -> ")} -> {include.name}"
    fail includer.problem(include.line, "this include leads back to itself: {circle}")
  }

  if include.name.ends_with(site_suffix) {
    message: Text = "{include.name} is named as a site file, so it can't be included"
    fail SiteInclude { name: include.name, problem: includer.problem(include.line, message) }
  }

  source = read_named(include.name) catch problem {
    fail problem.with_step(includer.step(:at, include.line))
  }

  @open.push(include.name)
  linked = Frozen.of(@link_all(include.name, templates.parse(source), read_named)) catch e {
    step = includer.step(:included_from, include.line)
    match e {
      Problem(problem) => fail problem.with_step(step)
      SiteInclude(inner) => fail SiteInclude { ..inner, problem: inner.problem.with_step(step) }
    }
  }

  _ = @open.pop()
  @finished[include.name] = linked
  linked
}

// An include gives exactly the params that its template declares.
fn check_arguments(includer: Source, include: Include, template: Template) {
  params = template.inputs.filter(input => input.origin is :param)
  for argument in include.arguments {
    if not params.any(param => param.name == argument.name) {
      fail includer.problem(include.line, "{include.name} has no param `{argument.name}`")
    }
  }

  for param in params {
    if not include.arguments.any(argument => argument.name == param.name) {
      fail includer.problem(include.line, "{include.name} needs a value for `{param.name}`")
        .with_step(template.source.step(:defined_at, param.line))
    }
  }
}
