// What the trace of an error in an expansion has to be, as a definition for claims. None of it is
// built or run.
import ./problems { Problem, Step }
import ./templates { Template }
import ./includes { Linked }

// Whether the trace, read from its end, goes from this template through one include after another,
// with none left out, to the template that it says the error is in.
pub spec fn is_unbroken(trace: [Step], template: Template, included: [Frozen<Linked>]) -> Bool {
  step = trace.last() else return false
  inner = trace[..trace.size - 1]
  is_here = step.path == template.source.path
  match step.relation {
    :at => is_here and inner.is_empty()
    :defined_at | :because_of => inner.size == 1 and is_unbroken(inner, template, included)
    :in_loop => is_here and is_unbroken(inner, template, included)
    :included_from => is_here and any at, linked in included {
      template.includes.get(at) is some(include)
        and include.line == step.line
        and is_unbroken(inner, linked.template, linked.included)
    }
  }
}

pub spec fn has_include(problem: Problem, path: Text, line: Int) -> Bool {
  any step in problem.trace {
    step.relation is :included_from and step.path == path and step.line == line
  }
}
