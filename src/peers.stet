// The fleet's site files, as they were read at the start of the run, and what each site sees of
// the others.
import system
import ./evaluator { Scope }
import ./mesh
import ./problems { Problem, Step }
import ./sites { Site, name_field }
import ./values { Field, Mistake, Value }

// A site whose file has an error is still a member, so that no other site can just leave it out.
// `records` has what it gives to each `% peers` that it satisfies. They're made once for the whole
// run, or a full mesh would check all of each site's shared values again for every other site.
pub type Member {
  pub readonly name: Text,
  pub readonly file: File,
  records: Map<List<Field>, Value> = Map(),
}
  claim every fields, kept in @records {
    identical(mesh.record_of(mesh.seen(@name, @file), fields), some(kept))
  }

pub type File = parsed(Site) | broken(Problem)

// A member that can't satisfy a declaration just has no record for it. That's only an error for a
// site that reaches the `% peers`, so `Member.record` finds the fault again and raises it then.
pub fn Member.new(name: Text, take file: File, declared: Set<List<Field>>) -> Member {
  var member = Member { name, file }
  for fields in declared {
    record = member.record(fields) catch Fault(_) { continue }
    member.records[fields] = record
  }

  member
}

pub type Fleet { pub readonly members: List<Member> }
  claim are_in_order(@members)

// Whether they're in byte order of name, with no name twice.
pub spec fn are_in_order(members: [Member]) -> Bool {
  every later in 0..members.size, earlier in 0..later {
    members[earlier].name < members[later].name
  }
}

pub fn Fleet.new(take members: List<Member>) -> Fleet {
  proved require are_in_order(members)

  Fleet { members }
}

// Returns a member's own variables, or fails with the error in its file.
pub fn Fleet.site(self, name: Str) -> Site {
  claim if succeeds {
    any member in @members {
      member.name == name and member.file is :parsed(site) and identical(result, site)
    }
  }

  member = @members.first_where(each => each.name == name) else panic("the site is in the fleet")
  match member.file {
    :parsed(site) => site
    :broken(problem) => fail problem
  }
}

// The fleet, from where one of its sites stands.
pub data Peers { fleet: Frozen<Fleet>, own_name: Text }

// What's wrong with a peer, and any line at fault in its file. Whoever catches it adds where the
// peers were declared.
pub data Fault { message: Text, step: Step? = none }

// Whether its line can't be mistaken, in a report, for one of a template's.
pub spec fn Fault.is_a_cause(self) -> Bool {
  if @step is some(step) { step.relation is :defined_at | :because_of }
}

pub spec fn Peers.wanted(self, fields: List<Field>) -> Value? {
  mesh.list_of(mesh.others(@fleet.members, @own_name), fields)
}

// Returns a record for every other site, or fails for the first one that's at fault.
pub fn Peers.list(self, fields: List<Field>) -> Value {
  claim if @wanted(fields) is some(wanted) { succeeds and identical(result, wanted) } else { fails }

  claim if fails Fault(fault) { fault.is_a_cause() }

  var records = List<Value>()
  for at, member in @fleet.members {
    invariant identical(
      mesh.records_of(mesh.others(@fleet.members[..at], @own_name), fields),
      some(records),
    )

    if member.name != @own_name { records.push(member.record(fields)) }
  }

  values.list(records)
}

fn Member.record(self, fields: List<Field>) -> Value {
  claim if mesh.record_of(mesh.seen(@name, @file), fields) is some(wanted) {
    succeeds and identical(result, wanted)
  } else {
    fails
  }

  claim if fails Fault(fault) { fault.is_a_cause() }

  if @records.get(fields) is some(record) { return record }

  match @file {
    :parsed(site) => declared_record(@name, site.shared, fields) catch unmet {
      fail @fault(explain(unmet, site))
    }
    :broken(problem) => {
      step = problem.trace.first().map(step => Step { ..step, relation: :because_of })
      fail @fault(Fault { message: problem.message, step })
    }
  }
}

fn Member.fault(self, cause: Fault) -> Fault {
  Fault { ..cause, message: "peer {@name}: {cause.message}" }
}

// Why a peer can't give a declared field.
type Unmet =
  | not_shared(field: Text)
  | wrong_type(field: Text, Mistake)
  | name_not_utf8
  | line_break_in_name

// This gets none of the peer's private variables, so it can't pass one on.
pub fn declared_record(name: Text, shared: Scope, fields: List<Field>) -> Value {
  // It has just the declared fields, each as it's offered, so an address keeps its parent.
  claim succeeds == every field in fields {
    mesh.offered(name, shared, field.name) is some(given) and values.has_type(given, field.type)
  }

  claim if succeeds {
    result is :record(made)
      and every field in fields { made.has(field.name) }
      and every key, kept in made {
        mesh.offered(name, shared, key) is some(given) and any field in fields {
          field.name == key and values.is_declared_part(kept, given, field.type)
        }
      }
  }

  values.record_from_pairs(fields.map(field => (field.name, field_of(name, shared, field))))
}

fn field_of(name: Text, shared: Scope, field: Field) -> Value {
  given: Value = if field.name == name_field {
    // A listing has private-use characters in place of some bytes, and they aren't the peer's name.
    bytes = system.raw_name_bytes(name)
    text = bytes.utf8() else fail Unmet.name_not_utf8

    // No text holds a line break, so that a value can't add a line to a configuration.
    if text.has('\n') or text.has('\r') { fail Unmet.line_break_in_name }
    :text(text)
  } else {
    shared.get(field.name) else fail Unmet.not_shared(field.name)
  }

  values.conform(given, field.type, field.name) catch mistake {
    fail Unmet.wrong_type(field.name, mistake)
  }
}

fn explain(unmet: Unmet, site: Site) -> Fault {
  match unmet {
    :not_shared(field) => {
      // The line isn't quoted, since it may be private for a reason.
      hint = site.definition(field).map(step => ", which is private at {step.path}:{step.line}")
      Fault { message: "{site.path()} doesn't share `{field}`{hint else ""}" }
    }
    :wrong_type(field, mistake) if field == name_field => Fault {
      message: "{mistake.message}, from the name of {site.path()}",
    }
    :wrong_type(field, mistake) => Fault { message: mistake.message, step: site.definition(field) }
    :name_not_utf8 => Fault { message: "the name of {site.path()} isn't UTF-8" }
    :line_break_in_name => Fault { message: "the name of {site.path()} has a line break" }
  }
}
