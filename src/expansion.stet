// What a template expands to, as a definition for claims. None of it is built or run. A template
// with an error on any line that's reached has no expansion, which is written as none.
import ./directives { Loop, Piece }
import ./expressions { Expression }
import ./includes { Linked }
import ./meaning { Variable }
import ./mesh { Peer }
import ./peers { Peers }
import ./sites { Site }
import ./templates { Branch, Include, Input, Statement }
import ./values { Value }

// All that a site's configuration can depend on, besides the templates. `peers` is none if there's
// no fleet.
pub spec data Given { site: Site, peers: List<Peer>? }

pub spec fn given(site: Site, peers: Peers?) -> Given {
  Given {
    site,
    peers: if peers is some(known) {
      mesh.others(known.fleet.members, known.own_name)
    } else {
      none
    },
  }
}

// All that a line of a template can depend on.
pub spec data Context {
  includes: List<Include>,
  included: List<Frozen<Linked>>,
  given: Given,
  scope: List<Variable>,
}

// What some lines have written, and how many turns all of their loops took.
pub spec data Output { text: List<u8> = [], turns: Int = 0 }

spec fn Output.followed_by(self, next: Output) -> Output {
  Output { text: @text + next.text, turns: @turns + next.turns }
}

// The output of some statements, and the variables that are in scope after them.
pub spec data Progress { output: Output, scope: List<Variable> }

// A template starts with its own inputs in scope, and nothing else.
pub spec fn of(linked: Linked, given: Given, arguments: [(Text, Value)]) -> Output? {
  decreases (file_count(linked.included), weight(linked.template.body), 1, 0)

  scope = try of_inputs(linked.template.inputs, given, arguments)
  context = Context { includes: linked.template.includes, included: linked.included, given, scope }
  (try context.block(linked.template.body)).output
}

// Every declared variable has to be given, and to pass its type check.
pub spec fn of_inputs(inputs: [Input], given: Given, arguments: [(Text, Value)]) -> [Variable]? {
  input = inputs.last() else return []
  scope = try of_inputs(inputs[..inputs.size - 1], given, arguments)
  defined(scope, input.name, try of_input(input, given, arguments))
}

pub spec fn of_input(input: Input, given: Given, arguments: [(Text, Value)]) -> Value? {
  value = match input.origin {
    :param => (try arguments.first_where(argument => argument.0 == input.name)).1
    :site => try given.site.get(input.name)
    :peers(fields) => return mesh.list_of(try given.peers, fields)
  }

  values.conform(value, input.type, input.name) catch _ { none }
}

pub spec fn defined(scope: [Variable], name: Text, value: Value) -> [Variable]? {
  require name.size <= Size.max_items()

  if meaning.look_up(scope, name) is not none { return none }
  scope + [MapEntry { key: name, value }]
}

pub spec fn Context.block(self, body: [Statement]) -> Progress? {
  decreases (file_count(@included), weight(body), 0, 1)

  statement = body.last() else return @wrote(Output {})
  done = try @block(body[..body.size - 1])
  next = try Context { ..self, scope: done.scope }.statement(statement)
  Progress { output: done.output.followed_by(next.output), scope: next.scope }
}

// Only a `let` changes the scope, so nothing leaks out of a block or an include.
pub spec fn Context.statement(self, statement: Statement) -> Progress? {
  decreases (file_count(@included), statement_weight(statement), 0, 0)

  match statement.action {
    :define(name, value) => Progress {
      output: Output {},
      scope: try defined(@scope, name, try meaning.of(value, @scope)),
    }
    :assert(condition, _) => if try truth_of(condition, @scope) { @wrote(Output {}) } else { none }
    :write(pieces) => @wrote(Output { text: (try of_pieces(pieces, @scope)) + ['\n'] })
    :include(index) => {
      if index >= min(@includes.size, @included.size) { return none }
      arguments = try meaning.of_bindings(@includes[index].arguments, @scope)
      @wrote(try of(@included[index], @given, arguments))
    }
    :repeat(header, body) => @wrote(try @repeat(header, body))
    :choose(branches) => @wrote(try @choose(branches))
  }
}

spec fn Context.wrote(self, output: Output) -> Progress { Progress { output, scope: @scope } }

pub spec fn truth_of(condition: Expression, scope: [Variable]) -> Bool? {
  if meaning.of(condition, scope) is some(:bool(truth)) { truth } else { none }
}

pub spec fn of_pieces(pieces: [Piece], scope: [Variable]) -> [u8]? {
  piece = pieces.last() else return []
  done = try of_pieces(pieces[..pieces.size - 1], scope)
  match piece {
    :plain(text) => done + text.bytes
    :hole(hole) => {
      value = try meaning.of(hole, scope)
      text = value.printed() catch _ { return none }
      done + text.bytes
    }
  }
}

pub spec fn Context.choose(self, branches: [Branch]) -> Output? {
  decreases (file_count(@included), branches_weight(branches), 0, 0)

  branch = branches.first() else return Output {}
  if branch.condition is some(condition) and not try truth_of(condition, @scope) {
    return @choose(branches[1..])
  }

  (try @block(branch.body)).output
}

pub spec fn Context.repeat(self, header: Loop, body: [Statement]) -> Output? {
  decreases (file_count(@included), weight(body), 3, 0)

  match header.items {
    :list(list) => {
      some(:list(items)) = meaning.of(list, @scope) else return none
      @over_items(header, body, items)
    }
    :numbers(start, end) => {
      some(:number(first)) = meaning.of(start, @scope) else return none
      some(:number(last)) = meaning.of(end, @scope) else return none
      @over_numbers(header, body, first, last)
    }
  }
}

pub spec fn Context.over_items(self, header: Loop, body: [Statement], items: [Value]) -> Output? {
  decreases (file_count(@included), weight(body), 2, items.size)

  item = items.last() else return Output {}
  done = try @over_items(header, body, items[..items.size - 1])
  done.followed_by(try @turn(header, body, items.size - 1, item))
}

pub spec fn Context.over_numbers(
  self,
  header: Loop,
  body: [Statement],
  first: Int,
  last: Int,
) -> Output? {
  decreases (file_count(@included), weight(body), 2, max(last - first + 1, 0))

  if last < first { return Output {} }
  if not fits(last) { return none }
  done = try @over_numbers(header, body, first, last - 1)
  done.followed_by(try @turn(header, body, last - first, :number(last)))
}

pub spec fn Context.turn(
  self,
  header: Loop,
  body: [Statement],
  count: Int,
  item: Value,
) -> Output? {
  decreases (file_count(@included), weight(body), 1, 0)

  if not fits(count) { return none }
  counted = if header.counter is some(name) {
    try defined(@scope, name, :number(count))
  } else {
    @scope
  }

  done = try Context { ..self, scope: try defined(counted, header.item, item) }.block(body)
  Output { turns: 1 }.followed_by(done.output)
}

spec fn fits(number: Int) -> Bool { Int.min_value() <= number <= Int.max_value() }

// Whether the text is empty, or has only spaces, tabs and line endings.
pub spec fn is_blank(text: [u8]) -> Bool {
  every byte in text { byte is ' ' | '\t' | '\r' | '\n' }
}

// The rest only shows that the definitions above come to an end.
spec fn file_count(included: [Frozen<Linked>]) -> Int {
  claim result >= 0

  included.sum(linked => 1 + file_count(linked.included))
}

spec fn weight(body: [Statement]) -> Int {
  claim result >= 0

  body.sum(statement => statement_weight(statement))
}

spec fn statement_weight(statement: Statement) -> Int {
  claim result >= 1

  match statement.action {
    :repeat(_, body) => 1 + weight(body)
    :choose(branches) => 1 + branches_weight(branches)
    else => 1
  }
}

spec fn branches_weight(branches: [Branch]) -> Int {
  claim result >= 0

  branches.sum(branch => 1 + weight(branch.body))
}
