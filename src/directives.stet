// Parses one line of a template, which is a directive if it starts with %, and otherwise text.
import scan { Scanner }
import unicode
import ./expressions { Binding, Expression, has_another, max_nesting }
import ./literals { expect_symbol, name_bytes, parse_name, unexpected }
import ./values { Field, Type }

pub type Line =
  | comment
  | text(List<Piece>)
  | input(Origin, Field)
  | include(name: Text, arguments: List<Binding>)
  | define(name: Text, Expression)
  | assertion(condition: Expression, message: Text)
  | open_for(Loop)
  | open_if(condition: Expression)
  | close(Closer)

// Where a declared variable's value comes from: the site file, the include's `with`, or these
// fields of every other site in the fleet.
pub type Origin = site | param | peers(List<Field>)

// A line that ends a block, and may start the next branch of an `if`.
pub type Closer = else_if(condition: Expression) | otherwise | end

// `for item in items`, or `for counter, item in items`.
pub data Loop { counter: Text?, item: Text, items: Items }
pub type Items = list(Expression) | numbers(first: Expression, last: Expression)

pub type Piece = plain(Text) | hole(Expression)

pub fn parse(line: Str) -> Line {
  (indent, rest) = unicode.split_prefix_where(line, is_invisible)
  directive = rest.strip_prefix("%") else return :text(parse_pieces(line))
  if directive.starts_with("%") { return :text(parse_pieces(indent + directive)) }

  var input = literals.scanner(directive)
  if input.skip_to_token() is none { return :comment }

  parsed = parse_directive(edit input)
  if input.skip_to_token() is not none { fail unexpected(edit input, "the end of the line") }
  parsed
}

// Pasted text may be indented with no-break spaces, or with marks that have no width.
fn is_invisible(char: Char) -> Bool { char.is_space() or unicode.is_default_ignorable(char) }

fn parse_directive(edit input: Scanner) -> Line {
  start = input
  match input.eat_word(name_bytes) {
    "site" => :input(:site, parse_field(edit input))
    "param" => :input(:param, parse_field(edit input))
    "peers" => parse_peers(edit input)
    "include" => :include(literals.parse_text(edit input), parse_arguments(edit input))
    "let" => {
      name = parse_name(edit input)
      expect_symbol(edit input, "=")
      :define(name, expressions.parse(edit input))
    }
    "assert" => {
      condition = expressions.parse(edit input)
      expect_symbol(edit input, ",")
      :assertion(condition, literals.parse_text(edit input))
    }
    "for" => :open_for(parse_loop(edit input))
    "if" => :open_if(expressions.parse(edit input))
    "else" => {
      has_condition = input.eat_keyword("if", name_bytes)
      :close(if has_condition { :else_if(expressions.parse(edit input)) } else { :otherwise })
    }
    "end" => :close(:end)
    else => {
      input = start
      fail unexpected(edit input, "a directive after % (write %% for a line that starts with %)")
    }
  }
}

fn parse_peers(edit input: Scanner) -> Line {
  declared = parse_field(edit input)
  :list(:record(fields)) = declared.type else fail input.error(
    `the type of peers has to be a list of records, such as [{site: text, lan: prefix}]`
  )

  :input(:peers(fields), declared)
}

fn parse_arguments(edit input: Scanner) -> List<Binding> {
  var arguments = List<Binding>(), has_more = input.eat_keyword("with", name_bytes)
  while has_more {
    expressions.parse_binding(edit input, edit arguments)
    has_more = input.eat_token(",")
  }

  arguments
}

fn parse_loop(edit input: Scanner) -> Loop {
  var counter: Text? = none, item = parse_name(edit input)
  if input.eat_token(",") { counter = replace(edit item, parse_name(edit input)) }

  literals.expect_keyword(edit input, "in")
  start = expressions.parse(edit input)
  if not input.eat_keyword("to", name_bytes) { return Loop { counter, item, items: :list(start) } }
  Loop { counter, item, items: :numbers(start, expressions.parse(edit input)) }
}

fn parse_pieces(line: Str) -> List<Piece> {
  var input = literals.scanner(line), pieces = List<Piece>()
  loop {
    var plain: Text = input.eat_until_text(`{{`)

    // Of several braces, only the last two open a hole, as in nftables' {{{ ports }}}.
    while input.rest.starts_with(`{{{`) and input.eat(`{`) { plain.add(`{`) }
    pieces.push(:plain(plain))
    if not input.eat(`{{`) { return pieces }

    pieces.push(:hole(expressions.parse(edit input)))
    expect_symbol(edit input, `}}`)
  }
}

// Reads `name: type`.
fn parse_field(edit input: Scanner) -> Field {
  name = parse_name(edit input)
  expect_symbol(edit input, ":")
  Field { name, type: parse_type(edit input) }
}

fn parse_type(edit input: Scanner) -> Type {
  max_depth max_nesting

  if input.eat_keyword("number", name_bytes) { return :number }
  if input.eat_keyword("text", name_bytes) { return :text }
  if input.eat_keyword("bool", name_bytes) { return :bool }
  if input.eat_keyword("address", name_bytes) { return :address }
  if input.eat_keyword("prefix", name_bytes) { return :prefix }
  if input.eat_token("[") {
    item = parse_type(edit input)
    expect_symbol(edit input, "]")
    return :list(item)
  }

  if not input.eat_token(`{`) {
    fail unexpected(edit input, `a type (number, text, bool, address, prefix, [...] or {...})`)
  }

  var fields = List<Field>()
  while has_another(edit input, "}", is_first: fields.is_empty()) {
    field = parse_field(edit input)
    if fields.any(earlier => earlier.name == field.name) {
      fail input.error("`{field.name}` is given twice")
    }

    fields.push(field)
  }

  :record(fields)
}
