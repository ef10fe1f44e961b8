// The words of the language: names, and values that are written out in full.
import scan { Scanner }
import ./ipv4 { Address, Length, Prefix }
import ./values { Value }

pub const name_bytes = ascii_set_where(c => c is 'a'..='z' | 'A'..='Z' | '0'..='9' | '_')
const digits = ascii_set("0123456789")
const ends_plain_text = ascii_set("\"\\\r\n")
const keywords: List<Text> = ["and", "or", "not", "if", "then", "else", "true", "false"]

pub fn scanner(text: Str) -> Scanner { scan.new(text, scan.Comments { line: "#" }) }

// Returns the error for finding something other than `wanted`.
pub fn unexpected(edit input: Scanner, wanted: Str) -> scan.ParseError {
  _ = input.skip_to_token()
  found = input.rest.words().first() else return input.error("expected {wanted} here")
  input.error("expected {wanted}, but found `{found.first_bytes(40)}`")
}

pub fn expect_symbol(edit input: Scanner, symbol: Str) {
  if not input.eat_token(symbol) { fail unexpected(edit input, "`{symbol}`") }
}

pub fn expect_keyword(edit input: Scanner, keyword: Str) {
  if not input.eat_keyword(keyword, name_bytes) { fail unexpected(edit input, "`{keyword}`") }
}

pub fn parse_name(edit input: Scanner, wanted: Str = "a name") -> Text {
  start = input
  name: Text = input.eat_word(name_bytes)
  if name.is_empty() or name[0].is_digit() or keywords.has(name) {
    input = start
    fail unexpected(edit input, wanted)
  }

  name
}

// Returns none, and reads nothing, if what comes next isn't a literal.
pub fn parse_literal(edit input: Scanner) -> Value? {
  first = try input.skip_to_token()
  if first.is_digit() {
    start = input.offset()
    value = parse_numeric(edit input)
    if value is not :prefix(_) { check_not_range(input, start) }
    return value
  }

  if first == '"' { return :text(parse_text(edit input)) }
  if input.eat_keyword("true", name_bytes) { return :bool(true) }
  if input.eat_keyword("false", name_bytes) { return :bool(false) }
  none
}

// Elsewhere 8000-8080 is a range of ports, so it mustn't pass for a subtraction. `input` has just
// read a number or an address, from `start`.
fn check_not_range(take input: Scanner, start: Size) {
  if eat_before_digit(edit input, "-") and parse_numeric(edit input) is not :prefix(_) {
    advice = "Put a range in quotes, or spaces around a subtraction"
    fail input.error("{input.text_since(start)} looks like a range. {advice}")
  }
}

// Text can't hold a line break, so a site's value can't add a line to a configuration.
pub fn parse_text(edit input: Scanner) -> Text {
  if not input.eat_token("\"") { fail unexpected(edit input, "text in quotes") }

  var text = ""
  loop {
    text.add(input.eat_until_one_of(ends_plain_text))
    if input.eat("\"") {
      return text
    } else if input.eat("\\\"") {
      text.add("\"")
    } else if input.eat("\\\\") {
      text.add("\\")
    } else if input.rest.starts_with("\\") {
      fail input.error(`the only escapes in text are \" and \\`)
    } else {
      fail input.error("this text has no closing quote")
    }
  }
}

// Reads a number, an address or a prefix.
fn parse_numeric(edit input: Scanner) -> Value {
  // What's written down has no parent, and an address is never rounded down to make a prefix.
  claim if succeeds and result is :address(found) { found.parent is none }
  claim if succeeds and result is :prefix(found) { found.parent() is none }
  claim if succeeds and result is :prefix(found) {
    any Address.parse returned some(written) { found.first == written.position }
  }

  start = input.offset()
  input.skip_while(digits)
  while eat_before_digit(edit input, ".") { input.skip_while(digits) }
  word: Text = input.text_since(start)
  if not word.has('.') {
    return :number(word.to_int() else fail input.error("the number {word} is too large"))
  }

  address = Address.parse(word) else fail input.error(
    "{word} isn't an address, which is four numbers from 0 to 255 with no leading zeros"
  )

  if not eat_before_digit(edit input, "/") { return :address(address) }

  suffix: Text = input.eat_while(digits)
  length = parse_length(suffix)
    else fail input.error("{word}/{suffix} isn't a prefix, whose length is from 0 to 32")

  prefix = Prefix.around(address, length)
  if prefix.first != address.position {
    fail input.error("{word}/{suffix} isn't a prefix: {word} is an address inside {prefix}")
  }

  :prefix(prefix)
}

fn parse_length(text: Str) -> Length? { Length.of(try text.to_int()) }

fn eat_before_digit(edit input: Scanner, symbol: Str) -> Bool {
  input.rest.get(symbol.size) is some(next) and next.is_digit() and input.eat(symbol)
}
