// Returns the literal that the text starts with, or else what's wrong with it.
fn literal(text: Str) -> Text {
  var input = scanner(text)
  value = parse_literal(edit input) catch e { return e.message }
  value.map(found => found.described()) else "none"
}

test "a literal's form gives its type" {
  expect literal("24") == "the number 24"
  expect literal("10.4.0.0") == "the address 10.4.0.0"
  expect literal("10.4.0.0/16") == "the prefix 10.4.0.0/16"
  expect literal("10.4.0.0/16.last") == "the prefix 10.4.0.0/16"
  expect literal(" true # yes") == "the bool true"
  expect literal(`"# \"é\" \\"`) == `the text "# \"é\" \\"`
  expect literal("trueish") == "none"
}

test "an address with a length isn't taken for a prefix" {
  expect literal("10.4.0.1/16")
    == "10.4.0.1/16 isn't a prefix: 10.4.0.1 is an address inside 10.4.0.0/16"
}

test "an address with one stray bit isn't a prefix, at any length" {
  length = each(0..32)
  address = Address.at(1 << each(0..32 - length))
  expect literal("{address}/{length}")
    == "{address}/{length} isn't a prefix: {address} is an address inside 0.0.0.0/{length}"
}

test "a malformed literal is refused" {
  word = each("10.4.0", "10.4.0.256", "10.04.0.1", "1.5", "1.2.3.4.5")
  expect literal(word)
    == "{word} isn't an address, which is four numbers from 0 to 255 with no leading zeros"
  expect literal("10.0.0.0/33") == "10.0.0.0/33 isn't a prefix, whose length is from 0 to 32"
  expect literal("9223372036854775808") == "the number 9223372036854775808 is too large"
  expect literal("\"two\nlines\"") == "this text has no closing quote"
  expect literal(`"a\nb"`) == `the only escapes in text are \" and \\`
}

test "a prefix reads back as it was written" (position: ipv4.Position, length: Length) {
  prefix = Prefix.around(Address.at(position), length)
  var input = scanner("{prefix}")
  expect parse_literal(edit input) == Value.prefix(prefix)
}

test "a keyword or a number isn't a name" {
  word = each("if", "true", "2nd")
  var input = scanner(word)
  expect parse_name(edit input) fails scan.ParseError { offset: 0, .. }
}
