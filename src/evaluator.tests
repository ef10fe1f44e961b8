import ./ipv4 { Address, Prefix }
import ./literals

fn office() -> Scope {
  lan = Prefix.around(Address.at(0x0a04_0000), 16)
  Map.of_pairs([
    ("lan", Value.prefix(lan)),
    ("start", Value.address(lan.first_address())),
    ("n", Value.number(3)),
  ])
}

fn value_of(text: Str) -> Value {
  var input = literals.scanner(text)
  expression = expressions.parse(edit input)
  expect input.skip_to_token() is none
  evaluate(expression, office())
}

// Returns the expression's value, or else what's wrong with it.
fn answer(text: Str) -> Text {
  value_of(text).written() catch Miscalculation(e) { e.message }
}

test "numbers are exact, and division rounds down" {
  expect answer("[n + 1, n - 5, n * n, 7 / 2, -7 / 2, -7 % n]") == "[4, -2, 9, 3, -4, 2]"
  expect answer("n / 0") == "3 / 0 divides by zero"
  expect answer("n % 0") == "3 % 0 divides by zero"
  expect answer("9223372036854775807 + 1") == "9223372036854775807 + 1 is too large"
  expect answer("4294967296 * 4294967296") == "4294967296 * 4294967296 is too large"

  lowest = "(-9223372036854775807 - 1)"
  expect answer("{lowest} / -1") == "-9223372036854775808 / -1 is too large"
  expect answer("{lowest} % -1") == "0"
  expect answer("-{lowest}") == "0 - -9223372036854775808 is too large"
  expect answer("start - {lowest}").contains("is outside 10.4.0.0/16")
}

test "comparisons agree with the numbers'" (a: i8, b: i8) {
  expect answer("[{a} < {b}, {a} <= {b}, {a} == {b}, {a} != {b}, {a} >= {b}, {a} > {b}]")
    == "[{a < b}, {a <= b}, {a == b}, {a != b}, {a >= b}, {a > b}]"
}

test "an address moves within its parent, at every step" {
  range = "10.4.0.0/16 (10.4.0.0 to 10.4.255.255)"
  expect answer("start + 266") == "10.4.1.10"
  expect answer("start + 65535 - 1") == "10.4.255.254"
  expect answer("start - 1") == "10.4.0.0 - 1 is outside {range}"
  expect answer("start + 65535 + 1 - 1") == "10.4.255.255 + 1 is outside {range}"
  expect answer("10.4.0.1 + 1")
    == "10.4.0.1 + 1 has no parent prefix to stay inside. Give it one with `.within(PREFIX)`"
}

test "addresses compare by their place, whatever their parents" {
  expect answer("[start == 10.4.0.0, start < 10.4.0.1, 9.0.0.0 > start]") == "[true, true, false]"
  expect answer("10.4.1.0 - start") == "256"
}

test "prefixes compare by their place, whatever their parents" {
  one = each("10.4.2.0/24", "lan.subnet(24, 2)", "lan.subnet(22, 0).subnet(24, 2)")
  other = each("10.4.2.0/24", "lan.subnet(24, 2)")
  expect answer("[{one} == {other}, {one} != {other}, [{one}].contains({other})]")
    == "[true, false, true]"
  expect answer("[lan.subnet(16, 0) == lan, start.as_prefix == 10.4.0.0/32]") == "[true, true]"
}

test "prefixes, text and bools are equal or not, and have no order" {
  (one, other) =
    each(("lan", "10.4.0.0/17"), ("lan", "10.5.0.0/16"), (`"a"`, `"A"`), ("true", "false"))
  expect answer("[{one} == {one}, {one} == {other}, {one} != {other}]") == "[true, false, true]"
  expect answer("{one} < {other}").starts_with("can't compare")
}

test "types are never mixed" {
  expect answer("lan == start") == "can't compare the prefix 10.4.0.0/16 with the address 10.4.0.0"
  expect answer("lan + 1") == "can't use `+` on the prefix 10.4.0.0/16 and the number 1"
  expect answer(`"vlan" + 1`) == "can't use `+` on the text \"vlan\" and the number 1"
  expect answer("true and 1") == "can't use `and` on the bool true and the number 1"
  expect answer("if n then 1 else 2") == "a condition must be true or false, but it's the number 3"
}

test "only the side that's needed is calculated" {
  expect answer("[true or 1 / 0, false and 1 / 0, if n > 2 then 1 else 1 / 0]")
    == "[true, false, 1]"
  expect answer("if n > 3 then 1 / 0 else 2") == "2"
  expect answer("[false or true, true and false, not true]") == "[true, false, false]"
}

test "a mistake in any part that's needed is the whole expression's" {
  around = each(
    "[1, ?].size",
    "\{a = ?, b = 1}.b",
    "-?",
    "not ?",
    "? + 1",
    "1 + ?",
    "false or ?",
    "true and ?",
    "if ? then 1 else 1",
    "if true then ? else 1",
    "if false then 1 else ?",
    "?[0]",
    "[1][?]",
    "?.text",
    "[].contains(?)",
  )
  expect answer(around.replace("?", "lan.address(-1)"))
    == "address -1 is outside 10.4.0.0/16, whose addresses are 0 to 65535"
}

test "lists, records and text" {
  expect answer(`([1] + [{id = "a" + "b"}])[1].id`) == `"ab"`
  expect answer("[1, 2][-1]") == "there's no item -1 in the list [1, 2], counting from 0"
  expect answer(`{id = 1}.name`) == "the record \{id = 1} has no `.name`"
  expect answer("wan") == "`wan` isn't defined here"
}

test "a prefix gives its subnets and addresses" {
  expect answer("lan.subnet(24, 2)") == "10.4.2.0/24"
  expect answer("lan.subnet(24, n).subnet(26, 1).address(10)") == "10.4.3.74"
  expect answer("[lan.first, lan.last - 1, lan.netmask, lan.wildcard]")
    == "[10.4.0.0, 10.4.255.254, 255.255.0.0, 0.0.255.255]"
  expect answer("[lan.length, lan.size, lan.subnet_count(20)]") == "[16, 65536, 16]"
  expect answer("[lan.contains(10.4.9.9), lan.contains(10.5.0.0), lan.contains(10.4.0.0/15)]")
    == "[true, false, false]"
  expect answer("[lan.overlaps(10.0.0.0/8), lan.overlaps(10.5.0.0/16)]") == "[true, false]"
  expect answer("[10.4.0.9.within(lan) + 1, 10.4.0.9.as_prefix]") == "[10.4.0.10, 10.4.0.9/32]"
}

test "landing outside the parent is an error that gives the values" {
  index = each(-1, 256)
  expect answer("lan.subnet(24, {index})")
    == "subnet {index} is outside 10.4.0.0/16, whose /24 subnets are 0 to 255"
  expect answer("lan.subnet(24, 1).address({index})")
    == "address {index} is outside 10.4.1.0/24, whose addresses are 0 to 255"
  expect answer("10.5.0.1.within(lan)") == "10.5.0.1 is outside 10.4.0.0/16"

  // The parent is the subnet that the address came from, and not the prefix around that.
  expect answer("lan.subnet(24, 1).last + 1")
    == "10.4.1.255 + 1 is outside 10.4.1.0/24 (10.4.1.0 to 10.4.1.255)"
}

test "however an address is taken from a prefix, it can't spill next door" {
  start = each("10.4.2.0/24.first", "10.4.2.0/24.address(0)", "10.4.2.0/24.last - 255")
  range = "10.4.2.0/24 (10.4.2.0 to 10.4.2.255)"
  expect answer("{start} + 255") == "10.4.2.255"
  expect answer("{start} - 1") == "10.4.2.0 - 1 is outside {range}"
  expect answer("{start} + 256") == "10.4.2.0 + 256 is outside {range}"
}

test "`.within` replaces the parent that an address has" {
  expect answer("lan.address(255).within(10.4.0.0/24) + 1")
    == "10.4.0.255 + 1 is outside 10.4.0.0/24 (10.4.0.0 to 10.4.0.255)"
  expect answer("lan.address(256).within(10.4.0.0/24)") == "10.4.1.0 is outside 10.4.0.0/24"
  expect answer("10.4.0.0/24.last.within(lan) + 1") == "10.4.1.0"
}

test "a mask has no parent" {
  expect answer(each("lan.netmask + 1", "lan.wildcard - 1")).contains("has no parent prefix")
}

test "a subnet can't be larger than its parent" {
  length = each(-1, 15, 33)
  expect answer(each("lan.subnet({length}, 0)", "lan.subnet_count({length})"))
    == "a /{length} doesn't fit in 10.4.0.0/16, whose subnets are /16 to /32"
}

test "`.next` gives the first prefix of any size that starts after this one" {
  (steps, wanted) = each(
    (".next(22)", "10.4.4.0/22"),
    (".next(20)", "10.4.16.0/20"),
    (".next(32)", "10.4.4.0/32"),
    (".next(32).next(31)", "10.4.4.2/31"),
    (".next(32).next(31).next(18)", "10.4.64.0/18"),
  )

  expect answer("lan.subnet(22, 0){steps}") == wanted
  expect answer("[lan.subnet(24, 7).next(21), lan.subnet(24, 8).next(21)]")
    == "[10.4.8.0/21, 10.4.16.0/21]"
}

test "`.next` can fill its parent, but can't spill next door or wrap around" {
  expect answer("lan.subnet(24, 254).next(24)") == "10.4.255.0/24"
  expect answer("0.0.0.0/0.subnet(32, 0).next(1)") == "128.0.0.0/1"

  (expression, refused, parent) = each(
    ("lan.subnet(24, 255).next(32)", "/32 after 10.4.255.0/24", "10.4.0.0/16"),
    ("lan.subnet(24, 254).next(23)", "/23 after 10.4.254.0/24", "10.4.0.0/16"),
    ("lan.subnet(24, 0).next(16)", "/16 after 10.4.0.0/24", "10.4.0.0/16"),
    ("lan.subnet(24, 0).next(0)", "/0 after 10.4.0.0/24", "10.4.0.0/16"),
    ("lan.subnet(16, 0).next(24)", "/24 after 10.4.0.0/16", "10.4.0.0/16"),
    ("lan.subnet(24, 0).next(17).next(24)", "/24 after 10.4.128.0/17", "10.4.0.0/16"),
    ("0.0.0.0/0.subnet(1, 1).next(32)", "/32 after 128.0.0.0/1", "0.0.0.0/0"),
    // The parent is the prefix that was divided, and not the one around that.
    ("lan.subnet(22, 0).subnet(24, 3).next(24)", "/24 after 10.4.3.0/24", "10.4.0.0/22"),
    ("lan.subnet(24, 0).next(24).subnet(25, 1).next(25)", "/25 after 10.4.1.128/25", "10.4.1.0/24"),
    ("lan.subnet(24, 0).last.as_prefix.next(32)", "/32 after 10.4.0.255/32", "10.4.0.0/24"),
  )

  expect answer(expression) == "the next {refused} is outside {parent}"
}

test "`.next` needs a parent, which a /32 gets from its address" {
  advice = "has no parent prefix to stay inside. Start from a `.subnet` of one"
  expect answer("lan.next(24)") == "the next /24 after 10.4.0.0/16 {advice}"
  expect answer("10.4.0.9.as_prefix.next(30)") == "the next /30 after 10.4.0.9/32 {advice}"
  expect answer("10.4.0.9.within(lan).as_prefix.next(30)") == "10.4.0.12/30"
}

test "`.next` takes one number, from 0 to 32" {
  length = each(-1, 33, Int.max_value())
  expect answer("lan.subnet(22, 0).next({length})")
    == "the next /{length} after 10.4.0.0/22 isn't a prefix, whose length is from 0 to 32"
  expect answer(`lan.subnet(22, 0).next("24")`)
    == `a prefix's length must be a number, but it's the text "24"`
  expect answer(each("lan.next", "lan.next(24, 0)")) == "`.next` is written `.next(LENGTH)`"
}

test "an address is refused wherever a prefix belongs" {
  use = each(
    "start.subnet(32, 0)",
    "start.subnet_count(32)",
    "start.next(32)",
    "start.address(0)",
    "start.first",
    "start.last",
    "start.length",
    "start.size",
    "start.netmask",
    "start.wildcard",
    "start.contains(start)",
    "start.overlaps(lan)",
    "lan.overlaps(start)",
    "start.within(start)",
  )

  expect answer(use).ends_with("must be a prefix, but it's the address 10.4.0.0")
  expect answer("[start, lan].contains(start)")
    == "can't compare the prefix 10.4.0.0/16 with the address 10.4.0.0"
}

test "a method refuses a value of the wrong type" {
  expect answer("lan.address(start)")
    == "an address's number must be a number, but it's the address 10.4.0.0"
  expect answer(each("lan.within(lan)", "lan.as_prefix"))
    .ends_with("must be an address, but it's the prefix 10.4.0.0/16")
  expect answer("lan.contains(n)")
    == "the argument of `.contains` must be an address or a prefix, but it's the number 3"
  expect answer("[1].join(n)") == "a separator must be text, but it's the number 3"
}

test "lists are searched and joined, and methods are spelled out" {
  expect answer("[[1, 2].size, [1, 2].contains(2), [].contains(2)]") == "[2, true, false]"
  expect answer(`[lan, 80].join(", ") + n.text`) == `"10.4.0.0/16, 803"`
  expect answer(`{size = 1}.size`) == "1"
  expect answer("lan.subnet(24)") == "`.subnet` is written `.subnet(LENGTH, NUMBER)`"
  expect answer(`{id = 1}.id(2)`) == "the field `id` takes no arguments"
  expect answer("lan.gateway") == "the prefix 10.4.0.0/16 has no `.gateway`"
}

test "a mistake has the place and the variables of the part that failed" {
  _ = value_of("[lan, start - n]") catch Miscalculation(e) {
    expect e.offset == 6
    expect e.variables == ["start = 10.4.0.0", "n = 3"]
    return
  }

  expect false
}

expect answer("1" + " + 1".repeat(5000)) == "this is nested more than 1000 levels deep"
