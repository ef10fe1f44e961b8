// Returns the site's variables, or else the report of what's wrong with it.
fn outcome(text: Str) -> Text {
  site = parse(Source("oslo.site", text)) catch e { return e.report() }
  site.variables.map((name, value) => value.assigned_to(name)).join("; ")
}

test "values may span lines, and use the ones above them" {
  text = """
    # Oslo
    lan = 10.4.0.0/16  # from the plan
    vlans = [
      \{id = 1, net = lan.subnet(24, 1)},
    ]
    """

  expect outcome(text) == `lan = 10.4.0.0/16; vlans = [{id = 1, net = 10.4.1.0/24}]`
  expect outcome("\u{feff}a = 1\r\nb = a\r\n") == "a = 1; b = 1"
  expect outcome("") == ""
}

test "a mistake in a long value is traced to its own line" {
  expect outcome("lan = 10.4.0.0/24\nhosts = [\n  lan.address(1),\n  lan.address(256),\n]") == """
    address 256 is outside 10.4.0.0/24, whose addresses are 0 to 255
      at oslo.site:4: lan.address(256),
          lan = 10.4.0.0/24
    """
}

test "a malformed site is refused" {
  expect outcome("a = 1\na = 2") == "`a` is already defined, on line 1\n  at oslo.site:2: a = 2"
  expect outcome("a = 1 b = 2")
    == "expected a new line, but found `b`\n  at oslo.site:1: a = 1 b = 2"
  expect outcome("a = oslo") == "`oslo` isn't defined here\n  at oslo.site:1: a = oslo"
  expect outcome("a = 1\nb: 2") == "expected `=`, but found `:`\n  at oslo.site:2: b: 2"
  expect outcome("a = [1,\n\n") == "expected a value here\n  at oslo.site:1: a = [1,"
  expect outcome("a = 2001:db8::/32").starts_with("expected a new line, but found `:db8::/32`")
  expect outcome("a = " + "[".repeat(5000))
    == "this is nested more than 1000 levels deep\n  at oslo.site:1: a = {"[".repeat(156)}..."
}

fn shared_by(text: Str) -> Text {
  parse(Source("oslo.site", text)).shared.map((name, value) => value.assigned_to(name)).join("; ")
}

test "a shared variable is defined as usual, and the others stay private" {
  text = "key = 7\nshare lan = 10.4.0.0/16\n  share\tip =\n  lan.address(key)\nsite = ip"
  expect outcome(text) == "key = 7; lan = 10.4.0.0/16; ip = 10.4.0.7; site = 10.4.0.7"
  expect shared_by(text) == "lan = 10.4.0.0/16; ip = 10.4.0.7"
}

test "`share` is still a name" {
  text = each("share = 3", "share=3", "share # note\n  = 3")
  expect outcome(text) == "share = 3" and shared_by(text) == ""
  expect shared_by("shared = 1\nshare_lan = 2\nshare share = 3") == "share = 3"
}

test "a stray `share` doesn't share the variable below it" {
  stray = each("share", "share \r", "share # lan = 10.4.0.0/16")
  expect outcome("{stray}\npassword = 1").starts_with("expected `=`, but found `password`")
}

test "`site` can't be shared, and a shared name can't be defined again" {
  expect outcome("a = 1\nshare site = a") == """
    can't share `site`, since other sites see this one's name there
      at oslo.site:2: share site = a
    """
  expect outcome(each("a = 1\nshare a = 1", "share a = 1\na = 1"))
    .starts_with("`a` is already defined, on line 1")
  expect outcome("share if = 1").starts_with("expected a name, but found `if`")
}
