import ./problems { Problem, Source }

// Returns the configuration, or else the report of what went wrong.
fn expand(template: Str, site: Str = "lan = 10.4.0.0/16") -> Text {
  render(
    templates.parse(Source("main.fw", template)),
    sites.parse(Source("oslo.site", site)),
  ) catch Problem(problem) {
    problem.report()
  }
}

test "holes are filled, and directives leave no line behind" {
  template = `
    % site lan: prefix
    % # The third /24.
      % let guest = lan.subnet(24, 2)

      allow {{ guest }} via {{guest.address(10)}} # kept
    `

  expect expand(template) == "\n  allow 10.4.2.0/24 via 10.4.2.10 # kept\n"
}

test "text comes through as it was written" {
  expect expand("") == ""
  expect expand("é\t \r\n% let a = 1\r\nlast") == "é\t \r\nlast\n"
  expect expand(`  %% 5% {a}} {{ "{{" }} {{{ 80 }}}`) == "  % 5% \{a}} \{\{ \{80}\n"
}

test "a template sees only the variables and fields that it declares" {
  expect expand(`{{ lan }}`) == "`lan` isn't defined here\n  at main.fw:1: \{\{ lan }}"
  expect expand("% site wan: prefix")
    == "oslo.site doesn't define `wan`\n  at main.fw:1: % site wan: prefix"
  expect expand("% site v: \{id: number}\n\{\{ v.net }}", `v = {id = 1, net = 10.0.0.1}`)
    .starts_with("the record \{id = 1} has no `.net`")
}

test "a site's address is refused where the template declares a prefix" {
  expect expand("% site nets: [prefix]", "# Oslo\nnets = [10.4.0.0/24, 10.4.1.0]") == """
    nets[1] must be a prefix, but it's the address 10.4.1.0
      at main.fw:1: % site nets: [prefix]
      defined at oslo.site:2: nets = [10.4.0.0/24, 10.4.1.0]
    """
}

test "a calculation is checked even if nothing uses it" {
  expect expand("% site lan: prefix\n% let n = 256\n% let spare = lan.subnet(24, n)") == """
    subnet 256 is outside 10.4.0.0/16, whose /24 subnets are 0 to 255
      at main.fw:3: % let spare = lan.subnet(24, n)
          lan = 10.4.0.0/16
          n = 256
    """
}

table Malformed  | line: Str                      | message: Str {
  open_hole      | `{{ lan }`                     | "expected `}}`, but found `}`"
  empty_hole     | `{{ }}`                        | "expected a value, but found `}}`"
  list_in_hole   | `{{ [1] }}`                    | "can't print the list [1]"
  unknown        | "% lett a = 1"                 | "expected a directive after % (write %% for a line that starts with %), but found `lett`"
  leftover       | "% let a = 1 2"                | "expected the end of the line, but found `2`"
  redefined      | "% let lan = 1"                | "`lan` is already defined"
  redeclared     | "% site lan: text"             | "`lan` is already declared, on line 1"
  no_type        | "% site wan"                   | "expected `:` here"
  repeated_field | `% site v: {a: bool, a: text}` | "`a` is given twice"
}

test "a malformed line is refused" {
  case = each(Malformed.all)
  expect expand("% site lan: prefix\n{case.line}\n")
    == "{case.message}\n  at main.fw:2: {case.line}"
}
