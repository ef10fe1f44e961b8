import ./problems { Source }

// Returns the configuration, or else the report of what went wrong.
fn expand(template: Str, site: Str = "lan = 10.4.0.0/16") -> Text {
  render(
    templates.parse(Source("main.fw", template)),
    sites.parse(Source("oslo.site", site)),
  ) catch Problem(problem) {
    problem.report()
  }
}

test "holes are filled, and directives leave no line behind" {
  template = `
    % site lan: prefix
    % # The third /24.
      % let guest = lan.subnet(24, 2)

      allow {{ guest }} via {{guest.address(10)}} # kept
    `

  expect expand(template) == "\n  allow 10.4.2.0/24 via 10.4.2.10 # kept\n"
}

test "text comes through as it was written" {
  expect expand("") == ""
  expect expand("é\t \r\n% let a = 1\r\nlast") == "é\t \r\nlast\n"
  expect expand(`  %% 5% {a}} {{ "{{" }} {{{ 80 }}}`) == "  % 5% \{a}} \{\{ \{80}\n"
}

test "a template sees only the variables and fields that it declares" {
  expect expand(`{{ lan }}`) == "`lan` isn't defined here\n  at main.fw:1: \{\{ lan }}"
  expect expand("% site wan: prefix")
    == "oslo.site doesn't define `wan`\n  at main.fw:1: % site wan: prefix"
  expect expand("% site v: \{id: number}\n\{\{ v.net }}", `v = {id = 1, net = 10.0.0.1}`)
    .starts_with("the record \{id = 1} has no `.net`")
}

test "a site's address is refused where the template declares a prefix" {
  expect expand("% site nets: [prefix]", "# Oslo\nnets = [10.4.0.0/24, 10.4.1.0]") == """
    nets[1] must be a prefix, but it's the address 10.4.1.0
      at main.fw:1: % site nets: [prefix]
      defined at oslo.site:2: nets = [10.4.0.0/24, 10.4.1.0]
    """
}

test "a calculation is checked even if nothing uses it" {
  expect expand("% site lan: prefix\n% let n = 256\n% let spare = lan.subnet(24, n)") == """
    subnet 256 is outside 10.4.0.0/16, whose /24 subnets are 0 to 255
      at main.fw:3: % let spare = lan.subnet(24, n)
          lan = 10.4.0.0/16
          n = 256
    """
}

test "loops go over lists and numbers" {
  template = `
    % for index, port in [80, 443]
    %   for n in index to 1
    %     let label = n.text + ":"
    {{ label }}{{ port }}
    %   end
    % end
    % for n in []
    never
    % end
    % for n in 1 to 0
    never
    % end
    % for index, n in 9223372036854775807 to 9223372036854775807
    {{ index }}
    % end
    `

  expect expand(template) == "0:80\n1:80\n1:443\n0\n"
}

test "only the first branch that holds is expanded" {
  template = `
    % site n: number
    % if n < 1
    none
    % else if n < 2
    one
    % else if 6 / (n - 3) < 0
    two
    % else
    many
    % end
    `

  (n, word) = each((0, "none"), (1, "one"), (2, "two"), (4, "many"))
  expect expand(template, "n = {n}") == "{word}\n"
  expect expand(template, "n = 3")
    == "6 / 0 divides by zero\n  at main.fw:6: % else if 6 / (n - 3) < 0\n      n = 3"
}

test "a name ends with its block" {
  expect expand("% if true\n% let a = 1\n% end\n\{\{ a }}").starts_with("`a` isn't defined here")
  expect expand("% for a in [1]\n% end\n\{\{ a }}").starts_with("`a` isn't defined here")
  expect expand("% let a = 1\n% for a in [1]\n% end").starts_with("`a` is already defined")
}

test "a mistake in a loop says which turn it was" {
  template = `
    % site lan: prefix
    % for n in 0 to 999999999999
    {{ lan.subnet(17, n) }}
    % end
    `

  expect expand(template) == `
    subnet 2 is outside 10.4.0.0/16, whose /17 subnets are 0 to 1
      at main.fw:3: {{ lan.subnet(17, n) }}
          lan = 10.4.0.0/16
          n = 2
      in the loop at main.fw:2: % for n in 0 to 999999999999
          n = 2
    `
}

test "a template can state a rule of its own" {
  rule = `% assert lan.length <= 16, "the LAN is too small"`
  expect expand("% site lan: prefix\n{rule}") == ""
  expect expand("% site lan: prefix\n{rule}", "lan = 10.4.0.0/17")
    == "the LAN is too small\n  at main.fw:2: {rule}\n      lan = 10.4.0.0/17"
}

table Unbalanced | template: Str               | report: Str {
  open_for       | "% for a in []\nx"          | "this `for` has no `end`\n  at main.fw:1"
  open_if        | "% if true\n% else"         | "this `if` has no `end`\n  at main.fw:1"
  spare_end      | "x\n% end"                  | "there's no open `if` or `for` here\n  at main.fw:2"
  else_in_for    | "% for a in []\n% else"     | "expected the `end` of the `for` on line 1\n  at main.fw:2"
  second_else    | "% if true\n% else\n% else" | "expected the `end` of the `if` on line 1\n  at main.fw:3"
  declaration    | "% if true\n% site a: bool" | "a declaration can't be inside `if` or `for`\n  at main.fw:2"
}

test "blocks have to be balanced" {
  case = each(Unbalanced.all)
  expect expand(case.template).starts_with(case.report)
  expect expand("% if true\n".repeat(5000)).starts_with("this is nested more than 1000 levels deep")
}

table Malformed  | line: Str                      | message: Str {
  open_hole      | `{{ lan }`                     | "expected `}}`, but found `}`"
  empty_hole     | `{{ }}`                        | "expected a value, but found `}}`"
  list_in_hole   | `{{ [1] }}`                    | "can't print the list [1]"
  unknown        | "% lett a = 1"                 | "expected a directive after % (write %% for a line that starts with %), but found `lett`"
  leftover       | "% let a = 1 2"                | "expected the end of the line, but found `2`"
  redefined      | "% let lan = 1"                | "`lan` is already defined"
  redeclared     | "% site lan: text"             | "`lan` is already declared, on line 1"
  no_type        | "% site wan"                   | "expected `:` here"
  repeated_field | `% site v: {a: bool, a: text}` | "`a` is given twice"
}

test "a malformed line is refused" {
  case = each(Malformed.all)
  expect expand("% site lan: prefix\n{case.line}\n")
    == "{case.message}\n  at main.fw:2: {case.line}"
}
