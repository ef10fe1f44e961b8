import ./problems { Source }

// Returns the configuration, or else the report of what went wrong.
pub fn outcome(
  template: Str,
  site: Str = "lan = 10.4.0.0/16",
  parts: [(Text, Text)] = [],
  limits: Limits = Limits {},
) -> Text {
  {
    linked = includes.link_files([("main.fw", template)] + parts)
    render(linked, sites.parse(Source("oslo.site", site)), none, limits)
  } catch Problem(problem) {
    problem.report()
  }
}

test "holes are filled, and directives leave no line behind" {
  template = `
    % site lan: prefix
    % # The third /24.
      % let guest = lan.subnet(24, 2)

      allow {{ guest }} via {{guest.address(10)}} # kept
    `

  expect outcome(template) == "\n  allow 10.4.2.0/24 via 10.4.2.10 # kept\n"
}

test "text comes through as it was written" {
  expect outcome("é\t \r\n% let a = 1\r\nlast") == "é\t \r\nlast\n"
  expect outcome(`  %% 5% {a}} {{ "{{" }} {{{ 80 }}}`) == "  % 5% \{a}} \{\{ \{80}\n"
}

const empty_report = "the configuration from main.fw is empty"

test "a configuration of only spaces, tabs and line endings is refused" {
  blank = each(
    "",
    " ",
    "\t",
    "\n",
    "\r\n",
    " \t\r\n\n\t ",
    "% # note",
    `{{ " " }}`,
    "% if false\nx\n% end",
  )
  expect outcome(blank) == empty_report
  expect outcome(`% include "a"`, parts: [("a", blank)]) == empty_report
}

test "a configuration with any other character than a blank is given out" {
  (before, after) = each(("", "\n"), (" \n\t", "\n"), ("", "\r\n \n"))
  text = "{before}{each("!", "\u{c}", "\u{a0}", "\u{200b}")}{after}"
  expect outcome(text) == text
}

test "an included template may expand to nothing" {
  template = "% site lan: prefix\n% include \"extra.fw\"\nroute \{\{ lan }}\n"
  expect outcome(template, parts: [("extra.fw", "")]) == "route 10.4.0.0/16\n"
}

test "a directive that was pasted with no-break spaces is still obeyed" {
  expect outcome("\u{a0}\u{a0}% include \"admins\"\ndeny all", parts: [("admins", "allow admins")])
    == "allow admins\ndeny all\n"
}

test "a line that ends in CR alone is refused" {
  expect outcome("first\n% # Admins\rallow admins\ndeny all")
    .starts_with("a line has to end in LF or CR LF, and not in CR alone\n  at main.fw:2:")
}

test "a template sees only the variables and fields that it declares" {
  expect outcome(`{{ lan }}`) == "`lan` isn't defined here\n  at main.fw:1: \{\{ lan }}"
  expect outcome("% site wan: prefix")
    == "oslo.site doesn't define `wan`\n  at main.fw:1: % site wan: prefix"
  expect outcome("% site v: \{id: number}\n\{\{ v.net }}", `v = {id = 1, net = 10.0.0.1}`)
    .starts_with("the record \{id = 1} has no `.net`")
}

test "a site's address is refused where the template declares a prefix" {
  expect outcome("% site nets: [prefix]", "# Oslo\nnets = [10.4.0.0/24, 10.4.1.0]") == """
    nets[1] must be a prefix, but it's the address 10.4.1.0
      at main.fw:1: % site nets: [prefix]
      defined at oslo.site:2: nets = [10.4.0.0/24, 10.4.1.0]
    """
}

table Sample | type: Str       | value: Str            | noun: Str {
  number     | "number"        | "7"                   | "a number"
  text       | "text"          | `"10.4.0.0/16"`       | "text"
  bool       | "bool"          | "true"                | "true or false"
  address    | "address"       | "10.4.0.0"            | "an address"
  prefix     | "prefix"        | "10.4.0.0/32"         | "a prefix"
  list       | "[prefix]"      | "[10.4.0.0/16]"       | "a list"
  record     | `{net: prefix}` | `{net = 10.4.0.0/16}` | "a record"
}

test "each declared type accepts its own values, and no others" {
  wanted = each(Sample.all)
  given = each(Sample.all)
  text = each(
    outcome("% site v: {wanted.type}\nok", "v = {given.value}"),
    outcome("% include \"a\" with v = {given.value}", parts: [
      ("a", "% param v: {wanted.type}\nok"),
    ]),
  )

  expect if wanted == given {
    text == "ok\n"
  } else {
    text.starts_with("v must be {wanted.noun}, but")
  }
}

test "a calculation is checked even if nothing uses it" {
  expect outcome("% site lan: prefix\n% let n = 256\n% let spare = lan.subnet(24, n)") == """
    subnet 256 is outside 10.4.0.0/16, whose /24 subnets are 0 to 255
      at main.fw:3: % let spare = lan.subnet(24, n)
          lan = 10.4.0.0/16
          n = 256
    """
}

test "loops go over lists and numbers" {
  template = `
    % for index, port in [80, 443]
    %   for n in index to 1
    %     let label = n.text + ":"
    {{ label }}{{ port }}
    %   end
    % end
    % for n in []
    never
    % end
    % for n in 1 to 0
    never
    % end
    % for index, n in 9223372036854775807 to 9223372036854775807
    {{ index }}
    % end
    `

  expect outcome(template) == "0:80\n1:80\n1:443\n0\n"
}

test "only the first branch that holds is expanded" {
  template = `
    % site n: number
    % if n < 1
    none
    % else if n < 2
    one
    % else if 6 / (n - 3) < 0
    two
    % else
    many
    % end
    `

  (n, word) = each((0, "none"), (1, "one"), (2, "two"), (4, "many"))
  expect outcome(template, "n = {n}") == "{word}\n"
  expect outcome(template, "n = 3")
    == "6 / 0 divides by zero\n  at main.fw:6: % else if 6 / (n - 3) < 0\n      n = 3"
}

test "a name ends with its block" {
  expect outcome("% if true\n% let a = 1\n% end\n\{\{ a }}").starts_with("`a` isn't defined here")
  expect outcome("% for a in [1]\n% end\n\{\{ a }}").starts_with("`a` isn't defined here")
  expect outcome("% let a = 1\n% for a in [1]\n% end").starts_with("`a` is already defined")
}

test "a line that prints a list, or defines a declared name again, is refused" {
  (line, message) =
    each((`{{ [1] }}`, "can't print the list [1]"), ("% let lan = 1", "`lan` is already defined"))

  expect outcome("% site lan: prefix\n{line}\n") == "{message}\n  at main.fw:2: {line}"
}

test "a mistake in a loop says which turn it was" {
  template = `
    % site lan: prefix
    % for n in 0 to 999999999999
    {{ lan.subnet(17, n) }}
    % end
    `

  expect outcome(template) == `
    subnet 2 is outside 10.4.0.0/16, whose /17 subnets are 0 to 1
      at main.fw:3: {{ lan.subnet(17, n) }}
          lan = 10.4.0.0/16
          n = 2
      in the loop at main.fw:2: % for n in 0 to 999999999999
          n = 2
    `
}

test "a template can state a rule of its own" {
  rule = `% assert lan.length <= 16, "the LAN is too small"`
  expect outcome("% site lan: prefix\n{rule}\nok") == "ok\n"
  expect outcome("% site lan: prefix\n{rule}", "lan = 10.4.0.0/17")
    == "the LAN is too small\n  at main.fw:2: {rule}\n      lan = 10.4.0.0/17"
}

test "an included template gets its params and the site's variables, and no others" {
  parts: List<(Text, Text)> = [
    ("a", "% param n: number\n% site lan: prefix\n% let own = 1\n\{\{ lan.subnet(24, n) }}"),
    ("peek", `{{ lan }}`),
  ]

  expect outcome("% let lan = 5\n% include \"a\" with n = lan\nend", parts: parts)
    == "10.4.5.0/24\nend\n"
  expect outcome("% let lan = 5\n% include \"peek\"", parts: parts)
    .starts_with("`lan` isn't defined here")
  expect outcome("% include \"a\" with n = 1\n\{\{ own }}", parts: parts)
    .starts_with("`own` isn't defined here")
}

test "an address is refused where a param is a prefix" {
  expect outcome(`% include "a" with net = 10.4.0.1`, parts: [("a", "% param net: prefix")]) == `
    net must be a prefix, but it's the address 10.4.0.1
      at a:1: % param net: prefix
      included from main.fw:1: % include "a" with net = 10.4.0.1
          net = 10.4.0.1
    `
}

test "an address keeps its parent through lists, records and includes" {
  template = "% site hosts: [\{ip: address}]\n% include \"a\" with ip = hosts[0].ip"
  site = `hosts = [{ip = 10.4.0.0/24.last}]`
  expect outcome(template, site, [("a", "% param ip: address\n\{\{ ip + 1 }}")])
    .starts_with("10.4.0.255 + 1 is outside 10.4.0.0/24")
}

// Ways to declare a site's long list, each with an expression for one host's id.
table LongList | declaration: Str                  | id: Str {
  numbers      | "ids: [number]"                   | "ids[n]"
  records      | `hosts: [{id: number, up: bool}]` | "hosts[n].id"
  fewer_fields | `hosts: [{id: number}]`           | "hosts[n].id"
  in_record    | `zone: {hosts: [{id: number}]}`   | "zone.hosts[n].id"
}

// Work that grows with the square of the list runs far past the time that a test is allowed.
test "including a template again costs nothing for the size of the site's lists" {
  case = each(LongList.all)
  ids = List.filled_by(20_000, n => "{n}")
  hosts = ids.map(id => "\{id = {id}, up = true}").join(", ")
  site = "ids = [{ids.join(", ")}]\nhosts = [{hosts}]\nzone = \{hosts = hosts}"
  parts: List<(Text, Text)> = [
    ("outer", "% site hosts: [\{up: bool}]\n% param n: number\n% include \"inner\" with n = n"),
    ("inner", "% site {case.declaration}\n% param n: number\n\{\{ {case.id} }}"),
  ]

  template = "% site ids: [number]\n% for n in ids\n% include \"outer\" with n = n\n% end"
  expect outcome(template, site, parts) == "{ids.join("\n")}\n"
}

test "each template gets a site's variable as it declares it, and only if it's reached" {
  parts: List<(Text, Text)> = [
    ("id", "% site v: \{id: number}\n\{\{ v.id }}"),
    ("ip", "% site v: \{ip: address}\n\{\{ v.ip }}"),
    ("wrong", `% site v: {ip: prefix}`),
  ]

  template = `
    % include "id"
    % include "ip"
    % include "id"
    % if ?
    %   include "wrong"
    % end
    `

  site = `v = {id = 7, ip = 10.4.0.1}`
  expect outcome(template.replace("?", "false"), site, parts) == "7\n10.4.0.1\n7\n"
  expect outcome(template.replace("?", "true"), site, parts).starts_with("v.ip must be a prefix")
}

// Every place in a template that calculates. A ? stands for a number from 0 to 3.
table Place       | lines: Str {
  hole            | `{{ 1 }} {{ ? }}`
  definition      | "% let unused = ?"
  assertion       | `% assert ? >= 0, "negative"`
  condition       | "% if ? < 0\n% end"
  later_condition | "% if false\n% else if ? < 0\n% end"
  loop_list       | "% for item in [?]\n% end"
  loop_start      | "% for item in ? to -1\n% end"
  loop_end        | "% for item in 9 to ?\n% end"
  argument        | `% include "quiet" with unused = ?`
}

test "a mistake anywhere, even in a loop's last turn, leaves a report and no text" {
  lines = each(Place.all).lines.replace("?", "(10.0.0.0/30.address(n) - 10.0.0.0)")
  parts: List<(Text, Text)> = [
    ("part", "% param n: number\n{lines}"),
    ("quiet", "% param unused: number"),
  ]
  template =
    "% site top: number\nfirst\n% for n in 0 to top\n% include \"part\" with n = n\n% end\nlast"

  whole = outcome(template, "top = 3", parts)
  expect whole.starts_with("first\n") and whole.ends_with("\nlast\n")

  report = outcome(template, "top = 4", parts)
  expect report.starts_with(
    "address 4 is outside 10.0.0.0/30, whose addresses are 0 to 3\n  at part:"
  )
  expect report.contains("\n      n = 4\n  included from main.fw:4: ")
}

// One template in a chain of includes.
data Link { blank_lines: Int where 0 <= it <= 3, is_in_loop: Bool, is_in_else: Bool }

test "a mistake is traced through every include, and through no finished one" (chain: List<Link>) {
  var parts: List<(Text, Text)> = [("fine", "text")], trace = ""
  for depth, link in chain {
    var lines: List<Text> = ["% param n: number", `% include "fine"`], steps = ""
    lines.grow_by(link.blank_lines, "")
    if link.is_in_loop {
      lines.push("% for turn in [7]")
      steps = "\n  in the loop at {depth}:{lines.size}: % for turn in [7]\n      turn = 7"
    }

    if link.is_in_else { lines.append(["% if false", "% else"]) }
    include = "% include \"{depth + 1}\" with n = n + 1"
    lines.push(include)
    trace = "\n  included from {depth}:{lines.size}: {include}\n      n = {depth + 5}{steps}{trace}"
    if link.is_in_else { lines.push("% end") }
    if link.is_in_loop { lines.push("% end") }
    parts.push(("{depth}", lines.join("\n")))
  }

  parts.push(("{chain.size}", "% param n: number\n\{\{ 10.0.0.0/30.address(n) }}"))
  expect outcome(`% include "0" with n = 4`, parts: parts) == """
    address {chain.size + 4} is outside 10.0.0.0/30, whose addresses are 0 to 3
      at {chain.size}:2: \{\{ 10.0.0.0/30.address(n) }}
          n = {chain.size + 4}{trace}
      included from main.fw:1: % include "0" with n = 4
          n = 4
    """
}

test "a report has every value involved, however many there are" {
  numbers = List.filled_by(each(1, 3, 40), n => n)
  arguments = numbers.map(n => "v{n} = {n + 4}")
  include = "% include \"a\" with {arguments.join(", ")}"
  params = numbers.map(n => "% param v{n}: number\n").join("")
  part: Text = "{params}% let ip = 10.0.0.0/30.address({numbers.map(n => "v{n}").join(" + ")})"

  // They're listed once under the calculation, and once under the include.
  listed =
    outcome(include, parts: [("a", part)]).lines().filter_map(line => line.strip_prefix("      "))
  expect listed.join(", ") == (arguments + arguments).join(", ")
}

test "blocks and includes that are only too deep together get a report" {
  nested = "% if true\n".repeat(600) + "?\n" + "% end\n".repeat(600)
  report = outcome(nested.replace("?", `% include "a"`), parts: [("a", nested)])
  expect report == """
    this is nested more than 1000 levels deep
      at a:399: % if true
      included from main.fw:601: % include "a"
    """
}

test "the turn or the line that passes a limit is traced through every include" {
  template = "% for row in [7, 8]\n% include \"a\"\n% end"
  parts: List<(Text, Text)> = [("a", "% for n in 1 to 2\né\{\{ n }}\r\n% end")]
  outer = `
      included from main.fw:2: % include "a"
      in the loop at main.fw:1: % for row in [7, 8]
          row = 8
    `

  expect outcome(template, parts: parts, limits: Limits { turns: 6, bytes: 20 })
    == "é1\r\né2\r\n".repeat(2)
  expect outcome(template, parts: parts, limits: Limits { turns: 5, bytes: 20 }) == """
    this loop passes the limit of 5 turns for a site
      at a:1: % for n in 1 to 2
    {outer}
    """
  expect outcome(template, parts: parts, limits: Limits { turns: 6, bytes: 19 }) == """
    this line passes the limit of 19 bytes for a site
      at a:2: é\{\{ n }}
      in the loop at a:1: % for n in 1 to 2
          n = 2
    {outer}
    """
}

test "a mistake is reported even if its own line is too long" {
  expect outcome(`too long {{ 1 }} {{ 1 / 0 }}`, limits: Limits { bytes: 3 })
    .starts_with("1 / 0 divides by zero")
}

test "a line is never given out with a piece missing" {
  line = each(`{{ "long" }}a`, `a{{ "long" }}`, `long{{ "a" }}`)
  expect outcome(line, limits: Limits { bytes: 3 }).starts_with("this line passes the limit")
}

test "a loop over all the numbers stops at the limit" {
  template = "% for n in -9223372036854775807 - 1 to 9223372036854775807\n% end"
  expect outcome(template, limits: Limits { turns: 100 }).starts_with("this loop passes the limit")
}

// One template in a chain. Its loop includes the next and writes a line, and a mistake may follow.
data Level {
  turns: Int where 0 <= it <= 3,
  is_over_list: Bool,
  width: Int where 1 <= it <= 3,
  has_mistake: Bool,
}

type Levels = List<Level> where it.size <= 4
type Shortfall = Int where 0 <= it <= 40

// Something that an expansion does, with the file and line of it and of each include around it.
data Event { places: List<Text>, turns: Int = 0, text: Text = "", is_mistake: Bool = false }

fn Level.template(self, depth: Int) -> Text {
  items: Text = if @is_over_list { "[{"0, ".repeat(@turns)}]" } else { "1 to {@turns}" }
  """
    % for n in {items}
    % include "{depth + 1}"
    {"é".repeat(@width)}
    % end
    % assert {not @has_mistake}, "mistake"
    """
}

fn events_of(levels: [Level], depth: Int, outer: List<Text>) -> List<Event> {
  level = levels.get(depth) else return []
  var events = List<Event>()
  for _ in 0..level.turns {
    events.push(Event { places: outer + ["{depth}:1"], turns: 1 })
    events.append(events_of(levels, depth + 1, outer + ["{depth}:2"]))
    events.push(Event { places: outer + ["{depth}:3"], text: "é".repeat(level.width) + "\n" })
  }

  events.push(Event { places: outer + ["{depth}:5"], is_mistake: level.has_mistake })
  events
}

// Returns the configuration, or else the places and the message of the first error.
fn modeled(events: [Event], limits: Limits) -> List<Text> {
  var text = "", turns = 0
  for event in events {
    text.add(event.text)
    turns += event.turns
    message: Text = if event.is_mistake {
      "mistake"
    } else if turns > limits.turns {
      "this loop passes the limit of {limits.turns} turns for a site"
    } else if text.size > limits.bytes {
      "this line passes the limit of {limits.bytes} bytes for a site"
    } else {
      continue
    }

    return event.places + [message]
  }

  [if text.is_empty() { empty_report } else { text }]
}

test "limits and mistakes are met just where a plain count says" (
  levels: Levels,
  fewer_turns: Shortfall,
  fewer_bytes: Shortfall,
) {
  var parts: List<(Text, Text)> = [("{levels.size}", "")]
  for depth, level in levels { parts.push(("{depth}", level.template(depth))) }

  events = events_of(levels, 0, ["main.fw:1"])
  limits = Limits {
    turns: max(events.sum(event => event.turns) - each(0, 1, fewer_turns), 0),
    bytes: max(events.sum(event => event.text.size) - each(0, 1, fewer_bytes), 0),
  }

  expect outlined(outcome(`% include "0"`, parts: parts, limits: limits)) == modeled(events, limits)
}

// Cuts a report down to its places, outermost first, and its message.
fn outlined(report: Str) -> List<Text> {
  var outline = List<Text>()
  for part in report.split_text("\n  ") {
    if outline.is_empty() {
      outline.push(part)
    } else if (part.strip_prefix("at ") else part.strip_prefix("included from ")) is some(step) {
      outline.insert(0, step.cut_text(": ").0)
    }
  }

  outline
}

// Between them, these use every directive and most kinds of expression.
const sample_site = `
  lan = 10.4.0.0/16  # é
  vlans = [{id = 2, name = "a\"b"}, {id = -1 + 4 * 2 / 1 % 9, name = "c"}]
  `

const sample_template = `
  % site lan: prefix
  % site vlans: [{id: number, name: text}]
  % for at, vlan in vlans
  % let net = lan.subnet(24, vlan.id)
  % assert not net.overlaps(10.9.0.0/16) or at >= 9, "é"
  % if vlans[at].name == "c"
  %% {{ if true then net.last - 1 else 10.4.0.1.within(lan) }}
  % else if false
  % else
  % for n in 1 to 2
  é {{{ [n, net].join(", ") }}}
  % end
  % end
  % end
  `

expect outcome(sample_template, sample_site)
  == "é \{1, 10.4.2.0/24}\né \{2, 10.4.2.0/24}\n% 10.4.7.254\n"

// Spaces of every width, and marks that have none, such as the byte-order mark of a joined file.
const blanks =
  " \t\u{c}\u{a0}\u{2003}\u{2009}\u{202f}\u{3000}\u{ad}\u{200b}\u{200e}\u{2060}\u{feff}"

test "no indentation changes what a line does, and text keeps its own" {
  indent = "{each(blanks.char_list())}{each(blanks.char_list())}"
  expect outcome(indented(sample_template, indent), sample_site)
    == indented(outcome(sample_template, sample_site), indent)
}

fn indented(text: Str, indent: Str) -> Text {
  text.lines().map(line => "{indent}{line}\n").join("")
}

test "however a line ends, the next one is never silently lost" {
  ending = each("\n", "\r\n", "\r\r\n", "\r")
  line = each(0..sample_template.lines().size)
  text = each(
    outcome(commented(sample_template, line, "% # note{ending}"), sample_site),
    outcome(sample_template, commented(sample_site.replace("}, ", "},\n"), line, "# note{ending}")),
  )

  expect text == outcome(sample_template, sample_site)
    or (ending == "\r" and text.starts_with("a line has to end in LF or CR LF"))
}

// Puts the comment before one of the lines, or after the last.
fn commented(text: Str, position: Int, comment: Str) -> Text {
  var lines = text.lines().map(line => "{line}\n")
  lines.insert(min(position, lines.size), comment)
  lines.join("")
}

// Replaces one character, or cuts the text there.
fn damaged(text: Str, position: u16, replacement: Char?) -> Text {
  var result = ""
  for at, char in text.char_list() {
    result.push_char(
      if at == Int(position) % text.char_count() { replacement else break } else { char }
    )
  }

  result
}

test "damaged input gives a configuration or a report, and never a crash" (
  position: u16,
  replacement: Char?,
) {
  text = each(
    outcome(damaged(sample_template, position, replacement), sample_site),
    outcome(sample_template, damaged(sample_site, position, replacement)),
  )

  expect is_whole_or_traced(text)
}

test "no cut or stray symbol crashes it, wherever it is" {
  replacement: Char? = each<Char?>(none, '\n', '"', '{', '.', '0', 'é')
  for position in 0..sample_template.char_count() {
    expect is_whole_or_traced(
      outcome(damaged(sample_template, u16(position), replacement), sample_site)
    )
  }

  for position in 0..sample_site.char_count() {
    expect is_whole_or_traced(
      outcome(sample_template, damaged(sample_site, u16(position), replacement))
    )
  }
}

fn is_whole_or_traced(text: Str) -> Bool {
  text == empty_report or text.ends_with("\n") or text.contains("\n  at ")
}
