import ./includes
import ./problems { Source }
import ./renderer

// Returns oslo's configuration in a fleet with these others, or else the report of its error.
fn outcome(template: Str, others: [(Text, Text)], parts: [(Text, Text)] = []) -> Text {
  linked = includes.link_files([("main.fw", template)] + parts)
  files = ([("oslo", "others = [\{id = 0}]")] + others).sorted_by(file => file.0[..])
  fleet = Fleet(files.map(((name, text)) => {
    Member(name, :parsed(sites.parse(Source("{name}.site", text))), linked.declared_peers())
  }))

  peers = Peers { fleet: Frozen.of(fleet), own_name: "oslo" }
  renderer.render(linked, fleet.site("oslo"), peers) catch Problem(problem) { problem.report() }
}

test "a fleet of one has no peers, whatever is declared" {
  expect outcome("% peers site: [\{site: number, lan: prefix}]\n\{\{ site.size }}", []) == "0\n"
}

test "a peer's address keeps its parent" {
  template = "% peers others: [\{hosts: [\{ip: address}]}]\n\{\{ others[0].hosts[0].ip + 1 }}"
  expect outcome(template, [("rio", `share hosts = [{ip = 10.6.0.0/24.last}]`)])
    .starts_with("10.6.0.255 + 1 is outside 10.6.0.0/24")
}

test "a template sees only the fields that it declares" {
  template = "% peers others: [\{v: \{id: number}}]\n\{\{ others }}"
  expect outcome(template, [("rio", "share v = \{id = 1, key = 2}\nshare w = 3")])
    .starts_with(`can't print the list [{v = {id = 1}}]`)
}

test "a field that a peer doesn't define isn't taken from another site" {
  expect outcome(`% peers others: [{id: number}]`, [("lima", "share id = 1"), ("rio", "")])
    == "peer rio: rio.site doesn't share `id`\n  at main.fw:1: % peers others: [\{id: number}]"
}

test "`site` is the peer's name, as one line of text" {
  template = "% peers others: [\{site: text}]\n\{\{ others[0].site }}"
  expect outcome(template, [("são paulo", `site = "private"`)]) == "são paulo\n"
  expect outcome(template.replace("text", "number"), [("rio", "site = 1")]).starts_with(
    `peer rio: site must be a number, but it's the text "rio", from the name of rio.site`
  )

  name = each("rio\nallow all", "rio\rallow all")
  expect outcome(template, [(name, "")])
    .starts_with("peer {name}: the name of {name}.site has a line break")
}

test "each template gets the peers as it declares them, and only if it's reached" {
  parts: List<(Text, Text)> = [
    ("own", "% site others: [\{id: number}]\n\{\{ others[0].id }}"),
    ("id", "% peers others: [\{id: number}]\n\{\{ others[0].id }}"),
    ("ip", "% peers others: [\{ip: address}]\n\{\{ others[0].ip }}"),
    ("wrong", `% peers others: [{ip: prefix}]`),
  ]

  template = `
    % include "own"
    % include "id"
    % include "ip"
    % include "own"
    % if ?
    %   include "wrong"
    % end
    `

  others: List<(Text, Text)> = [("rio", "share id = 7\nshare ip = 10.6.0.1")]
  expect outcome(template.replace("?", "false"), others, parts) == "0\n7\n10.6.0.1\n0\n"
  expect outcome(template.replace("?", "true"), others, parts)
    .starts_with("peer rio: ip must be a prefix")
}

// The ways for a site not to reach an include.
table Detour | template: Str {
  in_if      | "% if false\n?\n% end"
  in_else    | "% if true\n% else\n?\n% end"
  no_numbers | "% for n in 1 to 0\n?\n% end"
  no_items   | "% for n in []\n?\n% end"
  after_stop | "% assert false, \"spoke\"\n?"
}

// Work for each pair of sites, or each site and template, runs far past a test's time.
test "a site pays nothing for the templates that it doesn't reach" {
  detour = each(Detour.all)
  (template_count, declaration) = each(
    (1, `% peers others: [{site: text}]`),
    (1, `% peers others: [{id: number}]`),
    (10_000, "% site id: number"),
  )

  parts = List.filled_by<(Text, Text)>(template_count, n => ("{n}", declaration))
  lines = parts.map(part => "% include \"{part.0}\"").join("\n")
  template = "spoke\n{detour.template.replace("?", lines)}"
  linked = includes.link_files([("main.fw", template)] + parts)
  site = sites.parse(Source("spoke.site", "share id = 1"))
  declared = linked.declared_peers()
  fleet =
    Frozen.of(Fleet(List.filled_by(60_000, n => Member(n.zero_pad(5), :parsed(site), declared))))
  for member in fleet.members {
    peers = Peers { fleet, own_name: member.name }
    text = renderer.render(linked, site, peers) catch Problem(problem) { "{problem.message}\n" }
    expect text == "spoke\n"
  }
}
