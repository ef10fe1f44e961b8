// What a site sees of its peers, and what it's told when one is at fault.
import system
import server/scenarios { CommandResult, read_file, run_command, write_file }
import ../main { expect_refused, with_files }

const tunnels = `
  % peers others: [{site: text, lan: prefix, gateway: address}]
  % for n, p in others
  tunnel {{ n }} {{ p.site }} {{ p.lan }} via {{ p.gateway + 1 }}
  % end
  `

const mesh_template = `
  % site lan: prefix
  % site share: number
  local {{ lan }} share {{ share }}
  % include "vpn.fw"

  `

const rio_site = `
  wan = 198.51.100.8/30
  share lan = 10.6.0.0/16
  share gateway = wan.address(1)
  share extra = [1, 2]

  `

const mesh: List<(Text, Text)> = [
  ("main.fw", mesh_template),
  ("vpn.fw", tunnels),
  ("sites/oslo.site", "share lan = 10.4.0.0/16\nshare gateway = lan.address(1)\nshare = 3\n"),
  ("sites/rio-2.site", "share lan = 10.7.0.0/16\nshare gateway = lan.first\n"),
  ("sites/rio.site", rio_site),
  (
    "sites/Zug.site",
    "share lan =\n  (10.0.0.0/8).subnet(16, 9)\nshare gateway = 10.9.0.5.within(lan)\n",
  ),
  ("sites/.oslo.site", "not a site\n"),
  ("sites/notes.txt", "not a site\n"),
  ("sites/old/bonn.site", "not a site\n"),
  ("sites/folder.site/bonn.site", "not a site\n"),
]

test "a site sees every other site of the fleet, in byte order of name" with scenarios {
  with_files(mesh, () => {
    configuration = """
      local 10.4.0.0/16 share 3
      tunnel 0 Zug 10.9.0.0/16 via 10.9.0.6
      tunnel 1 rio 10.6.0.0/16 via 198.51.100.10
      tunnel 2 rio-2 10.7.0.0/16 via 10.7.0.1

      """

    expect run_command("print main.fw ./sites/oslo.site --fleet sites/")
      == CommandResult { stdout: configuration }
  })
}

test "a template that has peers needs a fleet" with scenarios {
  with_files(mesh, () => {
    report = """
      fwx: site oslo: this template needs the other sites, so give their folder with --fleet
        at vpn.fw:1: {tunnels.lines()[0]}
        included from main.fw:4: % include "vpn.fw"

      """

    expect run_command("print main.fw sites/oslo.site")
      == CommandResult { exit_code: 1, stderr: report }
  })
}

test "a peer's error only fails the sites that reach their peers" with scenarios {
  template = `
    % site lan: prefix
    % site vpn: bool
    local {{ lan }}
    % if vpn
    % include "vpn.fw"
    % end

    `

  routes = `
    % peers others: [{lan: prefix}]
    % for p in others
    route {{ p.lan }}
    % end

    `

  files: List<(Text, Text)> = [
    ("main.fw", template),
    ("vpn.fw", routes),
    ("sites/kiosk.site", "share lan = 10.9.0.0/24\nvpn = false\n"),
    ("sites/oslo.site", "share lan = 10.4.0.0/16\nvpn = true\n"),
    ("sites/lima.site", "share lan = 10.5.0.0/20\nguest = lan.subnet(24, 20)\nvpn = true\n"),
    ("out/oslo.conf", "earlier oslo\n"),
  ]

  with_files(files, () => {
    report = `
      fwx: site oslo: peer lima: subnet 20 is outside 10.5.0.0/20, whose /24 subnets are 0 to 15
        at vpn.fw:1: % peers others: [{lan: prefix}]
        because of sites/lima.site:2: guest = lan.subnet(24, 20)
            lan = 10.5.0.0/20
        included from main.fw:5: % include "vpn.fw"
      fwx: site oslo: out/oslo.conf wasn't updated, and may be out of date
      fwx: 1 of 2 sites failed

      `

    expect run_command("write main.fw sites/kiosk.site sites/oslo.site --fleet sites --out out")
      == CommandResult { exit_code: 1, stderr: report }
    expect read_file("out/kiosk.conf") == "local 10.9.0.0/24\n"
    expect read_file("out/oslo.conf") == "earlier oslo\n"
    expect run_command("check main.fw sites/kiosk.site") == CommandResult {}
  })
}

test "a peer's private variable isn't given out, or quoted" with scenarios {
  template = `
    % peers others: [{password: text}]
    % for p in others
    key {{ p.password }}
    % end

    `

  files: List<(Text, Text)> = [
    ("main.fw", template),
    ("sites/oslo.site", `share password = "north"`),
    ("sites/lima.site", `password = "south"`),
  ]

  with_files(files, () => {
    report = """
      fwx: site oslo: peer lima: sites/lima.site doesn't share `password`, which is private at sites/lima.site:1
        at main.fw:1: % peers others: [\{password: text}]

      """

    expect run_command("print main.fw sites/oslo.site --fleet sites")
      == CommandResult { exit_code: 1, stderr: report }

    // A site needn't share what it asks of the others.
    expect run_command("print main.fw sites/lima.site --fleet sites")
      == CommandResult { stdout: "key north\n" }
  })
}

test "the first peer at fault is the one that's reported" with scenarios {
  template = `
    % peers others: [{lan: prefix}]
    peers {{ others.size }}

    `

  files: List<(Text, Text)> = [
    ("main.fw", template),
    ("sites/oslo.site", "share lan = 10.4.0.0/16\n"),
    ("sites/rio.site", "share lan = 10.6.0.1\n"),
    ("sites/lima-2.site", "a syntax error"),
    ("sites/lima.site", "# An address, where a prefix belongs.\n\nshare lan = 10.5.0.1\n"),
  ]

  with_files(files, () => {
    report = `
      fwx: site oslo: peer lima: lan must be a prefix, but it's the address 10.5.0.1
        at main.fw:1: % peers others: [{lan: prefix}]
        defined at sites/lima.site:3: share lan = 10.5.0.1
      fwx: 1 of 1 site failed

      `

    expect run_command("check main.fw sites/oslo.site --fleet sites")
      == CommandResult { exit_code: 1, stderr: report }
  })
}

test "a peer whose file can't be read isn't left out" with scenarios {
  with_files(mesh, () => {
    write_file("sites/bonn.site", [u8(0xff)])
    outcome = run_command("print main.fw sites/oslo.site --fleet sites")
    expect outcome.exit_code == 1 and outcome.stdout == ""
    expect outcome.stderr.starts_with("fwx: site oslo: peer bonn: sites/bonn.site: ")
  })
}

test "a peer whose own expansion fails is still listed, and fails nobody else" with scenarios {
  template = `
    % site lan: prefix
    % peers others: [{site: text, lan: prefix}]
    % for p in others
    % assert not lan.overlaps(p.lan), "the LANs overlap"
    route {{ p.lan }}
    % end
    `

  files: List<(Text, Text)> = [
    ("main.fw", template),
    ("sites/lima.site", "share lan = 10.5.0.0/16\n"),
    ("sites/oslo.site", "share lan = 10.4.0.0/16\n"),
    ("sites/rio.site", "share lan = 10.4.128.0/20\n"),
  ]

  command = each("check", "write -o o")
  with_files(files, () => {
    outcome = run_command("{command} main.fw sites/oslo.site sites/lima.site --fleet sites")
    expect outcome.exit_code == 1 and outcome.stdout == ""
    expect outcome.stderr.starts_with("fwx: site oslo: the LANs overlap\n")
    expect outcome.stderr.contains("10.4.128.0/20")
    expect outcome.stderr.ends_with("fwx: 1 of 2 sites failed\n")
    expect command == "check"
      or read_file("o/lima.conf") == "route 10.4.0.0/16\nroute 10.4.128.0/20\n"
  })
}

const hub_template = `
  % site hub: bool
  hello
  % if hub
  % include "vpn.fw"
  % end
  % include "acl.fw"

  `

const hub_tunnels = `
  % peers o: [{site: text, gw: address}]
  % for p in o
  tunnel to-{{ p.site }} {{ p.gw }}
  % end

  `

const hub_permits = `
  % peers o: [{gw: address}]
  % for p in o
  permit {{ p.gw }}
  % end

  `

const hub: List<(Text, Text)> = [
  ("main.fw", hub_template),
  ("vpn.fw", hub_tunnels),
  ("acl.fw", hub_permits),
  ("f/a.site", "hub = true\nshare gw = 100.64.0.1\n"),
  ("f/lima.site", "hub = false\nshare gw = 100.64.0.5\n"),
]

// Adds a third site to the hub's fleet, with these bytes for its name.
fn with_spoke(name: [u8], scene: fn()) {
  with_files(hub, () => {
    write_file("f/{system.decode_file_name(name)}.site", "share gw = 100.64.0.6\n")
    scene()
  })
}

test "a peer's name that isn't UTF-8 fails the sites that declare `site`" with scenarios {
  with_spoke(concat(["z", [u8(0xfc)], "rich"]), () => {
    expect_refused("f/a.site --fleet f", "fwx: site a: peer z")
    expect run_command("print main.fw f/a.site --fleet f").stderr
      .contains("rich.site isn't UTF-8\n  at vpn.fw:1: ")
    expect run_command("print main.fw f/lima.site --fleet f")
      == CommandResult { stdout: "hello\npermit 100.64.0.1\npermit 100.64.0.6\n" }
  })
}

test "a peer's name in UTF-8 is given as it is" with scenarios {
  with_spoke("zürich", () => {
    expect run_command("print main.fw f/a.site --fleet f") == CommandResult {
      stdout: """
        hello
        tunnel to-lima 100.64.0.5
        tunnel to-zürich 100.64.0.6
        permit 100.64.0.5
        permit 100.64.0.6

        """,
    }
  })
}

type NamePart = char(Char) | high_byte(u8) | stand_in(u8)
type NameParts = List<NamePart> where it.size <= 3

table NamePart.bytes(self) -> List<u8> {
  :char(char)      => copy "{char}".replace("/", "").replace("\0", "").bytes
  :high_byte(byte) => [byte | 0x80]
  // This is valid UTF-8, but it's also how a listing writes a byte that isn't.
  :stand_in(byte)  => [0xf4, 0x8f, 0xbb, 0x80 + byte % 0x40]
}

test "a peer's name comes through byte for byte, or not at all" (parts: NameParts) with scenarios {
  name = concat(["z", parts.flat_map(part => part.bytes())])
  with_spoke(name, () => {
    outcome = run_command("print main.fw f/a.site --fleet f")
    if name.utf8() is some(text) and not text.has('\n') and not text.has('\r') {
      expect outcome.exit_code == 0 and outcome.stdout.contains("\ntunnel to-{text} 100.64.0.6\n")
    } else {
      expect outcome.exit_code == 1 and outcome.stdout == ""
      expect outcome.stderr.contains("UTF-8") == (name.utf8() is none)
    }
  })
}
