// Which sites are in a fleet, and what each gets whichever others are named.
import server/scenarios { CommandResult, read_file, run_command, write_file }
import ../main { commands, oslo_configuration, three_sites, with_files }

test "a site of the fleet may be named by any path" with scenarios {
  site = each("s/oslo.site", "./s//oslo.site", "t/../s/oslo.site")
  folder = each("s", "s/", "./t/../s/.")
  with_files(three_sites, () => {
    expect run_command("print t/main.fw {site} --fleet {folder}")
      == CommandResult { stdout: oslo_configuration }
  })
}

test "only the sites on the command line are expanded" with scenarios {
  with_files(three_sites, () => {
    write_file("s/broken.site", "lan =")
    expect run_command("write t/main.fw s/oslo.site --fleet s -o o") == CommandResult {}
    expect read_file("o/oslo.conf") == oslo_configuration and read_file("o/lima.conf") is none
    expect run_command("check t/main.fw s/broken.site s/oslo.site s/tiny.site --fleet s")
      == run_command("check t/main.fw s/broken.site s/oslo.site s/tiny.site")
  })
}

test "a wrong fleet exits with 2, and gives no output" with scenarios {
  command = each(commands)
  template = each("t/main.fw", "t/gone.fw")
  (arguments, message) = each(
    ("s/oslo.site --fleet gone", "can't list the fleet: gone: no such file or folder"),
    ("s/oslo.site --fleet t/main.fw", "can't list the fleet: t/main.fw: it isn't a folder"),
    ("d/oslo.site --fleet s", "d/oslo.site isn't the fleet's file, which is s/oslo.site"),
    ("gone/oslo.site --fleet s", "gone/oslo.site isn't the fleet's file, which is s/oslo.site"),
    ("s/gone.site --fleet s", "s/gone.site isn't in the fleet, since s has no site gone"),
    ("s/.old.site --fleet s", "s/.old.site isn't in the fleet, since s has no site .old"),
    ("d/oslo.site --fleet d/", "d/RIO.site and d/rio.site are both the site rio"),
  )

  with_files(three_sites, () => {
    for name in ["s/.old", "d/oslo", "d/rio", "d/RIO"] {
      write_file("{name}.site", "lan = 10.4.0.0/16")
    }

    expect run_command("{command} {template} {arguments}")
      == CommandResult { exit_code: 2, stderr: "fwx: {message}\n" }
    expect not scenarios.main_host().edit_disk(disk => disk.is_folder("o"))
  })
}

test "one site from outside the fleet stops every site" with scenarios {
  with_files(three_sites, () => {
    write_file("d/lima.site", "lan = 10.5.0.0/16")
    expect run_command("write t/main.fw s/oslo.site d/lima.site --fleet s -o o").exit_code == 2
    expect read_file("o/oslo.conf") is none
  })
}

// In byte order, which isn't that of their files' names, or that of a dictionary.
const office_names: List<Text> = ["Zug", "rio", "rio-2", "rio.a", "évora"]

type Offer = shared | private | wrong_type | broken_file

// An office with no `offer` isn't in the fleet. Those that are named go in order of `rank`.
data Office { offer: Offer?, has_vpn: Bool, rank: u8? }

fn Office.file(self, id: Int) -> Text {
  last_line = match @offer {
    some(:shared) | none => "share id = key - 100"
    some(:private) => "id = key"
    some(:wrong_type) => "share id = key.text"
    some(:broken_file) => "share id = key - 100\nlater = key / 0"
  }

  "vpn = {@has_vpn}\nkey = {100 + id}\n{last_line}"
}

// Returns an office's configuration, or none if it fails. Which others are named doesn't matter.
fn modeled(offices: [Office], own: Int) -> Text? {
  if offices[own].offer == :broken_file { return none }

  var text = "key {100 + own}\n"
  for id, office in offices {
    if id == own or office.offer is none or not offices[own].has_vpn { continue }
    if office.offer != :shared { return none }
    text.add("{office_names[id]} {id}\n")
  }

  text
}

fn check_against_model(offices: [Office]) {
  template = `
    % site vpn: bool
    % site key: number
    key {{ key }}
    % if vpn
    % include "vpn.fw"
    % end
    `

  peer_list = `
    % peers all: [{site: text, id: number}]
    % for p in all
    {{ p.site }} {{ p.id }}
    % end
    `

  files: List<(Text, Text)> = [("main.fw", template), ("vpn.fw", peer_list)]

  with_files(files, () => {
    var named = List<Int>()
    for id, office in offices {
      if office.offer is none { continue }
      write_file("s/{office_names[id]}.site", office.file(id))
      if office.rank is not none { named.push(id) }
    }

    named.sort_by(id => offices[id].rank else 0)
    paths = named.map(id => "s/{office_names[id]}.site")
    written = run_command("write main.fw {paths.join(" ")} --fleet s -o o")
    has_error = named.any(id => modeled(offices, id) is none)
    expect written.exit_code == if named.is_empty() { 2 } else if has_error { 1 } else { 0 }

    for id, office in offices {
      if office.offer is none { continue }
      wanted = modeled(offices, id)
      printed = run_command("print main.fw s/{office_names[id]}.site --fleet s")
      expect printed.stdout == (wanted else "")
        and printed.exit_code == if wanted is none { 1 } else { 0 }
      expect read_file("o/{office_names[id]}.conf") == if named.has(id) { wanted } else { none }
    }
  })
}

test "a site gets what a plain model says, whichever others are named, in any order" (
  offices: [Office; 5],
) with scenarios {
  check_against_model(offices)
}

test "every site of a sound fleet gets what a plain model says" (ranks: [u8?; 5]) with scenarios {
  check_against_model(ranks.map(rank => Office { offer: :shared, has_vpn: true, rank }))
}
