// README.md's examples, run through the real main.
import server/scenarios { CommandResult, read_file, run_command, write_file }
import ./calculations { plan }
import ../main { with_files }

const example = embed "../../example/"
const readme: Str = embed "../../README.md"

const both_sites = "example/sites/oslo.site example/sites/lima.site"

fn write_example() {
  for (name, contents) in example { write_file("example/{name}", contents) }
}

fn is_in_readme(text: Str) -> Bool {
  readme.contains(text.lines().map(line => "    {line}\n").join(""))
}

// Runs a command that README.md shows.
fn run_shown(command: Str) -> CommandResult {
  expect is_in_readme("tmp/fwx {command}")
  run_command(command)
}

test "the first example gives what the README says" with scenarios {
  with_files([], () => {
    write_example()
    for name in ["example/start/guest.fw", "example/start/oslo.site"] {
      expect read_file(name) is some(text) and is_in_readme(text)
    }

    printed = run_shown("print example/start/guest.fw example/start/oslo.site")
    expect printed.stdout.lines().size == 4 and is_in_readme(printed.stdout)
    expect run_shown("write example/start/guest.fw {both_sites} --out tmp/configs")
      == CommandResult {}
    expect read_file("tmp/configs/oslo.conf") == printed.stdout
    expect read_file("tmp/configs/lima.conf") is not none
  })
}

test "the example with a mistake gives what the README says" with scenarios {
  with_files([], () => {
    write_example()
    outcome = run_command("write example/templates/main.fw {both_sites} --out configs")
    expect run_shown("check example/templates/main.fw {both_sites}") == outcome
    expect outcome.exit_code == 1 and outcome.stderr.starts_with("fwx: site lima: subnet 20")
    expect is_in_readme(outcome.stderr)
    expect read_file("configs/lima.conf") is none
    expect read_file("configs/oslo.conf") == `
      hostname fw-oslo
      ip name-server 10.4.0.10 9.9.9.9
      !
      ip access-list extended staff
       permit ip 10.4.2.0 0.0.0.255 any
      interface Vlan2
       ip address 10.4.2.1 255.255.255.0
       ip access-group staff in
      !
      ip access-list extended guest
       deny ip any 10.4.0.0 0.0.255.255
       permit ip 10.4.20.0 0.0.0.255 any
      interface Vlan20
       ip address 10.4.20.1 255.255.255.0
       ip access-group guest in

      `
  })
}

test "the example of a mesh gives what the README says" with scenarios {
  with_files([], () => {
    write_example()
    for name in ["example/mesh/vpn.fw", "example/mesh/offices/oslo.site"] {
      expect read_file(name) is some(text) and is_in_readme(text)
    }

    sound = run_shown(
      "print example/mesh/vpn.fw example/mesh/offices/oslo.site --fleet example/mesh/offices"
    )
    expect sound.stdout.lines().size == 2 and is_in_readme(sound.stdout)

    write_file(
      "example/mesh/offices/rio.site",
      "share gateway = 198.51.100.9\nshare lan = 10.4.128.0/20",
    )
    site = each("oslo", "rio")
    outcome = run_command(
      "print example/mesh/vpn.fw example/mesh/offices/{site}.site --fleet example/mesh/offices"
    )
    expect outcome.exit_code == 1 and outcome.stdout == ""
    for part in ["the LANs overlap", "10.4.0.0/16", "10.4.128.0/20"] {
      expect outcome.stderr.contains(part)
    }
  })
}

expect is_in_readme(plan)
