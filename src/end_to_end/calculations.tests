// Calculations, from the files to the configuration or the report.
import server/scenarios { CommandResult, run_command, write_file }
import ../main { expect_refused, with_files }

test "loops and branches calculate with subnets, addresses and numbers" with scenarios {
  template = `
    % site lan: prefix
    % for at, n in 2 to lan.subnet_count(22)
    %   let net = lan.subnet(22, n - 1)
    %   if at == 0
    first {{ net.first }} {{ net.wildcard }}
    %   else if net.contains(10.4.9.9)
    hit {{ net.last - 1 }}
    %   else
    other {{ net.address(256).as_prefix }}
    %   end
    % end
    % for n in 4 to 1
    never
    % end
    {{ -7 / 2 }} {{ -7 % 3 }} {{ 10.4.0.255.within(lan) + 1 }}
    `

  with_files([("main.fw", template), ("oslo.site", "lan = 10.4.0.0/20\n")], () => {
    expect run_command("print main.fw oslo.site") == CommandResult {
      stdout: "first 10.4.4.0 0.0.3.255\nhit 10.4.11.254\nother 10.4.13.0/32\n-4 2 10.4.1.0\n",
    }
  })
}

test "an address that leaves its parent is traced through every include" with scenarios {
  template = `
    % site lan: prefix
    hostname oslo
    % include "vlan.fw" with net = lan.subnet(24, 2)
    `

  vlan = `
    % param net: prefix
    % include "pool.fw" with top = net.last
    `

  pool = `
    % param top: address
    pool {{ top + 1 }}
    `

  with_files([("main.fw", template), ("vlan.fw", vlan), ("pool.fw", pool)], () => {
    write_file("oslo.site", "lan = 10.4.0.0/16\n")
    report = `
      fwx: site oslo: 10.4.2.255 + 1 is outside 10.4.2.0/24 (10.4.2.0 to 10.4.2.255)
        at pool.fw:2: pool {{ top + 1 }}
            top = 10.4.2.255
        included from vlan.fw:2: % include "pool.fw" with top = net.last
            top = 10.4.2.255
        included from main.fw:3: % include "vlan.fw" with net = lan.subnet(24, 2)
            net = 10.4.2.0/24

      `

    expect run_command("print main.fw oslo.site") == CommandResult { exit_code: 1, stderr: report }
  })
}

pub const plan = `
  lan = 10.4.0.0/16
  staff = lan.subnet(22, 0)   # 10.4.0.0/22
  voice = staff.next(24)      # 10.4.4.0/24
  mgmt = voice.next(26)       # 10.4.5.0/26
  guest = mgmt.next(23)       # 10.4.6.0/23
  `

test "a plan of mixed sizes leaves its gaps, and reserves nothing" with scenarios {
  template = `
    % site staff: prefix
    % site voice: prefix
    % site mgmt: prefix
    % site guest: prefix
    {{ staff }} {{ voice }} {{ mgmt }} {{ guest }}
    spare {{ guest.next(26) }}
    again {{ staff.next(24) }}
    `

  with_files([("main.fw", template), ("oslo.site", plan)], () => {
    nets = "10.4.0.0/22 10.4.4.0/24 10.4.5.0/26 10.4.6.0/23"
    expect run_command("print main.fw oslo.site")
      == CommandResult { stdout: "{nets}\nspare 10.4.8.0/26\nagain 10.4.4.0/24\n" }
  })
}

test "`.next` gives a prefix like any other, and `next` is still a name" with scenarios {
  template = `
    % site lan: prefix
    % site next: {next: number}
    % let staff = lan.subnet(22, 0)
    % let net = staff.next(next.next)
    {{ net }} {{ net.address(1) }} {{ net.last }} {{ net.netmask }} {{ net.subnet(27, 3) }}
    {{ net == 10.4.4.0/25 }} {{ net == lan.subnet(25, 8) }}
    {{ [10.4.4.0/25].contains(net) }} {{ net.overlaps(staff) }}
    `

  site = "lan = 10.4.0.0/16\nnext = \{next = 25}\n"
  with_files([("main.fw", template), ("oslo.site", site)], () => {
    parts = "10.4.4.0/25 10.4.4.1 10.4.4.127 255.255.255.128 10.4.4.96/27"
    expect run_command("print main.fw oslo.site")
      == CommandResult { stdout: "{parts}\ntrue true\ntrue false\n" }
  })
}

test "a prefix keeps its parent through a list, a record and an include" with scenarios {
  template = `
    % site vlans: [{name: text, net: prefix}]
    % for vlan in vlans
    %   include "vlan.fw" with name = vlan.name, net = vlan.net
    % end
    `

  part = `
    % param name: text
    % param net: prefix
    vlan {{ name }} {{ net }} link {{ net.next(30) }}
    `

  vlans = `
    staff = lan.subnet(23, 1)
    vlans = [
      {name = "staff", net = staff},
      {name = "voice", net = staff.next(25).next(24)},
    ]
    `

  with_files([("main.fw", template), ("vlan.fw", part)], () => {
    write_file("oslo.site", "lan = 10.4.0.0/16\n{vlans}")
    expect run_command("print main.fw oslo.site") == CommandResult {
      stdout: "vlan staff 10.4.2.0/23 link 10.4.4.0/30\nvlan voice 10.4.5.0/24 link 10.4.6.0/30\n",
    }

    report = `
      fwx: site full: the next /30 after 10.5.3.0/24 is outside 10.5.0.0/22
        at vlan.fw:3: vlan {{ name }} {{ net }} link {{ net.next(30) }}
            net = 10.5.3.0/24
        included from main.fw:3: %   include "vlan.fw" with name = vlan.name, net = vlan.net
            name = "voice"
            net = 10.5.3.0/24
        in the loop at main.fw:2: % for vlan in vlans
            vlan = {name = "voice", net = 10.5.3.0/24}

      `

    write_file("full.site", "lan = 10.5.0.0/22\n{vlans.replace("(23, 1)", "(23, 0)")}")
    expect run_command("print main.fw full.site") == CommandResult { exit_code: 1, stderr: report }
  })
}

test "a shared prefix is held to its owner's parent" with scenarios {
  template = `
    % site voice: prefix
    % peers others: [{site: text, voice: prefix}]
    % for p in others
    permit {{ voice }} to {{ p.site }} {{ p.voice }} {{ p.voice.next(26) }}
    % end
    `

  oslo = "lan = 10.4.0.0/16\nshare voice = lan.subnet(22, 0).next(24)\n"
  voice = "share voice = lan.subnet(25, 2).next(24)\n"
  with_files([("vpn.fw", template), ("sites/oslo.site", oslo)], () => {
    write_file("sites/lima.site", "lan = 10.5.0.0/20\n{voice}")
    expect run_command("print vpn.fw sites/oslo.site --fleet sites")
      == CommandResult { stdout: "permit 10.4.4.0/24 to lima 10.5.2.0/24 10.5.3.0/26\n" }

    write_file("sites/lima.site", "lan = 10.5.0.0/23\n{voice.replace("(25, 2)", "(25, 0)")}")
    outcome = run_command("print vpn.fw sites/oslo.site --fleet sites")
    expect outcome.exit_code == 1 and outcome.stdout == ""
    expect outcome.stderr.starts_with(
      "fwx: site oslo: the next /26 after 10.5.1.0/24 is outside 10.5.0.0/23\n"
    )
  })
}

test "a wrong `.next` is reported like any other mistake in a calculation" with scenarios {
  part = `
    % param staff: prefix
    % param length: number
    voice {{ staff.next(length) }}

    `

  template = `
    % site lan: prefix
    % site voice_length: number
    first
    % include "voice.fw" with staff = lan.subnet(22, 0), length = voice_length
    `

  site = "lan = 10.4.0.0/16\nvoice_length = 33\n"
  with_files([("main.fw", template), ("voice.fw", part), ("oslo.site", site)], () => {
    report = `
      fwx: site oslo: the next /33 after 10.4.0.0/22 isn't a prefix, whose length is from 0 to 32
        at voice.fw:3: voice {{ staff.next(length) }}
            staff = 10.4.0.0/22
            length = 33
        included from main.fw:4: % include "voice.fw" with staff = lan.subnet(22, 0), length = voice_length
            staff = 10.4.0.0/22
            length = 33

      `

    expect run_command("print main.fw oslo.site") == CommandResult { exit_code: 1, stderr: report }

    of_an_address = `
      % site lan: prefix
      voice {{ lan.address(10).next(24) }}

      `

    write_file("main.fw", of_an_address)
    outcome = run_command("print main.fw oslo.site")
    expect outcome.exit_code == 1 and outcome.stdout == ""
    expect outcome.stderr.contains("`.next` must be a prefix, but it's the address 10.4.0.10\n")
  })
}

const range_advice = "looks like a range. Put a range in quotes, or spaces around a subtraction"

test "a range of ports in a site file is refused" with scenarios {
  template = `
    % site ports: [number]
    permit {{ ports.join(",") }}

    `

  files: List<(Text, Text)> = [("main.fw", template), ("a.site", "ports = [22, 8000-8080]\n")]

  with_files(files, () => {
    expect_refused(
      "a.site",
      "fwx: site a: 8000-8080 {range_advice}\n  at a.site:1: ports = [22, 8000-8080]\n",
    )
  })
}

test "a range of addresses is refused, even in a branch that no site takes" with scenarios {
  line = `pool {{ 10.4.0.10-10.4.0.20 }}`
  template = """
    % site dhcp: bool
    hello
    % if dhcp
    {line}
    % end

    """

  with_files([("main.fw", template), ("a.site", "dhcp = false\n")], () => {
    expect_refused("a.site", "fwx: 10.4.0.10-10.4.0.20 {range_advice}\n  at main.fw:4: {line}\n")
  })
}

test "a `-` that isn't a range subtracts, or is just text" with scenarios {
  template = `
    % site n: number
    % site n2: number
    % site web: text
    % site lan: prefix
    % # ports 8000-8080
    {{ 8080 - 8000 }} {{ 8080 -8000 }} {{ n-1 }} {{ n2-1 }} {{ 10-n }} {{ lan.size-2 }}
    {{ lan.address(10)-1 }} {{ 10.4.0.20 - 10.4.0.10 }}
    permit 8000-8080 {{ web }} {{ "1-2" }} {{ 5 }}-{{ 6 }}
    `

  site = "n = 4  # not 4-5\nn2 = 7\nweb = \"9000-9090\"\nlan = 10.4.0.0/24\n"
  with_files([("main.fw", template), ("a.site", site)], () => {
    expect run_command("print main.fw a.site") == CommandResult {
      stdout: "80 80 3 6 6 254\n10.4.0.9 10\npermit 8000-8080 9000-9090 1-2 5-6\n",
    }
  })
}
