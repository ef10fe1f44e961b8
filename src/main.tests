// These tests run the real main on a simulated machine. Those in end_to_end/ do too, a file for
// each subject, and share the setup here.
import server/scenarios { CommandResult, read_file, run_command, start_command, write_file }

const main_template = `
  % site lan: prefix
  first line
  allow {{ lan.subnet(24, 2) }}
  `

pub const oslo_configuration = "first line\nallow 10.4.2.0/24\n"

pub const tiny_report = """
  fwx: site tiny: subnet 2 is outside 10.9.0.0/23, whose /24 subnets are 0 to 1
    at t/main.fw:3: allow \{\{ lan.subnet(24, 2) }}
        lan = 10.9.0.0/23

  """

// The third site's LAN is too small for the template.
pub const three_sites: List<(Text, Text)> = [
  ("t/main.fw", main_template),
  ("s/oslo.site", "lan = 10.4.0.0/16"),
  ("s/lima.site", "lan = 10.5.0.0/16"),
  ("s/tiny.site", "lan = 10.9.0.0/23"),
]

pub fn with_files(files: [(Text, Text)], scene: fn()) {
  scenarios.run(main, autostart: false, files: files.map(file => (file.0[..], file.1.bytes)), scene)
}

pub const commands: List<Text> = ["print", "check", "write -o o"]

// Runs each command on main.fw, and expects this report, no output, and a.site's old file kept.
pub fn expect_refused(sites: Str, report: Str, exit_code: u8 = 1) {
  write_file("o/a.conf", "earlier")
  for command in commands {
    outcome = run_command("{command} main.fw {sites}")
    expect outcome.exit_code == exit_code and outcome.stdout == ""
    expect outcome.stderr.starts_with(report)
  }

  expect read_file("o/a.conf") == "earlier"
}

test "print gives a whole configuration, or none of it" with scenarios {
  with_files(three_sites, () => {
    expect run_command("print t/main.fw s/oslo.site")
      == CommandResult { stdout: oslo_configuration }
    expect run_command("print t/main.fw s/tiny.site")
      == CommandResult { exit_code: 1, stderr: tiny_report }
  })
}

test "a byte-order mark is dropped, and each line keeps its own ending" with scenarios {
  template = [
    "\u{feff}% site ports: [number]",
    "%% banner 100%",
    `  % include "lib/rule.fw" with ports = ports + [443]`,
    `{{ "{{" }} end`,
  ].join("\r\n")

  rule = `
    % param ports: [number]
    tcp dport {{{ ports.join(", ") }}} accept # {{ ports.size }} ports

    `

  site = "\u{feff}ports = [\r\n  22,  # ssh\r\n  80,\r\n]\r\n"
  with_files([("main.fw", template), ("lib/rule.fw", rule), ("oslo.site", site)], () => {
    expect run_command("print main.fw oslo.site") == CommandResult {
      stdout: "% banner 100%\r\ntcp dport \{22, 80, 443} accept # 3 ports\n\{\{ end\n",
    }
  })
}

test "check reports every site that has an error" with scenarios {
  with_files(three_sites, () => {
    expect run_command("check t/main.fw s/oslo.site s/lima.site") == CommandResult {}

    missing = "fwx: site gone: s/gone.site: no such file or folder\n"
    expect run_command("check t/main.fw s/tiny.site s/oslo.site s/gone.site")
      == CommandResult { exit_code: 1, stderr: "{tiny_report}{missing}fwx: 2 of 3 sites failed\n" }
  })
}

test "a site doesn't see the variables of the one before it" with scenarios {
  with_files(three_sites, () => {
    write_file("s/empty.site", "")
    outcome = run_command("check t/main.fw s/oslo.site s/empty.site")
    expect outcome.stderr.starts_with("fwx: site empty: s/empty.site doesn't define `lan`")
  })
}

test "the exit code shows an error, wherever its site comes" with scenarios {
  command = each("check", "write -o o")
  sites = each("s/tiny.site s/oslo.site s/lima.site", "s/oslo.site s/lima.site s/tiny.site")
  with_files(three_sites, () => {
    expect run_command("{command} t/main.fw {sites}")
      == CommandResult { exit_code: 1, stderr: "{tiny_report}fwx: 1 of 3 sites failed\n" }
  })
}

test "a broken template is reported once" with scenarios {
  with_files(three_sites, () => {
    write_file("t/main.fw", "% let")
    report = """
      fwx: expected a name here
        at t/main.fw:1: % let
      fwx: no site gets output from a broken template

      """

    expect run_command("check t/main.fw s/oslo.site s/lima.site")
      == CommandResult { exit_code: 1, stderr: report }
  })
}

test "a wrong command line exits with 2" with scenarios {
  with_files(three_sites, () => {
    expect run_command("check t/main.fw").exit_code == 2
    expect run_command("print t/main.fw s/oslo.site s/lima.site").exit_code == 2
    expect run_command("--help").stdout.contains("usage")
  })
}

test "output that can't be delivered exits with 3" with scenarios {
  with_files(three_sites, () => {
    process = start_command("print t/main.fw s/oslo.site")
    process.close_output()
    expect process.wait_for_exit(1m) == 3
  })
}
