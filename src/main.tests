// These tests run the real main on a simulated machine.
import server/scenarios { CommandResult, run_command, start_command, write_file }

const main_template = `
  % site lan: prefix
  first line
  allow {{ lan.subnet(24, 2) }}
  `

const oslo_configuration = "first line\nallow 10.4.2.0/24\n"

const tiny_report = """
  fwx: site tiny: subnet 2 is outside 10.9.0.0/23, whose /24 subnets are 0 to 1
    at t/main.fw:3: allow \{\{ lan.subnet(24, 2) }}
        lan = 10.9.0.0/23

  """

fn with_tool(scene: fn()) {
  scenarios.run(
    main,
    autostart: false,
    files: [
      ("t/main.fw", main_template),
      ("s/oslo.site", "lan = 10.4.0.0/16"),
      ("s/lima.site", "lan = 10.5.0.0/16"),
      ("s/tiny.site", "lan = 10.9.0.0/23"),
    ],
    scene,
  )
}

test "print gives a whole configuration, or none of it" with scenarios {
  with_tool(() => {
    expect run_command("print t/main.fw s/oslo.site")
      == CommandResult { stdout: oslo_configuration }
    expect run_command("print t/main.fw s/tiny.site")
      == CommandResult { exit_code: 1, stderr: tiny_report }
  })
}

test "check reports every site that has an error" with scenarios {
  with_tool(() => {
    expect run_command("check t/main.fw s/oslo.site s/lima.site") == CommandResult {}

    missing = "fwx: site gone: s/gone.site: no such file or folder\n"
    expect run_command("check t/main.fw s/tiny.site s/oslo.site s/gone.site")
      == CommandResult { exit_code: 1, stderr: "{tiny_report}{missing}fwx: 2 of 3 sites failed\n" }
  })
}

test "a site doesn't see the variables of the one before it" with scenarios {
  with_tool(() => {
    write_file("s/empty.site", "")
    outcome = run_command("check t/main.fw s/oslo.site s/empty.site")
    expect outcome.stderr.starts_with("fwx: site empty: s/empty.site doesn't define `lan`")
  })
}

test "a broken template is reported once" with scenarios {
  with_tool(() => {
    write_file("t/main.fw", "% let")
    report = """
      fwx: expected a name here
        at t/main.fw:1: % let
      fwx: no site gets output from a broken template

      """

    expect run_command("check t/main.fw s/oslo.site s/lima.site")
      == CommandResult { exit_code: 1, stderr: report }
  })
}

test "includes are found from the main template's folder" with scenarios {
  with_tool(() => {
    write_file("t/top.fw", `% include "parts/a.fw"`)
    write_file("t/parts/a.fw", "\n% include \"main.fw\"")
    expect run_command("print t/top.fw s/oslo.site")
      == CommandResult { stdout: "\n{oslo_configuration}" }

    trail = `
        included from t/parts/a.fw:2: % include "main.fw"
        included from t/top.fw:1: % include "parts/a.fw"

      `

    expect run_command("print t/top.fw s/tiny.site")
      == CommandResult { exit_code: 1, stderr: tiny_report + trail }
  })
}

test "an include can't leave that folder, or come back under another name" with scenarios {
  bad_path = "an include's path starts in the main template's folder, and has no `.` or `..`"
  (name, message) = each(
    ("../s/oslo.site", bad_path),
    ("/s/oslo.site", bad_path),
    ("./top.fw", bad_path),
    ("", bad_path),
    ("top.fw", "this include leads back to itself: top.fw -> top.fw"),
    ("gone.fw", "t/gone.fw: no such file or folder"),
  )

  with_tool(() => {
    write_file("t/top.fw", "% include \"{name}\"")
    outcome = run_command("print t/top.fw s/oslo.site")
    expect outcome.exit_code == 1 and outcome.stdout == ""
    expect outcome.stderr.starts_with("fwx: {message}\n  at t/top.fw:1:")
  })
}

test "a wrong command line exits with 2" with scenarios {
  with_tool(() => {
    expect run_command("check t/main.fw").exit_code == 2
    expect run_command("print t/main.fw s/oslo.site s/lima.site").exit_code == 2
    expect run_command("--help").stdout.contains("usage")
  })
}

test "output that can't be delivered exits with 3" with scenarios {
  with_tool(() => {
    process = start_command("print t/main.fw s/oslo.site")
    process.close_output()
    expect process.wait_for_exit(1m) == 3
  })
}
