// What `write` saves, and what it leaves as it was.
import server/scenarios {
  CommandResult, check_all_or_nothing, check_concurrent, read_file, run_command, write_file,
}
import ../main { oslo_configuration, three_sites, tiny_report, with_files }

test "write saves each good site, and nothing for one with an error" with scenarios {
  with_files(three_sites, () => {
    expect run_command("write t/main.fw s/oslo.site s/tiny.site s/lima.site --out o/new")
      == CommandResult { exit_code: 1, stderr: "{tiny_report}fwx: 1 of 3 sites failed\n" }
    expect read_file("o/new/oslo.conf") == oslo_configuration
    expect read_file("o/new/lima.conf") == "first line\nallow 10.5.2.0/24\n"
    expect read_file("o/new/tiny.conf") is none
  })
}

test "a site with an error keeps its earlier file, with a warning" with scenarios {
  with_files(three_sites, () => {
    write_file("o/tiny.conf", "earlier")
    write_file("o/oslo.conf", "earlier")
    warning = "fwx: site tiny: o/tiny.conf wasn't updated, and may be out of date\n"
    expect run_command("write t/main.fw s/tiny.site s/oslo.site -o o/")
      == CommandResult { exit_code: 1, stderr: "{tiny_report}{warning}fwx: 1 of 2 sites failed\n" }
    expect read_file("o/tiny.conf") == "earlier"
    expect read_file("o/oslo.conf") == oslo_configuration
  })
}

fn empty_report(site: Str) -> Text {
  "fwx: site {site}: the configuration from t/main.fw is empty\n"
}

test "an emptied template is each site's error" with scenarios {
  with_files(three_sites, () => {
    write_file("t/main.fw", "")
    write_file("o/oslo.conf", "earlier")
    expect run_command("print t/main.fw s/oslo.site")
      == CommandResult { exit_code: 1, stderr: empty_report("oslo") }

    reports = empty_report("lima") + empty_report("oslo")
    warning = "fwx: site oslo: o/oslo.conf wasn't updated, and may be out of date\n"
    expect run_command("check t/main.fw s/lima.site s/oslo.site")
      == CommandResult { exit_code: 1, stderr: "{reports}fwx: 2 of 2 sites failed\n" }
    expect run_command("write t/main.fw s/lima.site s/oslo.site -o o")
      == CommandResult { exit_code: 1, stderr: "{reports}{warning}fwx: 2 of 2 sites failed\n" }
    expect read_file("o/oslo.conf") == "earlier"
    expect read_file("o/lima.conf") is none
  })
}

test "a site with only a blank line keeps its file, and the others get theirs" with scenarios {
  with_files(three_sites, () => {
    write_file(
      "t/main.fw",
      `
        % site hostname: text
        % site live: bool
        % if live
        hostname {{ hostname }}
        % end
        {{ "" }}
        `,
    )
    write_file("s/lima.site", "hostname = \"fw-lima\"\nlive = false\n")
    write_file("s/oslo.site", "hostname = \"fw-oslo\"\nlive = true\n")
    write_file("o/lima.conf", "hostname fw-lima\n")
    outcome = run_command("write t/main.fw s/lima.site s/oslo.site --out o")
    expect outcome.exit_code == 1 and outcome.stdout == ""
    expect outcome.stderr.starts_with(empty_report("lima"))
    expect read_file("o/lima.conf") == "hostname fw-lima\n"
    expect read_file("o/oslo.conf") == "hostname fw-oslo\n\n"
  })
}

test "two sites can't share an output file" with scenarios {
  name = each("oslo", "Oslo")
  with_files(three_sites, () => {
    write_file("b/{name}.site", "lan = 10.6.0.0/16")
    report = "fwx: s/oslo.site and b/{name}.site are both the site {name}, so nothing was saved\n"
    expect run_command("write t/main.fw s/oslo.site b/{name}.site -o o")
      == CommandResult { exit_code: 2, stderr: report }
    expect read_file("o/oslo.conf") is none
  })
}

test "an output never replaces an input" with scenarios {
  files = each("t/oslo.conf s/oslo.site", "t/top.fw s/oslo.site")
  with_files(three_sites, () => {
    write_file("t/top.fw", `% include "oslo.conf"`)
    write_file("t/oslo.conf", "# mine")
    report = "fwx: t/oslo.conf is a template or a site file, so nothing was saved\n"
    expect run_command("write {files} -o t") == CommandResult { exit_code: 2, stderr: report }
    expect read_file("t/oslo.conf") == "# mine"
  })
}

test "a file that can't be saved doesn't stop the others" with scenarios {
  with_files(three_sites, () => {
    write_file("o/oslo.conf/in the way", "")
    outcome = run_command("write t/main.fw s/oslo.site s/tiny.site s/lima.site -o o")
    expect outcome.exit_code == 3
    expect outcome.stderr.starts_with("fwx: site oslo: couldn't save o/oslo.conf: ")
    expect read_file("o/lima.conf") is not none
    expect run_command("write t/main.fw s/oslo.site -o s/lima.site").exit_code == 3
  })
}

test "after a crash or a failing disk, a configuration is the old one or the new" with scenarios {
  with_files(three_sites, () => {
    expect run_command("write t/main.fw s/oslo.site -o o") == CommandResult {}
    write_file("t/next.fw", "another configuration\n".repeat(500))
    check_all_or_nothing("write t/next.fw s/oslo.site -o o")
  })
}

test "two runs at once leave one of their configurations" with scenarios {
  with_files(three_sites, () => {
    write_file("t/next.fw", "another configuration")
    check_concurrent("write t/main.fw s/oslo.site -o o", "write t/next.fw s/oslo.site -o o")
  })
}
