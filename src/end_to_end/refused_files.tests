// The files that the command won't take as a template or a site, and where it looks for includes.
import server/scenarios { CommandResult, read_file, run_command, write_file }
import ../main {
  commands, expect_refused, oslo_configuration, three_sites, tiny_report, with_files,
}

test "leaving out the template is a wrong command line" with scenarios {
  command = each("write -o o", "check", "print")
  with_files(three_sites, () => {
    write_file("o/oslo.conf", "earlier")
    report = "fwx: s/lima.site is a site file, but the template has to come first\n"
    expect run_command("{command} s/lima.site s/oslo.site")
      == CommandResult { exit_code: 2, stderr: report }
    expect read_file("o/oslo.conf") == "earlier"
  })
}

fn misnamed_report(file: Str) -> Text {
  "fwx: {file} isn't a site file, since its name doesn't end in .site\n"
}

test "a site file of another name can't pass for the template" with scenarios {
  with_files(three_sites, () => {
    write_file("a.vars", "lan = 10.4.0.0/16\n")
    write_file("b.vars", "lan = 10.5.0.0/16\n")
    expect run_command("write a.vars b.vars --out out")
      == CommandResult { exit_code: 2, stderr: misnamed_report("b.vars") }
    expect read_file("out/b.vars.conf") is none
  })
}

test "write and check name the first misnamed site, before they read anything" with scenarios {
  command = each("write -o o", "check")
  template = each("t/main.fw", "t/gone.fw", "s/lima.site")
  name = each("b", "b.SITE", "b.Site", "b.site.bak", "bsite", "b.site/c")
  sites = each("{name} c.vars s/oslo.site", "s/oslo.site s/gone.site {name}")
  with_files(three_sites, () => {
    write_file(name, "lan = 10.6.0.0/16")
    expect run_command("{command} {template} {sites}")
      == CommandResult { exit_code: 2, stderr: misnamed_report(name) }
    expect not scenarios.main_host().edit_disk(disk => disk.is_folder("o"))
  })
}

test "print takes a site file of any name" with scenarios {
  with_files(three_sites, () => {
    write_file("oslo.vars", "lan = 10.4.0.0/16")
    expect run_command("print t/main.fw oslo.vars") == CommandResult { stdout: oslo_configuration }
  })
}

const operands: List<Text> = ["", "t/main.fw", "s/oslo.site", "s/lima.site", "s/new.site"]

test "with files left out or in any order, a site only gets its own configuration" with scenarios {
  files = [each(operands), each(operands), each(operands)].filter(file => file != "").join(" ")
  with_files(three_sites, () => {
    write_file("s/new.site", "")
    write_file("o/oslo.conf", oslo_configuration)
    _ = run_command("write -o o {files}")
    expect read_file("o/oslo.conf") == oslo_configuration
    expect read_file("o/new.conf") is none
  })
}

const site_refusal = "is named as a site file, so it can't be included"

test "a site file can't be included, and the report shows nothing from it" with scenarios {
  part = `
    % if false
    % include "b.site"
    % end
    % include "b.site"

    `

  files: List<(Text, Text)> = [
    ("main.fw", "hello\n% include \"vpn.fw\"\n"),
    ("vpn.fw", part),
    ("a.site", "x = 1\n"),
    ("b.site", each(`psk = "hunter2"`, `psk = "{{hunter2"`)),
  ]

  with_files(files, () => {
    report = """
      fwx: b.site {site_refusal}
        at vpn.fw:2: % include "b.site"
        included from main.fw:2: % include "vpn.fw"
      fwx: no site gets output from a broken template

      """

    expect_refused("a.site", report)
    expect run_command("write main.fw a.site b.site -o o")
      == CommandResult { exit_code: 1, stderr: report }
    expect read_file("o/b.conf") is none
  })
}

test "an include is taken for a site file by the end of its name alone" with scenarios {
  name = each("acl.site.fw", "b.SITE", "bsite", "old.site/b.fw")
  with_files([("main.fw", "% include \"{name}\""), (name, "x = 1\n"), ("a.site", "")], () => {
    expect run_command("print main.fw a.site") == CommandResult { stdout: "x = 1\n" }

    refused = each("a.site", "gone.site", ".site", "./a.site", "../a.site")
    write_file("main.fw", "% include \"{refused}\"")
    expect_refused("a.site", "fwx: {refused} {site_refusal}\n  at main.fw:1: ")
  })
}

test "includes are found from the main template's folder" with scenarios {
  with_files(three_sites, () => {
    write_file("t/top.fw", `% include "parts/a.fw"`)
    write_file("t/parts/a.fw", "\n% include \"main.fw\"")
    expect run_command("print t/top.fw s/oslo.site")
      == CommandResult { stdout: "\n{oslo_configuration}" }

    trail = `
        included from t/parts/a.fw:2: % include "main.fw"
        included from t/top.fw:1: % include "parts/a.fw"

      `

    expect run_command("print t/top.fw s/tiny.site")
      == CommandResult { exit_code: 1, stderr: tiny_report + trail }
  })
}

test "an include can't leave the template's folder, or come back under another name"
    with scenarios {
  bad_path = "an include's path starts in the main template's folder, and has no `.` or `..`"
  (name, message) = each(
    ("../s/oslo.site", "../s/oslo.site {site_refusal}"),
    ("/s/oslo.site", "/s/oslo.site {site_refusal}"),
    ("../t/main.fw", bad_path),
    ("/t/main.fw", bad_path),
    ("./top.fw", bad_path),
    ("", bad_path),
    ("top.fw", "this include leads back to itself: top.fw -> top.fw"),
    ("gone.fw", "t/gone.fw: no such file or folder"),
  )

  with_files(three_sites, () => {
    write_file("t/top.fw", "% include \"{name}\"")
    outcome = run_command("print t/top.fw s/oslo.site")
    expect outcome.exit_code == 1 and outcome.stdout == ""
    expect outcome.stderr.starts_with("fwx: {message}\n  at t/top.fw:1:")
  })
}

test "a circle of includes is refused, even in a branch that no site takes" with scenarios {
  files: List<(Text, Text)> = [
    ("main.fw", "hello\n% include \"a.fw\"\n"),
    ("a.fw", `% include "b.fw"`),
    ("b.fw", "% if false\n% include \"a.fw\"\n% end\n"),
    ("a.site", ""),
  ]

  with_files(files, () => {
    expect_refused("a.site", "fwx: this include leads back to itself: a.fw -> b.fw -> a.fw\n")
  })
}

test "a file that can't be read is named as the command line or the include has it" with scenarios {
  with_files([("main.fw", `% include "gone.fw"`), ("f/a.site", "")], () => {
    expect_refused("f/a.site", "fwx: gone.fw: no such file or folder\n  at main.fw:1: ")

    write_file("main.fw", "hello")
    write_file("f/a.site", [u8(0xff)])
    expect_refused("./f/a.site", "fwx: site a: ./f/a.site: it isn't UTF-8 text\n")
    expect_refused("./f/a.site --fleet f/", "fwx: site a: f//a.site: it isn't UTF-8 text\n")
  })
}

test "a template can't give out one of the fleet's files" with scenarios {
  command = each(commands)
  with_files(three_sites, () => {
    write_file("top.fw", `% include "s/lima.site"`)
    report = "fwx: s/lima.site is in the fleet, so it can't be a template\n"
    expect run_command("{command} top.fw s/oslo.site --fleet s")
      == CommandResult { exit_code: 2, stderr: report }
  })
}

test "including a file of the fleet exits with 2, whatever it holds" with scenarios {
  files: List<(Text, Text)> = [
    ("main.fw", "hello\n% include \"f/b.site\"\n"),
    ("f/a.site", "x = 1\n"),
    ("f/b.site", each(`psk = "hunter2"`, `psk = "{{hunter2"`)),
    ("g/a.site", "x = 1\n"),
  ]

  with_files(files, () => {
    report = "fwx: f/b.site is in the fleet, so it can't be a template\n"
    expect_refused("f/a.site --fleet f", report, exit_code: 2)
    expect_refused("g/a.site --fleet g", "fwx: f/b.site {site_refusal}\n")
  })
}

test "including a site file that only shares a name with the fleet's exits with 1" with scenarios {
  files: List<(Text, Text)> = [
    ("main.fw", "hello\n% include \"old/a.site\"\n"),
    ("old/a.site", `psk = "hunter2"`),
    ("f/a.site", ""),
  ]

  with_files(files, () => {
    expect_refused("f/a.site --fleet f", "fwx: old/a.site {site_refusal}\n")
  })
}

const nul_refusal = "it has a NUL byte, so it may be damaged"

test "a template that a crash has filled with NULs replaces no configuration" with scenarios {
  name = each("main.fw", "rules.fw")
  with_files([("main.fw", "hello\n% include \"rules.fw\"\n"), ("a.site", "x = 1\n")], () => {
    write_file(name, "\0".repeat(4096))
    trail = if name == "main.fw" { "" } else { "  at main.fw:2: % include \"rules.fw\"\n" }
    expect_refused("a.site", "fwx: {name}: {nul_refusal}\n{trail}fwx: no site gets output")

    write_file("main.fw", "hello\n% include \"rules.fw\"\n")
    write_file("rules.fw", "")
    expect run_command("print main.fw a.site") == CommandResult { stdout: "hello\n" }
  })
}

test "a site file with a NUL in a comment fails that site, and those that need it" with scenarios {
  template = `
    % peers o: [{lan: prefix}]
    % for p in o
    route {{ p.lan }}
    % end

    `

  files: List<(Text, Text)> = [
    ("main.fw", template),
    ("f/a.site", "share lan = 10.4.0.0/16\n"),
    ("f/lima.site", "share lan = 10.5.0.0/16\n# the rest is lo{"\0".repeat(16)}"),
  ]

  with_files(files, () => {
    expect_refused("f/lima.site", "fwx: site lima: f/lima.site: {nul_refusal}\n")
    expect_refused("f/a.site --fleet f", "fwx: site a: peer lima: f/lima.site: {nul_refusal}\n")
  })
}

const sound_template = `
  % site key: text
  key {{ key }} {{ "q" }}
  % # note
  % include "vpn.fw"

  `

const sound_part = `
  % peers o: [{key: text}]
  % if false
  never
  % end
  peer {{ o[0].key }}

  `

// Between them, these have plain text, holes, directives, quotes and comments.
const sound_files: List<(Text, Text)> = [
  ("main.fw", sound_template),
  ("vpn.fw", sound_part),
  ("f/a.site", "key = \"north\"  # note\n"),
  ("f/b.site", "share key = \"south\"\nunused = \"x\"\n# note"),
]

test "a NUL anywhere in any file is refused just as a byte that isn't UTF-8 is" (position: u8)
    with scenarios {
  (name, text) = each(sound_files)
  at = Int(position) % (text.size + 1)
  command = "{each(commands)} main.fw f/a.site --fleet f"
  with_files(sound_files, () => {
    expect run_command("write main.fw f/a.site --fleet f -o o") == CommandResult {}

    write_file(name, concat([text.bytes[..at], [u8(0xff)], text.bytes[at..]]))
    model = run_command(command)
    stderr = model.stderr.replace("it isn't UTF-8 text", nul_refusal)
    expect stderr.contains("{name}: {nul_refusal}")

    write_file(name, "{text[..at]}\0{text[at..]}")
    expect run_command(command) == CommandResult { exit_code: 1, stderr }
    expect read_file("o/a.conf") == "key north q\npeer south\n"
  })
}
