// The fwx command, which gives out each site's configuration, or else reports its error.
import cli
import io
import ./expansion
import ./includes
import ./inputs { Loaded, read_templates, site_name }
import ./outputs
import ./peers { Peers }
import ./problems { Problem }
import ./refusals { Refusal }
import ./renderer
import ./rosters

// Expands a firewall configuration template with each site's variables.
type Command =
  | print(template: cli.File, site: cli.File, Options)  // print one site's configuration
  | write(template: cli.File, sites: SiteFiles, Write)  // save each site's as FOLDER/SITE.conf
  // report every site's errors, and write nothing
  | check(template: cli.File, sites: SiteFiles, Options)

type SiteFiles = List<cli.File> where it.size > 0

data Options {
  fleet: cli.File?,  // the folder of all the site files, for templates that have `% peers`
}

data Write {
  out: cli.File,     // where to save the configurations
  fleet: cli.File?,  // the folder of all the site files, for templates that have `% peers`
}

Command is cli.Cli
Options is cli.Cli { fleet as "--fleet FOLDER" }
Write is cli.Cli { out as "-o --out FOLDER", fleet as "--fleet FOLDER" }

// If sites fail in different ways, the command exits with the highest of their codes.
const exit_mistake: u8 = 1
const exit_usage: u8 = 2
const exit_output_lost: u8 = 3

// All that's ever saved or printed is the whole text of an expansion that has just succeeded.
claim before io.save(_, saved, _) { last renderer.render returned text and saved == text.bytes }

claim before io.write_stdout(printed) {
  last renderer.render returned text and printed == text.bytes
}

// And it's never blank.
claim before io.save(_, saved, _) { not expansion.is_blank(saved) }
claim before io.write_stdout(printed) { not expansion.is_blank(printed) }

claim never uses files except [files.read, io.make_folders, io.save]
claim never uses Stdout except [io.write_stdout, cli.read, cli.report]

// Every expansion goes through the function that reports its error.
claim never uses renderer.render except [expand_site]

fn main() -> u8 {
  // A script that checks the exit code never deploys after an error.
  claim if result == 0 { nothing_failed() and templates_were_sound() }

  // Nor after a site that it named was skipped.
  claim after cli.read<Command> returned :write(_, named, _) {
    result != 0 or every site in named { write_site(site: site) called }
  }

  claim after cli.read<Command> returned :check(_, named, _) {
    result != 0 or every site in named { expand_site(site: site) called }
  }

  // `write` and `check` only take site files that would be refused in the template's place.
  claim after cli.read<Command> returned :write(_, named, _) {
    takes_only_site_files(named, result)
  }

  claim after cli.read<Command> returned :check(_, named, _) {
    takes_only_site_files(named, result)
  }

  // All sites see one reading of the fleet.
  claim rosters.Roster.read.calls.size <= 1

  command = cli.read<Command>("fwx") catch e { return cli.report(e) }
  match command {
    :print(template, site, options) => print_site(load(template, [site], options.fleet), site)
    :write(template, sites, options) => {
      inputs.check_site_suffixes(sites)
      write_sites(load(template, sites, options.fleet), sites, options.out.path())
    }
    :check(template, sites, options) => {
      inputs.check_site_suffixes(sites)
      check_sites(load(template, sites, options.fleet), sites)
    }
  } catch e {
    match e {
      Problem(problem) => {
        complain(problem.report())
        complain("no site gets output from a broken template")
        exit_mistake
      }
      Refusal(refusal) => {
        complain(refusal.message)
        exit_usage
      }
    }
  }
}

spec fn nothing_failed() -> Bool {
  inputs.load_site never failed
    and renderer.render never failed
    and io.save never failed
    and io.write_stdout never failed
}

spec fn templates_were_sound() -> Bool {
  inputs.read_templates never failed and includes.link never failed
}

spec fn takes_only_site_files(named: [cli.File], exit_code: u8) -> Bool {
  (every site in named { site.text().ends_with(".site") })
    or (exit_code == 2 and io.read_text never called and io.make_folders never called)
}

// The sites are only checked against the fleet, so what's loaded doesn't depend on which are named.
fn load(template: cli.File, sites: [cli.File], fleet_folder: cli.File?) -> Loaded {
  claim if succeeds { nothing_failed() and templates_were_sound() }
  claim if succeeds and fleet_folder is some(folder) {
    result.fleet is some(fleet)
      and last rosters.list(folder) returned roster
      and last rosters.Roster.read(roster, _) returned members
      and identical(fleet.value, members)
  }

  roster = rosters.list(fleet_folder else return read_templates(template).finish())
  for site in sites { roster.check_site(site) }

  reading = read_templates(template)
  roster.check_templates(reading.paths())
  loaded = reading.finish()
  fleet = Frozen.of(roster.read(loaded.template))
  Loaded { ..loaded, fleet, paths: loaded.paths + roster.paths() }
}

fn print_site(loaded: Loaded, site: cli.File) -> u8 {
  configuration = expand_site(loaded, site) else return exit_mistake
  io.write_stdout(configuration) catch e {
    complain("the output is incomplete: {e}")
    return exit_output_lost
  }

  0
}

fn write_sites(loaded: Loaded, sites: [cli.File], folder: Path) -> u8 {
  claim if succeeds and result == 0 { nothing_failed() and io.make_folders never failed }

  // Nothing is saved until both checks have passed, and then one site's error stops no other.
  claim before io.save(_, _, _) {
    outputs.check_names(sites) returned _ and outputs.check_inputs_are_kept returned _
  }

  claim if succeeds and io.make_folders never failed {
    every site in sites { write_site(site: site) called }
  }

  outputs.check_names(sites)
  outputs.check_inputs_are_kept(folder, loaded.paths, sites)
  io.make_folders(folder) catch e {
    complain("nothing was saved: {e.unquoted()}")
    return exit_output_lost
  }

  var codes = List<u8>()
  for site in sites {
    invariant nothing_failed() or any code in codes { code != 0 }

    codes.push(write_site(loaded, site, folder))
  }

  summarize(codes)
}

fn write_site(loaded: Loaded, site: cli.File, folder: Path) -> u8 {
  // A site's file gets that site's configuration, and success means that it was saved.
  claim before io.save(target, saved, _) {
    target.bytes == outputs.path_for(folder, site).bytes
      and last inputs.load_site(site, _) returned variables
      and last renderer.render(_, variables, _, _) returned text
      and saved == text.bytes
  }

  claim (result == 0) == io.save returned _
  claim after renderer.render returned _ { io.save called }

  path = outputs.path_for(folder, site)
  shown = outputs.shown_path_for(folder, site)
  configuration = expand_site(loaded, site) else {
    // If the disk can't say whether there's an old file, it's safer to warn.
    if io.exists(path) catch _ { true } {
      complain("site {site_name(site)}: {shown} wasn't updated, and may be out of date")
    }

    return exit_mistake
  }

  io.save(path, configuration) catch e {
    complain("site {site_name(site)}: couldn't save {io.Error { ..e, path: shown }.unquoted()}")
    return exit_output_lost
  }

  0
}

fn check_sites(loaded: Loaded, sites: [cli.File]) -> u8 {
  claim if result == 0 { nothing_failed() }
  claim every site in sites { expand_site(site: site) called }

  var codes = List<u8>()
  for site in sites {
    invariant nothing_failed() or any code in codes { code != 0 }

    codes.push(if expand_site(loaded, site) is none { exit_mistake } else { 0 })
  }

  summarize(codes)
}

// Returns the site's whole configuration, or reports its error and returns none.
fn expand_site(loaded: Loaded, site: cli.File) -> Text? {
  // A site of the fleet reads no file again, and sees the fleet from its own place in it.
  claim if loaded.fleet is not none { io.read_text never called }
  claim before renderer.render(_, _, peers, _) {
    if loaded.fleet is some(fleet) {
      peers is some(known) and identical(known.fleet, fleet) and known.own_name == site_name(site)
    } else {
      peers is none
    }
  }

  // No site gets one past either limit.
  claim after renderer.render(_, variables, peers, _) returned text {
    text.size <= 100_000_000
      and expansion.of(loaded.template, expansion.given(variables, peers), []) is some(whole)
      and whole.turns <= 10_000_000
  }

  claim after renderer.render failed Problem(problem) {
    any io.print_error(printed) returned _ {
      printed == "fwx: site {site_name(site)}: {problem.report()}"
    }
  }

  peers = loaded.fleet.map(fleet => Peers { fleet, own_name: site_name(site) })
  renderer.render(
    loaded.template,
    inputs.load_site(site, loaded.fleet),
    peers,
  ) catch Problem(problem) {
    complain("site {site_name(site)}: {problem.report()}")
    none
  }
}

// Takes each site's exit code, and returns the command's.
fn summarize(codes: [u8]) -> u8 {
  claim every code in codes { code <= result }

  failed = codes.count(code => code != 0)
  if failed > 0 {
    complain("{failed} of {codes.size.with_noun("site", "sites")} failed")
  }

  codes.max() else 0
}

fn complain(message: Str) { io.print_error("fwx: {message}") }
