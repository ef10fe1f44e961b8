// The fwx command. It reads templates and site files, and gives out each site's configuration.
import cli
import io
import ./problems { Problem, Source }
import ./renderer
import ./sites
import ./templates { Template }

// Expands a firewall configuration template with each site's variables.
type Command =
  | print(template: cli.File, site: cli.File)    // print one site's configuration
  | check(template: cli.File, sites: SiteFiles)  // report every site's errors, and write nothing

type SiteFiles = List<cli.File> where it.size > 0

Command is cli.Cli

const exit_mistake: u8 = 1
const exit_output_lost: u8 = 3

fn main() -> u8 {
  command = cli.read<Command>("fwx") catch e { return cli.report(e) }
  match command {
    :print(template, site) => print_site(load_template(template), site)
    :check(template, site_files) => check_sites(load_template(template), site_files)
  } catch Problem(problem) {
    io.print_error("fwx: {problem.report()}\nfwx: no site gets output from a broken template")
    exit_mistake
  }
}

fn print_site(template: Template, file: cli.File) -> u8 {
  configuration = expand_site(template, file) else return exit_mistake
  io.write_stdout(configuration) catch e {
    return io.report(exit_output_lost, "fwx: the output is incomplete: {e}")
  }

  0
}

fn check_sites(template: Template, files: [cli.File]) -> u8 {
  failed = files.count(file => expand_site(template, file) is none)
  if failed == 0 { return 0 }
  io.report(exit_mistake, "fwx: {failed} of {files.size} sites failed")
}

// Returns the site's whole configuration, or reports its error and returns none.
fn expand_site(template: Template, file: cli.File) -> Text? {
  renderer.render(template, sites.parse(read_source(file))) catch Problem(problem) {
    io.print_error("fwx: site {sites.name_of(file.text())}: {problem.report()}")
    none
  }
}

fn load_template(file: cli.File) -> Template { templates.parse(read_source(file)) }

fn read_source(file: cli.File) -> Source {
  text = io.read_text(file.path()) catch e { fail Problem { message: e.unquoted(), trace: [] } }
  Source(file.text(), text)
}
