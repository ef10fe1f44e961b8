// The fwx command. It reads templates and site files, and gives out each site's configuration.
import cli
import io
import ./includes { Linked, Unreadable }
import ./problems { Problem, Source }
import ./renderer
import ./sites

// Expands a firewall configuration template with each site's variables.
type Command =
  | print(template: cli.File, site: cli.File)    // print one site's configuration
  | check(template: cli.File, sites: SiteFiles)  // report every site's errors, and write nothing

type SiteFiles = List<cli.File> where it.size > 0

Command is cli.Cli

const exit_mistake: u8 = 1
const exit_output_lost: u8 = 3

fn main() -> u8 {
  command = cli.read<Command>("fwx") catch e { return cli.report(e) }
  match command {
    :print(template, site) => print_site(load_template(template), site)
    :check(template, site_files) => check_sites(load_template(template), site_files)
  } catch Problem(problem) {
    io.print_error("fwx: {problem.report()}\nfwx: no site gets output from a broken template")
    exit_mistake
  }
}

fn print_site(template: Linked, file: cli.File) -> u8 {
  configuration = expand_site(template, file) else return exit_mistake
  io.write_stdout(configuration) catch e {
    return io.report(exit_output_lost, "fwx: the output is incomplete: {e}")
  }

  0
}

fn check_sites(template: Linked, files: [cli.File]) -> u8 {
  failed = files.count(file => expand_site(template, file) is none)
  if failed == 0 { return 0 }
  io.report(exit_mistake, "fwx: {failed} of {files.size} sites failed")
}

// Returns the site's whole configuration, or reports its error and returns none.
fn expand_site(template: Linked, file: cli.File) -> Text? {
  renderer.render(template, sites.parse(read_source(file))) catch Problem(problem) {
    io.print_error("fwx: site {site_name(file)}: {problem.report()}")
    none
  }
}

// An include names a file by its path from the main template's folder, which it can't leave. So a
// file has one name, whichever template includes it.
fn load_template(file: cli.File) -> Linked {
  main_name = file_name(file)
  folder = file.setting().parent_folder()
  includes.link(main_name, read_source(file), name => {
    path = folder.inside(name) else fail Unreadable {
      message: "an include's path starts in the main template's folder, and has no `.` or `..`",
    }

    shown = file.text().trim_suffix(main_name) + name
    text = io.read_text(path) catch e {
      fail Unreadable { message: io.Error { ..e, path: shown }.unquoted() }
    }

    Source(shown, text)
  })
}

fn read_source(file: cli.File) -> Source {
  text = io.read_text(file.path()) catch e { fail Problem { message: e.unquoted(), trace: [] } }
  Source(file.text(), text)
}

// A site is named after its file, so sites/oslo.site is oslo.
fn site_name(file: cli.File) -> Str { file_name(file).trim_suffix(".site") }

fn file_name(file: cli.File) -> Str {
  (before, after) = file.text().cut_last('/')
  after else before
}
