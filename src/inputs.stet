// Reads the templates and site files that the command line names.
import cli
import io
import ./includes { Linked, SiteInclude }
import ./peers { Fleet }
import ./problems { Problem, Source }
import ./refusals { Refusal }
import ./sites { Site, site_suffix }

// All that's read before any site is expanded. `paths` has every file that it came from.
pub data Loaded { template: Linked, fleet: Frozen<Fleet>? = none, paths: List<Path> }

// Only its name tells a site file from a template, since it would pass for one of plain lines.
pub fn check_site_suffixes(files: [cli.File]) {
  claim succeeds == every file in files { file.text().ends_with(".site") }

  for file in files {
    if not file.text().ends_with(site_suffix) {
      fail Refusal {
        message: "{file.text()} isn't a site file, since its name doesn't end in .site",
      }
    }
  }
}

// The main template with its includes, or else the include of a site file that stopped them. That
// isn't a failure yet, since a fleet may have a better reason to refuse the file.
pub type Reading = linked(Loaded) | site_included(Problem, path: Path?)

pub fn read_templates(main: cli.File) -> Reading {
  if main.text().ends_with(site_suffix) {
    fail Refusal { message: "{main.text()} is a site file, but the template has to come first" }
  }

  var paths: List<Path> = [main.path()]
  template = includes.link(
    file_name(main),
    read_source(main.path(), main.text()),
    name => read_include(main, name, edit paths),
  ) catch SiteInclude(include) {
    return :site_included(include.problem, include_path(main, include.name))
  }

  :linked(Loaded { template, paths })
}

// Returns the files that a fleet mustn't have.
pub fn Reading.paths(self) -> List<Path> {
  match self {
    :linked(loaded) => loaded.paths
    :site_included(_, some(path)) => [path]
    :site_included(_, none) => []
  }
}

pub fn Reading.finish(take self) -> Loaded {
  match take self {
    :linked(loaded) => loaded
    :site_included(problem, _) => fail problem
  }
}

fn read_include(main: cli.File, name: Str, edit paths: List<Path>) -> Source {
  path = include_path(main, name) else fail Problem {
    message: "an include's path starts in the main template's folder, and has no `.` or `..`",
  }

  paths.push(path)
  read_source(path, main.text().trim_suffix(file_name(main)) + name, is_include: true)
}

// An include names a file by its path from the main template's folder, which it can't leave. So a
// name means the same file, whichever template includes it.
fn include_path(main: cli.File, name: Str) -> Path? { main.setting().parent_folder().inside(name) }

// A site of the fleet isn't read again, so that it can't differ from what its peers see.
pub fn load_site(file: cli.File, fleet: Frozen<Fleet>?) -> Site {
  claim if succeeds { read_source never failed and sites.parse never failed }

  if fleet is some(known) { return known.site(site_name(file)) }
  sites.parse(read_source(file.path(), file.text()))
}

// A site is named after its file, so sites/oslo.site is oslo.
pub fn site_name(file: cli.File) -> Str { file_name(file).trim_suffix(site_suffix) }

// `shown` is how messages name the file. One that can't be read is named by the path that was
// tried, unless it's an include, whose path may start with a `./` that nobody wrote.
pub fn read_source(path: Path, shown: Str, is_include: Bool = false) -> Source {
  text = io.read_text(path) catch e {
    error = if is_include { io.Error { ..e, path: shown } } else { e }
    fail Problem { message: error.unquoted() }
  }

  if text.has('\0') {
    fail Problem { message: "{shown}: it has a NUL byte, so it may be damaged" }
  }

  Source(shown, text)
}

fn file_name(file: cli.File) -> Str {
  (before, after) = file.text().cut_last('/')
  after else before
}

// Two paths lead to the same file if they have the same one of these.
pub data FileId { device: Int, inode: Int }

// A path that can't be looked up can't be read or saved either, and that's reported when it's
// tried.
pub fn identity(path: Path) -> FileId? {
  stat = try (io.stat(path) catch _ { none })
  FileId { device: stat.device, inode: stat.inode }
}
