// Reads the templates and site files that the command line names.
import cli
import io
import ./includes { Linked, Unreadable }
import ./peers { Fleet }
import ./problems { Problem, Source }
import ./refusals { Refusal }
import ./sites { Site }

// All that's read before any site is expanded. `paths` has every file that it came from.
pub data Loaded { template: Linked, fleet: Frozen<Fleet>? = none, paths: List<Path> }

pub const site_suffix = ".site"

// Only its name tells a site file from a template, since it would pass for one of plain lines.
pub fn check_site_suffixes(files: [cli.File]) {
  for file in files {
    if not file.text().ends_with(site_suffix) {
      fail Refusal {
        message: "{file.text()} isn't a site file, since its name doesn't end in .site",
      }
    }
  }
}

// An include names a file by its path from the main template's folder, which it can't leave. So a
// name means the same file, whichever template includes it.
//
// An include that names a site file is refused unread. `check_refused` gets its path, and may fail
// with a better reason.
pub fn load_template<E>(file: cli.File, check_refused: fn(Path) fails E) -> Loaded {
  if file.text().ends_with(site_suffix) {
    fail Refusal { message: "{file.text()} is a site file, but the template has to come first" }
  }

  main_name = file_name(file)
  folder = file.setting().parent_folder()
  var paths: List<Path> = [file.path()], refused: Path? = none
  template = includes.link(main_name, read_source(file.path(), file.text()), name => {
    if name.ends_with(site_suffix) {
      refused = folder.inside(name)
      fail Unreadable { message: "{name} is named as a site file, so it can't be included" }
    }

    path = folder.inside(name) else fail Unreadable {
      message: "an include's path starts in the main template's folder, and has no `.` or `..`",
    }

    shown = file.text().trim_suffix(main_name) + name
    text = io.read_text(path) catch e {
      fail Unreadable { message: io.Error { ..e, path: shown }.unquoted() }
    }

    paths.push(path)
    undamaged_source(shown, text)
  }) catch Problem(problem) {
    if refused is some(path) { check_refused(path) }
    fail problem
  }

  Loaded { template, paths }
}

// A site of the fleet isn't read again, so that it can't differ from what its peers see.
pub fn load_site(file: cli.File, fleet: Frozen<Fleet>?) -> Site {
  claim if succeeds { read_source never failed and sites.parse never failed }

  if fleet is some(known) { return known.site(site_name(file)) }
  sites.parse(read_source(file.path(), file.text()))
}

// A site is named after its file, so sites/oslo.site is oslo.
pub fn site_name(file: cli.File) -> Str { file_name(file).trim_suffix(site_suffix) }

// `shown` is how messages name the file.
pub fn read_source(path: Path, shown: Str) -> Source {
  text = io.read_text(path) catch e { fail Problem { message: e.unquoted(), trace: [] } }
  undamaged_source(shown, text) catch e { fail Problem { message: e.message, trace: [] } }
}

fn undamaged_source(shown: Str, text: Str) -> Source {
  if text.has('\0') {
    fail Unreadable { message: "{shown}: it has a NUL byte, so it may be damaged" }
  }

  Source(shown, text)
}

fn file_name(file: cli.File) -> Str {
  (before, after) = file.text().cut_last('/')
  after else before
}

// Two paths lead to the same file if they have the same one of these.
pub data FileId { device: Int, inode: Int }

// A path that can't be looked up can't be read or saved either, and that's reported when it's
// tried.
pub fn identity(path: Path) -> FileId? {
  stat = try (io.stat(path) catch _ { none })
  FileId { device: stat.device, inode: stat.inode }
}
