// Finds the fleet's files in its folder, checks them against the command line, and reads them.
import cli
import io
import unicode
import ./includes { Linked }
import ./inputs { identity, site_name, site_suffix }
import ./peers { File, Fleet, Member }
import ./problems { Problem }
import ./sites

// The fleet's files, in byte order of their sites' names.
pub type Roster { folder: cli.File, entries: List<Entry> }

// `shown` is how messages name the file.
data Entry { name: Text, path: Path, shown: Text }

// A reason to expand no site at all.
pub data WrongFleet { message: Text }

pub fn list(folder: cli.File) -> Roster {
  file_names = io.list_names(folder.path()) catch e {
    fail WrongFleet { message: "can't list the fleet: {e.unquoted()}" }
  }

  var entries = List<Entry>()
  for file_name in file_names {
    if file_name.starts_with(".") or not file_name.ends_with(site_suffix) { continue }

    path = path_in(folder, file_name)
    if is_folder(path) { continue }

    shown: Text = "{folder.text().trim_suffix("/")}/{file_name}"
    entries.push(Entry { name: file_name.trim_suffix(site_suffix), path, shown })
  }

  // The files' own order won't do, since rio-2.site comes before rio.site.
  entries.sort_by(entry => entry.name[..])
  check_distinct(entries)
  Roster { folder, entries }
}

// A site file may be a link to anywhere, just as it may when the command line names it.
fn path_in(folder: cli.File, file_name: Str) -> Path {
  path: Path = "{folder.path()}/{file_name}"
  path.any_links()
}

// What can't be looked up stays in the fleet, as a site whose file can't be read.
fn is_folder(path: Path) -> Bool {
  (io.stat(path) catch _ { none }) is some(stat) and stat.kind is :folder
}

fn check_distinct(entries: [Entry]) {
  var names = Map<Text, Text>(), files = Map<(Int, Int), Text>()
  for entry in entries {
    if names.put(unicode.name_key(entry.name), entry.shown) is some(other) {
      fail WrongFleet { message: "{other} and {entry.shown} are both the site {entry.name}" }
    }

    if identity(entry.path) is some(file) and files.put(file, entry.shown) is some(other) {
      fail WrongFleet { message: "{other} and {entry.shown} are the same file" }
    }
  }
}

// Fails unless this is the fleet's file of that name.
pub fn Roster.check_site(self, site: cli.File) {
  name = site_name(site)
  entry = @entries.first_where(each => each.name == name) else fail WrongFleet {
    message: "{site.text()} isn't in the fleet, since {@folder.text()} has no site {name}",
  }

  // A link that leads nowhere can only be recognized by the folder that it's in.
  is_same = if identity(entry.path) is some(file) {
    identity(site.path()) == file
  } else {
    identity("{site.setting().parent_folder()}") == identity(@folder.path())
  }

  if not is_same {
    fail WrongFleet { message: "{site.text()} isn't the fleet's file, which is {entry.shown}" }
  }
}

// A site file would pass for a template of plain lines, and give out its private variables.
pub fn Roster.check_templates(self, templates: [Path]) {
  files = Set.of(templates.filter_map(identity))
  for entry in @entries {
    if identity(entry.path) is some(file) and files.has(file) {
      fail WrongFleet { message: "{entry.shown} is in the fleet, so it can't be a template" }
    }
  }
}

pub fn Roster.paths(self) -> List<Path> { @entries.map(entry => entry.path) }

pub fn Roster.read(self, template: Linked) -> Fleet {
  declared = template.declarations().peers
  Fleet(@entries.map(entry => Member(entry.name, entry.read(), declared)))
}

fn Entry.read(self) -> File {
  File.parsed(sites.parse(inputs.read_source(@path, @shown))) catch Problem(problem) {
    :broken(problem)
  }
}
