// Finds the fleet's files in its folder, checks them against the command line, and reads them.
import cli
import io
import ./clashes { SiteFile }
import ./includes { Linked }
import ./inputs { identity, site_name }
import ./peers { File, Fleet, Member }
import ./problems { Problem }
import ./refusals { Refusal }
import ./sites { site_suffix }

// The fleet's files, in byte order of their sites' names.
pub type Roster { folder: cli.File, entries: List<SiteFile> }
  claim every later in 0..@entries.size, earlier in 0..later {
    @entries[earlier].name < @entries[later].name
  }

pub fn list(folder: cli.File) -> Roster {
  // No site file in the folder is left out.
  claim after io.list_names returned file_names {
    fails or covers(result.entries, folder, file_names)
  }

  file_names = io.list_names(folder.path()) catch e {
    fail Refusal { message: "can't list the fleet: {e.unquoted()}" }
  }

  var entries = List<SiteFile>()
  for at, file_name in file_names {
    invariant covers(entries, folder, file_names[..at])

    if file_name.starts_with(".") or not file_name.ends_with(site_suffix) { continue }

    if is_folder(folder, file_name) { continue }

    path = path_in(folder, file_name)
    shown: Text = "{folder.text().trim_suffix("/")}/{file_name}"
    entries.push(SiteFile { name: file_name.trim_suffix(site_suffix), path, shown })
  }

  // The files' own order won't do, since rio-2.site comes before rio.site.
  entries.sort_by(entry => entry.name[..])
  check_distinct(entries)
  Roster { folder, entries }
}

spec fn covers(entries: [SiteFile], folder: cli.File, file_names: [Text]) -> Bool {
  every file_name in file_names {
    if file_name.ends_with(".site") and not file_name.starts_with(".") {
      (any entry in entries { entry.name == file_name.trim_suffix(".site") })
        or is_folder(folder, file_name) returned true
    }
  }
}

// A site file may be a link to anywhere, just as it may when the command line names it.
fn path_in(folder: cli.File, file_name: Str) -> Path {
  path: Path = "{folder.path()}/{file_name}"
  path.any_links()
}

// What can't be looked up stays in the fleet, as a site whose file can't be read.
fn is_folder(folder: cli.File, file_name: Text) -> Bool {
  (io.stat(path_in(folder, file_name)) catch _ { none }) is some(stat) and stat.kind is :folder
}

// Fails for the first entry that has an earlier one's name or file.
fn check_distinct(entries: [SiteFile]) {
  same_name = clashes.find_repeated_name(entries)
  same_file = clashes.find_repeated_file(entries[..same_name?.at else entries.size])
  if (same_file else same_name) is some(repeat) { fail Refusal { message: repeat.message } }
}

// Fails unless this is the fleet's file of that name.
pub fn Roster.check_site(self, site: cli.File) {
  name = site_name(site)
  entry = @entries.first_where(each => each.name == name) else fail Refusal {
    message: "{site.text()} isn't in the fleet, since {@folder.text()} has no site {name}",
  }

  // A link that leads nowhere can only be recognized by the folder that it's in.
  is_same = if identity(entry.path) is some(file) {
    identity(site.path()) == file
  } else {
    identity("{site.setting().parent_folder()}") == identity(@folder.path())
  }

  if not is_same {
    fail Refusal { message: "{site.text()} isn't the fleet's file, which is {entry.shown}" }
  }
}

// A site file would pass for a template of plain lines, and give out its private variables.
pub fn Roster.check_templates(self, templates: [Path]) {
  if clashes.find_same_file(@paths(), templates) is some(at) {
    fail Refusal { message: "{@entries[at].shown} is in the fleet, so it can't be a template" }
  }
}

pub fn Roster.paths(self) -> List<Path> { @entries.map(entry => entry.path) }

pub fn Roster.read(self, template: Linked) -> Fleet {
  // Every file is a member, whatever is wrong with it, and is read once.
  claim result.members.size == @entries.size
    and every at, entry in @entries { result.members[at].name == entry.name }
  claim io.read_text.calls.size == @entries.size

  declared = template.declared_peers()
  Fleet(@entries.map(entry => Member(entry.name, read_entry(entry), declared)))
}

fn read_entry(entry: SiteFile) -> File {
  File.parsed(sites.parse(inputs.read_source(entry.path, entry.shown))) catch Problem(problem) {
    :broken(problem)
  }
}
