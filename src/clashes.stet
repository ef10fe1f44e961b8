// Finds two sites of one name, or one file under two names.
import unicode
import ./inputs { FileId, identity }

// `shown` is how messages name the file.
pub data SiteFile { name: Text, path: Path, shown: Text }

// The site file at this position repeats an earlier one.
pub data Repeat { at: Size, message: Text }

// Some disks ignore case, so this does.
pub fn find_repeated_name(sites: [SiteFile]) -> Repeat? {
  claim if result is none { are_distinct(sites.map(site => site.name)) }

  var seen = Map<Text, Text>()
  for at, site in sites {
    if seen.put(unicode.name_key(site.name), site.shown) is some(other) {
      return Repeat { at, message: "{other} and {site.shown} are both the site {site.name}" }
    }
  }

  none
}

pub spec fn are_distinct(names: [Text]) -> Bool {
  every later in 0..names.size, earlier in 0..later { names[earlier] != names[later] }
}

pub fn find_repeated_file(sites: [SiteFile]) -> Repeat? {
  var seen = Map<FileId, Text>()
  for at, site in sites {
    if identity(site.path) is some(file) and seen.put(file, site.shown) is some(other) {
      return Repeat { at, message: "{other} and {site.shown} are the same file" }
    }
  }

  none
}

// Returns the position of the first path that leads to the same file as any of the others.
pub fn find_same_file(paths: [Path], others: [Path]) -> Size? {
  files = Set.of(others.filter_map(identity))
  paths.find_where(path => identity(path) is some(file) and files.has(file))
}
