// Where each site's configuration is saved, and the checks that it can go there.
import cli
import io
import unicode
import ./inputs { site_name }

// A reason to save nothing at all.
pub data Clash { message: Text }

pub fn path_for(folder: Path, site: cli.File) -> Path { "{folder}/{site_name(site)}.conf" }

pub fn shown_path_for(folder: Path, site: cli.File) -> Text {
  "{folder.display().trim_suffix("/")}/{site_name(site)}.conf"
}

// Fails if one site's configuration would replace another's. Some disks ignore case, so this does.
pub fn check_names(sites: [cli.File]) {
  claim if succeeds {
    every later in 0..sites.size, earlier in 0..later {
      site_name(sites[earlier]) != site_name(sites[later])
    }
  }

  var taken = Map<Text, Text>()
  for site in sites {
    if taken.put(unicode.name_key(site_name(site)), site.text()) is some(other) {
      fail Clash { message: "{other} and {site.text()} are both the site {site_name(site)}" }
    }
  }
}

// Fails if a configuration would replace a template or a site file, under any of its names.
pub fn check_inputs_are_kept(folder: Path, templates: [Path], sites: [cli.File]) {
  var kept = Set.of(templates.filter_map(identity))
  kept.extend(sites.filter_map(site => identity(site.path())))
  for site in sites {
    if identity(path_for(folder, site)) is some(existing) and kept.has(existing) {
      fail Clash { message: "{shown_path_for(folder, site)} is a template or a site file" }
    }
  }
}

// A path that can't be looked up can't be read or saved either, and that's reported when it's
// tried.
fn identity(path: Path) -> (Int, Int)? {
  stat = try (io.stat(path) catch _ { none })
  (stat.device, stat.inode)
}
