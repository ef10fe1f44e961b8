// Where each site's configuration is saved, and the checks that it can go there.
import cli
import unicode
import ./inputs { identity, site_name }
import ./refusals { Refusal }

pub fn path_for(folder: Path, site: cli.File) -> Path { "{folder}/{site_name(site)}.conf" }

pub fn shown_path_for(folder: Path, site: cli.File) -> Text {
  "{folder.display().trim_suffix("/")}/{site_name(site)}.conf"
}

// Fails if one site's configuration would replace another's. Some disks ignore case, so this does.
pub fn check_names(sites: [cli.File]) {
  claim if succeeds {
    every later in 0..sites.size, earlier in 0..later {
      site_name(sites[earlier]) != site_name(sites[later])
    }
  }

  var taken = Map<Text, Text>()
  for site in sites {
    if taken.put(unicode.name_key(site_name(site)), site.text()) is some(other) {
      fail nothing_saved("{other} and {site.text()} are both the site {site_name(site)}")
    }
  }
}

// Fails if a configuration would replace a template or a site file, under any of its names.
// `loaded` has the templates, and the fleet's files if there's a fleet.
pub fn check_inputs_are_kept(folder: Path, loaded: [Path], sites: [cli.File]) {
  var kept = Set.of(loaded.filter_map(identity))
  kept.extend(sites.filter_map(site => identity(site.path())))
  for site in sites {
    if identity(path_for(folder, site)) is some(existing) and kept.has(existing) {
      fail nothing_saved("{shown_path_for(folder, site)} is a template or a site file")
    }
  }
}

fn nothing_saved(reason: Str) -> Refusal { Refusal { message: "{reason}, so nothing was saved" } }
