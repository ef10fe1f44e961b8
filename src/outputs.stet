// Where each site's configuration is saved, and the checks that it can go there.
import cli
import ./clashes { SiteFile }
import ./inputs { site_name }
import ./refusals { Refusal }

pub fn path_for(folder: Path, site: cli.File) -> Path { "{folder}/{site_name(site)}.conf" }

pub fn shown_path_for(folder: Path, site: cli.File) -> Text {
  "{folder.display().trim_suffix("/")}/{site_name(site)}.conf"
}

// Fails if one site's configuration would replace another's.
pub fn check_names(sites: [cli.File]) {
  claim if succeeds { clashes.are_distinct(sites.map(site => site_name(site))) }

  files =
    sites.map(site => SiteFile { name: site_name(site), path: site.path(), shown: site.text() })
  if clashes.find_repeated_name(files) is some(repeat) { fail nothing_saved(repeat.message) }
}

// Fails if a configuration would replace a template or a site file, under any of its names.
// `loaded` has the templates, and the fleet's files if there's a fleet.
pub fn check_inputs_are_kept(folder: Path, loaded: [Path], sites: [cli.File]) {
  targets = sites.map(site => path_for(folder, site))
  if clashes.find_same_file(targets, loaded + sites.map(site => site.path())) is some(at) {
    fail nothing_saved("{shown_path_for(folder, sites[at])} is a template or a site file")
  }
}

fn nothing_saved(reason: Str) -> Refusal { Refusal { message: "{reason}, so nothing was saved" } }
