// Checks a site's variables against their declared types once, and not on every include. Otherwise
// a loop over a long list would check the whole list again on each turn.
import ./expansion { Given }
import ./includes { Linked }
import ./peers { Peers }
import ./sites { Site }
import ./values { Field, Value }

// `passed` has the declarations that the site is known to satisfy, and the value that each gets.
// `peers` is none if no fleet was given.
pub type CheckedSite {
  pub readonly site: read Site,
  pub readonly peers: Peers?,
  passed: Map<Field, Value>,
}
  claim every field, kept in @passed {
    @site.get(field.name) is some(given)
      and conformed(given, field) is some(wanted)
      and identical(kept, wanted)
  }

pub fn CheckedSite.new(site: Site, peers: Peers?, main: Linked) -> CheckedSite {
  claim identical(result.site, site) and identical(result.peers, peers)

  var checked = CheckedSite { site, peers, passed: Map() }
  for field in main.site_fields() {
    // One that fails is left out, since it's only an error if its template is reached.
    if site.get(field.name) is some(given) and conformed(given, field) is some(kept) {
      checked.passed[field] = kept
    }
  }

  checked
}

pub spec fn CheckedSite.given(self) -> Given { expansion.given(@site, @peers) }

pub fn CheckedSite.get(self, field: Field) -> Value? { @passed.get(field) }

fn conformed(given: Value, field: Field) -> Value? {
  values.conform(given, field.type, field.name) catch _ { none }
}
