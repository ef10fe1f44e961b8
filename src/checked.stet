// Checks a site's variables and lists its peers once, and not on every include. Otherwise a loop
// over a long list would check the whole list again on each turn.
import ./expansion { Given }
import ./includes { Linked }
import ./peers { Peers }
import ./sites { Site }
import ./values { Field, Value }

// `passed` has the declarations that the site is known to satisfy, and the value that each gets.
// `listed` has the same for `% peers`. `peers` is none if no fleet was given.
pub type CheckedSite {
  pub readonly site: read Site,
  pub readonly peers: Peers?,
  passed: Map<Field, Value> = Map(),
  listed: Map<List<Field>, Value> = Map(),
}
  claim every field, kept in @passed {
    @site.get(field.name) is some(given)
      and conformed(given, field) is some(wanted)
      and identical(kept, wanted)
  }

  claim every fields, kept in @listed {
    @peers is some(known) and identical(known.wanted(fields), some(kept))
  }

pub fn CheckedSite.new(site: Site, peers: Peers?, main: Linked) -> CheckedSite {
  claim identical(result.site, site) and identical(result.peers, peers)

  var checked = CheckedSite { site, peers }
  declared = main.declarations()
  for field in declared.site {
    // One that fails is left out, since it's only an error if its template is reached.
    if site.get(field.name) is some(given) and conformed(given, field) is some(kept) {
      checked.passed[field] = kept
    }
  }

  for fields in declared.peers {
    if peers is some(known) and (known.list(fields) catch _ { none }) is some(kept) {
      checked.listed[fields] = kept
    }
  }

  checked
}

pub spec fn CheckedSite.given(self) -> Given { expansion.given(@site, @peers) }

pub fn CheckedSite.get(self, field: Field) -> Value? { @passed.get(field) }

pub fn CheckedSite.get_peers(self, fields: List<Field>) -> Value? { @listed.get(fields) }

fn conformed(given: Value, field: Field) -> Value? {
  values.conform(given, field.type, field.name) catch _ { none }
}
