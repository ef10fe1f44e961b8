// What one site's templates can see: its variables and its peers, as they declare them.
//
// A variable is checked, or the peers are listed, the first time that a template needs it. Doing so
// on every include would check a long list again on each turn of a loop over it, and doing so up
// front would make every spoke pay for its hub's peers.
import ./expansion { Given }
import ./peers { Peers }
import ./sites { Site }
import ./values { Field, Value }

// `passed` has the declarations that the site is known to satisfy, and the value that each gets.
// `listed` has the same for `% peers`. `peers` is none if no fleet was given.
pub type SiteView {
  pub readonly site: read Site,
  pub readonly peers: Peers?,
  passed: Map<Field, Value> = Map(),
  listed: Map<List<Field>, Value> = Map(),
}
  claim every field, kept in @passed {
    @site.get(field.name) is some(given)
      and conformed(given, field) is some(wanted)
      and identical(kept, wanted)
  }

  claim every fields, kept in @listed {
    @peers is some(known) and identical(known.wanted(fields), some(kept))
  }

pub fn SiteView.new(site: Site, peers: Peers?) -> SiteView {
  claim identical(result.site, site) and identical(result.peers, peers)

  SiteView { site, peers }
}

pub spec fn SiteView.given(self) -> Given { expansion.given(@site, @peers) }

// Returns none if the site doesn't define the variable, and fails if it has another type.
pub fn SiteView.get(edit self, field: Field) -> Value? {
  if @passed.get(field) is some(kept) { return kept }

  value = values.conform(try @site.get(field.name), field.type, field.name)
  @passed[field] = value
  value
}

// Returns none if there's no fleet, and fails if a peer is at fault.
pub fn SiteView.get_peers(edit self, fields: List<Field>) -> Value? {
  if @listed.get(fields) is some(kept) { return kept }

  list = (try @peers).list(fields)
  @listed[fields] = list
  list
}

spec fn conformed(given: Value, field: Field) -> Value? {
  values.conform(given, field.type, field.name) catch _ { none }
}
