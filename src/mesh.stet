// What a site's list of peers has to be, as a definition for claims. None of it is built or run.
import ./evaluator { Scope }
import ./peers { Member }
import ./values { Field, Value }

// All that's seen of another site. `shared` is none if its file has an error.
pub data Peer { name: Text, shared: Scope? }

pub spec fn seen(member: Member) -> Peer {
  Peer { name: member.name, shared: if member.file is :parsed(site) { site.shared } else { none } }
}

pub spec fn others(members: [Member], own_name: Text) -> List<Peer> {
  members.filter(member => member.name != own_name).map(member => seen(member))
}

// There's no list at all if any peer is at fault.
pub spec fn list_of(others: [Peer], fields: List<Field>) -> Value? {
  records = try records_of(others, fields)
  if records.size > Size.max_items() { return none }
  values.list(records)
}

pub spec fn records_of(others: [Peer], fields: List<Field>) -> List<Value>? {
  peer = others.last() else return []
  (try records_of(others[..others.size - 1], fields)) + [try record_of(peer, fields)]
}

pub spec fn record_of(peer: Peer, fields: List<Field>) -> Value? {
  peers.record_of(peer.name, try peer.shared, fields) catch _ { none }
}
