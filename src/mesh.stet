// What a site's list of peers has to be, as a definition for claims. None of it is built or run.
import system
import ./evaluator { Scope }
import ./peers { File, Fleet, Member }
import ./values { Field, Value }

// All that's seen of another site. `shared` is none if its file has an error.
pub data Peer { name: Text, shared: Scope? }

pub spec fn seen(name: Text, file: File) -> Peer {
  Peer { name, shared: if file is :parsed(site) { site.shared } else { none } }
}

pub spec fn others(members: [Member], own_name: Text) -> List<Peer> {
  members.filter(member => member.name != own_name).map(member => seen(member.name, member.file))
}

// There's no list at all if any peer is at fault.
pub spec fn list_of(others: [Peer], fields: List<Field>) -> Value? {
  records = try records_of(others, fields)
  if records.size > Size.max_items() { return none }
  values.list(records)
}

pub spec fn records_of(others: [Peer], fields: List<Field>) -> List<Value>? {
  claim (result is none) == any peer in others { record_of(peer, fields) is none }
  claim if result is some(records) {
    records.size == others.size
      and every at, peer in others { identical(record_of(peer, fields), some(records[at])) }
  }

  peer = others.last() else return []
  (try records_of(others[..others.size - 1], fields)) + [try record_of(peer, fields)]
}

pub spec fn record_of(peer: Peer, fields: List<Field>) -> Value? {
  peers.declared_record(peer.name, try peer.shared, fields) catch _ { none }
}

// `name` is as the folder's listing has it. What's offered has the very bytes of the file's name.
pub spec fn offered(name: Text, shared: Scope, field: Text) -> Value? {
  if field != "site" { return shared.get(field) }
  text = try system.raw_name_bytes(name).utf8()
  if text.has('\n') or text.has('\r') { none } else { Value.text(text) }
}

// No office is cut off, and none gets two tunnels or one to itself.
pub proof fn has_each_other_site_once(fleet: Fleet, own_name: Text, name: Text) {
  spec is_other = name != own_name and any member in fleet.members { member.name == name }
  claim others(fleet.members, own_name).count(peer => peer.name == name)
    == if is_other { 1 } else { 0 }
}

pub proof fn is_in_byte_order(fleet: Fleet, own_name: Text) {
  spec listed = others(fleet.members, own_name)
  claim every later in 0..listed.size, earlier in 0..later {
    listed[earlier].name < listed[later].name
  }
}
