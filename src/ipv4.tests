fn address(text: Str) -> Address { Address.parse(text) else panic("not an address") }
fn prefix(text: Str, length: Length) -> Prefix { Prefix.around(address(text), length) }

fn shown<T: Shown>(value: T?) -> Text {
  if value is some(found) { "{found}" } else { "none" }
}

test "subnets are counted from 0, and stop at the parent's end" {
  lan = prefix("10.4.0.0", 16)
  expect shown(lan.subnet(24, 2)) == "10.4.2.0/24"
  expect shown(lan.subnet(24, 255)) == "10.4.255.0/24"
  expect shown(lan.subnet(16, 0)) == "10.4.0.0/16"
  expect lan.subnet(24, each(-1, 256, Int.max_value(), Int.min_value())) is none
  expect lan.subnet(each(-1, 15, 33), 0) is none
}

test "a prefix remembers the one that it was taken from" {
  lan = prefix("10.4.0.0", 16)
  staff = lan.subnet(22, 1) else panic("it has 64 of them")
  expect lan.parent() is none and shown(staff.parent()) == "10.4.0.0/16"
  expect shown(staff.subnet(24, 3)?.parent()) == "10.4.4.0/22"
  expect shown(staff.last_address().as_prefix().parent()) == "10.4.4.0/22"
  expect address("10.4.0.9").as_prefix().parent() is none
}

test "an address can't be moved out of its parent" {
  gateway = prefix("10.4.2.0", 24).address(10) else panic("it has 256 addresses")
  expect "{gateway}" == "10.4.2.10"
  expect shown(gateway.moved(245)) == "10.4.2.255"
  expect shown(gateway.moved(-10)) == "10.4.2.0"
  expect gateway.moved(each(246, -11, Int.max_value(), Int.min_value())) is none
  expect address("10.4.2.10").moved(1) is none
}

test "the largest and the smallest prefix" {
  world = prefix("0.0.0.0", 0)
  expect shown(world.subnet(32, (1 << 32) - 1)) == "255.255.255.255/32"
  expect world.last_address().moved(1) is none
  expect "{world.netmask()} {world.wildcard()}" == "0.0.0.0 255.255.255.255"

  host = prefix("10.0.0.7", 32)
  expect "{host.first_address()} {host.last_address()}" == "10.0.0.7 10.0.0.7"
  expect "{host.netmask()} {host.wildcard()}" == "255.255.255.255 0.0.0.0"
}

test "only plain IPv4 is read" {
  expect Address.parse(each("10.4.0", "10.4.0.256", "10.04.0.1", "10.4.0.1.2", "::1", "")) is none
}

test "an address reads back as it was written" (position: Position) {
  expect Address.parse("{Address.at(position)}") == Address.at(position)
}

test "prefixes agree with the standard library's networks" (
  start: Position,
  flipped_bit: Length,
  one_length: Length,
  other_length: Length,
) {
  // The two addresses differ by a bit at most, so that the prefixes are often related.
  near = Address.at((start ^ (1 << flipped_bit)) & 0xffff_ffff)
  one = Prefix.around(Address.at(start), one_length)
  other = Prefix.around(near, other_length)
  one_net = addr.parse_net("{one}") else panic("it has host bits")
  other_net = addr.parse_net("{other}") else panic("it has host bits")

  expect one.covers(other) == one_net.contains_net(other_net)
  expect one.overlaps(other) == one_net.overlaps(other_net)
  expect "{one.netmask()}" == "{one_net.mask()}"
  expect one.wildcard().position == one.netmask().position ^ 0xffff_ffff
}

// Finds the first prefix of this length after `earlier`, by trying each of the parent's addresses.
fn modeled_next(parent: Prefix, earlier: Prefix, length: Length) -> Prefix? {
  for position in earlier.last_address().position + 1..=parent.last_address().position {
    found = Prefix.around(Address.at(position), length)
    if found.first == position {
      return if parent.covers(found) { found } else { none }
    }
  }

  none
}

type SmallLength = Int where 23 <= it <= 32

test "a plan is what a plain search finds, until its parent is full" (
  start: Position,
  first_host: u8,
  lengths: [SmallLength; 6],
) {
  parent = Prefix.around(Address.at(each(start, 0xffff_ffff)), 24)
  var earlier = parent.subnet(32, first_host) else panic("it has 256 addresses")
  for length in lengths {
    expect shown(earlier.next(length)) == shown(modeled_next(parent, earlier, length))
    if earlier.next(length) is some(next) { earlier = next }
  }
}
