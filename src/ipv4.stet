// IPv4 prefixes and addresses, and the arithmetic that has to stay inside a parent prefix.
import addr

pub type Length = Int where 0 <= it <= 32

// An address's 32 bits, as a number.
pub type Position = Int where 0 <= it < 1 << 32

// A block of addresses, such as 10.4.0.0/16. One that was calculated remembers its parent, as an
// address does. The parent's length is enough, since only one prefix of each length is around it.
pub type Prefix {
  pub readonly first: Position,
  pub readonly length: Length,
  pub readonly parent_length: Length?,
}
  claim @first % block_size(@length) == 0
  claim if @parent_length is some(outer) { outer <= @length }

// An address that was calculated from a prefix remembers it, so that later arithmetic can't leave
// it either. One that was simply written down has no parent.
pub type Address { pub readonly position: Position, pub readonly parent: Prefix? }
  claim if @parent is some(prefix) { holds(prefix, @position) }

// How many addresses a prefix of this length has, and which they are, as CIDR defines them.
pub spec fn block_size(length: Length) -> Int { 1 << (32 - length) }

pub spec fn holds(prefix: Prefix, position: Int) -> Bool {
  prefix.first <= position < prefix.first + block_size(prefix.length)
}

// Whether the two are the same block of addresses, or are both none.
pub spec fn is_same_block(one: Prefix?, other: Prefix?) -> Bool {
  one?.first == other?.first and one?.length == other?.length
}

// Returns the prefix of this length that has the address in it. It has no parent.
pub fn Prefix.around(address: Address, length: Length) -> Prefix {
  claim result.length == length and holds(result, address.position)
  claim result.parent_length is none

  size = 1 << (32 - length)
  Prefix { first: address.position / size * size, length, parent_length: none }
}

pub fn Prefix.parent(self) -> Prefix? {
  claim result?.length == @parent_length

  Prefix.around(@first_address(), try @parent_length)
}

pub fn Prefix.size(self) -> Int {
  claim result == block_size(@length)

  1 << (32 - @length)
}

// Returns how many subnets of this length the prefix has, or none if there can't be any.
pub fn Prefix.subnet_count(self, length: Int) -> Int? {
  claim (result is not none) == (@length <= length <= 32)
  claim if result is some(count) { count * block_size(length) == block_size(@length) }

  if @length <= length <= 32 { 1 << (length - @length) } else { none }
}

// Returns a subnet by its number, counted from 0, or none if the prefix has no such subnet.
pub fn Prefix.subnet(self, length: Int, index: Int) -> Prefix? {
  claim (result is not none)
    == (@length <= length <= 32 and 0 <= index * block_size(length) < block_size(@length))
  claim if result is some(subnet) {
    subnet.length == length and subnet.first == @first + index * block_size(length)
  }

  claim if result is some(subnet) { is_same_block(subnet.parent(), self) }

  // A rule for the subnet never covers an address that belongs to somebody else.
  claim if result is some(subnet) {
    every position: Int {
      if holds(subnet, position) { holds(self, position) }
    }
  }

  count = try @subnet_count(length)
  if not (0 <= index < count) { return none }
  Prefix { first: @first + index * (1 << (32 - length)), length, parent_length: @length }
}

// Two networks that were given different numbers never get the same address.
pub proof fn subnets_are_apart(parent: Prefix, length: Int, one: Int, other: Int, position: Int) {
  require one != other

  claim if parent.subnet(length, one) is some(a) and parent.subnet(length, other) is some(b) {
    not (holds(a, position) and holds(b, position))
  }
}

// Whether `later` has this length, and starts after the last address of `earlier`.
pub spec fn starts_after(later: Prefix, earlier: Prefix, length: Length) -> Bool {
  later.length == length and later.first >= earlier.first + block_size(earlier.length)
}

// Returns the first prefix of this length that starts after this one ends, or none if that isn't
// inside a parent prefix.
pub fn Prefix.next(self, length: Length) -> Prefix? {
  claim if result is some(next) { starts_after(next, self, length) }
  claim if result is some(next) {
    every other: Prefix {
      if starts_after(other, self, length) { next.first <= other.first }
    }
  }

  // It's only refused if the parent has no room left for one.
  claim if result is none and @parent() is some(parent) {
    every other: Prefix {
      not (starts_after(other, self, length) and parent.covers(other))
    }
  }

  // It never covers an address that belongs to somebody else, and nor will those that follow it.
  claim if result is some(next) {
    @parent() is some(parent) and parent.covers(next) and is_same_block(next.parent(), parent)
  }

  parent = try @parent()
  passed = @first + @size() - parent.first
  parent.subnet(length, passed.ceil_div(1 << (32 - length)))
}

// No two networks of a plan get the same address, however many come between them.
pub proof fn followers_are_apart(plan: [Prefix], one: Int, other: Int, position: Int) {
  require every at in 1..plan.size { plan[at - 1].next(plan[at].length) == plan[at] }
  require 0 <= one < other < plan.size

  claim not (holds(plan[one], position) and holds(plan[other], position))
  claim starts_after(plan[other], plan[one], plan[other].length)

  if one < other - 1 { followers_are_apart(plan, one, other - 1, position) }
}

// Returns an address by its number, counted from 0, or none if the prefix has no such address.
pub fn Prefix.address(self, index: Int) -> Address? {
  claim (result is not none) == holds(self, @first + index)
  claim if result is some(address) {
    address.position == @first + index and address.parent == self
  }

  if 0 <= index < @size() { Address { position: @first + index, parent: self } } else { none }
}

pub fn Prefix.first_address(self) -> Address {
  claim result.position == @first and result.parent == self

  Address { position: @first, parent: self }
}

pub fn Prefix.last_address(self) -> Address {
  claim not holds(self, result.position + 1) and result.parent == self

  Address { position: @first + @size() - 1, parent: self }
}

// Such as 255.255.255.0 for a /24.
pub fn Prefix.netmask(self) -> Address {
  claim result.position == (1 << 32) - block_size(@length) and result.parent is none

  Address.at((1 << 32) - @size())
}

// Such as 0.0.0.255 for a /24.
pub fn Prefix.wildcard(self) -> Address {
  claim result.position == block_size(@length) - 1 and result.parent is none

  Address.at(@size() - 1)
}

pub fn Prefix.has(self, address: Address) -> Bool {
  claim result == holds(self, address.position)

  @first <= address.position < @first + @size()
}

pub fn Prefix.covers(self, other: Prefix) -> Bool {
  claim result == every position: Int {
    if holds(other, position) { holds(self, position) }
  }

  @has(other.first_address()) and @has(other.last_address())
}

pub fn Prefix.overlaps(self, other: Prefix) -> Bool {
  claim result == any position: Int { holds(self, position) and holds(other, position) }

  @has(other.first_address()) or other.has(@first_address())
}

pub fn Address.at(position: Position) -> Address {
  claim result.position == position and result.parent is none

  Address { position, parent: none }
}

// Returns none unless the text is four numbers from 0 to 255, with no leading zeros.
pub fn Address.parse(text: Str) -> Address? {
  claim if result is some(address) { address.parent is none }

  if addr.parse(text) is some(:v4(bits)) { Address.at(bits) } else { none }
}

// Gives the address a parent, or returns none if it isn't in that prefix.
pub fn Address.inside(self, parent: Prefix) -> Address? {
  claim (result is not none) == holds(parent, @position)
  claim if result is some(address) { address.position == @position and address.parent == parent }

  parent.address(@position - parent.first)
}

// Returns the /32 of just this address, which has the same parent.
pub fn Address.as_prefix(self) -> Prefix {
  claim result.first == @position and result.length == 32
  claim is_same_block(result.parent(), @parent)

  Prefix { first: @position, length: 32, parent_length: @parent?.length }
}

// Returns the address that's `steps` later, or none if that isn't inside a parent prefix.
pub fn Address.moved(self, steps: Int) -> Address? {
  claim (result is not none) == (@parent is some(parent) and holds(parent, @position + steps))
  claim if result is some(address) {
    address.position == @position + steps and address.parent == @parent
  }

  parent = try @parent
  parent.address(try steps.checked_add(@position - parent.first))
}

pub Address is Shown {
  fn text(self) -> Text { "{addr.Addr.v4(u32(@position))}" }
}

pub Prefix is Shown {
  fn text(self) -> Text { "{@first_address()}/{@length}" }
}
