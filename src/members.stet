// What a template can ask of a value after a dot, as in `lan.subnet(24, 2)`.
import ./ipv4 { Address, Prefix }
import ./operators
import ./values { Mistake, Value, wrong_type }

pub table Member | argument_count: Size | usage: Str {
  subnet         | 2                    | ".subnet(LENGTH, NUMBER)"
  subnet_count   | 1                    | ".subnet_count(LENGTH)"
  address        | 1                    | ".address(NUMBER)"
  first          | 0                    | ".first"
  last           | 0                    | ".last"
  length         | 0                    | ".length"
  netmask        | 0                    | ".netmask"
  wildcard       | 0                    | ".wildcard"
  overlaps       | 1                    | ".overlaps(PREFIX)"
  size           | 0                    | ".size"
  contains       | 1                    | ".contains(VALUE)"
  within         | 1                    | ".within(PREFIX)"
  as_prefix      | 0                    | ".as_prefix"
  join           | 1                    | ".join(SEPARATOR)"
  text           | 0                    | ".text"
}

pub fn get(target: Value, name: Str, arguments: [Value]) -> Value {
  if target is :record(fields) {
    field = fields.get(name) else fail no_member(target, name)
    if not arguments.is_empty() {
      fail Mistake { message: "the field `{name}` takes no arguments" }
    }

    return field
  }

  member = Member.from_name(name) else fail no_member(target, name)
  if arguments.size != member.argument_count {
    fail Mistake { message: "`.{name}` is written `{member.usage}`" }
  }

  call(target, member, arguments)
}

fn call(target: Value, member: Member, arguments: [Value]) -> Value {
  require arguments.size == member.argument_count

  // Nothing stands in for a prefix.
  claim if succeeds and member is not :size | :contains | :within | :as_prefix | :join | :text {
    target is :prefix(_)
  }

  claim if succeeds and member is :overlaps | :within { arguments[0] is :prefix(_) }

  // The subnet or the address is the one that was asked for.
  claim if succeeds and member is :subnet {
    target is :prefix(parent)
      and arguments is [:number(length), :number(index)]
      and result is :prefix(found)
      and parent.subnet(length, index) == found
  }

  claim if succeeds and member is :address {
    target is :prefix(parent)
      and arguments is [:number(index)]
      and result is :address(found)
      and parent.address(index) == found
  }

  role = "what comes before `.{member.name}`"
  match member {
    :subnet => {
      parent = target.as_prefix(role)
      length = arguments[0].as_number("a subnet's length")
      :prefix(subnet(parent, length, arguments[1].as_number("a subnet's number")))
    }
    :subnet_count => {
      :number(subnet_count(target.as_prefix(role), arguments[0].as_number("a subnet's length")))
    }
    :address => {
      :address(address(target.as_prefix(role), arguments[0].as_number("an address's number")))
    }
    :first => :address(target.as_prefix(role).first_address())
    :last => :address(target.as_prefix(role).last_address())
    :length => :number(target.as_prefix(role).length)
    :netmask => :address(target.as_prefix(role).netmask())
    :wildcard => :address(target.as_prefix(role).wildcard())
    :overlaps => {
      :bool(target.as_prefix(role).overlaps(arguments[0].as_prefix("the argument of `.overlaps`")))
    }
    :size =>
      :number(if target is :list(items) { items.size } else { target.as_prefix(role).size() })
    :contains => :bool(match target {
      :list(items) => items.count(item => operators.are_equal(item, arguments[0])) > 0
      else => contains(target.as_prefix(role), arguments[0])
    })
    :within => {
      :address(within(target.as_address(role), arguments[0].as_prefix("the argument of `.within`")))
    }
    :as_prefix => :prefix(Prefix.around(target.as_address(role), 32))
    :join => {
      parts = target.as_list(role).map(item => item.printed())
      :text(parts.join(arguments[0].as_text("a separator")))
    }
    :text => :text(target.printed())
  }
}

fn subnet(parent: Prefix, length: Int, index: Int) -> Prefix {
  count = subnet_count(parent, length)
  parent.subnet(length, index) else fail Mistake {
    message: "subnet {index} is outside {parent}, whose /{length} subnets are 0 to {count - 1}",
  }
}

fn subnet_count(parent: Prefix, length: Int) -> Int {
  parent.subnet_count(length) else fail Mistake {
    message: "a /{length} doesn't fit in {parent}, whose subnets are /{parent.length} to /32",
  }
}

fn address(parent: Prefix, index: Int) -> Address {
  parent.address(index) else fail Mistake {
    message: "address {index} is outside {parent}, whose addresses are 0 to {parent.size() - 1}",
  }
}

fn within(loose: Address, parent: Prefix) -> Address {
  loose.inside(parent) else fail Mistake { message: "{loose} is outside {parent}" }
}

fn contains(prefix: Prefix, other: Value) -> Bool {
  match other {
    :address(inner) => prefix.has(inner)
    :prefix(inner) => prefix.covers(inner)
    else => fail wrong_type("the argument of `.contains`", "an address or a prefix", other)
  }
}

fn no_member(target: Value, name: Str) -> Mistake {
  Mistake { message: "{target.described()} has no `.{name}`" }
}
