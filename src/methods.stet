// What a template can ask of a value after a dot: a record's field, or a method such as
// `lan.subnet(24, 2)`.
import ./ipv4 { Address, Length, Prefix, block_size, holds, is_same_block }
import ./operators
import ./values { Mistake, Value, wrong_type }

pub table Method | argument_count: Size | usage: Str {
  subnet         | 2                    | ".subnet(LENGTH, NUMBER)"
  subnet_count   | 1                    | ".subnet_count(LENGTH)"
  next           | 1                    | ".next(LENGTH)"
  address        | 1                    | ".address(NUMBER)"
  first          | 0                    | ".first"
  last           | 0                    | ".last"
  length         | 0                    | ".length"
  netmask        | 0                    | ".netmask"
  wildcard       | 0                    | ".wildcard"
  overlaps       | 1                    | ".overlaps(PREFIX)"
  size           | 0                    | ".size"
  contains       | 1                    | ".contains(VALUE)"
  within         | 1                    | ".within(PREFIX)"
  as_prefix      | 0                    | ".as_prefix"
  join           | 1                    | ".join(SEPARATOR)"
  text           | 0                    | ".text"
}

// Whether the value is the address at this position, with this parent.
spec fn is_address(value: Value, position: Int, parent: Prefix?) -> Bool {
  value is :address(found) and found.position == position and found.parent == parent
}

pub fn get(target: Value, name: Str, arguments: [Value]) -> Value {
  // A field is given as it's stored, and any other name means the method of that name.
  claim if succeeds and target is :record(fields) {
    fields.get(name) is some(field) and identical(result, field)
  }

  claim if target is not :record(_) {
    if Method.from_name(name) is some(method) and arguments.size == method.argument_count {
      if call(target, method, arguments) returns answer {
        succeeds and identical(result, answer)
      } else {
        fails
      }
    } else {
      fails
    }
  }

  // No method, even one that's added later, gives a way out of the prefix that it's asked of,
  // except that `.next` is held to that prefix's own parent.
  claim if succeeds and target is :prefix(parent) and result is :address(found) {
    found.parent is none or found.parent == parent
  }

  claim if succeeds and target is :prefix(asked) and result is :prefix(found) {
    bound: Prefix? = if name == "next" { asked.parent() } else { asked }
    bound is some(parent) and is_same_block(found.parent(), parent) and every position: Int {
      if holds(found, position) { holds(parent, position) }
    }
  }

  if target is :record(fields) {
    field = fields.get(name) else fail nothing_named(target, name)
    if not arguments.is_empty() {
      fail Mistake { message: "the field `{name}` takes no arguments" }
    }

    return field
  }

  method = Method.from_name(name) else fail nothing_named(target, name)
  if arguments.size != method.argument_count {
    fail Mistake { message: "`.{name}` is written `{method.usage}`" }
  }

  call(target, method, arguments)
}

fn call(target: Value, method: Method, arguments: [Value]) -> Value {
  require arguments.size == method.argument_count

  // Nothing stands in for a prefix.
  claim if succeeds and method is not :size | :contains | :within | :as_prefix | :join | :text {
    target is :prefix(_)
  }

  claim if succeeds and method is :size | :contains { target is :prefix(_) | :list(_) }
  claim if succeeds and method is :overlaps | :within { arguments[0] is :prefix(_) }

  // A subnet or an address is given exactly when it's inside its parent, and is the one that was
  // asked for. An address is then held to that parent, whichever it had before.
  claim if method is :subnet {
    if target is :prefix(parent)
        and arguments is [:number(length), :number(index)]
        and parent.subnet(length, index) is some(wanted) {
      succeeds and result is :prefix(found) and found == wanted
    } else {
      fails
    }
  }

  claim if method is :next {
    if target is :prefix(earlier)
        and arguments is [:number(length)]
        and 0 <= length <= 32
        and earlier.next(length) is some(wanted) {
      succeeds and result is :prefix(found) and found == wanted
    } else {
      fails
    }
  }

  claim if method is :address {
    if target is :prefix(parent)
        and arguments is [:number(index)]
        and holds(parent, parent.first + index) {
      succeeds and is_address(result, parent.first + index, parent)
    } else {
      fails
    }
  }

  claim if method is :within {
    if target is :address(loose)
        and arguments is [:prefix(parent)]
        and holds(parent, loose.position) {
      succeeds and is_address(result, loose.position, parent)
    } else {
      fails
    }
  }

  claim if method is :first and target is :prefix(parent) {
    succeeds and is_address(result, parent.first, parent)
  }

  claim if method is :last and target is :prefix(parent) {
    succeeds and is_address(result, parent.first + block_size(parent.length) - 1, parent)
  }

  // A mask is in no prefix, so nothing can be added to it.
  claim if method is :netmask and target is :prefix(parent) {
    succeeds and is_address(result, (1 << 32) - block_size(parent.length), none)
  }

  claim if method is :wildcard and target is :prefix(parent) {
    succeeds and is_address(result, block_size(parent.length) - 1, none)
  }

  claim if method is :as_prefix and target is :address(host) {
    succeeds
      and result is :prefix(found)
      and found.first == host.position
      and found.length == 32
      and is_same_block(found.parent(), host.parent)
  }

  // Templates guard their own plans with these, in an `assert`.
  claim if target is :prefix(prefix) {
    match (method, arguments) {
      (:length, _) => succeeds and result == :number(prefix.length)
      (:size, _) => succeeds and result == :number(prefix.size())
      (:subnet_count, [:number(length)]) => if prefix.subnet_count(length) is some(count) {
        succeeds and result == :number(count)
      } else {
        fails
      }
      (:contains, [:address(inner)]) => succeeds and result == :bool(prefix.has(inner))
      (:contains, [:prefix(inner)]) => succeeds and result == :bool(prefix.covers(inner))
      (:overlaps, [:prefix(other)]) => succeeds and result == :bool(prefix.overlaps(other))
      else => true
    }
  }

  // Those are all the ways to get an address or a prefix.
  claim if succeeds and result is :address(_) {
    method is :address | :within | :first | :last | :netmask | :wildcard
  }

  claim if succeeds and result is :prefix(_) { method is :subnet | :next | :as_prefix }

  role = "what comes before `.{method.name}`"
  match method {
    :subnet => {
      parent = target.expect_prefix(role)
      length = arguments[0].expect_number("a subnet's length")
      :prefix(subnet(parent, length, arguments[1].expect_number("a subnet's number")))
    }
    :subnet_count => {
      :number(
        subnet_count(target.expect_prefix(role), arguments[0].expect_number("a subnet's length"))
      )
    }
    :next =>
      :prefix(next(target.expect_prefix(role), arguments[0].expect_number("a prefix's length")))
    :address => {
      :address(
        address(target.expect_prefix(role), arguments[0].expect_number("an address's number"))
      )
    }
    :first => :address(target.expect_prefix(role).first_address())
    :last => :address(target.expect_prefix(role).last_address())
    :length => :number(target.expect_prefix(role).length)
    :netmask => :address(target.expect_prefix(role).netmask())
    :wildcard => :address(target.expect_prefix(role).wildcard())
    :overlaps => {
      :bool(
        target.expect_prefix(role)
          .overlaps(arguments[0].expect_prefix("the argument of `.overlaps`"))
      )
    }
    :size =>
      :number(if target is :list(items) { items.size } else { target.expect_prefix(role).size() })
    :contains => :bool(match target {
      :list(items) => items.count(item => operators.are_equal(item, arguments[0])) > 0
      else => contains(target.expect_prefix(role), arguments[0])
    })
    :within => {
      :address(
        within(target.expect_address(role), arguments[0].expect_prefix("the argument of `.within`"))
      )
    }
    :as_prefix => :prefix(target.expect_address(role).as_prefix())
    :join => {
      parts = target.expect_list(role).map(item => item.printed())
      :text(parts.join(arguments[0].expect_text("a separator")))
    }
    :text => :text(target.printed())
  }
}

fn subnet(parent: Prefix, length: Int, index: Int) -> Prefix {
  count = subnet_count(parent, length)
  parent.subnet(length, index) else fail Mistake {
    message: "subnet {index} is outside {parent}, whose /{length} subnets are 0 to {count - 1}",
  }
}

fn subnet_count(parent: Prefix, length: Int) -> Int {
  parent.subnet_count(length) else fail Mistake {
    message: "a /{length} doesn't fit in {parent}, whose subnets are /{parent.length} to /32",
  }
}

fn next(earlier: Prefix, number: Int) -> Prefix {
  length = Length.of(number)
    else fail no_next(earlier, number, "isn't a prefix, whose length is from 0 to 32")

  parent = earlier.parent() else {
    advice = "has no parent prefix to stay inside. Start from a `.subnet` of one"
    fail no_next(earlier, length, advice)
  }

  earlier.next(length) else fail no_next(earlier, length, "is outside {parent}")
}

fn no_next(earlier: Prefix, length: Int, reason: Str) -> Mistake {
  Mistake { message: "the next /{length} after {earlier} {reason}" }
}

fn address(parent: Prefix, index: Int) -> Address {
  parent.address(index) else fail Mistake {
    message: "address {index} is outside {parent}, whose addresses are 0 to {parent.size() - 1}",
  }
}

fn within(loose: Address, parent: Prefix) -> Address {
  loose.inside(parent) else fail Mistake { message: "{loose} is outside {parent}" }
}

fn contains(prefix: Prefix, other: Value) -> Bool {
  match other {
    :address(inner) => prefix.has(inner)
    :prefix(inner) => prefix.covers(inner)
    else => fail wrong_type("the argument of `.contains`", "an address or a prefix", other)
  }
}

fn nothing_named(target: Value, name: Str) -> Mistake {
  Mistake { message: "{target.described()} has no `.{name}`" }
}
