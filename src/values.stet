// The values that templates calculate with, and the types that they declare.
import ./ipv4 { Address, Prefix }

pub type Value =
  | number(Int)
  | text(Text)
  | bool(Bool)
  | address(Address)
  | prefix(Prefix)
  | list(Frozen<List<Value>>)
  | record(Frozen<Map<Text, Value>>)

pub type Type = number | text | bool | address | prefix | list(Type) | record(List<Field>)
pub data Field { name: Text, type: Type }

// What's wrong with a calculation. Whoever catches it adds where it happened.
pub data Mistake { message: Text }

// An error report abbreviates a value past these, so that a long list can't bury the message.
const described_items = 8
const described_levels = 3

pub fn list(take items: List<Value>) -> Value {
  claim result is :list(made) and identical(made.value, old items)

  :list(Frozen.of(items))
}

pub fn record(take fields: Map<Text, Value>) -> Value { :record(Frozen.of(fields)) }

pub fn record_from_pairs(fields: [(Text, Value)]) -> Value {
  claim result is :record(made) and every field in fields { made.has(field.0) }
  claim result is :record(made) and every name, value in made {
    any field in fields { field.0 == name and identical(field.1, value) }
  }

  record(Map.of(fields, field => field))
}

pub spec fn has_type(value: Value, wanted: Type) -> Bool {
  match wanted {
    :number => value is :number(_)
    :text => value is :text(_)
    :bool => value is :bool(_)
    :address => value is :address(_)
    :prefix => value is :prefix(_)
    :list(item_type) => value is :list(items) and every item in items { has_type(item, item_type) }
    :record(fields) => value is :record(given) and every field in fields {
      given.get(field.name) is some(found) and has_type(found, field.type)
    }
  }
}

// Whether `kept` is the value with just its declared fields, and no other change at any depth.
pub spec fn is_declared_part(kept: Value, value: Value, wanted: Type) -> Bool {
  match wanted {
    :number | :text | :bool | :address | :prefix => identical(kept, value)
    :list(item_type) => value is :list(items)
      and kept is :list(kept_items)
      and kept_items.size == items.size
      and every index in 0..items.size {
        is_declared_part(kept_items[index], items[index], item_type)
      }
    :record(fields) => value is :record(given)
      and kept is :record(kept_fields)
      and every field in fields { kept_fields.has(field.name) }
      and every name, part in kept_fields {
        given.get(name) is some(whole) and any field in fields {
          field.name == name and is_declared_part(part, whole, field.type)
        }
      }
  }
}

// Checks a value against its declared type. Records lose the fields that weren't declared, so that
// a template can't use a value whose type nobody checked. `name` is for messages.
pub fn conform(value: Value, wanted: Type, name: Str) -> Value {
  claim succeeds == has_type(value, wanted)

  // So an address keeps its place and its parent, and a list keeps its items in their order.
  claim if succeeds { is_declared_part(result, value, wanted) }

  match (value, wanted) {
    (:number(_), :number) | (:text(_), :text) | (:bool(_), :bool) => value
    (:address(_), :address) | (:prefix(_), :prefix) => value
    (:list(items), :list(item_type)) => {
      var checked = List<Value>()
      for index, item in items { checked.push(conform(item, item_type, "{name}[{index}]")) }
      list(checked)
    }
    (:record(given), :record(fields)) => {
      var checked = Map<Text, Value>()
      for field in fields {
        found = given.get(field.name) else fail Mistake {
          message: "{name} has no field `{field.name}`: it's {value.described()}",
        }

        checked[field.name] = conform(found, field.type, "{name}.{field.name}")
      }

      record(checked)
    }
    else => fail wrong_type(name, wanted.noun(), value)
  }
}

// These take a value apart, and fail if it has another type. `role` says what it was meant for.
pub fn Value.expect_number(self, role: Str) -> Int {
  if self is :number(number) { number } else { fail wrong_type(role, "a number", self) }
}

pub fn Value.expect_bool(self, role: Str) -> Bool {
  if self is :bool(truth) { truth } else { fail wrong_type(role, "true or false", self) }
}

pub fn Value.expect_text(self, role: Str) -> Text {
  if self is :text(text) { text } else { fail wrong_type(role, "text", self) }
}

pub fn Value.expect_address(self, role: Str) -> Address {
  if self is :address(address) { address } else { fail wrong_type(role, "an address", self) }
}

pub fn Value.expect_prefix(self, role: Str) -> Prefix {
  if self is :prefix(prefix) { prefix } else { fail wrong_type(role, "a prefix", self) }
}

pub fn Value.expect_list(self, role: Str) -> Frozen<List<Value>> {
  if self is :list(items) { items } else { fail wrong_type(role, "a list", self) }
}

pub fn wrong_type(role: Str, wanted: Str, found: Value) -> Mistake {
  Mistake { message: "{role} must be {wanted}, but it's {found.described()}" }
}

table Type.noun(self) -> Str {
  :number    => "a number"
  :text      => "text"
  :bool      => "true or false"
  :address   => "an address"
  :prefix    => "a prefix"
  :list(_)   => "a list"
  :record(_) => "a record"
}

// Returns the value as it appears in a configuration.
pub fn Value.printed(self) -> Text {
  match self {
    :text(text) => text
    :list(_) | :record(_) => fail Mistake { message: "can't print {@described()}" }
    :number(_) | :bool(_) | :address(_) | :prefix(_) => @written()
  }
}

// Returns the value with its type, for a message.
pub fn Value.described(self) -> Text {
  kind = match self {
    :number(_) => "the number"
    :text(_) => "the text"
    :bool(_) => "the bool"
    :address(_) => "the address"
    :prefix(_) => "the prefix"
    :list(_) => "the list"
    :record(_) => "the record"
  }

  "{kind} {@written()}"
}

pub fn Value.assigned_to(self, name: Str) -> Text { "{name} = {@written()}" }

// Returns the value as a site file would write it, abbreviated if it's large.
pub fn Value.written(self, levels: Int = described_levels) -> Text {
  match self {
    :number(number) => "{number}"
    :text(text) => "\"{text.replace("\\", "\\\\").replace("\"", "\\\"")}\""
    :bool(truth) => "{truth}"
    :address(address) => "{address}"
    :prefix(prefix) => "{prefix}"
    :list(_) if levels == 0 => "[...]"
    :record(_) if levels == 0 => "\{...}"
    :list(items) => {
      var parts = items.first_items(described_items).map(item => item.written(levels - 1))
      if items.size > parts.size { parts.push("and {items.size - parts.size} more") }
      "[{parts.join(", ")}]"
    }
    :record(fields) => {
      parts = fields.map((name, field) => "{name} = {field.written(levels - 1)}")
      "\{{parts.join(", ")}}"
    }
  }
}
