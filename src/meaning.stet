// What an expression means, as a definition for claims. None of it is built or run. An expression
// with an error in any part that's needed has no meaning, which is written as none.
import ./expressions { Binding, Expression }
import ./methods
import ./operators
import ./values { Value }

pub type Variable = MapEntry<Text, Value>

pub spec fn means(expression: Expression, scope: [Variable], value: Value) -> Bool {
  of(expression, scope) is some(meant) and identical(value, meant)
}

// Only an operator or a method ever makes a new address or prefix, and they have their own claims.
pub spec fn of(expression: Expression, scope: [Variable]) -> Value? {
  match expression.form {
    :literal(value) => value
    :variable(name) => look_up(scope, name)
    :list(items) => values.list(try of_items(items, scope))
    :record(fields) => values.record_from_pairs(try of_bindings(fields, scope))
    :negation(inner) => operators.negate(try of(inner, scope)) catch _ { none }
    :opposite(inner) => match of(inner, scope) {
      some(:bool(truth)) => Value.bool(not truth)
      else => none
    }
    :binary(left, operator, right) => match (try of(left, scope), operator) {
      (:bool(true), :either) => Value.bool(true)
      (:bool(false), :both) => Value.bool(false)
      (first, _) => operators.apply(first, operator, try of(right, scope)) catch _ { none }
    }
    :choice(condition, yes, no) => match of(condition, scope) {
      some(:bool(true)) => of(yes, scope)
      some(:bool(false)) => of(no, scope)
      else => none
    }
    :item(list, index) => match (of(list, scope), of(index, scope)) {
      (some(:list(items)), some(:number(at))) => items.get(at)
      else => none
    }
    :dot(target, name, arguments) => {
      methods.get(try of(target, scope), name, try of_items(arguments, scope)) catch _ { none }
    }
  }
}

pub spec fn look_up(scope: [Variable], name: Str) -> Value? {
  scope[try scope.find_where(variable => variable.key == name)].value
}

pub spec fn of_items(items: [Expression], scope: [Variable]) -> List<Value>? {
  claim if result is some(found) { found.size == items.size }

  if any item in items { of(item, scope) is none } { return none }
  items.map(item => of(item, scope) else unused)
}

pub spec fn of_bindings(bindings: [Binding], scope: [Variable]) -> List<(Text, Value)>? {
  if any binding in bindings { of(binding.value, scope) is none } { return none }
  bindings.map(binding => (binding.name, of(binding.value, scope) else unused))
}

// A `map` needs a value even for the case that the line above it has ruled out.
const unused: Value = :bool(false)
