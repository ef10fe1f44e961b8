// Works out an expression's value.
import ./expressions { Binding, Expression, max_nesting }
import ./meaning { means }
import ./methods
import ./operators
import ./values { Mistake, Value }

// The variables that an expression can see.
pub type Scope = Map<Text, Value>

// A mistake in the innermost expression that failed, with the variables that it mentions, each
// written as `name = value`.
pub data Miscalculation { message: Text, offset: Size, variables: List<Text> }

pub fn evaluate(expression: Expression, scope: Scope) -> Value {
  // The only expression that has a meaning and is refused is one that nests too deeply.
  claim if fails Miscalculation(e) and meaning.of(expression, scope.entry_list()) is not none {
    e.message == expressions.too_deep
  }

  claim if succeeds { means(expression, scope.entry_list(), result) }

  evaluate_as(expression, scope, value => value)
}

// Evaluates an expression for a caller that needs one type. If `convert` refuses the value, that's
// reported like any other mistake in the expression.
pub fn evaluate_as<T: Owned>(
  expression: Expression,
  scope: Scope,
  convert: fn(Value) -> T fails Mistake,
) -> T {
  convert(evaluate_nested(expression, scope)) catch e {
    match e {
      Miscalculation(inner) => fail inner
      Mistake(mistake) => fail explain(mistake, expression, scope)
      TooDeep(_) => fail too_deep(expression)
    }
  }
}

fn evaluate_nested(expression: Expression, scope: Scope) -> Value {
  max_depth max_nesting
  claim if meaning.of(expression, scope.entry_list()) is not none { succeeds or fails TooDeep {} }
  claim if succeeds { means(expression, scope.entry_list(), result) }

  calculate(expression, scope) catch Mistake(mistake) { fail explain(mistake, expression, scope) }
}

fn calculate(expression: Expression, scope: Scope) -> Value {
  claim if meaning.of(expression, scope.entry_list()) is not none { succeeds or fails TooDeep {} }
  claim if succeeds { means(expression, scope.entry_list(), result) }

  match expression.form {
    :literal(value) => value
    :variable(name) => look_up(name, scope)
    :list(items) => values.list(evaluate_items(items, scope))
    :record(fields) => values.record_from_pairs(evaluate_fields(fields, scope))
    :negation(inner) => operators.negate(evaluate_nested(inner, scope))
    :opposite(inner) => :bool(not evaluate_nested(inner, scope).expect_bool("what follows `not`"))
    :binary(left, operator, right) => {
      first = evaluate_nested(left, scope)
      if (first, operator) is (:bool(true), :either) | (:bool(false), :both) { return first }
      operators.apply(first, operator, evaluate_nested(right, scope))
    }
    :choice(condition, yes, no) => {
      is_true = evaluate_nested(condition, scope).expect_bool("a condition")
      evaluate_nested(if is_true { yes } else { no }, scope)
    }
    :item(list, index) => item_of(evaluate_nested(list, scope), evaluate_nested(index, scope))
    :dot(target, name, arguments) => {
      owner = evaluate_nested(target, scope)
      methods.get(owner, name, evaluate_items(arguments, scope))
    }
  }
}

fn look_up(name: Str, scope: Scope) -> Value {
  claim if meaning.look_up(scope.entry_list(), name) is some(meant) {
    succeeds and identical(result, meant)
  } else {
    fails
  }

  scope.get(name) else fail Mistake { message: "`{name}` isn't defined here" }
}

fn evaluate_items(items: [Expression], scope: Scope) -> List<Value> {
  spec wanted = meaning.of_items(items, scope.entry_list())
  claim if succeeds { wanted is some(meant) and identical(result, meant) }
  claim if wanted is not none { succeeds or fails TooDeep {} }

  items.map(item => evaluate_nested(item, scope))
}

fn evaluate_fields(fields: [Binding], scope: Scope) -> List<(Text, Value)> {
  spec wanted = meaning.of_bindings(fields, scope.entry_list())
  claim if succeeds { wanted is some(meant) and identical(result, meant) }
  claim if wanted is not none { succeeds or fails TooDeep {} }

  fields.map(field => (field.name, evaluate_nested(field.value, scope)))
}

fn item_of(list: Value, index: Value) -> Value {
  items = list.expect_list("what comes before `[`")
  at = index.expect_number("an item's number")
  items.get(at)
    else fail Mistake { message: "there's no item {at} in {list.described()}, counting from 0" }
}

pub fn explain(mistake: Mistake, expression: Expression, scope: Scope) -> Miscalculation {
  var names = Set<Text>()
  expression.collect_variables(edit names) catch _ { return too_deep(expression) }
  Miscalculation {
    message: mistake.message,
    offset: expression.offset,
    variables: names.filter_map(name => scope.get(name).map(value => value.assigned_to(name))),
  }
}

fn too_deep(expression: Expression) -> Miscalculation {
  Miscalculation { message: expressions.too_deep, offset: expression.offset, variables: [] }
}
