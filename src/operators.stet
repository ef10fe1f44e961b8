// What each operator does with each type of value. No value is ever converted to make it fit.
import ./expressions { Operator }
import ./ipv4 { Address, holds, is_same_block }
import ./values { Mistake, Value }

pub fn apply(left: Value, operator: Operator, right: Value) -> Value {
  // An operator never makes a prefix or a record, and only makes an address by moving one within
  // its parent.
  claim if succeeds { result is not :prefix(_) | :record(_) }
  claim if succeeds and result is :address(moved) {
    left is :address(start)
      and right is :number(steps)
      and start.parent is not none
      and moved.parent == start.parent
      and moved.position == start.position + if operator is :plus { steps } else { -steps }
  }

  // Such a move is refused only if it leaves that parent.
  claim if (left, operator, right) is (:address(start), :plus | :minus, :number(steps)) {
    wanted = start.position + if operator is :plus { steps } else { -steps }
    if start.parent is some(parent) and holds(parent, wanted) {
      succeeds and result is :address(_)
    } else {
      fails
    }
  }

  // A subnet's or an address's number never wraps around on its way to being used.
  claim if succeeds and result is :number(answer) {
    match (left, operator, right) {
      (:number(a), :plus, :number(b)) => answer == a + b
      (:number(a), :minus, :number(b)) => answer == a - b
      (:number(a), :times, :number(b)) => answer == a * b
      (:number(a), :divided, :number(b)) => b != 0 and answer == a.floor_div(b)
      (:number(a), :remainder, :number(b)) => b != 0 and answer == a.floor_mod(b)
      (:address(a), :minus, :address(b)) => answer == a.position - b.position
      else => false
    }
  }

  // Joining lists changes none of their items, so their addresses keep their parents.
  claim if succeeds and result is :list(joined) {
    left is :list(front)
      and right is :list(back)
      and identical(joined.value, front.value + back.value)
  }

  // Numbers and addresses compare by their place.
  claim if place_of(left) is some(a) and place_of(right) is some(b) and succeeds {
    match operator {
      :less => result == :bool(a < b)
      :at_most => result == :bool(a <= b)
      :equal => result == :bool(a == b)
      :unequal => result == :bool(a != b)
      :at_least => result == :bool(a >= b)
      :greater => result == :bool(a > b)
      else => true
    }
  }

  // Prefixes are equal if they're the same block of addresses, whatever their parents.
  claim if (left, operator, right) is (:prefix(a), :equal | :unequal, :prefix(b)) {
    succeeds and result == :bool(is_same_block(a, b) == (operator is :equal))
  }

  // An address can't even be compared with a prefix.
  claim if (left, right) is (:address(_), :prefix(_)) | (:prefix(_), :address(_)) { fails }

  match (left, operator, right) {
    (:bool(a), :either, :bool(b)) => :bool(a or b)
    (:bool(a), :both, :bool(b)) => :bool(a and b)
    (_, :equal, _) => :bool(are_equal(left, right))
    (_, :unequal, _) => :bool(not are_equal(left, right))
    (_, :less, _) => :bool(is_less(left, right))
    (_, :at_least, _) => :bool(not is_less(left, right))
    (_, :greater, _) => :bool(not is_less(left, right) and not are_equal(left, right))
    (_, :at_most, _) => :bool(is_less(left, right) or are_equal(left, right))
    (:number(_), :divided | :remainder, :number(0)) => {
      fail refusal(left, operator, right, "divides by zero")
    }
    (:number(a), :plus | :minus | :times | :divided | :remainder, :number(b)) => {
      :number(calculate(a, operator, b) else fail refusal(left, operator, right, "is too large"))
    }
    (:address(start), :plus | :minus, :number(steps)) => :address(move(start, operator, steps))
    (:address(a), :minus, :address(b)) => :number(a.position - b.position)
    (:text(a), :plus, :text(b)) => :text(a + b)
    (:list(a), :plus, :list(b)) => values.list(a.value + b.value)
    else => fail Mistake {
      message: "can't use `{operator.symbol}` on {left.described()} and {right.described()}",
    }
  }
}

spec fn place_of(value: Value) -> Int? {
  match value {
    :number(number) => number
    :address(address) => address.position
    else => none
  }
}

pub fn negate(value: Value) -> Value {
  claim if succeeds {
    value is :number(number) and result is :number(answer) and answer == -number
  }

  apply(:number(0), :minus, :number(value.expect_number("a negated value")))
}

// Returns none if the answer doesn't fit in a number.
fn calculate(a: Int, operator: Operator, b: Int) -> Int? {
  match operator {
    :plus => a.checked_add(b)
    :minus => a.checked_sub(b)
    :times => a.checked_mul(b)
    :divided => if a.checked_div(b) is none { none } else { a.floor_div(b) }
    :remainder => a.floor_mod(b)
    else => panic("only arithmetic operators are passed")
  }
}

fn move(start: Address, operator: Operator, steps: Int) -> Address {
  parent = start.parent else {
    advice = "has no parent prefix to stay inside. Give it one with `.within(PREFIX)`"
    fail refusal(:address(start), operator, :number(steps), advice)
  }

  if calculate(0, operator, steps) is some(offset) and start.moved(offset) is some(moved) {
    return moved
  }

  range = "{parent.first_address()} to {parent.last_address()}"
  fail refusal(:address(start), operator, :number(steps), "is outside {parent} ({range})")
}

// Comparing an address with a prefix is a mistake, and not just false.
pub fn are_equal(left: Value, right: Value) -> Bool {
  match (left, right) {
    (:number(a), :number(b)) => a == b
    (:text(a), :text(b)) => a == b
    (:bool(a), :bool(b)) => a == b
    (:address(a), :address(b)) => a.position == b.position
    (:prefix(a), :prefix(b)) => a.first == b.first and a.length == b.length
    else => fail incomparable(left, right)
  }
}

fn is_less(left: Value, right: Value) -> Bool {
  match (left, right) {
    (:number(a), :number(b)) => a < b
    (:address(a), :address(b)) => a.position < b.position
    else => fail incomparable(left, right)
  }
}

fn incomparable(left: Value, right: Value) -> Mistake {
  Mistake { message: "can't compare {left.described()} with {right.described()}" }
}

fn refusal(left: Value, operator: Operator, right: Value, reason: Str) -> Mistake {
  Mistake { message: "{left.written()} {operator.symbol} {right.written()} {reason}" }
}
