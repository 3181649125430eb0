// The tests that a row has to pass, beyond being in the range, such as `album=7`.
import ./keys
import ./pages { Damaged }
import ./schema { Column, Finder }

pub table Operator | symbol: Str {
  equal            | "="
  unequal          | "!="
  less             | "<"
  at_most          | "<="
  greater          | ">"
  at_least         | ">="
}

const operator_starts = ascii_set("=!<>")

// Cuts a condition into a column's name, an operator and a value. Returns none if it has no
// operator.
pub fn parts_of(text: Str) -> (Text, Operator, Text)? {
  at = try text.find_in(operator_starts)
  fitting = Operator.all.filter(operator => text[at..].starts_with(operator.symbol))
  operator = try fitting.max_by(each_one => each_one.symbol.size)
  (text[..at], operator, text[at + operator.symbol.size..])
}

spec fn Operator.relates(self, cell: [u8], value: [u8]) -> Bool {
  match self {
    :equal => cell == value
    :unequal => cell != value
    :less => cell.less(value)
    :at_most => cell.less(value) or cell == value
    :greater => not cell.less(value) and cell != value
    :at_least => not cell.less(value)
  }
}

inline fn Operator.holds(self, cell: [u8], value: [u8]) -> Bool {
  claim result == @relates(cell, value)

  match keys.compare(cell, value) {
    :less => self is :unequal | :less | :at_most
    :equal => self is :equal | :at_most | :at_least
    :greater => self is :unequal | :greater | :at_least
  }
}

pub data Condition { finder: Finder, operator: Operator, value: List<u8> }

// Fails if the text isn't a value of the column's type.
pub fn Condition.new(columns: [Column], column: Size, operator: Operator, text: Str) -> Condition {
  Condition { finder: Finder(columns, column), operator, value: columns[column].cell_of(text) }
}

pub spec fn admit(conditions: [Condition], row: [u8]) -> Bool {
  every condition in conditions {
    condition.finder.cell_in(row) is some(cell)
      and condition.operator.relates(cell, condition.value)
  }
}

// Fails if the row lacks a cell.
pub inline fn are_met(conditions: [Condition], row: [u8]) -> Bool {
  claim if succeeds { result == admit(conditions, row) }

  for condition in conditions {
    cell = condition.finder.cell_in(row) else fail Damaged { what: "a row" }
    if not condition.operator.holds(cell, condition.value) { return false }
  }

  true
}

test "the operator is the longest that fits at the first sign, and the rest is the value" {
  expect parts_of("album=7") == ("album", :equal, "7")
  expect parts_of("a!=b<c") == ("a", :unequal, "b<c")
  expect parts_of("a<=") == ("a", :at_most, "")
  expect parts_of("a>==b") == ("a", :at_least, "=b")
  expect parts_of("a==b") == ("a", :equal, "=b")
  expect parts_of("a=<b") == ("a", :equal, "<b")
  expect parts_of("a<>b") == ("a", :less, ">b")
  expect parts_of("é > b ") == ("é ", :greater, " b ")
  expect parts_of(each("", "album", "a!", "a!b=c")) is none
}
