// What the caller lists: the rows of choices, and the combinations of their values that exist.

// A row of choices, such as "Size", with its values in the order that they're shown.
pub data Row { name: Text, values: List<Text> }

// Something that exists. It has one value for each row, in the rows' order. `item` is the caller's
// name for it, such as a SKU or a URL, and several combinations may share one.
pub data Combination { item: Text, values: List<Text>, is_available: Bool = true }

// A combination as the picker keeps it, so that filtering and grouping don't copy its text.
pub type Listing = Frozen<Combination>

// A value in a row, by name.
pub data Choice { row: Text, value: Text }

// Why a catalog was refused. A number is a position in the list of combinations, from 0.
pub type CatalogError =
  | repeated_row(Text)
  | repeated_value(Choice)
  | wrong_value_count(Size)
  | unlisted_value(Size, Choice)
  | repeated_combination(Size)

CatalogError is Shown {
  fn text(self) -> Text {
    match self {
      :repeated_row(name) => "two rows are named \"{name}\""
      :repeated_value(choice) => "the row \"{choice.row}\" lists \"{choice.value}\" twice"
      :wrong_value_count(at) => "combination {at} doesn't have one value for each row"
      :unlisted_value(at, choice) =>
        "combination {at} has \"{choice.value}\", which the row \"{choice.row}\" doesn't list"
      :repeated_combination(at) => "combination {at} has the same values as an earlier one"
    }
  }
}

// Refuses a catalog in which a name could mean two things, or a combination could never be chosen.
pub fn check(rows: [Row], combinations: [Combination]) fails CatalogError {
  claim succeeds == is_valid(rows, combinations)
  claim if fails error { is_real_fault(error, rows, combinations) }

  check_names(rows)
  listed = rows.map(row => listed_values(row))
  check_combinations(rows, listed, combinations)
}

fn check_names(rows: [Row]) fails CatalogError {
  claim succeeds == rows.all_distinct(row => row.name)
  claim if fails error {
    error is :repeated_row(name) and rows.count(row => row.name == name) > 1
  }

  var names = Set<Str>()
  for at, row in rows {
    invariant every name in names { rows[..at].count(earlier => earlier.name == name) > 0 }

    if not names.add(row.name) { fail :repeated_row(row.name) }
  }
}

fn listed_values(row: Row) -> Set<Text> fails CatalogError {
  claim succeeds == row.values.all_distinct(value => value)
  claim if succeeds {
    every value: Text { result.has(value) == row.values.has(value) }
  }

  claim if fails error {
    error is :repeated_value(choice) and is_listed_twice(choice, row)
  }

  var values = Set<Text>()
  for at, value in row.values {
    invariant every seen in values { row.values[..at].count(earlier => earlier == seen) > 0 }

    if not values.add(value) { fail :repeated_value(Choice { row: row.name, value }) }
  }

  values
}

// `listed` has each row's values.
fn check_combinations(rows: [Row], listed: [Set<Text>], combinations: [Combination])
    fails CatalogError {
  proved require listed.size == rows.size
  proved require every at, row in rows {
    every value: Text { listed[at].has(value) == row.values.has(value) }
  }

  claim succeeds == are_valid_combinations(rows, combinations)
  claim if fails error { is_real_fault(error, rows, combinations) }

  var seen = Set<List<Text>>()
  for at, combination in combinations {
    if combination.values.size != rows.size { fail :wrong_value_count(at) }
    for row, value in combination.values {
      if not listed[row].has(value) {
        fail :unlisted_value(at, Choice { row: rows[row].name, value })
      }
    }

    if not seen.add(combination.values) { fail :repeated_combination(at) }
  }
}

// The claims are written in terms of these definitions, which are never compiled.

pub spec fn is_valid(rows: [Row], combinations: [Combination]) -> Bool {
  are_unambiguous(rows) and are_valid_combinations(rows, combinations)
}

pub spec fn are_valid_combinations(rows: [Row], combinations: [Combination]) -> Bool {
  combinations.all_distinct(combination => combination.values)
    and every combination in combinations { are_listed(combination.values, rows) }
}

pub spec fn are_unambiguous(rows: [Row]) -> Bool {
  rows.all_distinct(row => row.name)
    and every row in rows { row.values.all_distinct(value => value) }
}

// There's one value for each row, and that row lists it.
pub spec fn are_listed(values: [Text], rows: [Row]) -> Bool {
  values.size == rows.size and every row, value in values { rows[row].values.has(value) }
}

// The catalog has the mistake that the error describes, in the place that it names.
pub spec fn is_real_fault(error: CatalogError, rows: [Row], combinations: [Combination]) -> Bool {
  match error {
    :repeated_row(name) => rows.count(row => row.name == name) > 1
    :repeated_value(choice) => any row in rows { is_listed_twice(choice, row) }
    :wrong_value_count(at) => at < combinations.size and combinations[at].values.size != rows.size
    :unlisted_value(at, choice) => at < combinations.size and any position, row in rows {
      row.name == choice.row
        and combinations[at].values.get(position) == choice.value
        and not row.values.has(choice.value)
    }
    :repeated_combination(at) => at < combinations.size
      and any earlier in 0..at { combinations[earlier].values == combinations[at].values }
  }
}

pub spec fn is_listed_twice(choice: Choice, row: Row) -> Bool {
  row.name == choice.row and row.values.count(value => value == choice.value) > 1
}
