// What the caller lists: the rows of choices, and the combinations of their values that exist.

// A row of choices, such as "Size", with its values in the order that they're shown.
pub data Row { name: Text, values: List<Text> }

// Something that exists. It has one value for each row, in the rows' order. `item` is the caller's
// name for it, such as a SKU or a URL, and several combinations may share one.
pub data Combination { item: Text, values: List<Text>, is_available: Bool = true }

// A combination as the picker keeps it, so that filtering and grouping don't copy its text.
pub type Listing = Frozen<Combination>

// A value in a row, by name.
pub data Choice { row: Text, value: Text }

// A value that a person picked, in the row at this position. Lists of picks run oldest to newest.
pub data Pick { row: Size, value: Text }

pub fn Pick.is_in(self, listing: Listing) -> Bool {
  claim result == (@row < listing.values.size and listing.values[@row] == @value)

  listing.values.get(@row) == @value
}

// Why a catalog was refused. A number is a position in the list of combinations, from 0.
pub type CatalogError =
  | repeated_row(Text)
  | repeated_value(Choice)
  | wrong_value_count(Size)
  | unlisted_value(Size, Choice)
  | repeated_combination(Size)

CatalogError is Shown {
  fn text(self) -> Text {
    match self {
      :repeated_row(name) => "two rows are named \"{name}\""
      :repeated_value(choice) => "the row \"{choice.row}\" lists \"{choice.value}\" twice"
      :wrong_value_count(at) => "combination {at} doesn't have one value for each row"
      :unlisted_value(at, choice) =>
        "combination {at} has \"{choice.value}\", which the row \"{choice.row}\" doesn't list"
      :repeated_combination(at) => "combination {at} has the same values as an earlier one"
    }
  }
}

// Refuses a catalog in which a name could mean two things, or a combination could never be chosen.
pub fn check(rows: [Row], combinations: [Combination]) fails CatalogError {
  claim if succeeds {
    every combination in combinations { combination.values.size == rows.size }
  }

  var names = Set<Str>()
  for row in rows {
    if not names.add(row.name) { fail :repeated_row(row.name) }
  }

  listed = rows.map(row => listed_values(row))
  var seen = Set<List<Text>>()
  for at, combination in combinations {
    if combination.values.size != rows.size { fail :wrong_value_count(at) }
    for row, value in combination.values {
      if not listed[row].has(value) {
        fail :unlisted_value(at, Choice { row: rows[row].name, value })
      }
    }

    if not seen.add(combination.values) { fail :repeated_combination(at) }
  }
}

fn listed_values(row: Row) -> Set<Text> fails CatalogError {
  var values = Set<Text>()
  for value in row.values {
    if not values.add(value) { fail :repeated_value(Choice { row: row.name, value }) }
  }

  values
}
