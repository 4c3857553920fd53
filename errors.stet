// The ways that a Picker's calls can fail, and their wording. CatalogError is in catalog.stet.

part of picker

// A name that the catalog doesn't have. A value that's in no combination counts as one.
pub type NotFound = row(Text) | value(Choice) | item(Text)

NotFound is Shown {
  fn text(self) -> Text {
    match self {
      :row(name) => "no row is named \"{name}\""
      :value(choice) => "no combination has \"{choice.value}\" in the row \"{choice.row}\""
      :item(item) => "no combination is the item \"{item}\""
    }
  }
}

// A value or an item that doesn't exist with the locked picks. A click names the same ones as its
// preview.
pub data Blocked { blocked_by: List<Choice> }

Blocked is Shown {
  fn text(self) -> Text { blocked_message(@blocked_by) }
}

// Why a combination wasn't taken. `blocked` has the locked picks that it lacks, in the rows' order.
pub type TakeError = unknown | sold_out(Text) | blocked(List<Choice>)

TakeError is Shown {
  fn text(self) -> Text {
    match self {
      :unknown => "no combination has those values"
      :sold_out(item) => "the item \"{item}\" is sold out"
      :blocked(choices) => blocked_message(choices)
    }
  }
}

// Saved picks that no combination has together, or that name a row twice.
pub data ConflictingPicks {}

ConflictingPicks is Shown {
  fn text(self) -> Text { "the saved picks don't exist together" }
}

// Values that no combination has, as when there are too few or too many.
pub data UnknownCombination { values: List<Text> }

UnknownCombination is Shown {
  fn text(self) -> Text {
    named = @values.map(value => "\"{value}\"")
    "no combination has the values [{named.join(", ")}]"
  }
}

fn blocked_message(choices: [Choice]) -> Text {
  named = choices.map(choice => "\"{choice.value}\" in the row \"{choice.row}\"")
  "locked picks are in the way: {named.join(", ")}"
}
