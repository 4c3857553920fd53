// The catalog that the examples share, and helpers that make them short.

import picker { Choice, Combination, Picker, Row }

pub fn shirts() -> Picker {
  rows = [
    Row { name: "Size", values: ["S", "M", "L", "XL"] },
    Row { name: "Color", values: ["Red", "Blue", "Green", "Pink"] },
    Row { name: "Sleeve", values: ["Short", "Long"] },
  ]

  Picker(rows, [
    shirt("M Red Short"),
    shirt("S Red Short"),
    shirt("M Red Long"),
    shirt("S Blue Short", is_available: false),
    shirt("M Blue Short"),
    shirt("L Blue Long"),
    shirt("L Green Short"),
    shirt("S Pink Long", is_available: false),
  ])
}

fn shirt(item: Str, is_available: Bool = true) -> Combination {
  Combination { item, values: item.words().map(word => Text(word)), is_available }
}

// Clicks on each value in turn, as in "Size=S Color=Red".
pub fn after(clicks: Str) -> Picker {
  var shop = shirts()
  for word in clicks.words() {
    (row, value) = word.cut('=')
    shop.pick(row, value else panic("a click needs a value"))
  }

  shop
}

pub fn spelled(choices: [Choice]) -> Text {
  choices.map(choice => "{choice.row}={choice.value}").join(" ")
}
