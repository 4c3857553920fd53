// The catalogs that the examples share, and helpers that make them short. Where a catalog takes
// `steps`, they're picks and locks to start with, as in "lock=Size Size=S Color=Red".

import picker { Choice, Combination, Option, Picker, Row }

pub fn shirts(steps: Str) -> Picker {
  rows = [
    Row { name: "Size", values: ["S", "M", "L", "XL"] },
    Row { name: "Color", values: ["Red", "Blue", "Green", "Pink"] },
    Row { name: "Sleeve", values: ["Short", "Long"] },
  ]

  combinations = [
    garment("M-Red-Short"),
    garment("S-Red-Short"),
    garment("M-Red-Long"),
    garment("S-Blue-Short", is_available: false),
    garment("M-Blue-Short"),
    garment("L-Blue-Long"),
    garment("L-Green-Short"),
    garment("S-Pink-Long", is_available: false),
  ]

  play(Picker(rows, combinations), steps)
}

pub fn jeans(steps: Str) -> Picker {
  rows = [
    Row { name: "Size", values: ["S", "M", "L"] },
    Row { name: "Fit", values: ["slim", "loose"] },
    Row { name: "Color", values: ["red", "blue", "green", "black"] },
  ]

  combinations = [
    garment("S-slim-red"),
    garment("S-slim-green"),
    garment("S-loose-blue"),
    garment("M-slim-red"),
    garment("M-slim-blue", is_available: false),
    garment("M-loose-red"),
    garment("M-loose-blue"),
    garment("M-loose-green"),
    garment("M-loose-black", is_available: false),
    garment("L-slim-black"),
  ]

  play(Picker(rows, combinations), steps)
}

// A garment's item is its values with hyphens between them.
pub fn garment(item: Str, is_available: Bool = true) -> Combination {
  Combination { item, values: item.split('-').map(word => Text(word)), is_available }
}

pub fn downloads(steps: Str) -> Picker {
  rows = [
    Row { name: "System", values: ["Linux", "macOS", "Windows"] },
    Row { name: "Processor", values: ["x64", "arm64"] },
    Row { name: "Format", values: ["zip", "installer"] },
  ]

  combinations = [
    Combination { item: "linux.zip", values: ["Linux", "x64", "zip"] },
    Combination { item: "mac.dmg", values: ["macOS", "x64", "installer"] },
    Combination { item: "mac.dmg", values: ["macOS", "arm64", "installer"] },
    Combination { item: "portable.zip", values: ["Linux", "arm64", "zip"] },
    Combination { item: "portable.zip", values: ["Windows", "x64", "zip"] },
    Combination { item: "portable.zip", values: ["Windows", "arm64", "zip"], is_available: false },
    Combination { item: "win.exe", values: ["Windows", "x64", "installer"] },
    Combination {
      item: "win-arm.exe",
      values: ["Windows", "arm64", "installer"],
      is_available: false,
    },
  ]

  play(Picker(rows, combinations), steps)
}

// One item for both processors. The combinations aren't in the order of the row's values.
pub fn universal_download() -> Picker {
  Picker(
    [Row { name: "Processor", values: ["x64", "arm64"] }],
    [
      Combination { item: "universal.dmg", values: ["arm64"] },
      Combination { item: "universal.dmg", values: ["x64"] },
    ],
  )
}

// A product with no options.
pub fn mug() -> Picker { Picker([], [Combination { item: "mug", values: [] }]) }

fn play(take shop: Picker, steps: Str) -> Picker {
  for word in steps.words() {
    (name, rest) = word.cut('=')
    value = rest else panic("a step needs a value")
    if name == "lock" { shop.lock(value) } else { shop.pick(name, value) }
  }

  shop
}

pub fn option(shop: Picker, row: Str, value: Str) -> Option {
  shop.view().row(row)?.option(value) else panic("no such option")
}

pub fn spelled(choices: [Choice]) -> Text {
  choices.map(choice => "{choice.row}={choice.value}").join(" ")
}
