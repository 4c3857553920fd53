// The catalogs that the examples share, and helpers that make them short.

import picker { Choice, Combination, Picker, Row }

pub fn shirts() -> Picker {
  rows = [
    Row { name: "Size", values: ["S", "M", "L", "XL"] },
    Row { name: "Color", values: ["Red", "Blue", "Green", "Pink"] },
    Row { name: "Sleeve", values: ["Short", "Long"] },
  ]

  Picker(rows, [
    shirt("M Red Short"),
    shirt("S Red Short"),
    shirt("M Red Long"),
    shirt("S Blue Short", is_available: false),
    shirt("M Blue Short"),
    shirt("L Blue Long"),
    shirt("L Green Short"),
    shirt("S Pink Long", is_available: false),
  ])
}

fn shirt(item: Str, is_available: Bool = true) -> Combination {
  Combination { item, values: item.words().map(word => Text(word)), is_available }
}

pub fn after(steps: Str) -> Picker { play(shirts(), steps) }

pub fn jeans(steps: Str) -> Picker {
  rows = [
    Row { name: "Size", values: ["S", "M", "L"] },
    Row { name: "Fit", values: ["slim", "loose"] },
    Row { name: "Color", values: ["red", "blue", "green", "black"] },
  ]

  combinations = [
    pair("S-slim-red"),
    pair("S-slim-green"),
    pair("S-loose-blue"),
    pair("M-slim-red"),
    pair("M-slim-blue", is_available: false),
    pair("M-loose-red"),
    pair("M-loose-blue"),
    pair("M-loose-green"),
    pair("M-loose-black", is_available: false),
    pair("L-slim-black"),
  ]

  play(Picker(rows, combinations), steps)
}

fn pair(item: Str, is_available: Bool = true) -> Combination {
  Combination { item, values: item.split('-').map(word => Text(word)), is_available }
}

pub fn downloads(steps: Str) -> Picker {
  rows = [
    Row { name: "System", values: ["Linux", "macOS", "Windows"] },
    Row { name: "Processor", values: ["x64", "arm64"] },
    Row { name: "Format", values: ["zip", "installer"] },
  ]

  combinations = [
    Combination { item: "linux.zip", values: ["Linux", "x64", "zip"] },
    Combination { item: "mac.dmg", values: ["macOS", "x64", "installer"] },
    Combination { item: "mac.dmg", values: ["macOS", "arm64", "installer"] },
    Combination { item: "portable.zip", values: ["Linux", "arm64", "zip"] },
    Combination { item: "portable.zip", values: ["Windows", "x64", "zip"] },
    Combination { item: "portable.zip", values: ["Windows", "arm64", "zip"], is_available: false },
    Combination { item: "win.exe", values: ["Windows", "x64", "installer"] },
    Combination {
      item: "win-arm.exe",
      values: ["Windows", "arm64", "installer"],
      is_available: false,
    },
  ]

  play(Picker(rows, combinations), steps)
}

// Takes each step in turn, as in "lock=Size Size=S Color=Red".
fn play(take shop: Picker, steps: Str) -> Picker {
  for word in steps.words() {
    (name, rest) = word.cut('=')
    value = rest else panic("a step needs a value")
    if name == "lock" { shop.lock(value) } else { shop.pick(name, value) }
  }

  shop
}

pub fn spelled(choices: [Choice]) -> Text {
  choices.map(choice => "{choice.row}={choice.value}").join(" ")
}
