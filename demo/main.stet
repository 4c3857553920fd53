// A download page in the terminal. Each argument is a click, as in `System=macOS Format=deb`, or
// else `lock=ROW`, `unlock=ROW` or `item=NAME`.

import picker { Alternative, Change, Choice, Combination, Option, Picker, Row, View }

fn downloads() -> Picker {
  rows = [
    Row { name: "System", values: ["Linux", "macOS", "Windows"] },
    Row { name: "Processor", values: ["x64", "arm64", "riscv64"] },
    Row { name: "Format", values: ["deb", "dmg", "zip"] },
  ]

  Picker(rows, [
    Combination { item: "app-x64.deb", values: ["Linux", "x64", "deb"] },
    Combination { item: "app-arm64.deb", values: ["Linux", "arm64", "deb"] },
    Combination { item: "app-linux-x64.zip", values: ["Linux", "x64", "zip"] },
    Combination { item: "app-linux-riscv64.zip", values: ["Linux", "riscv64", "zip"] },
    Combination { item: "app.dmg", values: ["macOS", "arm64", "dmg"] },
    Combination { item: "app-win-x64.zip", values: ["Windows", "x64", "zip"] },
    Combination {
      item: "app-win-arm64.zip",
      values: ["Windows", "arm64", "zip"],
      is_available: false,
    },
  ])
}

fn main() -> u8 {
  var page = downloads()
  for argument in Env.args() {
    (name, rest) = argument.utf8_lossy().cut('=')
    value = rest else {
      Log.line("write ROW=VALUE, such as System=Linux, or else lock=ROW, unlock=ROW or item=NAME")
      return 2
    }

    match name {
      "lock" => page.lock(value)
      "unlock" => page.unlock(value)
      "item" => page.open_item(value)
      else => page.pick(name, value)
    }
  }

  view = page.view()
  draw(view)
  if view.outcome is :sold_out(_) { draw_alternatives(page.alternatives(3)) }
  0
}

fn draw(view: View) {
  for row in view.rows {
    Console.print(if row.is_locked { "{row.name} (locked)" } else { row.name })
    for option in row.options {
      mark = match row.selected {
        :picked(value) if value == option.value => "(*)"
        :automatic(value) if value == option.value => "(=)"
        else => "( )"
      }

      Console.print("  {mark} {option.value.pad_end(9)}{hint(option)}".trim_end())
    }
  }

  Console.print(match view.outcome {
    :undecided => "Keep choosing."
    :available(item) => "Download {item}"
    :sold_out(item) => "Sorry, {item else "that"} isn't available."
  })
}

fn draw_alternatives(alternatives: [Alternative]) {
  if alternatives.is_empty() { Console.print("Nothing is available with the locked picks.") }
  for alternative in alternatives {
    Console.print("  Try {alternative.item}, which gives up {values_of(alternative.gives_up)}")
  }
}

fn hint(option: Option) -> Text {
  repairs = option.changes.filter(change => change.before is :picked(_)).map(describe).join(" and ")
  match option.label {
    :compatible => ""
    :conflict => repairs
    :sold_out => if repairs.is_empty() { "unavailable" } else { "unavailable, {repairs}" }
    :blocked => "blocked by {values_of(option.blocked_by)}, which you locked"
  }
}

fn values_of(choices: [Choice]) -> Text { choices.map(choice => choice.value).join(" and ") }

fn describe(change: Change) -> Text {
  value = change.after.value() else return "clears {change.row}"
  "changes {change.row} to {value}"
}
