#!/bin/sh
# Adds the package to a new program, as README.md says to, and proves that the program can't panic
# or run forever. A user's program is proved separately, so our own proofs don't show this.
set -eu

package=$PWD
program=$(mktemp -d)
trap 'rm -rf "$program"' EXIT

cd "$program"
stet new shop tool empty
cd shop
stet add "$package" local/picker

cat > src/main.stet <<'END'
must not panic
must terminate

import local/picker { Combination, Picker, Row }

// Makes every public call, on any catalog and with any names.
pub fn browse(
  take rows: List<Row>,
  combinations: [Combination],
  row: Str,
  value: Str,
  limit: Size,
) -> Bool {
  var shop = Picker(rows, combinations)
  shop.set_available(combinations.map(combination => combination.item), true)
  shop.set_combinations_available(combinations.map(combination => combination.values), true)
  shop.lock(row)
  shop.pick(row, value)
  for alternative in shop.alternatives(limit) { shop.take_combination(alternative.values) }
  for combination in combinations { shop.open_item(combination.item) }
  shop = shop.restored(shop.picks(), shop.locks())
  view = shop.view()
  shown = view.row(row) else return false
  option = shown.option(shown.selected.value() else value) else return false
  for choice in shop.picks() + shop.rules_out(row, value) + option.gives_up() {
    shop.clear(choice.row)
  }

  for name in shop.locks() { shop.unlock(name) }
  shop.clear_all()
  shop.outcome() == option.outcome
}

fn main() {
  _ = browse([], [], "Size", "S", 3) catch error { Console.print("{error}") }
}
END

stet prove
