#!/bin/sh
# Adds the package to a new program, as README.md says to, and proves that the program can't panic.
# A user's program is proved apart from the package, so the package's own proofs don't show this.
set -eu

package=$PWD
program=$(mktemp -d)
trap 'rm -rf "$program"' EXIT

cd "$program"
stet new shop tool empty
cd shop
stet add "$package" local/picker

cat > src/main.stet <<'END'
must not panic

import local/picker { Combination, Picker, Row }

fn main() {
  rows = [Row { name: "Size", values: ["S"] }]
  var shop = Picker(rows, [Combination { item: "small", values: ["S"] }])
  shop.pick("Size", "S")
  if shop.view().outcome is :available(item) { Console.print("Buy {item}") }
}
END

stet prove
