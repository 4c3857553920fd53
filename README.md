# picker
Runs several rows of choices, such as a shirt's size and color, over a sparse list of the
combinations that really exist. It labels each value, previews each click, repairs a conflicting
selection with the fewest changes, fills in rows that have one possibility, and resolves the item.
It draws nothing and uses no ports.

Add it with `stet add DIR local/picker`, where DIR is this folder.

```stet
import local/picker { Combination, Picker, Row }

fn main() {
  rows = [
    Row { name: "Size", values: ["S", "M", "L"] },
    Row { name: "Color", values: ["Red", "Blue", "Green"] },
  ]

  var shirts = Picker(rows, [
    Combination { item: "red-s", values: ["S", "Red"] },
    Combination { item: "red-m", values: ["M", "Red"] },
    Combination { item: "blue-s", values: ["S", "Blue"], is_available: false },
    Combination { item: "blue-m", values: ["M", "Blue"] },
    Combination { item: "green-l", values: ["L", "Green"] },
  ])

  shirts.pick("Size", "S")
  for option in shirts.view().rows[1].options {
    Console.print("{option.value}: {option.label}, gives up {option.gives_up().size}")
  }

  shirts.pick("Color", "Green")  // There's no small green shirt, so S goes and L is filled in.
  if shirts.outcome() is :available(item) { Console.print("Buy {item}") }
}
```
```
Red: compatible, gives up 0
Blue: sold_out, gives up 0
Green: conflict, gives up 1
Buy green-l
```

demo/main.stet is a whole download page in the terminal. Build it with
`stet build demo/main.stet -o tmp/demo`, and try `tmp/demo System=Windows Format=zip`.

## Calls
| Call | What it does |
|-|-|
| `Picker(rows, combinations)` | Starts with nothing picked. Fails with a `CatalogError` if a row, value or combination is repeated, or a combination doesn't have one listed value for each row. |
| `pick(row, value)` | Makes the value the newest pick, and gives up any picks that it has to. |
| `clear(row)`, `clear_all()` | Takes picks back. |
| `view()` | Returns the outcome, and each row with its `selected` value and its `options`. |
| `outcome()` | Returns `:available(item)`, `:undecided` or `:sold_out(item?)`. |
| `rules_out(row, value)` | Returns the values that are compatible now, and wouldn't be after that click. |
| `set_available(items, is_available)` | Updates the stock. It never changes the picks. |
| `picks()` | Returns the picks, oldest first. Pick them in order to restore a session. |

A call that names an unknown row, value or item fails with `NotFound`, and changes nothing. A value
that's in no combination counts as unknown, even if its row lists it.

A row's `selected` is `:empty`, `:picked(value)` or `:automatic(value)`. Each of its options has a
`label`, and a preview of the click: the `changes` to other rows, each with its `before` and `after`,
and the `outcome`. `gives_up()` lists just the picks that would go.

| Label | With the picks in the other rows, the value | Picking it |
|-|-|-|
| `:compatible` | leads to an available combination | keeps those picks |
| `:sold_out` | exists but isn't available, or else is available nowhere | keeps them if it exists with them, and otherwise as many as it can. The outcome is sold out |
| `:conflict` | doesn't exist, but is available with other picks | gives up as few as it takes to reach an available combination, the older ones in a tie |

Automatic choices never cause a conflict. NOTES.md has the finer points. Two matter to any screen:
- **Sell the item in the view that you drew.** A change of stock can move an automatic choice, so a
  later `outcome()`, or a restored session, may name another item.
- **Offer a way to clear a pick.** When the picks are sold out, every value may be labeled sold out,
  though something that differs in two rows is available.

## Speed
With 100,000 combinations in six rows of ten values, a view took 75 to 170 ms with all its previews,
and a pick about 5 ms.
- A view's time grows in proportion to the combinations, and about with the square of the rows. It
  took a second when no two of the 100,000 shared a value, which makes 600,000 options.
- `rules_out` costs two views, so call it for the value under the pointer and not for all of them.
- `set_available` reads the whole catalog, so give it many items at once.

## What's proved
A catalog is accepted exactly when no row, value or combination is repeated, and each combination
has one listed value for each row. A refusal names a mistake that the catalog really has.

For every catalog that's accepted, and after any clicks and changes of stock:
- **Labels.** Every value that some combination has is offered, with the label in the table. A
  compatible value leads to an available combination and costs no pick in another row, and a
  conflicting one leads to an available combination once it's repaired.
- **Repairs.** A click on an offered value is accepted, and becomes the newest pick. A repair gives
  up as few picks as it takes to reach an available combination, or any combination if the value is
  available nowhere. It keeps the newer picks in a tie.
- **Previews.** After a click, the view has the option's `outcome`, and the other rows differ by
  exactly its `changes`. `gives_up()` names exactly the picks that those rows lose.
- **`rules_out`** names exactly the values that are compatible now and wouldn't be after the click.
- **Automatic choices.** A row without a pick is filled in exactly when it has one possibility.
  A sold-out combination only counts as one when the picks lead to nothing that's available.
- **The item.** An item in the outcome has the values that the rows show, and is called available
  exactly when that combination is. Rows that show a combination always resolve to its item.
- **Clearing.** `clear` takes back just that row's pick, and `clear_all` every pick. Neither they
  nor `pick` change the rows or the stock.
- **Stock.** A change of stock affects just the items that it names, and leaves the picks alone.
- **Sessions.** `picks()` lists just the picks, oldest first. Picking them on a new Picker for the
  same catalog restores them all in the same order, even if the stock has changed.
- **Refusals.** A call fails exactly when it's given an unknown row, value or item. It then says
  which, and changes nothing.
- **No crashes.** Nothing in the package panics, and no call of a Picker runs forever, given enough
  memory. A program that says `must not panic` can use it, as test/importer.sh shows.

The proofs of labels, previews and `rules_out` stop at the next change. A view is a snapshot, so get
a new one after a pick, a clear or a change of stock.

Each call's claims are at its top in picker.stet, and those about several calls are in laws.stet.

## What's only tested
- The order of the lists from `rules_out` and `gives_up`, and that they have no repeats. Whole
  sessions are compared with a slow model that tries every repair, on random catalogs of up to six
  rows and on every catalog of two rows with two values.
- The wording of errors, and the demo.
- Speed, loosely: test/large.stet fails if a step on a large catalog takes over ten seconds.

Nothing says which mistake is reported when there are several.
