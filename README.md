# picker
This package runs several rows of choices, such as a shirt's size and color, when only some of the
combinations exist. You list those combinations and say which are in stock. As a person picks values
in any order, it labels every other value, previews each click, repairs a conflict with the fewest
changes, fills in rows that have one possibility, and tells you the item. It draws nothing and uses
no ports.

## A first screen
Add it with `stet add DIR local/picker`, where DIR is this folder.

```stet
import local/picker { Combination, Picker, Row }

fn main() {
  rows = [
    Row { name: "Size", values: ["S", "M", "L"] },
    Row { name: "Color", values: ["Red", "Blue", "Green"] },
  ]

  var shirts = Picker(rows, [
    Combination { item: "red-s", values: ["S", "Red"] },
    Combination { item: "red-m", values: ["M", "Red"] },
    Combination { item: "blue-s", values: ["S", "Blue"], is_available: false },
    Combination { item: "blue-m", values: ["M", "Blue"] },
    Combination { item: "green-l", values: ["L", "Green"] },
  ])

  shirts.pick("Size", "S")
  for option in shirts.view().rows[1].options {
    Console.print("{option.value}: {option.label}, gives up {option.gives_up().size}")
  }

  shirts.pick("Color", "Green")  // There's no small green shirt, so S goes and L is filled in.
  if shirts.outcome() is :available(item) { Console.print("Buy {item}") }
}
```
It prints:
```
Red: compatible, gives up 0
Blue: sold_out, gives up 0
Green: conflict, gives up 1
Buy green-l
```

A screen draws `view()`, passes each click to `pick`, and draws a new view after any change to the
picks, the locks or the stock. The view's `outcome` is `:undecided`, `:available(item)` or
`:sold_out(item?)`. Each row's `selected` is `:empty`, `:picked(value)` or `:automatic(value)`.
Each of its `options` has a `label`, and previews its click with the `changes` to other rows and the
next `outcome`. `gives_up()` lists just the picks that would go.

| Label | With the other rows' picks, the value | A click on it |
|-|-|-|
| `:compatible` | leads to an available combination. | keeps those picks. |
| `:conflict` | doesn't exist, but is available if unlocked picks go. | gives up as few as it takes to reach an available combination, and the older ones in a tie. |
| `:sold_out` | exists but isn't available, or else that's so with just the locked picks. | keeps those picks if it exists with them, and otherwise the locked ones and as many others as it can. The outcome is sold out. |
| `:blocked` | doesn't exist even with just the locked picks. | fails with `Blocked`. Only a lock can cause this. |

Two things matter to any screen:
- **Sell the item in the view that you drew.** A change of stock can move an automatic choice, so a
  later `outcome()`, or a restored session, may name another item.
- **Offer `alternatives` when the picks are sold out.** Every value may then be labeled sold out or
  blocked, though something that differs in two rows is available. If there are none, offer to unlock.

demo/main.stet is a whole download page in the terminal. Build it with
`stet build demo/main.stet -o tmp/demo`, and try `tmp/demo System=Windows Format=zip`.

## Calls
A call that's given an unknown row, value or item fails with `NotFound`, except where the table
names another failure. A call that fails changes nothing.

| Call | What it does |
|-|-|
| `Picker(rows, combinations)` | It starts with nothing picked or locked. It fails with a `CatalogError` if a row, value or combination is repeated, or a combination doesn't have one listed value for each row. |
| `view()`, `outcome()` | They return the whole screen, or just its outcome. |
| `pick(row, value)` | It makes the value the newest pick, as its label says. |
| `clear(row)`, `clear_all()` | They take picks back, locked or not. |
| `lock(row)`, `unlock(row)` | A lock protects whatever is picked in its row, now or later, from changes in other rows. The view shows it as `is_locked`. |
| `rules_out(row, value)` | It returns the values that are compatible now, and wouldn't be after that click. |
| `alternatives(limit)` | It returns up to `limit` available combinations that have every locked pick, each with its `item`, its `values` and the picks that it `gives_up`. Those that give up fewer picks come first, then those that keep newer ones, and then the catalog's order decides. |
| `take_combination(values)` | It picks a whole combination, such as an alternative. It fails with a `TakeError` if that's unknown, is sold out or lacks a locked pick. |
| `open_item(item)` | It picks an item's values for a link, even if it's sold out. Of the item's combinations with every locked pick, an available one comes first, and then they rank as alternatives do. It fails with `Blocked` if there's none. |
| `set_available(items, is_available)` | It changes the stock of those items, and never a pick or a lock. |
| `set_combinations_available(combinations, is_available)` | It does the same for single combinations, each given by its values in row order. It fails with `UnknownCombination` if one doesn't exist. |
| `picks()`, `locks()` | They return the picks, oldest first, and the locked rows' names. |
| `restored(picks, locks)` | It returns a copy with this catalog and stock, and exactly those picks and locks. It fails with `ConflictingPicks` if the picks don't exist together or name a row twice. |

## Finer points
NOTES.md has the rules that aren't here.

**Locks.** An automatic choice isn't a pick, so it never causes a conflict, blocks a value or counts
as given up, and no lock protects it. A link keeps locked picks, so it may be blocked, or open as
sold out though the item is in stock with other values. If a link should always win, call
`clear_all` first.

**What's in the way.** A blocked option and a `Blocked` failure have `blocked_by`, in row order.
Those are the fewest locked picks that would have to go for the value or item to be available, or to
exist if it's available nowhere. That assumes that the other locked picks stay, so "Not made in M"
may mean "in M and slim".

**Saving a session.** Save `picks()` and `locks()`, and give them to `restored`. Don't pick the
values one by one. Each is then a click, so if the catalog has changed, a later one can cost an
earlier pick with no error.

**Copies.** A server can keep a `copy` of one Picker for each visitor, with its own picks, locks and
stock. Copies share the catalog, so 1,000 copies of 100,000 combinations take under 1 MB. A copy
whose stock changes takes 8 bytes for each combination, and a few hundred for each one that changed.
So to restock many visitors, change one Picker, and call its `restored` for each of them.

**Speed.** With 100,000 combinations in six rows of ten values, test/large.stet measured a view at
50 to 100 ms with nothing picked, and up to about 300 ms with every row picked. A pick, ten
alternatives, opening an item and restoring each took under 10 ms. A view's time grows in proportion
to the combinations, and about with the square of the rows. `rules_out` costs two views, so call it
only for the value under the pointer. A change of stock reads the whole catalog, so give it many
names at once.

## What's proved
A catalog is accepted exactly when it's valid. For every such catalog, and after any calls:
- **Labels and clicks** follow the table of labels, and a click does what its preview said, so long
  as nothing has changed in between.
- **A row is filled in** exactly when it has no pick and one possibility. The item in the outcome
  has the values that the rows show, and is called available exactly when that combination is.
- **A locked pick** is only lost by a click in its row or by clearing it. Unlocking just the rows in
  `blocked_by` unblocks a value or an item.
- **Each call** returns, changes and refuses what the table of calls says, and changes nothing else.
- **Taking an alternative** straight away gives its item, and costs just the picks that it named.
  Opening an item shows that item, and opening it again straight away changes nothing.
- **A saved session** comes back exactly or not at all. With the same rows, it's only refused if no
  combination has its picks any more. On the same catalog, picking one by one also keeps them all.
- **A copy** allocates only for its picks and locks, in a native build.
- **Nothing panics,** and no call of a Picker runs forever, given enough memory.

The proofs take on trust Stet's compiler and the claims of its standard library, which are proved
separately, apart from one: that its sort only compares the items that it was given. The ten claims
that `stet release` counts under "Assumed" are this package's claims that rest on that one. They're
all about `alternatives`, and include that it doesn't panic or run forever.

## What's only tested
- The lists from `rules_out` and `gives_up` are in order, and have no repeats. Whole sessions are
  compared with a slow model that tries every repair.
- A copy stays small when it's restored, or when a change of stock changes nothing.
- Nothing that's done to one copy changes another, even from several tasks at once.
- `restored` reports the right one of several unknown names.
- Errors have the right wording, and the demo draws the right page.
- Speed is checked loosely. On a large catalog no step may take ten seconds, nor restocking a
  second. Ten alternatives, opening an item and 1,000 copies may each take no longer than a view.
- A check that's run by hand, slow/compare_speed.py, compares the time of each call that reads the
  catalog with an earlier version's, with all, some and none of it in stock.
