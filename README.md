# picker
Runs several rows of choices, such as a shirt's size and color, over a sparse list of the
combinations that really exist. It labels each value, previews each click, repairs a conflicting
selection with the fewest changes, fills in rows that have one possibility, and resolves the item.
A row can be locked so that repairs keep its pick, and it can list what's in stock instead.
A link can open it on an item.
It draws nothing and uses no ports.

Add it with `stet add DIR local/picker`, where DIR is this folder.

```stet
import local/picker { Combination, Picker, Row }

fn main() {
  rows = [
    Row { name: "Size", values: ["S", "M", "L"] },
    Row { name: "Color", values: ["Red", "Blue", "Green"] },
  ]

  var shirts = Picker(rows, [
    Combination { item: "red-s", values: ["S", "Red"] },
    Combination { item: "red-m", values: ["M", "Red"] },
    Combination { item: "blue-s", values: ["S", "Blue"], is_available: false },
    Combination { item: "blue-m", values: ["M", "Blue"] },
    Combination { item: "green-l", values: ["L", "Green"] },
  ])

  shirts.pick("Size", "S")
  for option in shirts.view().rows[1].options {
    Console.print("{option.value}: {option.label}, gives up {option.gives_up().size}")
  }

  shirts.pick("Color", "Green")  // There's no small green shirt, so S goes and L is filled in.
  if shirts.outcome() is :available(item) { Console.print("Buy {item}") }
}
```
```
Red: compatible, gives up 0
Blue: sold_out, gives up 0
Green: conflict, gives up 1
Buy green-l
```

demo/main.stet is a whole download page in the terminal. Build it with
`stet build demo/main.stet -o tmp/demo`, and try `tmp/demo System=Windows Format=zip`, or
`tmp/demo lock=System System=Windows Processor=arm64` for blocked values and an alternative, or
`tmp/demo item=app.dmg` to open an item.

## Calls
| Call | What it does |
|-|-|
| `Picker(rows, combinations)` | Starts with nothing picked or locked. Fails with a `CatalogError` if a row, value or combination is repeated, or a combination doesn't have one listed value for each row. |
| `pick(row, value)` | Makes the value the newest pick, and gives up any unlocked picks that it has to. Fails with `Blocked` if the value is blocked. |
| `clear(row)`, `clear_all()` | Takes picks back, locked or not. |
| `lock(row)`, `unlock(row)` | Protects the row's pick from changes in other rows, or stops doing so. The row needn't have a pick yet, and stays locked until it's unlocked. |
| `view()` | Returns the outcome, and each row with its `selected` value, its `options` and `is_locked`. |
| `outcome()` | Returns `:available(item)`, `:undecided` or `:sold_out(item?)`. |
| `rules_out(row, value)` | Returns the values that are compatible now, and wouldn't be after that click. |
| `alternatives(limit)` | Returns up to `limit` available combinations that have every locked pick, each with its `item`, its `values` and the picks that it `gives_up`. Those that give up fewer come first, then those that keep newer picks, and then the catalog's order decides. |
| `take_combination(values)` | Picks a whole combination. Shared picks keep their age, and its other values become the newest. Fails with a `TakeError`: `:unknown`, else `:sold_out(item)`, else `:blocked(picks)` with the locked picks that it lacks. |
| `open_item(item)` | Picks all of an item's values as `take_combination` does, but even if it's sold out. Of its combinations that have every locked pick, an available one comes first, and then they rank as alternatives do. Fails with `Blocked` if none has every locked pick. |
| `set_available(items, is_available)` | Updates the stock of every combination of those items. It never changes a pick or a lock. |
| `set_combinations_available(combinations, is_available)` | Does the same for just those combinations, each given by its values in row order. Fails with `UnknownCombination`, which has the `values` of one that doesn't exist. |
| `picks()` | Returns the picks, oldest first. |
| `locks()` | Returns the locked rows' names. |
| `restored(picks, locks)` | Returns a copy with this Picker's catalog and stock, and just those picks, in their order, and those locks. The picks may be sold out. Fails with `NotFound` for an unknown name, and otherwise with `ConflictingPicks` if they don't exist together or name a row twice. |

A call that fails changes nothing. Apart from the two that take whole combinations, one that names
an unknown row, value or item fails with `NotFound`. A value that's in no combination counts as
unknown, even if its row lists it.

A row's `selected` is `:empty`, `:picked(value)` or `:automatic(value)`. Each of its options has a
`label`, and a preview of the click: the `changes` to other rows, each with its `before` and `after`,
and the `outcome`. `gives_up()` lists just the picks that would go.

| Label | With the picks in the other rows, the value | Picking it |
|-|-|-|
| `:compatible` | leads to an available combination | keeps those picks |
| `:sold_out` | exists but isn't available, or else that's so with just the locked ones | keeps them if it exists with them, and otherwise the locked ones and as many others as it can. The outcome is sold out |
| `:conflict` | doesn't exist, but is available with just the locked ones, if any | gives up as few unlocked ones as it takes to reach an available combination, the older ones in a tie |
| `:blocked` | doesn't exist even with just the locked ones | fails, and changes nothing |

A blocked option and its `Blocked` failure both have `blocked_by`, in row order. That's the fewest
locked picks that would have to go for the value to be available, or to exist if it's available
nowhere. It supposes that the other locked picks stay, so "Not made in M" may mean "in M and slim".
An item that's blocked names its picks by the same rule.

Automatic choices never cause a conflict, and no lock protects one. NOTES.md has the finer points.
Three matter to any screen:
- **Sell the item in the view that you drew.** A change of stock can move an automatic choice, so a
  later `outcome()`, or a restored session, may name another item.
- **Offer `alternatives` when the picks are sold out.** Every value may then be labeled sold out or
  blocked, though something that differs in two rows is available. If there are none, offer to unlock.
- **Opening an item keeps locked picks.** So it may be blocked, or open as sold out though the item
  is in stock with other values. If a link should always win, call `clear_all` first.

## Saving a session
Save `picks()` and `locks()`, and give them to `restored`. You get that very session, or a failure.

```stet fragment
cart = shirts.restored(saved_picks, saved_locks) catch error {
  Console.print("Your cart can't be restored: {error}")
  return
}
```

Don't restore by picking the values one by one. Each is then a click, so if the catalog has changed,
a later one can cost an earlier pick with no error.

## What a copy costs
A server can keep a `copy` of one Picker for each visitor. Each has its own picks, locks and stock,
so a change of stock has to be made in every copy that should see it.
- A copy takes memory and time just for its picks and locks, however large the catalog is. With
  100,000 combinations, 1,000 copies took under 1 MB and 1 ms. A copy from `restored` is as small.
- The first time that its stock really changes, a copy takes 8 bytes for each of the catalog's
  combinations. It also gets its own copy of each one that changed, which is a few hundred bytes.
  Later copies of it share both. So to restock many visitors, change one Picker, and call its
  `restored` with each visitor's picks and locks.

## Speed
With 100,000 combinations in six rows of ten values, a view took 75 to 170 ms with all its previews,
and a pick about 5 ms.
- A view's time grows in proportion to the combinations, and about with the square of the rows. It
  took a second when no two of the 100,000 shared a value, which makes 600,000 options.
- Ten alternatives took about 7 ms, and all 100,000 under half a second. Locks don't slow a view.
- Opening an item took a few ms. At worst, with all 100,000 sharing one item in just two rows, it
  took about two thirds of a view.
- `restored` took about 3 ms. It reads the catalog at most once for each pick, and once more.
- `rules_out` costs two views, so call it for the value under the pointer and not for all of them.
- A change of stock reads the whole catalog, so give it many items or combinations at once. Changing
  all 100,000 by their values took about 150 ms.

## What's proved
A catalog is accepted exactly when no row, value or combination is repeated, and each combination
has one listed value for each row. A refusal names a mistake that the catalog really has.

For every catalog that's accepted, and after any calls:
- **Labels.** Every value that some combination has is offered, with the label in the table. A
  compatible value leads to an available combination and costs no pick in another row, and a
  conflicting one leads to an available combination once it's repaired.
- **Repairs.** A click on an offered value that isn't blocked is accepted, and becomes the newest
  pick. If the value exists with the other rows' picks, they all stay, even if it's sold out with
  them. Otherwise it costs as few unlocked picks as it takes to reach an available combination, or
  any combination if the value isn't available with the locked picks. Newer picks stay in a tie.
- **Locks.** A pick in a locked row is only lost by a click in that row or by clearing it. `lock`
  and `unlock` change just that row's lock, and no other call changes a lock. An automatic choice
  isn't a pick, so it can change even in a locked row.
- **Blocked values.** A value is blocked exactly when it doesn't exist with the other rows' locked
  picks. Its preview has no changes and the current outcome. The preview and the failure name the
  same picks in `blocked_by`, as described under Calls, and unlocking just those rows unblocks it.
- **Alternatives.** Each is available and has every locked pick. They're in the order in the table,
  and one is only left out if the list is full of ones that come before it. Taking one succeeds,
  resolves its item, and loses exactly the picks that it named. The list's proof assumes that std's
  sort only compares the items that it was given.
- **Taking.** `take_combination` fails just as the table says. Otherwise the shared picks keep their
  order, and the other values follow in row order.
- **Opening.** An item opens exactly when one of its combinations has every locked pick. Every row
  then shows its value as a real pick, and the outcome names it. It's called sold out only if it
  isn't available with the locked picks. The choice among its combinations and the order of the
  picks are as in the table. Opening it again straight away succeeds and changes nothing.
- **Blocked items.** The failure names the locked picks in the way, as it does for a value, and
  unlocking just those rows lets the item open.
- **Previews.** After a click, the view has the option's `outcome`, and the other rows differ by
  exactly its `changes`. `gives_up()` names exactly the picks that those rows lose.
- **`rules_out`** names exactly the values that are compatible now and wouldn't be after the click.
- **Automatic choices.** A row without a pick is filled in exactly when it has one possibility.
  A sold-out combination only counts as one when the picks lead to nothing that's available.
- **The item.** An item in the outcome has the values that the rows show, and is called available
  exactly when that combination is. Rows that show a combination always resolve to its item.
- **Clearing.** `clear` takes back just that row's pick, and `clear_all` every pick. Neither they,
  `pick`, `take_combination` nor `open_item` change the rows or the stock.
- **Stock.** `set_available` gives the new stock to every combination of the items that it names,
  and `set_combinations_available` to each combination that it names. Neither changes any other.
  They leave the picks alone, but may change automatic choices, and so the item.
- **Sessions.** `picks()` lists just the picks, oldest first. Whatever it's given, `restored` either
  returns a copy with exactly those picks and locks and the same catalog and stock, or fails as the
  table says. With the same rows, a saved session is refused only if it has picks and no combination
  has them all any more.
- **Picking one by one.** On a new Picker for the same catalog, picking a session's values in order
  keeps them all, even if the stock has changed. Its rows can be locked before or after that.
- **Refusals.** A call that fails changes nothing. `take_combination` and `restored` fail as above.
  Any other call fails exactly when it's given an unknown row, value, item or combination, which it
  names, or when it tries to pick or open something that's blocked.
- **Copies.** In a native build, nothing in a Picker but its picks and locks allocates when copied.
- **No crashes.** Nothing in the package panics, and no call of a Picker runs forever, given enough
  memory. A program that says `must not panic` can use it, as test/importer.sh shows.

The proofs of labels, previews, alternatives and `rules_out` stop at the next change. A view is a
snapshot, so get a new one after any change to the picks, the locks or the stock.

Each call's claims are at its top in picker.stet, and those about several calls are in laws.stet,
lock_laws.stet, opening_laws.stet and restoring_laws.stet.

## What's only tested
- The order of the lists from `rules_out` and `gives_up`, and that they have no repeats. Whole
  sessions are compared with a slow model that tries every repair, on random catalogs of up to six
  rows and on every catalog of two rows with two values, with and without locks.
- That a copy stays small when it's restored, or when a change of stock changes nothing.
- That nothing done to one copy changes another. The language sees to that, and several copies are
  also compared with the model, and changed from several tasks at once.
- Which unknown name `restored` reports, if there are several.
- The wording of errors, and the demo.
- Speed, loosely: test/large.stet fails if a step on a large catalog takes over ten seconds, if
  ten alternatives, opening an item or 1,000 copies take longer than a view, or if restocking every
  combination by its values takes over a second.

Otherwise nothing says which mistake is reported when there are several.
