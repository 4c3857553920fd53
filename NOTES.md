# Notes

## Open questions about the spec
- **What does picking a sold-out value do?** The spec doesn't say. The pick is accepted and the
  outcome is sold out, so that a shop can offer "tell me when it's back". The other picks stay if
  the value exists together with them, so a person can reach a state where every value is labeled
  sold out, and has to clear a pick or click on a sold-out value to find what's left. We could
  instead call a value a conflict whenever it's available with other picks, and repair it.
- **Should a click on a value that's available nowhere cost picks?** It does, if it doesn't exist
  with them, though there's then nothing to get. We could instead refuse that click.
- **May a repair end on something that's sold out, if that changes fewer picks?** We say no. A
  conflict is repaired with the fewest changes that reach an available combination. A value that's
  available nowhere is labeled sold out, since changing another choice wouldn't help. So in the
  demo, arm64, deb and then Windows gives up both picks and offers the x64 download. We could
  instead keep arm64, and say that it's unavailable.
- **How is a tie settled when each repair gives up several picks?** The newest pick that the repairs
  disagree on is kept. So of four picks, the second and third go rather than the first and fourth.
  "Older picks first" could also mean that the oldest goes, which gives the opposite answer.
- **Is an automatic choice a "choice" that a click has to change?** We say no. Only what the person
  picked can cause a conflict, or counts toward the fewest changes.
- **Is a sold-out value a "possibility"?** Only when the picks lead to nothing that's available. So
  a row with one available value and one that's sold out is filled in.
- **What if the stock changes between a view and a click on it?** The click follows the new stock,
  so it may differ from the old preview. The caller has to draw a new view after `set_available`.
  We could instead have a click name its view, and refuse one that's out of date.
- **May a change of stock resolve another item?** It can. With Blue picked and M filled in, if S
  comes back and M sells out, the item becomes the small one, in a restored session too. We could
  instead keep M and call it sold out, but the spec withdraws a choice that's no longer forced.

## Rules that must always hold
1. A value labeled compatible leads to something that I can get, and costs me none of my picks in
   other rows.
2. Nothing that I could get with my picks is labeled sold out or conflicting.
3. The value that I click is picked, and I lose as few of my other picks as possible.
4. In a tie, I lose older picks and keep newer ones.
5. A row is filled in for me exactly while it has only one possibility.
6. The item that I end up with is the one that the rows show, and is called available only if it is.
7. A click does what its preview said.
8. A valid catalog is accepted, and the same values never name two items.
9. Picking and clearing never change the catalog or the stock, and a call that fails changes nothing.
10. A saved session's picks can all be restored, even if the stock has changed.

## Other rules
- Names, values and items are compared exactly, so "Red" and "red" are different values.
- A value that's listed in a row but is in no combination is left out of the view, and can't be
  picked. So one list of sizes can serve many products.
- Picking a value again makes it the newest pick. Picking an automatic choice makes it a real pick.
- A pick that's given up is forgotten, and doesn't return when the conflict goes away.
- Several combinations may share an item. `set_available` then changes them all.
- A catalog with no combinations is sold out. One with no rows and one combination is resolved.
