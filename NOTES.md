# Notes

## Open questions about the spec
None.

## Rules that must always hold
1. A value labeled compatible leads to something that I can get, and costs me none of my picks in
   other rows.
2. Nothing that I could get with my picks is labeled sold out, conflicting or blocked.
3. The value that I click is picked unless it's blocked, and I lose as few of my other picks as my
   locks allow.
4. In a tie, I lose older picks and keep newer ones.
5. A row is filled in for me exactly while it has only one possibility.
6. The item that I end up with is the one that the rows show, and is called available only if it is.
7. A click does what its preview said.
8. A valid catalog is accepted, and the same values never name two items.
9. Picking, clearing, locking, taking and opening never change the catalog or the stock, and a call
   that fails changes nothing.
10. On the same catalog, a saved session's picks and locks can all be restored, in either order,
    even if the stock has changed.
11. My pick in a locked row changes only when I click in that row or clear it.
12. Only locking and unlocking change a lock, and they change no pick or its age.
13. A value that exists with my locked picks is never blocked. Unlocking just the rows that a
    blocked value names unblocks it.
14. Every alternative is available and keeps my locked picks, no closer one is left out, and taking
    it gives me that item.
15. Once an item has opened, the rows show it and the outcome names it, never another item.
16. Opening the same item again straight away changes nothing.
17. A session that's restored in one call has exactly the picks and locks that I saved, or else I'm
    told that it can't be restored.
18. A change of stock changes just the combinations that I named, by item or by values.
19. Nothing that's done to one copy changes another.
20. Opening an item never replaces a locked pick.

## Other rules
"Locked picks" are those in rows other than the clicked one.
- A sold-out value can be picked, and the outcome is then sold out, so that a shop can offer "tell
  me when it's back". The other picks stay if the value exists together with them, even if that
  leaves every value labeled sold out.
- A click on a value that's available nowhere, or nowhere with the locked picks, still costs
  unlocked picks if it doesn't exist with them.
- A conflict is repaired with the fewest changes that reach an available combination with the locked
  picks, even if one that's sold out is closer. A value that's available nowhere is labeled sold
  out, unless it's blocked.
- When tied repairs each give up several picks, the newest pick that they disagree on is kept. So of
  four picks, the second and third go rather than the first and fourth. The same rule chooses the
  locked picks in a value's way, and orders alternatives.
- Only what the person picked can cause a conflict, block a value or count as given up. An automatic
  choice never does, even in a locked row.
- A sold-out value is a possibility only when the picks lead to nothing that's available. So a row
  with one available value and one that's sold out is filled in.
- A click follows the stock as it is now, so after a change of stock it may differ from an old
  preview. The caller has to draw a new view after any change of stock.
- A change of stock may resolve another item. With Blue picked and M filled in, if S comes back and
  M sells out, the item becomes the small one, even if Size is locked, and in a restored session too.
- Names, values and items are compared exactly, so "Red" and "red" are different values.
- A value that's listed in a row but is in no combination is left out of the view, and can't be
  picked. So one list of sizes can serve many products. It's refused as unknown, never as blocked.
- Picking a value again makes it the newest pick. Picking an automatic choice makes it a real pick.
- A pick that's given up is forgotten, and doesn't return when the conflict goes away.
- Several combinations may share an item. `set_available` then changes them all, even one that was
  never in stock.
- One unknown item or combination stops a whole change of stock.
- A catalog with no combinations is sold out. One with no rows and one combination is resolved.
- Taking too few or too many values fails as an unknown combination.
- Taking a combination or opening an item fills a locked row that has no pick, as a click in that
  row would. From then on the lock protects the new pick.
- Opening an item chooses an available combination over one that's sold out, even if the rows
  already show the sold-out one. So opening it again after a change of stock may change the picks.
- If a saved session has several unknown names, the oldest such pick is named, or else the first
  such lock.
