# Notes

## Rules that must always hold
1. A value is labeled compatible exactly when I can get it with my picks in the other rows, and a
   click on it costs me none of them.
2. The value that I click is picked unless it's blocked, and I lose as few of my other picks as my
   locks allow. In a tie, I lose older picks and keep newer ones.
3. A click does what its preview said.
4. A row is filled in for me exactly while it has only one possibility.
5. The item that I end up with is the one that the rows show, and is called available only if it is.
6. A valid catalog is accepted, and the same values never name two items.
7. My pick in a locked row changes only when I click in that row or clear it, and never when I take
   a combination or open an item.
8. Only locking and unlocking change a lock, and they change no pick or its age.
9. A value that exists with my locked picks is never blocked. Unlocking just the rows that a
   blocked value names unblocks it.
10. Every alternative is available and keeps my locked picks, no closer one is left out, and taking
    it gives me that item.
11. Once an item has opened, the rows show it and the outcome names it. Opening it again straight
    away changes nothing.
12. A restored session has exactly the picks and locks that I saved, or else I'm told that it can't
    be restored. On the same catalog it always can, whatever the stock is now, and picking and
    locking one by one then gives the same session, whether the picks or the locks come first.
13. No call changes which combinations exist. Only a change of stock changes what's available, and
    just for the combinations that I named, by item or by values.
14. A call that fails changes nothing.
15. Nothing that's done to one copy changes another.
16. No call is slower than at commit 6129daf, beyond noise, whatever share of the catalog is in
    stock. That's judged by time, and not by a count of instructions.

## Other rules
- When tied repairs each give up several picks, the newest pick that they disagree on is kept. So of
  four picks, the second and third go rather than the first and fourth. The same rule chooses the
  locked picks in the way of a value or an item, and ranks alternatives and an item's combinations.
- A sold-out value is a possibility only when the picks lead to nothing that's available. So a row
  with one available value and one that's sold out is filled in.
- A blocked value's preview has no changes and the current outcome, and it rules nothing out.
- Picking a value again makes it the newest pick. Picking an automatic choice makes it a real pick.
- A pick that's given up is forgotten, and doesn't return when the conflict goes away.
- Names, values and items are compared exactly, so "Red" and "red" are different values.
- A value that's listed in a row but is in no combination is left out of the view, so one list of
  sizes can serve many products. It's refused as unknown, never as blocked.
- A catalog with no combinations is sold out. One with no rows and one combination is resolved.
- Taking a combination or opening an item keeps the age of the picks that it shares. Its other
  values become the newest picks, in row order. That fills a locked row that has no pick, and from
  then on the lock protects the new pick.
- A combination that can't be taken is refused as unknown, else as sold out, else as blocked by the
  locked picks that it lacks. Too few or too many values make an unknown combination.
- Opening an item chooses an available combination even if the rows already show a sold-out one of
  that item. So opening it again after a change of stock may change the picks.
- `set_available` changes every combination of an item, even one that was never in stock.
- A saved session with an unknown name is refused for that, even if its picks conflict too. Of
  several unknown names, the oldest such pick is named, or else the first such lock. Nothing
  promises which of several mistakes in a catalog or a change of stock is reported.
