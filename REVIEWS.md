# Reviews

## 2027-01-08, at f650d09: no bug found
**Tried,** from a separate program that added the package:
- The ticket's seven cases, README.md's example, and the demo with locks and with empty, unknown and
  non-UTF-8 items.
- 2,000 random sessions of up to 30 calls, compared after each call with a new model in Python.
  Nothing differed in the views, picks, alternatives, `rules_out` or errors. They had 0 to 9 rows,
  empty and wholly sold-out catalogs, shared items with many ties, locks, changes of stock, copies
  of a Picker, limits from 0 to 2^56, and odd names (empty, NUL, emoji, two spellings of "é").
- 100,000 combinations in 1 to 17 rows, with their own items or one shared item, open and blocked.
  With short names, opening took at most 21 ms, and at most about a third of a view. A million
  combinations took a second for a view, and 63 ms to open.
- Long item names. Opening only took longer than a view (21 ms against 10) with two dense rows and
  2,000-byte names that differ just at the end. That's too unlikely and too small to call a bug.

**For the owner to decide.** Each is as NOTES.md says, but could hurt a user. The first three use the
downloads in the ticket "Open on an item from a link".
1. **Restocking a shared item also offers its combinations that were never in stock.** portable.zip
   starts sold out for Windows, arm64 alone. Mark it sold out and then available, and Windows,
   arm64, zip is available too. No call changes the stock of one combination, so the only way back
   is a new Picker. Should there be one?
2. **A lock can stop a link,** though the ticket says that an item opens "at any time". This is the
   open question in NOTES.md.
   - Lock System, pick Linux and open win.exe: it fails as blocked.
   - The person needn't have picked anything. Lock System, open linux.zip and then win.exe: the
     second link is blocked by the Linux that the first one picked.
   - Pick Windows, arm64, lock both rows and open portable.zip: it opens as sold out, though it's in
     stock for two other combinations.
3. **A cart's "edit" button can change what the person had chosen.** Pick Windows, arm64, zip, which
   is portable.zip, sold out, and open portable.zip. The rows move to Linux, arm64, zip, as the
   ticket's order asks. `take_combination` refuses what's sold out, so a cart has to `pick` each value.
4. **A change of stock can change the size in a locked row.** With blue-s sold out and blue-m
   available, lock Size and pick Blue, which fills in M. Restock blue-s and sell out blue-m: the
   outcome is now blue-s, available, and the call doesn't say that it moved.

## 2027-01-08, second review, at d786cb7: no bug found
**Tried,** from a separate program, and only what the review above didn't:
- Ten alternatives and opening against a view, in 14 catalogs of 100,000 combinations or more, with
  1 to 30 rows and none, some or all of them picked or locked. Some were sorted with the closest
  combinations last. Both always beat the view. Ten alternatives took up to 0.3 s with 17 rows in
  that order, against 0.7 s for the view.
- Catalogs of 40 to 300 rows and up to 2,000 combinations, with locks. No view took over 0.3 s.
- 780 lists of alternatives from 5,000 combinations with many ties, against a plain sort, since
  their proof trusts std's sort. The limits ran from 1 to past the end. None differed.
- 400 sessions on copies of one Picker, with changes of stock, on several threads and then on one.
  The answers were the same, and the original didn't change.
- 50 sessions built natively, as JavaScript and as WebAssembly. They printed the same bytes. In the
  last two, a view of six rows of ten values and 100,000 combinations took 0.7 to 1.3 s.
- Saving a session and a view as JSON, `stet release`, and the demo with malformed arguments.

**For the owner to decide.** None breaks a rule, but each could hurt a user. The jeans are those of
the ticket "Keep my size" (5e2c133), and the numbers go on from above.

5. **Restoring a session after its combination is discontinued can change a locked size, with no
   error.** Save the picks M, Blue with Size locked, and restore them on a catalog of just blue-s
   and red-m. With the picks first, every call succeeds, M is lost and blue-s is resolved. With the
   locks first, Blue fails as blocked and red-m is resolved. Restoring is only promised for the same
   catalog, but saved carts outlive catalogs. Should README.md say to lock first, and to compare
   `picks()` with what was saved?
6. **One unknown item stops a whole change of stock.** Sell out M-slim-red and a retired item in one
   call: it fails and names the retired one, and M-slim-red stays on sale. README.md advises large
   batches, so a caller has to filter its feed first.
7. **"Not made in M" can be untrue.** Pick M, slim, red and lock Size and Fit. Green is blocked by M
   alone, though M-loose-green is in stock. The ticket asks for this answer, and README.md warns of
   it, but a screen that uses the ticket's wording would turn that buyer away.
8. **A click can cost a pick that its preview didn't name.** Pick M, slim, red: green's preview
   gives up M. Sell out S-slim-green and click green on the old screen: slim goes instead, and
   M-loose-green is resolved. NOTES.md says to redraw, but a server can't always do so in time.
9. **Each copy of a Picker costs about 8 bytes for every combination,** though its comment says that
   copies share them. With 100,000 combinations, 1,000 copies took 740 MB and 1.4 s. A server should
   keep each visitor's `picks()` and `locks()`, and not a Picker. README.md doesn't say so.

## The owner's decisions
The ticket "A saved cart in the wrong size, a restock that offers too much, and costly copies"
settled all nine cases. `set_combinations_available` answers 1, `restored` answers 5, and copies now
share the catalog, which answers 9. The other six stay as they are, and so does the question in 2.
