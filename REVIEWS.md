# Reviews

## 2027-01-08, at f650d09: no bug found
**Tried,** from a separate program that added the package:
- The ticket's seven cases, README.md's example, and the demo with locks and with empty, unknown and
  non-UTF-8 items.
- 2,000 random sessions of up to 30 calls, compared after each call with a new model in Python.
  Nothing differed in the views, picks, alternatives, `rules_out` or errors. They had 0 to 9 rows,
  empty and wholly sold-out catalogs, shared items with many ties, locks, changes of stock, copies
  of a Picker, limits from 0 to 2^56, and odd names (empty, NUL, emoji, two spellings of "é").
- 100,000 combinations in 1 to 17 rows, with their own items or one shared item, open and blocked.
  With short names, opening took at most 21 ms, and at most about a third of a view. A million
  combinations took a second for a view, and 63 ms to open.
- Long item names. Opening only took longer than a view (21 ms against 10) with two dense rows and
  2,000-byte names that differ just at the end. That's too unlikely and too small to call a bug.

**For the owner to decide.** Each is as NOTES.md says, but could hurt a user. The first three use the
downloads in the ticket "Open on an item from a link".
1. **Restocking a shared item also offers its combinations that were never in stock.** portable.zip
   starts sold out for Windows, arm64 alone. Mark it sold out and then available, and Windows,
   arm64, zip is available too. No call changes the stock of one combination, so the only way back
   is a new Picker. Should there be one?
2. **A lock can stop a link,** though the ticket says that an item opens "at any time". This is the
   open question in NOTES.md.
   - Lock System, pick Linux and open win.exe: it fails as blocked.
   - The person needn't have picked anything. Lock System, open linux.zip and then win.exe: the
     second link is blocked by the Linux that the first one picked.
   - Pick Windows, arm64, lock both rows and open portable.zip: it opens as sold out, though it's in
     stock for two other combinations.
3. **A cart's "edit" button can change what the person had chosen.** Pick Windows, arm64, zip, which
   is portable.zip, sold out, and open portable.zip. The rows move to Linux, arm64, zip, as the
   ticket's order asks. `take_combination` refuses what's sold out, so a cart has to `pick` each value.
4. **A change of stock can change the size in a locked row.** With blue-s sold out and blue-m
   available, lock Size and pick Blue, which fills in M. Restock blue-s and sell out blue-m: the
   outcome is now blue-s, available, and the call doesn't say that it moved.
