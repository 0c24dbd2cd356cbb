# Notes

## Open questions
There are none.

## Rules that must always hold
1. A guest reads what it last wrote, what it started with where it never wrote, or zeros where it
   has since discarded the page. A clone starts with exactly its source's bytes. No merge, no
   cloning and nothing that another guest does changes what a guest reads.
2. Two pages merge only if all of their bytes are equal. Equal checksums aren't enough.
3. A guest's pages are shared only while it allows that, and only with a guest that allows it too.
4. A page that changed since its last visit isn't merged on this one.
5. A step never does more work than its budget.
6. Twins that have stopped changing do get merged, whatever the budget is and whatever other guests
   hold. An empty page is nobody's twin.
7. Writing, discarding and cloning put off no other page's merge by a pass. That counts passes, and
   not steps.
8. No call can keep a pass from ending, and guests that are added or cloned during a pass add no
   work to it. A clone may keep a copy alive, and a search that meets that copy does the usual work.
   That isn't work that the clone adds.
9. The memory that's reported as saved really is saved, and every merge that's undone is counted.
10. A Host never holds more pages than its limit, and never refuses a call that would fit. The limit
    goes only when the caller asks to remove it.
11. Every call ends, and none panics, since that would take every guest down.
12. A call that fails changes nothing, even a write whose first pages would fit.
13. A removed guest's id never names a guest again.
14. If a guest and all its clones have always refused sharing, their bytes change no answer that the
    others get.

## Other rules
- Writing the bytes that a page already has counts as a change. A write of no bytes changes and
  separates nothing.
- A page that was just separated counts as changed on its next visit, as a new one does.
- A page that has stopped changing is ready to merge in 2 whole passes, unless it was found changed
  twice in a row.
- A guest's pages can merge with each other, if it allows sharing.
- A page stays settled when all the pages that it was merged with have gone.
- A write to an empty page, or to the last user of a copy, undoes no merge.
- Leaving a guest's slot takes 1 unit of work, even if the slot is vacant or its guest came during
  the pass.
- A look at an empty page isn't counted in `Step.changing`.
- A step that's spent on a search among colliding checksums may move past no page.
- A discard with a negative size is out of range.
- A call is out of memory only if it has no other reason to fail.
- Bookkeeping isn't subtracted from the memory saved. It has no limit, so an empty guest of several
  TiB can exhaust the machine, whatever the Host's limit is.
- Tens of thousands of guests aren't expected, so adding or cloning one looks through them all for a
  slot.
