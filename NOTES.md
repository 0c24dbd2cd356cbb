# Notes

## Open questions
- **Does a clone add work to a pass by keeping a copy alive?** Say that a clone is made during a
  pass, and its source's page is then written or removed. The copy stays in the tree, so a search
  in that pass may compare a page with it, at the usual 64, and merge the two. We don't count that
  against rule 15, since the search would have cost the same if the source had kept its page.

## Rules that must always hold
1. A guest reads what it last wrote, what it started with where it never wrote, or zeros where it
   has since discarded the page, whatever is merged and whatever other guests write or discard.
2. Two pages merge only if all of their bytes are equal. Equal checksums aren't enough.
3. My pages are shared only while I allow it, and only with a guest that allows it too.
4. A page that changed since its last visit isn't merged on this one.
5. A scan step never does more work than its budget.
6. Twins that have stopped changing do get merged, whatever the budget is and whatever other guests
   hold. An empty page is nobody's twin.
7. The memory that's reported as saved really is saved, and every merge that's undone is counted.
8. Every call ends, and none panics, since that would take every guest down.
9. A call that fails changes nothing, even a write whose first pages would fit.
10. A removed guest's id never names a guest again.
11. A host never holds more pages than its limit, and never refuses a call that would fit.
12. Writes and discards put off no other page's merge by a pass. That counts passes, not steps.
13. A clone starts with exactly its source's bytes, and neither sees what the other later writes or
    discards.
14. Cloning changes nothing that another guest reads, and puts off no page's merge by a pass.
15. No call can keep a pass from ending, and guests that are added or cloned during a pass add no
    work to it.
16. A limit goes only when I ask to remove it.
17. If a guest and all its clones have always refused sharing, their bytes change no answer that the
    others get.

## Other rules
- An id is only for the Host that gave it.
- A page has stopped changing if it wasn't written from one visit to the next. Writing the same
  bytes is a change.
- Pages are ordered by their checksum, and then by their bytes.
- Permission is given for a whole guest, and refusing separates all of its pages at once. A refusal
  that fails changes nothing, so that guest's pages go on merging.
- Tens of thousands of guests aren't expected, so `add_guest` looks through them all for a slot.
- A step also ends when its pass does, so guests can run between any two visits to a page.
- Leaving a slot costs the scanner 1, even if it's vacant or its guest came during the pass.
- A new page counts as changed on its first visit, and so does one that was just separated.
- A guest's pages can merge with each other, if it allows sharing.
- Once a page stops changing, it's ready to merge within 18 whole passes. It takes 2 unless it was
  found changed twice in a row.
- If different pages share a checksum, a search can cost more than a small budget. The next step
  then carries on with it, so a step may move past no page. The search starts again if a copy was
  freed in between. A budget of 2945 or more, such as the default, pays for any search.
- A write counts as undoing a merge only if the page still had a twin. Merges that end because a
  guest is removed, refuses sharing or discards a page are counted apart, as `merges_dropped`.
- A write of no bytes changes and separates nothing.
- The memory saved is the guests' pages, less the empty ones, less those held. The bookkeeping isn't
  subtracted, and the room kept for the tree doesn't shrink when a guest is removed.
- A guest is added in full or empty. A host has at most 2^32 - 1 pages (16 TiB), empty or not.
- An empty page reads as zeros and holds no memory, until at least one byte is written to it, which
  undoes no merge. Looking at it costs the scanner 1, and it isn't counted as changing.
- An empty guest of 4 GiB takes under a twentieth of that in real memory.
- A discard empties the pages wholly inside its range, leaves the others exactly as they were, and
  returns the pages of memory that it really freed. A negative length is out of range.
- A clone has its source's size and empty pages, and the permission that the caller gives it. From
  then on it's a guest like any other, which can be cloned and outlives its source.
- A page is settled once it's merged or the scanner has found it no twin, until it's written,
  separated or discarded. A clone that allows sharing is merged at once with each settled page of
  its source, which counts as one merge and one saved page. Its other pages that aren't empty are
  new pages, with memory of their own. A page whose twins have all gone is still settled. A clone
  that refuses sharing gets its own memory for every page that isn't empty.
- Cloning a missing guest is "no such guest". Otherwise it fails as adding a guest does.
- The limit is zero or more pages really held, or none, as at first. Setting it, adding or cloning a
  guest, writing and refusing sharing are out of memory just when the pages held afterward would
  exceed it. Any other failure comes first, and no other call is ever out of memory.
- Bookkeeping has no limit, so an empty guest of several TiB can exhaust the machine under any.
- A caller that matches on every `Problem`, with no `else`, has to add an arm for a new one.
- If the machine runs out of memory before the limit is reached, that ends the program.
- A Host can make 2^56 merges and add 2^56 guests in its life, and panics on the next. Cloning
  merges fastest, and at one merge in every 10 ns, that takes over 20 years.
