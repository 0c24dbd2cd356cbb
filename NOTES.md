# Notes

## Open questions
- **Should a Host refuse another Host's ids?** It doesn't. The first guests of two Hosts have equal
  ids, so a caller that mixes them up reads, writes or removes the wrong guest, with no failure. A
  tag for each Host would stop that, but every importer would have to grant `Random` or supply one.
- **How long must a page be quiet to have "stopped changing"?** We say from one visit to the next.
  So twins that are rewritten in every second pass merge and separate each time, for about eight
  times the work of pages that change in every pass. We could make a page rest after each merge
  that's undone, which would save memory later than we do now.
- **Should a Host have a limit on real memory?** It has none. A guest that's too large, or a write
  or refusal that separates pages when memory is full, ends the program and so every guest. With a
  limit, those calls could fail instead.
- **Will a Host have tens of thousands of guests?** We assume not. `add_guest` looks through them
  all for a free slot, so adding 10,000 took 0.06 s, and 160,000 took 20 s. A list of free slots
  would cure that.
- **Is a write of the same bytes a change?** We say yes. Any write of at least one byte separates a
  merged page, and keeps the page from merging on its next visit. Such a page is being written to,
  so a merge would soon be undone. If that happens in every pass, the page never merges, and is
  checksummed in every pass.
- **Which order is "ordered by content"?** We order pages by their checksum, and then by their
  bytes. That depends on the content alone, and a search reads only pages with the same checksum.
- **What if an owner stops allowing sharing?** We separate all of that guest's pages at once.
  Permission is given for a whole guest, and not for a range of its pages.

## Rules that must always hold
1. A guest reads exactly what it last wrote, whatever is merged and whatever other guests do.
2. Two pages merge only if all of their bytes are equal. Equal checksums aren't enough.
3. My pages are shared only while I allow it, and only with a guest that allows it too.
4. A page that changed since its last visit isn't merged on this one.
5. A scan step never does more work than its budget.
6. Twins that have stopped changing do get merged, whatever the budget is and whatever other guests
   hold.
7. The memory that's reported as saved really is saved, and every merge that's undone is counted.
8. Every call ends, and none panics, since that would take every guest down.
9. A call that fails changes nothing.
10. A removed guest's id never names a guest again.

## Other rules
- A step also ends when its pass does, so guests can run between any two visits to a page.
- A new page counts as changed on its first visit, and so does one that was just separated.
- A guest's pages can merge with each other, if it allows sharing.
- Once a page stops changing, it's ready to merge within 18 whole passes. It takes 2 unless it was
  found changed twice in a row.
- If different pages share a checksum, a search can cost more than a small budget. The next step
  then carries on with it, so a step may move past no page. The search starts again if a copy was
  freed in between. A budget of 2945 or more, such as the default, pays for any search.
- A write counts as undoing a merge only if the page still had a twin. Merges that end because a
  guest is removed or refuses sharing are counted apart, as `merges_dropped`.
- A write of no bytes changes and separates nothing.
- The memory saved counts pages only. The bookkeeping isn't subtracted, and the room kept for the
  tree doesn't shrink when a guest is removed.
- A guest's pages are all allocated when it's added. A host has at most 2^32 - 1 pages (16 TiB), and
  running out of real memory ends the program.
- A Host can make 2^56 merges and add 2^56 guests in its life, and panics on the next. At one in
  each microsecond, that takes over 2,000 years.
