# Notes

## Open questions
- **Is a write of the same bytes a change?** We say yes. Any write of at least one byte separates a
  merged page, and keeps the page from merging on its next visit. Such a page is being written to,
  so a merge would soon be undone.
- **Which order is "ordered by content"?** We order pages by their checksum, and then by their
  bytes. That depends on the content alone, and a search reads only the pages whose checksum matches.
- **What if an owner stops allowing sharing?** We separate all of that guest's pages at once.
  Permission is given for a whole guest, and not for a range of its pages.

## Rules that must always hold
1. A guest reads exactly what it last wrote, whatever is merged and whatever other guests do.
2. Two pages merge only if all of their bytes are equal. Equal checksums aren't enough.
3. My pages are shared only while I allow it, and only with a guest that allows it too.
4. A page that changed since its last visit isn't merged on this one.
5. A scan step never does more work than its budget.
6. Twins that have stopped changing do get merged.
7. The memory that's reported as saved really is saved, and every merge that's undone is counted.
