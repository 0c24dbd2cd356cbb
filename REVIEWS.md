# Reviews

## 2027-01-07, at 80d9198
**No bug was found.**

### What was tried
- 1,000 random runs of up to 2,000 calls, against a separate model written for this review. They
  mixed every call, tight limits, dead ids, pages whose checksums collide and budgets from 129 up.
  Every failure, byte, total and merge agreed with the model, including 36,000 calls that were out
  of memory.
- README.md's three examples in a real importer, the demo and the benchmark. All ran as described.
- Addresses and lengths at each edge of a page, of a guest and of Int, and the largest limit and
  budget.
- 8,000 clones of one image, a chain of 200,000 clones, 40,000 guests, an empty guest of 64 GiB and
  its clone, and writes of 1 GiB with and without a limit. Nothing was unduly slow, and bookkeeping
  was about what README.md says.
- One Host that four threads wrote, scanned and discarded in turn. Freed pages were used again.

A clone's `:too_many_pages` wasn't tried, since it needs over 100 GiB of bookkeeping.

### For the owner to decide
None of these breaks a written rule, but each was seen, and could hurt a user. The worst is first.

1. **Checking a limit as README.md advised can remove it.** With a limit of 2,
   `host.set_limit(Limit.of(-1))` compiles and succeeds, since `Limit.of` gives `none`, which means
   no limit. A full guest of 1,000 pages was then added. Should removing the limit be its own call?
2. **On a full Host, a guest can test a guess at another's page.** A holds "pin 1234", and B writes
   "pin 1233" and "pin 1234" to two pages. Both allow sharing. Settle, and set the limit to the
   pages held. B's write to the wrong guess succeeds, and its write to the right one is out of
   memory. A can't withdraw either: refusing is out of memory, and its page stays merged. Should
   README.md warn that sharing reveals this, and should a refusal that failed stop new merges?
3. **Steady cloning can stop all merging.** Add an empty guest of 8,192 pages and a full one of 2,
   and clone the first before each default step, removing none. After 2,000 steps no pass had ended,
   and the two twins weren't merged. No merge is put off "by a pass", but the pass doesn't end until
   the cloning slows. Should a pass leave out guests that were added during it?
4. **Removing a guest leaves about 44 of each page's 72 bytes of bookkeeping.** After an empty guest
   of 64 GiB and its clone were removed, the process still took 1.4 GiB, with no page held. Later
   guests use that room. NOTES.md says so, but README.md only says that removal "frees its memory".
5. **Saved memory reaches the operating system late, and only in part.** In a guest of 2 GiB where
   every eighth page was different, 1,791 MiB were reported as saved. The process took 2,221 MiB
   both before and just after the merges, and 788 MiB after 30 idle seconds.

You've already accepted two more, which are as described. Under a limit of 0, adding an empty guest
of 16 TiB ended a program that had 4 GB to use. And an id from one Host cloned and read a guest of
another, though that guest refused sharing.
