# Reviews

## 2027-01-07, at 80d9198
**No bug was found.**

### What was tried
- 1,000 random runs of up to 2,000 calls, against a separate model written for this review. They
  mixed every call, tight limits, dead ids, pages whose checksums collide and budgets from 129 up.
  Every failure, byte, total and merge agreed with the model, including 36,000 calls that were out
  of memory.
- README.md's three examples in a real importer, the demo and the benchmark. All ran as described.
- Addresses and lengths at each edge of a page, of a guest and of Int, and the largest limit and
  budget.
- 8,000 clones of one image, a chain of 200,000 clones, 40,000 guests, an empty guest of 64 GiB and
  its clone, and writes of 1 GiB with and without a limit. Nothing was unduly slow, and bookkeeping
  was about what README.md says.
- One Host that four threads wrote, scanned and discarded in turn. Freed pages were used again.

A clone's `:too_many_pages` wasn't tried, since it needs over 100 GiB of bookkeeping.

### For the owner to decide
None of these breaks a written rule, but each was seen, and could hurt a user. The worst is first.

1. **Checking a limit as README.md advised can remove it.** With a limit of 2,
   `host.set_limit(Limit.of(-1))` compiles and succeeds, since `Limit.of` gives `none`, which means
   no limit. A full guest of 1,000 pages was then added. Should removing the limit be its own call?
2. **On a full Host, a guest can test a guess at another's page.** A holds "pin 1234", and B writes
   "pin 1233" and "pin 1234" to two pages. Both allow sharing. Settle, and set the limit to the
   pages held. B's write to the wrong guess succeeds, and its write to the right one is out of
   memory. A can't withdraw either: refusing is out of memory, and its page stays merged. Should
   README.md warn that sharing reveals this, and should a refusal that failed stop new merges?
3. **Steady cloning can stop all merging.** Add an empty guest of 8,192 pages and a full one of 2,
   and clone the first before each default step, removing none. After 2,000 steps no pass had ended,
   and the two twins weren't merged. No merge is put off "by a pass", but the pass doesn't end until
   the cloning slows. Should a pass leave out guests that were added during it?
4. **Removing a guest leaves about 44 of each page's 72 bytes of bookkeeping.** After an empty guest
   of 64 GiB and its clone were removed, the process still took 1.4 GiB, with no page held. Later
   guests use that room. NOTES.md says so, but README.md only says that removal "frees its memory".
5. **Saved memory reaches the operating system late, and only in part.** In a guest of 2 GiB where
   every eighth page was different, 1,791 MiB were reported as saved. The process took 2,221 MiB
   both before and just after the merges, and 788 MiB after 30 idle seconds.

You've already accepted two more, which are as described. Under a limit of 0, adding an empty guest
of 16 TiB ended a program that had 4 GB to use. And an id from one Host cloned and read a guest of
another, though that guest refused sharing.

## 2027-01-07, a second review, at f2a9947
**No bug was found.** This one looked where the first didn't.

### What was tried
- The same 1.2 million random calls on today's code, on the code before clones (6b0a599) and on the
  code before the limit (1a939f3). Every answer agreed, as it did in an importer's development build
  and in its release.
- Those three versions' speed. Clones added no instructions to a loop of reads, writes and scans.
  The limit's ticket added a quarter, even with no limit set. Times were too noisy to say more.
- Four threads that called one Host at once, through a `locked port` and under a tight limit. In 16
  million random turns of cloning, writing, discarding, refusing and scanning, none read a wrong
  byte, and the totals added up.
- The slowest step, and not just the average. With twenty guests of 512 MiB, it took 170 µs.
- 3,000 guests of mixed sizes that came and went under a limit of 1 GiB, with 90 million writes. The
  process leveled off at 1,280 MiB. Adding to a Host of 64 GiB caused no spike in real memory.
- The gap that NOTES.md names, where a search starts again. That's point 1 below.

### For the owner to decide
Each was seen. The worst is first.

1. **With a small budget, one guest can hold up the scanner for all the others.** Add A empty with
   100,003 pages, and then B empty with 2. In A, write `colliding_page(1)` and `colliding_page(2)`
   (tests/helpers.tests) to the first two pages, skip one, and number the rest. Scan two passes.
   Write `colliding_page(3)` to the skipped page and "twin" to both of B's, and scan one more pass.
   With a budget of 129, B's twins then merge in 781 steps. If A discards one numbered page after
   each step, they take 100,775, and if it writes to one, 199,999. With more colliding pages, budgets
   of 512 and 1024 were held up as long, and the default wasn't. No pass is lost, so rule 12 holds if
   it counts passes, but it doesn't say that it does. Should it, and should README.md advise a budget
   of 2945 or more where guests aren't trusted?
2. **A clone can give away what its source refused to share.** A refuses sharing and holds
   "pin 1234". B allows it, and writes "pin 1233" and "pin 1234" to two pages. Clone A with
   `:allowed`, and settle. B's discard of the wrong guess returns 1, and of the right one 0, though
   A's own page was never merged. So the first review's point 2 needs no limit and no full Host, if
   a guest is told what its discard freed. Should README.md warn of both?
3. **A page count over 2^56 panics in the caller,** where 2^56 itself gives `:too_many_pages`.
   README.md names only a negative count, so a caller that just tests for that can still be ended by
   a number from outside. `Size.of`, which it advises, covers both. Should it name this one too?
