# pagemerge
A Stet package that finds identical pages among running guests, merges the ones that have stopped
changing, and separates them again on a write.

A `Host` holds the guests' simulated memory, in pages of 4 KiB. You call `scan` between their reads
and writes, and each call does a bounded amount of work. Add the package to a program with
`stet add DIR you/pagemerge`, where DIR is this folder.

```stet
import you/pagemerge { Host }

fn main() {
  var host = Host.new()
  ann = host.add_guest(100, :allowed)  // 100 pages of zeros, which may be shared
  bo = host.add_guest(100, :allowed)
  for guest in [ann, bo] { host.write(guest, 0, "the same kernel") }

  // A page merges on its second visit at the earliest, so this takes two passes.
  for _ in 0..2 {
    while not host.scan().finished_pass {}
  }

  Console.print("{host.stats().saved_bytes()} bytes saved")  // 811008 bytes saved

  host.write(bo, 0, "a patched kernel")
  var seen = [u8(0); 15]
  host.read(ann, 0, edit seen)
  Console.print(seen.utf8_lossy())  // the same kernel
  Console.print("{host.stats().merges_undone} merge undone")  // 1 merge undone
}
```

| Call | What it does |
|-|-|
| `add_guest(page_count, sharing, backing)` | Adds a guest whose memory is zeros. `sharing` is `:allowed` or `:refused`. `backing` is `:full`, the default, or `:empty`. |
| `clone_guest(source, sharing)` | Adds a guest with the size and bytes of `source`, and with its own permission. |
| `remove_guest(guest)` | Removes it and frees its pages. Part of its bookkeeping stays, for later guests to use. |
| `set_sharing(guest, sharing)` | Changes its permission. Refusing separates its pages at once. |
| `read(guest, address, edit out)`, `write(guest, address, bytes)` | Read and write any range of its bytes. |
| `discard(guest, address, size)` | Empties the pages wholly inside a range of bytes, and returns the pages of memory that it freed. |
| `set_limit(pages)` | Limits the pages that the Host really holds. A new Host has no limit. |
| `remove_limit()` | Removes the limit, if there is one. It never fails, and changes nothing else. |
| `memory_size(guest)`, `is_merged(guest, address)` | Give its size in bytes, and say whether a page is shared. |
| `scan(budget)` | Takes one step, and returns the work done, the pages merged and whether a pass ended. |
| `stats()` | Gives `saved_bytes()`, `saved_pages()`, `merges_undone`, `resident_pages` (those held), `empty_pages`, `limit` and other totals. |

**Allowing sharing reveals what a guest holds.** Another guest can write a guess at a whole page,
wait for the scanner, and see whether it was merged. If it was, discarding it frees nothing, and on
a full Host, writing to it is out of memory. `is_merged`, the totals and the time that a write takes
tell it too. To keep a guest's bytes secret:
- **Refuse from the start,** when you add it. A later refusal can be out of memory, and its pages
  then go on merging.
- **Have every clone refuse too,** and every clone of those. One that allows sharing gives away the
  bytes that it started with, even if its source refuses.

If a guest and all its clones have always refused sharing, their bytes change no answer that the
others get. The number of pages that they hold still shows, in the totals and under a limit.

A call that fails changes nothing, and fails with `:no_such_guest`, `:out_of_range`,
`:too_many_pages` or `:out_of_memory`. A Host can have 2^32 - 1 pages (16 TiB), empty or not. If the
machine runs out of memory before the limit is reached, that ends the program.

Use an id only with the Host that gave it out. Another Host may take it for one of its own guests.

demo/ runs twenty guests beside a scanner: `stet build demo/main.stet -o tmp/demo && tmp/demo`.
To run the scanner as a task of its own, share the Host through a port, as tests/background.tests
does.

## Starting guests from one image
Write the image into one guest, let it settle, and clone it. A clone starts with its source's bytes,
and from then on it's a guest like any other. It can be cloned, and it outlives its source.

```stet
import you/pagemerge { Host, page_size }

fn main() {
  var host = Host.new()
  image = host.add_guest(1000, :allowed, :empty)
  host.write(image, 0, "a kernel")
  host.write(image, page_size, "a shell")

  // Two whole passes settle a new page. One that kept changing can take up to 19.
  for _ in 0..2 {
    while not host.scan().finished_pass {}
  }

  ann = host.clone_guest(image, :allowed)
  Console.print("{host.stats().resident_pages} pages held")  // 2 pages held

  host.write(ann, page_size, "an editor")
  var seen = [u8(0); 7]
  host.read(image, page_size, edit seen)
  Console.print(seen.utf8_lossy())  // a shell
  Console.print("{host.stats().resident_pages} pages held")  // 3 pages held
}
```

**Cloning is cheap when both guests allow sharing, and the source has settled.** A page has settled
once it's been merged or the scanner has found it no twin, until it's written, separated or
discarded.

| The source's page | The clone's page | Memory that it takes |
|-|-|-|
| Empty | Empty | None |
| Settled, if the clone allows sharing | Merged with it at once, which counts as a merge | None, until either is written |
| Any other | A new page, which the scanner can merge later if it may be shared | One page |

So an image that was only just written is copied whole, and so is any if either guest refuses
sharing. Every clone also needs its own bookkeeping, described below. Cloning a guest and removing
its source took about 20 ns for each settled page, and 1.2 µs for each that was copied.

## Running more guests than fit
Set a limit, add guests empty, and have them discard what they no longer need. An empty page reads
as zeros, and holds no memory until it's written. It's never merged, and doesn't count as saved.

`add_guest`, `clone_guest`, `write`, refusing to share and `set_limit` fail with `:out_of_memory`
just when the Host would hold more than its limit afterward. A page that a merge, a discard or a
removal frees can be used at once.

```stet
import you/pagemerge { Host, page_size }

fn main() {
  var host = Host.new()
  host.set_limit(2)
  ann = host.add_guest(1000, :allowed, :empty)
  bo = host.add_guest(1000, :allowed, :empty)
  host.write(ann, 0, "a kernel")
  host.write(ann, page_size, "a cache")

  host.write(bo, 0, "another kernel") catch problem {
    Console.print("{problem}")  // out of memory
  }

  freed = host.discard(ann, page_size, page_size)
  Console.print("{freed} page freed")  // 1 page freed

  host.write(bo, 0, "another kernel")
  Console.print("{host.stats().resident_pages} pages held")  // 2 pages held
}
```

The limit doesn't count bookkeeping, so leave room for it. **Each guest page takes 72 bytes,** empty
or not: an empty guest of 4 GiB measured 73 MiB, or a 56th of its size. Removing a guest leaves
about 44 of those bytes for later guests to use. The allocator adds about 70 bytes to each page
that's held. Under a limit, a write or a refusal also briefly takes about 40 bytes for each shared
copy that it touches. Freed pages are used again, but scattered ones may not go back to the
operating system. To measure these on Linux, run
`stet build bench/limit.stet -o tmp/limit && tmp/limit 4096 1024`, which writes 1024 MiB of a guest
of 4096.

## How it works
A pass begins with its first step, and covers just the guests that are there then. One that's added
or cloned later waits for the next pass, even if it replaces a removed guest. A clone is still
merged at once with its source's settled pages.

A visit to a page that was written only takes its checksum. If that keeps changing, the page is
passed over unread for up to 8 passes. A page that wasn't written since its last visit is looked up
in a balanced tree of read-only copies, ordered by checksum and then by bytes. It joins its twin and
frees its own memory, or else becomes a copy that later twins can join. A write takes the page out
again, and copies it only if others still use it.

The budget is in units of work. Looking at a page costs 1, and a checksum, a walk down the tree and
a comparison of two pages cost 64 each. The default is 4096, and the least is 129. If checksums
collide and a search runs out of budget, the next step carries on with it.

**Where guests aren't trusted, use a budget of 2945 or more,** such as the default. With less, a
guest can write pages whose checksums collide, and restart their search by writing to or discarding
its other pages. That costs no other page a pass, but it can make the pass take many more steps.

With twenty guests of 512 MiB on one server core, a checksum took about 0.7 µs, a search and merge
1.8 µs, a look at a settled page 7 ns, and a step with the default budget 30 to 65 µs. To measure
your own machine, run `stet build bench/main.stet -o tmp/bench && tmp/bench 64`, where 64 is the MiB
in each guest. A write and a read of 8 bytes, in pages that were in the cache, took about 10 ns
together: `stet build bench/words.stet -o tmp/words && tmp/words pairs 50000000`.

## What's proved
Memory here means the pages that a Host holds for its guests. Nothing is proved about the size of
its bookkeeping, or about when a freed page goes back to the operating system.

- **Every call on a Host ends, and none panics,** unless a total passes 2^56 merges or guests added.
  The machine's running out of memory isn't covered. A budget under 129, or a negative page count
  or limit, panics in your code, before the call, so check a number from outside with `Budget.of`,
  `PageCount.of` or `Limit.of`, as in `PageCount.of(number) else { … }`. Each gives `none` for a
  bad number. No number is large enough to panic (proved.stet), and a page count that's too large is
  `:too_many_pages`.
- **A Host never holds more pages than its limit, and never refuses a call that would fit.** If
  adding, cloning, writing or refusing is out of memory, the same call with no limit succeeds, and
  the Host then holds more than the limit allowed (proved.stet).
- **A limit goes only when you call `remove_limit`,** which changes nothing else. Apart from that,
  only `set_limit` changes it.
- **A guest reads what it last wrote, what it started with where it never wrote, or zeros where it
  has since discarded the page.** No scan, and nothing that another guest does, changes that. So
  pages merge only if all of their bytes are equal, whatever their checksums are.
- **A clone starts with exactly its source's size, bytes and empty pages,** and neither sees what
  the other later writes or discards. Cloning changes nothing that another guest reads, and puts off
  no page's merge by a pass.
- **A clone that allows sharing is merged at once with each page that has settled,** and takes one
  page of memory for each other that isn't empty. If the source allows sharing too, then after 19
  passes with no other calls, cloning it takes no pages at all (proved.stet).
- **An empty page stays empty until it's written,** and is never merged.
- **A discard empties just the pages wholly inside its range,** and returns the fall in pages held.
- **A guest that refuses sharing shares no page.** Each of its pages is empty or has its own bytes.
  But if the call to refuse is out of memory, the guest still allows sharing.
- **A new or written page isn't merged until after the step that next reaches it.**
- **Twins that have stopped changing do get merged.** Twins are equal pages that aren't empty, and
  whose guests allow sharing. If you only scan, with any budget, they merge by the end of the pass
  under way and 18 more (proved.stet).
- **Other calls don't cost a page another pass,** unless they write to it, discard it, remove its
  guest or withdraw that guest's permission. That counts passes, not steps. Only `scan` moves the
  scanner.
- **No call can keep a pass from ending.** Each step lowers a bound on the steps that are left in
  it, and no other call raises that bound. The pass visits no page of a guest that was added or
  cloned after its first step.
- **A step keeps to its budget,** brings the end of its pass closer and doesn't allocate. The work
  that it reports is exactly 1 for each page that it looked at or guest's slot that it left, and 64
  for each checksum, search and comparison that it made. The rest, such as rebalancing the tree,
  isn't counted, and no limit on time is proved.
- **The tree stays ordered and balanced,** and has at most 45 levels. So a search never misses a
  twin, and a step with a budget of 2945 or more, such as the default, always moves the scanner on.
- **`is_merged` says yes just when another page points at the same copy.**
- **The pages reported as saved are the guests' pages, less the empty ones, less those held.**
  `saved_bytes()` is 4096 for each.
- **Every merge is counted, and so is its end.** Each merge, by a step or a clone, saves one page
  and adds one to `merges`. A step reports its own in `Step.merged`. Each saved page that's lost
  adds one to `merges_undone` if it was by a write, or to `merges_dropped` if it was by
  `remove_guest`, `set_sharing` or `discard`. Nothing else changes those three totals.
- **A call that fails changes nothing,** not even the buffer of a `read`. It fails only if its guest
  isn't there, its range is outside that guest, or the Host would have too many pages or hold more
  than its limit.
- **A removed guest's id stays dead.** Every later call with it fails, and no new guest gets it.

The claims are at the top of each function in pagemerge.stet and scanner.stet, and the lemmas are in
proofs/.

## What's only tested
- That a pass takes exactly the same steps, whether or not guests are started during it. The test
  leaves each clone's source alone, since a clone may keep its source's copy alive.
- That adding, cloning or removing a guest, or changing its permission, doesn't restart a search
  that's under way, unless it frees a copy.
- That a page which is written once merges on its second visit, or on its third if the write came
  just after its first visit ever, and that pages which change in every pass are seldom read.
- The counts `Step.pages` and `Step.changing`, whether a bad id or range gives `:no_such_guest` or
  `:out_of_range`, and each failure's message.
- That the scanner never reads a guest that refuses sharing, and that if it and all its clones have
  always refused, their bytes change no answer that the others get.
- That an empty guest of 4 GiB takes under a twentieth of that, and that the process uses freed
  pages again.
- That small reads and writes stay cheap. A script counts their instructions, on x86-64.

The tests compare a Host with plain memory, repeat each call under the tightest limit that it should
fit in, use pages whose checksums really collide, search the deepest trees that up to 232 such pages
can make, and run guests and a scanner as separate tasks.
The times above were measured by hand.
