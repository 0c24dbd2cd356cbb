# pagemerge
Virtual machines that run the same software hold many of the same pages. This Stet package finds
identical pages among such guests, merges the ones that have stopped changing so that they're stored
once, and separates them again on a write. No guest ever reads different bytes because of a merge.

## Merging pages
Add the package to a program with `stet add DIR you/pagemerge`, where DIR is this folder.

A `Host` holds the guests' simulated memory, in pages of 4 KiB. Nothing runs by itself, so you call
`scan` between the guests' reads and writes. Three words describe what the scanner does:
- A **visit** is the scanner's turn at one page.
- A **step** is one call of `scan`. It visits pages until its budget of work is spent or its pass
  ends, and the next step carries on from there.
- A **pass** is one round of all the guests, which usually takes many steps. It visits each page of
  the guests that allow sharing.

```stet
import you/pagemerge { Host }

fn main() {
  var host = Host.new()
  ann = host.add_guest(100, :allowed)  // 100 pages of zeros, which may be shared
  bo = host.add_guest(100, :allowed)
  for guest in [ann, bo] { host.write(guest, 0, "the same kernel") }

  // A page merges on its second visit at the earliest, so this takes two passes.
  for _ in 0..2 {
    while not host.scan().finished_pass {}
  }

  Console.print("{host.stats().saved_bytes()} bytes saved")  // 811008 bytes saved

  host.write(bo, 0, "a patched kernel")
  var seen = [u8(0); 15]
  host.read(ann, 0, edit seen)
  Console.print(seen.utf8_lossy())  // the same kernel
  Console.print("{host.stats().merges_undone} merge undone")  // 1 merge undone
}
```

Put that in your program's src/main.stet, and run it with `stet run`. For a larger example, run
`stet run demo/main.stet` in this folder, which has twenty guests run beside a scanner. To run the
scanner as a task of its own, share the Host through a port, as tests/background.tests does.

**Twins** are equal pages whose guests allow sharing, and which aren't empty. Merging points them at
one read-only **copy**. An **empty** page reads as zeros, and holds no memory until it's written.

| Call | What it does |
|-|-|
| `add_guest(page_count, sharing, backing)` | Adds a guest whose memory is zeros. `sharing` is `:allowed` or `:refused`. `backing` is `:full`, the default, or `:empty`. |
| `clone_guest(source, sharing)` | Adds a guest with the size and bytes of `source`, and with its own permission. |
| `remove_guest(guest)` | Removes the guest and frees its pages. |
| `set_sharing(guest, sharing)` | Changes the whole guest's permission. Refusing separates its pages at once. |
| `read(guest, address, edit out)`, `write(guest, address, bytes)` | Read and write any range of its bytes. |
| `discard(guest, address, size)` | Empties the pages wholly inside a range of bytes, and returns the pages of memory that it freed. |
| `set_limit(pages)`, `remove_limit()` | Set and remove a limit on the pages that the Host really holds. A new Host has none. |
| `memory_size(guest)`, `is_merged(guest, address)` | Give its size in bytes, and say whether a page shares its copy with another. |
| `scan(budget)` | Takes one step, and returns the work done, the pages merged and whether the pass ended. |
| `stats()` | Gives `saved_bytes()`, `saved_pages()`, `merges_undone`, `resident_pages` (the pages held), `empty_pages`, `limit` and other totals. |

A call can fail with `:no_such_guest`, `:out_of_range`, `:too_many_pages` or `:out_of_memory`, and
it then changes nothing. A Host can have 2^32 - 1 pages (16 TiB), empty or not. If the machine runs
out of memory before the Host's limit is reached, that ends the program.

A budget under 129, or a negative page count or limit, panics in your code before the call. So check
a number from outside with `Budget.of`, `PageCount.of` or `Limit.of`, which give `none` for a bad
one. Use an id only with the Host that gave it out, since another may take it for one of its own.

## Sharing reveals what a guest holds
If a guest allows sharing, another can write a guess at one of its pages, wait for the scanner, and
see whether the guess was merged. If it was, discarding it frees nothing, and on a full Host,
writing to it is out of memory. `is_merged`, the totals and the time that a write takes tell it too.
To keep a guest's bytes secret:
- **Refuse from the start,** when you add it. A later refusal can be out of memory, and its pages
  then go on merging.
- **Have every clone refuse too,** and every clone of those. One that allows sharing gives away the
  bytes that it started with, even if its source refuses.

If a guest and all its clones have always refused sharing, their bytes change no answer that the
others get. The number of pages that they hold still shows, in the totals and under a limit.

## How the scanner works, and choosing a budget
A visit to a page that's new or was written only takes its checksum. If that keeps changing, the
page is passed over unread for up to 8 passes. A page that wasn't written since its last visit is
searched for in a balanced tree of copies, ordered by checksum and then by bytes. It joins its
twin's copy and frees its own memory, or else becomes a copy that later twins can join. Either way,
it has **settled**, until it's written, separated or discarded. A write gives the page its own bytes
again, and copies them only if other pages still use them.

A pass begins with its first step, and covers just the guests that are there then. One that's added
or cloned later waits for the next pass, even if it replaces a removed guest.

The budget is in units of work. Looking at a page or moving on to the next guest takes 1, and a
checksum, a walk down the tree and a comparison of two pages take 64 each. The default is 4096, and
the least is 129. If checksums collide and a search runs out of budget, the next step carries on
with it, or starts it again if a copy was freed in between.

**Where guests aren't trusted, use a budget of 2945 or more,** such as the default, which pays for
any search. With less, a guest can write pages whose checksums collide, and restart their search by
writing to or discarding its other pages. That costs no other page a pass, but it can make the pass
take many more steps.

## Starting guests from one image
Write the image into one guest, let it settle, and clone it. A clone starts with its source's bytes,
and from then on it's a guest like any other. It can be cloned, and it outlives its source.

```stet
import you/pagemerge { Host, page_size }

fn main() {
  var host = Host.new()
  image = host.add_guest(1000, :allowed, :empty)
  host.write(image, 0, "a kernel")
  host.write(image, page_size, "a shell")

  // Two whole passes settle a new page. One that kept changing can take up to 19.
  for _ in 0..2 {
    while not host.scan().finished_pass {}
  }

  ann = host.clone_guest(image, :allowed)
  Console.print("{host.stats().resident_pages} pages held")  // 2 pages held

  host.write(ann, page_size, "an editor")
  var seen = [u8(0); 7]
  host.read(image, page_size, edit seen)
  Console.print(seen.utf8_lossy())  // a shell
  Console.print("{host.stats().resident_pages} pages held")  // 3 pages held
}
```

| The source's page | The clone's page | Memory that it takes |
|-|-|-|
| Empty | Empty | None |
| Settled, if the clone allows sharing | Merged with it at once, which counts as a merge | None, until either is written |
| Any other | A new page, which the scanner can merge later if it may be shared | One page |

So cloning is cheap when both guests allow sharing and the source has settled. An image that was
only just written is copied whole, and so is any if either guest refuses sharing.

## Running more guests than fit
Set a limit, add guests empty, and have them discard what they no longer need. `add_guest`,
`clone_guest`, `write`, refusing to share and `set_limit` fail with `:out_of_memory` just when the
Host would hold more than its limit afterward. A page that a merge, a discard or a removal frees can
be used at once.

```stet
import you/pagemerge { Host, page_size }

fn main() {
  var host = Host.new()
  host.set_limit(2)
  ann = host.add_guest(1000, :allowed, :empty)
  bo = host.add_guest(1000, :allowed, :empty)
  host.write(ann, 0, "a kernel")
  host.write(ann, page_size, "a cache")

  host.write(bo, 0, "another kernel") catch problem {
    Console.print("{problem}")  // out of memory
  }

  freed = host.discard(ann, page_size, page_size)
  Console.print("{freed} page freed")  // 1 page freed

  host.write(bo, 0, "another kernel")
  Console.print("{host.stats().resident_pages} pages held")  // 2 pages held
}
```

**The limit doesn't count bookkeeping, so leave room for it.** Each guest page takes 72 bytes, even
if it's empty or a clone's: an empty guest of 4 GiB measured 73 MiB, or a 56th of its size. Removing
a guest leaves about 44 of those bytes for later guests to use. The allocator adds about 70 bytes to
each page that's held. Under a limit, a write or a refusal also briefly takes about 40 bytes for
each shared copy that it touches. Freed pages are used again, but scattered ones may not go back to
the operating system.

## What's proved
The compiler proves these for every Host and every input. Memory here means the pages that a Host
holds for its guests. Nothing is proved about how long a call takes, the size of the bookkeeping, or
when a freed page goes back to the operating system.

1. **A guest reads its own bytes.** It reads what it last wrote, what it started with where it never
   wrote, or zeros where it has since discarded the page. A clone starts with exactly its source's
   size, bytes and empty pages, and a discard empties just the pages wholly inside its range. No
   step, and nothing that another guest does, changes what a guest reads, so pages merge only if all
   of their bytes are equal.
2. **Only pages that may be merged are.** A guest that refuses sharing shares no page. A new or
   written page isn't merged until after the step that next reaches it. An empty page is never
   merged, and stays empty until it's written. `is_merged` says yes just when another page points at
   the same copy.
3. **Twins that have stopped changing do get merged.** If you only scan, with any budget, they merge
   by the end of the pass under way and 18 more. Other calls don't cost a page another pass, unless
   they write to it, discard it, remove its guest or withdraw that guest's permission.
4. **Every pass ends.** Each step lowers a bound on the steps that are left in it, and no other call
   raises that bound or moves the scanner. The pass visits no guest that came after its first step.
   The tree stays ordered and balanced, with at most 45 levels, so a step with a budget of 2945 or
   more always moves the scanner on.
5. **A step keeps to its budget,** and doesn't allocate. The work that it reports is exactly that of
   its looks, moves between guests, checksums, walks and comparisons. The rest, such as rebalancing
   the tree, isn't counted.
6. **A Host never holds more pages than its limit, and never refuses a call that would fit.** Only
   `set_limit` and `remove_limit` change the limit, and only `remove_limit` takes it away.
7. **A clone that allows sharing is merged at once with each settled page,** and takes one page of
   memory for each other that isn't empty. If the source allows sharing too, then after 19 passes
   with no other calls, cloning it takes no pages at all.
8. **The totals are right.** The pages saved are the guests' pages, less the empty ones, less those
   held. Each merge, by a step or a clone, saves one page and adds one to `merges`, and a step
   reports its own in `Step.merged`. Each saved page that's lost adds one to `merges_undone` if it
   was by a write, or to `merges_dropped` if it was by `remove_guest`, `set_sharing` or `discard`.
   Nothing else changes those three totals. A discard returns the fall in pages held.
9. **A call that fails changes nothing,** not even the buffer of a `read`. It fails only if its
   guest isn't there, its range is outside that guest, or the Host would have too many pages or pass
   its limit. Every call with a removed guest's id fails, and no new guest gets that id.
10. **Every call ends, and none panics,** however large a number it's given, unless the Host has
    made 2^56 merges or added 2^56 guests. The machine's running out of memory isn't covered.

## What's only tested
- The scanner never reads a guest that refuses sharing. If it and all its clones have always
  refused, their bytes change no answer that the others get.
- A pass takes exactly the same steps, whether or not guests are started during it. The exception is
  a clone whose source then leaves a copy. The clone keeps that copy alive, so a search may meet it.
- Adding, cloning or removing a guest, or changing its permission, doesn't restart a search that's
  under way, unless it frees a copy.
- A page that's written once merges on its second visit, or on its third if the write came just
  after its first visit ever. Pages that change in every pass are seldom read.
- `Step.pages` and `Step.changing` are right. So are the choice between `:no_such_guest` and
  `:out_of_range`, and each failure's message.
- An empty guest of 4 GiB takes under a twentieth of that, and the process uses freed pages again.
- Small reads and writes stay cheap. A script counts their instructions, on x86-64.

## Speed
These times were measured by hand, on one server core. The scanner's are for twenty guests of
512 MiB.

| What was timed | About how long it took |
|-|-|
| A step with the default budget | 30 to 65 µs |
| A look at a settled page | 7 ns |
| A checksum | 0.7 µs |
| A search and a merge | 1.8 µs |
| Cloning a settled page, and removing its source | 20 ns |
| The same, for a page that has to be copied | 1.2 µs |
| A write and a read of 8 bytes, in pages that are in the cache | 10 ns |

To measure your own machine, run these in this folder:

```sh
# Times twenty guests of 64 MiB.
stet build bench/main.stet -o tmp/bench && tmp/bench 64
# Times small writes and reads.
stet build bench/words.stet -o tmp/words && tmp/words pairs 50000000
# Shows the real memory of a guest of 4096 MiB that writes 1024 of them, on Linux.
stet build bench/limit.stet -o tmp/limit && tmp/limit 4096 1024
```

## Working on the package
Check a change with `stet prove --thorough`, and then `stet test --thorough --scripts`. NOTES.md has
the rules that it has to keep. Each function's claims are at the top of its body.

| Where | What's there |
|-|-|
| pagemerge.stet | The public types, and every public call but `scan` |
| scanner.stet, position.stet | `scan`, and the scanner's place in its pass |
| definitions.stet | The terms that a Host's claims use |
| memory.stet, counter.stet | All the guests' pages, and the totals |
| page.stet, history.stet | One page, and what the scanner remembers about it |
| copies.stet, tree.stet | The read-only copies, and the tree that orders them |
| proved.stet, proofs/ | Claims about several calls together, and the lemmas and saved proofs |
| NAME.tests | The tests of the module NAME.stet. copies.fakes has a helper that two of them share. |
| tests/ | Tests in Stet that use the package as an importer would, with a file for each topic. model.tests compares a Host with plain memory, and helpers.tests has what they share. |
| test/ | Shell scripts that build real programs, to check memory, speed, real sizes and what mustn't compile. `stet test` runs them only with `--scripts`, and only from a folder of this name. |
