// Finds identical pages among running guests, merges the ones that have stopped changing, and
// separates them again on a write.
//
// A Host holds the guests' simulated memory. Call `scan` between their reads and writes. That
// call is in scanner.stet, and the terms that the claims use are in definitions.stet.

pub module

part definitions, scanner, proofs/pagemerge

import ./copies
import ./counter
import ./memory { Memory }
import ./page
import ./position { Cursor, Pass }
import ./tree

// The one panic that the claims allow can't be used for anything else.
claim never uses counter.is_full except [counter.one_more]

pub const page_size = copies.page_size

// Pages are numbered in 32 bits, so the guests can have 16 TiB between them.
pub const max_pages = 0xffff_ffff

// Looking at a page takes 1 unit of work. A checksum, a walk down the tree and a comparison of two
// pages take 64 each. The smallest budget pays for a look, a walk and one comparison.
pub const min_budget = page.search_work

// This pays for about 60 checksums, or 30 merges.
pub const default_budget = 4096

claim default_budget >= page.max_search_work

pub type Budget = Int where it >= min_budget

// The size that's asked for a new guest. One that's too large is `:too_many_pages`.
pub type PageCount = Int where it >= 0

// The most pages of memory that a Host may hold. Bookkeeping isn't counted.
pub type Limit = Int where it >= 0

// Whether a guest's owner lets its pages be merged, with each other or with those of other guests.
// Allowing it lets those test guesses at its pages. To keep them secret, refuse from the start, and
// have every clone refuse too.
pub type Sharing = memory.Sharing

// Whether a new guest's pages all get memory at once, or each when it's first written.
pub type Backing = memory.Backing

// Names a guest of one Host. Once that guest is removed, the id never names another.
pub type GuestId { slot: Size, serial: Size }

pub GuestId is Equal

pub type Problem = no_such_guest | out_of_range | too_many_pages | out_of_memory

Problem is Shown {
  fn text(self) -> Text {
    match self {
      :no_such_guest => "there is no such guest"
      :out_of_range => "that is outside the guest's memory"
      :too_many_pages => "a host can't have more than {max_pages} pages"
      :out_of_memory => "out of memory"
    }
  }
}

// What one call of `scan` did.
pub data Step {
  work: Size = 0,
  // The pages that the scanner moved past, which include those counted below.
  pages: Size = 0,
  merged: Size = 0,
  // Pages that were passed over because they're new, were written or keep changing.
  changing: Size = 0,
  // Whether the step reached the end of its pass. The next one starts a new pass.
  finished_pass: Bool = false,
}

// A merge points one page at another's copy, and so saves one page until it's undone or dropped.
pub data Stats {
  // The pages that guests see.
  guest_pages: Size,
  // The pages of memory that the Host holds for them.
  resident_pages: Int,
  // The guests' pages that hold no memory. They don't count as saved.
  empty_pages: Size = 0,
  // The most that `resident_pages` may be.
  limit: Limit? = none,
  merges: Size,
  // Merges that a write has undone.
  merges_undone: Size,
  // Merges that ended because a guest was removed, stopped allowing sharing or discarded a page.
  merges_dropped: Size,
}

pub fn Stats.saved_pages(self) -> Int { @guest_pages - @empty_pages - @resident_pages }

pub fn Stats.saved_bytes(self) -> Int {
  claim result == (@guest_pages - @empty_pages - @resident_pages) * 4096

  @saved_pages() * page_size
}

// It's unique so that gigabytes of memory are never copied by accident.
pub unique type Host {
  memory: Memory = Memory.new(),
  next_serial: Size = 0,
  // The pass that's under way, if there is one.
  pass: Pass? = none,
  cursor: Cursor = Cursor {},
  limit: Limit? = none,
}
  // It never holds more pages than its limit, which only `set_limit` and `remove_limit` change.
  claim if @limit is some(limit) { @memory.held_pages() <= limit }
  claim every pub method except [set_limit, remove_limit] { @limit == old @limit }
  // A limit goes only when the caller asks to remove it.
  claim every pub method except [remove_limit] { old @limit is none or @limit is not none }
  // Nothing that a guest does can send the scanner back, and so keep it from the pages ahead.
  claim every pub method except [scan] { @pass == old @pass and @cursor == old @cursor }
  // Each step brings the end of its pass closer, and no call puts it off, so every pass ends.
  claim every pub method except [scan] {
    if (old self).is_in_pass() { @prolongs_no_pass(old self) }
  }
  // Between passes, only a new guest makes the next one longer.
  claim every pub method except [scan, add_guest, clone_guest] {
    if not (old self).is_in_pass() { @prolongs_no_pass(old self) }
  }
  claim if @pass is some(pass) {
    @cursor.slot <= pass.slot_count <= @memory.guests.size and pass.next_serial <= @next_serial
  } else {
    @cursor == Cursor {}
  }
  claim every slot, guest in @memory.guests {
    if @pass is some(pass) and pass.covers(guest) { slot < pass.slot_count }
  }
  // No serial is given out twice, so a removed guest's id stays dead.
  claim every guest in @memory.guests {
    if guest.serial is some(serial) { serial < @next_serial }
  }
  claim every pub method {
    every gone: GuestId {
      if (old self).is_dead(gone) { @is_dead(gone) }
    }
  }

pub fn Host.new() -> Host {
  claim every id: GuestId { not result.has_guest(id) }
  claim result.memory.merges + result.memory.merges_undone + result.memory.merges_dropped == 0
  claim result.limit is none
  claim never panics
  claim terminates

  Host {}
}

// Sets the most pages of memory that the Host may hold.
pub fn Host.set_limit(edit self, limit: Limit) fails Problem {
  claim if limit < (old @memory).held_pages() {
    fails :out_of_memory and identical(self, old self)
  } else {
    succeeds and @limit == limit
  }

  claim identical(@memory, old @memory)
  claim never panics
  claim terminates

  if @memory.count_held_pages() > limit { fail :out_of_memory }
  @limit = limit
}

// Lets the Host hold any number of pages, as a new one may.
pub fn Host.remove_limit(edit self) {
  claim identical(self, Host { ..old self, limit: none })
  claim never panics
  claim terminates

  @limit = none
}

// Adds a guest whose memory is all zeros. Its pages are allocated at once, unless it's `:empty`.
pub fn Host.add_guest(
  edit self,
  page_count: PageCount,
  sharing: Sharing,
  backing: Backing = :full,
) -> GuestId fails Problem {
  spec needed = if backing is :full { page_count } else { 0 }

  claim if old @memory.page_count + page_count > max_pages {
    fails :too_many_pages
  } else if (old self).has_room_for(needed) {
    succeeds and @has_grown_by(old self, needed)
  } else {
    fails :out_of_memory
  }

  claim if fails { identical(self, old self) }
  claim if succeeds {
    not (old self).has_guest(result)
      and @has_guest(result)
      and @size_of(result) == page_count * page_size
      and @allows_sharing(result) == (sharing is :allowed)
      and @memory.changes_only_guest(old @memory, result.slot)
  }

  claim if succeeds {
    every address in 0..@size_of(result) { @byte(result, address) == 0 }
  }

  // No page is merged before the scanner has seen that it stays the same.
  claim if succeeds {
    every address in 0..@size_of(result) {
      if backing is :full { @is_written(result, address) } else { @is_empty(result, address) }
    }
  }

  claim if succeeds { @waits_for_next_pass(result) == (old self).is_in_pass() }
  claim every other: GuestId { not (old self).has_guest(other) or @keeps(old self, other) }
  claim @memory.has_counted(old @memory, merged: 0, undone: 0, dropped: 0)
  claim never panics except [counter.is_full]
  claim terminates

  @check_page_count(page_count)
  if backing is :full { @check_room(() => page_count) }

  serial = @take_serial()
  GuestId { slot: @memory.add_guest(serial, page_count, sharing, backing), serial }
}

// Adds a guest with the same size, bytes and empty pages as `source`. If it allows sharing, it's
// merged at once with each page that has settled: one that has been merged, or that the scanner has
// found no twin for, and that wasn't written or separated since. The rest are copied.
pub fn Host.clone_guest(edit self, source: GuestId, sharing: Sharing) -> GuestId fails Problem {
  spec size = (old self).size_of(source)
  spec page_count = size / page_size
  spec needed = (old @memory).pages_to_clone(source.slot, sharing, page_count)

  // The pages that it's refused for are the ones that it really takes.
  claim if not (old self).has_guest(source) {
    fails :no_such_guest
  } else if old @memory.page_count + page_count > max_pages {
    fails :too_many_pages
  } else if (old self).has_room_for(needed) {
    succeeds and @has_grown_by(old self, needed)
  } else {
    fails :out_of_memory
  }

  claim if fails { identical(self, old self) }
  claim if succeeds {
    not (old self).has_guest(result)
      and @has_guest(result)
      and @size_of(result) == size
      and @allows_sharing(result) == (sharing is :allowed)
  }

  claim if succeeds {
    every address: Int {
      @byte(result, address) == (old self).byte(source, address)
        and @is_empty(result, address) == (old self).is_empty(source, address)
    }
  }

  // A page that isn't merged at once is new, so it waits for the scanner to see it stay the same.
  claim if succeeds {
    every address in 0..size {
      if sharing is :allowed and (old self).is_settled(source, address) {
        @shares_copy(result, address, source, address)
      } else {
        @is_empty(result, address) or @is_written(result, address)
      }
    }
  }

  claim if succeeds {
    @memory.has_merged(
      old @memory,
      (old @memory).merges_by_cloning(source.slot, sharing, page_count),
    )
  }

  claim if succeeds { @waits_for_next_pass(result) == (old self).is_in_pass() }

  // This includes the source.
  claim every other: GuestId { not (old self).has_guest(other) or @keeps(old self, other) }
  claim never panics except [counter.is_full]
  claim terminates

  slot = @slot_of(source)
  @check_page_count(@memory.guests[slot].pages.size)
  @check_room(() => @memory.count_pages_to_clone(slot, sharing))

  serial = @take_serial()
  GuestId { slot: @memory.clone_guest(slot, serial, sharing), serial }
}

// Removes a guest, and frees its pages. Part of its bookkeeping stays, for later guests to use.
pub fn Host.remove_guest(edit self, id: GuestId) fails Problem {
  claim succeeds == (old self).has_guest(id) and not @has_guest(id)
  claim if fails { identical(self, old self) } else { @is_dead(id) }
  claim every other: GuestId { other == id or @keeps(old self, other) }
  claim @memory.counts_losses_as_dropped(old @memory)
  claim never panics
  claim terminates

  @memory.remove_guest(@slot_of(id))
}

// Changes whether a guest's pages may be merged. Refusing separates all of them before it returns.
pub fn Host.set_sharing(edit self, id: GuestId, sharing: Sharing) fails Problem {
  spec needed = (old @memory).pages_to_set_sharing(id.slot, sharing)

  // The pages that it's refused for are the ones that it really takes.
  claim if not (old self).has_guest(id) {
    fails :no_such_guest
  } else if (old self).has_room_for(needed) {
    succeeds and @has_grown_by(old self, needed)
  } else {
    fails :out_of_memory
  }

  claim if fails { identical(self, old self) }
  claim if succeeds { @allows_sharing(id) == (sharing is :allowed) }
  claim @keeps_bytes(old self, id) and @memory.keeps_write_marks_of_guest(old @memory, id.slot)
  claim @keeps_empty_pages(old self, id)
  claim every other: GuestId { other == id or @keeps(old self, other) }
  claim @memory.counts_losses_as_dropped(old @memory)
  claim if sharing is :allowed {
    @memory.saved_pages() == (old @memory).saved_pages()
      and @memory.keeps_visits_left_of_guest(old @memory, id.slot)
  }

  claim never panics
  claim terminates

  slot = @slot_of(id)
  if sharing is :refused { @check_room(() => @memory.count_pages_to_refuse(slot)) }
  @memory.set_sharing(slot, sharing)
}

// Returns the number of bytes in a guest's memory.
pub fn Host.memory_size(self, id: GuestId) -> Int fails Problem {
  claim succeeds == @has_guest(id) and if succeeds { result == @size_of(id) }
  claim never panics
  claim terminates

  @memory.guests[@slot_of(id)].pages.size * page_size
}

// Fills `out` from the guest's memory, starting at `address`.
pub fn Host.read(self, id: GuestId, address: Int, edit out: [u8]) fails Problem {
  claim succeeds == @has_range(id, address, out.size)
  claim if fails { out == old out }
  claim if succeeds {
    every at in 0..out.size { out[at] == @byte(id, address + at) }
  }

  claim never panics
  claim terminates

  @check_range(id, address, out.size)

  var done = 0
  while done < out.size {
    (number, offset, size) = first_piece(address + done, out.size - done)
    out[done..done + size].copy_from(@memory.bytes(id.slot, number)[offset..offset + size])
    done += size
  }
}

// Stores `bytes` in the guest's memory, starting at `address`. If it fails, nothing is written.
pub fn Host.write(edit self, id: GuestId, address: Int, bytes: [u8]) fails Problem {
  spec needed = (old self).cost_of_writing(id, address, bytes.size)

  // The pages that it's refused for are the ones that it really takes.
  claim if not (old self).has_range(id, address, bytes.size) {
    fails :no_such_guest or fails :out_of_range
  } else if (old self).has_room_for(needed) {
    succeeds and @has_grown_by(old self, needed)
  } else {
    fails :out_of_memory
  }

  claim if fails {
    identical(self, old self)
  } else {
    @is_after_write(old self, id, address, bytes)
  }

  claim every other: GuestId { other == id or @keeps(old self, other) }
  claim @memory.counts_losses_as_undone(old @memory)

  // A page that it doesn't write to stays empty if it was, and its merge isn't put off.
  claim @keeps_visits_left_of_unwritten_pages(old self, id, address, bytes.size)

  // A write inside one page undoes a merge just if that page was merged.
  claim if succeeds and 0 < bytes.size <= page_size - address % page_size {
    @memory.merges_undone == old @memory.merges_undone + Int((old self).has_twin(id, address))
  }

  claim if bytes.is_empty() { identical(self, old self) }
  claim never panics
  claim terminates

  @check_range(id, address, bytes.size)
  if bytes.is_empty() { return }

  // Most writes fit in one page that already has its own bytes. They need no room, and it's much
  // quicker to skip the test for that and the loop over pages.
  number = address / page_size
  offset = address % page_size
  if offset + bytes.size <= page_size and @memory.write_in_place(id.slot, number, offset, bytes) {
    proof memory.write_by_address(old @memory, @memory, id.slot, number, offset, bytes)
    prove needed == (old @memory).pages_to_write(id.slot, number, number + 1) == 0
    return
  }

  @write_pages(id, address, bytes)
}

// Writes a page at a time, once it's sure of room for them all. It's inline to save a call, and so
// that `write` needn't repeat its claims here.
inline fn Host.write_pages(edit self, id: GuestId, address: Int, bytes: [u8]) fails Problem {
  proved require @has_range(id, address, bytes.size) and not bytes.is_empty()

  first = address / page_size
  end = (address + bytes.size).ceil_div(page_size)
  @check_room(() => @memory.count_pages_to_write(id.slot, first, end))
  for number in first..end {
    invariant @is_after_write(old self, id, address, bytes_before(number, address, bytes))
    invariant @memory.has_separated(old @memory, id.slot, first, number)
    invariant @has_grown_by(old self, (old @memory).pages_to_write(id.slot, first, number))
    invariant if number == first {
      identical(self, old self)
    } else if end == first + 1 {
      @memory.merges_undone == old @memory.merges_undone + Int((old self).has_twin(id, address))
    }

    page_start = number * page_size
    from = max(address, page_start)
    to = min(address + bytes.size, page_start + page_size)
    piece = bytes[from - address..to - address]
    spec before = @memory
    @memory.write(id.slot, number, from - page_start, piece)
    proof memory.one_more_is_separated(old @memory, before, @memory, id.slot, first, number)
    proof memory.write_by_address(before, @memory, id.slot, number, from - page_start, piece)
  }
}

// Empties the pages that are wholly inside a range of bytes, and leaves the rest as they are.
// Returns the pages of memory that this freed, which leaves out any that other pages still share.
pub fn Host.discard(edit self, id: GuestId, address: Int, size: Int) -> Size fails Problem {
  claim succeeds == (size >= 0 and (old self).has_range(id, address, size))
  claim if fails {
    identical(self, old self)
  } else {
    @is_after_discard(old self, id, address, size)
      and result == (old @memory).held_pages() - @memory.held_pages()
  }

  claim every other: GuestId { other == id or @keeps(old self, other) }
  claim @memory.counts_losses_as_dropped(old @memory)
  claim never panics
  claim terminates

  @check_range(id, address, size)

  first = address.ceil_div(page_size)
  end = (address + size) / page_size
  if first >= end { return 0 }

  held_before = @memory.count_held_pages()
  @memory.discard(id.slot, first, end)
  held_before - @memory.count_held_pages()
}

// Whether the page that holds `address` shares its bytes with another.
pub fn Host.is_merged(self, id: GuestId, address: Int) -> Bool fails Problem {
  claim succeeds == @has_range(id, address, 1)
  claim if succeeds { result == @has_twin(id, address) }
  claim if succeeds {
    result == any other: GuestId {
      any at: Int { @shares_copy(id, address, other, at) }
    }
  }

  claim if succeeds and result { @allows_sharing(id) and not @is_written(id, address) }
  claim if succeeds and result { not @is_empty(id, address) }
  claim never panics
  claim terminates

  @check_range(id, address, 1)
  proof merged_with_another_address(self, id, address)
  @memory.is_merged(id.slot, address / page_size)
}

pub fn Host.stats(self) -> Stats {
  claim result.guest_pages == @memory.guests.sum(guest => guest.pages.size)
  claim result.resident_pages == memory.own_pages(@memory.guests) + @memory.copies.count
  claim result.limit == @limit
  claim result.empty_pages == memory.empty_pages(@memory.guests)
  claim result.saved_pages() == result.merges - result.merges_undone - result.merges_dropped
  claim result.saved_pages() == @memory.saved_pages() and result.merges == @memory.merges
  claim result.merges_undone == @memory.merges_undone
  claim result.merges_dropped == @memory.merges_dropped
  claim never panics
  claim terminates

  Stats {
    guest_pages: @memory.page_count,
    resident_pages: @memory.count_held_pages(),
    empty_pages: @memory.empty_count,
    limit: @limit,
    merges: @memory.merges,
    merges_undone: @memory.merges_undone,
    merges_dropped: @memory.merges_dropped,
  }
}

// Returns a serial that no guest has had.
fn Host.take_serial(edit self) -> Size {
  serial = @next_serial
  @next_serial = counter.one_more(serial)
  serial
}

fn Host.slot_of(self, id: GuestId) -> Size fails Problem {
  if @memory.guests.get(id.slot) is some(guest) and guest.serial == id.serial { return id.slot }
  fail :no_such_guest
}

fn Host.check_range(self, id: GuestId, address: Int, size: Int) fails Problem {
  // A build uses this to drop guards from small reads and writes, which test/small_calls.sh counts.
  claim if succeeds {
    id.slot < @memory.guests.size
      and 0 <= address
      and 0 <= size
      and address + size <= @memory.guests[id.slot].pages.size * page_size
  }

  end = @memory_size(id)
  if size < 0 or not 0 <= address <= end - size { fail :out_of_range }
}

// Checks that a new guest of this size wouldn't give the Host more pages than it can number.
fn Host.check_page_count(self, page_count: PageCount) fails Problem {
  if page_count > max_pages - @memory.page_count { fail :too_many_pages }
}

// The pages that a call needs are only counted if there's a limit. It's inline so that a write
// with no limit pays for a test, and not for a call.
inline fn Host.check_room(self, needed: fn() -> Int) fails Problem {
  if @limit is some(limit) and needed() > limit - @memory.count_held_pages() { fail :out_of_memory }
}

// Returns the page number, offset and size of the part of a range that lies in its first page.
fn first_piece(address: Size, size: Size) -> (Size, Size, Size) {
  offset = address % page_size
  (address / page_size, offset, min(size, page_size - offset))
}
