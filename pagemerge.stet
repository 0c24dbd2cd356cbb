// Finds identical pages among running guests, merges the ones that have stopped changing, and
// separates them again on a write.
//
// A Host holds the guests' simulated memory. Call `scan` between their reads and writes.

pub module

part proofs/pagemerge

import ./copies
import ./counter
import ./memory { Memory }
import ./page
import ./tree

// The one panic that the claims allow can't be used for anything else.
claim never uses counter.is_full except [counter.one_more]

pub const page_size = copies.page_size

// Pages are numbered in 32 bits, so the guests can have 16 TiB between them.
pub const max_pages = 0xffff_ffff

// Looking at a page takes 1 unit of work. A checksum, a walk down the tree and a comparison of two
// pages take 64 each. The smallest budget pays for a look, a walk and one comparison.
pub const min_budget = page.search_work

// This pays for about 60 checksums, or 30 merges.
pub const default_budget = 4096

claim default_budget >= page.max_search_work

pub type Budget = Int where it >= min_budget

// The size that's asked for a new guest. One that's too large is `:too_many_pages`.
pub type PageCount = Int where it >= 0

// The most pages of memory that a Host may hold. Bookkeeping isn't counted.
pub type Limit = Int where it >= 0

// Whether a guest's owner lets its pages be merged, with each other or with those of other guests.
// Allowing it lets those test guesses at its pages. To keep them secret, refuse from the start, and
// have every clone refuse too.
pub type Sharing = memory.Sharing

// Whether a new guest's pages all get memory at once, or each when it's first written.
pub type Backing = memory.Backing

// Names a guest of one Host. Once that guest is removed, the id never names another.
pub type GuestId { slot: Size, serial: Size }

pub GuestId is Equal

pub type Problem = no_such_guest | out_of_range | too_many_pages | out_of_memory

Problem is Shown {
  fn text(self) -> Text {
    match self {
      :no_such_guest => "there is no such guest"
      :out_of_range => "that is outside the guest's memory"
      :too_many_pages => "a host can't have more than {max_pages} pages"
      :out_of_memory => "out of memory"
    }
  }
}

// What one call of `scan` did.
pub data Step {
  work: Size = 0,
  // The pages that the scanner moved past, which include those counted below.
  pages: Size = 0,
  merged: Size = 0,
  // Pages that were passed over because they're new, were written or keep changing.
  changing: Size = 0,
  // Whether the step reached the end of its pass. The next one starts a new pass.
  finished_pass: Bool = false,
}

// A merge points one page at another's copy, and so saves one page until it's undone or dropped.
pub data Stats {
  // The pages that guests see.
  guest_pages: Size,
  // The pages of memory that the Host holds for them.
  resident_pages: Int,
  // The guests' pages that hold no memory. They don't count as saved.
  empty_pages: Size = 0,
  // The most that `resident_pages` may be.
  limit: Limit? = none,
  merges: Size,
  // Merges that a write has undone.
  merges_undone: Size,
  // Merges that ended because a guest was removed, stopped allowing sharing or discarded a page.
  merges_dropped: Size,
}

pub fn Stats.saved_pages(self) -> Int { @guest_pages - @empty_pages - @resident_pages }

pub fn Stats.saved_bytes(self) -> Int {
  claim result == (@guest_pages - @empty_pages - @resident_pages) * 4096

  @saved_pages() * page_size
}

// The page that the scanner visits next.
type Cursor { slot: Size = 0, page: Size = 0 }

// A pass covers the guests that were there at its first step. A later guest is in a later slot, or
// in a removed guest's with a later serial.
type Pass { slot_count: Size, next_serial: Size }

fn Pass.covers(self, guest: memory.Guest) -> Bool {
  guest.serial is some(serial) and serial < @next_serial
}

// It's unique so that gigabytes of memory are never copied by accident.
pub unique type Host {
  memory: Memory = Memory.new(),
  next_serial: Size = 0,
  // The pass that's under way, if there is one.
  pass: Pass? = none,
  cursor: Cursor = Cursor {},
  limit: Limit? = none,
}
  // It never holds more pages than its limit, which only `set_limit` and `remove_limit` change.
  claim if @limit is some(limit) { @memory.held_pages() <= limit }
  claim every pub method except [set_limit, remove_limit] { @limit == old @limit }
  // A limit goes only when the caller asks to remove it.
  claim every pub method except [remove_limit] { old @limit is none or @limit is not none }
  // Nothing that a guest does can send the scanner back, and so keep it from the pages ahead.
  claim every pub method except [scan] { @pass == old @pass and @cursor == old @cursor }
  // Each step brings the end of its pass closer, and no call puts it off, so every pass ends.
  claim every pub method except [scan] {
    if (old self).is_in_pass() { @left_in_pass() <= (old self).left_in_pass() }
  }
  claim if @pass is some(pass) {
    @cursor.slot <= pass.slot_count <= @memory.guests.size and pass.next_serial <= @next_serial
  } else {
    @cursor == Cursor {}
  }
  claim every slot, guest in @memory.guests {
    if @pass is some(pass) and pass.covers(guest) { slot < pass.slot_count }
  }
  // No serial is given out twice, so a removed guest's id stays dead.
  claim every guest in @memory.guests {
    if guest.serial is some(serial) { serial < @next_serial }
  }
  claim every pub method {
    every gone: GuestId {
      if (old self).is_dead(gone) { @is_dead(gone) }
    }
  }

pub fn Host.new() -> Host {
  claim every id: GuestId { not result.has_guest(id) }
  claim result.memory.merges + result.memory.merges_undone + result.memory.merges_dropped == 0
  claim result.limit is none
  claim never panics
  claim terminates

  Host {}
}

// Sets the most pages of memory that the Host may hold.
pub fn Host.set_limit(edit self, limit: Limit) fails Problem {
  claim if limit < (old @memory).held_pages() {
    fails :out_of_memory and identical(self, old self)
  } else {
    succeeds and @limit == limit
  }

  claim identical(@memory, old @memory)
  claim never panics
  claim terminates

  if @memory.count_held_pages() > limit { fail :out_of_memory }
  @limit = limit
}

// Lets the Host hold any number of pages, as a new one may.
pub fn Host.remove_limit(edit self) {
  claim identical(self, Host { ..old self, limit: none })
  claim never panics
  claim terminates

  @limit = none
}

// Adds a guest whose memory is all zeros. Its pages are allocated at once, unless it's `:empty`.
pub fn Host.add_guest(
  edit self,
  page_count: PageCount,
  sharing: Sharing,
  backing: Backing = :full,
) -> GuestId fails Problem {
  spec needed = if backing is :full { page_count } else { 0 }

  claim if old @memory.page_count + page_count > max_pages {
    fails :too_many_pages
  } else if (old self).has_room_for(needed) {
    succeeds and @has_grown_by(old self, needed)
  } else {
    fails :out_of_memory
  }

  claim if fails { identical(self, old self) }
  claim if succeeds {
    not (old self).has_guest(result)
      and @has_guest(result)
      and @size_of(result) == page_count * page_size
      and @allows_sharing(result) == (sharing is :allowed)
      and @memory.changes_only_guest(old @memory, result.slot)
  }

  claim if succeeds {
    every address in 0..@size_of(result) { @byte(result, address) == 0 }
  }

  // No page is merged before the scanner has seen that it stays the same.
  claim if succeeds {
    every address in 0..@size_of(result) {
      if backing is :full { @is_written(result, address) } else { @is_empty(result, address) }
    }
  }

  claim if succeeds { @waits_for_next_pass(result) == (old self).is_in_pass() }
  claim every other: GuestId { not (old self).has_guest(other) or @keeps(old self, other) }
  claim @memory.has_counted(old @memory, merged: 0, undone: 0, dropped: 0)
  claim never panics except [counter.is_full]
  claim terminates

  if page_count > max_pages - @memory.page_count { fail :too_many_pages }
  if backing is :full { @check_room(() => page_count) }

  serial = @next_serial
  @next_serial = counter.one_more(serial)
  GuestId { slot: @memory.add_guest(serial, page_count, sharing, backing), serial }
}

// Adds a guest with the same size, bytes and empty pages as `source`. If it allows sharing, it's
// merged at once with each page that has settled: one that has been merged, or that the scanner has
// found no twin for, and that wasn't written or separated since. The rest are copied.
pub fn Host.clone_guest(edit self, source: GuestId, sharing: Sharing) -> GuestId fails Problem {
  spec size = (old self).size_of(source)
  spec page_count = size / page_size
  spec needed = (old @memory).pages_to_clone(source.slot, sharing, page_count)

  // The pages that it's refused for are the ones that it really takes.
  claim if not (old self).has_guest(source) {
    fails :no_such_guest
  } else if old @memory.page_count + page_count > max_pages {
    fails :too_many_pages
  } else if (old self).has_room_for(needed) {
    succeeds and @has_grown_by(old self, needed)
  } else {
    fails :out_of_memory
  }

  claim if fails { identical(self, old self) }
  claim if succeeds {
    not (old self).has_guest(result)
      and @has_guest(result)
      and @size_of(result) == size
      and @allows_sharing(result) == (sharing is :allowed)
  }

  claim if succeeds {
    every address: Int {
      @byte(result, address) == (old self).byte(source, address)
        and @is_empty(result, address) == (old self).is_empty(source, address)
    }
  }

  // A page that isn't merged at once is new, so it waits for the scanner to see it stay the same.
  claim if succeeds {
    every address in 0..size {
      if sharing is :allowed and (old self).is_settled(source, address) {
        @shares_copy(result, address, source, address)
      } else {
        @is_empty(result, address) or @is_written(result, address)
      }
    }
  }

  claim if succeeds {
    @memory.has_merged(
      old @memory,
      (old @memory).merges_by_cloning(source.slot, sharing, page_count),
    )
  }

  claim if succeeds { @waits_for_next_pass(result) == (old self).is_in_pass() }

  // This includes the source.
  claim every other: GuestId { not (old self).has_guest(other) or @keeps(old self, other) }
  claim never panics except [counter.is_full]
  claim terminates

  slot = @slot_of(source)
  if @memory.guests[slot].pages.size > max_pages - @memory.page_count { fail :too_many_pages }
  @check_room(() => @memory.count_pages_to_clone(slot, sharing))

  serial = @next_serial
  @next_serial = counter.one_more(serial)
  GuestId { slot: @memory.clone_guest(slot, serial, sharing), serial }
}

// Removes a guest, and frees its pages. Part of its bookkeeping stays, for later guests to use.
pub fn Host.remove_guest(edit self, id: GuestId) fails Problem {
  claim succeeds == (old self).has_guest(id) and not @has_guest(id)
  claim if fails { identical(self, old self) } else { @is_dead(id) }
  claim every other: GuestId { other == id or @keeps(old self, other) }
  claim @memory.counts_losses_as_dropped(old @memory)
  claim never panics
  claim terminates

  @memory.remove_guest(@slot_of(id))
}

// Changes whether a guest's pages may be merged. Refusing separates all of them before it returns.
pub fn Host.set_sharing(edit self, id: GuestId, sharing: Sharing) fails Problem {
  spec needed = (old @memory).pages_to_set_sharing(id.slot, sharing)

  // The pages that it's refused for are the ones that it really takes.
  claim if not (old self).has_guest(id) {
    fails :no_such_guest
  } else if (old self).has_room_for(needed) {
    succeeds and @has_grown_by(old self, needed)
  } else {
    fails :out_of_memory
  }

  claim if fails { identical(self, old self) }
  claim if succeeds { @allows_sharing(id) == (sharing is :allowed) }
  claim @keeps_bytes(old self, id) and @memory.keeps_write_marks_of_guest(old @memory, id.slot)
  claim @keeps_empty_pages(old self, id)
  claim every other: GuestId { other == id or @keeps(old self, other) }
  claim @memory.counts_losses_as_dropped(old @memory)
  claim if sharing is :allowed {
    @memory.saved_pages() == (old @memory).saved_pages()
      and @memory.keeps_visits_left_of_guest(old @memory, id.slot)
  }

  claim never panics
  claim terminates

  slot = @slot_of(id)
  if sharing is :refused { @check_room(() => @memory.count_pages_to_refuse(slot)) }
  @memory.set_sharing(slot, sharing)
}

// Returns the number of bytes in a guest's memory.
pub fn Host.memory_size(self, id: GuestId) -> Int fails Problem {
  claim succeeds == @has_guest(id) and if succeeds { result == @size_of(id) }
  claim never panics
  claim terminates

  @memory.guests[@slot_of(id)].pages.size * page_size
}

// Fills `out` from the guest's memory, starting at `address`.
pub fn Host.read(self, id: GuestId, address: Int, edit out: [u8]) fails Problem {
  claim succeeds == @has_range(id, address, out.size)
  claim if fails { out == old out }
  claim if succeeds {
    every at in 0..out.size { out[at] == @byte(id, address + at) }
  }

  claim never panics
  claim terminates

  @check_range(id, address, out.size)

  var done = 0
  while done < out.size {
    (number, offset, size) = first_piece(address + done, out.size - done)
    out[done..done + size].copy_from(@memory.bytes(id.slot, number)[offset..offset + size])
    done += size
  }
}

// Stores `bytes` in the guest's memory, starting at `address`. If it fails, nothing is written.
pub fn Host.write(edit self, id: GuestId, address: Int, bytes: [u8]) fails Problem {
  spec needed = (old self).cost_of_writing(id, address, bytes.size)

  // The pages that it's refused for are the ones that it really takes.
  claim if not (old self).has_range(id, address, bytes.size) {
    fails :no_such_guest or fails :out_of_range
  } else if (old self).has_room_for(needed) {
    succeeds and @has_grown_by(old self, needed)
  } else {
    fails :out_of_memory
  }

  claim if fails {
    identical(self, old self)
  } else {
    @is_after_write(old self, id, address, bytes)
  }

  claim every other: GuestId { other == id or @keeps(old self, other) }
  claim @memory.counts_losses_as_undone(old @memory)

  // A page that it doesn't write to stays empty if it was, and its merge isn't put off.
  claim @keeps_visits_left_of_unwritten_pages(old self, id, address, bytes.size)

  // However guests write between steps, they can't keep a pass from ending.
  claim @left_in_pass() <= (old self).left_in_pass()

  // A write inside one page undoes a merge just if that page was merged.
  claim if succeeds and 0 < bytes.size <= page_size - address % page_size {
    @memory.merges_undone == old @memory.merges_undone + Int((old self).has_twin(id, address))
  }

  claim if bytes.is_empty() { identical(self, old self) }
  claim never panics
  claim terminates

  @check_range(id, address, bytes.size)
  if bytes.is_empty() { return }

  // Most writes are to one page that already has its own bytes, and those need no room.
  first = address / page_size
  if @memory.write_in_place(id.slot, first, address % page_size, bytes) { return }

  end = (address + bytes.size).ceil_div(page_size)
  @check_room(() => @memory.count_pages_to_write(id.slot, first, end))

  var done = 0
  spec var next = first
  while done < bytes.size {
    invariant 0 <= done <= bytes.size and @is_after_write(old self, id, address, bytes[..done])
    invariant if done == 0 {
      identical(self, old self)
    } else if bytes.size <= page_size - address % page_size {
      done == bytes.size
        and @memory.merges_undone
          == old @memory.merges_undone + Int((old self).has_twin(id, address))
    }

    invariant next == if done == bytes.size { end } else { (address + done) / page_size }
    invariant @memory.has_separated(old @memory, id.slot, first, next)
    invariant @has_grown_by(old self, (old @memory).pages_to_write(id.slot, first, next))

    (number, offset, size) = first_piece(address + done, bytes.size - done)
    spec before = self
    @memory.write(id.slot, number, offset, bytes[done..done + size])
    proof memory.one_more_is_separated(old @memory, before.memory, @memory, id.slot, first, number)
    spec next += 1
    prove every at: Int {
      address + done <= at < address + done + size or @byte(id, at) == before.byte(id, at)
    }

    done += size
  }
}

// Empties the pages that are wholly inside a range of bytes, and leaves the rest as they are.
// Returns the pages of memory that this freed, which leaves out any that other pages still share.
pub fn Host.discard(edit self, id: GuestId, address: Int, size: Int) -> Size fails Problem {
  claim succeeds == (size >= 0 and (old self).has_range(id, address, size))
  claim if fails {
    identical(self, old self)
  } else {
    @is_after_discard(old self, id, address, size)
      and result == (old @memory).held_pages() - @memory.held_pages()
  }

  claim every other: GuestId { other == id or @keeps(old self, other) }
  claim @memory.counts_losses_as_dropped(old @memory)

  // However guests discard between steps, they can't keep a pass from ending.
  claim @left_in_pass() <= (old self).left_in_pass()
  claim never panics
  claim terminates

  @check_range(id, address, size)

  first = address.ceil_div(page_size)
  end = (address + size) / page_size
  if first >= end { return 0 }

  held_before = @memory.count_held_pages()
  @memory.discard(id.slot, first, end)
  held_before - @memory.count_held_pages()
}

// Whether the page that holds `address` shares its bytes with another.
pub fn Host.is_merged(self, id: GuestId, address: Int) -> Bool fails Problem {
  claim succeeds == @has_range(id, address, 1)
  claim if succeeds { result == @has_twin(id, address) }
  claim if succeeds {
    result == any other: GuestId {
      any at: Int { @shares_copy(id, address, other, at) }
    }
  }

  claim if succeeds and result { @allows_sharing(id) and not @is_written(id, address) }
  claim if succeeds and result { not @is_empty(id, address) }
  claim never panics
  claim terminates

  @check_range(id, address, 1)
  proof merged_with_another_address(self, id, address)
  @memory.is_merged(id.slot, address / page_size)
}

// Visits pages from where the last step stopped, until the budget is spent or the pass ends. A step
// never starts a second pass, so guests get to run between any two visits to a page. A guest that
// was added or cloned since the pass's first step waits for the next pass.
pub fn Host.scan(edit self, budget: Budget = default_budget) -> Step {
  // No guest reads different bytes because of a merge.
  claim every id: GuestId {
    @keeps_bytes(old self, id) and @keeps_empty_pages(old self, id)
  }

  claim @memory.keeps_guest_list(old @memory) and @memory.keeps_bytes_of_all_pages(old @memory)

  // A page that was written since its last visit still has its own bytes.
  claim @has_merged_no_written_page(old self)

  // One that the step didn't reach is still marked as written.
  claim @keeps_write_marks_of_unreached_pages(old self, @end_of(old self, result))

  // A pass lasts from its first step to its last, and visits no guest that came in between.
  claim @pass == if result.finished_pass { none } else { some((old self).current_pass()) }
  claim before Memory.visit(memory, slot, _, _) {
    slot < memory.guests.size and (old self).current_pass().covers(memory.guests[slot])
  }

  // Each merge that it reports frees a page, and is added to the total.
  claim @memory.has_merged(old @memory, result.merged)

  // Every pass brings each page that may be shared closer to settling, and every step brings the
  // end of its pass closer. proved.stet goes on to show that twins merge.
  claim every id: GuestId {
    every address: Int {
      if @allows_sharing(id) {
        @passes_left(id, address)
          <= max((old self).passes_left(id, address) - Int(result.finished_pass), 0)
      }
    }
  }

  claim result.finished_pass or @left_in_pass() < (old self).left_in_pass()

  // A step keeps to its budget.
  claim result.work <= budget
  claim never allocates

  // It reports the work that it did: 1 for each page that it looked at or guest that it left, and
  // 64 for each checksum, walk and comparison.
  claim result.work
    == Memory.visit.calls.size
      + (@end_of(old self, result).slot - old @cursor.slot)
      + 64 * page.page_work_calls()

  claim never uses tree.Tree.seek except [copies.Copies.search]

  // This much pays for any search, however many checksums collide, so it always moves the cursor.
  claim if budget >= 2945 {
    result.finished_pass or (old @cursor).is_before(@cursor.slot, @cursor.page)
  }

  claim never panics except [counter.is_full]
  claim terminates

  pass = @current_pass()
  @pass = pass

  var step = Step {}
  while @cursor.slot < pass.slot_count {
    invariant @is_partway_through(old self, step) and step.work <= budget
    invariant step.work
      == Memory.visit.calls.size + (@cursor.slot - old @cursor.slot) + 64 * page.page_work_calls()
    decreases pass.slot_count - @cursor.slot

    guest = @memory.guests[@cursor.slot]
    end = if pass.covers(guest) and guest.sharing is :allowed { guest.pages.size } else { 0 }
    spec slot = @cursor.slot
    while @cursor.page < end {
      invariant @is_partway_through(old self, step) and step.work <= budget and @cursor.slot == slot
      invariant step.work
        == Memory.visit.calls.size + (@cursor.slot - old @cursor.slot) + 64 * page.page_work_calls()
      decreases end - @cursor.page

      proof pages_passed_are_few(old @memory, @cursor)

      if step.work == budget { return step }
      spec before = @memory
      visit = @memory.visit(@cursor.slot, @cursor.page, budget - step.work)
      prove pass.ahead_of(@cursor, @memory.guests) == pass.ahead_of(@cursor, before.guests)
      step.work += visit.work
      match visit.outcome {
        :merged => step.merged += 1
        :changing => step.changing += 1
        :empty | :already_settled | :no_twin => {}
        :over_budget | :paused(_) => return step
      }

      step.pages += 1
      @cursor.page += 1
    }

    proof pages_passed_are_few(old @memory, @cursor)

    if step.work == budget { return step }
    @cursor = Cursor { slot: @cursor.slot + 1 }
    step.work += page.look_work
  }

  @pass = none
  @cursor = Cursor {}
  step.finished_pass = true
  step
}

pub fn Host.stats(self) -> Stats {
  claim result.guest_pages == @memory.guests.sum(guest => guest.pages.size)
  claim result.resident_pages == memory.own_pages(@memory.guests) + @memory.copies.count
  claim result.limit == @limit
  claim result.empty_pages == memory.empty_pages(@memory.guests)
  claim result.saved_pages() == result.merges - result.merges_undone - result.merges_dropped
  claim result.saved_pages() == @memory.saved_pages() and result.merges == @memory.merges
  claim result.merges_undone == @memory.merges_undone
  claim result.merges_dropped == @memory.merges_dropped
  claim never panics
  claim terminates

  Stats {
    guest_pages: @memory.page_count,
    resident_pages: @memory.count_held_pages(),
    empty_pages: @memory.empty_count,
    limit: @limit,
    merges: @memory.merges,
    merges_undone: @memory.merges_undone,
    merges_dropped: @memory.merges_dropped,
  }
}

// Returns the pass that's under way, or else the one that a step would begin now.
fn Host.current_pass(self) -> Pass {
  @pass else Pass { slot_count: @memory.guests.size, next_serial: @next_serial }
}

fn Host.slot_of(self, id: GuestId) -> Size fails Problem {
  if @memory.guests.get(id.slot) is some(guest) and guest.serial == id.serial { return id.slot }
  fail :no_such_guest
}

fn Host.check_range(self, id: GuestId, address: Int, size: Int) fails Problem {
  end = @memory_size(id)
  if size < 0 or not 0 <= address <= end - size { fail :out_of_range }
}

// The pages that a call needs are only counted if there's a limit. It's inline so that a write
// with no limit pays for a test, and not for a call.
inline fn Host.check_room(self, needed: fn() -> Int) fails Problem {
  if @limit is some(limit) and needed() > limit - @memory.count_held_pages() { fail :out_of_memory }
}

// Returns the page number, offset and size of the part of a range that lies in its first page.
fn first_piece(address: Size, size: Size) -> (Size, Size, Size) {
  offset = address % page_size
  (address / page_size, offset, min(size, page_size - offset))
}

// The claims are written in terms of these definitions, which are never compiled.

pub spec fn Host.has_guest(self, id: GuestId) -> Bool {
  id.slot < @memory.guests.size and @memory.guests[id.slot].serial == id.serial
}

// Whether an id names no guest, and can't be given to a new one.
pub spec fn Host.is_dead(self, id: GuestId) -> Bool {
  id.serial < @next_serial and not @has_guest(id)
}

pub spec fn Host.allows_sharing(self, id: GuestId) -> Bool {
  @has_guest(id) and @memory.guests[id.slot].sharing is :allowed
}

pub spec fn Host.size_of(self, id: GuestId) -> Int {
  if @has_guest(id) { @memory.guests[id.slot].pages.size * page_size } else { 0 }
}

pub spec fn Host.has_range(self, id: GuestId, address: Int, size: Int) -> Bool {
  @has_guest(id) and 0 <= address and address + size <= @size_of(id)
}

pub spec fn Host.has_room_for(self, pages: Int) -> Bool {
  if @limit is some(limit) { @memory.held_pages() + pages <= limit } else { true }
}

pub spec fn Host.has_grown_by(self, before: Host, pages: Int) -> Bool {
  @memory.held_pages() == before.memory.held_pages() + pages
}

// How many more pages of memory are held after this write, whatever the limit is. The "cost" in
// this name is pages, and not the scanner's work.
pub spec fn Host.cost_of_writing(self, id: GuestId, address: Int, size: Int) -> Int {
  if size == 0 { return 0 }
  @memory.pages_to_write(id.slot, address / page_size, (address + size - 1) / page_size + 1)
}

// The byte that a guest would read, or none if it has no such address.
pub spec fn Host.byte(self, id: GuestId, address: Int) -> u8? {
  if not @has_range(id, address, 1) { return none }
  try @memory.contents(id.slot, address / page_size).get(address % page_size)
}

// Whether the page at this address was written since its last visit.
pub spec fn Host.is_written(self, id: GuestId, address: Int) -> Bool {
  @has_range(id, address, 1) and @memory.is_written(id.slot, address / page_size)
}

pub spec fn Host.is_empty(self, id: GuestId, address: Int) -> Bool {
  @has_range(id, address, 1) and @memory.is_empty(id.slot, address / page_size)
}

// Whether the page at this address is merged, or needs nothing more from the scanner to be joined.
pub spec fn Host.is_settled(self, id: GuestId, address: Int) -> Bool {
  @has_twin(id, address)
    or (@has_range(id, address, 1)
      and not @is_empty(id, address)
      and @passes_left(id, address) == 0)
}

// Whether the page at this address is merged now, as `is_merged` reports. Despite the name, it
// isn't enough that it has a twin, which is a page that it could be merged with. For that, see
// `are_twins`.
pub spec fn Host.has_twin(self, id: GuestId, address: Int) -> Bool {
  @has_range(id, address, 1) and @memory.is_merged_spec(id.slot, address / page_size)
}

// Whether two addresses are in different pages, which point at one copy.
pub spec fn Host.shares_copy(self, id: GuestId, address: Int, other: GuestId, at: Int) -> Bool {
  @has_range(id, address, 1)
    and @has_range(other, at, 1)
    and @memory.shares_copy(id.slot, address / page_size, other.slot, at / page_size)
}

// The most passes that can end before this page has settled, if it's left alone and may be shared.
pub spec fn Host.passes_left(self, id: GuestId, address: Int) -> Int {
  claim 0 <= result <= 19

  if @has_range(id, address, 1) { @page_passes_left(id.slot, address / page_size) } else { 0 }
}

pub spec fn Host.is_in_pass(self) -> Bool { @pass is not none }

pub spec fn Host.waits_for_next_pass(self, id: GuestId) -> Bool {
  @has_guest(id) and not @current_pass().covers(@memory.guests[id.slot])
}

// A limit on the steps that can go by before the one that ends this pass. Each page or guest that's
// ahead may need a search of every level, and may add a copy that later restarts another search.
pub spec fn Host.left_in_pass(self) -> Int {
  claim result >= 0

  ahead = @current_pass().ahead_of(@cursor, @memory.guests)
  ahead * (1 + 2 * tree.max_height) + @memory.comparisons_left(@cursor.slot, @cursor.page)
}

pub spec fn Host.page_at(self, id: GuestId, address: Int) -> [u8] {
  if @has_range(id, address, 1) { @memory.contents(id.slot, address / page_size) } else { [] }
}

// Whether two addresses are in different pages that could be merged, or already are: they have
// equal bytes, and both may be shared. An empty page is nobody's twin.
pub spec fn Host.are_twins(self, id: GuestId, address: Int, other: GuestId, at: Int) -> Bool {
  @has_range(id, address, 1)
    and @has_range(other, at, 1)
    and @allows_sharing(id)
    and @allows_sharing(other)
    and not (@is_empty(id, address) or @is_empty(other, at))
    and not (id == other and address / page_size == at / page_size)
    and @page_at(id, address) == @page_at(other, at)
}

// Whether a guest reads the same at every address as it did before.
pub spec fn Host.keeps_bytes(self, before: Host, id: GuestId) -> Bool {
  every address: Int { @byte(id, address) == before.byte(id, address) }
}

// Whether just the same pages of a guest are empty as before.
pub spec fn Host.keeps_empty_pages(self, before: Host, id: GuestId) -> Bool {
  every address: Int { @is_empty(id, address) == before.is_empty(id, address) }
}

// Whether a call left a whole guest alone. It's there just if it was, with the same bytes, empty
// pages and permission, no write mark lost and no merge put off.
pub spec fn Host.keeps(self, before: Host, id: GuestId) -> Bool {
  @has_guest(id) == before.has_guest(id)
    and @keeps_bytes(before, id)
    and @keeps_empty_pages(before, id)
    and @allows_sharing(id) == before.allows_sharing(id)
    and every address: Int {
      (not before.is_written(id, address) or @is_written(id, address))
        and @passes_left(id, address) == before.passes_left(id, address)
    }
}

// Whether the range holds `bytes` and is marked as written, and every other byte is as it was.
pub spec fn Host.is_after_write(self, before: Host, id: GuestId, start: Int, bytes: [u8]) -> Bool {
  @memory.keeps_guest_list(before.memory)
    and @memory.changes_only_guest(before.memory, id.slot)
    and @memory.keeps_write_marks_of_guest(before.memory, id.slot)
    and every address: Int {
      if start <= address < start + bytes.size {
        @byte(id, address) == bytes[address - start] and @is_written(id, address)
      } else {
        @byte(id, address) == before.byte(id, address)
      }
    }
}

// Whether the pages wholly inside a range are empty, and the guest's others have the same bytes and
// are as close to merging.
pub spec fn Host.is_after_discard(self, before: Host, id: GuestId, start: Int, size: Int) -> Bool {
  @memory.keeps_guest_list(before.memory) and every address in 0..before.size_of(id) {
    page_start = address - address % page_size
    if start <= page_start and page_start + page_size <= start + size {
      @is_empty(id, address) and @byte(id, address) == 0
    } else {
      @byte(id, address) == before.byte(id, address)
        and @is_empty(id, address) == before.is_empty(id, address)
        and @is_written(id, address) == before.is_written(id, address)
        and @passes_left(id, address) == before.passes_left(id, address)
    }
  }
}

// What holds between any two visits of a step that began with the Host as `before`.
spec fn Host.is_partway_through(self, before: Host, step: Step) -> Bool {
  pass = before.current_pass()
  guests = before.memory.guests
  moved = pass.ahead_of(before.cursor, guests) - pass.ahead_of(@cursor, @memory.guests)
  @pass == pass
    and @memory.keeps_guest_list(before.memory)
    and @memory.keeps_bytes_of_all_pages(before.memory)
    and @memory.has_merged(before.memory, step.merged)
    and @has_merged_no_written_page(before)
    and @keeps_write_marks_of_unreached_pages(before, @cursor)
    and @has_skipped_no_page(before)
    and @memory.copies.count - before.memory.copies.count <= moved
    // Even with no limit on its budget, a step is too short for its counts to overflow.
    and step.merged + step.changing <= step.pages <= @cursor.pages_passed(guests)
    and step.work <= @cursor.slot + step.pages * page.max_search_work
    and if step.work == 0 {
      identical(@memory, before.memory) and @cursor == before.cursor
    } else {
      before.cursor.is_before(@cursor.slot, @cursor.page) and moved > 0
    }
}

// Where the latest step stopped, before any return to the start.
spec fn Host.end_of(self, before: Host, step: Step) -> Cursor {
  if step.finished_pass { Cursor { slot: before.current_pass().slot_count } } else { @cursor }
}

spec fn Cursor.is_before(self, slot: Int, number: Int) -> Bool {
  @slot < slot or (@slot == slot and @page < number)
}

spec fn Cursor.pages_passed(self, guests: [memory.Guest]) -> Int {
  guests[..min(@slot, guests.size)].sum(guest => guest.pages.size)
    + if @slot < guests.size { min(@page, guests[@slot].pages.size) } else { 0 }
}

spec fn Pass.pages_of(self, guest: memory.Guest) -> Int {
  if @covers(guest) { guest.pages.size } else { 0 }
}

// The slots that the pass has yet to leave, and the pages that it may yet look at.
spec fn Pass.ahead_of(self, cursor: Cursor, guests: [memory.Guest]) -> Int {
  claim result >= 0

  if not cursor.slot < @slot_count <= guests.size { return 0 }
  @slot_count
    - cursor.slot
    + max(@pages_of(guests[cursor.slot]) - cursor.page, 0)
    + guests[cursor.slot + 1..@slot_count].sum(guest => @pages_of(guest))
}

// A page gets no visit in the pass that's under way if it's behind the cursor, or came too late.
spec fn Host.page_passes_left(self, slot: Int, number: Int) -> Int {
  visits = @memory.visits_left(slot, number)
  if visits == 0 { return 0 }
  is_ahead = @cursor.is_before(slot, number + 1) and @current_pass().covers(@memory.guests[slot])
  if is_ahead { visits } else { visits + 1 }
}

// Whether no page that may be shared is more passes from settling than it was.
spec fn Host.has_skipped_no_page(self, before: Host) -> Bool {
  every slot, guest in before.memory.guests {
    every number: Int {
      guest.sharing is :refused
        or @page_passes_left(slot, number) <= before.page_passes_left(slot, number)
    }
  }
}

// Whether each of a guest's pages that a write doesn't touch is as many visits from settling as it
// was, and is empty just if it was.
spec fn Host.keeps_visits_left_of_unwritten_pages(
  self,
  before: Host,
  id: GuestId,
  start: Int,
  size: Int,
) -> Bool {
  every number: Int {
    is_in_range = start < (number + 1) * page_size and number * page_size < start + size
    is_in_range
      or (@memory.visits_left(id.slot, number) == before.memory.visits_left(id.slot, number)
        and @memory.is_empty(id.slot, number) == before.memory.is_empty(id.slot, number))
  }
}

// Whether each page that was marked as written still has its own bytes.
spec fn Host.has_merged_no_written_page(self, before: Host) -> Bool {
  every slot: Int {
    every number: Int {
      if before.memory.is_written(slot, number) {
        @memory.has_page(slot, number) and @memory.guests[slot].pages[number] is :own(_)
      }
    }
  }
}

// Whether written pages are still marked, apart from those between the old cursor and `end`.
spec fn Host.keeps_write_marks_of_unreached_pages(self, before: Host, end: Cursor) -> Bool {
  every slot: Int {
    every number: Int {
      was_reached =
        before.cursor.is_before(slot, number + 1) and not end.is_before(slot, number + 1)
      was_reached or not before.memory.is_written(slot, number) or @memory.is_written(slot, number)
    }
  }
}
