// Finds identical pages among running guests, merges the ones that have stopped changing, and
// separates them again on a write.
//
// A Host holds the guests' simulated memory. Call `scan` between their reads and writes.

pub module

import ./copies
import ./memory { Memory }
import ./page

pub const page_size = copies.page_size

// Pages are numbered in 32 bits, so the guests can have 16 TiB between them.
pub const max_pages = 0xffff_ffff

// Looking at a page costs 1 unit of work. A checksum, a walk down the tree and a comparison of two
// pages cost 64 each. The smallest budget pays for a look, a walk and one comparison.
pub const min_budget = page.search_cost

// This pays for about 60 checksums, or 30 merges.
pub const default_budget = 4096

pub type Budget = Int where it >= min_budget

// Whether a guest's owner lets its pages be merged, with each other or with those of other guests.
pub type Sharing = memory.Sharing

// Names a guest of one Host. Once that guest is removed, the id never names another.
pub type GuestId { slot: Size, serial: Size }

pub GuestId is Equal

pub type Problem = no_such_guest | out_of_range | too_many_pages

Problem is Shown {
  fn text(self) -> Text {
    match self {
      :no_such_guest => "there is no such guest"
      :out_of_range => "that is outside the guest's memory"
      :too_many_pages => "a host can't have more than {max_pages} pages"
    }
  }
}

// What one call of `scan` did.
pub data Step {
  work: Size = 0,
  // The pages that the scanner moved past, which include those counted below.
  pages: Size = 0,
  merged: Size = 0,
  // Pages that were passed over because they're new, were written or keep changing.
  changing: Size = 0,
  // Pages that were passed over because a whole budget didn't pay for their search. That only
  // happens when different pages have the same checksum, and never with `default_budget`.
  gave_up: Size = 0,
  // Whether the step reached the end of the last guest. The next one starts a new pass.
  finished_pass: Bool = false,
}

// A merge points one page at another's copy, and so saves one page until it's undone or dropped.
pub data Stats {
  // The pages that guests see, and the pages of memory that it takes to hold them.
  guest_pages: Size,
  resident_pages: Int,
  merges: Size,
  // Merges that a write has undone.
  merges_undone: Size,
  // Merges that ended because a guest was removed, or its owner stopped allowing sharing.
  merges_dropped: Size,
}

pub fn Stats.saved_pages(self) -> Int { @guest_pages - @resident_pages }

pub fn Stats.saved_bytes(self) -> Int { @saved_pages() * page_size }

// The page that the scanner visits next.
type Cursor { slot: Size = 0, page: Size = 0 }

// It's unique so that gigabytes of memory are never copied by accident.
pub unique type Host {
  memory: Memory = Memory.new(),
  next_serial: Size = 0,
  cursor: Cursor = Cursor {},
}

pub fn Host.new() -> Host { Host {} }

// Adds a guest whose memory is all zeros. Each of its pages is allocated at once.
pub fn Host.add_guest(edit self, page_count: Size, sharing: Sharing) -> GuestId fails Problem {
  if page_count > max_pages - @memory.page_count { fail :too_many_pages }

  serial = @next_serial
  @next_serial += 1
  GuestId { slot: @memory.add_guest(serial, page_count, sharing), serial }
}

// Removes a guest, and frees its memory.
pub fn Host.remove_guest(edit self, id: GuestId) fails Problem {
  @memory.remove_guest(@slot_of(id))
}

// Changes whether a guest's pages may be merged. Refusing separates all of them before it returns.
pub fn Host.set_sharing(edit self, id: GuestId, sharing: Sharing) fails Problem {
  @memory.set_sharing(@slot_of(id), sharing)
}

// Returns the number of bytes in a guest's memory.
pub fn Host.memory_size(self, id: GuestId) -> Int fails Problem {
  @memory.guests[@slot_of(id)].pages.size * page_size
}

// Fills `out` from the guest's memory, starting at `address`.
pub fn Host.read(self, id: GuestId, address: Int, edit out: [u8]) fails Problem {
  @check_range(id, address, out.size)

  var done = 0
  while done < out.size {
    (number, offset, size) = first_piece(address + done, out.size - done)
    out[done..done + size].copy_from(@memory.bytes(id.slot, number)[offset..offset + size])
    done += size
  }
}

// Stores `bytes` in the guest's memory, starting at `address`. If it fails, nothing is written.
pub fn Host.write(edit self, id: GuestId, address: Int, bytes: [u8]) fails Problem {
  @check_range(id, address, bytes.size)

  var done = 0
  while done < bytes.size {
    (number, offset, size) = first_piece(address + done, bytes.size - done)
    @memory.write(id.slot, number, offset, bytes[done..done + size])
    done += size
  }
}

// Whether the page that holds `address` shares its bytes with another.
pub fn Host.is_merged(self, id: GuestId, address: Int) -> Bool fails Problem {
  @check_range(id, address, 1)
  @memory.is_merged(id.slot, address / page_size)
}

// Visits pages from where the last step stopped, until the budget is spent or the pass ends. A step
// never starts a second pass, so guests get to run between any two visits to a page.
pub fn Host.scan(edit self, budget: Budget = default_budget) -> Step {
  var step = Step {}
  while @cursor.slot < @memory.guests.size {
    if step.work == budget { return step }

    guest = @memory.guests[@cursor.slot]
    if guest.sharing is :refused or @cursor.page >= guest.pages.size {
      @cursor = Cursor { slot: @cursor.slot + 1 }
      step.work += page.look_cost
      continue
    }

    had_whole_budget = step.work == 0
    visit = @memory.visit(@cursor.slot, @cursor.page, budget - step.work)
    step.work += visit.work
    match visit.outcome {
      :merged => step.merged += 1
      :changing => step.changing += 1
      :already_settled | :no_twin => {}
      // Trying again with the same budget would hold up every other page for good.
      :over_budget if had_whole_budget => step.gave_up += 1
      :over_budget => return step
    }

    step.pages += 1
    @cursor.page += 1
  }

  @cursor = Cursor {}
  step.finished_pass = true
  step
}

pub fn Host.stats(self) -> Stats {
  Stats {
    guest_pages: @memory.page_count,
    resident_pages: @memory.resident_pages(),
    merges: @memory.merges,
    merges_undone: @memory.merges_undone,
    merges_dropped: @memory.merges_dropped,
  }
}

fn Host.slot_of(self, id: GuestId) -> Size fails Problem {
  if @memory.guests.get(id.slot) is some(guest) and guest.serial == id.serial { return id.slot }
  fail :no_such_guest
}

fn Host.check_range(self, id: GuestId, address: Int, size: Size) fails Problem {
  if not 0 <= address <= @memory_size(id) - size { fail :out_of_range }
}

// Returns the page number, offset and size of the part of a range that lies in its first page.
fn first_piece(address: Size, size: Size) -> (Size, Size, Size) {
  offset = address % page_size
  (address / page_size, offset, min(size, page_size - offset))
}
