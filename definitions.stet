// The definitions that a Host's claims are written in, which are never compiled.
//
// An importer's own claims can use those that are `pub`, so renaming one would break its build.

part of pagemerge

pub spec fn Host.has_guest(self, id: GuestId) -> Bool {
  id.slot < @memory.guests.size and @memory.guests[id.slot].serial == id.serial
}

// Whether an id names no guest, and can't be given to a new one.
pub spec fn Host.is_dead(self, id: GuestId) -> Bool {
  id.serial < @next_serial and not @has_guest(id)
}

pub spec fn Host.allows_sharing(self, id: GuestId) -> Bool {
  @has_guest(id) and @memory.guests[id.slot].sharing is :allowed
}

pub spec fn Host.size_of(self, id: GuestId) -> Int {
  if @has_guest(id) { @memory.guests[id.slot].pages.size * page_size } else { 0 }
}

pub spec fn Host.has_range(self, id: GuestId, address: Int, size: Int) -> Bool {
  @has_guest(id) and 0 <= address and address + size <= @size_of(id)
}

pub spec fn Host.has_room_for(self, pages: Int) -> Bool {
  if @limit is some(limit) { @memory.held_pages() + pages <= limit } else { true }
}

pub spec fn Host.has_grown_by(self, before: Host, pages: Int) -> Bool {
  @memory.held_pages() == before.memory.held_pages() + pages
}

// How many more pages of memory are held after this write, whatever the limit is. The "cost" in
// this name is pages, and not the scanner's work.
pub spec fn Host.cost_of_writing(self, id: GuestId, address: Int, size: Int) -> Int {
  if size == 0 { return 0 }
  @memory.pages_to_write(id.slot, address / page_size, (address + size - 1) / page_size + 1)
}

// The byte that a guest would read, or none if it has no such address.
pub spec fn Host.byte(self, id: GuestId, address: Int) -> u8? {
  if not @has_range(id, address, 1) { return none }
  try @memory.contents(id.slot, address / page_size).get(address % page_size)
}

// Whether the page at this address was written since its last visit.
pub spec fn Host.is_written(self, id: GuestId, address: Int) -> Bool {
  @has_range(id, address, 1) and @memory.is_written(id.slot, address / page_size)
}

pub spec fn Host.is_empty(self, id: GuestId, address: Int) -> Bool {
  @has_range(id, address, 1) and @memory.is_empty(id.slot, address / page_size)
}

// Whether the page at this address is merged, or needs nothing more from the scanner to be joined.
pub spec fn Host.is_settled(self, id: GuestId, address: Int) -> Bool {
  @has_twin(id, address)
    or (@has_range(id, address, 1)
      and not @is_empty(id, address)
      and @passes_left(id, address) == 0)
}

// Whether the page at this address is merged now, as `is_merged` reports. Despite the name, it
// isn't enough that it has a twin, which is a page that it could be merged with. For that, see
// `are_twins`.
pub spec fn Host.has_twin(self, id: GuestId, address: Int) -> Bool {
  @has_range(id, address, 1) and @memory.is_merged_spec(id.slot, address / page_size)
}

// Whether two addresses are in different pages, which point at one copy.
pub spec fn Host.shares_copy(self, id: GuestId, address: Int, other: GuestId, at: Int) -> Bool {
  @has_range(id, address, 1)
    and @has_range(other, at, 1)
    and @memory.shares_copy(id.slot, address / page_size, other.slot, at / page_size)
}

// The most passes that can end before this page has settled, if it's left alone and may be shared.
pub spec fn Host.passes_left(self, id: GuestId, address: Int) -> Int {
  claim 0 <= result <= 19

  if @has_range(id, address, 1) { @page_passes_left(id.slot, address / page_size) } else { 0 }
}

// A page gets no visit in the pass that's under way if it's behind the cursor, or came too late.
spec fn Host.page_passes_left(self, slot: Int, number: Int) -> Int {
  visits = @memory.visits_left(slot, number)
  if visits == 0 { return 0 }
  is_ahead = @cursor.is_before(slot, number + 1) and @current_pass().covers(@memory.guests[slot])
  if is_ahead { visits } else { visits + 1 }
}

pub spec fn Host.is_in_pass(self) -> Bool { @pass is not none }

pub spec fn Host.waits_for_next_pass(self, id: GuestId) -> Bool {
  @has_guest(id) and not @current_pass().covers(@memory.guests[id.slot])
}

// A limit on the steps that can go by before the one that ends this pass. Each page or guest that's
// ahead may need a search of every level, and may add a copy that later restarts another search.
pub spec fn Host.left_in_pass(self) -> Int {
  claim result >= 0

  ahead = @current_pass().ahead_of(@cursor, @memory.guests)
  ahead * (1 + 2 * tree.max_height) + @memory.comparisons_left(@cursor.slot, @cursor.page)
}

// Whether the pass that's under way, or else the next one, is no further from its end than it was.
spec fn Host.prolongs_no_pass(self, before: Host) -> Bool {
  @left_in_pass() <= before.left_in_pass()
}

pub spec fn Host.page_at(self, id: GuestId, address: Int) -> [u8] {
  if @has_range(id, address, 1) { @memory.contents(id.slot, address / page_size) } else { [] }
}

// Whether two addresses are in different pages that could be merged, or already are: they have
// equal bytes, and both may be shared. An empty page is nobody's twin.
pub spec fn Host.are_twins(self, id: GuestId, address: Int, other: GuestId, at: Int) -> Bool {
  @has_range(id, address, 1)
    and @has_range(other, at, 1)
    and @allows_sharing(id)
    and @allows_sharing(other)
    and not (@is_empty(id, address) or @is_empty(other, at))
    and not (id == other and address / page_size == at / page_size)
    and @page_at(id, address) == @page_at(other, at)
}

// Whether a guest reads the same at every address as it did before.
pub spec fn Host.keeps_bytes(self, before: Host, id: GuestId) -> Bool {
  every address: Int { @byte(id, address) == before.byte(id, address) }
}

// Whether just the same pages of a guest are empty as before.
pub spec fn Host.keeps_empty_pages(self, before: Host, id: GuestId) -> Bool {
  every address: Int { @is_empty(id, address) == before.is_empty(id, address) }
}

// Whether a call left a whole guest alone. It's there just if it was, with the same bytes, empty
// pages and permission, no write mark lost and no merge put off.
pub spec fn Host.keeps(self, before: Host, id: GuestId) -> Bool {
  @has_guest(id) == before.has_guest(id)
    and @keeps_bytes(before, id)
    and @keeps_empty_pages(before, id)
    and @allows_sharing(id) == before.allows_sharing(id)
    and every address: Int {
      (not before.is_written(id, address) or @is_written(id, address))
        and @passes_left(id, address) == before.passes_left(id, address)
    }
}

// The part of a write at `address` that comes before the page with this number.
spec fn bytes_before(number: Int, address: Int, bytes: [u8]) -> [u8] {
  bytes[..max(min(number * page_size - address, bytes.size), 0)]
}

// Whether the range holds `bytes` and is marked as written, and every other byte is as it was.
pub spec fn Host.is_after_write(self, before: Host, id: GuestId, start: Int, bytes: [u8]) -> Bool {
  @memory.keeps_guest_list(before.memory)
    and @memory.changes_only_guest(before.memory, id.slot)
    and @memory.keeps_write_marks_of_guest(before.memory, id.slot)
    and every address: Int {
      if start <= address < start + bytes.size {
        @byte(id, address) == bytes[address - start] and @is_written(id, address)
      } else {
        @byte(id, address) == before.byte(id, address)
      }
    }
}

// Whether the pages wholly inside a range are empty, and the guest's others have the same bytes and
// are as close to merging.
pub spec fn Host.is_after_discard(self, before: Host, id: GuestId, start: Int, size: Int) -> Bool {
  @memory.keeps_guest_list(before.memory) and every address in 0..before.size_of(id) {
    page_start = address - address % page_size
    if start <= page_start and page_start + page_size <= start + size {
      @is_empty(id, address) and @byte(id, address) == 0
    } else {
      @byte(id, address) == before.byte(id, address)
        and @is_empty(id, address) == before.is_empty(id, address)
        and @is_written(id, address) == before.is_written(id, address)
        and @passes_left(id, address) == before.passes_left(id, address)
    }
  }
}

// Whether each of a guest's pages that a write doesn't touch is as many visits from settling as it
// was, and is empty just if it was.
spec fn Host.keeps_visits_left_of_unwritten_pages(
  self,
  before: Host,
  id: GuestId,
  start: Int,
  size: Int,
) -> Bool {
  every number: Int {
    is_in_range = start < (number + 1) * page_size and number * page_size < start + size
    is_in_range
      or (@memory.visits_left(id.slot, number) == before.memory.visits_left(id.slot, number)
        and @memory.is_empty(id.slot, number) == before.memory.is_empty(id.slot, number))
  }
}
