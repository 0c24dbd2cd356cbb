part of memory

// A copy's count of users says whether any other page really points at it.
pub proof fn merged_with_another_page(memory: Memory, slot: Int, number: Int) {
  require memory.has_page(slot, number)
  claim memory.is_merged_spec(slot, number) == any s, guest in memory.guests {
    any n in 0..guest.pages.size { memory.shares_copy(slot, number, s, n) }
  }

  pages = memory.guests[slot].pages
  if pages[number] is :settled(id) { others_in_host(memory.guests, slot, id) }
}

proof fn others_in_host(guests: [Guest], slot: Int, id: CopyId) {
  require 0 <= slot < guests.size

  spec others = pages_pointing_at(guests, id) - guests[slot].pages.count(page => page.points_at(id))
  claim others >= 0
  claim (others > 0) == any s, guest in guests {
    s != slot and any page in guest.pages { page.points_at(id) }
  }
}

pub proof fn settled_twins_share(memory: Memory, slot: Int, number: Int, s: Int, n: Int) {
  require memory.has_page(slot, number), memory.has_page(s, n), not (s == slot and n == number)
  require memory.visits_left(slot, number) == 0, memory.visits_left(s, n) == 0
  require not memory.is_empty(slot, number), not memory.is_empty(s, n)
  require memory.contents(slot, number) == memory.contents(s, n)
  claim memory.shares_copy(slot, number, s, n)

  if memory.guests[slot].pages[number] is :settled(a) and memory.guests[s].pages[n] is :settled(b) {
    copies.no_two_are_alike(memory.copies, a, b)
  }
}

proof fn all_are_counted(guests: [Guest], counts: Copies) {
  require every id: CopyId { counts.user_count(id) == pages_pointing_at(guests, id) }
  claim every guest in guests {
    every page in guest.pages { page.is_counted_in(counts) }
  }
}

// Partway through a run of pages, the next one takes just the memory that was counted for it at the
// start.
pub proof fn one_more_is_separated(
  start: Memory,
  before: Memory,
  after: Memory,
  slot: Int,
  first: Int,
  number: Int,
) {
  require start.has_page(slot, number), 0 <= first <= number
  require before.has_separated(start, slot, first, number)
  require after.changes_only_page(before, slot, number), after.has_left_copy(before, slot, number)
  claim after.has_separated(start, slot, first, number + 1)
  claim start.merges_ended(slot, first, number + 1)
    == start.merges_ended(slot, first, number) + Int(before.is_merged_spec(slot, number))
  claim start.pages_to_write(slot, first, number + 1)
    == start.pages_to_write(slot, first, number)
      + Int(before.is_merged_spec(slot, number))
      + Int(before.is_empty(slot, number))
}

// Restates a write to one page in terms of the guest's addresses.
pub proof fn write_by_address(
  before: Memory,
  after: Memory,
  slot: Int,
  number: Int,
  offset: Int,
  bytes: [u8],
) {
  spec start = number * page_size + offset

  require 0 <= offset, offset + bytes.size <= page_size
  require after.is_after_write(before, slot, number, offset, bytes)

  claim every address: Int {
    (n, at) = (address / page_size, address % page_size)
    if start <= address < start + bytes.size {
      n == number and after.contents(slot, n).get(at) == bytes[address - start]
    } else {
      address < 0 or after.contents(slot, n).get(at) == before.contents(slot, n).get(at)
    }
  }
}
