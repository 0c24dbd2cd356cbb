part of pagemerge

proof fn merged_with_another_address(host: Host, id: GuestId, address: Int) {
  require host.has_range(id, address, 1)
  claim host.has_twin(id, address) == any other: GuestId {
    any at: Int { host.shares_copy(id, address, other, at) }
  }

  memory.merged_with_another_page(host.memory, id.slot, address / page_size)
  prove every slot, guest in host.memory.guests {
    every number in 0..guest.pages.size {
      if host.memory.shares_copy(id.slot, address / page_size, slot, number) {
        guest.serial is some(serial)
          and host.shares_copy(id, address, GuestId { slot, serial }, number * page_size)
      }
    }
  }
}

proof fn pages_passed_are_few(memory: Memory, cursor: Cursor) {
  require cursor.slot < memory.guests.size
  claim cursor.pages_passed(memory.guests)
    <= Cursor { slot: cursor.slot + 1 }.pages_passed(memory.guests)
    <= max_pages
}

proof fn next_slot_is_closer(pass: Pass, cursor: Cursor, guests: [memory.Guest]) {
  require cursor.slot < pass.slot_count <= guests.size
  claim pass.ahead_of(Cursor { slot: cursor.slot + 1 }, guests) < pass.ahead_of(cursor, guests)
}

pub proof fn settled_twins_are_merged(
  host: Host,
  id: GuestId,
  address: Int,
  other: GuestId,
  at: Int,
) {
  require host.are_twins(id, address, other, at)
  require host.passes_left(id, address) == 0, host.passes_left(other, at) == 0
  claim host.shares_copy(id, address, other, at)

  memory.settled_twins_share(host.memory, id.slot, address / page_size, other.slot, at / page_size)
}

// Cloning a guest whose pages have all settled takes no pages of memory, if the clone allows
// sharing.
pub proof fn settled_guest_costs_nothing(host: Host, id: GuestId) {
  require host.has_guest(id), every address: Int { host.passes_left(id, address) <= 0 }
  claim host.memory.pages_to_clone(id.slot, :allowed, host.size_of(id) / page_size) == 0

  prove every number, page in host.memory.guests[id.slot].pages {
    host.passes_left(id, number * page_size) <= 0 and page is not :own(_)
  }
}
