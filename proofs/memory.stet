part of memory

// A copy's count of users says whether any other page really points at it.
pub proof fn twin_is_another_page(memory: Memory, slot: Int, number: Int) {
  require memory.has_page(slot, number)
  claim memory.has_twin(slot, number) == any s, guest in memory.guests {
    any n in 0..guest.pages.size { memory.shares_copy(slot, number, s, n) }
  }

  pages = memory.guests[slot].pages
  if pages[number] is :settled(id) {
    others_in_guest(pages, number, id)
    others_in_host(memory.guests, slot, id)
  }
}

proof fn others_in_guest(pages: [Page], number: Int, id: CopyId) {
  require 0 <= number < pages.size, pages[number].points_at(id)
  claim (pages.count(held => held.points_at(id)) > 1)
    == any n, held in pages { n != number and held.points_at(id) }
}

proof fn others_in_host(guests: [Guest], slot: Int, id: CopyId) {
  require 0 <= slot < guests.size

  spec others = pages_pointing_at(guests, id) - guests[slot].pages.count(held => held.points_at(id))
  claim others >= 0
  claim (others > 0) == any s, guest in guests {
    s != slot and any held in guest.pages { held.points_at(id) }
  }
}
