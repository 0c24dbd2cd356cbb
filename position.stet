// The scanner's position: which guests its pass covers, and how far through them it has got.

import ./memory { Guest }

// The page that the scanner visits next.
pub data Cursor { slot: Size = 0, page: Size = 0 }

// A pass covers the guests that were there at its first step. A later guest is in a later slot, or
// in a removed guest's with a later serial.
pub data Pass { slot_count: Size, next_serial: Size }

pub fn Pass.covers(self, guest: Guest) -> Bool {
  guest.serial is some(serial) and serial < @next_serial
}

// Returns how many of a guest's pages the pass visits. That's all of them, unless the guest came
// too late or refuses sharing.
pub fn Pass.visit_count(self, guest: Guest) -> Size {
  if @covers(guest) and guest.sharing is :allowed { guest.pages.size } else { 0 }
}

// The claims are written in terms of these definitions, which are never compiled.

// Whether the scanner has yet to reach this page, and isn't at it.
pub spec fn Cursor.is_before(self, slot: Int, number: Int) -> Bool {
  @slot < slot or (@slot == slot and @page < number)
}

// The pages that are behind the cursor, in all the guests.
pub spec fn Cursor.pages_passed(self, guests: [Guest]) -> Int {
  guests[..min(@slot, guests.size)].sum(guest => guest.pages.size)
    + if @slot < guests.size { min(@page, guests[@slot].pages.size) } else { 0 }
}

// The most pages of this guest that the pass may look at.
spec fn Pass.pages_of(self, guest: Guest) -> Int {
  if @covers(guest) { guest.pages.size } else { 0 }
}

// The slots that the pass has yet to leave, and the pages that it may yet look at.
pub spec fn Pass.ahead_of(self, cursor: Cursor, guests: [Guest]) -> Int {
  claim result >= 0

  if not cursor.slot < @slot_count <= guests.size { return 0 }
  @slot_count
    - cursor.slot
    + max(@pages_of(guests[cursor.slot]) - cursor.page, 0)
    + guests[cursor.slot + 1..@slot_count].sum(guest => @pages_of(guest))
}
