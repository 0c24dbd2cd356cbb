// Holds the simulated memory of many guests.

pub module

import ./copies { Copies }
import ./page { Page }

pub const page_size = copies.page_size

// Pages are numbered in 32 bits, so the guests can have 16 TiB between them.
pub const max_pages = 0xffff_ffff

// Names a guest of one Host. Once that guest is removed, the id never names another.
pub type GuestId { slot: Size, serial: Size }

pub GuestId is Equal

pub type Problem = no_such_guest | out_of_range | too_many_pages

Problem is Shown {
  fn text(self) -> Text {
    match self {
      :no_such_guest => "there is no such guest"
      :out_of_range => "that is outside the guest's memory"
      :too_many_pages => "a host can't have more than {max_pages} pages"
    }
  }
}

// A slot whose guest was removed has no serial and no pages.
type Guest { serial: Size?, pages: List<Page> }

// It's unique so that gigabytes of memory are never copied by accident.
pub unique type Host {
  guests: List<Guest> = [],
  copies: Copies = Copies.new(),
  next_serial: Size = 0,
  page_count: Size = 0,
}

pub fn Host.new() -> Host { Host {} }

// Adds a guest whose memory is all zeros. Each of its pages is allocated at once.
pub fn Host.add_guest(edit self, page_count: Size) -> GuestId fails Problem {
  if page_count > max_pages - @page_count { fail :too_many_pages }

  slot = @guests.find_where(guest => guest.serial is none) else @guests.size
  id = GuestId { slot, serial: @next_serial }
  guest = Guest { serial: id.serial, pages: List.filled_by(page_count, _ => Page.zeros()) }
  if slot < @guests.size { @guests[slot] = guest } else { @guests.push(guest) }
  @next_serial += 1
  @page_count += page_count

  // Every page might need a copy, and making room now keeps allocation out of scan steps.
  @copies.grow_to(u32(@page_count))
  id
}

// Removes a guest, and frees its memory.
pub fn Host.remove_guest(edit self, id: GuestId) fails Problem {
  slot = @slot_of(id)
  @page_count -= @guests[slot].pages.size
  @guests[slot] = Guest { serial: none, pages: [] }
}

// Returns the number of bytes in a guest's memory.
pub fn Host.memory_size(self, id: GuestId) -> Int fails Problem {
  @guests[@slot_of(id)].pages.size * page_size
}

// Fills `out` from the guest's memory, starting at `address`.
pub fn Host.read(self, id: GuestId, address: Int, edit out: [u8]) fails Problem {
  guest = @guests[@slot_of(id)]
  if not guest.contains(address, out.size) { fail :out_of_range }

  var done = 0
  while done < out.size {
    (number, offset, size) = first_piece(address + done, out.size - done)
    out[done..done + size].copy_from(guest.pages[number].bytes(@copies)[offset..offset + size])
    done += size
  }
}

// Stores `bytes` in the guest's memory, starting at `address`. If it fails, nothing is written.
pub fn Host.write(edit self, id: GuestId, address: Int, bytes: [u8]) fails Problem {
  slot = @slot_of(id)
  edit guest = @guests[slot]
  if not guest.contains(address, bytes.size) { fail :out_of_range }

  var done = 0
  while done < bytes.size {
    (number, offset, size) = first_piece(address + done, bytes.size - done)
    guest.pages[number].write(edit @copies, offset, bytes[done..done + size])
    done += size
  }
}

fn Host.slot_of(self, id: GuestId) -> Size fails Problem {
  if @guests.get(id.slot) is some(guest) and guest.serial == id.serial { return id.slot }
  fail :no_such_guest
}

fn Guest.contains(self, address: Int, size: Size) -> Bool {
  0 <= address <= @pages.size * page_size - size
}

// Returns the page number, offset and size of the part of a range that lies in its first page.
fn first_piece(address: Size, size: Size) -> (Size, Size, Size) {
  offset = address % page_size
  (address / page_size, offset, min(size, page_size - offset))
}
