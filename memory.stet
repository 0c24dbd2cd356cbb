// Every guest's pages, the copies that they share, and the count of merges.
//
// Each method here changes one page or one slot, and leaves all of those consistent.

import ./copies { Copies }
import ./page { Page, Visit }

// Whether a guest's owner lets its pages be merged, with each other or with those of other guests.
pub type Sharing = allowed | refused

// A slot whose guest was removed has no serial and no pages.
pub data Guest { serial: Size?, sharing: Sharing, pages: List<Page> }

pub type Memory {
  pub readonly guests: List<Guest> = [],
  pub readonly copies: Copies = Copies.new(),
  pub readonly page_count: Size = 0,
  pub readonly merges: Size = 0,
  pub readonly merges_undone: Size = 0,
  pub readonly merges_dropped: Size = 0,
}

pub fn Memory.new() -> Memory { Memory {} }

// Adds a guest whose memory is all zeros, and returns its slot.
pub fn Memory.add_guest(edit self, serial: Size, page_count: Size, sharing: Sharing) -> Size {
  slot =
    @guests.find_where(guest => guest.pages.is_empty() and guest.serial is none) else @guests.size
  guest = Guest { serial, sharing, pages: List.filled_by(page_count, _ => Page.zeros()) }
  if slot < @guests.size { @guests[slot] = guest } else { @guests.push(guest) }
  @page_count += page_count

  // Every page might need a copy, and making room now keeps allocation out of scan steps.
  @copies.grow_to(u32(@page_count))
  slot
}

pub fn Memory.remove_guest(edit self, slot: Size) {
  while not @guests[slot].pages.is_empty() { @drop_last_page(slot) }
  @guests[slot] = Guest { serial: none, sharing: :refused, pages: [] }
}

fn Memory.drop_last_page(edit self, slot: Size) {
  last = @guests[slot].pages.pop() else panic("the guest has a page")
  if last.is_merged(@copies) { @merges_dropped += 1 }
  if last is :settled(id) { _ = @copies.release(id) }
  @page_count -= 1
}

pub fn Memory.set_sharing(edit self, slot: Size, sharing: Sharing) {
  if sharing is :refused {
    for number in 0..@guests[slot].pages.size { @separate(slot, number) }
  }

  @guests[slot].sharing = sharing
}

fn Memory.separate(edit self, slot: Size, number: Size) {
  if @is_merged(slot, number) { @merges_dropped += 1 }
  @guests[slot].pages[number].separate(edit @copies)
}

pub fn Memory.bytes(self, slot: Size, number: Size) -> [u8] {
  @guests[slot].pages[number].bytes(@copies)
}

pub fn Memory.is_merged(self, slot: Size, number: Size) -> Bool {
  @guests[slot].pages[number].is_merged(@copies)
}

pub fn Memory.write(edit self, slot: Size, number: Size, offset: Size, bytes: [u8]) {
  if @is_merged(slot, number) { @merges_undone += 1 }
  @guests[slot].pages[number].write(edit @copies, offset, bytes)
}

pub fn Memory.visit(edit self, slot: Size, number: Size, budget: Int) -> Visit {
  require @guests[slot].sharing is :allowed

  visit = @guests[slot].pages[number].visit(edit @copies, budget)
  if visit.outcome is :merged { @merges += 1 }
  visit
}

pub fn Memory.resident_pages(self) -> Int {
  @page_count - (@merges - @merges_undone - @merges_dropped)
}
