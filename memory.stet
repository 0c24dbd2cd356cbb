// Every guest's pages, the copies that they share, and the count of merges.
//
// Each method here changes one page or one slot, and leaves all of those consistent.

part proofs/memory

import ./copies { Copies, CopyId, page_size }
import ./counter
import ./page {
  Page, Visit, count_merges_ended, has_true_checksums, look_work, max_search_work, merges_ended,
  page_work, page_work_calls, search_work, users_in,
}
import ./tree { Spot }

// Whether a guest's owner lets its pages be merged, with each other or with those of other guests.
pub type Sharing = allowed | refused

// Whether a new guest's pages all get memory at once, or each when it's first written.
pub type Backing = full | empty

// A slot whose guest was removed has no serial and no pages.
pub data Guest { serial: Size?, sharing: Sharing, pages: List<Page> }

// How far down the tree the search for a page's twin had got when its budget ran out. It has to
// restart when a copy loses its last user, since that reshapes the tree. If every write restarted
// it, busy guests could keep it from ever ending.
type PausedSearch { slot: Size, number: Size, spot: Spot }

// The changes that take a page off its copy. Only a guest's last page can be removed.
type Change = write(Size, [u8]) | separate | discard | remove

pub type Memory {
  pub readonly guests: List<Guest> = [],
  pub readonly copies: Copies = Copies.new(),
  pub readonly page_count: Size = 0,
  pub readonly empty_count: Size = 0,
  pub readonly merges: Size = 0,
  pub readonly merges_undone: Size = 0,
  pub readonly merges_dropped: Size = 0,
  paused: PausedSearch? = none,
}
  // A copy knows how many pages point at it, so it's never freed while one does.
  claim every id: CopyId { @copies.user_count(id) == pages_pointing_at(@guests, id) }
  // A guest that refuses sharing holds all of its own bytes.
  claim every guest in @guests {
    guest.sharing is :allowed or every page in guest.pages { page is not :settled(_) }
  }
  // Every page belongs to a guest that's still there.
  claim every guest in @guests { guest.serial is not none or guest.pages.is_empty() }
  // The counts add up to the memory that's really held.
  claim @page_count == @guests.sum(guest => guest.pages.size)
  claim @empty_count == empty_pages(@guests)
  claim @page_count - @empty_count - (@merges - @merges_undone - @merges_dropped)
    == own_pages(@guests) + @copies.count
  // No checksum that a search relies on is out of date.
  claim has_true_checksums(@copies)
  claim every guest in @guests {
    every page in guest.pages { page.has_true_checksum() }
  }
  // There's room for each page to become a copy.
  claim own_pages(@guests) + @copies.total_users() + @empty_count == @page_count <= @copies.room()
  // A search that carries on can't miss a twin, whatever has happened since it was paused.
  claim if @paused is some(paused) {
    if paused.slot < @guests.size and paused.number < @guests[paused.slot].pages.size {
      @guests[paused.slot].pages[paused.number].can_search_from(@copies, paused.spot)
    }
  }

pub fn Memory.new() -> Memory {
  claim result.guests.is_empty()

  Memory {}
}

// Adds a guest whose memory is all zeros, and returns its slot.
pub fn Memory.add_guest(
  edit self,
  serial: Size,
  page_count: Size,
  sharing: Sharing,
  backing: Backing,
) -> Size {
  proved require @page_count + page_count <= u32.max_value()
  claim result < @guests.size and @guests[result].serial == serial
  claim @guests[result].sharing == sharing and @guests[result].pages.size == page_count
  claim every number in 0..page_count { @contents(result, number) == [u8(0); page_size] }
  claim every number in 0..page_count {
    if backing is :full { @is_written(result, number) } else { @is_empty(result, number) }
  }

  claim result == old @guests.size or (old @guests)[result].serial is none
  claim @changes_only_guest(old self, result)
  claim @held_pages() == (old self).held_pages() + if backing is :full { page_count } else { 0 }
  claim every other, guest in old @guests { other == result or identical(@guests[other], guest) }
  claim @saved_pages() == (old self).saved_pages()
  claim @has_counted(old self, merged: 0, undone: 0, dropped: 0)
  claim @prolongs_no_search(old self)
  claim never panics
  claim terminates

  slot =
    @guests.find_where(guest => guest.pages.is_empty() and guest.serial is none) else @guests.size
  pages = List.filled_by(page_count, _ => if backing is :full { Page.zeros() } else { Page.empty })
  guest = Guest { serial, sharing, pages }
  if slot < @guests.size { @guests[slot] = guest } else { @guests.push(guest) }
  @page_count += page_count
  if backing is :empty { @empty_count += page_count }

  // Every page might need a copy, and making room now keeps allocation out of scan steps.
  @copies.grow_to(u32(@page_count))
  slot
}

// Adds a guest with the same bytes as the one in `source`, and returns its slot.
pub fn Memory.clone_guest(edit self, source: Size, serial: Size, sharing: Sharing) -> Size {
  proved require source < @guests.size and @guests[source].serial is not none
  proved require @page_count + @guests[source].pages.size <= u32.max_value()
  spec size = (old @guests)[source].pages.size

  claim result < @guests.size and @guests[result].serial == serial
  claim result <= old @guests.size and @guests.size == max(old @guests.size, result + 1)
  claim @guests[result].sharing == sharing and @guests[result].pages.size == size
  claim every number in 0..size { @is_clone_of(old self, source, result, number) }
  claim result == old @guests.size or (old @guests)[result].serial is none
  claim @changes_only_guest(old self, result)
  claim @held_pages() == (old self).held_pages() + (old self).pages_to_clone(source, sharing, size)
  claim @has_merged(old self, (old self).merges_by_cloning(source, sharing, size))
  claim every number in 0..size {
    if is_joined((old @guests)[source].pages[number], sharing) {
      @shares_copy(result, number, source, number)
    }
  }

  claim @prolongs_no_search(old self)
  claim never panics except [counter.is_full]
  claim terminates

  page_count = @guests[source].pages.size
  slot = @add_guest(serial, page_count, sharing, :empty)
  spec added = self
  for number in 0..page_count {
    invariant @changes_only_range(added, slot, 0, number)
    invariant every done in 0..number { @is_clone_of(old self, source, slot, done) }
    invariant @held_pages()
      == (old self).held_pages() + (old self).pages_to_clone(source, sharing, number)
    invariant @has_merged(old self, (old self).merges_by_cloning(source, sharing, number))

    @clone_page(source, slot, number)
  }

  slot
}

fn Memory.clone_page(edit self, source: Size, slot: Size, number: Size) {
  proved require @has_page(source, number) and @is_empty(slot, number)
  spec original = (old @guests)[source].pages[number]
  spec sharing = (old @guests)[slot].sharing

  claim @is_clone_of(old self, source, slot, number) and @changes_only_page(old self, slot, number)
  claim @held_pages() == (old self).held_pages() + Int(is_copied(original, sharing))
  claim @has_merged(old self, Int(is_joined(original, sharing)))
  claim @prolongs_no_search(old self)
  claim never panics except [counter.is_full]
  claim terminates

  prove @guests[slot].pages.count(page => page is :empty) > 0
  prove @empty_count > 0
  cloned = @guests[source].pages[number].clone(edit @copies, @guests[slot].sharing is :allowed)
  if cloned is not :empty { @empty_count -= 1 }
  if cloned is :settled(_) { @merges = counter.one_more(@merges) }
  @guests[slot].pages[number] = cloned
}

pub fn Memory.remove_guest(edit self, slot: Size) {
  proved require slot < @guests.size
  claim @guests.size == old @guests.size and @guests[slot].serial is none
  claim @changes_only_guest(old self, slot)
  claim @counts_losses_as_dropped(old self) and @held_pages() <= (old self).held_pages()
  claim @prolongs_no_search(old self)
  claim never panics
  claim terminates

  // Another order would leave another shape of tree, and so change the work of later searches.
  while not @guests[slot].pages.is_empty() {
    decreases @guests[slot].pages.size

    @drop_last_page(slot)
  }

  @guests[slot] = Guest { serial: none, sharing: :refused, pages: [] }
}

fn Memory.drop_last_page(edit self, slot: Size) {
  proved require @has_page(slot, 0)
  claim @guests.size == old @guests.size and @changes_only_guest(old self, slot)
  claim @guests[slot].pages.size == (old @guests)[slot].pages.size - 1
  claim @counts_losses_as_dropped(old self) and @held_pages() <= (old self).held_pages()
  claim @prolongs_no_search(old self)
  claim never panics
  claim terminates

  @change_page(slot, @guests[slot].pages.size - 1, :remove)
}

// Makes the pages in `first..end` empty.
pub fn Memory.discard(edit self, slot: Size, first: Size, end: Size) {
  proved require slot < @guests.size and first <= end <= @guests[slot].pages.size
  claim every number in first..end { @is_empty(slot, number) }
  claim @changes_only_range(old self, slot, first, end)
  claim @counts_losses_as_dropped(old self) and @held_pages() <= (old self).held_pages()
  claim @prolongs_no_search(old self)
  claim never panics
  claim terminates

  for number in first..end { @discard_page(slot, number) }
}

fn Memory.discard_page(edit self, slot: Size, number: Size) {
  proved require @has_page(slot, number)
  claim @is_empty(slot, number) and @changes_only_page(old self, slot, number)
  claim @counts_losses_as_dropped(old self) and @held_pages() <= (old self).held_pages()
  claim @prolongs_no_search(old self)
  claim never panics
  claim terminates

  @change_page(slot, number, :discard)
}

pub fn Memory.set_sharing(edit self, slot: Size, sharing: Sharing) {
  proved require slot < @guests.size
  claim @guests.size == old @guests.size and @changes_only_guest(old self, slot)
  claim @guests[slot].sharing == sharing and @keeps_bytes_and_marks_of_guest(old self, slot)
  claim @counts_losses_as_dropped(old self)
  claim @held_pages() == (old self).held_pages() + (old self).pages_to_set_sharing(slot, sharing)
  claim if sharing is :allowed {
    @saved_pages() == (old self).saved_pages() and @keeps_visits_left_of_guest(old self, slot)
  }

  claim @prolongs_no_search(old self)
  claim never panics
  claim terminates

  if sharing is :refused {
    for number in 0..@guests[slot].pages.size {
      invariant @keeps_guest_list(old self) and @keeps_bytes_of_all_pages(old self)
      invariant @counts_losses_as_dropped(old self)
      invariant every s: Int { @keeps_write_marks_of_guest(old self, s) }
      invariant every s: Int { s == slot or @keeps_visits_left_of_guest(old self, s) }
      invariant every done in 0..number { @guests[slot].pages[done] is not :settled(_) }
      invariant @has_separated(old self, slot, 0, number)
      invariant @held_pages() == (old self).held_pages() + (old self).merges_ended(slot, 0, number)

      spec before = self
      @separate(slot, number)
      proof one_more_is_separated(old self, before, self, slot, 0, number)
    }
  }

  @guests[slot].sharing = sharing
}

fn Memory.separate(edit self, slot: Size, number: Size) {
  proved require @has_page(slot, number)
  claim @guests[slot].pages[number] is not :settled(_) and @has_left_copy(old self, slot, number)
  claim @held_pages() == (old self).held_pages() + Int((old self).is_merged_spec(slot, number))
  claim @is_empty(slot, number) == (old self).is_empty(slot, number)
  claim if (old self).is_written(slot, number) { @is_written(slot, number) }
  claim @contents(slot, number) == (old self).contents(slot, number)
  claim @changes_only_page(old self, slot, number)
  claim @counts_losses_as_dropped(old self)
  claim @prolongs_no_search(old self)
  claim never panics
  claim terminates

  @change_page(slot, number, :separate)
}

// Returns a page's bytes. It's inline so that a caller that has checked the range needs no guard on
// the page's number.
pub inline fn Memory.bytes(self, slot: Size, number: Size) -> [u8] {
  proved require @has_page(slot, number)
  claim result == @contents(slot, number) and result.size == page_size
  claim never panics

  @guests[slot].pages[number].bytes(@copies)
}

pub fn Memory.is_merged(self, slot: Size, number: Size) -> Bool {
  proved require @has_page(slot, number)
  claim result == @guests[slot].pages[number].is_merged_spec(@copies)
  claim never panics

  @guests[slot].pages[number].is_merged(@copies)
}

// Writes inside one page. It's inline because small writes measured faster that way.
pub inline fn Memory.write(edit self, slot: Size, number: Size, offset: Size, bytes: [u8]) {
  proved require @has_page(slot, number) and offset + bytes.size <= page_size
  spec was_merged = (old @guests)[slot].pages[number].is_merged_spec(old @copies)

  claim @is_after_write(old self, slot, number, offset, bytes)
  claim @merges == old @merges and @merges_dropped == old @merges_dropped
  claim @merges_undone == old @merges_undone + Int(was_merged)
  claim @held_pages()
    == (old self).held_pages() + Int(was_merged) + Int((old self).is_empty(slot, number))
  claim @has_left_copy(old self, slot, number)
  claim @prolongs_no_search(old self)
  claim never panics
  claim terminates

  // `Host.write` only tries this for a write that fits in one page. The pages of a longer one
  // mostly have their own bytes too, and `change_page` would give the same result more slowly.
  if @write_in_place(slot, number, offset, bytes) { return }
  @change_page(slot, number, :write(offset, bytes))
}

// Writes and returns true if the page has its own bytes, since no total changes then. Otherwise it
// does nothing. It's inline for the same reason as `bytes`.
pub inline fn Memory.write_in_place(
  edit self,
  slot: Size,
  number: Size,
  offset: Size,
  bytes: [u8],
) -> Bool {
  proved require @has_page(slot, number) and offset + bytes.size <= page_size
  claim if result {
    @is_after_write(old self, slot, number, offset, bytes)
  } else {
    identical(self, old self)
  }

  claim never panics
  claim terminates

  :own(own) = edit @guests[slot].pages[number] else return false
  own.write(offset, bytes)
  true
}

// Changes a page, and keeps the totals and the paused search right. Every page that leaves a copy
// does so here. It's inline so that each caller is built and proved with just its own change.
inline fn Memory.change_page(edit self, slot: Size, number: Size, change: Change) {
  proved require @has_page(slot, number)
  proved require if change is :write(offset, bytes) { offset + bytes.size <= page_size }
  proved require if change is :remove { number == @guests[slot].pages.size - 1 }

  edit page = @guests[slot].pages[number]
  was_settled = page is :settled(_)
  copy_count = @copies.count
  match change {
    :write(offset, bytes) => {
      if page is :empty { @empty_count -= 1 }
      page.write(edit @copies, offset, bytes)
    }
    :separate => page.separate(edit @copies)
    :discard => {
      if page is not :empty { @empty_count += 1 }
      page.discard(edit @copies)
    }
    :remove => {
      var last = @guests[slot].pages.pop() else panic("the guest has a page")
      if last is :empty { @empty_count -= 1 }
      @page_count -= 1
      last.discard(edit @copies)
    }
  }

  // Either the copy went with its last user, which reshapes the tree, or a merge has ended.
  if was_settled {
    if @copies.count < copy_count {
      @paused = none
    } else if change is :write(_, _) {
      @merges_undone += 1
    } else {
      @merges_dropped += 1
    }
  }

  prove every id: CopyId {
    @copies.user_count(id) == 0 or @copies.contents(id) == (old @copies).contents(id)
  }

  proof all_are_counted(@guests, @copies)
}

pub fn Memory.visit(edit self, slot: Size, number: Size, budget: Int) -> Visit {
  require @guests[slot].sharing is :allowed
  proved require @has_page(slot, number) and budget >= look_work
  claim @contents(slot, number) == (old self).contents(slot, number)
  claim if (old self).is_written(slot, number) { @guests[slot].pages[number] is :own(_) }
  claim @is_empty(slot, number) == (old self).is_empty(slot, number)
  claim @changes_only_page(old self, slot, number)
  claim look_work <= result.work <= min(budget, max_search_work)
  claim result.outcome is :over_budget | :paused(_)
    or @visits_left(slot, number) <= max((old self).visits_left(slot, number) - 1, 0)
  claim @visits_left(slot, number) <= (old self).visits_left(slot, number)
  claim if budget >= search_work { result.outcome is not :over_budget }
  claim if budget >= max_search_work { result.outcome is not :paused(_) }
  claim if result.outcome is :paused(_) {
    @comparisons_left(slot, number) < (old self).comparisons_left(slot, number)
  }

  claim @copies.count == old @copies.count + Int(result.outcome is :no_twin)
  claim @has_merged(old self, Int(result.outcome is :merged))
  claim never panics except [counter.is_full]
  claim terminates
  claim result.work == look_work + page_work * page_work_calls()

  start = match @paused {
    some(paused) if paused.slot == slot and paused.number == number => paused.spot
    else => Spot.top()
  }

  visit = @guests[slot].pages[number].visit(edit @copies, budget, start)
  @paused = if visit.outcome is :paused(spot) { PausedSearch { slot, number, spot } } else { none }
  if visit.outcome is :merged { @merges = counter.one_more(@merges) }
  visit
}

// Returns the pages of memory that are really held, from the running totals.
pub fn Memory.count_held_pages(self) -> Int {
  claim result == own_pages(@guests) + @copies.count

  @page_count - @empty_count - (@merges - @merges_undone - @merges_dropped)
}

// Returns how many more pages would be held after a write to each page in `first..end`.
pub fn Memory.count_pages_to_write(self, slot: Size, first: Size, end: Size) -> Int {
  proved require slot < @guests.size and first <= end <= @guests[slot].pages.size
  claim result == @pages_to_write(slot, first, end)
  claim never panics
  claim terminates

  pages = @guests[slot].pages[first..end]
  count_merges_ended(pages, @copies) + pages.count(page => page is :empty)
}

// Returns how many more pages would be held after a guest was cloned.
pub fn Memory.count_pages_to_clone(self, source: Size, sharing: Sharing) -> Int {
  proved require source < @guests.size
  claim result == @pages_to_clone(source, sharing, @guests[source].pages.size)
  claim never panics
  claim terminates

  pages = @guests[source].pages
  match sharing {
    :allowed => pages.count(page => page is :own(_))
    :refused => pages.count(page => page is not :empty)
  }
}

// Returns how many more pages would be held after a guest refused sharing.
pub fn Memory.count_pages_to_refuse(self, slot: Size) -> Int {
  proved require slot < @guests.size
  claim result == @pages_to_set_sharing(slot, :refused)
  claim never panics
  claim terminates

  count_merges_ended(@guests[slot].pages, @copies)
}

// The claims are written in terms of these definitions, which are never compiled.

spec fn pages_pointing_at(guests: [Guest], id: CopyId) -> Int {
  guests.sum(guest => guest.pages.count(page => page.points_at(id)))
}

pub spec fn own_pages(guests: [Guest]) -> Int {
  guests.sum(guest => guest.pages.count(page => page is :own(_)))
}

pub spec fn empty_pages(guests: [Guest]) -> Int {
  guests.sum(guest => guest.pages.count(page => page is :empty))
}

// The pages of memory that are really held.
pub spec fn Memory.held_pages(self) -> Int { own_pages(@guests) + @copies.count }

pub spec fn Memory.saved_pages(self) -> Int { @page_count - empty_pages(@guests) - @held_pages() }

spec fn Memory.pages_in(self, slot: Int, first: Int, end: Int) -> [Page] {
  if 0 <= slot < @guests.size and 0 <= first <= end <= @guests[slot].pages.size {
    @guests[slot].pages[first..end]
  } else {
    []
  }
}

// The merges that end if the pages in `first..end` are separated.
spec fn Memory.merges_ended(self, slot: Int, first: Int, end: Int) -> Int {
  merges_ended(@pages_in(slot, first, end), @copies)
}

// How many more pages are held after a write to each page in `first..end`.
pub spec fn Memory.pages_to_write(self, slot: Int, first: Int, end: Int) -> Int {
  opaque
  @pages_in(slot, first, end).count(page => page is :empty) + @merges_ended(slot, first, end)
}

// How many more pages are held after a guest's permission is set.
pub spec fn Memory.pages_to_set_sharing(self, slot: Int, sharing: Sharing) -> Int {
  if sharing is :allowed or not 0 <= slot < @guests.size { return 0 }
  @merges_ended(slot, 0, @guests[slot].pages.size)
}

// Whether a clone with this permission is merged with its source's page.
spec fn is_joined(original: Page, sharing: Sharing) -> Bool {
  sharing is :allowed and original is :settled(_)
}

spec fn is_copied(original: Page, sharing: Sharing) -> Bool {
  original is not :empty and not is_joined(original, sharing)
}

// How many more pages are held once a guest's pages up to `end` are cloned.
pub spec fn Memory.pages_to_clone(self, source: Int, sharing: Sharing, end: Int) -> Int {
  @pages_in(source, 0, end).count(page => is_copied(page, sharing))
}

pub spec fn Memory.merges_by_cloning(self, source: Int, sharing: Sharing, end: Int) -> Int {
  @pages_in(source, 0, end).count(page => is_joined(page, sharing))
}

// Whether a page has the bytes that its source's had, and is new, empty or merged as it should be.
pub spec fn Memory.is_clone_of(self, before: Memory, source: Int, slot: Int, number: Int) -> Bool {
  if not (@has_page(slot, number) and before.has_page(source, number)) { return false }
  original = before.guests[source].pages[number]
  @contents(slot, number) == before.contents(source, number)
    and if is_copied(original, @guests[slot].sharing) {
      @is_written(slot, number)
    } else {
      identical(@guests[slot].pages[number], original)
    }
}

// Whether a page has `bytes` at `offset` and is marked as written, and all else reads as it did.
pub spec fn Memory.is_after_write(
  self,
  before: Memory,
  slot: Int,
  number: Int,
  offset: Int,
  bytes: [u8],
) -> Bool {
  @is_written(slot, number)
    and @changes_only_page(before, slot, number)
    and every at in 0..page_size {
      @contents(slot, number).get(at)
        == if offset <= at < offset + bytes.size {
          bytes.get(at - offset)
        } else {
          before.contents(slot, number).get(at)
        }
    }
}

// Whether the copies have lost this page as a user, and no other.
pub spec fn Memory.has_left_copy(self, before: Memory, slot: Int, number: Int) -> Bool {
  opaque
  before.has_page(slot, number) and every id: CopyId {
    @copies.user_count(id)
      == before.copies.user_count(id) - Int(before.guests[slot].pages[number].points_at(id))
  }
}

// Whether the pages in `first..end` have left their copies, and no other page has changed.
pub spec fn Memory.has_separated(self, before: Memory, slot: Int, first: Int, end: Int) -> Bool {
  opaque
  @changes_only_range(before, slot, first, end) and every id: CopyId {
    @copies.user_count(id)
      == before.copies.user_count(id) - users_in(before.pages_in(slot, first, end), id)
  }
}

// Whether the three totals of merges have grown by just these amounts.
pub spec fn Memory.has_counted(
  self,
  before: Memory,
  merged: Int,
  undone: Int,
  dropped: Int,
) -> Bool {
  @merges == before.merges + merged
    and @merges_undone == before.merges_undone + undone
    and @merges_dropped == before.merges_dropped + dropped
}

// Whether just `count` more pages are saved, and each was counted as a merge.
pub spec fn Memory.has_merged(self, before: Memory, count: Int) -> Bool {
  @saved_pages() == before.saved_pages() + count
    and @has_counted(before, merged: count, undone: 0, dropped: 0)
}

// Whether each page that's no longer saved was counted as undone, and nothing else was counted.
pub spec fn Memory.counts_losses_as_undone(self, before: Memory) -> Bool {
  lost = before.saved_pages() - @saved_pages()
  lost >= 0 and @has_counted(before, merged: 0, undone: lost, dropped: 0)
}

// Whether each page that's no longer saved was counted as dropped, and nothing else was counted.
pub spec fn Memory.counts_losses_as_dropped(self, before: Memory) -> Bool {
  lost = before.saved_pages() - @saved_pages()
  lost >= 0 and @has_counted(before, merged: 0, undone: 0, dropped: lost)
}

pub spec fn Memory.has_page(self, slot: Int, number: Int) -> Bool {
  0 <= slot < @guests.size and 0 <= number < @guests[slot].pages.size
}

pub spec fn Memory.contents(self, slot: Int, number: Int) -> [u8] {
  if @has_page(slot, number) { @guests[slot].pages[number].contents(@copies) } else { [] }
}

pub spec fn Memory.is_empty(self, slot: Int, number: Int) -> Bool {
  @has_page(slot, number) and @guests[slot].pages[number] is :empty
}

pub spec fn Memory.is_merged_spec(self, slot: Int, number: Int) -> Bool {
  @has_page(slot, number) and @guests[slot].pages[number].is_merged_spec(@copies)
}

pub spec fn Memory.shares_copy(self, slot: Int, number: Int, s: Int, n: Int) -> Bool {
  @has_page(slot, number)
    and @has_page(s, n)
    and not (s == slot and n == number)
    and @guests[slot].pages[number] is :settled(id)
    and @guests[s].pages[n].points_at(id)
}

pub spec fn Memory.is_written(self, slot: Int, number: Int) -> Bool {
  @has_page(slot, number) and @guests[slot].pages[number].is_written()
}

pub spec fn Memory.visits_left(self, slot: Int, number: Int) -> Int {
  if @has_page(slot, number) { @guests[slot].pages[number].visits_left() } else { 0 }
}

// The most comparisons that the search for this page's twin can still take, if the scanner stays at
// it. Each copy can restart it once, by going.
pub spec fn Memory.comparisons_left(self, slot: Int, number: Int) -> Int {
  opaque

  claim 0 <= result - @copies.count * tree.max_height <= tree.max_height

  @levels_left(slot, number) + @copies.count * tree.max_height
}

spec fn Memory.levels_left(self, slot: Int, number: Int) -> Int {
  claim 0 <= result <= tree.max_height

  if not (@has_page(slot, number) and @guests[slot].pages[number].is_ready()) { return 0 }
  if @paused is some(paused) and paused.slot == slot and paused.number == number {
    min(@copies.levels_at(paused.spot), tree.max_height)
  } else {
    tree.max_height
  }
}

// Whether no page's search can take more comparisons than it could before.
pub spec fn Memory.prolongs_no_search(self, before: Memory) -> Bool {
  every slot: Int {
    every number: Int {
      @comparisons_left(slot, number) <= before.comparisons_left(slot, number)
    }
  }
}

// These compare a Memory with an earlier one. A `keeps_` name says what's unchanged, and allows
// anything else. A `changes_only_` name says what may differ, and is about all the rest.

// Whether the same guests are in the same slots, with the same sizes and permissions.
pub spec fn Memory.keeps_guest_list(self, before: Memory) -> Bool {
  @guests.size == before.guests.size and every slot, guest in before.guests {
    @guests[slot].serial == guest.serial
      and @guests[slot].sharing == guest.sharing
      and @guests[slot].pages.size == guest.pages.size
  }
}

// Whether a page has the same bytes as before, and is empty just if it was.
pub spec fn Memory.keeps_bytes_of_page(self, before: Memory, slot: Int, number: Int) -> Bool {
  @contents(slot, number) == before.contents(slot, number)
    and @is_empty(slot, number) == before.is_empty(slot, number)
}

// Whether that holds of every page.
pub spec fn Memory.keeps_bytes_of_all_pages(self, before: Memory) -> Bool {
  every slot: Int {
    every number: Int { @keeps_bytes_of_page(before, slot, number) }
  }
}

// Whether each of a guest's pages that was marked as written still is.
pub spec fn Memory.keeps_write_marks_of_guest(self, before: Memory, slot: Int) -> Bool {
  every number: Int {
    not before.is_written(slot, number) or @is_written(slot, number)
  }
}

// Whether a slot has the same guest as before, with the same size, bytes, empty pages and write
// marks. Its permission may have changed, and its pages may have been separated.
pub spec fn Memory.keeps_bytes_and_marks_of_guest(self, before: Memory, slot: Int) -> Bool {
  0 <= slot < min(@guests.size, before.guests.size)
    and @guests[slot].serial == before.guests[slot].serial
    and @guests[slot].pages.size == before.guests[slot].pages.size
    and @keeps_write_marks_of_guest(before, slot)
    and every number: Int { @keeps_bytes_of_page(before, slot, number) }
}

// Whether each of a guest's pages is just as many visits from settling as it was.
pub spec fn Memory.keeps_visits_left_of_guest(self, before: Memory, slot: Int) -> Bool {
  every number: Int {
    @visits_left(slot, number) == before.visits_left(slot, number)
  }
}

// Whether each guest outside `slot` keeps its bytes, write marks, permission and visits left.
pub spec fn Memory.changes_only_guest(self, before: Memory, slot: Int) -> Bool {
  every other, guest in before.guests {
    other == slot
      or (@keeps_bytes_and_marks_of_guest(before, other)
        and @guests[other].sharing == guest.sharing
        and @keeps_visits_left_of_guest(before, other))
  }
}

// Whether the guests are the same, and each page is exactly as it was, apart from those in
// `first..end` of this guest.
pub spec fn Memory.changes_only_range(
  self,
  before: Memory,
  slot: Int,
  first: Int,
  end: Int,
) -> Bool {
  @keeps_guest_list(before) and every s: Int {
    every n: Int {
      if before.has_page(s, n) and not (s == slot and first <= n < end) {
        identical(@guests[s].pages[n], before.guests[s].pages[n])
          and @contents(s, n) == before.contents(s, n)
      }
    }
  }
}

// Whether that holds of a range of one page.
pub spec fn Memory.changes_only_page(self, before: Memory, slot: Int, number: Int) -> Bool {
  @changes_only_range(before, slot, number, number + 1)
}
