// One page of a guest's memory, and what a write or the scanner's visit does to it.

import xxh
import ./copies { Copies, CopyId, PageBytes, page_size }
import ./history { History }
import ./tree { Spot }

// Work is counted in units of about one cache line. A checksum, a walk down the tree and a
// comparison of two pages each take about as long as reading a page.
pub const look_work = 1
pub const page_work = page_size / 64

// A search is a look, a walk and, unless checksums collide, at most one comparison.
pub const search_work = look_work + 2 * page_work

// If they all collide, it takes a comparison at each level of the tree.
pub const max_search_work = look_work + (1 + tree.max_height) * page_work

const zero_bytes = [u8(0); page_size]

pub type OwnPage { bytes: PageBytes, history: History }

// A page that has stopped changing gives up its bytes, and points at a read-only copy. It's merged
// if that copy has other users. An empty page reads as zeros, and holds no memory until it's
// written.
pub type Page = own(OwnPage) | settled(CopyId) | empty

pub type Outcome =
  | empty
  | already_settled
  | changing
  | no_twin
  | merged
  | paused(Spot)
  | over_budget

pub data Visit { outcome: Outcome, work: Size }

pub fn Page.zeros() -> Page {
  claim result is :own(own) and own.history.is_written and own.bytes.value == [u8(0); page_size]

  :own(OwnPage { bytes: Box.of([u8(0); page_size]), history: History.new() })
}

pub fn Page.bytes(self, copies: Copies) -> [u8] {
  proved require @is_counted_in(copies)
  claim result == @contents(copies) and result.size == page_size
  claim never panics

  match self {
    :own(own) => own.bytes.value
    :settled(id) => copies.bytes(id)
    :empty => zero_bytes
  }
}

pub fn Page.is_merged(self, copies: Copies) -> Bool {
  proved require @is_counted_in(copies)
  claim result == @is_merged_spec(copies)
  claim never panics

  self is :settled(id) and copies.users(id) > 1
}

// Returns a page with the same bytes. It joins this one's copy if there is one and `may_share`, and
// otherwise it's empty or new.
pub fn Page.clone(self, edit copies: Copies, may_share: Bool) -> Page {
  proved require @is_counted_in(copies) and copies.total_users() < copies.room()
  claim result.contents(copies) == @contents(old copies)
  claim if self is :empty or (may_share and self is :settled(_)) {
    identical(result, self)
  } else {
    result.is_written()
  }

  claim if has_true_checksums(old copies) { has_true_checksums(copies) }
  claim keeps_other_users(:empty, old copies, result, copies)
  claim copies.count == old copies.count and copies.keeps_spots(old copies)
  claim never panics
  claim terminates

  if self is :empty { return :empty }
  if may_share and self is :settled(id) {
    copies.join(id)
    return :settled(id)
  }

  var bytes = Box.of([u8(0); page_size])
  bytes.value.copy_from(@bytes(copies))
  :own(OwnPage { bytes, history: History.new() })
}

// Gives the page bytes of its own, if it points at a copy.
pub fn Page.separate(edit self, edit copies: Copies) {
  proved require @is_counted_in(copies)
  claim self is not :settled(_) and @contents(copies) == (old self).contents(old copies)
  claim (self is :empty) == (old self is :empty)
  claim if (old self).is_written() { @is_written() }
  claim @is_written() or identical(self, old self)
  claim if has_true_checksums(old copies) { has_true_checksums(copies) }
  claim keeps_other_users(old self, old copies, self, copies)
  claim held_pages(self, copies)
    == held_pages(old self, old copies) + Int((old self).is_merged_spec(old copies))
  claim copies.count < old copies.count or copies.keeps_spots(old copies)
  claim never panics
  claim terminates

  :settled(id) = self else return
  history = History.new(copies.checksum(id))
  self = :own(OwnPage { bytes: copies.leave(id), history })
}

pub fn Page.write(edit self, edit copies: Copies, offset: Size, bytes: [u8]) {
  require offset + bytes.size <= page_size
  proved require @is_counted_in(copies)
  spec before = (old self).contents(old copies)

  claim @is_written()
  claim if has_true_checksums(old copies) { has_true_checksums(copies) }
  claim every at in 0..page_size {
    @contents(copies)[at]
      == if offset <= at < offset + bytes.size { bytes[at - offset] } else { before[at] }
  }

  claim keeps_other_users(old self, old copies, self, copies)
  claim held_pages(self, copies)
    == held_pages(old self, old copies)
      + Int(old self is :empty or (old self).is_merged_spec(old copies))
  claim copies.count < old copies.count or copies.keeps_spots(old copies)
  claim never panics
  claim terminates

  match self {
    :own(_) => {}
    :settled(_) => @separate(edit copies)
    :empty => self = Page.zeros()
  }

  :own(own) = edit self else panic("the page has just been given its own bytes")
  own.write(offset, bytes)
}

pub fn OwnPage.write(edit self, offset: Size, bytes: [u8]) {
  require offset + bytes.size <= page_size

  @bytes.value[offset..offset + bytes.size].copy_from(bytes)
  @history.note_write()
}

// Makes the page empty. That frees its memory, unless other pages share it.
pub fn Page.discard(edit self, edit copies: Copies) {
  proved require @is_counted_in(copies)
  claim self is :empty
  claim if has_true_checksums(old copies) { has_true_checksums(copies) }
  claim keeps_other_users(old self, old copies, self, copies)
  claim held_pages(self, copies)
    == held_pages(old self, old copies)
      - Int(old self is not :empty and not (old self).is_merged_spec(old copies))
  claim copies.count < old copies.count or copies.keeps_spots(old copies)
  claim never panics
  claim terminates

  if self is :settled(id) { _ = copies.release(id) }
  self = :empty
}

// Visits the page, and does at most `budget` units of work. If that isn't enough, nothing changes,
// but a search that got partway is `:paused` at the spot to pass as the next visit's `start`.
pub fn Page.visit(edit self, edit copies: Copies, budget: Int, start: Spot = Spot.top()) -> Visit {
  require budget >= look_work
  proved require @is_counted_in(copies) and @can_search_from(copies, start)
  proved require if self is :own(_) { copies.total_users() < copies.room() }
  claim @contents(copies) == (old self).contents(old copies)
  claim if (old self).is_written() { self is :own(_) }
  claim (self is :empty) == (old self is :empty)
  claim if self is :empty { result.outcome is :empty and result.work == 1 }
  claim look_work <= result.work <= min(budget, max_search_work)
  claim if result.outcome is :over_budget | :paused(_) {
    identical(self, old self)
  } else {
    @visits_left() <= max((old self).visits_left() - 1, 0)
  }

  claim if (old self).has_true_checksum() and has_true_checksums(old copies) {
    @has_true_checksum() and has_true_checksums(copies)
  }

  claim if result.outcome is :paused(spot) {
    identical(copies, old copies)
      and @is_ready()
      and @can_search_from(copies, spot)
      and copies.levels_at(spot) < min(copies.levels_at(start), tree.max_height)
  }

  claim if budget >= search_work { result.outcome is not :over_budget }
  claim if budget >= max_search_work { result.outcome is not :paused(_) }
  claim keeps_other_users(old self, old copies, self, copies)
  claim held_pages(self, copies)
    == held_pages(old self, old copies) - Int(result.outcome is :merged)
  claim never panics
  claim terminates
  claim result.work == look_work + page_work * page_work_calls()

  if self is :empty { return Visit { outcome: :empty, work: look_work } }
  :own(own) = edit self else return Visit { outcome: :already_settled, work: look_work }
  if own.history.rest > 0 or own.history.is_written { return own.pass_over(budget) }
  if budget < search_work { return Visit { outcome: :over_budget, work: look_work } }

  // Nothing was written since the checksum was taken, so it's still right.
  checksum = own.history.checksum
  max_comparisons = (budget - look_work - page_work) / page_work
  search = copies.search(own.bytes.value, checksum, max_comparisons, start)
  work = look_work + page_work + search.comparisons * page_work
  match search.outcome {
    :twin(id) => {
      copies.join(id)
      self = :settled(id)
      Visit { outcome: :merged, work }
    }
    :no_twin(spot) => {
      before = replace(edit self, :settled(copies.next_id()))
      :own(moved) = take before else panic("the page had its own bytes")
      copies.add(spot, take moved.bytes, checksum)
      Visit { outcome: :no_twin, work }
    }
    :unfinished(spot) => Visit { outcome: :paused(spot), work }
  }
}

// Visits a page that's resting or was written, and so can't be merged this time.
fn OwnPage.pass_over(edit self, budget: Int) -> Visit {
  if @history.rest > 0 {
    @history.note_rest()
    return Visit { outcome: :changing, work: look_work }
  }

  if budget < look_work + page_work { return Visit { outcome: :over_budget, work: look_work } }
  @history.note_checksum(xxh.xxh64(@bytes.value))
  Visit { outcome: :changing, work: look_work + page_work }
}

// Returns the merges that would end if all of these pages were separated, each of which takes a
// page of memory. The last user of a copy ends none, since it gets the copy's own memory.
pub fn count_merges_ended(pages: [Page], copies: Copies) -> Size {
  proved require every page in pages { page.is_counted_in(copies) }
  claim result == merges_ended(pages, copies)
  claim never panics
  claim terminates

  var leavers = Map<CopyId, Int>(), merges = 0
  for at, page in pages {
    invariant merges == merges_ended(pages[..at], copies)
    invariant every other: CopyId {
      (leavers.get(other) else 0)
        == min(users_in(pages[..at], other), max(copies.user_count(other) - 1, 0))
    }

    :settled(id) = page else continue
    left_before = leavers.get(id) else 0
    if copies.users(id) > left_before + 1 {
      leavers[id] = left_before + 1
      merges += 1
    }
  }

  merges
}

// The claims are written in terms of these definitions, which are never compiled.

// The checksums, walks down the tree and comparisons of two pages that a call has really made.
pub spec fn page_work_calls() -> Int {
  xxh.xxh64.calls.size + Copies.search.calls.size + copies.side_of.calls.size
}

pub spec fn Page.contents(self, copies: Copies) -> [u8] {
  match self {
    :own(own) => own.bytes.value
    :settled(id) => copies.contents(id)
    :empty => [u8(0); page_size]
  }
}

pub spec fn Page.points_at(self, id: CopyId) -> Bool { self is :settled(its) and its == id }

pub spec fn Page.is_counted_in(self, copies: Copies) -> Bool {
  if self is :settled(id) { copies.user_count(id) > 0 } else { true }
}

// Whether its copy has another user. This is what `is_merged` has to return.
pub spec fn Page.is_merged_spec(self, copies: Copies) -> Bool {
  self is :settled(id) and copies.user_count(id) > 1
}

// Whether it's new, or was written since the scanner last read it.
pub spec fn Page.is_written(self) -> Bool { self is :own(own) and own.history.is_written }

// Whether its next visit searches for its twin.
pub spec fn Page.is_ready(self) -> Bool { @visits_left() == 1 }

pub spec fn Page.can_search_from(self, copies: Copies, spot: Spot) -> Bool {
  :own(own) = self else return true
  own.history.is_written or copies.can_search_from(spot, own.bytes.value, own.history.checksum)
}

// The most visits that it takes for the page to settle, if it isn't written again.
pub spec fn Page.visits_left(self) -> Int {
  if self is :own(own) { own.history.visits_left() } else { 0 }
}

// Twins only find each other if the checksums that were kept for them are those of their bytes.
pub spec fn Page.has_true_checksum(self) -> Bool {
  :own(own) = self else return true
  own.history.is_written or own.history.checksum == true_checksum(own.bytes.value)
}

pub spec fn has_true_checksums(copies: Copies) -> Bool {
  every id: CopyId {
    if copies.user_count(id) > 0 { copies.checksum_of(id) == true_checksum(copies.contents(id)) }
  }
}

spec fn true_checksum(bytes: [u8]) -> u64 {
  opaque
  xxh.xxh64_spec(bytes, 0)
}

pub spec fn users_in(pages: [Page], id: CopyId) -> Int { pages.count(page => page.points_at(id)) }

// The merges that end if these pages are separated in order. That's one for each page that's still
// merged when its turn comes.
pub spec fn merges_ended(pages: [Page], copies: Copies) -> Int {
  claim 0 <= result <= pages.size

  last = pages.last() else return 0
  earlier = pages[..pages.size - 1]
  merges_ended(earlier, copies)
    + Int(last is :settled(id) and copies.user_count(id) - users_in(earlier, id) > 1)
}

// The pages of memory that this page and all the copies hold between them.
pub spec fn held_pages(page: Page, copies: Copies) -> Int { Int(page is :own(_)) + copies.count }

// Across a change to one page, each copy keeps its other users, and its bytes if it has any such.
pub spec fn keeps_other_users(
  page: Page,
  copies: Copies,
  new_page: Page,
  new_copies: Copies,
) -> Bool {
  new_copies.room() == copies.room()
    and new_copies.total_users() - Int(new_page is :settled(_))
      == copies.total_users() - Int(page is :settled(_))
    and every id: CopyId {
      others = copies.user_count(id) - Int(page.points_at(id))
      new_copies.user_count(id) == others + Int(new_page.points_at(id))
        and (others <= 0 or new_copies.contents(id) == copies.contents(id))
    }
}
