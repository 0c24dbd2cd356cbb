// One page of a guest's memory, and what a write or the scanner's visit does to it.

import xxh
import ./copies { Copies, CopyId, PageBytes, page_size }
import ./history { History }

// Work is counted in units of about one cache line. A checksum, a walk down the tree and a
// comparison of two pages each take about as long as reading a page.
pub const look_cost = 1
pub const page_cost = page_size / 64

// A search is a look, a walk and, unless checksums collide, at most one comparison.
pub const search_cost = look_cost + 2 * page_cost

pub type OwnPage { bytes: PageBytes, history: History }

// A page that has stopped changing gives up its bytes, and points at a read-only copy. It's merged
// if that copy has other users.
pub type Page = own(OwnPage) | settled(CopyId)

pub type Outcome = already_settled | changing | no_twin | merged | over_budget

pub data Visit { outcome: Outcome, work: Size }

pub fn Page.zeros() -> Page {
  :own(OwnPage { bytes: Box.of([u8(0); page_size]), history: History.new() })
}

pub fn Page.bytes(self, copies: Copies) -> [u8] {
  match self {
    :own(own) => own.bytes.value
    :settled(id) => copies.bytes(id)
  }
}

pub fn Page.is_merged(self, copies: Copies) -> Bool {
  self is :settled(id) and copies.users(id) > 1
}

// Gives the page bytes of its own, if it has none.
pub fn Page.separate(edit self, edit copies: Copies) {
  :settled(id) = self else return
  history = History.new(copies.checksum(id))
  self = :own(OwnPage { bytes: copies.leave(id), history })
}

pub fn Page.write(edit self, edit copies: Copies, offset: Size, bytes: [u8]) {
  require offset + bytes.size <= page_size

  @separate(edit copies)
  :own(own) = edit self else panic("the page has just been separated")
  own.bytes.value[offset..offset + bytes.size].copy_from(bytes)
  own.history.note_write()
}

// Visits the page, and does at most `budget` units of work. If that isn't enough, nothing changes.
pub fn Page.visit(edit self, edit copies: Copies, budget: Int) -> Visit {
  require budget >= look_cost

  :own(own) = edit self else return Visit { outcome: :already_settled, work: look_cost }
  if own.history.rest > 0 or own.history.is_written { return own.pass_over(budget) }
  if budget < search_cost { return Visit { outcome: :over_budget, work: look_cost } }

  // Nothing was written since the checksum was taken, so it's still right.
  checksum = own.history.checksum
  search = copies.search(own.bytes.value, checksum, (budget - look_cost - page_cost) / page_cost)
  work = look_cost + page_cost + search.comparisons * page_cost
  match search.outcome {
    :twin(id) => {
      copies.join(id)
      self = :settled(id)
      Visit { outcome: :merged, work }
    }
    :no_twin(spot) => {
      before = replace(edit self, :settled(copies.next_id()))
      :own(moved) = take before else panic("the page had its own bytes")
      copies.add(spot, take moved.bytes, checksum)
      Visit { outcome: :no_twin, work }
    }
    :unfinished => Visit { outcome: :over_budget, work }
  }
}

// Visits a page that's resting or was written, and so can't be merged this time.
fn OwnPage.pass_over(edit self, budget: Int) -> Visit {
  if @history.rest > 0 {
    @history.note_rest()
    return Visit { outcome: :changing, work: look_cost }
  }

  if budget < look_cost + page_cost { return Visit { outcome: :over_budget, work: look_cost } }
  @history.note_checksum(xxh.xxh64(@bytes.value))
  Visit { outcome: :changing, work: look_cost + page_cost }
}
