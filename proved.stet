// Rules about several calls. Nothing has to run these functions, since they're proved for any Host.

import ./counter
import ./pagemerge { Backing, Budget, GuestId, Host, PageCount, Problem, Sharing }

// Twins that have stopped changing are merged by the end of the pass under way and 18 more,
// whatever the budget is and whatever the other pages hold.
pub fn quiet_twins_merge(
  edit host: Host,
  budget: Budget,
  id: GuestId,
  address: Int,
  other: GuestId,
  at: Int,
) -> Bool {
  proved require host.are_twins(id, address, other, at)
  claim succeeds and result and host.shares_copy(id, address, other, at)
  claim never panics except [counter.is_full]
  claim terminates

  var passes_left = 19
  while passes_left > 0 {
    // Scanning changes nobody's bytes or permission.
    invariant host.are_twins(id, address, other, at)
    invariant max(host.passes_left(id, address), host.passes_left(other, at)) <= passes_left
    decreases (passes_left, host.left_in_pass())

    if host.scan(budget).finished_pass { passes_left -= 1 }
  }

  proof pagemerge.settled_twins_are_merged(host, id, address, other, at)
  host.is_merged(id, address)
}

// After as much scanning as twins need, cloning a quiet guest takes no memory, under any limit.
pub fn quiet_guest_clones_for_free(edit host: Host, budget: Budget, id: GuestId) -> Bool {
  proved require host.allows_sharing(id)
  claim succeeds and result

  var passes_left = 19
  while passes_left > 0 {
    invariant every address: Int { host.passes_left(id, address) <= passes_left }

    if host.scan(budget).finished_pass { passes_left -= 1 }
  }

  proof pagemerge.settled_guest_costs_nothing(host, id)
  held_before = host.stats().resident_pages
  _ = host.clone_guest(id, :allowed) catch problem { return problem is :too_many_pages }
  host.stats().resident_pages == held_before
}

// Whichever of a source and its clone writes and discards, the other still has the source's bytes.
pub fn clones_are_apart(
  edit host: Host,
  source: GuestId,
  sharing: Sharing,
  is_source_changed: Bool,
  address: Int,
  bytes: [u8],
) -> GuestId fails Problem {
  claim if succeeds {
    every at: Int { host.byte(result, at) == (old host).byte(source, at) }
  }

  cloned = host.clone_guest(source, sharing)
  (changed, other) = if is_source_changed { (source, cloned) } else { (cloned, source) }
  host.write(changed, address, bytes)
  _ = host.discard(changed, address, bytes.size)
  other
}

// The saving is never negative or more than the guests have, and working it out can't overflow.
pub fn saving_is_in_range(host: Host) -> Bool {
  claim result
  claim never panics

  stats = host.stats()
  0 <= stats.saved_bytes() <= stats.guest_pages * pagemerge.page_size
}

// A call's own claims only cover the numbers that fit its parameters' types, and any other panics
// in the caller. This passes a number to each parameter that takes one, to show that none is too
// large.
pub fn no_number_is_too_large(edit host: Host, id: GuestId, backing: Backing, number: Int) {
  proved require number >= 0
  claim never panics except [counter.is_full]

  var byte = [u8(0)]
  _ = host.add_guest(number, :allowed, backing) catch _ {}
  host.set_limit(number) catch _ {}
  host.read(id, number, edit byte) catch _ {}
  host.write(id, number, byte) catch _ {}
  _ = host.discard(id, number, number) catch _ {}
  _ = host.is_merged(id, number) catch _ {}
  if number >= pagemerge.min_budget { _ = host.scan(number) }
}

// The calls that can take more memory.
pub type Call =
  | add_guest(PageCount, Sharing, Backing)
  | clone_guest(GuestId, Sharing)
  | write(GuestId, Int, List<u8>)
  | set_sharing(GuestId, Sharing)

inline fn Call.make(self, edit host: Host) fails Problem {
  match self {
    :add_guest(page_count, sharing, backing) => _ = host.add_guest(page_count, sharing, backing)
    :clone_guest(source, sharing) => _ = host.clone_guest(source, sharing)
    :write(id, address, bytes) => host.write(id, address, bytes)
    :set_sharing(id, sharing) => host.set_sharing(id, sharing)
  }
}

// A call that succeeds stays within the limit. One that's out of memory wouldn't have fitted: with
// the limit removed, it succeeds, and the Host then holds more than the limit allowed.
pub fn limit_is_exact(edit host: Host, call: Call) -> Bool {
  claim succeeds and result

  limit = host.stats().limit else return true
  call.make(edit host) catch problem {
    if problem is not :out_of_memory { return true }
    host.remove_limit()
    call.make(edit host)
    return host.stats().resident_pages > limit
  }

  host.stats().resident_pages <= limit
}
