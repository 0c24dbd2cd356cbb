// A search among colliding checksums can run out of budget. The next step then carries on with it.
import pagemerge { Host, Sharing, Step, min_budget, page_size }
import ./helpers { add_deepest_twin, add_lettered_guest, fewest_pages, run_passes }

test "the deepest twin costs a comparison for each level, and takes a second step with any less" {
  levels = each(2, 5, 11)
  var host = Host.new()
  _ = add_deepest_twin(edit host, levels)
  cost = 65 + 64 * levels
  if each(true, false) {
    expect host.scan(cost) == Step { work: cost, pages: 1, merged: 1 }
  } else {
    expect host.scan(cost - 1) == Step { work: cost - 64 }
    expect host.scan(min_budget) == Step { work: min_budget, pages: 1, merged: 1 }
  }
}

test "a search goes down a level in each of the smallest steps, while guests come, write and go" {
  var host = Host.new()
  _ = add_deepest_twin(edit host, 5)
  for _ in 0..4 {
    expect host.scan(min_budget) == Step { work: min_budget }
    busy = add_lettered_guest(edit host, "ab")
    expect host.discard(busy, 0, page_size) == 1
    host.set_sharing(busy, :refused)
    host.remove_guest(busy)
  }

  expect host.scan(min_budget).merged == 1
}

test "cloning either twin's guest doesn't restart a paused search" {
  var host = Host.new()
  (late, guest) = add_deepest_twin(edit host, 5)
  source = each(late, guest)
  sharing: Sharing = each(:allowed, :refused)
  for _ in 0..4 {
    expect host.scan(min_budget) == Step { work: min_budget }
    _ = host.clone_guest(source, sharing)
  }

  expect host.scan(min_budget).merged == 1 and host.is_merged(late, 0)
}

test "a clone that takes the slot of a paused search doesn't inherit it" {
  var host = Host.new()
  (late, guest) = add_deepest_twin(edit host, 5)
  for _ in 0..4 { _ = host.scan(min_budget) }

  // Its first page is the twin of the tree's root, which the search has long passed.
  host.remove_guest(late)
  cloned = host.clone_guest(guest, :refused)
  host.set_sharing(cloned, :allowed)
  run_passes(edit host, 2, min_budget)
  expect host.stats().merges == 0
  run_passes(edit host, 1, min_budget)
  expect host.stats().merges == fewest_pages(5)
}

test "a paused search still finds its twin when any other copy leaves the tree" {
  var host = Host.new()
  (late, guest) = add_deepest_twin(edit host, 5)
  for _ in 0..each(1..5) { _ = host.scan(min_budget) }

  // The twin is the guest's last page.
  address = each(0..fewest_pages(5) - 1) * page_size
  if each(true, false) {
    host.write(guest, address, "x")
  } else {
    expect host.discard(guest, address, page_size) == 1
  }

  run_passes(edit host, 1, min_budget)
  expect host.is_merged(late, 0)
}

test "a paused search merges nothing if either twin is written, withdrawn, discarded or replaced" {
  var host = Host.new()
  (late, guest) = add_deepest_twin(edit host, 5)
  for _ in 0..4 { _ = host.scan(min_budget) }

  owner = each(late, guest)
  match each(0..4) {
    0 => host.write(owner, host.memory_size(owner) - 1, [0])
    1 => host.set_sharing(owner, :refused)
    2 => _ = host.discard(owner, host.memory_size(owner) - page_size, page_size)
    else => {
      host.remove_guest(owner)
      _ = host.add_guest(1, :allowed)
    }
  }

  run_passes(edit host, 1, min_budget)
  expect host.stats().merges == 0
}
