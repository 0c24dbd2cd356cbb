// A guest can choose pages whose checksums collide, since the checksum is no secret.
import pagemerge { GuestId, Host, Sharing, Step, min_budget, page_size }
import xxh
import ./helpers { add_lettered_guest, bytes_at, colliding_page, picture, run_passes }

fn add_colliding_guest(edit host: Host, page_count: Size) -> GuestId {
  guest = host.add_guest(page_count, :allowed)
  for number in 0..page_count {
    host.write(guest, number * page_size, colliding_page(u64(number)))
  }

  guest
}

test "the colliding pages do collide" (number: u64) {
  expect xxh.xxh64(colliding_page(number)) == xxh.xxh64(colliding_page(0))
}

test "of many pages with one checksum, just the true twins merge" {
  var host = Host.new()
  ann = add_colliding_guest(edit host, 100)
  run_passes(edit host, 3)
  expect host.stats().merges == 0

  bo = add_colliding_guest(edit host, 60)
  run_passes(edit host, 2)
  expect host.stats().saved_pages() == 60
  for number in 0..60 {
    for guest in [ann, bo] {
      expect bytes_at(host, guest, number * page_size, page_size) == colliding_page(u64(number))
    }
  }
}

test "a change that keeps the checksum still delays the merge" {
  var host = Host.new()
  guest = add_colliding_guest(edit host, 2)
  run_passes(edit host, 1)
  host.write(guest, page_size, colliding_page(0))
  run_passes(edit host, 1)
  expect not host.is_merged(guest, page_size)
  run_passes(edit host, 1)
  expect host.is_merged(guest, page_size)
}

test "collisions can't break a small budget, or stop the scanner from reaching other guests" {
  var host = Host.new()
  _ = add_colliding_guest(edit host, 10)
  bystander = add_lettered_guest(edit host, "aa")
  for _ in 0..100 { expect host.scan(min_budget).work <= min_budget }
  expect picture(host, bystander) == "AA"
}

test "one guest's colliding page can't keep the twins of others from merging" {
  var host = Host.new()
  hostile = host.add_guest(1, :allowed)
  host.write(hostile, 0, colliding_page(1))
  for _ in 0..19 { _ = host.add_guest(4, :allowed) }
  run_passes(edit host, 19, min_budget)
  expect host.stats().saved_pages() == 19 * 4 - 1
}

// An AVL tree with fewer than 2^32 nodes has at most 45 levels, and each may take a comparison.
test "the default budget pays for the longest search that there can be" {
  var fewest_nodes: List<Int> = [0, 1]
  for height in 2..=46 {
    fewest_nodes.push(fewest_nodes[height - 1] + fewest_nodes[height - 2] + 1)
  }

  expect fewest_nodes[46] > pagemerge.max_pages
  expect pagemerge.default_budget >= min_budget + 44 * 64
}

fn fewest_pages(levels: Int) -> Int {
  if levels <= 0 { 0 } else { fewest_pages(levels - 1) + fewest_pages(levels - 2) + 1 }
}

// Returns the ranks of the sparsest tree with this many levels, a row at a time. Adding pages in
// that order rotates nothing, and leaves the least of them alone at the bottom.
fn ranks_of_sparsest_tree(levels: Int) -> List<Int> {
  var ranks = List<Int>(), subtrees = Deque<(Int, Int)>()
  subtrees.push_back((0, levels))
  while subtrees.pop_front() is some((low, height)) {
    if height <= 0 { continue }
    rank = low + fewest_pages(height - 1)
    ranks.push(rank)
    subtrees.push_back((low, height - 1))
    subtrees.push_back((rank + 1, height - 2))
  }

  ranks
}

// Adds a guest whose colliding pages fill the sparsest tree, and a late one whose page is the twin
// of the deepest. The next step starts that page's search.
fn add_deepest_twin(edit host: Host, levels: Int) -> (GuestId, GuestId) {
  pages = List.filled_by(fewest_pages(levels), number => colliding_page(u64(number))).sorted()
  late = host.add_guest(1, :refused)
  host.write(late, 0, pages[0])
  guest = host.add_guest(pages.size, :allowed)
  for number, rank in ranks_of_sparsest_tree(levels) {
    host.write(guest, number * page_size, pages[rank])
  }

  run_passes(edit host, 2)
  host.set_sharing(late, :allowed)
  run_passes(edit host, 1)
  (late, guest)
}

test "the deepest twin costs a comparison for each level, and takes a second step with any less" {
  levels = each(2, 5, 11)
  var host = Host.new()
  _ = add_deepest_twin(edit host, levels)
  cost = 65 + 64 * levels
  if each(true, false) {
    expect host.scan(cost) == Step { work: cost, pages: 1, merged: 1 }
  } else {
    expect host.scan(cost - 1) == Step { work: cost - 64 }
    expect host.scan(min_budget) == Step { work: min_budget, pages: 1, merged: 1 }
  }
}

test "a search goes down a level in each of the smallest steps, while guests come, write and go" {
  var host = Host.new()
  _ = add_deepest_twin(edit host, 5)
  for _ in 0..4 {
    expect host.scan(min_budget) == Step { work: min_budget }
    busy = add_lettered_guest(edit host, "ab")
    expect host.discard(busy, 0, page_size) == 1
    host.set_sharing(busy, :refused)
    host.remove_guest(busy)
  }

  expect host.scan(min_budget).merged == 1
}

test "cloning either twin's guest doesn't restart a paused search" {
  var host = Host.new()
  (late, guest) = add_deepest_twin(edit host, 5)
  source = each(late, guest)
  sharing: Sharing = each(:allowed, :refused)
  for _ in 0..4 {
    expect host.scan(min_budget) == Step { work: min_budget }
    _ = host.clone_guest(source, sharing)
  }

  expect host.scan(min_budget).merged == 1 and host.is_merged(late, 0)
}

test "a pass begins with its first step, even one that moves past no page" {
  var host = Host.new()
  _ = add_deepest_twin(edit host, 5)
  expect host.scan(min_budget) == Step { work: min_budget }
  _ = add_lettered_guest(edit host, "a")
  expect host.scan() is Step { pages: 13, changing: 0, finished_pass: true, .. }
}

test "a clone that takes the slot of a paused search doesn't inherit it" {
  var host = Host.new()
  (late, guest) = add_deepest_twin(edit host, 5)
  for _ in 0..4 { _ = host.scan(min_budget) }

  // Its first page is the twin of the tree's root, which the search has long passed.
  host.remove_guest(late)
  cloned = host.clone_guest(guest, :refused)
  host.set_sharing(cloned, :allowed)
  run_passes(edit host, 2, min_budget)
  expect host.stats().merges == 0
  run_passes(edit host, 1, min_budget)
  expect host.stats().merges == fewest_pages(5)
}

test "a paused search still finds its twin when any other copy leaves the tree" {
  var host = Host.new()
  (late, guest) = add_deepest_twin(edit host, 5)
  for _ in 0..each(1..5) { _ = host.scan(min_budget) }

  // The twin is the guest's last page.
  address = each(0..fewest_pages(5) - 1) * page_size
  if each(true, false) {
    host.write(guest, address, "x")
  } else {
    expect host.discard(guest, address, page_size) == 1
  }

  run_passes(edit host, 1, min_budget)
  expect host.is_merged(late, 0)
}

test "a paused search merges nothing if either twin is written, withdrawn, discarded or replaced" {
  var host = Host.new()
  (late, guest) = add_deepest_twin(edit host, 5)
  for _ in 0..4 { _ = host.scan(min_budget) }

  owner = each(late, guest)
  match each(0..4) {
    0 => host.write(owner, host.memory_size(owner) - 1, [0])
    1 => host.set_sharing(owner, :refused)
    2 => _ = host.discard(owner, host.memory_size(owner) - page_size, page_size)
    else => {
      host.remove_guest(owner)
      _ = host.add_guest(1, :allowed)
    }
  }

  run_passes(edit host, 1, min_budget)
  expect host.stats().merges == 0
}
